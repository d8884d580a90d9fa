// Every helper and table that more than one file of page tests uses. The helpers know only what's
// drawn, as a person would.
import test_tabs { BrowserTab, css, open_blank_tab, open_tab, wait }

// Dials, as their thicknesses in tenths of a millimeter.

pub const three_dial = [16, 40, 64]
pub const five_dial = [16, 28, 40, 52, 64]
pub const seven_dial = [16, 24, 32, 40, 48, 56, 64]
pub const nine_dial = [16, 22, 28, 34, 40, 46, 52, 58, 64]

// These are her own, and each stands for those runs of the nine.
pub const eight_dial = [16, 22, 28, 34, 40, 46, 52, 61]  // 1, 2, 3, 4, 5, 6, 7, 8–9
pub const blurred_dial = [16, 22, 31, 43, 58]            // 1, 2, 3–4, 5–6, 7–9
pub const dial_of_four = [16, 25, 37, 55]                // 1, 2–3, 4–5, 6–9
pub const stretched = [16, 25, 40, 58]                   // 1, 2–3, 4–6, 7–9
pub const dial_of_three = [16, 25, 49]                   // 1, 2–3, 4–9

// Calls. Each row lists what to call one setting each time that it comes, so "1112" is three calls
// of 1 and then one of 2.

// On the nine, this gives her `eight_dial`.
pub const all_right: List<Text> = [
  "1111", "2222", "3333", "4444", "5555", "6666", "7777", "8888", "9999",
]

// She gets 16 of 36 right, which gives her `blurred_dial`.
pub const blurred_nine: List<Text> = [
  "1111", "2222", "3444", "3334", "5666", "5566", "7899", "7799", "7899",
]

// These give her `dial_of_four`.
pub const nine_as_four: List<Text> = [
  "1111", "2222", "2222", "4444", "4444", "6666", "6666", "6666", "6666",
]

// She gets 27 of 36 right.
pub const one_slip_each: List<Text> = [
  "1112", "2223", "3334", "4445", "5556", "6667", "7778", "8889", "9998",
]

// She calls every slice one too high, and 9 as "9".
pub const one_too_high: List<Text> = [
  "2222", "3333", "4444", "5555", "6666", "7777", "8888", "9999", "9999",
]

pub const four_as_three: List<Text> = ["1111", "2222", "3333", "3333"]

// She calls every 4 "3", and two of the 1s "2".
pub const two_mix_ups: List<Text> = ["1122", "2222", "3333", "3333"]

// She still keeps all three apart.
pub const one_slip: List<Text> = ["1111", "2223", "3333"]

// Opening the page.

pub fn open_saved(text: Str) -> BrowserTab { visit_with(open_blank_tab(), text) }

pub fn phone(width: Int, height: Int, saved: Str? = none) -> BrowserTab {
  tab = open_blank_tab()
  tab.add_touch_screen()
  tab.resize(width, height)
  visit_with(tab, saved)
}

fn visit_with(tab: BrowserTab, saved: Str?) -> BrowserTab {
  tab.store(:local, "shift", saved)
  tab.visit("/")
  tab
}

pub fn after_nine(rows: [Str]) -> BrowserTab {
  tab = open_tab("/")
  tab.click("9 settings")
  play_block(tab, nine_dial, rows)
  tab
}

// She's on the lesson for `dial_of_four`.
pub fn after_proposal() -> BrowserTab {
  tab = after_nine(nine_as_four)
  tab.click("Your dial")
  tab
}

// Playing.

pub const merge = "Merge what I mixed up"

pub fn play_warm_up(tab: BrowserTab, mistakes: Int = 0) {
  for turn in 0..8 {
    is_wrong = turn < mistakes
    tab.press(if (thicker_letter(tab) == "A") != is_wrong { "a" } else { "b" })
    wait(2s)
  }
}

// A screen that's showing results starts over, and any other stays as it is.
pub fn leave_results(tab: BrowserTab) {
  if tab.is_visible("Try again") { tab.click("Try again") }
}

pub fn start_block(tab: BrowserTab) {
  tab.click(css(".actions .primary"))
  wait(500ms)
}

// Plays a whole block from its lesson, and returns its slices.
pub fn play_block(tab: BrowserTab, dial: [Int], rows: [Str]) -> ignorable List<Seen> {
  start_block(tab)
  call_slices(tab, dial, rows, number => tab.press(number))
}

// Answers every slice of a block that has just started, and returns them. `call` gives the page one
// number.
pub fn call_slices(
  tab: BrowserTab,
  dial: [Int],
  rows: [Str],
  call: fn(Str),
) -> ignorable List<Seen> {
  var seen = List<Seen>()
  for _ in 0..4 * dial.size {
    slice = only_slice(tab)
    times_before = seen.count(earlier => earlier.thickness == slice.thickness)
    call("{Char(rows[setting_of(slice, dial) - 1][times_before])}")
    seen.push(slice)
    wait(2s)
  }

  seen
}

// Calls every slice that's left "1", and returns how many there were.
pub fn finish_block(tab: BrowserTab) -> ignorable Int {
  var calls = 0
  while tab.is_visible("Stop") {
    tab.press("1")
    wait(2s)
    calls += 1
  }

  calls
}

pub fn play_again(tab: BrowserTab, dial: [Int], rows: [Str]) {
  tab.click("Try again")
  play_block(tab, dial, rows)
}

pub fn replay_nine(tab: BrowserTab, rows: [Str]) {
  tab.click("9 settings")
  play_again(tab, nine_dial, rows)
}

// Reading the paper.

// A slice as it's measured from the drawing. Its thickness is in tenths of a millimeter.
pub data Seen { thickness: Int, length: Int, across: Int, stripes: Int }

pub fn slices_on_paper(tab: BrowserTab) -> List<Seen> {
  List.filled_by(tab.count(css(".rasher")), i => measure(tab, ".rasher:nth-of-type({i + 1})"))
}

pub fn thicknesses(tab: BrowserTab) -> List<Int> {
  slices_on_paper(tab).map(slice => slice.thickness)
}

fn measure(tab: BrowserTab, rasher: Str) -> Seen {
  outline = numbers_in(tab.attribute(css("{rasher} .meat"), "points") else "")
  place = numbers_in(tab.attribute(css(rasher), "transform") else "")

  // The outline starts at the top left corner, and ends at the top right.
  Seen {
    thickness: whole((outline[outline.size - 2] - outline[0]) / 0.9),
    length: whole(outline[outline.size / 2 - 1] - outline[1]),
    across: whole(place[0]),
    stripes: tab.count(css("{rasher} .fat")),
  }
}

pub fn numbers_in(text: Str) -> List<F64> {
  spaced = text.replace(",", " ").replace("(", " ").replace(")", " ")
  spaced.words().list().filter_map(word => word.to_float())
}

fn whole(number: F64) -> Int { number.round().to_int() else panic("it's not a number") }

// Which of the dial's settings cut the one slice that's on the paper.
pub fn setting_on_paper(tab: BrowserTab, dial: [Int]) -> Int { setting_of(only_slice(tab), dial) }

fn only_slice(tab: BrowserTab) -> Seen {
  [slice] = slices_on_paper(tab) else panic("there should be just one slice")
  slice
}

fn setting_of(slice: Seen, dial: [Int]) -> Int {
  1 + (dial.find(slice.thickness) else panic("no setting cuts {slice.thickness}"))
}

pub fn thicker_letter(tab: BrowserTab) -> Text {
  [left, right] = slices_on_paper(tab) else panic("there should be two slices")
  if left.thickness > right.thickness { "A" } else { "B" }
}

// Reading the rest of the screen.

// The table of confusions, with a word for each row and a dot for an empty cell.
pub fn table_rows(tab: BrowserTab) -> List<Text> {
  cells = tab.texts(css(".matrix tbody td")).map(cell => if cell.is_empty() { "." } else { cell })
  cells.chunks(tab.count(css(".matrix tbody tr"))).map(row => row.join(""))
}

// The receipt's lines, as they're shown.
pub fn receipt_lines(tab: BrowserTab) -> List<Text> {
  tab.click("Receipt")
  tab.texts(css(".slip dt, .slip dd")).chunks(2).map(line => line.join(": "))
}

// What the results say about whether her dial is confirmed.
pub fn confirmation(tab: BrowserTab) -> Text { tab.texts(css(".confirmation strong")).join("") }

pub fn red_buttons(tab: BrowserTab) -> List<Text> { tab.texts(css("button.primary")) }

// Each row of her list: its runs, its last two scores, whether it's confirmed, and its button.
pub fn listed(tab: BrowserTab) -> List<Text> {
  tab.texts(css(".dials tbody td")).chunks(4).map(row => row.join(" | "))
}

// The receipt's lines about her dial.
pub fn printed(tab: BrowserTab) -> List<Text> {
  receipt_lines(tab).filter(line => line.starts_with("Your"))
}

// These parts are all wholly in the window, and none is on top of another.
pub fn expect_in_view(tab: BrowserTab, parts: Str, count: Int, width: Int, height: Int) {
  boxes = tab.bounding_boxes(css(parts))
  expect boxes.size == count
  for i, box in boxes {
    expect box.x >= 0.0 and box.width > 0.0 and box.x + box.width <= F64(width)
    expect box.y >= 0.0 and box.height > 0.0 and box.y + box.height <= F64(height)
    expect not boxes[..i].any(other => other.overlaps(box))
  }
}
