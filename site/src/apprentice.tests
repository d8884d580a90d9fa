// Helpers for page tests. They know only what's drawn, as a person would.
import test_tabs { BrowserTab, css, open_blank_tab, open_tab, wait }

// A slice as it's measured from the drawing. Its thickness is in tenths of a millimeter.
pub data Seen { thickness: Int, length: Int, across: Int, stripes: Int }

pub fn slices_on_paper(tab: BrowserTab) -> List<Seen> {
  List.filled_by(tab.count(css(".rasher")), i => measure(tab, ".rasher:nth-of-type({i + 1})"))
}

pub fn thicknesses(tab: BrowserTab) -> List<Int> {
  slices_on_paper(tab).map(slice => slice.thickness)
}

fn measure(tab: BrowserTab, rasher: Str) -> Seen {
  outline = numbers_in(tab.attribute(css("{rasher} .meat"), "points") else "")
  place = numbers_in(tab.attribute(css(rasher), "transform") else "")

  // The outline starts at the top left corner, and ends at the top right.
  Seen {
    thickness: whole((outline[outline.size - 2] - outline[0]) / 0.9),
    length: whole(outline[outline.size / 2 - 1] - outline[1]),
    across: whole(place[0]),
    stripes: tab.count(css("{rasher} .fat")),
  }
}

pub fn numbers_in(text: Str) -> List<F64> {
  spaced = text.replace(",", " ").replace("(", " ").replace(")", " ")
  spaced.words().list().filter_map(word => word.to_float())
}

fn whole(number: F64) -> Int { number.round().to_int() else panic("it's not a number") }

pub const three_dial = [16, 40, 64]
pub const nine_dial = [16, 22, 28, 34, 40, 46, 52, 58, 64]

pub fn start_block(tab: BrowserTab) {
  tab.click(css(".actions .primary"))
  wait(500ms)
}

// Which of the dial's settings cut the one slice that's on the paper.
pub fn setting_on_paper(tab: BrowserTab, dial: [Int]) -> Int {
  [slice] = slices_on_paper(tab) else panic("there should be just one slice")
  1 + (dial.find(slice.thickness) else panic("no setting cuts {slice.thickness}"))
}

// Plays a whole block, and returns its slices. Each row lists what to call one setting each time
// that it comes, so "1112" is three calls of 1 and then one of 2.
pub fn play_block(tab: BrowserTab, dial: [Int], rows: [Str]) -> ignorable List<Seen> {
  start_block(tab)

  var seen = List<Seen>()
  for _ in 0..4 * dial.size {
    setting = setting_on_paper(tab, dial)
    times_before = seen.count(slice => slice.thickness == dial[setting - 1])
    seen.extend(slices_on_paper(tab))
    tab.press("{Char(rows[setting - 1][times_before])}")
    wait(2s)
  }

  seen
}

pub const five_dial = [16, 28, 40, 52, 64]
pub const seven_dial = [16, 24, 32, 40, 48, 56, 64]

// The table of confusions, with a word for each row and a dot for an empty cell.
pub fn table_rows(tab: BrowserTab) -> List<Text> {
  cells = tab.texts(css(".matrix tbody td")).map(cell => if cell.is_empty() { "." } else { cell })
  cells.chunks(tab.count(css(".matrix tbody tr"))).map(row => row.join(""))
}

pub const all_right: List<Text> = [
  "1111", "2222", "3333", "4444", "5555", "6666", "7777", "8888", "9999",
]

// She gets 16 of 36 right, and keeps apart 1, 2, 3–4, 5–6 and 7–9.
pub const blurred_nine: List<Text> = [
  "1111", "2222", "3444", "3334", "5666", "5566", "7899", "7799", "7899",
]

pub const blurred_dial = [16, 22, 31, 43, 58]

// This is what a perfect nine gives her.
pub const eight_dial = [16, 22, 28, 34, 40, 46, 52, 61]

// She gets 27 of 36 right.
pub const one_slip_each: List<Text> = [
  "1112", "2223", "3334", "4445", "5556", "6667", "7778", "8889", "9998",
]

// She calls every slice one too high, and 9 as "9".
pub const one_too_high: List<Text> = [
  "2222", "3333", "4444", "5555", "6666", "7777", "8888", "9999", "9999",
]

pub fn after_nine(rows: [Str]) -> BrowserTab {
  tab = open_tab("/")
  tab.click("9 settings")
  play_block(tab, nine_dial, rows)
  tab
}

pub fn replay_nine(tab: BrowserTab, rows: [Str]) {
  tab.click("9 settings")
  play_again(tab, nine_dial, rows)
}

pub fn play_again(tab: BrowserTab, dial: [Int], rows: [Str]) {
  tab.click("Try again")
  play_block(tab, dial, rows)
}

pub fn thicker_letter(tab: BrowserTab) -> Text {
  [left, right] = slices_on_paper(tab) else panic("there should be two slices")
  if left.thickness > right.thickness { "A" } else { "B" }
}

pub fn play_warm_up(tab: BrowserTab, mistakes: Int = 0) {
  for turn in 0..8 {
    is_wrong = turn < mistakes
    tab.press(if (thicker_letter(tab) == "A") != is_wrong { "a" } else { "b" })
    wait(2s)
  }
}

pub fn open_saved(text: Str) -> BrowserTab {
  tab = open_blank_tab()
  tab.store(:local, "shift", text)
  tab.visit("/")
  tab
}

// The receipt's lines, as they're shown.
pub fn receipt_lines(tab: BrowserTab) -> List<Text> {
  tab.click("Receipt")
  tab.texts(css(".slip dt, .slip dd")).chunks(2).map(line => line.join(": "))
}

// What the results say about whether her dial is confirmed.
pub fn confirmation(tab: BrowserTab) -> Text { tab.texts(css(".confirmation strong")).join("") }
