// Each screen fits its window, and can be worked by touch or by keyboard. That a slice is in view
// with its keys is tested in in_view.tests.
import test_tabs { BrowserTab, css, open_tab, role, wait }
import ./apprentice {
  after_nine, all_right, blurred_nine, call_slices, dial_of_four, dial_of_three, eight_dial,
  expect_in_view, four_as_three, merge, nine_as_four, nine_dial, one_slip, phone, play_block,
  stretched, thicknesses, two_mix_ups,
}

with test_tabs

// The lineup's slices differ only in thickness and in their even spacing, so anything else that
// differs on the screen was added by the drawing or its styles.
test "on the screen, a thicker slice is wider, but no longer, lower or further along" {
  tab = open_tab("/")
  tab.click("9 settings")
  wait(1s)
  pixels_per_unit = tab.bounding_box(css(".paper")).width / 720.0
  boxes = tab.bounding_boxes(css(".meat"))
  expect boxes.size == 9

  for i in 1..9 {
    (thinner, thicker) = (boxes[i - 1], boxes[i])
    step = thicker.x + thicker.width / 2.0 - thinner.x - thinner.width / 2.0
    expect (thicker.width - thinner.width - 5.4 * pixels_per_unit).abs() < 0.1
    expect (step - 76.0 * pixels_per_unit).abs() < 0.1
    expect (thicker.y - thinner.y).abs() < 0.1 and (thicker.height - thinner.height).abs() < 0.1
  }
}

test "all of the tickets fit a small laptop" {
  tab = open_tab("/")
  tab.resize(830, 700)
  expect not tab.overflows_horizontally(css(".tickets"))
}

test "every screen fits a phone" {
  set_time_limit(2m)
  tab = after_nine(blurred_nine)
  tab.resize(360, 640)
  for ticket in ["Warm-up", "7 settings", "9 settings", "Your dial", "Receipt", "Second cue"] {
    tab.click(ticket)
    expect not tab.overflows_horizontally(css("html"))
  }
}

// How she works the page: by tapping a phone of that width and height, or by keyboard alone.
type Hands = taps(Int, Int) | keys

fn choose(tab: BrowserTab, hands: Hands, control: Str) {
  match hands {
    :taps(width, _) => {
      // An instant second tap in the same place would be ignored, as half of a double tap.
      tab.tap(control)
      wait(1s)
      expect_nothing_cut_off(tab, width)
    }
    :keys => {
      reach(tab, control, "tab")
      tab.press("enter")
    }
  }
}

fn choose_ticket(tab: BrowserTab, hands: Hands, ticket: Str) {
  if hands is :taps(_, _) {
    expect not tab.overflows_horizontally(css(".tickets"))
    return choose(tab, hands, ticket)
  }

  reach(tab, css("[role=tab][aria-selected=true]"), "shift+tab")
  reach(tab, role(:tab, ticket), "right")
}

fn reach(tab: BrowserTab, target: Str, key: Str) {
  for _ in 0..30 {
    if tab.is_focused(target) { return }
    tab.press(key)
  }

  panic("{key} never reaches {target}")
}

fn expect_nothing_cut_off(tab: BrowserTab, width: Int) {
  expect not tab.overflows_horizontally(css("html"))
  for box in tab.bounding_boxes(css("main :is(button, .badge, td, dd)")) {
    expect box.x >= 0.0 and box.x + box.width <= F64(width)
  }

  for row in 1..=tab.count(css(".dials tbody tr")) {
    expect not tab.overflows_horizontally(css(".dials tbody tr:nth-child({row}) td:first-child"))
  }
}

fn play_by(tab: BrowserTab, hands: Hands, dial: [Int], rows: [Str]) {
  choose(tab, hands, "Call {4 * dial.size} slices")
  wait(500ms)
  call_slices(tab, dial, rows, number => match hands {
    :taps(width, height) => {
      expect_in_view(tab, ".paper, .caption, .key", 2 + dial.size, width, height)
      tab.tap("Call {number}")
    }
    :keys => tab.press(number)
  })

  if hands is :taps(width, _) { expect_nothing_cut_off(tab, width) }
}

test "she can merge, confirm, split and pick on a phone held either way, or by keyboard alone" {
  set_time_limit(5m)
  hands = each(Hands.taps(375, 667), :taps(667, 375), :keys)
  tab = if hands is :taps(width, height) { phone(width, height) } else { open_tab("/") }
  choose_ticket(tab, hands, "9 settings")
  play_by(tab, hands, nine_dial, nine_as_four)
  choose_ticket(tab, hands, "Receipt")
  expect tab.is_visible("not yet confirmed") and tab.is_visible("5.5 mm (shop 6–9)")

  choose_ticket(tab, hands, "Your dial")
  play_by(tab, hands, dial_of_four, four_as_three)
  choose(tab, hands, merge)
  play_by(tab, hands, dial_of_three, all_right)
  tab.reload()
  choose_ticket(tab, hands, "Your dial")
  for control in ["Try again", "Call 12 slices", "Stop"] { choose(tab, hands, control) }
  play_by(tab, hands, dial_of_three, one_slip)

  choose(tab, hands, "Split setting 3 (shop 4–9)")
  play_by(tab, hands, stretched, four_as_three)
  choose(tab, hands, merge)
  choose(tab, hands, "Use 1, 2–3, 4–6, 7–9")
  expect tab.is_focused(css("#heading"))
  if hands is :taps(width, height) { expect_in_view(tab, "#heading", 1, width, height) }
  play_by(tab, hands, stretched, all_right)
  choose(tab, hands, "Try again")
  play_by(tab, hands, stretched, all_right)
  choose(tab, hands, "Split setting 3 (shop 4–6)")
  expect thicknesses(tab) == [16, 25, 34, 43, 58]
  choose_ticket(tab, hands, "Receipt")
  expect tab.is_visible("confirmed") and tab.is_visible("5.8 mm (shop 7–9)")
}

// Each amount is at least two characters clear of its item, or else is on the line below.
fn expect_receipt_set_apart(tab: BrowserTab) {
  amounts = tab.bounding_boxes(css(".slip dd"))
  for i, item in tab.bounding_boxes(css(".slip dt")) {
    expect amounts[i].x >= item.x + item.width + 20.0 or amounts[i].y > item.y + item.height - 1.0
  }
}

test "she can join her worst mix-up and read her receipt on a phone, or by keyboard alone" {
  set_time_limit(5m)
  (hands, width, height) =
    each((Hands.taps(375, 667), 375, 667), (:taps(667, 375), 667, 375), (:keys, 1280, 800))
  tab = if hands == :keys { open_tab("/") } else { phone(width, height) }
  tab.resize(width, height)
  choose_ticket(tab, hands, "9 settings")
  play_by(tab, hands, nine_dial, nine_as_four)
  choose_ticket(tab, hands, "Your dial")
  play_by(tab, hands, dial_of_four, two_mix_ups)
  expect tab.is_visible("Your worst mix-up was 3 and 4, on 4 slices.")
  expect_nothing_cut_off(tab, width)

  choose(tab, hands, "Join just 3 and 4")
  expect thicknesses(tab) == dial_of_three and tab.is_focused(css("#heading"))
  expect_in_view(tab, "#heading", 1, width, height)
  tab.reload()
  expect thicknesses(tab) == dial_of_three and tab.is_visible("2 of 4")

  choose_ticket(tab, hands, "Receipt")
  expect tab.is_visible("2.5 mm (shop 2–3)")
  expect_nothing_cut_off(tab, width)
  expect_receipt_set_apart(tab)
}

test "the longest runs and the split buttons fit the narrowest columns" {
  set_time_limit(3m)
  tab = after_nine(all_right)
  tab.click("Your dial")
  play_block(tab, eight_dial, ["1111", "1111"].list() + all_right[2..])
  tab.click(merge)
  for _ in 0..2 {
    play_block(tab, [19, 28, 34, 40, 46, 52, 61], all_right)
    tab.click("Try again")
  }

  expect tab.is_visible("Split setting 7 (shop 8–9)")
  for (width, height) in [(320, 568), (375, 667), (540, 360), (667, 375), (830, 700)] {
    tab.resize(width, height)
    expect_nothing_cut_off(tab, width)
  }
}
