import test_tabs { BrowserTab, css, open_tab, wait }
import ./apprentice { after_nine, blurred_nine, start_block }

with test_tabs

fn is_on_screen(tab: BrowserTab, target: Str, height: F64) -> Bool {
  box = tab.bounding_box(target)
  box.y >= 0.0 and box.y + box.height <= height
}

test "the first question is in view, and the paper is one size in a lesson and its block" {
  (width, height) = each((1280, 720), (375, 667))
  tab = open_tab("/")
  tab.resize(width, height)
  expect is_on_screen(tab, css(".keypad"), F64(height))

  tab.click("9 settings")
  in_lesson = tab.bounding_box(css(".paper")).width
  start_block(tab)
  expect tab.bounding_box(css(".paper")).width == in_lesson
}

// The lineup's slices differ only in thickness and in their even spacing, so anything else that
// differs on the screen was added by the drawing or its styles.
test "on the screen, a thicker slice is wider, but no longer, lower or further along" {
  tab = open_tab("/")
  tab.click("9 settings")
  wait(1s)
  pixels_per_unit = tab.bounding_box(css(".paper")).width / 720.0
  boxes = tab.bounding_boxes(css(".meat"))
  expect boxes.size == 9

  for i in 1..9 {
    (thinner, thicker) = (boxes[i - 1], boxes[i])
    step = thicker.x + thicker.width / 2.0 - thinner.x - thinner.width / 2.0
    expect (thicker.width - thinner.width - 5.4 * pixels_per_unit).abs() < 0.1
    expect (step - 76.0 * pixels_per_unit).abs() < 0.1
    expect (thicker.y - thinner.y).abs() < 0.1 and (thicker.height - thinner.height).abs() < 0.1
  }
}

test "all of the tickets fit a small laptop" {
  tab = open_tab("/")
  tab.resize(830, 700)
  expect not tab.overflows_horizontally(css(".tickets"))
}

test "every screen fits a phone, and a block's slice and keys are in view together" {
  set_time_limit(2m)
  tab = after_nine(blurred_nine)
  tab.resize(360, 640)
  for ticket in ["Warm-up", "7 settings", "9 settings", "Your dial", "Receipt", "Second cue"] {
    tab.click(ticket)
    expect not tab.overflows_horizontally(css("html"))
  }

  start_block(tab)
  expect is_on_screen(tab, css(".paper"), 640.0) and is_on_screen(tab, css(".keypad"), 640.0)
}
