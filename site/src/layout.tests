import test_tabs { BrowserTab, css, open_blank_tab, open_tab, wait }
import ./apprentice {
  after_nine, all_right, play_block, three_dial, blurred_nine, nine_dial, setting_on_paper,
  start_block, thicker_letter,
}

with test_tabs

fn is_on_screen(tab: BrowserTab, target: Str, height: F64) -> Bool {
  box = tab.bounding_box(target)
  box.y >= 0.0 and box.y + box.height <= height
}

test "the first question is in view, and the paper is one size in a lesson and its block" {
  (width, height) = each((1280, 720), (375, 667))
  tab = open_tab("/")
  tab.resize(width, height)
  expect is_on_screen(tab, css(".keypad"), F64(height))

  tab.click("9 settings")
  in_lesson = tab.bounding_box(css(".paper")).width
  start_block(tab)
  expect tab.bounding_box(css(".paper")).width == in_lesson
}

// The lineup's slices differ only in thickness and in their even spacing, so anything else that
// differs on the screen was added by the drawing or its styles.
test "on the screen, a thicker slice is wider, but no longer, lower or further along" {
  tab = open_tab("/")
  tab.click("9 settings")
  wait(1s)
  pixels_per_unit = tab.bounding_box(css(".paper")).width / 720.0
  boxes = tab.bounding_boxes(css(".meat"))
  expect boxes.size == 9

  for i in 1..9 {
    (thinner, thicker) = (boxes[i - 1], boxes[i])
    step = thicker.x + thicker.width / 2.0 - thinner.x - thinner.width / 2.0
    expect (thicker.width - thinner.width - 5.4 * pixels_per_unit).abs() < 0.1
    expect (step - 76.0 * pixels_per_unit).abs() < 0.1
    expect (thicker.y - thinner.y).abs() < 0.1 and (thicker.height - thinner.height).abs() < 0.1
  }
}

test "all of the tickets fit a small laptop" {
  tab = open_tab("/")
  tab.resize(830, 700)
  expect not tab.overflows_horizontally(css(".tickets"))
}

test "every screen fits a phone, and a block's slice and keys are in view together" {
  set_time_limit(2m)
  tab = after_nine(blurred_nine)
  tab.resize(360, 640)
  for ticket in ["Warm-up", "7 settings", "9 settings", "Your dial", "Receipt", "Second cue"] {
    tab.click(ticket)
    expect not tab.overflows_horizontally(css("html"))
  }

  start_block(tab)
  expect is_on_screen(tab, css(".paper"), 640.0) and is_on_screen(tab, css(".keypad"), 640.0)
}

fn sideways_phone(width: Int, height: Int, saved: Str? = none) -> BrowserTab {
  tab = open_blank_tab()
  tab.add_touch_screen()
  tab.resize(width, height)
  tab.store(:local, "shift", saved)
  tab.visit("/")
  tab
}

// These parts are all wholly in the window, and none is on top of another.
fn expect_in_view(tab: BrowserTab, parts: Str, count: Int, width: Int, height: Int) {
  boxes = tab.bounding_boxes(css(parts))
  expect boxes.size == count
  for i, box in boxes {
    expect box.x >= 0.0 and box.width > 0.0 and box.x + box.width <= F64(width)
    expect box.y >= 0.0 and box.height > 0.0 and box.y + box.height <= F64(height)
    expect not boxes[..i].any(other => other.overlaps(box))
  }
}

const play_area = ".tickets, .words, .paper, .caption, .key"

test "on a phone held sideways, the warm-up and a block are in view from first slice to last" {
  set_time_limit(5m)
  (width, height) = each((667, 375), (844, 390))
  tab = sideways_phone(width, height)
  for _ in 0..8 {
    expect_in_view(tab, play_area, 6, width, height)
    tab.tap("{thicker_letter(tab)} is thicker")
    expect_in_view(tab, play_area, 6, width, height)
    wait(2s)
  }

  for (taps, has_cue) in [("9 settings", false), ("Second cue,Length", true)] {
    for name in taps.split(',') { tab.tap(name) }
    in_lesson = tab.bounding_box(css(".paper"))
    tab.tap("Call 36 slices")
    wait(500ms)
    expect tab.bounding_box(css(".paper")) == in_lesson

    // Every other call is wrong, which has the longest prompt.
    for turn in 0..36 {
      expect_in_view(tab, play_area, 13, width, height)
      if has_cue { expect_in_view(tab, ".key .reminder", 9, width, height) }
      cut = setting_on_paper(tab, nine_dial)
      tab.tap("Call {if turn % 2 == 0 { cut } else { cut % 9 + 1 }}")
      expect_in_view(tab, play_area, 13, width, height)
      wait(2s)
    }

    expect tab.is_visible("You named 18 of 36 slices exactly.")
    expect not tab.overflows_horizontally(css("html"))
  }
}

test "nor does a warning, a toast or a screen that she has scrolled get in the way there" {
  set_time_limit(2m)
  (width, height) = each((667, 375), (844, 390))
  tab = sideways_phone(width, height, saved: `{broken`)
  expect_in_view(tab, "{play_area}, .alert", 7, width, height)

  tab.set_storage_full(true)
  tab.tap("3 settings")
  play_block(tab, three_dial, all_right)
  tab.tap("Receipt")
  tab.tap("Copy the receipt")
  tab.tap("Warm-up")
  expect_in_view(tab, ".paper, .caption, .key, .alert", 5, width, height)

  tab.tap("9 settings")
  tab.tap("Call 36 slices")
  wait(500ms)
  expect_in_view(tab, ".paper, .caption, .key, .toast", 12, width, height)
}
