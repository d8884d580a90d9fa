// She never has to scroll between a slice and its keys.
import json
import random
import test_tabs { BrowserTab, css, open_tab, wait }
import ./apprentice {
  all_right, call_slices, expect_in_view, leave_results, nine_dial, phone, play_block, play_warm_up,
  start_block, thicker_letter, three_dial,
}
import ./rules/dial { Dial }
import ./rules/helpers { played }
import ./rules/shift { Shift }

with test_tabs

const slice_and_keys = ".paper, .caption, .key"

// A phone held sideways has room for the tickets and all of the words too.
const sideways_screen = ".tickets, .words, .paper, .caption, .key"

// Every slice is drawn at the paper's scale.
fn scale(tab: BrowserTab) -> (F64, F64) {
  paper = tab.bounding_box(css(".paper"))
  (paper.width, paper.height)
}

// Each key is tapped four times, and every other call is wrong, which has the longest prompt.
const half_right: List<Text> = [
  "1212", "2323", "3434", "4545", "5656", "6767", "7878", "8989", "9191",
]

// Taps through the warm-up, the nine and each cue, and starts each block from its lesson.
fn tap_through(width: Int, height: Int, is_sideways: Bool = false) {
  tab = phone(width, height)
  for turn in 0..8 {
    letter = if (thicker_letter(tab) == "A") == (turn % 2 == 0) { "A" } else { "B" }
    expect_question_in_view(tab, 2, width, height, is_sideways)
    tab.tap("{letter} is thicker")
    expect_question_in_view(tab, 2, width, height, is_sideways)
    wait(2s)
  }

  tab.tap("9 settings")
  first_scale = scale(tab)
  for round in ["9 settings", "Stripes", "Length", "Position"] {
    has_cue = round != "9 settings"
    if has_cue {
      for control in ["Second cue", round] { tab.tap(control) }
    }

    in_lesson = tab.bounding_box(css(".paper"))
    expect scale(tab) == first_scale
    tab.tap("Call 36 slices")
    wait(500ms)
    expect scale(tab) == first_scale
    if is_sideways { expect tab.bounding_box(css(".paper")) == in_lesson }

    call_slices(tab, nine_dial, half_right, number => {
      expect_question_in_view(tab, 9, width, height, is_sideways, has_cue: has_cue)
      tab.tap("Call {number}")
      expect_question_in_view(tab, 9, width, height, is_sideways, has_cue: has_cue)
    })

    expect tab.is_visible(css(".matrix")) and tab.is_visible("You named 18 of 36 slices exactly.")
    expect not tab.overflows_horizontally(css("html"))
  }
}

fn expect_question_in_view(
  tab: BrowserTab,
  keys: Int,
  width: Int,
  height: Int,
  is_sideways: Bool,
  has_cue: Bool = false,
) {
  parts = if has_cue { "{slice_and_keys}, .announcement" } else { slice_and_keys }
  expect_in_view(tab, parts, 2 + keys + Int(has_cue), width, height)
  if not is_sideways { return }

  expect_in_view(tab, sideways_screen, 4 + keys, width, height)
  if has_cue { expect_in_view(tab, ".key .reminder", keys, width, height) }
}

test "on a small phone held upright, every slice is in view with its keys" {
  set_time_limit(5m)
  (width, height) = each((360, 550), (375, 553), (539, 550))
  tap_through(width, height)
}

test "on a phone held sideways, every slice is in view with its keys, its words and the tickets" {
  set_time_limit(5m)
  (width, height) = each((540, 375), (667, 375), (844, 390))
  tap_through(width, height, is_sideways: true)
}

test "in a window just over 500 high, every slice is in view with its keys" {
  set_time_limit(5m)
  (width, height) = each((600, 501), (800, 520), (911, 512))
  tap_through(width, height)
}

test "on a tablet or a laptop, every slice is in view with its keys" {
  set_time_limit(5m)
  (width, height) = each((820, 600), (1280, 800))
  tap_through(width, height)
}

// These have the least windows that the owner asks for, both sides of each size at which the styles
// change, and others at random.
fn windows() -> List<(Int, Int)> {
  widths = [360, 450, 539, 540, 667, 820, 821, 1080, 1081, 1920]
  heights = [375, 500, 550, 560, 561, 660, 661, 760, 900]
  var rng = random.new(1)
  drawn = List.filled_by(40, _ => (rng.between(360, 1300), rng.between(375, 950)))
  (widths.flat_map(width => heights.map(height => (width, height)).list()) + drawn).filter(
    ((width, height)) => width >= 540 or height >= 550
  )
}

// She has played the nine, and her own dial has eight settings.
fn saved_nine() -> Text {
  var shift = Shift()
  expect shift.record(:nine, played(Dial.house(9), "123456789"))
  json.encode(shift)
}

fn open_lesson(tab: BrowserTab, controls: Str) {
  for control in controls.split(',') { tab.tap(control) }
  if tab.is_visible("Try again") { tab.tap("Try again") }
}

// An instant second tap in the same place would be ignored, as half of a double tap.
fn stop_block(tab: BrowserTab) {
  tab.tap("Stop")
  wait(1s)
}

test "in any window that's large enough, a slice is in view with its keys, and has one size" {
  set_time_limit(10m)
  tab = phone(1280, 800, saved: saved_nine())
  tab.tap("Warm-up")
  scales = windows().map(((width, height)) => {
    tab.resize(width, height)
    expect_in_view(tab, slice_and_keys, 4, width, height)

    // No slice is much smaller than on the narrowest phone, and none is stretched.
    (across, down) = scale(tab)
    expect across >= 300.0 and (across / down - 12.0 / 7.0).abs() < 0.01
    (across, down)
  })

  for (controls, keys) in [
    ("3 settings", 3), ("Your dial", 8), ("9 settings", 9), ("Second cue,Stripes", 9),
    ("Second cue,Length", 9), ("Second cue,Position", 9),
  ] {
    open_lesson(tab, controls)
    for i, (width, height) in windows() {
      tab.resize(width, height)
      expect scale(tab) == scales[i]
    }

    start_block(tab)
    for i, (width, height) in windows() {
      tab.resize(width, height)
      expect_in_view(tab, "{slice_and_keys}, .announcement", 3 + keys, width, height)
      expect scale(tab) == scales[i]
    }

    stop_block(tab)
  }
}

test "without a touch screen, a slice is in view with its keys, and has one size" {
  set_time_limit(2m)
  (width, height) = each((1280, 720), (375, 667), (360, 640))
  tab = open_tab("/")
  tab.resize(width, height)
  expect_in_view(tab, slice_and_keys, 4, width, height)

  tab.store(:local, "shift", saved_nine())
  for ticket in ["9 settings", "Second cue"] {
    tab.click(ticket)
    leave_results(tab)
    in_lesson = scale(tab)
    start_block(tab)
    expect_in_view(tab, slice_and_keys, 11, width, height)
    expect scale(tab) == in_lesson
    stop_block(tab)
  }
}

fn scroll_to_foot(tab: BrowserTab) {
  tab.scroll_by(css("#heading"), 0.0, 5000.0)
  wait(1s)
}

test "a slice is in view with its keys however far she had scrolled, and clear of any toast" {
  set_time_limit(5m)
  (width, height) = each((360, 550), (540, 375), (700, 561), (820, 661), (821, 561), (1280, 640))
  tab = phone(width, height, saved: saved_nine())
  for (controls, keys) in [("Your dial", 8), ("Second cue,Position", 9)] {
    tab.tap("Receipt")
    tab.tap("Copy the receipt")
    open_lesson(tab, controls)
    scroll_to_foot(tab)
    tab.press_in(css(".actions .primary"), "enter")
    wait(500ms)
    expect_in_view(tab, "{slice_and_keys}, .announcement, .toast", 4 + keys, width, height)
    wait(1m)
    stop_block(tab)
  }

  for control in ["Receipt", "Copy the receipt", "New shift", "Erase them"] { tab.tap(control) }
  expect_in_view(tab, "{slice_and_keys}, .toast", 5, width, height)

  play_warm_up(tab)
  scroll_to_foot(tab)
  tab.tap("Try again")
  expect_in_view(tab, slice_and_keys, 4, width, height)
}

test "the warm-up is in view under either warning about saving, in a window with room for both" {
  set_time_limit(2m)
  tab = phone(1280, 800, saved: `{broken`)
  if each(false, true) {
    tab.set_storage_full(true)
    play_warm_up(tab)
    tab.tap("Try again")
    expect tab.has_text(css(".alert"), "couldn't be saved")
  }

  for (width, height) in [(360, 760), (540, 375), (540, 800), (768, 950), (821, 620), (1280, 760)] {
    tab.resize(width, height)
    expect_in_view(tab, "{slice_and_keys}, .alert", 5, width, height)
  }
}

test "on a phone held sideways, no warning or toast gets in the way of a slice and its keys" {
  set_time_limit(2m)
  (width, height) = each((667, 375), (844, 390))
  tab = phone(width, height, saved: `{broken`)
  expect_in_view(tab, "{sideways_screen}, .alert", 7, width, height)

  tab.set_storage_full(true)
  tab.tap("3 settings")
  play_block(tab, three_dial, all_right)
  tab.tap("Receipt")
  tab.tap("Copy the receipt")
  tab.tap("Warm-up")
  expect_in_view(tab, "{slice_and_keys}, .alert", 5, width, height)

  tab.tap("9 settings")
  tab.tap("Call 36 slices")
  wait(500ms)
  expect_in_view(tab, "{slice_and_keys}, .toast", 12, width, height)
}
