// She never has to scroll between a slice and its keys.
import json
import random
import test_tabs { BrowserTab, css, wait }
import ./apprentice { expect_in_view, phone, play_warm_up, start_block }
import ./rules/dial { Dial }
import ./rules/helpers { played }
import ./rules/shift { Shift }

with test_tabs

const slice_and_keys = ".paper, .caption, .key"

// Every slice is drawn at the paper's scale.
fn scale(tab: BrowserTab) -> (F64, F64) {
  paper = tab.bounding_box(css(".paper"))
  (paper.width, paper.height)
}

// Taps through the warm-up, the nine and each cue, and starts each block from its lesson.
fn tap_through(width: Int, height: Int) {
  tab = phone(width, height)
  for _ in 0..8 {
    expect_in_view(tab, slice_and_keys, 4, width, height)
    tab.tap("A is thicker")
    expect_in_view(tab, slice_and_keys, 4, width, height)
    wait(2s)
  }

  tab.tap("9 settings")
  in_lesson = scale(tab)
  for round in ["9 settings", "Stripes", "Length", "Position"] {
    has_cue = round != "9 settings"
    parts = if has_cue { "{slice_and_keys}, .announcement" } else { slice_and_keys }
    if has_cue {
      for control in ["Second cue", round] { tab.tap(control) }
    }

    expect scale(tab) == in_lesson
    tab.tap("Call 36 slices")
    wait(500ms)
    expect scale(tab) == in_lesson

    // Each key is tapped four times, so some calls are right and most are wrong.
    for turn in 0..36 {
      expect_in_view(tab, parts, 11 + Int(has_cue), width, height)
      tab.tap("Call {turn % 9 + 1}")
      expect_in_view(tab, parts, 11 + Int(has_cue), width, height)
      wait(2s)
    }

    expect tab.is_visible(css(".matrix"))
  }
}

test "on a small phone held upright, every slice is in view with its keys" {
  set_time_limit(5m)
  (width, height) = each((360, 550), (375, 553), (539, 550))
  tap_through(width, height)
}

test "so it is on a phone held sideways" {
  set_time_limit(5m)
  (width, height) = each((540, 375), (667, 375), (844, 390))
  tap_through(width, height)
}

test "so it is in a window just over 500 high" {
  set_time_limit(5m)
  (width, height) = each((600, 501), (800, 520), (911, 512))
  tap_through(width, height)
}

test "so it is in a larger window" {
  set_time_limit(5m)
  (width, height) = each((820, 600), (1280, 800))
  tap_through(width, height)
}

// These have the least windows that the owner asks for, both sides of each size at which the styles
// change, and others at random.
fn windows() -> List<(Int, Int)> {
  widths = [360, 450, 539, 540, 667, 820, 821, 1080, 1081, 1920]
  heights = [375, 500, 550, 560, 561, 660, 661, 760, 900]
  var rng = random.new(1)
  drawn = List.filled_by(40, _ => (rng.between(360, 1300), rng.between(375, 950)))
  (widths.flat_map(width => heights.map(height => (width, height)).list()) + drawn).filter(
    ((width, height)) => width >= 540 or height >= 550
  )
}

// She has played the nine, and her own dial has eight settings.
fn saved_nine() -> Text {
  var shift = Shift()
  expect shift.record(:nine, played(Dial.house(9), "123456789"))
  json.encode(shift)
}

fn open_lesson(tab: BrowserTab, controls: Str) {
  for control in controls.split(',') { tab.tap(control) }
  if tab.is_visible("Try again") { tab.tap("Try again") }
}

// An instant second tap in the same place would be ignored, as half of a double tap.
fn stop_block(tab: BrowserTab) {
  tab.tap("Stop")
  wait(1s)
}

test "in any window that's large enough, a slice is in view with its keys, and has one size" {
  set_time_limit(10m)
  tab = phone(1280, 800, saved: saved_nine())
  tab.tap("Warm-up")
  scales = windows().map(((width, height)) => {
    tab.resize(width, height)
    expect_in_view(tab, slice_and_keys, 4, width, height)

    // No slice is much smaller than on the narrowest phone, and none is stretched.
    (across, down) = scale(tab)
    expect across >= 300.0 and (across / down - 12.0 / 7.0).abs() < 0.01
    (across, down)
  })

  for (controls, keys) in [
    ("3 settings", 3), ("Your dial", 8), ("9 settings", 9), ("Second cue,Stripes", 9),
    ("Second cue,Length", 9), ("Second cue,Position", 9),
  ] {
    open_lesson(tab, controls)
    for i, (width, height) in windows() {
      tab.resize(width, height)
      expect scale(tab) == scales[i]
    }

    start_block(tab)
    for i, (width, height) in windows() {
      tab.resize(width, height)
      expect_in_view(tab, "{slice_and_keys}, .announcement", 3 + keys, width, height)
      expect scale(tab) == scales[i]
    }

    stop_block(tab)
  }
}

fn scroll_to_foot(tab: BrowserTab) {
  tab.scroll_by(css("#heading"), 0.0, 5000.0)
  wait(1s)
}

test "nor does it matter how far she had scrolled, or that a toast is still up" {
  set_time_limit(5m)
  (width, height) = each((360, 550), (540, 375), (700, 561), (820, 661), (821, 561), (1280, 640))
  tab = phone(width, height, saved: saved_nine())
  for (controls, keys) in [("Your dial", 8), ("Second cue,Position", 9)] {
    tab.tap("Receipt")
    tab.tap("Copy the receipt")
    open_lesson(tab, controls)
    scroll_to_foot(tab)
    tab.press_in(css(".actions .primary"), "enter")
    wait(500ms)
    expect_in_view(tab, "{slice_and_keys}, .announcement, .toast", 4 + keys, width, height)
    wait(1m)
    stop_block(tab)
  }

  for control in ["Receipt", "Copy the receipt", "New shift", "Erase them"] { tab.tap(control) }
  expect_in_view(tab, "{slice_and_keys}, .toast", 5, width, height)

  play_warm_up(tab)
  scroll_to_foot(tab)
  tab.tap("Try again")
  expect_in_view(tab, slice_and_keys, 4, width, height)
}

test "the warm-up is in view under either warning about saving, in a window with room for both" {
  set_time_limit(2m)
  tab = phone(1280, 800, saved: `{broken`)
  if each(false, true) {
    tab.set_storage_full(true)
    play_warm_up(tab)
    tab.tap("Try again")
    expect tab.has_text(css(".alert"), "couldn't be saved")
  }

  for (width, height) in [(360, 760), (540, 375), (540, 800), (768, 950), (821, 620), (1280, 760)] {
    tab.resize(width, height)
    expect_in_view(tab, "{slice_and_keys}, .alert", 5, width, height)
  }
}
