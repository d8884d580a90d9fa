// She never has to scroll between a slice and its keys.
import test_tabs { BrowserTab, css, wait }
import ./layout { expect_in_view, phone }

with test_tabs

const slice_and_keys = ".paper, .caption, .key"

// Every slice is drawn at the paper's scale.
fn scale(tab: BrowserTab) -> (F64, F64) {
  paper = tab.bounding_box(css(".paper"))
  (paper.width, paper.height)
}

// Taps through the warm-up, the nine and each cue, and starts each block from its lesson.
fn tap_through(width: Int, height: Int) {
  tab = phone(width, height)
  for _ in 0..8 {
    expect_in_view(tab, slice_and_keys, 4, width, height)
    tab.tap("A is thicker")
    expect_in_view(tab, slice_and_keys, 4, width, height)
    wait(2s)
  }

  tab.tap("9 settings")
  in_lesson = scale(tab)
  for round in ["9 settings", "Stripes", "Length", "Position"] {
    has_cue = round != "9 settings"
    parts = if has_cue { "{slice_and_keys}, .announcement" } else { slice_and_keys }
    if has_cue {
      for control in ["Second cue", round] { tab.tap(control) }
    }

    expect scale(tab) == in_lesson
    tab.tap("Call 36 slices")
    wait(500ms)
    expect scale(tab) == in_lesson

    // Each key is tapped four times, so some calls are right and most are wrong.
    for turn in 0..36 {
      expect_in_view(tab, parts, 11 + Int(has_cue), width, height)
      tab.tap("Call {turn % 9 + 1}")
      expect_in_view(tab, parts, 11 + Int(has_cue), width, height)
      wait(2s)
    }

    expect tab.is_visible(css(".matrix"))
  }
}

test "on a small phone held upright, every slice is in view with its keys" {
  set_time_limit(5m)
  (width, height) = each((360, 550), (375, 553), (539, 550))
  tap_through(width, height)
}

test "so it is on a phone held sideways" {
  set_time_limit(5m)
  (width, height) = each((540, 375), (667, 375), (844, 390))
  tap_through(width, height)
}

test "so it is in a window just over 500 high" {
  set_time_limit(5m)
  (width, height) = each((600, 501), (800, 520), (911, 512))
  tap_through(width, height)
}

test "so it is in a larger window" {
  set_time_limit(5m)
  (width, height) = each((820, 600), (1280, 800))
  tap_through(width, height)
}
