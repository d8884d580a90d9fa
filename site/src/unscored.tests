// The message that a block wasn't scored.
import test_tabs { BrowserTab, css, open_tab, wait }
import ./apprentice { all_right, confirmation, play_again, play_block, start_block, thicknesses }
import ./fitting { after_proposal, dial_of_four, dial_of_three, four_as_three }

with test_tabs

const message = "That block wasn't scored, because your shift changed in another tab."

fn times_told(tab: BrowserTab) -> Int { tab.count(css(".toast, .alert"), showing: message) }

fn finish_block(tab: BrowserTab) {
  while tab.is_visible("Stop") {
    tab.press("1")
    wait(2s)
  }
}

// The second tab joins 3 and 4 while the first is in a block on her dial of four.
fn after_unscored_block() -> (BrowserTab, BrowserTab) {
  first = after_proposal()
  play_block(first, dial_of_four, four_as_three)
  first.click("Try again")
  start_block(first)
  second = open_tab("/")
  second.click("Join just 3 and 4")
  finish_block(first)
  (first, second)
}

test "the message stays until she starts another block, and isn't beside those that are scored" {
  (tab, _) = after_unscored_block()
  expect times_told(tab) == 1
  wait(1m)
  expect times_told(tab) == 1 and thicknesses(tab) == dial_of_three

  start_block(tab)
  expect times_told(tab) == 0
  tab.click("Stop")
  play_block(tab, dial_of_three, all_right)
  play_again(tab, dial_of_three, all_right)
  expect confirmation(tab) == "This dial is confirmed." and times_told(tab) == 0
}

test "it goes when she takes another ticket, and comes once for the next that isn't scored" {
  (first, second) = after_unscored_block()
  first.click("Receipt")
  expect times_told(first) == 0

  first.click("Your dial")
  start_block(first)
  second.click("Use 1, 2–3, 4–5, 6–9")
  finish_block(first)
  expect times_told(first) == 1
}

test "on a phone it's in view, and lies over no key, ticket or button" {
  set_time_limit(2m)
  (width, height) = each((360, 640), (667, 375))
  first = after_proposal()
  first.resize(width, height)
  play_block(first, dial_of_four, four_as_three)
  first.click("Try again")
  start_block(first)
  open_tab("/").click("Join just 3 and 4")
  finish_block(first)

  box = first.bounding_box(css(".toast, .alert", showing: message))
  expect box.y >= 0.0 and box.y + box.height <= F64(height)
  others = first.bounding_boxes(css(".tickets, .paper, .caption, main button"))
  expect not others.any(other => other.overlaps(box))
}
