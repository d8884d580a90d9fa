// The message that a block wasn't scored.
import json
import test_tabs { BrowserTab, css, open_tab, wait }
import ./apprentice {
  after_proposal, all_right, confirmation, dial_of_four, dial_of_three, finish_block, four_as_three,
  leave_results, open_saved, play_again, play_block, start_block, thicknesses,
}
import ./rules/dial { Dial }
import ./rules/helpers { played }
import ./rules/shift { Shift }

with test_tabs

const message = "That block wasn't scored, because your shift changed in another tab."

fn times_told(tab: BrowserTab) -> Int { tab.count(css(".alert"), showing: message) }

// A second tab, which is returned, joins 3 and 4 while the first is in a block on her dial of four.
fn play_unscored_block(first: BrowserTab) -> ignorable BrowserTab {
  play_block(first, dial_of_four, four_as_three)
  first.click("Try again")
  start_block(first)
  second = open_tab("/")
  second.click("Join just 3 and 4")
  finish_block(first)
  second
}

test "the unscored message stays until she starts another block, and isn't beside a scored one" {
  tab = after_proposal()
  play_unscored_block(tab)
  expect times_told(tab) == 1
  wait(1m)
  expect times_told(tab) == 1 and thicknesses(tab) == dial_of_three

  start_block(tab)
  expect times_told(tab) == 0
  tab.click("Stop")
  play_block(tab, dial_of_three, all_right)
  play_again(tab, dial_of_three, all_right)
  expect confirmation(tab) == "This dial is confirmed." and times_told(tab) == 0
}

test "the unscored message goes with another ticket, and comes once for the next such block" {
  first = after_proposal()
  second = play_unscored_block(first)
  first.click("Receipt")
  expect times_told(first) == 0

  first.click("Your dial")
  start_block(first)
  second.click("Use 1, 2–3, 4–5, 6–9")
  finish_block(first)
  expect times_told(first) == 1
}

test "on a phone, the unscored message is in view, and lies over no key, ticket or button" {
  set_time_limit(2m)
  (width, height) = each((360, 640), (667, 375))
  first = after_proposal()
  first.resize(width, height)
  play_unscored_block(first)

  box = first.bounding_box(css(".alert", showing: message))
  expect box.y >= 0.0 and box.y + box.height <= F64(height)
  others = first.bounding_boxes(css(".tickets, .paper, .caption, main button"))
  expect not others.any(other => other.overlaps(box))
}

type Step =
  | scored_block
  | unscored_block
  | stopped_block
  | close
  | other_ticket
  | same_ticket
  | turn_over
  | pick
  | pick_in_other_tab
  | linger

type Steps = List<Step> where it.size <= 8

// She has played two dials of two settings, whose blocks are the shortest.
fn with_two_small_dials() -> BrowserTab {
  var shift = Shift()
  for calls in ["111444444", "111111777"] {
    expect shift.record(:nine, played(Dial.house(9), calls))
    expect shift.record(:own, played(shift.dial_for(:own) else panic("it's open"), "12"))
  }

  open_saved(json.encode(shift))
}

fn pick_other_dial(tab: BrowserTab) { tab.click(css(".dials button", text: "Use")) }

fn begin_block(tab: BrowserTab) {
  leave_results(tab)
  start_block(tab)
  expect times_told(tab) == 0
}

test "she's told once of an unscored block, until she closes it or moves on" (steps: Steps) {
  set_time_limit(5m)
  first = with_two_small_dials()
  second = open_tab("/")
  for tab in [first, second] { tab.click("Your dial") }

  var should_be_told = false
  for step in [Step.unscored_block].list() + steps {
    match step {
      :scored_block | :unscored_block => {
        begin_block(first)
        if step == :unscored_block { pick_other_dial(second) }
        finish_block(first)
      }
      :stopped_block => {
        begin_block(first)
        first.click("Stop")
      }
      :close => if should_be_told { first.click("Dismiss") }
      :other_ticket => for ticket in ["9 settings", "Your dial"] { first.click(ticket) }
      :same_ticket => first.click("Your dial")
      :turn_over => if first.is_visible("Try again") {
        first.click("Try again")
      } else if first.is_visible("Last results") {
        first.click("Last results")
      }
      :pick => pick_other_dial(first)
      :pick_in_other_tab => pick_other_dial(second)
      :linger => wait(1h)
    }

    if step is :scored_block | :stopped_block | :close | :other_ticket { should_be_told = false }
    if step == :unscored_block { should_be_told = true }
    expect times_told(first) == Int(should_be_told) and times_told(second) == 0
  }
}
