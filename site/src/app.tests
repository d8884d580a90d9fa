import test_tabs { BrowserTab, css, open_tab, role, wait }
import ./apprentice {
  after_nine, after_proposal, all_right, blurred_nine, confirmation, dial_of_four, four_as_three,
  nine_dial, open_saved, play_again, play_block, play_warm_up, seven_dial, start_block, three_dial,
}

with test_tabs

test "the focus follows her from a lesson to its block, its results and the next lesson" {
  tab = open_tab("/")
  tab.click("3 settings")
  start_block(tab)
  expect tab.is_focused(role(:heading, "Name that slice"))
  tab.click("Stop")
  play_block(tab, three_dial, ["1111", "2222", "3333"])
  expect tab.is_focused(role(:heading, "You kept all 3 apart"))
  tab.click("Next: 5 settings")
  expect tab.is_focused(role(:heading, "Two more settings"))
}

test "the arrow keys go along the tickets, past one that has results" {
  tab = after_nine(blurred_nine)
  tab.click("7 settings")
  tab.press("right")
  tab.press("right")
  expect tab.is_focused(role(:tab, "Your dial")) and tab.is_visible("A dial for your eye")
}

test "only finished tickets are ticked, and a visit picks up after the furthest" {
  tab = after_nine(blurred_nine)
  tab.reload()
  expect tab.count(css(".done")) == 1 and tab.count(css(".tickets > :nth-child(5) .done")) == 1
  expect tab.is_visible("A dial for your eye")
}

test "a visit doesn't go back for the tickets that she skipped" {
  tab = open_tab("/")
  play_warm_up(tab)
  tab.click("7 settings")
  play_block(tab, seven_dial, all_right)
  expect ticket_after_reload(tab) == "9 settings" and tab.is_visible("The full dial")
  expect tab.is_visible("Call 36 slices")
}

fn ticket_after_reload(tab: BrowserTab) -> Text {
  tab.reload()
  tab.texts(css("[role=tab][aria-selected=true]")).join("")
}

test "a visit opens on her dial while it isn't confirmed, until she has played a cue" {
  set_time_limit(2m)
  (rows, headline) =
    each((four_as_three, "You kept 3 of 4 apart"), (all_right, "You kept all 4 apart"))
  tab = after_proposal()
  play_block(tab, dial_of_four, rows)
  expect ticket_after_reload(tab) == "Your dial" and tab.is_visible(headline)

  if rows != all_right { play_again(tab, dial_of_four, all_right) }
  play_again(tab, dial_of_four, all_right)
  expect ticket_after_reload(tab) == "Second cue"

  tab.click("Your dial")
  play_again(tab, dial_of_four, ["2211", "2222", "3333", "4444"])
  expect ticket_after_reload(tab) == "Your dial"

  tab.click("Second cue")
  play_block(tab, nine_dial, all_right)
  expect ticket_after_reload(tab) == "Receipt"
  tab.click("Your dial")
  expect confirmation(tab) == "This dial needs two good blocks."
}

test "holding Enter on a key calls just one slice" {
  tab = open_tab("/")
  tab.click("3 settings")
  start_block(tab)
  tab.focus("Call 2")
  tab.key_down("enter")
  wait(2s)
  tab.key_repeat("enter")
  expect tab.count(css(".hit, .miss")) == 1
}

test "a reload in the middle of a block drops it" {
  tab = open_tab("/")
  tab.click("3 settings")
  start_block(tab)
  tab.press("1")
  tab.reload()
  tab.click("3 settings")
  expect tab.is_visible("Call 12 slices") and tab.count(css(".done")) == 0
}

test "a save that can't be read starts a new shift" {
  tab = open_saved(`{"outcomes": 7}`)
  expect tab.is_visible("Which one is thicker?")
}

test "no sequence of presses makes the page panic" {
  set_time_limit(2m)
  after_nine(blurred_nine).run_random_steps(100)
}
