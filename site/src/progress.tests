import test_tabs { BrowserTab, css, open_tab }
import ./apprentice {
  all_right, five_dial, leave_results, open_saved, play_block, play_warm_up, three_dial,
}

with test_tabs

fn is_warned(tab: BrowserTab) -> Bool { tab.screen().contains("couldn't be saved") }

// She closes any notice that can be closed.
fn tidy_up(tab: BrowserTab) {
  if tab.is_visible("Dismiss") { tab.click("Dismiss") }
}

test "she's warned of every block that isn't saved, and not just the first" {
  tab = open_tab("/")
  tab.set_storage_full(true)
  tab.click("3 settings")
  play_block(tab, three_dial, all_right)
  expect is_warned(tab)

  tidy_up(tab)
  tab.click("5 settings")
  play_block(tab, five_dial, all_right)
  expect is_warned(tab)
}

test "the warning about saving goes once a save works, and that save has the earlier block too" {
  tab = open_tab("/")
  tab.set_storage_full(true)
  play_three(tab, all_right)
  tab.set_storage_full(false)
  expect is_warned(tab)

  take_step(tab, :warm_up)
  expect not is_warned(tab)
  tab.reload()
  expect tab.texts(css("[role=tab]:has(.done)")) == ["Warm-up", "3 settings"]
}

fn is_told_of_lost_shift(tab: BrowserTab) -> Bool {
  tab.is_visible("Your saved shift couldn't be read, so this is a new one.")
}

test "she's told of a save that can't be read until she has a new one, and its text is kept" {
  text = each(`{broken`, "", `{"outcomes": 7}`)
  tab = open_saved(text)
  expect is_told_of_lost_shift(tab)
  tab.reload()
  expect is_told_of_lost_shift(tab)

  play_three(tab, all_right)
  tab.reload()
  expect tab.texts(css("[role=tab]:has(.done)")) == ["3 settings"]
  expect not is_told_of_lost_shift(tab) and tab.stored(:local, "shift.unread") == text
}

test "a first visit says nothing of a lost shift, and nor does a new shift, saved or not" {
  expect open_tab("/").count(css(".alert")) == 0

  tab = open_saved(`{broken`)
  tab.set_storage_full(each(false, true))
  play_three(tab, all_right)
  take_step(tab, :new_shift)
  expect tab.is_visible("Which one is thicker?") and not is_told_of_lost_shift(tab)
}

type Step = warm_up | block | block_in_another_tab | new_shift | make_room

fn take_step(tab: BrowserTab, step: Step) {
  match step {
    :warm_up => {
      tab.click("Warm-up")
      leave_results(tab)
      play_warm_up(tab)
    }
    :block => play_three(tab, ["1111", "2222", "3332"])
    :block_in_another_tab => play_three(open_tab("/"), ["1111", "1111", "1111"])
    :new_shift => {
      tab.click("Receipt")
      if not tab.is_visible("New shift") { return }
      tab.click("New shift")
      tab.click("Erase them")
    }
    :make_room => tab.set_storage_full(false)
  }
}

fn play_three(tab: BrowserTab, rows: [Str]) {
  tab.click("3 settings")
  leave_results(tab)
  play_block(tab, three_dial, rows)
}

// The tickets that are ticked, and the receipt's figures.
fn results(tab: BrowserTab) -> List<Text> {
  tab.click("Receipt")
  tab.texts(css("[role=tab]:has(.done), .overview td, .slip dd"))
}

test "unless she's being warned, her next visit has the results that she sees now" {
  set_time_limit(2m)
  tab = open_tab("/")
  was_full = each(true, false)
  tab.set_storage_full(was_full)
  play_three(tab, all_right)

  for step in [each(Step.all), each(Step.all), :warm_up] {
    tidy_up(tab)
    take_step(tab, step)
    if is_warned(tab) { expect was_full } else { expect results(tab) == results(open_tab("/")) }
  }
}
