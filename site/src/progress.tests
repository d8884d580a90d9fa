import test_tabs { BrowserTab, open_tab }
import ./apprentice { all_right, five_dial, play_block, three_dial }

with test_tabs

fn is_warned(tab: BrowserTab) -> Bool { tab.screen().contains("couldn't be saved") }

// She closes any notice that can be closed.
fn tidy_up(tab: BrowserTab) {
  if tab.is_visible("Dismiss") { tab.click("Dismiss") }
}

test "she's warned of every block that isn't saved, and not just the first" {
  tab = open_tab("/")
  tab.set_storage_full(true)
  tab.click("3 settings")
  play_block(tab, three_dial, all_right)
  expect is_warned(tab)

  tidy_up(tab)
  tab.click("5 settings")
  play_block(tab, five_dial, all_right)
  expect is_warned(tab)
}
