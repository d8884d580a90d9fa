// Naming her worst mix-up, and joining it.
import test_tabs { BrowserTab, css }
import ./apprentice { play_again, play_block }
import ./fitting { after_proposal, dial_of_four }

with test_tabs

// She calls every 4 "3", and two of the 1s "2".
pub const two_mix_ups: List<Text> = ["1122", "2222", "3333", "3333"]

// She's on the results of her first block on 1, 2–3, 4–5, 6–9.
fn after_block(rows: [Str]) -> BrowserTab {
  tab = after_proposal()
  play_block(tab, dial_of_four, rows)
  tab
}

fn mix_up(tab: BrowserTab) -> Text { tab.texts(css(".mix-up")).join(" ") }

test "the results name the worst mix-up of her latest block" {
  set_time_limit(2m)
  tab = after_block(two_mix_ups)
  expect tab.is_visible("You kept 2 of 4 apart")
  expect mix_up(tab) == "Your worst mix-up was 3 and 4, on 4 slices."

  play_again(tab, dial_of_four, ["1122", "1222", "3333", "3344"])
  expect mix_up(tab) == "Your worst mix-up was 1 and 2, on 3 slices."

  play_again(tab, dial_of_four, ["1111", "1322", "3333", "4444"])
  expect tab.is_visible("You kept 3 of 4 apart")
  expect mix_up(tab) == "Your worst mix-up was 2 and 3, on 1 slice."
}

test "none is named if she kept all apart, or on the nine" {
  tab = after_block(["1111", "2223", "3333", "4444"])
  expect tab.is_visible("You kept all 4 apart") and mix_up(tab) == ""

  tab.click("9 settings")
  expect tab.is_visible("You kept 4 of 9 apart") and mix_up(tab) == ""
}
