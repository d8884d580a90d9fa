import test_tabs { BrowserTab, css, open_tab, wait }
import ../apprentice {
  after_nine, five_dial, one_too_high, play_again, play_block, start_block, table_rows, thicknesses,
  three_dial,
}

with test_tabs

fn after_three(rows: [Str]) -> BrowserTab {
  tab = open_tab("/")
  tab.click("3 settings")
  play_block(tab, three_dial, rows)
  tab
}

test "the table has each answer in its cell, and a box round each group" {
  tab = open_tab("/")
  tab.click("5 settings")
  play_block(tab, five_dial, ["1111", "2221", "3442", "3344", "5554"])
  expect table_rows(tab) == ["4....", "13...", ".112.", "..22.", "...13"]
  expect tab.is_visible("You kept 4 of 5 apart")
  expect tab.is_visible("You named 13 of 20 slices exactly.")
  expect tab.texts(css(".groups strong")) == ["1", "2", "3–4", "5"]
  expect tab.texts(css(".groups small")) == ["4 of 4", "3 of 4", "7 of 8", "3 of 4"]

  // A row's first child is its heading.
  expect tab.count(css(".box")) == 4
  box = tab.attribute(css("tbody tr:nth-child(3) td:nth-child(4) .box"), "style") else ""
  expect box.contains("width: 200%") and box.contains("height: 200%")
  expect tab.texts(css(".diagonal")) == ["4", "3", "1", "2", "3"]
  expect tab.texts(css(".count-3")) == ["3", "3"]

  tab.hover(css("tbody tr:nth-child(3) td:nth-child(5) .count"))
  wait(1s)
  expect tab.is_visible("You called setting 3 “4” 2 times")
}

test "calling every slice one too high keeps nothing apart" {
  tab = after_nine(one_too_high)
  expect tab.texts(css(".groups strong")) == ["1–9"]
  expect tab.texts(css(".groups small")) == ["36 of 36"] and tab.count(css(".box")) == 1
  expect tab.is_visible("They all ran together")

  tab.click("Your dial")
  expect thicknesses(tab) == [28, 55]
}

test "a setting needs half of its own calls in its box, and exactly half is enough" {
  (threes, boxes, counts) =
    each(("3444", "1–4, 5", "16 of 16, 4 of 4"), ("3344", "1–3, 4, 5", "10 of 12, 4 of 4, 4 of 4"))
  tab = open_tab("/")
  tab.click("5 settings")
  play_block(tab, five_dial, ["3333", "2222", threes, "4444", "5555"])
  expect tab.texts(css(".groups strong")).join(", ") == boxes
  expect tab.texts(css(".groups small")).join(", ") == counts
  expect tab.is_visible("You kept {boxes.split(',').list().size} of 5 apart")
  expect tab.has_text(css(".words"), "at least three calls in four land in each box")
  expect tab.has_text(css(".words"), "at least half of the calls for each setting")
}

test "the results say when a block was perfect, and when it was hopeless" {
  tab = after_three(["1111", "2222", "3333"])
  expect tab.is_visible("You kept all 3 apart")

  play_again(tab, three_dial, ["2222", "2222", "2222"])
  expect tab.is_visible("They all ran together") and table_rows(tab) == [".4.", ".4.", ".4."]
}

test "a reload keeps finished blocks, and opens the next lesson" {
  tab = after_three(["1112", "2222", "3333"])
  tab.reload()
  expect tab.is_visible("Two more settings")
  tab.click("3 settings")
  expect table_rows(tab) == ["31.", ".4.", "..4"]
  tab.click("Next: 5 settings")
  expect tab.is_visible("Call 20 slices")
}

test "a second try that's dropped leaves the first one's results" {
  tab = after_three(["1112", "2222", "3333"])
  tab.click("Try again")
  start_block(tab)
  tab.press("3")
  tab.click("Stop")
  tab.click("Drop the block")
  tab.click("Last results")
  expect table_rows(tab) == ["31.", ".4.", "..4"]
}

test "a block can be played and scored when the browser won't save it" {
  tab = open_tab("/")
  tab.set_storage_full(true)
  tab.click("3 settings")
  play_block(tab, three_dial, ["1111", "2222", "3333"])
  expect tab.is_visible("You kept all 3 apart")
}

test "two tabs that play at the same time each keep their block" {
  (first, second) = (open_tab("/"), open_tab("/"))
  first.click("3 settings")
  second.click("5 settings")
  start_block(first)
  start_block(second)
  for turn in 0..20 {
    if turn >= 8 { first.press("1") }
    second.press("2")
    wait(2s)
  }

  tab = each(first, second, open_tab("/"))
  tab.click("3 settings")
  expect table_rows(tab) == List.filled(3, "4..")
  tab.click("5 settings")
  expect table_rows(tab) == List.filled(5, ".4...")
}
