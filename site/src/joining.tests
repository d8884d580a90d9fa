// Naming her worst mix-up, and joining it.
import test_tabs { BrowserTab, css, open_tab, role }
import ./apprentice {
  after_nine, after_proposal, all_right, confirmation, dial_of_four, dial_of_three, eight_dial,
  four_as_three, listed, merge, nine_as_four, play_again, play_block, printed, receipt_lines,
  red_buttons, stretched, table_rows, thicknesses, two_mix_ups,
}

with test_tabs

// She's on the results of her first block on 1, 2–3, 4–5, 6–9.
fn after_block(rows: [Str]) -> BrowserTab {
  tab = after_proposal()
  play_block(tab, dial_of_four, rows)
  tab
}

fn mix_up(tab: BrowserTab) -> Text { tab.texts(css(".mix-up")).join(" ") }

fn boxes(tab: BrowserTab) -> List<Text> { tab.texts(css(".groups strong")) }

fn offers(tab: BrowserTab) -> List<Text> { tab.texts(css(".refit")) }

fn says_she_joined(tab: BrowserTab) -> Bool {
  tab.has_text(css(".origin"), "You joined your worst mix-up")
}

test "the results name the worst mix-up of her latest block" {
  set_time_limit(2m)
  tab = after_block(two_mix_ups)
  expect tab.is_visible("You kept 2 of 4 apart")
  expect mix_up(tab) == "Your worst mix-up was 3 and 4, on 4 slices."

  play_again(tab, dial_of_four, ["1122", "1222", "3333", "3344"])
  expect mix_up(tab) == "Your worst mix-up was 1 and 2, on 3 slices."

  play_again(tab, dial_of_four, ["1111", "1322", "3333", "4444"])
  expect tab.is_visible("You kept 3 of 4 apart")
  expect mix_up(tab) == "Your worst mix-up was 2 and 3, on 1 slice."
}

test "if mix-ups tie, she's offered a join of the two neighbors that her table boxes together" {
  (rows, named, button, runs, dial) = each(
    (
      ["2211", "2222", "4333", "3444"],
      "Your worst mix-up was 1 and 2, on 2 slices.",
      "Join just 1 and 2",
      "1–3, 4–5, 6–9",
      [22, 37, 55],
    ),
    (
      ["1111", "3422", "3333", "4444"],
      "Your worst mix-up was 2 and 3, on 1 slice.",
      "Join just 2 and 3",
      "1, 2–5, 6–9",
      [16, 31, 55],
    ),
  )
  tab = after_block(rows)
  expect tab.is_visible("You kept 3 of 4 apart") and mix_up(tab) == named
  tab.click(button)
  expect thicknesses(tab) == dial
  expect listed(tab).last() == "{runs} | Not played | Not yet confirmed | Current"
}

test "a box doesn't outweigh more slices, or settle a tie in which all or none are boxed" {
  set_time_limit(2m)
  tab = after_block(["2211", "2222", "3333", "3344"])
  expect boxes(tab) == ["1–2", "3–4"]
  expect mix_up(tab) == "Your worst mix-up was 3 and 4, on 2 slices."

  play_again(tab, dial_of_four, ["2311", "2222", "4333", "3444"])
  expect boxes(tab) == ["1–2", "3", "4"]
  expect mix_up(tab) == "Your worst mix-up was 3 and 4, on 2 slices."

  play_again(tab, dial_of_four, ["2111", "2222", "3333", "1244"])
  expect boxes(tab) == ["1", "2", "3–4"] and offers(tab) == [merge]
  expect mix_up(tab).starts_with("Your worst mix-up was 2 and 4, on 1 slice.")
}

test "no mix-up is named and no join is offered if she kept all apart, or on the nine" {
  tab = after_block(["1111", "2223", "3333", "4444"])
  expect tab.is_visible("You kept all 4 apart") and mix_up(tab) == "" and offers(tab).is_empty()

  tab.click("9 settings")
  expect tab.is_visible("You kept 4 of 9 apart") and mix_up(tab) == "" and offers(tab).is_empty()
}

test "a join waits until she asks, takes a smaller step than the merge, and outlasts a reload" {
  set_time_limit(2m)
  tab = after_block(two_mix_ups)
  expect offers(tab) == [merge, "Join just 3 and 4"] and red_buttons(tab) == ["Try again"]
  tab.click("Try again")
  expect thicknesses(tab) == dial_of_four and offers(tab).is_empty()

  tab.click("Last results")
  tab.click("Join just 3 and 4")
  expect tab.is_focused(role(:heading, "A dial for your eye"))
  for _ in 0..2 {
    expect thicknesses(tab) == dial_of_three and says_she_joined(tab)
    expect listed(tab) == [
      "1, 2–3, 4–5, 6–9 | 2 of 4 | Not yet confirmed | Use",
      "1, 2–3, 4–9 | Not played | Not yet confirmed | Current",
    ]
    tab.reload()
  }

  tab.click("Use 1, 2–3, 4–5, 6–9")
  tab.click("Last results")
  tab.click(merge)
  expect listed(tab).last() == "1–3, 4–9 | Not played | Not yet confirmed | Current"
}

test "the setting that a join makes is cut midway" {
  (rows, button, runs, dial) = each(
    (["1122", "1222", "3333", "3344"], "Join just 1 and 2", "1–3, 4–5, 6–9", [22, 37, 55]),
    (["1111", "1322", "3333", "4444"], "Join just 2 and 3", "1, 2–5, 6–9", [16, 31, 55]),
  )
  tab = after_block(rows)
  tab.click(button)
  expect thicknesses(tab) == dial
  expect listed(tab).last() == "{runs} | Not played | Not yet confirmed | Current"
}

test "joining back finds the old dial still confirmed, and its lesson says how she last came by it" {
  set_time_limit(2m)
  tab = after_block(two_mix_ups)
  tab.click("Join just 3 and 4")
  play_block(tab, dial_of_three, all_right)
  play_again(tab, dial_of_three, all_right)
  tab.click("Split setting 3 (shop 4–9)")
  play_block(tab, stretched, four_as_three)

  // Both would give the same dial.
  expect offers(tab) == [merge, "Join just 3 and 4"]
  tab.click("Join just 3 and 4")
  expect thicknesses(tab) == dial_of_three and says_she_joined(tab)
  tab.click("Last results")
  expect confirmation(tab) == "This dial is confirmed."
  expect printed(tab) == [
    "Your dial: confirmed",
    "Your setting 1: 1.6 mm (shop 1)",
    "Your setting 2: 2.5 mm (shop 2–3)",
    "Your setting 3: 4.9 mm (shop 4–9)",
  ]

  for control in ["Your dial", "Use 1, 2–3, 4–6, 7–9", "Use 1, 2–3, 4–9"] { tab.click(control) }
  expect says_she_joined(tab)
  for control in ["Use 1, 2–3, 4–6, 7–9", "Last results", merge] { tab.click(control) }
  expect tab.has_text(css(".origin"), "You merged what you mixed up")
}

test "a join on a dial of eight leaves her second worst mix-up as it is" {
  set_time_limit(2m)
  tab = after_nine(all_right)
  tab.click("Your dial")
  play_block(tab, eight_dial, ["1111", "2233", "3333", "4444", "5555", "6777", "7777", "8888"])
  expect tab.is_visible("You kept 6 of 8 apart")
  expect mix_up(tab) == "Your worst mix-up was 6 and 7, on 3 slices."

  tab.click("Join just 6 and 7")
  expect listed(tab).last() == "1, 2, 3, 4, 5, 6–7, 8–9 | Not played | Not yet confirmed | Current"
  expect printed(tab).has("Your setting 6: 4.9 mm (shop 6–7)")
}

test "two settings that aren't neighbors are named, but can't be joined" {
  tab = after_block(["3311", "2222", "1333", "3344"])
  expect table_rows(tab) == ["2.2.", ".4..", "1.3.", "..22"]
  expect mix_up(tab)
    == "Your worst mix-up was 1 and 3, on 3 slices. "
      + "They aren't neighbors, so they can't be joined on their own."
  expect offers(tab) == [merge]
}

test "if her settings all ran together, she can join her way down to two, but no further" {
  set_time_limit(2m)
  tab = after_block(List.filled(4, "3333"))
  expect tab.is_visible("They all ran together")
  tab.click("Join just 3 and 4")
  play_block(tab, dial_of_three, List.filled(3, "3333"))
  tab.click("Join just 2 and 3")
  play_block(tab, [16, 43], ["2222", "2222"])
  expect mix_up(tab)
    == "Your worst mix-up was 1 and 2, on 4 slices. "
      + "A dial needs two settings, so they can't be joined."
  expect offers(tab) == [merge]
}

test "a join does nothing if another tab has just changed her dial, or her worst mix-up on it" {
  set_time_limit(2m)
  tab = after_block(two_mix_ups)
  elsewhere = open_tab("/", browser: "other")
  elsewhere.store(:local, "shift", tab.stored(:local, "shift"))
  elsewhere.click("Your dial")
  if each(true, false) {
    elsewhere.click(merge)
  } else {
    play_again(elsewhere, dial_of_four, ["2222", "2222", "3333", "3344"])
  }

  tab.store(:local, "shift", elsewhere.stored(:local, "shift"), is_heard: false)
  tab.click("Join just 3 and 4")
  expect listed(tab) == listed(elsewhere) and mix_up(tab) == mix_up(elsewhere)
}

test "a single slice leaves the paper when another tab joins two settings of its dial" {
  first = after_block(four_as_three)
  first.click("Try again")
  first.click("Cut 4")
  expect thicknesses(first) == [55]

  open_tab("/").click("Join just 3 and 4")
  expect thicknesses(first) == dial_of_three and first.count(css(".alert")) == 0
}

test "she stays on a new dial's lesson when another tab finishes the first block on it" {
  first = after_block(four_as_three)
  first.click("Join just 3 and 4")
  play_block(open_tab("/"), dial_of_three, all_right)
  expect first.is_visible("A dial for your eye") and first.is_visible("Last results")
}

test "the example in README.md goes as shown, from the nine to the receipt" {
  set_time_limit(2m)
  tab = after_nine(nine_as_four)
  expect tab.is_visible("You kept 4 of 9 apart") and boxes(tab) == ["1", "2–3", "4–5", "6–9"]

  tab.click("Next: Your dial")
  expect thicknesses(tab) == [16, 25, 37, 55]
  play_block(tab, dial_of_four, four_as_three)
  expect tab.is_visible("You kept 3 of 4 apart")
  expect mix_up(tab) == "Your worst mix-up was 3 and 4, on 4 slices."

  tab.click("Join just 3 and 4")
  play_block(tab, dial_of_three, all_right)
  play_again(tab, dial_of_three, all_right)
  expect confirmation(tab) == "This dial is confirmed."
  expect receipt_lines(tab) == [
    "Named on full dial: 16 of 36",
    "Most kept apart: 4",
    "Your dial: confirmed",
    "Your setting 1: 1.6 mm (shop 1)",
    "Your setting 2: 2.5 mm (shop 2–3)",
    "Your setting 3: 4.9 mm (shop 4–9)",
  ]
}
