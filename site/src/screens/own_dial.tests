import test_tabs { css, open_tab }
import ../apprentice {
  after_nine, all_right, blurred_dial, blurred_nine, confirmation, finish_block, nine_dial,
  numbers_in, one_slip_each, play_again, play_block, receipt_lines, replay_nine, slices_on_paper,
  start_block, thicknesses,
}

with test_tabs

test "her own dial waits for the full one" {
  tab = open_tab("/")
  tab.click("Your dial")
  tab.press("1")
  expect tab.is_visible("The full dial comes first") and slices_on_paper(tab).is_empty()
  tab.click("Learn the nine")
  expect tab.is_visible("Call 36 slices")
}

test "the dial that's proposed is the boxes of her table, and she's tested on it" {
  tab = after_nine(blurred_nine)
  expect tab.texts(css(".groups strong")) == ["1", "2", "3–4", "5–6", "7–9"]
  tab.click("Next: Your dial")
  expect thicknesses(tab) == blurred_dial
  expect tab.name_of(css(".merging"))
    .ends_with("Old 5–6 becomes 4, at 4.3 mm. Old 7–9 becomes 5, at 5.8 mm.")

  play_block(tab, blurred_dial, ["1111", "2222", "3333", "4445", "5554"])
  expect tab.is_visible("You kept all 5 apart")
  expect tab.is_visible("That's 90% on your dial, against 44% on the shop's nine.")
}

test "each funnel spans its old settings, and ends at its new one" {
  tab = after_nine(blurred_nine)
  tab.click("Your dial")

  // The old settings are 36 apart, from 21. The last group is 7 to 9, whose middle is 8.
  outline = numbers_in(tab.attribute(css(".funnel:nth-of-type(5)"), "d") else "")
  expect outline[0] == 237.0 - 15.0 and outline.max() == 309.0 + 15.0
  expect tab.attribute(css(".new:nth-of-type(5)"), "cx") == "273"
  expect tab.attribute(css(".old-number", text: "8"), "x") == "273"
}

test "the slicer's numbers are spaced as unevenly as her dial" {
  tab = after_nine(blurred_nine)
  tab.click("Your dial")
  angles = List.filled_by(
    5,
    i => numbers_in(tab.attribute(css(".tick:nth-of-type({i + 1})"), "transform") else "")[0],
  )
  expect angles == [-125.0, -93.75, -46.875, 15.625, 93.75]
}

test "a perfect table and a hopeless one each get a smaller dial, and the reason" {
  tab = after_nine(all_right)
  tab.click("Your dial")
  expect thicknesses(tab) == [16, 22, 28, 34, 40, 46, 52, 61]
  expect tab.has_text(css(".words"), "You kept all nine apart")

  replay_nine(tab, List.filled(9, "5555"))
  tab.click("Your dial")
  expect thicknesses(tab) == [28, 55] and tab.has_text(css(".words"), "All nine ran together")
}

test "a block isn't scored if another tab changes her dial in the middle of it" {
  set_time_limit(2m)
  first = after_nine(blurred_nine)
  first.click("Your dial")
  start_block(first)
  replay_nine(open_tab("/"), all_right)
  expect finish_block(first) == 20
  expect first.has_text(css(".alert"), "That block wasn't scored")
  expect first.is_visible("Call 32 slices") and first.count(css(".matrix")) == 0
}

test "replaying the full dial gives no warning, and drops no score" {
  set_time_limit(2m)
  tab = after_nine(blurred_nine)
  tab.click("Your dial")
  play_block(tab, blurred_dial, all_right)
  tab.click("9 settings")
  tab.click("Try again")
  expect tab.is_visible("The full dial") and not tab.has_text(css(".words"), "dropped")

  play_block(tab, nine_dial, all_right)
  tab.click("Your dial")
  expect tab.is_visible("Call 32 slices")

  replay_nine(tab, blurred_nine)
  tab.reload()
  tab.click("Your dial")
  expect tab.is_visible("You kept all 5 apart")
}

test "two good blocks in a row confirm her dial, and a later miss takes that away" {
  set_time_limit(2m)
  miss: List<Text> = ["1111", "2222", "3333", "4455", "5555"]
  tab = after_nine(blurred_nine)
  tab.click("Your dial")
  play_block(tab, blurred_dial, miss)
  expect confirmation(tab) == "This dial needs two good blocks."
  play_again(tab, blurred_dial, one_slip_each[..4].list() + ["5554"])
  expect confirmation(tab) == "This dial needs one more good block."
  expect receipt_lines(tab).has("Your dial: not yet confirmed")

  tab.click("Your dial")
  play_again(tab, blurred_dial, all_right)
  expect confirmation(tab) == "This dial is confirmed."
  expect receipt_lines(tab).has("Your dial: confirmed")

  tab.click("Your dial")
  play_again(tab, blurred_dial, miss)
  expect confirmation(tab) == "This dial needs two good blocks."
  expect receipt_lines(tab).has("Your dial: not yet confirmed")
}
