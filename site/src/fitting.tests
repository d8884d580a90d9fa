// Merging, splitting and picking her own dials. Each `after_` helper goes on from the one before.
import json
import test_tabs { BrowserTab, css, open_tab, role }
import ./apprentice {
  after_proposal, all_right, confirmation, dial_of_four, dial_of_three, eight_dial, finish_block,
  four_as_three, listed, merge, nine_as_four, nine_dial, one_slip, open_saved, play_again,
  play_block, printed, receipt_lines, red_buttons, replay_nine, start_block, stretched, thicknesses,
}
import ./rules/dial { Dial }
import ./rules/helpers { played }
import ./rules/shift { Shift }

with test_tabs

const two_halves = [28, 55]
const all_ones = List.filled(8, "1111")

fn after_merging() -> BrowserTab {
  tab = after_proposal()
  play_block(tab, dial_of_four, four_as_three)
  tab.click(merge)
  tab
}

fn after_confirming() -> BrowserTab {
  tab = after_merging()
  play_block(tab, dial_of_three, all_right)
  play_again(tab, dial_of_three, one_slip)
  tab
}

fn splits(tab: BrowserTab) -> List<Text> {
  tab.texts(css("button")).filter(label => label.starts_with("Split"))
}

// The receipt's row for her own dial, and its stack in the chart.
fn own_round(tab: BrowserTab) -> List<Text> {
  tab.click("Receipt")
  tab.texts(css(".overview tbody td"))[3..].list() + tab.texts(css(".stacks text"))[1..]
}

test "her dial starts as the proposal, with nothing to merge or split" {
  tab = after_proposal()
  expect thicknesses(tab) == dial_of_four and not tab.is_visible(merge) and splits(tab).is_empty()
  expect listed(tab) == ["1, 2–3, 4–5, 6–9 | Not played | Not yet confirmed | Current"]
  expect printed(tab) == [
    "Your dial: not yet confirmed",
    "Your setting 1: 1.6 mm (shop 1)",
    "Your setting 2: 2.5 mm (shop 2–3)",
    "Your setting 3: 3.7 mm (shop 4–5)",
    "Your setting 4: 5.5 mm (shop 6–9)",
  ]
}

test "a merge waits until she asks, and then each box is one setting" {
  tab = after_proposal()
  play_block(tab, dial_of_four, four_as_three)
  expect tab.is_visible("You kept 3 of 4 apart")
  tab.click("Try again")
  expect thicknesses(tab) == dial_of_four

  tab.click("Last results")
  tab.click(merge)
  expect tab.is_focused(role(:heading, "A dial for your eye"))
  for _ in 0..2 {
    expect thicknesses(tab) == dial_of_three and tab.is_visible("Call 12 slices")
    expect tab.has_text(css(".origin"), "You merged what you mixed up")
    expect tab.name_of(css(".merging")).ends_with("Old 4–9 becomes 3, at 4.9 mm.")
    expect listed(tab) == [
      "1, 2–3, 4–5, 6–9 | 3 of 4 | Not yet confirmed | Use",
      "1, 2–3, 4–9 | Not played | Not yet confirmed | Current",
    ]
    tab.reload()
  }

  // The receipt prints this dial, on which she has no block to count.
  expect printed(tab).size == 4 and own_round(tab).is_empty()
}

test "a block that's stopped doesn't count toward confirming, or against it" {
  tab = after_merging()
  play_block(tab, dial_of_three, all_right)
  expect confirmation(tab) == "This dial needs one more good block." and not tab.is_visible(merge)
  expect splits(tab).is_empty()

  tab.reload()
  tab.click("Your dial")
  tab.click("Try again")
  start_block(tab)
  expect listed(tab).is_empty()
  tab.press("1")
  tab.click("Stop")
  tab.click("Drop the block")
  play_block(tab, dial_of_three, one_slip)
  expect confirmation(tab) == "This dial is confirmed." and not tab.is_visible(merge)
  expect splits(tab) == ["Split setting 2 (shop 2–3)", "Split setting 3 (shop 4–9)"]
  expect printed(tab) == [
    "Your dial: confirmed",
    "Your setting 1: 1.6 mm (shop 1)",
    "Your setting 2: 2.5 mm (shop 2–3)",
    "Your setting 3: 4.9 mm (shop 4–9)",
  ]
}

test "her dial's red button is to try again, for as long as the dial isn't confirmed" {
  set_time_limit(2m)
  tab = after_proposal()
  play_block(tab, dial_of_four, ["1111", "2223", "3333", "4444"])
  expect red_buttons(tab) == ["Try again"]
  play_again(tab, dial_of_four, all_right)
  expect red_buttons(tab) == ["Next: Second cue"]
  play_again(tab, dial_of_four, four_as_three)
  expect red_buttons(tab) == ["Try again"]

  // She can still move on, and the other rounds don't go by her dial.
  tab.click("Next: Second cue")
  play_block(tab, nine_dial, all_right)
  expect red_buttons(tab) == ["Next: Receipt"]
  tab.click("9 settings")
  expect red_buttons(tab) == ["Next: Your dial"]
}

test "a split halves one setting, and merging back finds the old dial still confirmed" {
  set_time_limit(2m)
  tab = after_confirming()
  tab.click("Split setting 3 (shop 4–9)")
  expect thicknesses(tab) == stretched and splits(tab).is_empty()
  expect tab.has_text(css(".origin"), "You split the setting that stood for the shop's 4–9")
  expect printed(tab)[0] == "Your dial: confirmed" and printed(tab).size == 4

  tab.click("Your dial")
  play_block(tab, stretched, four_as_three)
  expect red_buttons(tab) == ["Try again"]
  expect own_round(tab) == ["Your own dial", "3 of 3", "11 of 12 (92%)", "3/3"]

  tab.click("Your dial")
  tab.click(merge)
  expect thicknesses(tab) == dial_of_three and splits(tab).size == 2
  tab.click("Last results")
  expect confirmation(tab) == "This dial is confirmed."

  // A dial that she picks still has its block, and still says how it came about.
  tab.click("Use 1, 2–3, 4–6, 7–9")
  expect tab.has_text(css(".origin"), "You split the setting that stood for the shop's 4–9")
  play_block(tab, stretched, all_right)
  expect listed(tab) == [
    "1, 2–3, 4–5, 6–9 | 3 of 4 | Not yet confirmed | Use",
    "1, 2–3, 4–6, 7–9 | 3 of 4, then 4 of 4 | Not yet confirmed | Current",
    "1, 2–3, 4–9 | 3 of 3, then 3 of 3 | Confirmed | Use",
  ]

  play_again(tab, stretched, all_right)
  expect printed(tab) == [
    "Your dial: confirmed",
    "Your setting 1: 1.6 mm (shop 1)",
    "Your setting 2: 2.5 mm (shop 2–3)",
    "Your setting 3: 4.0 mm (shop 4–6)",
    "Your setting 4: 5.8 mm (shop 7–9)",
  ]

  tab.click("Your dial")
  tab.click("Split setting 3 (shop 4–6)")
  expect thicknesses(tab) == [16, 25, 34, 43, 58]
  expect listed(tab)[0] == "1, 2–3, 4, 5–6, 7–9 | Not played | Not yet confirmed | Current"
}

test "a double click doesn't ask for the change whose button comes up under it" {
  set_time_limit(2m)
  tab = after_confirming()
  tab.click("Split setting 3 (shop 4–9)")
  play_block(tab, stretched, four_as_three)
  tab.double_click(merge)
  tab.reload()
  tab.click("Your dial")
  expect confirmation(tab) == "This dial is confirmed."
}

test "if her settings all ran together, a merge gives two halves, on which none is offered" {
  set_time_limit(2m)
  tab = after_confirming()
  play_again(tab, dial_of_three, all_ones)
  expect splits(tab).is_empty()
  expect printed(tab)[0] == "Your dial: not yet confirmed"

  tab.click("Your dial")
  tab.click(merge)
  expect thicknesses(tab) == two_halves
  expect tab.has_text(css(".origin"), "Your settings all ran together")
  play_block(tab, two_halves, all_ones)
  expect tab.is_visible("They all ran together") and not tab.is_visible(merge)

  tab.click("Use 1, 2–3, 4–9")
  play_block(tab, dial_of_three, all_right)
  expect confirmation(tab) == "This dial needs one more good block."
}

test "replaying the nine changes her dial only if it changes the proposal" {
  set_time_limit(2m)
  tab = after_confirming()
  replay_nine(tab, nine_as_four)
  tab.click("Your dial")
  expect tab.is_visible("You kept all 3 apart") and confirmation(tab) == "This dial is confirmed."

  replay_nine(tab, all_right)
  tab.click("Your dial")
  expect thicknesses(tab) == eight_dial
  expect printed(tab)[0] == "Your dial: confirmed" and printed(tab).size == 4
  expect receipt_lines(tab).has("Most kept apart: 9")
  expect own_round(tab) == ["Your own dial", "3 of 3", "11 of 12 (92%)", "3/3"]

  tab.click("Your dial")
  play_block(tab, eight_dial, all_right)
  play_again(tab, eight_dial, all_right)
  expect confirmation(tab) == "This dial is confirmed." and splits(tab).is_empty()
  expect printed(tab)[0] == "Your dial: confirmed"
  expect printed(tab).last() == "Your setting 8: 6.1 mm (shop 8–9)"
}

test "a merge does nothing if another tab has just moved her off that dial" {
  set_time_limit(2m)
  tab = after_proposal()
  play_block(tab, dial_of_four, four_as_three)
  elsewhere = open_tab("/", browser: "other")
  elsewhere.store(:local, "shift", tab.stored(:local, "shift"))
  replay_nine(elsewhere, all_right)
  elsewhere.click("Your dial")
  play_block(elsewhere, eight_dial, all_ones)

  tab.store(:local, "shift", elsewhere.stored(:local, "shift"), is_heard: false)
  tab.click(merge)
  expect tab.is_visible("They all ran together") and tab.count(css(".matrix tbody tr")) == 8
}

test "a dial that she hasn't played is listed only while it's current or the latest proposal" {
  set_time_limit(2m)
  tab = after_merging()
  replay_nine(tab, all_right)
  tab.click("Your dial")
  tab.click("Use 1, 2–3, 4–5, 6–9")
  expect tab.has_text(css(".origin"), "proposed from an earlier block")
  expect listed(tab) == [
    "1, 2, 3, 4, 5, 6, 7, 8–9 | Not played | Not yet confirmed | Use",
    "1, 2–3, 4–5, 6–9 | 3 of 4 | Not yet confirmed | Current",
  ]

  tab.click("Use 1, 2, 3, 4, 5, 6, 7, 8–9")
  expect thicknesses(tab) == eight_dial and tab.has_text(css(".origin"), "You kept all nine apart")
}

test "her pick outlasts a reload, and a new shift erases it with all of her dials" {
  set_time_limit(2m)
  tab = after_confirming()
  tab.click("Use 1, 2–3, 4–5, 6–9")
  tab.click("Use 1, 2–3, 4–9")
  before = listed(tab)
  tab.reload()
  tab.click("Your dial")
  expect listed(tab) == before and tab.is_visible("You kept all 3 apart")

  tab.click("Receipt")
  tab.click("New shift")
  tab.click("Erase them")
  tab.click("Your dial")
  expect tab.is_visible("The full dial comes first") and tab.count(css(".dials")) == 0
  tab.click("Learn the nine")
  play_block(tab, nine_dial, nine_as_four)
  tab.click("Your dial")
  expect listed(tab) == ["1, 2–3, 4–5, 6–9 | Not played | Not yet confirmed | Current"]
}

test "a block isn't scored on either dial if another tab picks a different one meanwhile" {
  set_time_limit(2m)
  first = after_merging()
  start_block(first)
  second = open_tab("/")
  second.click("Use 1, 2–3, 4–5, 6–9")
  before = listed(second)
  expect finish_block(first) == 12
  expect first.has_text(css(".alert"), "That block wasn't scored")
  expect listed(first) == before and listed(second) == before
}

test "every dial that there can be is listed, and she can still pick one and play it" {
  set_time_limit(3m)
  var shift = Shift()
  for cuts in 1..=254 {
    // Each bit says whether a new run starts after that setting.
    var calls = "1", first = 1
    for setting in 2..=9 {
      if ((cuts >> (setting - 2)) & 1) == 1 { first = setting }
      calls.add("{first}")
    }

    expect shift.record(:nine, played(Dial.house(9), calls))
    dial = shift.dial_for(:own) else panic("it's open")
    for _ in 0..2 { expect shift.record(:own, played(dial, "12345678")) }
  }

  tab = open_saved(json.encode(shift))
  tab.click("Your dial")
  expect listed(tab).size == 254
  expect listed(tab).last() == "1–8, 9 | 2 of 2, then 2 of 2 | Confirmed | Use"

  tab.click("Use 1–8, 9")
  play_block(tab, [37, 64], all_ones)
  expect listed(tab).last() == "1–8, 9 | 2 of 2, then 1 of 2 | Not yet confirmed | Current"
  expect printed(tab)[1] == "Your setting 1: 1.9 mm (shop 1–2)" and printed(tab).size == 9

  tab.click("Your dial")
  tab.click("Use 1, 2, 3, 4, 5, 6, 7, 8–9")
  play_block(tab, eight_dial, ["2222"].list() + all_right[1..])
  tab.click("Join just 1 and 2")
  expect listed(tab).size == 254
  expect listed(tab).has("1–2, 3, 4, 5, 6, 7, 8–9 | 7 of 7, then 7 of 7 | Confirmed | Current")
}
