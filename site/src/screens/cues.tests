import test_tabs { BrowserTab, css, open_tab }
import ../apprentice {
  Seen, after_nine, all_right, blurred_nine, finish_block, nine_dial, one_slip_each, play_again,
  play_block, receipt_lines, replay_nine, slices_on_paper, start_block,
}

with test_tabs

fn at_cue(name: Str) -> BrowserTab {
  tab = after_nine(blurred_nine)
  tab.click("Second cue")
  tab.click(name)
  tab
}

// The values that a feature took at each setting, from thin to thick.
fn values_by_setting(seen: [Seen], feature: fn(Seen) -> Int) -> List<List<Int>> {
  nine_dial.map(thickness => seen.filter(slice => slice.thickness == thickness).map(feature))
}

fn is_tied_to_setting(seen: [Seen], feature: fn(Seen) -> Int) -> Bool {
  values_by_setting(seen, feature).all(values => values.min() == values.max())
}

test "the feature that's announced follows the setting, and the others don't" {
  set_time_limit(2m)
  name = each("Stripes", "Length", "Position")
  tab = at_cue(name)
  expect tab.has_text(css(".announcement strong"), name)

  seen = play_block(tab, nine_dial, all_right)
  expect is_tied_to_setting(seen, slice => slice.stripes) == (name == "Stripes")
  expect is_tied_to_setting(seen, slice => slice.length) == (name == "Length")
  expect is_tied_to_setting(seen, slice => slice.across) == (name == "Position")

  (levels, expected) = match name {
    "Stripes" => (values_by_setting(seen, slice => slice.stripes), [1, 2, 3])
    "Length" => (values_by_setting(seen, slice => slice.length), [130, 230, 330])
    else => (values_by_setting(seen, slice => slice.across), [-240, 0, 240])
  }

  expect levels.map(values => values[0]) == List.filled_by(9, i => expected[i % 3])
}

test "a cue is announced all through its block, and is gone from the next plain one" {
  tab = at_cue("Length")
  start_block(tab)
  expect tab.has_text(css(".announcement"), "Length is a cue.")
    and tab.count(css(".key .reminder")) == 9

  tab.click("Stop")
  tab.click("9 settings")
  tab.click("Try again")
  expect tab.is_visible("A single slice's length, position and stripes are left to chance.")
  expect tab.count(css(".reminder")) == 0
  seen = play_block(tab, nine_dial, all_right)
  expect not is_tied_to_setting(seen, slice => slice.length)
  expect not is_tied_to_setting(seen, slice => slice.across)
}

test "the lesson shows the cue in its lineup, its samples and its keys" {
  tab = at_cue("Stripes")
  expect slices_on_paper(tab).map(slice => slice.stripes) == [1, 2, 3, 1, 2, 3, 1, 2, 3]
  expect tab.count(css(".key:nth-child(6) rect")) == 3
    and tab.count(css(".key:nth-child(7) rect")) == 1

  tab.click("Length")
  expect slices_on_paper(tab).map(slice => slice.length)[3..7] == [130, 230, 330, 130]
  expect tab.attribute(css(".key:nth-child(4) rect"), "height") == "5"
  expect tab.attribute(css(".key:nth-child(6) rect"), "height") == "15"

  tab.click("Position")
  expect tab.attribute(css(".key:nth-child(7) circle"), "cx") == "-8"
  expect slices_on_paper(tab).sorted_by(slice => slice.across).map(slice => slice.thickness)
    == [16, 34, 52, 22, 40, 58, 28, 46, 64]
  tab.click("Cut 7")
  expect slices_on_paper(tab).map(slice => slice.across) == [-240]
}

test "each cue gets its own verdict, against the full dial without one" {
  set_time_limit(2m)
  tab = at_cue("Stripes")
  play_block(tab, nine_dial, all_right)
  expect tab.has_text(css(".verdict"), "The cue helped")
    and tab.texts(css(".bar strong")) == ["16", "36"]
  expect (tab.attribute(css(".bar:nth-of-type(1) .track span"), "style") else "").contains("44%")

  tab.click("Length")
  play_block(tab, nine_dial, blurred_nine)
  expect tab.has_text(css(".verdict"), "too close to call")

  tab.click("Position")
  play_block(tab, nine_dial, List.filled(9, "1111"))
  expect tab.has_text(css(".verdict"), "You did worse")
    and tab.texts(css(".bar strong")) == ["16", "4"]

  tab.click("Stripes")
  expect tab.texts(css(".bar strong")) == ["16", "36"]

  tab.click("Receipt")
  expect tab.texts(css(".slip dl:last-of-type dt"))
    == ["Adding stripes", "Adding length", "Adding position"]
  expect tab.texts(css(".slip dl:last-of-type dd"))
    == ["helped (16 to 36)", "can't tell (16 to 16)", "hurt (16 to 4)"]
}

fn after_perfect_length() -> BrowserTab {
  tab = after_nine(all_right)
  for control in ["Second cue", "Length"] { tab.click(control) }
  play_block(tab, nine_dial, all_right)
  tab
}

test "a cue can't show a gain over a perfect nine" {
  set_time_limit(2m)
  tab = after_perfect_length()
  expect tab.is_visible("You were already too good for a cue to show any gain.")
  expect receipt_lines(tab).last() == "Adding length: can't tell (36 to 36)"
}

test "the cue that she chose stays chosen until a reload or a new shift" {
  set_time_limit(2m)
  tab = after_perfect_length()
  for ticket in ["Receipt", "Second cue"] { tab.click(ticket) }
  expect tab.is_visible("9 with length · Results")

  tab.reload()
  expect tab.texts(css("[role=tab][aria-selected=true]")) == ["Receipt"]
  tab.click("Second cue")
  expect tab.is_visible("Add a second cue") and tab.is_visible("Stripes are a cue.")

  for control in ["Length", "Receipt", "New shift", "Erase them", "9 settings"] {
    tab.click(control)
  }

  play_block(tab, nine_dial, all_right)
  tab.click("Second cue")
  expect tab.is_visible("Add a second cue") and tab.is_visible("Stripes are a cue.")
}

test "a cue keeps its figures and its verdict until she replays that cue" {
  set_time_limit(2m)
  tab = at_cue("Stripes")
  play_block(tab, nine_dial, one_slip_each)
  expect not tab.has_text(css(".verdict"), "latest")

  replay_nine(tab, all_right)
  tab.reload()
  tab.click("Second cue")
  expect tab.texts(css(".bar strong")) == ["16", "27"]
  expect tab.has_text(css(".verdict"), "The cue helped")
  expect tab.is_visible("That's against an earlier block. Your latest on the nine is 36.")
  expect receipt_lines(tab).has("Named on full dial: 36 of 36")
  expect receipt_lines(tab).last() == "Adding stripes: helped (16 to 27)"

  tab.click("Second cue")
  play_again(tab, nine_dial, one_slip_each)
  expect tab.texts(css(".bar strong")) == ["36", "27"]
  expect tab.has_text(css(".verdict"), "You did worse")
  expect not tab.has_text(css(".verdict"), "latest")
  expect receipt_lines(tab).last() == "Adding stripes: hurt (36 to 27)"
}

test "a newer figure on the nine is mentioned if it's lower too, but not if it's the same" {
  set_time_limit(2m)
  tab = at_cue("Stripes")
  play_block(tab, nine_dial, one_slip_each)
  replay_nine(tab, List.filled(9, "1111"))
  tab.click("Second cue")
  expect tab.has_text(css(".verdict"), "Your latest on the nine is 4.")

  // These are other calls, which also get 16 right.
  replay_nine(tab, all_right[..4].list() + List.filled(5, "1111"))
  tab.click("Second cue")
  expect tab.texts(css(".bar strong")) == ["16", "27"]
  expect not tab.has_text(css(".verdict"), "latest")
}

test "a cue is judged against a nine that another tab finishes in the middle of its block" {
  set_time_limit(2m)
  first = at_cue("Stripes")
  start_block(first)
  replay_nine(open_tab("/"), all_right)
  expect finish_block(first) == 36
  expect first.texts(css(".bar strong")) == ["36", "4"]
  expect receipt_lines(open_tab("/")).last() == "Adding stripes: hurt (36 to 4)"
}

test "the cues wait for the full dial" {
  tab = open_tab("/")
  tab.click("Second cue")
  expect tab.is_visible("The full dial comes first")
}
