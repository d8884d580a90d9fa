import json
import test_tabs { BrowserTab, css, open_tab }
import ../apprentice {
  after_nine, all_right, blurred_dial, blurred_nine, five_dial, nine_dial, open_saved, play_again,
  play_block, play_warm_up, receipt_lines, seven_dial, three_dial,
}
import ../rules/dial { Dial, Setting }
import ../rules/helpers { played }
import ../rules/round { Round }
import ../rules/shift { Shift }

with test_tabs

fn after_a_shift() -> BrowserTab {
  tab = open_tab("/")
  play_warm_up(tab, mistakes: 1)
  tab.click("Next: 3 settings")
  play_block(tab, three_dial, ["1111", "2222", "3332"])
  tab.click("9 settings")
  play_block(tab, nine_dial, blurred_nine)
  tab.click("Next: Your dial")
  play_block(tab, blurred_dial, ["1111", "2222", "3333", "4455", "5554"])
  tab.click("Next: Second cue")
  play_block(tab, nine_dial, all_right)
  tab.click("Next: Receipt")
  tab
}

test "the table, the stacks and the receipt all show the shift that she played" {
  set_time_limit(2m)
  tab = after_a_shift()

  // The nine that she kept apart with stripes aren't thickness alone.
  expect tab.is_visible("You held 5 thicknesses in your head")
  expect tab.texts(css(".overview tbody td")).chunks(3).map(row => row.join(" | ")) == [
    "3 settings | 3 of 3 | 11 of 12 (92%)",
    "9 settings | 5 of 9 | 16 of 36 (44%)",
    "Your own dial | 4 of 5 | 17 of 20 (85%)",
    "9 with stripes | 9 of 9 | 36 of 36 (100%)",
  ]

  stacks = List.filled_by(4, i => ".stacks figure:nth-child({i + 1})")
  expect stacks.map(stack => tab.count(css("{stack} .layer"))) == [3, 9, 5, 9]
  expect stacks.map(stack => tab.count(css("{stack} .kept"))) == [3, 5, 4, 9]
  expect tab.texts(css(".stacks text")) == ["3/3", "5/9", "4/5", "9/9"]

  expect tab.texts(css(".slip dd")) == [
    "7 of 8", "16 of 36", "5", "not yet confirmed", "1.6 mm (shop 1)", "2.2 mm (shop 2)",
    "3.1 mm (shop 3–4)", "4.3 mm (shop 5–6)", "5.8 mm (shop 7–9)",
    "helped (16 to 36)",
  ]
  tab.click("Copy the receipt")
  expect tab.is_visible("The receipt is copied.")
  expect tab.copied() == """
    Name That Slice

    Pairs told apart: 7 of 8
    Named on full dial: 16 of 36
    Most kept apart: 5

    Your dial: not yet confirmed
    Your setting 1: 1.6 mm (shop 1)
    Your setting 2: 2.2 mm (shop 2)
    Your setting 3: 3.1 mm (shop 3–4)
    Your setting 4: 4.3 mm (shop 5–6)
    Your setting 5: 5.8 mm (shop 7–9)

    Adding stripes: helped (16 to 36)
    """
}

test "a worse second try isn't called her best" {
  tab = open_tab("/")
  tab.click("5 settings")
  play_block(tab, five_dial, all_right)
  play_again(tab, five_dial, ["1122", "1122", "4444", "3355", "4455"])
  tab.click("Receipt")
  expect tab.is_visible("You held 2 thicknesses in your head")
  expect not tab.has_text(css(".overview"), "your best")
}

test "a worse second try on the full dial lowers the receipt's headline" {
  set_time_limit(2m)
  tab = after_nine(blurred_nine)
  play_again(tab, nine_dial, List.filled(9, "1111"))
  tab.click("Receipt")
  expect tab.is_visible("No two thicknesses stayed apart")
  expect tab.has_text(css(".overview"), "your latest block in each round with no second cue")
}

// Each block is a round, and how many settings she can hold while she plays it.
type History = List<(Round, Setting)> where it.size <= 12

test "after any blocks, the receipt's figure is what it says that it is" (history: History) {
  set_time_limit(2m)
  var shift = Shift(), latest = Map<Round, Int>(), on_own = List<(Dial, Int)>(), best_ever = 0
  for (round, held) in history {
    dial = shift.dial_for(round) else continue

    // She gives every setting from `held` upward the same number, and names the rest exactly.
    calls = List.filled_by(dial.size(), i => "{min(i + 1, held)}").join("")
    expect shift.record(round, played(dial, calls, cue: round.cue))
    if round.cue is not none { continue }

    score = min(held, dial.size())
    if round == :own { on_own.push((dial, score)) } else { latest[round] = score }
    best_ever = max(best_ever, score)
  }

  // Her own dial counts by the largest that's confirmed, or else by the current one.
  var printed = shift.dial_for(:own), most_confirmed = 0
  for (dial, _) in on_own {
    scores = on_own.filter(block => block.0 == dial).map(block => block.1)
    if scores.ends_with([Int(dial.size()), dial.size()]) and dial.size() >= most_confirmed {
      (printed, most_confirmed) = (dial, dial.size())
    }
  }

  if on_own.last_where(block => block.0 == printed) is some((_, score)) { latest[:own] = score }
  most = latest.values().max() else return
  tab = open_saved(json.encode(shift))
  tab.click("Receipt")
  expect tab.is_visible(headline(most))
  expect tab.texts(css(".slip dl:first-of-type dd")).last() == "{most}"

  // If she has done better than that, she's told why it doesn't count.
  if best_ever > most {
    expect tab.has_text(css(".overview"), "latest") and not tab.has_text(css(".overview"), "best")
  }
}

test "before any block, the receipt says what to do" {
  tab = open_tab("/")
  tab.click("Receipt")
  tab.click("Start with three")
  expect tab.is_visible("Call 12 slices")
}

test "the warm-up alone rings nothing up, and one small dial gives a slip of two lines" {
  tab = open_tab("/")
  play_warm_up(tab)
  tab.click("Receipt")
  expect tab.is_visible("Nothing to ring up yet")

  tab.click("7 settings")
  play_block(tab, seven_dial, all_right)
  expect receipt_lines(tab) == ["Pairs told apart: 8 of 8", "Most kept apart: 7"]
  expect tab.is_visible("You held 7 thicknesses in your head")
  expect tab.has_text(css(".overview"), "You haven't tried the full dial yet.")
}

type RefusingCopier {}

RefusingCopier is Copier {
  fn write(self, _text: Str) -> Copier.write { :refused }
}

test "she's told if the browser won't copy the receipt" with Copier = RefusingCopier {} {
  tab = open_tab("/")
  tab.click("7 settings")
  play_block(tab, seven_dial, all_right)
  tab.click("Receipt")
  tab.click("Copy the receipt")
  expect tab.is_visible("This browser wouldn't copy it.")
  expect not tab.is_visible("The receipt is copied.")
}

test "a new shift asks first, and then erases everything" {
  tab = after_nine(List.filled(9, "5555"))
  tab.click("Receipt")
  tab.click("New shift")
  tab.click("Cancel")
  expect tab.is_visible("No two thicknesses stayed apart")

  tab.click("New shift")
  tab.click("Erase them")
  expect tab.is_visible("Which one is thicker?")
  tab.reload()
  tab.click("Receipt")
  expect tab.is_visible("Nothing to ring up yet")
}
