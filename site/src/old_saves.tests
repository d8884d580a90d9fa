// Shifts that earlier versions of the page saved. Their text is written out here, so that it
// doesn't change along with today's types.
import json { Json }
import test_tabs { css }
import ./apprentice {
  all_right, blurred_nine, confirmation, dial_of_four, dial_of_three, eight_dial, four_as_three,
  listed, nine_as_four, nine_dial, one_slip_each, one_too_high, open_saved, play_again,
  receipt_lines, replay_nine, table_rows, thicknesses, three_dial,
}
import ./rules/groups { Group }
import ./rules/own_dial { OwnDial }

with test_tabs

fn old_block(round: Str, dial: [Int], rows: [Text]) -> Text {
  `["` + round + `",` + old_outcome(dial, rows) + `]`
}

fn old_outcome(dial: [Int], rows: [Text]) -> Text {
  answers = List.filled_by(
    4 * dial.size,
    i => `{"cut":` + "{i / 4 + 1}" + `,"called":` + "{Char(rows[i / 4][i % 4])}" + `}`,
  )
  `{"dial":{"thicknesses":[DIAL]},"table":{"size":SIZE,"answers":[ANSWERS]}}`
    .replace("DIAL", dial.map(thickness => "{thickness}").join(","))
    .replace("SIZE", "{dial.size}")
    .replace("ANSWERS", answers.join(","))
}

fn old_shift(blocks: [Text]) -> Text { `{"outcomes":[` + blocks.join(",") + `]}` }

const split_too_finely = [
  old_block("nine", nine_dial, one_too_high),
  old_block("own", [25, 49, 64], all_right),
]

test "an old table is scored by today's rule, and a score on the dial that it used to give goes" {
  tab = open_saved(old_shift(split_too_finely))
  expect tab.texts(css("[role=tab]:has(.done)")) == ["9 settings"]
  expect tab.is_visible("Call 8 slices") and tab.count(css(".matrix")) == 0
  expect thicknesses(tab) == [28, 55]

  tab.click("9 settings")
  expect table_rows(tab) == [
    ".4.......", "..4......", "...4.....", "....4....", ".....4...", "......4..", ".......4.",
    "........4", "........4",
  ]
  expect receipt_lines(tab) == [
    "Named on full dial: 4 of 36",
    "Most kept apart: 1",
    "Your dial: not yet confirmed",
    "Your setting 1: 2.8 mm (shop 1–5)",
    "Your setting 2: 5.5 mm (shop 6–9)",
  ]
  expect tab.texts(css(".overview tbody td")) == ["9 settings", "1 of 9", "4 of 36 (11%)"]
}

test "an old save's dropped score stays gone if she earns its dial again, and the rest are kept" {
  set_time_limit(2m)
  saved = old_shift(split_too_finely.list() + [old_block("three", three_dial, all_right)])
  tab = open_saved(saved.replace(`{"outcomes"`, `{"pairs_right":7,"outcomes"`))
  replay_nine(tab, List.filled(4, "2222") + List.filled(4, "6666") + ["9999"])
  tab.reload()
  expect thicknesses(tab) == [25, 49, 64]
  expect tab.texts(css("[role=tab]:has(.done)")) == ["Warm-up", "3 settings", "9 settings"]
  expect receipt_lines(tab).has("Pairs told apart: 7 of 8")
}

test "an old score on a dial that's still hers is kept" {
  tab = open_saved(old_shift([
    old_block("nine", nine_dial, all_right),
    old_block("own", eight_dial, all_right),
  ]))
  tab.click("Receipt")
  expect tab.texts(css(".overview tbody td")).chunks(3).map(row => row.join(" | "))
    == ["9 settings | 9 of 9 | 36 of 36 (100%)", "Your own dial | 8 of 8 | 32 of 32 (100%)"]
}

test "a tab with an older page can't bring back a score on a dial that's no longer proposed" {
  tab = open_saved(old_shift([]))
  tab.store(:local, "shift", old_shift(split_too_finely))
  expect tab.texts(css("[role=tab]:has(.done)")) == ["9 settings"]
}

test "an old cue is judged against the nine in that save, and keeps that" {
  set_time_limit(2m)
  tab = open_saved(old_shift([
    old_block("nine", nine_dial, blurred_nine),
    old_block("stripes", nine_dial, one_slip_each),
  ]))
  expect receipt_lines(tab).last() == "Adding stripes: helped (16 to 27)"

  replay_nine(tab, all_right)
  tab.reload()
  expect receipt_lines(tab).has("Named on full dial: 36 of 36")
  expect receipt_lines(tab).last() == "Adding stripes: helped (16 to 27)"
}

test "an old block on her own dial is her first on it, so one more good one confirms it" {
  set_time_limit(2m)
  saved = old_shift([
    old_block("nine", nine_dial, all_right),
    old_block("own", eight_dial, all_right),
    old_block("stripes", nine_dial, one_slip_each),
  ])

  // The last page from before she could fit a dial saved a cue's plain figure too.
  tab = open_saved(saved[..saved.size - 1] + each("}", `,"plain_scores":[["stripes",36]]}`))
  tab.reload()
  tab.click("Your dial")
  expect confirmation(tab) == "This dial needs one more good block."

  play_again(tab, eight_dial, all_right)
  expect confirmation(tab) == "This dial is confirmed."
  expect receipt_lines(tab).has("Your dial: confirmed")
  expect receipt_lines(tab).last() == "Adding stripes: hurt (36 to 27)"
}

fn old_dial(runs: [(Int, Int)]) -> Text {
  parts = runs.map(run => `{"first":` + "{run.0}" + `,"last":` + "{run.1}" + `}`)
  `{"runs":[` + parts.join(",") + `]}`
}

// The page before joining saved this. She has come by a dial in each of the four ways that it knew.
fn shift_with_dials() -> Text {
  (
    `{"outcomes":[NINE],"plain_scores":[],"fitting":{"chosen":STRETCHED,"origins":[`
      + `[FOUR,"proposed"],[THREE,"merged"],[HALVES,"halved"],`
      + `[STRETCHED,{"split":{"first":4,"last":9}}]],"played":[`
      + `[FOUR,{"latest":MIXED,"turn":1}],[THREE,{"previous":GOOD,"latest":GOOD,"turn":5}],`
      + `[HALVES,{"latest":EASY,"turn":3}]],"turns":5}}`
  )
    .replace("NINE", old_block("nine", nine_dial, nine_as_four))
    .replace("FOUR", old_dial([(1, 1), (2, 3), (4, 5), (6, 9)]))
    .replace("THREE", old_dial([(1, 1), (2, 3), (4, 9)]))
    .replace("HALVES", old_dial([(1, 5), (6, 9)]))
    .replace("STRETCHED", old_dial([(1, 1), (2, 3), (4, 6), (7, 9)]))
    .replace("MIXED", old_outcome(dial_of_four, four_as_three))
    .replace("GOOD", old_outcome(dial_of_three, all_right))
    .replace("EASY", old_outcome([28, 55], all_right))
}

test "a save from before joining opens with all of its dials, their blocks and their stories" {
  tab = open_saved(shift_with_dials())
  expect listed(tab) == [
    "1, 2–3, 4–5, 6–9 | 3 of 4 | Not yet confirmed | Use",
    "1, 2–3, 4–6, 7–9 | Not played | Not yet confirmed | Current",
    "1, 2–3, 4–9 | 3 of 3, then 3 of 3 | Confirmed | Use",
    "1–5, 6–9 | 2 of 2 | Not yet confirmed | Use",
  ]
  expect tab.has_text(css(".origin"), "You split the setting that stood for the shop's 4–9")
  for (runs, story) in [
    ("1–5, 6–9", "Your settings all ran together"),
    ("1, 2–3, 4–9", "You merged what you mixed up"),
    ("1, 2–3, 4–5, 6–9", "Each box in your table for the full dial"),
  ] {
    tab.click("Use {runs}")
    expect tab.has_text(css(".origin"), story)
  }
}

// What that page makes of the origins in a save. If it can't read them, it starts a new shift.
type OldOrigin is Json = proposed | merged | halved | split(run: Group)
data OldFitting is Json { origins: Map<OwnDial, OldOrigin> }
data OldShift is Json { fitting: OldFitting }

test "she can join in a save from before joining, and that page can still read what's saved" {
  tab = open_saved(shift_with_dials())
  for control in ["Use 1, 2–3, 4–5, 6–9", "Last results", "Join just 3 and 4"] {
    tab.click(control)
  }

  expect tab.has_text(css(".origin"), "You joined your worst mix-up")

  saved = json.decode<OldShift>(tab.stored(:local, "shift") else "")
  expect saved.fitting.origins.values()[..3] == [OldOrigin.proposed, :merged, :halved]
}
