import ./dial { Setting }
import ./helpers { played }

fn after_nine(calls: Str) -> Shift {
  var shift = Shift()
  expect shift.record(:nine, played(Dial.house(9), calls))
  shift
}

test "her own dial and the cues wait for the full dial" {
  open = Round.all.filter(round => Shift().dial_for(round) is not none)
  expect open == [Round.three, :five, :seven, :nine]

  shift = after_nine("222555888")
  expect shift.dial_for(:own) == Dial([22, 40, 58])
  expect shift.dial_for(:stripes) == Dial.house(9)
}

test "a block is refused if it's unfinished, or isn't this round's" {
  var shift = after_nine("222555888")
  expect not shift.record(:three, Block.deal(Dial.house(3), none, 1, 2))
  expect not shift.record(:own, played(Dial.house(3), "123"))
  expect not shift.record(:nine, played(Dial.house(9), "123456789", cue: :stripes))
  expect shift == after_nine("222555888")
}

test "a score on her own dial shows while that's her dial, and is still there when it comes back" {
  var shift = after_nine("222555888")
  expect shift.record(:own, played(Dial([22, 40, 58]), "123"))
  expect shift.record(:nine, played(Dial.house(9), "111444777"))
  expect shift.outcome(:own)?.kept_apart() == 3
  expect shift.record(:nine, played(Dial.house(9), "122555888"))
  expect shift.outcome(:own) is none
  expect shift.record(:nine, played(Dial.house(9), "222555888"))
  expect shift.outcome(:own)?.kept_apart() == 3
}

test "a block on any other round leaves her score on her own dial" {
  round = each(Round.three, :five, :seven, :stripes, :length, :position)
  var shift = after_nine("222555888")
  expect shift.record(:own, played(Dial([22, 40, 58]), "123"))

  house = shift.dial_for(round) else panic("the round should be open")
  expect shift.record(round, played(house, "111111111", cue: round.cue))
  expect shift.outcome(:own)?.kept_apart() == 3 and shift.dial_for(:own) == Dial([22, 40, 58])
}

test "a saved shift reads back, unless its rows have been made unequal" {
  shift = after_nine("222555888")
  saved = json.encode(shift)
  expect json.try_decode<Shift>(saved) == shift
  expect json.try_decode<Shift>(saved.replace(`"cut":1`, `"cut":2`)) is none
}

test "a saved dial is refused unless its runs cover the nine, and its blocks are on it" {
  var shift = after_nine("222555888")
  expect shift.record(:own, played(Dial([22, 40, 58]), "123"))
  saved = json.encode(shift)
  expect Shift.from_saved(saved) == shift

  (part, broken) = each(
    (`"first":1`, `"first":2`),
    (`"last":3`, `"last":4`),
    (`"last":9`, `"last":8`),
    (`[22,40,58]`, `[22,40,61]`),
  )
  expect Shift.from_saved(saved.replace(part, broken)) is none
}

// The nine's calls make that dial current, and she then plays a perfect block on it.
fn hold(edit shift: Shift, calls_on_nine: Str) {
  expect shift.record(:nine, played(Dial.house(9), calls_on_nine))
  expect shift.record(:own, played(shift.dial_for(:own) else panic("it's open"), "12345678"))
}

test "the receipt's dial is the largest that's confirmed, and in a tie the one played last" {
  var shift = Shift()
  for (calls, printed) in [
    ("222555888", "1–3, 4–6, 7–9"),  // None is confirmed, so it's the current one.
    ("122555555", "1, 2–3, 4–9"),
    ("222555888", "1–3, 4–6, 7–9"),
    ("123456789", "1–3, 4–6, 7–9"),  // A larger one has just one good block.
    ("122555555", "1, 2–3, 4–9"),
    ("222555888", "1–3, 4–6, 7–9"),
    ("111116666", "1–3, 4–6, 7–9"),
    ("111116666", "1–3, 4–6, 7–9"),  // A smaller one is confirmed later.
    ("123456789", "1, 2, 3, 4, 5, 6, 7, 8–9"),
  ] {
    hold(edit shift, calls)
    expect shift.printed_dial()?.label() == printed
  }
}

// Each block is a round, and how many settings she can hold while she plays it.
type History = List<(Round, Setting)> where it.size <= 12

test "through any blocks and reloads, a cue has the figures that it finished with" (
  history: History,
) {
  set_time_limit(2m)
  var shift = after_nine("111111111"), on_nine = 4, finished_with = Map<Round, Comparison>()
  for (round, held) in history {
    dial = shift.dial_for(round) else panic("the round should be open")

    // She gives every setting from `held` upward the same number, and names the rest exactly.
    calls = List.filled_by(dial.size(), i => "{min(i + 1, held)}").join("")
    expect shift.record(round, played(dial, calls, cue: round.cue))
    if round == :nine { on_nine = 4 * held }
    if round.cue is not none {
      finished_with[round] = Comparison { plain: on_nine, cued: 4 * held }
    }

    expect Shift.from_saved(json.encode(shift)) == shift
    expect Round.all.all(other => shift.comparison(other) == finished_with.get(other))
  }
}
