// Opens a saved shift, and brings one that an earlier page saved up to date.
part of shift

// Returns none if the text isn't a saved shift.
pub fn Shift.from_saved(text: Str) -> Shift? {
  claim (result is none) == (json.try_decode<Shift>(text) is none)

  // The other rounds are as they were saved, and so is her choice of dial.
  claim if json.try_decode<Shift>(text) is some(saved) and result is some(shift) {
    shift.pairs_right == saved.pairs_right
      and shift.current_dial() == saved.current_dial()
      and every round: Round {
        round == :own or shift.outcome(round) == saved.outcome(round)
      }
  }

  // Each of her dials keeps its scores. An earlier page's block is her first on the proposal, if
  // that's the dial that it was played on, and otherwise it's dropped.
  claim if json.try_decode<Shift>(text) is some(saved) and result is some(shift) {
    every own: OwnDial {
      if saved.outcomes.get(:own) is some(first)
          and saved.proposed_dial() == own
          and first.dial == own.dial()
          and saved.fitting.scores(own) is none {
        shift.fitting.scores(own) is some(scores)
          and scores.previous is none
          and scores.latest == first
      } else {
        shift.fitting.scores(own) == saved.fitting.scores(own)
      }
    }
  }

  // Whatever the text says, a score on her own dial is on the one that she has now.
  claim if result is some(shift) and shift.outcome(:own) is some(own) {
    shift.dial_for(:own) == own.dial
  }

  // A cue keeps its saved figures. If it has none, it's judged against the nine in that save.
  claim if json.try_decode<Shift>(text) is some(saved) and result is some(shift) {
    every round: Round {
      if saved.comparison(round) is some(figures) {
        shift.comparison(round) == figures
      } else if round.cue is not none and saved.outcome(round) is not none {
        shift.comparison(round)?.plain == saved.outcome(:nine)?.table.right()
      }
    }
  }

  var shift = try json.try_decode<Shift>(text)
  move_own_block_to_fitting(edit shift)
  fill_in_plain_scores(edit shift)
  shift
}

// A page from before she could fit a dial kept just one block on her own, among the other rounds'.
// It may have proposed another dial for the same table, and then that block is dropped.
fn move_own_block_to_fitting(edit shift: Shift) {
  if shift.outcomes.swap_remove(:own) is some(first)
      and shift.proposed_dial() is some(own)
      and first.dial == own.dial()
      and shift.fitting.scores(own) is none {
    shift.fitting.record(own, first)
  }
}

// The first pages didn't save the figure that a cue was judged against, so the nine's stands in.
fn fill_in_plain_scores(edit shift: Shift) {
  plain = shift.outcome(:nine)?.table.right() else return
  for round in Round.all {
    if round.cue is not none and shift.outcomes.has(round) and not shift.plain_scores.has(round) {
      shift.plain_scores[round] = plain
    }
  }
}
