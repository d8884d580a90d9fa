// How she has done on each of her own dials.
import json { Json }
import ./own_dial { OwnDial }
import ./shift { Outcome }

// Her last two blocks on one dial. Nothing depends on any before those.
pub data Scores { previous: Outcome?, latest: Outcome }
pub Scores is Json

pub type Fitting { played: Map<OwnDial, Scores> = Map() }
  // A score is only ever beside the dial that it was earned on.
  claim every own, scores in @played { are_on(scores, own) }

pub Fitting is Json

fn are_on(scores: Scores, own: OwnDial) -> Bool {
  scores.latest.dial == own.dial()
    and (scores.previous is none or scores.previous?.dial == own.dial())
}

pub fn Fitting.new() -> Fitting {
  claim every own: OwnDial { result.scores(own) is none }

  Fitting {}
}

// This is none until she has finished a block on that dial.
pub fn Fitting.scores(self, own: OwnDial) -> Scores? { @played.get(own) }

pub fn Fitting.record(edit self, own: OwnDial, outcome: Outcome) {
  proved require outcome.dial == own.dial()

  claim @scores(own) == Scores { previous: (old @scores(own))?.latest, latest: outcome }
  claim every other: OwnDial { other == own or @scores(other) == old @scores(other) }

  @played[own] = Scores { previous: @scores(own)?.latest, latest: outcome }
}
