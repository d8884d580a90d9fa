// A shift is all that's saved: how the warm-up and each round's latest block went, and her own
// dials, with the one that she's on. Its part old_saves opens a save, and refit changes her dial.
import json { Json }
import ./block { Block }
import ./dial { Dial, Setting, most_settings }
import ./fitting { Fitting, Origin }
import ./mix_up { MixUp }
import ./outcome { Outcome }
import ./own_dial { OwnDial }
import ./pairs { PairsRight }
import ./proposal { Proposal, propose }
import ./round { Round }
import ./verdict { Comparison, Score }

part old_saves, refit

pub type Shift {
  pub readonly pairs_right: PairsRight? = none,
  // Her own dials' blocks are in `fitting`. Only an earlier page's save has one here.
  outcomes: Map<Round, Outcome>,
  // For each cue that she has played, how many she'd named on the nine when its block finished.
  plain_scores: Map<Round, Score> = Map(),
  pub readonly fitting: Fitting = Fitting(),
}
  claim if @outcomes.get(:nine) is some(full) { full.dial.size() == most_settings }
  // No change leaves a score beside a dial that it wasn't earned on. This isn't a claim on the
  // value itself, since then a new way to propose a dial would make every saved shift unreadable.
  claim every method {
    if old @has_no_stale_score() { @has_no_stale_score() }
  }
  // Only a block can change a cue's figures, and `record` says which.
  claim every method except [record] {
    every round: Round { @comparison(round) == old @comparison(round) }
  }
  // Only a block can change the scores on one of her own dials, and `record` says which.
  claim every method except [record] {
    every own: OwnDial { @fitting.scores(own) == old @fitting.scores(own) }
  }
  // Her dial changes only when she asks, or when a block on the nine changes the proposal.
  claim every method except [record, refit] { @current_dial() == old @current_dial() }

pub Shift is Json

// Every score is on the dial that its round has now.
spec fn Shift.has_no_stale_score(self) -> Bool {
  every round: Round {
    if @outcome(round) is some(outcome) { @dial_for(round) == outcome.dial }
  }
}

pub fn Shift.new() -> Shift {
  claim result.has_no_stale_score()
  claim every own: OwnDial { result.fitting.scores(own) is none }

  Shift { outcomes: Map() }
}

// The round's latest block. For her own dial, that's the latest on the current one.
pub fn Shift.outcome(self, round: Round) -> Outcome? {
  if round == :own { @fitting.scores(try @current_dial())?.latest } else { @outcomes.get(round) }
}

// This is none unless the round has a cue, and she has played it.
pub fn Shift.comparison(self, round: Round) -> Comparison? {
  claim if result is some(figures) { figures.cued == @outcome(round)?.table.right() }

  if round.cue is none { return none }
  Comparison { plain: try @plain_scores.get(round), cued: (try @outcome(round)).table.right() }
}

pub fn Shift.proposal(self) -> Proposal? {
  // It comes from the latest block on the nine with no cue, and from nothing else.
  claim match @outcomes.get(:nine) {
    some(full) => result == propose(full.table)
    none => result is none
  }

  propose((try @outcomes.get(:nine)).table)
}

pub fn Shift.proposed_dial(self) -> OwnDial? { @proposal()?.own }

// This is none until she has played the nine.
pub fn Shift.current_dial(self) -> OwnDial? {
  if @outcomes.has(:nine) and @fitting.chosen is some(own) { own } else { @proposed_dial() }
}

pub fn Shift.is_dial_confirmed(self) -> Bool {
  @current_dial() is some(own) and @fitting.is_confirmed(own)
}

// Her list of dials. Those of one size are in the order of their runs, so that they stay put.
pub fn Shift.listed_dials(self) -> List<OwnDial> {
  claim every own: OwnDial { result.count_of(own) == Int(@is_listed(own)) }
  claim every i in 1..result.size { result[i - 1].size() >= result[i].size() }

  var dials = @fitting.played_dials()
  if @current_dial() is some(own) and not dials.has(own) { dials.push(own) }
  if @proposed_dial() is some(own) and not dials.has(own) { dials.push(own) }

  // The list is complete here, and sorting changes no count.
  prove every own: OwnDial { dials.count_of(own) == Int(@is_listed(own)) }
  dials.sort_by(own => own.label())
  dials.sort_by(own => -own.size())
  dials
}

spec fn Shift.is_listed(self, own: OwnDial) -> Bool {
  @fitting.scores(own) is not none or own == @current_dial() or own == @proposed_dial()
}

// The dial that goes on her receipt.
pub fn Shift.printed_dial(self) -> OwnDial? {
  claim if any own: OwnDial { @fitting.is_confirmed(own) } {
    result is not none and result == @fitting.best_confirmed()
  } else {
    result == @current_dial()
  }

  if @fitting.best_confirmed() is some(best) { best } else { @current_dial() }
}

// This is none while the round is locked. Her own dial and the cues both build on the full dial's
// table, so they wait for it.
pub fn Shift.dial_for(self, round: Round) -> Dial? {
  claim (result is none)
    == (round is :own | :stripes | :length | :position and @outcome(:nine) is none)
  claim if result is some(dial) {
    match round {
      :three => dial == Dial.house(3)
      :five => dial == Dial.house(5)
      :seven => dial == Dial.house(7)
      :nine | :stripes | :length | :position => dial == Dial.house(9)
      :own => dial == @current_dial()?.dial()
    }
  }

  size = round.house_size else return @current_dial()?.dial()
  if round.cue is not none and not @outcomes.has(:nine) { return none }
  Dial.house(size)
}

pub fn Shift.record_warm_up(edit self, right: PairsRight) {
  claim identical(self, Shift { ..old self, pairs_right: right })

  @pairs_right = right
}

// Returns false unless the block is finished, and has the dial and the cue that the round has now.
// Another tab can change those while a block is being played.
pub fn Shift.record(edit self, round: Round, block: Block) -> Bool {
  claim result
    == (block.is_finished() and block.cue == round.cue and old @dial_for(round) == block.dial)
  claim if result { @outcome(round) == Outcome.of(block) } else { identical(self, old self) }
  claim @pairs_right == old @pairs_right

  // A block never costs her another round's score.
  claim every other: Round {
    other == round or other == :own or @outcome(other) == old @outcome(other)
  }

  // A block on her own dial becomes the latest of that dial's two. No block, not even one on the
  // nine, changes any other dial's scores.
  claim every own: OwnDial {
    if result and round == :own and own == old @current_dial() {
      @fitting.scores(own)?.latest == Outcome.of(block)
        and @fitting.scores(own)?.previous == (old @fitting.scores(own))?.latest
        and @fitting.is_last_played(own)
    } else {
      @fitting.scores(own) == old @fitting.scores(own)
    }
  }

  // Her dial changes only if the proposal does, and then it's the new proposal.
  claim round == :nine or @proposed_dial() == old @proposed_dial()
  claim if @proposed_dial() == old @proposed_dial() {
    @current_dial() == old @current_dial()
  } else {
    @current_dial() == @proposed_dial()
  }

  // A cue's block is judged against her latest on the nine, and no block changes another's figures.
  claim if result and round.cue is not none {
    old @outcome(:nine) is some(full)
      and @comparison(round) == Comparison { plain: full.table.right(), cued: block.table.right() }
  }

  claim every other: Round {
    other == round or @comparison(other) == old @comparison(other)
  }

  if block.cue != round.cue or @dial_for(round) != block.dial { return false }
  outcome = Outcome.of(block) else return false
  if round == :own {
    @fitting.record(@current_dial() else return false, outcome)
    return true
  }

  proposed_before = @proposed_dial()
  @outcomes[round] = outcome
  if @proposed_dial() is some(own) and own != proposed_before { @fitting.move_to(own, :proposed) }
  if round.cue is not none and @outcome(:nine) is some(full) {
    @plain_scores[round] = full.table.right()
  }

  true
}
