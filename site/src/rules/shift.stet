// A shift is the rounds that she can play, and how the warm-up and each round's latest block went.
import json { Json }
import ./block { Block, finished_rows_are_equal, repeats }
import ./confusions { Confusions }
import ./dial { Dial, DialSize, most_settings }
import ./groups { Group, finest_split, is_clear_split }
import ./look { Cue }
import ./pairs { PairsRight }
import ./proposal { Proposal, propose }
import ./verdict { Comparison, Score }

// `own` is played on the proposed dial. The cues are tried on the full dial, so that the only thing
// that differs from `nine` is the cue.
pub table Round | title: Str        | house_size: DialSize? | cue: Cue? {
  three         | "3 settings"      | 3                     | none
  five          | "5 settings"      | 5                     | none
  seven         | "7 settings"      | 7                     | none
  nine          | "9 settings"      | 9                     | none
  own           | "Your own dial"   | none                  | none
  stripes       | "9 with stripes"  | 9                     | :stripes
  length        | "9 with length"   | 9                     | :length
  position      | "9 with position" | 9                     | :position
}

pub Round is Json

// Only a whole block is scored, since part of one has more of some settings than of others.
pub type Outcome { pub readonly dial: Dial, pub readonly table: Confusions }
  claim @table.size == @dial.size() and @table.total() == repeats * @dial.size()
  claim every setting in 1..=@dial.size() { @table.times_cut(setting) == repeats }

pub Outcome is Json

pub fn Outcome.of(block: Block) -> Outcome? {
  claim (result is none) == not block.is_finished()
  claim if result is some(outcome) { outcome.dial == block.dial and outcome.table == block.table }

  if not block.is_finished() { return none }

  // Each row's total is the number of times that its setting was dealt.
  prove every setting in 1..=block.dial.size() { block.table.times_cut(setting) == repeats } by {
    finished_rows_are_equal(block, setting)
  }

  Outcome { dial: block.dial, table: block.table }
}

pub fn Outcome.kept_apart(self) -> Size {
  // Her score is the size of a clear split, and no clear split is larger.
  claim any split: List<Group> {
    is_clear_split(split, @table, @dial.size()) and split.size == result
  }

  claim every split: List<Group> {
    if is_clear_split(split, @table, @dial.size()) { split.size <= result }
  }

  finest_split(@table).size
}

pub type Shift {
  pub readonly pairs_right: PairsRight? = none,
  outcomes: Map<Round, Outcome>,
  // For each cue that she has played, how many she'd named on the nine when its block finished.
  plain_scores: Map<Round, Score> = Map(),
}
  claim if @outcomes.get(:nine) is some(full) { full.dial.size() == most_settings }
  // No change leaves a score beside a dial that it wasn't earned on. This isn't a claim on the
  // value itself, since then a new way to propose a dial would make every saved shift unreadable.
  claim every method {
    if old @has_no_stale_score() { @has_no_stale_score() }
  }
  // Only a block can change a cue's figures, and `record` says which.
  claim every method except [record] {
    every round: Round { @comparison(round) == old @comparison(round) }
  }

pub Shift is Json

// Every score is on the dial that its round has now.
spec fn Shift.has_no_stale_score(self) -> Bool {
  every round: Round {
    if @outcomes.get(round) is some(outcome) { @dial_for(round) == outcome.dial }
  }
}

pub fn Shift.new() -> Shift {
  claim result.has_no_stale_score()

  Shift { outcomes: Map() }
}

// Returns none if the text isn't a saved shift. An earlier page may have proposed another dial for
// the same table, and didn't save a cue's plain score.
pub fn Shift.from_saved(text: Str) -> Shift? {
  claim (result is none) == (json.try_decode<Shift>(text) is none)

  // Her own dial's score goes exactly when that's no longer her dial, and nothing else is lost.
  claim if json.try_decode<Shift>(text) is some(saved) and result is some(shift) {
    shift.pairs_right == saved.pairs_right and every round: Round {
      if round == :own and saved.outcome(:own)?.dial != saved.dial_for(:own) {
        shift.outcome(round) is none
      } else {
        shift.outcome(round) == saved.outcome(round)
      }
    }
  }

  // Whatever the text says, a score on her own dial is on the one that she has now.
  claim if result is some(shift) and shift.outcome(:own) is some(own) {
    shift.dial_for(:own) == own.dial
  }

  // A cue keeps its saved figures. If it has none, it's judged against the nine in that save.
  claim if json.try_decode<Shift>(text) is some(saved) and result is some(shift) {
    every round: Round {
      if saved.comparison(round) is some(figures) {
        shift.comparison(round) == figures
      } else if round.cue is not none and saved.outcome(round) is not none {
        shift.comparison(round)?.plain == saved.outcome(:nine)?.table.right()
      }
    }
  }

  var shift = try json.try_decode<Shift>(text)
  shift.drop_score_on_old_dial()
  plain = shift.outcome(:nine)?.table.right() else return shift
  for round in Round.all {
    if round.cue is not none and shift.outcomes.has(round) and not shift.plain_scores.has(round) {
      shift.plain_scores[round] = plain
    }
  }

  shift
}

pub fn Shift.outcome(self, round: Round) -> Outcome? { @outcomes.get(round) }

// This is none unless the round has a cue, and she has played it.
pub fn Shift.comparison(self, round: Round) -> Comparison? {
  claim if result is some(figures) { figures.cued == @outcome(round)?.table.right() }

  if round.cue is none { return none }
  Comparison { plain: try @plain_scores.get(round), cued: (try @outcome(round)).table.right() }
}

pub fn Shift.proposal(self) -> Proposal? {
  // It comes from the latest block on the nine with no cue, and from nothing else.
  claim match @outcome(:nine) {
    some(full) => result == propose(full.dial, full.table)
    none => result is none
  }

  full = try @outcomes.get(:nine)
  propose(full.dial, full.table)
}

// This is none while the round is locked. Her own dial and the cues both build on the full dial's
// table, so they wait for it.
pub fn Shift.dial_for(self, round: Round) -> Dial? {
  claim (result is none)
    == (round is :own | :stripes | :length | :position and @outcome(:nine) is none)
  claim if result is some(dial) {
    match round {
      :three => dial == Dial.house(3)
      :five => dial == Dial.house(5)
      :seven => dial == Dial.house(7)
      :nine | :stripes | :length | :position => dial == Dial.house(9)
      :own => dial == @proposal()?.dial
    }
  }

  size = round.house_size else return @proposal()?.dial
  if round.cue is not none and not @outcomes.has(:nine) { return none }
  Dial.house(size)
}

pub fn Shift.record_warm_up(edit self, right: PairsRight) {
  claim identical(self, Shift { ..old self, pairs_right: right })

  @pairs_right = right
}

// Returns false unless the block is finished, and has the dial and the cue that the round has now.
// Another tab can change those while a block is being played.
pub fn Shift.record(edit self, round: Round, block: Block) -> Bool {
  claim result
    == (block.is_finished() and block.cue == round.cue and old @dial_for(round) == block.dial)
  claim if result { @outcome(round) == Outcome.of(block) } else { identical(self, old self) }
  claim @pairs_right == old @pairs_right

  // Every other score stays as it was, unless this is a block on the nine that changes her dial.
  // Then her score on the old dial goes.
  claim every other: Round {
    if result
        and round == :nine
        and other == :own
        and (old @outcome(:own))?.dial != @dial_for(:own) {
      @outcome(other) is none
    } else {
      other == round or @outcome(other) == old @outcome(other)
    }
  }

  // A block never costs her another round's score on a dial that's still hers.
  claim every other: Round {
    if old @outcome(other) is some(earned) and other != round and @dial_for(other) == earned.dial {
      @outcome(other) == earned
    }
  }

  // A cue's block is judged against her latest on the nine, and no block changes another's figures.
  claim if result and round.cue is not none {
    old @outcome(:nine) is some(full)
      and @comparison(round) == Comparison { plain: full.table.right(), cued: block.table.right() }
  }

  claim every other: Round {
    other == round or @comparison(other) == old @comparison(other)
  }

  if block.cue != round.cue or @dial_for(round) != block.dial { return false }
  @outcomes[round] = Outcome.of(block) else return false
  if round.cue is not none and @outcome(:nine) is some(full) {
    @plain_scores[round] = full.table.right()
  }

  if round == :nine { @drop_score_on_old_dial() }
  true
}

// A score on her old dial says nothing about a new one.
fn Shift.drop_score_on_old_dial(edit self) {
  if @outcome(:own)?.dial != @dial_for(:own) { @outcomes.swap_remove(:own) }
}
