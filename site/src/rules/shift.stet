// A shift is the rounds that she can play, and how the warm-up and each round's latest block went.
import json { Json }
import ./block { Block, finished_rows_are_equal, repeats }
import ./confusions { Confusions }
import ./dial { Dial, DialSize, most_settings }
import ./groups { Group, finest_split, is_clear_split }
import ./look { Cue }
import ./pairs { PairsRight }
import ./proposal { Proposal, propose }

// `own` is played on the proposed dial. The cues are tried on the full dial, so that the only thing
// that differs from `nine` is the cue.
pub table Round | title: Str        | house_size: DialSize? | cue: Cue? {
  three         | "3 settings"      | 3                     | none
  five          | "5 settings"      | 5                     | none
  seven         | "7 settings"      | 7                     | none
  nine          | "9 settings"      | 9                     | none
  own           | "Your own dial"   | none                  | none
  stripes       | "9 with stripes"  | 9                     | :stripes
  length        | "9 with length"   | 9                     | :length
  position      | "9 with position" | 9                     | :position
}

pub Round is Json

// Only a whole block is scored, since part of one has more of some settings than of others.
pub type Outcome { pub readonly dial: Dial, pub readonly table: Confusions }
  claim @table.size == @dial.size() and @table.total() == repeats * @dial.size()
  claim every setting in 1..=@dial.size() { @table.times_cut(setting) == repeats }

pub Outcome is Json

pub fn Outcome.of(block: Block) -> Outcome? {
  claim (result is none) == not block.is_finished()
  claim if result is some(outcome) { outcome.dial == block.dial and outcome.table == block.table }

  if not block.is_finished() { return none }

  // Each row's total is the number of times that its setting was dealt.
  prove every setting in 1..=block.dial.size() { block.table.times_cut(setting) == repeats } by {
    finished_rows_are_equal(block, setting)
  }

  Outcome { dial: block.dial, table: block.table }
}

pub fn Outcome.kept_apart(self) -> Size {
  // Her score is the size of a clear split, and no clear split is larger.
  claim any split: List<Group> {
    is_clear_split(split, @table, @dial.size()) and split.size == result
  }

  claim every split: List<Group> {
    if is_clear_split(split, @table, @dial.size()) { split.size <= result }
  }

  finest_split(@table).size
}

pub type Shift { pub pairs_right: PairsRight? = none, outcomes: Map<Round, Outcome> }
  claim if @outcomes.get(:nine) is some(full) { full.dial.size() == most_settings }

pub Shift is Json

pub fn Shift.new() -> Shift { Shift { outcomes: Map() } }

pub fn Shift.outcome(self, round: Round) -> Outcome? { @outcomes.get(round) }

pub fn Shift.proposal(self) -> Proposal? {
  full = try @outcomes.get(:nine)
  propose(full.dial, full.table)
}

// This is none while the round is locked. Her own dial and the cues both build on the full dial's
// table, so they wait for it.
pub fn Shift.dial_for(self, round: Round) -> Dial? {
  size = round.house_size else return @proposal()?.dial
  if round.cue is not none and not @outcomes.has(:nine) { return none }
  Dial.house(size)
}

// Returns false unless the block is finished, and has the dial and the cue that the round has now.
// Another tab can change those while a block is being played.
pub fn Shift.record(edit self, round: Round, block: Block) -> Bool {
  claim result
    == (block.is_finished() and block.cue == round.cue and old @dial_for(round) == block.dial)
  claim if result { @outcome(round)?.table == block.table } else { identical(self, old self) }
  claim every other: Round {
    other == round or other == :own or @outcome(other) == old @outcome(other)
  }

  if block.cue != round.cue or @dial_for(round) != block.dial { return false }
  @outcomes[round] = Outcome.of(block) else return false

  // A score on her old dial says nothing about a new one.
  if round == :nine and @outcome(:own)?.dial != @dial_for(:own) { @outcomes.swap_remove(:own) }
  true
}
