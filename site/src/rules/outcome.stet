// How a finished block went.
import json { Json }
import ./block { Block, finished_rows_are_equal, repeats }
import ./confusions { Confusions }
import ./dial { Dial }
import ./groups { Group, finest_grouping, is_clear_grouping }
import ./mix_up { MixUp, worst_in }

// Only a whole block is scored, since part of one has more of some settings than of others.
pub type Outcome { pub readonly dial: Dial, pub readonly table: Confusions }
  claim @table.size == @dial.size() and @table.total() == repeats * @dial.size()
  claim every setting in 1..=@dial.size() { @table.times_cut(setting) == repeats }

pub Outcome is Json

pub fn Outcome.of(block: Block) -> Outcome? {
  claim (result is none) == not block.is_finished()
  claim if result is some(outcome) { outcome.dial == block.dial and outcome.table == block.table }

  if not block.is_finished() { return none }

  // Each row's total is the number of times that its setting was dealt.
  prove every setting in 1..=block.dial.size() { block.table.times_cut(setting) == repeats } by {
    finished_rows_are_equal(block, setting)
  }

  Outcome { dial: block.dial, table: block.table }
}

pub fn Outcome.kept_apart(self) -> Size {
  // Her score is the size of a clear grouping, and no clear grouping is larger.
  claim any grouping: List<Group> {
    is_clear_grouping(grouping, @table, @dial.size()) and grouping.size == result
  }

  claim every grouping: List<Group> {
    if is_clear_grouping(grouping, @table, @dial.size()) { grouping.size <= result }
  }

  finest_grouping(@table).size
}

pub fn Outcome.keeps_all_apart(self) -> Bool { @kept_apart() == @dial.size() }

// A slip or two isn't worth naming if she still kept all apart.
pub fn Outcome.worst_mix_up(self) -> MixUp? {
  claim (result is none) == (@kept_apart() == @dial.size())
  claim if result is some(worst) { worst == worst_in(@table) }

  if @keeps_all_apart() { none } else { worst_in(@table) }
}
