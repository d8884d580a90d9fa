// A block is a shuffled series of slices from one dial, which are called one at a time.
import random
import ./confusions { Answer, Confusions, box_counts_answers }
import ./dial { Dial, Setting, Thickness }
import ./look { Cue, Look, are_alike_but_for, level_of }

// How many times each setting is cut in a block.
pub const repeats = 4

pub data Slice { thickness: Thickness, look: Look }

pub type Block {
  pub readonly dial: Dial,
  pub readonly cue: Cue?,
  pub readonly table: Confusions,
  order: List<Setting>,
  look_seed: Int,
}
  // Every setting appears equally often, and nothing else appears.
  claim every setting in 1..=@dial.size() { @order.count_of(setting) == repeats }
  claim every setting in @order { setting <= @dial.size() }
  claim @order.size == repeats * @dial.size()
  // The table has one answer for each slice so far, in that slice's row.
  claim @table.size == @dial.size() and @table.total() <= @order.size
  claim @table.answers.map(answer => answer.cut) == @order[..@table.total()]

// The order and the looks have a seed each, so that neither says anything about the other.
pub fn Block.deal(dial: Dial, cue: Cue?, order_seed: Int, look_seed: Int) -> Block {
  claim result.dial == dial and result.cue == cue and result.look_seed == look_seed
  claim result.table.total() == 0

  var order = List<Setting>()
  for setting in 1..=dial.size() {
    // The settings so far each have their share, and no later one has any yet.
    invariant every earlier in 1..setting { order.count_of(earlier) == repeats }
    invariant every earlier in order { earlier < setting }

    order.grow_by(repeats, setting)
  }

  var rng = random.new(order_seed)
  rng.shuffle(edit order)
  Block { dial, cue, table: Confusions(dial.size()), order, look_seed }
}

pub fn Block.size(self) -> Size { @order.size }

pub fn Block.is_finished(self) -> Bool { @table.total() == @size() }

pub fn Block.slice(self, turn: Size) -> Slice {
  require turn < @size()

  claim result.thickness == @dial.thickness(@order[turn])

  setting = @order[turn]
  look = Look.by_chance(@look_seed, turn).with_cue(@cue, setting)
  Slice { thickness: @dial.thickness(setting), look }
}

// Answers the next slice. Returns false if there's none left, or if the dial has no such setting.
pub fn Block.call(edit self, called: Setting) -> Bool {
  claim result == (not old @is_finished() and called <= @dial.size())
  claim identical(self, Block { ..old self, table: @table })
  claim if not result { identical(self, old self) }

  // Exactly one cell goes up: the one for the slice that was due, and the number that was called.
  claim if result {
    every row: Setting {
      every column: Setting {
        @table.cell(row, column) - old @table.cell(row, column)
          == Int(row == @order[old @table.total()] and column == called)
      }
    }
  }

  if @is_finished() or called > @dial.size() { return false }
  @table.add(Answer { cut: @order[@table.total()], called })
  true
}

// The order doesn't depend on the looks' seed, or on the cue.
pub proof fn order_ignores_looks(dial: Dial, order_seed: Int, a: (Cue?, Int), b: (Cue?, Int)) {
  claim Block.deal(dial, a.0, order_seed, a.1).order == Block.deal(dial, b.0, order_seed, b.1).order
}

// Swap a block's dial and order for any others, and each slice still lies in the same place, with
// the same length, stripes and curl. The only exception is the feature that is the block's cue.
pub proof fn looks_never_hint(a: Block, b: Block, turn: Size) {
  require a.look_seed == b.look_seed and a.cue == b.cue and turn < a.size() and turn < b.size()

  claim are_alike_but_for(a.cue, a.slice(turn).look, b.slice(turn).look)
}

// A block's slices rank in the cue's feature as their settings' levels do.
pub proof fn slices_show_their_cue(block: Block, cue: Cue, a: Size, b: Size) {
  require block.cue == cue and a < block.size() and b < block.size()

  claim (block.slice(a).look.feature(cue) < block.slice(b).look.feature(cue))
    == (level_of(block.order[a]) < level_of(block.order[b]))
}

// Whatever is called, every row of a finished block's table has the same total.
pub proof fn finished_rows_are_equal(block: Block, setting: Setting) {
  require block.is_finished() and setting <= block.dial.size()

  claim block.table.times_cut(setting) == repeats
  claim block.table.box_sum(setting, setting, 1, block.table.size) == repeats

  box_counts_answers(block.table, setting, setting, 1, block.table.size)
  counts_cuts(block.table.answers, setting)
}

proof fn counts_cuts(answers: [Answer], setting: Setting) {
  claim answers.count(answer => answer.cut == setting)
    == answers.map(answer => answer.cut).count_of(setting)

  if answers.size > 0 { counts_cuts(answers[1..], setting) }
}
