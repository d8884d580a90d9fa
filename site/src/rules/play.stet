// A block in play, and what's on the paper at each moment of it.
import ./block { Block, Slice }
import ./chance { new_seed }
import ./confusions { Answer }
import ./dial { Dial, Setting }
import ./round { Round }

pub type Phase = cutting | asking | marked(Answer)

pub type Play { pub readonly round: Round, pub readonly block: Block, pub readonly phase: Phase }
  // The block has its round's cue, and no other.
  claim @block.cue == @round.cue
  // A mark is for the latest answer, and any other phase has a slice still to come.
  claim match @phase {
    :marked(answer) => @block.table.answers.last() == answer
    :cutting | :asking => not @block.is_finished()
  }
  // No step goes straight from one slice to another, which would let her compare them.
  claim every method {
    old @slice() is none or @slice() is none or @slice() == old @slice()
  }
  // The table changes only while a slice is waiting for its call.
  claim every method { old @phase == :asking or @block.table == old @block.table }

// This is the only way to put a block in play, and it takes no seeds, so a caller can't reuse one.
pub fn Play.deal(round: Round, dial: Dial) -> Play {
  claim result.round == round and result.block.dial == dial
  claim result.block.table.total() == 0 and result.slice() is none

  // It makes two new draws, from all of the seeds. One sets the order, and the other the looks.
  claim Random.below.calls.size == 2
  claim before Random.below(count) { count >= 1 << 48 }
  claim Random.below.calls[0].result is some(order_seed)
    and Random.below.calls[1].result is some(look_seed)
    and result.block == Block.deal(dial, round.cue, order_seed, look_seed)

  Play { round, block: Block.deal(dial, round.cue, new_seed(), new_seed()), phase: :cutting }
}

// The slice that's on the paper. It stays there while its answer is marked.
pub fn Play.slice(self) -> Slice? {
  claim (result is none) == (@phase == :cutting)
  claim if @phase is :marked(answer) { result?.thickness == @block.dial.thickness(answer.cut) }

  match @phase {
    :cutting => none
    :asking => @block.slice(@block.table.total())
    :marked(_) => @block.slice(@block.table.total() - 1)
  }
}

// A call counts only while a slice is waiting for one, so a second press can't answer the next.
pub fn Play.call(edit self, called: Setting) -> Bool {
  claim result == (old @phase == :asking and called <= @block.dial.size())
  claim if not result { identical(self, old self) }
  claim @round == old @round and @block.dial == old @block.dial and @slice() == old @slice()
  claim if result { @phase is :marked(answer) and answer.called == called }

  // Exactly one cell goes up, in the row of the slice that she was looking at.
  claim if result {
    every row in 1..=@block.dial.size() {
      every column: Setting {
        @block.table.cell(row, column) - old @block.table.cell(row, column)
          == Int(@block.dial.thickness(row) == (old @slice())?.thickness and column == called)
      }
    }
  }

  if @phase != :asking or not @block.call(called) { return false }
  @phase = :marked(@block.table.answers.last() else panic("the call wasn't added"))
  true
}

// Clears a marked slice away, or lays the next on the bare paper. A slice that's waiting for its
// call stays, and so does the block's last.
pub fn Play.move_on(edit self) {
  claim identical(self, Play { ..old self, phase: @phase })
  claim if old @phase is :marked(_) and not @block.is_finished() { @slice() is none }
  claim (@phase == :asking) == (old @phase is :cutting | :asking)

  match @phase {
    :cutting => @phase = :asking
    :marked(_) if not @block.is_finished() => @phase = :cutting
    :marked(_) | :asking => {}
  }
}
