import ./block { Block }
import ./confusions { Answer, Confusions }
import ./dial { Dial }
import ./look { Cue }

// Each row lists what one setting was called, so "1112" is three calls of 1 and one of 2.
pub fn table_of(rows: [Str]) -> Confusions {
  var table = Confusions(rows.size)
  for i, row in rows {
    for digit in row.bytes { table.add(Answer { cut: i + 1, called: Int(digit - '0') }) }
  }

  table
}

// Plays a whole block, calling each setting as `calls` says. "112" calls both 1 and 2 as 1.
pub fn played(dial: Dial, calls: Str, cue: Cue? = none) -> Block {
  played_as(dial, calls.chars.list().map(call => "{call}".repeat(4)), cue)
}

// The same, with a row for each setting, as in `table_of`.
pub fn played_as(dial: Dial, rows: [Text], cue: Cue? = none) -> Block {
  var block = Block.deal(dial, cue, 1, 2)
  for turn in 0..block.size() {
    cut = dial.thicknesses.find(block.slice(turn).thickness) else panic("it's not on the dial")
    expect block.call(Int(rows[cut][block.table.times_cut(cut + 1)] - '0'))
  }

  block
}
