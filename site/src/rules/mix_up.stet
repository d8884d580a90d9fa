// Reads a table of confusions: which two settings did she most often take for each other?
import ./confusions { Confusions }
import ./dial { Setting }
import ./groups { Group, finest_grouping, perfect_calls_keep_all_apart }

// The two needn't be neighbors.
pub data MixUp { thinner: Setting, thicker: Setting } where thinner < thicker

pub fn MixUp.label(self) -> Text { "{@thinner} and {@thicker}" }

pub fn MixUp.are_neighbors(self) -> Bool { @thicker - @thinner == 1 }

// How many slices of either setting were called by the other's number.
pub fn MixUp.slices(self, table: Confusions) -> Int {
  claim result == both_ways(table, @thinner, @thicker)

  table.cell(@thinner, @thicker) + table.cell(@thicker, @thinner)
}

spec fn both_ways(table: Confusions, a: Setting, b: Setting) -> Int {
  table.cell(a, b) + table.cell(b, a)
}

// A tie goes to two neighbors in one box, then to the pair whose numbers add up to more, and then
// to the one that's closer together.
fn MixUp.rank(self, table: Confusions, boxes: [Group]) -> (Int, Bool, Int, Int) {
  is_boxed = @are_neighbors() and boxes.any(box => box.has(@thinner) and box.has(@thicker))
  (@slices(table), is_boxed, Int(@thinner) + @thicker, @thinner)
}

spec fn are_boxed_neighbors(table: Confusions, a: Setting, b: Setting) -> Bool {
  b == a + 1 and any box in finest_grouping(table) { box.first <= a and b <= box.last }
}

// Settings a and b were mixed up less than the pair was, or as often and they don't win the tie.
spec fn MixUp.is_as_bad_as(self, a: Setting, b: Setting, table: Confusions) -> Bool {
  (ours, theirs) = (both_ways(table, @thinner, @thicker), both_ways(table, a, b))
  if ours != theirs { return ours > theirs }
  is_boxed = are_boxed_neighbors(table, @thinner, @thicker)
  if is_boxed != are_boxed_neighbors(table, a, b) { return is_boxed }
  if @thinner + @thicker != a + b { return @thinner + @thicker > a + b }
  @thicker - @thinner <= b - a
}

pub fn worst_in(table: Confusions) -> MixUp {
  claim result.thicker <= table.size
  claim every b in 1..=table.size {
    every a in 1..b { result.is_as_bad_as(a, b, table) }
  }

  boxes = finest_grouping(table)
  var worst = MixUp { thinner: 1, thicker: 2 }
  for thicker in 3..=table.size {
    for thinner in 1..thicker {
      // It's as bad as each pair that has been tried, in the earlier passes and in this one.
      invariant every b in 1..thicker {
        every a in 1..b { worst.is_as_bad_as(a, b, table) }
      }

      invariant every a in 1..thinner { worst.is_as_bad_as(a, thicker, table) }

      pair = MixUp { thinner, thicker }
      if pair.rank(table, boxes) > worst.rank(table, boxes) { worst = pair }
    }
  }

  worst
}

// She's never led away from trouble that her table shows. If two neighbors in one of its boxes were
// mixed up as often as her worst, then her worst is two neighbors in one box too.
pub proof fn boxed_neighbors_come_first(table: Confusions, box: Group, a: Setting, b: Setting) {
  require finest_grouping(table).has(box) and box.first <= a and b == a + 1 and b <= box.last
  require both_ways(table, a, b) >= worst_in(table).slices(table)

  spec worst = worst_in(table)
  claim worst.thicker == worst.thinner + 1
  claim any group in finest_grouping(table) {
    group.first <= worst.thinner and worst.thicker <= group.last
  }
}

// She's never told of a mix-up that she didn't make.
pub proof fn worst_was_made(table: Confusions) {
  require finest_grouping(table).size != table.size

  claim worst_in(table).slices(table) >= 1

  // She made some mistake, and the worst pair has as many slices as that one's.
  if every answer in table.answers { answer.called == answer.cut } {
    perfect_calls_keep_all_apart(table)
  }

  prove every answer in table.answers {
    answer.called == answer.cut or worst_in(table).slices(table) >= 1
  } by {
    prove table.cell(answer.cut, answer.called) >= 1
  }
}
