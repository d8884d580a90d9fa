// The table of confusions has a row for each setting that was cut, and a column for each that was
// called.
import json { Json }
import ./dial { DialSize, Setting }

pub data Answer { cut: Setting, called: Setting }
pub Answer is Json

pub fn Answer.is_right(self) -> Bool { @cut == @called }

// The cells are counted from the answers, so the two can't disagree. No answer is off the table.
pub type Confusions { pub readonly size: DialSize, pub readonly answers: List<Answer> }
  claim every answer in @answers { answer.cut <= @size and answer.called <= @size }

pub Confusions is Json

pub fn Confusions.new(size: DialSize) -> Confusions {
  claim every cut: Setting {
    every called: Setting { result.cell(cut, called) == 0 }
  }

  Confusions { size, answers: [] }
}

pub fn Confusions.add(edit self, answer: Answer) {
  require answer.cut <= @size and answer.called <= @size

  // The answer's own cell goes up by one, and no other changes.
  claim every cut: Setting {
    every called: Setting {
      @cell(cut, called)
        == old @cell(cut, called) + Int(cut == answer.cut and called == answer.called)
    }
  }

  @answers.push(answer)
}

pub fn Confusions.cell(self, cut: Setting, called: Setting) -> Size {
  @answers.count(answer => answer.cut == cut and answer.called == called)
}

// What the cells add up to, from row `top` to row `bottom` and from column `left` to column
// `right`.
pub spec fn Confusions.box_sum(
  self,
  top: Setting,
  bottom: Setting,
  left: Setting,
  right: Setting,
) -> Int {
  range_list(top, bottom + 1).sum(cut => @row_sum(cut, left, right))
}

pub spec fn Confusions.row_sum(self, cut: Setting, left: Setting, right: Setting) -> Int {
  range_list(left, right + 1).sum(called => @cell(cut, called))
}

pub fn Confusions.times_cut(self, cut: Setting) -> Size {
  @answers.count(answer => answer.cut == cut)
}

pub fn Confusions.right(self) -> Size {
  // It's the sum of the table's diagonal.
  claim result == range_list(1, @size + 1).sum(setting => @cell(setting, setting))

  proof diagonal_counts_answers(self, @size)
  @answers.count(answer => answer.is_right())
}

pub fn Confusions.total(self) -> Size { @answers.size }

// This is rounded to the nearest whole number.
pub fn Confusions.percent_right(self) -> Int {
  require @total() > 0

  // It's within half a point of the true share, and a half goes up.
  claim -@total() < 2 * (result * @total() - 100 * @right()) <= @total()

  (200 * @right() + @total()) / (2 * @total())
}

// Adding up a box's cells is the same as counting the answers that fall in it.
pub proof fn box_counts_answers(
  table: Confusions,
  top: Setting,
  bottom: Setting,
  left: Setting,
  right: Setting,
) {
  require top <= bottom and left <= right

  claim table.box_sum(top, bottom, left, right)
    == table.answers.count(answer => top <= answer.cut <= bottom and left <= answer.called <= right)

  row_counts_answers(table, bottom, left, right)
  if top < bottom { box_counts_answers(table, top, bottom - 1, left, right) }
}

proof fn row_counts_answers(table: Confusions, cut: Setting, left: Setting, right: Setting) {
  require left <= right

  claim table.row_sum(cut, left, right)
    == table.answers.count(answer => answer.cut == cut and left <= answer.called <= right)

  if left < right { row_counts_answers(table, cut, left, right - 1) }
}

proof fn diagonal_counts_answers(table: Confusions, last: Setting) {
  claim range_list(1, last + 1).sum(setting => table.cell(setting, setting))
    == table.answers.count(answer => answer.cut == answer.called and answer.cut <= last)

  if last > 1 { diagonal_counts_answers(table, last - 1) }
}
