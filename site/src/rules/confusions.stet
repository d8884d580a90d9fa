// The table of confusions has a row for each setting that was cut, and a column for each that was
// called.
import json { Json }
import ./dial { DialSize, Setting }

pub data Answer { cut: Setting, called: Setting }
pub Answer is Json

pub fn Answer.is_right(self) -> Bool { @cut == @called }

// The cells are counted from the answers, so the two can't disagree. No answer is off the table.
pub type Confusions { pub readonly size: DialSize, pub readonly answers: List<Answer> }
  claim every answer in @answers { answer.cut <= @size and answer.called <= @size }

pub Confusions is Json

pub fn Confusions.new(size: DialSize) -> Confusions {
  claim every cut: Setting {
    every called: Setting { result.cell(cut, called) == 0 }
  }

  Confusions { size, answers: [] }
}

pub fn Confusions.add(edit self, answer: Answer) {
  require answer.cut <= @size and answer.called <= @size

  // The answer's own cell goes up by one, and no other changes.
  claim every cut: Setting {
    every called: Setting {
      @cell(cut, called)
        == old @cell(cut, called) + Int(cut == answer.cut and called == answer.called)
    }
  }

  @answers.push(answer)
}

pub fn Confusions.cell(self, cut: Setting, called: Setting) -> Size {
  @answers.count(answer => answer.cut == cut and answer.called == called)
}

pub fn Confusions.times_cut(self, cut: Setting) -> Size {
  @answers.count(answer => answer.cut == cut)
}

pub fn Confusions.right(self) -> Size { @answers.count(answer => answer.is_right()) }

pub fn Confusions.total(self) -> Size { @answers.size }

// This is rounded to the nearest whole number.
pub fn Confusions.percent_right(self) -> Int {
  require @total() > 0

  (200 * @right() + @total()) / (2 * @total())
}
