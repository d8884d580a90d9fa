test "a row is what was cut, and a column is what was called" {
  var table = Confusions(3)
  table.add(Answer { cut: 1, called: 2 })
  table.add(Answer { cut: 1, called: 2 })
  table.add(Answer { cut: 3, called: 3 })
  expect table.cell(1, 2) == 2 and table.cell(2, 1) == 0
  expect table.times_cut(1) == 2 and table.times_cut(2) == 0
  expect table.right() == 1 and table.total() == 3
}

test "the cells add up to the number of answers" (answers: List<Answer>) {
  var table = Confusions(9)
  for answer in answers { table.add(answer) }

  var sum = 0
  for cut in 1..=9 {
    for called in 1..=9 { sum += table.cell(cut, called) }
  }

  expect sum == answers.size
}
