import ./confusions { Answer, Confusions }

// Each row lists what one setting was called, so "1112" is three calls of 1 and one of 2.
pub fn table_of(rows: [Str]) -> Confusions {
  var table = Confusions(rows.size)
  for i, row in rows {
    for digit in row.bytes { table.add(Answer { cut: i + 1, called: Int(digit - '0') }) }
  }

  table
}
