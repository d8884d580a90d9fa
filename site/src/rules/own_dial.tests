import ./helpers { table_of }

// Each number is the last of a run.
fn ending_at(ends: [Setting]) -> OwnDial {
  OwnDial {
    runs: List.filled_by(ends.size, i => Group {
      first: if i == 0 { 1 } else { ends[i - 1] + 1 },
      last: ends[i],
    }),
  }
}

test "a split gives the odd one to the thicker half" {
  expect ending_at([1, 9]).split(2)?.label() == "1, 2–5, 6–9"
  expect ending_at([5, 9]).split(1)?.label() == "1–2, 3–5, 6–9"
  expect ending_at([1, 3, 6, 9]).split(3)?.dial() == Dial([16, 25, 34, 43, 58])
}

test "seven settings can be split, but not eight, a single or one that isn't there" {
  seven = ending_at([1, 2, 3, 4, 5, 7, 9])
  expect seven.split(7)?.label() == "1, 2, 3, 4, 5, 6–7, 8, 9"
  expect seven.split(7)?.split(6) is none and seven.split(1) is none and seven.split(8) is none
}

test "a dial of two that runs together becomes the halves, unless it is them" {
  together = table_of(["1111", "1111"])
  expect ending_at([3, 9]).merged(together)?.label() == "1–5, 6–9"
  expect ending_at([5, 9]).merged(together) is none
}

test "one merge can join several boxes" {
  table = table_of(["1111", "1111", "3333", "4444", "4444"])
  expect ending_at([1, 3, 4, 6, 9]).merged(table)?.label() == "1–3, 4, 5–9"
}
