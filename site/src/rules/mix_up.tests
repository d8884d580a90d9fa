import ./helpers { table_of }

fn worst_of(rows: [Str]) -> Text {
  table = table_of(rows)
  "{worst_in(table).label()} on {worst_in(table).slices(table)}"
}

test "a mix-up counts both ways" {
  expect worst_of(["2211", "1222", "3333", "3344"]) == "1 and 2 on 3"
  expect worst_of(["2222", "1111"]) == "1 and 2 on 8"
}

test "the worst mix-up needn't be between neighbors" {
  expect worst_of(["3311", "2222", "1333", "3344"]) == "1 and 3 on 3"
}

test "a tie for the worst mix-up goes first to two neighbors in one box" {
  expect worst_of(["2211", "2222", "4333", "3444"]) == "1 and 2 on 2"
  expect worst_of(["1111", "3422", "3333", "4444"]) == "2 and 3 on 1"
  expect worst_of(["1111", "3322", "3333", "4444", "1155"]) == "2 and 3 on 2"

  // 3 and 5 are in one box here too, but they aren't neighbors.
  expect worst_of(["2221", "2222", "5553", "4444", "5555"]) == "1 and 2 on 3"

  // They all ran together, so all neighbors are in one box.
  expect worst_of(["2222", "4444", "3333", "1111"]) == "1 and 2 on 4"
}

test "tied mix-ups that no box settles go to the thicker pair, and then to the closer" {
  expect worst_of(["1111", "1322", "3333", "4444"]) == "2 and 3 on 1"
  expect worst_of(["1111", "2222", "3333", "1244"]) == "2 and 4 on 1"
  expect worst_of(["5511", "2222", "3333", "3344", "5555"]) == "3 and 4 on 2"
  expect worst_of(["5111", "3222", "2333", "4444", "1555"]) == "1 and 5 on 2"
  expect worst_of(["4111", "3222", "2333", "1444"]) == "2 and 3 on 2"
  expect worst_of(["4411", "3322", "3333", "4444"]) == "2 and 3 on 2"
}
