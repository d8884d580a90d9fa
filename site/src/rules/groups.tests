import random
import ./helpers { table_of }

fn groups_of(rows: [Str]) -> Text {
  finest_grouping(table_of(rows)).map(group => group.label()).join(" ")
}

test "three calls in four keep a setting apart, and two don't" {
  expect groups_of(["1112", "2223", "3332"]) == "1 2 3"
  expect groups_of(["1111", "2233", "3333"]) == "1 2–3"
  expect groups_of(["1111", "2211", "3333"]) == "1–2 3"
}

test "good settings can't carry a weak one, at either end of a group or in its middle" {
  expect groups_of(["3333", "2222", "3444", "4444", "5555"]) == "1–4 5"
  expect groups_of(["1111", "2222", "2223", "4444", "3333"]) == "1 2–5"
  expect groups_of(["3333", "2444", "1111", "4444", "5555"]) == "1–4 5"
}

test "a border can fall between two neighbors that were each called half and half" {
  expect groups_of(["1111", "2233", "2233", "4444"]) == "1 2–3 4"
  expect groups_of(["2222", "2233", "2233", "3333"]) == "1–2 3–4"
}

test "someone who always calls the same number keeps nothing apart" {
  expect groups_of(["2222", "2222", "2222", "2222", "2222"]) == "1–5"
}

test "two settings that are swapped are merged with the one between them" {
  expect groups_of(["1111", "4444", "3333", "2222", "5555"]) == "1 2–4 5"
}

test "a good first group isn't taken if it would spoil the rest" {
  expect groups_of(["1111", "1111", "3333", "4444"]) == "1–2 3 4"
}

test "a doubtful setting joins the neighbor that it was called more often" {
  expect groups_of(["1111", "1123", "3333"]) == "1–2 3"
  expect groups_of(["1111", "1233", "3333"]) == "1 2–3"
}

test "a tie between groupings merges at the thick end" {
  expect groups_of(["1111", "1223", "3333"]) == "1 2–3"
}

test "blind guessing on the full dial is hardly ever credited with keeping anything apart" {
  var rng = random.new(1), lucky = 0
  for _ in 0..500 {
    rows = List.filled_by(9, _ => List.filled_by(4, _ => "{rng.between(1, 9)}").join(""))
    if groups_of(rows.map(row => row[..])) != "1–9" { lucky += 1 }
  }

  expect lucky < 25
}
