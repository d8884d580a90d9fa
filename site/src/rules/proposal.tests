import ./helpers { table_of }

test "an eye that blurs the thick end gets wider steps there" {
  proposal =
    propose(table_of(["1111", "2222", "3344", "3344", "5566", "5566", "7789", "7799", "7889"]))
  expect proposal.own.label() == "1, 2, 3–4, 5–6, 7–9"
  expect proposal.own.dial().thicknesses == [16, 22, 31, 43, 58]
  expect proposal.basis == :as_measured
}

test "a table that keeps nothing apart gets a thin half and a thick half" {
  proposal = propose(table_of(List.filled(9, "5555")))
  expect proposal.own.label() == "1–5, 6–9" and proposal.own.dial().thicknesses == [28, 55]
  expect proposal.basis == :nothing_kept
}

fn chosen(rows: [Str]) -> (Text, Basis) {
  (groups, basis) = choose_groups(table_of(rows))
  (groups.map(group => group.label()).join(" "), basis)
}

test "a table that keeps everything apart loses only its closest pair" {
  expect chosen(["1111", "2223", "3333", "4444", "5555"]) == ("1 2–3 4 5", :everything_kept)
  expect chosen(["1111", "2221", "3333", "4444", "5555"]) == ("1–2 3 4 5", :everything_kept)
  expect chosen(["1111", "2222", "3333", "4444", "5555"]) == ("1 2 3 4–5", :everything_kept)
}
