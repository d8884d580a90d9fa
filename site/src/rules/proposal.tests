import ./helpers { table_of }

fn proposed(rows: [Str]) -> Proposal { propose(Dial.house(rows.size), table_of(rows)) }

fn labels(proposal: Proposal) -> Text { proposal.groups.map(group => group.label()).join(" ") }

test "an eye that blurs the thick end gets wider steps there" {
  proposal = proposed(["1111", "2222", "3344", "3344", "5566", "5566", "7789", "7799", "7889"])
  expect labels(proposal) == "1 2 3–4 5–6 7–9"
  expect proposal.dial.thicknesses == [16, 22, 31, 43, 58]
  expect proposal.basis == :as_measured
}

test "a table that keeps nothing apart gets a thin half and a thick half" {
  proposal = proposed(List.filled(9, "5555"))
  expect labels(proposal) == "1–5 6–9" and proposal.dial.thicknesses == [28, 55]
  expect proposal.basis == :nothing_kept
}

test "a table that keeps everything apart loses only its closest pair" {
  expect labels(proposed(["1111", "2223", "3333", "4444", "5555"])) == "1 2–3 4 5"
  expect labels(proposed(["1111", "2221", "3333", "4444", "5555"])) == "1–2 3 4 5"

  perfect = proposed(["1111", "2222", "3333", "4444", "5555"])
  expect labels(perfect) == "1 2 3 4–5" and perfect.basis == :everything_kept
}
