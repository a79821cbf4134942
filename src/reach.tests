import ./samples { by_id, referring }

test "a case is reached by the first source, and not by the nearest" {
  cases = by_id([referring("A", ["B"]), referring("B", ["C"]), referring("C", [])])
  expect first_to_reach(cases, ["A", "B"]) == Map.of_pairs([("B", 0), ("C", 0)])
  expect first_to_reach(cases, ["B", "A"]) == Map.of_pairs([("B", 1), ("C", 0)])
  expect first_to_reach(cases, ["C"]).is_empty()
}

test "a search goes once round a circle" {
  cases = by_id([referring("A", ["B"]), referring("B", ["A", "C"]), referring("C", [])])
  expect first_to_reach(cases, ["B", "A"]) == Map.of_pairs([("A", 0), ("B", 0), ("C", 0)])
}

test "a tally counts each case once for each source, over several batches" {
  size = each(63, 64, 65, 200)
  chain =
    List.filled_by(size, n => referring("K{n}", if n == 0 { [] } else { [CaseId("K{n - 1}")] }))
  cases = by_id(chain + [referring("A", [chain[size - 1].id, "K0", "K0"]), referring("B", ["K9"])])
  expect tally(cases, ["B", "A"], id => id.starts_with("K"))
    == Tally { by_source: [("B", 10), ("A", size)], total: size }
}
