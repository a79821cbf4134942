import ./samples { by_id, referring }

test "a case is reached by the first source, and not by the nearest" {
  cases = by_id([referring("A", ["B"]), referring("B", ["C"]), referring("C", [])])
  expect first_to_reach(cases, ["A", "B"]) == Map.of_pairs([("B", 0), ("C", 0)])
  expect first_to_reach(cases, ["B", "A"]) == Map.of_pairs([("B", 1), ("C", 0)])
  expect first_to_reach(cases, ["C"]).is_empty()
}

test "a search goes once round a circle" {
  cases = by_id([referring("A", ["B"]), referring("B", ["A", "C"]), referring("C", [])])
  expect first_to_reach(cases, ["B", "A"]) == Map.of_pairs([("A", 0), ("B", 0), ("C", 0)])
}
