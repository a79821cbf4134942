import ./samples { by_id, case_with, date }

fn appealed(id: Str, events: [Str], appeals: List<CaseId>) -> Case {
  Case { ..case_with(events, id), appeals }
}

// The outcome of the first case's appeals.
fn outcome_among(list: [Case]) -> Outcome {
  cases = by_id(list)
  outcome_of(cases, all_appeals(cases, list[0]))
}

expect outcome_among([appealed("A", ["closed 2015-01-01"], [])]) == :not_appealed

test "the last of several appeals to finish counts" {
  expect outcome_among([
    appealed("A", [], ["B", "C"]),
    appealed("B", ["closed 2019-01-01"], []),
    appealed("C", ["closed 2017-01-01"], []),
  ]) == :finished("B", date("2019-01-01"))
}

test "an appeal hasn't finished while a further appeal is open or reopened" {
  events: List<Str> = if each(true, false) {
    []
  } else {
    ["closed 2018-01-01", "reopened 2019-01-01"]
  }

  expect outcome_among([
    appealed("A", [], ["B"]),
    appealed("B", ["closed 2017-01-01"], ["C"]),
    appealed("C", events, []),
  ]) == :pending("C")
}

test "appeals that lead back to their case finish with the last of them" {
  expect outcome_among([
    appealed("A", ["closed 2020-01-01"], ["B"]),
    appealed("B", ["closed 2017-01-01"], ["A"]),
  ]) == :finished("A", date("2020-01-01"))
}
