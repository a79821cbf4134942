import ./cases { Case }
import ./samples { by_id, case_with, date, hold_on, referring }

fn protected_by(holds: [Hold], list: [Case]) -> List<CaseId> {
  protected_cases(by_id(list), holds, date("2027-01-07")).keys().sorted()
}

test "a hold protects what its case relies on, but not what relies on its case" {
  list = [referring("A", ["B"]), referring("B", ["C"]), referring("C", ["D"]), referring("D", [])]
  expect protected_by([hold_on("B")], list) == ["B", "C", "D"]
  expect protected_by([], list).is_empty()
}

test "cases may rely on each other" {
  expect protected_by([hold_on("A")], [referring("A", ["B", "A"]), referring("B", ["A"])])
    == ["A", "B"]
}

test "a case and its appeal protect each other" {
  list = [
    Case { ..case_with([], "A"), appeals: ["B"] },
    Case { ..case_with([], "B"), contests: ["A"] },
  ]
  expect protected_by([hold_on(each("A", "B"))], list) == ["A", "B"]
}

test "a hold lasts through the day of its release" {
  expect hold_on("A", date("2027-01-07")).is_in_force(date("2027-01-07"))
  expect not hold_on("A", date("2027-01-07")).is_in_force(date("2027-01-08"))
}

test "releasing one hold leaves another in force" {
  expect protected_by([hold_on("A", date("2021-01-01")), hold_on("A")], [referring("A", [])])
    == ["A"]
}

test "a protection names the nearest hold" {
  cases = by_id([referring("A", ["B"]), referring("B", ["C"]), referring("C", [])])
  expect protected_cases(cases, [hold_on("A"), hold_on("B")], date("2027-01-07"))["C"]
    == hold_on("B")
}
