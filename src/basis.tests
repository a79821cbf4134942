import ./samples { date, lending, rule_of }

// The schedule has R, the lending L, and "L of 1990". The cases are N-201 and "Estate of Berg".
fn closure_in(basis: Str) -> Date? {
  rules = [
    rule_of(:closure, "1 year"),
    lending("L", :closure, "1 year", :destroy, "s"),
    Rule { ..rule_of(:closure, "1 year"), id: "L of 1990" },
  ]
  earliest_closure(basis, rules, id => id is "N-201" | "Estate of Berg")
}

const since: Str = "1 year from 2025-06-01, when it was closed"

test "a case's own period gives its closure, even if the rule has left the schedule" {
  name = each("R", "gone", "L of 1990", "Act of 1990", "R of 2019", "Sec. 5: from now")
  tail = each("", " again", "; L of N-201 requires transfer")
  expect closure_in("{name}: {since}{tail}") == date("2025-06-01")
}

test "a borrowed period gives none, so long as its rule or its case is known" {
  name = each("L of N-201", "L of N-999", "Act of 1990 of N-201", "gone of Estate of Berg")
  expect closure_in("{name}: {since}{each("", "; R requires transfer")}") is none
}

test "the end of a year gives its first day" {
  expect closure_in("R: 5 years from 2024-12-31, the end of the year it was closed")
    == date("2024-01-01")
}

test "any other basis gives none" {
  expect closure_in(
    each(
      "",
      "R",
      since,
      "R: 1 year from 2025-06-01",
      "R: 1 year from 2025-02-30, when it was closed",
      "R: 1 year from 2025-06-01, when it was found to have no appeal",
      "R: 1 year from 2025-06-01, when appeal A: {since}; finished",
    )
  ) is none
}
