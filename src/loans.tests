import ./cases { Case }
import ./samples { case_with, lending, review_of, rule_of }
import ./schedule { Rule }
import ./wording

// Says why folder F is kept or due. Each lender is named for its series, and relies on F. All were
// closed on one day, and F's own rule keeps it for 5 years.
fn why(rules: List<Rule>, lenders: [Str]) -> Text {
  events = ["closed 2010-01-01"]
  folder = case_with(events, "F")
  cases = lenders.map(id => Case { ..case_with(events, id, [id]), references: ["F"] }) + [folder]
  review = review_of(rules + [rule_of(:closure, "5 years")], cases)
  wording.why(review, folder, review.verdict(folder))
}

const since: Str = "years from 2010-01-01, when it was closed"

test "a tie goes to the folder's own period, then to the first case, then to the first rule" {
  expect why([lending("A1", :closure, "5 years", :destroy, "A")], ["A"]) == "R: 5 {since}"

  rules: List<Rule> = [
    lending("B1", :closure, "6 years", :destroy, "B"),
    lending("A1", :closure, "6 years", :destroy, "A"),
    lending("A2", :closure, "6 years", :transfer, "A"),
  ]
  expect why(rules, ["A", "B"]) == "A1 of A: 6 {since}; A2 of A requires transfer"
  expect why(rules, ["B", "A"]) == "B1 of B: 6 {since}; A2 of A requires transfer"
}

test "the first transfer is named, and not the longest" {
  rules: List<Rule> = [
    lending("A1", :closure, "1 year", :transfer, "A"),
    lending("B1", :closure, "2 years", :transfer, "B"),
  ]
  expect why(rules, ["A", "B"]) == "R: 5 {since}; A1 of A requires transfer"
  expect why(rules + [rule_of(:closure, "1 day", :transfer)], ["A", "B"])
    == "R: 5 {since}; R requires transfer"
}

test "a lender's other rules aren't lent" {
  rules: List<Rule> = [
    lending("A1", :closure, "1 year", :destroy, "A"),
    rule_of(each(:closure, :appeal_end), "99 years", :transfer, "A"),
  ]
  expect why(rules, ["A"]) == "R: 5 {since}"
}

test "a borrowed period that outlasts the calendar ranks after one that hasn't started" {
  rules: List<Rule> = [
    lending("A1", :closure, "20 years", :destroy, "A"),
    lending("B1", :closure, "9999 years", :destroy, "B"),
    lending("C1", :appeal_end, "1 day", :destroy, "C"),
  ]
  expect why(rules, ["A", "B"]) == "a period ends after the year 9999"
  expect why(rules, ["A", "B", "C"]) == "C1 of C hasn't started"
}

test "a borrowed period doesn't stand in for a missing rule" {
  events = ["closed 2010-01-01"]
  folder = case_with(events, "F", ["s", "typo"])
  cases = [Case { ..case_with(events), references: ["F"] }, folder]
  expect review_of([lending("S", :closure, "1 day", :destroy, "s")], cases).verdict(folder)
    == :keep(:unscheduled("typo"))
}
