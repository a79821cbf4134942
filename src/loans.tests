import server/scenarios { CommandResult, run_command }
import ./cases { Case }
import ./machine { with_machine, write_records }
import ./samples { case_with, lending, review_of, rule_of }
import ./schedule { Rule }
import ./wording

// Says why folder F is kept or due. Each lender is named for its series, and relies on F. All were
// closed on one day, and F's own rule keeps it for 5 years.
fn why(rules: List<Rule>, lenders: [Str]) -> Text {
  events = ["closed 2010-01-01"]
  folder = case_with(events, "F")
  cases = lenders.map(id => Case { ..case_with(events, id, [id]), references: ["F"] }) + [folder]
  review = review_of(rules + [rule_of(:closure, "5 years")], cases)
  wording.why(review, folder, review.verdict(folder))
}

const since: Str = "years from 2010-01-01, when it was closed"

test "a tie goes to the folder's own period, then to the first case, then to the first rule" {
  expect why([lending("A1", :closure, "5 years", :destroy, "A")], ["A"]) == "R: 5 {since}"

  rules: List<Rule> = [
    lending("B1", :closure, "6 years", :destroy, "B"),
    lending("A1", :closure, "6 years", :destroy, "A"),
    lending("A2", :closure, "6 years", :transfer, "A"),
  ]
  expect why(rules, ["A", "B"]) == "A1 of A: 6 {since}; A2 of A requires transfer"
  expect why(rules, ["B", "A"]) == "B1 of B: 6 {since}; A2 of A requires transfer"
}

test "the first transfer is named, and not the longest" {
  rules: List<Rule> = [
    lending("A1", :closure, "1 year", :transfer, "A"),
    lending("B1", :closure, "2 years", :transfer, "B"),
  ]
  expect why(rules, ["A", "B"]) == "R: 5 {since}; A1 of A requires transfer"
  expect why(rules + [rule_of(:closure, "1 day", :transfer)], ["A", "B"])
    == "R: 5 {since}; R requires transfer"
}

test "a lender's other rules aren't lent" {
  rules: List<Rule> = [
    lending("A1", :closure, "1 year", :destroy, "A"),
    rule_of(each(:closure, :appeal_end), "99 years", :transfer, "A"),
  ]
  expect why(rules, ["A"]) == "R: 5 {since}"
}

test "a borrowed period that outlasts the calendar ranks after one that hasn't started" {
  rules: List<Rule> = [
    lending("A1", :closure, "20 years", :destroy, "A"),
    lending("B1", :closure, "9999 years", :destroy, "B"),
    lending("C1", :appeal_end, "1 day", :destroy, "C"),
  ]
  expect why(rules, ["A", "B"]) == "a period ends after the year 9999"
  expect why(rules, ["A", "B", "C"]) == "C1 of C hasn't started"
}

test "a borrowed period doesn't stand in for a missing rule" {
  events = ["closed 2010-01-01"]
  folder = case_with(events, "F", ["s", "typo"])
  cases = [Case { ..case_with(events), references: ["F"] }, folder]
  expect review_of([lending("S", :closure, "1 day", :destroy, "s")], cases).verdict(folder)
    == :keep(:unscheduled("typo"))
}

test "a borrowed period counts like the folder's own, and is named with its case" with scenarios {
  with_machine(() => {
    write_records(
      schedule: """
        MOVE-1,moves,year_end,5 years,destroy
        NAME-1,names,closure,10 years,transfer_with_references
        CORR-2,corrections,appeal_end,3 years,destroy_with_references
        """,
      cases: """
        N-202,names,About N-202
        N-201,names,About N-201
        C-301,corrections,About C-301
        M-101,moves,About M-101
        M-102,moves,About M-102
        M-103,moves,About M-103
        M-104,moves,About M-104
        M-105,moves,About M-105
        M-106,moves,About M-106
        X-501,misc,About X-501
        """,
      events: """
        N-202,closed,2013-11-20
        N-201,closed,2013-11-20
        C-301,closed,2020-01-10
        M-101,closed,2015-03-04
        M-102,closed,2015-03-04
        M-103,closed,2019-06-01
        M-104,closed,2015-03-04
        M-105,closed,2021-02-02
        M-106,closed,2015-03-04
        X-501,closed,2015-03-04
        C-301,no_appeal,2024-01-07
        """,
      links: """
        N-201,relies_on,M-101
        N-201,relies_on,N-202
        N-202,relies_on,M-101
        M-101,relies_on,M-102
        N-201,relies_on,M-103
        C-301,relies_on,M-104
        N-201,relies_on,M-104
        N-202,relies_on,N-201
        M-105,relies_on,M-106
        N-201,relies_on,X-501
        """,
    )
    expect run_command("preview office --on 2027-01-07") == CommandResult {
      stdout: """
        Case   Decision  Keep until  Why
        N-202  transfer  2023-11-20  NAME-1: 10 years from 2013-11-20, when it was closed
        N-201  transfer  2023-11-20  NAME-1: 10 years from 2013-11-20, when it was closed
        C-301  keep      2027-01-07  CORR-2: 3 years from 2024-01-07, when it was found to have no appeal; then destroy
        M-101  transfer  2023-11-20  NAME-1 of N-202: 10 years from 2013-11-20, when it was closed
        M-102  transfer  2023-11-20  NAME-1 of N-202: 10 years from 2013-11-20, when it was closed
        M-103  transfer  2024-12-31  MOVE-1: 5 years from 2019-12-31, the end of the year it was closed; NAME-1 of N-202 requires transfer
        M-104  keep      2027-01-07  CORR-2 of C-301: 3 years from 2024-01-07, when it was found to have no appeal; NAME-1 of N-202 requires transfer; then transfer
        M-105  destroy   2026-12-31  MOVE-1: 5 years from 2021-12-31, the end of the year it was closed
        M-106  destroy   2020-12-31  MOVE-1: 5 years from 2015-12-31, the end of the year it was closed
        X-501  keep      -           the schedule has no rule for the series "misc"

        On 2027-01-07: 2 to destroy, 5 to transfer, 3 to keep.

        """,
    }
  })
}

test "a borrowed period that hasn't started keeps the folder" with scenarios {
  with_machine(() => {
    write_records(
      schedule: """
        MOVE-1,moves,year_end,5 years,destroy
        NAME-1,names,closure,10 years,transfer_with_references
        CORR-2,corrections,appeal_end,3 years,destroy_with_references
        """,
      cases: """
        M-109,moves,About M-109
        C-301,corrections,About C-301
        C-302,corrections,About C-302
        N-201,names,About N-201
        M-101,moves,About M-101
        M-102,moves,About M-102
        M-103,moves,About M-103
        M-104,moves,About M-104
        """,
      events: """
        C-301,closed,2010-05-06
        C-302,closed,2010-05-06
        N-201,closed,2013-11-20
        M-101,closed,2015-03-04
        M-102,closed,2024-05-17
        M-103,closed,2015-03-04
        M-104,closed,2015-03-04
        N-201,reopened,2026-02-01
        """,
      links: """
        M-109,relies_on,M-101
        C-301,relies_on,M-101
        C-301,relies_on,M-102
        C-301,relies_on,C-302
        N-201,relies_on,M-103
        M-103,relies_on,M-104
        """,
    )
    expect run_command("preview office --on 2027-01-07") == CommandResult {
      stdout: """
        Case   Decision  Keep until  Why
        M-109  keep      -           the case is open
        C-301  keep      -           neither an appeal nor no_appeal is recorded
        C-302  keep      -           neither an appeal nor no_appeal is recorded
        N-201  keep      -           the case is open
        M-101  keep      -           CORR-2 of C-301 hasn't started
        M-102  keep      -           CORR-2 of C-301 hasn't started
        M-103  keep      -           NAME-1 of N-201 hasn't started
        M-104  keep      -           NAME-1 of N-201 hasn't started

        On 2027-01-07: 0 to destroy, 0 to transfer, 8 to keep.

        """,
    }

    expect run_command("blockers office --on 2027-01-07") == CommandResult {
      stdout: """
        Case   Folders  Why
        N-201  2        the case is open
        M-109  1        the case is open
        C-301  1        neither an appeal nor no_appeal is recorded

        On 2027-01-07: 3 folders blocked.

        """,
    }
  })
}
