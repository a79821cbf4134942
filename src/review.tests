import server/scenarios { CommandResult, run_command, write_file }
import ./machine { text_of, with_machine, write_records }
import ./samples { case_with, date, hold_on, referring, review_of, rule_of }

fn verdict_on(today: Str, rules: List<Rule>, case: Case, holds: List<Hold> = []) -> Verdict {
  review_of(rules, [case], holds, today).verdict(case)
}

test "a folder is due on the day after its last period ends" {
  rules: List<Rule> = [rule_of(:closure, "5 years"), rule_of(:year_end, "5 years")]
  case = case_with(["closed 2015-03-04"])
  disposal = Disposal { action: :destroy, keep_until: date("2020-12-31") }
  expect verdict_on("2020-12-31", rules, case) == :keep(:running(disposal))
  expect verdict_on("2021-01-01", rules, case) == :due(disposal)
}

test "the rules of all of a case's series apply, and no others" {
  rules: List<Rule> = [
    rule_of(:closure, "1 year", series: "a"),
    rule_of(:closure, "2 years", series: "b"),
    rule_of(:closure, "3 years", :transfer, "c"),
  ]

  expect verdict_on("2027-01-07", rules, case_with(["closed 2015-03-04"], series: ["a", "b"]))
    == :due(Disposal { action: :destroy, keep_until: date("2017-03-04") })
}

test "a series that the schedule lacks keeps the folder" {
  case = case_with(["closed 2015-03-04"], series: ["s", "typo"])
  expect verdict_on("2027-01-07", [rule_of(:closure, "1 day")], case) == :keep(:unscheduled("typo"))
}

test "a missing trigger date keeps the folder, though its other periods have ended" {
  rules: List<Rule> = [rule_of(:closure, "1 day"), rule_of(:appeal_end, "1 day")]
  expect verdict_on("2027-01-07", rules, case_with(["closed 2015-03-04"]))
    == :keep(:waiting(:appeal))
}

test "a case is open until the day of its closure, and a reopening counts at once" {
  rules: List<Rule> = [rule_of(:appeal_end, "1 day")]
  expect verdict_on("2027-01-07", rules, case_with(["no_appeal 2015-01-01", "closed 2027-01-08"]))
    == :keep(:open)
  expect verdict_on("2027-01-07", rules, case_with(["closed 2015-01-01", "reopened 2030-01-01"]))
    == :keep(:open)
}

test "a case that is closed a second time isn't due at once by its old appeal" {
  case = case_with(["closed 2010-01-01", "no_appeal 2010-03-01", "closed 2027-01-07"])
  expect verdict_on("2027-01-07", [rule_of(:appeal_end, "3 years")], case)
    == :keep(:running(Disposal { action: :destroy, keep_until: date("2030-01-07") }))
}

test "a hold keeps a folder that would be due" {
  expect verdict_on("2027-01-07", [rule_of(:closure, "1 day")], case_with(["closed 2015-03-04"]), [
    hold_on("A"),
  ]) == :keep(:held(hold_on("A")))
}

test "a period that outlasts the calendar keeps the folder" {
  expect verdict_on("9999-12-31", [rule_of(:closure, "9999 years")], case_with([
    "closed 2015-03-04",
  ])) == :keep(:endless)
}

test "a case keeps what it reaches until the day of its closure, which starts no new period" {
  rules: List<Rule> = [rule_of(:closure, "1 year")]
  folder = case_with(["closed 2015-03-04"], "B")
  cases = [referring("A", ["B"], ["closed 2027-01-07"]), folder]
  expect review_of(rules, cases, today: "2027-01-06").verdict(folder)
    == :keep(:needed(Keeper { case: "A", need: :open }))
  expect review_of(rules, cases, today: "2027-01-07").verdict(folder)
    == :due(Disposal { action: :destroy, keep_until: date("2016-03-04") })
}

test "periods and holds include their last day, in files that a spreadsheet saved" with scenarios {
  with_machine(() => {
    write_records(
      schedule: """
        D-1,days,closure,30 days,destroy
        M-1,months,closure,6 months,destroy
        P-1,permanent,closure,9000 years,transfer
        """,
      cases: """
        K-1,days,One
        K-2,days,Two
        K-3,months,Three
        K-4,permanent,Four
        K-5,days,Five
        K-6,days,Six
        """,
      events: """
        K-1,closed,2026-12-08
        K-2,closed,2026-12-07
        K-3,closed,2023-08-31
        K-4,closed,2020-01-01
        K-5,closed,2024-02-01
        K-6,closed,2024-02-01
        """,
      holds: """
        H-1,K-5,2025-01-01,2027-01-07,Audit
        H-2,K-6,2025-01-01,2027-01-06,Audit
        """,
    )
    for name in ["schedule", "cases", "events", "links", "holds"] {
      path = "office/{name}.csv"
      write_file(path, "\u{feff}" + text_of(path).replace(",", ";").replace("\n", "\r\n"))
    }

    expect run_command("preview office --on 2027-01-07") == CommandResult {
      stdout: """
        Case  Decision  Keep until  Why
        K-1   keep      2027-01-07  D-1: 30 days from 2026-12-08, when it was closed; then destroy
        K-2   destroy   2027-01-06  D-1: 30 days from 2026-12-07, when it was closed
        K-3   destroy   2024-02-29  M-1: 6 months from 2023-08-31, when it was closed
        K-4   keep      -           a period ends after the year 9999
        K-5   keep      -           hold H-1
        K-6   destroy   2024-03-02  D-1: 30 days from 2024-02-01, when it was closed

        On 2027-01-07: 3 to destroy, 0 to transfer, 3 to keep.

        """,
    }
  })
}
