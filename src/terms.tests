import server/scenarios { CommandResult, run_command }
import ./machine { with_machine, write_records }
import ./samples { case_with, date, rule_of }

fn term_from(day: Str, length: Str, action: Action = :destroy) -> Term {
  Term { case: "A", rule: rule_of(:closure, length, action), start: :known(date(day), :closure) }
}

test "a period starts at closure, or at the end of that year" {
  case = case_with(["closed 2015-03-04"])
  expect start_of(:closure, case, :not_appealed) == :known(date("2015-03-04"), :closure)
  expect start_of(:year_end, case, :not_appealed) == :known(date("2015-12-31"), :year_end)
}

test "reopening a case stops its periods, and closing it again restarts them" {
  reopened = case_with(["closed 2015-03-04", "reopened 2018-01-01"])
  expect start_of(each(Trigger.all), reopened, :not_appealed) == :missing(:closure)

  closed_again = case_with(["closed 2015-03-04", "reopened 2018-01-01", "closed 2019-06-01"])
  expect start_of(:closure, closed_again, :not_appealed) == :known(date("2019-06-01"), :closure)
  expect start_of(:year_end, closed_again, :not_appealed) == :known(date("2019-12-31"), :year_end)
}

test "an appeal's period starts when it finishes, or at the closure if that is later" {
  case = case_with(["closed 2015-03-04"])
  expect start_of(:appeal_end, case, :finished("B", date("2014-01-01")))
    == :known(date("2015-03-04"), :closure)

  end = date(each("2015-03-04", "2017-08-09"))
  expect start_of(:appeal_end, case, :finished("B", end)) == :known(end, :appeal("B"))
  expect start_of(:appeal_end, case, :pending("B")) == :missing(:end_of_appeal("B"))
}

test "reopening a case restarts an appeal's period too" {
  case = case_with(["closed 2015-03-04", "reopened 2018-01-01", "closed 2019-06-01"])
  expect start_of(:appeal_end, case, :finished("B", date("2016-01-01")))
    == :known(date("2019-06-01"), :restart)
}

test "a second closure restarts an appeal's period, even with no reopening recorded" {
  case = case_with(["closed 2015-03-04", "closed 2019-06-01"])
  expect start_of(:appeal_end, case, :finished("B", date("2016-01-01")))
    == :known(date("2019-06-01"), :restart)
}

test "with no appeal, its period waits until the office records that there was none" {
  expect start_of(:appeal_end, case_with(["closed 2015-03-04"]), :not_appealed) == :missing(:appeal)

  case = case_with(["closed 2015-03-04", "no_appeal 2015-04-04"])
  expect start_of(:appeal_end, case, :not_appealed) == :known(date("2015-04-04"), :no_appeal)
  expect start_of(:appeal_end, case, :pending("late")) == :missing(:end_of_appeal("late"))
}

test "a reopened case can be appealed afresh" {
  case = case_with([
    "closed 2015-03-04",
    "no_appeal 2015-04-04",
    "reopened 2016-01-01",
    "closed 2016-02-02",
  ])
  expect start_of(:appeal_end, case, :not_appealed) == :missing(:appeal)
}

test "an appeal's period waits for the new closure, even if its trigger follows the reopening" {
  events = ["closed 2015-03-04", "reopened 2018-01-01", "closed 2019-06-01"]
  restart = Start.known(date("2019-06-01"), :restart)
  expect start_of(:appeal_end, case_with(events), :finished("B", date("2018-06-01"))) == restart
  expect start_of(:appeal_end, case_with(events + ["no_appeal 2018-06-01"]), :not_appealed)
    == restart
}

test "a finding of no appeal on the day of a reopening doesn't count" {
  case = case_with(["reopened 2016-01-01", "no_appeal 2016-01-01", "closed 2016-02-02"])
  expect start_of(:appeal_end, case, :not_appealed) == :missing(:appeal)
}

test "the latest ending wins, and not the longest period" {
  expect disposal_after([term_from("2010-01-01", "10 years"), term_from("2019-01-01", "2 years")])
    == Disposal { action: :destroy, keep_until: date("2021-01-01") }
}

test "a transfer wins over a destruction that ends later" {
  terms = [term_from("2010-01-01", "1 year", :transfer), term_from("2010-01-01", "5 years")]
  expect disposal_after(terms) == Disposal { action: :transfer, keep_until: date("2015-01-01") }
}

test "there is no disposal unless every term has an end" {
  ended = term_from("2010-01-01", "1 year")
  expect disposal_after([]) is none
  expect disposal_after([ended, Term { ..ended, start: :missing(:appeal) }]) is none
  expect disposal_after([ended, term_from("2010-01-01", "9999 years")]) is none
}

test "an appeal's period doesn't start before the case's first closure" with scenarios {
  with_machine(() => {
    write_records(
      schedule: """
        CORR-2,corrections,appeal_end,3 years,destroy
        APP-1,appeals,closure,20 years,destroy
        """,
      cases: List.filled_by(3, n => "C-{301 + n},corrections,A correction\n").join("")
        + "A-401,appeals,An appeal",
      events: """
        C-301,closed,2026-06-01
        C-302,no_appeal,2012-01-10
        C-302,closed,2020-02-29
        C-303,closed,2015-04-01
        A-401,closed,2015-04-01
        """,
      links: "C-301,appealed_in,A-401\nC-303,appealed_in,A-401",
    )
    expect run_command("preview office --on 2027-01-07") == CommandResult {
      stdout: """
        Case   Decision  Keep until  Why
        C-301  keep      2029-06-01  CORR-2: 3 years from 2026-06-01, when it was closed; then destroy
        C-302  destroy   2023-02-28  CORR-2: 3 years from 2020-02-29, when it was closed
        C-303  destroy   2018-04-01  CORR-2: 3 years from 2015-04-01, when appeal A-401 finished
        A-401  keep      2035-04-01  APP-1: 20 years from 2015-04-01, when it was closed; then destroy

        On 2027-01-07: 2 to destroy, 0 to transfer, 2 to keep.

        """,
    }
  })
}
