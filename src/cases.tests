import server/scenarios { CommandResult, run_command }
import ./machine { with_machine, write_records }
import ./samples { case_with, date }

test "a case is open until it is closed" {
  expect case_with([]).closure() is none
  expect case_with(["closed 2020-01-31"]).closure() == date("2020-01-31")
}

test "a reopened case is open until it is closed again" {
  expect case_with(["closed 2020-01-31", "reopened 2021-05-01"]).closure() is none
  expect case_with(["closed 2022-02-02", "closed 2020-01-31", "reopened 2021-05-01"]).closure()
    == date("2022-02-02")
}

test "a case that is closed and reopened on one day is open, in either order" {
  expect case_with(["closed 2020-01-31", "reopened 2020-01-31"]).closure() is none
  expect case_with(["reopened 2020-01-31", "closed 2020-01-31"]).closure() is none
}

test "a case's id can't name anything but one folder" {
  expect CaseId.of(each("", ".", "..", ".hidden", "2020/17", "a\\b", "a\nb")) is none
  expect CaseId.of(each("2020-17", "Väestö 7")) is not none
}

test "an empty or placeholder date keeps its case, and the others are decided" with scenarios {
  with_machine(() => {
    write_records(
      schedule: """
        MOVE-1,moves,year_end,5 years,destroy
        CORR-2,corrections,appeal_end,3 years,destroy
        APP-1,appeals,closure,20 years,destroy
        """,
      cases: List.filled_by(6, n => "M-{101 + n},moves,A move\n").join("")
        + "C-301,corrections,A correction\nA-401,appeals,An appeal",
      events: """
        M-101,closed,2015-03-04
        M-102,closed,
        M-103,closed,1900-12-31
        M-104,closed,1901-01-01
        M-105,closed,2015-03-04
        M-105,reopened,0215-03-04
        M-106,closed,
        C-301,closed,2010-05-06
        A-401,closed,1900-01-01
        """,
      links: "C-301,appealed_in,A-401",
      holds: "H-1,M-106,2020-01-01,,Court",
    )
    expect run_command("preview office --on 2027-01-07") == CommandResult {
      stdout: """
        Case   Decision  Keep until  Why
        M-101  destroy   2020-12-31  MOVE-1: 5 years from 2015-12-31, the end of the year it was closed
        M-102  keep      -           an event's date is missing
        M-103  keep      -           an event's date is missing
        M-104  destroy   1906-12-31  MOVE-1: 5 years from 1901-12-31, the end of the year it was closed
        M-105  keep      -           an event's date is missing
        M-106  keep      -           hold H-1
        C-301  keep      -           appeal A-401 hasn't finished
        A-401  keep      -           an event's date is missing

        On 2027-01-07: 2 to destroy, 0 to transfer, 6 to keep.

        """,
    }
  })
}
