// Cases that have a register entry, and have left cases.csv.
import server/scenarios { CommandResult, read_file, run_command, write_file }
import ./machine {
  add_row, delete_rows, dispose_of, old_entries, run_every_command, text_of, with_machine,
  with_office, with_removals, write_records, write_register,
}
import ./schedule { Action }
import ./storage { Area }

// The case's row in the preview, without the padding.
fn row_of(id: Str) -> Text {
  preview = run_command("preview office").stdout
  row = preview.lines().first_where(line => line.starts_with(id)) else return "none"
  row.words().list()[1..].join(" ")
}

fn expect_usual_tables() {
  expect run_command("preview office --on 2027-01-07") == CommandResult {
    stdout: """
      Case   Decision  Keep until  Why
      M-102  destroy   2021-12-31  MOVE-1: 5 years from 2016-12-31, the end of the year it was closed
      M-103  keep      -           open case M-104 relies on it
      M-104  keep      -           the case is open

      On 2027-01-07: 1 to destroy, 0 to transfer, 2 to keep.

      """,
  }

  expect run_command("blockers office --on 2027-01-07") == CommandResult {
    stdout: """
      Case   Folders  Why
      M-104  1        the case is open

      On 2027-01-07: 1 folder blocked.

      """,
  }
}

test "a removed case is in no table, count, proposal or finding" with scenarios {
  with_removals(() => {
    expect_usual_tables()
    expect run_command("propose office").stdout.lines()[1..].map(line => line.cut(',').0)
      == [`"M-102"`]
    expect run_command("audit office")
      == CommandResult { stdout: "The folders agree with the register, which has 3 entries.\n" }
  })
}

test "a removed case is explained by its entry, under the entry's title" with scenarios {
  with_removals(() => {
    expect run_command("explain office M-101 --on 2027-01-07") == CommandResult {
      stdout: """
        M-101  Move to Harbour Street
          Register entry 1
            destroyed on 2024-02-01, approved by Ann Berg
            kept until 2020-12-31 by MOVE-1: 5 years from 2015-12-31, the end of the year it was closed

        """,
    }
  })
}

test "a disposal carries on past a removed case" with scenarios {
  with_removals(() => {
    expect dispose_of(
      "M-101,destroy,2020-12-31,yes,Ann Berg\nM-102,destroy,2021-12-31,yes,Ann Berg"
    )
      == CommandResult {
        stdout: "M-101 is already in the register, as entry 1\nM-102 destroyed, entry 4\n",
      }

    entries = text_of("office/register.csv")
    expect entries.starts_with("{old_entries}4,M-102,") and entries.lines().size == 5
    expect Area.all.all(area => read_file("office/{area.name}/M-102/doc.txt") is none)
  })
}

table Slip     | file: Str    | row: Str                           | complaint: Str {
  event        | "events.csv" | "M-110,closed,2015-03-04"          | "7: case M-110 isn't in cases.csv"
  link_from    | "links.csv"  | "M-110,relies_on,M-101"            | "5: case M-110 isn't in cases.csv"
  link_to      | "links.csv"  | "M-101,appealed_in,M-110"          | "5: case M-110 isn't in cases.csv"
  hold         | "holds.csv"  | "H-2,M-110,2026-04-01,,Inquiry"    | "3: case M-110 isn't in cases.csv"
  capitals     | "holds.csv"  | "H-2,m-101,2026-04-01,,Inquiry"    | "3: case m-101 isn't in cases.csv"
  event_date   | "events.csv" | "M-101,closed,2021-02-30"          | "7: date: must be a date, such as 2026-01-02"
  self_link    | "links.csv"  | "M-101,relies_on,M-101"            | "5: case M-101 is linked to itself"
  release_date | "holds.csv"  | "H-2,M-101,2019-05-02,2021-02-30," | "3: released: must be a date, such as 2026-01-02"
  backwards    | "holds.csv"  | "H-2,M-101,2019-05-02,2019-05-01," | "3: hold H-2 is released before it was placed"
}

test "an unknown case, or a leftover row that is invalid, stops every command" with scenarios {
  with_removals(() => {
    slip = each(Slip.all)
    add_row(slip.file, slip.row)
    refusal = CommandResult {
      exit_code: 2,
      stderr: "disposal: {slip.file}, line {slip.complaint}\n",
    }

    for _, outcome in run_every_command("M-101") { expect outcome == refusal }
  })
}

test "a removed case's folder stays in staging until its row is put back" with scenarios {
  with_removals(() => {
    write_file("office/staging/M-101/doc.txt", "left by a crash")
    expect dispose_of("") == CommandResult {
      exit_code: 1,
      stderr: "disposal: M-101 has entry 1, but stays in staging/M-101: it isn't in cases.csv\n",
    }

    expect text_of("office/staging/M-101/doc.txt") == "left by a crash"
    expect run_command("audit office").stdout
      == "staging/M-101 is left from an unfinished disposal, so run dispose again\n"
    expect run_command("explain office M-101").stdout
      .ends_with("    unfinished: the folder is still in staging/M-101\n")

    add_row("cases.csv", "M-101,moves,")
    expect dispose_of("") == CommandResult { stdout: "M-101 destroyed, entry 1\n" }
  })
}

test "holds and open cases reach through removed cases, and a hold on one protects" with scenarios {
  with_removals(() => {
    add_row("links.csv", "M-104,relies_on,M-106\nM-105,relies_on,M-102")
    expect row_of("M-102") == "keep - open case M-104 relies on it"

    held = each("M-104", "M-105", "M-106")
    add_row("holds.csv", "H-2,{held},2026-04-01,,Inquiry")
    expect dispose_of("M-102,destroy,2021-12-31,yes,Ann") == CommandResult {
      exit_code: 1,
      stderr: "disposal: M-102 was left alone: it must be kept (hold H-2 on {held}, which relies on it)\n",
    }
  })
}

// Takes N-201 of the example through its transfer, and off the list.
fn remove_name_change() {
  expect dispose_of("N-201,transfer,2023-11-20,yes,Bo").exit_code == 0
  delete_rows("cases.csv", "N-201")
}

const lending_rule: Str = "NAME-2,names,closure,9 years,transfer_with_references"

test "a removed case lends by the series in its entry" with scenarios {
  with_office(() => {
    add_row("schedule.csv", lending_rule)
    add_row("links.csv", "N-201,relies_on,M-101")
    remove_name_change()
    expect row_of("M-101")
      == "transfer 2022-11-20 NAME-2 of N-201: 9 years from 2013-11-20, when it was closed"
  })
}

test "a rule whose cases are all removed gets its warning, unless one lends it" with scenarios {
  with_office(() => {
    add_row("schedule.csv", lending_rule)
    remove_name_change()
    warnings = [1, 2].map(n => "disposal: warning: rule NAME-{n} applies to no case\n")
    expect run_command("preview office").stderr == warnings.join("")
    add_row("links.csv", "N-201,relies_on,M-101")
    expect run_command("preview office").stderr == warnings[0]
  })
}

test "a removed case doesn't become open when its events are deleted" with scenarios {
  with_removals(() => {
    delete_rows("events.csv", "M-101")
    delete_rows("links.csv", "M-102")
    add_row("links.csv", "M-101,relies_on,M-102")
    expect_usual_tables()
  })
}

test "a removed case is open only by an event that its entry doesn't account for" with scenarios {
  with_removals(() => {
    (event, is_open) = each(
      ("reopened,2020-12-30", false),
      ("reopened,2020-12-31", true),
      ("reopened,2026-02-01", true),
      ("reopened,", true),
    )
    if each(false, true) { delete_rows("events.csv", "M-101,closed") }
    add_row("events.csv", "M-101,{event}")
    add_row("links.csv", "M-101,relies_on,M-102")
    expect row_of("M-102")
      .starts_with(if is_open { "keep - open case M-101 relies on it" } else { "destroy" })
    expect not run_command("blockers office").stdout.contains("M-101")
  })
}

test "a borrowed period keeps the folder once the lender's closure is deleted" with scenarios {
  with_office(() => {
    add_row("schedule.csv", lending_rule)
    add_row("links.csv", "N-201,relies_on,M-101")
    remove_name_change()
    delete_rows("events.csv", "N-201")
    expect row_of("M-101") == "keep - NAME-2 of N-201 hasn't started"
    expect run_command("explain office M-101").stdout.ends_with("""
        Borrowed from N-201
          NAME-2 of N-201 (transfer): 9 years, not started because its closure is no longer recorded
          N-201 relies on M-101

      """)
    expect not run_command("blockers office").stdout.contains("N-201")
  })
}

test "a removed appeal sets its case's date, and keeps it once that date is deleted"
    with scenarios {
  with_office(() => {
    write_file(
      "office/schedule.csv",
      text_of("office/schedule.csv").replace("closure,5", "closure,1"),
    )
    expect dispose_of("A-401,destroy,2023-10-03,yes,Ann").exit_code == 0
    delete_rows("cases.csv", "A-401")
    add_row("events.csv", "C-301,no_appeal,2016-04-01")
    expect row_of("C-301")
      == "destroy 2025-10-03 CORR-2: 3 years from 2022-10-03, when appeal A-401 finished"

    delete_rows("events.csv", "A-401")
    expect row_of("C-301") == "keep - the closure of appeal A-401 is no longer recorded"
    account = run_command("explain office C-301").stdout
    expect account.contains("    A-401 has been removed, and its closure is no longer recorded\n")
    expect not account.contains("open")
  })
}

test "a closure that is earlier than its entry's isn't believed" with scenarios {
  with_machine(() => {
    write_records(
      schedule: """
        CORR-2,corrections,appeal_end,3 years,destroy
        APP-1,appeals,closure,1 year,destroy
        APP-2,complaints,year_end,1 year,destroy
        NAME-1,names,closure,1 year,destroy_with_references
        """,
      cases: List.filled_by(6, n => "C-{301 + n},corrections,A correction\n").join("")
        + "A-407,appeals,An appeal\nA-408,complaints,A complaint\nN-201,names,A name",
      events: List.filled_by(6, n => "C-{301 + n},closed,2016-02-29\n").join("") + """
        A-401,closed,2017-01-10
        A-402,closed,2017-01-10
        A-402,closed,2025-06-01
        A-403,closed,2023-12-31
        A-404,closed,2024-01-01
        A-405,closed,2017-01-10
        N-201,closed,2025-06-01
        """,
      links: List.filled_by(6, n => "C-{301 + n},appealed_in,A-{401 + n}\n").join("")
        + "N-201,relies_on,A-405",
    )
    write_register("""
      1,A-401,An appeal,appeals,destroy,2026-06-01,2026-12-01,Ann Berg,"APP-1: 1 year from 2025-06-01, when it was closed"
      2,A-402,An appeal,appeals,destroy,2026-06-01,2026-12-01,Ann Berg,"APP-1: 1 year from 2025-06-01, when it was closed"
      3,A-403,An appeal,complaints,destroy,2025-12-31,2026-12-01,Ann Berg,"APP-2: 1 year from 2024-12-31, the end of the year it was closed"
      4,A-404,An appeal,complaints,destroy,2025-12-31,2026-12-01,Ann Berg,"APP-2: 1 year from 2024-12-31, the end of the year it was closed"
      5,A-405,An appeal,appeals,destroy,2026-06-01,2026-12-01,Ann Berg,"NAME-1 of N-201: 1 year from 2025-06-01, when it was closed"
      6,A-406,An appeal,appeals,destroy,2026-06-01,2026-12-01,Ann Berg,"APP-1: 1 year from 2025-06-01, when it was closed"
      """)
    expect run_command("preview office --on 2027-01-07") == CommandResult {
      stdout: """
        Case   Decision  Keep until  Why
        C-301  keep      -           the closure of appeal A-401 is no longer recorded
        C-302  keep      2028-06-01  CORR-2: 3 years from 2025-06-01, when appeal A-402 finished; then destroy
        C-303  keep      -           the closure of appeal A-403 is no longer recorded
        C-304  destroy   2027-01-01  CORR-2: 3 years from 2024-01-01, when appeal A-404 finished
        C-305  destroy   2026-06-01  NAME-1 of N-201: 1 year from 2025-06-01, when it was closed
        C-306  keep      -           the closure of appeal A-406 is no longer recorded
        A-407  keep      -           the case is open
        A-408  keep      -           the case is open
        N-201  destroy   2026-06-01  NAME-1: 1 year from 2025-06-01, when it was closed

        On 2027-01-07: 3 to destroy, 0 to transfer, 6 to keep.

        """,
    }

    expect run_command("explain office C-301").stdout.ends_with("""
        Appeals
          A-401 has been removed, and its closure is no longer recorded
        Periods
          CORR-2 (destroy): 3 years, not started because the closure of appeal A-401 is no longer recorded

      """)
  })
}

// The entry is one that the program wrote, so this fails if its wording can no longer be read.
test "whatever an appeal's own rule, deleting its last closure makes no folder due" with scenarios {
  set_time_limit(120s)
  with_machine(() => {
    rule = each("APP-1", "Act of 1990", "APP-2 of C-301", "Sec. 5: 1 year; or more")
    (starts, keep_until) =
      each(("closure", "2025-06-02"), ("year_end", "2026-01-01"), ("appeal_end", "2025-06-02"))
    action = each(Action.all).name
    others = "CORR-2,corrections,appeal_end,3 years,destroy\nAPP-2,appeals,closure,0 days,{action}"
    write_records(
      schedule: "{others}\n{rule},appeals,{starts},1 day,destroy",
      cases: "C-301,corrections,\nA-401,appeals,",
      events: """
        C-301,closed,2016-02-29
        A-401,closed,2017-01-10
        A-401,no_appeal,2017-02-10
        A-401,closed,2025-06-01
        """,
      links: "C-301,appealed_in,A-401",
    )
    write_file("office/folders/A-401/doc.txt", "")
    expect dispose_of("A-401,{action},{keep_until},yes,Ann").exit_code == 0
    delete_rows("cases.csv", "A-401")
    expect row_of("C-301").starts_with("keep 2028-06-01 ")

    delete_rows("events.csv", "A-401,closed,2025-06-01")
    expect row_of("C-301") == "keep - the closure of appeal A-401 is no longer recorded"
  })
}
