import server/scenarios { CommandResult, run_command }
import ./machine { add_row, dispose_command, with_machine, write_office_with_entries }

test "a folder that has an entry isn't blocked, and nor is one that isn't due" with scenarios {
  with_machine(() => {
    write_office_with_entries()
    expect run_command(dispose_command).exit_code == 1
    expect run_command("blockers office --on 2027-01-07") == CommandResult {
      stdout: """
        Case   Folders  Why
        M-109  1        the case is open

        On 2027-01-07: 1 folder blocked.

        """,
    }

    expect run_command("blockers office --on 2020-12-31") == CommandResult {
      stdout: """
        Case  Folders  Why

        On 2020-12-31: 0 folders blocked.

        """,
    }
  })
}

test "a blocker has the reason for which it is itself kept, even if it has an entry"
    with scenarios {
  with_machine(() => {
    write_office_with_entries()
    add_row("events.csv", "N-201,reopened,2026-01-01")
    add_row("schedule.csv", "LATE-1,late,appeal_end,1 day,destroy_with_references")
    add_row("cases.csv", "X,late;typo,")
    add_row("events.csv", "X,closed,2015-03-04")
    add_row("links.csv", "X,relies_on,M-105")
    expect run_command("blockers office") == CommandResult {
      stdout: """
        Case   Folders  Why
        N-201  2        the case is open
        M-109  1        the case is open
        X      1        the schedule has no rule for the series "typo"

        On 2027-03-01: 4 folders blocked.

        """,
    }
  })
}
