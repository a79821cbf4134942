// The command line: its options, its output and its exit codes.
import server/scenarios { CommandResult, remove_file, run_command, start_command, write_file }
import ./machine { add_row, with_example, with_office }

test "the preview gives each case's decision and date, and says why" with scenarios {
  with_example(() => {
    expect run_command("preview office") == CommandResult {
      stdout: """
        Case   Decision  Keep until  Why
        M-101  keep      -           open case A-402 relies on it
        M-102  keep      2029-12-31  MOVE-1: 5 years from 2024-12-31, the end of the year it was closed; then destroy
        M-103  keep      -           hold H-2 on C-303, which relies on it
        N-201  transfer  2023-11-20  NAME-1: 10 years from 2013-11-20, when it was closed
        C-301  destroy   2025-10-03  CORR-2: 3 years from 2022-10-03, when appeal A-401 finished
        C-302  keep      -           appeal A-402 hasn't finished
        C-303  keep      -           hold H-2
        A-401  keep      2027-10-03  APP-1: 5 years from 2022-10-03, when it was closed; then destroy
        A-402  keep      -           the case is open

        On 2027-03-01: 1 to destroy, 1 to transfer, 7 to keep.

        """,
    }
  })
}

test "the preview can look ahead" with scenarios {
  with_example(() => {
    expect run_command("preview office --on 2030-01-01").stdout
      .ends_with("On 2030-01-01: 3 to destroy, 1 to transfer, 5 to keep.\n")
  })
}

test "today is the date in the office's time zone" with scenarios {
  with_office(() => {
    expect run_command("TZ=HST10 preview office").stdout.contains("On 2027-02-28:")
  })
}

test "the preview names the rule that makes a folder permanent" with scenarios {
  with_office(() => {
    add_row("schedule.csv", "MOVE-2,moves,closure,1 day,transfer")
    expect run_command("preview office").stdout.contains("was closed; MOVE-2 requires transfer\n")
  })
}

test "a mistake or a missing file stops the command" with scenarios {
  with_office(() => {
    command = "{each("preview", "blockers")} office"
    add_row("holds.csv", "H-3,M-1O1,2026-01-01,,Typo")
    expect run_command(command) == CommandResult {
      exit_code: 2,
      stderr: "disposal: holds.csv, line 4: case M-1O1 isn't in cases.csv\n",
    }

    remove_file("office/holds.csv")
    expect run_command(command) == CommandResult {
      exit_code: 2,
      stderr: "disposal: \"office/holds.csv\": no such file or folder\n",
    }
  })
}

test "an unknown case can't be explained" with scenarios {
  with_office(() => {
    expect run_command("explain office M-101 X")
      == CommandResult { exit_code: 2, stderr: "disposal: case X isn't in cases.csv\n" }
  })
}

test "a reader that goes away ends the program with 141" with scenarios {
  with_office(() => {
    process = start_command("preview office")
    process.close_output()
    expect process.wait_for_exit(1m) == 141
  })
}

test "a line break in a file's name doesn't split its message" with scenarios {
  with_office(() => {
    expect run_command("dispose office 'a\nb'").stderr
      == "disposal: \"a\\x0ab\": no such file or folder\n"
    write_file("a\nb", "")
    expect run_command("dispose office 'a\nb'").stderr
      == "disposal: a\\x0ab, line 1: there is no column named case\n"
  })
}
