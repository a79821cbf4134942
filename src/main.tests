// These tests run the real main on a simulated machine, where the date is 2027-03-01.
import server/scenarios { CommandResult, remove_file, run_command, start_command, write_file }
import ./machine {
  add_row, dispose_of, run_every_command, transfer_one, with_example, with_machine, with_office,
  write_records,
}

test "the preview gives each case's decision and date, and says why" with scenarios {
  with_example(() => {
    expect run_command("preview office") == CommandResult {
      stdout: """
        Case   Decision  Keep until  Why
        M-101  keep      -           open case A-402 relies on it
        M-102  keep      2029-12-31  MOVE-1: 5 years from 2024-12-31, the end of the year it was closed; then destroy
        M-103  keep      -           hold H-2 on C-303, which relies on it
        N-201  transfer  2023-11-20  NAME-1: 10 years from 2013-11-20, when it was closed
        C-301  destroy   2025-10-03  CORR-2: 3 years from 2022-10-03, when appeal A-401 finished
        C-302  keep      -           appeal A-402 hasn't finished
        C-303  keep      -           hold H-2
        A-401  keep      2027-10-03  APP-1: 5 years from 2022-10-03, when it was closed; then destroy
        A-402  keep      -           the case is open

        On 2027-03-01: 1 to destroy, 1 to transfer, 7 to keep.

        """,
    }
  })
}

test "the preview can look ahead" with scenarios {
  with_example(() => {
    expect run_command("preview office --on 2030-01-01").stdout
      .ends_with("On 2030-01-01: 3 to destroy, 1 to transfer, 5 to keep.\n")
  })
}

test "today is the date in the office's time zone" with scenarios {
  with_office(() => {
    expect run_command("TZ=HST10 preview office").stdout.contains("On 2027-02-28:")
  })
}

test "the preview names the rule that makes a folder permanent" with scenarios {
  with_office(() => {
    add_row("schedule.csv", "MOVE-2,moves,closure,1 day,transfer")
    expect run_command("preview office").stdout.contains("was closed; MOVE-2 requires transfer\n")
  })
}

test "a mistake or a missing file stops the command" with scenarios {
  with_office(() => {
    command = "{each("preview", "blockers")} office"
    add_row("holds.csv", "H-3,M-1O1,2026-01-01,,Typo")
    expect run_command(command) == CommandResult {
      exit_code: 2,
      stderr: "disposal: holds.csv, line 4: case M-1O1 isn't in cases.csv\n",
    }

    remove_file("office/holds.csv")
    expect run_command(command) == CommandResult {
      exit_code: 2,
      stderr: "disposal: \"office/holds.csv\": no such file or folder\n",
    }
  })
}

test "an unknown case can't be explained" with scenarios {
  with_office(() => {
    expect run_command("explain office M-101 X")
      == CommandResult { exit_code: 2, stderr: "disposal: case X isn't in cases.csv\n" }
  })
}

test "a reader that goes away ends the program with 141" with scenarios {
  with_office(() => {
    process = start_command("preview office")
    process.close_output()
    expect process.wait_for_exit(1m) == 141
  })
}

test "a rule with a mistyped series gets a warning" with scenarios {
  with_machine(() => {
    write_records()
    add_row("schedule.csv", "MOVE-2,move,closure,50 years,transfer")
    expect run_command("preview office --on 2027-01-07") == CommandResult {
      stdout: """
        Case   Decision  Keep until  Why
        M-101  destroy   2020-12-31  MOVE-1: 5 years from 2015-12-31, the end of the year it was closed

        On 2027-01-07: 1 to destroy, 0 to transfer, 0 to keep.

        """,
      stderr: "disposal: warning: rule MOVE-2 applies to no case\n",
    }
  })
}

// Series that a rule might name. Only a case in the register has `names`, and only the second part
// of a cell has `extra`.
table Named  | series: Str    | has_case: Bool {
  common     | "moves"        | true
  registered | "names"        | true
  second     | "extra"        | true
  shorter    | "move"         | false
  longer     | "movess"       | false
  listed     | "names, moves" | false
}

type AddedRules = List<Named> where it.size <= 4

test "each rule that applies to no case gets one warning, and changes nothing else" (
  added: AddedRules,
) with scenarios {
  set_time_limit(120s)
  with_office(() => {
    add_row("cases.csv", "X,moves; extra,")
    expect dispose_of(transfer_one).exit_code == 0
    before = run_every_command("C-301", transfer_one)

    var warnings = ""
    for at, rule in added {
      add_row("schedule.csv", "R-{9 - at},\"{rule.series}\",closure,1 day,destroy")
      if not rule.has_case {
        warnings += "disposal: warning: rule R-{9 - at} applies to no case\n"
      }
    }

    for command, outcome in run_every_command("C-301", transfer_one) {
      stderr = if command is "explain" | "audit" { "" } else { warnings }
      expect outcome == CommandResult { ..before[command], stderr }
    }
  })
}

test "a line break in a file's name doesn't split its message" with scenarios {
  with_office(() => {
    expect run_command("dispose office 'a\nb'").stderr
      == "disposal: \"a\\x0ab\": no such file or folder\n"
    write_file("a\nb", "")
    expect run_command("dispose office 'a\nb'").stderr
      == "disposal: a\\x0ab, line 1: there is no column named case\n"
  })
}
