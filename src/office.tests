import server/scenarios { CommandResult, run_command }
import ./machine {
  add_row, dispose_of, run_every_command, transfer_one, with_machine, with_office, write_records,
}

test "a rule with a mistyped series gets a warning" with scenarios {
  with_machine(() => {
    write_records()
    add_row("schedule.csv", "MOVE-2,move,closure,50 years,transfer")
    expect run_command("preview office --on 2027-01-07") == CommandResult {
      stdout: """
        Case   Decision  Keep until  Why
        M-101  destroy   2020-12-31  MOVE-1: 5 years from 2015-12-31, the end of the year it was closed

        On 2027-01-07: 1 to destroy, 0 to transfer, 0 to keep.

        """,
      stderr: "disposal: warning: rule MOVE-2 applies to no case\n",
    }
  })
}

// Series that a rule might name. Only a case in the register has `names`, and only the second part
// of a cell has `extra`.
table Named  | series: Str    | has_case: Bool {
  common     | "moves"        | true
  registered | "names"        | true
  second     | "extra"        | true
  shorter    | "move"         | false
  longer     | "movess"       | false
  listed     | "names, moves" | false
}

type AddedRules = List<Named> where it.size <= 4

test "each rule that applies to no case gets one warning, and changes nothing else" (
  added: AddedRules,
) with scenarios {
  set_time_limit(120s)
  with_office(() => {
    add_row("cases.csv", "X,moves; extra,")
    expect dispose_of(transfer_one).exit_code == 0
    before = run_every_command("C-301", transfer_one)

    var warnings = ""
    for at, rule in added {
      add_row("schedule.csv", "R-{9 - at},\"{rule.series}\",closure,1 day,destroy")
      if not rule.has_case {
        warnings += "disposal: warning: rule R-{9 - at} applies to no case\n"
      }
    }

    for command, outcome in run_every_command("C-301", transfer_one) {
      stderr = if command is "explain" | "audit" { "" } else { warnings }
      expect outcome == CommandResult { ..before[command], stderr }
    }
  })
}
