// These tests run the real main on a simulated machine, where the date is 2027-03-01.
import server/scenarios { CommandResult, remove_file, run_command, start_command, write_file }
import ./machine {
  add_row, dispose_of, run_every_command, transfer_one, with_example, with_machine, with_office,
  write_records,
}

test "the preview gives each case's decision and date, and says why" with scenarios {
  with_example(() => {
    expect run_command("preview office") == CommandResult {
      stdout: """
        Case   Decision  Keep until  Why
        M-101  keep      -           open case A-402 relies on it
        M-102  keep      2029-12-31  MOVE-1: 5 years from 2024-12-31, the end of the year it was closed; then destroy
        M-103  keep      -           hold H-2 on C-303, which relies on it
        N-201  transfer  2023-11-20  NAME-1: 10 years from 2013-11-20, when it was closed
        C-301  destroy   2025-10-03  CORR-2: 3 years from 2022-10-03, when appeal A-401 finished
        C-302  keep      -           appeal A-402 hasn't finished
        C-303  keep      -           hold H-2
        A-401  keep      2027-10-03  APP-1: 5 years from 2022-10-03, when it was closed; then destroy
        A-402  keep      -           the case is open

        On 2027-03-01: 1 to destroy, 1 to transfer, 7 to keep.

        """,
    }
  })
}

test "the preview can look ahead" with scenarios {
  with_example(() => {
    expect run_command("preview office --on 2030-01-01").stdout
      .ends_with("On 2030-01-01: 3 to destroy, 1 to transfer, 5 to keep.\n")
  })
}

test "today is the date in the office's time zone" with scenarios {
  with_office(() => {
    expect run_command("TZ=HST10 preview office").stdout.contains("On 2027-02-28:")
  })
}

test "the preview names the rule that makes a folder permanent" with scenarios {
  with_office(() => {
    add_row("schedule.csv", "MOVE-2,moves,closure,1 day,transfer")
    expect run_command("preview office").stdout.contains("was closed; MOVE-2 requires transfer\n")
  })
}

test "a mistake or a missing file stops the command" with scenarios {
  with_office(() => {
    command = "{each("preview", "blockers")} office"
    add_row("holds.csv", "H-3,M-1O1,2026-01-01,,Typo")
    expect run_command(command) == CommandResult {
      exit_code: 2,
      stderr: "disposal: holds.csv, line 4: case M-1O1 isn't in cases.csv\n",
    }

    remove_file("office/holds.csv")
    expect run_command(command) == CommandResult {
      exit_code: 2,
      stderr: "disposal: \"office/holds.csv\": no such file or folder\n",
    }
  })
}

test "an unknown case can't be explained" with scenarios {
  with_office(() => {
    expect run_command("explain office M-101 X")
      == CommandResult { exit_code: 2, stderr: "disposal: case X isn't in cases.csv\n" }
  })
}

test "a reader that goes away ends the program with 141" with scenarios {
  with_office(() => {
    process = start_command("preview office")
    process.close_output()
    expect process.wait_for_exit(1m) == 141
  })
}

test "two ditto marks don't swallow the hold between them" with scenarios {
  with_machine(() => {
    write_records(cases: "M-101,moves,A move\nM-102,moves,Another move", holds: """
      H-1,M-102,2019-05-02,2021-08-31,"
      H-2,M-101,2020-01-01,,Court
      H-3,M-102,2022-11-14,,"
      """)
    expect run_command("preview office --on 2027-01-07") == CommandResult {
      exit_code: 2,
      stderr: "disposal: holds.csv, line 2: a cell has a line break, perhaps from a stray quote\n",
    }
  })
}

test "two ditto marks don't give a case the next one's series" with scenarios {
  with_machine(() => {
    write_records(
      schedule: "MOVE-1,moves,year_end,5 years,destroy\nNAME-1,names,closure,10 years,transfer",
      events: "N-202,closed,2020-01-10",
    )
    write_file(
      "office/cases.csv",
      """
        case,title,series
        N-201,A name,names
        N-202,",names
        M-104,",moves

        """,
    )
    expect run_command("preview office --on 2027-01-07") == CommandResult {
      exit_code: 2,
      stderr: "disposal: cases.csv, line 3: a cell has a line break, perhaps from a stray quote\n",
    }
  })
}

test "a blank row of any width doesn't stop the command" with scenarios {
  with_machine(() => {
    write_records(
      schedule: "MOVE-1,moves,year_end,5 years,destroy\n ",
      cases: "M-101,moves,A move\n,,,,,\nM-102,moves,A move",
      events: "M-101,closed,2015-03-04\n,\n;;\nM-102,closed,2015-03-04",
      links: " ",
      holds: ",,\nH-1,M-102,2020-01-01,,Court",
    )
    expect run_command("preview office --on 2027-01-07") == CommandResult {
      stdout: """
        Case   Decision  Keep until  Why
        M-101  destroy   2020-12-31  MOVE-1: 5 years from 2015-12-31, the end of the year it was closed
        M-102  keep      -           hold H-1

        On 2027-01-07: 1 to destroy, 0 to transfer, 1 to keep.

        """,
    }
  })
}

test "a note in an extra column doesn't swallow a reopening" with scenarios {
  with_machine(() => {
    write_records()
    write_file(
      "office/events.csv",
      """
        case,event,date,note
        M-101,closed,2015-03-04,"see file
        M-101,reopened,2026-02-01,new facts"

        """,
    )
    expect run_command("preview office --on 2027-01-07") == CommandResult {
      exit_code: 2,
      stderr: "disposal: events.csv, line 2: a cell has a line break, perhaps from a stray quote\n",
    }
  })
}

test "an empty or placeholder date keeps its case, and the others are decided" with scenarios {
  with_machine(() => {
    write_records(
      schedule: """
        MOVE-1,moves,year_end,5 years,destroy
        CORR-2,corrections,appeal_end,3 years,destroy
        APP-1,appeals,closure,20 years,destroy
        """,
      cases: List.filled_by(6, n => "M-{101 + n},moves,A move\n").join("")
        + "C-301,corrections,A correction\nA-401,appeals,An appeal",
      events: """
        M-101,closed,2015-03-04
        M-102,closed,
        M-103,closed,1900-12-31
        M-104,closed,1901-01-01
        M-105,closed,2015-03-04
        M-105,reopened,0215-03-04
        M-106,closed,
        C-301,closed,2010-05-06
        A-401,closed,1900-01-01
        """,
      links: "C-301,appealed_in,A-401",
      holds: "H-1,M-106,2020-01-01,,Court",
    )
    expect run_command("preview office --on 2027-01-07") == CommandResult {
      stdout: """
        Case   Decision  Keep until  Why
        M-101  destroy   2020-12-31  MOVE-1: 5 years from 2015-12-31, the end of the year it was closed
        M-102  keep      -           an event's date is missing
        M-103  keep      -           an event's date is missing
        M-104  destroy   1906-12-31  MOVE-1: 5 years from 1901-12-31, the end of the year it was closed
        M-105  keep      -           an event's date is missing
        M-106  keep      -           hold H-1
        C-301  keep      -           appeal A-401 hasn't finished
        A-401  keep      -           an event's date is missing

        On 2027-01-07: 2 to destroy, 0 to transfer, 6 to keep.

        """,
    }
  })
}

test "an appeal's period doesn't start before the case's first closure" with scenarios {
  with_machine(() => {
    write_records(
      schedule: """
        CORR-2,corrections,appeal_end,3 years,destroy
        APP-1,appeals,closure,20 years,destroy
        """,
      cases: List.filled_by(3, n => "C-{301 + n},corrections,A correction\n").join("")
        + "A-401,appeals,An appeal",
      events: """
        C-301,closed,2026-06-01
        C-302,no_appeal,2012-01-10
        C-302,closed,2020-02-29
        C-303,closed,2015-04-01
        A-401,closed,2015-04-01
        """,
      links: "C-301,appealed_in,A-401\nC-303,appealed_in,A-401",
    )
    expect run_command("preview office --on 2027-01-07") == CommandResult {
      stdout: """
        Case   Decision  Keep until  Why
        C-301  keep      2029-06-01  CORR-2: 3 years from 2026-06-01, when it was closed; then destroy
        C-302  destroy   2023-02-28  CORR-2: 3 years from 2020-02-29, when it was closed
        C-303  destroy   2018-04-01  CORR-2: 3 years from 2015-04-01, when appeal A-401 finished
        A-401  keep      2035-04-01  APP-1: 20 years from 2015-04-01, when it was closed; then destroy

        On 2027-01-07: 2 to destroy, 0 to transfer, 2 to keep.

        """,
    }
  })
}

test "a rule with a mistyped series gets a warning" with scenarios {
  with_machine(() => {
    write_records()
    add_row("schedule.csv", "MOVE-2,move,closure,50 years,transfer")
    expect run_command("preview office --on 2027-01-07") == CommandResult {
      stdout: """
        Case   Decision  Keep until  Why
        M-101  destroy   2020-12-31  MOVE-1: 5 years from 2015-12-31, the end of the year it was closed

        On 2027-01-07: 1 to destroy, 0 to transfer, 0 to keep.

        """,
      stderr: "disposal: warning: rule MOVE-2 applies to no case\n",
    }
  })
}

// Series that a rule might name. Only a case in the register has `names`, and only the second part
// of a cell has `extra`.
table Named  | series: Str    | has_case: Bool {
  common     | "moves"        | true
  registered | "names"        | true
  second     | "extra"        | true
  shorter    | "move"         | false
  longer     | "movess"       | false
  listed     | "names, moves" | false
}

type AddedRules = List<Named> where it.size <= 4

test "each rule that applies to no case gets one warning, and changes nothing else" (
  added: AddedRules,
) with scenarios {
  set_time_limit(120s)
  with_office(() => {
    add_row("cases.csv", "X,moves; extra,")
    expect dispose_of(transfer_one).exit_code == 0
    before = run_every_command("C-301", transfer_one)

    var warnings = ""
    for at, rule in added {
      add_row("schedule.csv", "R-{9 - at},\"{rule.series}\",closure,1 day,destroy")
      if not rule.has_case {
        warnings += "disposal: warning: rule R-{9 - at} applies to no case\n"
      }
    }

    for command, outcome in run_every_command("C-301", transfer_one) {
      stderr = if command is "explain" | "audit" { "" } else { warnings }
      expect outcome == CommandResult { ..before[command], stderr }
    }
  })
}

test "an open case keeps each due folder that it reaches" with scenarios {
  with_machine(() => {
    write_records(
      schedule: """
        MOVE-1,moves,year_end,5 years,destroy
        APP-1,appeals,closure,5 years,destroy
        """,
      cases: """
        M-109,moves,About M-109
        M-101,moves,About M-101
        M-102,moves,About M-102
        M-103,moves,About M-103
        M-104,moves,About M-104
        M-105,moves,About M-105
        M-106,moves,About M-106
        M-107,moves,About M-107
        M-108,moves,About M-108
        A-401,appeals,About A-401
        M-110,moves,About M-110
        M-111,moves,About M-111
        M-112,moves,About M-112
        """,
      events: """
        M-101,closed,2015-03-04
        M-102,closed,2015-03-04
        M-103,closed,2015-03-04
        M-104,closed,2024-05-17
        M-105,closed,2015-03-04
        M-106,closed,2015-03-04
        M-107,closed,
        M-108,closed,2015-03-04
        M-110,closed,2015-03-04
        M-111,closed,2024-05-17
        M-112,closed,2015-03-04
        """,
      links: """
        M-109,relies_on,M-101
        M-101,relies_on,M-102
        M-102,relies_on,M-101
        M-107,relies_on,M-102
        M-107,relies_on,M-108
        M-109,relies_on,M-104
        M-103,appealed_in,A-401
        M-105,relies_on,M-109
        M-109,relies_on,M-106
        M-111,relies_on,M-112
        M-104,relies_on,M-110
        """,
      holds: "H-1,M-106,2020-01-01,,why",
    )
    expect run_command("preview office --on 2027-01-07") == CommandResult {
      stdout: """
        Case   Decision  Keep until  Why
        M-109  keep      -           the case is open
        M-101  keep      -           open case M-109 relies on it
        M-102  keep      -           open case M-109 relies on it
        M-103  keep      -           open case A-401 relies on it
        M-104  keep      2029-12-31  MOVE-1: 5 years from 2024-12-31, the end of the year it was closed; then destroy
        M-105  destroy   2020-12-31  MOVE-1: 5 years from 2015-12-31, the end of the year it was closed
        M-106  keep      -           hold H-1
        M-107  keep      -           an event's date is missing
        M-108  keep      -           open case M-107 relies on it
        A-401  keep      -           the case is open
        M-110  keep      -           open case M-109 relies on it
        M-111  keep      2029-12-31  MOVE-1: 5 years from 2024-12-31, the end of the year it was closed; then destroy
        M-112  destroy   2020-12-31  MOVE-1: 5 years from 2015-12-31, the end of the year it was closed

        On 2027-01-07: 2 to destroy, 0 to transfer, 11 to keep.

        """,
    }

    expect run_command("blockers office --on 2027-01-07") == CommandResult {
      stdout: """
        Case   Folders  Why
        M-109  3        the case is open
        M-107  3        an event's date is missing
        A-401  1        the case is open

        On 2027-01-07: 5 folders blocked.

        """,
    }
  })
}

test "a borrowed period counts like the folder's own, and is named with its case" with scenarios {
  with_machine(() => {
    write_records(
      schedule: """
        MOVE-1,moves,year_end,5 years,destroy
        NAME-1,names,closure,10 years,transfer_with_references
        CORR-2,corrections,appeal_end,3 years,destroy_with_references
        """,
      cases: """
        N-202,names,About N-202
        N-201,names,About N-201
        C-301,corrections,About C-301
        M-101,moves,About M-101
        M-102,moves,About M-102
        M-103,moves,About M-103
        M-104,moves,About M-104
        M-105,moves,About M-105
        M-106,moves,About M-106
        X-501,misc,About X-501
        """,
      events: """
        N-202,closed,2013-11-20
        N-201,closed,2013-11-20
        C-301,closed,2020-01-10
        M-101,closed,2015-03-04
        M-102,closed,2015-03-04
        M-103,closed,2019-06-01
        M-104,closed,2015-03-04
        M-105,closed,2021-02-02
        M-106,closed,2015-03-04
        X-501,closed,2015-03-04
        C-301,no_appeal,2024-01-07
        """,
      links: """
        N-201,relies_on,M-101
        N-201,relies_on,N-202
        N-202,relies_on,M-101
        M-101,relies_on,M-102
        N-201,relies_on,M-103
        C-301,relies_on,M-104
        N-201,relies_on,M-104
        N-202,relies_on,N-201
        M-105,relies_on,M-106
        N-201,relies_on,X-501
        """,
    )
    expect run_command("preview office --on 2027-01-07") == CommandResult {
      stdout: """
        Case   Decision  Keep until  Why
        N-202  transfer  2023-11-20  NAME-1: 10 years from 2013-11-20, when it was closed
        N-201  transfer  2023-11-20  NAME-1: 10 years from 2013-11-20, when it was closed
        C-301  keep      2027-01-07  CORR-2: 3 years from 2024-01-07, when it was found to have no appeal; then destroy
        M-101  transfer  2023-11-20  NAME-1 of N-202: 10 years from 2013-11-20, when it was closed
        M-102  transfer  2023-11-20  NAME-1 of N-202: 10 years from 2013-11-20, when it was closed
        M-103  transfer  2024-12-31  MOVE-1: 5 years from 2019-12-31, the end of the year it was closed; NAME-1 of N-202 requires transfer
        M-104  keep      2027-01-07  CORR-2 of C-301: 3 years from 2024-01-07, when it was found to have no appeal; NAME-1 of N-202 requires transfer; then transfer
        M-105  destroy   2026-12-31  MOVE-1: 5 years from 2021-12-31, the end of the year it was closed
        M-106  destroy   2020-12-31  MOVE-1: 5 years from 2015-12-31, the end of the year it was closed
        X-501  keep      -           the schedule has no rule for the series "misc"

        On 2027-01-07: 2 to destroy, 5 to transfer, 3 to keep.

        """,
    }
  })
}

test "a borrowed period that hasn't started keeps the folder" with scenarios {
  with_machine(() => {
    write_records(
      schedule: """
        MOVE-1,moves,year_end,5 years,destroy
        NAME-1,names,closure,10 years,transfer_with_references
        CORR-2,corrections,appeal_end,3 years,destroy_with_references
        """,
      cases: """
        M-109,moves,About M-109
        C-301,corrections,About C-301
        C-302,corrections,About C-302
        N-201,names,About N-201
        M-101,moves,About M-101
        M-102,moves,About M-102
        M-103,moves,About M-103
        M-104,moves,About M-104
        """,
      events: """
        C-301,closed,2010-05-06
        C-302,closed,2010-05-06
        N-201,closed,2013-11-20
        M-101,closed,2015-03-04
        M-102,closed,2024-05-17
        M-103,closed,2015-03-04
        M-104,closed,2015-03-04
        N-201,reopened,2026-02-01
        """,
      links: """
        M-109,relies_on,M-101
        C-301,relies_on,M-101
        C-301,relies_on,M-102
        C-301,relies_on,C-302
        N-201,relies_on,M-103
        M-103,relies_on,M-104
        """,
    )
    expect run_command("preview office --on 2027-01-07") == CommandResult {
      stdout: """
        Case   Decision  Keep until  Why
        M-109  keep      -           the case is open
        C-301  keep      -           neither an appeal nor no_appeal is recorded
        C-302  keep      -           neither an appeal nor no_appeal is recorded
        N-201  keep      -           the case is open
        M-101  keep      -           CORR-2 of C-301 hasn't started
        M-102  keep      -           CORR-2 of C-301 hasn't started
        M-103  keep      -           NAME-1 of N-201 hasn't started
        M-104  keep      -           NAME-1 of N-201 hasn't started

        On 2027-01-07: 0 to destroy, 0 to transfer, 8 to keep.

        """,
    }

    expect run_command("blockers office --on 2027-01-07") == CommandResult {
      stdout: """
        Case   Folders  Why
        N-201  2        the case is open
        M-109  1        the case is open
        C-301  1        neither an appeal nor no_appeal is recorded

        On 2027-01-07: 3 folders blocked.

        """,
    }
  })
}
