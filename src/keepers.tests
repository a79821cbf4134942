// Cases that keep the folders which they reach, by being open or having a series with no rule.
import server/scenarios { CommandResult, run_command, write_file }
import ./machine { add_row, dispose_of, name_entry, with_machine, write_records, write_register }

test "an open case keeps each due folder that it reaches" with scenarios {
  with_machine(() => {
    write_records(
      schedule: """
        MOVE-1,moves,year_end,5 years,destroy
        APP-1,appeals,closure,5 years,destroy
        """,
      cases: """
        M-109,moves,About M-109
        M-101,moves,About M-101
        M-102,moves,About M-102
        M-103,moves,About M-103
        M-104,moves,About M-104
        M-105,moves,About M-105
        M-106,moves,About M-106
        M-107,moves,About M-107
        M-108,moves,About M-108
        A-401,appeals,About A-401
        M-110,moves,About M-110
        M-111,moves,About M-111
        M-112,moves,About M-112
        """,
      events: """
        M-101,closed,2015-03-04
        M-102,closed,2015-03-04
        M-103,closed,2015-03-04
        M-104,closed,2024-05-17
        M-105,closed,2015-03-04
        M-106,closed,2015-03-04
        M-107,closed,
        M-108,closed,2015-03-04
        M-110,closed,2015-03-04
        M-111,closed,2024-05-17
        M-112,closed,2015-03-04
        """,
      links: """
        M-109,relies_on,M-101
        M-101,relies_on,M-102
        M-102,relies_on,M-101
        M-107,relies_on,M-102
        M-107,relies_on,M-108
        M-109,relies_on,M-104
        M-103,appealed_in,A-401
        M-105,relies_on,M-109
        M-109,relies_on,M-106
        M-111,relies_on,M-112
        M-104,relies_on,M-110
        """,
      holds: "H-1,M-106,2020-01-01,,why",
    )
    expect run_command("preview office --on 2027-01-07") == CommandResult {
      stdout: """
        Case   Decision  Keep until  Why
        M-109  keep      -           the case is open
        M-101  keep      -           open case M-109 relies on it
        M-102  keep      -           open case M-109 relies on it
        M-103  keep      -           open case A-401 relies on it
        M-104  keep      2029-12-31  MOVE-1: 5 years from 2024-12-31, the end of the year it was closed; then destroy
        M-105  destroy   2020-12-31  MOVE-1: 5 years from 2015-12-31, the end of the year it was closed
        M-106  keep      -           hold H-1
        M-107  keep      -           an event's date is missing
        M-108  keep      -           open case M-107 relies on it
        A-401  keep      -           the case is open
        M-110  keep      -           open case M-109 relies on it
        M-111  keep      2029-12-31  MOVE-1: 5 years from 2024-12-31, the end of the year it was closed; then destroy
        M-112  destroy   2020-12-31  MOVE-1: 5 years from 2015-12-31, the end of the year it was closed

        On 2027-01-07: 2 to destroy, 0 to transfer, 11 to keep.

        """,
    }

    expect run_command("blockers office --on 2027-01-07") == CommandResult {
      stdout: """
        Case   Folders  Why
        M-109  3        the case is open
        M-107  3        an event's date is missing
        A-401  1        the case is open

        On 2027-01-07: 5 folders blocked.

        """,
    }
  })
}

// The series `names` has been renamed since N-201 was removed, and N-203 has it mistyped.
fn write_renamed_series() {
  write_records(
    schedule: """
      MOVE-1,moves,year_end,5 years,destroy
      NAME-1,name_changes,closure,10 years,transfer_with_references
      """,
    cases: List.filled_by(8, n => "M-{101 + n},moves,A move\n").join("")
      + "N-202,name_changes,A name\nN-203,moves;Names;misc,A name",
    events: """
      M-101,closed,2015-03-04
      M-102,closed,2015-03-04
      M-103,closed,2015-03-04
      M-104,closed,2015-03-04
      M-106,closed,2015-03-04
      M-107,closed,2015-03-04
      M-105,closed,2024-05-17
      N-201,closed,2013-11-20
      N-202,closed,2013-11-20
      N-203,closed,2013-11-20
      """,
    links: """
      N-201,relies_on,M-101
      N-201,relies_on,M-102
      N-203,relies_on,M-102
      M-102,relies_on,M-103
      N-203,relies_on,M-104
      M-108,relies_on,M-104
      N-203,relies_on,M-105
      M-106,relies_on,N-203
      N-202,relies_on,M-107
      """,
  )
  write_register(name_entry)
}

test "a case whose series has no rule keeps each due folder that it reaches" with scenarios {
  with_machine(() => {
    write_renamed_series()
    expect run_command("preview office --on 2027-01-07") == CommandResult {
      stdout: """
        Case   Decision  Keep until  Why
        M-101  keep      -           the schedule has no rule for the series "names" of N-201
        M-102  keep      -           the schedule has no rule for the series "Names" of N-203
        M-103  keep      -           the schedule has no rule for the series "Names" of N-203
        M-104  keep      -           open case M-108 relies on it
        M-105  keep      2029-12-31  MOVE-1: 5 years from 2024-12-31, the end of the year it was closed; then destroy
        M-106  destroy   2020-12-31  MOVE-1: 5 years from 2015-12-31, the end of the year it was closed
        M-107  transfer  2023-11-20  NAME-1 of N-202: 10 years from 2013-11-20, when it was closed
        M-108  keep      -           the case is open
        N-202  transfer  2023-11-20  NAME-1: 10 years from 2013-11-20, when it was closed
        N-203  keep      -           the schedule has no rule for the series "Names"

        On 2027-01-07: 1 to destroy, 2 to transfer, 7 to keep.

        """,
    }

    expect run_command("blockers office --on 2027-01-07") == CommandResult {
      stdout: """
        Case   Folders  Why
        N-203  3        the schedule has no rule for the series "Names"
        M-108  1        the case is open

        On 2027-01-07: 3 folders blocked.

        """,
    }

    expect run_command("explain office M-103").stdout.ends_with("""
        Needed by N-203, whose series "Names" has no rule
          N-203 relies on M-102
          M-102 relies on M-103
        Needed by N-201, whose series "names" has no rule
          N-201 relies on M-102
          M-102 relies on M-103

      """)
  })
}

test "a renamed series keeps what a removed case lent to, until it has its rule again"
    with scenarios {
  with_machine(() => {
    write_renamed_series()
    write_file("office/folders/M-101/doc.txt", "Decided.\n")
    expect dispose_of("M-101,destroy,2020-12-31,yes,Ann") == CommandResult {
      exit_code: 1,
      stderr: "disposal: M-101 was left alone: it must be kept (the schedule has no rule for the series \"names\" of N-201)\n",
    }

    if each(true, false) {
      add_row("schedule.csv", "NAME-1,names,closure,10 years,transfer_with_references")
    } else {
      add_row("cases.csv", "N-201,name_changes,Change of name")
    }

    expect dispose_of("M-101,transfer,2023-11-20,yes,Ann")
      == CommandResult { stdout: "M-101 transferred, entry 2\n" }
  })
}
