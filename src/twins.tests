import server/scenarios { CommandResult, run_command, write_file }
import ./machine {
  name_entry, old_entries, run_every_command, with_machine, write_records, write_register,
}

test "a new case can't have a removed case's id in other capitals" with scenarios {
  with_machine(() => {
    write_records(
      schedule: "MOVE-1,moves,year_end,5 years,destroy\nNAME-1,names,closure,10 years,transfer",
      cases: "N-202,names,A name\nn-201,moves,A move",
      events: "N-201,closed,2013-11-20\nn-201,closed,2010-01-01",
      holds: "H-9,N-201,2026-01-01,,Inquiry",
    )
    write_register(name_entry)
    refusal = CommandResult {
      exit_code: 2,
      stderr: "disposal: cases.csv, line 3: case n-201 differs only in capitals from N-201, which has been removed\n",
    }

    for _, outcome in run_every_command("N-202") { expect outcome == refusal }
  })
}

test "a case that is listed twice is reported ahead of a removed case's twin" with scenarios {
  with_machine(() => {
    write_records(cases: "m-101,moves,A new move\nM-102,moves,A move\nm-102,moves,Another move")
    write_file("office/register.csv", old_entries)
    expect run_command("preview office") == CommandResult {
      exit_code: 2,
      stderr: "disposal: cases.csv, line 4: case m-102 is listed twice\n",
    }
  })
}
