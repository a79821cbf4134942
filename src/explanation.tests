import server/scenarios { CommandResult, run_command, write_file }
import ./machine { add_row, with_example, with_machine, with_office, write_records }

test "an explanation shows every period, and which is the latest" with scenarios {
  with_example(() => {
    expect run_command("explain office C-301") == CommandResult {
      stdout: """
        C-301  Correction of a birth date
          Decision on 2027-03-01
            destroy: CORR-2: 3 years from 2022-10-03, when appeal A-401 finished
          Events
            2016-02-29 closed
          Appeals
            A-401 finished on 2022-10-03
          Periods
            CORR-1 (destroy): 6 years from 2016-02-29, when it was closed; ends 2022-02-28
            CORR-2 (destroy): 3 years from 2022-10-03, when appeal A-401 finished; ends 2025-10-03, the latest

        """,
    }

    expect run_command("explain office C-302").stdout
      .contains("CORR-2 (destroy): 3 years, not started because appeal A-402 hasn't finished\n")
  })
}

test "an explanation shows which events have no date" with scenarios {
  with_machine(() => {
    write_records(events: "M-101,closed,2015-03-04\nM-101,reopened,\nM-101,no_appeal,1900-01-01")
    expect run_command("explain office M-101") == CommandResult {
      stdout: """
        M-101  A move
          Decision on 2027-03-01
            keep: an event's date is missing
          Events
            reopened: the date is missing
            no_appeal: the date is missing
            2015-03-04 closed
          Periods
            MOVE-1 (destroy): 5 years, not started because the case is open

        """,
    }
  })
}

test "an explanation follows the links from a hold" with scenarios {
  with_office(() => {
    add_row("holds.csv", "H-3,C-302,2026-01-01,2027-06-30,Lawsuit")
    expect run_command("explain office M-101").stdout.ends_with("""
        Hold
          H-3 on C-302, placed 2026-01-01, in force through 2027-06-30: Lawsuit
          C-302 relies on A-402
          A-402 relies on M-101

      """)
  })
}

test "an explanation shows every hold, and not just the nearest" with scenarios {
  with_office(() => {
    add_row("holds.csv", "H-3,M-103,2026-01-01,2027-06-30,Audit")
    expect run_command("explain office M-103").stdout.ends_with("""
        Hold
          H-2 on C-303, placed 2022-11-14: Ombudsman's inquiry
          C-303 relies on M-103
        Hold
          H-3 on M-103, placed 2026-01-01, in force through 2027-06-30: Audit

      """)
  })
}

test "an explanation follows the links from each lender and each open case" with scenarios {
  with_example(() => {
    add_row("schedule.csv", "NAME-2,names,closure,9 years,transfer_with_references")
    add_row("schedule.csv", "NAME-3,names,year_end,1 year,destroy_with_references")
    add_row("links.csv", "N-201,relies_on,C-302")
    expect run_command("explain office M-101") == CommandResult {
      stdout: """
        M-101  Move to Harbour Street
          Decision on 2027-03-01
            keep: open case A-402 relies on it
          Events
            2015-03-04 closed
          Periods
            MOVE-1 (destroy): 5 years from 2015-12-31, the end of the year it was closed; ends 2020-12-31
          Borrowed from N-201
            NAME-2 of N-201 (transfer): 9 years from 2013-11-20, when it was closed; ends 2022-11-20, the latest
            NAME-3 of N-201 (destroy): 1 year from 2013-12-31, the end of the year it was closed; ends 2014-12-31
            N-201 relies on C-302
            C-302 relies on A-402
            A-402 relies on M-101
          Needed by open case A-402
            A-402 relies on M-101

        """,
    }
  })
}

test "a case in the register is explained by its entry, and isn't offered again" with scenarios {
  with_office(() => {
    write_file(
      "office/register.csv",
      "{Register().text}1,N-201,Name,names,transfer,2023-11-20,2024-01-08,Bo,NAME-1\n",
    )
    expect not run_command("{each("preview", "propose")} office").stdout.contains("N-201")
    expect run_command("explain office N-201").stdout == """
      N-201  Change of name and address
        Register entry 1
          transferred on 2024-01-08, approved by Bo
          kept until 2023-11-20 by NAME-1

      """
  })
}

test "a title can't send escape codes to the terminal" with scenarios {
  with_office(() => {
    add_row("cases.csv", "X,moves,a\u{1b}[2Jb")
    expect run_command("explain office X").stdout.starts_with("X  a\u{fffd}[2Jb\n")
  })
}

test "a folder that is kept in every way is explained by them all, and isn't proposed"
    with scenarios {
  with_machine(() => {
    write_records(
      schedule: """
        MOVE-1,moves,year_end,5 years,destroy
        NAME-1,names,closure,10 years,transfer_with_references
        """,
      cases: """
        M-101,moves,A move
        N-201,names,A name
        X-501,misc,An inquiry
        M-102,moves,"Berg, Ann"
        N-202,names,Another name
        M-103,moves,A third move
        """,
      events: """
        M-101,closed,2015-03-04
        M-101,reopened,2014-06-01
        M-101,closed,2012-01-10
        N-201,closed,2013-11-20
        M-102,closed,2015-03-04
        N-202,closed,2013-11-20
        M-103,closed,2015-03-04
        """,
      links: """
        N-201,relies_on,M-101
        X-501,relies_on,N-201
        N-202,relies_on,M-103
        """,
      holds: "H-1,N-201,2022-11-14,2027-06-30,Lawsuit",
    )
    expect run_command("explain office M-101 --on 2027-01-07") == CommandResult {
      stdout: """
        M-101  A move
          Decision on 2027-01-07
            keep: hold H-1 on N-201, which relies on it
          Events
            2012-01-10 closed
            2014-06-01 reopened
            2015-03-04 closed
          Periods
            MOVE-1 (destroy): 5 years from 2015-12-31, the end of the year it was closed; ends 2020-12-31
          Borrowed from N-201
            NAME-1 of N-201 (transfer): 10 years from 2013-11-20, when it was closed; ends 2023-11-20, the latest
            N-201 relies on M-101
          Needed by open case X-501
            X-501 relies on N-201
            N-201 relies on M-101
          Needed by X-501, whose series "misc" has no rule
            X-501 relies on N-201
            N-201 relies on M-101
          Hold
            H-1 on N-201, placed 2022-11-14, in force through 2027-06-30: Lawsuit
            N-201 relies on M-101

        """,
    }

    expect run_command("propose office") == CommandResult {
      stdout: """
        \u{feff}case,title,action,keep_until,why,approved,approved_by
        "M-102","Berg, Ann","destroy","'2020-12-31","MOVE-1: 5 years from 2015-12-31, the end of the year it was closed","",""
        "N-202","Another name","transfer","'2023-11-20","NAME-1: 10 years from 2013-11-20, when it was closed","",""
        "M-103","A third move","transfer","'2023-11-20","NAME-1 of N-202: 10 years from 2013-11-20, when it was closed","",""

        """,
    }
  })
}
