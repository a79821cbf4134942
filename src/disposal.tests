import server/scenarios {
  CommandResult, main_host, read_file, read_file_bytes, remove_file, run_command, write_file,
}
import ./machine {
  add_row, destroy_one, dispose_command, dispose_of, is_gone, places_of, register_text, registered,
  text_of, transfer_one, with_machine, with_office, write_office_with_entries, write_records,
  write_sheet,
}

// Expects that the sheet's one case is refused for this reason, and that nothing has changed.
fn expect_refusal(id: Str, reason: Str) {
  before = places_of(id)
  expect run_command(dispose_command)
    == CommandResult { exit_code: 1, stderr: "disposal: {id} was left alone: {reason}\n" }
  expect places_of(id) == before and registered().is_empty()
}

test "approved folders are processed and registered, and the others stay" with scenarios {
  with_office(() => {
    expect dispose_of("{destroy_one}\n{transfer_one}\nC-301,destroy,2025-10-03,no,Ann")
      == CommandResult { stdout: "M-101 destroyed, entry 1\nN-201 transferred, entry 2\n" }
    expect places_of("M-101").is_empty()
    expect places_of("N-201") == [:transferred] and places_of("C-301") == [:folders]
    expect text_of("office/register.csv") == """
      \u{feff}entry,case,title,series,action,keep_until,disposed_on,approved_by,basis
      1,M-101,Move to Harbour Street,moves,destroy,2020-12-31,2027-03-01,Ann,"MOVE-1: 5 years from 2015-12-31, the end of the year it was closed"
      "2","N-201","Change of name and address","names;moves","transfer","2023-11-20","2027-03-01","Bo","NAME-1: 10 years from 2013-11-20, when it was closed"

      """
  })
}

test "a second run adds no entry, and spares a folder that has the old one's name" with scenarios {
  with_office(() => {
    _ = dispose_of(destroy_one)
    write_file("office/folders/M-101/decision.txt", "restored")
    expect run_command(dispose_command)
      == CommandResult { stdout: "M-101 is already in the register, as entry 1\n" }
    expect registered() == ["M-101"] and places_of("M-101") == [:folders]
  })
}

test "a hold that arrives after the approval stops it" with scenarios {
  with_office(() => {
    write_sheet(destroy_one)
    add_row("holds.csv", "H-3,C-302,2027-02-28,,Lawsuit")
    expect_refusal("M-101", "it must be kept (hold H-3 on C-302, which relies on it)")
  })
}

test "a hold on a further appeal stops the disposal of the case that was appealed" with scenarios {
  with_office(() => {
    write_sheet("C-301,destroy,2025-10-03,yes,Ann")
    add_row("cases.csv", "A-403,appeals,Further appeal")
    add_row("events.csv", "A-403,closed,2022-10-03")
    add_row("links.csv", "A-401,appealed_in,A-403")
    add_row("holds.csv", "H-3,A-403,2027-02-28,,Lawsuit")
    expect_refusal("C-301", "it must be kept (hold H-3 on A-403, which relies on it)")
  })
}

test "an approval lapses when its case is reopened, even once the case is due again"
    with scenarios {
  with_office(() => {
    write_sheet(destroy_one)
    add_row("events.csv", "M-101,reopened,2016-01-01")
    expect_refusal("M-101", "it must be kept (the case is open)")
    add_row("events.csv", "M-101,closed,2016-02-01")
    expect_refusal(
      "M-101",
      "the approval doesn't match its records, which say destroy after 2021-12-31",
    )
  })
}

test "an approval lapses when its case or its appeal has an event with no date" with scenarios {
  with_office(() => {
    add_row("events.csv", "M-101,no_appeal,\nA-401,reopened,1900-01-01")
    write_sheet(destroy_one)
    expect_refusal("M-101", "it must be kept (an event's date is missing)")
    write_sheet("C-301,destroy,2025-10-03,yes,Ann")
    expect_refusal("C-301", "it must be kept (appeal A-401 hasn't finished)")
  })
}

test "an open case that comes to reach a folder after its approval stops it" with scenarios {
  with_office(() => {
    write_sheet(destroy_one)
    add_row("events.csv", "C-302,reopened,2027-02-28")
    expect_refusal("M-101", "it must be kept (open case C-302 relies on it)")
  })
}

test "an approval lapses when a borrowed period changes its date or its action" with scenarios {
  with_office(() => {
    write_sheet(destroy_one)
    add_row("links.csv", "N-201,relies_on,M-101")
    add_row("schedule.csv", "NAME-2,names,closure,1 year,transfer_with_references")
    mismatch = "the approval doesn't match its records, which say"
    expect_refusal("M-101", "{mismatch} transfer after 2020-12-31")

    write_sheet("M-101,transfer,2020-12-31,yes,Ann")
    add_row("schedule.csv", "NAME-3,names,closure,8 years,destroy_with_references")
    expect_refusal("M-101", "{mismatch} transfer after 2021-11-20")
    add_row("events.csv", "N-201,reopened,2027-02-28")
    expect_refusal("M-101", "it must be kept (NAME-2 of N-201 hasn't started)")
  })
}

test "cases that have been disposed of still lend, and pass on what is needed" with scenarios {
  with_machine(() => {
    write_office_with_entries()
    expect run_command(dispose_command) == CommandResult {
      exit_code: 1,
      stdout: "M-104 transferred, entry 3\nM-105 destroyed, entry 4\n",
      stderr: """
        disposal: M-102 was left alone: it must be kept (open case M-109 relies on it)
        disposal: M-103 was left alone: the approval doesn't match its records, which say transfer after 2023-11-20

        """,
    }

    expect places_of("M-102") == [:folders] and places_of("M-103") == [:folders]
    entry = Register.parse(register_text()).entries["M-104"]
    expect entry.action == :transfer
    expect entry.basis == "NAME-1 of N-201: 10 years from 2013-11-20, when it was closed"
  })
}

test "a sheet can't overrule the schedule" with scenarios {
  with_office(() => {
    write_sheet("N-201,destroy,2023-11-20,yes,Ann")
    expect_refusal(
      "N-201",
      "the approval doesn't match its records, which say transfer after 2023-11-20",
    )
    write_sheet("M-102,destroy,2029-12-31,yes,Ann")
    expect_refusal("M-102", "it must be kept until 2029-12-31")
    write_sheet("X,destroy,2020-12-31,yes,Ann")
    expect_refusal("X", "it isn't in cases.csv")
  })
}

test "a rule isn't passed over because its series has a capital" with scenarios {
  with_office(() => {
    add_row("schedule.csv", "MOVE-2,Moves,closure,100 years,transfer")
    outcome = dispose_of(destroy_one)
    expect places_of("M-101") == [:folders]
    expect outcome == CommandResult {
      exit_code: 2,
      stderr: "disposal: schedule.csv, line 7: series: must be spelled exactly as in rule MOVE-1\n",
    }
  })
}

test "a disposal warns once of a rule that applies to no case" with scenarios {
  with_office(() => {
    add_row("schedule.csv", "MOVE-2,move,closure,100 years,transfer")
    expect dispose_of(destroy_one) == CommandResult {
      stdout: "M-101 destroyed, entry 1\n",
      stderr: "disposal: warning: rule MOVE-2 applies to no case\n",
    }
  })
}

test "a folder that isn't there gets no entry" with scenarios {
  with_office(() => {
    add_row("cases.csv", "X,moves,")
    add_row("events.csv", "X,closed,2015-01-01")
    write_sheet("X,destroy,2020-12-31,yes,Ann")
    expect_refusal("X", "folders/X isn't a directory")
  })
}

test "a transfer never replaces what is already there" with scenarios {
  with_office(() => {
    write_file("office/transferred/N-201/decision.txt", "another")
    write_sheet(transfer_one)
    expect_refusal("N-201", "transferred/N-201 already exists")
  })
}

test "a transfer to another disk is refused before it is registered" with scenarios {
  with_office(() => {
    write_file("office/transferred/.mounted", "")
    main_host().edit_disk(disk => disk.mount("office/transferred"))
    write_sheet(transfer_one)
    expect_refusal("N-201", "transferred is on another disk")
  })
}

test "one refusal doesn't stop the other folders" with scenarios {
  with_office(() => {
    expect dispose_of("M-103,destroy,2017-12-31,yes,Ann\n{destroy_one}").exit_code == 1
    expect registered() == ["M-101"] and places_of("M-103") == [:folders]
  })
}

// Adds a case that is due and has no folder, and returns the row that approves it.
fn add_due_case(id: Str, action: Action) -> Text {
  (series, keep_until) = match action {
    :destroy => ("moves", "2020-12-31")
    :transfer => ("names", "2025-03-04")
  }

  add_row("cases.csv", "{id},{series},")
  add_row("events.csv", "{id},closed,2015-03-04")
  "{id},{action.name},{keep_until},yes,Ann Berg"
}

test "an id that is too long for the disk doesn't stop the other folders" with scenarios {
  with_office(() => {
    id = "L".repeat(300)
    expect dispose_of("{add_due_case(id, :destroy)}\n{destroy_one}") == CommandResult {
      exit_code: 1,
      stdout: "M-101 destroyed, entry 1\n",
      stderr: "disposal: {id} was left alone: folders/{id} isn't a directory\n",
    }
  })
}

test "however long an id is, only its own folder is refused" with scenarios {
  with_office(() => {
    id = each("L", "ä").repeat(each(127, 128, 255, 256, 5000))
    write_sheet("{destroy_one}\n{add_due_case(id, each(Action.all))}\n{transfer_one}")
    fits = id.size <= 255
    if fits { write_file("office/folders/{id}/decision.txt", "") }

    outcome = run_command(dispose_command)
    expect is_gone("M-101") and is_gone("N-201")
    if fits {
      expect outcome.exit_code == 0 and registered() == ["M-101", CaseId(id), "N-201"]
    } else {
      expect outcome.exit_code == 1 and registered() == ["M-101", "N-201"]
      expect outcome.stderr == "disposal: {id} was left alone: folders/{id} isn't a directory\n"
      expect run_command("audit office").stdout
        == "{id} has neither a folder nor a register entry\n"
    }
  })
}

test "a damaged register stops the command, and is left as it is" with scenarios {
  with_office(() => {
    write_file("office/register.csv", "")
    expect dispose_of(destroy_one).exit_code == 2
    expect text_of("office/register.csv") == "" and places_of("M-101") == [:folders]
  })
}

test "a register that can't be read isn't taken for an empty one" with scenarios {
  with_office(() => {
    damaged = concat([Register().text, [0xff]])
    write_file("office/register.csv", damaged)
    expect dispose_of(destroy_one).exit_code == 2
    expect read_file_bytes("office/register.csv") == damaged and places_of("M-101") == [:folders]
  })
}

test "a register that was deleted isn't started again" with scenarios {
  with_office(() => {
    _ = dispose_of(destroy_one)
    write_file("office/staging/M-101/decision.txt", "half destroyed")
    remove_file("office/register.csv")

    expect dispose_of(transfer_one) == CommandResult {
      exit_code: 2,
      stderr: "disposal: register.csv has lost 1 entry: restore it, or remove register.count to accept that\n",
    }

    expect places_of("M-101") == [:staging] and places_of("N-201") == [:folders]
    expect read_file("office/register.csv") is none
  })
}

test "a hold reaches through a case that has been disposed of" with scenarios {
  with_office(() => {
    add_row("links.csv", "M-101,relies_on,N-201")
    _ = dispose_of(destroy_one)
    add_row("holds.csv", "H-3,C-302,2027-03-01,,Lawsuit")
    expect dispose_of(transfer_one).exit_code == 1
    expect registered() == ["M-101"] and places_of("N-201") == [:folders]
  })
}

test "a staged folder with no entry is put back" with scenarios {
  with_office(() => {
    write_file("office/staging/X/decision.txt", "staged")
    expect dispose_of("")
      == CommandResult { stdout: "X put back from staging, since it wasn't registered\n" }
    expect places_of("X") == [:folders] and registered().is_empty()
  })
}

test "a Thumbs.db in both staging and folders doesn't block a disposal" with scenarios {
  with_office(() => {
    write_file("office/folders/Thumbs.db", "a")
    write_file("office/staging/Thumbs.db", "b")
    expect dispose_of(destroy_one) == CommandResult { stdout: "M-101 destroyed, entry 1\n" }
    expect text_of("office/folders/Thumbs.db") == "a" and text_of("office/staging/Thumbs.db") == "b"
  })
}

// What two runs print, and where they leave things.
fn outcome_of_two_runs() -> (List<CommandResult>, List<List<Area>>, Text) {
  runs = List.filled_by(2, _ => run_command(dispose_command))
  (runs, ["M-101", "N-201", "C-301"].map(places_of), register_text())
}

test "a stray file in staging stays there, and changes nothing about a run" with scenarios {
  set_time_limit(120s)
  sheet = each("", "M-103,destroy,2017-12-31,yes,Ann", "{destroy_one}\n{transfer_one}")
  has_leftover = each(false, true)
  strays = ["staging", "folders"][..each(1, 2)].map(area => "office/{area}/desktop.ini")

  var outcomes = List<(List<CommandResult>, List<List<Area>>, Text)>()
  for paths in [strays[..0], strays[..]] {
    with_office(() => {
      write_sheet(sheet)
      if has_leftover {
        write_file("office/staging/x/decision.txt", "to be put back")
      }

      for path in paths { write_file(path, path) }
      outcomes.push(outcome_of_two_runs())
      for path in paths { expect read_file(path) == path }
    })
  }

  expect outcomes[1] == outcomes[0]
}

test "a file in staging isn't stray if cases.csv or the register has its name" with scenarios {
  with_office(() => {
    _ = dispose_of(destroy_one)
    write_records(cases: "X,moves,", events: "")
    for name in ["M-101", "X"] { write_file("office/staging/{name}", "") }
    for name in ["M-101", "X"] {
      expect run_command("audit office").stdout.contains("staging/{name} is left from")
    }

    expect dispose_of("") == CommandResult {
      exit_code: 1,
      stdout: "X put back from staging, since it wasn't registered\n",
      stderr: "disposal: M-101 has entry 1, but stays in staging/M-101: it isn't in cases.csv\n",
    }
  })
}

test "a folder goes back at once if its entry can't be saved" with scenarios {
  with_office(() => {
    write_sheet(destroy_one)
    main_host().edit_disk(disk => disk.max_file_size = 10)
    expect run_command(dispose_command).exit_code == 1
    expect places_of("M-101") == [:folders] and registered().is_empty()
  })
}

test "a hold protects a folder that has its entry but wasn't destroyed yet" with scenarios {
  with_office(() => {
    _ = dispose_of(destroy_one)
    write_file("office/staging/M-101/decision.txt", "left by a crash")
    holds = text_of("office/holds.csv")
    add_row("holds.csv", "H-3,M-101,2027-03-01,,Lawsuit")

    expect dispose_of("") == CommandResult {
      exit_code: 1,
      stderr: "disposal: M-101 has entry 1, but stays in staging/M-101: it must be kept (hold H-3)\n",
    }

    expect places_of("M-101") == [:staging]

    write_file("office/holds.csv", holds)
    expect run_command(dispose_command) == CommandResult { stdout: "M-101 destroyed, entry 1\n" }
    expect places_of("M-101").is_empty() and registered() == ["M-101"]
  })
}

test "a folder that a hold keeps in staging isn't explained as destroyed" with scenarios {
  with_office(() => {
    _ = dispose_of(destroy_one)
    write_file("office/staging/M-101/decision.txt", "left by a crash")
    add_row("holds.csv", "H-3,M-101,2027-03-01,,Lawsuit")
    expect run_command("explain office M-101").stdout == """
      M-101  Move to Harbour Street
        Register entry 1
          to be destroyed, entered on 2027-03-01, approved by Ann
          kept until 2020-12-31 by MOVE-1: 5 years from 2015-12-31, the end of the year it was closed
          unfinished: the folder is still in staging/M-101
        Decision on 2027-03-01
          keep: hold H-3
        Events
          2015-03-04 closed
        Periods
          MOVE-1 (destroy): 5 years from 2015-12-31, the end of the year it was closed; ends 2020-12-31
        Hold
          H-3 on M-101, placed 2027-03-01: Lawsuit

      """
  })
}

test "a cell of several lines passes through the sheet and the register" with scenarios {
  with_machine(() => {
    write_records()
    write_file("office/folders/M-101/decision.txt", "Decided.\n")
    sheet = run_command("propose office").stdout.replace("A move", "A\nmove")
    write_file("sheet.csv", sheet.replace(`"",""`, "yes,\"Ann\nBerg\""))
    expect run_command(dispose_command) == CommandResult { stdout: "M-101 destroyed, entry 1\n" }
    expect register_text().contains("\"Ann\nBerg\"")
  })
}
