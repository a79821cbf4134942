// Folders that have been dragged into another case's folder.
import file_details
import system
import server/scenarios { CommandResult, main_host, read_file, run_command, write_file }
import ./machine {
  add_row, dispose_of, dispose_with_pause, each_operation, places_of, register_text, registered,
  text_of, with_machine, write_records, write_register, write_sheet,
}
import ./register { Register }
import ./schedule { Action }

test "a folder that contains a missing case's folder is left alone, and the others go"
    with scenarios {
  with_machine(() => {
    moves = List.filled_by(6, n => "M-{101 + n}")
    write_records(
      schedule: "MOVE-1,moves,year_end,5 years,destroy\nNAME-1,names,closure,10 years,transfer",
      cases: moves.map(id => "{id},moves,A move\n").join("") + "N-201,names,A name",
      events: moves.map(id => "{id},closed,2015-03-04\n").join("") + "N-201,closed,2013-11-20",
      holds: "H-1,M-103,2022-11-14,,Inquiry",
    )
    kept = [
      "M-101/doc.txt", "M-101/scans/M-103/doc.txt", "M-105/doc.txt", "N-201/doc.txt",
      "N-201/M-106/doc.txt",
    ]
    gone = ["M-102/doc.txt", "M-102/M-105/copy.txt", "M-104/doc.txt", "M-104/M-103"]
    for path in kept { write_file("office/folders/{path}", "Decided.\n") }
    for path in gone { write_file("office/folders/{path}", "Decided.\n") }

    expect dispose_of("""
      M-101,destroy,2020-12-31,yes,Ann Berg
      M-102,destroy,2020-12-31,yes,Ann Berg
      M-104,destroy,2020-12-31,yes,Ann Berg
      N-201,transfer,2023-11-20,yes,Ann Berg
      """)
      == CommandResult {
        exit_code: 1,
        stdout: "M-102 destroyed, entry 1\nM-104 destroyed, entry 2\n",
        stderr: """
          disposal: M-101 was left alone: it contains the folder of M-103
          disposal: N-201 was left alone: it contains the folder of M-106

          """,
      }

    expect registered() == ["M-102", "M-104"]
    for path in kept { expect text_of("office/folders/{path}") == "Decided.\n" }
    for path in gone { expect read_file("office/folders/{path}") is none }
  })
}

// The other cases, in the order of cases.csv, which isn't the disk's.
type Other = c | a | b

// What the office has of a case, apart from anything in folder F.
type Home = nothing | file | link | folder | staged | entry | removed

type Kind = directory | file | link
type Level = scans | hidden | named_b
type Few<T> = List<T> where it.size <= 3

// Something in folder F that is named for another case.
data Item { below: Few<Level>, case: Other, kind: Kind }

fn Item.path(self, at: Int) -> Text {
  levels = @below.map(level => level.name.replace("hidden", ".old").replace("named_b", "B"))
  "{at}/{levels.map(level => "{level}/").join("")}{@case.name}"
}

// The link leads to a directory that has a folder for every case.
fn place(kind: Kind, path: Str) {
  match kind {
    :directory => write_file("{path}/doc.txt", "Decided.\n")
    :file => write_file(path, "Decided.\n")
    :link => {
      write_file("{path}.txt", "")
      for other in Other.all { write_file("office/copies/{other.name}/doc.txt", "") }
      target = "{"../".repeat(path.count("/") - 1)}copies"
      main_host().run_function(
        () => file_details.make_symlink(system.any_path(target), system.any_path(path))
      )
    }
  }
}

// Writes an office in which F is due, and returns the row that approves it.
fn write_office(homes: [Home; 3], action: Action = :destroy) -> Text {
  write_records(
    schedule: "R,moves,year_end,5 years,{action.name}",
    cases: "F,moves,",
    events: "F,closed,2015-03-04",
  )
  write_file("office/folders/F/doc.txt", "Decided.\n")
  write_file("office/register.csv", Register().text)
  for other in Other.all {
    home = homes[Int(other)]
    if home != :removed { add_row("cases.csv", "{other.name},moves,") }
    match home {
      :nothing => {}
      :file => place(:file, "office/folders/{other.name}")
      :link => place(:link, "office/folders/{other.name}")
      :folder => place(:directory, "office/folders/{other.name}")
      :staged => place(:directory, "office/staging/{other.name}")
      :entry | :removed => add_row(
        "register.csv",
        "{registered().size + 1},{other.name},,moves,destroy,2020-12-31,2024-02-01,Ann,R",
      )
    }
  }

  "F,{action.name},2020-12-31,yes,Ann"
}

test "a folder goes unless it has the only directory of a listed case with no entry" (
  homes: [Home; 3],
  items: Few<Item>,
  action: Action,
) with scenarios {
  set_time_limit(120s)
  with_machine(() => {
    approval = write_office(homes, action)
    for at, item in items { place(item.kind, "office/folders/F/{item.path(at)}") }
    misfiled = Other.all.first_where(other => {
      homes[Int(other)] is :nothing | :file | :link
        and items.any(item => item.case == other and item.kind == :directory)
    })

    outcome = dispose_of(approval)
    expect (outcome.exit_code, outcome.stderr)
      == if misfiled is some(other) {
        (1, "disposal: F was left alone: it contains the folder of {other.name}\n")
      } else {
        (0, "")
      }

    expect registered().has("F") == (misfiled is none)
    expect (read_file("office/folders/F/doc.txt") is none) == (misfiled is none)
  })
}

test "a folder that was misfiled in staging after a crash isn't lost by the next run"
    with scenarios {
  with_machine(() => {
    action = each(Action.all)
    _ = write_office([:nothing; 3], action)
    add_row("register.csv", "1,F,,moves,{action.name},2020-12-31,2027-02-01,Ann,R")
    place(:directory, "office/staging/F/scans/a")
    expect dispose_of("") == CommandResult {
      exit_code: 1,
      stderr: "disposal: F has entry 1, but stays in staging/F: it contains the folder of a\n",
    }

    place(:directory, "office/folders/a")
    expect dispose_of("").exit_code == 0
  })
}

test "whenever in a run a folder is dragged into another, it isn't destroyed" with scenarios {
  set_time_limit(120s)
  with_machine(() => {
    write_sheet(write_office([:nothing; 3]))
    (_, pause) = dispose_with_pause(each_operation(), _ => {
      is_in_place = read_file("office/folders/F/doc.txt") is not none
      if is_in_place { place(:directory, "office/folders/F/a") }
      is_in_place
    })

    if pause == true {
      expect ["folders", "staging"].any(area => read_file("office/{area}/F/a/doc.txt") is not none)
    }
  })
}

test "a folder that can't be searched is left alone, and the others go" with scenarios {
  with_machine(() => {
    approval = write_office([:nothing, :folder, :nothing], each(Action.all))
    add_row("events.csv", "a,closed,2015-03-04")
    place(:directory, "office/folders/F/locked/b")
    main_host().edit_disk(disk => disk.denied = ["office/folders/F/locked"])
    outcome = dispose_of("{approval}\n{approval.replace("F", "a")}")
    expect outcome.exit_code == 1 and registered() == ["a"]
    expect outcome.stderr
      == "disposal: F was left alone: it can't be searched: \"locked\": access is denied\n"
  })
}

test "a misfiled folder in staging doesn't stop the others from going, or going back"
    with scenarios {
  with_machine(() => {
    write_records(
      schedule: """
        MOVE-1,moves,year_end,5 years,destroy
        NAME-1,names,closure,10 years,transfer
        """,
      cases: """
        M-101,moves,A move
        M-102,moves,A move
        M-103,moves,A move
        N-201,names,A name
        """,
      events: """
        M-101,closed,2015-03-04
        M-102,closed,2015-03-04
        N-201,closed,2013-11-20
        """,
    )
    write_register("""
      1,M-101,A move,moves,destroy,2020-12-31,2024-02-01,Ann Berg,"MOVE-1: 5 years from 2015-12-31, the end of the year it was closed"
      2,N-201,A name,names,transfer,2023-11-20,2024-02-01,Ann Berg,"NAME-1: 10 years from 2013-11-20, when it was closed"
      """)
    for folder in [
      "staging/M-101", "staging/M-102", "staging/N-201", "staging/N-201/scans/M-103", "folders/old",
      "transferred/N-209",
    ] {
      write_file("office/{folder}/decision.txt", "Decided.\n")
    }

    expect run_command("audit office") == CommandResult {
      exit_code: 1,
      stdout: """
        M-103 has neither a folder nor a register entry
        folders/old belongs to no case
        staging/M-101 is left from an unfinished disposal, so run dispose again
        staging/M-102 is left from an unfinished disposal, so run dispose again
        staging/N-201 is left from an unfinished disposal, so run dispose again
        transferred/N-209 has no entry for a transfer

        """,
    }

    entries = register_text()
    expect dispose_of("") == CommandResult {
      exit_code: 1,
      stdout: "M-102 put back from staging, since it wasn't registered\nM-101 destroyed, entry 1\n",
      stderr: "disposal: N-201 has entry 2, but stays in staging/N-201: it contains the folder of M-103\n",
    }

    expect register_text() == entries
    expect places_of("M-101").is_empty() and places_of("M-102") == [:folders]
    expect places_of("N-201") == [:staging] and places_of("N-201/scans/M-103") == [:staging]
  })
}

test "a staged folder that can't be searched stays there" with scenarios {
  with_machine(() => {
    _ = write_office([:nothing; 3])
    add_row("register.csv", "1,F,,moves,destroy,2020-12-31,2027-02-01,Ann,R")
    place(:directory, "office/staging/F/locked/b")
    main_host().edit_disk(disk => disk.denied = ["office/staging/F/locked"])
    expect dispose_of("") == CommandResult {
      exit_code: 1,
      stderr: "disposal: F has entry 1, but stays in staging/F: it can't be searched: \"locked\": access is denied\n",
    }
  })
}
