// Which mistake is reported, when the register and the five files both have one.
import server/scenarios { CommandResult, remove_file, run_command, write_file }
import ./machine {
  add_row, dispose_of, name_entry, old_entries, run_every_command, with_machine, with_office,
  with_removals, write_records, write_register,
}

fn loss_of(entries: Str) -> Text {
  "disposal: register.csv has lost {entries}: restore it, or remove register.count to accept that\n"
}

test "a damaged register is reported, and not the leftover rows that need it" with scenarios {
  with_removals(() => {
    damaged = each(old_entries.replace(",", ";").into_bytes(), concat([old_entries, [0xff]]))
    write_file("office/register.csv", damaged)
    for _, outcome in run_every_command("M-102") {
      expect outcome.exit_code == 2 and outcome.stderr.contains("register.csv")
    }
  })
}

test "a mistake in the five files is reported ahead of one in the register" with scenarios {
  with_office(() => {
    (file, text) =
      each(("register.csv", old_entries[1..]), ("register.count", "1"), ("register.count", "one"))
    (row, complaint) = each(
      ("H-3,M-10,2026-01-01,,", "case M-10 isn't in cases.csv"),
      ("H-3,M-101,2026-02-30,,", "placed: must be a date, such as 2026-01-02"),
    )
    write_file("office/{file}", text)
    add_row("holds.csv", row)
    loss = if text == "1" and complaint.starts_with("case") { loss_of("1 entry") } else { "" }
    refusal = CommandResult {
      exit_code: 2,
      stderr: "disposal: holds.csv, line 4: {complaint}\n{loss}",
    }

    expect run_command("preview office") == refusal and dispose_of("") == refusal
  })
}

test "a case whose entry has been lost is unknown, and the loss is reported too" with scenarios {
  with_removals(() => {
    remove_file("office/register.csv")
    expect run_command("{each("preview", "audit")} office") == CommandResult {
      exit_code: 2,
      stderr: "disposal: events.csv, line 2: case M-101 isn't in cases.csv\n"
        + loss_of("3 entries"),
    }
  })
}

test "no command blames an unknown case without giving the loss that the count shows"
    with scenarios {
  set_time_limit(120s)
  with_removals(() => {
    lines = each(0..=4)
    write_file("office/register.csv", old_entries.lines()[..lines].join("\n"))
    if lines == 0 { remove_file("office/register.csv") }
    count = each(0, 2, 3)
    write_file("office/register.count", "{count}\n")
    if each(false, true) { add_row("holds.csv", "H-2,M-110,2026-04-01,,Inquiry") }

    lost = count - max(lines - 1, 0)
    loss = if lost > 0 { loss_of(lost.with_noun("entry", "entries")) } else { "" }
    for _, outcome in run_every_command("M-102") {
      (first, rest) = outcome.stderr.cut('\n')
      expect (outcome.exit_code == 2) == not first.is_empty()
      expect (if first.ends_with("isn't in cases.csv") { rest else "" } else { outcome.stderr })
        == loss
    }
  })
}

test "an audit names a deleted register as the cause of an unknown case" with scenarios {
  with_machine(() => {
    write_records(events: "M-101,closed,2015-03-04\nN-201,closed,2013-11-20")
    write_file("office/register.count", "1\n")
    write_file("office/folders/M-101/doc.txt", "Decided.\n")
    expect run_command("audit office") == CommandResult {
      exit_code: 2,
      stderr: "disposal: events.csv, line 3: case N-201 isn't in cases.csv\n" + loss_of("1 entry"),
    }
  })
}

test "a blank row in the register is reported, unless a row names a case that it lacks"
    with scenarios {
  with_machine(() => {
    (case, complaint) = each(
      ("M-101", "register.csv, line 3: a row has a different number of cells than the header"),
      ("M-110", "events.csv, line 2: case M-110 isn't in cases.csv"),
    )
    write_records(cases: "M-102,moves,A move", events: "{case},closed,2015-03-04")
    write_file("office/register.csv", old_entries.replace("\n2,", "\n,,\n2,"))
    write_file("office/register.count", "3\n")
    expect run_command("preview office")
      == CommandResult { exit_code: 2, stderr: "disposal: {complaint}\n" }
  })
}

test "only an audit reports a damaged register ahead of a mistake in the five files"
    with scenarios {
  with_machine(() => {
    write_records(links: "M-101,relies_on,M-101")
    write_register(name_entry.replace("1,N-201", "2,N-201"))
    for command, outcome in run_every_command("M-101") {
      complaint = if command == "audit" {
        "register.csv, line 2: expected entry 1"
      } else {
        "links.csv, line 2: case M-101 is linked to itself"
      }

      expect outcome == CommandResult { exit_code: 2, stderr: "disposal: {complaint}\n" }
    }
  })
}
