// A disposal that meets a failing disk, another run, an edit to the records, a kill or a power cut.
import server/scenarios {
  check_all_or_nothing, check_concurrent, main_host, power_loss, remove_file, run_command,
  write_file,
}
import sim
import ./machine {
  Operation, add_row, destroy_one, dispose_command, dispose_of, dispose_with_pause, each_operation,
  is_gone, places_of, register_text, registered, text_of, transfer_one, with_office, write_sheet,
}

// The example's three due folders. A hold on the `holder` reaches the case through a link.
table Due  | id: Str | sheet_row: Str                     | holder: Str | series: Str {
  moved    | "M-101" | "M-101,destroy,2020-12-31,yes,Ann" | "C-302"     | "moves"
  renamed  | "N-201" | "N-201,transfer,2023-11-20,yes,Bo" | "N-201"     | "names"
  appealed | "C-301" | "C-301,destroy,2025-10-03,yes,Cy"  | "A-401"     | "corrections"
}

test "whatever fails, a batch is registered whole or not at all, and a second run finishes it"
    with scenarios {
  set_time_limit(120s)
  with_office(() => {
    write_sheet("{destroy_one}\n{transfer_one}")
    check_all_or_nothing(dispose_command, reads: ["preview office"])
  })
}

test "whatever fails, no folder is gone without its entry, or ends up with two" with scenarios {
  set_time_limit(120s)
  with_office(() => {
    write_sheet("{destroy_one}\n{transfer_one}")
    simulate(() => {
      for _ in 0..2 { _ = run_command(dispose_command) }
    })

    power_loss()
    for id in ["M-101", "N-201"] {
      if not registered().has(id) { expect places_of(id) is [:folders] | [:staging] }
    }

    expect run_command(dispose_command).exit_code == 0
    expect registered().sorted() == ["M-101", "N-201"]
    expect places_of("M-101").is_empty() and places_of("N-201") == [:transferred]
  })
}

test "two commands at once act as if one ran after the other" with scenarios {
  set_time_limit(120s)
  with_office(() => {
    write_sheet("{destroy_one}\n{transfer_one}")
    write_sheet("C-301,destroy,2025-10-03,yes,Cy\n{destroy_one}", "other.csv")
    check_concurrent(dispose_command, each("dispose office other.csv", "preview office"))
  })
}

test "a hold that arrives while a folder is being staged is seen before it is destroyed"
    with scenarios {
  with_office(() => {
    write_sheet(destroy_one)
    (_, pause) = dispose_with_pause(each_operation(), _ => {
      add_row("holds.csv", "H-3,M-101,2027-03-01,,Lawsuit")
      registered().is_empty()
    })

    if pause == true { expect not places_of("M-101").is_empty() }
  })
}

test "a hold that arrives when one folder of a batch has gone protects the last" with scenarios {
  set_time_limit(120s)
  with_office(() => {
    write_sheet(Due.all.map(due => due.sheet_row).join("\n"))
    (_, pause) = dispose_with_pause(each_operation(), _ => {
      add_row("holds.csv", "H-3,N-201,2027-03-01,,Lawsuit")
      is_gone("C-301") and not is_gone("M-101")
    })

    if pause == true { expect places_of("N-201") == [:staging] }
  })
}

// For each of the office's files, an edit that keeps all three of the due folders.
type LateChange = hold | link | reopening | rule | refiling | open_case | loan

fn keep_all_by(change: LateChange) {
  for due in Due.all {
    match change {
      :hold => add_row("holds.csv", "H-3,{due.holder},2027-03-01,,Lawsuit")
      :link => add_row("links.csv", "C-303,relies_on,{due.id}")
      :reopening => add_row("events.csv", "{due.id},reopened,2027-03-01")
      :open_case => {
        add_row("cases.csv", "for {due.id},moves,")
        add_row("links.csv", "for {due.id},relies_on,{due.id}")
      }
      :loan => {
        add_row("schedule.csv", "R,lenders,closure,99 years,destroy_with_references")
        add_row("cases.csv", "for {due.id},lenders,")
        add_row("events.csv", "for {due.id},closed,2020-01-01")
        add_row("links.csv", "for {due.id},relies_on,{due.id}")
      }
      :rule => add_row("schedule.csv", "R,{due.series},closure,99 years,destroy")
      :refiling => write_file(
        "office/cases.csv",
        text_of("office/cases.csv").replace("{due.id},", "{due.id},unscheduled;"),
      )
    }
  }
}

test "once any record keeps the folders, at most the one in progress goes" with scenarios {
  set_time_limit(120s)
  with_office(() => {
    write_sheet(Due.all.map(due => due.sheet_row).join("\n"))
    change = each(LateChange.all)
    (_, pause) = dispose_with_pause(each_operation(), _ => {
      keep_all_by(change)
      Due.all.count(due => is_gone(due.id))
    })

    if pause is some(gone) { expect Due.all.count(due => is_gone(due.id)) <= gone + 1 }
  })
}

test "a run that a harmless edit stops says so, and the next one finishes it" with scenarios {
  set_time_limit(120s)
  with_office(() => {
    write_sheet("{destroy_one}\n{transfer_one}")
    (first, _) =
      dispose_with_pause(each_operation(), _ => add_row("cases.csv", "M-104,moves,A new case"))

    expect first.exit_code == if is_gone("N-201") { 0 } else { 1 }
    if first.exit_code == 1 {
      expect first.stderr.starts_with("disposal: the records changed")
    }

    expect run_command(dispose_command).exit_code == 0
    expect is_gone("M-101") and is_gone("N-201") and registered() == ["M-101", "N-201"]
  })
}

type Ending = finishes | killed(Operation) | loses_power(Operation)

// What is held, and what is approved, for one run.
data Run { held: Due?, approved: [Bool; 3], ending: Ending }

type History = List<Run> where it.size <= 5

fn run_dispose_until(ending: Ending) {
  :killed(operation) | :loses_power(operation) = ending else {
    _ = run_command(dispose_command)
    return
  }

  (result, pause) = dispose_with_pause(operation, caller => sim.kill(caller))

  if pause is not none { expect result.exit_code == 137 }
  if ending is :loses_power(_) { power_loss() }
}

// This reads the register's text, so that it doesn't rely on the program's own reader.
fn rows_for(id: Str) -> Int { register_text().lines().count(line => line.contains(id)) }

fn expect_rules_through(history: [Run]) {
  holds = text_of("office/holds.csv")
  var ever_approved = Set<Due>(), settled = ""
  for run in history {
    write_file("office/holds.csv", holds)
    if run.held is some(due) { add_row("holds.csv", "H-3,{due.holder},2027-03-01,,Lawsuit") }
    approved = Due.all.filter(due => run.approved[Int(due)])
    ever_approved.extend(approved)
    write_sheet(approved.map(due => due.sheet_row).join("\n"))

    gone_before = Due.all.filter(due => is_gone(due.id))
    run_dispose_until(run.ending)

    expect register_text().starts_with(settled)
    if run.ending is :finishes | :loses_power(_) { settled = register_text() }
    for due in Due.all {
      expect rows_for(due.id) <= Int(ever_approved.has(due))
      if is_gone(due.id) { expect rows_for(due.id) == 1 }
      if run.held == due {
        // It may come back, if a power cut undoes a removal that a killed run never synced.
        if is_gone(due.id) { expect gone_before.has(due) }
      } else if run.ending == :finishes and approved.has(due) {
        expect is_gone(due.id)
      }
    }

    expect places_of("N-201").size == 1
  }

  // With the hold lifted, a run finishes what has an entry and puts back the rest.
  write_file("office/holds.csv", holds)
  write_sheet("")
  expect run_command(dispose_command).exit_code == 0
  expect run_command("audit office").exit_code == 0
  for due in Due.all {
    expect (places_of(due.id) == [:folders]) == (rows_for(due.id) == 0)
  }
}

test "the rules hold through any history of approvals, holds and crashes" (history: History)
    with scenarios {
  set_time_limit(120s)
  with_office(() => expect_rules_through(history))
}

test "a crash at any point of a later batch loses no earlier entry, and then a hold still protects"
    with scenarios {
  set_time_limit(120s)
  with_office(() => {
    operation = each_operation()
    expect_rules_through([
      Run { held: none, approved: [true, false, false], ending: :finishes },
      Run {
        held: none,
        approved: [true; 3],
        ending: each(Ending.killed(operation), :loses_power(operation)),
      },
      Run { held: :appealed, approved: [false; 3], ending: :finishes },
    ])
  })
}

test "a held folder that a power cut brings back is destroyed once the hold is lifted"
    with scenarios {
  set_time_limit(120s)
  with_office(() => {
    operation = each_operation()
    expect_rules_through([
      Run { held: none, approved: [true, false, false], ending: :killed(operation) },
      Run { held: :moved, approved: [false; 3], ending: :loses_power(1) },
    ])
  })
}

test "once a second run has succeeded, a power cut doesn't bring the folder back" with scenarios {
  set_time_limit(120s)
  with_office(() => {
    write_sheet(destroy_one)
    run_dispose_until(:killed(each_operation()))
    expect run_command(dispose_command).exit_code == 0
    power_loss()
    expect places_of("M-101").is_empty()
  })
}

test "after any kill, a power cut undoes nothing once the next run has succeeded" with scenarios {
  set_time_limit(120s)
  with_office(() => {
    write_file("office/staging/X/decision.txt", "to be put back")
    write_sheet(each("", destroy_one, transfer_one))
    run_dispose_until(:killed(each_operation()))
    expect dispose_of("").exit_code == 0

    ids = ["X", "M-101", "N-201"]
    settled = (register_text(), ids.map(places_of))
    power_loss()
    expect (register_text(), ids.map(places_of)) == settled
  })
}

test "nothing is disposed of while the register lacks the entry of a folder that has gone"
    with scenarios {
  set_time_limit(120s)
  with_office(() => {
    _ = dispose_of(destroy_one)
    write_sheet(transfer_one)
    run_dispose_until(:killed(each_operation()))

    // The file is deleted, or replaced by an older copy.
    whole = register_text()
    lines = each(0..=2)
    write_file("office/register.csv", whole.lines()[..lines].join("\n"))
    if lines == 0 { remove_file("office/register.csv") }

    write_sheet(Due.appealed.sheet_row)
    if Due.all.any(due => is_gone(due.id) and rows_for(due.id) == 0) {
      before = (register_text(), Due.all.map(due => places_of(due.id)))
      expect run_command(dispose_command).exit_code == 2
      expect (register_text(), Due.all.map(due => places_of(due.id))) == before
    }

    write_file("office/register.csv", whole)
    expect run_command(dispose_command).exit_code == 0
    expect is_gone("C-301") and run_command("audit office").exit_code == 0
  })
}

test "after any kill, a case is explained as disposed of only if its folder has gone"
    with scenarios {
  set_time_limit(120s)
  with_office(() => {
    write_sheet("{destroy_one}\n{transfer_one}")
    run_dispose_until(:killed(each_operation()))
    for (id, past) in [("M-101", "destroyed"), ("N-201", "transferred")] {
      has_gone =
        is_gone(id) and not main_host().edit_disk(disk => disk.is_folder("office/staging/{id}"))
      expect run_command("explain office {id}").stdout.contains("  {past} on ") == has_gone
    }
  })
}
