// Helpers for the tests that run the real main on a simulated machine, where the date is
// 2027-03-01. The office is in the directory "office", and its approvals are in sheet.csv.
import sim
import server/scenarios { CommandResult, read_file, run_command, write_file }
import ./cases { CaseId }
import ./main
import ./register { Register }
import ./storage { Area }

const example: [(Str, [u8])] = embed "../example/"

pub fn with_machine(scene: fn()) { scenarios.run(main.main, autostart: false, () => scene()) }

// Runs a scene with a copy of the example in the directory "office".
pub fn with_example(scene: fn()) {
  with_machine(() => {
    for (name, contents) in example { write_file("office/{name}", contents) }
    scene()
  })
}

// The same, once appeal A-402 has finished, so that M-101 is due.
pub fn with_office(scene: fn()) {
  with_example(() => {
    add_row("events.csv", "A-402,closed,2026-09-01")
    scene()
  })
}

// The rows that approve two of its folders.
pub const destroy_one: Str = "M-101,destroy,2020-12-31,yes,Ann"
pub const transfer_one: Str = "N-201,transfer,2023-11-20,yes,Bo"

pub fn text_of(path: Str) -> Text { read_file(path) else panic("the file exists") }

pub fn add_row(file: Str, row: Str) {
  write_file("office/{file}", "{text_of("office/{file}")}{row}\n")
}

// Deletes each row of the file that begins with these cells.
pub fn delete_rows(file: Str, cells: Str) {
  text = text_of("office/{file}")
  kept = text.lines().filter(line => not "{line},".starts_with("{cells},"))
  write_file("office/{file}", "{kept.join("\n")}\n")
}

// Replaces the rows of all five files. By default the office has just M-101, which is due.
pub fn write_records(
  schedule: Str = "MOVE-1,moves,year_end,5 years,destroy",
  cases: Str = "M-101,moves,A move",
  events: Str = "M-101,closed,2015-03-04",
  links: Str = "",
  holds: Str = "",
) {
  write_file("office/schedule.csv", "rule,series,starts,period,action\n{schedule}\n")
  write_file("office/cases.csv", "case,series,title\n{cases}\n")
  write_file("office/events.csv", "case,event,date\n{events}\n")
  write_file("office/links.csv", "case,link,other\n{links}\n")
  write_file("office/holds.csv", "hold,case,placed,released,reason\n{holds}\n")
}

pub const name_entry: Str = `1,N-201,Change of name,names,transfer,2023-11-20,2024-02-01,Ann Berg,"NAME-1: 10 years from 2013-11-20, when it was closed"`

pub fn write_register(entries: Str) {
  write_file("office/register.csv", "{Register().text}{entries}\n")
  write_file("office/register.count", "{entries.lines().size}\n")
}

pub const old_entries: Str = """
  entry,case,title,series,action,keep_until,disposed_on,approved_by,basis
  1,M-101,Move to Harbour Street,moves,destroy,2020-12-31,2024-02-01,Ann Berg,"MOVE-1: 5 years from 2015-12-31, the end of the year it was closed"
  2,M-105,Move that was refused,moves,destroy,2017-12-31,2024-02-01,Ann Berg,"MOVE-1: 5 years from 2012-12-31, the end of the year it was closed"
  3,M-106,Appeal about a move,moves,destroy,2018-12-31,2024-02-01,Ann Berg,"MOVE-1: 5 years from 2013-12-31, the end of the year it was closed"

  """

// Runs a scene in an office that has removed M-101, M-105 and M-106, and left their other rows.
pub fn with_removals(scene: fn()) {
  with_machine(() => {
    write_records(
      cases: """
        M-102,moves,Move abroad
        M-103,moves,Move of a household
        M-104,moves,Move to Mill Lane
        """,
      events: """
        M-101,closed,2015-03-04
        M-102,closed,2016-06-30
        M-103,closed,2017-09-12
        M-105,closed,2012-05-02
        M-106,closed,2013-01-21
        """,
      links: "M-102,relies_on,M-101\nM-105,appealed_in,M-106\nM-104,relies_on,M-103",
      holds: "H-1,M-101,2019-05-02,2021-08-31,Audit",
    )
    write_file("office/register.csv", old_entries)
    write_file("office/register.count", "3\n")
    for id in ["M-102", "M-103", "M-104"] { write_file("office/folders/{id}/doc.txt", id) }
    scene()
  })
}

// Two cases are in the register: M-101, which an open case relies on, and N-201, which lends.
pub fn write_office_with_entries() {
  write_records(
    schedule: """
      MOVE-1,moves,year_end,5 years,destroy
      NAME-1,names,closure,10 years,transfer_with_references
      """,
    cases: """
      M-109,moves,About M-109
      N-201,names,About N-201
      M-101,moves,About M-101
      M-102,moves,About M-102
      M-103,moves,About M-103
      M-104,moves,About M-104
      M-105,moves,About M-105
      """,
    events: """
      N-201,closed,2013-11-20
      M-101,closed,2015-03-04
      M-102,closed,2015-03-04
      M-103,closed,2015-03-04
      M-104,closed,2015-03-04
      M-105,closed,2015-03-04
      """,
    links: """
      M-109,relies_on,M-101
      M-101,relies_on,M-102
      N-201,relies_on,M-103
      N-201,relies_on,M-104
      """,
  )
  for id in ["M-109", "M-102", "M-103", "M-104", "M-105"] {
    write_file("office/folders/{id}/decision.txt", "Decided.\n")
  }

  write_file(
    "office/register.csv",
    """
      entry,case,title,series,action,keep_until,disposed_on,approved_by,basis
      1,M-101,About M-101,moves,destroy,2020-12-31,2024-03-01,Ann Berg,"MOVE-1: 5 years from 2015-12-31, the end of the year it was closed"
      2,N-201,About N-201,names,transfer,2023-11-20,2024-03-01,Ann Berg,"NAME-1: 10 years from 2013-11-20, when it was closed"

      """,
  )
  write_file(
    "sheet.csv",
    """
      case,title,action,keep_until,why,approved,approved_by
      M-102,About M-102,destroy,2020-12-31,,yes,Ann Berg
      M-103,About M-103,destroy,2020-12-31,,yes,Ann Berg
      M-104,About M-104,transfer,2023-11-20,,yes,Ann Berg
      M-105,About M-105,destroy,2020-12-31,,yes,Ann Berg

      """,
  )
}

pub fn write_sheet(rows: Str, path: Str = "sheet.csv") {
  write_file(path, "case,action,keep_until,approved,approved_by\n{rows}\n")
}

pub const dispose_command: Str = "dispose office sheet.csv"

pub fn dispose_of(rows: Str) -> CommandResult {
  write_sheet(rows)
  run_command(dispose_command)
}

// Returns each command's result by its name. `explain` is given the case, and `dispose` the rows.
pub fn run_every_command(case: Str, rows: Str = "") -> Map<Text, CommandResult> {
  write_sheet(rows)
  commands = [
    "preview office",
    "explain office {case}",
    "blockers office",
    "propose office",
    "audit office",
    copy dispose_command,
  ]
  Map.of(commands, command => (copy command.cut(' ').0, run_command(command)))
}

// More file operations than a run makes, so that some runs finish.
const max_operations = 200

pub type Operation = Int where 1 <= it <= max_operations

pub fn each_operation() -> Operation { Operation(each(1..=max_operations)) }

// Runs `dispose`, and passes its process to `meanwhile` just before one of its file operations.
// Returns both results. The second is none if the run ended before that operation.
pub fn dispose_with_pause<T>(
  operation: Operation,
  meanwhile: concurrent fn(Int) -> T,
) -> (CommandResult, T?) {
  (outcome, pause) =
    sim.pause_at_file_operation(operation, 1m, () => run_command(dispose_command), meanwhile)
  if operation == max_operations { expect pause is none }  // So no operation was left out.
  (outcome, pause)
}

// The areas in which the case's document is.
pub fn places_of(id: Str) -> List<Area> {
  Area.all.filter(area => read_file("office/{area.name}/{id}/decision.txt") is not none)
}

pub fn is_gone(id: Str) -> Bool { places_of(id).all(area => area == :transferred) }

pub fn register_text() -> Text { read_file("office/register.csv") else "" }

pub fn registered() -> List<CaseId> {
  Register.parse(read_file("office/register.csv") else return []).entries.keys()
}
