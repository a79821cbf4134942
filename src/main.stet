// The command line. README.md describes the commands and the office's files.
import cli
import io
import printf
import system
import time { Date }
import zone
import ./approvals
import ./audit
import ./blockers
import ./cases { CaseId }
import ./disposal
import ./explanation
import ./preview
import ./records
import ./register { Register }
import ./review { Review }
import ./storage { Storage }
import ./wording

// The claims in disposal.stet cover the only ways to move or destroy a folder, or to write the
// register.
claim never uses files except [
  files.read,
  Storage.open_to_read,
  Storage.open_to_edit,
  Storage.make_areas,
  Storage.sync_areas,
  Storage.move,
  Storage.destroy,
  Storage.save_register,
  Storage.sync_register,
  Storage.save_count,
]

claim never uses Storage.move except [disposal.put_back, disposal.enter_all, disposal.carry_out]
claim never uses Storage.destroy except [disposal.carry_out]
claim never uses disposal.carry_out except [disposal.finish]
claim never uses Storage.save_register except [disposal.enter_all]
claim never uses disposal.put_back except [disposal.dispose]
claim never uses disposal.enter_all except [disposal.dispose]
claim never uses disposal.finish except [disposal.dispose]
claim never uses disposal.dispose except [run]

// A disposal goes by a sheet of approvals and by the clock, and never by a forecast's date.
claim before disposal.dispose(_, approved, day) {
  Storage.open_to_edit returned _
    and last today returned now
    and day == now
    and last approvals.parse returned parsed
    and approved == parsed
}

// Works out which case folders are due for destruction or permanent transfer.
type Command =
  | preview(office: cli.File, Forecast)  // list what to keep, transfer or destroy
  | explain(office: cli.File, cases: CaseIds, Forecast)  // show every date and hold of these cases
  | blockers(office: cli.File, Forecast)  // list the cases that keep other folders waiting
  | propose(office: cli.File)  // print a sheet of the folders that are due, for approval
  | dispose(office: cli.File, sheet: cli.File)  // process and register the approved folders
  | audit(office: cli.File)  // compare the register with the folders

type CaseIds = List<CaseId> where it.size > 0

data Forecast {
  on: Date?,  // decide as on this day, and not today
}

Command is cli.Cli
Forecast is cli.Cli { on as "--on DATE" }

// The date where the office is, since a period ends at its midnight.
fn today() -> Date { zone.local(system.time_zone()).to_local(Clock.now()).date }

// The last part is the cases in staging/, whose disposal is unfinished even if it has an entry.
fn review_office(path: Path, day: Date) -> (Review, Register, Set<CaseId>) {
  storage = Storage.open_to_read(path)
  (office, register) = records.load(storage)
  (Review(office, day), register, Set.of(storage.list(:staging)))
}

fn print_preview(office: Path, day: Date) -> u8 {
  (review, register, _) = review_office(office, day)
  warn(wording.schedule_warnings(review.office))
  print(preview.table_of(review, register))
  0
}

fn print_blockers(office: Path, day: Date) -> u8 {
  (review, register, _) = review_office(office, day)
  warn(wording.schedule_warnings(review.office))
  print(blockers.table_of(review, register))
  0
}

fn explain(office: Path, ids: [CaseId], day: Date) -> u8 {
  (review, register, staged) = review_office(office, day)
  var accounts = List<Text>()
  for id in ids {
    case = review.office.cases.get(id) else return complain(2, "case {id} isn't in cases.csv")
    accounts.push(explanation.of_case(review, register, staged, case))
  }

  print(accounts.join("\n"))
  0
}

fn propose(office: Path) -> u8 {
  (review, register, _) = review_office(office, today())
  warn(wording.schedule_warnings(review.office))
  print(approvals.blank_sheet(review, register))
  0
}

fn dispose(office: Path, approved: [approvals.Approval]) -> u8 {
  report = disposal.dispose(Storage.open_to_edit(office), approved, today())
  warn(report.warnings)
  for problem in report.problems { _ = complain(1, problem) }
  print_lines(report.done) catch e {
    return complain(1, "the report was lost, so see {register.file_name}: {e}")
  }

  if report.problems.is_empty() { 0 } else { 1 }
}

fn run_audit(path: Path) -> u8 {
  storage = Storage.open_to_read(path)
  (office, register) = records.load_for_audit(storage)
  findings = audit.findings(storage, office.cases, register)
  if not findings.is_empty() {
    print_lines(findings)
    return 1
  }

  entries = register.entries.size.with_noun("entry", "entries")
  print_lines(["The folders agree with the register, which has {entries}."])
  0
}

// A reader that stops early, as `head` does, ends the program without a message.
fn print(text: Str) { io.with_stdout(add => add(text)) }

fn print_lines(lines: [Text]) {
  print(lines.map(line => "{printf.replace_control_chars(line)}\n").join(""))
}

fn run(command: Command) -> u8 {
  // No other command starts a disposal.
  claim before disposal.dispose { command is :dispose(_, _) }
  claim before approvals.parse(_, text) { last io.read_text returned sheet and text == sheet }
  claim before io.read_text(path, _) {
    command is :dispose(_, sheet) and identical(path, sheet.path())
  }

  claim before Storage.open_to_edit(path) {
    command is :dispose(office, _) and identical(path, office.path())
  }

  match command {
    :preview(office, forecast) => print_preview(office.path(), forecast.on else today())
    :explain(office, ids, forecast) => explain(office.path(), ids, forecast.on else today())
    :blockers(office, forecast) => print_blockers(office.path(), forecast.on else today())
    :propose(office) => propose(office.path())
    :dispose(office, sheet) =>
      dispose(office.path(), approvals.parse(sheet.text(), io.read_text(sheet.path())))
    :audit(office) => run_audit(office.path())
  }
}

fn warn(warnings: [Text]) {
  for warning in warnings {
    Log.line("disposal: warning: {system.unquoted_line(warning)}")
  }
}

fn complain(exit_code: u8, message: Str) -> u8 {
  io.report(exit_code, "disposal: {system.unquoted_line(message)}")
}

fn main() -> u8 {
  // Exit code 2 means that no folder was touched, and nor was the register.
  claim if result == 2 { disposal.has_changed_nothing() }

  command = cli.read<Command>("disposal") catch e { return cli.report(e) }
  run(command) catch e {
    // Each line of a failure is a message of its own.
    for message in "{e}".lines() { _ = complain(2, message) }
    2
  }
}
