// Carries out approved disposals.
//
// Removing a folder and writing its entry can't be one step, so there are three:
// 1. Move each folder to staging/, which can be undone.
// 2. Save the register with the new entries. This is the point of no return.
// 3. Destroy or transfer each folder in staging/ that has an entry.
import time { Date }
import ./approvals { Approval }
import ./cases { CaseId, linked_case }
import ./register { Entry, Register }
import ./review { Review }
import ./schedule { Action }
import ./storage { Area, Storage }
import ./wording

pub data Report { done: List<Text> = [], problems: List<Text> = [] }

pub fn dispose(storage: Storage, approvals: [Approval], today: Date) -> Report {
  review = Review(storage.read_office(), today)
  var register = storage.read_register(), report = Report {}
  storage.make_areas()

  entries_before = register.entries.size
  for approval in approvals { enter(storage, review, approval, edit register, edit report) }
  if register.entries.size > entries_before { storage.save_register(register) }

  finish(storage, today, edit report)
  report
}

// Stages one approved folder and adds its entry, or reports why not.
fn enter(
  storage: Storage,
  review: Review,
  approval: Approval,
  edit register: Register,
  edit report: Report,
) {
  id = approval.case
  if register.entries.get(id) is some(entry) {
    return report.done.push("{id} is already in the register, as entry {entry.number}")
  }

  if not review.is_due(id, approval.disposal) {
    return report.problems.push("{id} was left alone: {wording.why_not_due(review, id)}")
  }

  stage(storage, approval) catch e { return report.problems.push("{id} was left alone: {e}") }

  case = linked_case(review.office.cases, id)
  register.add(Entry {
    number: register.next_number(),
    case: id,
    title: case.title,
    series: case.series.join(";"),
    action: approval.disposal.action,
    keep_until: approval.disposal.keep_until,
    disposed_on: review.today,
    approved_by: approval.by,
    basis: wording.basis(review, case, approval.disposal),
  })
}

data Obstacle { message: Text }

Obstacle is Shown {
  fn text(self) -> Text { @message }
}

// What would stop the last step is looked for now, since an entry can't be taken back.
fn stage(storage: Storage, approval: Approval) {
  id = approval.case
  if not storage.has_folder(:folders, id) {
    fail Obstacle { message: "{Area.folders.path(id)} isn't a directory" }
  }

  if approval.disposal.action == :transfer {
    if storage.look(:transferred, id) is not none {
      fail Obstacle { message: "{Area.transferred.path(id)} already exists" }
    }

    if not storage.are_on_one_disk(:staging, :transferred) {
      fail Obstacle { message: "transferred is on another disk" }
    }
  }

  storage.move(id, :folders, :staging)
}

// Destroys or transfers the staged folders that have entries. It reads everything afresh, so it
// goes by the register that is on disk, and sees a hold that has arrived since they were staged.
fn finish(storage: Storage, today: Date, edit report: Report) {
  staged = storage.list(:staging)
  if staged.is_empty() { return }

  register = storage.read_register()
  review = Review(storage.read_office(), today)
  for id in staged {
    entry = register.entries.get(id) else continue
    unfinished = "{id} has entry {entry.number}, but stays in {Area.staging.path(id)}"
    if not review.is_due(id, entry.disposal()) {
      report.problems.push("{unfinished}: {wording.why_not_due(review, id)}")
      continue
    }

    carry_out(storage, id, entry.action) catch e {
      report.problems.push("{unfinished}: {e}")
      continue
    }

    report.done.push("{id} {entry.action.past}, entry {entry.number}")
  }
}

fn carry_out(storage: Storage, id: CaseId, action: Action) {
  match action {
    :destroy => storage.destroy(id)
    :transfer => storage.move(id, :staging, :transferred)
  }
}
