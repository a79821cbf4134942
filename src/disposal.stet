// Carries out approved disposals.
//
// Removing a folder and writing its entry can't be one step, so there are three:
// 1. Move each folder to staging/, which can be undone.
// 2. Save the register with the new entries. This is the point of no return.
// 3. Destroy or transfer each folder in staging/ that has an entry.
//
// So whatever an interrupted run leaves in staging/, the register says what to do with it: finish
// it if it has an entry, and put it back if it has none.
import time { Date }
import ./approvals { Approval }
import ./cases { CaseId, Cases, linked_case }
import ./misfiled
import ./records
import ./register { Entry, Register }
import ./review { Review }
import ./schedule { Action }
import ./storage { Area, Stamp, Storage }
import ./terms { Disposal }
import ./wording

pub data Report { warnings: List<Text>, done: List<Text> = [], problems: List<Text> = [] }

// Whether the records, as they were last read, make the case due today for this disposal.
spec fn is_due_as_last_read(id: CaseId, disposal: Disposal, today: Date) -> Bool {
  last Storage.read_office returned office
    and last Review.new returned review
    and identical(review.office, office)
    and review.today == today
    and review.is_due(id, disposal)
}

// Whether the register, as it was last read, has this entry, and the case is still due as it says.
spec fn may_go(id: CaseId, action: Action, today: Date) -> Bool {
  last Storage.read_register returned saved
    and saved.entries.get(id) is some(entry)
    and entry.action == action
    and is_due_as_last_read(id, Disposal { action, keep_until: entry.keep_until }, today)
}

// Whether the register and the records were both read after any attempt to save the register.
spec fn is_read_since_saving() -> Bool {
  (after Storage.save_register returned _ {
    Storage.read_register returned _ and Storage.read_office returned _
  })
    and (after Storage.save_register failed {
      Storage.read_register returned _ and Storage.read_office returned _
    })
}

// Whether the last search of this folder for a missing case's folder found none.
spec fn has_nothing_misfiled(area: Area, id: CaseId) -> Bool {
  last misfiled.search(area: area, id: id) returned none
}

pub spec fn has_changed_nothing() -> Bool {
  Storage.move never called and Storage.destroy never called and Storage.save_register never called
}

pub fn dispose(storage: Storage, approvals: [Approval], today: Date) -> Report {
  // Nothing is destroyed or transferred unless the saved register has its entry, and the records
  // that were read after that was saved still make it due.
  claim before Storage.destroy(_, id) { may_go(id, :destroy, today) and is_read_since_saving() }
  claim before Storage.move(_, id, _, to) {
    if to == :transferred { may_go(id, :transfer, today) and is_read_since_saving() }
  }

  // New entries are added to the register that is on disk, by today's records and these approvals.
  claim before enter_all(_, decided, approved, base, _) {
    last Storage.read_register returned saved
      and identical(saved, base)
      and last Storage.read_office returned office
      and identical(decided.office, office)
      and decided.today == today
      and approved == approvals
  }

  claim enter_all.calls.size <= 1
  claim if fails { has_changed_nothing() }

  // No folder goes back if the register on disk has its entry, even after a save that failed.
  claim before Storage.move(_, id, _, to) {
    if to == :folders {
      last Storage.read_register returned saved
        and not saved.entries.has(id)
        and (after Storage.save_register returned _ { Storage.read_register returned _ })
        and (after Storage.save_register failed { Storage.read_register returned _ })
    }
  }

  (office, register) = records.load(storage)
  review = Review(office, today)
  cases = review.office.cases
  storage.make_areas()
  storage.sync_areas()

  var report = Report { warnings: wording.schedule_warnings(review.office) }
  {
    put_back(storage, cases, register, edit report)
    enter_all(storage, review, approvals, register, edit report) catch e {
      report.problems.push("{e}")

      // A save that failed may still have happened, so only the file can say what was entered.
      put_back(storage, cases, storage.read_register(), edit report)
    }

    finish(storage, storage.list_unfinished(cases, register), today, edit report)
  } catch e {
    report.problems.push("{e}")
    report.problems.push("folders may be left in staging, so mend that and run dispose again")
  }

  report
}

// Returns the staged folders that have no entry to where they came from.
fn put_back(storage: Storage, cases: Cases, register: Register, edit report: Report) {
  claim before Storage.move(_, id, from, to) {
    from == :staging and to == :folders and not register.entries.has(id)
  }

  for id in storage.list_unfinished(cases, register) {
    if register.entries.has(id) { continue }
    storage.move(id, :staging, :folders)
    report.done.push("{id} put back from staging, since it wasn't registered")
  }
}

// A folder that is refused doesn't stop the others, but a failing disk stops them all.
fn enter_all(
  storage: Storage,
  review: Review,
  approvals: [Approval],
  before: Register,
  edit report: Report,
) {
  // Only what was approved and is due leaves its place.
  claim before Storage.move(_, id, from, to) {
    from == :folders
      and to == :staging
      and not before.entries.has(id)
      and any approval in approvals { approval.case == id and review.is_due(id, approval.disposal) }
  }

  claim before Storage.move(_, id, _, _) { has_nothing_misfiled(:folders, id) }

  // The register only grows, and each new entry is as it was approved.
  claim before Storage.save_register(_, now) { only_adds(before, now, approvals) }

  // Each new entry is dated today, for a folder that is due and was staged. Each staged folder gets
  // its entry.
  claim before Storage.save_register(_, now) { adds_only_staged(before, now, review) }
  claim before Storage.save_register(_, now) { has_every_staged(now) }
  claim before Storage.move { Storage.save_register never called }
  claim if succeeds {
    Storage.move never called or Storage.save_register returned _
  }

  var register = copy before
  for approval in approvals {
    invariant only_adds(before, register, approvals)
    invariant adds_only_staged(before, register, review)
    invariant has_every_staged(register)
    invariant register.entries.size >= before.entries.size
    invariant Storage.move never called or register.entries.size > before.entries.size

    enter(storage, review, approval, edit register, edit report)
  }

  if register.entries.size > before.entries.size { storage.save_register(register) }
}

spec fn only_adds(was: Register, now: Register, approvals: [Approval]) -> Bool {
  now.text.starts_with(was.text)
    and (every id, entry in was.entries { now.entries.get(id) == entry })
    and (every id, entry in now.entries {
      was.entries.has(id)
        or approvals.has(Approval { case: id, disposal: entry.disposal(), by: entry.approved_by })
    })
}

spec fn adds_only_staged(was: Register, now: Register, review: Review) -> Bool {
  every id, entry in now.entries {
    was.entries.has(id) or (is_justified(review, id, entry) and Storage.move(id: id) returned _)
  }
}

spec fn is_justified(review: Review, id: CaseId, entry: Entry) -> Bool {
  entry.case == id and entry.disposed_on == review.today and review.is_due(id, entry.disposal())
}

spec fn has_every_staged(register: Register) -> Bool {
  every Storage.move(_, id, _, _) returned _ { register.entries.has(id) }
}

// Stages one approved folder and adds its entry, or reports why not.
fn enter(
  storage: Storage,
  review: Review,
  approval: Approval,
  edit register: Register,
  edit report: Report,
) {
  claim every other, entry in register.entries {
    (old register).entries.get(other) == entry or is_justified(review, other, entry)
  }

  claim every other, entry in (old register).entries { register.entries.get(other) == entry }
  claim every other, entry in register.entries {
    (old register).entries.has(other)
      or approval == Approval { case: other, disposal: entry.disposal(), by: entry.approved_by }
  }

  // An approval that is due gets its entry, unless something on the disk is in the way.
  claim if succeeds and review.is_due(approval.case, approval.disposal) {
    register.entries.has(approval.case) or obstacle returned some(_)
  }

  id = approval.case
  if register.entries.get(id) is some(entry) {
    return report.done.push("{id} is already in the register, as entry {entry.number}")
  }

  if not review.is_due(id, approval.disposal) {
    return report.problems.push("{id} was left alone: {wording.why_not_due(review, id)}")
  }

  cases = review.office.cases
  if obstacle(storage, id, approval.disposal.action, cases, register) is some(problem) {
    return report.problems.push("{id} was left alone: {problem}")
  }

  storage.move(id, :folders, :staging)
  case = linked_case(cases, id)
  register.add(Entry {
    number: register.next_number(),
    case: id,
    title: case.title,
    series: case.series.join(";"),
    action: approval.disposal.action,
    keep_until: approval.disposal.keep_until,
    disposed_on: review.today,
    approved_by: approval.by,
    basis: wording.basis(review, case, approval.disposal),
  })
}

// What would stop the last step is looked for first, since an entry can't be taken back.
fn obstacle(
  storage: Storage,
  id: CaseId,
  action: Action,
  cases: Cases,
  register: Register,
) -> Text? {
  if not storage.has_folder(:folders, id) { return "{Area.folders.path(id)} isn't a directory" }
  if action == :transfer {
    if storage.look(:transferred, id) is not none {
      return "{Area.transferred.path(id)} already exists"
    }

    if not storage.are_on_one_disk(:staging, :transferred) {
      return "transferred is on another disk"
    }
  }

  misfiled.problem_in(storage, :folders, id, cases, register)
}

spec fn is_stamped_afresh() -> Bool {
  (after Storage.read_office returned _ { Storage.stamp_office returned _ })
    and (after carry_out returned _ { Storage.stamp_office returned _ })
    and (after carry_out failed { Storage.stamp_office returned _ })
}

// Destroys or transfers the staged folders that have entries. It reads everything afresh, so it
// goes by the register that is on disk, and sees a hold that has arrived since they were staged.
fn finish(storage: Storage, staged: [CaseId], today: Date, edit report: Report) {
  claim before carry_out(_, id, action) { may_go(id, action, today) }
  claim before carry_out { Storage.save_count returned _ }
  claim before carry_out(_, id, _) { has_nothing_misfiled(:staging, id) }

  // The register is durable before it is read, and the records are read after that.
  claim before Storage.read_register { Storage.sync_register returned _ }
  claim before Storage.read_office(_, entered) {
    last Storage.read_register returned saved and identical(saved, entered)
  }

  // The files are stamped before they are read and again for each folder, and no stamp differs.
  claim before Storage.read_office { Storage.stamp_office returned _ }
  claim before carry_out { is_stamped_afresh() }
  claim before carry_out {
    last Storage.stamp_office returned now
      and every Storage.stamp_office(_) returned earlier { earlier == now }
  }

  if staged.is_empty() { return }

  reading = read_afresh(storage, today)
  for id in staged {
    // The loop goes on only while every stamp matches the first.
    invariant every Storage.stamp_office(_) returned earlier { earlier == reading.stamp }

    entry = reading.register.entries.get(id) else continue
    outcome = finish_one(storage, reading, id, entry.disposal())
    report.add_outcome(entry, outcome)
    if outcome is :records_changed { return }
  }
}

// The register and the records, and the stamp that the five files had just before they were read.
data Reading { register: Register, review: Review, stamp: Stamp }

fn read_afresh(storage: Storage, today: Date) -> Reading {
  // A run that was killed while saving can leave entries that a power cut would still undo.
  storage.sync_register()
  register = storage.read_register()
  storage.save_count(register)
  stamp = storage.stamp_office()
  review = Review(storage.read_office(register), today)
  Reading { register, review, stamp }
}

type Outcome = gone | stays(reason: Text) | records_changed

fn finish_one(storage: Storage, reading: Reading, id: CaseId, disposal: Disposal) -> Outcome {
  if reason_to_stay(storage, reading, id, disposal) is some(reason) { return :stays(reason) }

  // It stops, rather than read a file that somebody may be in the middle of writing.
  if storage.stamp_office() != reading.stamp { return :records_changed }

  carry_out(storage, id, disposal.action) catch e { return :stays("{e}") }
  :gone
}

fn reason_to_stay(storage: Storage, reading: Reading, id: CaseId, disposal: Disposal) -> Text? {
  review = reading.review
  if not review.is_due(id, disposal) { return wording.why_not_due(review, id) }

  // Another case's folder may have been put in it since its entry was made.
  misfiled.problem_in(storage, :staging, id, review.office.cases, reading.register)
}

fn Report.add_outcome(edit self, entry: Entry, outcome: Outcome) {
  id = entry.case
  match outcome {
    :gone => @done.push("{id} {entry.action.past}, entry {entry.number}")
    :stays(reason) => @problems.push(
      "{id} has entry {entry.number}, but stays in {Area.staging.path(id)}: {reason}"
    )
    :records_changed => @problems.push(
      "the records changed during the run, so folders are left in staging: run dispose again"
    )
  }
}

fn carry_out(storage: Storage, id: CaseId, action: Action) {
  claim before Storage.destroy(_, target) { target == id and action == :destroy }
  claim before Storage.move(_, target, from, to) {
    target == id and action == :transfer and from == :staging and to == :transferred
  }

  claim if succeeds { Storage.destroy returned _ or Storage.move returned _ }

  match action {
    :destroy => storage.destroy(id)
    :transfer => storage.move(id, :staging, :transferred)
  }
}
