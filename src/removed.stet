// A case that has a register entry and has left cases.csv is made again from its entry. It stays in
// the office, since its leftover rows may be what keeps another folder.
import time { Date }
import ./basis
import ./cases { Case, CaseId, Cases, series_in }
import ./register { Entry, Register }
import ./schedule { Rule }

pub spec fn is_as_entered(case: Case, entered: Register) -> Bool {
  entered.entries.get(case.id) is some(entry)
    and case.series == series_in(entry.series)
    and case.listing is :removed(keep_until, _)
    and keep_until == entry.keep_until
}

pub fn add_removed(edit cases: Cases, entered: Register, schedule: [Rule]) {
  claim every id, case in old cases { cases.get(id) == case }
  claim every id, _ in entered.entries { cases.has(id) }
  claim every id, case in cases {
    (old cases).has(id)
      or (case.id == id
        and is_as_entered(case, entered)
        and case.events.is_empty()
        and case.appeals.is_empty())
  }

  for id, entry in entered.entries {
    if cases.has(id) { continue }
    closed = basis.earliest_closure(
      entry.basis,
      schedule,
      name => cases.has(name) or entered.entries.has(name),
    )
    cases[id] = removed_case(id, entry, closed)
  }
}

fn removed_case(id: CaseId, entry: Entry, earliest_closure: Date?) -> Case {
  Case {
    id,
    title: entry.title,
    series: series_in(entry.series),
    listing: :removed(entry.keep_until, earliest_closure),
  }
}
