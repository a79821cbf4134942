// Two ids are twins if they differ only in capitals. Some disks would give both the same folder,
// and a hold that is typed in the wrong capitals would go to the wrong case.
import unicode { name_key }
import ./cases { CaseId, Cases }
import ./register { Register }
import ./sheets { Mistake, Place }

pub spec fn has_no_listed_twins(listed: Cases) -> Bool {
  every id: CaseId, other: CaseId {
    if listed.has(id) and listed.has(other) and other != id { name_key(id) != name_key(other) }
  }
}

// A case that has its own entry has no folder left to lose, so it may have a removed twin.
pub spec fn has_no_removed_twins(listed: Cases, entered: Register) -> Bool {
  every id: CaseId, removed: CaseId {
    if listed.has(id)
        and not entered.entries.has(id)
        and entered.entries.has(removed)
        and not listed.has(removed) {
      name_key(id) != name_key(removed)
    }
  }
}

data Row { id: CaseId, line: Int }

// Checks the ids of cases.csv against each other as they are read, and then against the removed
// ones.
pub type TwinCheck { rows: Map<Text, Row> }

pub fn TwinCheck.new() -> TwinCheck { TwinCheck { rows: Map() } }

pub spec fn TwinCheck.has(self, id: CaseId) -> Bool {
  @rows.has(name_key(id)) and @rows[name_key(id)].id == id
}

pub fn TwinCheck.add(edit self, id: CaseId, place: Place) {
  if @rows.put(name_key(id), Row { id, line: place.line }) is not none {
    fail place.mistake("case {id} is listed twice")
  }
}

// Twins would share a key, and each key has one row.
pub proof fn rows_are_no_twins(check: TwinCheck, listed: Cases) {
  require every id, _ in listed { check.has(id) }
  claim has_no_listed_twins(listed)
}

// Refuses the first row that has no entry, and is the twin of a removed case. Which cases are
// removed is known only after the last row, so any other mistake in cases.csv comes first.
pub fn TwinCheck.finish(self, listed: Cases, entered: Register) {
  proved require every id, _ in listed { @has(id) }
  claim if succeeds { has_no_removed_twins(listed, entered) }

  var twins = List<(Row, CaseId)>()
  for removed, _ in entered.entries {
    invariant every done, _ in entered.entries {
      _rest.has(done)
        or listed.has(done)
        or not twins.is_empty()
        or not @rows.has(name_key(done))
        or entered.entries.has(@rows[name_key(done)].id)
    }

    if listed.has(removed) { continue }
    row = @rows.get(name_key(removed)) else continue
    if not entered.entries.has(row.id) { twins.push((row, removed)) }
  }

  (row, removed) = twins.min_by(twin => twin.0.line) else return
  message = "case {row.id} differs only in capitals from {removed}, which has been removed"
  fail Mistake { file: "cases.csv", line: row.line, message }
}
