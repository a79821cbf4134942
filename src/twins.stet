// Two ids are twins if they differ only in capitals. Some disks would give both the same folder,
// and a hold that is typed in the wrong capitals would go to the wrong case.
import unicode { name_key }
import ./cases { CaseId }
import ./register { Register }
import ./sheets { Mistake, Place }

pub spec fn are_twins(id: CaseId, other: CaseId) -> Bool {
  id != other and name_key(id) == name_key(other)
}

// Who has an id, in any capitals: a row of cases.csv, or else the first such case in the register.
type Owner = row | entry(CaseId)

// Checks the ids of cases.csv, a row at a time, against each other and the register's.
pub type TwinCheck { owners: Map<Text, Owner>, twin_of_entry: Mistake? = none }

pub spec fn TwinCheck.knows(self, entered: Register) -> Bool {
  every id, _ in entered.entries { @owners.has(name_key(id)) }
}

// Whether a later twin of this id would be refused, and any that the register has was noticed.
pub spec fn TwinCheck.has_checked(self, id: CaseId, entered: Register) -> Bool {
  @owners.get(name_key(id)) == :row
    and if @twin_of_entry is none and not entered.entries.has(id) {
      every other, _ in entered.entries { not are_twins(id, other) }
    }
}

pub fn TwinCheck.new(entered: Register) -> TwinCheck {
  claim result.knows(entered)

  var owners = Map<Text, Owner>()
  for id, _ in entered.entries { _ = owners.get_or_insert(name_key(id), :entry(id)) }
  TwinCheck { owners }
}

pub fn TwinCheck.add(edit self, id: CaseId, place: Place, entered: Register) {
  owner = @owners.put(name_key(id), :row) else return
  :entry(twin) = owner else fail place.mistake("case {id} is listed twice")

  // A case that has its own entry has no folder left to lose.
  if @twin_of_entry is none and not entered.entries.has(id) {
    @twin_of_entry =
      place.mistake("case {id} differs only in capitals from {twin}, which has been removed")
  }
}

// The twin of an entry is refused only here, since until the last row its case could be listed too.
pub fn TwinCheck.finish(self) {
  if @twin_of_entry is some(mistake) { fail mistake }
}
