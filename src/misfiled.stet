// A folder that was dragged into another would go with it, held or not, and get no entry.
import ./cases { CaseId, Cases, position_of }
import ./register { Register }
import ./storage { Area, Storage }

// Says why this case's folder can't go, if it has a missing case's folder in it or might have one.
pub fn problem_in(
  storage: Storage,
  area: Area,
  id: CaseId,
  cases: Cases,
  register: Register,
) -> Text? {
  found = search(storage, area, id, cases, register) catch e {
    // A folder in folders/ has no entry yet, so a failing disk can still stop the whole batch. A
    // lack of permission is no fault of the disk, and once the entries are saved, each folder
    // stands alone.
    if area == :folders and e.reason != :denied { fail e }
    return "it can't be searched: {e}"
  }

  "it contains the folder of {try found}"
}

// Returns the missing case whose folder is in this one. Of several, it is the first in cases.csv.
fn search(storage: Storage, area: Area, id: CaseId, cases: Cases, register: Register) -> CaseId? {
  storage.directory_names_in(area, id)
    .filter(name => is_missing(storage, name, cases, register))
    .min_by(name => position_of(cases, name))
}

// A case that has no entry is a listed one.
fn is_missing(storage: Storage, id: CaseId, cases: Cases, register: Register) -> Bool {
  cases.has(id)
    and not register.entries.has(id)
    and not storage.has_folder(:folders, id)
    and not storage.has_folder(:staging, id)
}
