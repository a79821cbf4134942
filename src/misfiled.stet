// A folder that was dragged into another would go with it, held or not, and get no entry.
import ./cases { CaseId, Cases, position_of }
import ./register { Register }
import ./storage { Area, Storage }

// Says which missing case's folder is in this one. Of several, it names the first in cases.csv.
pub fn problem_in(
  storage: Storage,
  area: Area,
  id: CaseId,
  cases: Cases,
  register: Register,
) -> Text? {
  other = try storage.directory_names_in(area, id)
    .filter(name => is_missing(storage, name, cases, register))
    .min_by(name => position_of(cases, name))
  "it contains the folder of {other}"
}

// A case that has no entry is a listed one.
fn is_missing(storage: Storage, id: CaseId, cases: Cases, register: Register) -> Bool {
  cases.has(id)
    and not register.entries.has(id)
    and not storage.has_folder(:folders, id)
    and not storage.has_folder(:staging, id)
}
