// Compares the register with the folders, to find what was removed or restored by hand.
import ./cases { Cases }
import ./register { Register }
import ./storage { Area, Storage }

// An archive takes transferred folders away, so one that is no longer there isn't a finding.
pub fn findings(storage: Storage, cases: Cases, register: Register) -> List<Text> {
  in_use = Set.of(storage.list(:folders))
  staged = Set.of(storage.list(:staging))

  var found = List<Text>()
  if storage.loss_from(register) is some(loss) { found.push("{loss}") }
  for id, _ in cases {
    if not (in_use.has(id) or staged.has(id) or register.entries.has(id)) {
      found.push("{id} has neither a folder nor a register entry")
    }
  }

  for id in in_use {
    if register.entries.get(id) is some(entry) {
      found.push(
        "{Area.folders.path(id)} exists, but entry {entry.number} says it was {entry.action.past}"
      )
    } else if not cases.has(id) {
      found.push("{Area.folders.path(id)} belongs to no case")
    } else if not storage.has_folder(:folders, id) {
      found.push("{Area.folders.path(id)} isn't a directory")
    }
  }

  for id in staged {
    path = Area.staging.path(id)
    if storage.is_stray(id, cases, register) {
      found.push("{path} belongs to no case")
    } else {
      found.push("{path} is left from an unfinished disposal, so run dispose again")
    }
  }

  for id in storage.list(:transferred) {
    if register.entries.get(id)?.action != :transfer {
      found.push("{Area.transferred.path(id)} has no entry for a transfer")
    }
  }

  found
}
