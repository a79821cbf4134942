// Reads the five files and the register as a command starts, and decides which mistake to report.
//
// A mistake in the five files comes ahead of one in the register, except in an audit. But a removed
// case is known only by its entry, so a row that names an unknown case may not be the one at fault:
// - If a register that was refused mentions the case, the register's mistake is reported instead.
// - If the register has lost entries, that is reported after the unknown case.
import ./intake { UnknownCase }
import ./office { Office }
import ./register { Register }
import ./storage { LostEntries, Storage }

pub fn load(storage: Storage) -> (Office, Register) {
  claim if succeeds {
    last Storage.read_register returned saved
      and identical(saved, result.1)
      and last Storage.read_office returned office
      and identical(office, result.0)
      and every Storage.read_office(_, given) returned _ { identical(given, saved) }
  }

  entered = storage.read_register() catch refusal {
    check_without_register(storage)
    fail refusal
  }

  (storage.read_office(entered), entered)
}

// An audit accepts a register that has lost entries, since the loss is one of its findings.
pub fn load_for_audit(storage: Storage) -> (Office, Register) {
  found = storage.read_register_as_found()
  office = storage.read_office(found) catch UnknownCase(unknown) { fail diagnose(storage, unknown) }

  (office, found)
}

// Fails with the first mistake in the five files, unless the register is to blame for it.
fn check_without_register(storage: Storage) {
  _ = storage.read_office(Register()) catch UnknownCase(unknown) {
    if has_cell(storage.read_register_bytes(), unknown.id) { return }
    fail diagnose(storage, unknown)
  }
}

const cell_edges = ascii_set(",;\"'")

// This works on a register that is damaged, as it is once a spreadsheet has saved it.
fn has_cell(contents: [u8], cell: Str) -> Bool {
  contents.utf8_lossy().split_in(cell_edges).has(cell)
}

// An unknown case, and any loss of entries that could be its cause.
pub data Diagnosis { unknown: UnknownCase, loss: LostEntries? }

pub Diagnosis is Shown {
  fn text(self) -> Text {
    if @loss is some(loss) { "{@unknown}\n{loss}" } else { "{@unknown}" }
  }
}

fn diagnose(storage: Storage, take unknown: UnknownCase) -> Diagnosis {
  // A register or a count that can't be read shows no loss, and its mistake has to wait its turn.
  loss = storage.loss_from(storage.read_register_as_found()) catch _ { none }
  Diagnosis { unknown, loss }
}
