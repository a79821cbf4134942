// The office's directory on disk.
import io
import ./intake
import ./register { Register }
import ./review { Office }

pub type Storage { root: io.Folder, lock: io.Lock }

// Other runs may read at the same time.
pub fn Storage.open_to_read(path: Path) -> Storage {
  root = io.Folder.open_to_read(path)
  lock = root.lock(shared: true)
  Storage { root, lock }
}

pub fn Storage.read_office(self) -> Office {
  intake.parse(intake.Files {
    schedule: @root.read_text("schedule.csv"),
    cases: @root.read_text("cases.csv"),
    events: @root.read_text("events.csv"),
    links: @root.read_text("links.csv"),
    holds: @root.read_text("holds.csv"),
  })
}

// There is no file until the first disposal.
pub fn Storage.read_register(self) -> Register {
  text = @root.read_text(register.file_name) catch io.Error { reason: :missing, .. } {
    return Register()
  }

  Register.parse(text)
}
