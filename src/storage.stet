// The office's directory on disk.
import io
import system
import ./cases { CaseId }
import ./intake
import ./register { Register }
import ./review { Office }

// The directories in which a case's folder can be.
pub type Area = folders | staging | transferred

pub fn Area.path(self, id: CaseId) -> Text { "{@name}/{id}" }

pub type Storage { root: io.Folder, lock: io.Lock }

// Other runs may read at the same time.
pub fn Storage.open_to_read(path: Path) -> Storage {
  root = io.Folder.open_to_read(path)
  lock = root.lock(shared: true)
  Storage { root, lock }
}

// Waits until no other run is using the office.
pub fn Storage.open_to_edit(path: Path) -> Storage {
  root = io.Folder.open_to_edit(path)
  lock = root.lock()
  Storage { root, lock }
}

pub fn Storage.read_office(self) -> Office {
  intake.parse(intake.Files {
    schedule: @root.read_text("schedule.csv"),
    cases: @root.read_text("cases.csv"),
    events: @root.read_text("events.csv"),
    links: @root.read_text("links.csv"),
    holds: @root.read_text("holds.csv"),
  })
}

// There is no file until the first disposal.
pub fn Storage.read_register(self) -> Register {
  text = @root.read_text(register.file_name) catch io.Error { reason: :missing, .. } {
    return Register()
  }

  Register.parse(text)
}

// Replaces the file in one step, so a crash leaves all of a batch's entries or none.
pub fn Storage.save_register(self, now: Register) { @root.save(register.file_name, now.text) }

pub fn Storage.sync_register(self) {
  @root.sync(register.file_name)
  @root.sync()
}

pub fn Storage.make_areas(self) {
  for area in [Area.staging, Area.transferred] { @root.make_folders(area.name) }
}

pub fn Storage.are_on_one_disk(self, a: Area, b: Area) -> Bool {
  @root.stat(a.name)?.device == @root.stat(b.name)?.device
}

// Describes what is at a case's place in an area. A link isn't followed.
pub fn Storage.look(self, area: Area, id: CaseId) -> system.Stat? { @root.stat(area.path(id)) }

pub fn Storage.has_folder(self, area: Area, id: CaseId) -> Bool { @look(area, id)?.kind == :folder }

// Returns the names in an area that could be cases' ids, which leaves out hidden files.
pub fn Storage.list(self, area: Area) -> List<CaseId> {
  names = @root.list_names(area.name) catch io.Error { reason: :missing, .. } { return [] }
  names.filter_map(name => CaseId.of(name))
}

// Never replaces anything.
pub fn Storage.move(self, id: CaseId, from: Area, to: Area) {
  @root.rename_new(from.path(id), to.path(id))
}

pub fn Storage.destroy(self, id: CaseId) { @root.remove_tree(Area.staging.path(id)) }
