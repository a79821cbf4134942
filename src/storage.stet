// The office's directory on disk.
import file_trees
import io
import system
import ./cases { CaseId, Cases }
import ./intake
import ./office { Office }
import ./register { Register }
import ./sheets { Mistake }

// How many entries the register has had. Its own text can't show that its last rows are gone.
const count_file: Str = "register.count"

pub data LostEntries { count: Int }

pub LostEntries is Shown {
  fn text(self) -> Text {
    lost = @count.with_noun("entry", "entries")
    "{register.file_name} has lost {lost}: restore it, or remove {count_file} to accept that"
  }
}

// The directories in which a case's folder can be.
pub type Area = folders | staging | transferred

pub fn Area.path(self, id: CaseId) -> Text {
  claim result == match self {
    :folders => "folders/{id}"
    :staging => "staging/{id}"
    :transferred => "transferred/{id}"
  }

  "{@name}/{id}"
}

pub type Storage { root: io.Folder, lock: io.Lock }

// Other runs may read at the same time.
pub fn Storage.open_to_read(path: Path) -> Storage {
  claim never uses files except [io.Folder.open_to_read, io.Folder.lock]

  root = io.Folder.open_to_read(path)
  lock = root.lock(shared: true)
  Storage { root, lock }
}

// Waits until no other run is using the office.
pub fn Storage.open_to_edit(path: Path) -> Storage {
  claim never uses files except [io.Folder.open_to_edit, io.Folder.lock]
  claim if succeeds { io.Folder.lock(shared: false) returned _ }

  root = io.Folder.open_to_edit(path)
  lock = root.lock()
  Storage { root, lock }
}

spec fn was_read(name: Str, text: Str) -> Bool {
  any io.Folder.read_text(_, path, _) returned contents { path == name and contents == text }
}

// The register says which cases have been removed.
pub fn Storage.read_office(self, entered: Register) -> Office {
  claim before intake.parse(files, _) {
    was_read("schedule.csv", files.schedule)
      and was_read("cases.csv", files.cases)
      and was_read("events.csv", files.events)
      and was_read("links.csv", files.links)
      and was_read("holds.csv", files.holds)
  }

  claim before intake.parse(_, given) { identical(given, entered) }
  claim if succeeds {
    last intake.parse returned office and identical(office, result)
  }

  files = intake.Files {
    schedule: @root.read_text("schedule.csv"),
    cases: @root.read_text("cases.csv"),
    events: @root.read_text("events.csv"),
    links: @root.read_text("links.csv"),
    holds: @root.read_text("holds.csv"),
  }

  intake.parse(files, entered)
}

// The size, time and identity of each of the five files.
pub type Stamp = List<system.Stat?>

// This is much quicker than `read_office`.
pub fn Storage.stamp_office(self) -> Stamp {
  ["schedule.csv", "cases.csv", "events.csv", "links.csv", "holds.csv"].map(
    name => @root.stat(name)
  )
}

// Refuses a register that has been deleted, or replaced by an older copy.
pub fn Storage.read_register(self) -> Register {
  claim if succeeds {
    last Storage.read_register_as_found returned found
      and identical(found, result)
      and last Storage.read_count returned count
      and result.entries.size >= count
  }

  found = @read_register_as_found()
  if @loss_from(found) is some(loss) { fail loss }
  found
}

pub fn Storage.loss_from(self, found: Register) -> LostEntries? {
  count = @read_count() - found.entries.size
  if count > 0 { LostEntries { count } } else { none }
}

fn Storage.read_count(self) -> Size {
  text = @root.read_text(count_file) catch io.Error { reason: :missing, .. } { return 0 }
  if text.trim().to_int() is some(number) and Size.of(number) is some(count) { return count }
  fail Mistake { file: count_file, line: 1, message: "must be the number of register entries" }
}

pub fn Storage.save_count(self, saved: Register) {
  claim never uses files except [files.read, io.Folder.save]
  claim before io.Folder.save(_, path, _, _, durable) { path == count_file and durable }

  if saved.entries.size > @read_count() { @root.save(count_file, "{saved.entries.size}\n") }
}

// There is no file until the first disposal.
pub fn Storage.read_register_as_found(self) -> Register {
  // A register that can't be read isn't taken for an empty one, which the next save would make it.
  claim if succeeds {
    (was_read(register.file_name, result.text)
        and last Register.parse returned parsed
        and identical(parsed, result))
      or (result.entries.is_empty()
        and io.Folder.read_text(path: register.file_name) failed io.Error { reason: :missing, .. })
  }

  text = @root.read_text(register.file_name) catch io.Error { reason: :missing, .. } {
    return Register()
  }

  Register.parse(text)
}

// Returns what is in the register's file, however damaged it is.
pub fn Storage.read_register_bytes(self) -> List<u8> {
  @root.read(register.file_name) catch io.Error { reason: :missing, .. } { [] }
}

// Replaces the file in one step, so a crash leaves all of a batch's entries or none.
pub fn Storage.save_register(self, now: Register) {
  claim never uses files except [io.Folder.save]
  claim before io.Folder.save(_, path, data, _, durable) {
    path == register.file_name and data == now.text.bytes and durable
  }

  claim if succeeds { io.Folder.save returned _ }

  @root.save(register.file_name, now.text)
}

pub fn Storage.sync_register(self) {
  claim never uses files except [io.Folder.sync]
  claim if succeeds {
    io.Folder.sync(path: register.file_name) returned _ and io.Folder.sync(path: "") returned _
  }

  @root.sync(register.file_name)
  @root.sync()
}

pub fn Storage.make_areas(self) {
  claim never uses files except [io.Folder.make_folders]

  for area in [Area.staging, Area.transferred] { @root.make_folders(area.name) }
}

// A run that was killed can leave a move or a removal that a power cut would still undo.
pub fn Storage.sync_areas(self) {
  claim never uses files except [io.Folder.sync]

  for area in Area.all { @root.sync(area.name) }
}

pub fn Storage.are_on_one_disk(self, a: Area, b: Area) -> Bool {
  @root.stat(a.name)?.device == @root.stat(b.name)?.device
}

// Describes what is at a case's place in an area. A link isn't followed.
pub fn Storage.look(self, area: Area, id: CaseId) -> system.Stat? {
  // Nothing can have a name that the disk refuses, such as one that is too long for it.
  @root.stat(area.path(id)) catch io.Error { reason: :invalid, .. } { none }
}

pub fn Storage.has_folder(self, area: Area, id: CaseId) -> Bool { @look(area, id)?.kind == :folder }

// Returns the names in an area that could be cases' ids, which leaves out hidden files.
pub fn Storage.list(self, area: Area) -> List<CaseId> {
  names = @root.list_names(area.name) catch io.Error { reason: :missing, .. } { return [] }
  names.filter_map(name => CaseId.of(name))
}

// Returns the names that could be cases' ids, of the directories at any depth in a case's folder.
// No link is followed.
pub fn Storage.directory_names_in(self, area: Area, id: CaseId) -> List<CaseId> {
  if not @has_folder(area, id) { return [] }

  var names = List<CaseId>()
  file_trees.walk_in(@root.subfolder(area.path(id)), entry => {
    if entry.event is :failed(reason) { fail file_trees.error_at(entry, reason) }
    if entry.event is :found(:folder)
        and CaseId.of(system.decode_file_name(entry.name)) is some(name) {
      names.push(name)
    }

    :enter
  })

  names
}

// Whether a name in staging/ is a plain file that belongs to no case, such as Thumbs.db.
pub fn Storage.is_stray(self, name: CaseId, cases: Cases, entered: Register) -> Bool {
  not cases.has(name) and not entered.entries.has(name) and @look(:staging, name)?.kind == :file
}

// Returns what a disposal has left in staging/.
pub fn Storage.list_unfinished(self, cases: Cases, entered: Register) -> List<CaseId> {
  @list(:staging).filter(name => not @is_stray(name, cases, entered))
}

// Never replaces anything.
pub fn Storage.move(self, id: CaseId, from: Area, to: Area) {
  claim never uses files except [io.Folder.rename_new]
  claim before io.Folder.rename_new(_, source, target, durable, into) {
    source == from.path(id) and target == to.path(id) and durable and into is none
  }

  claim if succeeds { io.Folder.rename_new returned _ }

  @root.rename_new(from.path(id), to.path(id))
}

pub fn Storage.destroy(self, id: CaseId) {
  claim never uses files except [io.Folder.remove_tree]
  claim before io.Folder.remove_tree(_, path, _) { path == "staging/{id}" }
  claim if succeeds { io.Folder.remove_tree returned _ }

  @root.remove_tree(Area.staging.path(id))
}
