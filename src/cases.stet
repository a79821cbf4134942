// A case, and what its events say about whether it is closed.
import time { Date }

// A case's id is also the name of its folder.
pub type CaseId = Text
  where is_folder_name(it),
    "can't be blank or padded, begin with a dot, or have a slash or a control character"

fn is_folder_name(name: Str) -> Bool {
  not name.is_empty()
    and name == name.trim()
    and not name.starts_with(".")
    and name.bytes.all(byte => byte >= ' ' and byte != '/' and byte != '\\')
}

// :no_appeal is the day on which the office found that its decision had not been appealed.
pub type EventKind = closed | reopened | no_appeal

// The date is none if the records leave it empty, or give a placeholder.
pub data Event { kind: EventKind, date: Date? }

// The series of the schedule under which a case is filed.
pub type Series = List<Text> where it.size > 0

// Reads a cell such as "names; moves".
pub fn series_in(cell: Str) -> Series {
  claim every name in cell.split(';').list() { result.has(name.trim()) }

  cell.split(';').map(name => copy name.trim())
}

// A case is removed if it has a register entry and is no longer in cases.csv. The dates are its
// entry's, which may show that the case's last closure was no earlier than some day.
pub type Listing = listed | removed(keep_until: Date, earliest_closure: Date?)

pub data Case {
  id: CaseId,
  title: Text = "",
  series: Series,
  listing: Listing = :listed,
  events: List<Event> = [],       // in any order
  appeals: List<CaseId> = [],     // the cases in which this one was appealed
  contests: List<CaseId> = [],    // the cases of which this one is an appeal
  references: List<CaseId> = [],  // the other cases that this one relies on
  referrers: List<CaseId> = [],   // the cases that have this one among their references
}

pub fn Case.is_removed(self) -> Bool { @listing is :removed(_, _) }

// A case and its appeal rely on each other, since neither can be judged alone.
pub fn Case.relies_on(self) -> List<CaseId> {
  claim every id in @references { result.has(id) }
  claim every id in @appeals { result.has(id) }
  claim every id in @contests { result.has(id) }

  @references + @appeals + @contests
}

// Whether the case relies on another, by a reference or an appeal.
pub fn Case.reaches_any(self) -> Bool {
  not (@references.is_empty() and @appeals.is_empty() and @contests.is_empty())
}

pub fn Case.relied_on_by(self) -> List<CaseId> { @referrers + @appeals + @contests }

pub type Cases = Map<CaseId, Case>

pub fn linked_case(cases: Cases, id: CaseId) -> read Case {
  cases.get(id) else panic("a link to an unknown case is refused when it is read")
}

// Where the case comes in cases.csv. The removed cases come last, in the register's order.
pub fn position_of(cases: Cases, id: CaseId) -> Int {
  cases.position(id) else panic("a link to an unknown case is refused when it is read")
}

pub fn Case.has_undated_event(self) -> Bool { @events.any(event => event.date is none) }

pub fn Case.latest(self, kind: EventKind) -> Date? {
  claim (result is none) == (every event in @events { event.kind != kind or event.date is none })
  claim if result is some(date) {
    (any event in @events { event.kind == kind and event.date == date })
      and (every event in @events {
        if event.kind == kind and event.date is some(day) { day <= date }
      })
  }

  var latest: Date? = none
  for event in @events {
    if event.kind != kind { continue }
    day = event.date else continue
    if latest is some(date) and day <= date { continue }
    latest = day
  }

  latest
}

// Whether the case was closed on `date`, and nothing has closed it again or reopened it since.
// Dates can't tell which of two events on one day came first, so a reopening on that day counts.
// Nor can they place an event that has no date, so any such event leaves the case open.
// A removed case's entry may tell of a later closure, whose event has been deleted.
pub spec fn Case.is_closed_since(self, date: Date) -> Bool {
  (any event in @events { event.kind == :closed and event.date == date })
    and (if @listing is :removed(_, some(earliest)) { earliest <= date })
    and (every event in @events {
      event.date is some(day)
        and (if event.kind == :closed { day <= date })
        and (if event.kind == :reopened { day < date })
    })
}

// Returns the date of the closure that stands, or none if the case is open or that was deleted.
pub fn Case.closure(self) -> Date? {
  claim every date: Date { (result == date) == @is_closed_since(date) }

  if @has_undated_event() { return none }
  closed = try @since_reopening(:closed)
  if @listing is :removed(_, some(earliest)) and closed < earliest { return none }
  closed
}

// Whether a removed case lacks a closure only because events were deleted. Its entry shows that it
// was closed by `keep_until`, but says nothing of a later reopening, or of an event with no date.
pub fn Case.has_deleted_closure(self) -> Bool {
  :removed(keep_until, _) = @listing else return false
  is_reopened = @latest(:reopened) is some(day) and day >= keep_until
  @closure() is none and not is_reopened and not @has_undated_event()
}

// Whether the case has been removed, and none of its leftover events casts doubt on its entry.
spec fn Case.is_closed_by_entry(self) -> Bool {
  @listing is :removed(keep_until, _) and every event in @events {
    event.date is some(day) and if event.kind == :reopened { day < keep_until }
  }
}

pub spec fn Case.is_closed_on(self, today: Date) -> Bool {
  if @closure() is some(closed) { closed <= today } else { @is_closed_by_entry() }
}

pub fn Case.is_open(self, today: Date) -> Bool {
  claim result != @is_closed_on(today)

  if @closure() is some(closed) { today < closed } else { not @has_deleted_closure() }
}

pub fn Case.was_closed_before(self, day: Date) -> Bool {
  @events.any(event => event.kind == :closed and event.date is some(closed) and closed < day)
}

// Whether the event finds that there was no appeal, and the case hasn't been reopened since.
pub spec fn Case.is_standing_no_appeal(self, finding: Event) -> Bool {
  finding.kind == :no_appeal
    and finding.date is some(found)
    and (every event in @events {
      if event.kind == :reopened and event.date is some(day) { day < found }
    })
}

// Returns the day on which the case was found to have no appeal, unless it was reopened since.
pub fn Case.found_unappealed(self) -> Date? {
  claim if result is some(day) {
    any event in @events { @is_standing_no_appeal(event) and event.date == day }
  }

  claim every event in @events {
    if @is_standing_no_appeal(event) and event.date is some(found) {
      result is some(day) and found <= day
    }
  }

  @since_reopening(:no_appeal)
}

fn Case.since_reopening(self, kind: EventKind) -> Date? {
  date = try @latest(kind)
  if @latest(:reopened) is some(reopened) and reopened >= date { return none }
  date
}
