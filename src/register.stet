// The disposal register: a CSV file that only ever grows, with at most one entry for each case.
import csv { Csv }
import time { Date }
import ./cases { CaseId }
import ./schedule { Action }
import ./sheets { Mistake, Place, each_row }
import ./terms { Disposal }

pub const file_name: Str = "register.csv"

const header: Str = "entry,case,title,series,action,keep_until,disposed_on,approved_by,basis"

pub data Entry {
  number: Int,
  case: CaseId,
  title: Text,
  series: Text,
  action: Action,
  keep_until: Date,
  disposed_on: Date,
  approved_by: Text,
  basis: Text,
}

pub fn Entry.disposal(self) -> Disposal { Disposal { action: @action, keep_until: @keep_until } }

Entry is Csv {
  number as "entry"
  is_saved = true
}

// `text` is the file as it was read, and then a row for each entry that has been added.
pub type Register { pub readonly entries: Map<CaseId, Entry>, pub readonly text: Text }

pub fn Register.new() -> Register {
  Register { entries: Map(), text: "{sheets.byte_order_mark}{header}\n" }
}

// Two different rows for one case can't both be its entry.
spec fn has_row(entries: Map<CaseId, Entry>, row: Entry) -> Bool { entries.get(row.case) == row }

spec fn has_every_row(entries: Map<CaseId, Entry>) -> Bool {
  every csv.Reader.decode<Entry>(_, _) returned row { has_row(entries, row) }
}

spec fn has_only_rows(entries: Map<CaseId, Entry>) -> Bool {
  every id, entry in entries {
    entry.case == id and any csv.Reader.decode<Entry>(_, _) returned row { row == entry }
  }
}

pub fn Register.parse(text: Str) -> Register {
  claim if succeeds {
    result.text == text and each_row<Entry>(text: text) returned _
  }

  claim if succeeds { has_every_row(result.entries) }
  claim if succeeds { has_only_rows(result.entries) }

  // New rows are written in this order, so columns that were moved would garble them.
  (first_line, _) = text.trim_prefix(sheets.byte_order_mark).cut('\n')
  if first_line.trim_end() != header {
    fail Mistake { file: file_name, line: 1, message: "the header must be {header}" }
  }

  Register { entries: parse_entries(text), text }
}

fn parse_entries(text: Str) -> Map<CaseId, Entry> {
  claim if succeeds { has_every_row(result) }
  claim if succeeds { has_only_rows(result) }

  var entries = Map<CaseId, Entry>()
  each_row<Entry>(file_name, :register, text, (row, place) => add_row(edit entries, row, place))
  entries
}

fn add_row(edit entries: Map<CaseId, Entry>, row: Entry, place: Place) {
  claim if succeeds { has_row(entries, row) }
  claim every other: Entry {
    if has_row(old entries, other) { has_row(entries, other) }
  }

  if row.number != entries.size + 1 { fail place.mistake("expected entry {entries.size + 1}") }

  if entries.has(row.case) { fail place.mistake("case {row.case} is entered twice") }
  entries[row.case] = row
}

pub fn Register.next_number(self) -> Int { @entries.size + 1 }

pub fn Register.add(edit self, entry: Entry) {
  proved require not @entries.has(entry.case) and entry.number == @next_number()
  claim @entries.get(entry.case) == entry
  claim @entries.size == old @entries.size + 1
  claim every other: CaseId {
    other == entry.case or @entries.get(other) == (old @entries).get(other)
  }

  claim @text.starts_with(old @text)

  var writer = csv.Writer.for_people(',', line_ending: :lf)
  writer.use_header(csv.column_names<Entry>())
  writer.write_record(entry) catch _ { panic("every field of an entry fits in a cell") }

  if not @text.ends_with("\n") { @text.push('\n') }
  @text.add(writer.take_text())
  @entries[entry.case] = entry
}
