// Reads the CSV files that people keep in spreadsheets.
import csv
import system

// Without this at the start of a file, Excel garbles letters that aren't ASCII.
pub const byte_order_mark: Str = "\u{feff}"

pub data Mistake { file: Text, line: Int, message: Text }

pub Mistake is Shown {
  // This is one line, even if the name of the approval sheet has a line break.
  fn text(self) -> LogLine { system.unquoted_line("{@file}, line {@line}: {@message}") }
}

// Where a row begins.
pub data Place { file: Str, line: Int }

pub fn Place.mistake(self, take message: Text) -> Mistake {
  Mistake { file: @file, line: @line, message }
}

// How each kind of file is read. `records` is any of the office's five files.
// - People type the records and the approvals, so padding and blank rows of any width are forgiven.
//   The program writes the register, whose cells have to read back exactly.
// - Two stray quotes make one cell of all the lines between them, so a line break is allowed only
//   where a lost row can't cost a folder.
pub table Kind | trims_cells: Bool | empties_blank_rows: Bool | allows_line_breaks: Bool {
  records      | true              | true                     | false
  approvals    | true              | true                     | true
  register     | false             | false                    | true
}

// A file that is being read. The CSV reader starts at its header, and counts lines from there.
data Sheet { file: Str, kind: Kind, lines_above: Size }

// Passes each row and its place to `handle`. Columns are found by name, and blank rows are skipped.
pub fn each_row<T: csv.Csv + Owned, E>(
  file: Str,
  kind: Kind,
  text: Str,
  handle: fn(T, Place) fails Mistake | E,
) fails Mistake | E {
  // It reads this text to its end, and decodes every row that isn't blank.
  claim before csv.named_reader(source, _, _) {
    source == text_for_reader(lines_of(text)[count_above_header(lines_of(text))..], kind)
  }

  claim if succeeds { last csv.Reader.next returned false }
  claim before csv.Reader.next(current) {
    csv.Reader.next never called
      or (every cell in current.row { cell.is_blank() })
      or (last csv.Reader.decode(decoded, _) returned _ and decoded.row == current.row)
  }

  // Neither the header nor any row, even a blank one, has swallowed a line.
  claim before csv.Reader.next(current) {
    if kind == :records {
      is_on_one_line(current.row)
        and every csv.named_reader(_, _, _) returned header { is_on_one_line(header.names) }
    }
  }

  lines = lines_of(text)
  sheet = Sheet { file, kind, lines_above: count_above_header(lines) }
  body = text_for_reader(lines[sheet.lines_above..], kind)
  var reader = sheet.read_header(body, csv.column_names<T>())
  options = csv.RecordOptions { trim_cells: kind.trims_cells, unescape_formulas: true }
  while sheet.read_row(edit reader) {
    if reader.row.all(cell => cell.is_blank()) { continue }
    place = sheet.place(reader.line)
    row = reader.decode<T>(options) catch e {
      hint = if e.hint.is_empty() { "" } else { " ({e.hint})" }
      fail place.mistake("{e.column}: {e.message}{hint}")
    }

    handle(row, place)
  }
}

fn Sheet.read_header(self, body: Str, columns: [Text]) -> csv.Reader {
  var reader = csv.named_reader(body, separator_of(body, columns)) catch e {
    fail @invalid_row(1, e)
  }

  // This comes before the names are trimmed, which would hide a break at either end of one.
  @refuse_line_breaks(1, reader.names)
  reader.rename_columns(name => name.trim().lower_ascii()) catch e { fail @invalid_csv(e) }

  // An empty file is refused too, or a list of holds that was lost would protect nothing.
  for column in columns {
    if not reader.names.has(column) { fail @place(1).mistake("there is no column named {column}") }
  }

  reader
}

// Returns false at the end of the text.
fn Sheet.read_row(self, edit reader: csv.Reader) -> Bool {
  has_row = reader.next() catch e { fail @invalid_row(reader.line, e) }
  @refuse_line_breaks(reader.line, reader.row)
  has_row
}

fn Sheet.refuse_line_breaks(self, line: Int, cells: [Text]) {
  if not @kind.allows_line_breaks and cells.any(has_line_break) { fail @line_break(line) }
}

spec fn is_on_one_line(cells: [Text]) -> Bool {
  every cell in cells { not cell.has('\n') and not cell.has('\r') }
}

fn has_line_break(text: Str) -> Bool { text.has('\n') or text.has('\r') }

fn lines_of(text: Str) -> List<Str> { text.trim_prefix(byte_order_mark).split('\n').list() }

// The header is the first row that isn't blank. If there is none this returns 0, so that the
// missing columns are reported at line 1.
fn count_above_header(lines: [Str]) -> Size {
  claim every line in lines[..result] { is_blank_row(line) }

  lines.find_where(line => not is_blank_row(line)) else 0
}

fn text_for_reader(lines: [Str], kind: Kind) -> Text {
  claim if kind == :register {
    result == lines.join("\n")
  } else {
    result == with_blank_rows_emptied(lines).join("\n")
  }

  if kind.empties_blank_rows { with_blank_rows_emptied(lines).join("\n") } else { lines.join("\n") }
}

// The reader refuses a row of the wrong width, but passes over an empty line, and counts it.
fn with_blank_rows_emptied(lines: [Str]) -> List<Str> {
  claim result.size == lines.size
  claim every at, line in lines {
    result[at] == line or (result[at] == "" and is_blank_row(line))
  }

  var emptied = List<Str>(), is_in_quotes = false
  for line in lines {
    emptied.push(if not is_in_quotes and is_blank_row(line) { "" } else { line })

    // A blank line inside a quoted cell is part of that cell, and has to stay. A quote in a cell is
    // written twice, so only an odd number of them opens or closes a cell of several lines.
    if line.count("\"") % 2 == 1 { is_in_quotes = not is_in_quotes }
  }

  emptied
}

const separators = ascii_set(",;")

// The separator isn't known until the header is found, so either will do.
fn is_blank_row(line: Str) -> Bool {
  not has_line_break(line.trim_end())
    and line.split_in(separators).all(cell => unquoted(cell.trim()).is_blank())
}

fn unquoted(cell: Str) -> Str { cell.strip_prefix("\"")?.strip_suffix("\"") else cell }

// In much of Europe, spreadsheets separate cells with semicolons. A heading may have either mark in
// it, so the separator is the one that finds more of the columns.
fn separator_of(text: Str, columns: [Text]) -> csv.Separator {
  (header, _) = text.cut('\n')
  if count_found(columns, header, ';') > count_found(columns, header, ',') { ';' } else { ',' }
}

fn count_found(columns: [Text], header: Str, separator: csv.Separator) -> Int {
  headings = header.split(separator).map(cell => cell.trim().trim_chars("\"").trim().lower_ascii())
  columns.count(column => headings.has(column))
}

// The line is as the reader counts it.
fn Sheet.place(self, line: Int) -> Place { Place { file: @file, line: @lines_above + line } }

fn Sheet.invalid_csv(self, error: csv.ParseError) -> Mistake {
  @place(error.line).mistake("{error.kind.message()}")
}

// If a row goes wrong below the line where it begins, its line break is the first mistake.
fn Sheet.invalid_row(self, line: Int, error: csv.ParseError) -> Mistake {
  if not @kind.allows_line_breaks and error.line > line { return @line_break(line) }
  @invalid_csv(error)
}

fn Sheet.line_break(self, line: Int) -> Mistake {
  @place(line).mistake("a cell has a line break, perhaps from a stray quote")
}
