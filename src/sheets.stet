// Reads the CSV files that people keep in spreadsheets.
import csv

// Without this at the start of a file, Excel garbles letters that aren't ASCII.
pub const byte_order_mark: Str = "\u{feff}"

// A mistake in one of the files. If it is that a row names an unknown case, `unknown` is the name.
pub data Mistake { file: Text, line: Int, message: Text, unknown: Text? = none }

pub Mistake is Shown {
  fn text(self) -> Text { "{@file}, line {@line}: {@message}" }
}

// How a handler of rows refuses one.
pub data BadRow { message: Text, unknown: Text? = none }

// Passes each row to `handle`. Columns are found by name, and blank rows are skipped. With
// `check_blank_rows`, one that is below the header must still have as many cells as that.
//
// Two stray quotes make one cell of all the lines between them, so allow line breaks only in a file
// from which a lost row can't cost a folder.
pub fn each_row<T: csv.Csv + Owned>(
  file: Str,
  text: Str,
  trim_cells: Bool = true,
  allow_line_breaks: Bool = false,
  check_blank_rows: Bool = false,
  handle: fn(T) fails BadRow,
) fails Mistake {
  // It reads this text to its end, and decodes every row that isn't blank.
  claim before csv.named_reader(source, _, _) { source == from_header(text, check_blank_rows).1 }
  claim if succeeds { last csv.Reader.next returned false }
  claim before csv.Reader.next(current) {
    csv.Reader.next never called
      or (every cell in current.row { cell.is_blank() })
      or (last csv.Reader.decode(decoded, _) returned _ and decoded.row == current.row)
  }

  // Neither the header nor any row, even a blank one, has swallowed a line.
  claim before csv.Reader.next(current) {
    if not allow_line_breaks {
      is_on_one_line(current.row)
        and every csv.named_reader(_, _, _) returned header { is_on_one_line(header.names) }
    }
  }

  (lines_above, body) = from_header(text, check_blank_rows)
  {
    var reader = read_header(file, body, csv.column_names<T>(), allow_line_breaks)
    options = csv.RecordOptions { trim_cells, unescape_formulas: true }
    while read_row(file, edit reader, allow_line_breaks) {
      if reader.row.all(cell => cell.is_blank()) { continue }
      row = reader.decode<T>(options) catch e {
        hint = if e.hint.is_empty() { "" } else { " ({e.hint})" }
        fail Mistake { file, line: reader.line, message: "{e.column}: {e.message}{hint}" }
      }

      handle(row) catch e {
        fail Mistake { file, line: reader.line, message: e.message, unknown: e.unknown }
      }
    }
  } catch mistake {
    // The reader counts lines from the header.
    fail Mistake { ..mistake, line: lines_above + mistake.line }
  }
}

fn read_header(file: Str, body: Str, columns: [Text], allow_line_breaks: Bool) -> csv.Reader {
  var reader = csv.named_reader(body, separator_of(body, columns)) catch e {
    fail invalid_row(file, 1, allow_line_breaks, e)
  }

  // This comes before the names are trimmed, which would hide a break at either end of one.
  if not allow_line_breaks and reader.names.any(has_line_break) { fail line_break(file, 1) }
  reader.rename_columns(name => name.trim().lower_ascii()) catch e { fail invalid_csv(file, e) }

  // An empty file is refused too, or a list of holds that was lost would protect nothing.
  for column in columns {
    if not reader.names.has(column) {
      fail Mistake { file, line: 1, message: "there is no column named {column}" }
    }
  }

  reader
}

// Returns false at the end of the text.
fn read_row(file: Str, edit reader: csv.Reader, allow_line_breaks: Bool) -> Bool {
  has_row = reader.next() catch e { fail invalid_row(file, reader.line, allow_line_breaks, e) }
  if not allow_line_breaks and reader.row.any(has_line_break) { fail line_break(file, reader.line) }
  has_row
}

spec fn is_on_one_line(cells: [Text]) -> Bool {
  every cell in cells { not cell.has('\n') and not cell.has('\r') }
}

fn has_line_break(text: Str) -> Bool { text.has('\n') or text.has('\r') }

fn lines_of(text: Str) -> List<Str> { text.trim_prefix(byte_order_mark).split('\n').list() }

// Returns how many lines are above the header, and the rest. A text with no header is left whole.
fn from_header(text: Str, check_blank_rows: Bool) -> (Size, Text) {
  claim every line in lines_of(text)[..result.0] { is_blank_row(line) }
  claim if check_blank_rows {
    result.1 == lines_of(text)[result.0..].join("\n")
  } else {
    result.1 == with_blank_rows_emptied(lines_of(text)[result.0..]).join("\n")
  }

  lines = lines_of(text)
  header = lines.find_where(line => not is_blank_row(line)) else 0
  if check_blank_rows { return (header, lines[header..].join("\n")) }
  (header, with_blank_rows_emptied(lines[header..]).join("\n"))
}

// The reader refuses a row of the wrong width, but passes over an empty line, and counts it.
fn with_blank_rows_emptied(lines: [Str]) -> List<Str> {
  claim result.size == lines.size
  claim every at, line in lines {
    result[at] == line or (result[at] == "" and is_blank_row(line))
  }

  var emptied = List<Str>(), is_in_quotes = false
  for line in lines {
    emptied.push(if not is_in_quotes and is_blank_row(line) { "" } else { line })
    if line.count("\"") % 2 == 1 { is_in_quotes = not is_in_quotes }
  }

  emptied
}

const separators = ascii_set(",;")

// The separator isn't known until the header is found, so either will do.
fn is_blank_row(line: Str) -> Bool {
  not has_line_break(line.trim_end())
    and line.split_in(separators).all(cell => unquoted(cell.trim()).is_blank())
}

fn unquoted(cell: Str) -> Str { cell.strip_prefix("\"")?.strip_suffix("\"") else cell }

// In much of Europe, spreadsheets separate cells with semicolons. A heading may have either mark in
// it, so the separator is the one that finds more of the columns.
fn separator_of(text: Str, columns: [Text]) -> csv.Separator {
  (header, _) = text.cut('\n')
  if count_found(columns, header, ';') > count_found(columns, header, ',') { ';' } else { ',' }
}

fn count_found(columns: [Text], header: Str, separator: csv.Separator) -> Int {
  headings = header.split(separator).map(cell => cell.trim().trim_chars("\"").trim().lower_ascii())
  columns.count(column => headings.has(column))
}

fn invalid_csv(file: Str, error: csv.ParseError) -> Mistake {
  Mistake { file, line: error.line, message: "{error.kind.message()}" }
}

// If a row goes wrong below the line where it begins, its line break is the first mistake.
fn invalid_row(file: Str, line: Int, allow_line_breaks: Bool, error: csv.ParseError) -> Mistake {
  if not allow_line_breaks and error.line > line { return line_break(file, line) }
  invalid_csv(file, error)
}

fn line_break(file: Str, line: Int) -> Mistake {
  Mistake { file, line, message: "a cell has a line break, perhaps from a stray quote" }
}
