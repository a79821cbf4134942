// Reads the CSV files that people keep in spreadsheets.
import csv

// Without this at the start of a file, Excel garbles letters that aren't ASCII.
pub const byte_order_mark: Str = "\u{feff}"

// A mistake in one of the files.
pub data Mistake { file: Text, line: Int, message: Text }

pub Mistake is Shown {
  fn text(self) -> Text { "{@file}, line {@line}: {@message}" }
}

// How a handler of rows refuses one.
pub data BadRow { message: Text }

// Passes each row to `handle`. Columns are found by name, and blank rows are skipped.
pub fn each_row<T: csv.Csv + Owned>(
  file: Str,
  text: Str,
  trim_cells: Bool = true,
  handle: fn(T) fails BadRow,
) fails Mistake {
  // It reads this text to its end, and decodes every row that isn't blank.
  claim before csv.named_reader(source, _, _) { source == from_header(text).1 }
  claim if succeeds { last csv.Reader.next returned false }
  claim before csv.Reader.next(current) {
    csv.Reader.next never called
      or (every cell in current.row { cell.is_blank() })
      or (last csv.Reader.decode(decoded, _) returned _ and decoded.row == current.row)
  }

  (lines_above, body) = from_header(text)
  separator = separator_of(body, csv.column_names<T>())
  {
    var reader = csv.named_reader(body, separator) catch e { fail invalid_csv(file, e) }
    reader.rename_columns(name => name.trim().lower_ascii()) catch e { fail invalid_csv(file, e) }

    // An empty file is refused too, or a list of holds that was lost would protect nothing.
    for column in csv.column_names<T>() {
      if not reader.names.has(column) {
        fail Mistake { file, line: 1, message: "there is no column named {column}" }
      }
    }

    options = csv.RecordOptions { trim_cells, unescape_formulas: true }
    while (reader.next() catch e { fail invalid_csv(file, e) }) {
      if reader.row.all(cell => cell.is_blank()) { continue }
      row = reader.decode<T>(options) catch e {
        hint = if e.hint.is_empty() { "" } else { " ({e.hint})" }
        fail Mistake { file, line: reader.line, message: "{e.column}: {e.message}{hint}" }
      }

      handle(row) catch e { fail Mistake { file, line: reader.line, message: e.message } }
    }
  } catch mistake {
    // The reader counts lines from the header.
    fail Mistake { ..mistake, line: lines_above + mistake.line }
  }
}

fn lines_of(text: Str) -> List<Str> { text.trim_prefix(byte_order_mark).split('\n').list() }

// Returns how many lines are above the header, and the rest. A text with no header is left whole.
fn from_header(text: Str) -> (Size, Text) {
  claim every line in lines_of(text)[..result.0] { is_blank_row(line) }
  claim result.1 == lines_of(text)[result.0..].join("\n")

  lines = lines_of(text)
  header = lines.find_where(line => not is_blank_row(line)) else 0
  (header, lines[header..].join("\n"))
}

const separators = ascii_set(",;")

// The separator isn't known until the header is found, so either will do.
fn is_blank_row(line: Str) -> Bool {
  line.split_in(separators).all(cell => unquoted(cell.trim()).is_blank())
}

fn unquoted(cell: Str) -> Str { cell.strip_prefix("\"")?.strip_suffix("\"") else cell }

// In much of Europe, spreadsheets separate cells with semicolons. A heading may have either mark in
// it, so the separator is the one that finds more of the columns.
fn separator_of(text: Str, columns: [Text]) -> csv.Separator {
  (header, _) = text.cut('\n')
  if count_found(columns, header, ';') > count_found(columns, header, ',') { ';' } else { ',' }
}

fn count_found(columns: [Text], header: Str, separator: csv.Separator) -> Int {
  headings = header.split(separator).map(cell => cell.trim().trim_chars("\"").trim().lower_ascii())
  columns.count(column => headings.has(column))
}

fn invalid_csv(file: Str, error: csv.ParseError) -> Mistake {
  Mistake { file, line: error.line, message: "{error.kind.message()}" }
}
