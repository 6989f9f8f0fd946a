// Turns a CSV file into records, a row at a time. What the rows mean is left to input.stet.
import csv
import decimal
import unicode
import ./shop { Measure }
import ./spelling

pub data Problem { line: Int, message: Text }

// What's wrong with a row. `for_each` adds the line.
pub data BadRow { message: Text }

// A record's fields give its columns. These say which may be left out, and which hold a Measure.
pub data Columns { optional: List<Text>, measures: List<Text> = [] }

// Passes on each row that isn't blank, with the line that it starts on.
pub fn for_each<T: csv.Csv + Owned>(text: Str, columns: Columns, handle: fn(T, Int) fails BadRow) {
  optional_columns = columns.optional.map(name => name[..])
  names = read_header(text, csv.column_names<T>(), optional_columns)
  holds_measure = names.map(name => columns.measures.has(name))

  // A reader that knew the names would refuse a row of the wrong length without showing its cells.
  var reader = csv.reader(text, ',')
  _ = reader.next() catch e { fail syntax_problem(e) }
  loop {
    has_row = reader.next() catch e { fail syntax_problem(e) }
    if not has_row { return }

    {
      check_shape(reader.row, names.size)
      cells = List.filled_by(names.size, at => tidy_cell(reader.row[at], holds_measure[at]))
      if cells.all(cell => cell.is_blank()) { continue }
      handle(decode<T>(names, cells, optional_columns), reader.line)
    } catch e {
      fail Problem { line: reader.line, message: e.message }
    }
  }
}

fn read_header(text: Str, columns: [Text], optional_columns: [Str]) -> List<Text> {
  var reader = csv.named_reader(text, ',') catch e { fail syntax_problem(e) }
  reader.rename_columns(name => tidy_column_name(name)) catch e { fail syntax_problem(e) }
  check_header(reader.names, columns, optional_columns) catch e {
    fail Problem { line: reader.line, message: e.message }
  }

  reader.names
}

// Unknown columns are refused, or a misspelled interval_days would silently become the default.
fn check_header(names: [Text], columns: [Text], optional_columns: [Str]) {
  for column in columns {
    if not names.has(column) and not optional_columns.has(column) {
      fail BadRow { message: "the column {column} is missing" }
    }
  }

  for name in names {
    if name != "note" and not columns.has(name) {
      fail BadRow { message: "unknown column \"{name}\" (expected {columns.join(", ")} or note)" }
    }
  }
}

// Two rows have twice the header's commas. So if quotes join them into a row of the right length,
// half of those are left inside its cells.
fn check_shape(cells: [Text], column_count: Size) {
  spans_lines = cells.any(cell => cell.has('\n') or cell.has('\r'))
  if spans_lines and cells.sum(cell => cell.count(",")) >= column_count - 1 {
    fail BadRow {
      message: "a stray quote may have joined rows: "
        + "this one spans several lines, and its cells hold enough commas for another",
    }
  }

  if cells.size != column_count {
    fail BadRow { message: "{csv.ErrorKind.wrong_cell_count.message()}" }
  }
}

// A column's name only has to be recognized, so it loses any whitespace at its ends, even a line
// break. A cell is data, so it loses only spaces and tabs, and its column judges the rest.
fn tidy_column_name(name: Str) -> Text { unicode.trim(name).lower_ascii() }

fn tidy_cell(cell: Str, holds_measure: Bool) -> Text {
  trimmed = spelling.trim(cell)

  // The CSV library refuses a positive exponent, so a measure is written out in full for it.
  if holds_measure and read_measure(trimmed) is some(measure) { return measure.text() }
  trimmed
}

// Unlike `Measure.read`, this takes an exponent of any length.
fn read_measure(text: Str) -> Measure? {
  written = try decimal.split(text)
  (digits, scale) = written.significant()
  if digits.is_empty() { return 0 }

  magnitude = i128(try digits.to_u64())
  signed = if written.is_negative { -magnitude } else { magnitude }
  Measure.units(try decimal.from_digits(signed, scale, Measure.places))
}

// The library only makes records from text, so this gives it a file of one row.
fn decode<T: csv.Csv + Owned>(names: [Text], cells: [Text], optional_columns: [Str]) -> T {
  var text = ""
  csv.add_exact_row(edit text, names, ',')
  csv.add_exact_row(edit text, cells, ',')
  var reader = csv.named_reader(text, ',') catch _ { panic("the header was just written") }
  _ = reader.next() catch _ { panic("the row was just written") }
  options = csv.RecordOptions { allow_missing: optional_columns }
  reader.decode<T>(options) catch e { fail BadRow { message: "{e.column}: {e.message}" } }
}

fn syntax_problem(error: csv.ParseError) -> Problem {
  Problem { line: error.line, message: "{error.kind.message()}" }
}
