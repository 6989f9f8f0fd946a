// Reads the quality office's CSV files, and refuses whatever could make a plan mislead.
import csv
import decimal
import time
import unicode
import ./calendar { Period }
import ./shop {
  Approved, Capability, Charge, Gauge, GaugeIndex, Inspection, Lab, LabIndex, Measure, PositiveDays,
}
import ./spelling

const default_interval = 365

pub const due_before_back = "due is before back: give the due date of the new calibration"

pub data Problem { line: Int, message: Text }

// What's wrong with a row. `each_row` adds the line.
data BadRow { message: Text }

type Name = Text where not spelling.standard(it).is_empty(), "can't be blank"

data LabRow { id: Name, turnaround: PositiveDays, shipment_charge: Charge, gauge_charge: Charge? }

data GaugeRow {
  id: Name,
  kind: Name,
  unit: Name,
  low: Measure,
  high: Measure,
  accuracy: Measure,
  due: time.Date,
  interval_days: PositiveDays?,
  back: time.Date?,
  labs: Text?,
  ship_on: time.Date?,
}

data InspectionRow {
  id: Name,
  date: time.Date,
  last_date: time.Date?,
  kind: Name,
  unit: Name,
  low: Measure,
  high: Measure,
  accuracy: Measure,
  gauge: Text?,
}

LabRow is csv.Csv
GaugeRow is csv.Csv { low as "min", high as "max" }
InspectionRow is csv.Csv { low as "min", high as "max" }

pub fn read_labs(text: Str) -> List<Lab> {
  var labs = List<Lab>(), ids = Set<Text>()
  each_row<LabRow>(text, ["gauge_charge"], (row, _) => {
    if row.id.has(';') { fail BadRow { message: "id: can't have a semicolon" } }
    if not ids.add(spelling.key(row.id)) { fail BadRow { message: "lab {row.id} is listed twice" } }

    labs.push(Lab {
      id: row.id,
      turnaround: row.turnaround,
      shipment_charge: row.shipment_charge,
      gauge_charge: row.gauge_charge else 0,
    })
  })

  labs
}

pub fn read_gauges(text: Str, labs: [Lab]) -> List<Gauge> {
  var lab_by_id = Map<Text, LabIndex>()
  for index, lab in labs {
    if lab.id is some(id) { lab_by_id[spelling.key(id)] = index }
  }

  var gauges = List<Gauge>(), ids = Set<Text>()
  each_row<GaugeRow>(text, ["interval_days", "back", "labs", "ship_on"], (row, line) => {
    // One gauge on two rows could be given to two inspections at once.
    if not ids.add(spelling.key(row.id)) {
      fail BadRow { message: "gauge {row.id} is listed twice" }
    }

    gauges.push(row.to_gauge(line, labs, lab_by_id))
  })

  gauges
}

pub fn read_inspections(text: Str, gauges: [Gauge]) -> List<Inspection> {
  var gauge_by_id = Map<Text, GaugeIndex>(), inspections = List<Inspection>()
  for index, gauge in gauges { gauge_by_id[spelling.key(gauge.id)] = index }

  each_row<InspectionRow>(text, ["last_date", "gauge"], (row, line) => {
    inspections.push(row.to_inspection(line, gauge_by_id))
  })

  inspections
}

fn approved_labs(cell: Str, labs: [Lab], lab_by_id: Map<Text, LabIndex>) -> Approved {
  is_blank = spelling.standard(cell).is_empty()
  if labs is [only] and only.id is none {
    if not is_blank {
      fail BadRow { message: "labs: must be blank unless --labs is given" }
    }

    return [0]
  }

  if is_blank { fail BadRow { message: "labs: must name at least one lab" } }

  var approved = List<LabIndex>()
  for typed in cell.split(';') {
    name = spelling.standard(typed)
    if name.is_empty() { fail BadRow { message: "labs: a name is blank" } }
    lab = lab_by_id.get(spelling.key(name)) else fail BadRow { message: "there's no lab {name}" }
    if approved.has(lab) { fail BadRow { message: "lab {name} is named twice" } }
    approved.push(lab)
  }

  approved
}

fn GaugeRow.to_gauge(self, line: Int, labs: [Lab], lab_by_id: Map<Text, LabIndex>) -> Gauge {
  approved = approved_labs(@labs else "", labs, lab_by_id)
  interval = @interval_days else default_interval
  if approved.first_where(lab => interval < labs[lab].turnaround) is some(lab) {
    name = labs[lab].id else "the lab"
    fail BadRow { message: "a {interval}-day calibration would run out before {name} returns it" }
  }

  if @back is some(back) and @due < back { fail BadRow { message: due_before_back } }

  Gauge {
    id: @id,
    capability: capability(@kind, @unit, @low, @high, @accuracy),
    due: @due.day_number(),
    interval,
    back: @back.map(date => Int(date.day_number())),
    ship_on: @ship_on.map(date => Int(date.day_number())),
    labs: approved,
    line,
  }
}

fn InspectionRow.to_inspection(self, line: Int, gauge_by_id: Map<Text, GaugeIndex>) -> Inspection {
  first = @date.day_number()
  last = (@last_date else @date).day_number()
  if last < first { fail BadRow { message: "last_date is before date" } }

  var usual_gauge: GaugeIndex? = none
  if @gauge is some(id) and not spelling.standard(id).is_empty() {
    usual_gauge = gauge_by_id.get(spelling.key(id))
      else fail BadRow { message: "there's no gauge {id}" }
  }

  Inspection {
    id: @id,
    days: Period { first, last },
    need: capability(@kind, @unit, @low, @high, @accuracy),
    usual_gauge,
    line,
  }
}

// A kind and a unit keep their case, since thread 6H isn't thread 6h, and mN isn't MN.
fn capability(kind: Str, unit: Str, low: Measure, high: Measure, accuracy: Measure) -> Capability {
  if low > high { fail BadRow { message: "min is above max" } }
  if accuracy <= 0 { fail BadRow { message: "accuracy must be above 0" } }
  Capability {
    kind: spelling.standard(kind),
    unit: spelling.standard_unit(unit),
    low,
    high,
    accuracy,
  }
}

fn each_row<T: csv.Csv + Owned>(
  text: Str,
  optional_columns: [Str],
  handle: fn(T, Int) fails BadRow,
) {
  names = read_header(text, csv.column_names<T>(), optional_columns)

  // A reader that knew the names would refuse a row of the wrong length without showing its cells.
  var reader = csv.reader(text, ',')
  _ = reader.next() catch e { fail syntax_problem(e) }
  loop {
    has_row = reader.next() catch e { fail syntax_problem(e) }
    if not has_row { return }

    {
      check_shape(reader.row, names.size)
      cells = List.filled_by(names.size, at => tidy(reader.row[at], names[at]))
      if cells.all(cell => cell.is_blank()) { continue }
      handle(decode<T>(names, cells, optional_columns), reader.line)
    } catch e {
      fail Problem { line: reader.line, message: e.message }
    }
  }
}

fn read_header(text: Str, columns: [Text], optional_columns: [Str]) -> List<Text> {
  var reader = csv.named_reader(text, ',') catch e { fail syntax_problem(e) }
  reader.rename_columns(name => unicode.trim(name).lower_ascii()) catch e { fail syntax_problem(e) }
  check_header(reader.names, columns, optional_columns) catch e {
    fail Problem { line: reader.line, message: e.message }
  }

  reader.names
}

// Unknown columns are refused, or a misspelled interval_days would silently become the default.
fn check_header(names: [Text], columns: [Text], optional_columns: [Str]) {
  for column in columns {
    if not names.has(column) and not optional_columns.has(column) {
      fail BadRow { message: "the column {column} is missing" }
    }
  }

  for name in names {
    if name != "note" and not columns.has(name) {
      fail BadRow { message: "unknown column \"{name}\" (expected {columns.join(", ")} or note)" }
    }
  }
}

// Two rows have twice the header's commas. So if quotes join them into a row of the right length,
// half of those are left inside its cells.
fn check_shape(cells: [Text], column_count: Size) {
  spans_lines = cells.any(cell => cell.has('\n') or cell.has('\r'))
  if spans_lines and cells.sum(cell => cell.count(",")) >= column_count - 1 {
    fail BadRow {
      message: "a stray quote may have joined rows: "
        + "this one spans several lines, and its cells hold enough commas for another",
    }
  }

  if cells.size != column_count {
    fail BadRow { message: "{csv.ErrorKind.wrong_cell_count.message()}" }
  }
}

fn tidy(cell: Str, column: Str) -> Text {
  trimmed = spelling.trim(cell)

  // The CSV library refuses a positive exponent, so a measure is written out in full for it.
  if column is "min" | "max" | "accuracy" and read_measure(trimmed) is some(measure) {
    return measure.text()
  }

  trimmed
}

// Unlike `Measure.read`, this takes an exponent of any length.
fn read_measure(text: Str) -> Measure? {
  written = try decimal.split(text)
  (digits, scale) = written.significant()
  if digits.is_empty() { return 0 }

  magnitude = i128(try digits.to_u64())
  signed = if written.is_negative { -magnitude } else { magnitude }
  Measure.units(try decimal.from_digits(signed, scale, Measure.places))
}

// The library only makes records from text, so this gives it a file of one row.
fn decode<T: csv.Csv + Owned>(names: [Text], cells: [Text], optional_columns: [Str]) -> T {
  var text = ""
  csv.add_exact_row(edit text, names, ',')
  csv.add_exact_row(edit text, cells, ',')
  var reader = csv.named_reader(text, ',') catch _ { panic("the header was just written") }
  _ = reader.next() catch _ { panic("the row was just written") }
  options = csv.RecordOptions { allow_missing: optional_columns }
  reader.decode<T>(options) catch e { fail BadRow { message: "{e.column}: {e.message}" } }
}

fn syntax_problem(error: csv.ParseError) -> Problem {
  Problem { line: error.line, message: "{error.kind.message()}" }
}
