// Reads the shop from the quality office's three files, and refuses whatever could make a plan
// mislead. This says what the files mean, and csv_rows.stet has the mechanics.
import cli
import csv
import io
import time
import ./calendar { Period }
import ./csv_rows { BadRow, Columns }
import ./kinds { Kinds }
import ./options { Options }
import ./refusals { Refusal, place }
import ./shop {
  Approved, Capability, Charge, Gauge, GaugeIndex, Inspection, Lab, LabIndex, Measure, PositiveDays,
  Shop,
}
import ./spelling

const default_interval = 365

type Name = Text where not spelling.looks_blank(it), "can't be blank"

data LabRow { id: Name, turnaround: PositiveDays, shipment_charge: Charge, gauge_charge: Charge? }

data GaugeRow {
  id: Name,
  kind: Name,
  unit: Name,
  low: Measure,
  high: Measure,
  accuracy: Measure,
  due: time.Date,
  interval_days: PositiveDays?,
  back: time.Date?,
  labs: Text?,
  ship_on: time.Date?,
}

data InspectionRow {
  id: Name,
  date: time.Date,
  last_date: time.Date?,
  kind: Name,
  unit: Name,
  low: Measure,
  high: Measure,
  accuracy: Measure,
  gauge: Text?,
}

LabRow is csv.Csv
GaugeRow is csv.Csv { low as "min", high as "max" }
InspectionRow is csv.Csv { low as "min", high as "max" }

const measures: List<Text> = ["min", "max", "accuracy"]
const lab_columns = Columns { optional: ["gauge_charge"] }
const gauge_columns = Columns { optional: ["interval_days", "back", "labs", "ship_on"], measures }
const inspection_columns = Columns { optional: ["last_date", "gauge"], measures }

// A shop with several faults is refused for the first that these steps meet.
pub fn read_shop(options: Options) -> Shop {
  labs = if options.labs is some(file) {
    read_file(file, text => read_labs(text))
  } else {
    [only_lab(options)]
  }

  var gauges = read_file(options.gauges, text => read_gauges(text, labs))
  var inspections = read_file(options.inspections, text => read_inspections(text, gauges))

  var known = Kinds()
  for edit gauge in gauges {
    check_spelling(edit gauge.capability, edit known, place(options.gauges, gauge.line))
  }

  for edit job in inspections {
    check_spelling(edit job.need, edit known, place(options.inspections, job.line))
  }

  closed = Set.of(options.closed.map(date => Int(date.day_number())))
  Shop { gauges, inspections, labs, closed }
}

fn read_file<T: Owned>(file: cli.File, parse: fn(Str) -> T fails csv_rows.Problem) -> T {
  text = io.read_text(file.path()) catch e { fail Refusal { message: "{e.unquoted()}" } }
  parse(text) catch e { fail refusals.on_line(file, e.line, e.message) }
}

fn only_lab(options: Options) -> Lab {
  Lab {
    id: none,
    turnaround: options.turnaround else panic("it's required without --labs"),
    shipment_charge: options.shipment_charge else panic("it's required without --labs"),
    gauge_charge: options.gauge_charge else 0,
  }
}

// Refuses a kind or a unit whose capitals have changed, and gives the kind its first spelling.
fn check_spelling(edit measured: Capability, edit known: Kinds, at: Str) {
  measured.kind = known.check_kind(measured.kind, at)
  known.check_unit(measured.kind, measured.unit, at)
}

fn read_labs(text: Str) -> List<Lab> {
  var labs = List<Lab>(), ids = Set<Text>()
  csv_rows.for_each<LabRow>(text, lab_columns, (row, _) => {
    if row.id.has(';') { fail BadRow { message: "id: can't have a semicolon" } }
    if not ids.add(spelling.key(row.id)) { fail BadRow { message: "lab {row.id} is listed twice" } }

    labs.push(Lab {
      id: row.id,
      turnaround: row.turnaround,
      shipment_charge: row.shipment_charge,
      gauge_charge: row.gauge_charge else 0,
    })
  })

  labs
}

fn read_gauges(text: Str, labs: [Lab]) -> List<Gauge> {
  var lab_by_id = Map<Text, LabIndex>()
  for index, lab in labs {
    if lab.id is some(id) { lab_by_id[spelling.key(id)] = index }
  }

  var gauges = List<Gauge>(), ids = Set<Text>()
  csv_rows.for_each<GaugeRow>(text, gauge_columns, (row, line) => {
    // One gauge on two rows could be given to two inspections at once.
    if not ids.add(spelling.key(row.id)) {
      fail BadRow { message: "gauge {row.id} is listed twice" }
    }

    gauges.push(row.to_gauge(line, labs, lab_by_id))
  })

  gauges
}

fn read_inspections(text: Str, gauges: [Gauge]) -> List<Inspection> {
  var gauge_by_id = Map<Text, GaugeIndex>(), inspections = List<Inspection>()
  for index, gauge in gauges { gauge_by_id[spelling.key(gauge.id)] = index }

  csv_rows.for_each<InspectionRow>(text, inspection_columns, (row, line) => {
    inspections.push(row.to_inspection(line, gauge_by_id))
  })

  inspections
}

fn approved_labs(cell: Str, labs: [Lab], lab_by_id: Map<Text, LabIndex>) -> Approved {
  is_blank = spelling.looks_blank(cell)
  if labs is [only] and only.id is none {
    if not is_blank {
      fail BadRow { message: "labs: must be blank unless --labs is given" }
    }

    return [0]
  }

  if is_blank { fail BadRow { message: "labs: must name at least one lab" } }

  var approved = List<LabIndex>()
  for typed in cell.split(';') {
    if spelling.looks_blank(typed) { fail BadRow { message: "labs: a name is blank" } }
    name = spelling.standard(typed)
    lab = lab_by_id.get(spelling.key(name)) else fail BadRow { message: "there's no lab {name}" }
    if approved.has(lab) { fail BadRow { message: "lab {name} is named twice" } }
    approved.push(lab)
  }

  approved
}

fn GaugeRow.to_gauge(self, line: Int, labs: [Lab], lab_by_id: Map<Text, LabIndex>) -> Gauge {
  approved = approved_labs(@labs else "", labs, lab_by_id)
  interval = @interval_days else default_interval
  if approved.first_where(lab => interval < labs[lab].turnaround) is some(lab) {
    name = labs[lab].id else "the lab"
    fail BadRow { message: "a {interval}-day calibration would run out before {name} returns it" }
  }

  if @back is some(back) and @due < back { fail BadRow { message: refusals.due_before_back } }

  Gauge {
    id: @id,
    capability: capability(@kind, @unit, @low, @high, @accuracy),
    due: @due.day_number(),
    interval,
    back: @back.map(date => Int(date.day_number())),
    ship_on: @ship_on.map(date => Int(date.day_number())),
    labs: approved,
    line,
  }
}

fn InspectionRow.to_inspection(self, line: Int, gauge_by_id: Map<Text, GaugeIndex>) -> Inspection {
  first = @date.day_number()
  last = (@last_date else @date).day_number()
  if last < first { fail BadRow { message: "last_date is before date" } }

  var usual_gauge: GaugeIndex? = none
  if @gauge is some(id) and not spelling.looks_blank(id) {
    usual_gauge = gauge_by_id.get(spelling.key(id))
      else fail BadRow { message: "there's no gauge {id}" }
  }

  Inspection {
    id: @id,
    days: Period { first, last },
    need: capability(@kind, @unit, @low, @high, @accuracy),
    usual_gauge,
    line,
  }
}

// A kind and a unit keep their case, since thread 6H isn't thread 6h, and mN isn't MN.
fn capability(kind: Str, unit: Str, low: Measure, high: Measure, accuracy: Measure) -> Capability {
  if low > high { fail BadRow { message: "min is above max" } }
  if accuracy <= 0 { fail BadRow { message: "accuracy must be above 0" } }
  Capability {
    kind: spelling.standard(kind),
    unit: spelling.standard_unit(unit),
    low,
    high,
    accuracy,
  }
}
