import sim
import ./csv_rows { Problem }
import ./fixtures { any_padding, gauge_due, inspection_on, micrometer, retyped, weekly_lab }

fn gauges_in(rows: Str) -> List<Gauge> {
  read_gauges("id,kind,unit,min,max,accuracy,due,interval_days,back\n{rows}", [weekly_lab()])
}

fn inspections_in_shop(rows: Str, gauges: [Gauge]) -> List<Inspection> {
  read_inspections("id,date,last_date,kind,unit,min,max,accuracy,gauge\n{rows}", gauges)
}

fn inspections_in(rows: Str) -> List<Inspection> { inspections_in_shop(rows, [gauge_due(9)]) }

fn refusal<T>(attempt: fn() -> T fails Problem) -> Text {
  _ = attempt() catch e { return "{e.line}: {e.message}" }
  "accepted"
}

test "reads a spreadsheet's export, in any order of columns" {
  text = "\u{feff}Due, ID ,Note,kind,unit,min,max,accuracy\r\n"
    + "1970-01-10, G ,\"worn, but fine\",Micrometer,mm,0,25.0,0.002\r\n,,,,,,,\r\n"
  expect read_gauges(text, [weekly_lab()])
    == [gauge_due(9, Capability { ..micrometer(), kind: "Micrometer" })]
}

test "reads the optional cells, and takes blanks for them" {
  expect gauges_in("G,micrometer,mm,0,25,0.002,1970-01-10, , ") == [gauge_due(9)]
  expect gauges_in("G,micrometer,mm,0,25,0.002,1970-01-10,90,1970-01-05")
    == [Gauge { ..gauge_due(9), interval: 90, back: 4 }]
  expect inspections_in("I,1970-01-02,,micrometer,mm,0,25,0.002,") == [inspection_on(1, 1)]
  expect inspections_in("I,1970-01-02,1970-01-04,micrometer,mm,0,25,0.002,g")
    == [inspection_on(1, 3, usual_gauge: 0)]
}

test "a bad gauge is refused, with its line" {
  (row, message) = each(
    ("g,m,mm,0,25,0.1,2027-01-01,,", "gauge g is listed twice"),
    (",m,mm,0,25,0.1,2027-01-01,,", "id: can't be blank"),
    ("H,m,mm,26,25,0.1,2027-01-01,,", "min is above max"),
    ("H,m,mm,0,25,0,2027-01-01,,", "accuracy must be above 0"),
    (
      "H,m,mm,0,25,0.0000000014,2027-01-01,,",
      "accuracy: must be a number with at most 9 decimal places",
    ),
    ("H,m,mm,0,25,0.1,2027-02-29,,", "due: must be a date, such as 2026-01-02"),
    (
      "H,m,mm,0,25,0.1,2027-01-01,6,",
      "a 6-day calibration would run out before the lab returns it",
    ),
    (
      "H,m,mm,0,25,0.1,2027-01-01,,2027-01-02",
      "due is before back: give the due date of the new calibration",
    ),
    ("H,m,mm", "a row has a different number of cells than the header"),
  )
  expect refusal(() => gauges_in("G,m,mm,0,25,0.1,2027-01-01,,\n{row}")) == "3: {message}"
}

test "a bad inspection is refused, with its line" {
  expect refusal(() => inspections_in("I,2027-01-02,2027-01-01,m,mm,0,25,0.1,"))
    == "2: last_date is before date"
  expect refusal(() => inspections_in("I,2027-01-02,,m,mm,0,25,0.1,H")) == "2: there's no gauge H"
}

test "a missing or misspelled column is refused" {
  expect refusal(() => read_gauges("", [weekly_lab()])) == "1: the column id is missing"
  expect refusal(() => read_gauges("id,kind,unit,min,max,accuracy,due,interval", [weekly_lab()]))
    .starts_with("1: unknown column \"interval\"")
}

type SampleName = Int where 0 <= it < 4
const sample_names: List<Text> = ["\u{b5}m", "k\u{3a9}", "\u{c5}", "lbf in"]

fn gauge_row(name: Str) -> Text {
  "{retyped(name)},{retyped(name)},{retyped(name)},0,25,0.1,2027-01-01,,\n"
}

test "ids, kinds and units match exactly when they look the same" (a: SampleName, b: SampleName) {
  gauges = gauges_in(sample_names.map(each => gauge_row(each)).join(""))
  name = sample_names[a]
  job = inspections_in_shop(
    "I,2027-01-01,,{retyped(name)},{retyped(name)},0,25,0.1,{retyped(name)}",
    gauges,
  )[0]
  expect job.usual_gauge == a
  expect (gauges[b].capability.kind == job.need.kind) == (a == b)
  expect (gauges[b].capability.unit == job.need.unit) == (a == b)

  pair = gauge_row(name) + gauge_row(sample_names[b])
  expect refusal(() => gauges_in(pair)).ends_with("is listed twice") == (a == b)
}

type NameColumn = Int where 0 <= it < 3

test "a name that looks blank is refused" (column: NameColumn) {
  var names: List<Text> = ["id", "kind", "unit"]
  blanked = replace(edit names[column], any_padding())
  expect refusal(() => gauges_in("{names.join(",")},0,25,0.1,2027-01-01,,"))
    == "2: {blanked}: can't be blank"
}

test "units that look different stay different" {
  (a, b) = each(("mN", "MN"), ("m s", "ms"), ("10³ N", "103 N"), ("\u{b5}m", "um"))
  gauges = gauges_in("A,m,{a},0,25,0.1,2027-01-01,,\nB,m,{b},0,25,0.1,2027-01-01,,")
  expect gauges[0].capability.unit == a and gauges[1].capability.unit == b
}

fn labs_in(rows: Str) -> List<Lab> {
  read_labs("id,turnaround,shipment_charge,gauge_charge\n{rows}")
}

test "reads labs, whose gauge charge is 0 if it's blank or left out" {
  north = Lab { id: "North", turnaround: 7, shipment_charge: 40.25, gauge_charge: 0 }
  expect labs_in("North,7,40.25,\nRush,3652425,0,1000000000") == [
    north,
    Lab { id: "Rush", turnaround: 3_652_425, shipment_charge: 0, gauge_charge: 1_000_000_000 },
  ]
  expect read_labs("Shipment_Charge,note, ID ,turnaround\n40.25,slow, North ,7") == [north]
}

test "a bad lab is refused, with its line" {
  (row, message) = each(
    ("\u{200b},7,40,", "id: can't be blank"),
    ("NORTH\u{200b},7,40,", "lab NORTH\u{200b} is listed twice"),
    ("A;B,7,40,", "id: can't have a semicolon"),
    ("A,0,40,", "turnaround: must be 1 to 3652425"),
    ("A,3652426,40,", "turnaround: must be 1 to 3652425"),
    ("A,7,-1,", "shipment_charge: must be 0 to 1000000000"),
    ("A,7,,", "shipment_charge: is empty, but must be a number with at most 2 decimal places"),
    ("A,7,40,1000000000.01", "gauge_charge: must be 0 to 1000000000"),
    ("A,7,40,0.001", "gauge_charge: must be a number with at most 2 decimal places"),
  )
  expect refusal(() => labs_in("North,7,40,\n{row}")) == "3: {message}"
}

// The gauge isn't due for a long time, and its calibration lasts ten days.
fn approved_by(cell: Str, labs: [Lab]) -> List<LabIndex> {
  header = "id,kind,unit,min,max,accuracy,due,interval_days,labs"
  read_gauges("{header}\nG,m,mm,0,25,0.1,2999-01-01,10,{cell}", labs)[0].labs
}

fn three_labs() -> List<Lab> { labs_in("North,10,40,\nNorth rush,2,90,\nSlow,11,20,") }

test "a gauge's labs keep their order, and match as gauge ids do" (_seed: u8) {
  expect approved_by("{retyped("north RUSH")};{retyped("NORTH")}", three_labs()) == [1, 0]
}

test "a bad list of labs is refused, with its line" {
  (cell, message) = each(
    ("", "labs: must name at least one lab"),
    ("\u{200b}", "labs: must name at least one lab"),
    ("North; East side", "there's no lab East side"),
    ("North;North rush;north", "lab north is named twice"),
    ("North;", "labs: a name is blank"),
    (";North", "labs: a name is blank"),
    ("North; \u{200b};North rush", "labs: a name is blank"),
    ("North;slow", "a 10-day calibration would run out before Slow returns it"),
  )
  expect refusal(() => approved_by(cell, three_labs())) == "2: {message}"
}

test "a labs file with one lab, or none, doesn't excuse a gauge from naming one" {
  labs = labs_in(each("", "North,7,40,"))
  expect refusal(() => approved_by("", labs)) == "2: labs: must name at least one lab"
}

test "without a labs file, the labs column has to be blank" {
  expect approved_by(each("", " \u{200b}"), [weekly_lab()]) == [0]
  expect refusal(() => approved_by(each("North", ";"), [weekly_lab()]))
    == "2: labs: must be blank unless --labs is given"
}

type Sheet = gauges | inspections | labs

// Has a header, and then three complete rows.
fn Sheet.cells(self) -> List<List<Text>> {
  (header, row) = match self {
    :gauges => (
      "id,kind,unit,min,max,accuracy,due,interval_days,back,labs,ship_on,note",
      "m,mm,0,25,0.1,2027-01-01,90,,,,worn",
    )
    :inspections =>
      ("id,note,date,last_date,kind,unit,min,max,accuracy,gauge", "rush,2027-01-01,,m,mm,0,25,0.1,")
    :labs => ("id,turnaround,shipment_charge,gauge_charge,note", "7,40,,slow")
  }

  lines: List<Text> = [header, "A,{row}", "B,{row}", "C,{row}"]
  lines.map(line => line.split(',').map(cell => Text(cell)))
}

fn file_of(cells: [List<Text>], line_ending: Str = "\n") -> Text {
  cells.map(row => row.join(",")).join(line_ending)
}

// Returns all that's read from each row.
fn Sheet.read(self, text: Str) -> List<Text> {
  match self {
    :gauges => read_gauges(text, [weekly_lab()]).map(gauge => "{gauge}")
    :inspections => read_inspections(text, []).map(inspection => "{inspection}")
    :labs => read_labs(text).map(lab => "{lab}")
  }
}

type StrayQuote = ditto | opening | closing

test "wherever quotes stray, a file is refused or has all of its rows" (
  sheet: Sheet,
  strays: List<(StrayQuote, StrayQuote)>,
) {
  var cells = sheet.cells()
  for (first, second) in strays.first_items(2) {
    // Quotes that are in one column are the likeliest to leave a row that looks complete.
    column = Sim.below(cells[0].size)
    for stray in [first, second] {
      edit cell = cells[1 + Sim.below(3)][if Sim.below(4) == 0 { Sim.below(5) } else { column }]
      cell = match stray {
        :ditto => "\""
        :opening => "\"{cell}"
        :closing => "{cell}\""
      }
    }
  }

  text = file_of(cells[..2]) + sim.one_of(["\n", "\r\n", "\r"]) + file_of(cells[2..])
  rows = sheet.read(text) catch _ { return }
  expect rows.size == 3
}

// A second mark that's further left than the first leaves too few commas, and too many cells.
test "ditto marks in any two rows are refused at the first, whether or not the cells add up" {
  sheet = each(Sheet.all)
  var cells = sheet.cells()
  (first, second) = each((1, 2), (1, 3), (2, 3))
  column = each(0..cells[0].size)
  cells[first][column] = "\""
  cells[second][each(column..cells[0].size)] = "\""
  expect refusal(() => sheet.read(file_of(cells, "\r\n")))
    .starts_with("{first + 1}: a stray quote may have joined rows")
}

test "a row of several lines is read if its cells have fewer commas between them than the header" {
  sheet = each(Sheet.all)
  var cells = sheet.cells()
  note = cells[0].find("note") else panic("each sheet has notes")
  (gap, shortfall) = (each("\n", "\r\n", "\r", " "), each(0, 1))
  cells[2][0] = `"B,1"`
  cells[2][note] = "\"worn{gap}{",".repeat(cells[0].size - 2 - shortfall)}\""
  if gap == " " or shortfall > 0 {
    expect sheet.read(file_of(cells)).size == 3
  } else {
    expect refusal(() => sheet.read(file_of(cells))).starts_with("3: a stray quote")
  }
}

fn Sheet.outcome(self, cells: [List<Text>]) -> List<Text> {
  @read(file_of(cells)) catch e { ["{e.line}: {e.message}"] }
}

fn any_spaces() -> Text {
  List
    .filled_by(Sim.below(3), _ => Text(sim.one_of([" ", "\u{a0}", "\u{2007}", "\u{202f}"])))
    .join("")
}

test "no spaces around any cell or column's name change what's read, or why it's refused" (
  sheet: Sheet,
  has_blank_cell: Bool,
  has_blank_row: Bool,
) {
  var cells = sheet.cells()
  if has_blank_cell { cells[2][Sim.below(cells[0].size)] = "" }
  if has_blank_row { cells[1] = cells[1].map(_ => Text("")) }
  padded = cells.map(row => row.map(cell => any_spaces() + cell + any_spaces()))
  expect sheet.outcome(padded) == sheet.outcome(cells)
}

test "a column's name loses any whitespace at its ends, but a cell only spaces and tabs" {
  (padding, is_trimmed) = each(("\t", true), ("\n", false), ("\u{2003}", false))
  expect read_labs("\"id{padding}\",turnaround,shipment_charge\n\"North{padding}\",7,40")[0].id
    == if is_trimmed { "North" } else { "North{padding}" }
}

test "a usual gauge that looks blank is none" (_seed: u8) {
  expect inspections_in("I,1970-01-02,,micrometer,mm,0,25,0.002,{any_padding()}")
    == [inspection_on(1, 1)]
}

test "a no-break space inside a cell stays there" {
  expect gauges_in("G\u{a0}1,m,mm,0,25,0.1,2027-01-01,,")[0].id == "G\u{a0}1"
}

fn capabilities_with(low: Str, high: Str, accuracy: Str) -> [Capability; 2] {
  cells = "micrometer,mm,{low},{high},{accuracy}"
  [
    gauges_in("G,{cells},2027-01-01,,")[0].capability,
    inspections_in("I,2027-01-01,,{cells},")[0].need,
  ]
}

// Writes a number of billionths with the decimal point anywhere, and the exponent that goes with
// it.
fn any_notation(billionths: Int) -> Text {
  zeros = Sim.below(25)
  digits = "0".repeat(Sim.below(25)) + "{billionths}".trim_prefix("-") + "0".repeat(zeros)
  point = Sim.below(digits.size + 1)
  exponent = digits.size - point - zeros - 9
  signs = [billionths, exponent].map(n => if n < 0 { "-" } else { sim.one_of(["", "+"]) })
  "{signs[0]}{digits[..point]}.{digits[point..]}"
    + "{sim.one_of(["E", "e"])}{signs[1]}{exponent.abs().zero_pad(Sim.below(6))}"
}

type Positive = Int where it > 0

test "a range and an accuracy are read exactly, in any notation" (
  a: Int,
  b: Int,
  accuracy: Positive,
) {
  (low, high) = (min(a, b), max(a, b))
  expected = micrometer(Measure.units(low), Measure.units(high), Measure.units(accuracy))
  expect capabilities_with(any_notation(low), any_notation(high), any_notation(accuracy))
    == [expected, expected]
}

test "the limits are on a number's value, and not on its exponent" {
  (typed, low): (Text, Measure) = each(
    ("-9.223372036854775808E9", Measure.units(Int.min_value())),
    ("10E-10", 0.000000001),
    ("0E+99999999999999999999", 0),
    ("0.{"0".repeat(1_000)}1E1001", 1),
    ("1{"0".repeat(1_000)}E-1000", 1),
  )
  expect capabilities_with(typed, "25", "0.002") == [micrometer(low), micrometer(low)]
}

test "a number that's too fine, too large or malformed is refused" {
  typed = each(
    "1E-10",
    "1.0000000001E0",
    "1E10",
    "9.223372036854775808E9",
    "18446744073.709551616E0",
    "1E99999999999999999999",
    "1E-99999999999999999999",
    "1E",
    "E1",
    "1E+",
    "1E1.0",
    "1 E1",
    "inf",
  )
  expect refusal(() => capabilities_with("0", typed, "1"))
    == "2: max: must be a number with at most 9 decimal places"
  expect refusal(() => capabilities_with("0", "", "1"))
    == "2: max: is empty, but must be a number with at most 9 decimal places"
}
