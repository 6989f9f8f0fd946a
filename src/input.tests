import ./fixtures { any_padding, gauge_due, inspection_on, micrometer, retyped, weekly_lab }

fn gauges_in(rows: Str) -> List<Gauge> {
  read_gauges("id,kind,unit,min,max,accuracy,due,interval_days,back\n{rows}", weekly_lab())
}

fn inspections_in_shop(rows: Str, gauges: [Gauge]) -> List<Inspection> {
  read_inspections("id,date,last_date,kind,unit,min,max,accuracy,gauge\n{rows}", gauges)
}

fn inspections_in(rows: Str) -> List<Inspection> { inspections_in_shop(rows, [gauge_due(9)]) }

fn refusal<T>(attempt: fn() -> T fails Problem) -> Text {
  _ = attempt() catch e { return "{e.line}: {e.message}" }
  "accepted"
}

test "reads a spreadsheet's export, in any order of columns" {
  text = "\u{feff}Due, ID ,Note,kind,unit,min,max,accuracy\r\n"
    + "1970-01-10, G ,\"worn, but fine\",Micrometer,mm,0,25.0,0.002\r\n,,,,,,,\r\n"
  expect read_gauges(text, weekly_lab())
    == [gauge_due(9, Capability { ..micrometer(), kind: "Micrometer" })]
}

test "reads the optional cells, and takes blanks for them" {
  expect gauges_in("G,micrometer,mm,0,25,0.002,1970-01-10, , ") == [gauge_due(9)]
  expect gauges_in("G,micrometer,mm,0,25,0.002,1970-01-10,90,1970-01-05")
    == [Gauge { ..gauge_due(9), interval: 90, back: 4 }]
  expect inspections_in("I,1970-01-02,,micrometer,mm,0,25,0.002,") == [inspection_on(1, 1)]
  expect inspections_in("I,1970-01-02,1970-01-04,micrometer,mm,0,25,0.002,g")
    == [inspection_on(1, 3, usual_gauge: 0)]
}

test "a bad gauge is refused, with its line" {
  (row, message) = each(
    ("g,m,mm,0,25,0.1,2027-01-01,,", "gauge g is listed twice"),
    (",m,mm,0,25,0.1,2027-01-01,,", "id: can't be blank"),
    ("H,m,mm,26,25,0.1,2027-01-01,,", "min is above max"),
    ("H,m,mm,0,25,0,2027-01-01,,", "accuracy must be above 0"),
    (
      "H,m,mm,0,25,0.0000000014,2027-01-01,,",
      "accuracy: must be a number with at most 9 decimal places",
    ),
    ("H,m,mm,0,25,0.1,2027-02-29,,", "due: must be a date, such as 2026-01-02"),
    (
      "H,m,mm,0,25,0.1,2027-01-01,6,",
      "a 6-day calibration would run out before the lab returns it",
    ),
    (
      "H,m,mm,0,25,0.1,2027-01-01,,2027-01-02",
      "due is before back: give the due date of the new calibration",
    ),
    ("H,m,mm", "a row has a different number of cells than the header"),
  )
  expect refusal(() => gauges_in("G,m,mm,0,25,0.1,2027-01-01,,\n{row}")) == "3: {message}"
}

test "a bad inspection is refused, with its line" {
  expect refusal(() => inspections_in("I,2027-01-02,2027-01-01,m,mm,0,25,0.1,"))
    == "2: last_date is before date"
  expect refusal(() => inspections_in("I,2027-01-02,,m,mm,0,25,0.1,H")) == "2: there's no gauge H"
}

test "a missing or misspelled column is refused" {
  expect refusal(() => read_gauges("", weekly_lab())) == "1: the column id is missing"
  expect refusal(() => read_gauges("id,kind,unit,min,max,accuracy,due,interval", weekly_lab()))
    .starts_with("1: unknown column \"interval\"")
}

type SampleName = Int where 0 <= it < 4
const sample_names: List<Text> = ["\u{b5}m", "k\u{3a9}", "\u{c5}", "lbf in"]

fn gauge_row(name: Str) -> Text {
  "{retyped(name)},{retyped(name)},{retyped(name)},0,25,0.1,2027-01-01,,\n"
}

test "ids, kinds and units match exactly when they look the same" (a: SampleName, b: SampleName) {
  gauges = gauges_in(sample_names.map(each => gauge_row(each)).join(""))
  name = sample_names[a]
  job = inspections_in_shop(
    "I,2027-01-01,,{retyped(name)},{retyped(name)},0,25,0.1,{retyped(name)}",
    gauges,
  )[0]
  expect job.usual_gauge == a
  expect (gauges[b].capability.kind == job.need.kind) == (a == b)
  expect (gauges[b].capability.unit == job.need.unit) == (a == b)

  pair = gauge_row(name) + gauge_row(sample_names[b])
  expect refusal(() => gauges_in(pair)).ends_with("is listed twice") == (a == b)
}

type NameColumn = Int where 0 <= it < 3

test "a name that looks blank is refused" (column: NameColumn) {
  var names: List<Text> = ["id", "kind", "unit"]
  blanked = replace(edit names[column], any_padding())
  expect refusal(() => gauges_in("{names.join(",")},0,25,0.1,2027-01-01,,"))
    == "2: {blanked}: can't be blank"
}

test "units that look different stay different" {
  (a, b) = each(("mN", "MN"), ("m s", "ms"), ("10³ N", "103 N"), ("\u{b5}m", "um"))
  gauges = gauges_in("A,m,{a},0,25,0.1,2027-01-01,,\nB,m,{b},0,25,0.1,2027-01-01,,")
  expect gauges[0].capability.unit == a and gauges[1].capability.unit == b
}
