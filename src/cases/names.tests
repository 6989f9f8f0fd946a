// The spelling of ids, kinds and units: what counts as the same, and what's refused.
import server/scenarios { CommandResult }
import ../fixtures { retyped }
import ./runner { pins, printed, refusal, run_shop, two_micrometers }

test "two gauges whose ids differ only in case are refused" with scenarios {
  gauges = """
    id,kind,unit,min,max,accuracy,due
    MIC-1,micrometer,mm,0,25,0.002,2027-01-29
    mic-1,micrometer,mm,0,50,0.002,2027-09-01
    """
  expect run_shop(gauges) == refusal("g.csv: line 3: gauge mic-1 is listed twice")
}

test "an invisible character doesn't make one gauge two" with scenarios {
  outcome = run_shop(two_micrometers.replace("M-2", "M-1\u{200b}"), pins)
  expect outcome.exit_code == 2 and outcome.stderr.ends_with("is listed twice\n")
}

test "a ring gauge doesn't stand in for a plug gauge" with scenarios {
  gauges = """
    id,kind,unit,min,max,accuracy,due,back
    TP-1,thread gauge 6H,mm,10,10,0.005,2028-01-04,2027-01-18
    TR-1,thread gauge 6h,mm,10,10,0.005,2028-01-04,
    """
  inspections = """
    id,date,last_date,kind,unit,min,max,accuracy,gauge
    Nuts,2027-01-14,2027-01-19,thread gauge 6H,mm,10,10,0.005,TP-1
    """
  expect run_shop(gauges, inspections) == refusal(
    `g.csv: line 3: the kind "thread gauge 6h" differs only in case from "thread gauge 6H" `
      + "(g.csv: line 2)"
  )
}

test "a slip of the shift key in a kind is refused, even in an inspection that's over"
    with scenarios {
  date = each("2027-01-14", "2026-01-14")
  gauges = """
    id,kind,unit,min,max,accuracy,due,back
    MIC-1,micrometer,mm,0,25,0.002,2027-06-01,
    """
  inspections = """
    id,date,last_date,kind,unit,min,max,accuracy,gauge
    Hinge pins,{date},,Micrometer,mm,6,20,0.004,MIC-1
    """
  expect run_shop(gauges, inspections) == refusal(
    `i.csv: line 2: the kind "Micrometer" differs only in case from "micrometer" (g.csv: line 2)`
  )
}

test "kinds are printed with their capitals" with scenarios {
  gauges = """
    id,kind,unit,min,max,accuracy,due,back
    TP-1,thread plug 6H,mm,10,10,0.005,2028-01-04,2027-01-18
    TR-1,thread ring 6h,mm,10,10,0.005,2028-01-04,
    UT-1,UT gauge,mm,1,50,0.01,2027-01-06,
    UT-2,UT gauge,mm,1,50,0.01,2027-09-01,
    """
  inspections = """
    id,date,last_date,kind,unit,min,max,accuracy,gauge
    Nuts,2027-01-14,2027-01-19,thread plug 6H,mm,10,10,0.005,TP-1
    Skin,2027-01-12,,UT gauge,mm,2,4,0.02,UT-1
    """
  expected = """
    Calibration plan for 2027-01-11 to 2027-01-19
    1 shipment, costing 40.00
    4 rental days

    PACKING LISTS
    Ship 2027-01-11, back 2027-01-18: 1 gauge, costing 40.00
    Gauge  Description                Due         Next due
    UT-1   UT gauge 1 to 50 mm ±0.01  2027-01-06  2028-01-11

    STAND-INS
    Dates       Inspection  Needs                     Use   Because
    2027-01-12  Skin        UT gauge 2 to 4 mm ±0.02  UT-2  UT-1 is away

    RENTALS
    Dates                     Inspection  Rent                               Suitable gauges
    2027-01-14 to 2027-01-17  Nuts        thread plug 6H 10 to 10 mm ±0.005  1 away

    """
  expect run_shop(gauges, inspections) == printed(expected)
}

// Each list has one name, with different capitals.
const sample_kinds: List<List<Text>> = [
  ["thread 6H", "thread 6h"],
  ["UT gauge", "Ut gauge"],
  ["\u{b5}\u{3a9} meter", "\u{b5}\u{3c9} meter"],
  ["\u{c5} scale", "\u{e5} scale"],
  ["Maßband", "MASSBAND"],
]

data DrawnKind { name: Int where 0 <= it < 5, capitals: Int where 0 <= it < 2 }

fn DrawnKind.text(self) -> Text { sample_kinds[@name][@capitals] }

// The first two kinds are those of gauges, and the others those of inspections.
test "kinds are refused just if two differ only in case, and else matched and printed as typed" (
  kinds: [DrawnKind; 4],
  is_last_over: Bool,
) with scenarios {
  places = ["g.csv: line 2", "g.csv: line 3", "i.csv: line 2", "i.csv: line 4"]
  var refusals = List<CommandResult>()
  for later, kind in kinds {
    for earlier, other in kinds[..later] {
      if kind.name != other.name or kind == other { continue }
      clash = "the kind \"{kind.text()}\" differs only in case from \"{other.text()}\""
      refusals.push(refusal("{places[later]}: {clash} ({places[earlier]})"))
    }
  }

  // Every kind is printed, since the gauges are overdue and the inspections name none.
  cells = kinds.map(kind => "{retyped(kind.text())},mm,0,9,1")
  year = if is_last_over { 2026 } else { 2027 }
  gauges = """
    id,kind,unit,min,max,accuracy,due,back
    G0,{cells[0]},2027-01-01,
    G1,{cells[1]},2027-01-01,
    """
  inspections = """
    id,date,last_date,kind,unit,min,max,accuracy,gauge
    I2,2027-01-20,,{cells[2]},

    I3,{year}-01-21,,{cells[3]},
    """
  outcome = run_shop(gauges, inspections)
  if not refusals.is_empty() {
    expect refusals.has(outcome)
    return
  }

  plan = outcome.stdout.words().list().join(" ")
  for gauge in 0..2 {
    expect plan.contains("G{gauge} {kinds[gauge].text()} 0 to 9")
  }

  for job in 2..4 - Int(is_last_over) {
    var sources = [0, 1].filter(gauge => kinds[gauge] == kinds[job]).map(gauge => "G{gauge}")
    if sources.is_empty() { sources.push("none owned") }
    line = "I{job} {kinds[job].text()} 0 to 9 mm ±1"
    expect sources.any(source => plan.contains("{line} {source}"))
  }
}

test "a unit is the same whether it has a micro sign or a Greek mu" with scenarios {
  outcome = run_shop(two_micrometers.replace("mm", "\u{b5}m"), pins.replace("mm", "\u{3bc}m"))
  expect outcome.stdout.contains("\n0 rental days\n")
}

fn unit_clash(place: Str, unit: Str, first_place: Str, first_unit: Str) -> CommandResult {
  refusal(
    "{place}: the unit \"{unit}\" differs only in case from \"{first_unit}\" ({first_place}), "
      + "for the same kind"
  )
}

test "an inspection in MM is refused if its kind has a gauge in mm" with scenarios {
  gauges = """
    id,kind,unit,min,max,accuracy,due,back
    A,mic,mm,0,25,0.002,2027-09-01,
    """
  inspections = """
    id,date,last_date,kind,unit,min,max,accuracy,gauge
    Hinge pins,2027-01-12,,mic,MM,0,25,0.002,A
    """
  expect run_shop(gauges, inspections) == unit_clash("i.csv: line 2", "MM", "g.csv: line 2", "mm")
}

test "degrees may be one character, and different kinds may have mΩ and MΩ" with scenarios {
  gauges = """
    id,kind,unit,min,max,accuracy,due,back
    T,thermometer,°C,0,200,0.5,2027-09-01,
    F,thermometer,\u{2109},32,400,1,2027-01-15,
    LO,milliohmmeter,mΩ,0,100,1,2027-09-01,
    HI,megohmmeter,MΩ,0,100,1,2027-09-01,
    """
  inspections = """
    id,date,last_date,kind,unit,min,max,accuracy,gauge
    Cure oven,2027-01-18,,thermometer,\u{2103},20,180,1,
    Bonding,2027-01-12,,milliohmmeter,mΩ,0,10,1,LO
    Harness,2027-01-12,,megohmmeter,MΩ,1,100,2,HI
    """
  expected = """
    Calibration plan for 2027-01-11 to 2027-01-18
    1 shipment, costing 40.00
    0 rental days

    PACKING LISTS
    Ship 2027-01-15, back 2027-01-22: 1 gauge, costing 40.00
    Gauge  Description                  Due         Next due
    F      thermometer 32 to 400 °F ±1  2027-01-15  2028-01-15

    STAND-INS
    Dates       Inspection  Needs                        Use  Because
    2027-01-18  Cure oven   thermometer 20 to 180 °C ±1  T    no gauge was named

    RENTALS
    None.

    """
  expect run_shop(gauges, inspections) == printed(expected)
}

// Each list has one unit, with different capitals.
const sample_units: List<List<Text>> = [
  ["mm", "MM"],
  ["m\u{3a9}", "M\u{3a9}"],
  ["°C", "°c"],
  ["°F/min", "°f/min"],
]

// The first two are one kind.
const unit_owners: List<Text> = ["Maßband", "Massband", "meter"]

data DrawnUnit {
  owner: Int where 0 <= it < 3,
  name: Int where 0 <= it < 4,
  capitals: Int where 0 <= it < 2,
  has_degree_sign: Bool,
}

fn DrawnUnit.text(self) -> Text { sample_units[@name][@capitals] }

fn DrawnUnit.typed(self) -> Text {
  if @has_degree_sign { return retyped(@text()) }
  retyped(@text().replace("°C", "\u{2103}").replace("°F", "\u{2109}"))
}

fn DrawnUnit.is_like(self, other: DrawnUnit) -> Bool {
  (@owner < 2) == (other.owner < 2) and @name == other.name
}

// The first two units are those of gauges, and the others those of inspections.
test "units are refused just if two of one kind differ only in case, and else matched" (
  units: [DrawnUnit; 4],
  is_last_over: Bool,
) with scenarios {
  places = ["g.csv: line 2", "g.csv: line 3", "i.csv: line 2", "i.csv: line 3"]
  var refusals = List<CommandResult>()
  for later, unit in units {
    for earlier, other in units[..later] {
      if not unit.is_like(other) or unit.capitals == other.capitals { continue }
      refusals.push(unit_clash(places[later], unit.text(), places[earlier], other.text()))
    }
  }

  cells = units.map(unit => "{unit_owners[unit.owner]},{unit.typed()},0,9,1")
  year = if is_last_over { 2026 } else { 2027 }
  gauges = """
    id,kind,unit,min,max,accuracy,due,back
    G0,{cells[0]},2028-01-01,
    G1,{cells[1]},2028-01-01,
    """
  inspections = """
    id,date,last_date,kind,unit,min,max,accuracy,gauge
    I2,2027-01-20,,{cells[2]},
    I3,{year}-01-21,,{cells[3]},
    """
  outcome = run_shop(gauges, inspections)
  if not refusals.is_empty() {
    expect refusals.has(outcome)
    return
  }

  for job in 2..4 - Int(is_last_over) {
    line = outcome.stdout.lines().first_where(each => each.contains(" I{job} "))
      else panic("an inspection that names no gauge is listed")
    expect line.contains(" 0 to 9 {units[job].text()} ±1 ")
    expect line.ends_with("none owned") != units[..2].any(unit => unit.is_like(units[job]))
  }
}
