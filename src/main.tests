// These tests run the real main on a simulated machine.
import server/scenarios { CommandResult, run_command }

const gauges_csv = """
  id,kind,unit,min,max,accuracy,due
  M-1,micrometer,mm,0,25,0.002,2027-02-01
  M-2,micrometer,mm,0,50,0.002,2027-02-08
  """

const inspections_csv = """
  id,date,last_date,kind,unit,min,max,accuracy,gauge
  Pins,2027-01-11,2027-02-26,micrometer,mm,5,20,0.005,M-1
  """

const terms = "--turnaround 7 --shipment-charge 40"
const usual = "g.csv i.csv {terms} --from 2027-01-11"

fn with_tool(scene: fn()) {
  files: [(Str, [u8])] = [("g.csv", gauges_csv), ("i.csv", inspections_csv)]
  scenarios.run(main, autostart: false, files: files, scene)
}

fn output_with(options: Str) -> Text { run_command("{usual} {options}").stdout }

fn refusal(message: Str) -> CommandResult {
  CommandResult { exit_code: 2, stderr: "gauge-rotation: {message}\n" }
}

fn plan_rows(
  gauges: [Text],
  inspections: [Text],
  options: Str = "--from 2027-01-11",
) -> CommandResult {
  scenarios.write_file("g.csv", "id,kind,unit,min,max,accuracy,due,back\n" + gauges.join("\n"))
  scenarios.write_file(
    "i.csv",
    "id,date,last_date,kind,unit,min,max,accuracy,gauge\n" + inspections.join("\n"),
  )
  run_command("g.csv i.csv {terms} {options}")
}

const one_lab = "{terms} --gauge-charge 5"

fn plan_announced(
  gauges: [Text],
  inspections: [Text],
  options: Str = one_lab,
  columns: Str = "due,ship_on",
) -> CommandResult {
  scenarios.write_file("g.csv", "id,kind,unit,min,max,accuracy,{columns}\n" + gauges.join("\n"))
  scenarios.write_file(
    "i.csv",
    "id,kind,unit,min,max,accuracy,date,last_date,gauge\n" + inspections.join("\n"),
  )
  run_command("g.csv i.csv --from 2027-01-11 {options}")
}

test "a gauge leaves on its announced day, and has a stand-in" with scenarios {
  expected = """
    Calibration plan for 2027-01-11 to 2027-02-26
    1 shipment, costing 45.00
    0 rental days

    PACKING LISTS
    Ship 2027-01-19, back 2027-01-26: 1 gauge, costing 45.00
    Gauge  Description                   Due         Next due
    MIC-1  micrometer 0 to 25 mm ±0.002  2027-02-05  2028-01-19

    STAND-INS
    Dates       Inspection  Needs                         Use    Because
    2027-01-25  Hinge pins  micrometer 6 to 20 mm ±0.004  MIC-2  MIC-1 is away

    RENTALS
    None.

    """
  with_tool(() => {
    outcome = plan_announced(
      [
        "MIC-1,micrometer,mm,0,25,0.002,2027-02-05,2027-01-19",
        "MIC-2,micrometer,mm,0,25,0.002,2027-09-01,",
      ],
      ["Hinge pins,micrometer,mm,6,20,0.004,2027-01-25,2027-01-27,MIC-1"],
      options: "{one_lab} --until 2027-02-26",
    )
    expect outcome == CommandResult { stdout: expected }
  })
}

test "another gauge joins an announced shipment" with scenarios {
  expected = """
    Calibration plan for 2027-01-11 to 2027-02-26
    1 shipment, costing 50.00
    0 rental days

    PACKING LISTS
    Ship 2027-01-19, back 2027-01-26: 2 gauges, costing 50.00
    Gauge  Description                    Due         Next due
    MIC-1  micrometer 0 to 25 mm ±0.002   2027-02-05  2028-01-19
    TQ-1   torque wrench 10 to 100 Nm ±2  2027-02-10  2028-01-19

    STAND-INS
    None.

    RENTALS
    None.

    """
  with_tool(() => {
    outcome = plan_announced(
      [
        "MIC-1,micrometer,mm,0,25,0.002,2027-02-05,2027-01-19",
        "TQ-1,torque wrench,Nm,10,100,2,2027-02-10,",
      ],
      ["Mount bolts,torque wrench,Nm,60,90,3,2027-02-25,2027-02-26,TQ-1"],
    )
    expect outcome == CommandResult { stdout: expected }
  })
}

test "announced days are kept at the cost of a shipment and a rental" with scenarios {
  expected = """
    Calibration plan for 2027-01-11 to 2027-02-26
    2 shipments, costing 90.00
    2 rental days

    PACKING LISTS
    Ship 2027-01-19, back 2027-01-26: 1 gauge, costing 45.00
    Gauge  Description                   Due         Next due
    MIC-1  micrometer 0 to 25 mm ±0.002  2027-02-05  2028-01-19

    Ship 2027-01-20, back 2027-01-27: 1 gauge, costing 45.00
    Gauge  Description                    Due         Next due
    TQ-1   torque wrench 10 to 100 Nm ±2  2027-02-05  2028-01-20

    STAND-INS
    None.

    RENTALS
    Dates                     Inspection  Rent                          Suitable gauges
    2027-01-21 to 2027-01-22  Hinge pins  micrometer 6 to 20 mm ±0.004  1 away

    """
  with_tool(() => {
    outcome = plan_announced(
      [
        "MIC-1,micrometer,mm,0,25,0.002,2027-02-05,2027-01-19",
        "TQ-1,torque wrench,Nm,10,100,2,2027-02-05,2027-01-20",
      ],
      ["Hinge pins,micrometer,mm,6,20,0.004,2027-01-21,2027-01-22,MIC-1"],
      options: "{one_lab} --until 2027-02-26",
    )
    expect outcome == CommandResult { stdout: expected }
  })
}

test "the plan chooses the lab for an announced day" with scenarios {
  expected = """
    Calibration plan for 2027-01-11 to 2027-02-26
    1 shipment, costing 130.00
      TorqueCal rush: 1 shipment, costing 130.00
    0 rental days

    PACKING LISTS
    Ship 2027-01-19 to TorqueCal rush, back 2027-01-21: 1 gauge, costing 130.00
    Gauge  Description                    Due         Next due
    TQ-1   torque wrench 10 to 100 Nm ±2  2027-02-05  2028-01-19

    STAND-INS
    None.

    RENTALS
    None.

    """
  with_tool(() => {
    scenarios.write_file(
      "l.csv",
      "id,turnaround,shipment_charge,gauge_charge\nTorqueCal,14,45,12\nTorqueCal rush,2,110,20\n",
    )
    outcome = plan_announced(
      ["TQ-1,torque wrench,Nm,10,100,2,2027-02-05,TorqueCal;TorqueCal rush,2027-01-19"],
      ["Mount bolts,torque wrench,Nm,60,90,3,2027-01-25,2027-01-26,TQ-1"],
      options: "--labs l.csv --until 2027-02-26",
      columns: "due,labs,ship_on",
    )
    expect outcome == CommandResult { stdout: expected }
  })
}

test "the trip after an announced one is planned as usual" with scenarios {
  expected = """
    Calibration plan for 2027-01-11 to 2027-03-12
    2 shipments, costing 90.00
    0 rental days

    PACKING LISTS
    Ship 2027-01-13, back 2027-01-20: 1 gauge, costing 45.00
    Gauge  Description                    Due         Next due
    TQ-1   torque wrench 10 to 100 Nm ±2  2027-01-22  2027-02-24

    Ship 2027-02-24, back 2027-03-03: 1 gauge, costing 45.00
    Gauge  Description                    Due         Next due
    TQ-1   torque wrench 10 to 100 Nm ±2  2027-02-24  2027-04-07

    STAND-INS
    None.

    RENTALS
    None.

    GAUGE STATUS
    Gauge  Dates                     Status
    TQ-1   2027-01-11 to 2027-01-12  ready
    TQ-1   2027-01-13 to 2027-01-19  away
    TQ-1   2027-01-20 to 2027-02-23  ready
    TQ-1   2027-02-24 to 2027-03-02  away
    TQ-1   2027-03-03 to 2027-03-12  ready

    """
  with_tool(() => {
    outcome = plan_announced(
      ["TQ-1,torque wrench,Nm,10,100,2,2027-01-22,42,2027-01-13"],
      ["Mount bolts,torque wrench,Nm,60,90,3,2027-03-11,2027-03-12,TQ-1"],
      options: "{one_lab} --max-early 14 --status",
      columns: "due,interval_days,ship_on",
    )
    expect outcome == CommandResult { stdout: expected }
  })
}

test "a gauge that isn't due goes on an announced day within the plan, but not on one after it"
    with scenarios {
  expected = """
    Calibration plan for 2027-01-11 to 2027-01-29
    1 shipment, costing 45.00
    2 rental days

    PACKING LISTS
    Ship 2027-01-26, back 2027-02-02: 1 gauge, costing 45.00
    Gauge  Description                   Due         Next due
    MIC-1  micrometer 0 to 25 mm ±0.002  2027-02-12  2028-01-26

    STAND-INS
    None.

    RENTALS
    Dates                     Inspection  Rent                          Suitable gauges
    2027-01-28 to 2027-01-29  Hinge pins  micrometer 6 to 20 mm ±0.004  1 away

    GAUGE STATUS
    Gauge  Dates                     Status
    MIC-1  2027-01-11 to 2027-01-25  ready
    MIC-1  2027-01-26 to 2027-01-29  away
    TQ-1   2027-01-11 to 2027-01-29  ready

    """
  with_tool(() => {
    outcome = plan_announced(
      [
        "MIC-1,micrometer,mm,0,25,0.002,2027-02-12,2027-01-26",
        "TQ-1,torque wrench,Nm,10,100,2,2027-02-12,2027-02-03",
      ],
      [
        "Hinge pins,micrometer,mm,6,20,0.004,2027-01-28,2027-01-29,MIC-1",
        "Mount bolts,torque wrench,Nm,60,90,3,2027-01-28,2027-01-29,TQ-1",
      ],
      options: "{one_lab} --status",
    )
    expect outcome == CommandResult { stdout: expected }
  })
}

const mount_bolts: List<Text> = ["Mount bolts,torque wrench,Nm,60,90,3,2027-02-25,2027-02-26,TQ-1"]

test "a ship_on that's no date, or that can't be kept, is refused with its file and line"
    with scenarios {
  (cells, message) = each(
    ("2027-01-29,,Tuesday", "ship_on: must be a date, such as 2026-01-02"),
    ("2027-01-29,,2027-01-08", "ship_on is before the plan's first day, 2027-01-11"),
    ("2027-01-29,,2027-01-16", "ship_on is at a weekend or on a closed day"),
    ("2027-01-29,,2027-01-18", "ship_on is at a weekend or on a closed day"),
    ("2027-01-29,2027-01-16,2027-01-15", "ship_on is before the gauge is back, on 2027-01-19"),
    (
      "2027-06-01,,2027-01-19",
      "ship_on is before 2027-05-02, the earliest that --max-early allows",
    ),
    (
      "2027-01-29,,2027-02-02",
      "ship_on is after 2027-02-01, the first shipping day on which the gauge is overdue",
    ),
    (
      "2027-02-25,,2027-03-01",
      "ship_on is after 2027-02-26, the first shipping day on which the gauge is overdue",
    ),
  )
  with_tool(() => {
    outcome = plan_announced(
      ["MIC-1,micrometer,mm,0,25,0.002,2027-02-05,,", "TQ-1,torque wrench,Nm,10,100,2,{cells}"],
      mount_bolts,
      options: "{one_lab} --closed 2027-01-18",
      columns: "due,back,ship_on",
    )
    expect outcome == refusal("g.csv: line 3: {message}")
  })
}

test "a blank ship_on changes nothing, and nor does one after the plan for a gauge that stays"
    with scenarios {
  ship_on = each("", "2027-02-27", "2027-03-01", "9999-12-31")
  mic = "MIC-1,micrometer,mm,0,25,0.002,2027-02-05"
  wrench = "TQ-1,torque wrench,Nm,10,100,2,2027-02-26"
  with_tool(() => {
    without = plan_announced([mic, wrench], mount_bolts, columns: "due")
    expect without.exit_code == 0
    expect plan_announced(["{mic}, ", "{wrench},{ship_on}"], mount_bolts) == without
  })
}

const joined_rows = "a stray quote may have joined rows: "
  + "this one spans several lines, and its cells hold enough commas for another"

test "ditto marks don't lose a gauge" with scenarios {
  with_tool(() => {
    outcome = plan_announced(
      [
        "A,mic,mm,0,25,0.002,2027-09-01,bench 3",
        `B,mic,mm,0,25,0.002,2027-09-01,"`,
        `C,mic,mm,0,25,0.002,2027-01-15,"`,
      ],
      [],
      "{terms} --until 2027-02-10",
      columns: "due,note",
    )
    expect outcome == refusal("g.csv: line 3: {joined_rows}")
  })
}

test "a note may have several lines, or many commas" with scenarios {
  expected = """
    Calibration plan for 2027-01-11 to 2027-02-10
    1 shipment, costing 40.00
    0 rental days

    PACKING LISTS
    Ship 2027-01-15, back 2027-01-22: 2 gauges, costing 40.00
    Gauge  Description            Due         Next due
    A      mic 0 to 25 mm ±0.002  2027-01-15  2028-01-15
    B      mic 0 to 25 mm ±0.002  2027-01-22  2028-01-15

    STAND-INS
    None.

    RENTALS
    None.

    """
  with_tool(() => {
    outcome = plan_announced(
      [
        "A,mic,mm,0,25,0.002,2027-01-15,\"benches 1, 2, 3, 4\ndropped, cleaned, oiled, checked\"",
        `B,mic,mm,0,25,0.002,2027-01-22,"benches 1, 2, 3, 4, 5, 6, 7, 8, 9"`,
      ],
      [],
      "{terms} --until 2027-02-10",
      columns: "due,note",
    )
    expect outcome == CommandResult { stdout: expected }
  })
}

test "a no-break space alone in gauge names no gauge" with scenarios {
  mic: List<Text> = ["A,mic,mm,0,25,0.002,2027-09-01,"]
  with_tool(() => {
    blank = plan_rows(mic, ["Hinge pins,2027-01-25,,mic,mm,1,20,0.004,"])
    expect blank.stdout.contains("no gauge was named")
    expect plan_rows(mic, ["Hinge pins,2027-01-25,,mic,mm,1,20,0.004,\u{a0}"]) == blank
  })
}

test "a spreadsheet's exponents and no-break spaces are read" with scenarios {
  expected = """
    Calibration plan for 2027-01-11 to 2027-01-25
    1 shipment, costing 40.00
    0 rental days

    PACKING LISTS
    Ship 2027-01-15, back 2027-01-22: 1 gauge, costing 40.00
    Gauge  Description            Due         Next due
    A      mic 0 to 25 mm ±0.002  2027-01-15  2028-01-15

    STAND-INS
    Dates       Inspection  Needs                  Use  Because
    2027-01-25  Hinge pins  mic 1 to 20 mm ±0.004  A    no gauge was named

    RENTALS
    None.

    """
  with_tool(() => {
    outcome = plan_announced(
      ["A,mic,mm,0.00E+00,2.5E+01,2E-03,2027-01-15\u{a0},\u{a0}"],
      ["Hinge pins,mic,mm,1E0,2e1,0.004,2027-01-25,\u{a0},\u{a0}"],
      terms,
      columns: "due\u{a0},interval_days",
    )
    expect outcome == CommandResult { stdout: expected }
  })
}

const shutdown = "--until 2027-01-22 --closed 2027-01-25 --closed 2027-01-26 --closed 2027-01-27 "
  + "--closed 2027-01-28 --closed 2027-01-29"

test "a gauge leaves early, rather than come back from a shutdown overdue" with scenarios {
  expected = """
    Calibration plan for 2027-01-11 to 2027-01-22
    1 shipment, costing 40.00
    0 rental days

    PACKING LISTS
    Ship 2027-01-12, back 2027-01-22: 1 gauge, costing 40.00
    Gauge  Description            Due         Next due
    A      mic 0 to 25 mm ±0.002  2027-01-15  2027-01-26

    STAND-INS
    None.

    RENTALS
    None.

    """
  with_tool(() => {
    outcome = plan_announced(
      ["A,mic,mm,0,25,0.002,2027-01-15,14"],
      [],
      "--turnaround 10 --shipment-charge 40 {shutdown}",
      columns: "due,interval_days",
    )
    expect outcome == CommandResult { stdout: expected }
  })
}

test "or goes to a quicker lab, if its day has been announced" with scenarios {
  expected = """
    Calibration plan for 2027-01-11 to 2027-01-22
    1 shipment, costing 110.00
      Midland rush: 1 shipment, costing 110.00
    0 rental days

    PACKING LISTS
    Ship 2027-01-15 to Midland rush, back 2027-01-18: 1 gauge, costing 110.00
    Gauge  Description            Due         Next due
    A      mic 0 to 25 mm ±0.002  2027-01-15  2027-01-29

    STAND-INS
    None.

    RENTALS
    None.

    """
  with_tool(() => {
    scenarios.write_file(
      "l.csv",
      "id,turnaround,shipment_charge\nMidland,10,40\nMidland rush,3,110",
    )
    outcome = plan_announced(
      ["A,mic,mm,0,25,0.002,2027-01-15,14,Midland;Midland rush,2027-01-15"],
      [],
      "--labs l.csv {shutdown}",
      columns: "due,interval_days,labs,ship_on",
    )
    expect outcome == CommandResult { stdout: expected }
  })
}

fn runs_out(interval: Int, ending: Str) -> CommandResult {
  refusal(
    "g.csv: line 2: a {interval}-day calibration would run out before gauge A is back from one of "
      + "its trips, whichever allowed days and labs are chosen{ending}"
  )
}

test "a gauge is refused if its calibration has to run out on some trip" with scenarios {
  with_tool(() => {
    expect plan_announced(
      ["A,mic,mm,0,25,0.002,2027-01-11,7"],
      [],
      "{terms} --until 2027-01-29 --closed 2027-01-18 --closed 2027-01-19",
      columns: "due,interval_days",
    ) == runs_out(7, "")
    expect plan_announced(
      ["A,mic,mm,0,25,0.002,2027-01-15,14,2027-01-15"],
      [],
      "--turnaround 10 --shipment-charge 40 {shutdown}",
      columns: "due,interval_days,ship_on",
    ) == runs_out(14, " to go with its ship_on")
  })
}
