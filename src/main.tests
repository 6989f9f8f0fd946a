// These tests run the real main on a simulated machine.
import server/scenarios { CommandResult, run_command }

const gauges_csv = """
  id,kind,unit,min,max,accuracy,due
  M-1,micrometer,mm,0,25,0.002,2027-02-01
  M-2,micrometer,mm,0,50,0.002,2027-02-08
  """

const inspections_csv = """
  id,date,last_date,kind,unit,min,max,accuracy,gauge
  Pins,2027-01-11,2027-02-26,micrometer,mm,5,20,0.005,M-1
  """

const terms = "--turnaround 7 --shipment-charge 40"
const usual = "g.csv i.csv {terms} --from 2027-01-11"

fn with_tool(scene: fn()) {
  files: [(Str, [u8])] = [("g.csv", gauges_csv), ("i.csv", inspections_csv)]
  scenarios.run(main, autostart: false, files: files, scene)
}

fn output_with(options: Str) -> Text { run_command("{usual} {options}").stdout }

fn refusal(message: Str) -> CommandResult {
  CommandResult { exit_code: 2, stderr: "gauge-rotation: {message}\n" }
}

fn plan_rows(
  gauges: [Text],
  inspections: [Text],
  options: Str = "--from 2027-01-11",
) -> CommandResult {
  scenarios.write_file("g.csv", "id,kind,unit,min,max,accuracy,due,back\n" + gauges.join("\n"))
  scenarios.write_file(
    "i.csv",
    "id,date,last_date,kind,unit,min,max,accuracy,gauge\n" + inspections.join("\n"),
  )
  run_command("g.csv i.csv {terms} {options}")
}

const one_lab = "{terms} --gauge-charge 5"

fn plan_announced(
  gauges: [Text],
  inspections: [Text],
  options: Str = one_lab,
  columns: Str = "due,ship_on",
) -> CommandResult {
  scenarios.write_file("g.csv", "id,kind,unit,min,max,accuracy,{columns}\n" + gauges.join("\n"))
  scenarios.write_file(
    "i.csv",
    "id,kind,unit,min,max,accuracy,date,last_date,gauge\n" + inspections.join("\n"),
  )
  run_command("g.csv i.csv --from 2027-01-11 {options}")
}

const joined_rows = "a stray quote may have joined rows: "
  + "this one spans several lines, and its cells hold enough commas for another"

test "ditto marks don't lose a gauge" with scenarios {
  with_tool(() => {
    outcome = plan_announced(
      [
        "A,mic,mm,0,25,0.002,2027-09-01,bench 3",
        `B,mic,mm,0,25,0.002,2027-09-01,"`,
        `C,mic,mm,0,25,0.002,2027-01-15,"`,
      ],
      [],
      "{terms} --until 2027-02-10",
      columns: "due,note",
    )
    expect outcome == refusal("g.csv: line 3: {joined_rows}")
  })
}

test "a note may have several lines, or many commas" with scenarios {
  expected = """
    Calibration plan for 2027-01-11 to 2027-02-10
    1 shipment, costing 40.00
    0 rental days

    PACKING LISTS
    Ship 2027-01-15, back 2027-01-22: 2 gauges, costing 40.00
    Gauge  Description            Due         Next due
    A      mic 0 to 25 mm ±0.002  2027-01-15  2028-01-15
    B      mic 0 to 25 mm ±0.002  2027-01-22  2028-01-15

    STAND-INS
    None.

    RENTALS
    None.

    """
  with_tool(() => {
    outcome = plan_announced(
      [
        "A,mic,mm,0,25,0.002,2027-01-15,\"benches 1, 2, 3, 4\ndropped, cleaned, oiled, checked\"",
        `B,mic,mm,0,25,0.002,2027-01-22,"benches 1, 2, 3, 4, 5, 6, 7, 8, 9"`,
      ],
      [],
      "{terms} --until 2027-02-10",
      columns: "due,note",
    )
    expect outcome == CommandResult { stdout: expected }
  })
}

test "a no-break space alone in gauge names no gauge" with scenarios {
  mic: List<Text> = ["A,mic,mm,0,25,0.002,2027-09-01,"]
  with_tool(() => {
    blank = plan_rows(mic, ["Hinge pins,2027-01-25,,mic,mm,1,20,0.004,"])
    expect blank.stdout.contains("no gauge was named")
    expect plan_rows(mic, ["Hinge pins,2027-01-25,,mic,mm,1,20,0.004,\u{a0}"]) == blank
  })
}

test "a spreadsheet's exponents and no-break spaces are read" with scenarios {
  expected = """
    Calibration plan for 2027-01-11 to 2027-01-25
    1 shipment, costing 40.00
    0 rental days

    PACKING LISTS
    Ship 2027-01-15, back 2027-01-22: 1 gauge, costing 40.00
    Gauge  Description            Due         Next due
    A      mic 0 to 25 mm ±0.002  2027-01-15  2028-01-15

    STAND-INS
    Dates       Inspection  Needs                  Use  Because
    2027-01-25  Hinge pins  mic 1 to 20 mm ±0.004  A    no gauge was named

    RENTALS
    None.

    """
  with_tool(() => {
    outcome = plan_announced(
      ["A,mic,mm,0.00E+00,2.5E+01,2E-03,2027-01-15\u{a0},\u{a0}"],
      ["Hinge pins,mic,mm,1E0,2e1,0.004,2027-01-25,\u{a0},\u{a0}"],
      terms,
      columns: "due\u{a0},interval_days",
    )
    expect outcome == CommandResult { stdout: expected }
  })
}

const shutdown = "--until 2027-01-22 --closed 2027-01-25 --closed 2027-01-26 --closed 2027-01-27 "
  + "--closed 2027-01-28 --closed 2027-01-29"

test "a gauge leaves early, rather than come back from a shutdown overdue" with scenarios {
  expected = """
    Calibration plan for 2027-01-11 to 2027-01-22
    1 shipment, costing 40.00
    0 rental days

    PACKING LISTS
    Ship 2027-01-12, back 2027-01-22: 1 gauge, costing 40.00
    Gauge  Description            Due         Next due
    A      mic 0 to 25 mm ±0.002  2027-01-15  2027-01-26

    STAND-INS
    None.

    RENTALS
    None.

    """
  with_tool(() => {
    outcome = plan_announced(
      ["A,mic,mm,0,25,0.002,2027-01-15,14"],
      [],
      "--turnaround 10 --shipment-charge 40 {shutdown}",
      columns: "due,interval_days",
    )
    expect outcome == CommandResult { stdout: expected }
  })
}

test "or goes to a quicker lab, if its day has been announced" with scenarios {
  expected = """
    Calibration plan for 2027-01-11 to 2027-01-22
    1 shipment, costing 110.00
      Midland rush: 1 shipment, costing 110.00
    0 rental days

    PACKING LISTS
    Ship 2027-01-15 to Midland rush, back 2027-01-18: 1 gauge, costing 110.00
    Gauge  Description            Due         Next due
    A      mic 0 to 25 mm ±0.002  2027-01-15  2027-01-29

    STAND-INS
    None.

    RENTALS
    None.

    """
  with_tool(() => {
    scenarios.write_file(
      "l.csv",
      "id,turnaround,shipment_charge\nMidland,10,40\nMidland rush,3,110",
    )
    outcome = plan_announced(
      ["A,mic,mm,0,25,0.002,2027-01-15,14,Midland;Midland rush,2027-01-15"],
      [],
      "--labs l.csv {shutdown}",
      columns: "due,interval_days,labs,ship_on",
    )
    expect outcome == CommandResult { stdout: expected }
  })
}

fn runs_out(interval: Int, ending: Str) -> CommandResult {
  refusal(
    "g.csv: line 2: a {interval}-day calibration would run out before gauge A is back from one of "
      + "its trips, whichever allowed days and labs are chosen{ending}"
  )
}

test "a gauge is refused if its calibration has to run out on some trip" with scenarios {
  with_tool(() => {
    expect plan_announced(
      ["A,mic,mm,0,25,0.002,2027-01-11,7"],
      [],
      "{terms} --until 2027-01-29 --closed 2027-01-18 --closed 2027-01-19",
      columns: "due,interval_days",
    ) == runs_out(7, "")
    expect plan_announced(
      ["A,mic,mm,0,25,0.002,2027-01-15,14,2027-01-15"],
      [],
      "--turnaround 10 --shipment-charge 40 {shutdown}",
      columns: "due,interval_days,ship_on",
    ) == runs_out(14, " to go with its ship_on")
  })
}
