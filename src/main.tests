// These tests run the real main on a simulated machine.
import server/scenarios { CommandResult, run_command }

const gauges_csv = """
  id,kind,unit,min,max,accuracy,due
  M-1,micrometer,mm,0,25,0.002,2027-02-01
  M-2,micrometer,mm,0,50,0.002,2027-02-08
  """

const inspections_csv = """
  id,date,last_date,kind,unit,min,max,accuracy,gauge
  Pins,2027-01-11,2027-02-26,micrometer,mm,5,20,0.005,M-1
  """

const terms = "--turnaround 7 --shipment-charge 40"
const usual = "g.csv i.csv {terms} --from 2027-01-11"

fn with_tool(scene: fn()) {
  files: [(Str, [u8])] = [("g.csv", gauges_csv), ("i.csv", inspections_csv)]
  scenarios.run(main, autostart: false, files: files, scene)
}

fn output_with(options: Str) -> Text { run_command("{usual} {options}").stdout }

fn refusal(message: Str) -> CommandResult {
  CommandResult { exit_code: 2, stderr: "gauge-rotation: {message}\n" }
}

test "two micrometers take turns" with scenarios {
  expected = """
    Calibration plan for 2027-01-11 to 2027-02-26
    2 shipments, costing 80.00
    0 rental days

    PACKING LISTS
    Ship 2027-02-01, back 2027-02-08: 1 gauge, costing 40.00
    Gauge  Description                   Due         Next due
    M-1    micrometer 0 to 25 mm ±0.002  2027-02-01  2028-02-01

    Ship 2027-02-08, back 2027-02-15: 1 gauge, costing 40.00
    Gauge  Description                   Due         Next due
    M-2    micrometer 0 to 50 mm ±0.002  2027-02-08  2028-02-08

    STAND-INS
    Dates                     Inspection  Needs                         Use  Because
    2027-02-01 to 2027-02-07  Pins        micrometer 5 to 20 mm ±0.005  M-2  M-1 is away

    RENTALS
    None.

    """
  with_tool(() => {
    expect run_command(usual) == CommandResult { stdout: expected }
  })
}

test "each option reaches the plan" with scenarios {
  with_tool(() => {
    expect output_with("--gauge-charge 2.25").contains("2 shipments, costing 84.50\n")
    expect output_with("--rental-charge 1")
      .contains("1 shipment, costing 40.00\n7 rental days, costing 7.00\n")
    expect output_with("--rental-charge 1 --max-early 0").contains("2 shipments")
    expect output_with("--closed 2027-02-15 --closed 2027-02-16").contains("back 2027-02-17")
    expect output_with("--until 2028-03-01").contains("3 shipments")
    expect output_with("--status").contains("M-2    2027-02-08 to 2027-02-14  away\n")
  })
}

test "--until never cuts an inspection off" with scenarios {
  with_tool(() => { expect output_with("--until 2027-01-12") == output_with("") })
}

test "the plan starts today unless it's told otherwise" with scenarios {
  with_tool(() => {
    expect run_command("TZ=UTC g.csv i.csv {terms}").stdout
      .starts_with("Calibration plan for {time.date(Clock.now())}")
  })
}

test "bad input prints a reason and no plan" with scenarios {
  with_tool(() => {
    expect run_command("x i.csv {terms}") == refusal("x: no such file or folder")
    expect run_command("i.csv g.csv {terms}") == refusal("i.csv: line 1: the column due is missing")
    expect run_command("{usual} --until 2027-01-10")
      == refusal("--until is before the plan's first day")
    expect run_command("g.csv i.csv {terms} --from 9999-12-31")
      == refusal("the plan has a date after the year 9999")
    expect run_command("{usual} --gauge-charge -1").exit_code == 2
    expect run_command("g.csv i.csv --turnaround 0 --shipment-charge 1").exit_code == 2
  })
}
