// When a plan starts and ends, and the limit on its length.
import time
import server/scenarios { CommandResult }
import ./runner { pins, printed, refusal, run_shop, terms, two_micrometers, usual }

test "the plan starts today unless it's told otherwise" with scenarios {
  expect run_shop(two_micrometers, pins, options: terms, environment: "TZ=UTC").stdout
    .starts_with("Calibration plan for {time.date(Clock.now())}")
}

test "an inspection that's over is left out, and one that's under way is planned from the first day"
    with scenarios {
  gauges = """
    id,kind,unit,min,max,accuracy,due
    MIC-1,micrometer,mm,0,25,0.002,2027-01-06
    MIC-2,micrometer,mm,0,50,0.002,2027-09-01
    """
  inspections = """
    id,date,last_date,kind,unit,min,max,accuracy,gauge
    Old pins,2027-01-04,2027-01-08,micrometer,mm,6,20,0.004,MIC-1
    Hinge pins,2027-01-07,2027-01-19,micrometer,mm,6,20,0.004,MIC-1
    """
  expected = """
    Calibration plan for 2027-01-11 to 2027-01-19
    1 shipment, costing 40.00
    0 rental days
    1 earlier inspection left out

    PACKING LISTS
    Ship 2027-01-11, back 2027-01-18: 1 gauge, costing 40.00
    Gauge  Description                   Due         Next due
    MIC-1  micrometer 0 to 25 mm ±0.002  2027-01-06  2028-01-11

    STAND-INS
    Dates                     Inspection  Needs                         Use    Because
    2027-01-11 to 2027-01-17  Hinge pins  micrometer 6 to 20 mm ±0.004  MIC-2  MIC-1 is away

    RENTALS
    None.

    """
  expect run_shop(gauges, inspections) == printed(expected)
}

test "--until never cuts an inspection off" with scenarios {
  expect run_shop(two_micrometers, pins, options: "{usual} --until 2027-01-12").stdout
    == run_shop(two_micrometers, pins).stdout
}

test "--until can't be before the plan's first day" with scenarios {
  expect run_shop(two_micrometers, pins, options: "{usual} --until 2027-01-10")
    == refusal("--until is before the plan's first day")
}

test "a plan that has a date after the year 9999 is refused" with scenarios {
  expect run_shop(two_micrometers, pins, options: "{terms} --from 9999-12-31")
    == refusal("the plan has a date after the year 9999")
}

fn too_far(what: Str, first: Str = "2027-01-11") -> CommandResult {
  refusal("{what} more than 3,660 days after the plan's first day, {first}")
}

const one_micrometer = """
  id,kind,unit,min,max,accuracy,due,back
  MIC-1,micrometer,mm,0,25,0.002,2027-06-01,
  """

test "an inspection whose last year is mistyped is refused at once" with scenarios {
  last_date = each("2207-01-14", "9999-12-31")
  inspections = """
    id,date,last_date,kind,unit,min,max,accuracy,gauge
    Hinge pins,2027-01-14,{last_date},micrometer,mm,6,20,0.004,MIC-1
    """
  expect run_shop(one_micrometer, inspections) == too_far("i.csv: line 2: the inspection ends")
}

test "a plan may run for 3,660 days after its first" with scenarios {
  gauges = """
    id,kind,unit,min,max,accuracy,due,back
    MIC-1,micrometer,mm,0,25,0.002,2040-01-01,
    """
  inspections = """
    id,date,last_date,kind,unit,min,max,accuracy,gauge
    Hinge pins,2037-01-18,,micrometer,mm,6,20,0.004,MIC-1
    """
  expected = """
    Calibration plan for 2027-01-11 to 2037-01-18
    0 shipments, costing 0.00
    0 rental days

    PACKING LISTS
    None.

    STAND-INS
    None.

    RENTALS
    None.

    """
  expect run_shop(gauges, inspections) == printed(expected)
}

test "--until can't take a plan 3,661 days past its first" with scenarios {
  inspections = """
    id,date,last_date,kind,unit,min,max,accuracy,gauge
    Hinge pins,2027-01-14,,micrometer,mm,6,20,0.004,MIC-1
    """
  expect run_shop(one_micrometer, inspections, options: "{usual} --until 2037-01-19")
    == too_far("--until is")
}

test "a plan that's too long is blamed on --until, or else on the first row that goes too far"
    with scenarios {
  gauges = "id,kind,unit,min,max,accuracy,due,back\n"
  inspections = """
    id,date,last_date,kind,unit,min,max,accuracy,gauge
    Pins,2037-01-18,,micrometer,mm,6,20,0.004,
    Pins,2037-01-19,,micrometer,mm,6,20,0.004,
    Pins,2027-01-14,2207-01-14,micrometer,mm,6,20,0.004,
    """
  expect run_shop(gauges, inspections, options: "{usual} --until 2037-01-19")
    == too_far("--until is")
  expect run_shop(gauges, inspections, options: "{usual} --until 2037-01-18")
    == too_far("i.csv: line 3: the inspection ends")
  expect run_shop(gauges, inspections, options: terms, environment: "TZ=UTC")
    == too_far("i.csv: line 4: the inspection ends", first: "{time.date(Clock.now())}")
}

test "the limit of 3,660 days is only on the plan's own days" with scenarios {
  gauges = """
    id,kind,unit,min,max,accuracy,due,back
    MIC-1,micrometer,mm,0,25,0.002,2037-01-17,
    MIC-2,micrometer,mm,0,25,0.002,9999-12-31,9999-12-25
    """
  inspections = """
    id,date,last_date,kind,unit,min,max,accuracy,gauge
    Pins,1900-01-01,2037-01-17,micrometer,mm,6,20,0.004,MIC-1
    """
  outcome = run_shop(gauges, inspections, options: "{usual} --until 2037-01-18 --closed 9999-12-27")
  expect outcome.stdout.starts_with("Calibration plan for 2027-01-11 to 2037-01-18\n")
  expect outcome.stdout.contains("Ship 2037-01-19, back 2037-01-26")
}
