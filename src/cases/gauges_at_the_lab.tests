// Gauges that were sent out before the plan, and have a `back` date.
import server/scenarios
import ./runner { printed, refusal, run_shop, terms, usual }

// MIC-1 falls due on `due`, and its twin is at the lab until `back`.
fn twins(due: Str, back: Str) -> Text {
  """
    id,kind,unit,min,max,accuracy,due,back
    MIC-1,micrometer,mm,0,25,0.002,{due},
    MIC-2,micrometer,mm,0,25,0.002,2028-01-04,{back}

    """
}

const overdue_wrench = "TQ-1,torque wrench,Nm,10,100,2,2027-01-06,\n"

fn hinge_pins(date: Str = "2027-01-11", last_date: Str = "2027-02-26") -> Text {
  """
    id,date,last_date,kind,unit,min,max,accuracy,gauge
    Hinge pins,{date},{last_date},micrometer,mm,6,20,0.004,MIC-1

    """
}

test "a gauge stays while its only substitute is at the lab" with scenarios {
  (options, rentals) =
    each(("", "0 rental days"), ("--rental-charge 10", "0 rental days, costing 0.00"))
  gauges = twins(due: "2027-02-05", back: "2027-01-18") + overdue_wrench
  expected = """
    Calibration plan for 2027-01-11 to 2027-02-26
    2 shipments, costing 80.00
    {rentals}

    PACKING LISTS
    Ship 2027-01-11, back 2027-01-18: 1 gauge, costing 40.00
    Gauge  Description                    Due         Next due
    TQ-1   torque wrench 10 to 100 Nm ±2  2027-01-06  2028-01-11

    Ship 2027-02-05, back 2027-02-12: 1 gauge, costing 40.00
    Gauge  Description                   Due         Next due
    MIC-1  micrometer 0 to 25 mm ±0.002  2027-02-05  2028-02-05

    STAND-INS
    Dates                     Inspection  Needs                         Use    Because
    2027-02-05 to 2027-02-11  Hinge pins  micrometer 6 to 20 mm ±0.004  MIC-2  MIC-1 is away

    RENTALS
    None.

    """
  expect run_shop(gauges, hinge_pins(), options: "{usual} {options}") == printed(expected)
}

test "a gauge leaves before its substitute is back if renting is cheaper than a second shipment"
    with scenarios {
  gauges = twins(due: "2027-02-05", back: "2027-01-18") + overdue_wrench
  expected = """
    Calibration plan for 2027-01-11 to 2027-02-26
    1 shipment, costing 40.00
    7 rental days, costing 35.00

    PACKING LISTS
    Ship 2027-01-11, back 2027-01-18: 2 gauges, costing 40.00
    Gauge  Description                    Due         Next due
    MIC-1  micrometer 0 to 25 mm ±0.002   2027-02-05  2028-01-11
    TQ-1   torque wrench 10 to 100 Nm ±2  2027-01-06  2028-01-11

    STAND-INS
    None.

    RENTALS
    Dates                     Inspection  Rent                          Suitable gauges
    2027-01-11 to 2027-01-17  Hinge pins  micrometer 6 to 20 mm ±0.004  2 away

    """
  expect run_shop(gauges, hinge_pins(), options: "{usual} --rental-charge 5") == printed(expected)
}

test "a substitute that's back by the first day stands in from that day" with scenarios {
  gauges = twins(due: "2027-02-05", back: each("2027-01-11", "2027-01-04")) + overdue_wrench
  expected = """
    Calibration plan for 2027-01-11 to 2027-02-26
    1 shipment, costing 40.00
    0 rental days

    PACKING LISTS
    Ship 2027-01-11, back 2027-01-18: 2 gauges, costing 40.00
    Gauge  Description                    Due         Next due
    MIC-1  micrometer 0 to 25 mm ±0.002   2027-02-05  2028-01-11
    TQ-1   torque wrench 10 to 100 Nm ±2  2027-01-06  2028-01-11

    STAND-INS
    Dates                     Inspection  Needs                         Use    Because
    2027-01-11 to 2027-01-17  Hinge pins  micrometer 6 to 20 mm ±0.004  MIC-2  MIC-1 is away

    RENTALS
    None.

    """
  expect run_shop(gauges, hinge_pins()) == printed(expected)
}

test "a gauge leaves just after its due date, as its substitute returns" with scenarios {
  gauges = twins(due: "2027-01-19", back: "2027-01-20")
  expected = """
    Calibration plan for 2027-01-11 to 2027-02-26
    1 shipment, costing 40.00
    0 rental days

    PACKING LISTS
    Ship 2027-01-20, back 2027-01-27: 1 gauge, costing 40.00
    Gauge  Description                   Due         Next due
    MIC-1  micrometer 0 to 25 mm ±0.002  2027-01-19  2028-01-20

    STAND-INS
    Dates                     Inspection  Needs                         Use    Because
    2027-01-20 to 2027-01-26  Hinge pins  micrometer 6 to 20 mm ±0.004  MIC-2  MIC-1 is away

    RENTALS
    None.

    GAUGE STATUS
    Gauge  Dates                     Status
    MIC-1  2027-01-11 to 2027-01-19  ready
    MIC-1  2027-01-20 to 2027-01-26  away
    MIC-1  2027-01-27 to 2027-02-26  ready
    MIC-2  2027-01-11 to 2027-01-19  away
    MIC-2  2027-01-20 to 2027-02-26  ready

    """
  expect run_shop(gauges, hinge_pins(), options: "{usual} --status") == printed(expected)
}

test "a gauge leaves early if its substitute is away until after the plan" with scenarios {
  gauges = twins(due: "2027-02-01", back: "2027-02-15")
  expected = """
    Calibration plan for 2027-01-11 to 2027-02-05
    1 shipment, costing 40.00
    0 rental days

    PACKING LISTS
    Ship 2027-01-25, back 2027-02-01: 1 gauge, costing 40.00
    Gauge  Description                   Due         Next due
    MIC-1  micrometer 0 to 25 mm ±0.002  2027-02-01  2028-01-25

    STAND-INS
    None.

    RENTALS
    None.

    """
  expect run_shop(gauges, hinge_pins("2027-02-01", "2027-02-05")) == printed(expected)
}

test "a gauge that can't wait for its substitute stays as long as it may" with scenarios {
  gauges = twins(due: "2027-01-14", back: "2027-01-20")
  expected = """
    Calibration plan for 2027-01-11 to 2027-02-26
    1 shipment, costing 40.00
    5 rental days

    PACKING LISTS
    Ship 2027-01-15, back 2027-01-22: 1 gauge, costing 40.00
    Gauge  Description                   Due         Next due
    MIC-1  micrometer 0 to 25 mm ±0.002  2027-01-14  2028-01-15

    STAND-INS
    Dates                     Inspection  Needs                         Use    Because
    2027-01-20 to 2027-01-21  Hinge pins  micrometer 6 to 20 mm ±0.004  MIC-2  MIC-1 is away

    RENTALS
    Dates                     Inspection  Rent                          Suitable gauges
    2027-01-15 to 2027-01-19  Hinge pins  micrometer 6 to 20 mm ±0.004  2 away

    """
  expect run_shop(gauges, hinge_pins()) == printed(expected)
}

test "a gauge that's back on a Saturday is away until after a closed Monday" with scenarios {
  gauges = """
    id,kind,unit,min,max,accuracy,due,back
    MIC-1,micrometer,mm,0,25,0.002,2028-01-04,2027-01-16
    """
  inspections = hinge_pins("2027-01-18", "2027-01-20")
  expected = """
    Calibration plan for 2027-01-11 to 2027-01-20
    0 shipments, costing 0.00
    1 rental day

    PACKING LISTS
    None.

    STAND-INS
    None.

    RENTALS
    Dates       Inspection  Rent                          Suitable gauges
    2027-01-18  Hinge pins  micrometer 6 to 20 mm ±0.004  1 away

    GAUGE STATUS
    Gauge  Dates                     Status
    MIC-1  2027-01-11 to 2027-01-18  away
    MIC-1  2027-01-19 to 2027-01-20  ready

    """
  expect run_shop(gauges, inspections, options: "{usual} --closed 2027-01-18 --status")
    == printed(expected)
}

test "a plan that starts on a Saturday has the gauge that's back then, but not Sunday's"
    with scenarios {
  gauges = """
    id,kind,unit,min,max,accuracy,due,back
    MIC-1,micrometer,mm,0,25,0.002,2028-01-04,2027-01-16
    TQ-1,torque wrench,Nm,10,100,2,2028-01-04,2027-01-17
    """
  inspections = """
    id,date,last_date,kind,unit,min,max,accuracy,gauge
    Hinge pins,2027-01-16,2027-01-19,micrometer,mm,6,20,0.004,MIC-1
    Mount bolts,2027-01-16,2027-01-19,torque wrench,Nm,60,90,3,TQ-1
    """
  expected = """
    Calibration plan for 2027-01-16 to 2027-01-19
    0 shipments, costing 0.00
    2 rental days

    PACKING LISTS
    None.

    STAND-INS
    None.

    RENTALS
    Dates                     Inspection   Rent                          Suitable gauges
    2027-01-16 to 2027-01-17  Mount bolts  torque wrench 60 to 90 Nm ±3  1 away

    GAUGE STATUS
    Gauge  Dates                     Status
    MIC-1  2027-01-16 to 2027-01-19  ready
    TQ-1   2027-01-16 to 2027-01-17  away
    TQ-1   2027-01-18 to 2027-01-19  ready

    """
  expect run_shop(gauges, inspections, options: "{terms} --from 2027-01-16 --status")
    == printed(expected)
}

test "a back date that moves gives the plan of the date that it moves to" with scenarios {
  back = each("2027-01-16", "2027-01-17", "2027-01-18")
  last_date = each("2027-01-15", "2027-01-18", "2027-01-19", "2027-02-26")
  due = each("2027-01-19", "2028-01-04")
  options = "{usual} --closed 2027-01-18 --status"
  plans = [back, "2027-01-19"].map(date => {
    gauges = twins(due: "2027-01-15", back: date).replace("2028-01-04", due)
    run_shop(gauges, hinge_pins(last_date: last_date), options: options)
  })

  expect plans[0].exit_code == 0 and plans[0] == plans[1]
}

test "a back date that moves past the due date is refused" with scenarios {
  gauges = """
    id,kind,unit,min,max,accuracy,due,back
    MIC-1,micrometer,mm,0,25,0.002,2027-01-17,2027-01-16
    """
  expect run_shop(gauges) == refusal(
    "g.csv: line 2: due is before back: give the due date of the new calibration "
      + "(back moves to the next shipping day)"
  )
  expect run_shop(gauges, options: "{terms} --from 2027-01-16").exit_code == 0
}
