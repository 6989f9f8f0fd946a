// Gauges that have a ship_on.
import server/scenarios
import ./runner { printed, refusal, run_shop, start, usual }

const one_lab = "{usual} --gauge-charge 5"

const mount_bolts = """
  id,date,last_date,kind,unit,min,max,accuracy,gauge
  Mount bolts,2027-02-25,2027-02-26,torque wrench,Nm,60,90,3,TQ-1
  """

test "a gauge leaves on its announced day, and has a stand-in" with scenarios {
  gauges = """
    id,kind,unit,min,max,accuracy,due,ship_on
    MIC-1,micrometer,mm,0,25,0.002,2027-02-05,2027-01-19
    MIC-2,micrometer,mm,0,25,0.002,2027-09-01,
    """
  inspections = """
    id,date,last_date,kind,unit,min,max,accuracy,gauge
    Hinge pins,2027-01-25,2027-01-27,micrometer,mm,6,20,0.004,MIC-1
    """
  expected = """
    Calibration plan for 2027-01-11 to 2027-02-26
    1 shipment, costing 45.00
    0 rental days

    PACKING LISTS
    Ship 2027-01-19, back 2027-01-26: 1 gauge, costing 45.00
    Gauge  Description                   Due         Next due
    MIC-1  micrometer 0 to 25 mm ±0.002  2027-02-05  2028-01-19

    STAND-INS
    Dates       Inspection  Needs                         Use    Because
    2027-01-25  Hinge pins  micrometer 6 to 20 mm ±0.004  MIC-2  MIC-1 is away

    RENTALS
    None.

    """
  expect run_shop(gauges, inspections, options: "{one_lab} --until 2027-02-26") == printed(expected)
}

test "another gauge joins an announced shipment" with scenarios {
  gauges = """
    id,kind,unit,min,max,accuracy,due,ship_on
    MIC-1,micrometer,mm,0,25,0.002,2027-02-05,2027-01-19
    TQ-1,torque wrench,Nm,10,100,2,2027-02-10,
    """
  expected = """
    Calibration plan for 2027-01-11 to 2027-02-26
    1 shipment, costing 50.00
    0 rental days

    PACKING LISTS
    Ship 2027-01-19, back 2027-01-26: 2 gauges, costing 50.00
    Gauge  Description                    Due         Next due
    MIC-1  micrometer 0 to 25 mm ±0.002   2027-02-05  2028-01-19
    TQ-1   torque wrench 10 to 100 Nm ±2  2027-02-10  2028-01-19

    STAND-INS
    None.

    RENTALS
    None.

    """
  expect run_shop(gauges, mount_bolts, options: one_lab) == printed(expected)
}

test "announced days are kept at the cost of a shipment and a rental" with scenarios {
  gauges = """
    id,kind,unit,min,max,accuracy,due,ship_on
    MIC-1,micrometer,mm,0,25,0.002,2027-02-05,2027-01-19
    TQ-1,torque wrench,Nm,10,100,2,2027-02-05,2027-01-20
    """
  inspections = """
    id,date,last_date,kind,unit,min,max,accuracy,gauge
    Hinge pins,2027-01-21,2027-01-22,micrometer,mm,6,20,0.004,MIC-1
    """
  expected = """
    Calibration plan for 2027-01-11 to 2027-02-26
    2 shipments, costing 90.00
    2 rental days

    PACKING LISTS
    Ship 2027-01-19, back 2027-01-26: 1 gauge, costing 45.00
    Gauge  Description                   Due         Next due
    MIC-1  micrometer 0 to 25 mm ±0.002  2027-02-05  2028-01-19

    Ship 2027-01-20, back 2027-01-27: 1 gauge, costing 45.00
    Gauge  Description                    Due         Next due
    TQ-1   torque wrench 10 to 100 Nm ±2  2027-02-05  2028-01-20

    STAND-INS
    None.

    RENTALS
    Dates                     Inspection  Rent                          Suitable gauges
    2027-01-21 to 2027-01-22  Hinge pins  micrometer 6 to 20 mm ±0.004  1 away

    """
  expect run_shop(gauges, inspections, options: "{one_lab} --until 2027-02-26") == printed(expected)
}

test "the plan chooses the lab for an announced day" with scenarios {
  gauges = """
    id,kind,unit,min,max,accuracy,due,labs,ship_on
    TQ-1,torque wrench,Nm,10,100,2,2027-02-05,TorqueCal;TorqueCal rush,2027-01-19
    """
  inspections = """
    id,date,last_date,kind,unit,min,max,accuracy,gauge
    Mount bolts,2027-01-25,2027-01-26,torque wrench,Nm,60,90,3,TQ-1
    """
  labs = """
    id,turnaround,shipment_charge,gauge_charge
    TorqueCal,14,45,12
    TorqueCal rush,2,110,20
    """
  expected = """
    Calibration plan for 2027-01-11 to 2027-02-26
    1 shipment, costing 130.00
      TorqueCal rush: 1 shipment, costing 130.00
    0 rental days

    PACKING LISTS
    Ship 2027-01-19 to TorqueCal rush, back 2027-01-21: 1 gauge, costing 130.00
    Gauge  Description                    Due         Next due
    TQ-1   torque wrench 10 to 100 Nm ±2  2027-02-05  2028-01-19

    STAND-INS
    None.

    RENTALS
    None.

    """
  expect run_shop(gauges, inspections, labs, "{start} --labs l.csv --until 2027-02-26")
    == printed(expected)
}

test "the trip after an announced one is planned as usual" with scenarios {
  gauges = """
    id,kind,unit,min,max,accuracy,due,interval_days,ship_on
    TQ-1,torque wrench,Nm,10,100,2,2027-01-22,42,2027-01-13
    """
  inspections = """
    id,date,last_date,kind,unit,min,max,accuracy,gauge
    Mount bolts,2027-03-11,2027-03-12,torque wrench,Nm,60,90,3,TQ-1
    """
  expected = """
    Calibration plan for 2027-01-11 to 2027-03-12
    2 shipments, costing 90.00
    0 rental days

    PACKING LISTS
    Ship 2027-01-13, back 2027-01-20: 1 gauge, costing 45.00
    Gauge  Description                    Due         Next due
    TQ-1   torque wrench 10 to 100 Nm ±2  2027-01-22  2027-02-24

    Ship 2027-02-24, back 2027-03-03: 1 gauge, costing 45.00
    Gauge  Description                    Due         Next due
    TQ-1   torque wrench 10 to 100 Nm ±2  2027-02-24  2027-04-07

    STAND-INS
    None.

    RENTALS
    None.

    GAUGE STATUS
    Gauge  Dates                     Status
    TQ-1   2027-01-11 to 2027-01-12  ready
    TQ-1   2027-01-13 to 2027-01-19  away
    TQ-1   2027-01-20 to 2027-02-23  ready
    TQ-1   2027-02-24 to 2027-03-02  away
    TQ-1   2027-03-03 to 2027-03-12  ready

    """
  expect run_shop(gauges, inspections, options: "{one_lab} --max-early 14 --status")
    == printed(expected)
}

test "a gauge that isn't due goes on an announced day within the plan, but not on one after it"
    with scenarios {
  gauges = """
    id,kind,unit,min,max,accuracy,due,ship_on
    MIC-1,micrometer,mm,0,25,0.002,2027-02-12,2027-01-26
    TQ-1,torque wrench,Nm,10,100,2,2027-02-12,2027-02-03
    """
  inspections = """
    id,date,last_date,kind,unit,min,max,accuracy,gauge
    Hinge pins,2027-01-28,2027-01-29,micrometer,mm,6,20,0.004,MIC-1
    Mount bolts,2027-01-28,2027-01-29,torque wrench,Nm,60,90,3,TQ-1
    """
  expected = """
    Calibration plan for 2027-01-11 to 2027-01-29
    1 shipment, costing 45.00
    2 rental days

    PACKING LISTS
    Ship 2027-01-26, back 2027-02-02: 1 gauge, costing 45.00
    Gauge  Description                   Due         Next due
    MIC-1  micrometer 0 to 25 mm ±0.002  2027-02-12  2028-01-26

    STAND-INS
    None.

    RENTALS
    Dates                     Inspection  Rent                          Suitable gauges
    2027-01-28 to 2027-01-29  Hinge pins  micrometer 6 to 20 mm ±0.004  1 away

    GAUGE STATUS
    Gauge  Dates                     Status
    MIC-1  2027-01-11 to 2027-01-25  ready
    MIC-1  2027-01-26 to 2027-01-29  away
    TQ-1   2027-01-11 to 2027-01-29  ready

    """
  expect run_shop(gauges, inspections, options: "{one_lab} --status") == printed(expected)
}

test "a ship_on that's no date, or that can't be kept, is refused with its file and line"
    with scenarios {
  (cells, message) = each(
    ("2027-01-29,,Tuesday", "ship_on: must be a date, such as 2026-01-02"),
    ("2027-01-29,,2027-01-08", "ship_on is before the plan's first day, 2027-01-11"),
    ("2027-01-29,,2027-01-16", "ship_on is at a weekend or on a closed day"),
    ("2027-01-29,,2027-01-18", "ship_on is at a weekend or on a closed day"),
    ("2027-01-29,2027-01-16,2027-01-15", "ship_on is before the gauge is back, on 2027-01-19"),
    (
      "2027-06-01,,2027-01-19",
      "ship_on is before 2027-05-02, the earliest that --max-early allows",
    ),
    (
      "2027-01-29,,2027-02-02",
      "ship_on is after 2027-02-01, the first shipping day on which the gauge is overdue",
    ),
    (
      "2027-02-25,,2027-03-01",
      "ship_on is after 2027-02-26, the first shipping day on which the gauge is overdue",
    ),
  )
  gauges = """
    id,kind,unit,min,max,accuracy,due,back,ship_on
    MIC-1,micrometer,mm,0,25,0.002,2027-02-05,,
    TQ-1,torque wrench,Nm,10,100,2,{cells}
    """
  expect run_shop(gauges, mount_bolts, options: "{one_lab} --closed 2027-01-18")
    == refusal("g.csv: line 3: {message}")
}

test "a ship_on at a weekend is refused, even in a shop with no inspections" with scenarios {
  gauges = """
    id,kind,unit,min,max,accuracy,due,ship_on
    MIC-1,micrometer,mm,0,25,0.002,2027-01-29,2027-01-16
    """
  expect run_shop(gauges, options: "{usual} --until 2027-02-26")
    == refusal("g.csv: line 2: ship_on is at a weekend or on a closed day")
}

test "a blank ship_on changes nothing, and nor does one after the plan for a gauge that stays"
    with scenarios {
  ship_on = each("", "2027-02-27", "2027-03-01", "9999-12-31")
  mic = "MIC-1,micrometer,mm,0,25,0.002,2027-02-05"
  wrench = "TQ-1,torque wrench,Nm,10,100,2,2027-02-26"
  header = "id,kind,unit,min,max,accuracy,due"
  without = run_shop("{header}\n{mic}\n{wrench}", mount_bolts, options: one_lab)
  expect without.exit_code == 0
  expect run_shop("{header},ship_on\n{mic}, \n{wrench},{ship_on}", mount_bolts, options: one_lab)
    == without
}
