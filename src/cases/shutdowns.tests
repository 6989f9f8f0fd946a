// Closed days that could keep a gauge away until after its Next due.
import server/scenarios { CommandResult }
import ./runner { printed, refusal, run_shop, start, usual }

const slow_lab = "{start} --turnaround 10 --shipment-charge 40"

const shutdown = "--until 2027-01-22 --closed 2027-01-25 --closed 2027-01-26 --closed 2027-01-27 "
  + "--closed 2027-01-28 --closed 2027-01-29"

test "a gauge leaves early, rather than come back from a shutdown overdue" with scenarios {
  gauges = """
    id,kind,unit,min,max,accuracy,due,interval_days
    A,mic,mm,0,25,0.002,2027-01-15,14
    """
  expected = """
    Calibration plan for 2027-01-11 to 2027-01-22
    1 shipment, costing 40.00
    0 rental days

    PACKING LISTS
    Ship 2027-01-12, back 2027-01-22: 1 gauge, costing 40.00
    Gauge  Description            Due         Next due
    A      mic 0 to 25 mm ±0.002  2027-01-15  2027-01-26

    STAND-INS
    None.

    RENTALS
    None.

    """
  expect run_shop(gauges, options: "{slow_lab} {shutdown}") == printed(expected)
}

test "a gauge's first trip leaves early, so that its second is back before a shutdown"
    with scenarios {
  gauges = """
    id,kind,unit,min,max,accuracy,due,interval_days
    A,mic,mm,0,25,0.002,2027-01-11,11
    """
  options = "--from 2027-01-07 --until 2027-01-24 --turnaround 10 --shipment-charge 40 "
    + "--closed 2027-02-01 --closed 2027-02-02 --closed 2027-02-03 --closed 2027-02-04 "
    + "--closed 2027-02-05"
  expected = """
    Calibration plan for 2027-01-07 to 2027-01-24
    2 shipments, costing 80.00
    0 rental days

    PACKING LISTS
    Ship 2027-01-08, back 2027-01-18: 1 gauge, costing 40.00
    Gauge  Description            Due         Next due
    A      mic 0 to 25 mm ±0.002  2027-01-11  2027-01-19

    Ship 2027-01-19, back 2027-01-29: 1 gauge, costing 40.00
    Gauge  Description            Due         Next due
    A      mic 0 to 25 mm ±0.002  2027-01-19  2027-01-30

    STAND-INS
    None.

    RENTALS
    None.

    """
  expect run_shop(gauges, options: options) == printed(expected)
}

test "an announced gauge goes to a quicker lab, rather than come back from a shutdown overdue"
    with scenarios {
  gauges = """
    id,kind,unit,min,max,accuracy,due,interval_days,labs,ship_on
    A,mic,mm,0,25,0.002,2027-01-15,14,Midland;Midland rush,2027-01-15
    """
  labs = """
    id,turnaround,shipment_charge
    Midland,10,40
    Midland rush,3,110
    """
  expected = """
    Calibration plan for 2027-01-11 to 2027-01-22
    1 shipment, costing 110.00
      Midland rush: 1 shipment, costing 110.00
    0 rental days

    PACKING LISTS
    Ship 2027-01-15 to Midland rush, back 2027-01-18: 1 gauge, costing 110.00
    Gauge  Description            Due         Next due
    A      mic 0 to 25 mm ±0.002  2027-01-15  2027-01-29

    STAND-INS
    None.

    RENTALS
    None.

    """
  expect run_shop(gauges, labs: labs, options: "{start} --labs l.csv {shutdown}")
    == printed(expected)
}

fn runs_out(interval: Int, ending: Str) -> CommandResult {
  refusal(
    "g.csv: line 2: a {interval}-day calibration would run out before gauge A is back from one of "
      + "its trips, whichever allowed days and labs are chosen{ending}"
  )
}

test "a gauge is refused if its calibration has to run out on some trip" with scenarios {
  gauges = """
    id,kind,unit,min,max,accuracy,due,interval_days
    A,mic,mm,0,25,0.002,2027-01-11,7
    """
  options = "{usual} --until 2027-01-29 --closed 2027-01-18 --closed 2027-01-19"
  expect run_shop(gauges, options: options) == runs_out(7, "")
}

test "a gauge is refused if its calibration has to run out after its announced day" with scenarios {
  gauges = """
    id,kind,unit,min,max,accuracy,due,interval_days,ship_on
    A,mic,mm,0,25,0.002,2027-01-15,14,2027-01-15
    """
  expect run_shop(gauges, options: "{slow_lab} {shutdown}")
    == runs_out(14, " to go with its ship_on")
}
