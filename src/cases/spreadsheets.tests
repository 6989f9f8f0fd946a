// What spreadsheets and typists leave in a file: quotes, exponents and no-break spaces.
import server/scenarios
import ./runner { printed, refusal, run_shop, usual }

test "ditto marks don't lose a gauge" with scenarios {
  gauges = """
    id,kind,unit,min,max,accuracy,due,note
    A,mic,mm,0,25,0.002,2027-09-01,bench 3
    B,mic,mm,0,25,0.002,2027-09-01,"
    C,mic,mm,0,25,0.002,2027-01-15,"
    """
  expect run_shop(gauges, options: "{usual} --until 2027-02-10") == refusal(
    "g.csv: line 3: a stray quote may have joined rows: "
      + "this one spans several lines, and its cells hold enough commas for another"
  )
}

test "a note may have several lines, or many commas" with scenarios {
  gauges = """
    id,kind,unit,min,max,accuracy,due,note
    A,mic,mm,0,25,0.002,2027-01-15,"benches 1, 2, 3, 4
    dropped, cleaned, oiled, checked"
    B,mic,mm,0,25,0.002,2027-01-22,"benches 1, 2, 3, 4, 5, 6, 7, 8, 9"
    """
  expected = """
    Calibration plan for 2027-01-11 to 2027-02-10
    1 shipment, costing 40.00
    0 rental days

    PACKING LISTS
    Ship 2027-01-15, back 2027-01-22: 2 gauges, costing 40.00
    Gauge  Description            Due         Next due
    A      mic 0 to 25 mm ±0.002  2027-01-15  2028-01-15
    B      mic 0 to 25 mm ±0.002  2027-01-22  2028-01-15

    STAND-INS
    None.

    RENTALS
    None.

    """
  expect run_shop(gauges, options: "{usual} --until 2027-02-10") == printed(expected)
}

test "a no-break space alone in gauge names no gauge" with scenarios {
  gauges = """
    id,kind,unit,min,max,accuracy,due,back
    A,mic,mm,0,25,0.002,2027-09-01,
    """
  inspections = """
    id,date,last_date,kind,unit,min,max,accuracy,gauge
    Hinge pins,2027-01-25,,mic,mm,1,20,0.004,
    """
  blank = run_shop(gauges, inspections)
  expect blank.stdout.contains("no gauge was named")
  expect run_shop(gauges, "{inspections}\u{a0}") == blank
}

test "a spreadsheet's exponents and no-break spaces are read" with scenarios {
  gauges = """
    id,kind,unit,min,max,accuracy,due\u{a0},interval_days
    A,mic,mm,0.00E+00,2.5E+01,2E-03,2027-01-15\u{a0},\u{a0}
    """
  inspections = """
    id,kind,unit,min,max,accuracy,date,last_date,gauge
    Hinge pins,mic,mm,1E0,2e1,0.004,2027-01-25,\u{a0},\u{a0}
    """
  expected = """
    Calibration plan for 2027-01-11 to 2027-01-25
    1 shipment, costing 40.00
    0 rental days

    PACKING LISTS
    Ship 2027-01-15, back 2027-01-22: 1 gauge, costing 40.00
    Gauge  Description            Due         Next due
    A      mic 0 to 25 mm ±0.002  2027-01-15  2028-01-15

    STAND-INS
    Dates       Inspection  Needs                  Use  Because
    2027-01-25  Hinge pins  mic 1 to 20 mm ±0.004  A    no gauge was named

    RENTALS
    None.

    """
  expect run_shop(gauges, inspections) == printed(expected)
}
