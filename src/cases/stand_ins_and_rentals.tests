// Which gauge each inspection gets, and the reasons that are printed.
import server/scenarios
import ./runner { pins, printed, run_shop, two_micrometers }

test "two micrometers take turns" with scenarios {
  expected = """
    Calibration plan for 2027-01-11 to 2027-02-26
    2 shipments, costing 80.00
    0 rental days

    PACKING LISTS
    Ship 2027-02-01, back 2027-02-08: 1 gauge, costing 40.00
    Gauge  Description                   Due         Next due
    M-1    micrometer 0 to 25 mm ±0.002  2027-02-01  2028-02-01

    Ship 2027-02-08, back 2027-02-15: 1 gauge, costing 40.00
    Gauge  Description                   Due         Next due
    M-2    micrometer 0 to 50 mm ±0.002  2027-02-08  2028-02-08

    STAND-INS
    Dates                     Inspection  Needs                         Use  Because
    2027-02-01 to 2027-02-07  Pins        micrometer 5 to 20 mm ±0.005  M-2  M-1 is away

    RENTALS
    None.

    """
  expect run_shop(two_micrometers, pins) == printed(expected)
}

test "a rental says which of an inspection's two like gauges it replaces" with scenarios {
  gauges = two_micrometers.replace("2027-02-01", "2027-01-15")
  inspections = """
    id,date,last_date,kind,unit,min,max,accuracy,gauge
    Pins,2027-01-11,2027-01-17,micrometer,mm,5,20,0.005,M-1
    Pins,2027-01-11,2027-01-17,micrometer,mm,5,20,0.005,M-2
    """
  expect run_shop(gauges, inspections).stdout.ends_with("  1 in use, 1 overdue; replaces M-1\n")
}
