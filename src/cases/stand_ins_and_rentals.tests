// Which gauge each inspection gets, and the reasons that are printed.
import server/scenarios
import ./runner { pins, printed, run_shop, two_micrometers, usual }

test "two micrometers take turns" with scenarios {
  expected = """
    Calibration plan for 2027-01-11 to 2027-02-26
    2 shipments, costing 80.00
    0 rental days

    PACKING LISTS
    Ship 2027-02-01, back 2027-02-08: 1 gauge, costing 40.00
    Gauge  Description                   Due         Next due
    M-1    micrometer 0 to 25 mm ±0.002  2027-02-01  2028-02-01

    Ship 2027-02-08, back 2027-02-15: 1 gauge, costing 40.00
    Gauge  Description                   Due         Next due
    M-2    micrometer 0 to 50 mm ±0.002  2027-02-08  2028-02-08

    STAND-INS
    Dates                     Inspection  Needs                         Use  Because
    2027-02-01 to 2027-02-07  Pins        micrometer 5 to 20 mm ±0.005  M-2  M-1 is away

    RENTALS
    None.

    """
  expect run_shop(two_micrometers, pins) == printed(expected)
}

test "a rental says which of an inspection's two like gauges it replaces" with scenarios {
  gauges = two_micrometers.replace("2027-02-01", "2027-01-15")
  inspections = """
    id,date,last_date,kind,unit,min,max,accuracy,gauge
    Pins,2027-01-11,2027-01-17,micrometer,mm,5,20,0.005,M-1
    Pins,2027-01-11,2027-01-17,micrometer,mm,5,20,0.005,M-2
    """
  expect run_shop(gauges, inspections).stdout.ends_with("  1 in use, 1 overdue; replaces M-1\n")
}

test "an inspection whose usual gauge is unsuitable gets a stand-in, or a rental if none is owned"
    with scenarios {
  gauges = """
    id,kind,unit,min,max,accuracy,due
    MIC-1,micrometer,mm,0,25,0.002,2027-09-01
    MIC-2,micrometer,mm,0,25,0.001,2027-09-01
    """
  inspections = """
    id,date,last_date,kind,unit,min,max,accuracy,gauge
    Bearing seats,2027-01-12,,micrometer,mm,0,25,0.001,MIC-1
    Shafts,2027-01-13,2027-01-14,micrometer,mm,20,25.001,0.002,MIC-1
    """
  expected = """
    Calibration plan for 2027-01-11 to 2027-01-14
    0 shipments, costing 0.00
    2 rental days, costing 25.00

    PACKING LISTS
    None.

    STAND-INS
    Dates       Inspection     Needs                         Use    Because
    2027-01-12  Bearing seats  micrometer 0 to 25 mm ±0.001  MIC-2  MIC-1 is unsuitable

    RENTALS
    Dates                     Inspection  Rent                               Suitable gauges
    2027-01-13 to 2027-01-14  Shafts      micrometer 20 to 25.001 mm ±0.002  none owned

    """
  expect run_shop(gauges, inspections, options: "{usual} --rental-charge 12.50")
    == printed(expected)
}

test "an inspection gives up its usual gauge for a day, to one that no other gauge suits"
    with scenarios {
  gauges = """
    id,kind,unit,min,max,accuracy,due
    MIC-1,micrometer,mm,0,50,0.002,2027-09-01
    MIC-2,micrometer,mm,0,25,0.002,2027-09-01
    """
  inspections = """
    id,date,last_date,kind,unit,min,max,accuracy,gauge
    Hinge pins,2027-01-12,2027-01-14,micrometer,mm,6,20,0.004,MIC-1
    Shafts,2027-01-13,,micrometer,mm,30,40,0.004,
    """
  expected = """
    Calibration plan for 2027-01-11 to 2027-01-14
    0 shipments, costing 0.00
    0 rental days

    PACKING LISTS
    None.

    STAND-INS
    Dates       Inspection  Needs                          Use    Because
    2027-01-13  Hinge pins  micrometer 6 to 20 mm ±0.004   MIC-2  MIC-1 is in use
    2027-01-13  Shafts      micrometer 30 to 40 mm ±0.004  MIC-1  no gauge was named

    RENTALS
    None.

    """
  expect run_shop(gauges, inspections) == printed(expected)
}

test "an inspection rents while its gauge waits overdue for a shipping day" with scenarios {
  gauges = """
    id,kind,unit,min,max,accuracy,due
    TQ-1,torque wrench,Nm,10,100,2,2027-01-15
    """
  inspections = """
    id,date,last_date,kind,unit,min,max,accuracy,gauge
    Mount bolts,2027-01-11,2027-01-16,torque wrench,Nm,60,90,3,TQ-1
    """
  expected = """
    Calibration plan for 2027-01-11 to 2027-01-26
    1 shipment, costing 40.00
    1 rental day

    PACKING LISTS
    Ship 2027-01-18, back 2027-01-25: 1 gauge, costing 40.00
    Gauge  Description                    Due         Next due
    TQ-1   torque wrench 10 to 100 Nm ±2  2027-01-15  2028-01-18

    STAND-INS
    None.

    RENTALS
    Dates       Inspection   Rent                          Suitable gauges
    2027-01-16  Mount bolts  torque wrench 60 to 90 Nm ±3  1 overdue

    GAUGE STATUS
    Gauge  Dates                     Status
    TQ-1   2027-01-11 to 2027-01-15  ready
    TQ-1   2027-01-16 to 2027-01-17  overdue
    TQ-1   2027-01-18 to 2027-01-24  away
    TQ-1   2027-01-25 to 2027-01-26  ready

    """
  expect run_shop(gauges, inspections, options: "{usual} --until 2027-01-26 --status")
    == printed(expected)
}

test "an inspection that uses two like gauges rents in place of the one that's away"
    with scenarios {
  gauges = """
    id,kind,unit,min,max,accuracy,due
    MIC-1,micrometer,mm,0,25,0.002,2027-01-06
    MIC-2,micrometer,mm,0,25,0.002,2027-09-01
    """
  inspections = """
    id,date,last_date,kind,unit,min,max,accuracy,gauge
    Hinge pins,2027-01-12,,micrometer,mm,6,20,0.004,MIC-1
    Hinge pins,2027-01-12,,micrometer,mm,6,20,0.004,MIC-2
    """
  expected = """
    Calibration plan for 2027-01-11 to 2027-01-12
    1 shipment, costing 40.00
    1 rental day

    PACKING LISTS
    Ship 2027-01-11, back 2027-01-18: 1 gauge, costing 40.00
    Gauge  Description                   Due         Next due
    MIC-1  micrometer 0 to 25 mm ±0.002  2027-01-06  2028-01-11

    STAND-INS
    None.

    RENTALS
    Dates       Inspection  Rent                          Suitable gauges
    2027-01-12  Hinge pins  micrometer 6 to 20 mm ±0.004  1 in use, 1 away; replaces MIC-1

    """
  expect run_shop(gauges, inspections) == printed(expected)
}
