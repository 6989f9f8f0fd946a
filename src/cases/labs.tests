// Choosing among several labs, with --labs.
import server/scenarios
import ./runner { printed, refusal, run_shop, start, usual }

const with_labs = "{start} --labs l.csv"

const three_labs = """
  id,turnaround,shipment_charge,gauge_charge
  TorqueCal,14,45,12
  Midland,7,40,5
  Midland rush,2,110,20
  """

const rushable = """
  id,kind,unit,min,max,accuracy,due,interval_days,back,labs
  MIC-1,micrometer,mm,0,25,0.002,2027-01-20,,,Midland;Midland rush
  """

// MIC-1 has only a few days between these.
const tight_work = """
  id,date,last_date,kind,unit,min,max,accuracy,gauge
  Hinge pins,2027-01-11,2027-01-15,micrometer,mm,6,20,0.004,MIC-1
  Spar bolts,2027-01-21,2027-01-29,micrometer,mm,6,20,0.004,MIC-1
  """

test "two labs on one day are two shipments, in the labs file's order" with scenarios {
  gauges = """
    id,kind,unit,min,max,accuracy,due,interval_days,back,labs
    MIC-1,micrometer,mm,0,25,0.002,2027-01-13,,,Midland
    MIC-2,micrometer,mm,0,50,0.002,2027-09-01,,,Midland
    TQ-1,torque wrench,Nm,10,100,2,2027-01-13,180,,TorqueCal
    """
  inspections = """
    id,date,last_date,kind,unit,min,max,accuracy,gauge
    Hinge pins,2027-01-19,2027-01-21,micrometer,mm,6,20,0.004,MIC-1
    Mount bolts,2027-01-26,2027-01-29,torque wrench,Nm,60,90,3,TQ-1
    """
  options = "{with_labs} --max-early 0 --closed 2027-01-27 --status"
  expected = """
    Calibration plan for 2027-01-11 to 2027-01-29
    2 shipments, costing 102.00
      TorqueCal: 1 shipment, costing 57.00
      Midland: 1 shipment, costing 45.00
    2 rental days

    PACKING LISTS
    Ship 2027-01-13 to TorqueCal, back 2027-01-28: 1 gauge, costing 57.00
    Gauge  Description                    Due         Next due
    TQ-1   torque wrench 10 to 100 Nm ±2  2027-01-13  2027-07-12

    Ship 2027-01-13 to Midland, back 2027-01-20: 1 gauge, costing 45.00
    Gauge  Description                   Due         Next due
    MIC-1  micrometer 0 to 25 mm ±0.002  2027-01-13  2028-01-13

    STAND-INS
    Dates       Inspection  Needs                         Use    Because
    2027-01-19  Hinge pins  micrometer 6 to 20 mm ±0.004  MIC-2  MIC-1 is away

    RENTALS
    Dates                     Inspection   Rent                          Suitable gauges
    2027-01-26 to 2027-01-27  Mount bolts  torque wrench 60 to 90 Nm ±3  1 away

    GAUGE STATUS
    Gauge  Dates                     Status
    MIC-1  2027-01-11 to 2027-01-12  ready
    MIC-1  2027-01-13 to 2027-01-19  away
    MIC-1  2027-01-20 to 2027-01-29  ready
    MIC-2  2027-01-11 to 2027-01-29  ready
    TQ-1   2027-01-11 to 2027-01-12  ready
    TQ-1   2027-01-13 to 2027-01-27  away
    TQ-1   2027-01-28 to 2027-01-29  ready

    """
  expect run_shop(gauges, inspections, three_labs, options) == printed(expected)
}

test "a rush service saves a rental" with scenarios {
  expected = """
    Calibration plan for 2027-01-11 to 2027-01-29
    1 shipment, costing 130.00
      Midland rush: 1 shipment, costing 130.00
    0 rental days

    PACKING LISTS
    Ship 2027-01-19 to Midland rush, back 2027-01-21: 1 gauge, costing 130.00
    Gauge  Description                   Due         Next due
    MIC-1  micrometer 0 to 25 mm ±0.002  2027-01-20  2028-01-19

    STAND-INS
    None.

    RENTALS
    None.

    """
  expect run_shop(rushable, tight_work, three_labs, with_labs) == printed(expected)
}

test "a rush service isn't used if the rental that it saves is cheaper" with scenarios {
  expected = """
    Calibration plan for 2027-01-11 to 2027-01-29
    1 shipment, costing 45.00
      Midland: 1 shipment, costing 45.00
    2 rental days, costing 30.00

    PACKING LISTS
    Ship 2027-01-15 to Midland, back 2027-01-22: 1 gauge, costing 45.00
    Gauge  Description                   Due         Next due
    MIC-1  micrometer 0 to 25 mm ±0.002  2027-01-20  2028-01-15

    STAND-INS
    None.

    RENTALS
    Dates       Inspection  Rent                          Suitable gauges
    2027-01-15  Hinge pins  micrometer 6 to 20 mm ±0.004  1 away
    2027-01-21  Spar bolts  micrometer 6 to 20 mm ±0.004  1 away

    """
  expect run_shop(rushable, tight_work, three_labs, "{with_labs} --rental-charge 15")
    == printed(expected)
}

test "a second gauge joins a rush shipment, if it's approved" with scenarios {
  gauges = """
    {rushable}
    CAL-1,caliper,mm,0,150,0.02,2027-01-27,,,Midland;Midland rush
    TQ-1,torque wrench,Nm,10,100,2,2027-01-22,180,,TorqueCal
    """
  expected = """
    Calibration plan for 2027-01-11 to 2027-01-29
    2 shipments, costing 207.00
      TorqueCal: 1 shipment, costing 57.00
      Midland rush: 1 shipment, costing 150.00
    0 rental days

    PACKING LISTS
    Ship 2027-01-19 to Midland rush, back 2027-01-21: 2 gauges, costing 150.00
    Gauge  Description                   Due         Next due
    MIC-1  micrometer 0 to 25 mm ±0.002  2027-01-20  2028-01-19
    CAL-1  caliper 0 to 150 mm ±0.02     2027-01-27  2028-01-19

    Ship 2027-01-22 to TorqueCal, back 2027-02-05: 1 gauge, costing 57.00
    Gauge  Description                    Due         Next due
    TQ-1   torque wrench 10 to 100 Nm ±2  2027-01-22  2027-07-21

    STAND-INS
    None.

    RENTALS
    None.

    """
  expect run_shop(gauges, tight_work, three_labs, with_labs) == printed(expected)
}

test "two trips of one gauge go to different labs" with scenarios {
  gauges = """
    id,kind,unit,min,max,accuracy,due,interval_days,back,labs
    TQ-1,torque wrench,Nm,10,100,2,2027-01-13,28,, south ; NORTH;North rush
    """
  inspections = """
    id,date,last_date,kind,unit,min,max,accuracy,gauge
    Clamp bolts,2027-02-01,2027-02-09,torque wrench,Nm,20,40,2,TQ-1
    Mount bolts,2027-02-12,2027-02-19,torque wrench,Nm,60,90,3,TQ-1
    """
  labs = """
    id,turnaround,shipment_charge,note
    North,7,40,
    North rush,2,90,call first
    South,9,40,

    """
  expected = """
    Calibration plan for 2027-01-11 to 2027-02-19
    2 shipments, costing 130.00
      North rush: 1 shipment, costing 90.00
      South: 1 shipment, costing 40.00
    0 rental days

    PACKING LISTS
    Ship 2027-01-13 to South, back 2027-01-22: 1 gauge, costing 40.00
    Gauge  Description                    Due         Next due
    TQ-1   torque wrench 10 to 100 Nm ±2  2027-01-13  2027-02-10

    Ship 2027-02-10 to North rush, back 2027-02-12: 1 gauge, costing 90.00
    Gauge  Description                    Due         Next due
    TQ-1   torque wrench 10 to 100 Nm ±2  2027-02-10  2027-03-10

    STAND-INS
    None.

    RENTALS
    None.

    GAUGE STATUS
    Gauge  Dates                     Status
    TQ-1   2027-01-11 to 2027-01-12  ready
    TQ-1   2027-01-13 to 2027-01-21  away
    TQ-1   2027-01-22 to 2027-02-09  ready
    TQ-1   2027-02-10 to 2027-02-11  away
    TQ-1   2027-02-12 to 2027-02-19  ready

    """
  expect run_shop(gauges, inspections, labs, "{with_labs} --max-early 2 --status")
    == printed(expected)
}

test "a gauge that names an unknown lab is refused" with scenarios {
  gauges = "{rushable}\nCAL-1,caliper,mm,0,150,0.02,2028-01-03,,,Midland;Eastside"
  expect run_shop(gauges, tight_work, three_labs, with_labs)
    == refusal("g.csv: line 3: there's no lab Eastside")
}

test "a gauge is refused if one of its labs is slower than its interval, though another would do"
    with scenarios {
  gauges = """
    id,kind,unit,min,max,accuracy,due,interval_days,back,labs
    MIC-1,micrometer,mm,0,25,0.002,2027-01-20,10,,Midland;TorqueCal
    """
  expect run_shop(gauges, tight_work, three_labs, with_labs)
    == refusal("g.csv: line 2: a 10-day calibration would run out before TorqueCal returns it")
}

test "a gauge that names labs is refused without --labs" with scenarios {
  expect run_shop(rushable, tight_work, three_labs, usual)
    == refusal("g.csv: line 2: labs: must be blank unless --labs is given")
}

test "a lab that's listed twice is refused" with scenarios {
  expect run_shop(rushable, tight_work, "{three_labs}\nMIDLAND,3,50,", with_labs)
    == refusal("l.csv: line 5: lab MIDLAND is listed twice")
}
