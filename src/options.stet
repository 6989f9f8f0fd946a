// The command line. The comments on Options and its fields are what --help prints.
import cli
import time
import ./shop { Charge, Days, PositiveDays }

// Staggers shipments of gauges to calibration labs, so that every inspection can go ahead.
pub data Options {
  // CSV: id, kind, unit, min, max, accuracy, due [, interval_days, back, labs, ship_on]
  gauges: cli.File,
  inspections: cli.File,  // CSV: id, date, kind, unit, min, max, accuracy [, last_date, gauge]
  labs: cli.File?,        // CSV: id, turnaround, shipment_charge [, gauge_charge]
  // without --labs, required: calendar days until a gauge is usable again
  turnaround: PositiveDays?,
  // without --labs, required: the charge for each shipment, there and back
  shipment_charge: Charge?,
  gauge_charge: Charge?,    // without --labs: any further charge for each gauge in a shipment
  rental_charge: Charge?,   // a day's rent for one gauge, to rent where that's cheaper
  max_early: Days = 30,     // how long before its due date a gauge may leave
  closed: List<time.Date>,  // a weekday on which nothing ships or arrives
  start: time.Date?,        // the plan's first day, if not today
  until: time.Date?,        // plan at least this far, even past the last inspection
  status: Bool,             // also print each gauge's status on each day
}
  where labs is not none or turnaround is not none, "--turnaround is needed",
    labs is not none or shipment_charge is not none, "--shipment-charge is needed",
    labs is none or (turnaround is none and shipment_charge is none and gauge_charge is none),
    "--labs can't be used with --turnaround, --shipment-charge or --gauge-charge"

Options is cli.Cli {
  gauges as "GAUGES"
  inspections as "INSPECTIONS"
  labs as "--labs FILE"
  turnaround as "--turnaround DAYS"
  shipment_charge as "--shipment-charge AMOUNT"
  gauge_charge as "--gauge-charge AMOUNT"
  rental_charge as "--rental-charge AMOUNT"
  max_early as "--max-early DAYS"
  closed as "--closed DATE"
  start as "--from DATE"
  until as "--until DATE"
}
