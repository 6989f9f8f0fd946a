// The command: reads the options and the files, and prints a plan.
import cli
import io
import system
import time
import zone
import ./aims
import ./announcements { Obstacle }
import ./calendar { Day, Period, date_of }
import ./csv_rows
import ./input
import ./kinds { Kinds }
import ./plan { Plan }
import ./report
import ./rotation
import ./shop {
  Charge, Days, Gauge, Lab, Policy, PositiveDays, Shop, has_returns_moved, is_awaited,
}

// The most days from a plan's first to its last.
const max_plan_days = 3_660

// Staggers shipments of gauges to calibration labs, so that every inspection can go ahead.
data Options {
  // CSV: id, kind, unit, min, max, accuracy, due [, interval_days, back, labs, ship_on]
  gauges: cli.File,
  inspections: cli.File,  // CSV: id, date, kind, unit, min, max, accuracy [, last_date, gauge]
  labs: cli.File?,        // CSV: id, turnaround, shipment_charge [, gauge_charge]
  // without --labs, required: calendar days until a gauge is usable again
  turnaround: PositiveDays?,
  // without --labs, required: the charge for each shipment, there and back
  shipment_charge: Charge?,
  gauge_charge: Charge?,    // without --labs: any further charge for each gauge in a shipment
  rental_charge: Charge?,   // a day's rent for one gauge, to rent where that's cheaper
  max_early: Days = 30,     // how long before its due date a gauge may leave
  closed: List<time.Date>,  // a weekday on which nothing ships or arrives
  start: time.Date?,        // the plan's first day, if not today
  until: time.Date?,        // plan at least this far, even past the last inspection
  status: Bool,             // also print each gauge's status on each day
}
  where labs is not none or turnaround is not none, "--turnaround is needed",
    labs is not none or shipment_charge is not none, "--shipment-charge is needed",
    labs is none or (turnaround is none and shipment_charge is none and gauge_charge is none),
    "--labs can't be used with --turnaround, --shipment-charge or --gauge-charge"

Options is cli.Cli {
  gauges as "GAUGES"
  inspections as "INSPECTIONS"
  labs as "--labs FILE"
  turnaround as "--turnaround DAYS"
  shipment_charge as "--shipment-charge AMOUNT"
  gauge_charge as "--gauge-charge AMOUNT"
  rental_charge as "--rental-charge AMOUNT"
  max_early as "--max-early DAYS"
  closed as "--closed DATE"
  start as "--from DATE"
  until as "--until DATE"
}

type BadInput { message: Text }

fn place(file: cli.File, line: Int) -> Text { "{file.text()}: line {line}" }

fn read_table<T: Owned>(file: cli.File, parse: fn(Str) -> T fails csv_rows.Problem) -> T {
  text = io.read_text(file.path()) catch e { fail BadInput { message: "{e.unquoted()}" } }
  parse(text) catch e {
    fail BadInput { message: "{place(file, e.line)}: {e.message}" }
  }
}

fn read_labs(options: Options) -> List<Lab> {
  if options.labs is some(file) { return read_table(file, text => input.read_labs(text)) }

  [
    Lab {
      id: none,
      turnaround: options.turnaround else panic("it's required without --labs"),
      shipment_charge: options.shipment_charge else panic("it's required without --labs"),
      gauge_charge: options.gauge_charge else 0,
    },
  ]
}

fn read_shop(options: Options) -> Shop {
  labs = read_labs(options)
  var gauges = read_table(options.gauges, text => input.read_gauges(text, labs))
  var inspections = read_table(options.inspections, text => input.read_inspections(text, gauges))

  var known = Kinds()
  for edit gauge in gauges {
    edit offer = gauge.capability
    offer.kind = known.admit(offer.kind, offer.unit, place(options.gauges, gauge.line))
  }

  for edit job in inspections {
    job.need.kind = known.admit(job.need.kind, job.need.unit, place(options.inspections, job.line))
  }

  closed = Set.of(options.closed.map(date => Int(date.day_number())))
  Shop { gauges, inspections, labs, closed }
}

fn today() -> time.Date {
  local = zone.local(system.time_zone()) catch _ {
    fail BadInput { message: "the time zone is unknown, so give today's date with --from" }
  }

  local.to_local(Clock.now()).date
}

fn too_late(subject: Str, start: time.Date) -> BadInput {
  limit = max_plan_days.with_commas()
  BadInput { message: "{subject} more than {limit} days after the plan's first day, {start}" }
}

fn period_to_plan(options: Options, shop: Shop) -> Period {
  claim if succeeds {
    every inspection in shop.inspections { inspection.days.last <= result.last }
  }

  claim if succeeds and options.start is some(date) { result.first == date.day_number() }
  claim if succeeds and options.until is some(date) { result.last >= date.day_number() }

  // A longer plan would send gauges that nobody asked about.
  claim if succeeds {
    result.last == result.first
      or (options.until is some(date) and result.last == date.day_number())
      or any inspection in shop.inspections { inspection.days.last == result.last }
  }

  // No other dates are refused.
  claim if options.start is some(date) {
    from = date.day_number()
    is_until_wrong = options.until is some(end) and not from <= end.day_number() <= from + 3_660
    fails == (is_until_wrong or any job in shop.inspections { job.days.last > from + 3_660 })
  }

  start = options.start else today()
  first = start.day_number()
  var last: Day = first
  if options.until is some(date) { last = date.day_number() }
  if last < first {
    fail BadInput { message: "--until is before the plan's first day" }
  }

  latest = first + max_plan_days
  if last > latest { fail too_late("--until is", start) }
  for inspection in shop.inspections {
    if inspection.days.last > latest {
      fail too_late("{place(options.inspections, inspection.line)}: the inspection ends", start)
    }

    last = max(last, inspection.days.last)
  }

  Period { first, last }
}

fn explain(obstacle: Obstacle) -> Text {
  match obstacle {
    :before_plan(day) => "is before the plan's first day, {date_of(day)}"
    :before_back(day) => "is before the gauge is back, on {date_of(day)}"
    :too_early(day) => "is before {date_of(day)}, the earliest that --max-early allows"
    :too_late(day) =>
      "is after {date_of(day)}, the first shipping day on which the gauge is overdue"
    :not_a_shipping_day => "is at a weekend or on a closed day"
  }
}

fn explain_no_way(gauge: Gauge) -> Text {
  "a {gauge.interval}-day calibration would run out before gauge {gauge.id} is back from one of "
    + "its trips, whichever allowed days and labs are chosen"
    + if gauge.ship_on is none { "" } else { " to go with its ship_on" }
}

fn make_plan(options: Options, take shop: Shop) -> Plan {
  spec given = old shop

  // Nobody is told to use or to pack a gauge that can't have arrived.
  claim if succeeds {
    first = result.policy.period.first
    every offset, assignments in result.rosters {
      every assignment in assignments {
        if assignment.source is :own(gauge) {
          not is_awaited(given.gauges[gauge], given.closed, first, first + offset)
        }
      }
    }
  }

  claim if succeeds {
    first = result.policy.period.first
    every gauge, trips in result.departures {
      every trip in trips {
        not is_awaited(given.gauges[gauge], given.closed, first, trip.day)
      }
    }
  }

  // No gauge is kept away any longer than that, and nothing else differs from the files.
  claim if succeeds {
    has_returns_moved(result.shop, given, result.policy.period.first)
  }

  // There's no plan if an announced day has passed, and any other is the day of the first trip.
  claim if succeeds {
    every gauge, record in given.gauges {
      if record.ship_on is some(day) {
        day >= result.policy.period.first and match result.departures[gauge].first() {
          some(trip) => trip.day == day
          none => day > result.policy.period.last
        }
      }
    }
  }

  // No other lab would be better for any one trip, or any one shipment.
  claim if succeeds {
    aims.has_best_labs(result.shop, result.policy, result.departures)
  }

  period = period_to_plan(options, shop)
  shop.move_returns(period.first) catch e {
    fail BadInput {
      message: "{place(options.gauges, e.line)}: {input.due_before_back} "
        + "(back moves to the next shipping day)",
    }
  }

  policy = Policy { period, max_early: options.max_early, rental_charge: options.rental_charge }
  announcements.check(shop, policy) catch e {
    fail BadInput { message: "{place(options.gauges, e.line)}: ship_on {explain(e.obstacle)}" }
  }

  departures = rotation.choose_departures(shop, policy) catch e {
    fail BadInput { message: "{place(options.gauges, e.gauge.line)}: {explain_no_way(e.gauge)}" }
  }

  Plan(shop, policy, departures)
}

fn run(options: Options) -> Text {
  plan = make_plan(options, read_shop(options))
  text = report.plan_text(plan)
  if options.status { text + report.status_text(plan) } else { text }
}

fn report_error(exit_code: u8, message: Str) -> u8 {
  io.report(exit_code, "gauge-rotation: {system.unquoted_line(message)}")
}

fn main() -> u8 {
  options = cli.read<Options>("gauge-rotation") catch e { return cli.report(e) }
  text = run(options) catch e {
    return match e {
      BadInput(problem) => report_error(2, problem.message)
      kinds.Clash(clash) => report_error(2, clash.message)
      calendar.OutsideCalendar(_) => report_error(2, "the plan has a date after the year 9999")
    }
  }

  io.write_stdout(text) catch e {
    return report_error(3, "the output is incomplete: {e.text()}")
  }

  0
}
