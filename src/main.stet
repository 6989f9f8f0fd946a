// The command: reads the options and the files, and prints a plan.
import cli
import io
import system
import time
import zone
import ./aims
import ./announcements
import ./calendar { Day, Period }
import ./input
import ./options { Options }
import ./plan { Plan }
import ./refusals { Refusal, place }
import ./report
import ./rotation
import ./shop { Policy, Shop, has_returns_moved, is_awaited }

// The most days from a plan's first to its last.
const max_plan_days = 3_660

fn today() -> time.Date {
  local = zone.local(system.time_zone()) catch _ {
    fail Refusal { message: "the time zone is unknown, so give today's date with --from" }
  }

  local.to_local(Clock.now()).date
}

fn too_late(subject: Str, start: time.Date) -> Refusal {
  limit = max_plan_days.with_commas()
  Refusal { message: "{subject} more than {limit} days after the plan's first day, {start}" }
}

fn period_to_plan(options: Options, shop: Shop) -> Period {
  claim if succeeds {
    every inspection in shop.inspections { inspection.days.last <= result.last }
  }

  claim if succeeds and options.start is some(date) { result.first == date.day_number() }
  claim if succeeds and options.until is some(date) { result.last >= date.day_number() }

  // A longer plan would send gauges that nobody asked about.
  claim if succeeds {
    result.last == result.first
      or (options.until is some(date) and result.last == date.day_number())
      or any inspection in shop.inspections { inspection.days.last == result.last }
  }

  // No other dates are refused.
  claim if options.start is some(date) {
    from = date.day_number()
    is_until_wrong = options.until is some(end) and not from <= end.day_number() <= from + 3_660
    fails == (is_until_wrong or any job in shop.inspections { job.days.last > from + 3_660 })
  }

  start = options.start else today()
  first = start.day_number()
  var last: Day = first
  if options.until is some(date) { last = date.day_number() }
  if last < first {
    fail Refusal { message: "--until is before the plan's first day" }
  }

  latest = first + max_plan_days
  if last > latest { fail too_late("--until is", start) }
  for inspection in shop.inspections {
    if inspection.days.last > latest {
      fail too_late("{place(options.inspections, inspection.line)}: the inspection ends", start)
    }

    last = max(last, inspection.days.last)
  }

  Period { first, last }
}

fn make_plan(options: Options, take shop: Shop) -> Plan {
  spec given = old shop

  // Nobody is told to use or to pack a gauge that can't have arrived.
  claim if succeeds {
    first = result.policy.period.first
    every offset, assignments in result.rosters {
      every assignment in assignments {
        if assignment.source is :own(gauge) {
          not is_awaited(given.gauges[gauge], given.closed, first, first + offset)
        }
      }
    }
  }

  claim if succeeds {
    first = result.policy.period.first
    every gauge, trips in result.departures {
      every trip in trips {
        not is_awaited(given.gauges[gauge], given.closed, first, trip.day)
      }
    }
  }

  // No gauge is kept away any longer than that, and nothing else differs from the files.
  claim if succeeds {
    has_returns_moved(result.shop, given, result.policy.period.first)
  }

  // There's no plan if an announced day has passed, and any other is the day of the first trip.
  claim if succeeds {
    every gauge, record in given.gauges {
      if record.ship_on is some(day) {
        day >= result.policy.period.first and match result.departures[gauge].first() {
          some(trip) => trip.day == day
          none => day > result.policy.period.last
        }
      }
    }
  }

  // No other lab would be better for any one trip, or any one shipment.
  claim if succeeds {
    aims.has_best_labs(result.shop, result.policy, result.departures)
  }

  period = period_to_plan(options, shop)
  shop.move_returns(period.first) catch e {
    fail refusals.on_line(options.gauges, e.line, refusals.due_before_moved_back)
  }

  policy = Policy { period, max_early: options.max_early, rental_charge: options.rental_charge }
  announcements.check(shop, policy) catch e {
    fail refusals.on_line(options.gauges, e.line, refusals.cannot_keep_ship_on(e.obstacle))
  }

  departures = rotation.choose_departures(shop, policy) catch e {
    fail refusals.on_line(options.gauges, e.gauge.line, refusals.no_way_for(e.gauge))
  }

  Plan(shop, policy, departures)
}

fn run(options: Options) -> Text {
  plan = make_plan(options, input.read_shop(options))
  text = report.plan_text(plan)
  if options.status { text + report.status_text(plan) } else { text }
}

fn report_error(exit_code: u8, message: Str) -> u8 {
  io.report(exit_code, "gauge-rotation: {system.unquoted_line(message)}")
}

fn main() -> u8 {
  options = cli.read<Options>("gauge-rotation") catch e { return cli.report(e) }
  text = run(options) catch e {
    return match e {
      Refusal(refusal) => report_error(2, refusal.message)
      calendar.OutsideCalendar(_) => report_error(2, "the plan has a date after the year 9999")
    }
  }

  io.write_stdout(text) catch e {
    return report_error(3, "the output is incomplete: {e.text()}")
  }

  0
}
