// Chooses the plan's first and last days.
import system
import time
import zone
import ./calendar { Day, Period }
import ./options { Options }
import ./refusals { Refusal, place }
import ./shop { Shop }

// The most days from a plan's first to its last.
const max_plan_days = 3_660

pub fn choose(options: Options, shop: Shop) -> Period {
  claim if succeeds { result.last - result.first <= 3_660 }
  claim if succeeds {
    every inspection in shop.inspections { inspection.days.last <= result.last }
  }

  claim if succeeds and options.start is some(date) { result.first == date.day_number() }
  claim if succeeds and options.until is some(date) { result.last >= date.day_number() }

  // A longer plan would send gauges that nobody asked about.
  claim if succeeds {
    result.last == result.first
      or (options.until is some(date) and result.last == date.day_number())
      or any inspection in shop.inspections { inspection.days.last == result.last }
  }

  // No other dates are refused.
  claim if options.start is some(date) {
    from = date.day_number()
    is_until_wrong = options.until is some(end) and not from <= end.day_number() <= from + 3_660
    fails == (is_until_wrong or any job in shop.inspections { job.days.last > from + 3_660 })
  }

  start = options.start else today()
  first = start.day_number()
  var last: Day = first
  if options.until is some(date) { last = date.day_number() }
  if last < first {
    fail Refusal { message: "--until is before the plan's first day" }
  }

  latest = first + max_plan_days
  if last > latest { fail beyond_limit("--until is", start) }
  for inspection in shop.inspections {
    if inspection.days.last > latest {
      fail beyond_limit("{place(options.inspections, inspection.line)}: the inspection ends", start)
    }

    last = max(last, inspection.days.last)
  }

  Period { first, last }
}

fn today() -> time.Date {
  local = zone.local(system.time_zone()) catch _ {
    fail Refusal { message: "the time zone is unknown, so give today's date with --from" }
  }

  local.to_local(Clock.now()).date
}

fn beyond_limit(subject: Str, start: time.Date) -> Refusal {
  limit = max_plan_days.with_commas()
  Refusal { message: "{subject} more than {limit} days after the plan's first day, {start}" }
}
