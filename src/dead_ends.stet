// Looks ahead for calibrations that would run out before the gauge is back. A trip can be in time
// itself, and still leave no good day for the next one, or for one long after that. Such a
// departure is a dead end.
import ./calendar { Day }
import ./shop { Departure, Gauge, Policy, Shop, is_return_day }
import ./timing
import ./trip_rules

// No choice of this gauge's trips keeps the rules.
pub data NoWay { gauge: Gauge }

// Returns, for each gauge, the departures after which it can't finish the plan within the rules.
pub fn find(shop: Shop, policy: Policy) -> List<Set<Departure>> {
  proved require timing.can_keep_days(shop, policy)
  claim if fails {
    any gauge in shop.gauges { has_no_way(gauge, shop, policy) }
  }

  longest_delay = calendar.longest_wait(shop.closed) - 1
  var by_gauge = List<Set<Departure>>()
  for gauge in shop.gauges {
    // A lab that's in time on every day always gives it a way to go on.
    is_safe = gauge.labs.any(lab => shop.labs[lab].turnaround + longest_delay <= gauge.interval)
    by_gauge.push(if is_safe { Set() } else { find_for(gauge, shop, policy) })
  }

  by_gauge
}

pub spec fn has_no_way(gauge: Gauge, shop: Shop, policy: Policy) -> Bool {
  every trips: List<Departure> { not timing.is_complete(gauge, trips, shop, policy) }
}

// No way to keep the rules uses any of these departures.
spec fn are_dead(dead_ends: Set<Departure>, gauge: Gauge, shop: Shop, policy: Policy) -> Bool {
  every trips: List<Departure> {
    if timing.is_complete(gauge, trips, shop, policy) {
      every trip in trips { not dead_ends.has(trip) }
    }
  }
}

// It works backward, since a departure depends only on later ones. Those whose calibrations last to
// the end of the plan have nothing after them.
fn find_for(gauge: Gauge, shop: Shop, policy: Policy) -> Set<Departure> {
  proved require timing.can_keep_day(gauge, shop, policy)
  claim if fails { has_no_way(gauge, shop, policy) } else { are_dead(result, gauge, shop, policy) }

  var dead_ends = Set<Departure>()
  first_window = trip_rules.next_window(gauge, none, shop, policy) else return dead_ends
  for day in reverse first_window.days.first..policy.period.last - gauge.interval {
    invariant are_dead(dead_ends, gauge, shop, policy)

    if not calendar.ships_on(day, shop.closed) { continue }
    for lab in gauge.labs {
      departure = Departure { day, lab }
      if not can_go_on(gauge, departure, dead_ends, shop, policy) { dead_ends.add(departure) }
    }
  }

  if not can_go_on(gauge, none, dead_ends, shop, policy) { fail NoWay { gauge } }
  dead_ends
}

// The gauge needs no trip after `previous`, or has a promising one.
fn can_go_on(
  gauge: Gauge,
  previous: Departure?,
  dead_ends: Set<Departure>,
  shop: Shop,
  policy: Policy,
) -> Bool {
  proved require timing.can_keep_day(gauge, shop, policy)
  proved require if previous is some(departure) {
    timing.can_ship(gauge, none, shop, policy.period, departure.day)
  }

  proved require are_dead(dead_ends, gauge, shop, policy)
  claim result or every trips: List<Departure> {
    not (timing.is_complete(gauge, trips, shop, policy) and reaches(trips, previous))
  }

  window = trip_rules.next_window(gauge, previous, shop, policy) else return true
  for day in window.days.first..window.days.last + 1 {
    invariant every tried: Departure {
      if window.allows(tried.day, shop) and tried.day < day and gauge.labs.has(tried.lab) {
        dead_ends.has(tried) or not timing.is_in_time(gauge, tried, shop)
      }
    }

    if not calendar.ships_on(day, shop.closed) { continue }
    has_promising_lab = gauge.labs.any(lab => {
      departure = Departure { day, lab }
      is_promising(gauge, departure, shop.return_day(departure), dead_ends)
    })

    if has_promising_lab { return true }
  }

  prove every trips: List<Departure> {
    not (timing.is_complete(gauge, trips, shop, policy) and reaches(trips, previous))
  } by {
    if timing.is_complete(gauge, trips, shop, policy) and reaches(trips, previous) {
      has_next_trip(gauge, trips, previous, shop, policy)
    }
  }

  false
}

spec fn reaches(trips: [Departure], previous: Departure?) -> Bool {
  if previous is some(departure) { trips.has(departure) }
}

proof fn has_next_trip(
  gauge: Gauge,
  trips: [Departure],
  previous: Departure?,
  shop: Shop,
  policy: Policy,
) {
  require timing.is_complete(gauge, trips, shop, policy) and reaches(trips, previous)
  require timing.needs_trip(gauge, previous, shop, policy.period)
  claim any trip in trips {
    gauge.labs.has(trip.lab)
      and timing.may_leave(gauge, previous, shop, policy, trip.day)
      and timing.is_in_time(gauge, trip, shop)
  }
}

// The trip, which returns on `back`, is in time and isn't a dead end.
pub fn is_promising(
  gauge: Gauge,
  departure: Departure,
  back: Day,
  dead_ends: Set<Departure>,
) -> Bool {
  claim every shop: Shop {
    if is_return_day(shop, departure, back) {
      result == (timing.is_in_time(gauge, departure, shop) and not dead_ends.has(departure))
    }
  }

  trip_rules.is_in_time(gauge, departure, back) and not dead_ends.has(departure)
}
