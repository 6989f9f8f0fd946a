// The rules for when a gauge may leave, and when it must. Only claims use these. They're worded
// apart from the search's windows, so that one slip can't change both.
//
// `previous` is the gauge's last departure in this plan, if it has had one.
import ./calendar { Day, Period, is_shipping_day }
import ./roster { Departures }
import ./shop { Departure, Gauge, Policy, Shop, turnaround_end }
import ./status { is_away, is_back, is_calibrated }

pub spec fn due_after(gauge: Gauge, previous: Departure?) -> Int {
  if previous is some(departure) { departure.day + gauge.interval } else { gauge.due }
}

// It's a shipping day, the plan has begun, and the gauge is in the shop.
pub spec fn can_ship(
  gauge: Gauge,
  previous: Departure?,
  shop: Shop,
  period: Period,
  day: Int,
) -> Bool {
  is_shipping_day(day, shop.closed)
    and day >= period.first
    and day >= (gauge.back else period.first)
    and if previous is some(departure) { day >= turnaround_end(shop, departure) }
}

// Only a gauge's first trip can have an announced day.
pub spec fn announced_day(gauge: Gauge, previous: Departure?) -> Day? {
  if previous is none { gauge.ship_on } else { none }
}

// Its calibration runs out during the plan, and it doesn't spend the rest of the plan at the lab.
// Or else its trip has been announced for no later than the plan's last day.
pub spec fn needs_trip(gauge: Gauge, previous: Departure?, shop: Shop, period: Period) -> Bool {
  is_back_by_end = if previous is some(departure) {
    is_back(departure, shop, period.last)
  } else {
    (gauge.back else period.first) <= period.last
  }

  (due_after(gauge, previous) < period.last and is_back_by_end)
    or (announced_day(gauge, previous) is some(day) and day <= period.last)
}

// The trip is needed and possible. It's not too early, and an overdue gauge has missed no chance.
// An announced day excuses none of that, and rules out every other day.
pub spec fn may_leave(
  gauge: Gauge,
  previous: Departure?,
  shop: Shop,
  policy: Policy,
  day: Day,
) -> Bool {
  due = due_after(gauge, previous)
  needs_trip(gauge, previous, shop, policy.period)
    and can_ship(gauge, previous, shop, policy.period, day)
    and day == (announced_day(gauge, previous) else day)
    and day >= due - policy.max_early
    and every missed in due + 1..day { not can_ship(gauge, previous, shop, policy.period, missed) }
}

// If the gauge has an announced day and has to go, it may leave on that day.
pub spec fn can_keep_day(gauge: Gauge, shop: Shop, policy: Policy) -> Bool {
  if gauge.ship_on is some(day) and needs_trip(gauge, none, shop, policy.period) {
    may_leave(gauge, none, shop, policy, day)
  }
}

pub spec fn can_keep_days(shop: Shop, policy: Policy) -> Bool {
  every gauge in shop.gauges { can_keep_day(gauge, shop, policy) }
}

// The gauge is back by the last day of the calibration that it gets on this trip.
pub spec fn is_in_time(gauge: Gauge, departure: Departure, shop: Shop) -> Bool {
  is_back(departure, shop, departure.day + gauge.interval)
}

// Each trip goes to an approved lab, on a day when the gauge may leave, and is back in time.
pub spec fn is_allowed(gauge: Gauge, departures: [Departure], shop: Shop, policy: Policy) -> Bool {
  every trip, departure in departures {
    gauge.labs.has(departure.lab)
      and may_leave(gauge, departures.get(trip - 1), shop, policy, departure.day)
      and is_in_time(gauge, departure, shop)
  }
}

// Each of the gauge's trips is allowed, and it needs no more.
pub spec fn is_complete(gauge: Gauge, departures: [Departure], shop: Shop, policy: Policy) -> Bool {
  is_allowed(gauge, departures, shop, policy)
    and not needs_trip(gauge, departures.last(), shop, policy.period)
}

pub spec fn is_valid_schedule(shop: Shop, policy: Policy, departures: Departures) -> Bool {
  departures.size == shop.gauges.size
    and every gauge, trips in departures { is_complete(shop.gauges[gauge], trips, shop, policy) }
}

// A gauge never sits in the shop overdue on a day when it could have been sent.
pub proof fn never_overdue_on_a_shipping_day(
  gauge: Gauge,
  departures: [Departure],
  shop: Shop,
  policy: Policy,
  day: Day,
) {
  require is_complete(gauge, departures, shop, policy)
  require policy.period.first <= day <= policy.period.last and is_shipping_day(day, shop.closed)
  claim is_away(gauge, departures, shop, day) or is_calibrated(gauge, departures, day)

  next = departures.find_where(departure => departure.day > day) else departures.size
  prove if next < departures.size {
    may_leave(gauge, departures.get(next - 1), shop, policy, departures[next].day)
  }
}

// Nobody is told to pack a gauge that's still at the lab.
pub proof fn in_the_shop_when_packed(
  gauge: Gauge,
  departures: [Departure],
  shop: Shop,
  policy: Policy,
  trip: Size,
) {
  require is_allowed(gauge, departures, shop, policy) and trip < departures.size
  claim not is_away(gauge, departures.without(trip), shop, departures[trip].day)
}

// A gauge that has an announced day leaves on it first, and only stays if it's after the plan.
pub proof fn keeps_announced_day(
  gauge: Gauge,
  departures: [Departure],
  shop: Shop,
  policy: Policy,
) {
  require is_complete(gauge, departures, shop, policy)
  claim if gauge.ship_on is some(day) {
    (departures.size > 0 or day > policy.period.last)
      and every trip in departures { departures[0].day == day and day <= trip.day }
  }
}

pub proof fn trips_are_spaced(gauge: Gauge, departures: [Departure], shop: Shop, policy: Policy) {
  require is_allowed(gauge, departures, shop, policy)
  claim every later in 0..departures.size {
    every earlier in 0..later {
      turnaround_end(shop, departures[earlier]) <= departures[later].day
    }
  }
}
