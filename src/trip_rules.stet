// The rules about one trip, as the running code has them. The claims have them in timing.stet.
import ./calendar { Day, Period, is_shipping_day }
import ./shop { Departure, Gauge, Policy, Shop, is_return_day }
import ./timing

pub data Window {
  due: Day,
  in_shop_from: Day,
  days: Period,  // ends on a shipping day
}

pub spec fn Window.allows(self, day: Day, shop: Shop) -> Bool {
  @days.first <= day <= @days.last and is_shipping_day(day, shop.closed)
}

// Returns the days on which the gauge's next trip may start, or none if it needs no further trip.
// `previous` is its last departure in this plan, if it has had one.
pub fn next_window(gauge: Gauge, previous: Departure?, shop: Shop, policy: Policy) -> Window? {
  proved require timing.can_keep_day(gauge, shop, policy)
  proved require if previous is some(departure) {
    timing.can_ship(gauge, none, shop, policy.period, departure.day)
  }

  claim (result is not none) == timing.needs_trip(gauge, previous, shop, policy.period)
  claim if result is some(window) {
    window.due == timing.due_after(gauge, previous) and every day: Day {
      timing.may_leave(gauge, previous, shop, policy, day) == window.allows(day, shop)
    }
  }

  claim if result is some(window) {
    match previous {
      some(departure) => is_return_day(shop, departure, window.in_shop_from)
      none => window.in_shop_from == max(gauge.back else policy.period.first, policy.period.first)
    }
  }

  window = try unannounced_window(gauge, previous, shop, policy)
  if previous is none and gauge.ship_on is some(day) {
    return Window { ..window, days: Period { first: day, last: day } }
  }

  window
}

// Like `next_window`, but it has all the days that the trip could have if none had been announced.
// A ship_on within the plan still makes the trip necessary.
pub fn unannounced_window(
  gauge: Gauge,
  previous: Departure?,
  shop: Shop,
  policy: Policy,
) -> Window? {
  period = policy.period
  (due, in_shop_from) = if previous is some(departure) {
    (gauge.next_due(departure), shop.return_day(departure))
  } else {
    (gauge.due, max(gauge.back else period.first, period.first))
  }

  runs_out = due < period.last and in_shop_from <= period.last
  is_announced = previous is none and gauge.ship_on is some(day) and day <= period.last
  if not runs_out and not is_announced { return none }

  first = max(in_shop_from, due - policy.max_early)
  last = calendar.next_shipping_day(max(in_shop_from, due + 1), shop.closed)
  Window { due, in_shop_from, days: Period { first, last } }
}

// The gauge is back no later than its Next due. `back` is its `Shop.return_day`, which is passed in
// because the search already has it, and would be slowed by working it out again.
pub fn is_in_time(gauge: Gauge, departure: Departure, back: Day) -> Bool {
  claim every shop: Shop {
    if is_return_day(shop, departure, back) { result == timing.is_in_time(gauge, departure, shop) }
  }

  back <= gauge.next_due(departure)
}
