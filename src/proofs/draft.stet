// Why a finished draft's running totals are those of its plan.
part of draft

proof fn absences_are_apart(trips: [Trip], gauge: Gauge, shop: Shop, policy: Policy) {
  require are_sound(trips, gauge, shop, policy)
  claim every trip in trips { trip.absence.first >= (gauge.back else policy.period.first) }
  claim every later in 0..trips.size {
    every earlier in 0..later { trips[earlier].absence.last < trips[later].absence.first }
  }

  if trips.size > 0 {
    absences_are_apart(trips[..trips.size - 1], gauge, shop, policy)
  }
}

// Each total of the trips from `at` on is that trip's share, plus the total of those after it.
proof fn splits_off_one(trips: [Trip], at: Size, shop: Shop) {
  spec trip = trips[at]
  spec rest = trips[at + 1..]

  require at < trips.size

  claim gauge_cents_in(trips[at..], shop)
    == aims.gauge_cents(shop, trip.departure.lab) + gauge_cents_in(rest, shop)
  claim late_in(trips[at..]) == Int(trip.departure.day > trip.due) + late_in(rest)
  claim days_early_in(trips[at..]) == max(trip.due - trip.departure.day, 0) + days_early_in(rest)
  claim detours_in(trips[at..]) == Int(trip.is_detour) + detours_in(rest)
  claim every departure: Departure {
    leaving_on(trips[at..], departure)
      == Int(trip.departure == departure) + leaving_on(rest, departure)
  }
}

proof fn out_means_unusable(trips: [Trip], gauge: Gauge, shop: Shop, policy: Policy, day: Day) {
  spec sent = departures_in(trips)

  require are_sound(trips, gauge, shop, policy) and policy.period.first <= day <= policy.period.last
  require not timing.needs_trip(gauge, sent.last(), shop, policy.period)

  claim is_out(trips, gauge, day) == not status.is_usable(gauge, sent, shop, day)

  absences_are_apart(trips, gauge, shop, policy)
  next = sent.find_where(departure => departure.day > day) else sent.size
  prove every at, departure in sent { (departure.day <= day) == (at < next) }
  home = home_after(trips, next, gauge, policy.period)
  prove status.is_away(gauge, sent, shop, day) == (day < home)

  // Both sides come down to the gauge not being home yet, or being past its due date.
  due = timing.due_after(gauge, sent.get(next - 1))
  prove is_out(trips, gauge, day) == (day < home or day > due)
}

proof fn rentals_are_true(schedule: Draft, departures: Departures) {
  spec shop = schedule.shop
  spec period = schedule.policy.period

  require schedule.is_finished() and departures.size == shop.gauges.size
  require every gauge, sent in departures { sent == schedule.sent(gauge) }

  claim schedule.coverage.rental_days == roster.fewest_rental_days(shop, departures, period)

  prove every gauge, trips in schedule.trips {
    every day in period.first..=period.last {
      is_out(trips, shop.gauges[gauge], day)
        == not status.is_usable(shop.gauges[gauge], departures[gauge], shop, day)
    }
  } by {
    out_means_unusable(trips, shop.gauges[gauge], shop, schedule.policy, day)
  }

  coverage.counts_truly(schedule.coverage, departures)
}

proof fn totals_are_true(schedule: Draft) {
  spec shop = schedule.shop
  spec departures = schedule.all_sent()
  spec margins = aims.all_margins(shop, departures)

  require schedule.is_finished()

  claim schedule.coverage.rental_days
    == roster.fewest_rental_days(shop, departures, schedule.policy.period)
  claim schedule.cost.charges == aims.shipping(shop, departures)
  claim schedule.cost.late_trips == margins.sum(each => each.count(margin => margin < 0))
  claim schedule.cost.days_early == margins.sum(each => each.sum(margin => max(margin, 0)))
  claim schedule.cost.detours == aims.all_detours(shop, departures)

  rentals_are_true(schedule, departures)
  prove every gauge, trips in schedule.trips {
    aims.detours(shop.gauges[gauge], departures[gauge]) == detours_in(trips)
  }

  prove range_list(0, shop.gauges.size)
      .map(gauge => aims.detours(shop.gauges[gauge], departures.get(gauge) else []))
    == schedule.trips.map(trips => detours_in(trips))
  prove every departure: Departure {
    schedule.shipment_sizes.has(departure)
      == any trips in schedule.trips { leaving_on(trips, departure) > 0 }
  }

  prove every gauge, sent in departures {
    every departure in sent {
      leaving_on(schedule.trips[gauge], departure) > 0 and schedule.shipment_sizes.has(departure)
    }
  }

  aims.counts_shipments(shop, departures, schedule.shipment_sizes.keys())
  prove every gauge, trips in schedule.trips {
    margins[gauge] == trips.map(trip => trip.due - trip.departure.day)
  }

  prove every gauge, trips in schedule.trips {
    margins[gauge].sum(margin => max(margin, 0)) == days_early_in(trips)
  }

  prove margins == schedule.trips.map(trips => trips.map(trip => trip.due - trip.departure.day))
}
