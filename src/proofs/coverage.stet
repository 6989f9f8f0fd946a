part of coverage

// If it's been told the truth about each gauge, its count is the one that the rosters will have.
pub proof fn counts_truly(coverage: Coverage, departures: Departures) {
  spec shop = coverage.shop
  spec period = coverage.period

  require departures.size == shop.gauges.size
  require every gauge, trips in departures {
    every day in period.first..=period.last {
      coverage.is_ready(gauge, day) != (not status.is_usable(shop.gauges[gauge], trips, shop, day))
    }
  }

  claim coverage.rental_days == roster.fewest_rental_days(shop, departures, period)

  prove every day in period.first..=period.last {
    rentals_on(coverage.matchings, day) == roster.work_on(shop, departures, day).fewest_rentals()
  } by {
    work = roster.work_on(shop, departures, day)
    if coverage.matchings.get(day) is some(matching) {
      prove every gauge in 0..shop.gauges.size {
        coverage.is_ready(gauge, day) == work.is_ready[gauge]
      }

      prove matching.work.is_ready == work.is_ready
      prove identical(matching.work, work)
    }
  }
}

proof fn one_day_changes(
  before: Map<Day, Matching>,
  after: Map<Day, Matching>,
  period: Period,
  day: Day,
) {
  require period.first <= day <= period.last
  require every other in period.first..=period.last {
    other == day or rentals_on(before, other) == rentals_on(after, other)
  }

  claim total(after, period.first, period.last + 1) - rentals_on(after, day)
    == total(before, period.first, period.last + 1) - rentals_on(before, day)

  sum_differs_at(
    range_list(period.first, period.last + 1),
    day - period.first,
    other => rentals_on(before, other),
    other => rentals_on(after, other),
  )
}
