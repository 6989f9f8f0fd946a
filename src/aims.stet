// What a schedule really costs, worked out from its departures alone. Only claims use this.
import ./calendar { Day }
import ./roster { Departures }
import ./shop { Gauge, Lab, Policy, Shop }
import ./timing

spec fn without_repeats(days: [Day]) -> [Day] {
  claim result.all_distinct(day => day)
  claim result.all(day => days.has(day)) and days.all(day => result.has(day))

  last = days.last() else return []
  earlier = without_repeats(days[..days.size - 1])
  if earlier.has(last) { earlier } else { earlier + [last] }
}

pub spec fn shipment_days(departures: Departures) -> [Day] {
  claim result.all_distinct(day => day)
  claim every day in result {
    any days in departures { days.has(day) }
  }

  claim every days in departures {
    every day in days { result.has(day) }
  }

  without_repeats(departures.flat_map(days => days))
}

// In cents.
pub spec fn shipping(lab: Lab, departures: Departures) -> Int {
  shipment_days(departures).size * lab.shipment_charge.units
    + departures.sum(days => days.size) * lab.gauge_charge.units
}

// For each of the gauge's trips, how long before its due date it leaves.
pub spec fn margins(gauge: Gauge, days: [Day]) -> [Int] {
  range_list(0, days.size).map(trip => timing.due_after(gauge, days.get(trip - 1)) - days[trip])
}

pub spec fn all_margins(shop: Shop, departures: Departures) -> [[Int]] {
  range_list(0, shop.gauges.size)
    .map(gauge => margins(shop.gauges[gauge], departures.get(gauge) else []))
}

// The four aims, with the most important first. Lower is better.
pub spec fn score(shop: Shop, policy: Policy, departures: Departures) -> (Int, Int, Int, Int) {
  rental_days = roster.fewest_rental_days(shop, departures, policy.period)
  charges = shipping(shop.lab, departures)
  by_gauge = all_margins(shop, departures)
  late_trips = by_gauge.sum(each => each.count(margin => margin < 0))
  days_early = by_gauge.sum(each => each.sum(margin => max(margin, 0)))
  if policy.rental_charge is some(charge) {
    (charges + rental_days * charge.units, rental_days, late_trips, days_early)
  } else {
    (rental_days, charges, late_trips, days_early)
  }
}

// Any list of the days on which something leaves has one item for each shipment.
pub proof fn counts_shipments(departures: Departures, listed: [Day]) {
  require listed.all_distinct(day => day)
  require every day in listed {
    any days in departures { days.has(day) }
  }

  require every days in departures {
    every day in days { listed.has(day) }
  }

  claim listed.size == shipment_days(departures).size

  pigeonhole(listed, day => day, shipment_days(departures))
  pigeonhole(shipment_days(departures), day => day, listed)
}
