// What a schedule really costs, worked out from its departures alone. Only claims use this.
import ./roster { Departures }
import ./shop { Departure, Gauge, LabIndex, Policy, Shop }
import ./timing

spec fn without_repeats(all: [Departure]) -> [Departure] {
  claim result.all_distinct(each => each)
  claim result.all(each => all.has(each)) and all.all(each => result.has(each))

  last = all.last() else return []
  earlier = without_repeats(all[..all.size - 1])
  if earlier.has(last) { earlier } else { earlier + [last] }
}

// There's one for each day and lab that some gauge leaves on and for.
pub spec fn shipments(departures: Departures) -> [Departure] {
  claim result.all_distinct(departure => departure)
  claim every departure in result {
    any trips in departures { trips.has(departure) }
  }

  claim every trips in departures {
    every departure in trips { result.has(departure) }
  }

  without_repeats(departures.flat_map(trips => trips))
}

pub spec fn shipment_cents(shop: Shop, lab: LabIndex) -> Int {
  if shop.labs.get(lab) is some(terms) { terms.shipment_charge.units } else { 0 }
}

pub spec fn gauge_cents(shop: Shop, lab: LabIndex) -> Int {
  if shop.labs.get(lab) is some(terms) { terms.gauge_charge.units } else { 0 }
}

// In cents.
pub spec fn shipping(shop: Shop, departures: Departures) -> Int {
  shipments(departures).sum(shipment => shipment_cents(shop, shipment.lab))
    + departures.sum(trips => trips.sum(trip => gauge_cents(shop, trip.lab)))
}

// For each of the gauge's trips, how long before its due date it leaves.
pub spec fn margins(gauge: Gauge, trips: [Departure]) -> [Int] {
  range_list(0, trips.size).map(at => timing.due_after(gauge, trips.get(at - 1)) - trips[at].day)
}

pub spec fn all_margins(shop: Shop, departures: Departures) -> [[Int]] {
  range_list(0, shop.gauges.size)
    .map(gauge => margins(shop.gauges[gauge], departures.get(gauge) else []))
}

// How many of the gauge's trips go to any but its preferred lab.
pub spec fn detours(gauge: Gauge, trips: [Departure]) -> Int {
  trips.count(trip => trip.lab != gauge.labs[0])
}

pub spec fn all_detours(shop: Shop, departures: Departures) -> Int {
  range_list(0, shop.gauges.size)
    .sum(gauge => detours(shop.gauges[gauge], departures.get(gauge) else []))
}

// The five aims, with the most important first. Lower is better.
pub spec fn score(shop: Shop, policy: Policy, departures: Departures) -> (Int, Int, Int, Int, Int) {
  rental_days = roster.fewest_rental_days(shop, departures, policy.period)
  charges = shipping(shop, departures)
  by_gauge = all_margins(shop, departures)
  late_trips = by_gauge.sum(each => each.count(margin => margin < 0))
  days_early = by_gauge.sum(each => each.sum(margin => max(margin, 0)))
  detour_count = all_detours(shop, departures)
  if policy.rental_charge is some(charge) {
    (charges + rental_days * charge.units, rental_days, late_trips, days_early, detour_count)
  } else {
    (rental_days, charges, late_trips, days_early, detour_count)
  }
}

// These trips, with the one that leaves on `from` going to `lab` instead.
pub spec fn switched(trips: [Departure], from: Departure, lab: LabIndex) -> [Departure] {
  trips.map(trip => if trip == from { Departure { day: from.day, lab } } else { trip })
}

// The rival keeps the rules, and is better.
pub spec fn beats(shop: Shop, policy: Policy, rival: Departures, departures: Departures) -> Bool {
  opaque

  timing.is_valid_schedule(shop, policy, rival)
    and score(shop, policy, rival) < score(shop, policy, departures)
}

// Changing only the lab of one of this gauge's trips gives nothing better.
pub spec fn is_best_alone(shop: Shop, policy: Policy, departures: Departures, gauge: Int) -> Bool {
  trips = departures.get(gauge) else return true
  every from in trips {
    every lab in 0..shop.labs.size {
      not beats(
        shop,
        policy,
        departures.with_item_at(gauge, switched(trips, from, lab)),
        departures,
      )
    }
  }
}

// Changing only the lab of this whole shipment gives nothing better.
pub spec fn is_best_together(
  shop: Shop,
  policy: Policy,
  departures: Departures,
  from: Departure,
) -> Bool {
  every lab in 0..shop.labs.size {
    not beats(shop, policy, departures.map(trips => switched(trips, from, lab)), departures)
  }
}

pub spec fn has_best_labs(shop: Shop, policy: Policy, departures: Departures) -> Bool {
  every gauge, trips in departures {
    is_best_alone(shop, policy, departures, gauge)
      and every from in trips { is_best_together(shop, policy, departures, from) }
  }
}

// Any list that has each departure once comes to the same shipment charges.
pub proof fn counts_shipments(shop: Shop, departures: Departures, listed: [Departure]) {
  require listed.all_distinct(departure => departure)
  require every departure in listed {
    any trips in departures { trips.has(departure) }
  }

  require every trips in departures {
    every departure in trips { listed.has(departure) }
  }

  claim listed.sum(each => shipment_cents(shop, each.lab))
    == shipments(departures).sum(each => shipment_cents(shop, each.lab))

  same_members_same_sum(listed, shipments(departures), each => shipment_cents(shop, each.lab))
}

pub proof fn same_members_same_sum<T: Exact>(first: [T], second: [T], f: fn(T) -> Int) {
  require first.all_distinct(item => item) and second.all_distinct(item => item)
  require first.all(item => second.has(item)) and second.all(item => first.has(item))
  claim first.sum(f) == second.sum(f)

  if first.last() is some(last) and second.find(last) is some(at) {
    same_members_same_sum(first[..first.size - 1], second.without(at), f)
  }
}
