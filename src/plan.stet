// The finished plan. The report can only print one of these, so it always meets the claims below.
part proofs/plan

import ./aims
import ./calendar { Day, is_shipping_day }
import ./roster { Assignment, Departures }
import ./shop { Departure, GaugeIndex, Money, Policy, Shop, is_return_day }
import ./status { Spell, Status }
import ./timing

pub type Plan {
  pub readonly shop: Shop,
  pub readonly policy: Policy,
  pub readonly departures: Departures,
  pub readonly rosters: List<List<Assignment>>,  // one for each day of the period
}
  claim timing.is_valid_schedule(@shop, @policy, @departures)
  claim @policy.period.last - @policy.period.first <= 3_660
  claim @rosters.size == @policy.period.last - @policy.period.first + 1
  claim every offset, assignments in @rosters {
    day = @policy.period.first + offset
    roster.is_valid(@shop, @departures, day, assignments)
      and roster.rents_least(@shop, @departures, day, assignments)
      and roster.rentals_in(assignments) == roster.work_on(@shop, @departures, day).fewest_rentals()
  }

pub fn Plan.new(take shop: Shop, policy: Policy, take departures: Departures) -> Plan {
  proved require timing.is_valid_schedule(shop, policy, departures)
  proved require policy.period.last - policy.period.first <= 3_660
  claim identical(result.shop, shop) and result.policy == policy and result.departures == departures

  var rosters = List<List<Assignment>>()
  for day in policy.period.first..policy.period.last + 1 {
    assignments = roster.for_day(shop, departures, day, rosters.last() else [])
    proof roster.fewest_is_least(shop, departures, day, assignments)
    rosters.push(assignments)
  }

  Plan { shop, policy, departures, rosters }
}

pub fn Plan.status_on(self, gauge: GaugeIndex, day: Day) -> Status {
  spec record = @shop.gauges[gauge]
  claim (result == :away) == status.is_away(record, @departures[gauge], @shop, day)
  claim (result == :ready) == status.is_usable(record, @departures[gauge], @shop, day)

  // A gauge never sits in the shop overdue on a day when it could have been sent.
  claim if @policy.period.has(day) and is_shipping_day(day, @shop.closed) {
    result != :overdue
  } by {
    timing.never_overdue_on_a_shipping_day(record, @departures[gauge], @shop, @policy, day)
  }

  status.on_day(@shop.gauges[gauge], @departures[gauge], @shop, day)
}

pub fn Plan.timeline(self, gauge: GaugeIndex) -> List<Spell> {
  claim every day in @policy.period.first..=@policy.period.last {
    result.count(spell => spell.days.has(day)) == 1 and any spell in result {
      spell.days.has(day) and spell.status == @status_on(gauge, day)
    }
  }

  status.timeline(@shop.gauges[gauge], @departures[gauge], @shop, @policy.period)
}

// Someone who goes by `due` is right about whether the gauge is in calibration on this day.
pub spec fn Plan.status_agrees(self, gauge: GaugeIndex, due: Day, day: Day) -> Bool {
  record = @shop.gauges.get(gauge) else return false
  status.is_calibrated(record, @departures[gauge], day) == (day <= due)
}

// The due date of the calibration that the gauge has as it leaves on this trip.
pub fn Plan.due_before(self, gauge: GaugeIndex, departure: Departure) -> Day {
  spec trips = @departures[gauge]

  // It's the date that the office gave, or the next due date of the trip before.
  claim every at, trip in trips {
    if trip == departure {
      result == if at == 0 { @shop.gauges[gauge].due } else { @due_after(gauge, trips[at - 1]) }
    }
  }

  // The gauge's status follows it, from that trip until this one.
  claim every day: Day {
    if day < departure.day and not trips.any(other => day < other.day < departure.day) {
      @status_agrees(gauge, result, day)
    }
  }

  record = @shop.gauges[gauge]
  proof timing.trips_are_spaced(record, trips, @shop, @policy)
  previous = @departures[gauge].last_where(trip => trip.day < departure.day) else return record.due
  @due_after(gauge, previous)
}

// The due date of the calibration that the gauge gets from this trip.
pub fn Plan.due_after(self, gauge: GaugeIndex, departure: Departure) -> Day {
  spec trips = @departures[gauge]
  claim result == timing.due_after(@shop.gauges[gauge], departure)

  // The gauge's status follows it, from this trip until the next.
  claim every day: Day {
    if trips.has(departure)
        and day >= departure.day
        and not trips.any(other => departure.day < other.day <= day) {
      @status_agrees(gauge, result, day)
    }
  }

  @shop.gauges[gauge].next_due(departure)
}

// From this departure until its own lab can have returned the gauge, nobody uses or packs it.
pub spec fn Plan.waits_for(self, gauge: GaugeIndex, departure: Departure) -> Bool {
  lab = @shop.labs.get(departure.lab) else return true
  trips = @departures.get(gauge) else return false
  every day: Day {
    has_arrived = any arrival in departure.day + lab.turnaround..=day {
      is_shipping_day(arrival, @shop.closed)
    }

    if day >= departure.day and not has_arrived {
      trips.all(trip => trip == departure or trip.day != day)
        and if @rosters.get(day - @policy.period.first) is some(assignments) {
          assignments.all(assignment => assignment.source != :own(gauge))
        }
    }
  }
}

pub data Shipment { departure: Departure, gauges: List<GaugeIndex> }

pub spec fn is_packed(shipments: [Shipment], gauge: Int, day: Day) -> Bool {
  any shipment in shipments { shipment.departure.day == day and shipment.gauges.has(gauge) }
}

// In order of date, and then of lab.
pub fn Plan.shipments(self) -> List<Shipment> {
  // The packing lists send exactly the gauges that the rosters take to be away.
  claim every shipment in result {
    every gauge in shipment.gauges {
      gauge < @departures.size and @departures[gauge].has(shipment.departure)
    }
  }

  claim every gauge, trips in @departures {
    every trip in trips {
      any shipment in result { shipment.departure == trip and shipment.gauges.has(gauge) }
    }
  }

  // Nothing is packed or charged for twice, and no empty box is sent.
  claim every later in 0..result.size {
    every earlier in 0..later { result[earlier].departure < result[later].departure }
  }

  claim every shipment in result {
    not shipment.gauges.is_empty() and shipment.gauges.all_distinct(gauge => gauge)
  }

  claim every shipment in result {
    is_shipping_day(shipment.departure.day, @shop.closed)
      and shipment.departure.day >= @policy.period.first
  }

  // A gauge goes only to an approved lab, and isn't counted on until that lab has returned it.
  claim every shipment in result {
    every gauge in shipment.gauges {
      @shop.gauges[gauge].labs.has(shipment.departure.lab) and @waits_for(gauge, shipment.departure)
    }
  }

  // No calibration is paid for that has run out by the day that the gauge is back.
  claim every shipment in result {
    every gauge in shipment.gauges {
      next_due = timing.due_after(@shop.gauges[gauge], shipment.departure)
      every back: Day {
        if is_return_day(@shop, shipment.departure, back) { back <= next_due }
      }
    }
  }

  // A gauge whose announced day is within the plan is on that day's packing list.
  claim every gauge, record in @shop.gauges {
    if record.ship_on is some(day) and @policy.period.has(day) { is_packed(result, gauge, day) }
  }

  // If it's on any list at all, then the first is that day's.
  claim every shipment in result {
    every gauge in shipment.gauges {
      if @shop.gauges[gauge].ship_on is some(day) {
        day <= shipment.departure.day and is_packed(result, gauge, day)
      }
    }
  }

  prove every gauge, trips in @departures {
    every trip in trips { @waits_for(gauge, trip) }
  } by {
    is_left_alone(self, gauge, trip)
  }

  prove every gauge, trips in @departures {
    every trip in trips { timing.is_in_time(@shop.gauges[gauge], trip, @shop) }
  }

  prove every gauge, trips in @departures {
    if @shop.gauges[gauge].ship_on is some(day) {
      (trips.size > 0 or day > @policy.period.last)
        and every trip in trips { trips[0].day == day and day <= trip.day }
    }
  } by {
    timing.keeps_announced_day(@shop.gauges[gauge], trips, @shop, @policy)
  }

  @distinct_departures()
    .map(departure => Shipment { departure, gauges: @gauges_leaving(departure) })
}

fn Plan.distinct_departures(self) -> List<Departure> {
  claim every trips in @departures {
    every trip in trips { result.has(trip) }
  }

  claim every departure in result {
    any trips in @departures { trips.has(departure) }
  }

  claim every later in 0..result.size {
    every earlier in 0..later { result[earlier] < result[later] }
  }

  var found = Set<Departure>()
  for gauge, trips in @departures {
    invariant every departure: Departure {
      found.has(departure) == any earlier in @departures[..gauge] { earlier.has(departure) }
    }

    found.extend(trips)
  }

  found.keys().sorted()
}

fn Plan.gauges_leaving(self, departure: Departure) -> List<GaugeIndex> {
  claim result.all_distinct(gauge => gauge)
  claim every gauge in result {
    gauge < @departures.size and @departures[gauge].has(departure)
  }

  claim every gauge, trips in @departures {
    if trips.has(departure) { result.has(gauge) }
  }

  var found = List<GaugeIndex>()
  for gauge, trips in @departures {
    if trips.has(departure) { found.push(gauge) }
  }

  found
}

pub fn Plan.rental_days(self) -> Int {
  claim result == roster.fewest_rental_days(@shop, @departures, @policy.period)

  @rosters.sum(assignments => assignments.count(assignment => assignment.source is :rental))
}

pub fn Plan.charge_for(self, shipment: Shipment) -> Money {
  spec lab = shipment.departure.lab
  claim result.units
    == aims.shipment_cents(@shop, lab) + aims.gauge_cents(@shop, lab) * shipment.gauges.size

  @shop.labs[shipment.departure.lab].charge_for(shipment.gauges.size)
}

// The total of the packing lists' charges.
pub fn Plan.shipping_charges(self) -> Money {
  claim result.units == aims.shipping(@shop, @departures)

  shipments = @shipments()
  proof aims.counts_shipments(@shop, @departures, shipments.map(shipment => shipment.departure))
  proof each_trip_is_packed_once(self, shipments)
  shipments.sum(shipment => @charge_for(shipment))
}
