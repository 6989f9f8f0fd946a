// The finished plan. The report can only print one of these, so it always meets the claims below.
part proofs/plan

import ./aims
import ./calendar { Day, is_shipping_day }
import ./roster { Assignment, Departures }
import ./shop { GaugeIndex, Money, Policy, Shop }
import ./status { Spell, Status }
import ./timing

pub type Plan {
  pub readonly shop: Shop,
  pub readonly policy: Policy,
  pub readonly departures: Departures,
  pub readonly rosters: List<List<Assignment>>,  // one for each day of the period
}
  claim timing.is_valid_schedule(@shop, @policy, @departures)
  claim @policy.period.last - @policy.period.first <= 3_660
  claim @rosters.size == @policy.period.last - @policy.period.first + 1
  claim every offset, assignments in @rosters {
    day = @policy.period.first + offset
    roster.is_valid(@shop, @departures, day, assignments)
      and roster.rents_least(@shop, @departures, day, assignments)
      and roster.rentals_in(assignments) == roster.work_on(@shop, @departures, day).fewest_rentals()
  }

pub fn Plan.new(take shop: Shop, policy: Policy, take departures: Departures) -> Plan {
  proved require timing.is_valid_schedule(shop, policy, departures)
  proved require policy.period.last - policy.period.first <= 3_660
  claim identical(result.shop, shop) and result.policy == policy and result.departures == departures

  var rosters = List<List<Assignment>>()
  for day in policy.period.first..policy.period.last + 1 {
    assignments = roster.for_day(shop, departures, day, rosters.last() else [])
    proof roster.fewest_is_least(shop, departures, day, assignments)
    rosters.push(assignments)
  }

  Plan { shop, policy, departures, rosters }
}

pub fn Plan.status_on(self, gauge: GaugeIndex, day: Day) -> Status {
  spec record = @shop.gauges[gauge]
  claim (result == :away) == status.is_away(record, @departures[gauge], @shop, day)
  claim (result == :ready) == status.is_usable(record, @departures[gauge], @shop, day)

  // A gauge never sits in the shop overdue on a day when it could have been sent.
  claim if @policy.period.has(day) and is_shipping_day(day, @shop.closed) {
    result != :overdue
  } by {
    timing.never_overdue_on_a_shipping_day(record, @departures[gauge], @shop, @policy, day)
  }

  status.on_day(@shop.gauges[gauge], @departures[gauge], @shop, day)
}

pub fn Plan.timeline(self, gauge: GaugeIndex) -> List<Spell> {
  claim every day in @policy.period.first..=@policy.period.last {
    result.count(spell => spell.days.has(day)) == 1 and any spell in result {
      spell.days.has(day) and spell.status == @status_on(gauge, day)
    }
  }

  status.timeline(@shop.gauges[gauge], @departures[gauge], @shop, @policy.period)
}

// Someone who goes by `due` is right about whether the gauge is in calibration on this day.
pub spec fn Plan.status_agrees(self, gauge: GaugeIndex, due: Day, day: Day) -> Bool {
  record = @shop.gauges.get(gauge) else return false
  status.is_calibrated(record, @departures[gauge], day) == (day <= due)
}

// The due date of the calibration that the gauge has as it leaves on this day.
pub fn Plan.due_before(self, gauge: GaugeIndex, departure: Day) -> Day {
  spec days = @departures[gauge]

  // It's the date that the office gave, or the next due date of the trip before.
  claim every trip, day in days {
    if day == departure {
      result == if trip == 0 { @shop.gauges[gauge].due } else { @due_after(gauge, days[trip - 1]) }
    }
  }

  // The gauge's status follows it, from that trip until this one.
  claim every day: Day {
    if day < departure and not days.any(other => day < other < departure) {
      @status_agrees(gauge, result, day)
    }
  }

  record = @shop.gauges[gauge]
  proof timing.trips_are_spaced(record, days, @shop, @policy)
  previous = @departures[gauge].filter(day => day < departure).max() else return record.due
  @due_after(gauge, previous)
}

// The due date of the calibration that the gauge gets by leaving on this day.
pub fn Plan.due_after(self, gauge: GaugeIndex, departure: Day) -> Day {
  spec days = @departures[gauge]
  claim result == timing.due_after(@shop.gauges[gauge], departure)

  // The gauge's status follows it, from this trip until the next.
  claim every day: Day {
    if days.has(departure)
        and day >= departure
        and not days.any(other => departure < other <= day) {
      @status_agrees(gauge, result, day)
    }
  }

  departure + @shop.gauges[gauge].interval
}

pub data Shipment { departure: Day, gauges: List<GaugeIndex> }

// In order of departure.
pub fn Plan.shipments(self) -> List<Shipment> {
  // The packing lists send exactly the gauges that the rosters take to be away.
  claim every shipment in result {
    every gauge in shipment.gauges {
      gauge < @departures.size and @departures[gauge].has(shipment.departure)
    }
  }

  claim every gauge, days in @departures {
    every day in days {
      any shipment in result { shipment.departure == day and shipment.gauges.has(gauge) }
    }
  }

  // Nothing is packed or charged for twice, and no empty box is sent.
  claim every later in 0..result.size {
    every earlier in 0..later { result[earlier].departure < result[later].departure }
  }

  claim every shipment in result {
    not shipment.gauges.is_empty() and shipment.gauges.all_distinct(gauge => gauge)
  }

  claim every shipment in result {
    is_shipping_day(shipment.departure, @shop.closed) and shipment.departure >= @policy.period.first
  }

  @departure_days().map(departure => Shipment { departure, gauges: @gauges_leaving(departure) })
}

fn Plan.departure_days(self) -> List<Day> {
  claim every days in @departures {
    every day in days { result.has(day) }
  }

  claim every day in result {
    any days in @departures { days.has(day) }
  }

  claim every later in 0..result.size {
    every earlier in 0..later { result[earlier] < result[later] }
  }

  var found = Set<Day>()
  for days in @departures { found.extend(days) }
  found.keys().sorted()
}

fn Plan.gauges_leaving(self, day: Day) -> List<GaugeIndex> {
  claim result.all_distinct(gauge => gauge)
  claim every gauge in result { gauge < @departures.size and @departures[gauge].has(day) }
  claim every gauge, days in @departures {
    if days.has(day) { result.has(gauge) }
  }

  var found = List<GaugeIndex>()
  for gauge, days in @departures {
    if days.has(day) { found.push(gauge) }
  }

  found
}

pub fn Plan.rental_days(self) -> Int {
  claim result == roster.fewest_rental_days(@shop, @departures, @policy.period)

  @rosters.sum(assignments => assignments.count(assignment => assignment.source is :rental))
}

// The total of the packing lists' charges.
pub fn Plan.shipping_charges(self) -> Money {
  claim result.units == aims.shipping(@shop.lab, @departures)

  shipments = @shipments()
  proof aims.counts_shipments(@departures, shipments.map(shipment => shipment.departure))
  proof each_trip_is_packed_once(self, shipments)
  proof charges_add_up(shipments, @shop.lab.shipment_charge.units, @shop.lab.gauge_charge.units)
  shipments.sum(shipment => @shop.lab.charge_for(shipment.gauges.size))
}
