// The finished plan. The report can only print one of these, so it always meets the claims below.
import ./calendar { Day, is_shipping_day }
import ./roster { Assignment, Departures }
import ./shop { GaugeIndex, Policy, Shop }
import ./status { Spell, Status }
import ./timing

pub type Plan {
  pub readonly shop: Shop,
  pub readonly policy: Policy,
  pub readonly departures: Departures,
  pub readonly rosters: List<List<Assignment>>,  // one for each day of the period
}
  claim timing.is_valid_schedule(@shop, @policy, @departures)
  claim @rosters.size == @policy.period.last - @policy.period.first + 1
  claim every offset, assignments in @rosters {
    roster.is_valid(@shop, @departures, @policy.period.first + offset, assignments)
  }

pub fn Plan.new(take shop: Shop, policy: Policy, take departures: Departures) -> Plan {
  proved require timing.is_valid_schedule(shop, policy, departures)
  claim identical(result.shop, shop) and result.policy == policy and result.departures == departures

  var rosters = List<List<Assignment>>()
  for day in policy.period.first..policy.period.last + 1 {
    rosters.push(roster.for_day(shop, departures, day, rosters.last() else []))
  }

  Plan { shop, policy, departures, rosters }
}

pub fn Plan.status_on(self, gauge: GaugeIndex, day: Day) -> Status {
  // A gauge never sits in the shop overdue on a day when it could have been sent.
  claim if @policy.period.has(day) and is_shipping_day(day, @shop.lab.closed) {
    result != :overdue
  } by {
    timing.never_overdue_on_a_shipping_day(
      @shop.gauges[gauge],
      @departures[gauge],
      @shop.lab,
      @policy,
      day,
    )
  }

  status.on_day(@shop.gauges[gauge], @departures[gauge], @shop.lab, day)
}

pub fn Plan.timeline(self, gauge: GaugeIndex) -> List<Spell> {
  status.timeline(@shop.gauges[gauge], @departures[gauge], @shop.lab, @policy.period)
}

// The due date of the calibration that the gauge has as it leaves on this day.
pub fn Plan.due_before(self, gauge: GaugeIndex, departure: Day) -> Day {
  record = @shop.gauges[gauge]
  previous = @departures[gauge].filter(day => day < departure).max() else return record.due
  previous + record.interval
}

pub data Shipment { departure: Day, gauges: List<GaugeIndex> }

// In order of departure.
pub fn Plan.shipments(self) -> List<Shipment> {
  // The packing lists send exactly the gauges that the rosters take to be away.
  claim every shipment in result {
    every gauge in shipment.gauges {
      gauge < @departures.size and @departures[gauge].has(shipment.departure)
    }
  }

  claim every gauge, days in @departures {
    every day in days {
      any shipment in result { shipment.departure == day and shipment.gauges.has(gauge) }
    }
  }

  // Nothing is packed or charged for twice, and no empty box is sent.
  claim every later in 0..result.size {
    every earlier in 0..later { result[earlier].departure < result[later].departure }
  }

  claim every shipment in result {
    not shipment.gauges.is_empty() and shipment.gauges.all_distinct(gauge => gauge)
  }

  claim every shipment in result {
    is_shipping_day(shipment.departure, @shop.lab.closed)
      and shipment.departure >= @policy.period.first
  }

  @departure_days().map(departure => Shipment { departure, gauges: @gauges_leaving(departure) })
}

fn Plan.departure_days(self) -> List<Day> {
  claim every days in @departures {
    every day in days { result.has(day) }
  }

  claim every day in result {
    any days in @departures { days.has(day) }
  }

  claim every later in 0..result.size {
    every earlier in 0..later { result[earlier] < result[later] }
  }

  var found = Set<Day>()
  for days in @departures { found.extend(days) }
  found.keys().sorted()
}

fn Plan.gauges_leaving(self, day: Day) -> List<GaugeIndex> {
  claim result.all_distinct(gauge => gauge)
  claim every gauge in result { gauge < @departures.size and @departures[gauge].has(day) }
  claim every gauge, days in @departures {
    if days.has(day) { result.has(gauge) }
  }

  var found = List<GaugeIndex>()
  for gauge, days in @departures {
    if days.has(day) { found.push(gauge) }
  }

  found
}

pub fn Plan.rental_days(self) -> Int {
  @rosters.sum(assignments => assignments.count(assignment => assignment.source is :rental))
}
