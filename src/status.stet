// Where a gauge stands on each day, given when it leaves, and for which labs.
import ./calendar { Day, Period, is_shipping_day }
import ./shop { Departure, Gauge, Shop, turnaround_end }

pub type Status = ready | away | overdue

// A gauge that left on `departure` has had its turnaround, and a shipping day to come back on.
pub spec fn is_back(departure: Departure, shop: Shop, day: Day) -> Bool {
  any arrival in turnaround_end(shop, departure)..=day { is_shipping_day(arrival, shop.closed) }
}

pub spec fn is_away(gauge: Gauge, departures: [Departure], shop: Shop, day: Day) -> Bool {
  (gauge.back is some(back) and day < back)
    or any departure in departures { departure.day <= day and not is_back(departure, shop, day) }
}

// A calibration is replaced as soon as the gauge leaves for another.
pub spec fn is_calibrated(gauge: Gauge, departures: [Departure], day: Day) -> Bool {
  if any departure in departures { departure.day <= day } {
    any departure in departures { departure.day <= day <= departure.day + gauge.interval }
  } else {
    day <= gauge.due
  }
}

pub spec fn is_usable(gauge: Gauge, departures: [Departure], shop: Shop, day: Day) -> Bool {
  not is_away(gauge, departures, shop, day) and is_calibrated(gauge, departures, day)
}

pub fn on_day(gauge: Gauge, departures: [Departure], shop: Shop, day: Day) -> Status {
  claim (result == :away) == is_away(gauge, departures, shop, day)
  claim (result == :ready) == is_usable(gauge, departures, shop, day)

  // Nobody counts on a gauge that the lab hasn't had time to return.
  claim if result == :ready {
    every departure in departures { not departure.day <= day < turnaround_end(shop, departure) }
  }

  // Only a finished trip to the lab lets a gauge be used past its due date.
  claim if result == :ready and day > gauge.due {
    any departure in departures {
      turnaround_end(shop, departure) <= day <= departure.day + gauge.interval
    }
  }

  if gauge.back is some(back) and day < back { return :away }
  if departures.any(departure => departure.day <= day < shop.return_day(departure)) { return :away }

  is_current = if departures.any(departure => departure.day <= day) {
    departures.any(departure => departure.day <= day <= gauge.next_due(departure))
  } else {
    day <= gauge.due
  }

  if is_current { :ready } else { :overdue }
}

pub data Spell { days: Period, status: Status }

// Divides the period into runs of days on which the gauge's status stays the same.
pub fn timeline(gauge: Gauge, departures: [Departure], shop: Shop, period: Period) -> List<Spell> {
  // Each day is in exactly one spell, which has the right status for it.
  claim every day in period.first..=period.last {
    any spell in result { spell.days.has(day) }
  }

  claim every later in 0..result.size {
    every earlier in 0..later { result[earlier].days.last < result[later].days.first }
  }

  claim every spell in result {
    every day in spell.days.first..=spell.days.last {
      spell.status == on_day(gauge, departures, shop, day)
    }
  }

  var spells = List<Spell>(), first = period.first
  while first <= period.last {
    spell = first_spell(gauge, departures, shop, Period { first, last: period.last })
    spells.push(spell)
    first = spell.days.last + 1
  }

  spells
}

fn first_spell(gauge: Gauge, departures: [Departure], shop: Shop, period: Period) -> Spell {
  claim result.days.first == period.first and result.days.last <= period.last
  claim every day in result.days.first..=result.days.last {
    result.status == on_day(gauge, departures, shop, day)
  }

  status = on_day(gauge, departures, shop, period.first)
  var last = period.first
  while last < period.last and on_day(gauge, departures, shop, last + 1) == status { last += 1 }
  Spell { days: Period { first: period.first, last }, status }
}
