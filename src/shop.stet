// What the quality office tells us: its gauges, its inspections, its labs' terms and its policy.
import ./calendar { Day, Period, is_shipping_day }

// Exact, so that a gauge that just meets a requirement is never lost to rounding.
pub type Measure = Decimal(9)

pub type Money = Decimal(2)

// The upper limit keeps totals from overflowing.
pub type Charge = Money where 0 <= it <= 1_000_000_000

// Up to the length of the calendar, which is 10,000 years.
pub type Days = Int where 0 <= it <= 3_652_425
pub type PositiveDays = Int where 1 <= it <= 3_652_425

// What a gauge can measure, or what an inspection has to. `accuracy` is the largest error, so
// smaller is better.
pub data Capability { kind: Text, unit: Text, low: Measure, high: Measure, accuracy: Measure }

pub fn Capability.covers(self, need: Capability) -> Bool {
  claim result == is_suitable(self, need)

  // The inspector never meets a reading that's off the gauge's scale.
  claim every reading: Measure {
    if result and need.low <= reading <= need.high { @low <= reading <= @high }
  }

  if @low > need.low or @high < need.high or @accuracy > need.accuracy { return false }
  @kind == need.kind and @unit == need.unit
}

pub spec fn is_suitable(offer: Capability, need: Capability) -> Bool {
  offer.kind == need.kind
    and offer.unit == need.unit
    and offer.low <= need.low
    and need.high <= offer.high
    and offer.accuracy <= need.accuracy
}

pub data Gauge {
  id: Text,
  capability: Capability,
  due: Day,                // the last day of its calibration
  interval: PositiveDays,  // how long a new calibration lasts
  back: Day?,              // when it returns, if it was sent out before this plan
  ship_on: Day?,           // the day that's been announced for its first trip of this plan
  labs: Approved,
  line: Int,  // in its file
}

// Positions in a Shop's lists.
pub type GaugeIndex = Size
pub type InspectionIndex = Size
pub type LabIndex = Size

// The labs that a gauge may be sent to, with the preferred one first.
pub type Approved = List<LabIndex> where it.size > 0

// Occupies one gauge for the whole of each of its days.
pub data Inspection {
  id: Text,
  days: Period,
  need: Capability,
  usual_gauge: GaugeIndex?,
  line: Int,  // in its file
}

pub data Lab {
  id: Text?,                 // none for the one lab of a shop that has no labs file
  turnaround: PositiveDays,  // door to door
  shipment_charge: Money,
  gauge_charge: Money,
}

pub fn Lab.charge_for(self, gauge_count: Size) -> Money {
  @shipment_charge + @gauge_charge * gauge_count
}

// Gauges with the same departure share a shipment.
pub data Departure { day: Day, lab: LabIndex }

pub Departure is Ordered

// The last day of the calibration that the gauge gets on this trip.
pub fn Gauge.next_due(self, departure: Departure) -> Day { departure.day + @interval }

pub data Shop {
  gauges: List<Gauge>,
  inspections: List<Inspection>,
  labs: List<Lab>,
  closed: Set<Day>,
}

// The day on which the turnaround of the departure's own lab is over.
pub spec fn turnaround_end(shop: Shop, departure: Departure) -> Int {
  departure.day + (shop.labs.get(departure.lab)?.turnaround else 1)
}

// It's the first shipping day once the turnaround is over.
pub spec fn is_return_day(shop: Shop, departure: Departure, day: Int) -> Bool {
  earliest = turnaround_end(shop, departure)
  day >= earliest
    and is_shipping_day(day, shop.closed)
    and every sooner in earliest..day { not is_shipping_day(sooner, shop.closed) }
}

// The first day on which a gauge that left on `departure` can be used again.
pub fn Shop.return_day(self, departure: Departure) -> Day {
  claim is_return_day(self, departure, result)

  calendar.next_shipping_day(departure.day + @labs[departure.lab].turnaround, @closed)
}

// The gauge was still at the lab on the plan's first day, and by `day` there's been no shipping day
// for it to arrive on.
pub spec fn is_awaited(gauge: Gauge, closed: Set<Day>, first: Day, day: Day) -> Bool {
  gauge.back is some(back)
    and back > first
    and every arrival in back..=day { not is_shipping_day(arrival, closed) }
}

// `moved` is `typed`, except that a return after `first` waits for the first shipping day.
pub spec fn has_returns_moved(moved: Shop, typed: Shop, first: Day) -> Bool {
  identical(moved.inspections, typed.inspections)
    and moved.labs == typed.labs
    and identical(moved.closed, typed.closed)
    and moved.gauges.size == typed.gauges.size
    and every at, gauge in typed.gauges {
      has_return_moved(moved.gauges[at], gauge, typed.closed, first)
    }
}

spec fn has_return_moved(moved: Gauge, typed: Gauge, closed: Set<Day>, first: Day) -> Bool {
  if typed.back is some(back) and back > first {
    moved == Gauge { ..typed, back: moved.back }
      and moved.back is some(arrival)
      and arrival >= back
      and is_shipping_day(arrival, closed)
      and every sooner in back..arrival { not is_shipping_day(sooner, closed) }
  } else {
    moved == typed
  }
}

pub data DueBeforeArrival { line: Int }

// Gives each gauge that's still at the lab on `first` the day on which it can really arrive. As in
// the file, that day mustn't be after its due date.
pub fn Shop.move_returns(edit self, first: Day) {
  claim if succeeds { has_returns_moved(self, old self, first) }
  claim fails == any gauge in old @gauges { is_awaited(gauge, @closed, first, gauge.due) }

  for edit gauge in @gauges {
    if gauge.back is some(back) and back > first {
      arrival = calendar.next_shipping_day(back, @closed)
      if gauge.due < arrival { fail DueBeforeArrival { line: gauge.line } }
      gauge.back = arrival
    }
  }
}

pub spec fn fits(shop: Shop, gauge: Int, inspection: Int) -> Bool {
  opaque

  0 <= gauge < shop.gauges.size
    and 0 <= inspection < shop.inspections.size
    and is_suitable(shop.gauges[gauge].capability, shop.inspections[inspection].need)
}

pub fn Shop.suits(self, gauge: GaugeIndex, inspection: InspectionIndex) -> Bool {
  claim result == fits(self, gauge, inspection)

  @gauges[gauge].capability.covers(@inspections[inspection].need)
}

pub spec fn is_under_way(shop: Shop, inspection: Int, day: Int) -> Bool {
  0 <= inspection < shop.inspections.size
    and shop.inspections[inspection].days.first <= day <= shop.inspections[inspection].days.last
}

pub spec fn jobs_on(shop: Shop, day: Int) -> [Int] {
  claim every index: InspectionIndex { result.has(index) == is_under_way(shop, index, day) }

  range_list(0, shop.inspections.size).filter(index => is_under_way(shop, index, day))
}

pub fn Shop.inspections_on(self, day: Day) -> List<InspectionIndex> {
  claim result == jobs_on(self, day)
  claim every index in result { is_under_way(self, index, day) }
  claim result.all_distinct(index => index)
  claim every index, inspection in @inspections {
    if inspection.days.first <= day <= inspection.days.last { result.has(index) }
  }

  var found = List<InspectionIndex>()
  for index, inspection in @inspections {
    if inspection.days.has(day) { found.push(index) }
  }

  found
}

pub fn Shop.gauges_for(self, inspection: InspectionIndex) -> List<GaugeIndex> {
  claim every gauge: GaugeIndex { result.has(gauge) == fits(self, gauge, inspection) }

  var found = List<GaugeIndex>()
  for gauge in 0..@gauges.size {
    if @suits(gauge, inspection) { found.push(gauge) }
  }

  found
}

// What the user asks of a plan.
pub data Policy {
  period: Period,
  max_early: Days,        // how long before its due date a gauge may leave
  rental_charge: Money?,  // for one gauge for one day
}
