// Small shops for the tests. Day 0 is a Thursday, so days 4, 11, 18 and 25 are Mondays.
import sim
import ./calendar { Day, Period }
import ./roster { Departures }
import ./rotation
import ./shop {
  Capability, Departure, Gauge, GaugeIndex, Inspection, Lab, LabIndex, Measure, Money, Policy, Shop,
}

pub fn micrometer(low: Measure = 0, high: Measure = 25, accuracy: Measure = 0.002) -> Capability {
  Capability { kind: "micrometer", unit: "mm", low, high, accuracy }
}

pub fn gauge_due(due: Day, take capability: Capability = micrometer()) -> Gauge {
  Gauge { id: "G", capability, due, interval: 365, back: none, ship_on: none, labs: [0], line: 2 }
}

pub fn inspection_on(
  first: Day,
  last: Day,
  take need: Capability = micrometer(),
  usual_gauge: GaugeIndex? = none,
) -> Inspection {
  Inspection { id: "I", days: Period { first, last }, need, usual_gauge, line: 2 }
}

pub fn weekly_lab() -> Lab {
  Lab { id: none, turnaround: 7, shipment_charge: 40, gauge_charge: 5 }
}

pub fn shop_of(take gauges: List<Gauge>, take inspections: List<Inspection>) -> Shop {
  Shop { gauges, inspections, labs: [weekly_lab()], closed: Set() }
}

// Lab 1 is a rush service.
pub fn with_rush(take shop: Shop) -> Shop {
  shop.labs.push(Lab { id: "Rush", turnaround: 2, shipment_charge: 110, gauge_charge: 20 })
  shop
}

pub fn to_lab(lab: LabIndex, day: Day) -> Departure { Departure { day, lab } }

// Sends each gauge to lab 0 on these days.
pub fn leaving(by_gauge: [List<Day>]) -> Departures {
  by_gauge.map(days => days.map(day => to_lab(0, day)))
}

pub fn until(last: Day) -> Policy {
  Policy { period: Period { first: 0, last }, max_early: 30, rental_charge: none }
}

// The days on which the search sends each gauge.
pub fn days_chosen(shop: Shop, policy: Policy) -> List<List<Day>> {
  rotation.choose_departures(shop, policy).map(trips => trips.map(trip => trip.day))
}

pub type OneOfFour = Int where 0 <= it < 4

// Which of two labs a generated gauge may go to.
pub type Approval = only_first | only_second | prefers_first | prefers_second

pub fn Approval.labs(self) -> List<LabIndex> {
  match self {
    :only_first => [0]
    :only_second => [1]
    :prefers_first => [0, 1]
    :prefers_second => [1, 0]
  }
}

// A few capabilities that overlap in different ways, for generated shops.
pub type Model = small | large | wide | fine

pub fn Model.capability(self) -> Capability {
  match self {
    :small => micrometer(0, 25)
    :large => micrometer(25, 50)
    :wide => micrometer(0, 50)
    :fine => micrometer(0, 25, 0.001)
  }
}

pub fn gauge_of(model: Model, due: Day, back: Day?, interval: Int, approval: Approval) -> Gauge {
  Gauge { ..gauge_due(due, model.capability()), back, interval, labs: approval.labs() }
}

// `job` has its need and two days, which may be in either order.
pub fn inspection_of(job: (Model, Day, Day)) -> Inspection {
  (need, a, b) = job
  inspection_on(min(a, b), max(a, b), need.capability())
}

pub data DrawnLab<max_days, max_cents> {
  turnaround: Int where 1 <= it <= max_days,
  shipment_cents: Int where 0 <= it <= max_cents,
  gauge_cents: Int where 0 <= it <= max_cents,
}

pub fn drawn_shop<max_days, max_cents>(
  take gauges: List<Gauge>,
  take inspections: List<Inspection>,
  labs: [DrawnLab<max_days, max_cents>],
  closed: [Day],
) -> Shop {
  Shop {
    gauges,
    inspections,
    labs: labs.map(lab => Lab {
      id: none,
      turnaround: lab.turnaround,
      shipment_charge: Money.units(lab.shipment_cents),
      gauge_charge: Money.units(lab.gauge_cents),
    }),
    closed: Set.of(closed),
  }
}

// Written out by hand, so that a model needn't ask the code.
pub table can_do(gauge: Model, need: Model) -> Bool {
  :small | :small          => true
  :large | :large          => true
  :wide  | :fine           => false
  :wide  | _               => true
  :fine  | :small or :fine => true
  _      | _               => false
}

// Tries every way of handing out the gauges.
pub fn fewest_rentals(gauges: [Model], needs: [Model]) -> Int {
  need = needs.first() else return 0
  var fewest = 1 + fewest_rentals(gauges, needs[1..])
  for at, gauge in gauges {
    if can_do(gauge, need) {
      fewest = min(fewest, fewest_rentals(gauges[..at] + gauges[at + 1..], needs[1..]))
    }
  }

  fewest
}

// Ways to type a character that all look the same. The last group looks like nothing.
const lookalikes: List<List<Text>> = [
  ["\u{b5}", "\u{3bc}"],
  ["\u{3a9}", "\u{2126}"],
  ["\u{c5}", "\u{212b}", "A\u{30a}"],
  [" ", "  ", "\u{a0}", "\u{202f}"],
  ["", "\u{200b}", "\u{200e}", "\u{feff}", "\u{ad}"],
]

fn any_way_to_type(character: Str) -> Text {
  group = lookalikes.first_where(each => each[0] == character) else return character
  sim.one_of(group)
}

pub fn any_padding() -> Text {
  any_way_to_type("") + any_way_to_type(" ") + any_way_to_type("")
}

pub fn retyped(name: Str) -> Text {
  var text = any_padding()
  for character in name.chars { text += any_way_to_type("{character}") + any_way_to_type("") }
  text + any_padding()
}
