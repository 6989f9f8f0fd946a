// Small shops for the tests. Day 0 is a Thursday, so days 4, 11, 18 and 25 are Mondays.
import ./calendar { Day, Period }
import ./shop { Capability, Gauge, GaugeIndex, Inspection, Lab, Measure }

pub fn micrometer(low: Measure = 0, high: Measure = 25, accuracy: Measure = 0.002) -> Capability {
  Capability { kind: "micrometer", unit: "mm", low, high, accuracy }
}

pub fn gauge_due(due: Day, take capability: Capability = micrometer()) -> Gauge {
  Gauge { id: "G", capability, due, interval: 365, back: none }
}

pub fn inspection_on(
  first: Day,
  last: Day,
  take need: Capability = micrometer(),
  usual_gauge: GaugeIndex? = none,
) -> Inspection {
  Inspection { id: "I", days: Period { first, last }, need, usual_gauge }
}

pub fn weekly_lab() -> Lab {
  Lab { turnaround: 7, shipment_charge: 40, gauge_charge: 5, closed: Set() }
}
