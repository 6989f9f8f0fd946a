import sim
import ./fixtures {
  Approval, DrawnLab, Model, OneOfFour, drawn_shop, gauge_of, inspection_of, to_lab,
}
import ./plan { Plan }
import ./shop { Money }

const month = Period { first: 0, last: 30 }

// Before, during or after the plan.
type NearDay = Int where -5 <= it <= 40
type FewDays = Int where 0 <= it <= 20

// Like the input, this rules out an interval that's shorter than a turnaround. A calibration may
// still have to run out over a weekend, and then there's no draft to test.
data DrawnGauge {
  model: Model,
  due: NearDay,
  back: NearDay?,
  days_beyond_turnaround: FewDays,
  approval: Approval,
} where (back else due) <= due

data DrawnShop {
  stock: [DrawnGauge; 4],
  work: [(Model, NearDay, NearDay); 4],
  labs: [DrawnLab<10, 65_535>; 2],
  closed: [NearDay; 2],
}

fn DrawnShop.slowest(self, approval: Approval) -> Int {
  approval.labs().map(lab => @labs[lab].turnaround).max() else panic("a gauge has a lab")
}

fn DrawnShop.shop(self) -> Shop {
  gauges = @stock.map(gauge => {
    interval = gauge.days_beyond_turnaround + @slowest(gauge.approval)
    gauge_of(gauge.model, gauge.due, gauge.back, interval, gauge.approval)
  })

  drawn_shop(gauges, @work.map(job => inspection_of(job)), @labs, @closed.map(day => Day(day)))
}

fn Draft.choices(self, gauge: GaugeIndex, window: Window) -> List<Departure> {
  @shipping_days(window)
    .flat_map(day => @shop.gauges[gauge].labs.map(lab => to_lab(lab, day)))
    .filter(departure => @is_promising(gauge, departure))
}

fn Draft.add_any_trips(edit self, gauge: GaugeIndex) {
  while @next_window(gauge) is some(window) {
    @add_trip(gauge, window, sim.one_of(@choices(gauge, window)))
  }
}

fn expect_true_score(schedule: Draft) {
  plan = Plan(schedule.shop, schedule.policy, schedule.departures())
  rental_days = plan.rental_days()
  shipping = plan.shipments().sum(shipment => plan.charge_for(shipment))

  margins = plan.shipments().flat_map(shipment => {
    shipment.gauges.map(
      gauge => plan.due_before(gauge, shipment.departure) - shipment.departure.day
    )
  })

  (first_aim, second_aim, late_trips, days_early, detours) = schedule.score()
  expect detours == plan.shipments().sum(shipment => {
    shipment.gauges.count(gauge => plan.shop.gauges[gauge].labs[0] != shipment.departure.lab)
  })

  expect late_trips == margins.count(margin => margin < 0)
  expect days_early == margins.sum(margin => max(margin, 0))
  if schedule.policy.rental_charge is some(charge) {
    expect first_aim == (shipping + charge * rental_days).units
    expect second_aim == rental_days
  } else {
    expect first_aim == rental_days
    expect second_aim == shipping.units
  }
}

test "any finished schedule is scored by the rental days and charges that its plan prints" (
  drawn: DrawnShop,
  max_early: FewDays,
  has_rental_charge: Bool,
  moved: List<OneOfFour>,
) {
  shop = drawn.shop()
  rental_charge: Money? = if has_rental_charge { 7.25 } else { none }
  policy = Policy { period: month, max_early, rental_charge }
  var schedule = Draft(shop, policy) catch _ { return }
  for gauge in 0..shop.gauges.size { schedule.add_any_trips(gauge) }
  expect_true_score(schedule)

  for gauge in moved {
    _ = schedule.cut_trips(gauge, Sim.below(schedule.departures_of(gauge).size + 1))
    schedule.add_any_trips(gauge)
    expect_true_score(schedule)
  }
}

fn Draft.score_with(edit self, gauge: GaugeIndex, window: Window, departure: Departure) -> Score {
  kept = @departures_of(gauge).size
  @add_trip(gauge, window, departure)
  score = @score()
  _ = @cut_trips(gauge, kept)
  score
}

test "no promising day in a window, with any approved lab, scores better than the best departure" (
  drawn: DrawnShop,
  max_early: FewDays,
  has_rental_charge: Bool,
) {
  shop = drawn.shop()
  rental_charge: Money? = if has_rental_charge { 7.25 } else { none }
  var schedule = Draft(shop, Policy { period: month, max_early, rental_charge }) catch _ { return }
  for gauge in 0..shop.gauges.size {
    while schedule.next_window(gauge) is some(window) {
      choices = schedule.choices(gauge, window)
      scores = choices.map(choice => schedule.score_with(gauge, window, choice))
      best = schedule.best_departure(gauge, window)
      expect schedule.score_with(gauge, window, best) == scores.min()
      schedule.add_trip(gauge, window, sim.one_of(choices))
    }
  }
}
