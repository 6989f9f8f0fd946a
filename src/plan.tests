import ./fixtures { Model, gauge_due, inspection_on, shop_of, until }
import ./shop { Gauge }

fn example() -> Plan {
  gauges = [gauge_due(8), Gauge { ..gauge_due(8), interval: 21 }, gauge_due(8)]
  shop = shop_of(gauges, [inspection_on(-5, 40, usual_gauge: 1)])
  Plan(shop, until(30), [[7], [4, 25], [7]])
}

test "gauges that leave on the same day are packed together" {
  expect example().shipments() == [
    Shipment { departure: 4, gauges: [1] },
    Shipment { departure: 7, gauges: [0, 2] },
    Shipment { departure: 25, gauges: [1] },
  ]
}

test "the shop rents only while every gauge is away" {
  plan = example()
  expect plan.rental_days() == 4
  for day, assignments in plan.rosters {
    expect assignments.size == 1
    expect (assignments[0].source is :rental) == (7 <= day <= 10)
  }
}

test "two inspections that name one gauge don't trade it as other work comes and goes" {
  large = Model.large.capability()
  shop = shop_of(
    [gauge_due(99), gauge_due(99, large), gauge_due(99, large)],
    [
      inspection_on(2, 2, large),
      inspection_on(0, 4, usual_gauge: 0),
      inspection_on(0, 4, usual_gauge: 0),
    ],
  )
  renters = Plan(shop, until(4), [[], [], []]).rosters
    .flat_map(assignments => assignments.filter(assignment => assignment.source is :rental))
    .map(assignment => assignment.inspection)
  expect renters == List.filled(5, renters[0])
}
