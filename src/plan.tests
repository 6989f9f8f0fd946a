import ./fixtures { Model, gauge_due, inspection_on, leaving, shop_of, to_lab, until, with_rush }
import ./shop { Gauge }

fn example() -> Plan {
  gauges = [gauge_due(8), Gauge { ..gauge_due(8), interval: 21 }, gauge_due(8)]
  shop = shop_of(gauges, [inspection_on(-5, 40, usual_gauge: 1)])
  Plan(shop, until(30), leaving([[7], [4, 25], [7]]))
}

test "gauges that leave on the same day are packed together" {
  expect example().shipments() == [
    Shipment { departure: to_lab(0, 4), gauges: [1] },
    Shipment { departure: to_lab(0, 7), gauges: [0, 2] },
    Shipment { departure: to_lab(0, 25), gauges: [1] },
  ]
}

test "two labs on one day are two shipments, each with its own charges" {
  shop = with_rush(shop_of(List.filled(4, Gauge { ..gauge_due(8), labs: [1, 0] }), []))
  plan = Plan(shop, until(30), [[to_lab(1, 7)], [to_lab(0, 7)], [to_lab(1, 7)], [to_lab(1, 6)]])
  expect plan.shipments() == [
    Shipment { departure: to_lab(1, 6), gauges: [3] },
    Shipment { departure: to_lab(0, 7), gauges: [1] },
    Shipment { departure: to_lab(1, 7), gauges: [0, 2] },
  ]

  expect plan.shipping_charges() == 130 + 45 + 150
}

test "the shop rents only while every gauge is away" {
  plan = example()
  expect plan.rental_days() == 4
  for day, assignments in plan.rosters {
    expect assignments.size == 1
    expect (assignments[0].source is :rental) == (7 <= day <= 10)
  }
}

test "two inspections that name one gauge don't trade it as other work comes and goes" {
  large = Model.large.capability()
  shop = shop_of(
    [gauge_due(99), gauge_due(99, large), gauge_due(99, large)],
    [
      inspection_on(2, 2, large),
      inspection_on(0, 4, usual_gauge: 0),
      inspection_on(0, 4, usual_gauge: 0),
    ],
  )
  renters = Plan(shop, until(4), [[], [], []]).rosters
    .flat_map(assignments => assignments.filter(assignment => assignment.source is :rental))
    .map(assignment => assignment.inspection)
  expect renters == List.filled(5, renters[0])
}
