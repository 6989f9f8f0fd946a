import ./fixtures { gauge_due, inspection_on, shop_of, to_lab, until, weekly_lab, with_rush }
import ./roster { Departures }
import ./shop { Gauge, Lab, Policy, Shop }

fn settled(shop: Shop, policy: Policy, start: Departures) -> Departures {
  var schedule = Draft(shop, policy)
  for gauge, trips in start { expect reschedule(edit schedule, gauge, trips) }

  settle_labs(edit schedule)
  schedule.departures()
}

fn either_lab(due: Int, interval: Int = 365) -> Gauge {
  Gauge { ..gauge_due(due), interval, labs: [0, 1] }
}

test "one trip of several goes by rush, and the others stay as they were" {
  shop = with_rush(shop_of([either_lab(4, interval: 14)], [inspection_on(20, 20)]))
  expect settled(shop, until(40), [[to_lab(0, 4), to_lab(0, 18), to_lab(0, 32)]])
    == [[to_lab(0, 4), to_lab(1, 18), to_lab(0, 32)]]
}

test "a whole shipment moves where no one gauge would, unless one isn't approved" {
  (labs, lab): (List<LabIndex>, LabIndex) = each(([0, 1], 1), ([0], 0))
  var shop = shop_of([either_lab(4), Gauge { ..gauge_due(4), labs }], [])
  shop.labs.push(Lab { ..weekly_lab(), shipment_charge: 39 })
  expect settled(shop, until(40), [[to_lab(0, 4)], [to_lab(0, 4)]])
    == [[to_lab(lab, 4)], [to_lab(lab, 4)]]
}

test "a shipment can move once a gauge that held it back has left it" {
  approvals: List<List<LabIndex>> = [[0, 1], [0, 2], [0, 1], [2]]
  var shop = shop_of(approvals.map(labs => Gauge { ..gauge_due(4), labs }), [])
  shop.labs.push(Lab { ..weekly_lab(), shipment_charge: 39 })
  shop.labs.push(Lab { ..weekly_lab(), gauge_charge: 0 })
  expect settled(shop, until(40), [[to_lab(0, 4)], [to_lab(0, 4)], [to_lab(0, 4)], [to_lab(2, 4)]])
    == [[to_lab(1, 4)], [to_lab(2, 4)], [to_lab(1, 4)], [to_lab(2, 4)]]
}

test "a cheaper lab isn't used if the gauge wouldn't be back for its next trip" {
  shop = with_rush(shop_of([either_lab(4, interval: 14)], []))
  expect settled(shop, until(20), [[to_lab(1, 4), to_lab(1, 7)]]) == [[to_lab(1, 4), to_lab(0, 7)]]
}

test "a cheaper lab isn't used if the calibration would run out before the gauge is back" {
  (interval, lab) = each((10, 0), (11, 1))
  var shop = shop_of([either_lab(0, interval)], [])
  shop.labs.push(Lab { ..weekly_lab(), turnaround: 9, gauge_charge: 0 })
  expect settled(shop, until(10), [[to_lab(0, 0)]]) == [[to_lab(lab, 0)]]
}
