import ./calendar { Period }
import ./fixtures { gauge_due, inspection_on, shop_of }
import ./shop { Gauge }

fn until(last: Day) -> Policy {
  Policy { period: Period { first: 0, last }, max_early: 30, rental_charge: none }
}

test "gauges that fall due close together share a shipment, as late as it can be" {
  shop = shop_of([gauge_due(25), gauge_due(11), gauge_due(41), gauge_due(42)], [])
  expect choose_departures(shop, until(42)) == [[11], [11], [11], []]
}

test "no gauge leaves earlier than the policy allows" {
  shop = shop_of([gauge_due(11), gauge_due(42)], [])
  expect choose_departures(shop, until(60)) == [[11], [42]]
}

test "a gauge and its only substitute take turns" {
  shop = shop_of([gauge_due(25), gauge_due(25)], [inspection_on(0, 60)])
  expect choose_departures(shop, until(60)).sorted() == [[18], [25]]
}

test "unless a rental is cheaper than a second shipment" {
  shop = shop_of([gauge_due(25), gauge_due(25)], [inspection_on(0, 60)])
  expect choose_departures(shop, Policy { ..until(60), rental_charge: 5.71 }) == [[25], [25]]
  expect choose_departures(shop, Policy { ..until(60), rental_charge: 5.72 }).sorted()
    == [[18], [25]]
}

test "a gauge leaves early to be back for an inspection" {
  expect choose_departures(shop_of([gauge_due(25)], [inspection_on(26, 26)]), until(60)) == [[19]]
}

test "a gauge that's needed up to its due date leaves just after it" {
  expect choose_departures(shop_of([gauge_due(8)], [inspection_on(0, 8)]), until(60)) == [[11]]
}

test "an overdue gauge leaves on the first shipping day" {
  var shop = shop_of([gauge_due(-100)], [])
  shop.lab.closed = Set.of([0, 1])
  expect choose_departures(shop, until(60)) == [[4]]
}

test "a gauge with a short interval goes each time it falls due" {
  shop = shop_of([Gauge { ..gauge_due(4), interval: 28 }], [])
  expect choose_departures(shop, until(70)) == [[4, 32, 60]]
}

test "a gauge at the lab doesn't leave again before it's back" {
  shop = shop_of([gauge_due(4), Gauge { ..gauge_due(20), back: 11 }], [])
  expect choose_departures(shop, until(60)) == [[4], [20]]
}
