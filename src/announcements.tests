import ./fixtures { gauge_due, shop_of, until }

// The plan runs from day 0 to day 20, and day 12 is closed.
fn obstacle_to(ship_on: Day, due: Day, back: Day? = none) -> Obstacle? {
  shop = Shop { ..shop_of([], []), closed: Set.of([12]) }
  obstacle_for(Gauge { ..gauge_due(due), back, ship_on }, shop, until(20))
}

test "a ship_on before the plan is refused, even for a gauge that needn't go" {
  expect obstacle_to(-1, due: each(5, 25)) == :before_plan(0)
  expect obstacle_to(0, due: each(5, 25)) is none
}

test "a ship_on at a weekend or on a closed day is refused" {
  expect obstacle_to(each(9, 10, 12), due: each(15, 25)) == :not_a_shipping_day
}

test "a ship_on may be the day that the gauge is back, and no sooner" {
  expect obstacle_to(7, due: 25, back: 7) is none
  expect obstacle_to(6, due: 25, back: 7) == :before_back(7)
  expect obstacle_to(20, due: 25, back: 21) == :before_back(21)
}

test "a ship_on may be as early as the policy allows, and no sooner" {
  expect obstacle_to(5, due: 35) is none
  expect obstacle_to(4, due: 35) == :too_early(5)
}

test "a ship_on may be the first shipping day on which the gauge is overdue, and no later" {
  (due, latest) = each((6, 7), (8, 11), (11, 13), (-100, 0), (19, 20))
  expect obstacle_to(latest, due) is none
  expect obstacle_to(latest + 1, due) == :too_late(latest)
}

test "any ship_on after the plan will do for a gauge that the plan leaves out" {
  expect obstacle_to(each(21, 23, 999), due: each(20, 500)) is none
}
