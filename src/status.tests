import ./fixtures { gauge_due, shop_of, to_lab, with_rush }

fn month_of(gauge: Gauge, days: [Day]) -> Text {
  month_with(gauge, days.map(day => to_lab(0, day)))
}

fn month_with(gauge: Gauge, departures: [Departure]) -> Text {
  timeline(gauge, departures, with_rush(shop_of([], [])), Period { first: 0, last: 30 })
    .map(spell => "{spell.days.first}-{spell.days.last} {spell.status.name}")
    .join(", ")
}

test "a gauge is ready on its due date, and overdue from the next day" {
  expect month_of(gauge_due(5), []) == "0-5 ready, 6-30 overdue"
}

test "a gauge is away from the day it leaves, and ready on the day it returns" {
  expect month_of(gauge_due(5), [4]) == "0-3 ready, 4-10 away, 11-30 ready"
}

test "a gauge that's both away and past its due date is just away" {
  expect month_of(gauge_due(1), [4]) == "0-1 ready, 2-3 overdue, 4-10 away, 11-30 ready"
}

test "a new calibration counts from the day the gauge left, and replaces the old one" {
  gauge = Gauge { ..gauge_due(each(5, 100)), interval: 20 }
  expect month_of(gauge, [4]) == "0-3 ready, 4-10 away, 11-24 ready, 25-30 overdue"
}

test "a gauge that's already at the lab is away until it's back" {
  expect month_of(Gauge { ..gauge_due(300), back: 6 }, []) == "0-5 away, 6-30 ready"
}

test "a gauge's status doesn't depend on the order of its departures" {
  expect month_of(gauge_due(5), [18, 4]) == month_of(gauge_due(5), [4, 18])
}

test "each trip takes the turnaround of its own lab" {
  expect month_with(gauge_due(5), [to_lab(1, 4), to_lab(0, 18)])
    == "0-3 ready, 4-5 away, 6-17 ready, 18-24 away, 25-30 ready"
}
