import ./fixtures { Model, fewest_rentals, gauge_due, inspection_on, shop_of }

type OneOfFive = Int where 0 <= it < 5

test "the count of rentals is the fewest possible, as gauges come and go" (
  stock: [Model; 5],
  needs: [Model; 4],
  toggles: List<OneOfFive>,
) {
  shop = shop_of(
    stock.map(model => gauge_due(9, model.capability())),
    needs.map(model => inspection_on(0, 1, model.capability())),
  )
  days = Period { first: 0, last: 2 }
  var coverage = Coverage(shop, days), present = Set.of([0, 1, 2, 3, 4])
  for gauge in toggles {
    if present.has(gauge) {
      predicted = coverage.rental_days + coverage.days_needed(gauge, days).size
      coverage.take_out(gauge, days)
      expect coverage.rental_days == predicted
      _ = present.swap_remove(gauge)
    } else {
      coverage.put_back(gauge, days)
      present.add(gauge)
    }

    expect coverage.rental_days == 2 * fewest_rentals(present.map(at => stock[at]), needs)
  }
}

test "rentals on days outside the plan aren't counted" {
  shop = shop_of([gauge_due(99)], [inspection_on(0, 20)])
  var coverage = Coverage(shop, Period { first: 5, last: 7 })
  always_out = Period { first: 0, last: 20 }
  expect coverage.days_needed(0, always_out) == [5, 6, 7]
  coverage.take_out(0, always_out)
  expect coverage.rental_days == 3
}
