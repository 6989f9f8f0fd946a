import ./fixtures { Model, fewest_rentals, gauge_due, inspection_on, micrometer, shop_of, until }
import ./shop { Capability, Gauge, Money }

test "gauges that fall due close together share a shipment, as late as it can be" {
  shop = shop_of([gauge_due(25), gauge_due(11), gauge_due(41), gauge_due(42)], [])
  expect choose_departures(shop, until(42)) == [[11], [11], [11], []]
}

test "no gauge leaves earlier than the policy allows" {
  expect choose_departures(shop_of([gauge_due(11), gauge_due(42)], []), until(60)) == [[12], [12]]
  expect choose_departures(shop_of([gauge_due(11), gauge_due(43)], []), until(60)) == [[11], [43]]
}

test "a gauge and its only substitute take turns" {
  shop = shop_of([gauge_due(25), gauge_due(25)], [inspection_on(0, 60)])
  expect choose_departures(shop, until(60)).sorted() == [[18], [25]]
}

test "unless a rental is cheaper than a second shipment" {
  shop = shop_of([gauge_due(25), gauge_due(25)], [inspection_on(0, 60)])
  expect choose_departures(shop, Policy { ..until(60), rental_charge: 5.71 }) == [[25], [25]]
  expect choose_departures(shop, Policy { ..until(60), rental_charge: 5.72 }).sorted()
    == [[18], [25]]
}

test "a gauge leaves early to be back for an inspection" {
  expect choose_departures(shop_of([gauge_due(25)], [inspection_on(26, 26)]), until(60)) == [[19]]
}

test "a gauge that's needed up to its due date leaves just after it" {
  expect choose_departures(shop_of([gauge_due(8)], [inspection_on(0, 8)]), until(60)) == [[11]]
}

test "an overdue gauge leaves on the first shipping day" {
  var shop = shop_of([gauge_due(-100)], [])
  shop.lab.closed = Set.of([0, 1])
  expect choose_departures(shop, until(60)) == [[4]]
}

test "a gauge with a short interval goes each time it falls due" {
  shop = shop_of([Gauge { ..gauge_due(4), interval: 28 }], [])
  expect choose_departures(shop, until(70)) == [[4, 32, 60]]
}

test "a gauge at the lab doesn't leave again before it's back" {
  shop = shop_of([gauge_due(4), Gauge { ..gauge_due(20), back: 11 }], [])
  expect choose_departures(shop, until(60)) == [[4], [20]]
}

test "an urgent gauge leaves early to share with one that can't leave later" {
  shop = shop_of([gauge_due(20, Model.large.capability()), gauge_due(25)], [inspection_on(19, 40)])
  expect choose_departures(shop, until(60)) == [[12], [12]]
}

test "gauges of any kinds meet from the far ends of their windows" {
  shop = shop_of(
    [
      gauge_due(0),
      gauge_due(10),
      gauge_due(18, Capability {
        ..micrometer(),
        kind: each("micrometer", "caliper"),
        low: 25,
        high: 50,
      }),
    ],
    [inspection_on(7, 7), inspection_on(8, 8), inspection_on(8, 8)],
  )
  expect choose_departures(shop, Policy { ..until(27), max_early: 9 }) == [[0], [11], [11]]
}

test "and across a long weekend, even if the lab is quick" {
  var shop = shop_of([gauge_due(15), gauge_due(20)], [])
  shop.lab.turnaround = 1
  shop.lab.closed = Set.of([18])
  expect choose_departures(shop, Policy { ..until(23), max_early: 1 }) == [[19], [19]]
}

// A model of a shop whose gauges each make one trip, small enough to try every schedule.
type DueDay = Int where -2 <= it <= 20
type WorkDay = Int where 0 <= it <= 27
type BackDay = Int where -2 <= it <= 30

// The input refuses a gauge that's due before it's back.
data SmallGauge { model: Model, due: DueDay, back: BackDay? } where (back else due) <= due

data SmallShop {
  stock: [SmallGauge; 3],
  spare: (Model, BackDay)?,  // a further gauge, which is at the lab and needs no trip
  work: [(Model, WorkDay, WorkDay); 3],
}

const small_max_early = 9

fn is_weekday(day: Day) -> Bool { day % 7 != 2 and day % 7 != 3 }

fn SmallGauge.is_still_at_lab(self, day: Day) -> Bool { @back is some(back) and day < back }

fn SmallGauge.allowed_departures(self) -> List<Day> {
  var days = List<Day>()
  for day in max(0, @due - small_max_early)..30 {
    if not is_weekday(day) or @is_still_at_lab(day) { continue }
    days.push(day)
    if day > @due { break }
  }

  days
}

// Returns the rental days and the shipments.
fn SmallShop.outcome(self, departures: [Day]) -> (Int, Int) {
  var rental_days = 0
  for day in 0..=27 {
    var ready = List<Model>()
    if @spare is some((model, back)) and day >= back { ready.push(model) }
    for at, gauge in @stock {
      if gauge.is_still_at_lab(day) { continue }
      if day >= departures[at] + 7 or (day < departures[at] and day <= gauge.due) {
        ready.push(gauge.model)
      }
    }

    needs = @work.filter(job => min(job.1, job.2) <= day <= max(job.1, job.2)).map(job => job.0)
    rental_days += fewest_rentals(ready, needs)
  }

  (rental_days, Set.of(departures).size)
}

fn SmallShop.every_outcome(self) -> List<(Int, Int)> {
  var outcomes = List<(Int, Int)>()
  for a in @stock[0].allowed_departures() {
    for b in @stock[1].allowed_departures() {
      for c in @stock[2].allowed_departures() { outcomes.push(@outcome([a, b, c])) }
    }
  }

  outcomes
}

fn SmallShop.searched_outcome(self, rental_charge: Money?) -> (Int, Int) {
  var gauges = @stock.map(gauge => {
    Gauge { ..gauge_due(gauge.due, gauge.model.capability()), back: gauge.back }
  })

  if @spare is some((model, back)) {
    gauges.push(Gauge { ..gauge_due(365, model.capability()), back })
  }

  shop = shop_of(
    gauges,
    @work.map(((model, a, b)) => inspection_on(min(a, b), max(a, b), model.capability())),
  )
  found = choose_departures(shop, Policy { ..until(27), max_early: small_max_early, rental_charge })
  for at, gauge in @stock {
    expect found[at] is [departure] and gauge.allowed_departures().has(departure)
  }

  expect found[@stock.size..].all(departures => departures.is_empty())
  @outcome(found[..@stock.size].map(departures => departures[0]))
}

fn expect_best_schedule(small: SmallShop) {
  outcomes = small.every_outcome()
  expect small.searched_outcome(none) == outcomes.min()

  (rental_days, shipments) = small.searched_outcome(15)
  expect rental_days * 15 + shipments * 40 == outcomes.map(cost => cost.0 * 15 + cost.1 * 40).min()
}

test "in a small shop, no schedule is better than the one that's found" (
  stock: [(Model, DueDay); 3],
  work: [(Model, WorkDay, WorkDay); 3],
) {
  set_time_limit(120s)
  gauges = stock.map(((model, due)) => SmallGauge { model, due, back: none })
  expect_best_schedule(SmallShop { stock: [gauges[0], gauges[1], gauges[2]], spare: none, work })
}

test "nor is one better when gauges start at the lab" (small: SmallShop) {
  set_time_limit(120s)
  expect_best_schedule(small)
}
