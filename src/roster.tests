import sim
import ./fixtures {
  Model, OneOfFour, can_do, fewest_rentals, gauge_due, inspection_on, micrometer, shop_of,
}

fn sources(
  shop: Shop,
  departures: Departures,
  day: Day,
  yesterday: [Assignment] = [],
) -> List<Source> {
  for_day(shop, departures, day, yesterday).map(assignment => assignment.source)
}

test "an inspection has its usual gauge, a stand-in while that's away, and else a rental" {
  shop = shop_of([gauge_due(6), gauge_due(5)], [inspection_on(0, 20, usual_gauge: 1)])
  departures: Departures = fixtures.leaving([[], [4]])
  expect sources(shop, departures, 3) == [:own(1)]
  expect sources(shop, departures, 6) == [:own(0)]
  expect sources(shop, departures, 7) == [:rental]
  expect sources(shop, departures, 11) == [:own(1)]
  expect sources(shop, departures, 21).is_empty()
}

test "an inspection gives up its usual gauge if that saves a rental" {
  shop = shop_of(
    [gauge_due(9, micrometer(0, 50)), gauge_due(9)],
    [inspection_on(0, 0, usual_gauge: 0), inspection_on(0, 0, micrometer(30, 40))],
  )
  expect sources(shop, [[], []], 0) == [:own(1), :own(0)]
}

test "an inspection keeps its usual gauge if giving it up would only move the rental" {
  shop = shop_of([gauge_due(9)], [inspection_on(0, 0), inspection_on(0, 0, usual_gauge: 0)])
  expect sources(shop, [[]], 0) == [:rental, :own(0)]
}

test "an inspection keeps yesterday's stand-in" {
  shop = shop_of(List.filled(3, gauge_due(9)), [inspection_on(0, 1)])
  source = Source.own(each(0..3))
  expect sources(shop, [[], [], []], 1, [Assignment { inspection: 0, source }]) == [source]
}

test "no way of handing out the gauges rents fewer" (
  stock: [(Model, Bool); 6],
  work: [(Model, u8?); 5],
) {
  gauges = stock[..Sim.below(7)]
  shop = shop_of(
    gauges.map(
      ((model, is_current)) => gauge_due(if is_current { 0 } else { -1 }, model.capability())
    ),
    work.map(((model, usual)) => {
      usual_gauge: GaugeIndex? = if usual is some(gauge) and gauge < gauges.size {
        Int(gauge)
      } else {
        none
      }

      inspection_on(0, 0, model.capability(), usual_gauge)
    }),
  )
  ready = gauges.filter(gauge => gauge.1).map(gauge => gauge.0)
  rentals = sources(shop, gauges.map(_ => List<Departure>()), 0).count(source => source is :rental)
  expect rentals == fewest_rentals(ready, work.map(job => job.0))
}

// `had` is yesterday's gauge.
data DrawnJob { need: Model, usual: OneOfFour?, had: OneOfFour? }

// How many jobs have a gauge, their usual one and yesterday's. Higher is better.
type Merit = (Int, Int, Int)

fn DrawnJob.merit_with(self, gauge: GaugeIndex, others: Merit) -> Merit {
  is_usual = @usual is some(usual) and usual == gauge
  is_kept = @had is some(had) and had == gauge
  (others.0 + 1, others.1 + Int(is_usual), others.2 + Int(is_kept))
}

// Tries every way of handing out the free gauges.
fn best_merit(stock: [Model], free: [GaugeIndex], work: [DrawnJob]) -> Merit {
  job = work.first() else return (0, 0, 0)
  var best = best_merit(stock, free, work[1..])
  for gauge in free {
    if not can_do(stock[gauge], job.need) { continue }
    others = best_merit(stock, free.filter(other => other != gauge), work[1..])
    merit = job.merit_with(gauge, others)
    if merit > best { best = merit }
  }

  best
}

test "no way of handing out the gauges keeps more usual ones, and then more of yesterday's" (
  stock: [Model; 4],
  drawn: [DrawnJob; 5],
) {
  work = drawn[Sim.below(4)..]
  shop = shop_of(
    stock.map(model => gauge_due(9, model.capability())),
    work.map(job => {
      inspection_on(0, 1, job.need.capability(), job.usual.map(gauge => GaugeIndex(gauge)))
    }),
  )
  var yesterday = List<Assignment>()
  for inspection, job in work {
    if job.had is some(gauge) {
      yesterday.push(Assignment { inspection, source: :own(gauge) })
    }
  }

  var merit: Merit = (0, 0, 0)
  for at, source in sources(shop, [[], [], [], []], 1, yesterday) {
    if source is :own(gauge) { merit = work[at].merit_with(gauge, merit) }
  }

  expect merit == best_merit(stock, [0, 1, 2, 3], work)
}
