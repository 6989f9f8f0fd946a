import sim
import ./calendar { Day }
import ./fixtures { Approval, days_chosen, gauge_due, shop_of, to_lab, until, weekly_lab }
import ./shop { Lab }

// A trip that leaves from day 13 to day 22 is back on day 32, after a week's shutdown.
fn shop_with_shutdown(take gauge: Gauge) -> Shop {
  Shop {
    ..shop_of([gauge], []),
    labs: [Lab { ..weekly_lab(), turnaround: 10 }],
    closed: Set.of([25, 26, 27, 28, 29]),
  }
}

test "a gauge may come back on its Next due, but not a day later" {
  (interval, day) = each((17, 15), (16, 12))
  expect days_chosen(shop_with_shutdown(Gauge { ..gauge_due(15), interval }), until(16)) == [[day]]
}

test "a trip leaves early so that the next one can be back in time" {
  shop = shop_with_shutdown(Gauge { ..gauge_due(4), interval: 11 })
  expect days_chosen(shop, until(14)) == [[4]]
  expect days_chosen(shop, until(17)) == [[1, 12]]
}

test "the first gauge that has no way is refused" {
  var shop = shop_with_shutdown(gauge_due(15))
  for line in 3..5 {
    shop.gauges.push(Gauge { ..gauge_due(15), interval: 13, line })
  }

  expect find(shop, Policy { ..until(16), max_early: 2 }) fails NoWay {
    gauge: Gauge { line: 3, .. },
  }
}

// A model of one gauge whose interval leaves little to spare, around holidays and a shutdown.
type NearDay = Int where 0 <= it <= 50
type Turnaround = Int where 1 <= it <= 10

data TightShop {
  due: Int where -3 <= it <= 20,
  back: Int where -3 <= it <= 10,
  spare_days: Int where 0 <= it <= 8,
  approval: Approval,
  turnarounds: [Turnaround; 2],
  holidays: [NearDay; 3],
  shutdown: NearDay,
  shutdown_days: Int where 0 <= it <= 12,
  max_early: Int where 0 <= it <= 12,
  last_day: Int where 0 <= it <= 45,
} where back <= due

fn TightShop.interval(self) -> Int {
  @spare_days + (@approval.labs().map(lab => @turnarounds[lab]).max() else panic("it has a lab"))
}

fn TightShop.is_open(self, day: Day) -> Bool {
  day % 7 is not 2 | 3
    and not @holidays.any(holiday => holiday == day)
    and not @shutdown <= day < @shutdown + @shutdown_days
}

data State { due: Day, home: Day }

fn TightShop.is_done(self, state: State) -> Bool {
  state.due >= @last_day or state.home > @last_day
}

fn TightShop.choices(self, state: State) -> List<Departure> {
  var found = List<Departure>()
  for day in max(state.home, state.due - @max_early)..99 {
    if not @is_open(day) { continue }
    for lab in @approval.labs() { found.push(to_lab(lab, day)) }
    if day > state.due { break }
  }

  found
}

fn TightShop.after(self, trip: Departure) -> State {
  var home = trip.day + @turnarounds[trip.lab]
  while not @is_open(home) { home += 1 }
  State { due: trip.day + @interval(), home }
}

// Tries every way to go on from this trip, and keeps the answer for each trip that it meets.
fn TightShop.works(self, trip: Departure, edit answers: Map<Departure, Bool>) -> Bool {
  if answers.get(trip) is some(known) { return known }
  state = @after(trip)
  if state.home > state.due {
    answers[trip] = false
    return false
  }

  var answer = @is_done(state)
  if not answer {
    for next in @choices(state) {
      if @works(next, edit answers) { answer = true }
    }
  }

  answers[trip] = answer
  answer
}

fn TightShop.shop(self, ship_on: Day?) -> Shop {
  gauge = Gauge {
    ..gauge_due(@due),
    interval: @interval(),
    back: @back,
    ship_on,
    labs: @approval.labs(),
  }

  Shop {
    ..shop_of([gauge], []),
    labs: @turnarounds.map(turnaround => Lab { ..weekly_lab(), turnaround }),
    closed: Set.of(
      List.filled_by(99, day => Day(day)).filter(day => day % 7 is not 2 | 3 and not @is_open(day))
    ),
  }
}

test "a gauge is refused just if it has no way, and a trip is promising just if it's on one" (
  tight: TightShop,
  is_announced: Bool,
) {
  start = State { due: tight.due, home: max(tight.back, 0) }
  var first_trips = if tight.is_done(start) { List<Departure>() } else { tight.choices(start) }
  var ship_on: Day? = none
  if is_announced and not first_trips.is_empty() {
    ship_on = sim.one_of(first_trips).day
    first_trips.retain(trip => trip.day == ship_on)
  }

  var answers = Map<Departure, Bool>(), has_way = tight.is_done(start)
  for trip in first_trips {
    if tight.works(trip, edit answers) { has_way = true }
  }

  shop = tight.shop(ship_on)
  found = find(shop, Policy { ..until(tight.last_day), max_early: tight.max_early }) catch _ {
    expect not has_way
    return
  }

  expect has_way
  for trip, works in answers {
    expect is_promising(shop.gauges[0], trip, shop.return_day(trip), found[0]) == works
  }
}
