import sim
import ./fixtures {
  Approval, DrawnLab, Model, days_chosen, drawn_shop, fewest_rentals, gauge_due, gauge_of,
  inspection_of, inspection_on, micrometer, shop_of, to_lab, until, weekly_lab, with_rush,
}
import ./shop { Capability, Gauge, Lab, LabIndex, Money }

test "gauges that fall due close together share a shipment, as late as it can be" {
  shop = shop_of([gauge_due(25), gauge_due(11), gauge_due(41), gauge_due(42)], [])
  expect days_chosen(shop, until(42)) == [[11], [11], [11], []]
}

test "no gauge leaves earlier than the policy allows" {
  expect days_chosen(shop_of([gauge_due(11), gauge_due(42)], []), until(60)) == [[12], [12]]
  expect days_chosen(shop_of([gauge_due(11), gauge_due(43)], []), until(60)) == [[11], [43]]
}

test "a gauge and its only substitute take turns" {
  shop = shop_of([gauge_due(25), gauge_due(25)], [inspection_on(0, 60)])
  expect days_chosen(shop, until(60)).sorted() == [[18], [25]]
}

test "a gauge leaves with its only substitute if renting is cheaper than a second shipment" {
  shop = shop_of([gauge_due(25), gauge_due(25)], [inspection_on(0, 60)])
  expect days_chosen(shop, Policy { ..until(60), rental_charge: 5.71 }) == [[25], [25]]
  expect days_chosen(shop, Policy { ..until(60), rental_charge: 5.72 }).sorted() == [[18], [25]]
}

test "a gauge leaves early to be back for an inspection" {
  expect days_chosen(shop_of([gauge_due(25)], [inspection_on(26, 26)]), until(60)) == [[19]]
}

test "a gauge that's needed up to its due date leaves just after it" {
  expect days_chosen(shop_of([gauge_due(8)], [inspection_on(0, 8)]), until(60)) == [[11]]
}

test "an overdue gauge leaves on the first shipping day" {
  var shop = shop_of([gauge_due(-100)], [])
  shop.closed = Set.of([0, 1])
  expect days_chosen(shop, until(60)) == [[4]]
}

test "a gauge with a short interval goes each time it falls due" {
  shop = shop_of([Gauge { ..gauge_due(4), interval: 28 }], [])
  expect days_chosen(shop, until(70)) == [[4, 32, 60]]
}

test "a gauge at the lab doesn't leave again before it's back" {
  shop = shop_of([gauge_due(4), Gauge { ..gauge_due(20), back: 11 }], [])
  expect days_chosen(shop, until(60)) == [[4], [20]]
}

test "an urgent gauge leaves early to share with one that can't leave later" {
  shop = shop_of([gauge_due(20, Model.large.capability()), gauge_due(25)], [inspection_on(19, 40)])
  expect days_chosen(shop, until(60)) == [[12], [12]]
}

test "gauges of any kinds meet from the far ends of their windows" {
  shop = shop_of(
    [
      gauge_due(0),
      gauge_due(10),
      gauge_due(18, Capability {
        ..micrometer(),
        kind: each("micrometer", "caliper"),
        low: 25,
        high: 50,
      }),
    ],
    [inspection_on(7, 7), inspection_on(8, 8), inspection_on(8, 8)],
  )
  expect days_chosen(shop, Policy { ..until(27), max_early: 9 }) == [[0], [11], [11]]
}

test "gauges share a shipment across a long weekend, even if the lab is quick" {
  var shop = shop_of([gauge_due(15), gauge_due(20)], [])
  shop.labs[0].turnaround = 1
  shop.closed = Set.of([18])
  expect days_chosen(shop, Policy { ..until(23), max_early: 1 }) == [[19], [19]]
}

test "a rush service saves a rental, but only if it's approved" {
  (labs, expected): (List<LabIndex>, Departure) = each(([0, 1], to_lab(1, 5)), ([0], to_lab(0, 1)))
  gauges = [Gauge { ..gauge_due(6), labs }]
  shop = with_rush(shop_of(gauges, [inspection_on(0, 1), inspection_on(7, 15)]))
  expect choose_departures(shop, until(15)) == [[expected]]
}

test "the preferred lab wins a tie, and gives way to a cent or a day" {
  var shop = shop_of([Gauge { ..gauge_due(11), labs: [1, 0] }], [inspection_on(18, 18)])
  shop.labs = [weekly_lab(), weekly_lab()]
  expect choose_departures(shop, until(30)) == [[to_lab(1, 11)]]
  shop.labs[1] =
    each(Lab { ..weekly_lab(), gauge_charge: 5.01 }, Lab { ..weekly_lab(), turnaround: 8 })
  expect choose_departures(shop, until(30)) == [[to_lab(0, 11)]]
}

test "a lab that's dearer for one gauge gets a shipment that's large enough" {
  (count, lab) = each((11, 0), (13, 1))
  var shop = shop_of(List.filled(count, Gauge { ..gauge_due(11), labs: [0, 1] }), [])
  shop.labs.push(Lab { ..weekly_lab(), shipment_charge: 100, gauge_charge: 0 })
  expect choose_departures(shop, until(30)).all(trips => trips == [to_lab(lab, 11)])
}

fn announced(ship_on: Day, due: Day) -> Gauge { Gauge { ..gauge_due(due), ship_on } }

test "a gauge keeps its announced day, though another would save a rental and a shipment" {
  shop = shop_of([announced(19, due: 25), announced(20, due: 25)], [inspection_on(21, 21)])
  expect days_chosen(shop, until(60)) == [[19], [20]]
}

test "other gauges join an announced shipment, or keep out of its way" {
  gauges = [gauge_due(25), announced(12, due: 30)]
  expect days_chosen(shop_of(gauges, []), until(60)) == [[12], [12]]
  expect days_chosen(shop_of(gauges, [inspection_on(0, 60)]), until(60)) == [[25], [12]]
}

test "only the first trip is announced, and the next follows from its new due date" {
  shop = shop_of([Gauge { ..announced(4, due: each(11, 34)), interval: 14 }], [])
  expect days_chosen(shop, until(34)) == [[4, 18, 32]]
}

test "a gauge that isn't due goes just if its announced day is within the plan" {
  shop = shop_of([announced(11, due: each(11, 20))], [])
  expect days_chosen(shop, until(11)) == [[11]]
  expect days_chosen(shop, until(10)) == [[]]
}

test "a gauge that's due during the plan keeps an announced day just after it" {
  expect days_chosen(shop_of([announced(11, due: 8)], []), until(9)) == [[11]]
}

test "the lab of an announced trip is still chosen" {
  (work, lab) = each((7, 1), (11, 0))
  gauges = [Gauge { ..announced(4, due: 20), labs: [0, 1] }]
  shop = with_rush(shop_of(gauges, [inspection_on(work, work)]))
  expect choose_departures(shop, until(30)) == [[to_lab(lab, 4)]]
}

// A model of a shop whose gauges each make one trip, small enough to try every schedule.
type DueDay = Int where -2 <= it <= 20
type WorkDay = Int where 0 <= it <= 27
type BackDay = Int where -2 <= it <= 30

// The input refuses a gauge that's due before it's back.
data SmallGauge { model: Model, due: DueDay, back: BackDay? } where (back else due) <= due

data SmallShop {
  stock: [SmallGauge; 3],
  spare: (Model, BackDay)?,  // a further gauge, which is at the lab and needs no trip
  work: [(Model, WorkDay, WorkDay); 3],
}

const small_max_early = 9

fn is_weekday(day: Day) -> Bool { day % 7 != 2 and day % 7 != 3 }

fn SmallGauge.is_still_at_lab(self, day: Day) -> Bool { @back is some(back) and day < back }

fn SmallGauge.allowed_departures(self) -> List<Day> {
  var days = List<Day>()
  for day in max(0, @due - small_max_early)..30 {
    if not is_weekday(day) or @is_still_at_lab(day) { continue }
    days.push(day)
    if day > @due { break }
  }

  days
}

// The rental days, the shipments, the late trips and the days early.
type Outcome = (Int, Int, Int, Int)

fn SmallShop.outcome(self, departures: [Day]) -> Outcome {
  var rental_days = 0
  for day in 0..=27 {
    var ready = List<Model>()
    if @spare is some((model, back)) and day >= back { ready.push(model) }
    for at, gauge in @stock {
      if gauge.is_still_at_lab(day) { continue }
      if day >= departures[at] + 7 or (day < departures[at] and day <= gauge.due) {
        ready.push(gauge.model)
      }
    }

    needs = @work.filter(job => min(job.1, job.2) <= day <= max(job.1, job.2)).map(job => job.0)
    rental_days += fewest_rentals(ready, needs)
  }

  margins = List.filled_by(@stock.size, at => @stock[at].due - departures[at])
  late_trips = margins.count(margin => margin < 0)
  (rental_days, Set.of(departures).size, late_trips, margins.sum(margin => max(margin, 0)))
}

fn SmallShop.choices(self, at: Size, ship_on: [Day?]) -> List<Day> {
  if ship_on[at] is some(day) { [day] } else { @stock[at].allowed_departures() }
}

fn SmallShop.every_outcome(self, ship_on: [Day?]) -> List<Outcome> {
  var outcomes = List<Outcome>()
  for a in @choices(0, ship_on) {
    for b in @choices(1, ship_on) {
      for c in @choices(2, ship_on) { outcomes.push(@outcome([a, b, c])) }
    }
  }

  outcomes
}

fn SmallShop.searched_outcome(self, ship_on: [Day?], rental_charge: Money?) -> Outcome {
  var gauges = @stock.map(gauge => {
    Gauge { ..gauge_due(gauge.due, gauge.model.capability()), back: gauge.back }
  })

  for at, day in ship_on { gauges[at].ship_on = day }
  if @spare is some((model, back)) {
    gauges.push(Gauge { ..gauge_due(365, model.capability()), back })
  }

  shop = shop_of(gauges, @work.map(job => inspection_of(job)))
  found = days_chosen(shop, Policy { ..until(27), max_early: small_max_early, rental_charge })
  for at in 0..@stock.size {
    expect found[at] is [departure] and @choices(at, ship_on).has(departure)
  }

  expect found[@stock.size..].all(departures => departures.is_empty())
  @outcome(found[..@stock.size].map(departures => departures[0]))
}

fn with_rent(outcome: Outcome) -> (Int, Int, Int, Int) {
  (rental_days, shipments, late_trips, days_early) = outcome
  (rental_days * 15 + shipments * 40, rental_days, late_trips, days_early)
}

fn expect_best_schedule(small: SmallShop, ship_on: [Day?] = [none, none, none]) {
  outcomes = small.every_outcome(ship_on)
  expect small.searched_outcome(ship_on, none) == outcomes.min()
  expect with_rent(small.searched_outcome(ship_on, 15)) == outcomes.map(with_rent).min()
}

test "in a small shop, no schedule is better than the one that's found" (
  stock: [(Model, DueDay); 3],
  work: [(Model, WorkDay, WorkDay); 3],
) {
  set_time_limit(120s)
  gauges = stock.map(((model, due)) => SmallGauge { model, due, back: none })
  expect_best_schedule(SmallShop { stock: [gauges[0], gauges[1], gauges[2]], spare: none, work })
}

test "in a small shop whose gauges may start at the lab, no schedule is better" (small: SmallShop) {
  set_time_limit(120s)
  expect_best_schedule(small)
}

fn perhaps_one_of(days: [Day]) -> Day? {
  if days.is_empty() or Sim.below(2) == 0 { none } else { sim.one_of(days) }
}

test "in a small shop with announced days, no schedule is better" (small: SmallShop) {
  set_time_limit(120s)
  expect_best_schedule(small, small.stock.map(gauge => perhaps_one_of(gauge.allowed_departures())))
}

// A second model, whose gauges may go several times, and which has holidays and two labs.
// Its windows are narrow, so that every schedule can still be tried.
const busy_last_day = 23

data BusyGauge {
  model: Model,
  due: DueDay,
  back: BackDay?,
  interval: Int where 10 <= it <= 20,
  approval: Approval,
} where (back else due) <= due

data BusyShop {
  stock: [BusyGauge; 2],
  work: [(Model, WorkDay, WorkDay); 2],
  holidays: [WorkDay; 3],
  labs: [DrawnLab<9, 255>; 2],
  max_early: Int where 0 <= it <= 4,
  rental_cents: u8?,
}

// One gauge's trips so far, and where they leave it.
data Itinerary {
  due: Day,
  home: Day,
  departures: List<Departure> = [],
  ready_spells: List<(Day, Day)> = [],  // before the last departure
  late_trips: Int = 0,
  days_early: Int = 0,
  detours: Int = 0,
}

fn Itinerary.is_ready(self, day: Day) -> Bool {
  @home <= day <= @due or @ready_spells.any(spell => spell.0 <= day <= spell.1)
}

fn BusyShop.is_open(self, day: Day) -> Bool {
  is_weekday(day) and not @holidays.any(holiday => holiday == day)
}

// Every way to carry on from `start`.
fn BusyShop.itineraries(self, start: Itinerary, gauge: BusyGauge) -> List<Itinerary> {
  if start.due >= busy_last_day or start.home > busy_last_day { return [start] }

  var found = List<Itinerary>()
  for day in max(start.home, start.due - @max_early)..99 {
    if not @is_open(day) { continue }
    approved = gauge.approval.labs()
    for lab in approved {
      var home = day + @labs[lab].turnaround
      while not @is_open(home) { home += 1 }
      if home > day + gauge.interval { continue }
      next = Itinerary {
        due: day + gauge.interval,
        home,
        departures: start.departures + [to_lab(lab, day)],
        ready_spells: start.ready_spells + [(start.home, min(start.due, day - 1))],
        late_trips: start.late_trips + Int(day > start.due),
        days_early: start.days_early + max(start.due - day, 0),
        detours: start.detours + Int(lab != approved[0]),
      }

      found.append(@itineraries(next, gauge))
    }

    if day > start.due { break }
  }

  found
}

// The five aims, in README.md's order.
fn BusyShop.outcome(self, chosen: [Itinerary]) -> (Int, Int, Int, Int, Int) {
  var rental_days = 0
  for day in 0..=busy_last_day {
    var ready = List<Model>()
    for at, gauge in @stock {
      if chosen[at].is_ready(day) { ready.push(gauge.model) }
    }

    needs = @work.filter(job => min(job.1, job.2) <= day <= max(job.1, job.2)).map(job => job.0)
    rental_days += fewest_rentals(ready, needs)
  }

  departures = chosen.flat_map(itinerary => itinerary.departures)
  charges = Set.of(departures).keys().sum(shipment => @labs[shipment.lab].shipment_cents)
    + departures.sum(trip => @labs[trip.lab].gauge_cents)
  late_trips = chosen.sum(itinerary => itinerary.late_trips)
  days_early = chosen.sum(itinerary => itinerary.days_early)
  detours = chosen.sum(itinerary => itinerary.detours)
  if @rental_cents is some(cents) {
    (charges + rental_days * cents, rental_days, late_trips, days_early, detours)
  } else {
    (rental_days, charges, late_trips, days_early, detours)
  }
}

fn BusyShop.search(self, ship_on: [Day?]) -> Departures {
  gauges = @stock.map(
    gauge => gauge_of(gauge.model, gauge.due, gauge.back, gauge.interval, gauge.approval)
  )
  closed = @holidays.map(day => Day(day))
  var shop = drawn_shop(gauges, @work.map(job => inspection_of(job)), @labs, closed)
  for at, day in ship_on { shop.gauges[at].ship_on = day }
  rental_charge = @rental_cents.map(cents => Money.units(cents))
  choose_departures(shop, Policy { ..until(busy_last_day), max_early: @max_early, rental_charge })
}

fn BusyShop.all_itineraries(self, gauge: BusyGauge, ship_on: Day? = none) -> List<Itinerary> {
  @itineraries(Itinerary { due: gauge.due, home: max(gauge.back else 0, 0) }, gauge)
    .filter(each => ship_on is none or each.departures[0].day == ship_on)
}

// Returns the schedule that the search finds, and the better ones in which each gauge's itinerary
// is near enough to the one that was found. Both are empty if the shop is rightly refused.
fn BusyShop.compare(
  self,
  is_near: fn(Itinerary, Itinerary) -> Bool,
  ship_on: [Day?] = [none, none],
) -> (List<Itinerary>, List<[Itinerary; 2]>) {
  departures = @search(ship_on) catch _ {
    expect [0, 1].any(at => @all_itineraries(@stock[at], ship_on[at]).is_empty())
    return ([], [])
  }

  var found = List<Itinerary>(), choices = List<List<Itinerary>>()
  for at, gauge in @stock {
    all = @all_itineraries(gauge, ship_on[at])
    chosen = all.first_where(each => each.departures == departures[at])
      else panic("the model doesn't allow these departures")
    found.push(chosen)
    choices.push(all.filter(each => is_near(each, chosen)))
  }

  schedules = choices[0].flat_map(first => choices[1].map(second => [first, second]))
  outcome = @outcome(found)
  (found, schedules.filter(schedule => @outcome(schedule) < outcome))
}

fn Itinerary.differs_only_in_last_trip(self, other: Itinerary) -> Bool {
  shared = max(@departures.size - 1, 0)
  @departures.size == other.departures.size and @departures[..shared] == other.departures[..shared]
}

// The search moves nearby trips, one for each gauge, and fills in the later ones greedily. So it
// can miss a schedule that only pays once an early trip and a later one have both moved.
test "with repeated trips, holidays and one lab, no other last trips are better on any aim" (
  drawn: BusyShop,
) {
  set_time_limit(120s)
  var busy = drawn
  for edit gauge in busy.stock { gauge.approval = :only_first }
  (_, better) = busy.compare((a, b) => a.differs_only_in_last_trip(b))
  expect better.is_empty()
}

test "with repeated trips, holidays and two labs, no other last trips are better" (busy: BusyShop) {
  set_time_limit(120s)
  (_, better) = busy.compare((a, b) => a.differs_only_in_last_trip(b))
  expect better.is_empty()
}

test "with repeated trips whose first may be announced, no other last trips are better" (
  busy: BusyShop,
) {
  set_time_limit(120s)
  ship_on = busy.stock.map(gauge => {
    perhaps_one_of(busy.all_itineraries(gauge).map(each => each.departures[0].day))
  })

  (_, better) = busy.compare((a, b) => a.differs_only_in_last_trip(b), ship_on)
  expect better.is_empty()
}

fn Itinerary.days(self) -> List<Day> { @departures.map(departure => departure.day) }

// The departures that the rival sends to other labs, each with where it goes instead.
fn switches(found: [Itinerary], rival: [Itinerary]) -> List<(Departure, LabIndex)> {
  ours = found.flat_map(itinerary => itinerary.departures)
  theirs = rival.flat_map(itinerary => itinerary.departures)
  List
    .filled_by(ours.size, at => (ours[at], theirs[at].lab))
    .filter(((from, lab)) => from.lab != lab)
}

// A shipment has at most two gauges here, so each part of one is either one trip or all of it.
test "no other lab is better for any one trip or shipment" (busy: BusyShop) {
  set_time_limit(120s)
  (found, better) = busy.compare((a, b) => a.days() == b.days())
  expect better.all(schedule => Set.of(switches(found, schedule)).size > 1)
}

fn busy_shop(number: u64) -> BusyShop {
  var rng = random.new(number)
  stock = List.filled_by(2, _ => {
    due = rng.below(23) - 2
    BusyGauge {
      model: Model.all[rng.below(4)],
      due,
      back: if rng.below(4) == 0 { min(rng.below(10), due) } else { none },
      interval: 10 + rng.below(11),
      approval: :only_first,
    }
  })

  work = List.filled_by(
    2,
    _ => (Model.all[rng.below(4)], WorkDay(rng.below(28)), WorkDay(rng.below(28))),
  )
  holidays: [WorkDay; 3] = [rng.below(28), rng.below(28), rng.below(28)]
  turnaround = 1 + rng.below(9)
  max_early = rng.below(5)
  lab = DrawnLab<9, 255> { turnaround, shipment_cents: rng.below(100), gauge_cents: rng.below(100) }
  BusyShop {
    stock: [stock[0], stock[1]],
    work: [work[0], work[1]],
    holidays,
    labs: [lab, lab],
    max_early,
    rental_cents: if rng.below(2) == 0 { u8(rng.below(50)) } else { none },
  }
}

test "of 200 shops with repeated trips and one lab, only one has any better schedule" {
  set_time_limit(120s)
  var missed = List<Int>()
  for number in 0..200 {
    (_, better) = busy_shop(u64(number)).compare((_, _) => true)
    if not better.is_empty() { missed.push(number) }
  }

  expect missed.size <= 1
}
