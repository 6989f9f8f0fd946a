// A schedule that's being worked on. It knows when each gauge may leave, and what it all costs.
part proofs/draft

import ./aims
import ./calendar { Day, Period, is_shipping_day }
import ./coverage { Coverage }
import ./dead_ends
import ./roster { Departures }
import ./shop { Departure, Gauge, GaugeIndex, Policy, Shop, is_return_day }
import ./status
import ./timing
import ./trip_rules { Window }

type Trip {
  departure: Departure,
  due: Day,         // of the calibration that this trip renews
  absence: Period,  // includes any days that the gauge sits overdue before it leaves
  is_detour: Bool,  // it goes to any but the gauge's preferred lab
}

spec fn departures_in(trips: [Trip]) -> [Departure] { trips.map(trip => trip.departure) }

// Each trip is allowed, and the dates that it keeps are right.
spec fn are_sound(trips: [Trip], gauge: Gauge, shop: Shop, policy: Policy) -> Bool {
  every at, trip in trips {
    previous = departures_in(trips).get(at - 1)
    home = home_after(trips, at, gauge, policy.period)
    gauge.labs.has(trip.departure.lab)
      and timing.may_leave(gauge, previous, shop, policy, trip.departure.day)
      and timing.is_in_time(gauge, trip.departure, shop)
      and trip.due == timing.due_after(gauge, previous)
      and trip.absence.first == min(trip.departure.day, max(trip.due + 1, home))
      and is_return_day(shop, trip.departure, trip.absence.last + 1)
      and trip.is_detour == (trip.departure.lab != gauge.labs[0])
  }
}

// The first day that the gauge is in the shop, once it has made `count` of its trips.
spec fn home_after(trips: [Trip], count: Int, gauge: Gauge, period: Period) -> Int {
  trip = trips.get(count - 1) else return max(gauge.back else period.first, period.first)
  trip.absence.last + 1
}

spec fn is_out(trips: [Trip], gauge: Gauge, day: Day) -> Bool {
  (gauge.back is some(back) and day < back)
    or any trip in trips { trip.absence.first <= day <= trip.absence.last }
}

fn Trip.back(self) -> Day { @absence.last + 1 }

// What some trips add to the score, apart from rentals, which `Coverage` counts.
type Cost {
  charges: i128 = 0,  // in cents
  late_trips: Int = 0,
  days_early: Int = 0,
  detours: Int = 0,
}

fn Cost.add(edit self, other: Cost) {
  @charges += other.charges
  @late_trips += other.late_trips
  @days_early += other.days_early
  @detours += other.detours
}

fn Cost.subtract(edit self, other: Cost) {
  @charges -= other.charges
  @late_trips -= other.late_trips
  @days_early -= other.days_early
  @detours -= other.detours
}

// What the trip adds to a schedule whose other trips make up these shipments.
fn Trip.cost(self, shop: Shop, shipment_sizes: Map<Departure, Int>) -> Cost {
  lab = shop.labs[@departure.lab]
  opening = if shipment_sizes.has(@departure) { 0 } else { lab.shipment_charge.units }
  Cost {
    charges: i128(opening) + lab.gauge_charge.units,
    late_trips: Int(@departure.day > @due),
    days_early: max(@due - @departure.day, 0),
    detours: Int(@is_detour),
  }
}

// Lower is better, and an earlier item outweighs all the later ones.
pub type Score = (i128, i128, Int, Int, Int)

pub type Draft {
  pub readonly shop: read Shop,
  pub readonly policy: Policy,
  trips: List<List<Trip>>,          // for each gauge, in order
  dead_ends: List<Set<Departure>>,  // for each gauge
  coverage: Coverage,
  shipment_sizes: Map<Departure, Int> = Map(),
  cost: Cost = Cost {},  // of all the trips
}
  claim @trips.size == @shop.gauges.size
  claim timing.can_keep_days(@shop, @policy)
  claim every gauge, trips in @trips { are_sound(trips, @shop.gauges[gauge], @shop, @policy) }
  claim identical(@coverage.shop, @shop) and @coverage.period == @policy.period
  // The count of rentals knows of every absence, including one that began before the plan.
  claim every gauge, trips in @trips {
    every day in @policy.period.first..=@policy.period.last {
      @coverage.is_ready(gauge, day) != is_out(trips, @shop.gauges[gauge], day)
    }
  }
  claim counts_departures(@shipment_sizes, @trips)
  claim @cost.charges
    == shipment_cents_in(@shipment_sizes, @shop) + @trips.sum(trips => gauge_cents_in(trips, @shop))
  claim @cost.late_trips == @trips.sum(trips => late_in(trips))
  claim @cost.days_early == @trips.sum(trips => days_early_in(trips))
  claim @cost.detours == @trips.sum(trips => detours_in(trips))

spec fn shipment_cents_in(sizes: Map<Departure, Int>, shop: Shop) -> Int {
  sizes.entry_list().sum(entry => aims.shipment_cents(shop, entry.key.lab))
}

spec fn gauge_cents_in(trips: [Trip], shop: Shop) -> Int {
  trips.sum(trip => aims.gauge_cents(shop, trip.departure.lab))
}

spec fn late_in(trips: [Trip]) -> Int { trips.count(trip => trip.departure.day > trip.due) }

spec fn days_early_in(trips: [Trip]) -> Int {
  trips.sum(trip => max(trip.due - trip.departure.day, 0))
}

spec fn detours_in(trips: [Trip]) -> Int { trips.count(trip => trip.is_detour) }

spec fn leaving_on(trips: [Trip], departure: Departure) -> Int {
  trips.count(trip => trip.departure == departure)
}

spec fn counts_departures(sizes: Map<Departure, Int>, by_gauge: [List<Trip>]) -> Bool {
  every departure: Departure {
    sizes.get(departure) != 0
      and (sizes.get(departure) else 0) == by_gauge.sum(trips => leaving_on(trips, departure))
  }
}

pub spec fn Draft.all_sent(self) -> [[Departure]] {
  claim result.size == @shop.gauges.size and every gauge, trips in result { trips == @sent(gauge) }

  @trips.map(trips => departures_in(trips))
}

pub spec fn Draft.true_score(self) -> (Int, Int, Int, Int, Int) {
  aims.score(@shop, @policy, @all_sent())
}

// When the gauge leaves, and for which labs.
pub spec fn Draft.sent(self, gauge: Int) -> [Departure] {
  if 0 <= gauge < @trips.size { departures_in(@trips[gauge]) } else { [] }
}

pub spec fn Draft.needs_trip(self, gauge: Int) -> Bool {
  @shop.gauges.get(gauge) is some(record)
    and timing.needs_trip(record, @sent(gauge).last(), @shop, @policy.period)
}

pub spec fn Draft.is_finished(self) -> Bool {
  every gauge in 0..@shop.gauges.size { not @needs_trip(gauge) }
}

// The window's shipping days are exactly those on which the gauge's next trip may start.
pub spec fn Draft.is_next(self, gauge: Int, window: Window) -> Bool {
  record = @shop.gauges.get(gauge) else return false
  previous = @sent(gauge).last()
  window.due == timing.due_after(record, previous)
    and window.in_shop_from == home_after(@trips[gauge], @trips[gauge].size, record, @policy.period)
    and every day: Day {
      timing.may_leave(record, previous, @shop, @policy, day) == window.allows(day, @shop)
    }
}

pub spec fn Draft.has_same_task(self, other: Draft) -> Bool {
  identical(@shop, other.shop) and @policy == other.policy
}

pub spec fn Draft.differs_only_in(self, other: Draft, changed: Int) -> Bool {
  @has_same_task(other) and every gauge in 0..@shop.gauges.size {
    gauge == changed or @sent(gauge) == other.sent(gauge)
  }
}

// Starts with no trips, and with each gauge that's already at the lab out until it's back. A gauge
// counts as ready after its last trip, until its next is added. It fails if some gauge's trips
// can't keep the rules.
pub fn Draft.new(shop: Shop, policy: Policy) -> Draft {
  proved require timing.can_keep_days(shop, policy)
  claim if succeeds { identical(result.shop, shop) and result.policy == policy }
  claim if fails {
    any gauge in shop.gauges { dead_ends.has_no_way(gauge, shop, policy) }
  }

  first = policy.period.first
  var coverage = Coverage(shop, policy.period)
  for gauge, record in shop.gauges {
    invariant every other, each in shop.gauges {
      every day in first..=policy.period.last {
        coverage.is_ready(other, day) != (other < gauge and is_out([], each, day))
      }
    }

    if record.back is some(back) and back > first {
      coverage.take_out(gauge, Period { first, last: back - 1 })
    }
  }

  Draft {
    shop,
    policy,
    trips: shop.gauges.map(_ => List<Trip>()),
    dead_ends: dead_ends.find(shop, policy),
    coverage,
  }
}

pub fn Draft.departures(self) -> Departures {
  claim result.size == @shop.gauges.size
  claim every gauge, trips in result {
    trips == @sent(gauge) and timing.is_allowed(@shop.gauges[gauge], trips, @shop, @policy)
  }

  List.filled_by(@trips.size, gauge => @departures_of(gauge))
}

pub fn Draft.departures_of(self, gauge: GaugeIndex) -> List<Departure> {
  claim result == @sent(gauge)

  @trips[gauge].map(trip => trip.departure)
}

pub fn Draft.leaves_during(self, gauge: GaugeIndex, days: Period) -> Bool {
  claim result == any departure in @sent(gauge) { days.first <= departure.day <= days.last }

  // The trips are in order, so the first that isn't too early decides it.
  trip = @trips[gauge].first_where(each => each.departure.day >= days.first) else return false
  proof timing.trips_are_spaced(@shop.gauges[gauge], @sent(gauge), @shop, @policy)
  trip.departure.day <= days.last
}

pub fn Draft.shipments(self) -> List<Departure> {
  claim every gauge in 0..@shop.gauges.size {
    every departure in @sent(gauge) { result.has(departure) }
  }

  prove every trips in @trips {
    every trip in trips {
      leaving_on(trips, trip.departure) > 0 and @shipment_sizes.has(trip.departure)
    }
  }

  @shipment_sizes.keys()
}

pub fn Draft.gauges_leaving(self, departure: Departure) -> List<GaugeIndex> {
  claim every gauge: GaugeIndex { result.has(gauge) == @sent(gauge).has(departure) }

  List
    .filled_by(@trips.size, gauge => GaugeIndex(gauge))
    .filter(gauge => @trips[gauge].any(trip => trip.departure == departure))
}

pub fn Draft.shipment_size(self, departure: Departure) -> Int {
  @shipment_sizes.get(departure) else 0
}

pub fn Draft.score(self) -> Score {
  claim if @is_finished() { result == @true_score() } by { totals_are_true(self) }

  @score_of(@coverage.rental_days, @cost)
}

fn Draft.score_of(self, rental_days: i128, cost: Cost) -> Score {
  Cost { charges, late_trips, days_early, detours } = cost
  if @policy.rental_charge is some(charge) {
    (charges + rental_days * charge.units, rental_days, late_trips, days_early, detours)
  } else {
    (rental_days, charges, late_trips, days_early, detours)
  }
}

// Returns none if the gauge needs no further trip in this plan.
pub fn Draft.next_window(self, gauge: GaugeIndex) -> Window? {
  claim (result is not none) == @needs_trip(gauge)
  claim if result is some(window) { @is_next(gauge, window) }

  previous = @trips[gauge].last().map(trip => trip.departure)
  trip_rules.next_window(@shop.gauges[gauge], previous, @shop, @policy)
}

pub fn Draft.shipping_days(self, window: Window) -> List<Day> {
  claim every day: Day { result.has(day) == window.allows(day, @shop) }

  var days = List<Day>()
  days.reserve(window.days.last - window.days.first + 1)
  for day in window.days.first..window.days.last + 1 {
    if calendar.ships_on(day, @shop.closed) { days.push(day) }
  }

  days
}

fn Draft.trip_on(self, gauge: GaugeIndex, window: Window, departure: Departure) -> Trip {
  overdue_from = max(window.due + 1, window.in_shop_from)
  absence = Period {
    first: min(departure.day, overdue_from),
    last: @shop.return_day(departure) - 1,
  }

  is_detour = departure.lab != @shop.gauges[gauge].labs[0]
  Trip { departure, due: window.due, absence, is_detour }
}

// The trip is back in time, and leaves the gauge a way to finish the plan. As long as only such
// trips are added, each window has another.
pub fn Draft.is_promising(self, gauge: GaugeIndex, departure: Departure) -> Bool {
  claim if result { timing.is_in_time(@shop.gauges[gauge], departure, @shop) }

  back = @shop.return_day(departure)
  dead_ends.is_promising(@shop.gauges[gauge], departure, back, @dead_ends[gauge])
}

// Returns the promising day in the gauge's window, and approved lab, that add least to the score.
pub fn Draft.best_departure(edit self, gauge: GaugeIndex, window: Window) -> Departure {
  claim window.allows(result.day, @shop) and @shop.gauges[gauge].labs.has(result.lab)
  claim timing.is_in_time(@shop.gauges[gauge], result, @shop)
  claim @differs_only_in(old self, gauge) and @sent(gauge) == old @sent(gauge)

  record = @shop.gauges[gauge]
  slowest = record.labs.max_by(lab => @shop.labs[lab].turnaround) else panic("a gauge has a lab")
  latest_return = @shop.return_day(Departure { day: window.days.last, lab: slowest })
  needed =
    @coverage.days_needed(gauge, Period { first: window.days.first, last: latest_return - 1 })
  days = @shipping_days(window)
  var best: (Score, Departure)? = none
  for lab in record.labs {
    for day in days {
      departure = Departure { day, lab }
      trip = @trip_on(gauge, window, departure)
      if not dead_ends.is_promising(record, departure, trip.back(), @dead_ends[gauge]) { continue }

      rental_days = needed.count(each => trip.absence.has(each))
      score = @score_of(rental_days, trip.cost(@shop, @shipment_sizes))
      if best is not some((lowest, _)) or score < lowest { best = (score, departure) }
    }
  }

  (_, chosen) = best else panic("a window has a promising departure")
  chosen
}

fn Draft.may_add(self, gauge: GaugeIndex, window: Window, trip: Trip) -> Bool {
  proved require is_return_day(@shop, trip.departure, trip.absence.last + 1)
  claim result
    == (window.allows(trip.departure.day, @shop)
      and @shop.gauges[gauge].labs.has(trip.departure.lab)
      and timing.is_in_time(@shop.gauges[gauge], trip.departure, @shop))

  record = @shop.gauges[gauge]
  departure = trip.departure
  window.days.has(departure.day)
    and calendar.ships_on(departure.day, @shop.closed)
    and record.labs.has(departure.lab)
    and trip_rules.is_in_time(record, departure, trip.back())
}

pub fn Draft.add_trip(edit self, gauge: GaugeIndex, window: Window, departure: Departure) {
  proved require @is_next(gauge, window) and window.allows(departure.day, @shop)
  proved require @shop.gauges[gauge].labs.has(departure.lab)
  proved require timing.is_in_time(@shop.gauges[gauge], departure, @shop)
  claim @differs_only_in(old self, gauge) and @sent(gauge) == old @sent(gauge) + [departure]

  @push_trip(gauge, @trip_on(gauge, window, departure))
}

fn Draft.push_trip(edit self, gauge: GaugeIndex, trip: Trip) {
  proved require gauge < @trips.size
    and are_sound(@trips[gauge] + [trip], @shop.gauges[gauge], @shop, @policy)
  claim @differs_only_in(old self, gauge) and @sent(gauge) == old @sent(gauge) + [trip.departure]

  @coverage.take_out(gauge, trip.absence)
  @cost.add(trip.cost(@shop, @shipment_sizes))
  @shipment_sizes.get_or_insert(trip.departure, 0) += 1
  @trips[gauge].push(trip)
}

pub fn Draft.trips_before(self, gauge: GaugeIndex, day: Day) -> Size {
  @trips[gauge].count(trip => trip.departure.day < day)
}

// Removes all but the gauge's first `kept` trips, and returns their departures in order. Trips only
// come off the end, since each one's window depends on the one before.
pub fn Draft.cut_trips(edit self, gauge: GaugeIndex, kept: Size) -> List<Departure> {
  claim @differs_only_in(old self, gauge)
  claim @sent(gauge).size == kept and @sent(gauge) + result == old @sent(gauge)

  removed = @trips[gauge].split_off(kept)
  proof absences_are_apart((old @trips)[gauge], @shop.gauges[gauge], @shop, @policy)
  for at, trip in removed {
    invariant @coverage.has_same_task(old @coverage)
    invariant every other, trips in @trips {
      every day in @policy.period.first..=@policy.period.last {
        is_still_out = other == gauge and any later in at..removed.size {
          removed[later].absence.first <= day <= removed[later].absence.last
        }

        @coverage.is_ready(other, day) != (is_out(trips, @shop.gauges[other], day) or is_still_out)
      }
    }

    invariant @cost.charges
      == shipment_cents_in(@shipment_sizes, @shop)
        + @trips.sum(trips => gauge_cents_in(trips, @shop))
        + gauge_cents_in(removed[at..], @shop)
    invariant @cost.late_trips == @trips.sum(trips => late_in(trips)) + late_in(removed[at..])
    invariant @cost.days_early
      == @trips.sum(trips => days_early_in(trips)) + days_early_in(removed[at..])
    invariant @cost.detours == @trips.sum(trips => detours_in(trips)) + detours_in(removed[at..])
    invariant counts_departures(@shipment_sizes, @trips + [removed[at..]])

    proof splits_off_one(removed, at, @shop)
    @coverage.put_back(gauge, trip.absence)
    leave_shipment(edit @shipment_sizes, trip.departure)
    @cost.subtract(trip.cost(@shop, @shipment_sizes))
  }

  removed.map(trip => trip.departure)
}

// Takes one gauge off the shipment, which is dropped if that leaves it empty.
fn leave_shipment(edit sizes: Map<Departure, Int>, departure: Departure) {
  claim every other: Departure {
    left = ((old sizes).get(other) else 0) - 1
    sizes.get(other)
      == if other != departure { (old sizes).get(other) } else if left == 0 { none } else { left }
  }

  claim every shop: Shop {
    saved = if sizes.has(departure) { 0 } else { aims.shipment_cents(shop, departure.lab) }
    shipment_cents_in(sizes, shop) == shipment_cents_in(old sizes, shop) - saved
  }

  sizes[departure] -= 1
  if sizes[departure] == 0 { _ = sizes.swap_remove(departure) }
}

// Gives the gauge these departures in place of all but its first `kept`. Returns false if one
// breaks a rule, and has then given it only those before that one.
pub fn Draft.replace_trips(
  edit self,
  gauge: GaugeIndex,
  kept: Size,
  departures: [Departure],
) -> Bool {
  spec wanted = (old @sent(gauge))[..kept] + departures
  proved require gauge < @shop.gauges.size and kept <= @sent(gauge).size
  claim @differs_only_in(old self, gauge)
  claim result == timing.is_allowed(@shop.gauges[gauge], wanted, @shop, @policy)
  claim if result { @sent(gauge) == wanted }

  _ = @cut_trips(gauge, kept)
  for at, departure in departures {
    invariant @differs_only_in(old self, gauge) and @sent(gauge) == wanted[..kept + at]

    window = @next_window(gauge) else return false
    trip = @trip_on(gauge, window, departure)
    if not @may_add(gauge, window, trip) { return false }
    @push_trip(gauge, trip)
  }

  true
}
