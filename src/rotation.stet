// Chooses the days on which gauges leave for the lab. No safety rule depends on what it chooses,
// since the roster works from each gauge's status, whatever its departures are.
//
// It builds a schedule greedily, and then keeps taking out a few related trips and putting them
// back another way, keeping each result that's no worse.
import random { Rng }
import ./calendar { Day, Period }
import ./draft { Draft }
import ./roster { Departures }
import ./shop { GaugeIndex, Policy, Shop }

// Effort is counted in trips that are moved, and not in time, so that the same input always gives
// the same plan.
const base_effort = 30_000
const effort_per_trip = 200
const seed = 1

// How many other gauges may be moved along with a gauge.
const max_neighbors = 4

pub fn choose_departures(shop: Shop, policy: Policy) -> Departures {
  gauges = List.filled_by(shop.gauges.size, gauge => GaugeIndex(gauge))
  var schedule = Draft(shop, policy)
  complete(edit schedule, gauges)

  travelers = gauges.filter(gauge => not schedule.departures_of(gauge).is_empty())
  var rng = random.new(seed)
  var effort = base_effort + effort_per_trip * schedule.departures().sum(days => days.size)
  while effort > 0 {
    lead = rng.choice(travelers) else break
    change = propose(shop, policy, schedule, lead, travelers, edit rng)
    effort -= try_change(edit schedule, change, edit rng)
  }

  schedule.departures()
}

// Schedules these gauges again, from a day on. The first `scattered` of them get a random day.
type Change { gauges: List<GaugeIndex>, from_day: Day, scattered: Size }

// Picks one of the lead gauge's trips, to be moved along with its shipment or with some neighbors.
fn propose(
  shop: Shop,
  policy: Policy,
  schedule: Draft,
  lead: GaugeIndex,
  travelers: [GaugeIndex],
  edit rng: Rng,
) -> Change {
  departure = rng.choice(schedule.departures_of(lead)) else panic("a traveler has a trip")
  span = policy.max_early + shop.lab.turnaround

  // A large shipment has more leads, so this gives each shipment about the same attention.
  if rng.below(schedule.shipment_size(departure) + 1) == 0 {
    days = Period { first: departure, last: departure + rng.below(2) * rng.below(span) }
    var gauges = travelers.filter(gauge => schedule.leaves_during(gauge, days))
    rng.shuffle(edit gauges)
    return Change { gauges, from_day: departure, scattered: rng.below(3) }
  }

  // Two trips can meet even if they're now at the far ends of their windows. Gauges of any kinds
  // can share a shipment, but only those of one kind can get in each other's way.
  nearby = Period { first: departure - 2 * span, last: departure + 2 * span }
  kind = shop.gauges[lead].capability.kind
  is_any_kind = rng.below(3) == 0
  neighbors = travelers.filter(gauge => {
    gauge != lead
      and (is_any_kind or shop.gauges[gauge].capability.kind == kind)
      and schedule.leaves_during(gauge, nearby)
  })

  gauges = [lead] + rng.sample(neighbors, min(rng.below(max_neighbors + 1), neighbors.size))
  Change { gauges, from_day: nearby.first, scattered: rng.below(3) }
}

// The trips that a change took from a gauge, which followed its first `kept`.
type Cut { gauge: GaugeIndex, kept: Size, departures: List<Day> }

// Makes the change, and undoes it if the schedule is worse. Returns how many trips it took out.
fn try_change(edit schedule: Draft, change: Change, edit rng: Rng) -> Int {
  score_before = schedule.score()
  cuts = change.gauges.map(gauge => {
    kept = schedule.trips_before(gauge, change.from_day)
    Cut { gauge, kept, departures: schedule.cut_trips(gauge, kept) }
  })

  for gauge in change.gauges.first_items(change.scattered) {
    window = schedule.next_window(gauge) else panic("the trip that was removed is still needed")
    departure =
      rng.choice(schedule.shipping_days(window)) else panic("a window ends on a shipping day")
    schedule.add_trip(gauge, window, departure)
  }

  complete(edit schedule, change.gauges)
  if schedule.score() > score_before {
    for cut in cuts { restore(edit schedule, cut) }
  }

  cuts.sum(cut => cut.departures.size)
}

fn restore(edit schedule: Draft, cut: Cut) {
  Cut { gauge, kept, departures } = cut
  _ = schedule.cut_trips(gauge, kept)
  for departure in departures {
    window = schedule.next_window(gauge) else panic("the trip that was removed is still needed")
    schedule.add_trip(gauge, window, departure)
  }
}

// Adds the trips that these gauges still need. The most urgent goes first, so that the others can
// join its shipment.
fn complete(edit schedule: Draft, gauges: [GaugeIndex]) {
  var waiting = Heap<(Day, GaugeIndex)>()
  for gauge in gauges { enqueue(edit waiting, schedule, gauge) }

  while waiting.pop((a, b) => a < b) is some((_, gauge)) {
    window = schedule.next_window(gauge) else panic("a gauge waits only if it needs a trip")
    departure = schedule.best_departure(gauge, window)
    schedule.add_trip(gauge, window, departure)
    enqueue(edit waiting, schedule, gauge)
  }
}

fn enqueue(edit waiting: Heap<(Day, GaugeIndex)>, schedule: Draft, gauge: GaugeIndex) {
  window = schedule.next_window(gauge) else return
  waiting.push((window.due, gauge), (a, b) => a < b)
}
