// Chooses when gauges leave, and for which labs. Whatever it chooses, no inspection gets an unfit
// gauge, since the roster works from each gauge's status.
//
// It builds a schedule greedily, and then keeps taking out a few related trips and putting them
// back another way, keeping each result that's no worse.
import random { Rng }
import ./aims
import ./calendar { Day, Period }
import ./draft { Draft }
import ./roster { Departures }
import ./shop { Departure, GaugeIndex, Policy, Shop }
import ./switching
import ./timing

// Effort is counted in trips that are moved, and not in time, so that the same input always gives
// the same plan.
const base_effort = 30_000
const effort_per_trip = 200
const seed = 1

// How many other gauges may be moved along with a gauge.
const max_neighbors = 4

pub fn choose_departures(shop: Shop, policy: Policy) -> Departures {
  proved require timing.can_keep_days(shop, policy)
  claim if succeeds { timing.is_valid_schedule(shop, policy, result) }
  claim if succeeds { aims.has_best_labs(shop, policy, result) }

  // Nothing is refused that some schedule could have kept within the rules.
  claim every departures: Departures {
    if timing.is_valid_schedule(shop, policy, departures) { succeeds }
  }

  gauges = List.filled_by(shop.gauges.size, gauge => GaugeIndex(gauge))
  var schedule = Draft(shop, policy)
  complete(edit schedule, gauges)

  // At least as long as any window, which runs on to the shipping day after the due date.
  turnarounds = shop.gauges.flat_map(gauge => gauge.labs.map(lab => Int(shop.labs[lab].turnaround)))
  span = policy.max_early + max(turnarounds.max() else 0, calendar.longest_wait(shop.closed))
  travelers = gauges.filter(gauge => not schedule.departures_of(gauge).is_empty())
  var rng = random.new(seed)
  var effort = base_effort + effort_per_trip * schedule.departures().sum(trips => trips.size)
  while effort > 0 {
    invariant identical(schedule.shop, shop)
      and schedule.policy == policy
      and schedule.is_finished()

    lead = rng.choice(travelers) else break
    change = propose(shop, span, schedule, lead, travelers, edit rng)
    effort -= try_change(edit schedule, change, edit rng)
  }

  switching.settle_labs(edit schedule)
  schedule.departures()
}

spec fn are_distinct(gauges: [GaugeIndex]) -> Bool { gauges.all_distinct(gauge => gauge) }

// Schedules these gauges again, from a day on. The first `scattered` of them get a random day and
// lab.
type Change { gauges: List<GaugeIndex>, from_day: Day, scattered: Size }

// Picks one of the lead gauge's trips, to be moved along with its shipment or with some neighbors.
fn propose(
  shop: Shop,
  span: Int,
  schedule: Draft,
  lead: GaugeIndex,
  travelers: [GaugeIndex],
  edit rng: Rng,
) -> Change {
  proved require are_distinct(travelers)
  claim are_distinct(result.gauges)

  departure = rng.choice(schedule.departures_of(lead)) else panic("a traveler has a trip")

  // A large shipment has more leads, so this gives each shipment about the same attention.
  if rng.below(schedule.shipment_size(departure) + 1) == 0 {
    days = Period { first: departure.day, last: departure.day + rng.below(2) * rng.below(span) }
    var gauges = travelers.filter(gauge => schedule.leaves_during(gauge, days))
    rng.shuffle(edit gauges)
    return Change { gauges, from_day: departure.day, scattered: rng.below(3) }
  }

  // Two trips can meet even if they're now at the far ends of their windows. Gauges of any kinds
  // can share a shipment, but only those of one kind can get in each other's way.
  nearby = Period { first: departure.day - 2 * span, last: departure.day + 2 * span }
  kind = shop.gauges[lead].capability.kind
  is_any_kind = rng.below(3) == 0
  neighbors = travelers.filter(gauge => {
    gauge != lead
      and (is_any_kind or shop.gauges[gauge].capability.kind == kind)
      and schedule.leaves_during(gauge, nearby)
  })

  gauges = [lead] + rng.sample(neighbors, min(rng.below(max_neighbors + 1), neighbors.size))
  Change { gauges, from_day: nearby.first, scattered: rng.below(3) }
}

// The trips that a change took from a gauge, which followed its first `kept`.
type Cut { gauge: GaugeIndex, kept: Size, departures: List<Departure> }

// Makes the change, and undoes it if the schedule is worse. Returns how many trips it took out.
fn try_change(edit schedule: Draft, change: Change, edit rng: Rng) -> Int {
  proved require schedule.is_finished() and are_distinct(change.gauges)
  claim schedule.has_same_task(old schedule) and schedule.is_finished()

  // No change is kept that would make the printed plan worse.
  claim schedule.true_score() <= (old schedule).true_score()

  score_before = schedule.score()
  cuts = cut_out(edit schedule, change)
  scatter(edit schedule, change.gauges.first_items(change.scattered), edit rng)
  complete(edit schedule, change.gauges)
  if schedule.score() > score_before {
    spec tried = schedule
    for at, cut in cuts {
      invariant schedule.has_same_task(tried)
      invariant every gauge in 0..schedule.shop.gauges.size {
        schedule.sent(gauge)
          == if change.gauges[..at].has(gauge) {
            (old schedule).sent(gauge)
          } else {
            tried.sent(gauge)
          }
      }

      // This can't be refused, since the gauge had these trips before.
      spec had = (old schedule).sent(cut.gauge)
      prove schedule.sent(cut.gauge)[..cut.kept] + cut.departures == had
      prove timing.is_allowed(schedule.shop.gauges[cut.gauge], had, schedule.shop, schedule.policy)
      _ = schedule.replace_trips(cut.gauge, cut.kept, cut.departures)
    }

    prove schedule.all_sent() == (old schedule).all_sent()
  }

  cuts.sum(cut => cut.departures.size)
}

fn cut_out(edit schedule: Draft, change: Change) -> List<Cut> {
  proved require are_distinct(change.gauges)
  claim only_removes_trips(old schedule, schedule, change.gauges)
  claim result.size == change.gauges.size
  claim every at, cut in result {
    cut.gauge == change.gauges[at] and cut.turns(old schedule, schedule)
  }

  var cuts = List<Cut>()
  for at, gauge in change.gauges {
    invariant only_removes_trips(old schedule, schedule, change.gauges[..at]) and cuts.size == at
    invariant every done, cut in cuts {
      cut.gauge == change.gauges[done] and cut.turns(old schedule, schedule)
    }

    kept = schedule.trips_before(gauge, change.from_day)
    cuts.push(Cut { gauge, kept, departures: schedule.cut_trips(gauge, kept) })
  }

  cuts
}

// Making this cut turns the gauge's trips in `from` into those in `to`.
spec fn Cut.turns(self, from: Draft, to: Draft) -> Bool {
  @gauge < from.shop.gauges.size
    and to.sent(@gauge).size == @kept
    and to.sent(@gauge) + @departures == from.sent(@gauge)
}

// `after` is `before`, perhaps with further trips for these gauges.
spec fn only_adds_trips(before: Draft, after: Draft, gauges: [GaugeIndex]) -> Bool {
  after.has_same_task(before) and every gauge in 0..before.shop.gauges.size {
    before.sent(gauge).is_prefix_of(after.sent(gauge))
      and (gauges.has(gauge) or before.sent(gauge) == after.sent(gauge))
  }
}

// `after` is `before`, perhaps without these gauges' last trips. That's adding trips, run backward.
spec fn only_removes_trips(before: Draft, after: Draft, gauges: [GaugeIndex]) -> Bool {
  only_adds_trips(after, before, gauges)
}

// Gives each of these gauges its next trip, on a random day and to a random approved lab. If that
// isn't promising, it gets the best one that is.
fn scatter(edit schedule: Draft, gauges: [GaugeIndex], edit rng: Rng) {
  claim only_adds_trips(old schedule, schedule, gauges)

  for gauge in gauges {
    invariant only_adds_trips(old schedule, schedule, gauges)

    window = schedule.next_window(gauge) else panic("the trip that was removed is still needed")
    day = rng.choice(schedule.shipping_days(window)) else panic("a window ends on a shipping day")

    // It leans to the preferred lab, since trying a rush service is usually wasted effort. A draw
    // for a gauge that has no choice would change the plans of shops that have one lab.
    labs = schedule.shop.gauges[gauge].labs
    lab = labs[if labs.size == 1 or rng.below(2) == 0 { 0 } else { rng.below(labs.size) }]
    var departure = Departure { day, lab }
    if not schedule.is_promising(gauge, departure) {
      departure = schedule.best_departure(gauge, window)
    }

    schedule.add_trip(gauge, window, departure)
  }
}

// Adds the trips that these gauges still need. The most urgent goes first, so that the others can
// join its shipment.
fn complete(edit schedule: Draft, gauges: [GaugeIndex]) {
  claim only_adds_trips(old schedule, schedule, gauges)
  claim every gauge in gauges { not schedule.needs_trip(gauge) }

  var waiting = Heap<(Day, GaugeIndex)>()
  for at, gauge in gauges {
    invariant every entry in waiting.items() { gauges.has(entry.1) }
    invariant every other in gauges[..at] {
      is_waiting(waiting, other) or not schedule.needs_trip(other)
    }

    enqueue(edit waiting, schedule, gauge)
  }

  while waiting.pop((a, b) => a < b) is some((_, gauge)) {
    invariant only_adds_trips(old schedule, schedule, gauges)
    invariant every entry in waiting.items() { gauges.has(entry.1) }
    invariant every other in gauges { is_waiting(waiting, other) or not schedule.needs_trip(other) }

    window = schedule.next_window(gauge) else panic("a gauge waits only if it needs a trip")
    departure = schedule.best_departure(gauge, window)
    schedule.add_trip(gauge, window, departure)
    enqueue(edit waiting, schedule, gauge)
  }
}

spec fn is_waiting(waiting: Heap<(Day, GaugeIndex)>, gauge: GaugeIndex) -> Bool {
  any entry in waiting.items() { entry.1 == gauge }
}

fn enqueue(edit waiting: Heap<(Day, GaugeIndex)>, schedule: Draft, gauge: GaugeIndex) {
  claim every other: GaugeIndex {
    is_waiting(waiting, other)
      == (is_waiting(old waiting, other) or (other == gauge and schedule.needs_trip(gauge)))
  }

  window = schedule.next_window(gauge) else return
  waiting.push((window.due, gauge), (a, b) => a < b)
}
