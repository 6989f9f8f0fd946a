// Finishes the search by trying every other lab for each trip and each shipment, on the same day.
// The random search may never draw such a change, though a reader of the plan would spot it.
part proofs/switching

import ./aims
import ./draft { Draft }
import ./roster { Departures }
import ./shop { Departure, GaugeIndex, LabIndex }
import ./timing

// It ends because each round that changes anything lowers the score.
pub fn settle_labs(edit schedule: Draft) {
  proved require schedule.is_finished()
  claim is_no_worse(schedule, old schedule)
  claim aims.has_best_labs(schedule.shop, schedule.policy, schedule.all_sent())

  while switch_shipments(edit schedule) or switch_trips(edit schedule) {
    invariant is_no_worse(schedule, old schedule)
  }
}

// Returns whether any shipment changed its lab.
fn switch_shipments(edit schedule: Draft) -> Bool {
  spec start = old schedule
  proved require schedule.is_finished()
  claim is_outcome(schedule, start, result)
  claim result or every trips in start.all_sent() {
    every from in trips {
      aims.is_best_together(start.shop, start.policy, start.all_sent(), from)
    }
  }

  var has_changed = false
  shipments = schedule.shipments()
  for at, from in shipments {
    invariant is_outcome(schedule, start, has_changed)
    invariant has_changed or every done in shipments[..at] {
      aims.is_best_together(start.shop, start.policy, start.all_sent(), done)
    }

    gauges = schedule.gauges_leaving(from)
    if try_labs(edit schedule, gauges, from) { has_changed = true }
    prove if not has_changed {
      aims.is_best_together(start.shop, start.policy, start.all_sent(), from)
    } by {
      covers_the_shipment(start, gauges, from)
    }
  }

  has_changed
}

// Returns whether any trip changed its lab.
fn switch_trips(edit schedule: Draft) -> Bool {
  spec start = old schedule
  proved require schedule.is_finished()
  claim is_outcome(schedule, start, result)
  claim result or every gauge in 0..start.shop.gauges.size {
    aims.is_best_alone(start.shop, start.policy, start.all_sent(), gauge)
  }

  var has_changed = false
  for gauge in 0..schedule.shop.gauges.size {
    invariant is_outcome(schedule, start, has_changed)
    invariant has_changed or every done in 0..gauge {
      aims.is_best_alone(start.shop, start.policy, start.all_sent(), done)
    }

    spec had_changed = has_changed
    trips = schedule.departures_of(gauge)
    for at, from in trips {
      invariant is_outcome(schedule, start, has_changed) and (has_changed or not had_changed)
      invariant has_changed or every done in trips[..at] { no_lab_gains(start, [gauge], done) }

      if try_labs(edit schedule, [gauge], from) { has_changed = true }
    }

    prove if not has_changed {
      aims.is_best_alone(start.shop, start.policy, start.all_sent(), gauge)
    } by {
      covers_the_gauge(start, gauge)
    }
  }

  has_changed
}

// Tries each lab that's approved for all of these gauges. Returns whether one was better.
fn try_labs(edit schedule: Draft, gauges: [GaugeIndex], from: Departure) -> Bool {
  spec start = old schedule
  spec all_leave = gauges.all(gauge => start.sent(gauge).has(from))
  proved require schedule.is_finished()
  claim is_outcome(schedule, start, result)
  claim if all_leave and not result { no_lab_gains(start, gauges, from) }

  var has_changed = false
  for lab in 0..schedule.shop.labs.size {
    if not gauges.all(gauge => schedule.shop.gauges[gauge].labs.has(lab)) {
      prove if all_leave { not gains(start, gauges, from, lab) } by {
        needs_approval(start, gauges, from, lab)
      }

      continue
    }

    if try_switch(edit schedule, gauges, from, lab) { has_changed = true }
  }

  has_changed
}

// Sends these gauges to `lab` in place of `from`'s, if that keeps the rules and is better. Returns
// whether it did.
fn try_switch(edit schedule: Draft, gauges: [GaugeIndex], from: Departure, lab: LabIndex) -> Bool {
  proved require schedule.is_finished()
  spec start = (old schedule).all_sent()
  spec rival = with_switch(start, gauges, from, lab)
  claim is_outcome(schedule, old schedule, result)
  claim result or not gains(old schedule, gauges, from, lab)

  if lab == from.lab {
    prove rival == start
    return false
  }

  score_before = schedule.score()
  before = gauges.map(gauge => schedule.departures_of(gauge))
  var is_valid = true
  for at, gauge in gauges {
    invariant is_valid and schedule.has_same_task(old schedule)
    invariant every other in 0..start.size {
      if gauges[..at].has(other) {
        schedule.sent(other) == rival[other] and not schedule.needs_trip(other)
      } else {
        schedule.sent(other) == start[other]
      }
    }

    after = before[at].map(trip => if trip == from { Departure { ..from, lab } } else { trip })
    prove after == rival[gauge]
    if not reschedule(edit schedule, gauge, after) {
      is_valid = false
      break
    }
  }

  prove if is_valid { schedule.all_sent() == rival and schedule.is_finished() }
  if is_valid and schedule.score() < score_before { return true }

  prove not aims.beats(schedule.shop, schedule.policy, rival, start)
  for at, gauge in gauges {
    invariant schedule.has_same_task(old schedule)
    invariant every other in 0..start.size {
      schedule.sent(other) == start[other] or (gauges.has(other) and not gauges[..at].has(other))
    }

    _ = reschedule(edit schedule, gauge, before[at])
  }

  prove schedule.all_sent() == start
  false
}

// Gives the gauge these trips in place of its own. Returns false if they break a rule, and may then
// have given it only some of them.
fn reschedule(edit schedule: Draft, gauge: GaugeIndex, trips: [Departure]) -> Bool {
  claim schedule.differs_only_in(old schedule, gauge)
  claim result
    == timing.is_complete(schedule.shop.gauges[gauge], trips, schedule.shop, schedule.policy)
  claim if result { schedule.sent(gauge) == trips }

  current = schedule.departures_of(gauge)
  var kept = 0
  while kept < min(current.size, trips.size) and current[kept] == trips[kept] { kept += 1 }
  schedule.replace_trips(gauge, kept, trips[kept..]) and schedule.next_window(gauge) is none
}
