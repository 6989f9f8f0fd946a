// Finishes the search by trying every other lab for each trip and each shipment, on the same day.
// The random search may never draw such a change, though a reader of the plan would spot it.
import ./aims
import ./draft { Draft }
import ./shop { Departure, GaugeIndex, LabIndex }
import ./timing

// It ends because each round that changes anything lowers the score.
pub fn settle_labs(edit schedule: Draft) {
  proved require schedule.is_finished()
  claim is_no_worse(schedule, old schedule)
  claim aims.has_best_labs(schedule.shop, schedule.policy, schedule.all_sent())

  while switch_shipments(edit schedule) or switch_trips(edit schedule) {
    invariant is_no_worse(schedule, old schedule)
  }
}

spec fn is_no_worse(after: Draft, before: Draft) -> Bool {
  after.has_same_task(before) and after.is_finished() and after.true_score() <= before.true_score()
}

// Returns whether any shipment changed its lab.
fn switch_shipments(edit schedule: Draft) -> Bool {
  proved require schedule.is_finished()
  claim is_no_worse(schedule, old schedule)

  var has_changed = false
  for from in schedule.shipments() {
    gauges = schedule.gauges_leaving(from)
    for lab in 0..schedule.shop.labs.size {
      if try_switch(edit schedule, gauges, from, lab) { has_changed = true }
    }
  }

  has_changed
}

// Returns whether any trip changed its lab.
fn switch_trips(edit schedule: Draft) -> Bool {
  proved require schedule.is_finished()
  claim is_no_worse(schedule, old schedule)

  var has_changed = false
  for gauge in 0..schedule.shop.gauges.size {
    for from in schedule.departures_of(gauge) {
      for lab in copy schedule.shop.gauges[gauge].labs {
        if try_switch(edit schedule, [gauge], from, lab) { has_changed = true }
      }
    }
  }

  has_changed
}

// Sends these gauges to `lab` in place of `from`'s, if that keeps the rules and is better. Returns
// whether it did.
fn try_switch(edit schedule: Draft, gauges: [GaugeIndex], from: Departure, lab: LabIndex) -> Bool {
  proved require schedule.is_finished()
  claim is_no_worse(schedule, old schedule)

  if lab == from.lab { return false }

  score_before = schedule.score()
  before = gauges.map(gauge => schedule.departures_of(gauge))
  var is_valid = true
  for at, gauge in gauges {
    after = before[at].map(trip => if trip == from { Departure { ..from, lab } } else { trip })
    if not reschedule(edit schedule, gauge, after) {
      is_valid = false
      break
    }
  }

  if is_valid and schedule.score() < score_before { return true }

  for at, gauge in gauges { _ = reschedule(edit schedule, gauge, before[at]) }
  false
}

// Gives the gauge these trips in place of its own. Returns false if they break a rule, and may then
// have given it only some of them.
fn reschedule(edit schedule: Draft, gauge: GaugeIndex, trips: [Departure]) -> Bool {
  claim schedule.differs_only_in(old schedule, gauge)
  claim result
    == timing.is_complete(schedule.shop.gauges[gauge], trips, schedule.shop, schedule.policy)
  claim if result { schedule.sent(gauge) == trips }

  current = schedule.departures_of(gauge)
  var kept = 0
  while kept < min(current.size, trips.size) and current[kept] == trips[kept] { kept += 1 }
  _ = schedule.cut_trips(gauge, kept)
  for at in kept..trips.size {
    window = schedule.next_window(gauge) else return false
    if not schedule.may_add(gauge, window, trips[at]) { return false }
    schedule.add_trip(gauge, window, trips[at])
  }

  schedule.next_window(gauge) is none
}
