// Why a round that changes nothing has tried every change of one trip's or one shipment's lab.
part of switching

spec fn is_no_worse(after: Draft, before: Draft) -> Bool {
  after.has_same_task(before) and after.is_finished() and after.true_score() <= before.true_score()
}

// It's no worse, and it's the same unless a change was reported.
spec fn is_outcome(after: Draft, before: Draft, has_changed: Bool) -> Bool {
  is_no_worse(after, before) and (has_changed or after.all_sent() == before.all_sent())
}

spec fn with_switch(
  start: Departures,
  gauges: [GaugeIndex],
  from: Departure,
  lab: LabIndex,
) -> [[Departure]] {
  claim result.size == start.size and every gauge, trips in start {
    result[gauge] == if gauges.has(gauge) { aims.switched(trips, from, lab) } else { trips }
  }

  range_list(0, start.size).map(gauge => if gauges.has(gauge) {
    aims.switched(start[gauge], from, lab)
  } else {
    start[gauge]
  })
}

spec fn gains(schedule: Draft, gauges: [GaugeIndex], from: Departure, lab: LabIndex) -> Bool {
  start = schedule.all_sent()
  aims.beats(schedule.shop, schedule.policy, with_switch(start, gauges, from, lab), start)
}

spec fn no_lab_gains(schedule: Draft, gauges: [GaugeIndex], from: Departure) -> Bool {
  every lab in 0..schedule.shop.labs.size { not gains(schedule, gauges, from, lab) }
}

proof fn needs_approval(schedule: Draft, gauges: [GaugeIndex], from: Departure, lab: LabIndex) {
  require gauges.all(gauge => schedule.sent(gauge).has(from))
  require not gauges.all(gauge => schedule.shop.gauges[gauge].labs.has(lab))
  claim not gains(schedule, gauges, from, lab)

  rival = with_switch(schedule.all_sent(), gauges, from, lab)
  prove not timing.is_valid_schedule(schedule.shop, schedule.policy, rival)
}

proof fn covers_the_shipment(schedule: Draft, gauges: [GaugeIndex], from: Departure) {
  spec start = schedule.all_sent()

  require every gauge, trips in start { gauges.has(gauge) or not trips.has(from) }
  require no_lab_gains(schedule, gauges, from)

  claim aims.is_best_together(schedule.shop, schedule.policy, start, from)

  prove every lab in 0..schedule.shop.labs.size {
    with_switch(start, gauges, from, lab) == start.map(trips => aims.switched(trips, from, lab))
  }
}

proof fn covers_the_gauge(schedule: Draft, gauge: GaugeIndex) {
  spec start = schedule.all_sent()

  require gauge < start.size
  require every from in start[gauge] { no_lab_gains(schedule, [gauge], from) }

  claim aims.is_best_alone(schedule.shop, schedule.policy, start, gauge)

  prove every from in start[gauge] {
    every lab in 0..schedule.shop.labs.size {
      with_switch(start, [gauge], from, lab)
        == start.with_item_at(gauge, aims.switched(start[gauge], from, lab))
    }
  }
}
