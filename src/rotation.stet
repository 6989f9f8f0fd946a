// Chooses the days on which gauges leave for the lab. No safety rule depends on what it chooses,
// since the roster works from each gauge's status, whatever its departures are.
import ./calendar { Day }
import ./draft { Draft, Policy }
import ./roster { Departures }
import ./shop { GaugeIndex, Shop }

pub fn choose_departures(shop: Shop, policy: Policy) -> Departures {
  var schedule = Draft(shop, policy)
  complete(edit schedule, List.filled_by(shop.gauges.size, gauge => gauge))
  schedule.departures()
}

// Adds the trips that these gauges still need. The most urgent goes first, so that the others can
// join its shipment.
fn complete(edit schedule: Draft, gauges: [GaugeIndex]) {
  var waiting = Heap<(Day, GaugeIndex)>()
  for gauge in gauges { enqueue(edit waiting, schedule, gauge) }

  while waiting.pop((a, b) => a < b) is some((_, gauge)) {
    window = schedule.next_window(gauge) else panic("a gauge waits only if it needs a trip")
    departure = schedule.best_departure(gauge, window)
    schedule.add_trip(gauge, window, departure)
    enqueue(edit waiting, schedule, gauge)
  }
}

fn enqueue(edit waiting: Heap<(Day, GaugeIndex)>, schedule: Draft, gauge: GaugeIndex) {
  window = schedule.next_window(gauge) else return
  waiting.push((window.due, gauge), (a, b) => a < b)
}
