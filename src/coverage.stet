// Keeps count of the rentals that the shop would need, as gauges are taken out and put back.
//
// The search asks that far too often to make a roster each time, so this keeps a maximum matching
// for each day and repairs it after each change. It only guides the search: what's printed comes
// from the roster.
import ./calendar { Day, Period }
import ./matching { Candidates, Matching }
import ./shop { GaugeIndex, Shop }

pub type Coverage {
  period: Period,
  candidates: Candidates,
  matchings: Map<Day, Matching>,  // only for days that have inspections
  pub readonly rental_days: Int,
}
  claim every _, matching in @matchings { matching.can_use(@candidates) }

// Starts with every gauge in the shop on every day.
pub fn Coverage.new(shop: Shop, period: Period) -> Coverage {
  candidates = List.filled_by(shop.inspections.size, inspection => shop.gauges_for(inspection))
  is_ready = List.filled(shop.gauges.size, true)
  var matchings = Map<Day, Matching>(), rental_days = 0
  for day in period.first..period.last + 1 {
    jobs = shop.inspections_on(day)
    if jobs.is_empty() { continue }
    matching = Matching(shop, candidates, jobs, is_ready)
    rental_days += matching.rentals()
    matchings[day] = matching
  }

  Coverage { period, candidates, matchings, rental_days }
}

// The gauge mustn't already be out on any of these days.
pub fn Coverage.take_out(edit self, gauge: GaugeIndex, absence: Period) {
  @set_ready(gauge, absence, false)
}

pub fn Coverage.put_back(edit self, gauge: GaugeIndex, absence: Period) {
  @set_ready(gauge, absence, true)
}

fn Coverage.set_ready(edit self, gauge: GaugeIndex, during: Period, is_ready: Bool) {
  days = during.overlap(@period) else return
  for day in days.first..days.last + 1 {
    edit matching = @matchings.get(day) else continue
    before = matching.rentals()
    if is_ready {
      matching.put_back(@candidates, gauge)
    } else {
      matching.take_out(@candidates, gauge)
    }

    @rental_days += matching.rentals() - before
  }
}

// Returns the days, of those given, on which losing the gauge would mean one more rental.
pub fn Coverage.days_needed(edit self, gauge: GaugeIndex, among: Period) -> List<Day> {
  days = among.overlap(@period) else return []
  var needed = List<Day>()
  for day in days.first..=days.last {
    edit matching = @matchings.get(day) else continue
    if matching.is_idle(gauge) { continue }
    before = matching.rentals()
    matching.take_out(@candidates, gauge)
    if matching.rentals() > before { needed.push(day) }
    matching.put_back(@candidates, gauge)
  }

  needed
}
