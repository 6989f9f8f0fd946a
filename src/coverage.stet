// Keeps count of the rentals that the shop would need, as gauges are taken out and put back.
//
// The search asks that far too often to make a roster each time, so this keeps a maximum matching
// for each day and repairs it after each change. It only guides the search: what's printed comes
// from the roster.
part proofs/coverage

import ./calendar { Day, Period }
import ./matching { Candidates, Matching }
import ./roster { Departures }
import ./shop { GaugeIndex, InspectionIndex, Shop, jobs_on }
import ./status
import ./workday

pub type Coverage {
  pub readonly shop: ProofOnly<Shop>,
  pub readonly period: Period,
  candidates: Candidates,
  matchings: Map<Day, Matching>,  // only for days that have inspections
  pub readonly rental_days: Int,
}
  claim every day, matching in @matchings {
    matching.can_use(@candidates) and is_for(matching, @shop, day)
  }
  claim every day in @period.first..=@period.last {
    @matchings.has(day) or jobs_on(@shop, day).is_empty()
  }
  claim @rental_days == total(@matchings, @period.first, @period.last + 1)

spec fn is_for(matching: Matching, shop: Shop, day: Day) -> Bool {
  identical(matching.work.shop, shop)
    and matching.work.jobs == jobs_on(shop, day)
    and matching.work.is_ready.size == shop.gauges.size
}

spec fn rentals_on(matchings: Map<Day, Matching>, day: Day) -> Int {
  if matchings.get(day) is some(matching) { matching.work.fewest_rentals() } else { 0 }
}

spec fn total(matchings: Map<Day, Matching>, first: Day, end: Day) -> Int {
  range_list(first, end).sum(day => rentals_on(matchings, day))
}

// Whether the count takes the gauge to be ready. It's none on a day with no inspections.
pub spec fn Coverage.is_ready(self, gauge: Int, day: Day) -> Bool? {
  readiness(@matchings, gauge, day)
}

spec fn readiness(matchings: Map<Day, Matching>, gauge: Int, day: Day) -> Bool? {
  matching = matchings.get(day) else return none
  matching.work.is_ready.get(gauge)
}

pub spec fn Coverage.has_same_task(self, other: Coverage) -> Bool {
  identical(@shop, other.shop) and @period == other.period
}

// This is `before`, but for whether the gauge is ready on these days.
pub spec fn Coverage.is_update_of(
  self,
  before: Coverage,
  gauge: Int,
  days: Period,
  is_ready: Bool,
) -> Bool {
  @has_same_task(before) and every other in 0..@shop.gauges.size {
    every day in @period.first..=@period.last {
      was = before.is_ready(other, day)
      if other == gauge and days.first <= day <= days.last and was is not none {
        @is_ready(other, day) == is_ready
      } else {
        @is_ready(other, day) == was
      }
    }
  }
}

// Starts with every gauge in the shop on every day.
pub fn Coverage.new(shop: Shop, period: Period) -> Coverage {
  claim identical(result.shop, shop) and result.period == period
  claim every gauge in 0..shop.gauges.size {
    every day in period.first..=period.last { result.is_ready(gauge, day) != false }
  }

  candidates = Candidates(shop, List.filled_by(shop.inspections.size, job => InspectionIndex(job)))
  is_ready = List.filled(shop.gauges.size, true)
  var matchings = Map<Day, Matching>(), rental_days = 0
  for day in period.first..period.last + 1 {
    invariant every done, made in matchings {
      done < day
        and made.can_use(candidates)
        and is_for(made, shop, done)
        and made.work.is_ready == is_ready
    }

    invariant rental_days == total(matchings, period.first, period.last + 1)

    spec earlier = matchings
    jobs = shop.inspections_on(day)
    if jobs.is_empty() { continue }
    matching = Matching(shop, candidates, jobs, is_ready)
    rental_days += matching.rentals()
    matchings[day] = matching
    proof one_day_changes(earlier, matchings, period, day)
  }

  Coverage { shop: proof_only(shop), period, candidates, matchings, rental_days }
}

// The gauge mustn't already be out on any of these days.
pub fn Coverage.take_out(edit self, gauge: GaugeIndex, absence: Period) {
  claim @is_update_of(old self, gauge, absence, false)

  @set_ready(gauge, absence, false)
}

pub fn Coverage.put_back(edit self, gauge: GaugeIndex, absence: Period) {
  claim @is_update_of(old self, gauge, absence, true)

  @set_ready(gauge, absence, true)
}

fn Coverage.set_ready(edit self, gauge: GaugeIndex, during: Period, is_ready: Bool) {
  claim @is_update_of(old self, gauge, during, is_ready)

  days = during.overlap(@period) else return
  for day in days.first..days.last + 1 {
    invariant every other, each in @matchings {
      each.can_use(@candidates) and is_for(each, @shop, other)
    }

    invariant every other: Day { @matchings.has(other) == (old @matchings).has(other) }
    invariant every other, was in old @matchings {
      @matchings.get(other) is some(now)
        and identical(
          now.work,
          if days.first <= other < day { was.work.with_gauge(gauge, is_ready) } else { was.work },
        )
    }

    invariant @rental_days == total(@matchings, @period.first, @period.last + 1)

    spec earlier = @matchings
    edit matching = @matchings.get(day) else continue
    before = matching.rentals()
    if is_ready {
      matching.put_back(@candidates, gauge)
    } else {
      matching.take_out(@candidates, gauge)
    }

    @rental_days += matching.rentals() - before
    proof one_day_changes(earlier, @matchings, @period, day)
  }
}

// Returns the days, of those given, on which losing the gauge would mean one more rental.
pub fn Coverage.days_needed(edit self, gauge: GaugeIndex, among: Period) -> List<Day> {
  claim @has_same_task(old self) and every other in 0..@shop.gauges.size {
    every day in @period.first..=@period.last { @is_ready(other, day) == old @is_ready(other, day) }
  }

  days = among.overlap(@period) else return []
  var needed = List<Day>()
  for day in days.first..days.last + 1 {
    invariant every other: Day { @matchings.has(other) == (old @matchings).has(other) }
    invariant every other, was in old @matchings {
      @matchings.get(other) is some(now) and identical(now.work, was.work)
    }

    edit matching = @matchings.get(day) else continue
    if matching.needs(@candidates, gauge) { needed.push(day) }
  }

  prove every day: Day {
    rentals_on(@matchings, day) == rentals_on(old @matchings, day)
  }

  needed
}
