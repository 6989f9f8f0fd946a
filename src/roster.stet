// Decides which gauge each of one day's inspections gets.
part proofs/roster

import graph
import ./calendar { Day, Period }
import ./matching { Candidates, Matching }
import ./shop { Departure, GaugeIndex, InspectionIndex, Shop, is_suitable, is_under_way, jobs_on }
import ./status
import ./workday { Duty, Workday, served }

// For each gauge, when it leaves and for which lab, in order.
pub type Departures = List<List<Departure>>

pub type Source = own(GaugeIndex) | rental
pub data Assignment { inspection: InspectionIndex, source: Source }

// The gauge is in the shop, in calibration and suitable.
pub spec fn can_serve(
  shop: Shop,
  departures: Departures,
  day: Day,
  gauge: Int,
  inspection: Int,
) -> Bool {
  0 <= gauge < min(shop.gauges.size, departures.size)
    and 0 <= inspection < shop.inspections.size
    and status.is_usable(shop.gauges[gauge], departures[gauge], shop, day)
    and is_suitable(shop.gauges[gauge].capability, shop.inspections[inspection].need)
}

pub spec fn uses_only_fit_gauges(
  shop: Shop,
  departures: Departures,
  day: Day,
  roster: [Assignment],
) -> Bool {
  every assignment in roster {
    if assignment.source is :own(gauge) {
      can_serve(shop, departures, day, gauge, assignment.inspection)
    }
  }
}

pub spec fn uses_no_gauge_twice(roster: [Assignment]) -> Bool {
  every later in 0..roster.size {
    every earlier in 0..later {
      roster[later].source is :rental or roster[earlier].source != roster[later].source
    }
  }
}

pub spec fn misses_no_inspection(shop: Shop, day: Day, roster: [Assignment]) -> Bool {
  every index, inspection in shop.inspections {
    if inspection.days.first <= day <= inspection.days.last {
      any assignment in roster { assignment.inspection == index }
    }
  }
}

// No inspection is listed twice, or on a day that isn't its own.
pub spec fn adds_no_inspection(shop: Shop, day: Day, roster: [Assignment]) -> Bool {
  roster.all_distinct(assignment => assignment.inspection)
    and every assignment in roster { is_under_way(shop, assignment.inspection, day) }
}

pub spec fn is_valid(shop: Shop, departures: Departures, day: Day, roster: [Assignment]) -> Bool {
  uses_only_fit_gauges(shop, departures, day, roster)
    and uses_no_gauge_twice(roster)
    and misses_no_inspection(shop, day, roster)
    and adds_no_inspection(shop, day, roster)
}

pub spec fn rentals_in(roster: [Assignment]) -> Int {
  roster.count(assignment => assignment.source is :rental)
}

pub spec fn rents_least(
  shop: Shop,
  departures: Departures,
  day: Day,
  roster: [Assignment],
) -> Bool {
  every rival: List<Assignment> {
    if is_valid(shop, departures, day, rival) { rentals_in(roster) <= rentals_in(rival) }
  }
}

pub spec fn work_on(shop: Shop, departures: Departures, day: Day) -> Workday {
  is_ready = range_list(0, shop.gauges.size).map(gauge => {
    status.is_usable(shop.gauges[gauge], departures.get(gauge) else [], shop, day)
  })

  Workday { shop, jobs: jobs_on(shop, day), is_ready }
}

pub spec fn fewest_rental_days(shop: Shop, departures: Departures, period: Period) -> Int {
  range_list(period.first, period.last + 1)
    .sum(day => work_on(shop, departures, day).fewest_rentals())
}

// Rents as little as it can. Within that, it leaves as many inspections as it can with their usual
// gauges, and then with the ones that they had yesterday.
pub fn for_day(
  shop: Shop,
  departures: Departures,
  day: Day,
  yesterday: [Assignment],
) -> List<Assignment> {
  require departures.size == shop.gauges.size
  claim uses_only_fit_gauges(shop, departures, day, result)
  claim uses_no_gauge_twice(result)
  claim misses_no_inspection(shop, day, result)
  claim adds_no_inspection(shop, day, result)
  claim rentals_in(result) <= max(work_on(shop, departures, day).fewest_rentals(), 0)

  jobs = shop.inspections_on(day)
  if jobs.is_empty() { return [] }

  is_ready = ready_gauges(shop, departures, day)
  candidates = Candidates(shop, jobs)
  job_of_gauge = cheapest_pairing(shop, candidates, jobs, is_ready, yesterday)
  roster = List.filled_by(jobs.size, job => {
    inspection = jobs[job]
    if job_of_gauge.find_where(paired => paired is some(other) and other == job) is some(gauge)
        and is_ready[gauge]
        and shop.suits(gauge, inspection) {
      Assignment { inspection, source: :own(gauge) }
    } else {
      Assignment { inspection, source: :rental }
    }
  })

  // The library's solver isn't proved, so its answer is checked against a count that is.
  rentals = roster.count(assignment => assignment.source is :rental)
  prove is_ready == work_on(shop, departures, day).is_ready
  if rentals > 0 and rentals > Matching(shop, candidates, jobs, is_ready).rentals() {
    panic("the solver rents no more than it has to")
  }

  roster
}

fn ready_gauges(shop: Shop, departures: Departures, day: Day) -> List<Bool> {
  require departures.size == shop.gauges.size
  claim result.size == shop.gauges.size
  claim every gauge, is_ready in result {
    is_ready == status.is_usable(shop.gauges[gauge], departures[gauge], shop, day)
  }

  List.filled_by(shop.gauges.size, gauge => {
    status.on_day(shop.gauges[gauge], departures[gauge], shop, day) == :ready
  })
}

// Returns a position in `jobs` for each gauge. The solver pairs all that it can, so a job that
// needs a rental may be paired with a gauge that can't do it.
fn cheapest_pairing(
  shop: Shop,
  candidates: Candidates,
  jobs: [InspectionIndex],
  is_ready: [Bool],
  yesterday: [Assignment],
) -> List<u32?> {
  // Each cost outweighs any possible total of the smaller ones.
  pairs = min(jobs.size, is_ready.size)
  change_cost = 1
  stand_in_cost = pairs * change_cost + 1
  rental_cost = pairs * (stand_in_cost + change_cost) + 1

  previous = Map.of(yesterday, assignment => (assignment.inspection, assignment.source))
  var costs = List.filled(is_ready.size * jobs.size, u32(rental_cost))
  for job, inspection in jobs {
    for gauge in candidates.for_job(inspection) {
      if not is_ready[gauge] { continue }
      var cost = 0
      if shop.inspections[inspection].usual_gauge != gauge { cost += stand_in_cost }
      if previous.get(inspection) != Source.own(gauge) { cost += change_cost }
      costs[gauge * jobs.size + job] = u32(cost)
    }
  }

  graph.min_cost_assignment(is_ready.size, jobs.size, costs)
}
