// What "the fewest rentals" means for one day: the best of every way to hand out its gauges. Only
// claims use this, apart from the type Duty.
part proofs/workday

import ./shop { InspectionIndex, Shop, fits }

pub type Duty = idle | out | serving(InspectionIndex)

// `jobs` are the inspections to be served, and `is_ready` has an item for each gauge.
pub spec data Workday { shop: Shop, jobs: List<InspectionIndex>, is_ready: List<Bool> }

// These duties, one for each gauge, give jobs only to gauges that can do them, and none to two.
pub spec fn Workday.allows(self, duties: [Duty]) -> Bool {
  duties.size == @is_ready.size and every gauge, duty in duties {
    if duty is :serving(job) {
      @is_ready[gauge]
        and @jobs.has(job)
        and fits(@shop, gauge, job)
        and every other in 0..duties.size { other == gauge or duties[other] != duty }
    }
  }
}

pub spec fn served(duties: [Duty]) -> Int { duties.count(duty => duty is :serving(_)) }

pub spec fn Workday.can_serve(self, count: Int) -> Bool {
  any duties: List<Duty> { @allows(duties) and served(duties) >= count }
}

pub spec fn Workday.most_served(self) -> Int {
  opaque

  claim result >= 0 and (result == 0 or @can_serve(result)) and not @can_serve(result + 1)

  @most_served_up_to(@is_ready.size)
}

spec fn Workday.most_served_up_to(self, limit: Int) -> Int {
  claim result >= 0 and (result == 0 or @can_serve(result))
  claim result >= limit or not @can_serve(result + 1)

  if limit <= 0 { return 0 }
  if @can_serve(limit) { limit } else { @most_served_up_to(limit - 1) }
}

pub spec fn Workday.fewest_rentals(self) -> Int { @jobs.size - @most_served() }

pub spec fn Workday.with_job(self, job: InspectionIndex) -> Workday {
  Workday { ..self, jobs: @jobs + [job] }
}

pub spec fn Workday.with_gauge(self, gauge: Int, is_ready: Bool) -> Workday {
  if not 0 <= gauge < @is_ready.size { return self }
  Workday { ..self, is_ready: @is_ready.with_item_at(gauge, is_ready) }
}
