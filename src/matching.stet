// Serves as many of one day's inspections as can be served, while gauges come and go.
import ./shop { GaugeIndex, InspectionIndex, Shop, fits }
import ./workday { Duty, Workday, served }

// For each inspection, the gauges that suit it. Those that have the same ones share a pool, so that
// a search looks through it only once.
pub type Candidates { pools: List<List<GaugeIndex>>, pool_of: List<Size> }

pub spec fn is_listed(candidates: Candidates, shop: Shop, job: InspectionIndex) -> Bool {
  candidates.pool_of.get(job) is some(pool)
    and pool < candidates.pools.size
    and every gauge: GaugeIndex { candidates.pools[pool].has(gauge) == fits(shop, gauge, job) }
}

// Lists only these jobs.
pub fn Candidates.new(shop: Shop, jobs: [InspectionIndex]) -> Candidates {
  claim every job in jobs { is_listed(result, shop, job) }

  var found = Candidates { pools: [], pool_of: List.filled(shop.inspections.size, Size(0)) }
  var known = Map<List<GaugeIndex>, Size>()
  for job in jobs {
    invariant every gauges, pool in known {
      pool < found.pools.size and found.pools[pool] == gauges
    }

    gauges = shop.gauges_for(job)
    if not known.has(gauges) {
      known[gauges] = found.pools.size
      found.pools.push(gauges)
    }

    found.pool_of[job] = known[gauges]
  }

  found
}

pub fn Candidates.for_job(self, job: InspectionIndex) -> [GaugeIndex] { @pools[@pool_of[job]] }

pub type Matching {
  duties: List<Duty>,
  unserved: List<InspectionIndex>,
  pub readonly work: ProofOnly<Workday>,
}
  claim @work.allows(@duties)
  claim every gauge, duty in @duties { (duty is not :out) == @work.is_ready[gauge] }
  // Each of the day's jobs is either served or unserved, once.
  claim every job: InspectionIndex {
    @duties.count_of(:serving(job)) + @unserved.count_of(job) == Int(@work.jobs.has(job))
  }
  claim served(@duties) + @unserved.size == @work.jobs.size
  // No other way of handing out the gauges serves more.
  claim served(@duties) >= @work.most_served()

pub spec fn Matching.can_use(self, candidates: Candidates) -> Bool {
  every job in @work.jobs { is_listed(candidates, @work.shop, job) }
}

pub fn Matching.new(
  shop: Shop,
  candidates: Candidates,
  jobs: [InspectionIndex],
  is_ready: [Bool],
) -> Matching {
  proved require jobs.all_distinct(job => job)
  proved require every job in jobs { is_listed(candidates, shop, job) }
  claim identical(result.work, Workday { shop, jobs, is_ready })

  duties = is_ready.map(ready => if ready { Duty.idle } else { Duty.out })
  var matching = Matching {
    duties,
    unserved: [],
    work: proof_only(Workday { shop, jobs: [], is_ready }),
  }

  for at, inspection in jobs {
    invariant identical(matching.work, Workday { shop, jobs: jobs[..at], is_ready })

    matching.add(candidates, inspection)
  }

  matching
}

pub fn Matching.rentals(self) -> Int {
  claim result == @work.fewest_rentals()

  @unserved.size
}

// Whether losing the gauge would mean one more rental.
pub fn Matching.needs(edit self, candidates: Candidates, gauge: GaugeIndex) -> Bool {
  proved require @can_use(candidates)
  claim identical(@work, old @work)
  claim result == (@work.with_gauge(gauge, false).fewest_rentals() > @work.fewest_rentals())

  if @duties[gauge] is :idle { return false }

  before = @rentals()
  @take_out(candidates, gauge)
  is_missed = @rentals() > before
  @put_back(candidates, gauge)
  is_missed
}

fn Matching.add(edit self, candidates: Candidates, inspection: InspectionIndex) {
  proved require @can_use(candidates) and is_listed(candidates, @work.shop, inspection)
  proved require not @work.jobs.has(inspection)
  claim identical(@work, (old @work).with_job(inspection))

  proof workday.a_job_adds_at_most_one(@work, inspection)
  @work = proof_only(@work.with_job(inspection))
  var tried = List.filled(candidates.pools.size, false)
  if not serve(edit @duties, candidates, inspection, edit tried, @work) {
    spec group = reached(candidates, @duties, tried)
    proof workday.a_confined_job_adds_nothing(old @work, @duties, group, inspection)
    @unserved.push(inspection)
  }

  proof no_job_is_shared(@duties)
}

pub fn Matching.take_out(edit self, candidates: Candidates, gauge: GaugeIndex) {
  require @duties[gauge] is not :out
  proved require @can_use(candidates)
  claim identical(@work, (old @work).with_gauge(gauge, false))

  proof workday.a_gauge_adds_at_most_one(@work, gauge, false)
  @work = proof_only(@work.with_gauge(gauge, false))
  :serving(inspection) = replace(edit @duties[gauge], :out) else return
  var tried = List.filled(candidates.pools.size, false)
  if not serve(edit @duties, candidates, inspection, edit tried, @work) {
    proof workday.a_bottleneck_has_no_spare(
      old @work,
      old @duties,
      reached(candidates, @duties, tried).with_item_at(gauge, true),
      gauge,
    )
    @unserved.push(inspection)
  }

  proof no_job_is_shared(@duties)
}

pub fn Matching.put_back(edit self, candidates: Candidates, gauge: GaugeIndex) {
  require @duties[gauge] is :out
  proved require @can_use(candidates)
  claim identical(@work, (old @work).with_gauge(gauge, true))

  proof workday.a_gauge_adds_at_most_one(@work, gauge, true)
  @work = proof_only(@work.with_gauge(gauge, true))
  @duties[gauge] = :idle
  spec duties = @duties
  prove every job in @work.jobs { duties.has(:serving(job)) or @unserved.has(job) }
  if @unserved.is_empty() {
    proof workday.confined_jobs_stay_unserved(@work, duties, duties.map(_ => false))
    return
  }

  // One more gauge can serve at most one more inspection.
  var tried = List.filled(candidates.pools.size, false)
  spec untried = tried
  for at in 0..@unserved.size {
    // The attempts can share `tried`, since a pool that one has exhausted is no use to the rest.
    invariant @duties == duties and are_exhausted(@work, candidates, duties, untried, tried)
    invariant every job in @unserved[..at] { is_tried(candidates, tried, job) }

    if serve(edit @duties, candidates, @unserved[at], edit tried, @work) {
      _ = @unserved.swap_remove(at)
      proof no_job_is_shared(@duties)
      return
    }
  }

  proof workday.confined_jobs_stay_unserved(@work, duties, reached(candidates, duties, tried))
}

// Like `Workday.allows`, but a job may have two gauges, as it does while it's being moved.
spec fn are_fit(duties: [Duty], work: Workday) -> Bool {
  duties.size == work.is_ready.size and every gauge, duty in duties {
    (duty is not :out) == work.is_ready[gauge]
      and if duty is :serving(job) { work.jobs.has(job) and fits(work.shop, gauge, job) }
  }
}

// `tried` has an item for each pool.
spec fn is_tried(candidates: Candidates, tried: [Bool], job: InspectionIndex) -> Bool {
  candidates.pool_of.get(job) is some(pool) and pool < tried.size and tried[pool]
}

// For each gauge, whether it has a job whose pool has been tried.
spec fn reached(candidates: Candidates, duties: [Duty], tried: [Bool]) -> [Bool] {
  duties.map(duty => duty is :serving(job) and is_tried(candidates, tried, job))
}

// In each pool that has been tried since `before`, every ready gauge has been reached.
spec fn are_exhausted(
  work: Workday,
  candidates: Candidates,
  duties: [Duty],
  before: [Bool],
  tried: [Bool],
) -> Bool {
  tried.size == before.size and every job in work.jobs {
    if is_tried(candidates, before, job) {
      is_tried(candidates, tried, job)
    } else {
      not is_tried(candidates, tried, job)
        or work.is_confined(job, reached(candidates, duties, tried))
    }
  }
}

proof fn no_job_is_shared(duties: [Duty]) {
  require every job: InspectionIndex { duties.count_of(:serving(job)) <= 1 }
  claim every later, duty in duties {
    every earlier in 0..later { duty is not :serving(_) or duties[earlier] != duty }
  }

  if duties.size > 0 { no_job_is_shared(duties[..duties.size - 1]) }
}

// Finds the inspection a gauge, moving others along if it has to. Changes no duty if it can't.
fn serve(
  edit duties: List<Duty>,
  candidates: Candidates,
  inspection: InspectionIndex,
  edit tried: List<Bool>,
  work: ProofOnly<Workday>,
) -> Bool {
  proved require are_fit(duties, work)
    and tried.size == candidates.pools.size
    and work.jobs.has(inspection)
  proved require every job in work.jobs { is_listed(candidates, work.shop, job) }
  claim are_fit(duties, work) and served(duties) == served(old duties) + Int(result)
  claim if result { not is_tried(candidates, old tried, inspection) }
  claim every gauge, was in old duties {
    if was is :serving(job)
        and (is_tried(candidates, old tried, job)
          or candidates.pool_of[job] == candidates.pool_of[inspection]) {
      duties[gauge] == was
    }
  }

  claim every job: InspectionIndex {
    duties.count_of(:serving(job))
      == (old duties).count_of(:serving(job)) + Int(result and job == inspection)
  }

  claim if not result {
    duties == old duties
      and is_tried(candidates, tried, inspection)
      and are_exhausted(work, candidates, duties, old tried, tried)
  }

  pool = candidates.pool_of[inspection]
  if tried[pool] { return false }
  tried[pool] = true

  gauges = candidates.pools[pool]
  if gauges.first_where(gauge => duties[gauge] is :idle) is some(gauge) {
    duties[gauge] = :serving(inspection)
    return true
  }

  spec entered = tried
  for at, gauge in gauges {
    invariant duties == old duties and are_exhausted(work, candidates, duties, entered, tried)
    invariant every passed in gauges[..at] {
      passed < duties.size
        and (reached(candidates, duties, tried)[passed] or duties[passed] is :out)
    }

    :serving(other) = duties[gauge] else continue
    if serve(edit duties, candidates, other, edit tried, work) {
      duties[gauge] = :serving(inspection)
      return true
    }
  }

  false
}
