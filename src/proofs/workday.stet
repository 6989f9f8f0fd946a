// How the most that can be served changes when a job or a gauge comes or goes.
part of workday

pub proof fn none_serves_more(work: Workday, duties: [Duty]) {
  require work.allows(duties) and duties.size <= 1 << 48
  claim served(duties) <= work.most_served()
}

pub proof fn a_job_adds_at_most_one(work: Workday, job: InspectionIndex) {
  claim work.with_job(job).most_served() <= work.most_served() + 1

  prove every rival: List<Duty> {
    if work.with_job(job).allows(rival) { served(rival) <= work.most_served() + 1 }
  } by {
    if rival.find(:serving(job)) is some(gauge) {
      none_serves_more(work, rival.with_item_at(gauge, :idle))
    }
  }
}

pub proof fn a_gauge_adds_at_most_one(work: Workday, gauge: Size, is_ready: Bool) {
  require gauge < work.is_ready.size
  claim work.with_gauge(gauge, is_ready).most_served() <= work.most_served() + Int(is_ready)

  prove every rival: List<Duty> {
    if work.with_gauge(gauge, is_ready).allows(rival) {
      served(rival) <= work.most_served() + Int(is_ready)
    }
  } by {
    none_serves_more(work, rival.with_item_at(gauge, :idle))
  }
}

// Every ready gauge that could do the job is in the group.
pub spec fn Workday.is_confined(self, job: InspectionIndex, group: [Bool]) -> Bool {
  group.size == @is_ready.size and every gauge, is_ready in @is_ready {
    if is_ready and fits(@shop, gauge, job) { group[gauge] }
  }
}

// Each gauge in the group is busy with a job that no gauge outside it could take over.
pub spec fn Workday.is_bottleneck(self, duties: [Duty], group: [Bool]) -> Bool {
  @allows(duties) and group.size == duties.size and every gauge, duty in duties {
    if group[gauge] { duty is :serving(job) and @is_confined(job, group) }
  }
}

// The rival's duties, with the group's put back. A bottleneck is already in full use, so this
// serves no fewer than the rival did.
spec fn merged(duties: [Duty], rival: [Duty], group: [Bool]) -> [Duty] {
  require duties.size == group.size and rival.size == group.size

  range_list(0, group.size).map(gauge => if group[gauge] { duties[gauge] } else { rival[gauge] })
}

proof fn merging_loses_nothing(duties: [Duty], rival: [Duty], group: [Bool]) {
  require duties.size == group.size and rival.size == group.size
  require every gauge, duty in duties {
    if group[gauge] { duty is :serving(_) }
  }

  claim served(merged(duties, rival, group)) >= served(rival)
}

proof fn busier_serves_more(duties: [Duty], busier: [Duty]) {
  require duties.size == busier.size
  require every gauge, duty in duties {
    if duty is :serving(_) { busier[gauge] is :serving(_) }
  }

  claim served(duties) <= served(busier)

  if duties.size > 0 {
    busier_serves_more(duties[..duties.size - 1], busier[..busier.size - 1])
  }
}

pub proof fn a_confined_job_adds_nothing(
  work: Workday,
  duties: [Duty],
  group: [Bool],
  job: InspectionIndex,
) {
  require work.is_bottleneck(duties, group) and work.is_confined(job, group)
  claim work.with_job(job).most_served() <= work.most_served()

  prove every rival: List<Duty> {
    if work.with_job(job).allows(rival) { served(rival) <= work.most_served() }
  } by {
    merging_loses_nothing(duties, rival, group)
    none_serves_more(work, merged(duties, rival, group))
  }
}

pub proof fn a_bottleneck_has_no_spare(work: Workday, duties: [Duty], group: [Bool], gauge: Size) {
  require work.is_bottleneck(duties, group) and gauge < group.size and group[gauge]
  claim work.with_gauge(gauge, false).most_served() < work.most_served()

  none_serves_more(work, duties)
  prove duties[gauge] is :serving(_) and served(duties) > 0
  prove every rival: List<Duty> {
    if work.with_gauge(gauge, false).allows(rival) { served(rival) < work.most_served() }
  } by {
    busier_serves_more(rival.with_item_at(gauge, duties[gauge]), merged(duties, rival, group))
    none_serves_more(work, merged(duties, rival, group))
  }
}

pub proof fn confined_jobs_stay_unserved(work: Workday, duties: [Duty], group: [Bool]) {
  require work.is_bottleneck(duties, group)
  require every job in work.jobs { duties.has(:serving(job)) or work.is_confined(job, group) }
  claim work.most_served() <= served(duties)

  prove every rival: List<Duty> {
    if work.allows(rival) { served(rival) <= served(duties) }
  } by {
    fewer_jobs_serve_fewer(work, merged(duties, rival, group), duties)
  }
}

proof fn fewer_jobs_serve_fewer(work: Workday, fewer: [Duty], duties: [Duty]) {
  require work.allows(fewer)
  require every duty in fewer {
    if duty is :serving(_) { duties.has(duty) }
  }

  claim served(fewer) <= served(duties)

  pigeonhole(
    fewer.filter(duty => duty is :serving(_)),
    duty => duty,
    duties.filter(duty => duty is :serving(_)),
  )
}

pub proof fn rentals_are_never_negative(work: Workday) {
  claim work.fewest_rentals() >= 0

  prove every rival: List<Duty> {
    if work.allows(rival) { served(rival) <= work.jobs.size }
  } by {
    fewer_jobs_serve_fewer(work, rival, work.jobs.map(job => Duty.serving(job)))
  }
}
