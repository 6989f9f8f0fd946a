// Carries a Workday's fewest rentals over to rosters, which list inspections and not gauges.
part of roster

pub proof fn fewest_is_least(shop: Shop, departures: Departures, day: Day, roster: [Assignment]) {
  spec fewest = work_on(shop, departures, day).fewest_rentals()

  require is_valid(shop, departures, day, roster) and rentals_in(roster) <= max(fewest, 0)

  claim rentals_in(roster) == fewest and rents_least(shop, departures, day, roster)

  workday.rentals_are_never_negative(work_on(shop, departures, day))
  none_rents_less(shop, departures, day, roster)
}

proof fn none_rents_less(shop: Shop, departures: Departures, day: Day, roster: [Assignment]) {
  spec work = work_on(shop, departures, day)

  require is_valid(shop, departures, day, roster)

  claim rentals_in(roster) >= work.fewest_rentals()

  duties_match(shop, departures, day, roster)
  workday.none_serves_more(work, duties_of(shop.gauges.size, roster))
  pigeonhole(work.jobs, job => job, roster.map(assignment => assignment.inspection))
}

spec fn duties_of(gauge_count: Size, roster: [Assignment]) -> [Duty] {
  claim result.size == gauge_count

  last = roster.last() else return range_list(0, gauge_count).map(_ => Duty.idle)
  duties = duties_of(gauge_count, roster[..roster.size - 1])
  if last.source is :own(gauge) and gauge < gauge_count {
    duties.with_item_at(gauge, :serving(last.inspection))
  } else {
    duties
  }
}

proof fn duties_match(shop: Shop, departures: Departures, day: Day, roster: [Assignment]) {
  spec duties = duties_of(shop.gauges.size, roster)

  require uses_only_fit_gauges(shop, departures, day, roster) and uses_no_gauge_twice(roster)

  claim served(duties) + rentals_in(roster) == roster.size
  claim every gauge, duty in duties {
    if duty is :serving(job) {
      any assignment in roster {
        assignment.inspection == job and assignment.source is :own(used) and used == gauge
      }
    }
  }

  if roster.size > 0 {
    duties_match(shop, departures, day, roster[..roster.size - 1])
  }
}
