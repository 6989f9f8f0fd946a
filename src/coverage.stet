// Keeps count of the rentals that the shop would need, as gauges are taken out and put back.
//
// The search asks that far too often to make a roster each time, so this keeps a maximum matching
// for each day and repairs it after each change. It only guides the search: what's printed comes
// from the roster.
import ./calendar { Day, Period }
import ./shop { GaugeIndex, InspectionIndex, Shop }

// For each inspection, the gauges that suit it.
type Candidates = List<List<GaugeIndex>>

type Duty = idle | out | serving(InspectionIndex)

type Matching { duties: List<Duty>, unserved: List<InspectionIndex> }

// Finds the inspection a gauge, moving others along if it has to. Changes no duty if it can't.
fn Matching.serve(
  edit self,
  candidates: Candidates,
  inspection: InspectionIndex,
  edit tried: List<Bool>,
) -> Bool {
  if candidates[inspection].first_where(gauge => @duties[gauge] is :idle) is some(gauge) {
    @duties[gauge] = :serving(inspection)
    return true
  }

  for gauge in candidates[inspection] {
    :serving(other) = @duties[gauge] else continue
    if tried[gauge] { continue }
    tried[gauge] = true
    if @serve(candidates, other, edit tried) {
      @duties[gauge] = :serving(inspection)
      return true
    }
  }

  false
}

fn Matching.add(edit self, candidates: Candidates, inspection: InspectionIndex) {
  var tried = List.filled(@duties.size, false)
  if not @serve(candidates, inspection, edit tried) { @unserved.push(inspection) }
}

fn Matching.take_out(edit self, candidates: Candidates, gauge: GaugeIndex) {
  require @duties[gauge] is not :out

  if replace(edit @duties[gauge], :out) is :serving(inspection) { @add(candidates, inspection) }
}

fn Matching.put_back(edit self, candidates: Candidates, gauge: GaugeIndex) {
  require @duties[gauge] is :out

  @duties[gauge] = :idle
  if @unserved.is_empty() { return }

  // One more gauge can serve at most one more inspection.
  var tried = List.filled(@duties.size, false)
  for at in 0..@unserved.size {
    if @serve(candidates, @unserved[at], edit tried) {
      _ = @unserved.swap_remove(at)
      return
    }
  }
}

pub type Coverage {
  period: Period,
  candidates: Candidates,
  matchings: Map<Day, Matching> = Map(),  // only for days that have inspections
  pub readonly rental_days: Int = 0,
}

// Starts with every gauge in the shop on every day.
pub fn Coverage.new(shop: Shop, period: Period) -> Coverage {
  candidates = List.filled_by(shop.inspections.size, inspection => shop.gauges_for(inspection))
  var coverage = Coverage { period, candidates }
  for index, inspection in shop.inspections {
    days = inspection.days.overlap(period) else continue
    for day in days.first..=days.last {
      edit matching = coverage.matchings.get_or_insert_by(day, () => {
        Matching { duties: List.filled(shop.gauges.size, Duty.idle), unserved: [] }
      })

      matching.add(coverage.candidates, index)
    }
  }

  for _, matching in coverage.matchings { coverage.rental_days += matching.unserved.size }
  coverage
}

// The gauge mustn't already be out on any of these days.
pub fn Coverage.take_out(edit self, gauge: GaugeIndex, absence: Period) {
  @change_days(absence, (edit matching, candidates) => matching.take_out(candidates, gauge))
}

pub fn Coverage.put_back(edit self, gauge: GaugeIndex, absence: Period) {
  @change_days(absence, (edit matching, candidates) => matching.put_back(candidates, gauge))
}

fn Coverage.change_days(edit self, absence: Period, change: fn(edit Matching, Candidates)) {
  days = absence.overlap(@period) else return
  for day in days.first..=days.last {
    edit matching = @matchings.get(day) else continue
    before = matching.unserved.size
    change(edit matching, @candidates)
    @rental_days += matching.unserved.size - before
  }
}

// Returns the days, of those given, on which losing the gauge would mean one more rental.
pub fn Coverage.days_needed(edit self, gauge: GaugeIndex, among: Period) -> List<Day> {
  days = among.overlap(@period) else return []
  var needed = List<Day>()
  for day in days.first..=days.last {
    edit matching = @matchings.get(day) else continue
    if matching.duties[gauge] is :idle { continue }
    before = matching.unserved.size
    matching.take_out(@candidates, gauge)
    if matching.unserved.size > before { needed.push(day) }
    matching.put_back(@candidates, gauge)
  }

  needed
}
