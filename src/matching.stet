// Serves as many of one day's inspections as can be served, while gauges come and go.
import ./shop { GaugeIndex, InspectionIndex }

// For each inspection, the gauges that suit it.
pub type Candidates = List<List<GaugeIndex>>

type Duty = idle | out | serving(InspectionIndex)

pub type Matching { duties: List<Duty>, unserved: List<InspectionIndex> }

pub fn Matching.new(candidates: Candidates, jobs: [InspectionIndex], is_ready: [Bool]) -> Matching {
  duties = is_ready.map(ready => if ready { Duty.idle } else { Duty.out })
  var matching = Matching { duties, unserved: [] }
  for inspection in jobs { matching.add(candidates, inspection) }
  matching
}

pub fn Matching.rentals(self) -> Int { @unserved.size }

pub fn Matching.is_idle(self, gauge: GaugeIndex) -> Bool { @duties[gauge] is :idle }

fn Matching.add(edit self, candidates: Candidates, inspection: InspectionIndex) {
  var tried = List.filled(@duties.size, false)
  if not serve(edit @duties, candidates, inspection, edit tried) { @unserved.push(inspection) }
}

pub fn Matching.take_out(edit self, candidates: Candidates, gauge: GaugeIndex) {
  require @duties[gauge] is not :out

  :serving(inspection) = replace(edit @duties[gauge], :out) else return
  var tried = List.filled(@duties.size, false)
  if not serve(edit @duties, candidates, inspection, edit tried) { @unserved.push(inspection) }
}

pub fn Matching.put_back(edit self, candidates: Candidates, gauge: GaugeIndex) {
  require @duties[gauge] is :out

  @duties[gauge] = :idle
  if @unserved.is_empty() { return }

  // One more gauge can serve at most one more inspection.
  var tried = List.filled(@duties.size, false)
  for at in 0..@unserved.size {
    if serve(edit @duties, candidates, @unserved[at], edit tried) {
      _ = @unserved.swap_remove(at)
      return
    }
  }
}

// Finds the inspection a gauge, moving others along if it has to. Changes no duty if it can't.
fn serve(
  edit duties: List<Duty>,
  candidates: Candidates,
  inspection: InspectionIndex,
  edit tried: List<Bool>,
) -> Bool {
  if candidates[inspection].first_where(gauge => duties[gauge] is :idle) is some(gauge) {
    duties[gauge] = :serving(inspection)
    return true
  }

  for gauge in candidates[inspection] {
    :serving(other) = duties[gauge] else continue
    if tried[gauge] { continue }
    tried[gauge] = true
    if serve(edit duties, candidates, other, edit tried) {
      duties[gauge] = :serving(inspection)
      return true
    }
  }

  false
}
