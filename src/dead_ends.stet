// Remembers the dead ends that a short report has printed in full, so that it can refer to them. A
// dead end is a `needs` line at which a rollback may get stuck.

import ./rollback { Stop }
import ./runbook { FactId }

// One thing that a stop says when it's printed in full. The same dead end can come up with another
// line to blame, or with the customer in another state, and a reference mustn't hide either of
// those (rules 4 and 5 in NOTES.md).
type Detail =
  | stuck(need_line: Int)
  | blames(need_line: Int, line: Int)
  | leaves(need_line: Int, fact: FactId, value: Text)

fn details_of(stop: Stop) -> Set<Detail> {
  need_line = stop.unmet.need.line
  var details = Set.of([Detail.stuck(need_line)])
  for held in stop.unmet.culprits { details.add(:blames(need_line, held.line)) }
  for reading in stop.customer {
    for value in reading.values { details.add(:leaves(need_line, reading.fact, value)) }
  }

  details
}

// A stop that was printed in full.
data Explanation { step_number: Int, details: Set<Detail> }

pub type DeadEnds {
  // In the report's order.
  explanations: List<Explanation> = [],
  // The positions of those that have each detail. Searching all of a dead end's explanations would
  // make the time grow with the cube of the number of steps, if each step leaves a new state.
  positions: Map<Detail, List<Size>> = Map(),
}

pub fn DeadEnds.new() -> DeadEnds { DeadEnds {} }

// Returns the number of the first step that explained this stop. If none has, the caller has to
// print it in full, since it's recorded as explained under `step_number`.
pub fn DeadEnds.refer_or_record(edit self, stop: Stop, step_number: Int) -> Int? {
  details = details_of(stop)
  if @first_with(details) is some(at) { return @explanations[at].step_number }

  for detail in details {
    @positions.get_or_insert(detail, []).push(@explanations.size)
  }

  @explanations.push(Explanation { step_number, details })
  none
}

// The position of the first explanation that has all of these details.
fn DeadEnds.first_with(self, details: Set<Detail>) -> Size? {
  rarest = details.keys().min_by(detail => @positions.get(detail)?.size else 0)
    else panic("every stop has a detail")
  candidates = try @positions.get(rarest)
  candidates.first_where(at => @explanations[at].details.has_all(details))
}
