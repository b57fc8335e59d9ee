// Remembers the dead ends that a short report has printed in full, so that it can refer to them. A
// dead end is a `needs` line at which a rollback may get stuck.

import ./rollback { Stop }
import ./runbook { Fact, FactId }
import ./runs { Run, names, shows }

// One thing that a stop says when it's printed in full. The same dead end can come up with another
// line to blame, or with the customer in another state, and a reference mustn't hide either of
// those (rules 3 and 4 in NOTES.md).
type Detail =
  | stuck(need_line: Int)
  | blames(need_line: Int, line: Int)
  | leaves(need_line: Int, fact: FactId, value: Text)

spec fn says(stop: Stop, detail: Detail) -> Bool {
  match detail {
    :stuck(need_line) => need_line == stop.unmet.need.line
    :blames(need_line, line) => need_line == stop.unmet.need.line
      and any held in stop.unmet.culprits { held.line == line }
    :leaves(need_line, fact, value) => need_line == stop.unmet.need.line
      and any reading in stop.customer { reading.fact == fact and reading.values.has(value) }
  }
}

fn details_of(stop: Stop) -> Set<Detail> {
  claim every detail: Detail { result.has(detail) == says(stop, detail) }

  need_line = stop.unmet.need.line
  blamed = stop.unmet.culprits.map(held => Detail.blames(need_line, held.line))
  left = stop.customer.flat_map(reading => {
    reading.values.map(value => Detail.leaves(need_line, reading.fact, value))
  })

  Set.of(blamed + left + [:stuck(need_line)])
}

// One rollback's part of the report. A dead end comes up there at most once.
pub data Place { step_number: Int, rollback: RollbackKind }
pub type RollbackKind = failure | back_out

// A stop that was printed in full.
data Explanation { place: Place, details: Set<Detail> }

pub type DeadEnds {
  // In the report's order.
  explanations: List<Explanation> = [],
  // The positions of those that have each detail. Searching all of a dead end's explanations would
  // make the time grow with the cube of the number of steps, if each step leaves a new state.
  positions: Map<Detail, List<Size>> = Map(),
}
  claim every _, listed in @positions {
    listed.is_sorted() and every at in listed { at < @explanations.size }
  }

  claim every at, explanation in @explanations {
    every detail in explanation.details { is_listed(@positions, detail, at) }
  }

spec fn is_listed(positions: Map<Detail, List<Size>>, detail: Detail, at: Size) -> Bool {
  positions.get(detail) is some(listed) and listed.has(at)
}

pub fn DeadEnds.new() -> DeadEnds { DeadEnds {} }

// Returns the first place that explained this stop. If none has, the caller has to print it in
// full, since it's recorded as explained at `place`.
pub fn DeadEnds.refer_or_record(edit self, stop: Stop, place: Place) -> Place? {
  claim result
    == (old @explanations).first_where(earlier => earlier.details.has_all(details_of(stop)))?.place
  claim if result is none {
    @explanations == old @explanations + [Explanation { place, details: details_of(stop) }]
  } else {
    @explanations == old @explanations
  }

  details = details_of(stop)
  if @first_with(details) is some(at) { return @explanations[at].place }

  for detail in details {
    invariant every done in details {
      _rest.has(done) or is_listed(@positions, done, @explanations.size)
    }

    invariant every at, explanation in @explanations {
      every earlier in explanation.details { is_listed(@positions, earlier, at) }
    }

    @positions.get_or_insert(detail, []).push(@explanations.size)
  }

  @explanations.push(Explanation { place, details })
  none
}

fn DeadEnds.first_with(self, details: Set<Detail>) -> Size? {
  claim result == @explanations.find_where(earlier => earlier.details.has_all(details))

  rarest = details.keys().min_by(detail => @positions.get(detail)?.size else 0)
    else panic("every stop has a detail")
  candidates = try @positions.get(rarest)
  candidates.first_where(at => @explanations[at].details.has_all(details))
}

// Someone who is stuck, and is sent to an earlier stop, finds their own `needs` line there, with
// the line that's really to blame and the customer's real state.
pub proof fn a_reference_hides_nothing(earlier: Stop, later: Stop, facts: [Fact], run: Run) {
  require names(later, facts, run)
  claim if details_of(earlier).has_all(details_of(later)) {
    run.stuck is some(stuck)
      and earlier.unmet.need.line == stuck.need.line
      and any held in earlier.unmet.culprits { held.line == run.world[stuck.need.fact].line }
      and shows(earlier.customer, facts, run.world)
  }

  need = later.unmet.need
  prove details_of(later).has(:blames(need.line, run.world[need.fact].line))
  prove every id, fact in facts {
    if fact.is_protected {
      details_of(later).has(:leaves(need.line, id, run.world[id].value))
    }
  }
}
