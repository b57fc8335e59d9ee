// Remembers the dead ends that a short report has printed in full, so that it can refer to them. A
// dead end is a `needs` line at which a rollback may get stuck.

import ./rollback { Stop }

// For each `needs` line, the places where it was printed in full, in the report's order.
pub type DeadEnds { by_line: Map<Int, List<Explanation>> }

data Explanation { step_number: Int, stop: Stop }

pub fn DeadEnds.new() -> DeadEnds { DeadEnds { by_line: Map() } }

// Returns the number of the first step that explained this stop. If none has, the caller has to
// print it in full, since it's recorded as explained under `step_number`.
pub fn DeadEnds.refer_or_record(edit self, stop: Stop, step_number: Int) -> Int? {
  edit places = @by_line.get_or_insert(stop.unmet.need.line, [])
  if places.first_where(place => has_details_of(place.stop, stop)) is some(place) {
    return place.step_number
  }

  places.push(Explanation { step_number, stop })
  none
}

// The same dead end can come up with another line to blame, or with the customer in another state.
// Referring to the earlier stop would then hide that (rules 4 and 5 in NOTES.md).
fn has_details_of(earlier: Stop, later: Stop) -> Bool {
  later.unmet.culprits.all(held => earlier.unmet.culprits.any(blamed => blamed.line == held.line))
    and later.customer.all(reading => earlier.customer.any(shown => {
      shown.fact == reading.fact and reading.values.all(value => shown.values.has(value))
    }))
}
