import ./runbook { Assignment, Need }
import ./state { Reading, UnmetNeed }

// `customer` has each protected fact's values, as in "up or down".
fn stop_at(line: Int, blamed: [Int] = [20], customer: [Str] = ["down"]) -> Stop {
  need = Need { fact: 9, values: ["present"], line }
  culprits = blamed.map(at => Assignment { fact: 9, value: "gone", line: at, source: :step(1) })
  Stop {
    action_title: "Boot",
    unmet: UnmetNeed { need, culprits, is_certain: true },
    customer: List.filled_by(customer.size, fact => {
      Reading { fact, values: customer[fact].split_text(" or ").map(value => "{value}") }
    }),
  }
}

// The step that each stop refers to, if steps 1, 2, 3 and so on have one each.
fn references(stops: [Stop]) -> List<Int?> {
  var dead_ends = DeadEnds(), found = List<Int?>()
  for index, stop in stops {
    place = Place { step_number: index + 1, rollback: :failure }
    found.push(dead_ends.refer_or_record(stop, place)?.step_number)
  }

  found
}

test "each `needs` line is a dead end of its own" {
  expect references([stop_at(5), stop_at(6), stop_at(6), stop_at(5), stop_at(5)])
    == [none, none, 2, 1, 1]
}

test "it doesn't matter whether the rollback is certain to get stuck" {
  var first = stop_at(5), second = stop_at(5)
  first.unmet.is_certain = each(true, false)
  second.unmet.is_certain = each(true, false)
  expect references([first, second]) == [none, 1]
}

test "a new line to blame is explained" {
  blamed: List<List<Int>> = [[20], [30], [20, 30], [30, 20], [30], [20]]
  expect references(blamed.map(lines => stop_at(5, blamed: lines))) == [none, none, none, 3, 2, 1]
}

test "a new state for the customer is explained" {
  states: [Str] = ["v1", "v1 or v2 or corrupt", "v2", "corrupt or v1", "v1", "v3"]
  expect references(states.map(firmware => stop_at(5, customer: ["down", firmware])))
    == [none, none, 2, 2, 1, none]
}

test "values that were only seen apart, or of other facts, don't explain a state" {
  states: List<List<Str>> = [["up", "down"], ["down", "up"], ["down", "down"]]
  expect references(states.map(state => stop_at(5, customer: state))) == [none, none, none]
}
