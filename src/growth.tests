// The work may grow with the square of the number of steps, but no faster. Memory that's asked for
// stands in for time, since it comes out the same on any machine.

import sim
import ./parse { parse }
import ./report { report }
import ./review { review }
import ./walkthrough { walkthrough }

// So many steps of one shape, each with a port and an uncertain cable of its own in place of `N`.
fn repeated(lines: [Str], steps: Int) -> Text {
  var facts = "protect service = up\nfact power = on or off\n", work = ""
  for number in 1..=steps {
    facts.add("fact port{number} = old\nfact cable{number} = good or worn\n")
    work.add("step Move\n{lines.join("\n").replace("N", "{number}")}\n")
  }

  facts + work
}

fn bytes_to_check(text: Str) -> Int {
  sim.bytes_allocated(() => {
    book = parse(text)
    _ = report(book, review(book))
    _ = walkthrough(book, book.steps.size - 1)
  })
}

test "twice the steps take about four times the work at most, however their rollbacks end" {
  set_time_limit(120s)
  forward = each("  atomic", "  checks cableN = good", "  leaves portN = broken")
  need = each("portN = old or new", "portN = old", "cableN = good", "power = on")
  mend = each("portN = old", "service = up")
  lines: [Str] = [
    "  sets service = down",
    "  sets portN = new",
    forward,
    "  undo Move back",
    "    needs {need}",
    "    sets {mend}",
  ]

  // Work that grew with the cube would come to nearly eight times.
  expect bytes_to_check(repeated(lines, 64)) <= 5 * bytes_to_check(repeated(lines, 32))
}
