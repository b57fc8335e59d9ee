import ./parse { parse }

const upgrade = """
  protect service = up
  fact firmware = old
  fact backup = good or corrupt

  step Flash
    sets service = down
    sets firmware = new
    sets service = up
    leaves firmware = corrupt

  step Switch
    atomic
    sets firmware = new
    leaves service = slow
  """

fn State.show(self) -> Text { [0, 1, 2].map(fact => @values(fact).join("/")).join(" ") }

test "a step that succeeds makes its changes in order" {
  book = parse(upgrade)
  var state = State.at_start(book.facts)
  expect state.show() == "up old good/corrupt"
  state.complete(book.steps[0])
  expect state.show() == "up new good/corrupt"
}

test "a step that fails may have made any part of its changes" {
  book = parse(upgrade)
  expect State.at_start(book.facts).after_failure(book.steps[0]).show()
    == "up/down old/new/corrupt good/corrupt"
}

test "an atomic step that fails makes no changes, but may still leave something behind" {
  book = parse(upgrade)
  expect State.at_start(book.facts).after_failure(book.steps[1]).show()
    == "up/slow old good/corrupt"
}

test "an unmet need blames the lines that may have broken it" {
  book = parse(upgrade)
  state = State.at_start(book.facts).after_failure(book.steps[0])
  expect state.unmet(Need { fact: 1, values: ["corrupt", "new", "old"], line: 0 }) is none
  expect state.unmet(Need { fact: 1, values: ["old"], line: 0 }) is some(doubtful)
    and not doubtful.is_certain
    and doubtful.culprits.map(held => held.line) == [7, 9]
  expect state.unmet(Need { fact: 2, values: ["fresh"], line: 0 }) is some(hopeless)
    and hopeless.is_certain
}
