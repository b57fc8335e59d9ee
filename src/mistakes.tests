// Spoils a line of a good runbook in every way that's listed here, and expects it to be refused.

import random
import ./drafts { Draft, DraftLine, Place }
import ./parse { parse }

fn takes_title(line: DraftLine) -> Bool {
  line.keyword is "runbook" | "step" | "undo" | "on failure"
}

fn takes_body(line: DraftLine) -> Bool { line.keyword is "step" | "undo" | "on failure" }

// Lines that would be good somewhere else.
fn strays(place: Place, fact: Str) -> List<Text> {
  declarations: List<Text> = [
    "runbook T",
    "protect new = x",
    "fact new = x",
    "step T",
    "window 01:00 to 02:00",
  ]
  clauses: List<Text> = ["needs {fact} = x", "sets {fact} = x"]
  others: List<Text> = [
    "checks {fact} = x",
    "leaves {fact} = x",
    "atomic",
    "point of no return",
    "undo T",
    "on failure T",
  ]

  match place {
    :top => clauses + others + ["takes 5 min"]
    :step => declarations
    :rollback_action => declarations + others
    :filler => []
  }
}

fn bad_equations(line: DraftLine) -> List<Text> {
  text = line.text
  (left, right) = text.cut('=')
  var bad: List<Text> = [
    line.keyword,
    left,
    "{left}=",
    "{line.keyword} ={right else ""}",
    "{text} # why",
    "{text} or",
    "{text} and x",
    "{text} or x=y",
    text.replace("=", "=="),
    text.replace("=", " != "),
    text.replace("=", " is "),
  ]

  for value in (right else "").words() {
    if value != "or" { bad.push("{text} or {value}") }
  }

  if line.keyword is "protect" | "sets" | "checks" { bad.push("{text} or x") }
  if line.place != :top { bad.push("{left.trim_end()}_={right else ""}") }
  bad
}

fn bad_texts(line: DraftLine, fact: Str) -> List<Text> {
  text = line.text
  var bad = ["\u{0}", "\r ", "\u{c}", "\u{1b}", "\u{85}", "\u{202e}", "\u{2028}"].flat_map(
    control => ["{control}{text}", "{text}{control}"]
  )
  if line.place == :filler { return bad + ["// A note.", "- A note."] }

  word = text.words().first() else panic("only a filler is blank")
  rest = text[word.size..]
  bad.extend([text[1..], "\u{a0}{text}", "{word}s{rest}", "{word}:{rest}", "{word}\u{a0}{rest}"])
  bad.extend(["{word.upper_ascii()}{rest}", "- {text}"])
  bad.append(strays(line.place, fact))
  if takes_title(line) {
    bad + [line.keyword]
  } else if line.keyword is "atomic" | "point of no return" {
    bad + ["{text} no", "{text} # why", "not {text}"]
  } else if line.keyword is "window" | "takes" {
    bad
      + [line.keyword, "{text} # why", "{text.trim()}0", "{word} -{rest.trim()}", "{word} ={rest}"]
  } else {
    bad + bad_equations(line)
  }
}

// A line may line up with the one above it or with one which that is under, or begin its body.
fn bad_indents(earlier: [DraftLine]) -> List<Text> {
  var open = List<DraftLine>()
  for line in earlier {
    if line.place == :filler { continue }
    open.retain(outer => outer.indent.size < line.indent.size)
    open.push(line)
  }

  above = open.last() else return []
  near = open.flat_map(line => [
    "{line.indent} ",
    "{line.indent}\t",
    " {line.indent}",
    "\t{line.indent}",
  ])
  (near + ["", above.indent.first_bytes(max(above.indent.size - 1, 0))]).filter(indent => {
    begins_body = takes_body(above) and indent.starts_with(above.indent)
    not begins_body and not open.any(line => line.indent == indent)
  })
}

// All the ways to get this line wrong.
fn spoiled(draft: Draft, index: Int) -> List<DraftLine> {
  line = draft.lines[index]
  texts = bad_texts(line, draft.book.facts[0].name).map(text => DraftLine { ..line, text })
  if line.place == :filler { return texts }
  texts + bad_indents(draft.lines[..index]).map(indent => DraftLine { ..line, indent })
}

pub fn refused_line(draft: Draft) -> Int? {
  _ = parse(draft.text()) catch e { return e.line }
  none
}

fn expect_refusals(good: Draft, index: Int) {
  var draft = copy good
  for line in spoiled(good, index) {
    draft.lines[index] = line
    expect (line, refused_line(draft)) == (line, index + 1)
  }
}

test "a spoiled line is refused, and the refusal names it" (seed: u64, position: u8) {
  draft = drafts.draw(seed)
  expect_refusals(draft, Int(position) % draft.lines.size)
}

test "so is every line of twenty runbooks" {
  set_time_limit(120s)
  for seed in 0..20 {
    draft = drafts.draw(u64(seed))
    for index in 0..draft.lines.size { expect_refusals(draft, index) }
  }
}

test "of two spoiled lines, the refusal names the earlier" (seed: u64) {
  var draft = drafts.draw(seed), rng = random.new(seed)
  later = rng.between(1, draft.lines.size - 1)
  draft.lines[later] = rng.choice(spoiled(draft, later)) else panic("any line can be spoiled")
  expect_refusals(draft, rng.below(later))
}

test "whichever `takes` lines are left out, the refusal names the first title without one" (
  seed: u64,
) {
  var draft = drafts.draw(seed), rng = random.new(seed), titles = List<Int>()
  for action in draft.book.steps.flat_map(step => [step.action] + step.undos + step.cleanups) {
    if action.takes is some(takes) and rng.chance(0.3) {
      draft.lines[takes.line - 1].text = ""
      titles.push(action.line)
    }
  }

  expect refused_line(draft) == titles.min()
}

test "if the window is left out, the refusal names the first `takes`" (seed: u64) {
  var draft = drafts.draw(seed)
  draft.lines.retain(line => line.keyword != "window")
  expect refused_line(draft)
    == draft.lines.find_where(line => line.keyword == "takes").map(at => at + 1)
}
