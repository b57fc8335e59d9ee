// Makes up runbooks for the tests, in any layout that README.md allows. Each comes with what its
// author meant by it, which is worked out as the text is written and never by reading it.

import random
import ./runbook { Action, Assignment, Fact, FactId, Need, Runbook, Source, Step, Takes, Window }

pub data Draft { book: Runbook, lines: List<DraftLine>, line_ending: Text }
pub data DraftLine { indent: Text, text: Text, place: Place, keyword: Text = "" }

// What a line is directly under. A filler is a blank line or a comment.
pub type Place = top | step | rollback_action | filler

pub fn Draft.text(self) -> Text {
  @lines.map(line => "{line.indent}{line.text}").join(@line_ending)
}

// A careless author may put a `needs` or a `checks` below a `sets` of its fact, which is a mistake.
pub fn draw(seed: u64, is_careless: Bool = false) -> Draft {
  var author = Author { rng: random.new(seed), is_careless }
  margin = author.one_of(["", "", "", " ", "\t"])
  author.declare(margin)
  for number in 1..=author.rng.between(1, 6) { author.step(margin, number) }
  author.fill()
  Draft { line_ending: author.one_of(["\n", "\r\n"]), book: author.book, lines: author.lines }
}

// Some of these differ only in case, begin with each other, or look like the language's own words.
const fact_names: List<Text> = ["link", "Link", "link2", "disk", "step", "sets", "café", "a.b/c"]
const value_names: List<Text> = ["ok", "OK", "ok-déjà"]

const titles: List<Text> = [
  "Swap the card", "atomic", "Sets link = ok", "Ticket #", "Réglage", "takes 5 min",
]

const fillers: List<Text> = ["", "#", "# A note.", "#step Old", "# sets link = OK", "# atomic"]

// The model acts out every combination of the uncertain facts' values.
const max_uncertain_facts = 3

type Author {
  rng: random.Rng,
  is_careless: Bool,
  book: Runbook = Runbook {},
  lines: List<DraftLine> = [],
}

fn Author.one_of(edit self, choices: [Text]) -> Text { choices[@rng.below(choices.size)] }
fn Author.once_in(edit self, odds: Int) -> Bool { @rng.below(odds) == 0 }
fn Author.any_fact(edit self) -> FactId { @rng.below(@book.facts.size) }

fn Author.deeper(edit self, indent: Str) -> Text {
  "{indent}{@one_of([" ", "  ", "    ", "\t", " \t"])}"
}

fn Author.fill(edit self) {
  while @once_in(8) {
    line = DraftLine { indent: @one_of(["", "   ", "\t"]), text: @one_of(fillers), place: :filler }
    @lines.push(line)
  }
}

// Returns the line's number.
fn Author.write(edit self, place: Place, indent: Str, keyword: Str, rest: Str = "") -> Int {
  @fill()
  gap = @one_of([" ", " ", "  ", "\t"])
  tail = if rest.is_empty() { "" } else { "{gap}{rest}" }
  text = "{keyword.replace(" ", gap)}{tail}{@one_of(["", "", " ", "\t"])}"
  @lines.push(DraftLine { indent, text, place, keyword })
  @lines.size
}

fn Author.equation(edit self, name: Str, values: [Text]) -> Text {
  equals = @one_of([" = ", " = ", "=", "\t=  "])
  separator = @one_of([" or ", "  or\t"])
  "{name}{equals}{values.join(separator)}"
}

// Most lines name the first value, or few rollbacks would work.
fn Author.values(edit self, count: Int) -> List<Text> {
  var pool = value_names
  if @once_in(3) { @rng.shuffle(edit pool) }
  pool.first_items(count).list()
}

// No two titles are the same, so that a report can't name the wrong action unnoticed.
fn Author.title(edit self) -> Text { "{@one_of(titles)} {@lines.size}" }

pub fn clock(minute: Int) -> Text { "{(minute / 60).zero_pad(2)}:{(minute % 60).zero_pad(2)}" }

// Most windows are about as long as the work, and many of them run past midnight.
fn Author.window(edit self, margin: Str) {
  opens = @rng.between(if @once_in(2) { 0 } else { 1425 }, 1439)
  closes = (opens + @rng.between(1, if @once_in(4) { 1439 } else { 25 })) % 1440
  gap = @one_of([" ", "\t "])
  line = @write(:top, margin, "window", "{clock(opens)}{gap}to{gap}{clock(closes)}")
  @book.window = Window { opens, closes, line }
}

fn Author.takes(edit self, place: Place, indent: Str) -> Takes {
  minutes = @rng.between(0, if @once_in(40) { 1440 } else { 6 })
  gap = @one_of([" ", "\t "])
  Takes { minutes, line: @write(place, indent, "takes", "{minutes}{gap}min") }
}

fn Author.declare(edit self, margin: Str) {
  names = @rng.sample(fact_names, @rng.between(1, fact_names.size))
  always_protected = @rng.below(names.size)
  title_at = @rng.below(2 * names.size)
  window_at = @rng.below(2 * names.size)
  for fact, name in names {
    is_protected = fact == always_protected or @once_in(4)
    is_known = is_protected
      or @book.facts.count(earlier => earlier.start.size > 1) == max_uncertain_facts
      or @once_in(2)
    values = @values(if is_known { 1 } else if @once_in(4) { 3 } else { 2 })
    if fact == title_at {
      title = @title()
      _ = @write(:top, margin, "runbook", title)
      @book.title = title
    }

    if fact == window_at { @window(margin) }

    equation = @equation(name, values)
    line = @write(:top, margin, if is_protected { "protect" } else { "fact" }, equation)
    start = values.map(value => Assignment { fact, value, line, source: :start })
    @book.facts.push(Fact { name, is_protected, start })
  }
}

// Writes a line that names a fact and up to `max_values` values.
fn Author.clause(
  edit self,
  place: Place,
  indent: Str,
  keyword: Str,
  fact: FactId,
  max_values: Int,
) -> Need {
  values = @values(@rng.between(1, max_values))
  equation = @equation(@book.facts[fact].name, values)
  Need { fact, line: @write(place, indent, keyword, equation), values }
}

fn assignments(clause: Need, source: Source) -> List<Assignment> {
  clause.values.map(value => Assignment { fact: clause.fact, value, line: clause.line, source })
}

fn Author.heading(edit self, place: Place, indent: Str, keyword: Str) -> Action {
  title = @title()
  Action { line: @write(place, indent, keyword, title), title }
}

type Part = needs | sets | checks | leaves | undo | cleanup | is_atomic | is_announced | takes

// Up to so many of each part, and one `takes` if there's a window, in any order that's allowed.
// Each comes with a fact to be about.
fn Author.parts(edit self, limits: [(Part, Int)]) -> List<(Part, FactId)> {
  var kinds = limits.flat_map(((part, limit)) => List.filled(@rng.below(limit + 1), part))
  if @book.window is not none { kinds.push(:takes) }
  @rng.shuffle(edit kinds)
  var parts = kinds.map(part => (part, @any_fact()))
  if @is_careless { return parts }

  // A `sets` changes places with the last line below it that needs or checks its fact.
  for at in 0..parts.size {
    (:sets, changed) = parts[at] else continue
    last = parts.find_last_where(((part, fact)) => part is :needs | :checks and fact == changed)
    if last is some(below) and below > at { parts.swap(at, below) }
  }

  parts
}

fn Author.rollback_action(edit self, outer: Str, keyword: Str, step_number: Int) -> Action {
  var action = @heading(:step, outer, keyword)
  indent = @deeper(outer)
  for (part, fact) in @parts([(:needs, 2), (:sets, 3)]) {
    if part == :needs {
      action.needs.push(@clause(:rollback_action, indent, "needs", fact, 3))
    } else if part == :takes {
      action.takes = @takes(:rollback_action, indent)
    } else {
      clause = @clause(:rollback_action, indent, "sets", fact, 1)
      action.sets.append(assignments(clause, :rollback(step_number)))
    }
  }

  action
}

fn Author.step(edit self, margin: Str, number: Int) {
  var step = Step { action: @heading(:top, margin, "step") }
  indent = @deeper(margin)

  // Most steps have at most one check, or few would pass.
  parts = @parts([
    (:needs, 2),
    (:sets, 3),
    (:checks, if @once_in(3) { 3 } else { 1 }),
    (:leaves, if @once_in(4) { 2 } else { 1 }),
    (:undo, 2),
    (:cleanup, if @once_in(4) { 2 } else { 1 }),
    (:is_atomic, if @once_in(3) { 0 } else { 1 }),
    (:is_announced, if @once_in(3) { 1 } else { 0 }),
  ])

  for (part, fact) in parts {
    match part {
      :needs => step.action.needs.push(@clause(:step, indent, "needs", fact, 3))
      :sets =>
        step.action.sets.append(assignments(@clause(:step, indent, "sets", fact, 1), :step(number)))
      // A step can check each fact only once.
      :checks => if not step.checks.any(check => check.fact == fact) {
        step.checks.append(assignments(@clause(:step, indent, "checks", fact, 1), :check(number)))
      }
      :leaves =>
        step.leaves.append(assignments(@clause(:step, indent, "leaves", fact, 2), :failure(number)))
      :undo => step.undos.push(@rollback_action(indent, "undo", number))
      :cleanup => step.cleanups.push(@rollback_action(indent, "on failure", number))
      :takes => step.action.takes = @takes(:step, indent)
      :is_atomic => {
        _ = @write(:step, indent, "atomic")
        step.is_atomic = true
      }
      :is_announced => {
        _ = @write(:step, indent, "point of no return")
        step.is_announced = true
      }
    }
  }

  @book.steps.push(step)
}
