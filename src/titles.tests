// A clause in a title would never be checked, so it has to be refused. Any other title is kept.

import random
import unicode
import ./drafts
import ./lookalikes { retyped }
import ./mistakes { refused_line }
import ./parse { parse }

const headings: List<Text> = ["step", "undo", "on failure"]
const keywords: List<Text> = ["needs", "sets", "checks", "leaves"]

test "a clause that slips into any title is refused, however it's typed" (seed: u64) {
  good = drafts.draw(seed)
  clauses = good.lines.filter(line => keywords.has(line.keyword))
  var rng = random.new(seed)
  for index, heading in good.lines {
    if not headings.has(heading.keyword) { continue }
    for clause in clauses {
      typed = retyped(clause.text, edit rng)
      for text in [
        "{heading.keyword} {typed}",
        "{heading.text}{typed}",
        "{heading.text} ({typed})",
      ] {
        var draft = copy good
        draft.lines[index].text = text
        expect (text, refused_line(draft)) == (text, index + 1)
      }
    }
  }
}

// NOTES.md's rule, read a character at a time, for a title whose only spaces are plain ones.
fn has_clause(title: Str) -> Bool {
  var previous = ' '
  for (at, c) in unicode.char_indices(title) {
    is_joined = unicode.is_letter(previous) or unicode.is_digit(previous)
    previous = c
    if is_joined { continue }
    for keyword in keywords {
      rest = title[at..].strip_prefix("{keyword} ") else continue
      (word, after) = unicode.split_prefix_where(rest.trim_start(), next => next is not ' ' | '=')
      if not word.is_empty() and after.trim_start().starts_with("=") { return true }
    }
  }

  false
}

// Each part of a clause in turn, with ways to get it nearly right.
const parts: List<List<Text>> = [
  ["", "", "Go ", "(", "_", "a=", "= ", "re", "é", "я", "2", "٢", "sets "],
  keywords + ["Sets", "NEEDS", "check", "leavesx", "fact", "sets:"],
  [" ", " ", " ", "   ", ""],
  ["link", "link", "déjà", "or", "sets", "#1", "a!", "the link", ""],
  [" ", "", "  "],
  ["=", "=", "=", "==", "!=", "is", ""],
  ["", "ok", " ok", " ok or OK) "],
]

fn draw_title(edit rng: random.Rng) -> Text {
  var title = ""
  for _ in 0..rng.between(1, 2) {
    for choices in parts { title.add(choices[rng.below(choices.size)]) }
  }

  title
}

// Returns whether the title is refused.
fn expect_ruling(seed: u64) -> Bool {
  var rng = random.new(seed)
  plain = draw_title(edit rng)
  title: Text = if rng.chance(0.5) { plain } else { retyped(plain, edit rng) }
  expect parse("runbook {title}\nprotect link = ok\nstep S").title == title.trim()

  for line in ["step {title}", "  undo {title}", "  on failure {title}"] {
    book = parse("protect link = ok\nstep S\n{line}") catch e {
      expect (line, has_clause(plain), e.line) == (line, true, 3)
      expect e.message.ends_with("belongs on a line of its own")
      continue
    }

    actions = book.steps.flat_map(step => [step.action] + step.undos + step.cleanups)
    expect (line, has_clause(plain)) == (line, false)
    expect actions.map(action => action.title) == ["S", title.trim()]
  }

  has_clause(plain)
}

test "a title is refused just if it has a clause, and a runbook's never is" (seed: u64) {
  _ = expect_ruling(seed)
}

test "so are ten thousand titles, which include plenty with and without one" {
  set_time_limit(120s)
  refusals = List.filled_by(10_000, seed => expect_ruling(u64(seed)))
  expect 1000 <= refusals.count(is_refused => is_refused) <= 9000
}
