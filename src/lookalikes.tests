// Retypes a runbook's equations so that they look the same, and expects them to mean the same.

import random
import unicode
import ./drafts { DraftLine }
import ./parse { parse }

// The characters that have a Unicode property, apart from those that a runbook may not contain.
fn allowed_chars(property: Str) -> List<Char> {
  ranges = unicode.property_ranges(property) else panic("Unicode has this property")
  var found = List<Char>()
  for range in ranges.chunks(2) {
    for code in range[0]..=range[1] {
      c = Char.of(u32(code)) else panic("no surrogate has this property")
      if not c.is_unsafe_to_print() { found.push(c) }
    }
  }

  found
}

const spaces: List<Char> = allowed_chars("White_Space")
const invisibles: List<Char> = allowed_chars("Default_Ignorable_Code_Point")

// Swaps its spaces for others, slips invisible characters in, and may take its accents apart.
pub fn retyped(equation: Str, edit rng: random.Rng) -> Text {
  spelled: Text = if rng.chance(0.5) { unicode.nfd(equation) } else { equation }
  var out = ""
  for c in " {spelled} ".chars {
    out.push_char(if c.is_space() { spaces[rng.below(spaces.size)] } else { c })
    if rng.chance(0.2) { out.push_char(invisibles[rng.below(invisibles.size)]) }
  }

  out
}

fn has_equation(line: DraftLine) -> Bool {
  line.keyword is "protect" | "fact" | "needs" | "sets" | "checks" | "leaves"
}

test "equations that look the same mean the same" (seed: u64) {
  var draft = drafts.draw(seed), rng = random.new(seed)
  for edit line in draft.lines {
    if has_equation(line) and rng.chance(0.5) {
      line.text = "{line.keyword} {retyped(line.text[line.keyword.size..], edit rng)}"
    }
  }

  expect parse(draft.text()) == draft.book
}

test "no space or invisible character, of all that there are, becomes part of a word" {
  plain = parse("protect a = x\nstep S")
  for c in spaces + invisibles {
    expect (c, parse("protect {c}a{c}={c}x{c}\nstep S")) == (c, plain)
  }
}

test "words that look different still are" {
  book = parse("protect a = x\nfact b = e or é or E or 2 or ² or fi or ﬁ\nstep S")
  expect book.facts[1].start.map(start => start.value) == ["e", "é", "E", "2", "²", "fi", "ﬁ"]
}
