// Splits a runbook into lines, and nests them by their indentation.

import ./accounted { is_blank_or_comment }

pub data SyntaxError { line: Int?, message: Text }

// A line that isn't blank or a comment. `text` doesn't include the indentation.
pub data Line { number: Int, indent: Str, text: Str }

pub fn Line.error(self, take message: Text) -> SyntaxError {
  SyntaxError { line: @number, message }
}

pub spec fn is_ascending(lines: [Line]) -> Bool {
  every later in 0..lines.size {
    every earlier in 0..later { lines[earlier].number < lines[later].number }
  }
}

// A line, and the lines that are indented under it. The head has to line up with `first_sibling`.
pub type Block { pub head: Line, pub body: [Line], first_sibling: Line }

// Stops at a line that has a control character, and returns that mistake too. The caller reports
// it unless there's an earlier one.
pub fn significant_lines(text: Str) -> (List<Line>, SyntaxError?) {
  claim if result.1 is none {
    every index, whole in text.lines() {
      content = whole.trim_start().trim()
      is_blank_or_comment(content)
        or any line in result.0 { line.number == index + 1 and line.text == content }
    }
  }

  claim is_ascending(result.0)

  var lines = List<Line>()
  for index, whole in text.lines() {
    rest = whole.trim_start()
    line = Line { number: index + 1, indent: whole[..whole.size - rest.size], text: rest.trim() }

    // Such a character could make a person read the line differently from the checker.
    for c in whole.chars {
      if c != '\t' and c.is_unsafe_to_print() {
        return (lines, line.error("there is a control character, U+{Int(c).hex(4).upper_ascii()}"))
      }
    }

    if not (line.text.is_empty() or line.text.starts_with("#")) { lines.push(line) }
  }

  (lines, none)
}

// Splits lines into blocks. A line is a head unless it's indented further than the first. One that
// doesn't line up is only refused when its turn comes, so that an earlier mistake is found first.
pub fn blocks(lines: [Line]) -> List<Block> {
  claim every line in lines {
    any block in result { block.head == line or block.body.has(line) }
  }

  claim if is_ascending(lines) {
    (every block in result { is_ascending(block.body) })
      and every at in 1..result.size { result[at - 1].head.number < result[at].head.number }
  }

  var found = List<Block>(), start = 0
  for index in 0..lines.size {
    invariant every at in 0..start {
      any block in found { block.head == lines[at] or block.body.has(lines[at]) }
    }

    invariant if is_ascending(lines) {
      (every block in found { is_ascending(block.body) })
        and (every at in 1..found.size { found[at - 1].head.number < found[at].head.number })
        and if start < lines.size and found.size > 0 {
          found[found.size - 1].head.number < lines[start].number
        }
    }

    if index + 1 == lines.size or not lines[index + 1].is_deeper_than(lines[0]) {
      body = lines[start + 1..index + 1]
      found.push(Block { head: lines[start], body, first_sibling: lines[0] })
      start = index + 1
    }
  }

  found
}

fn Line.is_deeper_than(self, other: Line) -> Bool {
  @indent.starts_with(other.indent) and @indent != other.indent
}

pub fn Block.refuse_misalignment(self) {
  if @head.indent != @first_sibling.indent {
    fail @head.error("its indentation doesn't line up with line {@first_sibling.number}")
  }
}

pub fn Block.refuse_body(self) {
  if @body.first() is some(line) {
    fail line.error("nothing can be indented under line {@head.number}")
  }
}
