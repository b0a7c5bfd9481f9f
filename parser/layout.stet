// Finds the way in which the whole list sets its entries apart, and holds each line to it.

import ./labels { find_labels }
import ./lines { Chance, Line, find_lines }
import ./tokens { Token }
import ./words { is_mark, phrase_end, starts_with_digit }

// What marks the first line of each entry. If several are shared, the first of them is used.
type Layout = labeled | hanging | indented | spaced

const headings: List<Text> = [
  "references cited",
  "references",
  "reference list",
  "bibliography",
  "selected bibliography",
  "works cited",
  "works consulted",
  "literature cited",
  "sources",
  "further reading",
  "reading list",
  "readings",
  "required reading",
  "required readings",
]

// Returns how many tokens there are in a first line such as "References" or "## 7. Bibliography:".
pub fn heading_size(tokens: [Token]) -> Size {
  var size: Size = min(1, tokens.size)
  while size < tokens.size and tokens[size].gap is :touching | :space { size += 1 }

  var start: Size = 0, end = size
  while start < end and (is_mark(tokens, start, "#*.") or starts_with_digit(tokens, start)) {
    start += 1
  }

  while start < end and is_mark(tokens, end - 1, ":*") { end -= 1 }
  if phrase_end(tokens[..end], start, headings) == end { size } else { 0 }
}

// Returns the list's lines, each with its chance of starting an entry.
pub fn lay_out(tokens: [Token]) -> List<Line> {
  var lines = find_lines(tokens)
  find_labels(tokens, edit lines)
  section_starts = find_section_starts(tokens, lines)
  margin = lines.map(line => tokens[line.start].indent).min() else return lines
  for layout in Layout.all {
    marks = lines.map(line => is_marked(layout, line, tokens[line.start], margin))
    if not is_shared(layout, lines, marks) { continue }
    for at in 1..lines.size {
      lines[at].chance = settle(layout, lines[at].chance, marks[at])
      lines[at].lacks_mark = not marks[at] and lines[at].chance is not :certain
    }

    break
  }

  for at in section_starts {
    if lines[at].chance is not :certain { lines[at].chance = :likely }
    lines[at].lacks_mark = false
  }

  lines
}

// Whatever the layout, an occasional blank line sets off something new, such as "Week 2".
fn find_section_starts(tokens: [Token], lines: [Line]) -> List<Size> {
  var starts = List<Size>(), blank_count = 0
  for at, line in lines {
    if tokens[line.start].gap is not :blank_line { continue }
    blank_count += 1
    if line.chance is :possible | :likely { starts.push(at) }
  }

  if 2 * blank_count < lines.size { starts } else { [] }
}

fn is_marked(layout: Layout, line: Line, first: Token, margin: Size) -> Bool {
  match layout {
    :labeled => line.body > line.start and line.chance is :certain
    :hanging => first.indent == margin
    :indented => first.indent > margin
    :spaced => line.start == 0 or first.gap is :blank_line
  }
}

// Whether the marks tell some lines from others, and mostly agree with what the lines' text shows.
// That keeps one stray space, or double spacing, from being taken for the list's layout.
fn is_shared(layout: Layout, lines: [Line], marks: [Bool]) -> Bool {
  var starts = List<Bool>(), marked = List<Bool>(), has_continuation = false
  for at in 1..lines.size {
    chance = lines[at].chance
    if chance is :likely | :certain { starts.push(marks[at]) }
    if marks[at] { marked.push(chance is not :impossible | :unlikely) }
    if not marks[at] and chance is not :likely | :certain { has_continuation = true }
  }

  // Labels have been vetted already, so it's enough that a fair share of the entries have one.
  if layout is :labeled {
    return 3 * marked.size >= starts.size and marks.count(mark => mark) >= 2
  }

  tells_lines_apart = marks[0] and has_continuation and not marked.is_empty()
  tells_lines_apart and is_mostly_true(starts) and is_mostly_true(marked)
}

fn is_mostly_true(votes: [Bool]) -> Bool { 3 * votes.count(vote => vote) >= 2 * votes.size }

// A line without the mark can still start an entry, as boundaries.stet decides. A
// blank line in the middle of a sentence may be a page break.
table settle(layout: Layout, chance: Chance, is_marked: Bool) -> Chance {
  _       | :certain                 | _     => :certain
  :spaced | :impossible or :unlikely | true  => :possible
  _       | _                        | true  => :certain
  _       | :possible or :likely     | false => :unlikely
  _       | _                        | false => :impossible
}
