// Splits the text between a list's headings and dividers, one section at a time. The layout is
// judged without those lines, since they needn't follow it.

import ./layout { lay_out }
import ./lines { Line, chance_at, starts_with_names }
import ./splitting { split }
import ./stray_labels { with_stray_labels }
import ./style { Style }
import ./tokens { Run, Token }

pub type SeparatorKind = heading | divider

// The tokens of one or more lines in a row, which all have that kind's form.
pub data Separator { kind: SeparatorKind, start: Size, end: Size }

// A line that starts an entry, and where that entry ends.
pub data Found { line: Line, end: Size }

// Splits each section by itself, in the layout that all of them share. The separators have to be in
// order.
pub fn split_sections(tokens: [Token], separators: [Separator], style: Style) -> List<Found> {
  sections = List.filled_by(separators.size + 1, index => Run {
    start: separators.get(index - 1)?.end else 0,
    end: separators.get(index)?.start else tokens.size,
  })

  rest = join_sections(tokens, sections, separators)
  all_lines = with_stray_labels(rest, lay_out(rest), style)
  var found = List<Found>(), offset = 0
  for section in sections.filter(section => section.start < section.end) {
    size = section.end - section.start
    first = all_lines.partition_point(line => line.start < offset)
    last = all_lines.partition_point(line => line.start < offset + size)
    var lines = all_lines[first..last].map(line => moved(line, -offset))
    lines[0].chance = :certain

    // A number that's alone above a separator labels nothing.
    edit last_line = lines[lines.size - 1]
    if last_line.body == size { last_line.body = last_line.start }

    // A name doesn't run across a separator, as "D." above one and "Li, Kim" below it would.
    text = tokens[section.start..section.end]
    if last_line.mark is :unknown
        and last_line.start > 0
        and starts_with_names(rest, offset + last_line.start)
        and not starts_with_names(text, last_line.start) {
      last_line.chance = chance_at(text, last_line.start, follows_short_line: false)
    }

    starts = split(text, lines, style)
    for index, line in starts {
      end = starts.get(index + 1)?.start else size
      found.push(Found { line: moved(line, section.start), end: section.start + end })
    }

    offset += size
  }

  found
}

fn moved(line: Line, by: Int) -> Line {
  Line { ..line, start: line.start + by, body: line.body + by }
}

// Returns the tokens without the separators. Blank lines beside a heading count for the entry below
// it, unless the list has no others. Those beside a divider always do.
fn join_sections(tokens: [Token], sections: [Run], separators: [Separator]) -> List<Token> {
  has_blank_lines = sections.any(section => {
    section.start < section.end
      and tokens[section.start + 1..section.end].any(token => token.gap is :blank_line)
  })

  var rest = List<Token>()
  for index, section in sections {
    first = rest.size
    rest.extend(tokens[section.start..section.end])
    if index == 0 or first == rest.size { continue }
    above = separators[index - 1]
    if above.kind is :heading and not has_blank_lines {
      rest[first].gap = :new_line
    } else if tokens[above.start].gap is :blank_line {
      rest[first].gap = :blank_line
    }
  }

  rest
}
