// Finds where a list's entries start, in one style. A line with the form of a syllabus's heading or
// of a divider may only be a wrap. So the list is split as though each were real, and again if some
// turn out not to be.

import ./dividers { is_real_divider, with_dividers }
import ./headings { is_real_heading }
import ./line_forms { divider_end, heading_end }
import ./lines { Line }
import ./sections { Separator, split_sections }
import ./splitting { split }
import ./stray_labels { with_stray_labels }
import ./style { Style }
import ./tokens { Token }
import ./words { starts_line }

// Returns the lines that start entries, with those of each divider. A syllabus's headings are left
// for `find_cuts`.
pub fn find_entry_starts(tokens: [Token], lines: [Line], style: Style) -> List<Line> {
  candidates = find_separators(tokens, lines)
  if candidates.is_empty() {
    return split(tokens, with_stray_labels(tokens, lines, style), style)
  }

  var entries = split_sections(tokens, candidates, style)
  separators = candidates.filter(candidate => match candidate.kind {
    :heading => is_real_heading(tokens, candidate, entries, style)
    :divider => is_real_divider(tokens, candidate, entries, style)
  })

  if separators.size < candidates.size { entries = split_sections(tokens, separators, style) }
  with_dividers(tokens, entries, separators.filter(separator => separator.kind is :divider), style)
}

// This goes by their form alone.
fn find_separators(tokens: [Token], lines: [Line]) -> List<Separator> {
  var separators = List<Separator>()
  for line in lines {
    next = separator_at(tokens, line.start) else continue
    if separators.last() is some(last) and last.kind == next.kind and last.end == next.start {
      separators[separators.size - 1].end = next.end
    } else {
      separators.push(next)
    }
  }

  separators
}

fn separator_at(tokens: [Token], start: Size) -> Separator? {
  if heading_end(tokens, start) is some(end) { return Separator { kind: :heading, start, end } }
  Separator { kind: :divider, start, end: try divider_end(tokens, start) }
}

// Returns, for each token and for the end of the text, whether an entry or a heading starts there.
// `label_sizes` has the starts of the entries.
pub fn find_cuts(tokens: [Token], label_sizes: Map<Size, Int>) -> List<Bool> {
  claim result.size == tokens.size + 1 and result[tokens.size]
  claim every at in 0..tokens.size {
    if result[at] { starts_line(tokens, at) }
  }

  claim every at in 0..tokens.size {
    if heading_end(tokens, at) is some(end) and result[end] { result[at] }
  }

  var cuts = List.filled(tokens.size + 1, true)
  for at in reverse 0..tokens.size {
    is_heading = heading_end(tokens, at) is some(end) and cuts[end]
    cuts[at] = is_heading or (starts_line(tokens, at) and label_sizes.has(at))
  }

  cuts
}
