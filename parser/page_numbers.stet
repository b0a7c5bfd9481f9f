// Finds the lines that only hold a page's number. The tokenizer skips them, so no later step sees
// them. Such a line may be an entry's own number instead: own_numbers.stet judges that by the words
// around it, and this module by the list's layout.

import ./line_forms { divider_end, find_numbered_lines, heading_end, heading_size, is_numbered }
import ./lines { Line, Mark, opens_with_name, starts_with_names }
import ./lines_below_links { has_other_labels, starts_entry_below_link }
import ./link_breaks { find_all_breaks }
import ./own_numbers { LastNumber, judge_by_words }
import ./skipping { skipping }
import ./spans { Span }
import ./tokens { Token, tokenize }
import ./wrapped_links { lay_out_unmended }

// Returns them in order, without the white space around them.
pub fn find_page_numbers(text: Str) -> List<Span> {
  claim every line in result { is_numbered(text, line) }

  numbered = find_numbered_lines(text)
  own = find_own_numbers(text, numbered)
  numbered.filter(line => not own.has(line.start))
}

// Returns the bytes at which a list's own numbers start, among the lines with a page number's form.
fn find_own_numbers(text: Str, numbered: [Span]) -> Set<Size> {
  (inner, last_numbers) = judge_by_words(text, numbered)
  if last_numbers.is_empty() {
    inner
  } else {
    inner.union(judge_by_layout(text, numbered, inner, last_numbers))
  }
}

// Returns those that do end an entry. The layout is judged with each of them on the line above it.
fn judge_by_layout(
  text: Str,
  numbered: [Span],
  inner: Set<Size>,
  last_numbers: [LastNumber],
) -> Set<Size> {
  var mends = skipping(text, numbered.filter(line => not inner.has(line.start)))
  for number in last_numbers { _ = mends.skipped_lines.swap_remove(number.start) }
  var tokens = tokenize(text, mends)
  tokens.remove_range(0, heading_size(tokens))
  places =
    last_numbers.map(number => tokens.partition_point(token => token.span.start < number.start))
  for at in places { tokens[at].gap = :space }

  lines = lay_out_unmended(copy tokens, find_all_breaks(tokens))
  is_labeled = has_other_labels(lines, Set.of(places.map(at => at + 1)))
  (entry_indents, wrap_indents) =
    (indents_of(tokens, lines, :present), indents_of(tokens, lines, :missing))

  // A syllabus's headings may hide its marks, since they needn't follow them.
  could_be_marked =
    not entry_indents.is_empty() or lines.any(line => heading_end(tokens, line.start) is not none)
  var own = Set<Size>()
  for index, number in last_numbers {
    (indent, next) = (tokens[places[index]].indent, places[index] + 1)
    if entry_indents.has(indent) and not wrap_indents.is_empty() and not wrap_indents.has(indent) {
      continue
    }

    below = lines.partition_point(line => line.start < next)
    ends_section =
      next == tokens.size or (heading_end(tokens, next) else divider_end(tokens, next)) is not none
    is_last = if ends_section {
      number.is_in_link or number.is_set_off or could_be_marked
    } else if number.is_in_link {
      starts_entry_below_link(tokens, lines, next, is_labeled)
        or has_wrapped_name(tokens, lines[below])
    } else {
      is_marked_entry(tokens, lines[below], number)
    }

    if is_last { own.add(number.start) }
  }

  own
}

fn indents_of(tokens: [Token], lines: [Line], mark: Mark) -> Set<Size> {
  marked = lines.filter(line => line.mark == mark and heading_end(tokens, line.start) is none)
  Set.of(marked.map(line => tokens[line.start].indent))
}

// Such as "Kim" above "Li. 2020.", which a link would take in.
fn has_wrapped_name(tokens: [Token], line: Line) -> Bool {
  line.mark is not :missing
    and (starts_with_names(tokens, line.start) or opens_with_name(tokens, line.start))
}

// A blank line may be the page's break, and the number's own line may be the list's only wrap. So
// either takes a name too.
fn is_marked_entry(tokens: [Token], line: Line, above: LastNumber) -> Bool {
  has_name = opens_with_name(tokens, line.start)
  match line.mark {
    :present => has_name or line.body > line.start or tokens[line.start].gap is :new_line
    :unknown => has_name and above.is_set_off
    :missing => false
  }
}
