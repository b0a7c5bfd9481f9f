// Tells the tokenizer how to skip a list's page numbers, and which blank lines go with them.

import ./line_forms { heading_end, heading_size }
import ./spans { Span }
import ./tokens { Mends, Token, leaving_out, tokenize }

// One or more blank lines in a row, apart from page numbers. `below` is the byte after them.
type Blank { below: Size, is_by_page_number: Bool, is_by_heading: Bool }

// Returns what the tokenizer needs in order to skip them.
pub fn skipping(text: Str, page_numbers: [Span]) -> Mends {
  claim identical(result.skipped_lines, leaving_out(page_numbers).skipped_lines)

  var mends = leaving_out(page_numbers)
  if page_numbers.is_empty() { return mends }

  // Blank lines beside a page number only count if the list has others. A syllabus's headings have
  // the same rule, so theirs only speak for those beside another heading.
  blanks = find_blanks(tokenize(text, mends), page_numbers)
  others = blanks.filter(blank => not blank.is_by_page_number)
  if others.any(other => not other.is_by_heading) { return mends }
  for blank in blanks {
    if others.is_empty() or not blank.is_by_heading { mends.single_breaks.add(blank.below) }
  }

  mends
}

// One that's above the whole list only matters if it's beside a page number.
fn find_blanks(tokens: [Token], page_numbers: [Span]) -> List<Blank> {
  first = heading_size(tokens)
  var blanks = List<Blank>(), last_heading_end: Size? = none
  for at in first..tokens.size {
    is_by_heading = last_heading_end == at or heading_end(tokens, at) is not none
    last_heading_end = heading_end(tokens, at) else last_heading_end
    if tokens[at].gap is not :blank_line { continue }

    (above, below) = (tokens.get(at - 1)?.span.end else 0, tokens[at].span.start)
    next = page_numbers.get(page_numbers.partition_point(line => line.start < above))
    is_by_page_number = next is some(line) and line.start < below
    if at > first or is_by_page_number {
      blanks.push(Blank { below, is_by_page_number, is_by_heading })
    }
  }

  blanks
}
