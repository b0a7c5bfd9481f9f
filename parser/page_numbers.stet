// Finds the lines that only hold a page's number. The tokenizer skips them, so no later step sees
// them.

import unicode
import ./headings { heading_end }
import ./layout { heading_size }
import ./own_numbers { find_own_numbers, judge_by_words }
import ./spans { Span, is_line_break }
import ./tokens { Mends, Token, is_dash_char, is_space, run_end, space_end, tokenize }

// One or more blank lines in a row, apart from page numbers. `below` is the byte after them.
type Blank { below: Size, is_by_page_number: Bool, is_by_heading: Bool }

const max_digits = 4

// Returns them in order, without the white space around them.
pub fn find_page_numbers(text: Str) -> List<Span> {
  claim every line in result { is_numbered(text, line) }

  numbered = find_numbered_lines(text)
  own = find_own_numbers(text, numbered)
  numbered.filter(line => not own.has(line.start))
}

fn find_numbered_lines(text: Str) -> List<Span> {
  claim every line in result { is_numbered(text, line) }

  var found = List<Span>(), at: Size = 0
  while at < text.size {
    start = space_end(text, at)
    at = run_end(text, start, c => not is_line_break(c))
    (line, _) = unicode.split_suffix_where(text[start..at], is_space)
    if has_page_form(line) { found.push(Span { start, end: start + line.size }) }
  }

  found
}

// Returns what the tokenizer needs in order to skip them.
pub fn skipping(text: Str, page_numbers: [Span]) -> Mends {
  claim identical(result.skipped_lines, leaving_out(page_numbers).skipped_lines)

  var mends = leaving_out(page_numbers)
  if page_numbers.is_empty() { return mends }

  // Blank lines beside a page number only count if the list has others. A syllabus's headings have
  // the same rule, so theirs only speak for those beside another heading.
  blanks = find_blanks(tokenize(text, mends), page_numbers)
  others = blanks.filter(blank => not blank.is_by_page_number)
  if others.any(other => not other.is_by_heading) { return mends }
  for blank in blanks {
    if others.is_empty() or not blank.is_by_heading { mends.single_breaks.add(blank.below) }
  }

  mends
}

pub fn leaving_out(lines: [Span]) -> Mends {
  Mends { skipped_lines: Map.of(lines, line => (line.start, line.end)) }
}

// One that's above the whole list only matters if it's beside a page number.
fn find_blanks(tokens: [Token], page_numbers: [Span]) -> List<Blank> {
  first = heading_size(tokens)
  var blanks = List<Blank>(), last_heading_end: Size? = none
  for at in first..tokens.size {
    is_by_heading = last_heading_end == at or heading_end(tokens, at) is not none
    last_heading_end = heading_end(tokens, at) else last_heading_end
    if tokens[at].gap is not :blank_line { continue }

    (above, below) = (tokens.get(at - 1)?.span.end else 0, tokens[at].span.start)
    next = page_numbers.get(page_numbers.partition_point(line => line.start < above))
    is_by_page_number = next is some(line) and line.start < below
    if at > first or is_by_page_number {
      blanks.push(Blank { below, is_by_page_number, is_by_heading })
    }
  }

  blanks
}

// Returns a piece of one entry with its page numbers' lines left blank. No such piece starts or
// ends in a page number, so its first and last lines always stay.
pub fn without_page_numbers(piece: Str) -> Text {
  numbered = find_numbered_lines(piece)
  (own, _) = judge_by_words(piece, numbered)
  var rest = "", start: Size = 0
  for line in numbered {
    (above, _) = unicode.split_suffix_where(piece[start..line.start], c => not is_line_break(c))
    end = run_end(piece, line.end, c => not is_line_break(c))
    if above.is_empty() or end == piece.size or own.has(line.start) { continue }
    rest.add(above)
    start = end
  }

  rest + piece[start..]
}

fn has_page_form(line: Str) -> Bool {
  is_short_number(line) or is_between_dashes(line) or is_after_page(line)
}

// Such as "- 7 -".
fn is_between_dashes(line: Str) -> Bool {
  (open, rest) = unicode.split_prefix_where(line, is_dash_char)
  (inside, close) = unicode.split_suffix_where(rest, is_dash_char)
  [open, close].all(dash => dash.char_count() == 1 and dash != "_")
    and is_short_number(unicode.trim_where(inside, is_space))
}

// Such as "Page 3 of 12". But "page3" may be the end of a link.
fn is_after_page(line: Str) -> Bool {
  if not line.first_bytes("page".size).equals_no_case_ascii("page") { return false }
  match unicode.split_where(line.lower_ascii(), is_space).filter(word => not word.is_empty()) {
    ["page", number] => is_short_number(number)
    ["page", number, "of", total] => is_short_number(number) and is_short_number(total)
    else => false
  }
}

pub fn is_short_number(word: Str) -> Bool {
  1 <= word.size <= max_digits and word.bytes.all(byte => byte.is_digit())
}

// Whether the span is a piece of the text that has a page number's form.
pub spec fn is_numbered(text: Str, line: Span) -> Bool {
  line.start <= line.end
    and text.slice(line.start, line.end) is some(words)
    and has_page_form(words)
}
