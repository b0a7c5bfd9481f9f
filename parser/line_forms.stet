// Recognizes the lines that may belong to no entry, by their own text alone: the list's heading, a
// syllabus's heading, a divider and a page number. A wrap may leave any but the first, so
// headings.stet, dividers.stet and page_numbers.stet judge which are real.

import unicode
import ./numbers { is_roman }
import ./spans { Span, is_line_break }
import ./tokens { Token, is_dash_char, is_space, run_end, space_end }
import ./words {
  is_among, is_dash, is_mark, phrase_end, starts_line, starts_with_digit, vocabulary, word_at,
}

const list_headings: List<Text> = [
  "references cited",
  "references",
  "reference list",
  "bibliography",
  "selected bibliography",
  "works cited",
  "works consulted",
  "literature cited",
  "sources",
  "further reading",
  "reading list",
  "readings",
  "required reading",
  "required readings",
]

pub const syllabus_words = vocabulary("lecture session unit week")

const max_page_digits = 4

// Returns how many tokens there are in a first line such as "References" or "## 7. Bibliography:".
pub fn heading_size(tokens: [Token]) -> Size {
  claim result <= tokens.size

  var size: Size = min(1, tokens.size)
  while size < tokens.size and not starts_line(tokens, size) { size += 1 }

  var start: Size = 0, end = size
  while start < end and (is_mark(tokens, start, "#*.") or starts_with_digit(tokens, start)) {
    start += 1
  }

  while start < end and is_mark(tokens, end - 1, ":*") { end -= 1 }
  if phrase_end(tokens[..end], start, list_headings) == end { size } else { 0 }
}

// Returns where the line that starts at `at` ends, if it has the form of a syllabus's heading.
pub fn heading_end(tokens: [Token], at: Size) -> Size? {
  claim if result is some(end) {
    at < end <= tokens.size
      and starts_line(tokens, at)
      and every inside in at + 1..end { not starts_line(tokens, inside) }
  }

  if not is_among(tokens, at, syllabus_words) or not starts_line(tokens, at) { return none }
  var end = at + 1
  while end < tokens.size and not starts_line(tokens, end) { end += 1 }
  if has_number_and_topic(tokens[at + 1..end]) { end } else { none }
}

fn has_number_and_topic(rest: [Token]) -> Bool {
  word_at(rest, 0) is some(number)
    and number.bytes.all(byte => byte.is_digit())
    and (rest.size == 1 or is_mark(rest, 1, ":") or is_dash(rest, 1))
    and not rest.any(token => token.text.has('.'))
}

// Returns where the line that starts at `at` ends, if it's only dashes, perhaps around a numeral.
pub fn divider_end(tokens: [Token], at: Size) -> Size? {
  if not is_dash(tokens, at) or not starts_line(tokens, at) { return none }
  var end = at + 1, has_numeral = false
  while end < tokens.size and not starts_line(tokens, end) {
    if not is_dash(tokens, end) {
      if has_numeral or not is_numeral(tokens, end) { return none }
      has_numeral = true
    }

    end += 1
  }

  is_bullet = end == at + 1 and tokens[at].text is "-" | "–"
  if is_dash(tokens, end - 1) and not is_bullet { end } else { none }
}

fn is_numeral(tokens: [Token], at: Size) -> Bool {
  word_at(tokens, at)?.to_u64() is not none or is_roman(tokens, at, "ivxlcdmIVXLCDM")
}

// Returns the lines with a page number's form, without the white space around them.
pub fn find_numbered_lines(text: Str) -> List<Span> {
  claim every line in result { is_numbered(text, line) }

  var found = List<Span>(), at: Size = 0
  while at < text.size {
    start = space_end(text, at)
    at = run_end(text, start, c => not is_line_break(c))
    (line, _) = unicode.split_suffix_where(text[start..at], is_space)
    if has_page_form(line) { found.push(Span { start, end: start + line.size }) }
  }

  found
}

fn has_page_form(line: Str) -> Bool {
  is_short_number(line) or is_between_dashes(line) or is_after_page(line)
}

// Such as "- 7 -".
fn is_between_dashes(line: Str) -> Bool {
  (open, rest) = unicode.split_prefix_where(line, is_dash_char)
  (inside, close) = unicode.split_suffix_where(rest, is_dash_char)
  [open, close].all(dash => dash.char_count() == 1 and dash != "_")
    and is_short_number(unicode.trim_where(inside, is_space))
}

// Such as "Page 3 of 12". But "page3" may be the end of a link.
fn is_after_page(line: Str) -> Bool {
  if not line.first_bytes("page".size).equals_no_case_ascii("page") { return false }
  match unicode.split_where(line.lower_ascii(), is_space).filter(word => not word.is_empty()) {
    ["page", number] => is_short_number(number)
    ["page", number, "of", total] => is_short_number(number) and is_short_number(total)
    else => false
  }
}

pub fn is_short_number(word: Str) -> Bool {
  1 <= word.size <= max_page_digits and word.bytes.all(byte => byte.is_digit())
}

pub fn is_lone_number(tokens: [Token], at: Size) -> Bool {
  starts_line(tokens, at)
    and (at + 1 == tokens.size or starts_line(tokens, at + 1))
    and is_short_number(word_at(tokens, at) else "")
}

// Whether the span is a piece of the text that has a page number's form.
pub spec fn is_numbered(text: Str, line: Span) -> Bool {
  line.start <= line.end
    and text.slice(line.start, line.end) is some(words)
    and has_page_form(words)
}
