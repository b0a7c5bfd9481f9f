// Positions in the caller's text.

import unicode

// This is the parser's only import of a later module. `unwrapped` has to know a page number, and a
// type's methods have to be in its own module.
import ./own_numbers { without_page_numbers }

// The bytes of a text from `start` up to but not including `end`.
pub data Span { start: Size, end: Size }

const soft_hyphen = "\u{ad}"

// Returns the span exactly as it's written. `text` has to be the text that was parsed.
pub fn Span.raw(self, text: Str) -> Str {
  from text
  require @fits_in(text)

  text[@start..@end]
}

// Returns the span on one line, with single spaces, and without any page number that it runs
// across. `text` has to be the text that was parsed.
// A hyphen at the end of a line is kept, since "self-" and "infor-" can't be told apart.
pub fn Span.unwrapped(self, text: Str) -> Text {
  require @fits_in(text)

  unwrap(without_page_numbers(@raw(text)))
}

pub fn unwrap(lines: Str) -> Text {
  var joined = "", is_inside_word = true
  for line in unicode.split_where(lines, is_line_break) {
    words = unicode.words(line)
    for index, word in words {
      // The hyphen in "pre- and post-war" stands for the rest of its word.
      is_suspended = word is "and" | "or" | "und" and joined.ends_with("-")
      if index > 0 or not is_inside_word or is_suspended { joined.push(' ') }
      joined.add(word)
    }

    if words.last() is some(last) { is_inside_word = is_broken_off(last) }
  }

  joined.replace(soft_hyphen, "")
}

// Returns the span with no white space, which is how a wrapped DOI or URL should be read.
pub fn Span.joined(self, text: Str) -> Text {
  require @fits_in(text)

  without_spaces(@unwrapped(text))
}

pub fn without_spaces(line: Str) -> Text {
  line.replace(" ", "").replace("\u{200b}", "").replace("\u{feff}", "")
}

pub fn Span.fits_in(self, text: Str) -> Bool { text.slice(@start, @end) is not none }

fn is_broken_off(word: Str) -> Bool {
  word.char_count() > 1 and word.char_list().last() is some('-' | '‐' | '–' | '—' | '\u{ad}')
}

pub fn is_line_break(c: Char) -> Bool {
  c is '\n' | '\r' | '\u{b}' | '\u{c}' | '\u{85}' | '\u{2028}' | '\u{2029}'
}

// Whether the span is some whole characters of the text, so that `raw` returns them.
pub spec fn Span.is_piece_of(self, text: Str) -> Bool {
  @start < @end <= text.size and text.is_boundary(@start) and text.is_boundary(@end)
}

pub spec fn Span.holds(self, at: Int) -> Bool { @start <= at < @end }

pub spec fn Span.covers(self, inner: Span) -> Bool { @start <= inner.start and inner.end <= @end }
