// Cuts a text into words and marks. All later work is on these, so that wrapping can't affect it.

import unicode
import ./spans { Span, is_line_break }

// A word is a run of letters and digits, and a dash is a run of hyphens, dashes or underscores.
// A link is a URL or a DOI, or one line's piece of it. A mark is any other character, with curly
// quotes made straight. The tokenizer makes no divider: that's the last dash of a dividing line,
// once `fold_dividers` has moved it onto the line above.
pub type Kind = word | link | dash | mark(Char) | divider

// The white space before a token.
pub type Gap = touching | space | new_line | blank_line

pub data Token {
  text: Str,
  span: Span,
  kind: Kind,
  gap: Gap,
  indent: Size,       // The width of the white space before the token, on its own line.
  key: Text,          // The text in lower case, for looking it up.
  letter_count: Int,  // This is 0 for anything but a word.
}

// A list's tokens from `start` up to but not including `end`.
pub data Run { start: Size, end: Size }

// What to read otherwise than it's written, by the byte at which it starts.
pub data Mends {
  // A link starts here, though its own line may not show that.
  link_starts: Set<Size> = Set(),
  // A link goes on here from the line above, so the token touches the one before it.
  link_rests: Set<Size> = Set(),
  // A whole line to leave out, with where its text ends.
  skipped_lines: Map<Size, Size> = Map(),
  // The blank lines above this token don't count.
  single_breaks: Set<Size> = Set(),
}

pub fn leaving_out(lines: [Span]) -> Mends {
  Mends { skipped_lines: Map.of(lines, line => (line.start, line.end)) }
}

const tab_width = 8

pub fn tokenize(text: Str, mends: Mends = Mends {}) -> List<Token> {
  claim are_pieces_of(result, text) and are_in_order(result)
  claim every token in result { token.is_true_to(text) }
  claim every token in result { not mends.skipped_lines.has(token.span.start) }
  claim every at in 0..text.size {
    if is_visible(text, at) { is_in_a_token(result, at) or mends.skips(at) }
  }

  var tokens = List<Token>(), at: Size = 0
  while at < text.size {
    invariant every token in tokens { token.span.end <= at }
    invariant every token in tokens { token.is_true_to(text) }

    (start, skipped_count) = next_start(text, at, mends)
    if start == text.size { break }

    is_rest = mends.link_rests.has(start)
    is_link = mends.link_starts.has(start) or (is_rest and tokens.last()?.kind is some(:link))
    (kind, end) = scan(text, start, is_link)
    space = if is_rest { "" } else { text[at..start] }
    gap: Gap = if is_rest { :touching } else { gap_of(space, skipped_count) }
    tokens.push(Token {
      text: text[start..end],
      span: Span { start, end },
      kind,
      gap: if gap is :blank_line and mends.single_breaks.has(start) { :new_line } else { gap },
      indent: indent_of(space),
      key: text[start..end].lower_ascii(),
      letter_count: if kind is :word {
        text[start..end].char_list().count(unicode.is_letter)
      } else {
        0
      },
    })

    at = end
  }

  tokens
}

// Returns where the next token starts, and how many lines are skipped on the way.
fn next_start(text: Str, from: Size, mends: Mends) -> (Size, Int) {
  require from <= text.size
  claim from <= result.0 <= text.size and not mends.skipped_lines.has(result.0)
  claim every at in from..result.0 {
    if is_visible(text, at) { mends.skips(at) }
  }

  var start = space_end(text, from), count = 0
  while mends.skipped_lines.get(start) is some(end) {
    if end <= start { panic("a skipped line has some text") }
    start = space_end(text, end)
    count += 1
  }

  (start, count)
}

// Returns the kind of the token that begins at `start`, and where it ends.
fn scan(text: Str, start: Size, is_link: Bool) -> (Kind, Size) {
  claim start < result.1
  claim is_of_kind(text, start, result.1, result.0)

  first = char_at(text, start) else panic("a token starts inside the text")
  next = start + first.utf8_size()
  if is_link or starts_link(text[start..]) {
    return (:link, run_end(text, next, c => not is_space(c)))
  }

  if is_dash_char(first) { return (:dash, run_end(text, next, is_dash_char)) }
  if not is_word_char(first) { return (:mark(straightened(first)), next) }

  // An apostrophe between letters, as in O'Brien, is part of the word and not a closing quote.
  var end = run_end(text, next, is_word_char)
  while char_at(text, end) is some(mark) and straightened(mark) == '\'' {
    after = end + mark.utf8_size()
    if not (char_at(text, after) is some(letter) and unicode.is_letter(letter)) { break }
    end = run_end(text, after, is_word_char)
  }

  (:word, end)
}

fn char_at(text: Str, at: Size) -> Char? { text.bytes.decode_char(at)?.0 }

pub fn run_end(text: Str, start: Size, belongs: fn(Char) -> Bool) -> Size {
  var end = start
  while char_at(text, end) is some(c) and belongs(c) { end += c.utf8_size() }
  end
}

pub fn space_end(text: Str, start: Size) -> Size {
  require start <= text.size
  claim start <= result <= text.size
  claim every at in start..result { not is_visible(text, at) }

  var end = start
  while text.bytes.decode_char(end) is some((c, size)) and is_space(c) { end += size }

  end
}

pub fn starts_link(rest: Str) -> Bool {
  has_scheme = ["http://", "https://", "ftp://", "www.", "doi:", "doi.org/"].any(prefix => {
    rest.first_bytes(prefix.size).equals_no_case_ascii(prefix)
  })

  has_scheme or is_bare_doi(rest.bytes)
}

// Such as 10.1000/182.
pub fn is_bare_doi(rest: [u8]) -> Bool {
  registrant = rest.strip_prefix("10.") else return false
  end = registrant.find_where(byte => not byte.is_digit()) else return false
  end >= 4 and registrant[end] == '/'
}

// Pasted text often has a zero-width space or a byte order mark in it.
pub fn is_space(c: Char) -> Bool { c.is_space() or c is '\u{200b}' | '\u{feff}' }

pub fn is_dash_char(c: Char) -> Bool {
  c is '-' | '_' | '\u{2010}'..='\u{2015}' | '−' | '─' | '⸺' | '⸻'
}

fn is_word_char(c: Char) -> Bool {
  if unicode.is_letter(c) or unicode.is_digit(c) { return true }
  c is '\u{ad}' | '\u{200c}' | '\u{200d}' or unicode.category(c).label.starts_with("M")
}

table straightened(c: Char) -> Char {
  '“' or '”' or '„' => '"'
  '‘' or '’'        => '\''
  else              => c
}

// Each line that's skipped in the space takes one line break with it.
fn gap_of(space: Str, skipped_count: Int) -> Gap {
  var breaks = -skipped_count, previous: Char = ' '
  for c in space.chars {
    if is_line_break(c) and not (previous == '\r' and c == '\n') { breaks += 1 }
    previous = c
  }

  match breaks {
    0 => if space.is_empty() or (skipped_count > 0 and indent_of(space) == 0) {
      :touching
    } else {
      :space
    }
    1 => :new_line
    else => :blank_line
  }
}

fn indent_of(space: Str) -> Size {
  var width: Size = 0
  for c in space.chars {
    if is_line_break(c) {
      width = 0
    } else if c.is_space() {
      width += if c == '\t' { tab_width } else { 1 }
    }
  }

  width
}

// Whether a character other than white space starts at this byte.
pub spec fn is_visible(text: Str, at: Int) -> Bool {
  text.bytes.decode_char(at) is some((c, _))
    and not c.is_space()
    and c is not '\u{200b}' | '\u{feff}'
}

pub spec fn Mends.skips(self, at: Int) -> Bool {
  any start, end in @skipped_lines { start <= at < end }
}

// Whether the token says what's written at its span.
pub spec fn Token.is_true_to(self, text: Str) -> Bool {
  @span.is_piece_of(text)
    and @text == text[@span.start..@span.end]
    and @key == @text.lower_ascii()
    and is_of_kind(text, @span.start, @span.end, @kind)
}

// A mark is just that character, or a curly quote for a straight one, and a dash holds only dashes.
spec fn is_of_kind(text: Str, start: Int, end: Int, kind: Kind) -> Bool {
  match kind {
    :word | :link => true
    :divider => false
    :mark(mark) => text.bytes.decode_char(start) is some((c, size))
      and end == start + size
      and (c == mark or (mark == '"' and c is '“' | '”' | '„') or (mark == '\'' and c is '‘' | '’'))
    :dash => every at in start..end {
      if text.bytes.decode_char(at) is some((c, _)) {
        c is '-' | '_' | '‐'..='―' | '−' | '─' | '⸺' | '⸻'
      }
    }
  }
}

pub spec fn is_in_a_token(tokens: [Token], at: Int) -> Bool {
  any token in tokens { token.span.holds(at) }
}

pub spec fn are_pieces_of(tokens: [Token], text: Str) -> Bool {
  every token in tokens { token.span.is_piece_of(text) }
}

pub spec fn are_in_order(tokens: [Token]) -> Bool {
  every j, token in tokens {
    token.span.start < token.span.end and every i in 0..j { tokens[i].span.end <= token.span.start }
  }
}
