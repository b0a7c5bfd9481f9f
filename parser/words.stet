// Small questions about tokens. One that takes an Int for its position answers no if that's out of
// range, so that callers can look ahead and behind freely. numbers.stet has those about numbers.

import unicode
import ./tokens { Token }

// Makes a vocabulary from lower-case words with spaces between them.
pub fn vocabulary(words: Str) -> Set<Text> { Set.of(words.words().map(word => word.lower_ascii())) }

const linking_words = vocabulary("also and at by cf for from in of on see the to with")

pub const meeting_words = vocabulary("conf conference meeting proc proceedings symposium workshop")

// These may be part of a family name, as in "van der Berg".
pub const particles = vocabulary("""
  van von vom der den de del della dell di da das do dos du la le les el al ten ter te zu zur bin ibn
  ben af av op 't van't y
  """)

pub fn word_at(tokens: [Token], at: Int) -> Str? {
  token = try tokens.get(at)
  if token.kind is :word { token.text } else { none }
}

// The case of the word doesn't matter. The "in" below "a.org/log-" isn't a word.
pub fn is_among(tokens: [Token], at: Int, words: Set<Text>) -> Bool {
  tokens.get(at) is some(token) and token.kind is not :link and words.has(token.key)
}

// Whether the token is one of the characters of `marks`.
pub fn is_mark(tokens: [Token], at: Int, marks: Str) -> Bool {
  claim result == (tokens.get(at)?.kind is some(:mark(mark)) and any c in marks.chars { c == mark })

  some(:mark(mark)) = tokens.get(at)?.kind else return false
  for c in marks.chars {
    if c == mark { return true }
  }

  false
}

pub fn is_bracket(token: Token) -> Bool { token.kind is :mark('(' | ')' | '[' | ']') }

pub fn is_dash(tokens: [Token], at: Int) -> Bool { tokens.get(at)?.kind is some(:dash) }

pub fn is_link(tokens: [Token], at: Int) -> Bool { tokens.get(at)?.kind is some(:link) }

// Neither is prose, and either may follow an entry's last field.
pub fn is_link_or_divider(tokens: [Token], at: Int) -> Bool {
  tokens.get(at)?.kind is some(:link | :divider)
}

// Whether the token has no white space before it.
pub fn touches(tokens: [Token], at: Int) -> Bool { tokens.get(at)?.gap is some(:touching) }

pub fn starts_line(tokens: [Token], at: Size) -> Bool {
  at == 0 or tokens.get(at)?.gap is some(:new_line | :blank_line)
}

pub fn ends_line(tokens: [Token], end: Size) -> Bool {
  end == tokens.size or starts_line(tokens, end)
}

pub fn is_on_one_line(tokens: [Token], start: Size, end: Size) -> Bool {
  for at in start + 1..end {
    if starts_line(tokens, at) { return false }
  }

  true
}

// Returns where the next white space is.
pub fn word_end(tokens: [Token], start: Size) -> Size {
  claim start < result

  var end = start + 1
  while touches(tokens, end) { end += 1 }
  end
}

pub fn has_digit(tokens: [Token], at: Int) -> Bool {
  word_at(tokens, at) is some(word) and word.bytes.any(byte => byte.is_digit())
}

pub fn starts_with_digit(tokens: [Token], at: Int) -> Bool {
  first_char(tokens, at) is some(c) and c.is_digit()
}

pub fn starts_lower(tokens: [Token], at: Int) -> Bool {
  first_char(tokens, at) is some(c) and unicode.is_lower(c)
}

// A word in a script that has no capitals counts too.
pub fn is_capitalized(tokens: [Token], at: Int) -> Bool {
  first_char(tokens, at) is some(c) and unicode.is_letter(c) and not unicode.is_lower(c)
}

fn first_char(tokens: [Token], at: Int) -> Char? {
  var word = try word_at(tokens, at)
  word.next_char()
}

pub fn letter_count(tokens: [Token], at: Int) -> Int { tokens.get(at)?.letter_count else 0 }

// Whether the word is all capitals, and has no more than `max_letters` of them.
pub fn is_capitals(tokens: [Token], at: Int, max_letters: Int) -> Bool {
  word = word_at(tokens, at) else return false
  is_capitalized(tokens, at)
    and not has_digit(tokens, at)
    and letter_count(tokens, at) <= max_letters
    and word.char_list().all(c => unicode.is_upper(c) or not unicode.is_letter(c))
}

// Whether the token joins what's before it to what's after it, as a comma does.
pub fn is_joint(tokens: [Token], at: Int) -> Bool {
  is_mark(tokens, at, ",;:&(") or is_dash(tokens, at) or is_and(tokens, at)
}

// Not "und" or "et", which only join names once a style is reading them.
pub fn is_and(tokens: [Token], at: Int) -> Bool {
  tokens.get(at) is some(token) and token.kind is :word and token.key == "and"
}

// A name after such a word is part of a sentence, as in "Comment on Smith, J.".
pub fn is_linking_word(tokens: [Token], at: Int) -> Bool {
  is_among(tokens, at, linking_words) and not is_capitals(tokens, at, 2)  // As in "Toronto, ON".
}

// Such as "In Proceedings of CHI", which would pass for an organization.
pub fn starts_with_in(tokens: [Token], at: Size) -> Bool {
  tokens[at].text == "In" and is_capitalized(tokens, at + 1)
}

// Such as "//a.org", "cats/dogs" or "A.org/b". But "Amazon.com" and "ISO/IEC" may start an entry.
pub fn is_path(word: [Token]) -> Bool {
  has_host = word.find_where(token => token.kind is :mark('/')) is some(slash)
    and (starts_lower(word, 0) or is_mark(word, slash - 2, "."))

  has_host
    or is_mark(word, 0, "/.")
    or is_mark(word, word.size - 1, "/")
    or (is_dash(word, 0) and word_at(word, 1) is not none)
}

// Returns the position after the period that's at `at`, or `at` if there's none.
pub fn after_period(tokens: [Token], at: Size) -> Size {
  if is_mark(tokens, at, ".") { at + 1 } else { at }
}

// Returns the last token before `end`, or the one before that if it's a closing quote. A sentence's
// mark may be inside its quotes.
pub fn last_before_quote(tokens: [Token], end: Int) -> Int {
  if is_mark(tokens, end - 1, `"'`) { end - 2 } else { end - 1 }
}

// It may be inside a closing quote.
pub fn is_period(tokens: [Token], at: Int) -> Bool {
  is_mark(tokens, last_before_quote(tokens, at + 1), ".")
}

// Passes over inner quotations, and the apostrophe in "the students’ view".
pub fn closing_quote(tokens: [Token], start: Size) -> Size? {
  var depth = 1
  for at in start + 1..tokens.size {
    if tokens[at].kind != tokens[start].kind { continue }
    if not touches(tokens, at) and touches(tokens, at + 1) {
      depth += 1
      continue
    }

    is_apostrophe = is_mark(tokens, at, "'")
      and tokens[at - 1].key.ends_with("s")
      and word_at(tokens, at + 1) is not none
    if not is_apostrophe { depth -= 1 }
    if depth == 0 { return at }
  }

  none
}

// Returns where the first of the phrases that's at `at` ends. A phrase has a space between each two
// of its tokens, as in "et al .".
pub fn phrase_end(tokens: [Token], at: Size, phrases: [Text]) -> Size? {
  claim if result is some(end) {
    every position in at..end {
      tokens.get(position) is some(token)
        and any phrase in phrases { phrase.word_list().has(token.key) }
    }
  }

  for phrase in phrases {
    var end = at, matches = true
    for expected in phrase.words() {
      matches = tokens.get(end) is some(token) and token.key == expected
      if not matches { break }
      end += 1
    }

    if matches { return end }
  }

  none
}
