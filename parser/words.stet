// Small questions about tokens. Each takes any position, and answers no for one that's out of
// range, so that callers can look ahead and behind freely.

import unicode
import ./tokens { Token }

// Makes a vocabulary from lower-case words with spaces between them.
pub fn vocabulary(words: Str) -> Set<Text> { Set.of(words.words().map(word => word.lower_ascii())) }

pub const meeting_words = vocabulary("conf conference meeting proc proceedings symposium workshop")

pub fn word_at(tokens: [Token], at: Int) -> Str? {
  token = try tokens.get(at)
  if token.kind is :word { token.text } else { none }
}

// The case of the word doesn't matter. The "in" below "a.org/log-" isn't a word.
pub fn is_among(tokens: [Token], at: Int, words: Set<Text>) -> Bool {
  tokens.get(at) is some(token) and token.kind is not :link and words.has(token.key)
}

// Whether the token is one of the characters of `marks`.
pub fn is_mark(tokens: [Token], at: Int, marks: Str) -> Bool {
  claim result == (tokens.get(at)?.kind is some(:mark(mark)) and any c in marks.chars { c == mark })

  some(:mark(mark)) = tokens.get(at)?.kind else return false
  for c in marks.chars {
    if c == mark { return true }
  }

  false
}

pub fn is_bracket(token: Token) -> Bool { token.kind is :mark('(' | ')' | '[' | ']') }

pub fn is_dash(tokens: [Token], at: Int) -> Bool { tokens.get(at)?.kind is some(:dash) }

pub fn is_link(tokens: [Token], at: Int) -> Bool { tokens.get(at)?.kind is some(:link) }

// Whether the token has no white space before it.
pub fn touches(tokens: [Token], at: Int) -> Bool { tokens.get(at)?.gap is some(:touching) }

pub fn has_digit(tokens: [Token], at: Int) -> Bool {
  word_at(tokens, at) is some(word) and word.bytes.any(byte => byte.is_digit())
}

pub fn starts_with_digit(tokens: [Token], at: Int) -> Bool {
  first_char(tokens, at) is some(c) and c.is_digit()
}

pub fn starts_lower(tokens: [Token], at: Int) -> Bool {
  first_char(tokens, at) is some(c) and unicode.is_lower(c)
}

// A word in a script that has no capitals counts too.
pub fn is_capitalized(tokens: [Token], at: Int) -> Bool {
  first_char(tokens, at) is some(c) and unicode.is_letter(c) and not unicode.is_lower(c)
}

fn first_char(tokens: [Token], at: Int) -> Char? {
  var word = try word_at(tokens, at)
  word.next_char()
}

pub fn letter_count(tokens: [Token], at: Int) -> Int { tokens.get(at)?.letter_count else 0 }

// Whether the word is all capitals, and has no more than `max_letters` of them.
pub fn is_capitals(tokens: [Token], at: Int, max_letters: Int) -> Bool {
  word = word_at(tokens, at) else return false
  is_capitalized(tokens, at)
    and not has_digit(tokens, at)
    and letter_count(tokens, at) <= max_letters
    and word.char_list().all(c => unicode.is_upper(c) or not unicode.is_letter(c))
}

// Returns the position after the period that's at `at`, or `at` if there's none.
pub fn after_period(tokens: [Token], at: Size) -> Size {
  if is_mark(tokens, at, ".") { at + 1 } else { at }
}

// Returns where the first of the phrases that's at `at` ends. A phrase has a space between each two
// of its tokens, as in "et al .".
pub fn phrase_end(tokens: [Token], at: Size, phrases: [Text]) -> Size? {
  claim if result is some(end) {
    every position in at..end {
      tokens.get(position) is some(token)
        and any phrase in phrases { phrase.word_list().has(token.key) }
    }
  }

  for phrase in phrases {
    var end = at, matches = true
    for expected in phrase.words() {
      matches = tokens.get(end) is some(token) and token.key == expected
      if not matches { break }
      end += 1
    }

    if matches { return end }
  }

  none
}
