// Recognizes an edition, such as "2nd ed.", "Rev. and enl. ed." or "Second Edition".

import ./periods { is_abbreviation, is_initial }
import ./tokens { Token }
import ./words {
  after_period, has_digit, is_among, is_capitalized, is_mark, letter_count, starts_lower,
  starts_with_digit, vocabulary, word_at,
}

pub const edition_words = vocabulary("ed edn edition")

const describing_words = vocabulary("""
  first second third fourth fifth sixth seventh eighth ninth tenth eleventh twelfth
  abr abridged corr corrected enl enlarged exp expanded new repr rev revised updated
  """)

// With one of these, the words are a title's, as in "New Essays on Higher Ed.".
const title_words = vocabulary("for in of on the to")

// This is enough for "3rd rev. and enl. U.S. ed.".
const max_edition_tokens = 12

// And this for "Bilingual and annotated ed.".
const max_edition_name_words = 3

// Returns where the edition that starts at `start` ends, before any period of its last word.
pub fn edition_end(tokens: [Token], start: Size) -> Size? {
  is_ordinal = starts_with_digit(tokens, start) and letter_count(tokens, start) > 0
  word = try if is_ordinal or is_among(tokens, start, describing_words) {
    described_edition_word(tokens, start)
  } else {
    named_edition_word(tokens, start)
  }

  // As in "3rd ed., rev. and enl.".
  var end = word + 1
  loop {
    joint = after_period(tokens, end)
    is_joined = is_mark(tokens, joint, ",") or word_at(tokens, joint) == "and"
    is_described = starts_lower(tokens, joint + 1) and is_among(tokens, joint + 1, describing_words)
    if not is_joined or not is_described { return end }
    end = joint + 2
  }
}

// The same for a pattern's <edition>, which keeps the period of its "ed.".
pub fn edition_ends(tokens: [Token], start: Size) -> List<Size> {
  end = edition_end(tokens, start) else return []
  if is_abbreviation(tokens, end - 1) { [after_period(tokens, end)] } else { [end] }
}

// Such as "2nd ed.".
pub fn starts_edition(tokens: [Token], at: Size) -> Bool {
  starts_with_digit(tokens, at) and is_among(tokens, at + 1, edition_words)
}

// Other words may come before the "ed.", as in "50th anniversary ed." and "1st Amer. ed.".
fn described_edition_word(tokens: [Token], start: Size) -> Size? {
  var at = start
  while at < start + max_edition_tokens and could_be_in_edition(tokens, at) {
    if is_among(tokens, at, edition_words) { return at }
    is_shortened = is_initial(tokens, at) or tokens[at].key == "rev" or starts_lower(tokens, at + 2)
    at = if is_shortened { after_period(tokens, at + 1) } else { at + 1 }
  }

  none
}

// Such as "Norton Critical ed.". The "ed." has to be in lower case, or "Higher Ed." would be one.
fn named_edition_word(tokens: [Token], start: Size) -> Size? {
  if not is_capitalized(tokens, start) { return none }
  for at in start + 1..=start + max_edition_name_words {
    if not could_be_in_edition(tokens, at - 1) or has_digit(tokens, at - 1) { break }
    if is_among(tokens, at, edition_words) and starts_lower(tokens, at) { return at }
  }

  none
}

fn could_be_in_edition(tokens: [Token], at: Size) -> Bool {
  word_at(tokens, at) is not none and not is_among(tokens, at, title_words)
}
