// Recognizes a sentence that starts "Translated by" or "Edited by", so that matching can stop a
// title or a venue there. This is for a style that spells those words out in a pattern.

import ./credit_words { sentence_openings }
import ./note_words { starts_note }
import ./periods { ends_sentence, is_abbreviation, is_initial }
import ./places { max_place_tokens, starts_imprint }
import ./tokens { Token }
import ./words { is_capitalized, is_mark, last_before_quote, phrase_end, starts_lower }

pub fn starts_credit(tokens: [Token], at: Int) -> Bool {
  stop = last_before_quote(tokens, at)
  is_mark(tokens, stop, ".?!")
    and is_capitalized(tokens, at)
    and phrase_end(tokens, at, sentence_openings) is not none
}

// Whether the text from `start` is a credit's names, and they go on past `end`, as "J. Strachey"
// and "Gates Jr. and Li" do past their periods.
pub fn cuts_credit(tokens: [Token], start: Size, end: Size) -> Bool {
  period = if is_mark(tokens, end - 1, ".") { end - 1 } else { end }
  if not is_mark(tokens, period, ".") or not starts_credit(tokens, start - 2) { return false }

  next = period + 1
  if starts_credit(tokens, next) or starts_note(tokens, next) { return false }
  if starts_lower(tokens, next) { return is_abbreviation(tokens, period - 1) }
  is_initial(tokens, period - 1)
    and is_capitalized(tokens, next)
    and not starts_imprint(tokens, next)
}

// Whether a sentence such as "Paris: Gallimard." starts here, with a credit after it. That credit
// doesn't follow the title.
pub fn starts_credited_imprint(tokens: [Token], start: Size) -> Bool {
  if not is_mark(tokens, start - 1, ".?!") or not starts_imprint(tokens, start) { return false }

  // A publisher's name is no longer than its place may be.
  for at in start + 1..start + 2 * max_place_tokens {
    if starts_credit(tokens, at) { return true }
    if ends_sentence(tokens, at - 1) { break }
  }

  false
}
