// Recognizes a credit, which is a sentence that starts "Translated by" or "Edited by".

import ./note_words { starts_note }
import ./periods { ends_sentence, is_abbreviation, is_initial }
import ./places { max_place_tokens, starts_imprint }
import ./tokens { Token }
import ./words { is_among, is_capitalized, is_mark, last_before_quote, starts_lower, vocabulary }

const credit_words = vocabulary("edited translated")

pub fn starts_credit(tokens: [Token], at: Int) -> Bool {
  stop = last_before_quote(tokens, at)
  is_mark(tokens, stop, ".?!")
    and is_among(tokens, at, credit_words)
    and is_capitalized(tokens, at)
    and tokens.get(at + 1)?.key == "by"
}

// Whether the text from `start` is a credit's names, and they go on past `end`, as "J. Strachey"
// and "Gates Jr. and Li" do past their periods.
pub fn cuts_credit(tokens: [Token], start: Size, end: Size) -> Bool {
  period = if is_mark(tokens, end - 1, ".") { end - 1 } else { end }
  if not is_mark(tokens, period, ".") or not starts_credit(tokens, start - 2) { return false }

  next = period + 1
  if starts_credit(tokens, next) or starts_note(tokens, next) { return false }
  if starts_lower(tokens, next) { return is_abbreviation(tokens, period - 1) }
  is_initial(tokens, period - 1)
    and is_capitalized(tokens, next)
    and not starts_imprint(tokens, next)
}

// Whether a sentence such as "Paris: Gallimard." starts here, with a credit after it. That credit
// doesn't follow the title.
pub fn starts_credited_imprint(tokens: [Token], start: Size) -> Bool {
  if not is_mark(tokens, start - 1, ".?!") or not starts_imprint(tokens, start) { return false }

  // A publisher's name is no longer than its place may be.
  for at in start + 1..start + 2 * max_place_tokens {
    if starts_credit(tokens, at) { return true }
    if ends_sentence(tokens, at - 1) { break }
  }

  false
}
