// Recognizes the start of a note on where a work can be found, such as "Retrieved from …".
// notes.stet finds how far one goes.

import ./access_dates { access_phrase_end }
import ./tokens { Token }
import ./words {
  after_period, is_among, is_capitalized, is_capitals, is_link_or_divider, is_mark,
  starts_with_digit, vocabulary,
}

// These start a note on where the work can be found.
const note_words = vocabulary("""
  accessed available doi epub isbn issn pmcid pmid retrieved url viewed
  """)

// Whether a note such as "Retrieved from …" or a link starts here, perhaps after a comma.
pub fn starts_note(tokens: [Token], at: Size) -> Bool {
  start = if is_mark(tokens, at, ",") { at + 1 } else { at }
  is_link_or_divider(tokens, start)
    or is_note_word(tokens, start)
    or (is_mark(tokens, start, ";([") and access_phrase_end(tokens, start + 1) is not none)
}

// Such words also start real names, as in "Retrieved Memories", so what follows has to agree.
pub fn is_note_word(tokens: [Token], at: Size) -> Bool {
  if access_phrase_end(tokens, at) is not none { return true }
  if not is_among(tokens, at, note_words) { return false }
  not is_capitalized(tokens, at + 1)
    or starts_with_digit(tokens, after_period(tokens, at + 2))
    or is_capitals(tokens, at, 5)
}

// Whether nothing is left but a period and notes.
pub fn closes_entry(tokens: [Token], end: Size) -> Bool {
  next = after_period(tokens, end)
  next == tokens.size or starts_note(tokens, next)
}
