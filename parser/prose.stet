// Judges where free text, such as a title or a venue, can start and end. A period is the hard case,
// since it may end a field, an abbreviation or a sentence inside a title.

import ./doubts {
  closing_numbers_doubt, misplaced_period_doubt, second_bracket_doubt, sentence_elsewhere_doubt,
  sentence_in_title_doubt, shortened_end_doubt, venue_in_title_doubt,
}
import ./editions { starts_edition }
import ./note_words { closes_entry, is_note_word }
import ./numbers { is_month, is_year, number_labels }
import ./periods {
  ends_sentence, is_abbreviation, is_dotted, is_in_shortened_name, is_initial,
  is_venue_abbreviation, leading_abbreviations,
}
import ./places { starts_imprint }
import ./tokens { Token }
import ./words {
  after_period, closing_quote, has_digit, is_among, is_capitalized, is_capitals, is_dash, is_link,
  is_mark, last_before_quote, letter_count, starts_lower, starts_with_digit, touches, vocabulary,
  word_at,
}

pub type Prose = title | venue | other

const volume_labels = vocabulary("vol vols")
const issue_labels = vocabulary("no nos issue")

// An article's number stands in for its pages.
const page_labels = vocabulary("p pp article")

// And this for the start of "IEEE Trans. Comput. Aided Des. Integr. Circuits Syst.".
const max_journal_tokens = 12

pub fn can_start(tokens: [Token], at: Size, prose: Prose) -> Bool {
  if is_link(tokens, at) or is_dash(tokens, at) or is_mark(tokens, at, ".,;:)]") { return false }
  if prose is :title { return not is_last_initial(tokens, at) }
  if is_note_word(tokens, at) { return false }
  if prose is :other { return true }

  // Without these tests, an edition or the numbers after a missing venue would be taken for one.
  is_number_label = is_among(tokens, at, number_labels) and is_mark(tokens, at + 1, ".")
  is_wordy = letter_count(tokens, at) > 0 and not starts_with_digit(tokens, at)
  is_numbered_name = starts_with_digit(tokens, at)
    and (letter_count(tokens, at) > 1 or is_capitalized(tokens, at + 1))

  (is_wordy or is_numbered_name) and not is_number_label and not starts_edition(tokens, at)
}

// Whether the word is a lower-case "in" just after a quoted title, and not as in "in-Training".
pub fn is_lower_in(tokens: [Token], at: Int) -> Bool {
  claim if result { tokens.get(at) is some(token) and token.text == "in" }

  quote = if is_mark(tokens, at - 1, ",.") { at - 2 } else { at - 1 }
  word_at(tokens, at) == "in"
    and is_mark(tokens, quote, `"'`)
    and not (is_dash(tokens, at + 1) and touches(tokens, at + 1))
}

// Such an "in" shows that a venue is next, even one that starts as "2019 5th Conference" does.
pub fn can_start_after_in(tokens: [Token], at: Size) -> Bool {
  word = if is_mark(tokens, at - 1, ":") { at - 2 } else { at - 1 }
  is_lower_in(tokens, word)
    and (word_at(tokens, at) is not none or is_mark(tokens, at, `"'([`))
    and labeled_number_end(tokens, at, number_labels) is none
}

// How unlikely it is that the text stops just before `end`, or none if it can't.
pub fn ending_doubt(tokens: [Token], end: Size, prose: Prose) -> Int? {
  last = end - 1
  if is_dash(tokens, last) or is_mark(tokens, last, ",;:([") { return none }
  if prose is :venue and ends_with_numbers(tokens, end) { return none }

  keeps_period = is_mark(tokens, last, ".")
  period = if keeps_period { last } else { end }
  if not is_mark(tokens, period, ".") { return 0 }
  if not can_stop_at_period(tokens, period) { return none }

  // The period of a lone letter may be an initial's, or the style's after "vitamin D".
  word = period - 1
  is_lone_letter = is_initial(tokens, word) and not is_dotted(tokens, word)
  is_doubtful = is_lone_letter
    or (prose is :title
      and (is_in_shortened_name(tokens, word) or ends_start_of_journal(tokens, word)))
  owns_period = is_abbreviation(tokens, word) and not is_doubtful
  (if is_doubtful { shortened_end_doubt } else { 0 })
    + (if keeps_period == owns_period { 0 } else { misplaced_period_doubt })
}

// The period in "U.S. policy" can't end a field, though the one in "the U.S. Nature" may.
fn can_stop_at_period(tokens: [Token], period: Size) -> Bool {
  word = period - 1
  if is_among(tokens, word, leading_abbreviations) and not is_capitals(tokens, word, 4) {
    return false
  }

  continues = word_at(tokens, period + 1) is some(next)
    and next == next.lower_ascii()
    and starts_lower(tokens, period + 1)
    and not is_note_word(tokens, period + 1)

  not (is_initial(tokens, word) and continues)
}

// How unlikely it is that the text goes on past the token at `at`.
pub fn passing_doubt(tokens: [Token], at: Size, prose: Prose) -> Int {
  if prose is :title {
    if announces_venue(tokens, at + 1) { return venue_in_title_doubt }
    return if ends_sentence(tokens, at) { sentence_in_title_doubt } else { 0 }
  }

  // In "(CHI) (Vol. 3, pp. 1–9)", the text before the pages starts in the second bracket.
  if prose is :other and is_mark(tokens, at, ")") and is_mark(tokens, at + 1, "(") {
    return second_bracket_doubt
  }

  // Each word of "J. Cogn. Neurosci." looks like a whole sentence, which few real sentences are.
  // But an acronym, as in "Proc. CHI.", isn't shortened.
  is_acronym = is_capitals(tokens, at - 1, 9) and not is_capitals(tokens, at - 3, 20)
  is_shortened = is_capitalized(tokens, at - 1)
    and not is_acronym
    and is_mark(tokens, at - 2, ".?!")
    and not starts_lower(tokens, at + 2)

  if is_mark(tokens, at, "?!") { return sentence_elsewhere_doubt }
  if ends_sentence(tokens, at) and not is_shortened {
    goes_on_shortened = is_mark(tokens, at + 2, ".") and not closes_entry(tokens, at + 2)
    return if goes_on_shortened and ends_start_of_journal(tokens, at - 1) {
      0
    } else {
      sentence_elsewhere_doubt
    }
  }

  // So does the last word of "U.S. History", but a publisher's place after it shows the real end.
  if ends_sentence(tokens, at) and starts_imprint(tokens, at + 1) {
    sentence_elsewhere_doubt
  } else {
    0
  }
}

// Such as the last word of "“Cats,” in" or "Vitamin D. In:".
pub fn announces_venue(tokens: [Token], at: Int) -> Bool {
  if word_at(tokens, at) is not some("in" | "In") { return false }
  follows_quote = is_mark(tokens, at - 1, `"`) and is_mark(tokens, at - 2, ",.?!")
  follows_quote or (is_mark(tokens, at - 1, ".?!") and is_mark(tokens, at + 1, ":"))
}

// Whether a journal's numbers start here, in any style's form. A title or a venue that went on
// would hide them.
pub fn starts_numbers(tokens: [Token], at: Size, prose: Prose) -> Bool {
  if prose is :other { return false }
  next = at + 1
  match tokens[at].kind {
    :mark('(') => opens_date_of_issue(tokens, at)
    :mark(';') => is_year(tokens, at - 1) and touches(tokens, next)  // As in "2020;12(3)".
    :mark(':') => starts_closing_range(tokens, next)
    :mark(',') => not touches(tokens, next)
      and (starts_closing_range(tokens, next)
        or starts_volume_and_issue(tokens, next)
        or starts_labeled_number(tokens, next, prose))
    else => false
  }
}

// Such as "45–67" at the end of an entry, but not "1990–1995".
fn starts_closing_range(tokens: [Token], at: Size) -> Bool {
  starts_with_digit(tokens, at)
    and not is_year(tokens, at)
    and is_dash(tokens, at + 1)
    and has_digit(tokens, at + 2)
    and closes_entry(tokens, at + 3)
}

// Such as "12(3)", "12(Special Issue)" or "vol. 12, no. 3".
fn starts_volume_and_issue(tokens: [Token], at: Size) -> Bool {
  if labeled_number_end(tokens, at, volume_labels) is some(end) {
    return (is_mark(tokens, end, "(") and has_digit(tokens, end + 1))
      or (is_mark(tokens, end, ",")
        and labeled_number_end(tokens, end + 1, issue_labels) is not none)
  }

  starts_with_digit(tokens, at)
    and not is_year(tokens, at)
    and is_mark(tokens, at + 1, "(")
    and (touches(tokens, at + 1) or has_digit(tokens, at + 2))
}

// Such as "pp. 45" or "no. 3". A title may well hold "No. 5" or "Article 9".
fn starts_labeled_number(tokens: [Token], at: Size, prose: Prose) -> Bool {
  if labeled_number_end(tokens, at, page_labels) is not none {
    return prose is :venue or starts_lower(tokens, at)
  }

  prose is :venue and labeled_number_end(tokens, at, issue_labels) is not none
}

// Such as "vol. 12" or "Issue 3".
fn labeled_number_end(tokens: [Token], at: Size, labels: Set<Text>) -> Size? {
  number = after_period(tokens, at + 1)
  if is_among(tokens, at, labels) and has_digit(tokens, number) { number + 1 } else { none }
}

// Such as the ( in "54, 2 (April 2007), 50", which only a journal's numbers have.
fn opens_date_of_issue(tokens: [Token], at: Size) -> Bool {
  year = after_period(tokens, at + 2)
  has_digit(tokens, at - 1)
    and is_month(tokens, at + 1)
    and is_year(tokens, year)
    and is_mark(tokens, year + 1, ")")
    and is_mark(tokens, year + 2, ",")
}

// Whether the text from `start` to `at` is in quotes, and closes as a style's title might.
pub fn closes_quoted_title(tokens: [Token], start: Size, at: Size) -> Bool {
  at > start
    and is_mark(tokens, start, `"'`)
    and tokens[at].kind == tokens[start].kind
    and (is_mark(tokens, at - 1, ".,?!") or is_mark(tokens, at + 1, ".,"))
}

// Returns where the quotation that opens at `start` ends, if it ends in a period and isn't inside
// other quotes. The period in "“Made in the U.S.A.” and Other Stories" is only an abbreviation's.
pub fn quoted_sentence_end(tokens: [Token], start: Size) -> Size? {
  if not is_mark(tokens, start, `"'`) or is_mark(tokens, start - 1, `"'`) { return none }
  close = try closing_quote(tokens, start)
  last = last_before_quote(tokens, close)
  goes_on = is_abbreviation(tokens, last - 1) and starts_lower(tokens, close + 1)
  has_period = (is_mark(tokens, last, ".") and not goes_on) or is_mark(tokens, close + 1, ".")
  if has_period { close + 1 } else { none }
}

// A quoted title, and then text that ends in numbers, is an article and not one long title. That's
// certain at the end of an entry, unless they're years, as in "“Help me.” A study, 1990–1995".
pub fn hidden_numbers_doubt(tokens: [Token], end: Size) -> Int? {
  if not ends_with_numbers(tokens, end) { return 0 }
  last = if is_mark(tokens, end - 1, ".") { end - 2 } else { end - 1 }
  if closes_entry(tokens, end) and not is_year(tokens, last) { none } else { closing_numbers_doubt }
}

// Such as the end of "Penguin, 1999.", which has no label or other number to make it a volume or a
// page.
pub fn is_lone_year(tokens: [Token], at: Size) -> Bool {
  before = if word_at(tokens, at - 1) is none { at - 2 } else { at - 1 }
  is_labeled = is_among(tokens, before, volume_labels) or is_among(tokens, before, page_labels)
  follows_issue = is_mark(tokens, before, ")") and has_digit(tokens, before - 1)
  follows_volume = has_digit(tokens, before) and not is_dash(tokens, before - 1)
  is_year(tokens, at)
    and (is_mark(tokens, at + 1, ".") or closes_entry(tokens, at + 1))
    and not is_labeled
    and not follows_issue
    and not follows_volume
}

// Whether the word's sentence reads like the start of a shortened journal's name, as "IEEE Trans.
// Neural Netw" and "J. Parallel Distrib" do.
fn ends_start_of_journal(tokens: [Token], word: Int) -> Bool {
  var has_sign = false
  for at in reverse max(0, word - max_journal_tokens)..=word {
    // The sentence before may end as "vitamin D." does.
    follows_letter =
      is_mark(tokens, at, ".") and is_initial(tokens, at - 1) and starts_lower(tokens, at - 2)
    if ends_sentence(tokens, at) or is_mark(tokens, at, "?!") or follows_letter { return has_sign }
    if not is_capitalized(tokens, at) and not is_mark(tokens, at, ".") { break }
    is_journal = tokens[at].text == "J" and word_at(tokens, at - 1) is none
    if is_venue_abbreviation(tokens, at) or is_journal or tokens[at].text is "IEEE" | "ACM" {
      has_sign = true
    }
  }

  false
}

// Such as the B in "Roe, A. B., letter".
fn is_last_initial(tokens: [Token], at: Size) -> Bool {
  is_initial(tokens, at) and is_mark(tokens, at + 1, ".") and is_mark(tokens, at + 2, ",")
}

// A venue that ended in "45–67", "12(3)", ", 12" or ", vol. 12" would be hiding numbers in another
// style's form. One that ended in ". 12" would have picked up the number of the page that it was
// pasted from.
fn ends_with_numbers(tokens: [Token], end: Size) -> Bool {
  last = if is_mark(tokens, end - 1, ".") { end - 2 } else { end - 1 }
  if is_mark(tokens, last, ")") {
    return starts_with_digit(tokens, last - 1) and is_mark(tokens, last - 2, "(")
  }

  label = if is_mark(tokens, last - 1, ".") { last - 2 } else { last - 1 }
  if [label, last].any(at => is_mark(tokens, at - 1, ",") and is_among(tokens, at, volume_labels)) {
    return true
  }

  is_range = is_dash(tokens, last - 1) and has_digit(tokens, last - 2)
  stands_apart = is_mark(tokens, last - 1, ",;:") or ends_sentence(tokens, last - 1)
  starts_with_digit(tokens, last) and (is_range or stands_apart)
}
