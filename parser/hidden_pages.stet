// Finds pages that a reading has taken for free text. prose.stet keeps a venue from ending in them,
// but not from going on to a place or a publisher.

import ./note_words { starts_note }
import ./numbers { is_month, is_year, pages_ends }
import ./periods { ends_sentence }
import ./roles { Role }
import ./tokens { Token }
import ./words {
  after_period, is_among, is_dash, is_mark, meeting_words, starts_lower, starts_with_digit, touches,
  vocabulary, word_at,
}

// Unlike `page_labels`, these show pages wherever they stand, which "Article 9" doesn't.
const page_words = vocabulary("p pp page pages")

// A range after one of these numbers something else, as in "Tech. Rep. 99-12".
const other_labels = vocabulary("ch chap chaps doc no nos pt pts pub rep ser vol vols")

// Returns where the first such pages before `end` start, or the mark that sets them off.
pub fn hidden_pages_start(tokens: [Token], roles: [Role], end: Size) -> Size? {
  first = try roles.find_where(role => role is :title | :venue)
  has_pages = roles.has(:pages)
  var bracket: Size? = none, is_meeting = false

  // A title may hold any numbers, but its second sentence may really be the venue.
  var is_past_title = roles[first] is :venue
  for at in first + 1..end {
    role = roles[at]
    if role is :leftover and starts_note(tokens, at) and not roles[at..].has(:venue) { break }
    if role is not :title or ends_sentence(tokens, at) or is_mark(tokens, at, "?!") {
      is_past_title = true
    }

    if is_past_title and names_meeting(tokens, at) { is_meeting = true }
    if is_mark(tokens, at, "([") { bracket = at }
    if is_mark(tokens, at, ")]") { bracket = none }

    // Outside a venue, brackets may be about some other work, as in "(Reprinted from …)".
    is_aside = bracket is some(open) and open + 1 < at and tokens[open + 1].key != "vol"
    could_hide = role is :title | :leftover and is_past_title and not is_aside
    is_hidden = if has_pages {
      role is :venue and starts_labeled_pages(tokens, at)
    } else {
      (role is :venue or could_hide)
        and (starts_labeled_pages(tokens, at) or starts_range(tokens, at, is_meeting))
    }

    if is_hidden {
      return bracket else if is_mark(tokens, at - 1, ",;:") { at - 1 } else { at }
    }
  }

  none
}

// Such as "pages 45–67" or "p. 45", but not "Front Page 2" or the initial in "J. P. 1999".
fn starts_labeled_pages(tokens: [Token], at: Size) -> Bool {
  if not is_among(tokens, at, page_words) or tokens[at].text == "P" { return false }
  is_shortened = tokens[at].key is "p" | "pp"
  number = if is_shortened { after_period(tokens, at + 1) } else { at + 1 }
  end = pages_ends(tokens, number).first() else return false
  is_shortened or end > number + 1 or word_at(tokens, at - 1) is none
}

// Such as the "45–67" of "Proc. CHI, 45–67, Berlin", but not days, years or "5–9 years old".
fn starts_range(tokens: [Token], at: Size, is_meeting: Bool) -> Bool {
  if not starts_with_digit(tokens, at) or not is_dash(tokens, at + 1) { return false }
  before = at - 1
  is_set_off = is_mark(tokens, before, ";:(")
    or (is_mark(tokens, before, ",.")
      and not touches(tokens, at)
      and not is_among(tokens, before - 1, other_labels))
  after = at + 3
  is_counted = starts_lower(tokens, after) or is_dash(tokens, after)
  is_date = is_month(tokens, before - 1) or is_month(tokens, after)

  // A book's name may hold years, though hardly such late ones. A meeting's doesn't.
  is_span_of_years = is_year(tokens, at) and tokens[at].text < "2100" and not is_meeting
  is_set_off
    and starts_with_digit(tokens, at + 2)
    and not is_counted
    and not is_date
    and not is_span_of_years
}

// This reads a venue, which may shorten "Symposium" too.
fn names_meeting(tokens: [Token], at: Size) -> Bool {
  is_among(tokens, at, meeting_words)
    or (word_at(tokens, at) is not none and tokens[at].key == "symp")
}
