// Finds where a reading has run on into another work. Free text can be stretched over almost
// anything, so an entry that lacks a field could otherwise take it from the next one, unflagged.

import ./authors { read_authors, starts_with_bare_name, starts_with_person }
import ./boundaries { is_linking_word, starts_with_in }
import ./details { find_details }
import ./lines { could_end_entry, opens_with_name, starts_with_names }
import ./numbers { year_ends }
import ./people { Ending, NameOrder }
import ./prose { announces_venue, ends_sentence, is_in_shortened_name, starts_note }
import ./roles { Role }
import ./style { Style }
import ./tokens { Token }
import ./words { after_period, is_mark, letter_count, starts_lower, touches, vocabulary, word_at }

// These are numbered or lettered, as in "Part II" and "Vitamin D", and so pass for "Smith JA".
const counted_words = vocabulary("""
  appendix book chapter hepatitis part phase section series type vitamin volume
  """)

// Looking for a title after each of a thousand names would take quadratic time. Only the last few
// places where the names could stop are in any doubt.
const max_endings = 8

// Returns where a second work starts before `end`, in what was read as the first one's free text.
// This goes by the text alone, and not by where its lines wrap.
pub fn second_work_start(tokens: [Token], roles: [Role], end: Size, style: Style) -> Size? {
  first = try roles.find_where(role => role is :title | :venue)
  details = if style.has_details { find_details(tokens, roles) } else { none }
  for at in first + 1..end {
    if details is some((start, venue)) and start <= at < venue { continue }
    if is_free_text(roles, at)
        and follows_stop(tokens, at)
        and opens_work(tokens, roles, at, details?.0) {
      return at
    }
  }

  none
}

fn is_free_text(roles: [Role], at: Int) -> Bool {
  roles.get(at) is some(:title | :venue | :leftover)
}

fn follows_stop(tokens: [Token], at: Size) -> Bool {
  last = if is_mark(tokens, at - 1, `"'`) { at - 2 } else { at - 1 }
  if touches(tokens, at) or not is_mark(tokens, last, ".?!") { return false }

  // The letter in "vitamin D." isn't an initial, as that in "by D." is.
  could_end_entry(tokens, at - 1)
    or (letter_count(tokens, last - 1) == 1
      and starts_lower(tokens, last - 2)
      and not is_linking_word(tokens, last - 2))
}

// `details` is where the reading has a book's details start, if it has any.
fn opens_work(tokens: [Token], roles: [Role], at: Size, details: Size?) -> Bool {
  // A work may start with its title, but no work has two in quotes.
  if is_mark(tokens, at, `"`) {
    return ends_sentence(tokens, at - 1) and tokens[..at].any(token => token.kind is :mark('"'))
  }

  if starts_with_in(tokens, at) or counted_words.has(tokens[at].key) { return false }
  NameOrder.all.any(order => {
    endings = read_authors(tokens, at, order).endings
    endings.last_items(max_endings)
      .any(ending => are_authors_of_work(tokens, roles, at, ending, order, details))
  })
}

// Many a venue looks like a name, so a year or a title has to follow.
fn are_authors_of_work(
  tokens: [Token],
  roles: [Role],
  at: Size,
  ending: Ending,
  order: NameOrder,
  details: Size?,
) -> Bool {
  next = if is_mark(tokens, ending.end, ".,") { ending.end + 1 } else { ending.end }
  if not is_free_text(roles, next) { return false }

  // Before details, a subtitle is likelier than any name but one such as "Orwell, George. 1984.".
  if next == details {
    return starts_year(tokens, roles, next) and starts_with_names(tokens, at)
  }

  if starts_year(tokens, roles, next) {
    if starts_with_person(tokens, at, order) { return opens_with_name(tokens, at) }
    return ends_sentence(tokens, at - 1) and not starts_with_bare_name(tokens, at, order)
  }

  // Any two words pass for "Jane Doe", and "J. Cogn." does for "J. Doe" unless a comma follows.
  is_set_off = is_mark(tokens, next - 1, if order is :initials_family { "," } else { "." })
  order is not :given_family
    and is_set_off
    and ending.doubt <= 0
    and starts_with_person(tokens, at, order)
    and opens_with_name(tokens, at)
    and starts_title(tokens, roles, next, details)
}

// Such as "(2020) Cats" or "2020. Cats", where the year isn't the first work's own.
fn starts_year(tokens: [Token], roles: [Role], at: Size) -> Bool {
  year = if is_mark(tokens, at, "(") { at + 1 } else { at }
  end = year_ends(tokens, year).first() else return false
  if not is_free_text(roles, year) or not is_mark(tokens, end, if year > at { ")" } else { "." }) {
    return false
  }

  starts_text(tokens, after_period(tokens, end + 1))
}

// Whether a title starts here that's in quotes, or that has more free text after its sentence.
fn starts_title(tokens: [Token], roles: [Role], start: Size, details: Size?) -> Bool {
  if is_mark(tokens, start, `"`) { return true }
  if not starts_text(tokens, start) { return false }
  for end in start + 1..roles.size {
    if end == details { return true }
    if roles[end] is :year | :volume | :issue | :pages { break }
    if follows_stop(tokens, end) and not is_in_shortened_name(tokens, end - 2) {
      return (is_free_text(roles, end) and starts_text(tokens, end)) or announces_venue(tokens, end)
    }
  }

  false
}

fn starts_text(tokens: [Token], at: Size) -> Bool {
  (word_at(tokens, at) is not none or is_mark(tokens, at, `"'`)) and not starts_note(tokens, at)
}
