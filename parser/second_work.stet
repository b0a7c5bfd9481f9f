// Finds where a reading has run on into another work. Free text can be stretched over almost
// anything, so an entry that lacks a field could otherwise take it from the next one, unflagged.

import ./authors { read_authors, starts_with_bare_name, starts_with_person }
import ./details { find_details }
import ./edges { could_end_entry, could_start_entry }
import ./labels { mark_at }
import ./lines { opens_with_name, starts_with_names }
import ./matching { Reading, best_reading }
import ./note_words { starts_note }
import ./numbers { is_roman, is_year, needs_number, year_ends }
import ./people { Ending }
import ./periods { ends_sentence, expects_more, is_in_shortened_name, is_initial }
import ./prose { announces_venue }
import ./roles { Role }
import ./style { NameOrder, Style }
import ./tokens { Token }
import ./words {
  after_period, is_bracket, is_joint, is_link, is_linking_word, is_mark, last_before_quote,
  letter_count, starts_lower, starts_with_digit, starts_with_in, touches, vocabulary, word_at,
  word_end,
}

// These are numbered or lettered, as in "Part II" and "Vitamin D", and so pass for "Smith JA".
const counted_words = vocabulary("""
  appendix book chapter hepatitis part phase section series type vitamin volume
  """)

// Looking for a title after each of a thousand names would take quadratic time. Only the last few
// places where the names could stop are in any doubt.
const max_endings = 8

// So would reading the text on both sides of each of a thousand labels.
const max_labels = 16

// Returns where a second work or its mark starts before `end`, in what was read as the first one's
// free text. This goes by the text alone, and not by where its lines wrap.
pub fn second_work_start(tokens: [Token], roles: [Role], end: Size, style: Style) -> Size? {
  first = try roles.find_where(role => role is :title | :venue)
  details = if style.has_details { find_details(tokens, roles) } else { none }
  for at in first + 1..end {
    if details is some((start, venue)) and start <= at < venue { continue }
    if not is_free_text(roles, at) or not follows_sentence(tokens, at) { continue }
    mark = if starts_with_digit(tokens, at) { none } else { mark_at(tokens, at) }
    if opens_work(tokens, roles, mark?.end else at, details?.0) { return at }
  }

  none
}

// Returns where there's a label between two texts that each fit the style. That shows a second work
// even if no person's name does.
pub fn second_label_start(tokens: [Token], reading: Reading, style: Style) -> Size? {
  first = try reading.roles.find_where(role => role is :title | :venue)
  flagged_start = if reading.is_whole { tokens.size } else { reading.explained_end() }
  var count = 0
  for at in first + 1..tokens.size {
    // In text that flags the entry already, it isn't worth the time to try each initial.
    if at >= flagged_start and tokens[at].text.bytes is ['A'..='Z'] { continue }
    body = label_end(tokens, at) else continue
    if best_reading(tokens[body..], style) is not none
        and best_reading(tokens[..at], style) is not none {
      return at
    }

    count += 1
    if count == max_labels { break }
  }

  none
}

// Returns where an entry could start after a label or a mark. After a period or a link, almost
// anything could be one.
fn label_end(tokens: [Token], at: Size) -> Size? {
  last = last_before_quote(tokens, at)
  is_after_stop = is_mark(tokens, last, ".?!") or is_link(tokens, last)
  if (touches(tokens, at) and (not is_after_stop or word_at(tokens, at) is not none))
      or is_joint(tokens, at - 1)
      or is_linking_word(tokens, at - 1)
      or (starts_with_digit(tokens, at) and needs_number(tokens, at)) {
    return none
  }

  end = try if is_after_stop { any_label_end(tokens, at) } else { plain_label_end(tokens, at) }
  could_start =
    end < tokens.size and (could_start_entry(tokens, end) or starts_with_names(tokens, end))
  if could_start and not is_year(tokens, at) { end } else { none }
}

// Such as "[2]", "2." or "†", but not the "(CHI)" or the "2" of a venue.
fn plain_label_end(tokens: [Token], at: Size) -> Size? {
  end = try mark_at(tokens, at)?.end
  is_bare = starts_with_digit(tokens, at) and end == at + 1
  if is_bare or is_mark(tokens, at, "(") { none } else { end }
}

// Such as "[Poe et al., 2021]", "-", "iv." or "1.2" too.
fn any_label_end(tokens: [Token], at: Size) -> Size? {
  if is_mark(tokens, at, "([") { return at + 2 + try tokens[at + 1..].find_where(is_bracket) }
  if mark_at(tokens, at) is some(mark) { return mark.end }
  if word_at(tokens, at) is none {
    return if is_link(tokens, at) or is_mark(tokens, at, `.,"'`) { none } else { at + 1 }
  }

  // The "R." of "J. R. Poe" isn't one, and nor is the "v." of "U.S. v. Nixon".
  is_name = is_initial(tokens, at) and (not starts_lower(tokens, at) or tokens[at].text == "v")
  if is_name and is_mark(tokens, at + 1, ".") and expects_more(tokens, at - 2) { return none }

  end = word_end(tokens, at)
  is_counter = letter_count(tokens, at) <= 1 or is_roman(tokens, at, "ivxIVX")
  is_plain = tokens[at + 1..end].all(token => token.kind is :mark('.' | ')') | :word)
  if is_counter and is_plain { end } else { none }
}

fn is_free_text(roles: [Role], at: Int) -> Bool {
  roles.get(at) is some(:title | :venue | :leftover)
}

// Unlike any period, the one after an initial or a word such as "vol" doesn't count.
fn follows_sentence(tokens: [Token], at: Size) -> Bool {
  last = last_before_quote(tokens, at)
  if touches(tokens, at) or not is_mark(tokens, last, ".?!") { return false }

  // The letter in "vitamin D." isn't an initial, as that in "by D." is.
  could_end_entry(tokens, at - 1)
    or (letter_count(tokens, last - 1) == 1
      and starts_lower(tokens, last - 2)
      and not is_linking_word(tokens, last - 2))
}

// `details` is where the reading has a book's details start, if it has any.
fn opens_work(tokens: [Token], roles: [Role], at: Size, details: Size?) -> Bool {
  // A work may start with its title, but no work has two in quotes.
  if is_mark(tokens, at, `"`) {
    return ends_sentence(tokens, at - 1) and tokens[..at].any(token => token.kind is :mark('"'))
  }

  if starts_with_in(tokens, at) or counted_words.has(tokens[at].key) { return false }
  NameOrder.all.any(order => {
    endings = read_authors(tokens, at, order).endings
    endings.last_items(max_endings)
      .any(ending => are_authors_of_work(tokens, roles, at, ending, order, details))
  })
}

// Many a venue looks like a name, so a year or a title has to follow.
fn are_authors_of_work(
  tokens: [Token],
  roles: [Role],
  at: Size,
  ending: Ending,
  order: NameOrder,
  details: Size?,
) -> Bool {
  next = if is_mark(tokens, ending.end, ".,") { ending.end + 1 } else { ending.end }
  if not is_free_text(roles, next) { return false }

  // Before details, a subtitle is likelier than any name but one such as "Orwell, George. 1984.".
  if next == details {
    return starts_year(tokens, roles, next) and starts_with_names(tokens, at)
  }

  if starts_year(tokens, roles, next) {
    if starts_with_person(tokens, at, order) { return opens_with_name(tokens, at) }
    return ends_sentence(tokens, at - 1) and not starts_with_bare_name(tokens, at, order)
  }

  // Any two words pass for "Jane Doe", and "J. Cogn." does for "J. Doe" unless a comma follows.
  is_set_off = is_mark(tokens, next - 1, if order is :initials_family { "," } else { "." })
  order is not :given_family
    and is_set_off
    and ending.doubt <= 0
    and starts_with_person(tokens, at, order)
    and opens_with_name(tokens, at)
    and starts_title(tokens, roles, next, details)
}

// Such as "(2020) Cats" or "2020. Cats", where the year isn't the first work's own.
fn starts_year(tokens: [Token], roles: [Role], at: Size) -> Bool {
  year = if is_mark(tokens, at, "(") { at + 1 } else { at }
  end = year_ends(tokens, year).first() else return false
  if not is_free_text(roles, year) or not is_mark(tokens, end, if year > at { ")" } else { "." }) {
    return false
  }

  starts_text(tokens, after_period(tokens, end + 1))
}

// Whether a title starts here that's in quotes, or that has more free text after its sentence.
fn starts_title(tokens: [Token], roles: [Role], start: Size, details: Size?) -> Bool {
  if is_mark(tokens, start, `"`) { return true }
  if not starts_text(tokens, start) { return false }
  for end in start + 1..roles.size {
    if end == details { return true }
    if roles[end] is :year | :volume | :issue | :pages { break }
    if follows_sentence(tokens, end) and not is_in_shortened_name(tokens, end - 2) {
      return (is_free_text(roles, end) and starts_text(tokens, end)) or announces_venue(tokens, end)
    }
  }

  false
}

fn starts_text(tokens: [Token], at: Size) -> Bool {
  (word_at(tokens, at) is not none or is_mark(tokens, at, `"'`)) and not starts_note(tokens, at)
}
