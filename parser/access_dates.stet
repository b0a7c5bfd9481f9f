// Finds dates of access, such as "Last accessed May 3, 2020". Matching lets no field take one in,
// and passes over one that stands between two fields.

import ./numbers { is_month, is_year }
import ./tokens { Token }
import ./words {
  closing_quote, is_among, is_dash, is_link_or_divider, is_linking_word, is_mark, last_before_quote,
  touches, vocabulary, word_at,
}

// A day, a month and a year.
const max_date_pieces = 3

// These may come between "Accessed" and its date.
const lead_words = vocabulary("""
  : , on online the monday tuesday wednesday thursday friday saturday sunday
  """)

// Returns, for each token, whether it's in a date of access or its brackets. Most entries have
// none, and then the list is empty.
pub fn find_access_dates(tokens: [Token]) -> List<Bool> {
  var in_date = List<Bool>(), at: Size = 0
  if not tokens.any(is_access_word) { return in_date }
  while at < tokens.size {
    if opens_quote(tokens, at) and closing_quote(tokens, at) is some(close) {
      at = close + 1
    } else if access_date_end(tokens, at) is some(end) {
      in_date.grow_to(at, false)
      in_date.grow_to(end, true)
      at = end
    } else {
      at += 1
    }
  }

  in_date
}

// Returns where a date of access ends, if one starts at `at` or after a comma there.
pub fn passed_date_end(tokens: [Token], in_date: [Bool], at: Size) -> Size? {
  start = if is_mark(tokens, at, ",;") { at + 1 } else { at }
  if in_date.get(start) != true or in_date.get(at - 1) == true { return none }
  in_date[start..].find(false).map(size => start + size) else in_date.size
}

// Returns where the entry goes on after a date that ends at `end`. What follows in "Retrieved May
// 3, 2020, from Pet Site" is more of the note.
pub fn after_closing_mark(tokens: [Token], end: Size) -> Size? {
  next = if is_mark(tokens, end, ".,;") { end + 1 } else { end }
  goes_on = is_linking_word(tokens, next) and tokens[next].key != "in"
  if is_mark(tokens, next - 1, ".,;)]") and not goes_on { next } else { none }
}

// Returns where the date ends, if a word such as "Accessed" and a date start at `at`.
pub fn access_phrase_end(tokens: [Token], at: Size) -> Size? {
  word = if tokens.get(at)?.key is some("last" | "date") { at + 1 } else { at }
  if not (tokens.get(word) is some(token) and is_access_word(token)) { return none }
  var start = word + 1
  while is_among(tokens, start, lead_words) { start += 1 }
  date_end(tokens, start)
}

fn is_access_word(token: Token) -> Bool { token.key is "accessed" | "retrieved" | "viewed" }

// The apostrophe in "(CHI ’20)" doesn't.
fn opens_quote(tokens: [Token], at: Size) -> Bool {
  is_mark(tokens, at, `"'`)
    and tokens[at].text is not "’" | "”"
    and touches(tokens, at + 1)
    and not (touches(tokens, at) and word_at(tokens, at - 1) is not none)
}

// In the middle of a sentence, as in "Rocks retrieved July 1969", the words are a title's.
fn access_date_end(tokens: [Token], at: Size) -> Size? {
  if is_mark(tokens, at, "([") {
    end = try access_phrase_end(tokens, at + 1)
    return if is_mark(tokens, end, ")]") { end + 1 } else { end }
  }

  last = last_before_quote(tokens, at)
  if is_mark(tokens, last, ".,;?!)]") { access_phrase_end(tokens, at) } else { none }
}

// Such as "May 3, 2020", "3rd of May 2020", "2020 May 3" or "03/05/20".
fn date_end(tokens: [Token], start: Size) -> Size? {
  var pieces = List<Size>(), next: Size? = start
  while next is some(at) and pieces.size < max_date_pieces and is_date_piece(tokens, at) {
    if is_year(tokens, at) and pieces.any(piece => is_year(tokens, piece)) { break }
    pieces.push(at)
    next = if is_year(tokens, at) and at > start { none } else { next_piece(tokens, at) }
  }

  end = 1 + try pieces.last()
  is_date = if pieces.size == 1 {
    // As in "Accessed 2020.", but not "viewed 2000 times".
    is_year(tokens, start)
      and (end == tokens.size
        or is_mark(tokens, end, ".,;)]")
        or is_link_or_divider(tokens, end)
        or word_at(tokens, end) == "from")
  } else {
    pieces.size == max_date_pieces or pieces.any(at => is_month(tokens, at) or is_year(tokens, at))
  }

  if is_date { end } else { none }
}

fn is_date_piece(tokens: [Token], at: Size) -> Bool {
  word = word_at(tokens, at) else return false
  digits = word.bytes.find_where(byte => not byte.is_digit()) else word.size
  is_day = 1 <= digits <= 2 and word[digits..] is "" | "st" | "nd" | "rd" | "th"
  is_day or is_month(tokens, at) or is_year(tokens, at)
}

// Passes over what may join a piece of a date to the next.
fn next_piece(tokens: [Token], at: Size) -> Size {
  joint = at + 1
  is_joined = is_dash(tokens, joint)
    or is_mark(tokens, joint, "/")
    or word_at(tokens, joint) == "of"
    or (is_mark(tokens, joint, ",") and is_year(tokens, joint + 1))
    or (is_mark(tokens, joint, ".") and (touches(tokens, joint + 1) or not is_year(tokens, at)))

  if is_joined { joint + 1 } else { joint }
}
