// Finds links, and notes such as "Accessed 4 May 2019", whose years say nothing about a work.

import ./edges { could_end_entry, could_start_entry }
import ./labels { label_at }
import ./links { ends_unfinished }
import ./note_words { is_note_word, starts_note }
import ./numbers { is_code, is_day, is_month, is_year, year_ends }
import ./periods { ends_sentence }
import ./tokens { Token }
import ./words {
  after_period, ends_line, has_digit, is_bracket, is_capitalized, is_dash, is_link,
  is_link_or_divider, is_mark, is_path, letter_count, starts_lower, touches, word_at, word_end,
}

// Returns, for each token, whether it's part of a link, a divider or a note.
pub fn find_notes(tokens: [Token]) -> List<Bool> {
  var in_note = List<Bool>()
  while in_note.size < tokens.size {
    at = in_note.size
    if note_end(tokens, at, follows_note: in_note.last() == true) is some(end) {
      in_note.grow_to(end, true)
    } else {
      in_note.push(false)
    }
  }

  in_note
}

// Whether there's a year outside the notes. "(2019)" only passes for a note if nothing else is
// there.
pub fn holds_year(tokens: [Token], in_note: [Bool]) -> Bool {
  if in_note.all(is_inside => is_inside) { return false }
  for at, is_inside in in_note {
    stands_alone = is_mark(tokens, at - 1, "(") and not touches(tokens, at - 1)
    if is_year(tokens, at) and (stands_alone or not is_inside) { return true }
  }

  false
}

fn note_end(tokens: [Token], at: Size, follows_note: Bool) -> Size? {
  if is_link_or_divider(tokens, at) { return link_note_end(tokens, at) }
  if is_note_word(tokens, at) {
    is_mid_sentence = word_at(tokens, at - 1) is not none and tokens[at - 1].key != "last"
    return if follows_note or not is_mid_sentence { sentence_end(tokens, at) } else { none }
  }

  opens_sentence = follows_note or is_mark(tokens, at - 1, ".")
  if opens_sentence and is_mark(tokens, at, "([") { bracket_end(tokens, at) } else { none }
}

// A link that was wrapped goes on in the first word of the next line. An unfinished one has been
// mended already, unless that line starts an entry. This is warier than `link_end`, since that line
// isn't yet known to be in the link's entry.
fn link_note_end(tokens: [Token], at: Size) -> Size {
  var end = at + 1
  while end < tokens.size and ends_line(tokens, end) and not ends_unfinished(tokens, end) {
    next = word_end(tokens, end)
    if not is_rest_of_link(tokens, end, next) { break }
    end = next
  }

  end
}

fn is_rest_of_link(tokens: [Token], start: Size, end: Size) -> Bool {
  is_authors_dash = is_dash(tokens, start) and word_at(tokens, start + 1) is none
  if is_authors_dash or is_mark(tokens, start, `(["'`) or starts_note(tokens, start) {
    return false
  }

  if is_like_author(tokens, start, end) { return false }
  if tokens[start..end].any(token => token.kind is :mark('/')) { return true }
  starts_sentence = starts_lower(tokens, end) and not starts_note(tokens, end)
  is_plain_word = end <= start + 2 and (could_start_entry(tokens, start) or starts_sentence)
  not is_plain_word and could_end_note(tokens, end)
}

// Such as "ISO/IEC." or "Amazon.com.", if more than a note follows.
fn is_like_author(tokens: [Token], start: Size, end: Size) -> Bool {
  if is_path(tokens[start..end]) or is_code(tokens, start, end) or is_year(tokens, start) {
    return false
  }

  has_date = is_mark(tokens, end, "(")
    and not year_ends(tokens, end + 1).is_empty()
    and (is_mark(tokens, end - 1, ".") or bracket_end(tokens, end) is none)

  has_date or (could_start_entry(tokens, start) and not could_end_note(tokens, end))
}

// A note that starts with a word such as "Accessed" goes on to the end of its sentence. It may lack
// its period, so a line that could end it does.
fn sentence_end(tokens: [Token], start: Size) -> Size {
  var end = start + 1
  while end < tokens.size {
    last = end - 1
    is_stop = ends_sentence(tokens, last)
      or (is_link(tokens, last) and tokens[last].text.ends_with(".") and not touches(tokens, end))
    could_stop = ends_line(tokens, end)
      and could_end_entry(tokens, last)
      and tokens[end].text is not "on" | "from" | "at"
    if (is_stop or could_stop) and not is_inside_date(tokens, end) { break }
    end += 1
  }

  if is_link_or_divider(tokens, end - 1) { link_note_end(tokens, end - 1) } else { end }
}

// Whether the position is between two pieces of a date, such as "4 Jan. 2019" or "2019 Jan 4".
fn is_inside_date(tokens: [Token], at: Size) -> Bool {
  is_number = is_day(tokens, at) or is_year(tokens, at)
  if is_mark(tokens, at - 1, ".") { return is_number and is_month(tokens, at - 2) }
  if is_month(tokens, at) { return is_day(tokens, at - 1) or is_year(tokens, at - 1) }
  is_day(tokens, at - 1) and is_year(tokens, at)
}

// Such as "(Reprint)" or "[Online].", but not the "[Anonymous]" that starts an entry.
fn bracket_end(tokens: [Token], at: Size) -> Size? {
  close = at + 1 + try tokens[at + 1..].find_where(is_bracket)
  end = after_period(tokens, close + 1)
  if is_mark(tokens, close, ")]") and could_end_note(tokens, end) { end } else { none }
}

fn could_end_note(tokens: [Token], end: Size) -> Bool {
  ends_line(tokens, end) or starts_note(tokens, end) or is_mark(tokens, end, "([")
}

// Returns a position after which no sentence starts, other than a note. An entry that goes on past
// its style's end is still explained if it only has such notes left.
pub fn last_sentence_start(tokens: [Token]) -> Size {
  var has_odd_start = false
  for start in reverse 1..tokens.size {
    if not ends_sentence(tokens, start - 1) and not is_link(tokens, start - 1) { continue }
    at = after_label(tokens, start)
    is_sentence = is_capitalized(tokens, at) and not has_digit(tokens, at)
    if is_dash(tokens, at) and is_mark(tokens, at + 1, ".,") { return start }
    if is_sentence and not is_note_word(tokens, at) { return start }

    // So could another entry, at a quote or a name like "3M". Checking each would take quadratic
    // time.
    if not has_odd_start and could_start_oddly(tokens, at) {
      has_odd_start = true
      if holds_year(tokens[at..], find_notes(tokens[at..])) { return start }
    }
  }

  0
}

// Passes over a bullet, or a label that ends in a bracket. A note may go on with "4 May" or a dash.
fn after_label(tokens: [Token], at: Size) -> Size {
  label = label_at(tokens, at) else return at
  is_plain = is_mark(tokens, label.end - 1, ")]") or tokens[at].kind is :mark(_)
  if is_plain and not label.is_like_year() { label.end } else { at }
}

// The second half of a wrapped link may start like "3M" too, but has no space after it.
fn could_start_oddly(tokens: [Token], at: Size) -> Bool {
  is_mark(tokens, at, `"'`)
    or (has_digit(tokens, at) and letter_count(tokens, at) > 0 and is_capitalized(tokens, at + 1))
}
