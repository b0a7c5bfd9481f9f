// Finds the numbers and bullets that start entries, and tells them from a "12." that was wrapped
// onto a line of its own.

import ./lines { Line, could_end_entry, could_start_entry, starts_with_names }
import ./prose { starts_note }
import ./tokens { Token }
import ./words { has_digit, is_dash, is_mark, letter_count, touches, word_at }

// A bullet or a key such as "[Knu84]" has no number.
type Label { end: Size, number: Int? = none }

// Moves the body of each labeled line past its label, and makes it certain to start an entry.
pub fn find_labels(tokens: [Token], edit lines: [Line]) {
  var previous: Label? = none
  for edit line in lines {
    // A label that's alone on its line belongs with the next one.
    if previous?.end == line.start {
      line.chance = :impossible
      continue
    }

    label = label_at(tokens, line.start) else continue
    if not is_believable(tokens, line.start, label, previous) { continue }
    line.body = label.end
    line.chance = :certain
    previous = label
  }
}

// Any one sign of a label turns up by chance, so it takes two.
fn is_believable(tokens: [Token], at: Size, label: Label, previous: Label?) -> Bool {
  // Once a list is known to have labels, an entry needn't end in a period.
  follows_entry = at == 0
    or tokens[at].gap is :blank_line
    or could_end_entry(tokens, at - 1)
    or (previous is not none and word_at(tokens, at - 1) is not none)

  is_next = label.number is some(number) and previous?.number == number - 1
  could_be_year = label.number is some(year) and 1000 <= year < 3000
  if could_be_year and not is_next and not (at == 0 and is_mark(tokens, at, "[")) { return false }

  is_in_sequence = at == 0 or is_next or label.number is none | some(1)
  has_names = starts_with_names(tokens, label.end)

  // An entry that starts as oddly as "21st century" needs more.
  if not has_names and not could_start_entry(tokens, label.end) {
    is_expected =
      is_next and letter_count(tokens, label.end) > 0 and not starts_note(tokens, label.end)
    return follows_entry and (is_expected or (is_mark(tokens, at, "[•") and is_in_sequence))
  }

  is_alone = tokens[label.end].gap is :new_line | :blank_line
  [follows_entry, is_in_sequence, has_names and not is_alone].count(sign => sign) >= 2
}

// Such as "[12]", "[Knu84]", "(12)", "12.", "12)", "12" or a bullet, with some text after it.
fn label_at(tokens: [Token], at: Size) -> Label? {
  label = try if is_mark(tokens, at, "[") {
    bracketed_label(tokens, at)
  } else if is_mark(tokens, at, "(") {
    if is_mark(tokens, at + 2, ")") { numbered_label(tokens, at + 1) } else { none }
  } else if is_bullet(tokens, at) {
    Label { end: at + 1 }
  } else {
    numbered_label(tokens, at)
  }

  is_on_one_line = tokens[at + 1..label.end].all(token => token.gap is :touching | :space)
  if is_on_one_line and label.end < tokens.size { label } else { none }
}

fn bracketed_label(tokens: [Token], at: Size) -> Label? {
  // A key for many authors has a plus sign, as in "[GHJ+95]".
  last = if is_mark(tokens, at + 2, "+") { at + 3 } else { at + 1 }
  if not has_digit(tokens, last) or not is_mark(tokens, last + 1, "]") { return none }
  Label { end: last + 2, number: word_at(tokens, at + 1)?.to_int() }
}

fn numbered_label(tokens: [Token], at: Size) -> Label? {
  number = try word_at(tokens, at)?.to_int()
  if is_mark(tokens, at + 1, ".)") { return Label { end: at + 2, number } }
  if touches(tokens, at + 1) { none } else { Label { end: at + 1, number } }
}

// A longer dash, or one with punctuation after it, stands for repeated authors.
fn is_bullet(tokens: [Token], at: Size) -> Bool {
  is_mark(tokens, at, "•◦▪‣●○■·*\u{f0b7}")
    or (tokens[at].text is "-" | "–"
      and not touches(tokens, at + 1)
      and not is_mark(tokens, at + 1, "("))
}
