// Finds the numbers and bullets that start entries, and tells them from a "12." that was wrapped
// onto a line of its own.

import ./edges { could_end_entry, could_start_entry }
import ./lines { Line, opens_with_name, starts_with_names }
import ./note_words { starts_note }
import ./numbers { month_ends }
import ./tokens { Token }
import ./words {
  has_digit, is_among, is_capitals, is_mark, is_on_one_line, starts_line, touches, vocabulary,
  word_at,
}

// A bullet or a key such as "[Knu84]" has no number.
pub data Label { start: Size, end: Size, number: Int? = none }

// A wrap may leave one of these at the start of a line, so none is a symbol that marks an entry.
const prose_marks = `.,;:!?&…"'«»‹›‚()[]<`

// Nor is one of these in brackets a key.
const media = vocabulary("internet online")

pub fn Label.is_like_year(self) -> Bool { @number is some(year) and 1000 <= year < 3000 }

// Moves the body of each labeled line past its label. That makes it certain to start an entry,
// unless the label is out of step with the others. `strays` has the ends of the labels that a style
// has shown to be real, by their starts.
pub fn find_labels(tokens: [Token], edit lines: [Line], strays: Map<Size, Size> = Map()) {
  var previous: Label? = none, doubtful: Label? = none
  for at in 0..lines.size {
    // A label that's alone on its line belongs with the next one.
    if at > 0 and lines[at - 1].body == lines[at].start {
      lines[at].chance = :impossible
      continue
    }

    // A mark such as "†" may pick out a few entries, so only a number speaks for the layout.
    if strays.get(lines[at].start) is some(end) {
      doubtful = label_at(tokens, lines[at].start)
      lines[at].body = end
      lines[at].chance = :certain
      if doubtful?.number is not none { lines[at].mark = :present }
      continue
    }

    label = label_at(tokens, lines[at].start) else continue

    // A count that goes on from a doubtful label shows that it was one after all.
    if label.number is some(number)
        and doubtful?.number == number - 1
        and previous?.number != number - 1 {
      previous = doubtful
    }

    if not is_believable(tokens, label, previous) { continue }
    lines[at].body = label.end
    if is_out_of_step(tokens, label, previous, lines[at + 1..]) {
      lines[at].chance = :possible
      doubtful = label
    } else {
      lines[at].chance = :certain
      lines[at].mark = :present
      previous = label
      doubtful = none
    }
  }
}

// Any one sign of a label turns up by chance, so it takes two.
fn is_believable(tokens: [Token], label: Label, previous: Label?) -> Bool {
  at = label.start

  // A number just before another label is the end of the entry above, as in "Box 4.".
  if label_at(tokens, label.end) is some(next)
      and have_same_form(tokens, label, next)
      and starts_line(tokens, label.end) {
    return false
  }

  // Once a list is known to have labels, an entry may end without a period, or as "U.K." does.
  follows_initial = is_mark(tokens, at - 1, ".") and is_capitals(tokens, at - 2, 1)
  follows_entry = at == 0
    or tokens[at].gap is :blank_line
    or could_end_entry(tokens, at - 1)
    or (previous is not none and (word_at(tokens, at - 1) is not none or follows_initial))

  is_next = label.number is some(number) and previous?.number == number - 1
  if label.is_like_year() and not is_next and not (at == 0 and is_mark(tokens, at, "[")) {
    return false
  }

  is_in_sequence = at == 0 or is_next or label.number is none | some(1)
  has_names = starts_with_names(tokens, label.end) or opens_with_name(tokens, label.end)

  // An entry that starts as oddly as "21st century" needs more.
  if not has_names and not could_start_entry(tokens, label.end) {
    has_words = tokens[label.end..].first_items(3).any(token => token.letter_count > 0)
    is_expected = is_next and has_words and not starts_note(tokens, label.end)
    return follows_entry and (is_expected or (is_mark(tokens, at, "[•") and is_in_sequence))
  }

  is_alone = starts_line(tokens, label.end)
  [follows_entry, is_in_sequence, has_names and not is_alone].count(sign => sign) >= 2
}

// A wrap before "1 May" or "Part 3. Diet" looks like a label, but not like one of the list's.
fn is_out_of_step(tokens: [Token], label: Label, previous: Label?, below: [Line]) -> Bool {
  signs = sign_count(tokens, label)
  if label.start == 0 or tokens[label.start].gap is :blank_line or signs == 2 { return false }
  if not month_ends(tokens, label.start).is_empty() { return true }

  next = next_like(tokens, label, previous, below)
  if previous is some(above) and is_successor(tokens, above, label) {
    return label.number is not none
      and next is some(twin)
      and twin.number == label.number
      and sign_count(tokens, twin) > signs
  }

  // It may start a new count, or be in a list that numbers every entry 1.
  after = next else return true
  if signs == 0 or (previous is some(above) and is_successor(tokens, above, after)) { return true }
  after.number != label.number and not is_successor(tokens, label, after)
}

// Counts whether an entry could end before the label, and whether names come after it.
fn sign_count(tokens: [Token], label: Label) -> Int {
  signs = [could_end_entry(tokens, label.start - 1), starts_with_names(tokens, label.end)]
  signs.count(sign => sign)
}

// Returns the first label on these lines that has the same form, and could follow either label.
fn next_like(tokens: [Token], label: Label, previous: Label?, lines: [Line]) -> Label? {
  for line in lines {
    other = label_at(tokens, line.start) else continue
    if not have_same_form(tokens, label, other) { continue }
    if is_believable(tokens, other, label) or is_believable(tokens, other, previous) {
      return other
    }
  }

  none
}

fn is_successor(tokens: [Token], label: Label, next: Label) -> Bool {
  have_same_form(tokens, label, next) and label.number == next.number.map(number => number - 1)
}

fn have_same_form(tokens: [Token], a: Label, b: Label) -> Bool {
  tokens[a.start].kind == tokens[b.start].kind and tokens[a.end - 1].kind == tokens[b.end - 1].kind
}

// Such as "[12]", "[Knu84]", "(12)", "12.", "12)", "12" or a bullet, with some text after it.
pub fn label_at(tokens: [Token], at: Size) -> Label? {
  label = try if is_mark(tokens, at, "[") {
    bracketed_label(tokens, at)
  } else if is_mark(tokens, at, "(") {
    if is_mark(tokens, at + 2, ")") { numbered_label(tokens, at, at + 1) } else { none }
  } else if is_bullet(tokens, at) {
    Label { start: at, end: at + 1 }
  } else {
    numbered_label(tokens, at, at)
  }

  if is_on_one_line(tokens, at, label.end) and label.end < tokens.size { label } else { none }
}

fn bracketed_label(tokens: [Token], at: Size) -> Label? {
  // A key for many authors has a plus sign, as in "[GHJ+95]".
  last = if is_mark(tokens, at + 2, "+") { at + 3 } else { at + 1 }
  if not has_digit(tokens, last) or not is_mark(tokens, last + 1, "]") { return none }
  Label { start: at, end: last + 2, number: word_at(tokens, at + 1)?.to_int() }
}

fn numbered_label(tokens: [Token], start: Size, at: Size) -> Label? {
  number = try word_at(tokens, at)?.to_int()
  is_decimal = is_mark(tokens, at + 1, ".")
    and touches(tokens, at + 2)
    and word_at(tokens, at + 2)?.to_int() is not none
  if is_mark(tokens, at + 1, ".)") and not is_decimal {
    return Label { start, end: at + 2, number }
  }

  if touches(tokens, at + 1) { none } else { Label { start, end: at + 1, number } }
}

// A longer dash, or one with punctuation after it, stands for repeated authors.
fn is_bullet(tokens: [Token], at: Size) -> Bool {
  is_mark(tokens, at, "•◦▪‣●○■·*\u{f0b7}")
    or (tokens[at].text is "-" | "–"
      and not touches(tokens, at + 1)
      and not is_mark(tokens, at + 1, "("))
}

// Returns a label, or what could be one that we don't know: some symbols, a lone "o", or one word
// in brackets.
pub fn mark_at(tokens: [Token], at: Size) -> Label? {
  known = label_at(tokens, at)
  key = key_end(tokens, at)
  is_o = word_at(tokens, at) == "o" and not touches(tokens, at + 1)
  end = if is_o { at + 1 } else { key else symbols_end(tokens, at) }
  if end <= (known?.end else at) or end == tokens.size or is_mark(tokens, end, ".,;:)]") {
    return known
  }

  // A line of symbols, such as "* * *", marks no entry.
  is_row = key is none and end > at + 1 and starts_line(tokens, end)
  if is_row { known } else { Label { start: at, end } }
}

// Such as "[TLS]", "[W3C-XML]" or "(a)".
fn key_end(tokens: [Token], at: Size) -> Size? {
  if not is_mark(tokens, at, "([") or is_among(tokens, at + 1, media) { return none }
  var close = at + 1
  while touches(tokens, close) and not is_mark(tokens, close, "()[]") { close += 1 }
  is_word = word_at(tokens, at + 1) is not none and touches(tokens, close)
  if is_word and is_mark(tokens, close, ")]") { close + 1 } else { none }
}

// Returns `at` if no run of them starts there.
fn symbols_end(tokens: [Token], at: Size) -> Size {
  if not starts_line(tokens, at) and is_symbol(tokens, at - 1) { return at }
  var end = at
  while is_symbol(tokens, end) and (end == at or not starts_line(tokens, end)) { end += 1 }
  end
}

fn is_symbol(tokens: [Token], at: Size) -> Bool {
  token = tokens.get(at) else return false
  match token.kind {
    :mark(_) => not is_mark(tokens, at, prose_marks)
    :word => token.text == "\u{fe0f}"  // This makes an emoji of the symbol before it.
    :dash => is_mark(tokens, at + 1, ">") and touches(tokens, at + 1)
    :link | :divider => false
  }
}
