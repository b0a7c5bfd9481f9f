// Finds the labels that labels.stet can't be sure of, such as a "[4]" below "[2]". A wrap may leave
// the same text at the start of a line, so this goes by how a style reads what's on either side.

import ./boundaries { is_linking_word }
import ./labels { Form, Label, form_of, label_at }
import ./layout { lay_out }
import ./lines { Line, is_joint }
import ./matching { Reading, read_entry }
import ./notes { find_notes, holds_year }
import ./numbers { month_ends }
import ./own_numbers { is_lone_number, needs_number }
import ./splitting { max_doubtful_lines }
import ./style { Style }
import ./tokens { Token }
import ./unexplained { is_period }
import ./words { is_mark, starts_with_digit }

// What the labels that are certain have in common.
type Known { forms: List<Form> = [], has_years: Bool = false }

// Returns the lines, laid out again if any of them turns out to have a label.
pub fn with_stray_labels(tokens: [Token], lines: [Line], style: Style) -> List<Line> {
  known = known_labels(tokens, lines)
  doubtful = lines.map(line => doubtful_label(tokens, line, known))
  var strays = Map<Size, Size>(), above: Size = 0, refused_count = 0
  for index, line in lines {
    // Reading one long entry up to each of its lines would take quadratic time.
    if doubtful[index] is some(label) and refused_count < max_doubtful_lines {
      ends = entry_ends(tokens, lines[index + 1..], doubtful[index + 1..], label)
      if starts_entry(tokens, above, line, label, ends, known, style) {
        strays[line.start] = label.end
        (above, refused_count) = (label.end, 0)
        continue
      }

      refused_count += 1
    }

    if line.chance is :certain { (above, refused_count) = (line.body, 0) }
  }

  if strays.is_empty() { copy lines } else { lay_out(tokens, strays) }
}

fn known_labels(tokens: [Token], lines: [Line]) -> Known {
  var known = Known {}
  for line in lines.filter(has_certain_label) {
    label = label_at(tokens, line.start) else panic("the line has a label")
    known.forms.push_unique(form_of(tokens, label))
    if could_be_year(tokens, label) { known.has_years = true }
  }

  known
}

fn has_certain_label(line: Line) -> Bool { line.body > line.start and line.chance is :certain }

fn could_be_year(tokens: [Token], label: Label) -> Bool {
  label.is_like_year() and not is_mark(tokens, label.start, "[")
}

// Returns what opens the line, if it has the form of the list's labels and may be one.
fn doubtful_label(tokens: [Token], line: Line, known: Known) -> Label? {
  at = line.start
  if has_certain_label(line) { return none }
  label = try label_at(tokens, at)
  is_entrys_own = starts_with_digit(tokens, at)
    and (needs_number(tokens, at)
      or is_lone_number(tokens, at)
      or not month_ends(tokens, at).is_empty())

  follows_phrase = is_joint(tokens, at - 1) or is_linking_word(tokens, at - 1)
  is_wrap = line.chance is not :certain and (is_entrys_own or follows_phrase)
  if known.forms.has(form_of(tokens, label)) and not is_wrap { label } else { none }
}

// Returns where the text after a label could end, among the lines below it. The last is as far as
// it could go.
fn entry_ends(tokens: [Token], lines: [Line], doubtful: [Label?], label: Label) -> List<Size> {
  var ends = List<Size>()
  for index, line in lines {
    is_last =
      line.chance is :certain or (doubtful[index] is some(next) and not could_be_year(tokens, next))
    could_start = line.chance is not :impossible or doubtful[index] is not none
    if is_last or (could_start and line.start > label.end) { ends.push(line.start) }
    if is_last or ends.size == max_doubtful_lines { return ends }
  }

  ends + [tokens.size]
}

// `above` is where the text of the entry above starts.
fn starts_entry(
  tokens: [Token],
  above: Size,
  line: Line,
  label: Label,
  ends: [Size],
  known: Known,
  style: Style,
) -> Bool {
  text = tokens[label.end..ends[ends.size - 1]]
  reading = read_below(tokens, label.end, ends, style)
  is_like_year = could_be_year(tokens, label) and not known.has_years
  could_be_entry = if is_like_year {
    reading?.is_whole == true
  } else {
    reading is not none or holds_year(text, find_notes(text))
  }

  if not could_be_entry or line.chance is :certain { return could_be_entry }

  before = tokens[above..line.start]
  is_complete = read_entry(before, style) is not none
  has_ended = is_period(tokens, line.start - 1) or find_notes(before).last() == true
  if is_complete and has_ended { return true }

  // Short of that, it takes a whole entry that isn't what the text above lacks.
  below = reading else return false
  if not below.is_whole or is_complete { return below.is_whole }
  together = tokens[above..label.end + below.roles.size]
  has_ended and not is_like_year and read_entry(together, style)?.is_whole != true
}

// Returns the shortest whole reading, or else the shortest that fits.
fn read_below(tokens: [Token], start: Size, ends: [Size], style: Style) -> Reading? {
  var first: Reading? = none
  for end in ends {
    reading = read_entry(tokens[start..end], style) else continue
    if reading.is_whole { return reading }
    if first is none { first = reading }
  }

  first
}
