// Finds the labels that labels.stet can't be sure of, such as a "[4]" below "[2]", or a "†". A wrap
// may leave the same text at the start of a line, so this goes by how a style reads what's on
// either side.

import ./authors { starts_with_person }
import ./boundaries { rests_on_bare_name }
import ./edges { could_start_entry }
import ./labels { Label, label_at, mark_at }
import ./layout { lay_out_with }
import ./line_forms { is_lone_number }
import ./lines { Line, max_doubtful_lines, max_likely_lines, starts_with_names }
import ./matching { Reading }
import ./notes { find_notes, holds_year }
import ./numbers { month_ends, needs_number }
import ./reading { read_entry }
import ./style { Style }
import ./tokens { Kind, Token }
import ./words {
  is_bracket, is_joint, is_linking_word, is_mark, is_period, starts_line, starts_with_digit,
}

// The kinds of a label's first and last tokens, and what's between them.
type Form { first: Kind, last: Kind, has_number: Bool }

// What the labels that are certain have in common.
type Known { forms: List<Form> = [], has_years: Bool = false }

// `is_like_year` is for a number such as "1999.", in a list whose own don't run that high.
type Doubtful { label: Label, has_lists_form: Bool, is_like_year: Bool }

// Returns the lines, laid out again if any of them turns out to have a label.
pub fn with_stray_labels(tokens: [Token], first_lines: [Line], style: Style) -> List<Line> {
  var lines = copy first_lines, strays = Map<Size, Size>()

  // A mark that's found in the first round is one of the list's in the second.
  for _ in 0..2 {
    found = find_strays(tokens, lines, style)
    if found.is_empty() { break }
    for label in found { strays[label.start] = label.end }
    lines = lay_out_with(tokens, strays)
  }

  lines
}

fn find_strays(tokens: [Token], lines: [Line], style: Style) -> List<Label> {
  known = known_labels(tokens, lines)
  all_doubtful = lines.map(line => doubtful_label(tokens, line, known))

  // These are the last line that's certain to start an entry, and those since that are likely to.
  var starts: List<Size> = [0]
  var strays = List<Label>(), refused_count = 0
  for index, line in lines {
    // Reading one long entry up to each of its lines would take quadratic time.
    if all_doubtful[index] is some(doubtful) and refused_count < max_doubtful_lines {
      is_from_label = doubtful.has_lists_form and starts.size <= 1 + max_likely_lines
      above = if is_from_label { starts[0] } else { starts[starts.size - 1] }
      ends = entry_ends(tokens, doubtful.label, lines[index + 1..], all_doubtful[index + 1..])
      if is_real_label(tokens, above, line, doubtful, ends, style) {
        strays.push(doubtful.label)
        (starts, refused_count) = ([doubtful.label.end], 0)
        continue
      }

      refused_count += 1
    }

    if line.chance is :certain { starts.clear() }
    if line.chance is :certain | :likely {
      starts.push(line.body)
      refused_count = 0
    }
  }

  strays
}

fn known_labels(tokens: [Token], lines: [Line]) -> Known {
  var known = Known {}
  for line in lines.filter(line => line.body > line.start and line.chance is :certain) {
    label = label_at(tokens, line.start) else Label { start: line.start, end: line.body }
    known.forms.push_unique(form_of(tokens, Label { ..label, end: line.body }))
    if label.is_like_year() { known.has_years = true }
  }

  known
}

fn form_of(tokens: [Token], label: Label) -> Form {
  Form {
    first: tokens[label.start].kind,
    last: tokens[label.end - 1].kind,
    has_number: label.number is not none,
  }
}

// Returns what opens the line, if it may be a label and isn't certain to be.
fn doubtful_label(tokens: [Token], line: Line, known: Known) -> Doubtful? {
  at = line.start
  label = try mark_at(tokens, at)
  if line.chance is :certain {
    if line.body >= label.end { return none }
  } else if goes_on_from_above(tokens, at) {
    return none
  }

  // Any other number may be part of a name, as in "3 Doors Down", and "[Reprint]" may end an entry.
  has_lists_form = known.forms.has(form_of(tokens, label))
  is_lone_key = is_bracket(tokens[at]) and starts_line(tokens, label.end)
  if (starts_with_digit(tokens, at) or is_lone_key) and not has_lists_form { return none }
  is_like_year = label.is_like_year() and not is_mark(tokens, at, "[") and not known.has_years
  Doubtful { label, has_lists_form, is_like_year }
}

fn goes_on_from_above(tokens: [Token], at: Size) -> Bool {
  is_number = starts_with_digit(tokens, at)
  is_entrys_own = is_number
    and (needs_number(tokens, at)
      or is_lone_number(tokens, at)
      or not month_ends(tokens, at).is_empty())

  // A colon may end a heading, though not as in "Erratum in:".
  last = if is_mark(tokens, at - 1, ":") and not is_number { at - 2 } else { at - 1 }
  is_entrys_own or is_joint(tokens, last) or is_linking_word(tokens, last)
}

// Returns where the text after a label could end, among the lines below it. The last is as far as
// it could go.
fn entry_ends(tokens: [Token], label: Label, lines: [Line], doubtful: [Doubtful?]) -> List<Size> {
  var ends = List<Size>()
  for index, line in lines {
    // A label that's alone on its line belongs with the next, unless that has its own.
    if line.start == label.end and line.body == line.start and doubtful[index] is none { continue }
    is_last = line.chance is :certain
      or (doubtful[index] is some(next) and next.has_lists_form and not next.is_like_year)
    could_start = line.chance is not :impossible or doubtful[index] is not none
    if is_last or could_start { ends.push(line.start) }
    if is_last or ends.size == max_doubtful_lines { return ends }
  }

  ends + [tokens.size]
}

// `above` is where the text of the entry above starts.
fn is_real_label(
  tokens: [Token],
  above: Size,
  line: Line,
  doubtful: Doubtful,
  ends: [Size],
  style: Style,
) -> Bool {
  Doubtful { label, has_lists_form, is_like_year } = doubtful
  is_symbol = tokens[label.start].kind is :mark(_) and not is_bracket(tokens[label.start])
  could_start = could_start_entry(tokens, label.end) or starts_with_names(tokens, label.end)
  if is_symbol and has_lists_form and could_start { return true }

  reading = read_below(tokens, label.end, ends, style)
  text = tokens[label.end..ends[ends.size - 1]]
  is_by_person = label.number is none and starts_with_person(text, 0, style.names)
  is_work = reading is some(below) and (below.is_whole or is_by_person)
  is_like_entry = has_lists_form
    and not is_like_year
    and (reading is not none or holds_year(text, find_notes(text)))
  if not is_work and not is_like_entry { return false }
  if line.chance is :certain { return true }

  before = tokens[above..line.start]
  has_ended = is_period(tokens, line.start - 1) or find_notes(before).last() == true
  if read_entry(before, style) is not none { return is_work or has_ended }
  if not is_work or is_like_year { return false }

  // Below a misfit, the work may be what that lacks.
  end = label.end + (reading else panic("a work has a reading")).roles.size
  completes = read_entry(tokens[above..end], style)?.is_whole == true
  has_author = not rests_on_bare_name(tokens[label.end..end], style)
  if has_ended {
    not completes or is_by_person or (is_symbol and has_author)
  } else {
    not completes and has_author and not starts_with_digit(tokens, label.start)
  }
}

// Returns the shortest whole reading, or else the shortest that fits.
fn read_below(tokens: [Token], start: Size, ends: [Size], style: Style) -> Reading? {
  var first: Reading? = none
  for end in ends {
    reading = read_entry(tokens[start..end], style) else continue
    if reading.is_whole { return reading }
    if first is none { first = reading }
  }

  first
}
