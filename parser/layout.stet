// Finds the way in which the whole list sets its entries apart, and holds each line to it.

import ./edges { could_end_entry }
import ./labels { find_labels }
import ./lines {
  Chance, Line, chance_at, could_be_heading, find_lines, opens_with_name, starts_with_names,
}
import ./note_words { starts_note }
import ./notes { find_notes }
import ./numbers { has_year }
import ./tokens { Token }
import ./words { is_among, is_capitalized, is_capitals, letter_count, particles, vocabulary }

// What marks the first line of each entry. If several are shared, the first of them is used. It's
// `oddly_labeled` if the labels are marks that only a style could confirm.
type Layout = labeled | hanging | indented | spaced | oddly_labeled

// It's `weak` if lines that look like the starts of entries could as well have lost their marks.
type Support = strong | weak

// One of these suggests that a short line heads a section, as in "Primary Sources".
const section_words = vocabulary("""
  articles bibliography books chapters papers reading readings references reports sources texts week
  websites works
  """)

// Returns the list's lines, each with its chance of starting an entry.
pub fn lay_out(tokens: [Token]) -> List<Line> { lay_out_with(tokens, Map()) }

// `strays` has the ends of the labels that a style has shown to be real, by their starts.
pub fn lay_out_with(tokens: [Token], strays: Map<Size, Size>) -> List<Line> {
  var lines = find_lines(tokens)
  find_labels(tokens, edit lines, strays)
  margin = lines.map(line => tokens[line.start].indent).min() else return lines

  // The length of a line depends on where it wraps, so it only has a say if the line is a heading.
  below_headings = List.filled_by(lines.size, at => is_below_heading(tokens, lines, at))
  chances = List.filled_by(lines.size, at => {
    if lines[at].chance is not :likely or below_headings[at] { return lines[at].chance }
    chance_at(tokens, lines[at].start, follows_short_line: false)
  })

  for layout in Layout.all {
    if layout is :oddly_labeled and strays.is_empty() { break }
    marks = lines.map(line => is_marked(layout, line, tokens[line.start], margin))
    support = support_for(layout, tokens, lines, chances, marks) else continue
    for at in 1..lines.size {
      // A short line may still be a heading, with an entry that has no mark below it.
      could_follow_heading = not marks[at] and chances[at] != lines[at].chance
      lines[at].chance = if could_follow_heading {
        :unlikely
      } else {
        settle(layout, support, chances[at], marks[at])
      }

      if lines[at].mark is :unknown {
        lines[at].mark = if marks[at] { :present } else { :missing }
      }
    }

    break
  }

  var section_starts = find_section_starts(tokens, lines, chances)
  for at, is_below in below_headings {
    if is_below and tokens[lines[at].start].gap is :new_line { section_starts.push(at) }
  }

  for at in section_starts {
    if lines[at].chance is not :certain { lines[at].chance = :likely }
    lines[at].mark = :present
  }

  for edit line in lines {
    if strays.has(line.start) { line.mark = :present }
  }

  lines
}

// Whether the line above is short, has no punctuation and comes after a blank one. So would a wrap
// after "Leslie" in a spaced list, so it takes one more sign.
fn is_below_heading(tokens: [Token], lines: [Line], at: Size) -> Bool {
  if lines[at].chance is not :likely { return false }
  start = lines[at].start
  if not could_be_heading(tokens, lines[at - 1], start) { return false }

  heading = tokens[lines[at - 1].start..start]
  has_whole_name = starts_with_names(tokens, start)
    and opens_with_name(tokens, start)
    and not is_capitals(tokens, start, 4)
    and is_capitalized(tokens, start - 1)
    and not heading.any(token => token.key is "and" | "from" | "of")
    and not is_among(tokens, start - 1, particles)

  tokens[start].gap is :blank_line
    or has_whole_name
    or heading.any(token => section_words.has(token.key))
}

// Whatever the layout, a blank line sets off something new, such as "Week 2", unless the text is
// double-spaced. Then blank lines are common, and some are in the middle of an entry.
fn find_section_starts(tokens: [Token], lines: [Line], chances: [Chance]) -> List<Size> {
  var starts = List<Size>(), blank_count = 0, breaks_an_entry = false
  in_note = find_notes(tokens)
  for at, line in lines {
    if tokens[line.start].gap is not :blank_line { continue }
    blank_count += 1
    if chances[at] is :possible | :likely { starts.push(at) }
    breaks_a_note = in_note[line.start] and in_note.get(line.start - 1) == true
    if breaks_a_note or is_continuation(tokens, line, chances[at]) { breaks_an_entry = true }
  }

  if breaks_an_entry and 2 * blank_count >= lines.size { [] } else { starts }
}

// An entry may start as oddly as "eBay" or "[Anon.]", so that alone doesn't show a wrap.
fn is_continuation(tokens: [Token], line: Line, chance: Chance) -> Bool {
  at = line.start
  has_words = letter_count(tokens, at) + letter_count(tokens, at + 1) > 0
  could_start_oddly = could_end_entry(tokens, at - 1) and has_words and not starts_note(tokens, at)
  chance is :impossible | :unlikely and not could_start_oddly
}

fn is_marked(layout: Layout, line: Line, first: Token, margin: Size) -> Bool {
  match layout {
    :labeled => line.mark is :present
    :oddly_labeled => line.body > line.start and line.chance is :certain
    :hanging => first.indent == margin
    :indented => first.indent > margin
    :spaced => line.start == 0 or first.gap is :blank_line
  }
}

// Returns none unless the marks tell some lines from others, and mostly agree with what the lines'
// text shows. That keeps one stray space, or double spacing, from being taken for the list's
// layout.
fn support_for(
  layout: Layout,
  tokens: [Token],
  lines: [Line],
  chances: [Chance],
  marks: [Bool],
) -> Support? {
  var starts = List<Bool>(), marked = List<Bool>(), has_continuation = false
  for at in 1..lines.size {
    if chances[at] is :likely | :certain { starts.push(marks[at]) }
    if marks[at] {
      marked.push(not is_continuation(tokens, lines[at], lines[at].chance))
    }

    if not marks[at] and chances[at] is not :likely | :certain { has_continuation = true }
  }

  // Labels have been vetted already, so it's enough that a fair share of the entries have one.
  if layout is :labeled {
    is_shared = 3 * marked.size >= starts.size and marks.count(mark => mark) >= 2
    return if is_shared { :strong } else { none }
  }

  if not marks[0] or marked.is_empty() or not is_mostly_true(marked) { return none }
  if has_continuation and is_mostly_true(starts) { return :strong }

  // The wrapped lines may happen to look like names, as "J. Biol. Chem." does.
  is_deliberate =
    layout is :spaced | :oddly_labeled or lines.any(line => tokens[line.start].indent > 1)
  is_outweighed = 2 * count_lost_marks(tokens, lines, chances, marks)
    > count_entries(tokens, lines, chances, marks)
  if is_deliberate and not marks.all(mark => mark) and not is_outweighed { :weak } else { none }
}

// Counts the unmarked lines that look like the starts of entries. A publisher such as "Verso,
// London." starts like one too, but has no year after it before the next mark.
fn count_lost_marks(tokens: [Token], lines: [Line], chances: [Chance], marks: [Bool]) -> Int {
  var count = 0, year_follows = false
  for at in reverse 1..lines.size {
    end = lines.get(at + 1)?.start else tokens.size
    year_follows = not marks[at] and (year_follows or has_year(tokens[lines[at].start..end]))
    if year_follows and chances[at] is :likely | :certain { count += 1 }
  }

  count
}

// Counts the marked lines, apart from headings.
fn count_entries(tokens: [Token], lines: [Line], chances: [Chance], marks: [Bool]) -> Int {
  var count = marks.count(mark => mark)
  for at in 1..lines.size {
    is_above_entry = marks[at - 1] and (marks[at] or chances[at] is :likely)
    if is_above_entry and could_be_heading(tokens, lines[at - 1], lines[at].start) { count -= 1 }
  }

  count
}

fn is_mostly_true(votes: [Bool]) -> Bool { 3 * votes.count(vote => vote) >= 2 * votes.size }

// A line without the mark can still start an entry, as boundaries.stet decides. A blank line in the
// middle of a sentence may be a page break.
table settle(layout: Layout, support: Support, chance: Chance, is_marked: Bool) -> Chance {
  _       | _     | :certain                 | _     => :certain
  :spaced | _     | :impossible or :unlikely | true  => :possible
  _       | _     | _                        | true  => :certain
  _       | :weak | :likely                  | false => :likely
  _       | _     | :possible or :likely     | false => :unlikely
  _       | _     | _                        | false => :impossible
}
