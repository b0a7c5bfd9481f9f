// Chooses which of the doubtful lines start entries, by how well a style reads the results.

import ./authors { read_authors, starts_with_person }
import ./boundaries { Piece, join_wrapped }
import ./doubts { crossing_doubt, fit_score }
import ./edges { could_end_entry }
import ./lines { Line, max_doubtful_lines, max_likely_lines }
import ./one_word_authors { opens_with_inverted_name }
import ./people { Name }
import ./reading { read_entry }
import ./style { Style }
import ./tokens { Token }
import ./unexplained { settle_unexplained }
import ./words { is_among, is_capitalized, is_mark, particles, starts_lower }
import ./wrapped_authors { without_wrapped_authors }

// With this many authors, a line break among them is no longer in doubt.
const long_author_list = 5

// The best way to split the text from some line on, if an entry starts there.
type Plan { score: Int, next: Size, fits: Bool = false, is_whole: Bool = false }

// Returns the lines that start entries.
pub fn split(tokens: [Token], all_lines: [Line], style: Style) -> List<Line> {
  lines = without_wrapped_authors(tokens, possible_starts(tokens, all_lines, style), style)
  var plans = List.filled(lines.size, Plan { score: 0, next: lines.size })

  // The best that can follow an entry that doesn't fit, and that has gone on to the current line.
  var after_misfit = Plan { score: 0, next: lines.size }
  for at in reverse 0..lines.size {
    plans[at] = best_plan(tokens, lines, at, plans, after_misfit, style)
    score = plans[at].score + lines[at].chance.bias
    is_better = score > after_misfit.score or (score == after_misfit.score and plans[at].is_whole)
    if lines[at].chance is :certain | :likely or is_better {
      after_misfit = Plan { score, next: at }
    }
  }

  var pieces = List<Piece>(), at: Size = 0
  while at < lines.size {
    Plan { next, fits, .. } = plans[at]
    pieces.push(Piece { line: lines[at], end: lines.get(next)?.start else tokens.size, fits })
    at = next
  }

  settle_unexplained(tokens, all_lines, join_wrapped(tokens, pieces, style), style)
}

// `plans` has to be filled in for the lines after `first`. A tie goes to the longer entry.
fn best_plan(
  tokens: [Token],
  lines: [Line],
  first: Size,
  plans: [Plan],
  misfit: Plan,
  style: Style,
) -> Plan {
  var best = misfit, entries_crossed = 0, likely_lines = 0
  for next in first + 1..=min(first + 1 + max_doubtful_lines, lines.size) {
    end = lines.get(next)?.start else tokens.size
    if read_entry(tokens[lines[first].body..end], style) is some(reading) {
      rest = if next < lines.size { plans[next].score + lines[next].chance.bias } else { 0 }
      score = fit_score + reading.score - entries_crossed * crossing_doubt + rest
      if score >= best.score {
        best = Plan { score, next, fits: true, is_whole: reading.is_whole }
      }
    }

    if next == lines.size or lines[next].chance is :certain { break }

    // One line inside an entry may look like a whole entry by chance, but two won't.
    is_convincing = lines[next].chance is :likely
      or (could_end_entry(tokens, end - 1) and not could_be_short_venue(tokens, end))
      or (lines[next].chance is :possible and cannot_be_in_name(tokens, end - 1))
      or (opens_with_inverted_name(tokens[end..], style)
        and not starts_with_person(tokens, lines[first].body, style.names))

    if plans[next].is_whole and is_convincing { entries_crossed += 1 }
    if lines[next].chance is :likely { likely_lines += 1 }
    if entries_crossed == 2 or likely_lines > max_likely_lines { break }
  }

  best
}

// A word that can't be part of a name on the next line, as "John" and "van" can.
fn cannot_be_in_name(tokens: [Token], at: Size) -> Bool {
  starts_lower(tokens, at) and not is_among(tokens, at, particles)
}

// "Nat. Hum. Behav." and "IEEE Trans. Inf. Theory" would pass for an author, a title and a venue.
fn could_be_short_venue(tokens: [Token], at: Size) -> Bool {
  period = if is_capitalized(tokens, at + 1) { at + 2 } else { at + 1 }
  is_mark(tokens, period, ".")
    and is_capitalized(tokens, period + 1)
    and is_mark(tokens, period + 2, ".")
}

// Leaves out the lines that can't start an entry, and those inside a long list of names, each of
// which would otherwise read as the start of an entry with fewer authors.
fn possible_starts(tokens: [Token], all_lines: [Line], style: Style) -> List<Line> {
  lines = all_lines.filter(line => line.chance is not :impossible)
  var starts = List<Line>(), names_end: Size = 0, long_list_end: Size = 0
  for index, line in lines {
    if line.start < long_list_end and line.chance is :unlikely | :possible { continue }
    starts.push(line)

    // Reading the same run of names again from each of its lines would take quadratic time.
    if lines.get(index + 1) is some(next) and next.start < names_end { continue }
    authors = read_authors(tokens, line.body, style.names)
    names_end = authors.end()
    if is_long(authors) {
      long_list_end = names_end
    } else {
      // A style that inverts its authors' names may not invert its editors'.
      editors = read_authors(tokens, line.body, :initials_family)
      if is_long(editors) { (names_end, long_list_end) = (editors.end(), editors.end()) }
    }
  }

  starts
}

fn is_long(names: Name) -> Bool {
  names.roles.count(role => role is :name_separator) + 1 >= long_author_list
}
