// Reads a whole list in one style.

import ./entries { Entry, Fit, build_entry }
import ./lines { Line }
import ./matching { read_entry }
import ./roles { Role }
import ./splitting { split }
import ./style { Style }
import ./tokens { Token, are_in_order }

// `score` is the total of the scores of the entries that fit, in whole or in part.
pub data Attempt { entries: List<Entry> = [], score: Int = 0 }

pub fn read_list(tokens: [Token], lines: [Line], style: Style) -> Attempt {
  proved require are_in_order(tokens)

  label_sizes = Map.of(split(tokens, lines, style), line => (line.start, line.body - line.start))
  var attempt = Attempt {}, start: Size = 0
  for last in 0..tokens.size {
    end = last + 1
    if end < tokens.size and not label_sizes.has(end) { continue }

    label_size = label_sizes.get(start) else panic("the first line starts an entry")
    (roles, fit, score) = assign_roles(tokens[start..end], label_size, style)
    attempt.entries.push(build_entry(tokens[start..end], roles, fit, attempt.entries))
    attempt.score += score
    start = end
  }

  attempt
}

// Returns a role for each of an entry's tokens, how well the entry fits, and its score.
fn assign_roles(tokens: [Token], label_size: Int, style: Style) -> (List<Role>, Fit, Int) {
  var roles = List.filled(label_size, Role.label)
  reading = read_entry(tokens[label_size..], style) else {
    roles.grow_to(tokens.size, :leftover)
    return (roles, :misfit, 0)
  }

  roles.extend(reading.roles)
  (roles, if reading.is_whole { :whole } else { :partial }, reading.score)
}

pub fn count_fits(entries: [Entry], fit: Fit) -> Int { entries.count(entry => entry.fit == fit) }

// The attempt with the highest rank is the best.
pub fn Attempt.rank(self) -> (Int, Int, Int) {
  (count_fits(@entries, :whole), count_fits(@entries, :partial), @score)
}
