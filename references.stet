// Parses a pasted reference list into entries, and each entry into authors, year, title, venue and
// pages. Every field is a span of the input. README.md has an example.

pub module

import ./parser/entries
import ./parser/layout { heading_size, lay_out }
import ./parser/lists { Attempt, read_list }
import ./parser/patterns
import ./parser/people
import ./parser/roles
import ./parser/spans
import ./parser/style
import ./parser/tokens { tokenize }

pub type Style = style.Style
pub type NameOrder = people.NameOrder
pub type PatternError = patterns.PatternError
pub type PatternProblem = patterns.Problem

pub type Entry = entries.Entry
pub type Fit = entries.Fit
pub type Author = entries.Author
pub type Part = entries.Part
pub type Role = roles.Role
pub type Span = spans.Span

pub data ReferenceList {
  // The index of the style that was chosen, or none if no entry fits any style even in part.
  style: Size?,
  // The indexes of later styles that did exactly as well, but would have read the list differently.
  rivals: List<Size>,
  // A first line such as "References", which belongs to no entry.
  heading: Span?,
  entries: List<Entry>,
}

// Reads the list in each style, and returns the reading that wholly explains the most entries. A
// tie goes to the style that explains more in part, then to the closer fit, and then to the earlier
// one.
pub fn parse(text: Str, styles: [Style]) -> ReferenceList {
  all_tokens = tokenize(text)
  skipped = heading_size(all_tokens)
  tokens = all_tokens[skipped..]
  lines = lay_out(tokens)

  // Until a style does better, every entry is a misfit.
  var best = read_list(tokens, lines, style.unknown_style())
  var chosen: Size? = none, rivals = List<Size>()
  for index, candidate in styles {
    attempt = read_list(tokens, lines, candidate)
    if attempt.rank() > best.rank() {
      best = attempt
      chosen = index
      rivals.clear()
    } else if chosen is not none and attempt.rank() == best.rank() and attempt != best {
      rivals.push(index)
    }
  }

  heading: Span? = if skipped == 0 {
    none
  } else {
    Span { start: all_tokens[0].span.start, end: all_tokens[skipped - 1].span.end }
  }

  ReferenceList { style: chosen, rivals, heading, entries: take best.entries }
}

// All the text that's neither a field, a label nor the style's punctuation, in order.
pub fn ReferenceList.leftover(self) -> List<Span> {
  var leftover = List<Span>()
  if @heading is some(heading) { leftover.push(heading) }
  for entry in @entries { leftover.extend(entry.leftover()) }
  leftover
}
