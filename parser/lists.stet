// Reads a whole list in one style.

import ./building { build_entry }
import ./entries { Entry, Fit, Part, are_apart }
import ./entry_starts { find_cuts, find_entry_starts }
import ./expected_authors { lists_its_authors }
import ./extras { find_extras }
import ./line_forms { heading_end }
import ./lines { Line }
import ./one_word_authors { may_misread_name }
import ./parts { are_cut_from, cut_into_parts }
import ./reading { read_entry }
import ./roles { Role }
import ./set_aside { account_for, is_accounted_for }
import ./spans { Span }
import ./style { Style }
import ./tokens { Token, are_in_order }

// `score` is the total of the scores of the entries that fit, in whole or in part.
pub data Attempt { entries: List<Entry> = [], score: Int = 0 }

pub fn read_list(tokens: [Token], lines: [Line], style: Style) -> Attempt {
  proved require are_in_order(tokens)
  claim never_overlap(result.entries)
  claim lie_on(result.entries, tokens) and take_in(result.entries, tokens)
  claim start_at_tokens(result.entries, tokens)
  claim misfits_have_no_fields(result.entries)
  claim authors_are_traced(result.entries)
  claim authors_are_listed(result.entries)
  claim every token in tokens { is_accounted_for(token, result.entries, style) }
  claim headings_stand_alone(result.entries, tokens)
  claim if are_all_misfits(result.entries) { result.score == 0 }
  claim if style.patterns.is_empty() { are_all_misfits(result.entries) }

  starts = find_entry_starts(tokens, lines, style)
  label_sizes = Map.of(starts, line => (line.start, line.body - line.start))
  cuts = find_cuts(tokens, label_sizes)
  var attempt = Attempt {}, start: Size = 0
  for last in 0..tokens.size {
    // The claims hold of the entries so far, which cover the tokens up to the latest cut, `start`.
    invariant start <= last and (last < tokens.size or start == last)
    invariant never_overlap(attempt.entries)
    invariant every entry in attempt.entries {
      start > 0 and entry.span.end <= tokens[start - 1].span.end
    }

    invariant lie_on(attempt.entries, tokens) and take_in(attempt.entries, tokens[..start])
    invariant start_at_tokens(attempt.entries, tokens)
    invariant misfits_have_no_fields(attempt.entries)
    invariant authors_are_traced(attempt.entries)
    invariant authors_are_listed(attempt.entries)
    invariant headings_stand_alone(attempt.entries, tokens)
    invariant (start == 0 or cuts[start])
      and every at in start + 1..=last { at == tokens.size or not cuts[at] }
    invariant every token in tokens[..start] { is_accounted_for(token, attempt.entries, style) }

    end = last + 1
    if not cuts[end] { continue }

    is_heading = heading_end(tokens, start) == end
    (parts, fit, score) = if is_heading {
      (misfit_parts(tokens[start..end], 0), Fit.misfit, 0)
    } else {
      label_size = label_sizes.get(start) else panic("the first line starts an entry")
      read_parts(tokens[start..end], label_size, style)
    }

    span = Span { start: tokens[start].span.start, end: tokens[last].span.end }
    built = build_entry(span, parts, fit, attempt.entries, is_heading)
    prove misfits_have_no_fields([built])
    attempt.entries.push(built)
    attempt.score += score
    start = end
  }

  attempt
}

// Returns an entry's parts, how well it fits, and its score.
fn read_parts(tokens: [Token], label_size: Int, style: Style) -> (List<Part>, Fit, Int) {
  proved require are_in_order(tokens)
  claim if result.1 is :misfit {
    result.2 == 0 and every part in result.0 { part.role is :label | :leftover }
  }

  claim if style.patterns.is_empty() { result.1 is :misfit }
  claim are_apart(result.0) and are_cut_from(result.0, tokens)
  claim every token in tokens { account_for(result.0, token, style) }

  body = tokens[label_size..]

  // A misread name is only refused here, after splitting, since its line still starts an entry.
  if read_entry(body, style) is some(reading) and not may_misread_name(body, reading.roles, style) {
    roles = List.filled(label_size, Role.label) + reading.roles
    fit: Fit = if reading.is_whole { :whole } else { :partial }
    return (
      cut_into_parts(tokens, roles, find_extras(body, reading, style.names)),
      fit,
      reading.score,
    )
  }

  (misfit_parts(tokens, label_size), :misfit, 0)
}

fn misfit_parts(tokens: [Token], label_size: Int) -> List<Part> {
  require label_size <= tokens.size
  proved require are_in_order(tokens)

  var roles = List.filled(label_size, Role.label)
  roles.grow_to(tokens.size, :leftover)
  cut_into_parts(tokens, roles, [])
}

fn count_fits(entries: [Entry], fit: Fit) -> Int { entries.count(entry => entry.fit == fit) }

// The attempt with the highest rank is the best.
pub fn Attempt.rank(self) -> (Int, Int, Int) {
  (count_fits(@entries, :whole), count_fits(@entries, :partial), @score)
}

// The claims are written in terms of these definitions.

// Entries follow one another, and so do the parts inside each.
pub spec fn never_overlap(entries: [Entry]) -> Bool {
  every j, entry in entries {
    entry.has_parts_in_order() and every i in 0..j { entries[i].span.end <= entry.span.start }
  }
}

pub spec fn are_all_misfits(entries: [Entry]) -> Bool {
  every entry in entries { entry.fit is :misfit }
}

pub spec fn misfits_have_no_fields(entries: [Entry]) -> Bool {
  every entry in entries {
    if entry.fit is :misfit {
      entry.authors.size == 0 and every part in entry.parts { part.role is :label | :leftover }
    }
  }
}

// Each author is written in their entry, or else a dash there took them from the entry just above.
// Then they're marked with an earlier entry, in which they're written.
pub spec fn authors_are_traced(entries: [Entry]) -> Bool {
  every index, entry in entries {
    every author in entry.authors {
      if author.inherited_from is some(source) {
        source < index
          and entries[source].spells_out(author)
          and entry.inherits(author, entries[..index])
      } else {
        entry.spells_out(author)
      }
    }
  }
}

// Each entry's authors are exactly those that its names and dashes stand for, in order.
pub spec fn authors_are_listed(entries: [Entry]) -> Bool {
  every index, entry in entries { lists_its_authors(entry, entries[..index]) }
}

// If an entry ends with a line that has a heading's form, it's just that line, a misfit and a
// heading. No other entry is a heading.
pub spec fn headings_stand_alone(entries: [Entry], tokens: [Token]) -> Bool {
  every entry in entries {
    (every at in 0..tokens.size {
      if heading_end(tokens, at) is some(end) and entry.span.end == tokens[end - 1].span.end {
        entry.span.start == tokens[at].span.start and entry.fit is :misfit and entry.is_heading
      }
    })
      and if entry.is_heading {
        any at in 0..tokens.size {
          heading_end(tokens, at) is some(end) and entry.span.end == tokens[end - 1].span.end
        }
      }
  }
}

pub spec fn start_at_tokens(entries: [Entry], tokens: [Token]) -> Bool {
  opaque
  every entry in entries {
    any token in tokens { entry.span.start == token.span.start }
  }
}

// Whether every part starts and ends between the characters of tokens.
pub spec fn lie_on(entries: [Entry], tokens: [Token]) -> Bool {
  every entry in entries { are_cut_from(entry.parts, tokens) }
}

// Whether every byte of every token is in some part.
pub spec fn take_in(entries: [Entry], tokens: [Token]) -> Bool {
  every token in tokens {
    every at in token.span.start..token.span.end {
      any entry in entries {
        any part in entry.parts { part.span.holds(at) }
      }
    }
  }
}

pub proof fn parts_are_whole_characters(entries: [Entry], tokens: [Token], text: Str) {
  require every token in tokens { token.is_true_to(text) }
  require lie_on(entries, tokens) and never_overlap(entries)
  claim every entry in entries {
    every part in entry.parts { part.span.is_piece_of(text) }
  }
}
