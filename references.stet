// Parses a pasted reference list into entries, and each entry into authors, year, title, venue and
// pages. Every field is a span of the input. README.md has an example.

pub module

import ./parser/choosing {
  Choice, are_rising_indexes, choose_style, is_rival, outranks, whole_count,
}
import ./parser/entries
import ./parser/expected_authors {
  dash_needs_authors_above, dashes_keep_places, has_a_dash, has_only_a_dash, have_same_authors,
  inherits_by_place, lone_dash_repeats_all, name_count,
}
import ./parser/layout { lay_out }
import ./parser/line_forms { heading_size, is_numbered }
import ./parser/lists {
  Attempt, are_all_misfits, authors_are_listed, authors_are_traced, headings_stand_alone,
  misfits_have_no_fields, never_overlap, parts_are_whole_characters, read_list,
}
import ./parser/page_numbers { find_page_numbers }
import ./parser/patterns
import ./parser/roles
import ./parser/set_aside { is_accounted_for }
import ./parser/spans
import ./parser/style
import ./parser/tokens { is_visible }
import ./parser/wrapped_links { tokenize_list }

pub type Style = style.Style
pub type NameOrder = style.NameOrder
pub type PatternError = patterns.PatternError
pub type PatternProblem = patterns.Problem

pub type Entry = entries.Entry
pub type Fit = entries.Fit
pub type Author = entries.Author
pub type Part = entries.Part
pub type Role = roles.Role
pub type Span = spans.Span

pub data ReferenceList {
  // The index of the style that was chosen, or none if no entry fits any style even in part.
  style: Size?,
  // The indexes of later styles that did exactly as well, but would have read the list differently.
  rivals: List<Size>,
  // A first line such as "References", which belongs to no entry.
  heading: Span?,
  entries: List<Entry>,
  // The lines such as "Page 3" that were skipped, in order.
  page_numbers: List<Span> = [],
}

// Reads the list in each style, and returns the reading that wholly explains the most entries. A
// tie goes to the style that explains more in part, then to the closer fit, and then to the earlier
// one.
pub fn parse(text: Str, styles: [Style]) -> ReferenceList {
  // Every field is a span of the input, or is marked as inherited from an earlier entry.
  claim every entry in result.entries {
    every part in entry.parts { part.span.is_piece_of(text) }
  }

  claim authors_are_traced(result.entries)

  // A dash is filled whenever it can be, with just the authors that it stands for, in their order.
  claim authors_are_listed(result.entries)

  // So a work under a lone dash is credited to the same people as the one above.
  claim every index in 1..result.entries.size {
    (above, entry) = (result.entries[index - 1], result.entries[index])
    if has_only_a_dash(entry) and above.authors.size > 0 and not above.has_unfilled_dash {
      have_same_authors(entry, above) and not entry.has_unfilled_dash
    }
  } by {
    if has_only_a_dash(result.entries[index]) {
      lone_dash_repeats_all(result.entries[index], result.entries[..index])
    }
  }

  // Beside other names or dashes, a dash gives one author at most, from the same place just above.
  claim every index in 1..result.entries.size {
    (above, entry) = (result.entries[index - 1], result.entries[index])
    if name_count(entry) > 1 { inherits_by_place(entry, above) }
  } by {
    if name_count(result.entries[index]) > 1 {
      dashes_keep_places(result.entries[index], result.entries[..index])
    }
  }

  // A dash at the top of the list or below a misfit is flagged.
  claim every index, entry in result.entries {
    if has_a_dash(entry) and (index == 0 or result.entries[index - 1].fit is :misfit) {
      entry.is_flagged()
    }
  } by {
    dash_needs_authors_above(entry, result.entries[..index])
  }

  // A dash never takes its authors from beyond a misfit.
  claim every index in 1..result.entries.size {
    if result.entries[index - 1].fit is :misfit {
      every author in result.entries[index].authors { author.inherited_from is none }
    }
  }

  // Fields never overlap.
  claim never_overlap(result.entries)
  claim if result.heading is some(heading) {
    heading.is_piece_of(text) and every entry in result.entries {
      every part in entry.parts { heading.end <= part.span.start }
    }
  }

  // No text is lost.
  claim every at in 0..text.size {
    if is_visible(text, at) { result.holds(at) }
  }

  // Only text with a page number's form is skipped, and no entry starts at it.
  claim every line in result.page_numbers {
    is_numbered(text, line) and every entry in result.entries { entry.span.start != line.start }
  }

  // No other text is hidden. Each word or mark is in the heading, a label, a field or the leftover,
  // unless it's spelled out in the chosen style, joins or omits names, or only marks or closes a
  // field.
  claim if result.style is some(chosen) {
    every token in tokenize_list(text, result.page_numbers) {
      (result.heading is some(heading) and heading.covers(token.span))
        or is_accounted_for(token, result.entries, styles[chosen])
    }
  }

  // A line such as "Week 2" is a misfit of its own, if the next starts an entry or the list ends.
  claim headings_stand_alone(
    result.entries,
    tokenize_list(text, result.page_numbers)[
      heading_size(tokenize_list(text, result.page_numbers))..
    ],
  )

  // Nothing is made up for an entry that doesn't fit.
  claim misfits_have_no_fields(result.entries)
  claim every entry in result.entries {
    if entry.fit is :misfit {
      entry.is_flagged()
        and entry.year() is none
        and entry.title() is none
        and entry.venue() is none
        and entry.volume() is none
        and entry.issue() is none
        and entry.pages() is none
        and entry.edition() is none
        and entry.publisher() is none
        and entry.doi() is none
        and entry.url() is none
        and entry.editors().size == 0
        and entry.translators().size == 0
    }
  }

  // The entries are those of the chosen style, and no other explains more.
  claim if result.style is some(index) {
    index < styles.size
      and result.entries == reading_in(text, result.page_numbers, styles[index]).entries
  }

  claim every other in styles {
    if reading_in(text, result.page_numbers, other) returns attempt {
      whole_count(attempt.entries) <= whole_count(result.entries)
    }
  }

  // A tie goes to the style that explains more in part, then to the closer fit, and then to the
  // earlier one. The rivals are the later ones that still tie, and read the list differently.
  claim if result.style is some(chosen)
      and reading_in(text, result.page_numbers, styles[chosen]) returns winner {
    every index, other in styles {
      if reading_in(text, result.page_numbers, other) returns attempt {
        not outranks(attempt, winner)
          and (if index < chosen { outranks(winner, attempt) })
          and result.rivals.has(index) == (index > chosen and is_rival(attempt, winner))
      }
    }
  }

  claim are_rising_indexes(result.rivals, styles.size)

  // A style is chosen just when some entry fits one, at least in part.
  claim (result.style is none) == are_all_misfits(result.entries)
  claim if result.style is none {
    result.rivals == [] and every other in styles {
      if reading_in(text, result.page_numbers, other) returns attempt {
        are_all_misfits(attempt.entries)
      }
    }
  }

  page_numbers = find_page_numbers(text)
  all_tokens = tokenize_list(text, page_numbers)
  skipped = heading_size(all_tokens)
  tokens = all_tokens[skipped..]
  lines = lay_out(tokens)
  Choice { chosen, rivals, best } = choose_style(tokens, lines, styles)

  // The claims read the list again, and get the same tokens and entries.
  prove tokenize_list(text, page_numbers) == all_tokens
  prove if chosen is some(at) { best == reading_in(text, page_numbers, styles[at]) }
  proof parts_are_whole_characters(best.entries, tokens, text)

  heading: Span? = if skipped == 0 {
    none
  } else {
    Span { start: all_tokens[0].span.start, end: all_tokens[skipped - 1].span.end }
  }

  ReferenceList { style: chosen, rivals, heading, entries: take best.entries, page_numbers }
}

// All the text that's neither a field, a label nor the style's punctuation, in order. That includes
// each page number, even one that a field or other leftover runs across.
pub fn ReferenceList.leftover(self) -> List<Span> {
  spec below_heading = @entries.flat_map(entry => entry.spans_with_role(:leftover))
  spec read = if @heading is some(heading) { [heading] + below_heading } else { below_heading }
  claim is_permutation(result, read + @page_numbers)
  claim every at in 1..result.size { result[at - 1].start <= result[at].start }

  var leftover = List<Span>()
  if @heading is some(heading) { leftover.push(heading) }
  for entry in @entries { leftover.extend(entry.leftover()) }
  leftover.extend(@page_numbers)
  leftover.sorted_by(span => span.start)
}

// What one style would give, for claims to compare.
fn reading_in(text: Str, page_numbers: [Span], candidate: Style) -> Attempt {
  all_tokens = tokenize_list(text, page_numbers)
  tokens = all_tokens[heading_size(all_tokens)..]
  read_list(tokens, lay_out(tokens), candidate)
}

// Whether the byte is in the heading, in a page number, or in a part of some entry.
spec fn ReferenceList.holds(self, at: Int) -> Bool {
  (@heading is some(heading) and heading.holds(at))
    or (any line in @page_numbers { line.holds(at) })
    or any entry in @entries {
      any part in entry.parts { part.span.holds(at) }
    }
}
