// Tells a syllabus's heading, such as "Week 3: Networks", from a line of that form that a wrap has
// left. It's a heading only if an entry starts below it.

import ./authors { starts_with_person }
import ./edges { could_end_entry, could_start_entry }
import ./line_forms { syllabus_words }
import ./lines { opens_with_name, starts_with_names }
import ./notes { find_notes, holds_year }
import ./numbers { has_year, month_ends }
import ./reading { read_entry }
import ./sections { Found, Separator }
import ./style { Style }
import ./tokens { Token }
import ./unexplained { explains_more, is_plainly_a_name }
import ./words { is_among, is_joint, is_linking_word }

// Whether the text below is an entry, and not the rest of one. `entries` is how the list splits if
// so. A line that's turned down here is still a heading if an entry starts below it once it's put
// back.
pub fn is_real_heading(
  tokens: [Token],
  heading: Separator,
  entries: [Found],
  style: Style,
) -> Bool {
  index = entries.partition_point(entry => entry.line.start < heading.end)
  below = entries.get(index) else return true
  follows_blank = tokens[heading.start].gap is :blank_line
  is_tight = tokens[heading.end].gap is :new_line
  if below.line.mark is :present and is_tight and not follows_blank { return true }

  text = tokens[below.line.body..below.end]
  could_be_entry = read_entry(text, style) is not none
    or opens_with_name(text, 0)
    or (could_start_entry(text, 0) and holds_year(text, find_notes(text)))
  if not could_be_entry or breaks_off(tokens, heading.start) { return false }

  // If it's in line with the entries, above a line that isn't, it's the start of one.
  neighbor = entries.get(index - 1) else entries.get(index + 1)
  indent = tokens[heading.start].indent
  is_in_line = neighbor is some(other) and tokens[other.line.start].indent == indent
  if is_in_line and tokens[heading.end].indent != indent { return false }

  above = entries.get(index - 1) else return true
  has_label = below.line.body > below.line.start and month_ends(tokens, below.line.start).is_empty()
  has_label or (follows_blank and is_tight) or read_better_apart(tokens, above, below, style)
}

// Whether two pieces of text are likelier to be two entries than one with the heading in it.
fn read_better_apart(tokens: [Token], above: Found, below: Found, style: Style) -> Bool {
  start = below.line.start
  text = tokens[start..below.end]
  fits = read_entry(text, style) is not none
  is_by_person = fits and starts_with_person(text, 0, style.names)
  lacks_mark = below.line.mark is :missing
  has_topic = not is_among(tokens, start - 3, syllabus_words)  // Unlike "Week 2:".
  runs_on = has_topic and breaks_off(tokens, start)

  // After a comma, even the plainest name may be a place, as in "Washington, D.C., 2020".
  if is_plainly_a_name(text, 0) and not (has_topic and is_joint(tokens, start - 1)) { return true }

  together = tokens[above.line.body..below.end]
  joined = read_entry(together, style)
  shorter = read_entry(tokens[above.line.body..above.end], style) else {
    // A name in another style's order only fits by chance, as an organization's.
    is_foreign = starts_with_names(together, 0) and not starts_with_person(together, 0, style.names)
    if lacks_mark { return is_by_person and (joined is none or is_foreign) }
    return joined is none or (fits and is_foreign) or (is_by_person and not runs_on)
  }

  if is_by_person { return true }
  if lacks_mark {
    return fits and could_end_entry(tokens, above.end - 1) and not runs_on
  }

  longer = joined else return true
  if starts_with_names(text, 0) and opens_with_name(text, 0) and not runs_on { return true }

  // What's unexplained above may be the start of the entry that the heading is in.
  if not shorter.is_whole { return false }
  adds_venue = longer.roles[together.size - text.size] is :venue and not shorter.roles.has(:venue)
  fits or not (explains_more(together, shorter, longer) or (adds_venue and not has_year(text)))
}

// Whether the text before `end` stops in the middle of a phrase, as "Outcomes at" does.
fn breaks_off(tokens: [Token], end: Size) -> Bool {
  is_joint(tokens, end - 1) or is_linking_word(tokens, end - 1)
}
