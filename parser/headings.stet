// Finds a syllabus's headings, such as "Week 3: Networks". A line of that form is one only if an
// entry starts below it, so the list is split as though each were, and again if some turn out to be
// wraps. The layout is judged without them, since they needn't follow it. Dividing lines are found
// along with them, in the same way.

import ./authors { starts_with_person }
import ./dividers { is_divider, with_dividers }
import ./edges { could_end_entry, could_start_entry }
import ./layout { lay_out }
import ./line_forms { divider_end, heading_end, syllabus_words }
import ./lines { Line, chance_at, opens_with_name, starts_with_names }
import ./matching { read_entry }
import ./notes { find_notes, holds_year }
import ./numbers { has_year, month_ends }
import ./splitting { split }
import ./stray_labels { with_stray_labels }
import ./style { Style }
import ./tokens { Token }
import ./unexplained { explains_more, is_plainly_a_name }
import ./words { is_among, is_dash, is_joint, is_linking_word, starts_line }

// The tokens of some lines that follow one another.
pub data Block { start: Size, end: Size }

// A line that starts an entry, and where that entry ends.
pub data Found { line: Line, end: Size }

// Returns, for each token and for the end of the text, whether an entry or a heading starts there.
// `label_sizes` has the starts of the entries.
pub fn find_cuts(tokens: [Token], label_sizes: Map<Size, Int>) -> List<Bool> {
  claim result.size == tokens.size + 1 and result[tokens.size]
  claim every at in 0..tokens.size {
    if result[at] { starts_line(tokens, at) }
  }

  claim every at in 0..tokens.size {
    if heading_end(tokens, at) is some(end) and result[end] { result[at] }
  }

  var cuts = List.filled(tokens.size + 1, true)
  for at in reverse 0..tokens.size {
    is_heading = heading_end(tokens, at) is some(end) and cuts[end]
    cuts[at] = is_heading or (starts_line(tokens, at) and label_sizes.has(at))
  }

  cuts
}

// Returns the lines that start entries, and leaves the headings above them for `find_cuts`.
pub fn split_between_headings(tokens: [Token], lines: [Line], style: Style) -> List<Line> {
  blocks = find_blocks(lines, at => heading_end(tokens, at))
  dashed = find_blocks(lines, at => divider_end(tokens, at))
  if blocks.is_empty() and dashed.is_empty() {
    return split(tokens, with_stray_labels(tokens, lines, style), style)
  }

  entries = split_sections(tokens, in_order(blocks + dashed), style)
  headings = blocks.filter(block => is_above_entry(tokens, block, entries, style))
  dividers = dashed.filter(block => is_divider(tokens, block, entries, style))
  if headings.size == blocks.size and dividers.size == dashed.size {
    return with_dividers(tokens, entries, dividers, style)
  }

  with_dividers(
    tokens,
    split_sections(tokens, in_order(headings + dividers), style),
    dividers,
    style,
  )
}

fn in_order(blocks: [Block]) -> List<Block> { blocks.sorted_by(block => block.start) }

// Returns each run of lines that have some form. `end_of` gives the end of one that has it.
fn find_blocks(lines: [Line], end_of: fn(Size) -> Size?) -> List<Block> {
  var blocks = List<Block>()
  for line in lines {
    end = end_of(line.start) else continue
    if blocks.last()?.end == line.start {
      blocks[blocks.size - 1].end = end
    } else {
      blocks.push(Block { start: line.start, end })
    }
  }

  blocks
}

// Splits the text between each two headings or dividers by itself, in the layout that all of it
// shares.
fn split_sections(tokens: [Token], headings: [Block], style: Style) -> List<Found> {
  sections = List.filled_by(headings.size + 1, index => Block {
    start: headings.get(index - 1)?.end else 0,
    end: headings.get(index)?.start else tokens.size,
  })

  rest = without_headings(tokens, sections)
  all_lines = with_stray_labels(rest, lay_out(rest), style)
  var found = List<Found>(), offset = 0
  for section in sections.filter(section => section.start < section.end) {
    size = section.end - section.start
    first = all_lines.partition_point(line => line.start < offset)
    last = all_lines.partition_point(line => line.start < offset + size)
    var lines = all_lines[first..last].map(line => moved(line, -offset))
    lines[0].chance = :certain

    // A number that's alone above a heading labels nothing.
    edit last_line = lines[lines.size - 1]
    if last_line.body == size { last_line.body = last_line.start }

    // A name doesn't run across a heading, as "D." above one and "Li, Kim" below it would.
    text = tokens[section.start..section.end]
    if last_line.mark is :unknown
        and last_line.start > 0
        and starts_with_names(rest, offset + last_line.start)
        and not starts_with_names(text, last_line.start) {
      last_line.chance = chance_at(text, last_line.start, follows_short_line: false)
    }

    starts = split(text, lines, style)
    for index, line in starts {
      end = starts.get(index + 1)?.start else size
      found.push(Found { line: moved(line, section.start), end: section.start + end })
    }

    offset += size
  }

  found
}

fn moved(line: Line, by: Int) -> Line {
  Line { ..line, start: line.start + by, body: line.body + by }
}

// Blank lines beside a heading count for the entry below it, unless the list has no others. Those
// beside a divider always do.
fn without_headings(tokens: [Token], sections: [Block]) -> List<Token> {
  has_blank_lines = sections.any(section => {
    section.start < section.end
      and tokens[section.start + 1..section.end].any(token => token.gap is :blank_line)
  })

  var rest = List<Token>()
  for index, section in sections {
    first = rest.size
    rest.extend(tokens[section.start..section.end])
    if index == 0 or first == rest.size { continue }
    if not has_blank_lines and not is_dash(tokens, sections[index - 1].end) {
      rest[first].gap = :new_line
    } else if tokens[sections[index - 1].end].gap is :blank_line {
      rest[first].gap = :blank_line
    }
  }

  rest
}

// Whether the text below the block is an entry, and not the rest of one. A block that's turned down
// here is still a heading if an entry starts below it once it's put back.
fn is_above_entry(tokens: [Token], block: Block, entries: [Found], style: Style) -> Bool {
  index = entries.partition_point(entry => entry.line.start < block.end)
  below = entries.get(index) else return true
  follows_blank = tokens[block.start].gap is :blank_line
  is_tight = tokens[block.end].gap is :new_line
  if below.line.mark is :present and is_tight and not follows_blank { return true }

  text = tokens[below.line.body..below.end]
  could_be_entry = read_entry(text, style) is not none
    or opens_with_name(text, 0)
    or (could_start_entry(text, 0) and holds_year(text, find_notes(text)))
  if not could_be_entry or breaks_off(tokens, block.start) { return false }

  // A block that's in line with the entries, above a line that isn't, is the start of one.
  neighbor = entries.get(index - 1) else entries.get(index + 1)
  indent = tokens[block.start].indent
  is_in_line = neighbor is some(other) and tokens[other.line.start].indent == indent
  if is_in_line and tokens[block.end].indent != indent { return false }

  above = entries.get(index - 1) else return true
  has_label = below.line.body > below.line.start and month_ends(tokens, below.line.start).is_empty()
  has_label or (follows_blank and is_tight) or read_better_apart(tokens, above, below, style)
}

// Whether two pieces of text are likelier to be two entries than one, with the block between them.
fn read_better_apart(tokens: [Token], above: Found, below: Found, style: Style) -> Bool {
  start = below.line.start
  text = tokens[start..below.end]
  fits = read_entry(text, style) is not none
  is_by_person = fits and starts_with_person(text, 0, style.names)
  lacks_mark = below.line.mark is :missing
  has_topic = not is_among(tokens, start - 3, syllabus_words)  // Unlike "Week 2:".
  runs_on = has_topic and breaks_off(tokens, start)

  // After a comma, even the plainest name may be a place, as in "Washington, D.C., 2020".
  if is_plainly_a_name(text, 0) and not (has_topic and is_joint(tokens, start - 1)) { return true }

  together = tokens[above.line.body..below.end]
  joined = read_entry(together, style)
  shorter = read_entry(tokens[above.line.body..above.end], style) else {
    // A name in another style's order only fits by chance, as an organization's.
    is_foreign = starts_with_names(together, 0) and not starts_with_person(together, 0, style.names)
    if lacks_mark { return is_by_person and (joined is none or is_foreign) }
    return joined is none or (fits and is_foreign) or (is_by_person and not runs_on)
  }

  if is_by_person { return true }
  if lacks_mark {
    return fits and could_end_entry(tokens, above.end - 1) and not runs_on
  }

  longer = joined else return true
  if starts_with_names(text, 0) and opens_with_name(text, 0) and not runs_on { return true }

  // What's unexplained above may be the start of the entry that the block is in.
  if not shorter.is_whole { return false }
  adds_venue = longer.roles[together.size - text.size] is :venue and not shorter.roles.has(:venue)
  fits or not (explains_more(together, shorter, longer) or (adds_venue and not has_year(text)))
}

// Whether the text before `end` stops in the middle of a phrase, as "Outcomes at" does.
fn breaks_off(tokens: [Token], end: Size) -> Bool {
  is_joint(tokens, end - 1) or is_linking_word(tokens, end - 1)
}
