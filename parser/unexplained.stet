// Settles text that starts on a new line below a complete entry, and that the style explains
// neither as more of that entry nor as a new one. It's an entry of its own if it opens with a name
// or holds a year, and otherwise it's the end of the entry above.

import ./boundaries { Piece }
import ./edges { could_end_entry, could_start_entry }
import ./lines { Line, opens_with_name, starts_with_names }
import ./matching { Reading }
import ./note_words { starts_note }
import ./notes { find_notes, holds_year }
import ./numbers { has_year, is_year }
import ./people { read_person }
import ./periods { could_close_field }
import ./reading { read_entry }
import ./style { Style }
import ./tokens { Token }
import ./words { is_link, is_mark, is_period, starts_with_in, word_at }

// Reading an entry up to each break in a list of a thousand authors would take quadratic time. Any
// other entry has fewer breaks than this.
const max_breaks = 20

// Returns the lines that start entries.
pub fn settle_unexplained(
  tokens: [Token],
  lines: [Line],
  pieces: [Piece],
  style: Style,
) -> List<Line> {
  var starts = List<Line>(), settled_end: Size = 0
  for index, piece in pieces {
    if piece.line.start < settled_end { continue }
    starts.push(piece.line)
    if not piece.fits { continue }

    // The text may start inside the piece, or in the misfit below it, or run from one to the other.
    end = nameless_misfit_end(tokens, pieces[index + 1..]) else piece.end
    next_entry = find_next_entry(tokens[..end], lines, piece, style)
    is_inside = next_entry is some(line) and line.start < piece.end
    if is_inside or (end > piece.end and can_take_ending(tokens[..end], piece, style)) {
      if next_entry is some(line) { starts.push(line) }
      settled_end = end
    }
  }

  starts
}

// Whether the piece is a complete entry that ends in a period or a link, or in half of a note.
fn can_take_ending(tokens: [Token], piece: Piece, style: Style) -> Bool {
  body = piece.line.body
  last = piece.end - 1
  in_note = find_notes(tokens[body..])
  (is_period(tokens, last) or is_link(tokens, last) or in_note[piece.end - body])
    and read_entry(tokens[body..piece.end], style) is not none
}

// Returns where the first piece ends, if it's a misfit with no mark and no name. One that breaks
// off at a word may have been cut from the next.
fn nameless_misfit_end(tokens: [Token], pieces: [Piece]) -> Size? {
  var end: Size? = none
  for piece in pieces {
    breaks_off = word_at(tokens, piece.end - 1) is not none
    has_name =
      opens_with_name(if breaks_off { tokens } else { tokens[..piece.end] }, piece.line.start)
    if piece.fits or piece.line.mark is not :unknown or has_name { break }
    end = piece.end
    if not breaks_off { break }
  }

  end
}

// Returns the line at which another entry starts, in the piece or in the tokens after it.
fn find_next_entry(all_tokens: [Token], all_lines: [Line], piece: Piece, style: Style) -> Line? {
  body = piece.line.body
  later = all_lines[all_lines.partition_point(line => line.start <= body)..]
  lines = later[..later.partition_point(line => line.start < all_tokens.size)]
  if lines.all(line => line.mark is :missing) { return none }

  // From here on, positions count from the start of the entry.
  tokens = all_tokens[body..]
  in_note = find_notes(tokens)
  breaks: List<Size> = lines
    .filter(line => line.mark is not :missing and follows_end(tokens, in_note, line.start - body))
    .map(line => line.start - body)

  // This saves reading most entries again.
  first = try breaks.first()
  if not holds_year(tokens[first..], in_note[first..])
      and not breaks.any(at => opens_with_name(tokens, at)) {
    return none
  }

  explained = explained_end(tokens[..piece.end - body], breaks, style)
  start = try entry_start(tokens, in_note, breaks.filter(at => at >= explained))

  // If the style reads an entry here, boundaries.stet has found it to be made up.
  if read_entry(tokens[start..], style) is not none { return none }
  lines.first_where(line => line.start == body + start)
}

// Whether the line above ends in a period, a link or a note, and this one isn't more of that note.
fn follows_end(tokens: [Token], in_note: [Bool], at: Size) -> Bool {
  last = at - 1
  if not in_note[last] { return is_period(tokens, last) }
  is_open =
    is_link(tokens, last) and (tokens[last].text.ends_with(",") or tokens[last].text.ends_with(";"))
  could_end_entry(tokens, last) and not is_open and (not in_note[at] or starts_note(tokens, at))
}

// Returns how far the style explains a piece that fits it.
fn explained_end(tokens: [Token], breaks: [Size], style: Style) -> Size {
  var explained: Reading? = none
  for end in breaks.filter(at => at < tokens.size).last_items(max_breaks) + [tokens.size] {
    if end == tokens.size and explained is none { break }
    reading = read_entry(tokens[..end], style) else continue
    is_better = if explained is some(above) {
      explains_more(tokens[..end], above, reading)
    } else {
      reading.is_whole or could_end_entry(tokens, end - 1)
    }

    if is_better { explained = reading }
  }

  explained?.roles.size else tokens.size
}

// Whether the longer reading makes sense of the text below the shorter one. A title or a venue can
// be stretched over almost anything, so fitting isn't enough.
pub fn explains_more(tokens: [Token], above: Reading, longer: Reading) -> Bool {
  start = above.roles.size
  end = longer.explained_end()
  starts_name = could_end_entry(tokens, start - 1) and is_plainly_a_name(tokens, start)
  if end <= start or starts_name { return false }
  if not longer.is_whole and holds_year(tokens[end..], find_notes(tokens[end..])) { return false }

  var adds_number = false, takes_year_for_number = false
  for at in start..end {
    if longer.roles[at] is not :volume | :issue | :pages { continue }
    if is_year(tokens, at) {
      takes_year_for_number = true
    } else if not above.roles.has(longer.roles[at]) {
      adds_number = true
    }
  }

  is_stretched = above.roles.has(:venue)
    and could_close_field(tokens, start - 1)
    and (longer.roles[..start] != above.roles or longer.roles[start] is :venue)

  if not is_stretched {
    return adds_number or (longer.is_whole and not takes_year_for_number)
  }

  // What passed for the venue may have been a subtitle, if the real one follows with its numbers.
  title_end = max(start, (longer.roles.find_last_where(role => role is :title) else 0) + 1)
  if longer.roles.find(:year) != above.roles.find(:year) {
    swallows_entry = above.is_whole and longer.roles[..start].has(:venue)
    return adds_number and title_end == start and not swallows_entry
  }

  title_hides_entry =
    title_end > start and (starts_with_names(tokens, start) or has_year(tokens[start..title_end]))
  adds_number and not title_hides_entry
}

// Returns the break at which an entry starts. Lines that only say where to find the entry above,
// such as "JSTOR, www.jstor.org/x.", stay with it.
fn entry_start(tokens: [Token], in_note: [Bool], breaks: [Size]) -> Size? {
  var start = try breaks.first(), has_link = false, has_only_notes = true
  for index in 1..breaks.size {
    (previous, at) = (breaks[index - 1], breaks[index])
    if tokens[previous..at].any(token => token.kind is :link) { has_link = true }
    if in_note[previous..at].has(false) { has_only_notes = false }

    could_start = could_start_entry(tokens, at) or starts_with_names(tokens, at)
    if not has_only_notes and not (has_link and in_note[at - 1] and could_start) { continue }
    if is_entry(tokens[start..at], in_note[start..at]) { return start }
    start = at
    has_link = false
    has_only_notes = true
  }

  if is_entry(tokens[start..], in_note[start..]) { start } else { none }
}

fn is_entry(tokens: [Token], in_note: [Bool]) -> Bool {
  opens_with_name(tokens, 0) or holds_year(tokens, in_note)
}

// Such as "Doe, J. (2019)" or "Doe, J., letter", which no title or venue starts like.
pub fn is_plainly_a_name(tokens: [Token], at: Size) -> Bool {
  end = read_person(tokens, at, :family_comma_initials, is_first: true)?.end() else return false
  is_mark(tokens, end - 1, ".") and is_mark(tokens, end, ",(&") and not starts_with_in(tokens, at)
}
