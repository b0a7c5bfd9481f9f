// Goes over the split that scored best, and holds it to rules that no score may outweigh.

import ./authors { read_authors, starts_with_bare_name, starts_with_person }
import ./lines { Line, could_end_entry, starts_with_names }
import ./matching { read_entry }
import ./numbers { is_year }
import ./style { Style }
import ./tokens { Token }
import ./words { is_among, is_capitalized, is_mark, letter_count, starts_lower, vocabulary }

// A run of lines that could be an entry. It `fits` if the style explains it, in whole or in part.
pub data Piece { line: Line, end: Size, fits: Bool }

// A name after one of these is part of a sentence, as in "Comment on Smith, J.".
const linking_words = vocabulary("also and at by cf for from in of on see the to with")

// Returns the lines that start entries.
pub fn confirm_starts(tokens: [Token], pieces: [Piece], style: Style) -> List<Line> {
  var starts = List<Line>()
  for index, piece in pieces {
    is_wrap = piece.line.lacks_mark and not has_lost_mark(tokens, pieces[index - 1], piece, style)
    if not is_wrap { starts.push(piece.line) }
  }

  starts
}

// Whether a piece that lacks the list's mark is an entry all the same. Fitting the style isn't
// enough, since the end of many an entry would.
fn has_lost_mark(tokens: [Token], above: Piece, piece: Piece, style: Style) -> Bool {
  first = piece.line.body
  last = above.end - 1

  // Where the marks are in doubt, a name below a complete entry starts another, fit or not.
  if piece.line.chance is :likely and above.fits and not piece.fits {
    return not are_whole_together(tokens, above, piece, style)
  }

  if not piece.fits or starts_with_in(tokens, first) or is_among(tokens, last, linking_words) {
    return false
  }

  if is_heading(tokens, above) { return true }

  is_person = starts_with_person(tokens, first, style.names)
  if not could_end_entry(tokens, last) or letter_count(tokens, last) > 0 {
    is_plausible_end = above.fits or starts_lower(tokens, last)
    return is_plausible_end and is_person and starts_with_names(tokens, first)
  }

  if above.fits { return true }
  if is_person { return not has_only_authors(tokens, above, style) }

  // Below a misfit that has a year of its own, the piece is unlikely to be the rest of it.
  if is_mark(tokens, last, ".") and has_year(tokens[above.line.body..above.end]) { return true }
  not rests_on_bare_name(tokens[first..piece.end], style)
    and not are_whole_together(tokens, above, piece, style)
}

fn are_whole_together(tokens: [Token], above: Piece, piece: Piece, style: Style) -> Bool {
  read_entry(tokens[above.line.body..piece.end], style)?.is_whole == true
}

// Whether the text is read as a bare name and then a title, with no year or quotes to set the two
// apart. Almost any few sentences can be read that way.
fn rests_on_bare_name(tokens: [Token], style: Style) -> Bool {
  if not starts_with_bare_name(tokens, 0, style.names) { return false }
  roles = read_entry(tokens, style)?.roles else return false
  next = roles.find_where(role => role is not :family | :punctuation) else return false
  roles[next] is :title and not is_mark(tokens, next - 1, `"'`)
}

// Such as "Week 2": one line without punctuation, after a blank one, and in line with the next.
fn is_heading(tokens: [Token], piece: Piece) -> Bool {
  Line { start, body, .. } = piece.line
  (start == 0 or tokens[start].gap is :blank_line)
    and body == start
    and tokens[start].indent == tokens[piece.end].indent
    and tokens[start + 1..piece.end].all(token => {
      token.gap is :touching | :space and token.kind is not :mark('.' | ',')
    })
}

// Such as "In Proceedings of CHI", which would pass for an organization.
fn starts_with_in(tokens: [Token], at: Size) -> Bool {
  tokens[at].text == "In" and is_capitalized(tokens, at + 1)
}

fn has_only_authors(tokens: [Token], piece: Piece, style: Style) -> Bool {
  end = read_authors(tokens[..piece.end], piece.line.body, style.names).end()
  end == piece.end or (end == piece.end - 1 and is_mark(tokens, end, "."))
}

fn has_year(tokens: [Token]) -> Bool {
  for at in 0..tokens.size {
    if is_year(tokens, at) { return true }
  }

  false
}
