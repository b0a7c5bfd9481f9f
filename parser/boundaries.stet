// Goes over the split that scored best, and holds it to rules that no score may outweigh.

import ./authors { read_authors, starts_with_bare_name, starts_with_person }
import ./details { find_details }
import ./edges { could_end_entry }
import ./lines { Line, could_be_heading, opens_with_name, starts_with_names }
import ./numbers { has_year, is_year }
import ./one_word_authors { opens_with_inverted_name }
import ./periods { ends_sentence }
import ./places { starts_with_place }
import ./prose { announces_venue }
import ./reading { read_entry }
import ./style { Style }
import ./tokens { Token }
import ./words {
  after_period, is_bracket, is_dash, is_link, is_linking_word, is_mark, letter_count, starts_lower,
  starts_with_in, word_at,
}

// A run of lines that could be an entry. It `fits` if the style explains it, in whole or in part.
pub data Piece { line: Line, end: Size, fits: Bool }

// Joins each piece that can't be an entry to the one above it.
pub fn join_wrapped(tokens: [Token], pieces: [Piece], style: Style) -> List<Piece> {
  var joined = List<Piece>()
  for index, piece in pieces {
    if index == 0 or stands_alone(tokens, pieces[index - 1], piece, style) {
      joined.push(piece)
    } else {
      edit entry = joined[joined.size - 1]
      entry.end = piece.end
      if piece.fits { entry.fits = true }
    }
  }

  joined
}

// Whether the piece is an entry of its own, and not the rest of the one above.
fn stands_alone(tokens: [Token], above: Piece, piece: Piece, style: Style) -> Bool {
  match piece.line.mark {
    :present => true
    :missing =>
      has_lost_mark(tokens, above, piece, style) and not is_made_up(tokens, above, piece, style)
    :unknown =>
      not closes_bracket(tokens, above, piece) and not is_made_up(tokens, above, piece, style)
  }
}

// Whether a piece that lacks the list's mark is an entry all the same. Fitting the style isn't
// enough, since the end of many an entry would.
fn has_lost_mark(tokens: [Token], above: Piece, piece: Piece, style: Style) -> Bool {
  first = piece.line.body
  last = above.end - 1

  // Where the marks are in doubt, a name below a complete entry starts another, fit or not.
  // But a publisher such as "Verso, London." starts like one too.
  if piece.line.chance is :likely and above.fits and not piece.fits {
    return opens_with_name(tokens, first) and not are_whole_together(tokens, above, piece, style)
  }

  if not piece.fits or starts_with_in(tokens, first) or is_linking_word(tokens, last) {
    return false
  }

  if could_be_heading(tokens, above.line, above.end) { return true }

  is_person = starts_with_person(tokens, first, style.names)
  if not could_end_entry(tokens, last) or letter_count(tokens, last) > 0 {
    is_plausible_end = above.fits or starts_lower(tokens, last)
    return is_plausible_end and is_person and starts_with_names(tokens, first)
  }

  if above.fits { return true }
  if is_person { return not has_only_authors(tokens, above, style) }

  // Below a misfit that has a year of its own, the piece is unlikely to be the rest of it.
  has_ended = is_mark(tokens, last, ".") or is_link(tokens, last)
  if has_ended and has_year(tokens[above.line.body..above.end]) { return true }
  not rests_on_bare_name(tokens[first..piece.end], style)
    and not are_whole_together(tokens, above, piece, style)
}

// Whether the piece starts inside brackets, as in "[cited 2021" above "Mar 3]".
fn closes_bracket(tokens: [Token], above: Piece, piece: Piece) -> Bool {
  before = tokens[above.line.body..above.end].last_where(is_bracket)?.kind
  after = tokens[piece.line.start..piece.end].first_where(is_bracket)?.kind
  piece.line.body == piece.line.start
    and before is some(:mark('(' | '['))
    and after is some(:mark(')' | ']'))
}

fn are_whole_together(tokens: [Token], above: Piece, piece: Piece, style: Style) -> Bool {
  read_entry(tokens[above.line.body..piece.end], style)?.is_whole == true
}

// Whether a piece only passes for an entry by chance, and is really the rest of the one above. An
// entry that lacks a field mustn't take it from a real one, so it's not enough that the two fit
// together.
fn is_made_up(tokens: [Token], above: Piece, piece: Piece, style: Style) -> Bool {
  text = tokens[piece.line.body..piece.end]
  if starts_with_in(text, 0) and are_whole_together(tokens, above, piece, style) { return true }
  if not piece.fits { return false }
  if is_linking_word(tokens, above.end - 1) {
    return are_whole_together(tokens, above, piece, style)
  }

  if starts_among_editors(tokens, above, piece, style) { return true }
  if starts_among_details(tokens, above, piece, style) { return true }
  if starts_with_person(text, 0, style.names) { return false }
  if takes_place_for_author(text, style) { return true }
  if opens_with_inverted_name(text, style) { return false }

  // The name of a conference may start with its year, as in "In: 2019".
  is_after_in = announces_venue(tokens, above.end - 3) and is_year(tokens, above.end - 1)
  looks_like_rest = is_after_in or (not above.fits and could_complete(tokens, above, text, style))
  looks_like_rest and are_whole_together(tokens, above, piece, style)
}

// What passes for a place may be a whole book's start, as in "Homer. The Iliad. Cambridge, MA:".
fn takes_place_for_author(tokens: [Token], style: Style) -> Bool {
  if not starts_with_place(tokens, 0) { return false }
  venue = read_entry(tokens, style)?.roles.find(:venue) else return true
  not starts_with_place(tokens, venue)
}

// From any of its editors on, a chapter reads as an edited book.
fn starts_among_editors(tokens: [Token], above: Piece, piece: Piece, style: Style) -> Bool {
  if could_end_entry(tokens, above.end - 1) { return false }
  start = above.line.body
  reading = read_entry(tokens[start..piece.end], style) else return false
  at = piece.line.body - start
  reading.is_whole and reading.roles[at] is :leftover and reading.roles[at..].has(:venue)
}

// From any of its details on, a book reads as one by "Ed" or by its translator.
fn starts_among_details(tokens: [Token], above: Piece, piece: Piece, style: Style) -> Bool {
  if not style.has_details { return false }
  text = tokens[above.line.body..piece.end]
  reading = read_entry(text, style) else return false
  (start, venue) = find_details(text, reading.roles) else return false
  reading.is_whole and start <= piece.line.body - above.line.body <= venue
}

// Whether the text looks more like what a misfit lacks than like an entry.
fn could_complete(tokens: [Token], above: Piece, text: [Token], style: Style) -> Bool {
  if has_only_authors(tokens, above, style) { return true }
  breaks_off =
    word_at(tokens, above.end - 1) is not none and not has_year(tokens[above.line.body..above.end])
  rests_on_bare_name(text, style) and (breaks_off or has_publisher_for_title(text, style))
}

// Whether the title is read as one such as "Reading, MA: Pub" or "Oxford Univ".
fn has_publisher_for_title(tokens: [Token], style: Style) -> Bool {
  roles = read_entry(tokens, style)?.roles else return false
  first = roles.find(:title) else return false
  last = roles.find_last_where(role => role is :title) else return false
  word = if is_mark(tokens, last, ".") { last - 1 } else { last }
  starts_with_place(tokens, first)
    or (is_mark(tokens, word + 1, ".") and not ends_sentence(tokens, word + 1))
}

// Whether the text is read as a bare name and then a title, with no year or quotes to set the two
// apart. Almost any few sentences can be read that way.
pub fn rests_on_bare_name(tokens: [Token], style: Style) -> Bool {
  if not starts_with_bare_name(tokens, 0, style.names) { return false }
  roles = read_entry(tokens, style)?.roles else return false
  next = roles.find_where(role => role is not :family | :punctuation) else return false
  roles[next] is :title and not is_mark(tokens, next - 1, `"'`)
}

// One word, such as "Print" or "JSTOR", is as likely to be the end of the entry before.
fn has_only_authors(tokens: [Token], piece: Piece, style: Style) -> Bool {
  start = piece.line.body
  end = read_authors(tokens[..piece.end], start, style.names).end()
  after_period(tokens, end) == piece.end
    and (end > start + 1 or is_dash(tokens, start))
    and not starts_with_bare_name(tokens, start, style.names)
}
