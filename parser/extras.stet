// Finds the fields that matching leaves as leftover. This comes after an entry is read and scored,
// so it can't change how the list is split or which style is chosen.

import ./editions { edition_end }
import ./entries { Part }
import ./links { find_links }
import ./matching { Reading, Stretch }
import ./people { Name }
import ./prose { edition_words, ends_sentence }
import ./roles { Role }
import ./tokens { Token }
import ./words {
  after_period, is_among, is_capitalized, is_mark, letter_count, starts_with_digit, touches,
  word_at,
}

// This is enough for the "Int. student" of an edition that only the style's "ed." shows to be one.
const max_unknown_edition_tokens = 4

// Returns the fields, and what only marks or closes them, in order.
pub fn find_extras(tokens: [Token], reading: Reading) -> List<Part> {
  var roles = copy reading.roles
  for stretch in reading.stretches { read_stretch(edit roles, tokens, stretch) }

  // A partial entry's links are in its unexplained end, and may be another work's.
  var found = if reading.is_whole { find_links(tokens, roles) } else { List<Part>() }
  for at, role in roles {
    if role != reading.roles[at] { found.push(Part { role, span: tokens[at].span }) }
  }

  found.sorted_by(part => part.span.start)
}

fn read_stretch(edit roles: [Role], tokens: [Token], stretch: Stretch) {
  var at = stretch.start, has_edition = roles.has(:edition)
  while at < stretch.end {
    if not has_edition and edition_in(tokens, at, stretch) is some(edition) {
      at = add_field(edit roles, tokens, edition, stretch)
      has_edition = true
    } else {
      at += 1
    }
  }
}

// Gives a field its roles, and sets aside the marks that part it from the rest of the stretch.
// Returns where that goes on.
fn add_field(edit roles: [Role], tokens: [Token], field: Name, stretch: Stretch) -> Size {
  var start = field.start, end = min(field.end(), stretch.end)
  for at in start..end { roles[at] = field.roles[at - start] }

  if start > stretch.start and roles[start - 1] is :leftover and is_parting(tokens, start - 1) {
    roles[start - 1] = :marker
  }

  while end < stretch.end and is_mark(tokens, end, ".,;") {
    roles[end] = :marker
    end += 1
  }

  end
}

fn is_parting(tokens: [Token], at: Size) -> Bool {
  is_mark(tokens, at, ",;") or ends_sentence(tokens, at)
}

// Returns where the next mark that parts two clauses is.
fn clause_end(tokens: [Token], start: Size) -> Size {
  var end = start
  while end < tokens.size and not is_parting(tokens, end) { end += 1 }
  end
}

fn starts_clause(tokens: [Token], at: Size) -> Bool {
  is_mark(tokens, at - 1, ",;") or (is_mark(tokens, at - 1, ".?!") and not touches(tokens, at))
}

// The style may have the edition's "ed." just after the stretch.
fn edition_in(tokens: [Token], at: Size, stretch: Stretch) -> Name? {
  if at > stretch.start and not starts_clause(tokens, at) { return none }
  if not (stretch.is_free and stretch.contents is :edition) {
    return edition_at(tokens[..stretch.end], at)
  }

  if edition_at(tokens.first_items(stretch.end + 1), at) is some(known) { return known }

  // "Essays on Higher Ed." and "Trans. and ed." aren't editions.
  is_edition = stretch.end - at <= max_unknown_edition_tokens
    and not is_capitalized(tokens, stretch.end)
    and word_at(tokens, stretch.end - 1) != "and"
    and clause_end(tokens[..stretch.end - 1], at) == stretch.end - 1
  if not is_edition { return none }
  Name { start: at, roles: List.filled(stretch.end - at, Role.edition) }
}

// The field is what comes before the "ed.", unless more follows that, as in "3rd ed., rev.".
fn edition_at(tokens: [Token], start: Size) -> Name? {
  end = try edition_end(tokens, start)
  last = end - 1
  if end < tokens.size and not is_mark(tokens, end, ".,;") { return none }
  if word_at(tokens, last - 1) == "and" and is_among(tokens, last, edition_words) { return none }

  var edition = Name { start }
  if is_among(tokens, last, edition_words) {
    follows_ordinal = is_mark(tokens, last - 1, ".") and starts_with_digit(tokens, last - 2)
    edition.extend_to(if follows_ordinal { last - 1 } else { last }, :edition)
    edition.extend_to(end, :marker)
  } else {
    is_shortened = letter_count(tokens, last) <= "repr".size
    edition.extend_to(if is_shortened { after_period(tokens, end) } else { end }, :edition)
  }

  edition
}
