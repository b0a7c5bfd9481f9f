// Finds the fields that matching leaves as leftover. This comes after an entry is read and scored,
// so it can't change how the list is split or which style is chosen.

import ./authors { read_authors }
import ./credit_names { read_names, read_names_and_job, with_job }
import ./credit_words { Job, opening_at }
import ./editions { edition_end, edition_words }
import ./entries { Part }
import ./link_fields { find_links }
import ./matching { Reading, Stretch }
import ./patterns { Contents }
import ./people { Name }
import ./periods { ends_sentence }
import ./publishers { find_publisher }
import ./roles { Role }
import ./style { NameOrder }
import ./tokens { Run, Token }
import ./words {
  after_period, is_among, is_capitalized, is_mark, letter_count, starts_lower, starts_with_digit,
  touches, vocabulary, word_at,
}

// This is enough for the "Int. student" of an edition that only the style's "ed." shows to be one.
const max_unknown_edition_tokens = 4

const editor_ranks = vocabulary("general guest managing series volume")

// Returns the fields, and what only marks or closes them, in order.
pub fn find_extras(tokens: [Token], reading: Reading, order: NameOrder) -> List<Part> {
  var roles = copy reading.roles
  for stretch in reading.stretches { read_stretch(edit roles, tokens, stretch, order) }

  // A partial entry's links are in its unexplained end, and may be another work's.
  var found = if reading.is_whole { find_links(tokens, roles) } else { List<Part>() }
  for at, role in roles {
    if role != reading.roles[at] { found.push(Part { role, span: tokens[at].span }) }
  }

  found.sorted_by(part => part.span.start)
}

fn read_stretch(edit roles: [Role], tokens: [Token], stretch: Stretch, order: NameOrder) {
  start = stretch.start
  if not stretch.is_free and opening_job(stretch.contents) is some(job) {
    _ = add_field(edit roles, tokens, with_job(read_authors(tokens, start, order), job), stretch)
  } else if not stretch.is_free and stretch.contents is :publisher {
    add_publisher(edit roles, tokens, Run { start, end: stretch.end }, stretch)
  } else {
    rest = add_details(edit roles, tokens, stretch, order)
    if not has_publisher(stretch) { return }
    for text in reverse rest {
      name = publisher_in(tokens, text, stretch) else continue
      add_publisher(edit roles, tokens, name, stretch)
      break
    }
  }
}

// Adds the stretch's credits and its edition, and returns the text around them.
fn add_details(
  edit roles: [Role],
  tokens: [Token],
  stretch: Stretch,
  order: NameOrder,
) -> List<Run> {
  var rest = List<Run>(), start = stretch.start, at = start, has_edition = roles.has(:edition)
  while at < stretch.end {
    credit = credit_at(tokens, at, stretch, order, follows_field: at == start)
    field = credit else edition_in(tokens, at, stretch) else {
      at += 1
      continue
    }

    // A second edition stays leftover.
    rest.push(Run { start, end: at })
    start = if credit is none and has_edition {
      field.end()
    } else {
      add_field(edit roles, tokens, field, stretch)
    }

    at = start
    if credit is none { has_edition = true }
  }

  rest + [Run { start, end: stretch.end }]
}

fn has_publisher(stretch: Stretch) -> Bool {
  stretch.contents is :publisher | :editors_and_publisher
}

fn publisher_in(tokens: [Token], text: Run, stretch: Stretch) -> Run? {
  // It isn't in a credit's clause, as "the author" and the end of "Al Roe with Jo Doe" are.
  is_in_credit = if text.start == stretch.start {
    opening_job(stretch.contents) is not none
  } else {
    not is_mark(tokens, text.start - 1, ".,;")
  }

  start = if is_in_credit { clause_end(tokens[..text.end], text.start) + 1 } else { text.start }
  if start < text.end { find_publisher(tokens, Run { ..text, start }) } else { none }
}

// A second one stays leftover.
fn add_publisher(edit roles: [Role], tokens: [Token], name: Run, stretch: Stretch) {
  if roles.has(:publisher) { return }
  field = Name { start: name.start, roles: List.filled(name.end - name.start, Role.publisher) }
  _ = add_field(edit roles, tokens, field, stretch)
}

table opening_job(contents: Contents) -> Job? {
  :editors or :editors_and_publisher => :editor
  :translators                       => :translator
  else                               => none
}

// Reads editors or translators, with any words that say which they are.
fn credit_at(
  all_tokens: [Token],
  at: Size,
  stretch: Stretch,
  order: NameOrder,
  follows_field: Bool,
) -> Name? {
  tokens = all_tokens[..stretch.end]
  opening: (Job, Size)? = if at == stretch.start and opening_job(stretch.contents) is some(job) {
    (job, at)
  } else if at == stretch.start or starts_clause(tokens, at) {
    opening_at(tokens, at)
  } else {
    none
  }

  (job, start) = opening else {
    starts_sentence = follows_field or ends_sentence(tokens, at - 1)
    return if starts_sentence { read_names_and_job(tokens, at, order) } else { none }
  }

  // The "2nd" of "Jo Doe, 2nd ed." would pass for a suffix.
  var end = start + 1
  while end < tokens.size and not opens_field(all_tokens, end, stretch) { end += 1 }
  precedes_publisher = has_publisher(stretch) and end >= tokens.size
  names = try read_names(tokens.first_items(end), start, order, precedes_publisher)
  Name { start: at, roles: List.filled(start - at, Role.marker) + with_job(names, job).roles }
}

fn opens_field(tokens: [Token], at: Size, stretch: Stretch) -> Bool {
  starts_clause(tokens, at)
    and (opening_at(tokens[..stretch.end], at) is not none
      or edition_in(tokens, at, stretch) is not none)
}

// Gives a field its roles, and sets aside the marks that part it from the rest of the stretch.
// Returns where that goes on.
fn add_field(edit roles: [Role], tokens: [Token], field: Name, stretch: Stretch) -> Size {
  var start = field.start, end = min(field.end(), stretch.end)
  for at in start..end { roles[at] = field.roles[at - start] }

  while start > stretch.start
      and roles[start - 1] is :leftover
      and (is_parting(tokens, start - 1) or word_at(tokens, start - 1) == "and") {
    start -= 1
    roles[start] = :marker
  }

  while end < stretch.end and is_mark(tokens, end, ".,;") {
    roles[end] = :marker
    end += 1
  }

  end
}

fn is_parting(tokens: [Token], at: Size) -> Bool {
  is_mark(tokens, at, ",;") or ends_sentence(tokens, at)
}

// Returns where the next mark that parts two clauses is.
fn clause_end(tokens: [Token], start: Size) -> Size {
  var end = start
  while end < tokens.size and not is_parting(tokens, end) { end += 1 }
  end
}

fn starts_clause(tokens: [Token], at: Size) -> Bool {
  is_mark(tokens, at - 1, ",;")
    or (is_mark(tokens, at - 1, ".?!") and not touches(tokens, at))
    or word_at(tokens, at - 1) == "and"
}

// The style may have the edition's "ed." just after the stretch.
fn edition_in(tokens: [Token], at: Size, stretch: Stretch) -> Name? {
  if at > stretch.start and not starts_clause(tokens, at) { return none }
  if not (stretch.is_free and stretch.contents is :edition) {
    return edition_at(tokens[..stretch.end], at)
  }

  if edition_at(tokens.first_items(stretch.end + 1), at) is some(known) { return known }

  // "Essays on Higher Ed." and "Trans. and ed." aren't editions.
  is_edition = stretch.end - at <= max_unknown_edition_tokens
    and not is_capitalized(tokens, stretch.end)
    and word_at(tokens, stretch.end - 1) != "and"
    and clause_end(tokens[..stretch.end - 1], at) == stretch.end - 1
  if not is_edition { return none }
  Name { start: at, roles: List.filled(stretch.end - at, Role.edition) }
}

// The field is what comes before the "ed.", unless more follows that, as in "3rd ed., rev.".
fn edition_at(tokens: [Token], start: Size) -> Name? {
  end = try (edition_end(tokens, start) else unknown_edition_end(tokens, start))
  last = end - 1
  if end < tokens.size and not is_mark(tokens, end, ".,;") { return none }
  if word_at(tokens, last - 1) == "and" and is_among(tokens, last, edition_words) { return none }

  var edition = Name { start }
  if is_among(tokens, last, edition_words) {
    follows_ordinal = is_mark(tokens, last - 1, ".") and starts_with_digit(tokens, last - 2)
    edition.extend_to(if follows_ordinal { last - 1 } else { last }, :edition)
    edition.extend_to(end, :marker)
  } else {
    is_shortened = letter_count(tokens, last) <= "repr".size
    edition.extend_to(if is_shortened { after_period(tokens, end) } else { end }, :edition)
  }

  edition
}

// Such as "shorter 8th ed.", but not the job in "Jo Doe, general ed.".
fn unknown_edition_end(tokens: [Token], start: Size) -> Size? {
  for at in start + 1..start + max_unknown_edition_tokens {
    if word_at(tokens, at - 1) is none or is_among(tokens, at - 1, editor_ranks) { break }
    if is_among(tokens, at, edition_words) and starts_lower(tokens, at) { return at + 1 }
  }

  none
}
