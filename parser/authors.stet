// Reads a list of authors: people, organizations, dashes, and an "et al.".

import ./credit_words { editor_note_end }
import ./doubts { bare_name_doubt, further_author_score }
import ./line_forms { divider_end }
import ./people { Ending, Name, read_person }
import ./style { NameOrder }
import ./tokens { Token }
import ./words {
  after_period, is_among, is_capitalized, is_capitals, is_dash, is_mark, letter_count, phrase_end,
  starts_lower, touches, vocabulary,
}

const name_conjunctions = vocabulary("and und et")
const et_al: List<Text> = ["et al", "et . al", "and others"]

// None of these is a common family name.
const organization_words = vocabulary("""
  academy academies administration agency association bureau centers centre collaboration
  collaborators college commission committee company consortium corporation council department
  federal federation foundation government group inc initiative institute institution international
  investigators laboratory ltd ministry national nations network office organisation organization
  programme project research service society team union united university
  """)

const countries: List<Text> = ["u . s .", "u . k .", "u . n ."]
const prepositions = vocabulary("of for on")
const joining_words = vocabulary("of for on and the in to de")

// Returns the authors that start at `at`, as one long name. It has no endings if there are none.
pub fn read_authors(tokens: [Token], at: Size, order: NameOrder) -> Name {
  claim result.start == at and result.hides_nothing(tokens)

  var list = Name { start: at }, doubt = 0, separator = Name { start: at }
  while read_author(tokens, separator, order) is some(author) {
    invariant separator.start == list.end() and separator.hides_nothing(tokens)

    list.roles.extend(separator.roles)
    list.roles.extend(author.roles)
    if not separator.roles.is_empty() { doubt -= further_author_score }
    var last_doubt = 0
    for ending in author.endings {
      list.endings.push(Ending { ..ending, doubt: doubt + ending.doubt })
      last_doubt = ending.doubt
    }

    doubt += last_doubt
    separator = read_separator(tokens, list.end()) else break
  }

  if not list.roles.is_empty() { add_closing_words(edit list, tokens, doubt) }
  list
}

// Whether the first author is a person, or a dash.
pub fn starts_with_person(tokens: [Token], at: Size, order: NameOrder) -> Bool {
  author = read_author(tokens, Name { start: at }, order) else return false
  author.roles.any(role => role is :given | :dash)
}

// Whether the first author is only some capitalized words, as a title or a city would be. An
// acronym or a word such as "Institute" makes it more than that.
pub fn starts_with_bare_name(tokens: [Token], at: Size, order: NameOrder) -> Bool {
  author = read_author(tokens, Name { start: at }, order) else return false
  author.roles.all(role => role is :family)
    and not has_organization_word(tokens, at, author.end())
    and (letter_count(tokens, at) == 1 or not is_capitals(tokens, at, 9))
}

fn read_author(tokens: [Token], separator: Name, order: NameOrder) -> Name? {
  claim if result is some(author) {
    author.start == separator.end() and author.hides_nothing(tokens)
  }

  at = separator.end()
  if is_dash(tokens, at) {
    // A dividing line among the names isn't one of them.
    is_divider = divider_end(tokens, at) is some(end) and is_capitalized(tokens, end)
    if is_divider and not separator.roles.is_empty() { return none }

    var dash = Name { start: at }
    while is_dash(tokens, dash.end()) { dash.roles.push(:dash) }
    dash.may_end()
    return dash
  }

  // The "U.S." of an agency would pass for a person's initials.
  if phrase_end(tokens, at, countries) is not none {
    if read_organization(tokens, at, may_be_bare: false) is some(agency) { return agency }
  }

  is_first = separator.roles.is_empty()
  if read_person(tokens, at, order, is_first) is some(person) {
    // The longer readings may run into the title, so only the shortest is evidence.
    end = person.endings[0].end
    if not has_organization_word(tokens, at, end) and not is_preposition(tokens, end) {
      return person
    }
  }

  // After a plain comma, capitalized words are more likely to be the title.
  is_announced = is_first or not is_mark(tokens, at - 1, ",")
  may_be_bare = is_announced and not (is_first and is_inverted_name(tokens, at, order))
  var organization = try read_organization(tokens, at, may_be_bare)
  if not is_announced { organization.endings[0].doubt += bare_name_doubt }
  organization
}

// Whether a name such as "Yu, John" starts here, in a style that doesn't write them so. "Plato,
// Republic" looks the same, so it takes an initial, another author or a title in quotes to tell.
fn is_inverted_name(tokens: [Token], at: Size, order: NameOrder) -> Bool {
  name = read_person(tokens, at, :family_comma_given, is_first: true) else return false
  given = at + (name.roles.find(:given) else panic("an inverted name has given names"))

  // As in "OpenAI, J. Doe".
  if read_person(tokens, given, order, is_first: false) is not none { return false }
  name.endings.any(ending => {
    next = after_period(tokens, ending.end)
    has_initial = is_mark(tokens, ending.end - 1, ".") and letter_count(tokens, given) > 1
    has_coauthor = is_mark(tokens, next, ",")
      and read_separator(tokens, next) is some(separator)
      and read_person(tokens, separator.end(), :given_family, is_first: false) is not none
    has_initial or has_coauthor or is_mark(tokens, next, `"`)
  })
}

// Such as ",", ", and", "&" or ", …".
fn read_separator(tokens: [Token], at: Size) -> Name? {
  claim if result is some(separator) { separator.start == at and separator.hides_nothing(tokens) }

  var separator = Name { start: at }
  if is_mark(tokens, at, ",;") { separator.roles.push(:name_separator) }
  if phrase_end(tokens, separator.end(), et_al) is not none { return none }
  if phrase_end(tokens, separator.end(), ["…", ". . ."]) is some(end) {
    separator.extend_to(end, :omission)
  }

  if is_mark(tokens, separator.end(), "&") or is_among(tokens, separator.end(), name_conjunctions) {
    separator.roles.push(:name_separator)
  }

  if separator.roles.is_empty() { none } else { separator }
}

// Reads an "et al.", and then a note such as "(Eds.)".
fn add_closing_words(edit list: Name, tokens: [Token], doubt: Int) {
  claim list.start == old list.start
  claim if (old list).hides_nothing(tokens) { list.hides_nothing(tokens) }

  at = if is_mark(tokens, list.end(), ",") { list.end() + 1 } else { list.end() }
  var score = 0
  if phrase_end(tokens, at, et_al) is some(end) {
    list.extend_to(at, :punctuation)
    list.extend_to(after_period(tokens, end), :omission)
    score += further_author_score
    list.may_end(doubt - score)
  }

  if editor_note_end(tokens, list.end()) is some(end) {
    if is_mark(tokens, list.end(), ",") { list.roles.push(:punctuation) }
    list.extend_to(end, :leftover)
    score += further_author_score
    list.may_end(doubt - score)
  }
}

// Reads a name that isn't split, such as "U.S. Food and Drug Administration (FDA)". A bare one,
// such as "UNESCO" or "Plato", has no word that shows it to be an organization.
fn read_organization(tokens: [Token], at: Size, may_be_bare: Bool) -> Name? {
  claim if result is some(name) { name.start == at and name.hides_nothing(tokens) }

  var end = try organization_word_end(tokens, at)
  var has_preposition = false, is_joined = false
  loop {
    // A comma is only trusted in a name such as "Ministry of Health, Labour and Welfare".
    var next = if has_preposition and is_mark(tokens, end, ",") { end + 1 } else { end }
    joint = next
    while is_joining(tokens, next) { next += 1 }
    word_end = organization_word_end(tokens, next) else break
    if joint > end and read_person(tokens, next, :family_comma_initials, false) is not none {
      break
    }

    for word in joint..next {
      if is_preposition(tokens, word) { has_preposition = true }
      if not is_dash(tokens, word) { is_joined = true }
    }

    end = word_end
  }

  is_evident = has_preposition or has_organization_word(tokens, at, end)
  is_person_in_another_style = end == at + 2 and is_capitals(tokens, at + 1, 2)
  if not is_evident and (is_joined or is_person_in_another_style or not may_be_bare) { return none }

  has_acronym =
    is_mark(tokens, end, "(") and is_capitalized(tokens, end + 1) and is_mark(tokens, end + 2, ")")

  var name = Name { start: at }
  name.extend_to(
    if has_acronym and is_capitals(tokens, end + 1, 9) { end + 3 } else { end },
    :family,
  )
  name.may_end(doubt: if is_evident { 0 } else { bare_name_doubt })
  name
}

// A lone capital is taken for a person's initial, except as in "U.S. Army" and "R Core Team".
fn organization_word_end(tokens: [Token], at: Size) -> Size? {
  if not is_capitalized(tokens, at) { return none }
  if not is_capitals(tokens, at, 1) { return at + 1 }
  if phrase_end(tokens, at, countries) is some(end) { return end }
  if is_capitalized(tokens, at + 1) { at + 1 } else { none }
}

fn is_joining(tokens: [Token], at: Size) -> Bool {
  (starts_lower(tokens, at) and is_among(tokens, at, joining_words))
    or is_mark(tokens, at, "&")
    or (is_dash(tokens, at) and touches(tokens, at))
}

fn is_preposition(tokens: [Token], at: Size) -> Bool {
  starts_lower(tokens, at) and is_among(tokens, at, prepositions)
}

fn has_organization_word(tokens: [Token], start: Size, end: Size) -> Bool {
  for at in start..end {
    if is_among(tokens, at, organization_words) { return true }
  }

  false
}
