// Reads the names of editors and translators in text that matching left over.

import ./authors { read_authors, starts_with_person }
import ./credit_words { Job, closing_at }
import ./details { is_inside_name }
import ./people { Name }
import ./periods { expects_more }
import ./roles { NameRoles, Role, editor_roles, translator_roles }
import ./style { NameOrder }
import ./tokens { Token }
import ./words { is_mark, starts_lower, word_at }

// Reads the names that start at `at`, in whichever order explains the most of them. Many styles
// don't invert these names as they do their authors'.
pub fn read_names(
  tokens: [Token],
  at: Size,
  style_order: NameOrder,
  precedes_publisher: Bool,
) -> Name? {
  orders: List<NameOrder> = if style_order is :first_inverted | :given_family {
    [:given_family]
  } else {
    [style_order, :initials_family, :given_family]
  }

  // "Edited by" is likely to have a person, but "In World Bank (Ed.)" is read as an author would
  // be.
  prefers_person = word_at(tokens, at - 1) == "by"
  var best: Name? = none
  for order in orders {
    var names = read_authors(tokens, at, order)
    names.roles.truncate((names_end(tokens, names, precedes_publisher) else continue) - at)
    if best is some(other) {
      is_better = prefers_person and names.roles.has(:given) and not other.roles.has(:given)
      if names.end() < other.end() or (names.end() == other.end() and not is_better) { continue }
    }

    best = names
  }

  best
}

// A list is over at a comma after its "and". A publisher may look like a name, so before one, it
// takes an "and" or an "et al." to show that the list goes on.
fn names_end(tokens: [Token], names: Name, precedes_publisher: Bool) -> Size? {
  var end: Size? = none, is_first = true, has_and = false, next_ending: Size = 0
  var is_person = false
  for offset, role in names.roles {
    at = names.start + offset
    if role is :leftover { break }
    if role is :name_separator {
      if has_and and is_mark(tokens, at, ",;") { break }
      if not is_mark(tokens, at, ",;") {
        // As in "Jo Doe, John Wiley and Sons".
        has_comma = not is_mark(tokens, at - 1, ",") and names.roles[..offset].has(:name_separator)
        is_company =
          has_comma and not has_and and not starts_with_person(tokens, at + 1, :given_family)
        if precedes_publisher and is_company { break }
        has_and = true
      }

      (is_first, is_person) = (false, false)
    }

    if role is :given { is_person = true }
    while names.endings.get(next_ending) is some(ending) and ending.end <= at { next_ending += 1 }
    is_listed = is_first or has_and or role is :omission or not precedes_publisher
    if is_listed
        and names.endings.get(next_ending)?.end == at + 1
        and can_end_names(tokens, at + 1, is_person) {
      end = at + 1
    }
  }

  end
}

// Other words may follow a person's name, as in "Jo Doe with notes", but the "Dr" of "Dr. Doe" is
// no name.
fn can_end_names(tokens: [Token], end: Size, is_person: Bool) -> Bool {
  if end == tokens.size or is_mark(tokens, end, ",;([") { return true }
  if is_mark(tokens, end, ".") {
    return is_person or not (expects_more(tokens, end - 1) or is_inside_name(tokens, end))
  }

  is_mark(tokens, end - 1, ".") or (is_person and starts_lower(tokens, end))
}

// Reads names and then their job, as in "A. Roe, Trans." or "Roe A, translator". It takes initials
// to tell those from the end of a title.
pub fn read_names_and_job(tokens: [Token], at: Size, style_order: NameOrder) -> Name? {
  if style_order is :first_inverted | :given_family | :family_comma_given { return none }
  for order in [style_order, :initials_family] {
    if not starts_with_person(tokens, at, order) { continue }
    var names = read_authors(tokens, at, order)
    for ending in names.endings {
      (job, end) = closing_at(tokens, ending.end) else continue
      names.roles.truncate(ending.end - at)
      var credit = with_job(names, job)
      credit.extend_to(end, :marker)
      return credit
    }
  }

  none
}

// An "et al." or a dash among these names says nothing about the authors, so it stays leftover.
pub fn with_job(names: Name, job: Job) -> Name {
  pieces = if job is :editor { editor_roles } else { translator_roles }
  Name { start: names.start, roles: names.roles.map(role => role_in(pieces, role)) }
}

table role_in(pieces: NameRoles, role: Role) -> Role {
  _ | :family         => pieces.family
  _ | :given          => pieces.given
  _ | :suffix         => pieces.suffix
  _ | :punctuation    => :punctuation
  _ | :name_separator => :name_separator
  _ | _               => :leftover
}
