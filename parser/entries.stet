// The record that a caller gets for each entry.

import ./roles { NameRoles, Role, editor_roles, translator_roles }
import ./spans { Span }

pub type Fit =
  | whole    // The style explains all of the entry, apart from any closing links and notes.
  | partial  // The style explains how the entry starts. The rest of it is leftover.
  | misfit   // The style doesn't explain the entry, so it has no fields.

pub data Part { role: Role, span: Span }

// An organization's whole name is its `family`. If a dash stood for this author, `inherited_from`
// is the index of the earlier entry in which the name is written out, and the spans are in that
// entry.
pub data Author {
  family: Span,
  given: Span? = none,
  suffix: Span? = none,
  inherited_from: Size? = none,
}

pub data Entry {
  span: Span,
  fit: Fit,
  // All of the entry's text, in order, apart from the white space between parts.
  parts: List<Part>,
  authors: List<Author> = [],
  omits_authors: Bool = false,      // There are more authors than these, as "et al." says.
  has_unfilled_dash: Bool = false,  // The entry above had no authors for a dash to stand for.
  is_heading: Bool = false,         // It's a misfit such as "Week 3: Networks" in a syllabus.
}

// Whether a person should look at this entry.
pub fn Entry.is_flagged(self) -> Bool {
  claim result == (@fit is :misfit | :partial or @has_unfilled_dash)

  @fit is not :whole or @has_unfilled_dash
}

pub fn Entry.label(self) -> Span? {
  claim @is_first_with_role(result, :label)

  @find(:label)
}

pub fn Entry.year(self) -> Span? {
  claim @is_first_with_role(result, :year)

  @find(:year)
}

pub fn Entry.title(self) -> Span? {
  claim @is_first_with_role(result, :title)

  @find(:title)
}

pub fn Entry.venue(self) -> Span? {
  claim @is_first_with_role(result, :venue)

  @find(:venue)
}

pub fn Entry.volume(self) -> Span? {
  claim @is_first_with_role(result, :volume)

  @find(:volume)
}

pub fn Entry.issue(self) -> Span? {
  claim @is_first_with_role(result, :issue)

  @find(:issue)
}

pub fn Entry.pages(self) -> Span? {
  claim @is_first_with_role(result, :pages)

  @find(:pages)
}

// These are never inherited. Authors whom the entry marks as editors are among its `authors`.
pub fn Entry.editors(self) -> List<Author> {
  claim @lists_names(result, editor_roles)
  claim result.size == 0 or any part in @parts { part.role is :editor_family }

  @names_with(editor_roles)
}

pub fn Entry.translators(self) -> List<Author> {
  claim @lists_names(result, translator_roles)
  claim result.size == 0 or any part in @parts { part.role is :translator_family }

  @names_with(translator_roles)
}

// Such as "2nd" or "Rev.".
pub fn Entry.edition(self) -> Span? {
  claim @is_first_with_role(result, :edition)

  @find(:edition)
}

// A chapter's or a paper's, with its place. A book's publisher is its venue.
pub fn Entry.publisher(self) -> Span? {
  claim @is_first_with_role(result, :publisher)

  @find(:publisher)
}

// It starts at "10.". A link may be wrapped, so `Span.joined` gives its value.
pub fn Entry.doi(self) -> Span? {
  claim @is_first_with_role(result, :doi)

  @find(:doi)
}

// The first link that isn't a DOI.
pub fn Entry.url(self) -> Span? {
  claim @is_first_with_role(result, :url)

  @find(:url)
}

// The text that's neither a field, a label nor the style's punctuation, in order.
pub fn Entry.leftover(self) -> List<Span> {
  claim result == @spans_with_role(:leftover)
  claim every span in result { @has_part(:leftover, span) }
  claim every part in @parts {
    if part.role is :leftover { result.has(part.span) }
  }

  @parts.filter(part => part.role is :leftover).map(part => part.span)
}

// Only the style's punctuation may part two lists of names, or nothing may. So this works
// backwards, and a family name only takes given names from before it if it has none after it.
fn Entry.names_with(self, roles: NameRoles) -> List<Author> {
  claim @lists_names(result, roles)

  var names = List<Author>(), end = @parts.size
  for at, part in reverse @parts {
    invariant every name in names { @has_name(name, roles) }
    invariant every i in at..@parts.size {
      if @parts[i].role == roles.family {
        any name in names { name.family == @parts[i].span }
      }
    }

    if part.role != roles.family { continue }
    after = @parts[at + 1..end]
    given = after.first_where(piece => piece.role == roles.given)?.span
    has_given_first = given is none and at > 0 and @parts[at - 1].role == roles.given
    names.push(Author {
      family: part.span,
      given: if has_given_first { @parts[at - 1].span } else { given },
      suffix: after.first_where(piece => piece.role == roles.suffix)?.span,
    })

    end = if has_given_first { at - 1 } else { at }
  }

  names.reversed()
}

fn Entry.find(self, role: Role) -> Span? {
  claim (result is none) == every part in @parts { part.role != role }
  claim if result is some(span) { @has_part(role, span) }

  @parts.first_where(part => part.role == role)?.span
}

// The claims are written in terms of these definitions.

pub spec fn Entry.has_part(self, role: Role, span: Span) -> Bool {
  any part in @parts { part.role == role and part.span == span }
}

pub spec fn Entry.spans_with_role(self, role: Role) -> [Span] {
  @parts.filter(part => part.role == role).map(part => part.span)
}

// Whether `found` is the first part that has the role, or is none if there's no such part.
pub spec fn Entry.is_first_with_role(self, found: Span?, role: Role) -> Bool {
  span = found else return every part in @parts { part.role != role }
  any at, part in @parts {
    part.role == role and part.span == span and every i in 0..at { @parts[i].role != role }
  }
}

pub spec fn Entry.has_parts_in_order(self) -> Bool {
  are_apart(@parts) and every part in @parts {
    @span.start <= part.span.start and part.span.end <= @span.end
  }
}

// Whether each piece of the author's name is a part of this entry.
pub spec fn Entry.spells_out(self, author: Author) -> Bool {
  @has_part(:family, author.family)
    and (if author.given is some(given) { @has_part(:given, given) })
    and (if author.suffix is some(suffix) { @has_part(:suffix, suffix) })
}

// Whether each name is made of parts with these roles, and no such family name is left out.
spec fn Entry.lists_names(self, names: [Author], roles: NameRoles) -> Bool {
  (every name in names { @has_name(name, roles) }) and every part in @parts {
    if part.role == roles.family {
      any name in names { name.family == part.span }
    }
  }
}

spec fn Entry.has_name(self, name: Author, roles: NameRoles) -> Bool {
  name.inherited_from is none
    and @has_part(roles.family, name.family)
    and (if name.given is some(given) { @has_part(roles.given, given) })
    and (if name.suffix is some(suffix) { @has_part(roles.suffix, suffix) })
}

pub spec fn Entry.writes(self, author: Author) -> Bool {
  author.inherited_from is none and @spells_out(author)
}

pub spec fn Entry.inherits(self, author: Author, earlier: [Entry]) -> Bool {
  (any part in @parts { part.role is :dash }) and is_from_above(author, earlier)
}

// Whether the author is one of those in the last entry, and is marked as inherited.
pub spec fn is_from_above(author: Author, earlier: [Entry]) -> Bool {
  earlier.size > 0 and any above in earlier[earlier.size - 1].authors {
    author.family == above.family
      and author.given == above.given
      and author.suffix == above.suffix
      and author.inherited_from is some(source)
      and source == (above.inherited_from else earlier.size - 1)
  }
}

pub spec fn are_apart(parts: [Part]) -> Bool {
  every j, part in parts {
    part.span.start < part.span.end and every i in 0..j { parts[i].span.end <= part.span.start }
  }
}
