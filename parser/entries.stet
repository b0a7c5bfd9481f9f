// Builds an entry's record from the roles of its tokens.

import ./roles { Role }
import ./spans { Span }
import ./tokens { Token }

pub type Fit =
  | whole    // The style explains all of the entry, apart from any closing links and notes.
  | partial  // The style explains how the entry starts. The rest of it is leftover.
  | misfit   // The style doesn't explain the entry, so it has no fields.

pub data Part { role: Role, span: Span }

// An organization's whole name is its `family`. If a dash stood for this author, `inherited_from`
// is the index of the earlier entry in which the name is written out, and the spans are in that
// entry.
pub data Author {
  family: Span,
  given: Span? = none,
  suffix: Span? = none,
  inherited_from: Size? = none,
}

pub data Entry {
  span: Span,
  fit: Fit,
  // All of the entry's text, in order, apart from the white space between parts.
  parts: List<Part>,
  authors: List<Author> = [],
  omits_authors: Bool = false,      // There are more authors than these, as "et al." says.
  has_unfilled_dash: Bool = false,  // The entry above had no authors for a dash to stand for.
}

// Whether a person should look at this entry.
pub fn Entry.is_flagged(self) -> Bool { @fit is not :whole or @has_unfilled_dash }

pub fn Entry.label(self) -> Span? { @find(:label) }
pub fn Entry.year(self) -> Span? { @find(:year) }
pub fn Entry.title(self) -> Span? { @find(:title) }
pub fn Entry.venue(self) -> Span? { @find(:venue) }
pub fn Entry.volume(self) -> Span? { @find(:volume) }
pub fn Entry.issue(self) -> Span? { @find(:issue) }
pub fn Entry.pages(self) -> Span? { @find(:pages) }

// The text that's neither a field, a label nor the style's punctuation, in order.
pub fn Entry.leftover(self) -> List<Span> {
  @parts.filter(part => part.role is :leftover).map(part => part.span)
}

fn Entry.find(self, role: Role) -> Span? { @parts.first_where(part => part.role == role)?.span }

// `earlier` is the list's entries so far, which a dash can refer to.
pub fn build_entry(tokens: [Token], roles: [Role], fit: Fit, earlier: [Entry]) -> Entry {
  require tokens.size > 0 and roles.size == tokens.size

  parts = join_runs(tokens, roles)
  var entry = Entry {
    span: Span { start: tokens[0].span.start, end: tokens[tokens.size - 1].span.end },
    fit,
    parts,
    omits_authors: roles.has(:omission),
  }

  is_only_dash = parts.count(part => part.role is :dash) == 1
  var place: Size = 0
  for at, part in parts {
    if part.role is :family {
      entry.authors.push(written_author(parts, at))
      place += 1
    } else if part.role is :dash {
      entry.fill_dash(earlier, place, stands_for_all: is_only_dash and place == 0)
      place += 1
    }
  }

  entry
}

// Makes one part of each run of tokens that have the same role.
fn join_runs(tokens: [Token], roles: [Role]) -> List<Part> {
  var parts = List<Part>()
  for at, token in tokens {
    if at > 0 and roles[at] == roles[at - 1] {
      parts[parts.size - 1].span.end = token.span.end
    } else {
      parts.push(Part { role: roles[at], span: token.span })
    }
  }

  parts
}

fn written_author(parts: [Part], family: Size) -> Author {
  var start = family, end = family + 1
  while start > 0 and parts[start - 1].role is :given { start -= 1 }
  while end < parts.size and parts[end].role is :given | :suffix | :punctuation { end += 1 }
  Author {
    family: parts[family].span,
    given: parts[start..end].first_where(part => part.role is :given)?.span,
    suffix: parts[start..end].first_where(part => part.role is :suffix)?.span,
  }
}

// A dash stands for all of the authors above, or else for the one at the same place in the list.
fn Entry.fill_dash(edit self, earlier: [Entry], place: Size, stands_for_all: Bool) {
  if not (earlier.last() is some(above)
      and not above.has_unfilled_dash
      and place < above.authors.size) {
    @has_unfilled_dash = true
    return
  }

  index = earlier.size - 1
  authors = earlier[index].authors
  for author in if stands_for_all { authors[..] } else { authors[place..place + 1] } {
    @authors.push(Author { ..author, inherited_from: author.inherited_from else index })
  }

  if stands_for_all and earlier[index].omits_authors { @omits_authors = true }
}
