// Builds an entry's record from its parts, and fills each dash from the entry above.

import ./entries { Author, Entry, Fit, Part, is_from_above }
import ./expected_authors {
  as_inherited, is_unfilled, listing_of, listings_before, lists_its_authors, place_of, stood_for,
  takes_omission,
}
import ./spans { Span }

// `earlier` is the list's entries so far, which a dash can refer to.
pub fn build_entry(
  span: Span,
  parts: [Part],
  fit: Fit,
  earlier: [Entry],
  is_heading: Bool = false,
) -> Entry {
  claim result.span == span and result.parts == parts and result.fit == fit
  claim result.is_heading == is_heading
  claim every author in result.authors { result.writes(author) or result.inherits(author, earlier) }
  claim lists_its_authors(result, earlier)

  has_omission = parts.any(part => part.role is :omission)
  var entry = Entry { span, fit, parts, omits_authors: has_omission, is_heading }
  has_one_name = parts.count(part => part.role is :family | :dash) == 1
  var place: Size = 0
  for at, part in parts {
    invariant entry.parts == parts and place == place_of(parts, at)
    invariant entry.authors.map(listing_of) == listings_before(parts, at, earlier)
    invariant entry.has_unfilled_dash == any i in 0..at { is_unfilled(parts, i, earlier) }
    invariant entry.omits_authors
      == (has_omission or any i in 0..at { takes_omission(parts, i, earlier) })

    if part.role is :family {
      entry.authors.push(written_author(parts, at))
      place += 1
    } else if part.role is :dash {
      fill_dash(edit entry, earlier, place, stands_for_all: has_one_name)
      place += 1
    }
  }

  entry
}

fn written_author(parts: [Part], family: Size) -> Author {
  var start = family, end = family + 1
  while start > 0 and parts[start - 1].role is :given { start -= 1 }
  while end < parts.size and parts[end].role is :given | :suffix | :punctuation { end += 1 }
  Author {
    family: parts[family].span,
    given: parts[start..end].first_where(part => part.role is :given)?.span,
    suffix: parts[start..end].first_where(part => part.role is :suffix)?.span,
  }
}

// A dash stands for all of the authors above, or else for the one at the same place in the list.
fn fill_dash(edit entry: Entry, earlier: [Entry], place: Size, stands_for_all: Bool) {
  claim entry.parts == old entry.parts
    and entry.span == old entry.span
    and entry.fit == old entry.fit
  claim entry.is_heading == old entry.is_heading
  claim every author in entry.authors {
    (old entry.authors).has(author) or is_from_above(author, earlier)
  }

  spec taken = stood_for(earlier, place, stands_for_all)
  claim entry.authors.map(listing_of) == (old entry.authors).map(listing_of) + taken
  claim entry.has_unfilled_dash == (old entry.has_unfilled_dash or taken.size == 0)
  claim entry.omits_authors
    == (old entry.omits_authors
      or (stands_for_all and taken.size > 0 and earlier[earlier.size - 1].omits_authors))

  if not (earlier.last() is some(above)
      and not above.has_unfilled_dash
      and place < above.authors.size) {
    entry.has_unfilled_dash = true
    return
  }

  index = earlier.size - 1
  authors = earlier[index].authors
  repeated = if stands_for_all { authors[..] } else { authors[place..place + 1] }
  for at, author in repeated {
    invariant entry.authors.map(listing_of)
      == (old entry.authors).map(listing_of) + repeated[..at].map(each => as_inherited(each, index))
    invariant every each in entry.authors {
      (old entry.authors).has(each) or is_from_above(each, earlier)
    }

    entry.authors.push(Author { ..author, inherited_from: author.inherited_from else index })
  }

  if stands_for_all and earlier[index].omits_authors { entry.omits_authors = true }
}
