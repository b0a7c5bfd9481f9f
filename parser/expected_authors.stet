// Defines, for claims, which authors an entry should have, including those that its dashes repeat
// from the entry above. None of this is built.

import ./entries { Author, Entry, Part }
import ./spans { Span }

// Whether the authors are exactly those that the entry's names and dashes stand for, in order, and
// its two flags say just which are missing. `earlier` is the entries above it.
pub spec fn lists_its_authors(entry: Entry, earlier: [Entry]) -> Bool {
  opaque
  parts = entry.parts
  has_omission = any part in parts { part.role is :omission }
  entry.authors.map(listing_of) == listings_before(parts, parts.size, earlier)
    and entry.has_unfilled_dash == (any at in 0..parts.size { is_unfilled(parts, at, earlier) })
    and entry.omits_authors
      == (has_omission or any at in 0..parts.size { takes_omission(parts, at, earlier) })
}

// An author who's written in the entry, by family name, or one who's inherited, with the index of
// the entry that spells the name out.
pub spec type Listing = written(Span) | inherited(Span, Span?, Span?, Int)

pub spec fn listing_of(author: Author) -> Listing {
  if author.inherited_from is some(source) {
    as_inherited(author, source)
  } else {
    :written(author.family)
  }
}

// `index` is that of the entry that the author is taken from.
pub spec fn as_inherited(author: Author, index: Int) -> Listing {
  :inherited(author.family, author.given, author.suffix, author.inherited_from else index)
}

pub spec fn listings_before(parts: [Part], end: Int, earlier: [Entry]) -> [Listing] {
  if end <= 0 or end > parts.size { return [] }
  listings_before(parts, end - 1, earlier) + listings_at(parts, end - 1, earlier)
}

spec fn listings_at(parts: [Part], at: Int, earlier: [Entry]) -> [Listing] {
  part = parts.get(at) else return []
  match part.role {
    :family => [:written(part.span)]
    :dash => stood_for(earlier, place_of(parts, at), is_only_name(parts))
    else => []
  }
}

// A dash stands for all of the authors above, or for the one at its place. It stands for nobody if
// there's no such author, or if the entry above has an unfilled dash of its own.
pub spec fn stood_for(earlier: [Entry], place: Int, stands_for_all: Bool) -> [Listing] {
  above = earlier.last() else return []
  if above.has_unfilled_dash or place < 0 or place >= above.authors.size { return [] }
  everyone = above.authors.map(author => as_inherited(author, earlier.size - 1))
  if stands_for_all { everyone } else { [everyone[place]] }
}

// How many names and dashes come before this part.
pub spec fn place_of(parts: [Part], at: Int) -> Int {
  if 0 <= at <= parts.size { parts[..at].count(part => part.role is :family | :dash) } else { 0 }
}

// A dash stands for all of the authors above only if it has no other name or dash beside it.
spec fn is_only_name(parts: [Part]) -> Bool {
  parts.count(part => part.role is :family | :dash) == 1
}

pub spec fn is_unfilled(parts: [Part], at: Int, earlier: [Entry]) -> Bool {
  parts.get(at) is some(part) and part.role is :dash and listings_at(parts, at, earlier).size == 0
}

// A dash that stands for all the authors above stands for their "et al." too.
pub spec fn takes_omission(parts: [Part], at: Int, earlier: [Entry]) -> Bool {
  parts.get(at) is some(part)
    and part.role is :dash
    and is_only_name(parts)
    and listings_at(parts, at, earlier).size > 0
    and earlier.last() is some(above)
    and above.omits_authors
}

// Whether one dash is all that the entry has for its authors.
pub spec fn has_only_a_dash(entry: Entry) -> Bool {
  entry.parts.count(part => part.role is :dash) == 1
    and every part in entry.parts { part.role is not :family }
}

pub spec fn has_a_dash(entry: Entry) -> Bool {
  any part in entry.parts { part.role is :dash }
}

// Whether the two entries have the same people, in the same order.
pub spec fn have_same_authors(a: Entry, b: Entry) -> Bool {
  a.authors.size == b.authors.size
    and every at, author in a.authors { is_same_person(author, b.authors[at]) }
}

spec fn is_same_person(a: Author, b: Author) -> Bool {
  a.family == b.family and a.given == b.given and a.suffix == b.suffix
}

// How many names and dashes are written in the entry.
pub spec fn name_count(entry: Entry) -> Int {
  entry.parts.count(part => part.role is :family | :dash)
}

// Whether the entry has no more authors than names and dashes, and each one that's inherited has
// the same place above.
pub spec fn inherits_by_place(entry: Entry, above: Entry) -> Bool {
  entry.authors.size <= name_count(entry) and every at, author in entry.authors {
    author.inherited_from is none
      or (at < above.authors.size and is_same_person(author, above.authors[at]))
  }
}

pub proof fn dash_needs_authors_above(entry: Entry, earlier: [Entry]) {
  require lists_its_authors(entry, earlier)
  claim if has_a_dash(entry)
      and (earlier.size == 0 or earlier[earlier.size - 1].authors.size == 0) {
    entry.has_unfilled_dash
  }
}

pub proof fn lone_dash_repeats_all(entry: Entry, earlier: [Entry]) {
  require lists_its_authors(entry, earlier) and has_only_a_dash(entry)
  require earlier.size > 0

  spec above = earlier[earlier.size - 1]
  claim if above.authors.size > 0 and not above.has_unfilled_dash {
    have_same_authors(entry, above) and not entry.has_unfilled_dash
  }

  lone_dash_listings(entry.parts, entry.parts.size, earlier)
}

proof fn lone_dash_listings(parts: [Part], end: Int, earlier: [Entry]) {
  require 0 <= end <= parts.size and parts.count(part => part.role is :dash) == 1
  require every part in parts { part.role is not :family }

  spec dashes = parts[..end].count(part => part.role is :dash)
  claim place_of(parts, end) == dashes
  claim listings_before(parts, end, earlier)
    == if dashes == 0 { [] } else { stood_for(earlier, 0, true) }
  claim every at in 0..end {
    if parts[at].role is :dash { place_of(parts, at) == 0 }
  }

  if end > 0 { lone_dash_listings(parts, end - 1, earlier) }
}

pub proof fn dashes_keep_places(entry: Entry, earlier: [Entry]) {
  require lists_its_authors(entry, earlier) and name_count(entry) > 1 and earlier.size > 0
  claim inherits_by_place(entry, earlier[earlier.size - 1])

  listings_keep_places(entry.parts, entry.parts.size, earlier)
}

// An unfilled dash leaves a gap, but then every later dash is unfilled too.
proof fn listings_keep_places(parts: [Part], end: Int, earlier: [Entry]) {
  require 0 <= end <= parts.size and not is_only_name(parts) and earlier.size > 0

  spec above = earlier[earlier.size - 1]
  spec listings = listings_before(parts, end, earlier)
  claim listings.size <= place_of(parts, end)
  claim if listings.size < place_of(parts, end) {
    above.has_unfilled_dash or above.authors.size <= place_of(parts, end)
  }

  claim every at, listing in listings {
    listing is :written(_)
      or (at < above.authors.size and listing == as_inherited(above.authors[at], earlier.size - 1))
  }

  if end > 0 { listings_keep_places(parts, end - 1, earlier) }
}
