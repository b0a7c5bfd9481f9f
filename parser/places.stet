// Recognizes a publisher's place, such as "London:" or "Cambridge, MA:".

import ./periods { expects_more }
import ./tokens { Token }
import ./words { is_capitalized, is_capitals, is_mark, letter_count, phrase_end }

// This is enough for "Upper Saddle River, N.J., U.S.A.".
pub const max_place_tokens = 16

// These are often given with no region.
const cities: List<Text> = [
  "amsterdam", "basel", "berlin", "boca raton", "boston", "cambridge", "cham", "chicago",
  "dordrecht", "geneva", "heidelberg", "hoboken", "london", "moscow", "new york", "oxford", "paris",
  "philadelphia", "princeton", "san diego", "san francisco", "singapore", "st . louis", "stockholm",
  "tokyo", "toronto", "washington",
]

// The regions that aren't written like "MA" or "Mass.".
const regions: List<Text> = [
  "u . k .", "u . s . a .", "d . c .", "n . c .", "n . j .", "n . y .", "australia", "austria",
  "belgium", "brazil", "canada", "china", "denmark", "england", "finland", "france", "germany",
  "greece", "india", "ireland", "italy", "japan", "netherlands", "the netherlands", "norway",
  "poland", "portugal", "russia", "scotland", "south korea", "spain", "sweden", "switzerland",
]

// Whether any capitalized words and a colon start here, as in "London:", "St. Louis:" or
// "Oxford, U.K.:". Unlike `starts_with_place`, this needs no region.
pub fn starts_imprint(tokens: [Token], start: Size) -> Bool {
  for at in start..start + max_place_tokens {
    if is_mark(tokens, at, ":") { return at > start }
    is_in_place = is_capitalized(tokens, at)
      or is_mark(tokens, at, ",")
      or (is_mark(tokens, at, ".")
        and (expects_more(tokens, at - 1) or is_mark(tokens, at + 1, ":")))
    if not is_in_place { break }
  }

  false
}

// Whether a publisher's place starts here, such as "Cambridge, MA:" or "Oxford, U.K.:". It would
// pass for a person's name, and only its region and colon tell it from "Smith, J.: Title".
pub fn starts_with_place(tokens: [Token], at: Size) -> Bool {
  var next = at, comma: Size? = none
  while next < at + max_place_tokens
      and (is_capitalized(tokens, next) or is_mark(tokens, next, ".,")) {
    if is_mark(tokens, next, ",") { comma = next }
    next += 1
  }

  is_mark(tokens, next, ":") and is_region(tokens, (comma else return false) + 1, next)
}

// Such as "MA", "Mass." or "Germany".
pub fn is_region(tokens: [Token], start: Size, end: Size) -> Bool {
  is_code = end == start + 1 and is_capitals(tokens, start, 3)
  is_shortened = end == start + 2 and is_mark(tokens, start + 1, ".")
  ((is_code or is_shortened) and letter_count(tokens, start) > 1)
    or phrase_end(tokens, start, regions) == end
}

// Such as "Oxford, U.K.", whose last letter would pass for an initial.
pub fn ends_with_region(tokens: [Token], last: Int) -> Bool {
  is_mark(tokens, last - 4, ",") and phrase_end(tokens, last - 3, regions) == last + 1
}

pub fn city_end(tokens: [Token], at: Size) -> Size? { phrase_end(tokens, at, cities) }

// It starts with one of the cities, or it's any city and then only regions, as "Troy, NY, USA" is.
pub fn is_known_place(tokens: [Token], start: Size, colon: Size) -> Bool {
  if city_end(tokens, start) is some(end) and is_mark(tokens, end, ",:") {
    // In "Berlin, Heidelberg", the place starts at the first.
    return not (is_mark(tokens, start - 3, ",.") and city_end(tokens, start - 2) == start - 1)
  }

  var end = colon
  for at in reverse start..colon {
    if not is_mark(tokens, at, ",") { continue }
    if not is_region(tokens, at + 1, end) { return false }
    end = at
  }

  end < colon and not is_region(tokens, start, end)
}
