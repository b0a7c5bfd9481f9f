// Recognizes years, months, volumes, issues and pages. Each `_ends` function returns every position
// at which one that starts at `at` could end, and the style's punctuation then chooses among them.

import ./tokens { Token }
import ./words {
  after_period, has_digit, is_among, is_capitals, is_dash, is_mark, phrase_end, starts_with_digit,
  touches, vocabulary, word_at,
}

const undated: List<Text> = ["n . d .", "no date", "in press", "forthcoming"]

const months = vocabulary("""
  january february march april may june july august september october november december
  jan feb mar apr jun jul aug sep sept oct nov dec spring summer fall autumn winter
  """)

const issue_words = vocabulary("suppl supplement pt part")

// With a period and a number after it, one of these starts a volume, an issue or pages.
pub const number_labels = vocabulary("vol vols no p pp")

// Four digits, and perhaps a letter that tells an author's works apart, as in 2020a.
pub fn is_year(tokens: [Token], at: Int) -> Bool {
  word = word_at(tokens, at) else return false
  word.bytes is ['1' | '2', '0'..='9', '0'..='9', '0'..='9']
    | ['1' | '2', '0'..='9', '0'..='9', '0'..='9', 'a'..='z']
}

// This also accepts a phrase such as "n.d.", which stands where a year would and isn't one.
pub fn year_ends(tokens: [Token], at: Size) -> List<Size> {
  if phrase_end(tokens, at, undated) is some(end) { return [end] }
  if not is_year(tokens, at) { return [] }

  // Outside parentheses, "1715–1728" is far more likely to be pages.
  is_reprint = is_mark(tokens, at + 1, "/")
  is_range = is_dash(tokens, at + 1) and is_mark(tokens, at - 1, "(")
  if (is_reprint or is_range) and is_year(tokens, at + 2) { [at + 3] } else { [at + 1] }
}

// Such as "Jan.", "Spring", "March 3", "3 March" or "Jul./Aug.".
pub fn month_ends(tokens: [Token], at: Size) -> List<Size> {
  var ends = List<Size>(), next = if is_day(tokens, at) { at + 1 } else { at }
  if not is_month(tokens, next) { return [] }

  // The second time around is for the end of a range.
  for _ in 0..2 {
    if is_month(tokens, next) {
      ends.push(next + 1)
      next = after_period(tokens, next + 1)
      ends.push(next)
    }

    if is_day(tokens, next) {
      next += 1
      ends.push(next)
    }

    if not is_dash(tokens, next) and not is_mark(tokens, next, "/") { break }
    next += 1
  }

  ends.dedup()
  ends
}

// A month with a day, a year or both, such as "March 8, 2017", "Spring 2017" or "8 March".
pub fn date_ends(tokens: [Token], at: Size) -> List<Size> {
  var ends = List<Size>()
  for end in month_ends(tokens, at) {
    if is_day(tokens, at) or is_day(tokens, end - 1) { ends.push(end) }
    year = if is_mark(tokens, end, ",") { end + 1 } else { end }
    if is_year(tokens, year) { ends.push(year + 1) }
  }

  ends
}

pub fn is_month(tokens: [Token], at: Int) -> Bool { is_among(tokens, at, months) }

pub fn is_day(tokens: [Token], at: Int) -> Bool {
  word_at(tokens, at)?.to_int() is some(day) and 1 <= day <= 31
}

// Such as "12", "XII" or the "IT-13" of "vol. IT-13".
pub fn volume_ends(tokens: [Token], at: Size) -> List<Size> {
  has_prefix = is_capitals(tokens, at, 4) and is_dash(tokens, at + 1) and is_number(tokens, at + 2)
  if has_prefix and word_at(tokens, at - 2) is some("vol" | "Vol") { return [at + 3] }
  if is_number(tokens, at) or is_roman(tokens, at, "IVXL") { [at + 1] } else { [] }
}

// Such as "3", "3–4", "3/4", "Suppl. 2" or "3 Pt 1".
pub fn issue_ends(tokens: [Token], at: Size) -> List<Size> {
  var ends = List<Size>(), next = at
  if is_number(tokens, at) {
    is_joined = is_dash(tokens, at + 1) or is_mark(tokens, at + 1, "/")
    next += if is_joined and is_number(tokens, at + 2) { 3 } else { 1 }
    ends.push(next)
  }

  if is_among(tokens, next, issue_words) {
    next = after_period(tokens, next + 1)
    ends.push(if is_number(tokens, next) { next + 1 } else { next })
  }

  ends
}

// Such as "45", "45–67", "xi–xv", "e1234" or "45–47, 50". A comma only continues the pages after a
// range, since the 12 in "12, 45–67" is a volume.
pub fn pages_ends(tokens: [Token], at: Size) -> List<Size> {
  var ends = List<Size>(), next = at
  while page_end(tokens, next) is some(first_end) {
    if is_dash(tokens, first_end) and page_end(tokens, first_end + 1) is some(range_end) {
      ends.push(range_end)
      next = range_end
    } else {
      ends.push(first_end)
      break
    }

    if not is_mark(tokens, next, ",") or is_year(tokens, next + 1) { break }
    next += 1
  }

  ends
}

// A page may be numbered within an article, as in "12:1" or "1245.e5".
fn page_end(tokens: [Token], at: Size) -> Size? {
  if not is_number(tokens, at) and not is_roman(tokens, at, "ivxl") { return none }
  is_compound =
    is_mark(tokens, at + 1, ":.") and touches(tokens, at + 2) and is_number(tokens, at + 2)

  if is_compound { at + 3 } else { at + 1 }
}

// A number may have letters in it, as "S12" and "12A" do, but "2nd" describes something else.
fn is_number(tokens: [Token], at: Size) -> Bool {
  word = word_at(tokens, at) else return false
  is_ordinal =
    starts_with_digit(tokens, at) and ["st", "nd", "rd", "th"].any(end => word.ends_with(end))

  has_digit(tokens, at) and not is_ordinal
}

// C, D and M are left out of the digits, since they'd make numbers of "MD", "DC" and "civil".
pub fn is_roman(tokens: [Token], at: Size, digits: Str) -> Bool {
  word_at(tokens, at) is some(word) and word.bytes.all(byte => digits.has(byte))
}

pub fn has_year(tokens: [Token]) -> Bool {
  for at in 0..tokens.size {
    if is_year(tokens, at) { return true }
  }

  false
}

// Such as "1900/1953." or "2019–20".
pub fn is_just_years(tokens: [Token], start: Size, end: Size) -> Bool {
  is_year(tokens, start)
    and (is_mark(tokens, start + 1, "/") or is_dash(tokens, start + 1))
    and (is_year(tokens, start + 2) or word_at(tokens, start + 2)?.size == 2)
    and tokens[start..end].count(token => token.kind is :word) == 2
}

// Such as "CVPR.2016.90" or "NEJMra070553", which have more digits than "COVID-19" or a year.
pub fn is_code(tokens: [Token], start: Size, end: Size) -> Bool {
  digits = tokens[start..end].sum(token => token.text.bytes.count(byte => byte.is_digit()))
  has_pieces = tokens[start..end].count(token => token.kind is :word) > 1
  (digits > 4 or (digits == 4 and has_pieces)) and not is_just_years(tokens, start, end)
}

// Whether the line above ends as "497-" or ", vol." does, and not as "50 pp." or "Li, P." does.
pub fn needs_number(tokens: [Token], at: Size) -> Bool {
  (word, last) = (at - 2, at - 1)
  if is_dash(tokens, last) {
    return touches(tokens, last) and starts_with_digit(tokens, word)
  }

  is_mark(tokens, last, ".")
    and is_among(tokens, word, number_labels)
    and not is_capitals(tokens, word, 2)
    and (is_mark(tokens, word - 1, "(")
      or (is_mark(tokens, word - 1, ".,;") and not touches(tokens, word)))
}
