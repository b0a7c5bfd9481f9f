// Finds a chapter's or a paper's publisher, with its place. A book's is its venue instead. There
// are two ways:
// - `publisher_ends` matches a pattern's <publisher>. It decides where the venue stops, so it only
//   accepts a place and a colon, as in "London: Verso".
// - `find_publisher` comes after matching, and searches the text that an <other:publisher> took in.
//   The venue is settled by then, so any name will do that isn't a series, a meeting or a date.

import ./details { is_inside_name }
import ./links { could_start_link }
import ./note_words { is_note_word }
import ./numbers { is_month, is_year }
import ./periods { ends_sentence, expects_more, is_abbreviation, is_dotted, is_in_shortened_name }
import ./places { city_end, is_known_place, is_region, starts_imprint }
import ./tokens { Run, Token }
import ./words {
  has_digit, is_among, is_capitalized, is_link, is_mark, letter_count, meeting_words, phrase_end,
  starts_lower, touches, vocabulary, word_at,
}

// These number a part of a book or a series. A publisher may follow those, but not the pages that
// `number_labels` covers too.
const part_labels = vocabulary("ch chap chapter no part pt sec vol vols volume")

const series_words: List<Text> = ["lecture notes", "lncs", "ser .", "series"]

// A period after one of the first or before one of the second is inside a publisher's name.
const shortened_words = vocabulary("ft intl ser")

const name_endings =
  vocabulary("books co inc ltd p press publications publishers publishing verlag")

// Returns each comma at which a publisher whose place starts at `start` could end. The end of a
// book's name may look the same, as in "Cats, Dogs: A History", so it takes the end of a sentence
// or a place that we know.
pub fn publisher_ends(tokens: [Token], start: Size) -> List<Size> {
  if not is_mark(tokens, start - 1, ",.?!") or not starts_imprint(tokens, start) { return [] }
  colon = start + (tokens[start..].find_where(is_colon) else panic("a place ends at a colon"))
  if not starts_sentence(tokens, start) and not is_known_place(tokens, start, colon) { return [] }

  var ends = List<Size>()
  for at in colon + 1..tokens.size {
    if has_digit(tokens, at) or is_link(tokens, at) or is_colon(tokens[at]) { break }
    if is_mark(tokens, at, ",") { ends.push(at) }
  }

  ends
}

fn is_colon(token: Token) -> Bool { token.kind is :mark(':') }

// The B of "Colloids Surf. B: Biointerfaces" doesn't.
fn starts_sentence(tokens: [Token], at: Size) -> Bool {
  follows_stop = is_mark(tokens, at - 1, "?!")
    or (ends_sentence(tokens, at - 1) and not is_in_shortened_name(tokens, at - 2))

  follows_stop and letter_count(tokens, at) > 1
}

// The publisher is the last sentence, unless an earlier one opens with a place that we know.
pub fn find_publisher(all_tokens: [Token], text: Run) -> Run? {
  var end = text.start
  while end < text.end
      and not is_note_word(all_tokens, end)
      and not could_start_link(all_tokens, end) {
    end += 1
  }

  tokens = all_tokens[..end]
  sentences = cut(tokens, Run { ..text, end }, (start, at) => closes_sentence(tokens, start, at))
    .filter(sentence => not is_note(tokens, sentence))
  sentence =
    try (sentences.last_where(each => opens_with_known_place(tokens, each)) else sentences.last())

  clauses =
    cut(tokens, sentence, (_, at) => is_mark(tokens, at, ",;") or opens_numbers(tokens, at + 1))
  runs = clauses
    .split_where(clause => is_aside(tokens, clause))
    .filter(run => not run.is_empty())
    .map(run => Run { start: run[0].start, end: run[run.size - 1].end })
  if runs.last_where(run => has_colon(tokens, run)) is some(placed) {
    return trimmed(tokens, placed)
  }

  // With no colon, the rest of its sentence may show that it's a series or a meeting.
  name = trimmed(tokens, try runs.last())
  has_volume = tokens.get(name.end + 1) is some(next) and next.key is "vol" | "volume"
  is_series = has_volume or is_bare_number(tokens, name.end - 1)
  is_meeting = holds(sentence, at => is_among(tokens, at, meeting_words) or is_in_date(tokens, at))
  if is_series or is_meeting or is_only_a_place(tokens, name) { none } else { name }
}

// Cuts the text after each token outside brackets that `is_last` picks, given where its piece
// starts. A mark that only parts two pieces is in neither.
fn cut(tokens: [Token], text: Run, is_last: fn(Size, Size) -> Bool) -> List<Run> {
  var pieces = List<Run>(), start = text.start, depth = 0
  for at in text.start..text.end {
    if is_mark(tokens, at, "([") { depth += 1 }
    if is_mark(tokens, at, ")]") and depth > 0 { depth -= 1 }
    if at + 1 < text.end and (depth > 0 or not is_last(start, at)) { continue }
    piece = trimmed(tokens, Run { start, end: at + 1 })
    if piece.start < piece.end { pieces.push(piece) }
    start = at + 1
  }

  pieces
}

fn trimmed(tokens: [Token], run: Run) -> Run {
  var end = run.end
  while end > run.start
      and (is_mark(tokens, end - 1, ",;:")
        or (is_mark(tokens, end - 1, ".") and not is_abbreviation(tokens, end - 2))) {
    end -= 1
  }

  Run { ..run, end }
}

// `start` is where the sentence does.
fn closes_sentence(tokens: [Token], start: Size, at: Size) -> Bool {
  (word, next) = (at - 1, at + 1)
  if not is_mark(tokens, at, ".?!") or touches(tokens, next) or starts_lower(tokens, next) {
    return false
  }

  if is_among(tokens, word, shortened_words) or is_inside_name(tokens, at) { return false }
  if is_among(tokens, word, part_labels) and has_digit(tokens, next) { return false }
  if is_mark(tokens, at, "?!") or is_among(tokens, word - 2, part_labels) { return true }

  // As in "Comput. Sci. Berlin: Springer" and "Washington, D.C. New York: ACM".
  if starts_imprint(tokens, next)
      and word > start
      and (is_dotted(tokens, word) or not expects_more(tokens, word)) {
    return true
  }

  // As in "Amer. Math. Soc." and "Govt. Print. Off.".
  is_shortened = is_in_shortened_name(tokens, word) and word - 2 >= start
    or (word > start and is_mark(tokens, word - 1, ".") and is_capitalized(tokens, word))
  ends_sentence(tokens, at) and not is_shortened and not is_among(tokens, next, name_endings)
}

// Such as "(Reprint)" or "2020".
fn is_note(tokens: [Token], sentence: Run) -> Bool {
  (is_mark(tokens, sentence.start, "([") and is_mark(tokens, sentence.end - 1, ")]"))
    or (is_year(tokens, sentence.start) and sentence.end == sentence.start + 1)
}

fn opens_with_known_place(tokens: [Token], sentence: Run) -> Bool {
  starts_imprint(tokens, sentence.start)
    and tokens[sentence.start..].find_where(is_colon) is some(colon)
    and is_known_place(tokens, sentence.start, sentence.start + colon)
}

// Such as "(LNCS, 12)", but not the "(MA)" of a place.
fn opens_numbers(tokens: [Token], start: Size) -> Bool {
  if not is_mark(tokens, start, "([") { return false }
  var at = start + 1
  while at < tokens.size and not is_mark(tokens, at, "()[]") and not has_digit(tokens, at) {
    at += 1
  }

  has_digit(tokens, at)
}

// Such as "vol. 3", "3–5 May", "ser. LNCS" or "with notes by Jo Doe".
fn is_aside(tokens: [Token], clause: Run) -> Bool {
  start = clause.start
  is_labeled = is_among(tokens, start, part_labels)
    and (is_mark(tokens, start + 1, ".") or has_digit(tokens, start + 1))

  is_labeled
    or (is_bare_number(tokens, start) and not is_capitalized(tokens, start + 1))
    or opens_numbers(tokens, start)
    or holds(
      clause,
      at => word_at(tokens, at) is some("by" | "ed" | "eds") or is_in_date(tokens, at),
    )
    or (not has_colon(tokens, clause)
      and holds(clause, at => phrase_end(tokens, at, series_words) is not none))
}

// Such as "Paris, France". In "Oxford, OUP", the capitals aren't a region's.
fn is_only_a_place(tokens: [Token], name: Run) -> Bool {
  comma = city_end(tokens, name.start) else return false
  regions = cut(tokens, Run { ..name, start: comma }, (_, at) => is_mark(tokens, at, ","))
  is_mark(tokens, comma, ",") and comma < name.end and regions.all(region => {
    is_region(tokens, region.start, region.end)
      and (letter_count(tokens, region.start) != 3 or tokens[region.start].text == "USA")
  })
}

fn is_in_date(tokens: [Token], at: Size) -> Bool {
  is_month(tokens, at) and [at - 1, at + 1, at + 2].any(near => is_bare_number(tokens, near))
}

fn is_bare_number(tokens: [Token], at: Int) -> Bool {
  word_at(tokens, at) is some(word) and word.size <= 4 and word.bytes.all(byte => byte.is_digit())
}

fn has_colon(tokens: [Token], run: Run) -> Bool { holds(run, at => is_mark(tokens, at, ":")) }

fn holds(run: Run, is_wanted: fn(Size) -> Bool) -> Bool {
  for at in run.start..run.end {
    if is_wanted(at) { return true }
  }

  false
}
