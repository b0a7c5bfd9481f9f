// Recognizes a book's details, which are the sentences that may stand between its title and its
// publisher: a credit, an edition, the first edition's year, and a volume.

import ./credit_words { detail_openings }
import ./editions { edition_end, starts_edition }
import ./note_words { starts_note }
import ./numbers { is_year, volume_ends }
import ./periods { expects_more, is_abbreviation, is_in_shortened_name, is_initial }
import ./places { starts_imprint, starts_with_place }
import ./prose { ending_doubt, passing_doubt }
import ./roles { Role }
import ./tokens { Token }
import ./words {
  after_period, is_among, is_capitalized, is_mark, last_before_quote, phrase_end, starts_lower,
  touches, vocabulary, word_at,
}

type DetailKind = credit | edition | year | volume

// `period` is the one that closes the sentence.
type Detail { kind: DetailKind, period: Size }

// More of a name follows each of these, as in "Wm. Smith" and "Harper Bros. Publishers".
const shortened_names = vocabulary("bros chas geo govt jas pub publ rev thos wm")

// And these end a publisher's name, as in "U of Mich. P", so none starts one.
const publisher_endings = vocabulary("co corp inc ltd p press")

// Returns where the details that start at `start` end, if the volume or the publisher follows them.
// The last period is left to the style, unless it's an abbreviation's.
pub fn details_ends(tokens: [Token], start: Size) -> List<Size> {
  var next = start
  while detail_at(tokens, next) is some(detail) and detail.kind is not :volume {
    next = detail.period + 1
  }

  if next == start or not leads_to_publisher(tokens, next) { return [] }
  if is_abbreviation(tokens, next - 2) { [next] } else { [next - 1] }
}

// Whether a sentence starts here that no title or venue takes in. A year or a volume isn't one if
// the title goes on after it, as in "Berlin. 1945. The Downfall".
pub fn starts_detail(tokens: [Token], at: Int) -> Bool {
  if not follows_any_stop(tokens, at) { return false }
  detail = detail_at(tokens, at) else return false
  ending_doubt(tokens, at, :title) is not none
    and (detail.kind is :credit | :edition or leads_to_publisher(tokens, detail.period + 1))
}

// Whether a book's title could start here. The S of "Eliot, T. S. Vol. 1." is the author's, though
// the E of "Li, K. E. coli" isn't.
pub fn can_start_title(tokens: [Token], at: Size) -> Bool {
  is_later_initial =
    [at - 2, at].all(word => is_initial(tokens, word) and is_mark(tokens, word + 1, "."))

  not is_later_initial or starts_lower(tokens, at + 2)
}

// Whether its publisher, or a form with a comma, could start here. It's not in a detail, nor in a
// sentence between the volume and the real publisher.
pub fn can_start_publisher(tokens: [Token], at: Size) -> Bool {
  starts_names = word_at(tokens, at - 1) == "by" and starts_detail(tokens, at - 2)
  follows_volume = at >= 4 and detail_at(tokens, at - 4)?.kind is some(:volume)
  not starts_detail(tokens, at)
    and not starts_names
    and (not follows_volume or is_only_publisher(tokens, at))
}

// Returns where a reading's details start, and where its venue does.
pub fn find_details(tokens: [Token], roles: [Role]) -> (Size, Size)? {
  start = after_period(tokens, 1 + try roles.find_last_where(role => role is :title))
  first = if is_mark(tokens, start, `"'`) { start + 1 } else { start }
  if starts_detail(tokens, first) { (first, try roles.find(:venue)) } else { none }
}

fn detail_at(tokens: [Token], at: Size) -> Detail? {
  if names_start(tokens, at) is some(names) {
    return Detail { kind: :credit, period: try credit_period(tokens, names) }
  }

  short_detail_at(tokens, at)
}

// Any but a credit, whose end takes a search to find.
fn short_detail_at(tokens: [Token], at: Size) -> Detail? {
  is_volume = tokens.get(at)?.key == "vol" and is_mark(tokens, at + 1, ".")
  detail = if is_volume {
    Detail { kind: :volume, period: try volume_ends(tokens, at + 2).first() }
  } else if is_year(tokens, at) {
    Detail { kind: :year, period: at + 1 }
  } else {
    Detail { kind: :edition, period: try edition_end(tokens, at) }
  }

  if is_closing_period(tokens, detail.period) { detail } else { none }
}

fn opens_detail(tokens: [Token], at: Size) -> Bool {
  names_start(tokens, at) is not none or short_detail_at(tokens, at) is not none
}

fn leads_to_publisher(tokens: [Token], at: Size) -> Bool {
  detail_at(tokens, at) is not none or is_only_publisher(tokens, at)
}

// Whether one sentence runs from here to the closing year.
fn is_only_publisher(tokens: [Token], start: Size) -> Bool {
  var at = start
  while not ends_publisher(tokens, at) {
    if is_closing_period(tokens, at) and opens_detail(tokens, at + 1) { return false }
    if passing_doubt(tokens, at, :venue) > 0 and not is_inside_name(tokens, at) {
      return ends_publisher(tokens, at + 1)
    }

    at += 1
  }

  true
}

fn ends_publisher(tokens: [Token], at: Size) -> Bool {
  at >= tokens.size
    or starts_note(tokens, at)
    or (is_mark(tokens, at, ",;") and is_year(tokens, at + 1))
}

// Returns where the names start, if a credit opens here.
fn names_start(tokens: [Token], at: Size) -> Size? {
  if is_capitalized(tokens, at) { phrase_end(tokens, at, detail_openings) } else { none }
}

// Returns the period that closes a credit, or none if it runs on to a publisher, as "Edited by Al
// Roe, W. W. Norton" does.
fn credit_period(tokens: [Token], names: Size) -> Size? {
  var at = names, has_comma = false
  var last_initial: Size? = none  // As in "Malcolm X. Verso", if nothing else closes the names.
  while not ends_publisher(tokens, at) and not is_mark(tokens, at, ":") {
    // Searching on from each of many unclosed credits would take quadratic time.
    if at > names and follows_any_stop(tokens, at) and names_start(tokens, at) is not none {
      return none
    }

    if is_mark(tokens, at, ",") {
      if last_initial is some(period) and is_city_and_region(tokens, period + 1) { break }
      has_comma = true
    }

    if is_closing_period(tokens, at) {
      is_before_shortened = is_mark(tokens, at + 2, ".") and not is_initial(tokens, at + 1)
      could_be_publisher = has_comma or (last_initial is not none and is_before_shortened)
      if closes_names(tokens, at, could_be_publisher) { return at }
      if is_initial(tokens, at - 1) and word_at(tokens, at - 2) is not none and at - 2 >= names {
        last_initial = at
      }
    }

    at += 1
  }

  if has_comma { none } else { last_initial }
}

// Such as "Cambridge, MA:", with nothing before the city.
fn is_city_and_region(tokens: [Token], at: Size) -> Bool {
  comma = at + (tokens[at..].find_where(token => token.kind is :mark(',')) else return false)
  starts_with_place(tokens, at) and not starts_with_place(tokens, comma + 1)
}

// Where the publisher may have started already, more words are taken for abbreviations.
fn closes_names(tokens: [Token], period: Size, could_be_publisher: Bool) -> Bool {
  (word, next) = (period - 1, period + 1)
  if opens_detail(tokens, next) or starts_edition(tokens, next) { return true }

  // As in "Ed. and trans. Al Roe" and "Ed. Jo Doe, trans. Al Roe".
  is_another_job = starts_lower(tokens, word)
    and (word_at(tokens, word - 1) == "and" or is_mark(tokens, word - 1, ",;"))
    and tokens[word].key != "others"

  goes_on = is_another_job
    or expects_more(tokens, word)
    or is_inside_name(tokens, period)
    or (starts_lower(tokens, next) and is_abbreviation(tokens, word))

  is_shortened = could_be_publisher and is_in_shortened_name(tokens, word)
  not goes_on and (not is_shortened or starts_imprint(tokens, next))
}

// Whether the token is a period such as that in "Wm. Smith", or the first in "Hackett Pub. Co.".
pub fn is_inside_name(tokens: [Token], at: Size) -> Bool {
  is_before_ending = is_among(tokens, at + 1, publisher_endings)
    and is_mark(tokens, after_period(tokens, at + 2), ",")

  is_mark(tokens, at, ".") and (is_among(tokens, at - 1, shortened_names) or is_before_ending)
}

fn is_closing_period(tokens: [Token], at: Size) -> Bool {
  is_mark(tokens, at, ".") and not touches(tokens, at + 1)
}

// The period may be an abbreviation's, since a title may end in one.
fn follows_any_stop(tokens: [Token], at: Int) -> Bool {
  stop = last_before_quote(tokens, at)
  is_mark(tokens, stop, ".?!") and not touches(tokens, at)
}
