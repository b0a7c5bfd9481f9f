// Tells a page number from an entry's own number that a wrap has left alone on its line. Rule 16 of
// NOTES.md lists the places where the text shows that. This goes by the words nearby, and by no
// style or layout.

import unicode
import ./edges { could_end_entry }
import ./line_forms { find_numbered_lines, is_lone_number, is_short_number }
import ./link_breaks { find_all_breaks }
import ./links { could_start_link, find_link_tokens, joined, max_scheme_tokens, opens_note }
import ./note_words { is_note_word, starts_note }
import ./numbers { date_ends, is_month, is_year, needs_number, volume_ends }
import ./periods { is_abbreviation }
import ./spans { Span, is_line_break }
import ./tokens { Token, is_bare_doi, leaving_out, run_end, tokenize }
import ./words {
  is_among, is_linking_word, is_mark, particles, starts_line, starts_lower, starts_with_digit,
  word_at, word_end,
}

// A number that's its entry's if the entry ends with it. `start` is its first byte. It `is_set_off`
// if a blank line or another indent follows it.
pub data LastNumber { start: Size, is_in_link: Bool, is_set_off: Bool }

// Returns the numbers that the words around them show to be an entry's, and those that may end one.
// The first are all that a piece of an entry can run across, so `Span.unwrapped` asks only this.
pub fn judge_by_words(text: Str, numbered: [Span]) -> (Set<Size>, List<LastNumber>) {
  var inner = Set<Size>(), last_numbers = List<LastNumber>()
  others = numbered.filter(line => not is_short_number(line.raw(text)))
  if others.size == numbered.size { return (inner, last_numbers) }

  tokens = tokenize(text, leaving_out(others))
  below_links = Set.of(find_all_breaks(tokens).map(each => each.below))
  in_link = find_link_tokens(tokens)
  for at, token in tokens {
    if at == 0 or not is_lone_number(tokens, at) { continue }
    follows_link = in_link[at - 1] and not tokens[at - 1].text.ends_with(",")
    if completes_doi(tokens, at)
        or opens_entry(tokens, at)
        or (not follows_link and is_held_in(tokens, at)) {
      inner.add(token.span.start)
      continue
    }

    is_in_link = below_links.has(at) and could_end_in_number(tokens, at)
    is_needed = is_in_link or needs_number(tokens, at)
    if not is_needed and not may_need_number(tokens, at) { continue }

    next = after_numbers(tokens, at)
    if is_needed and follows_field(tokens, next) {
      inner.add(token.span.start)
    } else if is_in_link or token.gap is :new_line {
      below = tokens.get(next) else tokens[0]
      is_set_off = below.gap is :blank_line or below.indent != token.indent
      last_numbers.push(LastNumber { start: token.span.start, is_in_link, is_set_off })
    }
  }

  (inner, last_numbers)
}

// Returns a piece of one entry with its page numbers' lines left blank. No such piece starts or
// ends in a page number, so its first and last lines always stay.
pub fn without_page_numbers(piece: Str) -> Text {
  numbered = find_numbered_lines(piece)
  (own, _) = judge_by_words(piece, numbered)
  var rest = "", start: Size = 0
  for line in numbered {
    (above, _) = unicode.split_suffix_where(piece[start..line.start], c => not is_line_break(c))
    end = run_end(piece, line.end, c => not is_line_break(c))
    if above.is_empty() or end == piece.size or own.has(line.start) { continue }
    rest.add(above)
    start = end
  }

  rest + piece[start..]
}

fn after_numbers(tokens: [Token], at: Size) -> Size {
  var next = at + 1
  while is_lone_number(tokens, next) { next += 1 }
  next
}

// Whether the marks beside the number need it, as "(" above it or ";395" below it does, or as both
// do in "21," above it and "(July 1978)" below. A bracket that opens a link doesn't.
fn is_held_in(tokens: [Token], at: Size) -> Bool {
  if is_lone_number(tokens, at - 1) { return false }
  next = after_numbers(tokens, at)
  inside = if is_mark(tokens, next, "([") { next + 1 } else { next }

  // A piece of leftover stops just before its link, and has to get the same answer as the list.
  opens_link = if inside < tokens.size { could_start_link(tokens, inside) } else { inside > next }
  follows_volume = is_mark(tokens, at - 1, ",")
    and starts_with_digit(tokens, at - 2)
    and not volume_ends(tokens, at - 2).is_empty()

  (is_mark(tokens, at - 1, "([") and not opens_link)
    or is_mark(tokens, next, ")],;")
    or (follows_volume and inside > next and is_closed_date(tokens, inside))
}

// Such as "July 1978)" or "1978)".
fn is_closed_date(tokens: [Token], at: Size) -> Bool {
  (is_year(tokens, at) and is_mark(tokens, at + 1, ")]"))
    or date_ends(tokens, at).any(end => is_mark(tokens, end, ")]"))
}

// Whether a DOI's prefix would be too short without the number, as in "10." above "1145" above
// "/x".
fn completes_doi(tokens: [Token], at: Size) -> Bool {
  rest = joined(tokens[at + 1..].first_items(max_scheme_tokens))
  for start in max(0, at - max_scheme_tokens)..at {
    link = joined(tokens[start..at])
    head = (link.cut_last('/').1 else link[..]).trim_prefix("doi:")
    if is_bare_doi("{head}{tokens[at].text}{rest}".bytes)
        and not is_bare_doi("{head}{rest}".bytes) {
      return true
    }
  }

  false
}

// Whether it's the year in "2019 annual report", without which that would join the entry above.
fn opens_entry(tokens: [Token], at: Size) -> Bool {
  is_year(tokens, at)
    and could_end_entry(tokens, at - 1)
    and (is_mark(tokens, at - 1, ".") or tokens[at - 1].kind is :link)
    and not is_abbreviation(tokens, at - 2)
    and not is_linking_word(tokens, at + 1)
    and starts_lower(tokens, at + 1)
    and starts_lower(tokens, at + 2)
    and not starts_line(tokens, at + 2)
    and not is_among(tokens, at + 1, particles)
    and not starts_note(tokens, at + 1)
}

// Whether the unfinished link above stops at a hyphen or at a DOI's slash. No host is just a
// number.
fn could_end_in_number(tokens: [Token], at: Size) -> Bool {
  link = joined(tokens[..at].last_items("://".size))
  ["-", "‐", "‑", "/"].any(last => link.ends_with(last))
    and not [":/", "://"].any(last => link.ends_with(last))
}

// Whether the line above ends as "12(3),", "2020;395:" or "PMID:" does, or as "Knopf," or "May"
// does above a year. More than a number may follow those.
fn may_need_number(tokens: [Token], at: Size) -> Bool {
  last = at - 1
  volume = if is_mark(tokens, last - 1, ")") { last - 4 } else { last - 1 }
  if is_mark(tokens, last, ",:;") and starts_with_digit(tokens, volume) { return true }
  if is_mark(tokens, last, ":") and last > 0 and is_note_word(tokens, last - 1) { return true }
  is_year(tokens, at)
    and (is_month(tokens, last) or [",", ";"].any(mark => tokens[last].text.ends_with(mark)))
}

// Whether a note, a link or a closing mark starts here, so that the field above has ended. This
// looks at little more than one word, so that a piece of the list gets the same answer.
fn follows_field(tokens: [Token], at: Size) -> Bool {
  if at == tokens.size { return false }
  word = tokens[..word_end(tokens, at)]
  could_start_link(word, at)
    or opens_note(word, at, word.size)
    or (is_mark(word, at, ".,;)") and word_at(word, at + 1) is none)
    or (word_at(word, at) == "on" and not date_ends(tokens, at + 1).is_empty())
}
