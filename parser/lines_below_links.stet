// Judges whether the line below an unfinished link starts an entry, or is more of the link. This
// goes by the list's marks and by what follows the line's first word, whatever the style.

import ./edges { could_start_entry }
import ./labels { mark_at }
import ./line_forms { divider_end, heading_end, is_lone_number }
import ./lines { Line, max_doubtful_lines, opens_with_name, starts_with_names }
import ./note_words { is_note_word, starts_note }
import ./notes { find_notes, holds_year, last_sentence_start }
import ./numbers { date_ends, is_code, is_month, is_year, year_ends }
import ./periods { is_initial }
import ./tokens { Token }
import ./words {
  is_capitalized, is_dash, is_link, is_linking_word, is_mark, is_path, starts_line, starts_lower,
  starts_with_digit, touches, word_at, word_end,
}

// What follows the line's first word, if that's taken for the end of a link. Notes don't count.
type Rest { has_word: Bool, has_capital: Bool, has_sentence: Bool, has_year: Bool }

// Whether there's a label on a line that doesn't start at one of these tokens.
pub fn has_other_labels(lines: [Line], starts: Set<Size>) -> Bool {
  lines.any(line => line.body > line.start and line.mark is :present and not starts.has(line.start))
}

// A heading counts as an entry, and so does a divider. `at` is the line's first token.
pub fn starts_entry_below_link(
  all_tokens: [Token],
  lines: [Line],
  at: Size,
  is_labeled: Bool,
) -> Bool {
  claim result or heading_end(all_tokens, at) is none

  if heading_end(all_tokens, at) is not none { return true }

  if divider_end(all_tokens, at) is not none { return true }

  // A page number would have been skipped by now.
  if is_lone_number(all_tokens, at) { return false }

  index = lines.partition_point(line => line.start < at)
  line = lines[index]
  end = word_end(all_tokens, at)

  // Many a DOI ends in "-1".
  has_label = line.body > at
  if has_label and not starts_with_digit(all_tokens, at) { return true }
  if opens_with_symbol(all_tokens, at) { return true }
  if has_label and line.mark is :present { return is_labeled or not starts_line(all_tokens, end) }

  tokens = all_tokens[..text_end(all_tokens, lines[index..])]
  rest = read_rest(tokens, at)
  is_in_name = rest.has_year and is_capitalized(tokens, end) and not is_mark(tokens, end - 1, ".")
  looks_like_link = is_path(tokens[at..end]) or (is_code(tokens, at, end) and not is_in_name)

  if line.mark is :present {
    // A blank line may be a page break, or double spacing.
    if tokens[at].gap is :new_line or is_link(tokens, at) { return true }
    could_be_title = could_start_entry(tokens, at)
      and not is_initial(tokens, at)
      and not tokens[at..end - 1].any(token => token.kind is :mark('.'))
    return (rest.has_word or could_be_title) and not looks_like_link
  }

  if looks_like_link or is_note_word(tokens, at) { return false }
  has_name = starts_with_names(tokens, at) or opens_with_name(tokens, at)
  has_year = rest.has_year or (is_year(tokens, at) and rest.has_word)
  (has_name and not starts_note(tokens, end))
    or rest.has_sentence
    or (is_mark(tokens, at, `"'`) and rest.has_capital)
    or (has_year and (rest.has_capital or line.mark is :unknown))
}

// Such as "†Bank" or "**Bank", which no link goes on with, as it might with "#Bank".
fn opens_with_symbol(tokens: [Token], at: Size) -> Bool {
  (is_mark(tokens, at, "*") or not tokens[at].text.is_ascii())
    and mark_at(tokens, at) is some(mark)
    and could_start_entry(tokens, mark.end)
}

// Returns where the text that goes with the first of these lines ends.
fn text_end(tokens: [Token], lines: [Line]) -> Size {
  first = lines[0].start
  for index, line in lines[1..] {
    at = line.start
    if index == max_doubtful_lines or line.mark is :present or heading_end(tokens, at) is not none {
      return at
    }

    if is_mark(tokens, at - 1, ",") or opens_with_year(tokens, at) { continue }
    if starts_with_names(tokens, at) and not is_linking_word(tokens, at - 1) { return at }

    // A link and its notes may end an entry, unless the next line goes on as "of England" does.
    rest = read_rest(tokens[..at], first)
    goes_on = starts_lower(tokens, at)
      and word_at(tokens, at + 1) is not none
      and not is_dash(tokens, at - 1)
    if not rest.has_word and not rest.has_year and not goes_on { return at }
  }

  tokens.size
}

// Such as "(2020)" or "2020. ", but not "2020.html".
fn opens_with_year(tokens: [Token], at: Size) -> Bool {
  end = year_ends(tokens, if is_mark(tokens, at, "(") { at + 1 } else { at }).first()
    else return false
  is_mark(tokens, end, "),") or (is_mark(tokens, end, ".") and not touches(tokens, end + 1))
}

fn read_rest(tokens: [Token], at: Size) -> Rest {
  end = word_end(tokens, at)

  // As in "Retrieved from … on 4 May 2019".
  date_end = if word_at(tokens, end) == "on" { date_ends(tokens, end + 1).last() } else { none }
  var text = copy tokens[at..at + 1]
  text[0].kind = :link
  text.extend(tokens[(date_end else end)..])

  var in_note = find_notes(text)
  in_note[0] = not could_start_entry(tokens, at)  // A year in brackets only counts beside more.
  var rest = Rest {
    has_word: false,
    has_capital: false,
    has_sentence: last_sentence_start(text) > 0,
    has_year: false,
  }

  for place in 1..text.size {
    if in_note[place] or word_at(text, place) is none { continue }
    rest.has_word = true
    if is_capitalized(text, place) and not is_month(text, place) { rest.has_capital = true }
    if not year_ends(text, place).is_empty() { rest.has_year = true }
  }

  if holds_year(text, in_note) { rest.has_year = true }
  rest
}
