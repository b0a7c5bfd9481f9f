// Judges, for each line, how likely it is to start an entry. This goes by the line's own text and
// the end of the one above, whatever the style.

import ./authors { starts_with_person }
import ./edges { could_end_entry, could_start_entry }
import ./note_words { starts_note }
import ./people { read_person }
import ./places { starts_with_place }
import ./style { NameOrder }
import ./tokens { Token }
import ./words {
  is_among, is_and, is_capitalized, is_capitals, is_dash, is_joint, is_mark, is_on_one_line,
  starts_line, vocabulary, word_at,
}

// The bias is added to the score of a split that starts an entry here.
pub table Chance | bias: Int {
  impossible     | 0
  unlikely       | -3
  possible       | 0
  likely         | 3
  certain        | 0
}

// Whether a label, an indent or a blank line sets the line off. That's unknown in a list that has
// no such marks.
pub type Mark = unknown | present | missing

// `start` is the line's first token, and `body` is the first after its label, if it has one.
pub data Line { start: Size, body: Size, chance: Chance, mark: Mark = :unknown }

// Trying every run of lines would take cubic time on text that isn't a list. So a run that's tried
// as one entry has at most this many lines that could each have started another, and that were
// likely to.
pub const max_doubtful_lines = 16
pub const max_likely_lines = 3

// No list is wrapped at fewer characters than this.
const narrowest_column = 24

// Capitalized words with one of these among them aren't a person's name, as in "Penguin Books".
pub const publishing_words = vocabulary("""
  archive books conference dissertation edition issue journal library meeting online paper press
  publishers publishing report review series the thesis univ volume
  """)

// "John Smith" is left out, since any two capitalized words look like that.
const telling_orders: List<NameOrder> = [
  :family_comma_initials,
  :family_initials,
  :initials_family,
  :family_comma_given,
]

pub fn find_lines(tokens: [Token]) -> List<Line> {
  var starts = List<Size>()
  for at in 0..tokens.size {
    if starts_line(tokens, at) { starts.push(at) }
  }

  var lines = List<Line>()
  for index, start in starts {
    end = starts.get(index + 1) else tokens.size
    chance: Chance = if index == 0 {
      :certain
    } else {
      chance_at(tokens, start, is_cut_short(tokens[starts[index - 1]..start], tokens[start..end]))
    }

    lines.push(Line { start, body: start, chance })
  }

  lines
}

pub fn chance_at(tokens: [Token], at: Size, follows_short_line: Bool) -> Chance {
  has_names = starts_with_names(tokens, at)
  could_start = has_names or could_start_entry(tokens, at)
  last = at - 1
  if is_joint(tokens, last) {
    return if has_names { :unlikely } else { :impossible }
  }

  if could_end_entry(tokens, last) {
    return if has_names { :likely } else if could_start { :possible } else { :unlikely }
  }

  // The line above ends in an initial or a plain word, as a heading or a careless entry might.
  if is_mark(tokens, last, ".") {
    return if has_names { :possible } else { :unlikely }
  }

  if not could_start { return :impossible }
  if follows_short_line { return :likely }
  could_be_one_name = is_capitalized(tokens, last) and is_capitals(tokens, at, 1)  // John A. Smith
  if has_names and not could_be_one_name { :possible } else { :unlikely }
}

// Whether a dash for repeated authors, or a person's name in some order, starts here.
pub fn starts_with_names(tokens: [Token], at: Size) -> Bool {
  if is_dash(tokens, at) {
    return tokens[at].text is not "-" | "–" or is_mark(tokens, at + 1, ".,(")
  }

  is_subtitle =
    word_at(tokens, at) == "A" and is_capitalized(tokens, at + 1) and is_mark(tokens, at + 2, ".")
  if is_subtitle or starts_with_place(tokens, at) { return false }
  telling_orders.any(order => {
    name = read_person(tokens, at, order, is_first: true) else return false
    name.endings.any(ending => {
      is_mark(tokens, ending.end, ".,;:&(")
        or is_and(tokens, ending.end)
        or is_mark(tokens, ending.end - 1, ".")
    })
  })
}

// Whether text that no style explains opens with a dash or a person's name. That has to be a
// closer judgment than `starts_with_names`, since no reading will correct it.
pub fn opens_with_name(tokens: [Token], at: Size) -> Bool {
  if starts_with_names(tokens, at) {
    return NameOrder.all.any(order => starts_with_person(tokens, at, order))
      and not is_among(tokens, at + 1, publishing_words)
  }

  // Any two capitalized words look like "Jane Doe", so they need the rest of an entry after them.
  end = read_person(tokens, at, :given_family, is_first: true)?.end() else return false
  (is_mark(tokens, end, ".,") or word_at(tokens, end) == "and")
    and end + 1 < tokens.size
    and not starts_note(tokens, at)
    and not starts_note(tokens, end + 1)
    and not starts_with_place(tokens, at)
    and starts_with_person(tokens, at, :given_family)
    and not tokens[at..end].any(token => publishing_words.has(token.key))
}

// Such as "Week 2": one line without punctuation, after a blank one, and in line with the next.
pub fn could_be_heading(tokens: [Token], line: Line, end: Size) -> Bool {
  (line.start == 0 or tokens[line.start].gap is :blank_line)
    and line.body == line.start
    and tokens[line.start].indent == tokens[end].indent
    and is_on_one_line(tokens, line.start, end)
    and tokens[line.start + 1..end].all(token => token.kind is not :mark('.' | ','))
}

// Whether a line stopped well before it had to, so that it wasn't wrapped.
fn is_cut_short(line: [Token], next: [Token]) -> Bool {
  first_word = next.find_where(token => token.gap is :space) else next.size
  filled = width(line) + width(next[..first_word])

  // A link may run past the margin, as a mended one does, so it can't show that prose is short. Nor
  // can a divider.
  link = next.find_where(token => token.kind is :link | :divider) else next.size
  is_full_prose =
    line.any(token => token.gap is :space) and filled >= max(narrowest_column, width(next[..link]))

  2 * filled < width(next) and not is_full_prose
}

fn width(line: [Token]) -> Int {
  line.sum(token => token.text.char_count() + if token.gap is :space { 1 } else { 0 })
}
