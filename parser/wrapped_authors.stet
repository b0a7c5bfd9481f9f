// Keeps a list of authors together where no marks do. Its tail reads as an entry with fewer
// authors, which may well score better than the whole.

import ./authors { read_authors, starts_with_person }
import ./edges { could_end_entry }
import ./lines { Line, max_doubtful_lines, max_likely_lines, publishing_words }
import ./people { read_person }
import ./places { starts_with_place }
import ./reading { read_entry }
import ./style { Style }
import ./tokens { Token }
import ./words { is_among, is_capitals, is_dash, is_joint }

// Leaves out the lines that go on with an entry's authors, after the first of them, if the entry
// opens with a person's name and fits the style.
pub fn without_wrapped_authors(tokens: [Token], lines: [Line], style: Style) -> List<Line> {
  var kept = List<Line>(), first_end: Size = 0, wrapped_end: Size = 0, names_end: Size = 0
  for index, line in lines {
    if first_end <= line.start < wrapped_end and could_be_wrap(tokens, line) { continue }
    kept.push(line)

    // Reading the same run of names again from each of its lines would take quadratic time.
    if line.start < names_end { continue }
    first_end = first_person_end(tokens, line, style) else continue
    names_end = read_authors(tokens, line.body, style.names).end()
    below = lines[index + 1..]
    inside = below[..below.partition_point(other => other.start < names_end)]
    if inside.is_empty() or not inside.all(other => could_be_wrap(tokens, other)) { continue }
    wrapped_end = authors_end(tokens, line.body, below[inside.size..], style) else 0
  }

  kept
}

fn could_be_wrap(tokens: [Token], line: Line) -> Bool {
  line.mark is :unknown and not could_end_entry(tokens, line.start - 1)
}

// Returns the first place where the name or dash that opens the line could end. The end of an entry
// may look like one, as "New York" does after a comma, and as "Penguin Books" does.
fn first_person_end(tokens: [Token], line: Line, style: Style) -> Size? {
  at = line.body
  if is_joint(tokens, line.start - 1) or starts_with_place(tokens, at) { return none }
  if is_dash(tokens, at) { return at + 1 }

  end = (try read_person(tokens, at, style.names, is_first: true)).endings[0].end
  is_publisher = is_among(tokens, end - 1, publishing_words) and not is_capitals(tokens, end - 3, 1)
  if is_publisher or not starts_with_person(tokens, at, style.names) { none } else { end }
}

// Returns where the authors end in the shortest entry from `start` that fits, and that ends before
// one of these lines or with the text.
fn authors_end(tokens: [Token], start: Size, lines: [Line], style: Style) -> Size? {
  var likely_lines = 0
  for next in 0..=min(max_doubtful_lines, lines.size) {
    end = lines.get(next)?.start else tokens.size
    if read_entry(tokens[start..end], style) is some(reading) {
      last = try reading.roles.find_last_where(
        role => role is :family | :given | :suffix | :dash | :omission
      )
      return if reading.roles[0] is :family | :given | :dash { start + last + 1 } else { none }
    }

    if next == lines.size or lines[next].chance is :certain { break }
    if lines[next].chance is :likely { likely_lines += 1 }
    if likely_lines > max_likely_lines { break }
  }

  none
}
