// Tells a dividing line, such as "_____" or "- vii -", from a dash for repeated authors that a wrap
// has left alone.

import ./authors { read_authors, starts_with_person }
import ./edges { could_end_entry }
import ./lines { Line, opens_with_name, starts_with_names }
import ./reading { read_entry }
import ./sections { Found, Separator }
import ./style { Style }
import ./tokens { Token }
import ./words { is_joint, is_mark, starts_line }

// Whether some lines of that form are a divider. `entries` is how the list splits if they are.
pub fn is_real_divider(
  tokens: [Token],
  divider: Separator,
  entries: [Found],
  style: Style,
) -> Bool {
  index = entries.partition_point(entry => entry.line.start < divider.end)
  below = entries.get(index) else return false
  text = tokens[below.line.body..below.end]
  reading = read_entry(text, style)
  if reading is not none and starts_with_person(text, 0, style.names) { return true }

  // Any other author, and a name before a misfit, may really be the start of a title.
  is_named = starts_with_names(text, 0) and opens_with_name(text, 0)
  if not is_named and reading is none { return false }

  // A dash that's in line with the entries, above a line that hangs, is the start of one.
  above = entries.get(index - 1) else return true
  indent = tokens[divider.start].indent
  if tokens[above.line.start].indent == indent and tokens[divider.end].indent > indent {
    return false
  }

  // A title may have a dash in it, too.
  could_end_entry(tokens, divider.start - 1)
    or below.line.body > below.line.start
    or read_entry(tokens[above.line.body..above.end], style) is not none
    or read_entry(tokens[above.line.body..below.end], style)?.is_whole != true
}

// Returns the lines that start entries, with each line of a divider among them.
pub fn with_dividers(
  tokens: [Token],
  entries: [Found],
  dividers: [Separator],
  style: Style,
) -> List<Line> {
  var starts = List<Line>(), joined = Set<Size>()
  for divider in dividers {
    index = entries.partition_point(entry => entry.line.start < divider.end)

    // A work's second half would be credited to the wrong people, so it stays with the first.
    if entries.get(index - 1) is some(above)
        and above.end == divider.start
        and is_only_names(tokens[above.line.body..above.end], style) {
      joined.add(divider.end)
      continue
    }

    for at in divider.start..divider.end {
      if starts_line(tokens, at) { starts.push(Line { start: at, body: at, chance: :certain }) }
    }
  }

  starts.extend(entries.map(entry => entry.line).filter(line => not joined.has(line.start)))
  starts.sorted_by(line => line.start)
}

// Such as "Roe, Ann." or "Roe, Ann, and", but not a heading such as "Primary Sources".
fn is_only_names(text: [Token], style: Style) -> Bool {
  end = read_authors(text, 0, style.names).end()
  starts_with_person(text, 0, style.names)
    and (is_joint(text, text.size - 1) or is_mark(text, text.size - 1, "."))
    and text[end..].all(token => token.key is "." | "," | ";" | "&" | "and")
}
