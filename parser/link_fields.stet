// Finds an entry's DOI and URL in its leftover. A link's token may hold more than its value, as
// "doi:10.1000/x." does.

import unicode
import ./entries { Part }
import ./links { could_start_link, has_scheme, joined, lead_size, link_end }
import ./roles { Role }
import ./spans { Span }
import ./tokens { Token }
import ./words { is_mark }

const closing_marks = `.,;:!?"'”’»…`
const opening_brackets = `([{<`
const closing_brackets = `)]}>`

// Returns the first DOI and the first other link, with what only marks or closes them, in order.
pub fn find_links(tokens: [Token], roles: [Role]) -> List<Part> {
  var found = List<Part>(), next: Size = 0
  for at, role in roles {
    if at < next or role is not :leftover or not could_start_link(tokens, at) { continue }
    next = link_end(tokens, at)
    if roles[at..next].any(each => each is not :leftover) { continue }
    parts = read_link(tokens[at..next])
    field = parts.first_where(part => part.role is not :marker)?.role else continue
    if found.any(part => part.role == field) { continue }

    // As in "DOI 10.1000/x" and "DOI : 10.1000/x".
    label = if is_mark(tokens, at - 1, ":") { at - 2 } else { at - 1 }
    if field is :doi and tokens.get(label) is some(word) and word.key == "doi" {
      found.push(Part { role: :marker, span: Span { ..word.span, end: tokens[at - 1].span.end } })
    }

    found.extend(parts)
  }

  found
}

// Returns no parts for something like "doi:none" or "https://".
fn read_link(tokens: [Token]) -> List<Part> {
  link = joined(tokens)
  end = value_end(link)
  lead = lead_size(link[..end])
  is_doi = link[lead..end].starts_with("10.") and (lead == 0 or link[..lead].contains("doi"))
  if not has_scheme(link[..end]) or lead == end { return [] }
  if not is_doi and link.starts_with("doi:") { return [] }

  start = if is_doi { lead } else { 0 }
  (closing, _) = unicode.split_prefix_where(link[end..], c => {
    is_one_of(closing_marks, c) or is_one_of(closing_brackets, c)
  })

  pieces: List<(Role, Size, Size)> = [
    (:marker, 0, start),
    (if is_doi { :doi } else { :url }, start, end),
    (:marker, end, end + closing.size),
  ]

  pieces.filter(((_, from, to)) => from < to).map(((role, from, to)) => Part {
    role,
    span: Span { start: position(tokens, from), end: position(tokens, to - 1) + 1 },
  })
}

// A link stops at an unmatched bracket, and before any closing punctuation.
fn value_end(link: Str) -> Size {
  var end = link.size, open = List<(Size, Size)>()  // Where each bracket is, and which it is.
  for at, byte in link.bytes {
    if opening_brackets.bytes.find(byte) is some(kind) { open.push((at, kind)) }
    kind = closing_brackets.bytes.find(byte) else continue
    if open.last()?.1 != kind {
      end = at
      break
    }

    _ = open.pop()
  }

  value = link[..open.first()?.0 else end]
  unicode.split_suffix_where(value, c => is_one_of(closing_marks, c)).0.size
}

fn is_one_of(marks: Str, c: Char) -> Bool { marks.char_list().has(c) }

// Returns where a byte of the joined tokens is in the text.
fn position(tokens: [Token], offset: Size) -> Size {
  var rest = offset
  for token in tokens {
    if rest < token.text.size { return token.span.start + rest }
    rest -= token.text.size
  }

  panic("the offset is inside the link")
}
