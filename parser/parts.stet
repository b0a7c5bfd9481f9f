// Cuts an entry into parts, by the roles of its tokens and the fields that were found in its
// leftover.

import ./entries { Part }
import ./roles { Role }
import ./spans { Span }
import ./tokens { Token }
import ./words { vocabulary }

// What a link's token may have before and after its value.
const link_marks = `https://www.dx.doi.org/HTTPS://WWW.DX.DOI.ORG/,;!?"'”’»…)]}>`

// A wrap may cut the address before a DOI anywhere.
const doi_address = "https://www.dx.doi.org/"

const markers = vocabulary("""
  and by ed edited edition editor editors edn eds trans translated translator translators
  . , ; : ! ? " ' ” ’ » … ( ) ] } >
  """)

// `found` has to be in order. It only counts where a token is leftover.
pub fn cut_into_parts(tokens: [Token], roles: [Role], found: [Part]) -> List<Part> {
  var parts = List<Part>()
  for at, token in tokens {
    var start = token.span.start
    while start < token.span.end {
      piece = if roles[at] is :leftover {
        next_piece(token, start, found)
      } else {
        Part { role: roles[at], span: token.span }
      }

      // A run of pieces that have the same role makes one part.
      if parts.size > 0 and parts[parts.size - 1].role == piece.role {
        parts[parts.size - 1].span.end = piece.span.end
      } else {
        parts.push(piece)
      }

      start = piece.span.end
    }
  }

  parts
}

// Returns the piece of a leftover token that begins at `start`. Only a link has more than one.
fn next_piece(token: Token, start: Size, found: [Part]) -> Part {
  rest = Part { role: :leftover, span: Span { start, end: token.span.end } }
  part = found.get(found.partition_point(part => part.span.end <= start)) else return rest
  if part.span.start > start { return rest }

  end = if token.kind is :link { min(part.span.end, token.span.end) } else { token.span.end }
  text = token.text[start - token.span.start..end - token.span.start]
  if can_have_role(token, text, part.role) {
    Part { role: part.role, span: Span { start, end } }
  } else {
    rest
  }
}

// Whatever else was found beside a field stays leftover, so that no text is hidden.
fn can_have_role(token: Token, piece: Str, role: Role) -> Bool {
  match role {
    :editor_family | :editor_given | :editor_suffix => true
    :translator_family | :translator_given | :translator_suffix => true
    :edition | :publisher | :doi | :url => true
    :punctuation => token.kind is :mark(',')
    :name_separator => token.kind is :mark(',' | ';' | '&') or token.key is "and" | "und" | "et"
    :marker if token.kind is :link => piece.bytes.all(byte => link_marks.has(byte))
    :marker => markers.has(token.key) or doi_address.contains(token.key)
    else => false
  }
}
