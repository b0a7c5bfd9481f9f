// Cuts an entry into parts, by the roles of its tokens and the fields that were found in its
// leftover.

import ./entries { Part, are_apart }
import ./roles { Role }
import ./set_aside { hides_only_marks, is_found, may_be_found_as, may_hold_byte }
import ./spans { Span }
import ./tokens { Token, are_in_order }
import ./words { vocabulary }

// What a link's token may have before and after its value.
const link_marks = `https://www.dx.doi.org/HTTPS://WWW.DX.DOI.ORG/,;!?"'”’»…)]}>`

// A wrap may cut the address before a DOI anywhere.
const doi_address = "https://www.dx.doi.org/"

const markers = vocabulary("""
  and by ed edited edition editor editors edn eds trans translated translator translators
  . , ; : ! ? " ' ” ’ » … ( ) ] } >
  """)

// `found` has to be in order. It only counts where a token is leftover.
pub fn cut_into_parts(tokens: [Token], roles: [Role], found: [Part]) -> List<Part> {
  proved require are_in_order(tokens) and roles.size == tokens.size
  claim are_apart(result) and are_cut_from(result, tokens)
  claim every at, token in tokens { keeps_role(result, token, roles[at]) }
  claim every part in result {
    roles.has(part.role) or (found.size > 0 and is_found(part.role))
  }

  var pieces = List<Part>()
  for at, token in tokens {
    invariant are_apart(pieces) and are_cut_from(pieces, tokens[..at])
    invariant every i in 0..at { keeps_role(pieces, tokens[i], roles[i]) }

    if roles[at] is not :leftover {
      pieces.push(Part { role: roles[at], span: token.span })
    } else if token.kind is :link {
      pieces.extend(cut_link(token, found))
    } else {
      role = part_at(found, token.span.start)?.role else :leftover
      pieces.push(Part {
        role: if can_have_role(token, role) { role } else { :leftover },
        span: token.span,
      })
    }
  }

  join_runs(pieces)
}

fn part_at(found: [Part], at: Size) -> Part? {
  claim if result is some(part) { found.size > 0 and part.span.holds(at) }

  part = try found.get(found.partition_point(each => each.span.end <= at))
  if part.span.start <= at < part.span.end { part } else { none }
}

// Whatever else was found beside a field stays leftover, so that no text is hidden.
fn can_have_role(token: Token, role: Role) -> Bool {
  claim if result { may_be_found_as(token, role) }

  match role {
    :editor_family | :editor_given | :editor_suffix => true
    :translator_family | :translator_given | :translator_suffix => true
    :edition | :publisher | :doi | :url => true
    :punctuation => token.kind is :mark(',')
    :name_separator => token.kind is :mark(',' | ';' | '&') or token.key is "and" | "und" | "et"
    :marker => markers.has(token.key) or doi_address.contains(token.key)
    else => false
  }
}

// Only a link may have several pieces.
fn cut_link(token: Token, found: [Part]) -> List<Part> {
  proved require token.span.start < token.span.end
  claim are_apart(result) and are_cut_from(result, [token]) and hides_only_marks(result, token)
  claim every piece in result {
    token.span.covers(piece.span)
      and (piece.role is :leftover or (found.size > 0 and is_found(piece.role)))
  }

  var pieces = List<Part>(), start = token.span.start
  while start < token.span.end {
    invariant are_apart(pieces) and are_cut_from(pieces, [token]) and can_cut(token, start)
    invariant every piece in pieces {
      token.span.start <= piece.span.start and piece.span.end <= start
    }

    invariant every at in token.span.start..start {
      any piece in pieces {
        piece.span.holds(at) and may_hold_byte(piece.role, token, at)
      }
    }

    part = part_at(found, start) else Part { role: :leftover, span: token.span }
    end = min(part.span.end, token.span.end)
    text = token.text[start - token.span.start..end - token.span.start]
    is_allowed = part.role is :doi | :url
      or (part.role is :marker and text.bytes.all(byte => link_marks.has(byte)))

    pieces.push(Part {
      role: if is_allowed { part.role } else { :leftover },
      span: Span { start, end },
    })

    start = end
  }

  pieces
}

// Makes one part of each run of pieces that have the same role.
fn join_runs(pieces: [Part]) -> List<Part> {
  proved require are_apart(pieces)
  claim are_apart(result) and are_runs_of(result, pieces)

  var parts = List<Part>()
  for at, piece in pieces {
    if at > 0 and piece.role == pieces[at - 1].role {
      parts[parts.size - 1].span.end = piece.span.end
    } else {
      parts.push(piece)
    }
  }

  parts
}

// The claims are written in terms of these definitions.

// Whether the parts start and end where pieces do, and each piece is in one that has its role.
spec fn are_runs_of(parts: [Part], pieces: [Part]) -> Bool {
  (every part in parts {
    any piece in pieces {
      piece.span.start == part.span.start and piece.role == part.role
    }
  })
    and (every part in parts {
      any piece in pieces { piece.span.end == part.span.end }
    })
    and every piece in pieces {
      any part in parts { part.role == piece.role and part.span.covers(piece.span) }
    }
}

// Whether the parts start and end between the characters of tokens.
pub spec fn are_cut_from(parts: [Part], tokens: [Token]) -> Bool {
  (every part in parts {
    any token in tokens { can_cut(token, part.span.start) }
  })
    and every part in parts {
      any token in tokens { can_cut(token, part.span.end) }
    }
}

spec fn can_cut(token: Token, at: Int) -> Bool {
  at == token.span.start
    or at == token.span.end
    or (token.span.holds(at) and token.text.is_boundary(at - token.span.start))
}

// Whether the token is in a part that has its role. Only a leftover one may have another, and
// that's never a role such as the title's.
spec fn keeps_role(parts: [Part], token: Token, role: Role) -> Bool {
  if role is :leftover and token.kind is :link { return hides_only_marks(parts, token) }
  any part in parts {
    part.span.covers(token.span)
      and (part.role == role or (role is :leftover and may_be_found_as(token, part.role)))
  }
}
