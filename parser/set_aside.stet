// Defines, for claims, what may be set aside where a caller won't see it. None of this is built.

import unicode
import ./entries { Entry, Part }
import ./patterns { Step }
import ./roles { Role }
import ./style { Style }
import ./tokens { Token }

pub spec fn is_accounted_for(token: Token, entries: [Entry], style: Style) -> Bool {
  any entry in entries { account_for(entry.parts, token, style) }
}

// Whether the token is in a part whose role it may have. A link may be cut into several.
pub spec fn account_for(parts: [Part], token: Token, style: Style) -> Bool {
  (token.kind is :link and hides_only_marks(parts, token)) or any part in parts {
    part.span.covers(token.span)
      and (may_have_role(token, part.role, style) or may_be_found_as(token, part.role))
  }
}

// Whether each byte of a link is in the DOI, the URL or the leftover, unless it's a closing mark's
// or could be in what comes before a DOI.
pub spec fn hides_only_marks(parts: [Part], link: Token) -> Bool {
  every at in link.span.start..link.span.end {
    any part in parts { part.span.holds(at) and may_hold_byte(part.role, link, at) }
  }
}

pub spec fn may_hold_byte(role: Role, link: Token, at: Int) -> Bool {
  opaque
  role is :doi | :url | :leftover
    or (role is :marker
      and link.text.get(at - link.span.start) is some(byte)
      and `dghioprstwxDGHIOPRSTWX/.,;:!?"'”’»…)]}>`.has(byte))
}

// Whether a token that matching left over may be given the role.
pub spec fn may_be_found_as(token: Token, role: Role) -> Bool {
  match role {
    :marker => marks_field(token.key)
    :punctuation | :name_separator => belongs_among_names(token, role)
    else => is_found(role)
  }
}

// The roles that may be given after matching.
pub spec fn is_found(role: Role) -> Bool {
  role is :editor_family | :editor_given | :editor_suffix | :translator_family | :translator_given
    | :translator_suffix | :edition | :publisher | :doi | :url | :marker | :punctuation
    | :name_separator
}

// Whether the word or mark is one of those that only mark or close such a field.
spec fn marks_field(key: Str) -> Bool {
  opaque
  key is "ed" | "eds" | "edited" | "editor" | "editors" | "edn" | "edition" | "and" | "by" | "trans"
      | "translated" | "translator" | "translators" | "." | "," | ";" | ":" | "!" | "?" | `"` | "'"
      | "”" | "’" | "»" | "…" | "(" | ")" | "]" | `}` | ">"
    or "https://www.dx.doi.org/".contains(key)
}

// A token that isn't shown has to belong among the names, or be spelled out in one of the patterns.
pub spec fn may_have_role(token: Token, role: Role, style: Style) -> Bool {
  opaque
  is_shown(role)
    or belongs_among_names(token, role)
    or (role is :punctuation and any pattern in style.patterns {
      any step in pattern.steps { spells(step, token) }
    })
}

// Whether the step is this very word or mark.
pub spec fn spells(step: Step, token: Token) -> Bool {
  match step {
    :word(word) => unicode.folded(token.text) == unicode.folded(word)
    :lower_in => token.text == "in"
    :symbol(kind) => token.kind == kind and kind is :mark(_) | :dash
    else => false
  }
}

// Whether text that matching gives this role comes back as a field, a label or leftover.
pub spec fn is_shown(role: Role) -> Bool {
  role is :label | :family | :given | :suffix | :year | :title | :venue | :volume | :issue | :pages
    | :leftover
}

// What any style may set aside in a list of authors.
pub spec fn belongs_among_names(token: Token, role: Role) -> Bool {
  match role {
    :punctuation => token.kind is :mark(',')
    :dash => token.kind is :dash
    :name_separator => token.kind is :mark(',' | ';' | '&') or token.key is "and" | "und" | "et"
    :omission => token.kind is :mark('.') or token.key is "et" | "al" | "and" | "others" | "." | "…"
    else => false
  }
}
