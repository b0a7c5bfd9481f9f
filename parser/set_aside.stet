// Defines, for claims, what may be set aside where a caller won't see it. None of this is built.

import ./roles { Role }
import ./tokens { Token }

// Whether text with this role comes back as a field, a label or leftover.
pub spec fn is_shown(role: Role) -> Bool {
  role is :label | :family | :given | :suffix | :year | :title | :venue | :volume | :issue | :pages
    | :leftover
}

// What any style may set aside in a list of authors.
pub spec fn belongs_among_names(token: Token, role: Role) -> Bool {
  match role {
    :punctuation => token.kind is :mark(',')
    :dash => token.kind is :dash
    :name_separator => token.kind is :mark(',' | ';' | '&') or token.key is "and" | "und" | "et"
    :omission => token.kind is :mark('.') or token.key is "et" | "al" | "and" | "others" | "." | "…"
    else => false
  }
}
