// Defines, for claims, what may be set aside where a caller won't see it. None of this is built.

import unicode
import ./entries { Entry }
import ./patterns { Step }
import ./roles { Role }
import ./style { Style }
import ./tokens { Token }

// Whether the token is in a part whose role it may have.
pub spec fn is_accounted_for(token: Token, entries: [Entry], style: Style) -> Bool {
  any entry in entries {
    any part in entry.parts {
      part.span.covers(token.span) and may_have_role(token, part.role, style)
    }
  }
}

// A token that isn't shown has to belong among the names, or be spelled out in one of the patterns.
pub spec fn may_have_role(token: Token, role: Role, style: Style) -> Bool {
  opaque
  is_shown(role)
    or belongs_among_names(token, role)
    or (role is :punctuation and any pattern in style.patterns {
      any step in pattern.steps { spells(step, token) }
    })
}

// Whether the step is this very word or mark.
pub spec fn spells(step: Step, token: Token) -> Bool {
  match step {
    :word(word) => unicode.folded(token.text) == unicode.folded(word)
    :lower_in => token.text == "in"
    :symbol(kind) => token.kind == kind and kind is :mark(_) | :dash
    else => false
  }
}

// Whether text with this role comes back as a field, a label or leftover.
pub spec fn is_shown(role: Role) -> Bool {
  role is :label | :family | :given | :suffix | :year | :title | :venue | :volume | :issue | :pages
    | :editor_family | :editor_given | :editor_suffix | :translator_family | :translator_given
    | :translator_suffix | :edition | :publisher | :doi | :url | :leftover
}

// What any style may set aside in a list of authors.
pub spec fn belongs_among_names(token: Token, role: Role) -> Bool {
  match role {
    :punctuation => token.kind is :mark(',')
    :dash => token.kind is :dash
    :name_separator => token.kind is :mark(',' | ';' | '&') or token.key is "and" | "und" | "et"
    :omission => token.kind is :mark('.') or token.key is "et" | "al" | "and" | "others" | "." | "…"
    else => false
  }
}
