// Where initials come first, one entry can't show whether "Li, Kim." is a person, or an author and
// a title. So a lone word before a comma needs some other sign that it's the author.

import unicode
import ./lines { opens_with_name }
import ./roles { Role }
import ./style { Style }
import ./tokens { Token }
import ./words { closing_quote, is_dash, is_mark, touches, word_at }

// Whether the entry opens with one word and a comma, and has neither sign: capitals, or a title in
// quotes.
pub fn may_misread_name(tokens: [Token], roles: [Role], style: Style) -> Bool {
  opens_with_doubtful_word(tokens, style) and not has_quoted_title(tokens, roles)
}

// Such as "Li, Kim.". The line above mustn't take it in, or "Kim" would be in that one's title.
pub fn opens_with_inverted_name(tokens: [Token], style: Style) -> Bool {
  opens_with_doubtful_word(tokens, style) and opens_with_name(tokens, 0)
}

fn opens_with_doubtful_word(tokens: [Token], style: Style) -> Bool {
  if style.names is not :initials_family { return false }
  end = hyphenated_word_end(tokens) else return false
  is_mark(tokens, end, ",") and not tokens[..end].all(is_all_capitals)
}

// "Lévi-Strauss" is one word, even if a line ends at its hyphen.
fn hyphenated_word_end(tokens: [Token]) -> Size? {
  if word_at(tokens, 0) is none { return none }
  var end: Size = 1
  while is_dash(tokens, end) and touches(tokens, end) and word_at(tokens, end + 1) is not none {
    end += 2
  }

  end
}

// It may have digits, as "W3C" does.
fn is_all_capitals(token: Token) -> Bool {
  token.text.char_list().count(unicode.is_upper) >= token.letter_count
}

// The quotes may be the style's or the title's own.
fn has_quoted_title(tokens: [Token], roles: [Role]) -> Bool {
  first = roles.find(:title) else return false
  last = roles.find_last_where(role => role is :title)
  is_mark(tokens, first - 1, `"'`)
    or (is_mark(tokens, first, `"'`) and closing_quote(tokens, first) == last)
}
