// Whether an entry could start or end at a token. This goes by a few tokens, whatever the style.

import ./note_words { starts_note }
import ./periods { expects_more }
import ./places { ends_with_region }
import ./tokens { Token }
import ./words { is_capitalized, is_link_or_divider, is_mark, starts_with_digit }

pub fn could_start_entry(tokens: [Token], at: Size) -> Bool {
  is_like_3m = starts_with_digit(tokens, at) and tokens[at].key != tokens[at].text
  (is_capitalized(tokens, at) or is_like_3m or is_mark(tokens, at, `"'`))
    and not starts_note(tokens, at)
}

pub fn could_end_entry(tokens: [Token], last: Int) -> Bool {
  if is_mark(tokens, last, ".") {
    return not expects_more(tokens, last - 1) or ends_with_region(tokens, last)
  }

  if is_mark(tokens, last, `"'`) { return not is_mark(tokens, last - 1, ",") }
  is_mark(tokens, last, "?!)]")
    or is_link_or_divider(tokens, last)
    or starts_with_digit(tokens, last)
}
