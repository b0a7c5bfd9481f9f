// Recognizes a publisher by its place, as in "London: Verso". The end of a book's name may look the
// same, as in "Cats, Dogs: A History", so it takes the end of a sentence or a place that we know.

import ./periods { ends_sentence, is_in_shortened_name }
import ./places { is_known_place, starts_imprint }
import ./tokens { Token }
import ./words { has_digit, is_link, is_mark, letter_count }

// Returns each comma at which a publisher whose place starts at `start` could end.
pub fn publisher_ends(tokens: [Token], start: Size) -> List<Size> {
  if not is_mark(tokens, start - 1, ",.?!") or not starts_imprint(tokens, start) { return [] }
  colon = start + (tokens[start..].find_where(is_colon) else panic("a place ends at a colon"))
  if not starts_sentence(tokens, start) and not is_known_place(tokens, start, colon) { return [] }

  var ends = List<Size>()
  for at in colon + 1..tokens.size {
    if has_digit(tokens, at) or is_link(tokens, at) or is_colon(tokens[at]) { break }
    if is_mark(tokens, at, ",") { ends.push(at) }
  }

  ends
}

fn is_colon(token: Token) -> Bool { token.kind is :mark(':') }

// The B of "Colloids Surf. B: Biointerfaces" doesn't.
fn starts_sentence(tokens: [Token], at: Size) -> Bool {
  follows_stop = is_mark(tokens, at - 1, "?!")
    or (ends_sentence(tokens, at - 1) and not is_in_shortened_name(tokens, at - 2))

  follows_stop and letter_count(tokens, at) > 1
}
