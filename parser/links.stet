// Recognizes a link, and judges how far it goes. A wrapped one takes several tokens.

import ./note_words { is_note_word, starts_note }
import ./numbers { is_just_years }
import ./tokens { Token, is_bare_doi, starts_link }
import ./words { has_digit, is_bracket, is_mark, letter_count, word_at, word_end }

// Any run of these may come before a DOI.
const doi_leads: List<Text> = ["doi:", "https://", "http://", "www.", "dx.", "doi.org/"]

const unfinished_ends: List<Text> = [
  "http:", "http:/", "http://", "https:", "https:/", "https://", "://www.", "-", "‐", "‑",
]

// This is enough for "dx.doi.org/" or "https://", wherever it's wrapped.
pub const max_scheme_tokens = 8

// A wrap may hide the start of one from the tokenizer, as in "https:" above "//a.org".
pub fn could_start_link(tokens: [Token], at: Size) -> Bool {
  tokens[at].kind is :word | :link
    and has_scheme(joined(tokens[at..].first_items(max_scheme_tokens)))
}

pub fn has_scheme(link: Str) -> Bool { starts_link(link.trim_prefix("dx.")) }

pub fn joined(tokens: [Token]) -> Text { tokens.map(token => token.key[..]).join("") }

// Returns, for each token, whether it's part of a link.
pub fn find_link_tokens(tokens: [Token]) -> List<Bool> {
  var in_link = List<Bool>()
  while in_link.size < tokens.size {
    at = in_link.size
    if could_start_link(tokens, at) {
      in_link.grow_to(link_end(tokens, at), true)
    } else {
      in_link.push(false)
    }
  }

  in_link
}

pub fn link_end(tokens: [Token], start: Size) -> Size {
  var end = word_end(tokens, start), link = joined(tokens[start..end])
  while end < tokens.size and goes_on(link, tokens, end) {
    next = word_end(tokens, end)
    link.add(joined(tokens[end..next]))
    end = next
  }

  end
}

// Whether the word at `at` is more of the link. README.md has the rule, and its limits.
pub fn goes_on(link: Str, tokens: [Token], at: Size) -> Bool {
  end = word_end(tokens, at)
  word = joined(tokens[at..end])
  if link.ends_with("doi:") or link.ends_with("doi.org/") {
    if word is "1" | "10" or word[lead_size(word)..].starts_with("10.") or lead_size(word) > 0 {
      return true
    }
  }

  if tokens[at].gap is :space or link.ends_with(",") { return false }
  if is_unfinished(link, tokens, at) { return true }
  if not has_scheme(link) or ["://", "www.", "dx."].any(last => link.ends_with(last)) {
    return true
  }

  // An address may have a DOI in it, as "https://a.org/doi/10.1000/x" does.
  if could_start_link(tokens, at) { return link.ends_with("/") and word.starts_with("10.") }
  not opens_note(tokens, at, end) and not opens_phrase(tokens, at, end)
}

// Whether the link can't have ended before the word at `at`.
pub fn is_unfinished(link: Str, tokens: [Token], at: Size) -> Bool {
  end = word_end(tokens, at)
  word = joined(tokens[at..end])

  // "WWW." is a conference too.
  if link == "www." {
    return tokens[at - 1].text == "www." or word.trim_suffix(".").has('.')
  }

  if unfinished_ends.any(last => link.ends_with(last)) { return true }

  lead = lead_size(link)
  if link[..lead].contains("doi") and lacks_suffix(link[lead..]) { return true }

  // With no such lead, only its whole prefix shows that a DOI has started.
  (before, after) = link.trim_suffix("/").cut_last('/')
  last = after else before
  if link.ends_with("/") { return is_bare_doi("{last}/".bytes) }
  is_bare_doi("{last}{word}".bytes) and not is_just_years(tokens, at, end)
}

// Whether the link tokens just before `end` stop where they can't have ended. Only a link's start
// takes more than one token to tell. A divider among them counts as more of the link.
pub fn ends_unfinished(tokens: [Token], end: Size) -> Bool {
  last = tokens[..end].last_items(max_scheme_tokens)
  start = last.find_last_where(token => token.kind is not :link | :divider).map(at => at + 1) else 0
  is_unfinished(joined(last[start..]), tokens, end)
}

// Whether it's the start of a DOI, with nothing after its first slash.
fn lacks_suffix(doi: Str) -> Bool {
  prefix = doi.strip_prefix("10.") else return doi is "1" | "10"
  prefix.trim_suffix("/").bytes.all(byte => byte.is_digit() or byte == '.')
}

// Such as "(Accessed:", "PMID" or "arXiv:1", but not "(20)30183-5" or "doi/full".
pub fn opens_note(tokens: [Token], start: Size, end: Size) -> Bool {
  if is_mark(tokens, start, `(["'`) {
    close = tokens[start + 1..end].find_where(is_bracket) else return true
    after = start + 1 + close + 1
    return after == end or word_at(tokens, after) is none
  }

  is_label = letter_count(tokens, start) > 1
    and not has_digit(tokens, start)
    and is_mark(tokens, start + 1, ":")
  is_known =
    is_note_word(tokens, start) or (tokens[start].key == "last" and is_note_word(tokens, start + 1))

  is_label or (is_known and not tokens[start..end].any(token => token.kind is :mark('/')))
}

// Such as "on 4 May" or "4 May".
fn opens_phrase(tokens: [Token], start: Size, end: Size) -> Bool {
  is_plain = letter_count(tokens, start) == 0 or not has_digit(tokens, start)
  is_plain
    and end == start + 1
    and word_at(tokens, end) is not none
    and not starts_note(tokens, end)
}

pub fn lead_size(link: Str) -> Size {
  var size: Size = 0
  while doi_leads.first_where(lead => link[size..].starts_with(lead)) is some(lead) {
    size += lead.size
  }

  size
}
