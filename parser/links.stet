// Finds an entry's DOI and URL in its leftover. A link's token may hold more than its value, as
// "doi:10.1000/x." does, and a wrapped link takes several tokens.

import unicode
import ./entries { Part }
import ./note_words { is_note_word, starts_note }
import ./numbers { is_just_years }
import ./roles { Role }
import ./spans { Span }
import ./tokens { Token, is_bare_doi, starts_link }
import ./words { has_digit, is_bracket, is_mark, letter_count, word_at, word_end }

// Any run of these may come before a DOI.
const doi_leads: List<Text> = ["doi:", "https://", "http://", "www.", "dx.", "doi.org/"]

const unfinished_ends: List<Text> = [
  "http:", "http:/", "http://", "https:", "https:/", "https://", "://www.", "-", "‐", "‑",
]

const closing_marks = `.,;:!?"'”’»…`
const opening_brackets = `([{<`
const closing_brackets = `)]}>`

// This is enough for "dx.doi.org/" or "https://", wherever it's wrapped.
pub const max_scheme_tokens = 8

// Returns the first DOI and the first other link, with what only marks or closes them, in order.
pub fn find_links(tokens: [Token], roles: [Role]) -> List<Part> {
  var found = List<Part>(), next: Size = 0
  for at, role in roles {
    if at < next or role is not :leftover or not could_start_link(tokens, at) { continue }
    next = link_end(tokens, at)
    if roles[at..next].any(each => each is not :leftover) { continue }
    parts = read_link(tokens[at..next])
    field = parts.first_where(part => part.role is not :marker)?.role else continue
    if found.any(part => part.role == field) { continue }

    // As in "DOI 10.1000/x" and "DOI : 10.1000/x".
    label = if is_mark(tokens, at - 1, ":") { at - 2 } else { at - 1 }
    if field is :doi and tokens.get(label) is some(word) and word.key == "doi" {
      found.push(Part { role: :marker, span: Span { ..word.span, end: tokens[at - 1].span.end } })
    }

    found.extend(parts)
  }

  found
}

// A wrap may hide the start of one from the tokenizer, as in "https:" above "//a.org".
pub fn could_start_link(tokens: [Token], at: Size) -> Bool {
  tokens[at].kind is :word | :link
    and has_scheme(joined(tokens[at..].first_items(max_scheme_tokens)))
}

fn has_scheme(link: Str) -> Bool { starts_link(link.trim_prefix("dx.")) }

pub fn joined(tokens: [Token]) -> Text { tokens.map(token => token.key[..]).join("") }

// Returns, for each token, whether it's part of a link.
pub fn find_link_tokens(tokens: [Token]) -> List<Bool> {
  var in_link = List<Bool>()
  while in_link.size < tokens.size {
    at = in_link.size
    if could_start_link(tokens, at) {
      in_link.grow_to(link_end(tokens, at), true)
    } else {
      in_link.push(false)
    }
  }

  in_link
}

fn link_end(tokens: [Token], start: Size) -> Size {
  var end = word_end(tokens, start), link = joined(tokens[start..end])
  while end < tokens.size and goes_on(link, tokens, end) {
    next = word_end(tokens, end)
    link.add(joined(tokens[end..next]))
    end = next
  }

  end
}

// Whether the word at `at` is more of the link. Rule 7 of NOTES.md has the choice that this makes.
pub fn goes_on(link: Str, tokens: [Token], at: Size) -> Bool {
  end = word_end(tokens, at)
  word = joined(tokens[at..end])
  if link.ends_with("doi:") or link.ends_with("doi.org/") {
    if word is "1" | "10" or word[lead_size(word)..].starts_with("10.") or lead_size(word) > 0 {
      return true
    }
  }

  if tokens[at].gap is :space or link.ends_with(",") { return false }
  if is_unfinished(link, tokens, at) { return true }
  if not has_scheme(link) or ["://", "www.", "dx."].any(last => link.ends_with(last)) {
    return true
  }

  // An address may have a DOI in it, as "https://a.org/doi/10.1000/x" does.
  if could_start_link(tokens, at) { return link.ends_with("/") and word.starts_with("10.") }
  not opens_note(tokens, at, end) and not opens_phrase(tokens, at, end)
}

// Whether the link can't have ended before the word at `at`.
pub fn is_unfinished(link: Str, tokens: [Token], at: Size) -> Bool {
  end = word_end(tokens, at)
  word = joined(tokens[at..end])

  // "WWW." is a conference too.
  if link == "www." {
    return tokens[at - 1].text == "www." or word.trim_suffix(".").has('.')
  }

  if unfinished_ends.any(last => link.ends_with(last)) { return true }

  lead = lead_size(link)
  if link[..lead].contains("doi") and lacks_suffix(link[lead..]) { return true }

  // With no such lead, only its whole prefix shows that a DOI has started.
  (before, after) = link.trim_suffix("/").cut_last('/')
  last = after else before
  if link.ends_with("/") { return is_bare_doi("{last}/".bytes) }
  is_bare_doi("{last}{word}".bytes) and not is_just_years(tokens, at, end)
}

// Whether the link tokens just before `end` stop where they can't have ended. Only a link's start
// takes more than one token to tell.
pub fn ends_unfinished(tokens: [Token], end: Size) -> Bool {
  last = tokens[..end].last_items(max_scheme_tokens)
  start = last.find_last_where(token => token.kind is not :link).map(at => at + 1) else 0
  is_unfinished(joined(last[start..]), tokens, end)
}

// Whether it's the start of a DOI, with nothing after its first slash.
fn lacks_suffix(doi: Str) -> Bool {
  prefix = doi.strip_prefix("10.") else return doi is "1" | "10"
  prefix.trim_suffix("/").bytes.all(byte => byte.is_digit() or byte == '.')
}

// Such as "(Accessed:", "PMID" or "arXiv:1", but not "(20)30183-5" or "doi/full".
pub fn opens_note(tokens: [Token], start: Size, end: Size) -> Bool {
  if is_mark(tokens, start, `(["'`) {
    close = tokens[start + 1..end].find_where(is_bracket) else return true
    after = start + 1 + close + 1
    return after == end or word_at(tokens, after) is none
  }

  is_label = letter_count(tokens, start) > 1
    and not has_digit(tokens, start)
    and is_mark(tokens, start + 1, ":")
  is_known =
    is_note_word(tokens, start) or (tokens[start].key == "last" and is_note_word(tokens, start + 1))

  is_label or (is_known and not tokens[start..end].any(token => token.kind is :mark('/')))
}

// Such as "on 4 May" or "4 May".
fn opens_phrase(tokens: [Token], start: Size, end: Size) -> Bool {
  is_plain = letter_count(tokens, start) == 0 or not has_digit(tokens, start)
  is_plain
    and end == start + 1
    and word_at(tokens, end) is not none
    and not starts_note(tokens, end)
}

// Returns no parts for something like "doi:none" or "https://".
fn read_link(tokens: [Token]) -> List<Part> {
  link = joined(tokens)
  end = value_end(link)
  lead = lead_size(link[..end])
  is_doi = link[lead..end].starts_with("10.") and (lead == 0 or link[..lead].contains("doi"))
  if not has_scheme(link[..end]) or lead == end { return [] }
  if not is_doi and link.starts_with("doi:") { return [] }

  start = if is_doi { lead } else { 0 }
  (closing, _) = unicode.split_prefix_where(link[end..], c => {
    is_one_of(closing_marks, c) or is_one_of(closing_brackets, c)
  })

  pieces: List<(Role, Size, Size)> = [
    (:marker, 0, start),
    (if is_doi { :doi } else { :url }, start, end),
    (:marker, end, end + closing.size),
  ]

  pieces.filter(((_, from, to)) => from < to).map(((role, from, to)) => Part {
    role,
    span: Span { start: position(tokens, from), end: position(tokens, to - 1) + 1 },
  })
}

fn lead_size(link: Str) -> Size {
  var size: Size = 0
  while doi_leads.first_where(lead => link[size..].starts_with(lead)) is some(lead) {
    size += lead.size
  }

  size
}

// A link stops at an unmatched bracket, and before any closing punctuation.
fn value_end(link: Str) -> Size {
  var end = link.size, open = List<(Size, Size)>()  // Where each bracket is, and which it is.
  for at, byte in link.bytes {
    if opening_brackets.bytes.find(byte) is some(kind) { open.push((at, kind)) }
    kind = closing_brackets.bytes.find(byte) else continue
    if open.last()?.1 != kind {
      end = at
      break
    }

    _ = open.pop()
  }

  value = link[..open.first()?.0 else end]
  unicode.split_suffix_where(value, c => is_one_of(closing_marks, c)).0.size
}

fn is_one_of(marks: Str, c: Char) -> Bool { marks.char_list().has(c) }

// Returns where a byte of the joined tokens is in the text.
fn position(tokens: [Token], offset: Size) -> Size {
  var rest = offset
  for token in tokens {
    if rest < token.text.size { return token.span.start + rest }
    rest -= token.text.size
  }

  panic("the offset is inside the link")
}
