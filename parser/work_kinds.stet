// Judges what kind of work an entry is, by its fields and the style's punctuation around them.

import ./entries { Entry, Part }
import ./tokens { tokenize }
import ./words { phrase_end }

// These are RIS's names: anything, a paper, a chapter, an article, a web page and a book.
pub type WorkKind = gen | cpaper | chap | jour | elec | book

const conference_words: List<Text> = ["proceedings", "proc .", "conference", "conf ."]

const quotes = `"'“”„‘’‚«»‹›「」『』`

pub fn kind_of(text: Str, entry: Entry) -> WorkKind {
  if entry.fit is :misfit { return :gen }
  if entry.issue() is none and names_conference(entry.venue()?.unwrapped(text) else "") {
    return :cpaper
  }

  if entry.publisher() is not none { return :chap }
  if entry.volume() is none and has_in_before_venue(text, entry.parts) { return :chap }
  if has_numbers_after_venue(entry.parts) { return :jour }
  if entry.url() is not none { return :elec }
  if has_title_in_styles_quotes(text, entry.parts) { :jour } else { :book }
}

fn names_conference(venue: Str) -> Bool {
  tokens = tokenize(venue)
  for at in 0..tokens.size {
    if phrase_end(tokens, at, conference_words) is not none { return true }
  }

  false
}

// Editors may come between the two, but another of the work's own fields may not.
fn has_in_before_venue(text: Str, parts: [Part]) -> Bool {
  venue = parts.find_where(part => part.role is :venue) else return false
  for part in reverse parts[..venue] {
    if part.role is :family | :dash | :year | :title { break }
    if part.role is :punctuation and tokenize(part.span.raw(text)).any(token => token.key == "in") {
      return true
    }
  }

  false
}

fn has_numbers_after_venue(parts: [Part]) -> Bool {
  venue = parts.find_where(part => part.role is :venue) else return false
  parts[venue..].any(part => part.role is :volume | :issue | :pages)
}

// A title's own quotes are inside its span, and the style's are in the punctuation on each side.
fn has_title_in_styles_quotes(text: Str, parts: [Part]) -> Bool {
  title = parts.find_where(part => part.role is :title) else return false
  [title - 1, title + 1].all(at => {
    parts.get(at) is some(part)
      and part.role is :punctuation
      and part.span.raw(text).char_list().any(c => quotes.char_list().has(c))
  })
}
