// The words of a credit, which is text that names a work's editors or translators. A credit is read
// in two stages. Matching only keeps it out of the title and the venue: credit_sentences.stet does
// that in a style such as Chicago, and details.stet in one such as MLA. Afterwards,
// credit_names.stet reads the names in it.

import ./tokens { Token }
import ./words { is_mark, phrase_end, starts_lower, word_at }

pub type Job = editor | translator

// Whoever did both jobs is an editor. A phrase comes before any shorter one that it starts with.
//
// Any of these may open the names in leftover text. The last two columns say which ones also stop a
// title or a venue, where a mistake costs more: as a credit sentence, and as one of a book's
// details.
table Opening           | words: Str                 | job: Job    | sentence: Bool | detail: Bool {
  edited_and_translated | "edited and translated by" | :editor     | false          | true
  translated_and_edited | "translated and edited by" | :editor     | false          | false
  ed_and_trans          | "ed . and trans ."         | :editor     | false          | false
  trans_and_ed          | "trans . and ed ."         | :editor     | false          | false
  edited                | "edited by"                | :editor     | true           | true
  ed                    | "ed ."                     | :editor     | false          | true
  eds                   | "eds ."                    | :editor     | false          | false
  translated            | "translated by"            | :translator | true           | true
  trans                 | "trans ."                  | :translator | false          | true
}

pub const sentence_openings = phrases_where(opening => opening.sentence)
pub const detail_openings = phrases_where(opening => opening.detail)
const editor_openings = phrases_where(opening => opening.job is :editor)
const translator_openings = phrases_where(opening => opening.job is :translator)

fn phrases_where(is_wanted: fn(Opening) -> Bool) -> List<Text> {
  Opening.all.filter(is_wanted).map(opening => copy opening.words)
}

// These follow the names in leftover text.
const editor_closings: List<Text> = [", ed .", ", eds .", ", editor", ", editors"]

const translator_closings: List<Text> = [
  ", trans .", ", trans", ", translator", ", translators", "( trans . )",
]

// These follow the names that stand as an entry's authors.
const editor_notes: List<Text> = [
  "( ed . )",
  "( eds . )",
  "( ed )",
  "( eds )",
  ", ed .",
  ", eds .",
  ", editor",
  ", editors",
  "( ed . & trans . )",
  "( eds . & trans . )",
  "( ed . and trans . )",
  "( eds . and trans . )",
  "( trans . & ed . )",
  "( trans . & eds . )",
]

// Returns the job, and where the names start, if words such as "Edited by" are at `at`.
pub fn opening_at(tokens: [Token], at: Size) -> (Job, Size)? {
  // The "ed." of "Int. ed." isn't one.
  if is_mark(tokens, at - 1, ".") and starts_lower(tokens, at) { return none }
  (job, end) = try job_at(tokens, at, editor_openings, translator_openings)
  (job, if word_at(tokens, end) == "by" { end + 1 } else { end })
}

// Returns the job, and where its words end, if words such as ", Trans." follow some names at `at`.
pub fn closing_at(tokens: [Token], at: Size) -> (Job, Size)? {
  job_at(tokens, at, editor_closings, translator_closings)
}

fn job_at(tokens: [Token], at: Size, editors: [Text], translators: [Text]) -> (Job, Size)? {
  if phrase_end(tokens, at, editors) is some(end) { return (:editor, end) }
  (:translator, try phrase_end(tokens, at, translators))
}

// Such as "(Eds.)" or ", editor".
pub fn editor_note_end(tokens: [Token], at: Size) -> Size? {
  // This is asked after every list of names, and it's slow to try each phrase.
  if tokens.get(at + 1)?.key is not some("ed" | "eds" | "editor" | "editors" | "trans") {
    return none
  }

  phrase_end(tokens, at, editor_notes)
}
