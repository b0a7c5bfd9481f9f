// Descriptions of some common styles, to use as they are or to copy and change. Each covers
// articles, books, chapters and conference papers, and not every rule of its manual.

pub module

import ./references { NameOrder, Style }

// An "in" before a journal, which mustn't match the start of "In Vivo".
const lower_in = `[<in>[:] ]`

// Such as "(Ed.)" or "(Eds. & Trans.)". Whoever did both jobs is an editor.
fn editors_note(word: Str) -> Text { "([Trans. & ]{word}[ & Trans.| and Trans.])" }

pub fn all() -> List<Style> {
  [apa(), harvard(), mla(), chicago(), ieee(), vancouver(), acm()]
}

// Li, K., & Doe, J. A. (2020). Title. Venue, 12(3), 45–67.
pub fn apa() -> Style {
  start = `<authors>. (<year>[, <month>]). <title>.`
  described("APA", :family_comma_initials, [
    start + `[ <venue>[, <volume>[(<issue>)]][, [pp. |p. |Article ]<pages>].]`,
    start
      + ` In <other:editors> `
      + editors_note(`[Ed|Eds].`)
      + `, <venue>[ ([<other:details>, ]pp. <pages>)].[ <other:publisher>.]`,
    start + ` In <venue> ([<other:details>, ]pp. <pages>).[ <other:publisher>.]`,
    start + ` In <venue>[, [pp. ]<pages>].`,
  ])
}

// Li, K. and Doe, J.A. (2020) 'Title', Venue, 12(3), pp. 45–67.
pub fn harvard() -> Style {
  start = `<authors> (<year>) `
  pages = `[, pp. <pages>|, p. <pages>|, article <pages>].`
  described("Harvard", :family_comma_initials, [
    start + `'<title>', ` + lower_in + `<venue>[, <volume>[(<issue>)]|, <date>]` + pages,
    start
      + `'<title>', in [[<editors>|<other:editors>] `
      + editors_note(`[ed.|eds.|eds]`)
      + ` ]<venue>[. <other:publisher>]`
      + pages,
    start + `<title>.[ <other:edition> edn.][ ` + lower_in + `<venue>.]`,
  ])
}

// Li, Kim, and Jo Doe. "Title." Venue, vol. 12, no. 3, 2020, pp. 45–67.
pub fn mla() -> Style {
  start = `<authors>. "<title>." <venue>`
  end = `, [<month> ]<year>[, pp. <pages>|, p. <pages>].`
  details = `[<details>. ][Vol. <volume>. [<details>. ]]`
  with_comma =
    `[Translated by <other:translators>, |Edited by <other:editors>, |<other:edition> ed., ]`
  described("MLA", :first_inverted, [
    start + `[, vol. <volume>][, no. <issue>]` + end,
    start + `[, vol. <volume>], edited by <other:editors_and_publisher>` + end,
    `<authors>. "<title>." ` + details + `<venue>, <year>.`,
    `<authors>. <title>. ` + details + with_comma + `<venue>, <year>.`,
  ])
}

// Chicago's author-date form: Li, Kim, and Jo Doe. 2020. "Title." Venue 12 (3): 45–67.
pub fn chicago() -> Style {
  start = `<authors>. <year>. `
  end = `[ (<month>)][: <pages>]`
  numbers = ` <volume>[ (<issue>)|, no. <issue>]` + end + `|, no. <issue>` + end
  book =
    `[, vol. <volume>[, edited by <other:editors>]|, edited by <other:editors>[, vol. <volume>]]`
  edition = `[ <other:edition> ed.]`
  credits = credit(edition + credit(edition))
  described("Chicago", :first_inverted, [
    start + `"<title>."` + credits + ` <venue>[, <date>|` + numbers + `].`,
    start + `"<title>."` + credits + ` In <venue>` + book + `, <pages>.[ <other:publisher>.]`,
    start + `<title>.` + edition + credits + `[ <venue>.]`,
  ])
}

// An optional sentence that names a translator or an editor, and what may follow it.
fn credit(rest: Str) -> Text {
  "[ Translated by <other:translators>.{rest}| Edited by <other:editors>.{rest}]"
}

// K. Li and J. A. Doe, "Title," Venue, vol. 12, no. 3, pp. 45–67, Jan. 2020.
pub fn ieee() -> Style {
  start = `<authors>, "<title>," `
  venue = `<venue>[, vol. <volume>]`
  pages = `[, pp. <pages>|, p. <pages>]`
  date = `, [<month> ]<year>`
  described("IEEE", :initials_family, [
    start + lower_in + venue + `[, no. <issue>]` + pages + date + ".",
    start + `in ` + ieee_book() + pages + date + ".",
    start + `[in |<in>: ]` + venue + date + pages + ".",
    start + `in ` + ieee_book() + date + pages + ".",
    `<authors>, <title>[, <other:edition> ed|, <edition>]. `
      + lower_in
      + `<venue>, <year>`
      + pages
      + ".",
  ])
}

// A chapter's book, with any of its edition, volume and editors in any order, and its publisher.
// Editors or an edition show where the book's name ends, so any text may follow them. Without
// those, it takes a publisher's place to show that.
fn ieee_book() -> Text {
  volume = `, vol. <volume>`
  publisher = `[,|.] <publisher>`
  rest = `[,|.][ <publisher>| <other:publisher>]`
  volume_and_rest = "[{volume}[, no. <issue>][, <edition>]{rest}|{rest}[{volume}]]"
  "<venue>[[, <edition>]{volume}[{editors_or_edition(rest)}|{publisher}]"
    + "|{editors_or_edition(volume_and_rest)}|{publisher}[{volume}]]"
}

// Two alternatives, which between them have either or both, and what may follow.
fn editors_or_edition(rest: Str) -> Text {
  editors = `, <editors>, [Ed|Eds].`
  ", <edition>[{editors}]{rest}|{editors}[, <edition>]{rest}"
}

// Li K, Doe JA. Title. Venue. 2020 Jan;12(3):45-67.
pub fn vancouver() -> Style {
  start = `<authors>. <title>. `
  described("Vancouver", :family_initials, [
    start + `<venue>[.] <year>[ <month>][;<volume>[(<issue>)| <issue>]][:<pages>].`,
    start + `[<other:edition> ed. ]<venue>; <year>.[ p. <pages>.]`,
    start
      + `In: [[<editors>|<other:editors>], [editor|editors]. ]<venue>. <other:publisher>; <year>.[ p. <pages>.]`,
  ])
}

// Kim Li and Jo A. Doe. 2020. Title. Venue 12, 3 (Jan. 2020), 45–67.
pub fn acm() -> Style {
  start = `<authors>. <year>. <title>.`
  count = `[, <other> pages|, <other> page].`
  end = `[. <pages>|[. <other:publisher>][, [Article ]<pages>]]` + count
  described("ACM", :given_family, [
    start + ` <venue> <volume>[, <issue>][, Article <other>] (<other>)[, <pages>]` + count,
    start + ` <venue>[ <volume>, <other>] (<other>), <pages>.`,
    start + ` <venue> <volume>[, <issue>|, <other>], Article <pages> (<other>)` + count,
    start + ` In <venue>[, <editors> ` + editors_note(`[Ed|Eds].`) + `][, Vol. <volume>]` + end,
    start + `[ <venue>.]`,
  ])
}

fn described(name: Str, names: NameOrder, patterns: [Text]) -> Style {
  Style.new(name, names, patterns.map(pattern => pattern[..])) catch error {
    panic("a built-in style is wrong: {error}")
  }
}
