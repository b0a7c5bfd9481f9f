// Parses jumbles of the pieces that reference lists and patterns are made of. Nothing says how one
// should be read, but it mustn't panic, and the rules that aren't proved still have to hold.

import random
import references { Author, Entry, NameOrder, ReferenceList, Role, Span, Style }
import unicode
import references/ris
import references/styles
import ./works { Kind, Manual, cite, random_work, write, write_authors }

const text_pieces: List<Text> = [
  "Li, K.",
  "Li K",
  "K. Li",
  "Li, Kim",
  "Kim Li",
  "van",
  "Jr.",
  "et al.",
  "(Eds.)",
  "UNESCO",
  "U.S.",
  "Bank of",
  "———",
  "-",
  "…",
  "&",
  "and",
  "(2020)",
  "2020",
  "n.d.",
  "May",
  "Cats",
  "of cats",
  "Why?",
  "J. Am.",
  "In",
  "vol.",
  "pp.",
  "12",
  "(3)",
  "4–5",
  "doi:1",
  "doi:",
  "https:",
  "//www.",
  "10.",
  "1000/",
  "10.1000/x(1)-",
  "https://doi.org/10.1000/é”).",
  "www.a.org](x",
  "ER  - ",
  "edited by",
  "Trans.",
  "Li, Kim. “Cats.” Dogs, edited by",
  "Kim Li. 2020. Cats. In Dogs.",
  "Retrieved",
  "[1]",
  "2.",
  "•",
  "É",
  "References",
  "Week 2",
  "\n214\n",
  "\n- 7 -\n",
  "Page 3",
  "\nUnit 3: Cats\n",
  "Translated by",
  "Ed.",
  "2nd ed.",
  "Vol. 1.",
  "London: Verso",
  "pages",
  ".",
  ".",
  ",",
  ",",
  ";",
  ":",
  "“",
  "”",
  "(",
  ")",
  "[",
  "]",
  "Li, K. (2020). Cats.",
  "Li K. Cats. Cell. 2020",
  "Li, Kim. 2020.",
  "K. Li, “Cats,” Cell, 2020.",
]

const gaps: List<Text> = [" ", " ", " ", "", "\n", "\n  ", "\n\n"]

const pattern_pieces: List<Text> = [
  "<authors>", "<year>", "<title>", "<venue>", "<volume>", "<issue>", "<pages>", "<month>",
  "<date>", "<editors>", "<translators>", "<other:editors_and_publisher>", "<other:edition>",
  "<details>", "<in>", "<edition>", "<publisher>", "<other>", ". ", ", ", " ", "[", "]", "|", "(",
  ")", "in",
]

const style_words = Set.of(
  "in ed eds edn editor editors edited translated trans and by vol no p pp page pages article".words()
    .map(word => copy word)
)

fn jumble(picks: [(u8, u8)]) -> Text {
  picks
    .map(((piece, gap)) => text_pieces[piece % text_pieces.size] + gaps[gap % gaps.size])
    .join("")
}

fn check(text: Str, list: ReferenceList) {
  single_roles: List<Role> = [
    :label,
    :year,
    :title,
    :venue,
    :volume,
    :issue,
    :pages,
    :edition,
    :publisher,
    :doi,
    :url,
  ]
  for entry in list.entries {
    expect single_roles.all(role => entry.parts.count(part => part.role == role) <= 1)

    // Words can't be hidden from the caller by passing as punctuation.
    for part in entry.parts.filter(part => part.role is :punctuation) {
      words =
        unicode.split_where(part.span.raw(text), c => not unicode.is_letter(c) and not c.is_digit())
      expect words.all(word => word.is_empty() or style_words.has(word.lower_ascii()))
    }

    // Each piece of a name belongs to exactly one author, editor or translator.
    for (prefix, names) in [
      ("", entry.authors.filter(author => author.inherited_from is none)),
      ("editor_", entry.editors()),
      ("translator_", entry.translators()),
    ] {
      name_parts = entry.parts.filter(
        part => part.role.name.strip_prefix(prefix) is some("family" | "given" | "suffix")
      )
      expect pieces_of(names).sorted_by(span => span.start) == name_parts.map(part => part.span)
    }

    if entry.doi() is some(doi) { expect doi.joined(text).starts_with("10.") }
    if entry.fit is not :whole { expect entry.doi() is none and entry.url() is none }
  }

  check_export(text, list)
}

fn pieces_of(names: [Author]) -> List<Span> {
  var pieces = List<Span>()
  for name in names {
    pieces.push(name.family)
    if name.given is some(given) { pieces.push(given) }
    if name.suffix is some(suffix) { pieces.push(suffix) }
  }

  pieces
}

const tags = [
  "TY", "AU", "ED", "A4", "PY", "TI", "T2", "ET", "VL", "IS", "SP", "CY", "PB", "DO", "UR", "KW",
  "N1",
]

// Each record has its tags in order, and exactly the letters and digits that it should.
fn check_export(text: Str, list: ReferenceList) {
  records = ris.write(text, list).split_text("\nER  - \n")
  bare = blank_out(text, list.page_numbers)
  var index = 0, heading = ""
  for entry in list.entries {
    // A heading's line may go on in the next, but only in an unfinished link.
    raw = entry.span.raw(bare)
    is_mended = entry.is_heading and ["doi:", "https:"].any(lead => raw.cut('\n').0.contains(lead))
    if is_heading(if is_mended { raw.replace("\n", " ") } else { raw }) {
      heading = raw
      continue
    }

    lines = records[index].split('\n').list()
    places = lines.map(line => tags.find(line[..2]) else panic("it's a known tag"))
    expect places.is_sorted() and places.count(place => place == 0) == 1
    expect lines.all(line => line[2..6] == "  - " and line.size > 6)
    expect lines.all(
      line => line.char_list().all(c => c >= ' ' and c is not '\u{85}' | '\u{2028}' | '\u{2029}')
    )
    expect letters_of(lines[1..].map(line => line[6..]).join(""))
      == letters_of(heading + contents_of(bare, entry))
    index += 1
  }

  expect records[index..] == [""]
}

fn blank_out(text: Str, lines: [Span]) -> Text {
  var bare = ""
  for line in lines {
    bare.add(text[bare.size..line.start] + " ".repeat(line.end - line.start))
  }

  bare + text[bare.size..]
}

// This follows README.md, and shares nothing with the parser.
fn is_heading(entry: Str) -> Bool {
  (word, rest) = unicode.split_prefix_where(entry, c => not is_space(c))
  (number, topic) =
    unicode.split_prefix_where(unicode.trim_where(rest, is_space), c => c is '0'..='9')
  word.lower_ascii() is "week" | "unit" | "session" | "lecture"
    and not number.is_empty()
    and entry.char_list().all(c => c is not '.' | '\n'..='\r' | '\u{85}' | '\u{2028}' | '\u{2029}')
    and unicode.trim_where(topic, is_space).char_list().first() is none
      | some(':' | '-' | '_' | '‐'..='―' | '−' | '─' | '⸺' | '⸻')
}

fn is_space(c: Char) -> Bool { c.is_space() or c is '\u{200b}' | '\u{feff}' }

fn contents_of(text: Str, entry: Entry) -> Text {
  fields = [
    entry.year(),
    entry.title(),
    entry.venue(),
    entry.edition(),
    entry.volume(),
    entry.issue(),
    entry.pages(),
    entry.publisher(),
    entry.doi(),
    entry.url(),
  ]
  var spans = pieces_of(entry.authors + entry.editors() + entry.translators())
  for field in fields {
    if field is some(span) { spans.push(span) }
  }

  notes = if entry.is_flagged() {
    "check" + text[(entry.label()?.end else entry.span.start)..entry.span.end]
  } else {
    entry.leftover().map(span => span.raw(text)).join("")
      + if entry.omits_authors { "et al" } else { "" }
  }

  spans.map(span => span.raw(text)).join("") + notes
}

fn letters_of(text: Str) -> Text {
  Text.from_chars(
    text.char_list().filter(c => unicode.is_letter(c) or unicode.is_digit(c)).sorted()
  )
}

test "a jumble, in the common styles" (picks: List<(u8, u8)>) {
  text = jumble(picks)
  check(text, references.parse(text, styles.all()))
}

test "a jumble, in a jumbled style" (
  picks: List<(u8, u8)>,
  pattern_picks: [u8; 4],
  names: NameOrder,
) {
  pattern = pattern_picks.map(pick => copy pattern_pieces[pick % pattern_pieces.size]).join("")
  style = Style.new("jumbled", names, [pattern]) catch _ { return }
  text = jumble(picks)
  check(text, references.parse(text, [style]))
}

test "a heading whose link is wrapped" {
  text = "Week 2 : doi:1\n…\n\nLi, K. "
  check(text, references.parse(text, styles.all()))
}

test "any text at all" (text: Text) { check(text, references.parse(text, styles.all())) }

// Few jumbles fit a style, but most of these do.
test "a real entry with a word dropped or replaced" (manual: Manual, kind: Kind, seed: u64) {
  var rng = random.new(seed)
  work = random_work(edit rng, kind)
  var words = cite(work, manual).words().map(word => copy word)
  for _ in 0..=rng.below(2) {
    at = rng.below(words.size)
    words[at] = if rng.below(2) == 0 { "" } else { text_pieces[rng.below(text_pieces.size)] }
  }

  text = words.join(" ")
  check(text, references.parse(text, styles.all()))
}

// Returns the entries with only their labels and the fields that matching gives, and so without
// what's found afterwards in their leftover, such as editors and a publisher.
fn without_extras(text: Str, style: Style) -> List<Entry> {
  references.parse(text, [style]).entries.map(entry => Entry {
    ..entry,
    parts: entry.parts.filter(part => {
      part.role is :label | :family | :given | :suffix | :year | :title | :venue | :volume | :issue
        | :pages
    }),
  })
}

test "saying what free text holds changes no entry, other field or flag" (picks: List<(u8, u8)>) {
  hint = each("editors", "translators", "edition", "details", "publisher", "editors_and_publisher")
  pattern = "<authors>. <year>. <title>.[ <other>.][ In <venue>[. <other>][, <pages>].]"
  plain = Style.new("plain", :given_family, [pattern])
  hinted = Style.new("hinted", :given_family, [pattern.replace("<other>", "<other:{hint}>")])
  text = "Kim Li. 2020. Cats. In Dogs. {jumble(picks)}, 1–9."
  expect without_extras(text, hinted) == without_extras(text, plain)
  check(text, references.parse(text, [hinted]))
}
