// Parses jumbles of the pieces that reference lists and patterns are made of. Nothing says how one
// should be read, but it mustn't panic, and the rules that aren't proved still have to hold.

import random
import references { NameOrder, ReferenceList, Role, Span, Style }
import unicode
import references/styles
import ./works { Kind, Manual, random_work, write, write_authors }

const text_pieces: List<Text> = [
  "Li, K.",
  "Li K",
  "K. Li",
  "Li, Kim",
  "Kim Li",
  "van",
  "Jr.",
  "et al.",
  "(Eds.)",
  "UNESCO",
  "U.S.",
  "Bank of",
  "———",
  "-",
  "…",
  "&",
  "and",
  "(2020)",
  "2020",
  "n.d.",
  "May",
  "Cats",
  "of cats",
  "Why?",
  "J. Am.",
  "In",
  "vol.",
  "pp.",
  "12",
  "(3)",
  "4–5",
  "doi:1",
  "Retrieved",
  "[1]",
  "2.",
  "•",
  "É",
  "References",
  "Week 2",
  "\nUnit 3: Cats\n",
  "Translated by",
  "Ed.",
  "2nd ed.",
  "Vol. 1.",
  "London: Verso",
  "pages",
  ".",
  ".",
  ",",
  ",",
  ";",
  ":",
  "“",
  "”",
  "(",
  ")",
  "[",
  "]",
  "Li, K. (2020). Cats.",
  "Li K. Cats. Cell. 2020",
  "Li, Kim. 2020.",
  "K. Li, “Cats,” Cell, 2020.",
]

const gaps: List<Text> = [" ", " ", " ", "", "\n", "\n  ", "\n\n"]

const pattern_pieces: List<Text> = [
  "<authors>", "<year>", "<title>", "<venue>", "<volume>", "<issue>", "<pages>", "<month>",
  "<date>", "<editors>", "<translators>", "<other:editors_and_publisher>", "<other:edition>",
  "<details>", "<in>", "<edition>", "<publisher>", "<other>", ". ", ", ", " ", "[", "]", "|", "(",
  ")", "in",
]

const style_words = Set.of(
  "in ed eds edn editor editors edited translated by vol no p pp page pages article".words()
    .map(word => copy word)
)

fn jumble(picks: [(u8, u8)]) -> Text {
  picks
    .map(((piece, gap)) => text_pieces[piece % text_pieces.size] + gaps[gap % gaps.size])
    .join("")
}

fn check(text: Str, list: ReferenceList) {
  single_roles: List<Role> = [:label, :year, :title, :venue, :volume, :issue, :pages]
  for entry in list.entries {
    expect single_roles.all(role => entry.parts.count(part => part.role == role) <= 1)

    // Words can't be hidden from the caller by passing as punctuation.
    for part in entry.parts.filter(part => part.role is :punctuation) {
      words =
        unicode.split_where(part.span.raw(text), c => not unicode.is_letter(c) and not c.is_digit())
      expect words.all(word => word.is_empty() or style_words.has(word.lower_ascii()))
    }

    // Each piece of a name belongs to exactly one author.
    var pieces = List<Span>()
    for author in entry.authors.filter(author => author.inherited_from is none) {
      pieces.push(author.family)
      if author.given is some(given) { pieces.push(given) }
      if author.suffix is some(suffix) { pieces.push(suffix) }
    }

    name_parts = entry.parts.filter(part => part.role is :family | :given | :suffix)
    expect pieces.sorted_by(span => span.start) == name_parts.map(part => part.span)
  }
}

test "a jumble, in the common styles" (picks: List<(u8, u8)>) {
  text = jumble(picks)
  check(text, references.parse(text, styles.all()))
}

test "a jumble, in a jumbled style" (
  picks: List<(u8, u8)>,
  pattern_picks: [u8; 4],
  names: NameOrder,
) {
  pattern = pattern_picks.map(pick => copy pattern_pieces[pick % pattern_pieces.size]).join("")
  style = Style.new("jumbled", names, [pattern]) catch _ { return }
  text = jumble(picks)
  check(text, references.parse(text, [style]))
}

test "any text at all" (text: Text) { check(text, references.parse(text, styles.all())) }

// Few jumbles fit a style, but most of these do.
test "a real entry with a word dropped or replaced" (manual: Manual, kind: Kind, seed: u64) {
  var rng = random.new(seed)
  work = random_work(edit rng, kind)
  var words = write(work, write_authors(work.people, manual), manual).words().map(word => copy word)
  for _ in 0..=rng.below(2) {
    at = rng.below(words.size)
    words[at] = if rng.below(2) == 0 { "" } else { text_pieces[rng.below(text_pieces.size)] }
  }

  text = words.join(" ")
  check(text, references.parse(text, styles.all()))
}
