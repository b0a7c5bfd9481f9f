import ./tokens { tokenize }

const article = "<authors>. (<year>). <title>.[ <venue>[, <volume>[(<issue>)]][, <pages>].]"

// Lists the runs of tokens that aren't punctuation, with a | between each two.
fn read(text: Str, pattern: Str = article) -> Text? {
  tokens = tokenize(text)
  roles = (try read_entry(tokens, Style.new("test", :family_comma_initials, [pattern]))).roles
  var runs = List<Text>(), start = 0
  for at, role in roles {
    if roles.get(at - 1) != role { start = tokens[at].span.start }
    if role is not :punctuation and roles.get(at + 1) != role {
      runs.push("{role.name}={text[start..tokens[at].span.end]}")
    }
  }

  runs.join("|")
}

fn after_year(rest: Str) -> Text? {
  copy try (try read("Li, K. (2020). {rest}")).strip_prefix("family=Li|given=K.|year=2020|")
}

expect after_year("Cats. Nature, 12(3), 45-67.")
  == "title=Cats|venue=Nature|volume=12|issue=3|pages=45-67"

test "a missing field stays missing" {
  expect after_year("Cats. Nature, 45-67.") == "title=Cats|venue=Nature|pages=45-67"
  expect after_year("Cats. Nature, 12.") == "title=Cats|venue=Nature|volume=12"
  expect after_year("Cats.") == "title=Cats"
  expect after_year("U.S. policy today.") == "title=U.S. policy today"
  expect after_year("Cats. 45-67.") == "title=Cats|leftover=45-67."
  expect read("Li, K. (n.d.). Cats.") == "family=Li|given=K.|leftover=n.d.|title=Cats"
}

test "periods inside a title or a venue" {
  title = each(
    "Node.js and Web 2.0",
    "Dr. Who vs. St. Paul",
    "Life in the U.S.",
    "Cats and vitamin D",
    "John F. Kennedy",
    "Michael J. Fox",
    "ACM Code",
    "Part one. The early years",
    "Why? A study",
    "Who I am",
    "Cats (2nd ed.)",
  )

  venue = each("Nature", "J. Am. Chem. Soc.", "Phys. Rev. Lett.", "Cell Host & Microbe")
  expect after_year("{title.trim_suffix(".")}. {venue}, 12.")
    == "title={title}|venue={venue}|volume=12"
}

expect after_year("Why? Nature, 12") == "title=Why?|venue=Nature|volume=12"

test "what follows the style's end is leftover" {
  rest = each("https://doi.org/10.1/x", "Retrieved May 3, 2020, from www.a.org", "Read it all.")
  expect after_year("Cats. Nature. {rest}") == "title=Cats|venue=Nature|leftover={rest}"
}

test "only links and notes may follow an entry that's wholly explained" {
  style = Style.new("test", :family_comma_initials, [article])
  (rest, is_whole) = each(
    ("doi:10.1/x", true),
    ("(Reprint)", true),
    ("Read it.", false),
    ("www.a.org Read it.", false),
  )
  expect read_entry(tokenize("Li, K. (2020). Cats. Nature, 1. {rest}"), style)?.is_whole == is_whole
}

test "an entry without a required field doesn't fit" {
  expect read(each("Li, K. Cats. Nature.", "Li, K. (2020).", "(2020). Cats.", "")) is none
  expect read("Li, K. Cats. pp. 4-5.", "<authors>. <title>. <venue>.") is none
}

test "fields can come in any order, with words and other text between them" {
  expect read("Cats, by Li, K. [Video] 2020", `<title>, by <authors> \[<other>\] <year>`)
    == "title=Cats|family=Li|given=K.|leftover=Video|year=2020"
}

test "initials aren't taken for the start of a title" {
  pattern = "<authors>. <title>."
  expect read("Tolkien, J. R. R. The Hobbit.", pattern)
    == "family=Tolkien|given=J. R. R.|title=The Hobbit"
  expect read("Li, K. E. coli growth.", pattern) == "family=Li|given=K.|title=E. coli growth"
  expect read("Li, K. A study.", pattern) == "family=Li|given=K.|title=A study"
}

test "brackets and quotes inside a title hold together" {
  expect after_year("Cats (3rd. ed.). Penguin.") == "title=Cats (3rd. ed.)|venue=Penguin"
  expect after_year("Cats (A. Doe, Trans.).") == "title=Cats (A. Doe, Trans.)"
  expect after_year("On “Dr. House.” Cell, 1.") == "title=On “Dr. House.”|venue=Cell|volume=1"
}

expect after_year("Cats. Nature, doi:10.1/x") == "title=Cats|venue=Nature|leftover=doi:10.1/x"
expect read("World Bank (2020). Cats.") == "family=World Bank|year=2020|title=Cats"
expect after_year("Cats. Doubleday.\n12") == "title=Cats|venue=Doubleday|leftover=12"

// "Math." is only shortened after another such word.
expect after_year("Teaching Math. Commun. ACM, 12.")
  == "title=Teaching Math|venue=Commun. ACM|volume=12"

expect after_year("Vitamin D. Amer. Math. Soc.") == "title=Vitamin D|venue=Amer. Math. Soc."
