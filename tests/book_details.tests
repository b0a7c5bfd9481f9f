// In MLA, the sentences between a book's title and its publisher are in neither.

import random { Rng }
import references/styles
import ./readings { name_at, parse_one, read, read_in, style_of }
import ./works { Credit, closed, credits, pick, publishers, titles, write_publisher }

test "a Chicago bibliography's credits and editions are fields of their own" {
  text = """
    Bourdieu, Pierre. Outline of a Theory of Practice. Translated by Richard Nice. Cambridge: Cambridge University Press, 1977.
    Kuhn, Thomas S. The Structure of Scientific Revolutions. 2nd ed. Chicago: University of Chicago Press, 1970.
    Smith, Adam. The Wealth of Nations. Edited by Edwin Cannan. 5th ed. Chicago: University of Chicago Press, 1976.
    Weber, Max. Essays in Sociology. Edited and translated by Hans Gerth. New York: Oxford University Press, 1946.
    """

  expect style_of(text) == "MLA"
  expect read(text) == [
    "whole: Bourdieu; title=Outline of a Theory of Practice; translator=Nice/Richard; venue=Cambridge: Cambridge University Press; year=1977",
    "whole: Kuhn; title=The Structure of Scientific Revolutions; edition=2nd; venue=Chicago: University of Chicago Press; year=1970",
    "whole: Smith; title=The Wealth of Nations; editor=Cannan/Edwin; edition=5th; venue=Chicago: University of Chicago Press; year=1976",
    "whole: Weber; title=Essays in Sociology; editor=Gerth/Hans; venue=New York: Oxford University Press; year=1946",
  ]
}

test "so are older MLA's, and a volume is found among them" {
  text = """
    Anderson, Benedict. Imagined Communities. Rev. ed. London: Verso, 2006.
    Dostoevsky, Fyodor. Crime and Punishment. Trans. Richard Pevear and Larissa Volokhonsky. New York: Vintage, 1993.
    Marx, Karl. Capital. Translated by Ben Fowkes. Vol. 1. London: Penguin, 1976.
    Shakespeare, William. Hamlet. Ed. Harold Jenkins. London: Methuen, 1982.
    """

  expect style_of(text) == "MLA"
  expect read(text) == [
    "whole: Anderson; title=Imagined Communities; edition=Rev.; venue=London: Verso; year=2006",
    "whole: Dostoevsky; title=Crime and Punishment; translator=Pevear/Richard; translator=Volokhonsky/Larissa; venue=New York: Vintage; year=1993",
    "whole: Marx; title=Capital; translator=Fowkes/Ben; volume=1; venue=London: Penguin; year=1976",
    "whole: Shakespeare; title=Hamlet; editor=Jenkins/Harold; venue=London: Methuen; year=1982",
  ]
}

test "a first edition's year is leftover, unless it's the title" {
  text = """
    Du Bois, W. E. B. The Souls of Black Folk. 1903. Oxford UP, 2007.
    Eliot, T. S. The Waste Land. 1922. Edited by Michael North, W. W. Norton, 2001.
    Orwell, George. 1984. Signet, 1950.
    """

  expect style_of(text) == "MLA"
  expect read(text) == [
    "whole: Du Bois; title=The Souls of Black Folk; leftover=1903; venue=Oxford UP; year=2007",
    "whole: Eliot; title=The Waste Land; leftover=1922; editor=North/Michael; venue=W. W. Norton; year=2001",
    "whole: Orwell; title=1984; venue=Signet; year=1950",
  ]
}

const authors: List<Text> = [
  "Li, Kim.",
  "Eliot, T. S.",
  "Morrison, T.",
  "Kuhn, Thomas S.",
  "Li, Kim, and Jo Doe.",
  "Homer.",
]

// Some look like one of the sentences, or like the start of another work.
const odd_titles: List<Text> = [
  "1984",
  "Edited by Hand",
  "Vol. 1",
  "Second Edition",
  "Life in the U.S.",
  "“The Raven”",
  "On “Lenore”",
  "Cats. Early Years",
  "Cats. A History of Science",
]

const credit_openings: List<Text> = [
  "Translated by",
  "Edited by",
  "Edited and translated by",
  "Trans.",
  "Ed.",
  "Ed. and trans.",
]

const odd_credits: List<Credit> = [
  Credit { written: "George Bull", names: ["Bull/George"] },
  Credit { written: "Jenkins", names: ["Jenkins"] },
  Credit { written: "J. Strachey, K. Li, and A. Roe", names: ["Strachey/J.", "Li/K.", "Roe/A."] },
  Credit { written: "Henry Louis Gates, Jr.", names: ["Gates/Henry Louis/Jr."] },
  Credit { written: "Kim Li, Jo Doe", names: ["Li/Kim", "Doe/Jo"] },
  Credit { written: "Kim Li, trans. Jo Doe", names: ["Li/Kim"] },
  Credit { written: "Dr. Wm. St. John", leftover: "Dr. Wm. St. John" },
  Credit { written: "Malcolm X.", leftover: "Malcolm X." },
]

const editions: List<Text> = [
  "2nd ed.",
  "2d ed.",
  "Rev. ed.",
  "3rd rev. ed.",
  "Rev. and enl. ed.",
  "3rd ed., rev.",
  "2nd Ed.",
  "Second edition.",
  "Revised Edition.",
  "50th anniversary ed.",
  "Norton Critical ed.",
  "2nd edn.",
  "2nd. ed.",
  "1st U.S. ed.",
  "1st Amer. ed.",
  "Bilingual and annotated ed.",
]

// `bare` is the entry without the sentences, and `leftover` has what gives no field.
data Book {
  entry: Text = "",
  bare: Text = "",
  volume: Text? = none,
  edition: Text? = none,
  names: List<Text> = [],
  leftover: List<Text> = [],
}

// Returns a sentence, and notes what it gives.
fn Book.add_detail(edit self, edit rng: Rng) -> Text {
  match rng.below(4) {
    0 => {
      @leftover.push("{1600 + rng.below(400)}.")
      @leftover[@leftover.size - 1]
    }
    1 => {
      written = pick(edit rng, editions)
      if @edition is none { @edition = edition_value(written) } else { @leftover.push(written) }
      written
    }
    else => {
      opening = pick(edit rng, credit_openings)
      all = credits + odd_credits
      credit = all[rng.below(all.size)]
      job = if opening.starts_with("Ed") { "editor" } else { "translator" }
      @names.extend(credit.names.map(name => "{job}={name}"))
      if credit.written.contains("trans.") { @names.push("translator=Doe/Jo") }
      if credit.leftover != "" { @leftover.push(credit.leftover) }
      "{opening} {closed(credit.written)}"
    }
  }
}

fn random_book(seed: u64) -> Book {
  var rng = random.new(seed), book = Book {}
  start = "{pick(edit rng, authors)} {closed(pick(edit rng, titles + odd_titles))}"
  var sentences = List.filled_by(rng.below(6), _ => book.add_detail(edit rng))
  if sentences.is_empty() or rng.below(3) == 0 {
    number = pick(edit rng, ["1", "12", "II"])
    sentences.insert(rng.below(sentences.size + 1), "Vol. {number}.")
    book.volume = number
  }

  publisher = publishers[rng.below(publishers.size)]
  end = match rng.below(5) {
    0 | 1 => write_publisher(publisher, :chicago)
    2 | 3 => publisher.name
    else => pick(edit rng, ["Edited by Al Roe, ", "Translated by A. Roe, ", "4th ed., "]) + "Verso"
  }

  if end.starts_with("Edited") { book.names.push("editor=Roe/Al") }
  if end.starts_with("Translated") { book.names.push("translator=Roe/A.") }
  if end.starts_with("4th") and book.edition is none { book.edition = "4th" }
  Book { ..book, entry: "{start} {sentences.join(" ")} {end}, 2020.", bare: "{start} {end}, 2020." }
}

fn edition_value(written: Str) -> Text {
  if written.contains(",") { return written }
  written.cut_last(' ').0.replace("2nd.", "2nd")
}

fn fields(text: Str) -> List<Text> {
  entry = parse_one(styles.mla(), text)
  others = [entry.title(), entry.venue(), entry.year(), entry.volume()]
  [copy entry.fit.name] + others.map(field => field?.unwrapped(text) else "")
}

test "a book reads the same with any of these sentences, in any order" {
  set_time_limit(120s)
  for seed in 0..3000 {
    Book { entry, bare, volume, edition, names, leftover } = random_book(u64(seed))
    expected = ["whole"] + fields(bare)[1..3] + ["2020", volume else ""]
    expect "{entry} {fields(entry)}" == "{entry} {expected}"

    book = parse_one(styles.mla(), entry)
    expect (entry, book.edition()?.raw(entry).trim_suffix(".") else "")
      == (entry, edition?.trim_suffix(".") else "")

    expect (entry, book.parts.filter_map(part => name_at(entry, book, part))) == (entry, names)

    found = book.leftover().map(span => span.unwrapped(entry))
    is_left = leftover.all(text => found.any(piece => piece.contains(text.trim_suffix("."))))
    expect (if is_left { "" } else { "{entry} {found}" }) == ""
  }
}

test "and wherever a line ends among them, even with no marks" {
  set_time_limit(120s)
  (above, below) = ("Roe, Ann. Owls. Knopf, 1987.", "Doe, Jo. Bats. Knopf, 1988.")
  for seed in 0..100 {
    Book { entry, bare, .. } = random_book(u64(seed))
    expected = read("{above}\n{entry}\n{below}")
    expect expected.size == 3 and expected[1] == read_in("MLA", entry)

    title = fields(bare)[1]
    title_end = (entry.find_bytes(title) else panic("it has its title")) + title.size
    for at in title_end..entry.size {
      if entry[at] != ' ' { continue }
      wrapped = "{entry[..at]}\n{entry[at + 1..]}"
      expect "{wrapped} {read("{above}\n{wrapped}\n{below}")}" == "{wrapped} {expected}"
    }
  }
}

test "a credit or an edition before a sentence that we don't know flags its book" {
  known = each("Ed. Harold Jenkins.", "Translated by Al Roe.", "2nd ed.")
  other = each("Arden Shakespeare.", "3 vols.", "Arden: Second Series.", "Vol. 1. Vol. 2.")
  publisher = each("London: Methuen", "Methuen")
  expect fields("Li, Kim. Hamlet. {known} {other} {publisher}, 1982.")[0] == "misfit"
}

test "a year or a volume stays in a title that goes on after it" {
  title = each("Berlin. 1945. The Downfall", "Capital. Vol. 1. Book One: Production")
  expect fields("Li, Kim. {title}. Verso, 2020.") == ["whole", title, "Verso", "2020", ""]
}

// Without the sentence, nothing shows that the subtitle isn't the start of the publisher's name.
test "a subtitle that ends in an abbreviation stays in the title" {
  title = each("Teaching. New Essays on Higher Ed.", "Cats. Life in the U.S.")
  known = each("1903.", "2nd ed.", "Ed. Al Roe.")
  expect fields("Li, Kim. {title} {known} Verso, 2020.") == ["whole", title, "Verso", "2020", ""]
}

test "a publisher's initials and abbreviations stay in its name" {
  known = each("1903.", "2nd ed.", "Trans. Al Roe.", "Vol. 1.")
  publisher = each("A. A. Knopf", "Hackett Pub. Co.", "U of Mich. P", "Washington: Govt. Office")
  expect fields("Li, Kim. Cats. {known} {publisher}, 2020.")[..3] == ["whole", "Cats", publisher]
}

expect fields("Pynchon, Thomas. V. 1963. Harper, 2005.") == ["whole", "V", "Harper", "2005", ""]

test "a form with a comma ends at the comma, whatever periods are near it" {
  (name, editor) = each(
    ("Al Roe", "Roe/Al"),
    ("Edwin R. Cannan", "Cannan/Edwin R."),
    ("A. M. Smith", "Smith/A. M."),
    ("Henry Louis Gates Jr.", "Gates/Henry Louis/Jr."),
  )

  publisher = each(
    "W. W. Norton",
    "Alfred A. Knopf",
    "London: Verso",
    "Oxford Univ. Press",
    "Amer. Math. Soc.",
    "Hackett Pub. Co.",
    "U of Mich. P",
    "Wm. B. Eerdmans",
    "St. Martin's",
  )

  expect read_in("MLA", "Li, Kim. Cats. Edited by {name}, {publisher}, 2020.")
    == "whole: Li; title=Cats; editor={editor}; venue={publisher}; year=2020"
}

test "what follows a title in quotes is still its venue" {
  venue = each("Trans. Roy. Soc.", "Trans. Faraday Soc. Lond.")
  expect read_in("MLA", "Li, Kim. “Cats.” {venue}, 2020.")
    == "whole: Li; title=Cats; venue={venue}; year=2020"
}

test "an entry that stops at its title doesn't take in such a book" {
  book = each(
    "Orwell, George. 1984. Signet, 1950.",
    "Marx, Karl. Capital. Vol. 1. London: Penguin, 1976.",
    "Marx, Karl. Capital. 1867. London: Penguin, 1976.",
    "Marx, Karl. Capital. Trans. Ben Fowkes. London: Penguin, 1976.",
  )

  above = each("Roe, Ann. Interview.", "Roe, Ann. Cats. 1903.", "Roe, Ann. Cats. Ed. Al Roe.")
  expect read("{above}\n{book}")[1..] == [read_in("MLA", book)]
  expect fields("{above} {book}")[0] != "whole"
}

// With credits that never close, this once took 20 seconds.
test "thousands of details, or of things like them, are read quickly" {
  piece = each(" 1903.", " Ed. Al Roe. 2nd ed.", " Trans. a?")
  expect fields("Li, Kim. Cats.{piece.repeat(5000)} Verso, 2020.")[3] == "2020"
}
