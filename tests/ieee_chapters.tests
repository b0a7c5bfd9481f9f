// An IEEE chapter's venue is its book alone.

import random { Rng }
import references/styles
import ./readings { name_at, parse_one, read, read_in, style_of }
import ./works { collections, pick, publishers, random_people, write_authors, write_publisher }

test "a chapter's editors, edition and publisher aren't in its venue" {
  text = """
    [1] L. Stein, “Random patterns,” in Computers and You, J. S. Brake, Ed., New York, NY, USA: Wiley, 1994, pp. 55–70.
    [2] G. O. Young, “Synthetic structure of industrial plastics,” in Plastics, 2nd ed., vol. 3, J. Peters, Ed. New York, NY, USA: McGraw-Hill, 1964, pp. 15–64.
    [3] Y. LeCun, “Efficient backprop,” in Neural Networks, G. Montavon and K.-R. Müller, Eds., Berlin, Germany: Springer, 2012, pp. 9–48.
    [4] K. Li, “Teaching cats,” IEEE Trans. Ed., vol. 3, no. 1, pp. 1–9, 2020.
    """

  expect style_of(text) == "IEEE"
  expect read(text) == [
    "whole: Stein; title=Random patterns; venue=Computers and You; editor=Brake/J. S.; publisher=New York, NY, USA: Wiley; year=1994; pages=55–70",
    "whole: Young; title=Synthetic structure of industrial plastics; venue=Plastics; edition=2nd; volume=3; editor=Peters/J.; publisher=New York, NY, USA: McGraw-Hill; year=1964; pages=15–64",
    "whole: LeCun; title=Efficient backprop; venue=Neural Networks; editor=Montavon/G.; editor=Müller/K.-R.; publisher=Berlin, Germany: Springer; year=2012; pages=9–48",
    "whole: Li; title=Teaching cats; venue=IEEE Trans. Ed.; volume=3; issue=1; pages=1–9; year=2020",
  ]
}

const odd_books: List<Text> = [
  "Ethics, Law and Society",
  "Cats, Dogs: A History",
  "Life in the U.S.",
  "Lack of Vitamin D",
]

const editions: List<Text> = ["2nd ed.", "Rev. ed.", "3rd rev. ed.", "Second Edition"]

const odd_publishers: List<Text> = [
  "New York, NY, USA: McGraw-Hill",
  "Berlin, Germany: Springer",
  "Berlin, Heidelberg: Springer",
  "Lund, Sweden: Studentlitteratur",
  "Cambridge, Massachusetts: MIT Press",
  "Englewood Cliffs, N.J.: Prentice-Hall, Inc.",
]

data Chapter {
  entry: Text,
  book: Text,
  volume: Text,
  edition: Text,
  editors: List<Text>,
  publisher: Text,
}

// It has any of an edition, a volume and editors, in any order, and perhaps a publisher.
fn random_chapter(seed: u64) -> Chapter {
  var rng = random.new(seed), pieces = List<Text>(), volume = ""
  var edition = "", publisher = "", editors = List<Text>()
  if rng.below(2) == 0 {
    written = pick(edit rng, editions)
    pieces.push(written)
    edition = written.cut_last(' ').0
  }

  if rng.below(2) == 0 {
    volume = "3"
    pieces.push("vol. 3")
  }

  if rng.below(3) > 0 {
    count = 1 + rng.below(3)
    people = random_people(edit rng, count)
    pieces.push("{write_authors(people, :ieee)}, {if count == 1 { "Ed." } else { "Eds." }}")
    editors = people.map(person => "editor={person.family}/{person.initials}")
  }

  rng.shuffle(edit pieces)
  book = pick(edit rng, collections + odd_books)
  var text = ([book] + pieces).join(", ")
  if rng.below(4) > 0 {
    choices = publishers.map(each => write_publisher(each, :ieee)) + odd_publishers
    publisher = pick(edit rng, choices)
    text.add("{pick(edit rng, [",", "."])} {publisher}")
  }

  end = pick(edit rng, ["2020, pp. 1–9", "pp. 1–9, 2020", "May 2020, pp. 1–9"])
  entry = "K. Li, “Cats,” in {text}, {end}.".replace("..", ".").replace("?.", "?")
  Chapter { entry, book, volume, edition, editors, publisher }
}

test "a chapter has its book for a venue, with any of those in any order" {
  set_time_limit(120s)
  for seed in 0..3000 {
    Chapter { entry: text, book, volume, edition, editors, publisher } = random_chapter(u64(seed))
    entry = parse_one(styles.ieee(), text)
    fields = [
      entry.title(),
      entry.venue(),
      entry.volume(),
      entry.edition(),
      entry.year(),
      entry.pages(),
      entry.publisher(),
    ]
    expect (text, entry.parts.filter_map(part => name_at(text, entry, part))) == (text, editors)
    expect "{text} {entry.fit.name} {fields.map(field => field?.raw(text) else "").join("|")}"
      == "{text} whole Cats|{book}|{volume}|{edition}|2020|1–9|{publisher}"
  }
}

test "and wherever a line ends after its book, even with no marks" {
  set_time_limit(120s)
  other = "A. Roe, “Owls,” Nature, vol. 3, 1987."
  for seed in 0..100 {
    Chapter { entry, book, .. } = random_chapter(u64(seed))
    expected = [other, entry, other].map(text => read_in("IEEE", text))
    for at in (entry.find_bytes(book) else panic("it has its book")) + book.size..entry.size {
      if entry[at] != ' ' { continue }
      wrapped = "{entry[..at]}\n{entry[at + 1..]}"
      expect "{wrapped} {read("{other}\n{wrapped}\n{other}")}" == "{wrapped} {expected}"
    }
  }
}

test "a publisher is found after a shortened name, and after an editor with no initials" {
  (text, fields) = each(
    (
      "Proc. Conf. Comput. Vis., New York, NY, USA: ACM",
      "Proc. Conf. Comput. Vis.; publisher=New York, NY, USA: ACM",
    ),
    (
      "Adv. Neural Inf. Process. Syst. Cambridge, MA: MIT Press",
      "Adv. Neural Inf. Process. Syst.; publisher=Cambridge, MA: MIT Press",
    ),
    ("Dogs, OECD, Ed., Paris: OECD", "Dogs; editor=OECD; publisher=Paris: OECD"),
    ("Dogs, J. Doe, Ed., Wiley", "Dogs; editor=Doe/J.; publisher=Wiley"),
    ("Dogs, 2nd ed., Wiley", "Dogs; edition=2nd; publisher=Wiley"),
  )

  expect read_in("IEEE", "K. Li, “Cats,” in {text}, 2020.")
    == "whole: Li; title=Cats; venue={fields}; year=2020"
}

test "a venue that only looks as if it had one of them stays whole" {
  venue = each(
    "IEEE Trans. Ed.",
    "Angew. Chem., Int. Ed.",
    "Plastics (2nd ed.)",
    "Plastics 2nd ed.",
    "Cats, Dogs and Mice 2nd ed.",
    "Cats, Essays on Higher Ed.",
    "Race, Class, Gender: A Reader",
    "Proc. ACL, Volume 1: Long Papers",
    "Proc. Conf. Assoc. Comput. Linguistics: Human Lang. Technol.",
    "Colloids Surf. B: Biointerfaces",
    "Proc. CHI, Paris, France",
  )

  expect read_in("IEEE", "K. Li, “Cats,” in {venue}, 2020, pp. 1–9.")
    == "whole: Li; title=Cats; venue={venue}; year=2020; pages=1–9"
}
