// Makes up works, writes them in each style, and says what their fields are. It follows the styles'
// manuals, and shares nothing with the parser.

import random { Rng }

// These are in the order of styles.all().
pub type Manual = apa | harvard | mla | chicago | ieee | vancouver | acm

pub data Person { family: Text, given: Text, initials: Text }

pub type Kind = article | book | chapter | paper

pub data Publisher { place: Text, name: Text }

// Only IEEE shortens the name.
pub data Proceedings { name: Text, short_name: Text }

// Each kind of work only uses some of these.
pub data Work {
  kind: Kind,
  people: List<Person>,
  year: Int,
  title: Text,
  journal: Text,
  volume: Int,
  issue: Int,
  pages: Text,
  publisher: Publisher,
  edition: Text?,
  collection: Text,  // The book that a chapter is in.
  editors: List<Person>,
  proceedings: Proceedings,
}

const families: List<Text> = [
  "Li", "Smith", "O’Brien", "van der Berg", "Müller", "Lloyd-Jones", "Yu", "de la Cruz", "Иванов",
]

const givens: List<(Text, Text)> = [
  ("Kim", "K."),
  ("John A.", "J. A."),
  ("Jean-Paul", "J.-P."),
  ("Mary Jane", "M. J."),
  ("Émile", "É."),
]

pub const titles: List<Text> = [
  "Cats",
  "A study of U.S. policy, 1990–1995",
  "Why do cats purr?",
  "Part one. The early years",
  "The Life of John F. Kennedy",
  "Node.js, Web 2.0 and you",
  "Growth of E. coli in 1,200 wells",
  "Dr. Who vs. the World Health Organization",
  "Sleep: A review (2nd ed.)",
  "Is it me? A reply",
  "1984 revisited",
  "Lack of vitamin D",
  "War and Peace in St. Petersburg",
]

const journals: List<Text> = [
  "Nature",
  "J. Biol. Chem.",
  "Journal of Cats and Dogs",
  "N Engl J Med",
  "Cell Host & Microbe",
  "IEEE Trans. Inf. Theory",
  "Psychology, Public Policy, and Law",
  "PLoS ONE",
  "Phys Rev A",
]

pub const publishers: List<Publisher> = [
  Publisher { place: "London", name: "Verso" },
  Publisher { place: "Cambridge, MA", name: "MIT Press" },
  Publisher { place: "St. Louis", name: "Mosby" },
  Publisher { place: "New York", name: "W. W. Norton" },
  Publisher { place: "Oxford, U.K.", name: "Oxford Univ. Press" },
  Publisher { place: "Providence, RI", name: "Amer. Math. Soc." },
  Publisher { place: "Hoboken, NJ", name: "John Wiley & Sons" },
]

pub const collections: List<Text> = [
  "The Book of Cats",
  "Sleep: A handbook",
  "Race, Class, and Gender",
  "Essays on U.S. History",
  "Who Owns the Past?",
]

pub const conferences: List<Proceedings> = [
  Proceedings { name: "Proceedings of CHI", short_name: "Proc. CHI" },
  Proceedings {
    name: "Proceedings of the 6th Symposium on Cats (CATS ’20)",
    short_name: "Proc. 6th Symp. Cats (CATS)",
  },
  Proceedings {
    name: "2019 IEEE Conference on Computer Vision",
    short_name: "2019 IEEE Conf. Comput. Vis.",
  },
  Proceedings {
    name: "Advances in Neural Information Processing Systems",
    short_name: "Adv. Neural Inf. Process. Syst.",
  },
]

// What follows "Edited by", with each name in it as "family/given/suffix", and the rest.
pub data Credit { written: Text, names: List<Text> = [], leftover: Text = "" }

pub const credits: List<Credit> = [
  Credit { written: "Ann Goldstein", names: ["Goldstein/Ann"] },
  Credit { written: "A. M. Sheridan Smith", names: ["Smith/A. M. Sheridan"] },
  Credit { written: "Edwin R. Cannan", names: ["Cannan/Edwin R."] },
  Credit { written: "J. Strachey", names: ["Strachey/J."] },
  Credit { written: "Henry Louis Gates Jr.", names: ["Gates/Henry Louis/Jr."] },
  Credit {
    written: "Henry Louis Gates Jr. and Nellie Y. McKay",
    names: ["Gates/Henry Louis/Jr.", "McKay/Nellie Y."],
  },
  Credit {
    written: "Kim Li, Jo Doe, and Émile de la Cruz",
    names: ["Li/Kim", "Doe/Jo", "de la Cruz/Émile"],
  },
  Credit { written: "Kim Li et al.", names: ["Li/Kim"], leftover: "et al." },
  Credit { written: "the author", leftover: "the author" },
]

const editions: List<Text?> = [none, none, "2nd", "11th"]

pub fn pick(edit rng: Rng, choices: [Text]) -> Text { choices[rng.below(choices.size)] }

pub fn random_people(edit rng: Rng, count: Int) -> List<Person> {
  List.filled_by(count, _ => {
    (given, initials) = givens[rng.below(givens.size)]
    Person { family: families[rng.below(families.size)], given, initials }
  })
}

pub fn random_work(edit rng: Rng, kind: Kind) -> Work {
  author_count = 1 + if rng.below(8) == 0 { rng.below(12) } else { rng.below(3) }
  editor_count = 1 + rng.below(3)
  people = random_people(edit rng, author_count)
  first_page = 1 + rng.below(2500)
  Work {
    kind,
    people,
    year: 1900 + rng.below(125),
    title: titles[rng.below(titles.size)],
    journal: journals[rng.below(journals.size)],
    volume: 1 + rng.below(40),
    issue: 1 + rng.below(4),
    pages: "{first_page}–{first_page + rng.below(30) + 1}",
    publisher: publishers[rng.below(publishers.size)],
    edition: editions[rng.below(editions.size)],
    collection: collections[rng.below(collections.size)],
    editors: random_people(edit rng, editor_count),
    proceedings: conferences[rng.below(conferences.size)],
  }
}

fn given_names(person: Person, manual: Manual) -> Text {
  match manual {
    :apa | :ieee => person.initials
    :harvard => person.initials.replace(" ", "")
    :vancouver => person.initials.replace(" ", "").replace(".", "").replace("-", "")
    :mla | :chicago | :acm => person.given
  }
}

pub fn write_authors(people: [Person], manual: Manual) -> Text {
  var text = ""
  for index, person in people {
    if index > 0 {
      text.add(
        if index + 1 < people.size {
          ", "
        } else {
          match manual {
            :apa => ", & "
            :vancouver => ", "
            :harvard => " and "
            :mla | :chicago => ", and "
            :ieee | :acm => if people.size == 2 { " and " } else { ", and " }
          }
        }
      )
    }

    given = given_names(person, manual)
    text.add(match manual {
      :apa | :harvard => "{person.family}, {given}"
      :mla | :chicago if index == 0 => "{person.family}, {given}"
      :vancouver => "{person.family} {given}"
      else => "{given} {person.family}"
    })
  }

  text
}

// Ends the text with the mark, unless it has that or a question mark already.
pub fn closed(text: Str, mark: Str = ".") -> Text {
  if text.ends_with("?") or text.ends_with(mark) { text } else { text + mark }
}

// Writes the work's entry, with its own people for its authors.
pub fn cite(work: Work, manual: Manual) -> Text {
  write(work, write_authors(work.people, manual), manual)
}

pub fn write(work: Work, authors: Str, manual: Manual) -> Text {
  match work.kind {
    :article => write_article(work, authors, manual)
    :book => write_book(work, authors, manual)
    :chapter => write_chapter(work, authors, manual)
    :paper => write_paper(work, authors, manual)
  }
}

const organizations: List<Text> = ["OpenAI", "UNESCO", "World Health Organization"]

// A work of any kind that its style reads wholly, by people or by an organization.
pub fn random_whole_entry(edit rng: Rng, manual: Manual) -> Text {
  var work = random_work(edit rng, Kind.all[rng.below(Kind.all.size)])
  if has_doubtful_subtitle(work, manual) { work.title = "Cats" }
  authors = if rng.below(2) == 0 {
    write_authors(work.people, manual)
  } else {
    organizations[rng.below(organizations.size)]
  }

  // README.md says that such a book is a misfit.
  is_doubtful = manual is :ieee and work.kind is :book and authors == "OpenAI"
  write(work, if is_doubtful { "UNESCO" } else { authors }, manual)
}

fn write_article(work: Work, authors: Str, manual: Manual) -> Text {
  Work { year, title, journal, volume, issue, pages, .. } = work
  match manual {
    :apa => "{closed(authors)} ({year}). {closed(title)} {journal}, {volume}({issue}), {pages}."
    :harvard => "{authors} ({year}) ‘{title}’, {journal}, {volume}({issue}), pp. {pages}."
    :mla => "{closed(authors)} “{closed(title)}” {journal}, vol. {volume}, no. {issue}, {year}, pp. {pages}."
    :chicago => "{closed(authors)} {year}. “{closed(title)}” {journal} {volume} ({issue}): {pages}."
    :ieee => "{authors}, “{closed(title, ",")}” {journal}, vol. {volume}, no. {issue}, pp. {pages}, {year}."
    :vancouver => "{authors}. {closed(title)} {closed(journal)} {year};{volume}({issue}):{pages}."
    :acm => "{authors}. {year}. {closed(title)} {journal} {volume}, {issue} (May {year}), {pages}."
  }
}

fn write_book(work: Work, authors: Str, manual: Manual) -> Text {
  year = work.year
  title = title_of(work, manual)
  publisher = write_publisher(work.publisher, manual)
  word = if manual is :harvard { "edn." } else if manual is :mla { "ed.," } else { "ed." }
  edition = work.edition.map(number => "{number} {word} ") else ""
  match manual {
    :apa => "{closed(authors)} ({year}). {closed(title)} {closed(publisher)}"
    :harvard => "{authors} ({year}) {closed(title)} {edition}{closed(publisher)}"
    :mla => "{closed(authors)} {closed(title)} {edition}{publisher}, {year}."
    :chicago => "{closed(authors)} {year}. {closed(title)} {edition}{closed(publisher)}"
    :ieee if edition == "" => "{authors}, {closed(title)} {publisher}, {year}."
    :ieee => "{authors}, {title}, {edition}{publisher}, {year}."
    :vancouver => "{authors}. {closed(title)} {edition}{publisher}; {year}."
    :acm => "{authors}. {year}. {closed(title)} {closed(publisher)}"
  }
}

fn write_chapter(work: Work, authors: Str, manual: Manual) -> Text {
  Work { year, title, collection, pages, .. } = work
  editors = write_editors(work.editors, manual)
  plural = if work.editors.size > 1 { "s" } else { "" }
  publisher = write_publisher(work.publisher, manual)
  match manual {
    :apa => "{closed(authors)} ({year}). {closed(title)} In {editors} (Ed{plural}.), {collection}"
      + " (pp. {pages}). {closed(publisher)}"
    :harvard =>
      "{authors} ({year}) ‘{title}’, in {editors} ({if plural == "" { "ed." } else { "eds" }})"
        + " {closed(collection)} {publisher}, pp. {pages}."
    :mla => "{closed(authors)} “{closed(title)}” {collection}, edited by {editors}, {publisher},"
      + " {year}, pp. {pages}."
    :chicago => "{closed(authors)} {year}. “{closed(title)}” In {collection}, edited by {editors},"
      + " {pages}. {closed(publisher)}"
    :ieee =>
      "{authors}, “{closed(title, ",")}” in {collection}, {editors}, Ed{plural}. {publisher},"
        + " {year}, pp. {pages}."
    :vancouver => "{authors}. {closed(title)} In: {editors}, editor{plural}. {closed(collection)}"
      + " {publisher}; {year}. p. {pages}."
    :acm => "{authors}. {year}. {closed(title)} In {collection}, {editors} (Ed{plural}.)."
      + " {publisher}, {pages}."
  }
}

fn write_paper(work: Work, authors: Str, manual: Manual) -> Text {
  Work { year, title, pages, .. } = work
  name = write_proceedings(work.proceedings, manual)
  publisher = write_publisher(work.publisher, manual)
  match manual {
    :apa =>
      "{closed(authors)} ({year}). {closed(title)} In {name} (pp. {pages}). {closed(publisher)}"
    :harvard => "{authors} ({year}) ‘{title}’, in {name}. {publisher}, pp. {pages}."
    :mla => "{closed(authors)} “{closed(title)}” {name}, {year}, pp. {pages}."
    :chicago =>
      "{closed(authors)} {year}. “{closed(title)}” In {name}, {pages}. {closed(publisher)}"
    :ieee => "{authors}, “{closed(title, ",")}” in {name}, {year}, pp. {pages}."
    :vancouver => "{authors}. {closed(title)} In: {name}. {publisher}; {year}. p. {pages}."
    :acm => "{authors}. {year}. {closed(title)} In {name}. {publisher}, {pages}."
  }
}

fn write_proceedings(proceedings: Proceedings, manual: Manual) -> Text {
  if manual is :ieee { proceedings.short_name } else { proceedings.name }
}

// Some styles invert their authors' names, but not their editors'.
fn write_editors(people: [Person], manual: Manual) -> Text {
  match manual {
    :apa => write_authors(people, :ieee).replace(" and ", " & ")
    :mla | :chicago => write_authors(people, :acm)
    else => write_authors(people, manual)
  }
}

// APA and ACM put a book's edition in its title.
fn title_of(work: Work, manual: Manual) -> Text {
  if work.kind is :book and manual is :apa | :acm and work.edition is some(edition) {
    "{work.title} ({edition} ed.)"
  } else {
    work.title
  }
}

pub fn write_publisher(publisher: Publisher, manual: Manual) -> Text {
  match manual {
    :apa | :mla => publisher.name
    :acm => "{publisher.name}, {publisher.place}"
    else => "{publisher.place}: {publisher.name}"
  }
}

// Returns the authors, and then the year, title, venue, volume, issue and pages.
pub fn expected_fields(work: Work, manual: Manual) -> List<Text> {
  venue_and_numbers: List<Text> = match work.kind {
    :article => [work.journal, "{work.volume}", "{work.issue}", work.pages]
    :book => [write_publisher(work.publisher, manual), "", "", ""]
    :chapter => [work.collection, "", "", work.pages]
    :paper => [write_proceedings(work.proceedings, manual), "", "", work.pages]
  }

  work.people.map(person => "{person.family}/{given_names(person, manual)}")
    + ["{work.year}", title_of(work, manual)]
    + venue_and_numbers
}

// What the entry holds besides those fields and the style's own words, in order, as "role=text".
pub fn expected_extras(work: Work, manual: Manual) -> List<Text> {
  editors = work.editors.map(person => "editor={person.family}/{given_names(person, manual)}")
  publisher = write_publisher(work.publisher, manual)
  match work.kind {
    :article if manual is :acm => ["leftover=May {work.year}"]
    :book if manual is not :apa | :acm and work.edition is some(edition) => ["edition={edition}"]
    :article | :book => []
    :chapter => editors + ["publisher={publisher}"]
    :paper => if manual is :mla | :ieee { [] } else { ["publisher={publisher}"] }
  }
}

// Where a book ends with its publisher, README.md says that a second sentence in its title is taken
// for that.
pub fn has_doubtful_subtitle(work: Work, manual: Manual) -> Bool {
  work.kind is :book
    and manual is :apa | :harvard | :chicago | :acm
    and work.title == "Part one. The early years"
}
