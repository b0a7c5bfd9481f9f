// Makes up works, writes them in each style, and says what their fields are. It follows the styles'
// manuals, and shares nothing with the parser.

import random { Rng }

// These are in the order of styles.all().
pub type Manual = apa | harvard | mla | chicago | ieee | vancouver | acm

pub data Person { family: Text, given: Text, initials: Text }

pub data Work {
  people: List<Person>,
  year: Int,
  title: Text,
  venue: Text,
  volume: Int,
  issue: Int,
  pages: Text,
}

const families: List<Text> = [
  "Li", "Smith", "O’Brien", "van der Berg", "Müller", "Lloyd-Jones", "Yu", "de la Cruz", "Иванов",
]

const givens: List<(Text, Text)> = [
  ("Kim", "K."),
  ("John A.", "J. A."),
  ("Jean-Paul", "J.-P."),
  ("Mary Jane", "M. J."),
  ("Émile", "É."),
]

const titles: List<Text> = [
  "Cats",
  "A study of U.S. policy, 1990–1995",
  "Why do cats purr?",
  "Part one. The early years",
  "The Life of John F. Kennedy",
  "Node.js, Web 2.0 and you",
  "Growth of E. coli in 1,200 wells",
  "Dr. Who vs. the World Health Organization",
  "Sleep: A review (2nd ed.)",
  "Is it me? A reply",
  "1984 revisited",
  "Lack of vitamin D",
  "War and Peace in St. Petersburg",
]

const venues: List<Text> = [
  "Nature",
  "J. Biol. Chem.",
  "Journal of Cats and Dogs",
  "N Engl J Med",
  "Cell Host & Microbe",
  "IEEE Trans. Inf. Theory",
  "Psychology, Public Policy, and Law",
  "PLoS ONE",
  "Phys Rev A",
]

pub fn random_work(edit rng: Rng) -> Work {
  var people = List<Person>()
  for _ in 0..=(if rng.below(8) == 0 { rng.below(12) } else { rng.below(3) }) {
    (given, initials) = givens[rng.below(givens.size)]
    people.push(Person { family: families[rng.below(families.size)], given, initials })
  }

  first_page = 1 + rng.below(2500)
  Work {
    people,
    year: 1900 + rng.below(125),
    title: titles[rng.below(titles.size)],
    venue: venues[rng.below(venues.size)],
    volume: 1 + rng.below(40),
    issue: 1 + rng.below(4),
    pages: "{first_page}–{first_page + rng.below(30) + 1}",
  }
}

fn given_names(person: Person, manual: Manual) -> Text {
  match manual {
    :apa | :ieee => person.initials
    :harvard => person.initials.replace(" ", "")
    :vancouver => person.initials.replace(" ", "").replace(".", "").replace("-", "")
    :mla | :chicago | :acm => person.given
  }
}

pub fn write_authors(people: [Person], manual: Manual) -> Text {
  var text = ""
  for index, person in people {
    if index > 0 {
      text.add(
        if index + 1 < people.size {
          ", "
        } else {
          match manual {
            :apa => ", & "
            :vancouver => ", "
            :harvard => " and "
            :mla | :chicago => ", and "
            :ieee | :acm => if people.size == 2 { " and " } else { ", and " }
          }
        }
      )
    }

    given = given_names(person, manual)
    text.add(match manual {
      :apa | :harvard => "{person.family}, {given}"
      :mla | :chicago if index == 0 => "{person.family}, {given}"
      :vancouver => "{person.family} {given}"
      else => "{given} {person.family}"
    })
  }

  text
}

fn closed(text: Str, mark: Str = ".") -> Text {
  if text.ends_with("?") or text.ends_with(mark) { text } else { text + mark }
}

pub fn write(work: Work, authors: Str, manual: Manual) -> Text {
  Work { year, title, venue, volume, issue, pages, .. } = work
  match manual {
    :apa => "{closed(authors)} ({year}). {closed(title)} {venue}, {volume}({issue}), {pages}."
    :harvard => "{authors} ({year}) ‘{title}’, {venue}, {volume}({issue}), pp. {pages}."
    :mla => "{closed(authors)} “{closed(title)}” {venue}, vol. {volume}, no. {issue}, {year}, pp. {pages}."
    :chicago => "{closed(authors)} {year}. “{closed(title)}” {venue} {volume} ({issue}): {pages}."
    :ieee =>
      "{authors}, “{closed(title, ",")}” {venue}, vol. {volume}, no. {issue}, pp. {pages}, {year}."
    :vancouver => "{authors}. {closed(title)} {closed(venue)} {year};{volume}({issue}):{pages}."
    :acm => "{authors}. {year}. {closed(title)} {venue} {volume}, {issue} (May {year}), {pages}."
  }
}

pub fn expected_fields(work: Work, manual: Manual) -> List<Text> {
  work.people.map(person => "{person.family}/{given_names(person, manual)}")
    + ["{work.year}", work.title, work.venue, "{work.volume}", "{work.issue}", work.pages]
}

// What the entry holds that's neither a field nor the style's own words.
pub fn expected_leftover(work: Work, manual: Manual) -> List<Text> {
  if manual is :acm { ["May {work.year}"] } else { [] }
}
