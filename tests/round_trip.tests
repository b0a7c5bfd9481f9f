// Writes random works in each style, lays them out and wraps them, and expects to read them back.
// The writer here follows the styles' manuals, and shares nothing with the parser.

import random { Rng }
import references { Entry, Span }
import references/styles

// These are in the order of styles.all().
type Manual = apa | harvard | mla | chicago | ieee | vancouver | acm
type Layout = flush | hanging | indented | spaced | numbered | bracketed | bulleted | double_spaced
type Width = Int where 24 <= it <= 120

data Person { family: Text, given: Text, initials: Text }

data Work {
  people: List<Person>,
  year: Int,
  title: Text,
  venue: Text,
  volume: Int,
  issue: Int,
  pages: Text,
}

const families: List<Text> = [
  "Li", "Smith", "O’Brien", "van der Berg", "Müller", "Lloyd-Jones", "Yu", "de la Cruz", "Иванов",
]

const givens: List<(Text, Text)> = [
  ("Kim", "K."),
  ("John A.", "J. A."),
  ("Jean-Paul", "J.-P."),
  ("Mary Jane", "M. J."),
  ("Émile", "É."),
]

const titles: List<Text> = [
  "Cats",
  "A study of U.S. policy, 1990–1995",
  "Why do cats purr?",
  "Part one. The early years",
  "The Life of John F. Kennedy",
  "Node.js, Web 2.0 and you",
  "Growth of E. coli in 1,200 wells",
  "Dr. Who vs. the World Health Organization",
  "Sleep: A review (2nd ed.)",
  "Is it me? A reply",
  "1984 revisited",
  "Lack of vitamin D",
  "War and Peace in St. Petersburg",
]

const venues: List<Text> = [
  "Nature",
  "J. Biol. Chem.",
  "Journal of Cats and Dogs",
  "N Engl J Med",
  "Cell Host & Microbe",
  "IEEE Trans. Inf. Theory",
  "Psychology, Public Policy, and Law",
  "PLoS ONE",
  "Phys Rev A",
]

fn random_work(edit rng: Rng) -> Work {
  var people = List<Person>()
  for _ in 0..=(if rng.below(8) == 0 { rng.below(12) } else { rng.below(3) }) {
    (given, initials) = givens[rng.below(givens.size)]
    people.push(Person { family: families[rng.below(families.size)], given, initials })
  }

  first_page = 1 + rng.below(2500)
  Work {
    people,
    year: 1900 + rng.below(125),
    title: titles[rng.below(titles.size)],
    venue: venues[rng.below(venues.size)],
    volume: 1 + rng.below(40),
    issue: 1 + rng.below(4),
    pages: "{first_page}–{first_page + rng.below(30) + 1}",
  }
}

fn given_names(person: Person, manual: Manual) -> Text {
  match manual {
    :apa | :ieee => person.initials
    :harvard => person.initials.replace(" ", "")
    :vancouver => person.initials.replace(" ", "").replace(".", "").replace("-", "")
    :mla | :chicago | :acm => person.given
  }
}

fn write_authors(people: [Person], manual: Manual) -> Text {
  var text = ""
  for index, person in people {
    if index > 0 {
      text.add(
        if index + 1 < people.size {
          ", "
        } else {
          match manual {
            :apa => ", & "
            :vancouver => ", "
            :harvard => " and "
            :mla | :chicago => ", and "
            :ieee | :acm => if people.size == 2 { " and " } else { ", and " }
          }
        }
      )
    }

    given = given_names(person, manual)
    text.add(match manual {
      :apa | :harvard => "{person.family}, {given}"
      :mla | :chicago if index == 0 => "{person.family}, {given}"
      :vancouver => "{person.family} {given}"
      else => "{given} {person.family}"
    })
  }

  text
}

fn closed(text: Str, mark: Str = ".") -> Text {
  if text.ends_with("?") or text.ends_with(mark) { text } else { text + mark }
}

fn write(work: Work, authors: Str, manual: Manual) -> Text {
  Work { year, title, venue, volume, issue, pages, .. } = work
  match manual {
    :apa => "{closed(authors)} ({year}). {closed(title)} {venue}, {volume}({issue}), {pages}."
    :harvard => "{authors} ({year}) ‘{title}’, {venue}, {volume}({issue}), pp. {pages}."
    :mla => "{closed(authors)} “{closed(title)}” {venue}, vol. {volume}, no. {issue}, {year}, pp. {pages}."
    :chicago => "{closed(authors)} {year}. “{closed(title)}” {venue} {volume} ({issue}): {pages}."
    :ieee =>
      "{authors}, “{closed(title, ",")}” {venue}, vol. {volume}, no. {issue}, pp. {pages}, {year}."
    :vancouver => "{authors}. {closed(title)} {closed(venue)} {year};{volume}({issue}):{pages}."
    :acm => "{authors}. {year}. {closed(title)} {venue} {volume}, {issue} (May {year}), {pages}."
  }
}

fn set_out(entries: [Text], layout: Layout, width: Int) -> Text {
  var lines = List<Text>()
  for index, entry in entries {
    var line: Text = match layout {
      :indented => "    "
      :numbered => "{index + 1}. "
      :bracketed => "[{index + 1}] "
      :bulleted => "• "
      else => ""
    }

    for position, word in entry.words().list() {
      if position > 0 and line.char_count() + word.char_count() >= width {
        lines.push(line)
        line = if layout is :hanging { "    " } else { "" }
      } else if position > 0 {
        line.add(" ")
      }

      line.add(word)
    }

    lines.push(line)
    if layout is :spaced { lines.push("") }
  }

  lines.join(if layout is :double_spaced { "\r\n\r\n" } else { "\n" })
}

fn expected_fields(work: Work, manual: Manual) -> List<Text> {
  work.people.map(person => "{person.family}/{given_names(person, manual)}")
    + ["{work.year}", work.title, work.venue, "{work.volume}", "{work.issue}", work.pages]
}

fn fields(text: Str, entry: Entry) -> List<Text> {
  others = [
    entry.year(),
    entry.title(),
    entry.venue(),
    entry.volume(),
    entry.issue(),
    entry.pages(),
  ]
  entry.authors.map(
    author => "{author.family.unwrapped(text)}/{author.given?.unwrapped(text) else ""}"
  ) + others.map(field => field?.unwrapped(text) else "")
}

fn without_label(text: Str, entry: Entry) -> Text {
  Span { ..entry.span, start: entry.label()?.end else entry.span.start }.unwrapped(text)
}

// One list in four has an entry that can't be read, and one entry in five has a dash if it can.
fn check(manual: Manual, layout: Layout, width: Int, seed: u64) {
  var rng = random.new(seed), written = List<Text>(), works = List<Work?>()
  misfit_at = rng.below(24)
  for index in 0..6 {
    if index == misfit_at {
      written.push("Roe, A. B., personal letter to the author")
      works.push(none)
      continue
    }

    var work = random_work(edit rng), authors = write_authors(work.people, manual)
    if works.last() is some(some(above)) and rng.below(5) == 0 {
      work.people = above.people
      authors = "———"
    }

    link = if rng.below(4) == 0 { " https://doi.org/10.1000/{index}" } else { "" }
    written.push(write(work, authors, manual) + link)
    works.push(work)
  }

  text = set_out(written, layout, width)
  list = references.parse(text, styles.all())
  expect list.entries.map(entry => without_label(text, entry)) == written
  expect list.style == Int(manual)
  for index, entry in list.entries {
    expect entry.is_flagged() == (works[index] is none)
    expect fields(text, entry)
      == (works[index].map(work => expected_fields(work, manual)) else List<Text>.filled(6, ""))
  }
}

test "a list reads back as it was written" (
  manual: Manual,
  layout: Layout,
  width: Width,
  seed: u64,
) {
  check(manual, layout, width, seed)
}

test "so does one in each style and layout" {
  manual = each(Manual.all)
  layout = each(Layout.all)
  width = each(24, 45, 70, 1000)
  check(manual, layout, width, u64(width * 100 + Int(manual) * 10 + Int(layout)))
}

test "an entry that has lost its year is flagged, and isn't given one" (manual: Manual, seed: u64) {
  var rng = random.new(seed), written = List<Text>()
  for index in 0..3 {
    work = Work { ..random_work(edit rng), year: 2999 }
    entry = write(work, write_authors(work.people, manual), manual)
    written.push(if index == 1 { entry.replace(" 2999", "").replace(" (2999)", "") } else { entry })
  }

  entries = references.parse(set_out(written, :numbered, 60), styles.all()).entries
  expect entries.map(entry => entry.is_flagged()) == [false, true, false]
  expect entries[1].year() is none
}

test "a list of a thousand entries" {
  set_time_limit(120s)
  var rng = random.new(1)
  works = List.filled_by(1000, _ => random_work(edit rng))
  text = set_out(works.map(work => write(work, write_authors(work.people, :apa), :apa)), :flush, 70)
  entries = references.parse(text, [styles.vancouver(), styles.apa()]).entries
  expect entries.map(entry => fields(text, entry)) == works.map(work => expected_fields(work, :apa))
}
