// Entries that end in a date, an article's number or a count of pages.

import random
import ./readings { built_in, parse_one, read, read_in, style_of }
import ./works { Kind, Manual, cite, random_work, write, write_authors }

const anderson = "Anderson, Benedict. 1983. Imagined Communities. London: Verso."
const lamport = "Leslie Lamport. 1978. Time, clocks, and the ordering of events. Commun. ACM 21, 7 (July 1978), 558–565."

test "a newspaper article in Chicago" {
  text = "{anderson}\nManjoo, Farhad. 2017. “Snap Makes a Bet.” New York Times, March 8, 2017."
  expect style_of(text) == "Chicago"
  expect read(text) == [
    "whole: Anderson; year=1983; title=Imagined Communities; venue=London: Verso",
    "whole: Manjoo; year=2017; title=Snap Makes a Bet; venue=New York Times; leftover=March 8, 2017",
  ]
}

test "a numbered article in ACM" {
  cohen = "Sarah Cohen and Werner Nutt. 2007. Deciding equivalences. J. ACM 54, 2, Article 5 (April 2007), 50{each(" ", "\n")}pages."
  text = each("[1] {lamport}\n[2] {cohen}", "{lamport}\n{cohen}")
  expect style_of(text) == "ACM"
  expect read(text) == [
    "whole: Lamport; year=1978; title=Time, clocks, and the ordering of events; venue=Commun. ACM; volume=21; issue=7; leftover=July 1978; pages=558–565",
    "whole: Cohen; Nutt; year=2007; title=Deciding equivalences; venue=J. ACM; volume=54; issue=2; pages=5; leftover=April 2007; leftover=50",
  ]
}

const titles: List<Text> = ["Cats", "Part one. The early years", "A study, 1990–1995"]

test "a closing date is never part of a field" {
  title = titles[each(0..titles.size)]
  venue = each("New York Times", "Atlantic", "Psychology, Public Policy, and Law")
  date = each("March 8, 2017", "Jan. 5, 2017", "17 April 2017", "July/August 2017", "March 8")
  link = each("", " https://a.org")
  expect read("{anderson}\nLi, Kim. 2017. “{title}.” {venue}, {date}.{link}")[1]
    == "whole: Li; year=2017; title={title}; venue={venue}; leftover={date}{link.replace(" ", "; url=")}"
}

test "an article's number is its pages, and a count never is" {
  title = titles[each(0..titles.size)]
  venue = each("J. ACM", "ACM Trans. Inf. Syst.")
  (numbers, fields) = each(
    ("54, 2, Article 5 (May 2007), 50 pages", "issue=2; pages=5; leftover=May 2007; leftover=50"),
    ("54, 2, Article 5 (May 2007)", "issue=2; pages=5; leftover=May 2007"),
    ("54, Article 5 (2007), 1 page", "pages=5; leftover=2007; leftover=1"),
    ("54, CSCW, Article 5 (2007), 50 pages", "leftover=CSCW; pages=5; leftover=2007; leftover=50"),
    ("54, 2 (May 2007), 50 pages", "issue=2; leftover=May 2007; leftover=50"),
    ("54, 2, Article 5 (2007), 5:1–5:50", "issue=2; leftover=5; leftover=2007; pages=5:1–5:50"),
  )

  entry = "Kim Li. 2007. {title}. {venue} {numbers}.".replace(" page", each(" page", "\npage"))
  expect read("{lamport}\n{entry}")[1]
    == "whole: Li; year=2007; title={title}; venue={venue}; volume=54; {fields}"
}

test "numbers in a form that the style lacks flag the entry, and don't hide in a field" {
  text = each(
    "{anderson}\nLi, Kim. 2017. “Cats.” {each("Times, March 8, 2017, 12", "Nature 12 (3), 45-67", "Nature (Spring): 1-2")}.",
    "{lamport}\nKim Li. 2007. Cats. J. ACM 54, 2 (May 2007), {each("50 leaves", "n.p")}.",
  )

  expect not read(text)[1].starts_with("whole")
}

test "a book's title ends at a quoted sentence too, and years after that aren't pages" {
  (rest, fit, fields) = each(
    ("A study", "partial", "venue=A study; leftover=London: Verso."),
    ("A study, 1990–1995", "whole", "venue=A study, 1990–1995. London: Verso"),
  )

  expect read("{anderson}\nLi, Kim. 2017. “Help me.” {rest}. London: Verso.")[1]
    == "{fit}: Li; year=2017; title=Help me; {fields}"
}

test "a year after a publisher isn't a volume" {
  expect read_in("APA", "Li, K. (2020). Cats. Penguin, 1999.")
    == "partial: Li; year=2020; title=Cats; leftover=Penguin, 1999."
}

test "nor is it ever a volume or pages, after any venue in any style" (
  manual: Manual,
  kind: Kind,
  seed: u64,
) {
  if kind is :article { return }
  var rng = random.new(seed)
  work = random_work(edit rng, kind)
  written = cite(work, manual)
  for joint in [", ", " ", ". "] {
    // The year comes after the whole entry, or takes the place of its pages.
    for start in [
      written.trim_suffix("."),
      written.trim_suffix(", {work.pages}.").trim_suffix("."),
    ] {
      text = "{start}{joint}2999."
      entry = parse_one(built_in(manual), text)
      numbers = [entry.volume(), entry.issue(), entry.pages()].filter_map(span => span?.raw(text))
      expect (text, numbers.has("2999")) == (text, false)
    }
  }
}

test "but it may be one beside a label or another number" {
  (style, entry, field) = each(
    ("APA", "Li, K. (2014). Cats. BioMed Research, 2014, 123456.", "volume=2014"),
    ("APA", "Li, K. (2020). Cats. Sensors, 20(7), 2014.", "pages=2014"),
    ("APA", "Li, K. (2020). Cats. Sensors, 20, Article 2014.", "pages=2014"),
    ("Vancouver", "Li K. Cats. Sensors. 2020;20:2014.", "pages=2014"),
    ("Harvard", "Li, K. (2020) ‘Cats’, Sensors, p. 2014.", "pages=2014"),
  )

  expect read_in(style, entry).starts_with("whole") and read_in(style, entry).contains(field)
}
