// Writes random works in each style, lays them out and wraps them, and expects to read them back.

import random
import references { Entry, Span }
import references/styles
import ./layouts { Layout, first_line_start, wrap_indent }
import ./readings { built_in, name_at, parse_one, style_named, without_label }
import ./works {
  Kind, Manual, Work, cite, collections, conferences, expected_extras, expected_fields,
  has_doubtful_subtitle, publishers, random_people, random_work, titles, write, write_authors,
  write_publisher,
}

type Width = Int where 24 <= it <= 120

// Wraps the list at spaces, as a page would: labels and indents count towards the width.
fn fill_lines(entries: [Text], layout: Layout, width: Int) -> Text {
  var lines = List<Text>()
  for index, entry in entries {
    var line = first_line_start(layout, index)
    for position, word in entry.words().list() {
      if position > 0 and line.char_count() + word.char_count() >= width {
        lines.push(line)
        line = wrap_indent(layout)
      } else if position > 0 {
        line.add(" ")
      }

      line.add(word)
    }

    lines.push(line)
    if layout is :spaced { lines.push("") }
  }

  lines.join(if layout is :double_spaced { "\r\n\r\n" } else { "\n" })
}

fn fields(text: Str, entry: Entry) -> List<Text> {
  others = [
    entry.year(),
    entry.title(),
    entry.venue(),
    entry.volume(),
    entry.issue(),
    entry.pages(),
  ]
  entry.authors.map(
    author => "{author.family.unwrapped(text)}/{author.given?.unwrapped(text) else ""}"
  ) + others.map(field => field?.unwrapped(text) else "")
}

fn extras(text: Str, entry: Entry) -> List<Text> {
  entry.parts.filter_map(part => {
    if part.role is not :edition | :publisher | :leftover { return name_at(text, entry, part) }
    "{part.role.name}={part.span.unwrapped(text)}"
  })
}

// With no marks, README.md's limits let an entry be cut at a line that opens like a person's
// name, or before an ending that holds a year. These are the places where that can happen.
fn doubtful_wraps(work: Work, manual: Manual) -> List<Text> {
  match (manual, work.kind) {
    (:acm, _) => [" {write_publisher(work.publisher, manual)}"]  // As "Verso, London" does.
    (:apa, _) => [" W. W. Norton"]
    (:ieee, :book) => ["1984 "]  // "K. Li and K. Yu, 1984" looks complete.
    (:vancouver, _) => ["In: 2019 "]
    else => []
  }
}

fn has_doubtful_wrap(entry: Str, work: Work, manual: Manual, layout: Layout, width: Int) -> Bool {
  wrapped = fill_lines([entry], layout, width)
  layout is :flush | :double_spaced
    and doubtful_wraps(work, manual).any(phrase => wrapped.count(phrase) < entry.count(phrase))
}

// One list in four has an entry that can't be read, and one entry in five has a dash if it can.
fn check(kinds: [Kind], manual: Manual, layout: Layout, width: Int, seed: u64) {
  var rng = random.new(seed), written = List<Text>(), works = List<Work?>()
  var all_extras = List<List<Text>>()
  misfit_at = rng.below(24)
  while written.size < 6 {
    index = written.size
    if index == misfit_at {
      written.push("Roe, A. B., personal letter to the author")
      works.push(none)
      all_extras.push(["leftover={written[index]}"])
      continue
    }

    var work = random_work(edit rng, kinds[rng.below(kinds.size)])
    var authors = write_authors(work.people, manual)
    if works.last() is some(some(above)) and rng.below(5) == 0 {
      work.people = above.people
      authors = "———"
    }

    link = if rng.below(4) == 0 { " https://doi.org/10.1000/{index}" } else { "" }
    entry = write(work, authors, manual) + link
    if has_doubtful_subtitle(work, manual)
        or has_doubtful_wrap(entry, work, manual, layout, width) {
      continue
    }

    written.push(entry)
    works.push(work)
    all_extras.push(expected_extras(work, manual))
  }

  text = fill_lines(written, layout, width)
  list = references.parse(text, styles.all())
  expect list.entries.map(entry => without_label(text, entry)) == written
  expect list.style == Int(manual)
  for index, entry in list.entries {
    expect entry.is_flagged() == (works[index] is none)
    expect fields(text, entry)
      == (works[index].map(work => expected_fields(work, manual)) else List<Text>.filled(6, ""))
    expect extras(text, entry) == all_extras[index]
    expect entry.doi()?.raw(text) == written[index].cut_text("https://doi.org/").1
  }
}

test "a list reads back as it was written" (
  manual: Manual,
  layout: Layout,
  width: Width,
  seed: u64,
) {
  check([:article], manual, layout, width, seed)
}

test "so does one in each style and layout" {
  manual = each(Manual.all)
  layout = each(Layout.all)
  width = each(24, 45, 70, 1000)
  check([:article], manual, layout, width, u64(width * 100 + Int(manual) * 10 + Int(layout)))
}

test "so does a list with other kinds of work in it" (
  manual: Manual,
  layout: Layout,
  width: Width,
  seed: u64,
) {
  // Books are short. If their only wraps come after periods, double spacing is just like a blank
  // line between entries.
  check(
    Kind.all,
    manual,
    layout,
    if layout is :double_spaced { min(width, 40) } else { width },
    seed,
  )
}

// Reads the works as a numbered list, and expects each one's fields and leftover.
fn check_each(works: [Work], manual: Manual) {
  written = works.map(work => cite(work, manual))
  text = fill_lines(written, :bracketed, 60)
  list = references.parse(text, styles.all())
  expect list.style == Int(manual) and list.entries.size == works.size
  for index, entry in list.entries {
    expect (written[index], fields(text, entry), extras(text, entry), entry.is_flagged())
      == (
        written[index],
        expected_fields(works[index], manual),
        expected_extras(works[index], manual),
        false,
      )
  }
}

test "a book reads back with each title, publisher and edition" {
  set_time_limit(120s)
  manual = each(Manual.all)
  var rng = random.new(u64(Int(manual))), works = List<Work>()
  for title in titles {
    for publisher in publishers {
      for edition in [none, some("2nd")] {
        works.push(Work {
          ..random_work(edit rng, :book),
          title,
          publisher,
          edition: edition.map(number => copy number),
        })
      }
    }
  }

  check_each(works.filter(work => not has_doubtful_subtitle(work, manual)), manual)
}

test "so does a chapter, in each collection" {
  set_time_limit(120s)
  manual = each(Manual.all)
  var rng = random.new(u64(Int(manual))), works = List<Work>()
  for collection in collections {
    for title in titles {
      works.push(Work { ..random_work(edit rng, :chapter), collection, title })
    }

    for publisher in publishers {
      works.push(Work { ..random_work(edit rng, :chapter), collection, publisher })
    }
  }

  check_each(works, manual)
}

test "and with any number of editors" {
  set_time_limit(120s)
  manual = each(Manual.all)
  var rng = random.new(u64(Int(manual))), works = List<Work>()
  for collection in collections {
    for count in [8, 9, 30, 45, 70, 300] {
      editors = random_people(edit rng, count)
      works.push(Work { ..random_work(edit rng, :chapter), collection, editors })
    }
  }

  check_each(works, manual)
}

test "so does a paper, at each conference" {
  set_time_limit(120s)
  manual = each(Manual.all)
  var rng = random.new(u64(Int(manual))), works = List<Work>()
  for proceedings in conferences {
    for title in titles {
      works.push(Work { ..random_work(edit rng, :paper), proceedings, title })
    }

    for publisher in publishers {
      works.push(Work { ..random_work(edit rng, :paper), proceedings, publisher })
    }
  }

  check_each(works, manual)
}

test "with no marks, a chapter with many editors is read rightly or flagged" {
  set_time_limit(120s)
  manual = each(Manual.all)
  width = each(30, 50, 70)
  var rng = random.new(u64(width))
  editors = random_people(edit rng, each(40, 150))
  work = Work { ..random_work(edit rng, :chapter), editors }
  text = fill_lines([cite(work, manual)], :flush, width)
  entry = references.parse(text, [built_in(manual)]).entries[0]
  if not entry.is_flagged() { expect fields(text, entry) == expected_fields(work, manual) }
}

test "a subtitle that's taken for the publisher flags its book" {
  manual = each(Manual.apa, :harvard, :chicago, :acm)
  var rng = random.new(1)
  work = Work { ..random_work(edit rng, :book), title: "Part one. The early years", edition: none }
  text = cite(work, manual)
  entry = parse_one(built_in(manual), text)
  expect entry.fit is :partial and entry.is_flagged()
  expect entry.title()?.raw(text) == "Part one" and entry.venue()?.raw(text) == "The early years"
  expect entry.leftover().map(span => span.unwrapped(text).trim_suffix(".") + "")
    == [write_publisher(work.publisher, manual).trim_suffix(".") + ""]
}

test "an entry that has lost its year is flagged, and isn't given one" (manual: Manual, seed: u64) {
  var rng = random.new(seed), written = List<Text>()
  for index in 0..3 {
    work = Work { ..random_work(edit rng, :article), year: 2999 }
    entry = cite(work, manual)
    written.push(if index == 1 { entry.replace(" 2999", "").replace(" (2999)", "") } else { entry })
  }

  entries = references.parse(fill_lines(written, :numbered, 60), styles.all()).entries
  expect entries.map(entry => entry.is_flagged()) == [false, true, false]
  expect entries[1].year() is none
}

test "nor is any other kind of work" (manual: Manual, kind: Kind, seed: u64) {
  var rng = random.new(seed)
  work = Work { ..random_work(edit rng, kind), year: 2999 }
  written = cite(work, manual)
  text = written.replace(" 2999", "").replace(" (2999)", "")
  entry = parse_one(built_in(manual), text)
  expect (text, entry.is_flagged(), entry.year()) == (text, true, none)
}

test "an entry that has lost its pages isn't given any" (manual: Manual, kind: Kind, seed: u64) {
  if kind is :book { return }
  var rng = random.new(seed)
  work = Work { ..random_work(edit rng, kind), pages: "" }
  var text = cite(work, manual)
  for (gap, closed) in [
    (" (pp. )", ""),
    (", pp. ", ""),
    (" p. .", ""),
    (": .", "."),
    (":.", "."),
    (", .", "."),
  ] {
    if text.contains(gap) {
      text = text.replace(gap, closed)
      break
    }
  }

  entry = parse_one(built_in(manual), text)
  expect (text, entry.pages()) == (text, none)
}

test "a list of a thousand entries" {
  set_time_limit(120s)
  var rng = random.new(1)
  works = List.filled_by(1000, _ => random_work(edit rng, :article))
  text = fill_lines(works.map(work => cite(work, :apa)), :flush, 70)
  entries = references.parse(text, [styles.vancouver(), styles.apa()]).entries
  expect entries.map(entry => fields(text, entry)) == works.map(work => expected_fields(work, :apa))
}

test "a title in quotes ends at them, whatever venue follows with no numbers" {
  set_time_limit(120s)
  (style, form) =
    each(("IEEE", "K. Li, “TITLE,” VENUE, 2020."), ("Harvard", "Li, K. (2020) ‘TITLE’, VENUE."))

  venue = each(
    "Nature",
    "IEEE Signal Process. Mag.",
    "J. Name Stand. Abbrev.",
    "Dept. Elect. Eng., Harvard Univ., Tech. Rep. 12",
    "Ph.D. dissertation. Osaka University",
  )

  for title in titles {
    text =
      form.replace("TITLE", title).replace("VENUE", venue).replace("?,", "?").replace("..", ".")
    entry = parse_one(style_named(style), text)
    expect entry.title()?.raw(text) == title
  }
}

// Other forms that the manuals and their bibliography tools give.
const other_forms: List<(Manual, Text)> = [
  (:apa, "Li, K. (2020). Cats. In VENUE."),
  (:apa, "Li, K. (2020). Cats. In VENUE, PAGES."),
  (:apa, "Li, K. (2020). Cats. In VENUE (Vol. 3, pp. PAGES). Verso."),
  (:ieee, "K. Li, “Cats,” in VENUE, 2020."),
  (:ieee, "K. Li, “Cats,” in VENUE, pp. PAGES, 2020."),
  (:ieee, "K. Li, “Cats,” in VENUE, vol. 3, pp. PAGES, May 2020."),
  (:acm, "Kim Li. 2020. Cats. In VENUE."),
  (:acm, "Kim Li. 2020. Cats. In VENUE. PAGES."),
  (:acm, "Kim Li. 2020. Cats. In VENUE. ACM, New York, NY, PAGES."),
  (:acm, "Kim Li. 2020. Cats. In VENUE. ACM, New York, NY, Article PAGES, 13 pages."),
  (:acm, "Kim Li. 2020. Cats. VENUE (2020), PAGES."),
]

test "a paper in another form has its venue and pages too" {
  set_time_limit(120s)
  (manual, form) = other_forms[each(0..other_forms.size)]
  pages: Text = if form.contains("Article") {
    "4"
  } else if form.contains("PAGES") {
    "1–9"
  } else {
    ""
  }

  for proceedings in conferences {
    for venue in [proceedings.name, proceedings.short_name] {
      text = form.replace("VENUE", venue).replace("PAGES", pages).replace("..", ".")

      // Nothing shows where such a name stops and a publisher starts. README.md says so.
      if venue.ends_with(".") and form.contains("VENUE. ACM") { continue }
      entry = parse_one(built_in(manual), text)
      expect [
        text,
        entry.title()?.raw(text) else "",
        entry.venue()?.raw(text).trim_suffix(".") else "",
        entry.pages()?.raw(text) else "",
        entry.fit.name,
      ] == [text, "Cats", venue.trim_suffix("."), pages, "whole"]
    }
  }
}

// Real journals, as ISO 4 shortens them. Most have a whole word and then a shortened one.
const shortened_journals: List<Text> = [
  "ACM SIGOPS Oper. Syst. Rev.",
  "ACM Trans. Database Syst.",
  "ACS Appl. Mater. Interfaces",
  "Am. J. Public Health",
  "Appl. Catal. B Environ.",
  "Brain Behav. Immun.",
  "Cancer Epidemiol. Biomarkers Prev.",
  "Data Min. Knowl. Discov.",
  "Energy Environ. Sci.",
  "IEEE Signal Process. Mag.",
  "IEEE Trans. Knowl. Data Eng.",
  "IEEE Trans. Neural Netw. Learn. Syst.",
  "IEEE Trans. Pattern Anal. Mach. Intell.",
  "Int. J. Heat Mass Transf.",
  "J. Child Psychol. Psychiatry",
  "J. Parallel Distrib. Comput.",
  "J. Power Sources",
  "Mon. Not. R. Astron. Soc.",
  "Nat. Rev. Drug Discov.",
  "Nucleic Acids Res.",
  "Pattern Recognit. Lett.",
  "Proc. ACM Program. Lang.",
  "Proc. VLDB Endow.",
  "Theory Pract. Log. Program.",
  "Trends Cogn. Sci.",
  "Water Resour. Res.",
]

test "an article reads back with each title and shortened journal" {
  set_time_limit(120s)
  manual = each(Manual.all)
  style = built_in(manual)
  journal = shortened_journals[each(0..shortened_journals.size)]
  var rng = random.new(u64(Int(manual)))
  for title in titles {
    work = Work { ..random_work(edit rng, :article), title, journal }
    text = cite(work, manual)
    entry = parse_one(style, text)

    // Where the style has a period after the venue, it may be the style's or the name's.
    expect [
      text,
      entry.title()?.raw(text) else "",
      entry.venue()?.raw(text).trim_suffix(".") else "",
      entry.fit.name,
    ] == [text, work.title, work.journal.trim_suffix("."), "whole"]
  }
}

test "a work in another style is flagged, unless it's read rightly" (
  manual: Manual,
  kind: Kind,
  seed: u64,
) {
  var rng = random.new(seed)
  work = random_work(edit rng, kind)
  text = cite(work, manual)
  for index, style in styles.all() {
    if index == Int(manual) { continue }

    // "Li, Mary Jane, Jo Doe" is just like ACM's "OpenAI, Mary Jane, Jo Doe".
    if style.name == "ACM" and manual is :chicago and work.people[0].given == "Mary Jane" {
      continue
    }

    entry = parse_one(style, text)
    is_right = fields(text, entry).last_items(6) == expected_fields(work, manual).last_items(6)
    expect (if entry.is_flagged() or is_right { "" } else { "{style.name} misreads {text}" }) == ""
  }
}
