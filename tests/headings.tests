// A syllabus's headings, such as "Week 3: Networks", are flagged entries of their own.

import random
import references { Style }
import references/styles
import ./layouts { BasicLayout, basic_layouts, entry_gap, set_out, set_out_entry }
import ./readings { built_in, read, read_with, split, style_of }
import ./samples { samples }
import ./works { Kind, Manual, cite, random_work, write, write_authors }

test "a syllabus's headings aren't publishers" {
  (bullet, gap) = each(("", ""), ("• ", ""), ("", "\n"))
  text = """
    {bullet}Bandura, A. (1977). Social learning theory. Prentice Hall.
    {gap}Week 2
    {bullet}Smith, J. (2020). A report.
    {gap}Week 3: Networks
    {bullet}Cohen, J. (1988). Statistical power analysis. Erlbaum
    {gap}Unit 4 – Power
    {bullet}Cohen, J. (1992). Outcomes at
    Week 12: A primer. Psychological Bulletin, 112(1), 155–159.
    """

  expect style_of(text) == "APA"
  expect read(text) == [
    "whole: Bandura; year=1977; title=Social learning theory; venue=Prentice Hall",
    "misfit: leftover=Week 2",
    "whole: Smith; year=2020; title=A report",
    "misfit: leftover=Week 3: Networks",
    "whole: Cohen; year=1988; title=Statistical power analysis; venue=Erlbaum",
    "misfit: leftover=Unit 4 – Power",
    "whole: Cohen; year=1992; title=Outcomes at Week 12: A primer; venue=Psychological Bulletin; volume=112; issue=1; pages=155–159",
  ]
}

const headings: List<Text> = [
  "Week 2",
  "WEEK 10",
  "session 3",
  "Week 3: Social Networks",
  "Lecture 7: Race, Class, and Gender",
  "Unit 4 – Power",
  "Unit 5-What we fight for",
  "Session 12 — Europe, 1914–1918 (part 2)",
  "Week 4:",
  "Week 6: Why do cats purr?",
]

// A work that may have lost its last period, its publisher or both, or one that fits no style.
fn random_entry(edit rng: random.Rng, manual: Manual) -> Text {
  if rng.below(8) == 0 { return "Roe, A. B., personal letter to the author" }
  work = random_work(edit rng, Kind.all[rng.below(Kind.all.size)])
  var entry = cite(work, manual)
  if work.kind is :book and manual is :apa | :harvard | :chicago | :acm and rng.below(2) == 0 {
    entry = entry.cut_text(work.title).0
      + work.title
      + if work.title.ends_with("?") { "" } else { "." }
  }

  if rng.below(3) == 0 { entry.trim_suffix(".") } else { entry }
}

test "in any layout, headings stand alone and change nothing else" (
  manual: Manual,
  layout: BasicLayout,
  seed: u64,
) {
  set_time_limit(120s)
  var rng = random.new(seed), text = "", expected = List<Text>()
  offered = [built_in(manual)]
  indent = ["", "", "        "][rng.below(3)]
  above = ["\n", "\n\n"][rng.below(2)]
  below = ["\n", "\n", "\n\n"][rng.below(3)]
  var index = 0
  for section in 0..4 {
    for _ in 0..=rng.below(2) {
      if section == 0 and rng.below(2) == 0 { break }
      heading = headings[rng.below(headings.size)]
      text = text.trim_end() + above + indent + heading + below
      expected.push("misfit: leftover={heading}")
    }

    // The list may end with its headings.
    if section == 3 and rng.below(2) == 0 { break }

    // An entry that's damaged has a section to itself, so that only headings are beside it.
    entries: List<Text> = if rng.below(2) == 0 {
      [random_entry(edit rng, manual)]
    } else {
      [samples[Int(manual)].plain[0], samples[Int(manual)].plain[1]]
    }

    for entry in entries {
      wrapped = if layout is :flush { entry } else { wrap_last_word(entry) }
      text.add(set_out_entry(wrapped, index, layout) + entry_gap(layout))
      index += 1
      expected.append(read_with(offered, entry))
    }
  }

  expect (text, read_with(offered, text)) == (text, expected)
}

fn wrap_last_word(entry: Str) -> Text {
  (start, last) = entry.cut_last(' ')
  "{start}\n{last else ""}"
}

test "a heading above an entry that doesn't fit leaves the one above alone" {
  above = "Li, K. (2020). Cats. {each("Verso.", "Verso", "Nature, 1.")}"
  heading = each("Week 2", "Week 4:", "Week 3: Social Networks")
  misfit = each("3M Company, Annual report, 2019.", "Doe J, letter.")
  text = each("{above}\n{heading}\n{misfit}", "1. {above}\n{heading}\n1. {misfit}\n2. {above}")
  expect read_with([styles.apa()], text)[..3]
    == read(above) + ["misfit: leftover={heading}", "misfit: leftover={misfit}"]
}

test "below a misfit, a heading is found above an entry that has lost its mark" {
  [first, second] = samples[each(0..samples.size)].plain else panic("there are two plain entries")
  misfit = "Roe, A. B., personal letter to the author"
  expect split("{first}\n\n{misfit}\nWeek 4:\n{second}\n\n{first}")
    == [first, misfit, "Week 4:", second, first]
}

test "so is one that ends in the middle of a phrase" {
  [first, second] = samples[each(0..samples.size)].plain else panic("there are two plain entries")
  heading = "Unit 5: What we fight for"
  expect split("{first}\n\n{first}\n{heading}\n{second}\n\n{first}")
    == [first, first, heading, second, first]
}

test "and one above a misfit that has lost its mark, if that plainly starts with a name" {
  book = "Li, K. (2020). Cats. Verso"
  misfit = "Roe, A. B., personal letter to the author"
  expect split("• {book}\n• {book}\nWeek 2\n{misfit}\n• {book}")
    == [book, book, "Week 2", misfit, book]
}

test "blank lines around headings don't make a list spaced" {
  [first, second] = samples[0].plain else panic("there are two plain entries")
  entries: List<Text> = [first, "3M Company, Annual report, 2019.", "Week 2", second]
  expect split(entries.join("\n").replace("Week 2", "\nWeek 2\n")) == entries
}

test "a label that's alone above a heading is a misfit" {
  entry = samples[0].plain[0]
  entries = read("1. {entry}\n2.\nWeek 2\n{entry}")
  expect entries[1].starts_with("misfit")
    and entries[2..] == ["misfit: leftover=Week 2"] + read(entry)
}

test "a heading is flagged even in a style that it would fit" {
  style = Style.new("titles", :given_family, ["<title>"])
  expect read_with([style], "• Cats\nWeek 2\n• Dogs")
    == ["whole: title=Cats", "misfit: leftover=Week 2", "whole: title=Dogs"]
}

test "a dash below a heading is left unfilled" {
  expect read("Li, K. (2020). Cats.\nWeek 2\n———. (2021). Dogs.")[2]
    == "whole: unfilled dash; year=2021; title=Dogs"
}

test "a line that only looks like a heading is a wrap, if no entry starts below it" {
  (style, entry) = each(
    (0, "Cohen, J. (1992). Outcomes at\nWeek 12\nin adults. Nature, 112(1), 155–159."),
    (0, "Cohen, J. (1992). Cats.\nWeek 12: lessons from\nSouth Africa. Nature, 112(1), 155–159."),
    (0, "Cohen, J. (1992). Trial outcomes\nWeek 12: Urban\nSouth Africa. Nature, 112(1), 155–159."),
    (0, "Unit 731: Japan’s secret\nbiological warfare. (1989). Free Press."),
    (2, "Roe, Ann.\nUnit 731: The\nSecret Army. A History. Norton, 2000."),
    (5, "Google. Cats.\nLecture 3: The Rise of\nModern Europe. 2nd ed. St. Louis: Mosby; 1909."),
    (4, "K. Li, “Cats,” in Proc. CHI,\nSession 3: Dogs,\nJ. Doe, Ed. London: Verso, 2020."),
    (5, "Li K. Cats.\nWeek 12: results of the\nGlobal Health Study. A review. Lancet. 2020;1:2."),
  )

  layout = each(basic_layouts)
  entries: List<Text> = [samples[style].plain[0], entry, samples[style].plain[1]]
  text = set_out(entries, layout) + entry_gap(layout)
  expect (text, split(text)) == (text, entries.map(each => each.replace("\n", " ")))
}

test "any other heading is the end of the entry above, as a wrap would be" {
  heading = each("Week two", "Topic 2", "Week 2 Networks", "Week 2: St. Paul", "Weeks 2", "Week 2a")
  above = "Li, K. (2020). Cats. Nature, 1."
  expect split("{above}\n{heading}\n{above}") == ["{above} {heading}", above]
}

test "a letter above a heading isn't the initial of the name below it" {
  expect split("Li, Kim. 1967. Lack of vitamin\nD.\nWeek 2\nLi, Jean-Paul. 1923. Cats.")
    == ["Li, Kim. 1967. Lack of vitamin D.", "Week 2", "Li, Jean-Paul. 1923. Cats."]
}
