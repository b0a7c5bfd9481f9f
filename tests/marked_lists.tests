// Lists in which numbers, bullets, indents or blank lines show where entries start.

import random
import ./layouts { Layout, set_out }
import ./readings { read, split, style_of }
import ./samples { Samples, samples }

const marked_layouts: List<Layout> = [
  :numbered,
  :bracketed,
  :bulleted,
  :hanging,
  :indented,
  :spaced,
]

type MarkedLayout = Layout where marked_layouts.has(it)

const bland = "Bland JM, Altman DG. Measuring agreement. Lancet. 1986;1:307-10."
const higgins = "Higgins JPT. Measuring inconsistency. BMJ. 2003;327(7414):557-60."

test "a report that's wrapped in its date of access is one misfit" {
  report = """
    World Health Organization. Global tuberculosis report [Internet]. Geneva: WHO; 2020 [cited 2021
    Mar 3]. Available from: https://www.who.int/tb
    """

  text = set_out([bland, report, higgins], each(marked_layouts))
  expect style_of(text) == "Vancouver"
  expect read(text) == [
    "whole: Bland; Altman; title=Measuring agreement; venue=Lancet; year=1986; volume=1; pages=307-10",
    "misfit: leftover={report.replace("\n", " ")}",
    "whole: Higgins; title=Measuring inconsistency; venue=BMJ; year=2003; volume=327; issue=7414; pages=557-60",
  ]
}

test "an entry that has only lost its mark is still found" {
  above = each(
    bland,
    bland + " https://doi.org/10.1000/x",
    bland.trim_suffix("."),
    "Roe, A. B., personal letter to the author",
    "Annual report, 2019.",
  )

  lost = each(higgins, "World Bank. Poverty. Washington: World Bank; 2020.")
  if lost != higgins and not above.ends_with(".") and above.starts_with("Roe") { return }
  text = each(
    "1. {above}\n{lost}\n3. {bland}\n4. {bland}",
    "• {above}\n{lost}\n• {bland}\n• {bland}",
    "{above}\n{lost}\n\n{bland.replace(" agr", "\nagr")}\n\n{bland}",
  )

  expect split(text) == [above, lost, bland, bland]
}

test "a section's heading is still found" {
  heading = each("Week 2", "Further reading on cats")
  wrapped = bland.replace(" agr", "\nagr")
  text = each(
    "1. {bland}\n2. {bland}\n\n{heading}\n1. {higgins}",
    "• {bland}\n• {bland}\n\n{heading}\n• {higgins}",
    "{wrapped}\n\n{bland}\n\n{heading}\n{higgins}",
    "{bland}\n\n{bland}\n\n{heading}\n\n{higgins}",
  )

  expect split(text) == [bland, bland, heading, higgins]
}

// Numbered, with each entry on one line.
fn unwrapped_reading(entries: [Text]) -> List<Text> {
  read(set_out(entries.map(entry => entry.replace("\n", " ")), :numbered))
}

// Between blank lines, each of these first lines is just like a heading above a whole entry.
fn has_heading(entry: Str, layout: Layout) -> Bool {
  layout is :spaced and entry.cut('\n').0 is "Letter from Jane" | "Jean" | "The 3GPP"
}

test "no one wrap changes what's read" {
  set_time_limit(120s)
  Samples { plain, awkward, .. } = samples[each(0..samples.size)]
  entry = awkward[each(0..awkward.size)]
  expected = unwrapped_reading([plain[0], entry, plain[1]])
  for at, byte in entry.bytes {
    if byte != ' ' { continue }
    wrapped = "{entry[..at]}\n{entry[at + 1..]}"
    for layout in marked_layouts {
      if has_heading(wrapped, layout) { continue }
      expect (wrapped, layout, read(set_out([plain[0], wrapped, plain[1]], layout)))
        == (wrapped, layout, expected)
    }
  }
}

test "nor do many" (layout: MarkedLayout, seed: u64) {
  var rng = random.new(seed)
  Samples { plain, awkward, .. } = samples[rng.below(samples.size)]
  words_per_line = 1 + rng.below(8)
  var entries = List<Text>()
  for entry in [
    plain[0],
    awkward[rng.below(awkward.size)],
    awkward[rng.below(awkward.size)],
    plain[1],
  ] {
    // An indent can't show without a wrap, so there's always one after the first word.
    var wrapped = ""
    for index, word in entry.words().list() {
      if index > 0 {
        wrapped.add(if index == 1 or rng.below(words_per_line) == 0 { "\n" } else { " " })
      }

      wrapped.add(word)
    }

    // A number alone on its line may be a page's, so it stays on the line above.
    for line in (copy wrapped).lines() {
      if line.size <= 4 and line.parse_digits(10) is not none {
        wrapped = wrapped.replace("\n{line}\n", " {line}\n")
      }
    }

    entries.push(
      if has_heading(wrapped, layout) { wrapped.replace_first("\n", " ") } else { wrapped }
    )
  }

  expect read(set_out(entries, layout)) == unwrapped_reading(entries)
}

test "a misfit that has lost its mark flags the entry that it's joined to" {
  lost = each(
    "3M Company, Annual report, 2019.",
    "“Fish of the Sea.” Time, 1999.",
    "Roe A, letter.",
    "———, letter.",
  )
  entries = read("1. {bland} https://doi.org/10.1000/x\n{lost}\n3. {higgins}")
  expect entries.size == 2 and entries[0].starts_with("partial")
}

test "a marked entry is found however oddly it starts" {
  odd = each("2019 annual report.", "[Anonymous], letters (1850).", "1984. London.", "eBay, 2021.")
  entries: List<Text> = [bland, odd, "WHO. Report. Geneva: WHO; 2020."]
  expect split(set_out(entries, each(Layout.numbered, :bracketed, :bulleted))) == entries
}

test "a heading isn't taken for the start of a name, whether or not other lines wrap" {
  first = each(bland, bland.replace(" agr", "\nagr"))
  who = "WHO. Report. Geneva: WHO; 2020."
  (heading, gap, entry) = each(
    ("Books", "\n", who),
    ("Primary Sources", "\n", "Annual report of the trustees, with accounts, 2019."),
    ("Ethics", "\n", higgins),
    ("Ethics", "\n\n", who),
  )

  expect split("{first}\n\n{heading}{gap}{entry}\n\n{bland}") == [bland, heading, entry, bland]
}

test "one stray indent doesn't hide a misfit that starts with a name" {
  lost = each("Roe, A. B., personal letter.", "———, personal letter.")
  above = "{bland} https://a.org"
  expect split("{above}\n    {lost}\n{higgins}") == [above, lost, higgins]
}

test "a label is found below an entry that ends in an initial" {
  last = each("Kim Li. 2021. Dogs. Verso.", "UNESCO. 2021. Dogs. Verso.")
  entries: List<Text> = ["Kim Li. 2020. Cats. Verso, Oxford, U.K.", last, last]
  text = set_out(entries, each(Layout.numbered, :bracketed, :bulleted))
  expect split(text) == entries and read(text).all(entry => entry.starts_with("whole"))
}

test "a skipped number doesn't hide the labels below it" {
  Samples { plain, .. } = samples[each(0..samples.size)]
  entries: List<Text> = [plain[0], plain[1], plain[0], plain[1]]
  (open, close) = each(("", "."), ("[", "]"))
  skipped = each(2..=4)
  var text = ""
  for index, entry in entries {
    number = if index + 1 < skipped { index + 1 } else { index + 2 }
    text.add("{open}{number}{close} {entry}\n")
  }

  expect read(text) == unwrapped_reading(entries)
}

test "a wrapped publisher that looks like a name stays with its book" {
  book = each(
    "Kim Li. 2020. Is it me? A reply.\nVerso, London.",
    "Kim Li. 2020. Cats. Oxford Univ.\nPress, Oxford, U.K.",
  )

  entries: List<Text> = [book, book, book]
  expect read(set_out(entries, each(marked_layouts))) == unwrapped_reading(entries)
}

test "a wrap before a decimal isn't a label" {
  entries: List<Text> = [
    "Kim Li. 2020. Web\n2.0 and you. Verso, Oxford,\nU.K.",
    "Jo Doe. 2021. Dogs. Verso.",
  ]
  expect read(set_out(entries, :numbered)) == unwrapped_reading(entries)
}

test "a chapter that's wrapped among its editors isn't an edited book" {
  chapter = "Li K. Part one. The early years. In: Doe JA, van der Berg JP, de la Cruz K, editors."
    + " The Book of Cats. London: Verso; 1904. p. 797–824."
  at = each(0..chapter.size)
  if chapter[at] != ' ' { return }
  entries: List<Text> = [bland, "{chapter[..at]}\n{chapter[at + 1..]}", higgins]
  expect read(set_out(entries, each(marked_layouts))) == unwrapped_reading(entries)
}
