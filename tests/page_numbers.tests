// A list reads and exports as it does without the lines that only hold a page's number.

import random { Rng }
import references
import references/ris
import references/styles
import ./layouts { Layout, first_line_start, wrap_indent }
import ./readings { export_of, read, style_of }
import ./works { Kind, Manual, cite, random_work, write, write_authors }

fn skipped_in(text: Str) -> List<Text> {
  references.parse(text, styles.all()).page_numbers.map(line => copy line.raw(text))
}

const zou = "Zou, H. (2005). Nets. Verso."
const zuse = "Zuse, K. (1969). Calculating space. Vieweg."

test "each form is skipped, on any line" {
  line = each(
    "7",
    "0042",
    "2019",
    "- 7 -",
    "–7–",
    "—\u{a0}1234 -",
    "Page 3",
    "page\t3",
    "PAGE 9999 OF  9999",
    "Page 3 of 12",
  )

  padded = each("{line}", " \t{line} ", "\u{feff}{line}\u{200b}")
  var lines: List<Text> = ["References", zou, zuse]
  lines.insert(each(0..=3), padded)
  text = lines.join(each("\n", "\r\n", "\u{c}"))
  expect skipped_in(text) == [line]
  expect export_of(text) == export_of("{zou}\n{zuse}")
}

test "no other line is" {
  line = each(
    "12345",
    "214.",
    "[214]",
    "2 14",
    "٢١٤",
    "- 7",
    "7 -",
    "- -",
    "-- 7 --",
    "_7_",
    "- 12345 -",
    "- 7 8 -",
    "- iv -",
    "Page",
    "Page3",
    "Pages 3",
    "Page 3.",
    "Page iv",
    "Page 12345",
    "Page 3 of",
    "Page 3 to 12",
    "Page 3 of 12345",
    "Page 3 of 12 Cats",
    "See page 3",
    "p. 3",
    "3 of 12",
  )

  expect skipped_in("{zou}\n{line}\n{zuse}") == []
}

test "page numbers alone give no entry" {
  text = each("1", "1\n2\n3", "Page 1", "- 1 -\n\n- 2 -\n", "Page 1\nReferences\nPage 2")
  expect read(text) == [] and export_of(text) == ""
}

test "they come back in the list's leftover, and in no entry's" {
  text = "Page 1\nReferences\n{zou} Read it.\n- 2 -\n{zuse} Skim it.\nPage 3"
  list = references.parse(text, styles.all())
  expect list.leftover().map(span => span.raw(text))
    == ["Page 1", "References", "Read it.", "- 2 -", "Skim it.", "Page 3"]
  expect list.entries.map(entry => entry.leftover().size) == [1, 1]
}

test "a syllabus's heading is found above one" {
  text = "Week 1\n{zou}\nWeek 2\nPage 2\n{zuse}"
  expect read(text) == [
    "misfit: leftover=Week 1",
    "whole: Zou; year=2005; title=Nets; venue=Verso",
    "misfit: leftover=Week 2",
    "whole: Zuse; year=1969; title=Calculating space; venue=Vieweg",
  ]

  // Editors strip the space that ends an ER line.
  expect export_of(text).replace("ER  - \n", "ER\n") == """
    TY  - BOOK
    AU  - Zou, H.
    PY  - 2005
    TI  - Nets
    PB  - Verso
    KW  - Week 1
    ER
    TY  - BOOK
    AU  - Zuse, K.
    PY  - 1969
    TI  - Calculating space
    PB  - Vieweg
    KW  - Week 2
    ER

    """
}

test "one isn't taken for a line of a hanging entry" {
  text = """
    Roe, A. (2020). Cats and their habits.
    Page 3 of 12
        Nature, 12(3), 1–9. https://doi.org/10.1038/nature14539
    PAGE 4
    Zou, H. (2005). Nets. Verso.
    """

  expect style_of(text) == "APA"
  expect read(text) == [
    "whole: Roe; year=2020; title=Cats and their habits; venue=Nature; volume=12; issue=3; pages=1–9; doi=10.1038/nature14539",
    "whole: Zou; year=2005; title=Nets; venue=Verso",
  ]

  expect export_of(text) == export_of(text.replace("Page 3 of 12\n", "").replace("PAGE 4\n", ""))
}

test "a running header and a Roman numeral aren't skipped" {
  text = """
    1. Roe A. Cats. Lancet. 2020;395(1):497-506.
    214 THE LANCET
    2. Li K. Owls. Lancet. 2022;399(3):10-19.
    xiv
    3. Poe B. Dogs. Lancet. 2021;397(2):1-9.
    """

  expect style_of(text) == "Vancouver"
  expect read(text) == [
    "partial: Roe; title=Cats; venue=Lancet; year=2020; volume=395; issue=1; pages=497-506; leftover=214 THE LANCET",
    "partial: Li; title=Owls; venue=Lancet; year=2022; volume=399; issue=3; pages=10-19; leftover=xiv",
    "whole: Poe; title=Dogs; venue=Lancet; year=2021; volume=397; issue=2; pages=1-9",
  ]
}

// Each | is a wrap, with or without a page number in it.
test "one inside a field, a link or a note isn't in its value" {
  entry = each(
    "Roe, A., & van der|Berg, J.|P. (2020). Cats and|their self-|control. The New|York Times.",
    "Roe, A.|(Ed.). (2020). Cats. Verso. Retrieved|May 4, 2019.",
    "Roe, A. (2020). Cats. In J. Doe|(Ed.), Pets (pp. 1–|9). W. W.|Norton.",
    "Roe, A. (2020). Cats. Verso. https:|//doi.org/10.|1109/|CVPR.2016.|90.",
    "Roe, A. (2020). Cats. Verso. www.a.org https://www.|B.org/all-about-|Nets",
    "Roe, A. (2020). Cats. Verso. (|(https://a.org).",
    "Roe, A., personal|letter.",
  )

  plain = "1. {entry.replace("|", "\n")}\n2. {zou}\n3. {zuse}"
  paged =
    "1. {entry.replace("|", "\n{each("214", "1999", "Page 3", "- 7 -")}\n")}\n2. {zou}\n3. {zuse}"
  expect read(paged) == read(plain)
  expect export_of(paged) == export_of(plain)
}

test "one between dashes doesn't stand for the author above" {
  text = """
    Achebe, Chinua. Things Fall Apart. Anchor Books, 1994.

    - 7 -

    Morrison, Toni. Beloved. Knopf, 1987.

    – 8 –

    Woolf, Virginia. Mrs. Dalloway. Harcourt, 1925.
    """

  expect style_of(text) == "MLA"
  expect read(text) == [
    "whole: Achebe; title=Things Fall Apart; venue=Anchor Books; year=1994",
    "whole: Morrison; title=Beloved; venue=Knopf; year=1987",
    "whole: Woolf; title=Mrs. Dalloway; venue=Harcourt; year=1925",
  ]

  expect export_of(text) == export_of(text.replace("- 7 -\n", "").replace("– 8 –\n", ""))
}

// The | is a page break, with a blank line on either side of its number or on both.
fn with_blank_break(text: Str, shape: Size) -> Text {
  text.replace("|", ["\n\nPage 2\n", "\nPage 2\n\n", "\n\nPage 2\n\n\u{c}"][shape])
}

test "blank lines beside one mark nothing in a list that has no others" {
  text = each(
    "Roe, A. (2020). Cats.|Basic Books.\n{zou}",
    "\n\nReferences\n\nRoe, A. (2020). Cats.|Basic Books.\n{zou}\n\n",
    "Week 1\n\nRoe, A. (2020). Cats.|Basic Books.\n\nWeek 2\n\n{zou}",
    "Roe, A. (2020). Cats.|    Basic Books.\n{zou}",
    "1. Roe, A. (2020). Cats.|Basic Books.\n2. {zou}\n3. {zuse}",
    "1. {zou}\nWeek 2|2. Handouts\n3. {zuse}",
  )

  expect read(with_blank_break(text, each(0..3))) == read(text.replace("|", "\n"))
}

test "but they do in one that has" {
  text = with_blank_break("{zou}\n\n{zuse}|Handouts\n\n{zou}", each(0..3))
  expect read(text) == read("{zou}\n\n{zuse}\n\nHandouts\n\n{zou}") and read(text).size == 4
}

test "and beside a heading, if another heading has them" {
  text = "Week 1\n\nRoe, A. (2020). Cats.|Week 2\nUNESCO, letters, 2019."
  expect read(with_blank_break(text, each(0..3))) == read(text.replace("|", "\n\n"))
}

test "one alone doesn't make a blank line" {
  text = "{zou}\n\nRoe, A. (2020). Cats.\nPage 2\n- 3 -\nBasic Books.\n\n{zuse}"
  expect read(text)[1] == "whole: Roe; year=2020; title=Cats; venue=Basic Books"
}

test "a bare number doesn't flag the entry above it" {
  text = """
    [1] A. Roe, “Cats,” Nature, vol. 5, pp. 1–9, 2015.
    214
    [2] B. Poe, “Dogs,” Science, vol. 6, pp. 2–8, 2016.
    215
    """

  list = references.parse(text, styles.all())
  expect style_of(text) == "IEEE"
  expect list.entries.map(entry => entry.label()?.raw(text) else "") == ["[1]", "[2]"]
  expect read(text) == [
    "whole: Roe; title=Cats; venue=Nature; volume=5; pages=1–9; year=2015",
    "whole: Poe; title=Dogs; venue=Science; volume=6; pages=2–8; year=2016",
  ]

  expect export_of(text) == export_of(text.replace("\n214", "").replace("\n215", ""))
}

test "nor is it a label, and nor does it hide the list's heading" {
  text = "31\nReferences\n{zou}\n{zuse}\n\n32\n\n———. (1970). The computer. Springer."
  list = references.parse(text, styles.all())
  expect style_of(text) == "APA" and list.heading?.raw(text) == "References"
  expect list.entries.all(entry => entry.label() is none and not entry.is_flagged())
  expect read(text) == [
    "whole: Zou; year=2005; title=Nets; venue=Verso",
    "whole: Zuse; year=1969; title=Calculating space; venue=Vieweg",
    "whole: Zuse@1; year=1970; title=The computer; venue=Springer",
  ]

  expect export_of(text) == export_of(text.replace("31\n", "").replace("32\n", ""))
}

// Returns the list's lines. An entry is wrapped at some of its spaces, hyphens and slashes.
fn wrap_at_random(edit rng: Rng, entries: [Text], layout: Layout) -> List<Text> {
  var lines = List<Text>()
  width = 24 + rng.below(60)
  for index, entry in entries {
    var line = first_line_start(layout, index)
    for c in entry.chars {
      if line.size >= width and line.char_list().last() is some(' ' | '-' | '–' | '/') {
        lines.push(line)
        if layout is :double_spaced { lines.push("") }
        line = wrap_indent(layout)
      }

      line.push_char(c)
    }

    lines.push(line)
    if layout is :spaced | :double_spaced { lines.push("") }
  }

  lines
}

const endings: List<Text> = [
  "",
  "",
  " https://doi.org/10.1109/CVPR.2016.90",
  " doi: 10.1016/S0140-6736(20)30183-x.",
  " Retrieved from https://a.org/how-to-find-cats.html on 4 May 2019.",
  " Read it all.",
]

fn random_entry(edit rng: Rng, manual: Manual, index: Int) -> Text {
  work = random_work(edit rng, Kind.all[rng.below(Kind.all.size)])
  ending = endings[rng.below(endings.size)]
  match rng.below(10) {
    0 => "Roe, A. B., personal letter to the author"
    1 if index > 1 => "Week {index}"
    2 => write(work, "———", manual) + ending
    else => cite(work, manual) + ending
  }
}

fn random_page_number(edit rng: Rng, above: Str) -> Text {
  number = rng.below([10, 1000, 10_000][rng.below(3)])

  // Rule 16 of NOTES.md may keep a bare year below a comma or a semicolon.
  if 1000 <= number < 3000 and above.trim().bytes.last() is some(',' | ';') { return "–{number}–" }

  forms: List<Text> = ["{number}", "{number}", "- {number} -", "Page {number} of 9999"]
  " ".repeat([0, 4, 30][rng.below(3)]) + forms[rng.below(forms.size)]
}

fn outcome(text: Str) -> (Size?, List<Size>, List<Text>, Text) {
  list = references.parse(text, styles.all())
  (list.style, list.rivals, read(text), ris.write(text, list))
}

test "page numbers change nothing, wherever they stand" (
  manual: Manual,
  layout: Layout,
  seed: u64,
) {
  var rng = random.new(seed)
  entries = List.filled_by(4, index => random_entry(edit rng, manual, index))
  lines = wrap_at_random(edit rng, entries, layout)

  // The list's first blank line has no page number beside it, so that all of them count.
  blank = lines.find("")
  var paged = List<Text>()
  for at, line in lines + [""] {
    if rng.below(4) == 0 and blank != at and blank != at - 1 {
      if blank is none and rng.below(2) == 0 { paged.push("") }
      paged.push(random_page_number(edit rng, lines.get(at - 1) else ""))
      if blank is none and rng.below(2) == 0 { paged.push("") }
    }

    paged.push(line)
  }

  text = paged.join("\n")
  expect (text, outcome(text)) == (text, outcome(lines.join("\n")))
}

// This once cut the entry in two.
test "a link that's mended across one has no blank line in it" {
  text = "{zou} Retrieved from https:/\n- 7 -\n/a.org/nets.html on 4 May 2019.\n{zuse}"
  expect export_of(text) == export_of(text.replace("\n- 7 -\n", ""))
}
