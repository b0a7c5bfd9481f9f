// A wrap may leave an entry's own number alone on a line. It's kept where the text shows that.

import random
import references
import references/ris
import references/styles
import ./layouts { BasicLayout, Layout, basic_layouts, set_out }
import ./readings { export_of, read }
import ./works { Kind, Manual, cite, random_work, write, write_authors }

const apa = "Zou, H. (2005). Nets. Verso."
const mla = "Morrison, Toni. Beloved. Knopf, 1987."
const vancouver = "Li K. Owls. Lancet. 2022;399(3):10-19."

// A | is a wrap inside a word, and a ^ is one at a space.
fn check_kept(entry: Str, other: Text, layout: Layout) {
  wrapped = entry.replace("|", "\n").replace("^", "\n")
  whole = entry.replace("|", "").replace("^", " ")
  for count in [0, 1] {
    below = List.filled(count, other)
    text = set_out([other, wrapped] + below, layout)
    expect (text, references.parse(text, styles.all()).page_numbers) == (text, [])
    expect (text, export_of(text)) == (text, export_of(set_out([other, whole] + below, layout)))
  }
}

test "the end of an unfinished link is kept, in any layout" {
  link = each(
    "https://doi.org/10.1038/s41586-020-2649-|2",
    "doi:10.1000/|182",
    "https://a.org/report-|2019^(Accessed: 3 March 2022).",
    "Retrieved from https://a.org/covid-|19^on 4 May 2020.",
    "https://doi.org/10.|1145|/359545",
    "doi: 10.|11|45|/359545",
  )

  check_kept("Roe, A. (2020). Cats. Verso. {link}", apa, each(basic_layouts))
}

test "so is the end of an entry that breaks off above it, in a marked list" {
  (entry, other) = each(
    ("Roe A. Cats. Lancet. 2020;395(1):497-|506", vancouver),
    ("Roe A. Cats. Lancet. 2020;395(1):497-|506^https://a.org/cats", vancouver),
    ("Roe A. Cats. Lancet. 2020;395(1):|497", vancouver),
    ("Roe A. Cats. London: Verso;^2020", vancouver),
    ("Roe A. Cats. Lancet. 2020;395(1):497. PMID:^1763", vancouver),
    ("Roe, A. (2020). Cats. Nature, 12(3),^5", apa),
    ("Achebe, Chinua. Things Fall Apart. Anchor Books,^1994", mla),
    ("Roe, Ann. “Cats.” Time, 3 May 1999, p.^4", mla),
    ("Roe, Ann. “Cats.” Time, vol.^12|, no. 3, 1999.", mla),
    ("Roe, Ann. “Cats.” Time, 1999, www.a.org. Accessed 4 May^2019", mla),
  )

  layout = each(Layout.hanging, :indented, :spaced, :numbered, :bulleted)
  check_kept(entry, other, layout)
}

test "or above a syllabus's heading" {
  text = "Week 1\n{mla}\nWeek 2\nAchebe, Chinua. Things Fall Apart. Anchor Books,|1994\nWeek 3"
  expect export_of(text.replace("|", "\n")) == export_of(text.replace("|", " "))
}

test "a page number beside such a number is still skipped" {
  wrapped = each("2649-\n2|\n{apa}", "2649-\n2|\nPMID: 12.\n{apa}")

  text = "Roe, A. (2020). Cats. Verso. doi:10.1038/{wrapped}"
  expected = export_of(text.replace("|", ""))
  expect expected.contains("DO  - 10.1038/2649-2\n")
  expect export_of(text.replace("|", each("\n214", "\n\n214\n", "\nPage 3"))) == expected
  expect export_of(text.replace("|", "").replace("-\n", "-\nPage 3\n")) == expected
}

// The | is where the page breaks.
test "and so is one where an entry only seems to break off" {
  text = each(
    "Roe, A.,|Doe, J. (2020). Cats. Verso.\n{apa}",
    "Roe, A. P.|(2020). Cats. Verso.\n{apa}",
    "Roe, A. (2020). COVID-19:|A review. Verso.\n{apa}",
    "Roe, A. (2020). A 5-|year study. Nature, 12(3),|1–|9.\n{apa}",
    "1. Roe, A. (2020). Just say no.|2. {apa} 50 pp.|3. {apa}",
    "Roe, A. (2020). Cats. Verso. https://doi.org/10.1038/nature14539|{apa}",
    "Roe, A. (2020). Cats. Verso. https://|www.|a.org/all-about-|nets.html\n{apa}",
    "Roe, A. (2020). Cats. Verso. https://|{apa}",
  )

  page_break = each("\n214\n", "\n        214\n", "\n\n214\n\n", "\n214\n\n")
  expect export_of(text.replace("|", page_break)) == export_of(text.replace("|", "\n"))
}

test "even if it could be a year, in the middle of a venue" {
  text =
    "1. Roe, A. (2020). Cats. {each("Proc.|of the IEEE", "Int. J.|pure maths")}, 1–9.\n2. {apa}"
  expect export_of(text.replace("|", "\n1214\n")) == export_of(text.replace("|", "\n"))
}

test "so is one that has the indent of the list's entries" {
  text = "Roe, A. (2020). Cats.\n    Nature, {each("1–", "1. doi:10.1038/")}|{apa}"
  expect export_of(text.replace("|", "\n214\n")) == export_of(text.replace("|", "\n"))
}

test "a number that's kept is exported, even if its entry turns out to go on" {
  text = "Handout https://a.org/x-\n214\nLi K"
  list = references.parse(text, [])
  expect list.page_numbers == [] and list.entries.size == 1
  expect ris.write(text, list).contains("214")
}

// This once panicked.
expect references.parse(":\n7", styles.all()).page_numbers.size == 1

test "where nothing shows whose it is, a number is a page's" {
  text = each(
    "1. Roe, A. (2020). The class of|revisited. Verso.\n2. {apa}\n3. {apa}",
    "1. Roe A. Cats. Lancet.|2. {vancouver}\n3. {vancouver}",
    "Achebe, Chinua. Things Fall Apart. Anchor Books,|{mla}",
  )

  expect export_of(text.replace("|", "\n1994\n")) == export_of(text.replace("|", "\n"))
}

test "a number is kept in brackets, before a semicolon, and as an issue before its date" {
  (text, fields) = each(
    ("1. Roe, A. (\n2020\n). Cats. Verso.\n2. {apa}", "Roe; year=2020; title=Cats; venue=Verso"),
    (
      "1. Roe A. Cats. Lancet.\n2020\n;395(1):497-506.\n2. {vancouver}",
      "Roe; title=Cats; venue=Lancet; year=2020; volume=395; issue=1; pages=497-506",
    ),
    (
      "[1] Leslie Lamport. 1978. Time, clocks. Commun. ACM 21,\n7\n(July 1978), 558–565.\n[2] Ann Roe. 2015. Cats. Verso.",
      "Lamport; year=1978; title=Time, clocks; venue=Commun. ACM; volume=21; issue=7; leftover=July 1978; pages=558–565",
    ),
  )

  expect references.parse(text, styles.all()).page_numbers == []
  expect read(text).size == 2 and read(text)[0] == "whole: {fields}"
}

// Returns where each number of up to four digits starts and ends, if the text beside it shows that
// it's the entry's. This follows NOTES.md, and shares nothing with the parser.
fn shown_numbers(entry: Str) -> List<(Size, Size)> {
  var found = List<(Size, Size)>()
  for start in 1..entry.size {
    end = entry.skip(start, digits)
    if end == start or end - start > 4 or entry[start - 1] is not ' ' | '(' { continue }
    (before, after) = (entry[..start], entry[end..])
    is_issue =
      before.ends_with(", ") and entry[start - 3].is_digit() and after.starts_with(" (May ")
    is_closed = [")", ", ", ";"].any(mark => after.starts_with(mark))
    if is_issue or is_closed or (before.ends_with("(") and after.starts_with(" ")) {
      found.push((start, end))
    }
  }

  found
}

const digits = ascii_set("0123456789")

test "any such number is kept, in any entry" (
  manual: Manual,
  kind: Kind,
  layout: BasicLayout,
  seed: u64,
) {
  set_time_limit(120s)
  if layout is :flush { return }
  var rng = random.new(seed)
  [work, other] = List
      .filled_by(2, _ => random_work(edit rng, kind))
      .map(each => cite(each, manual))
    else panic("there are two")

  for (start, end) in shown_numbers(work) {
    (before, number, after) = (work[..start].trim(), work[start..end], work[end..].trim())
    text = set_out([other, "{before}\n{number}\n{after}", other], layout)
    expect (text, references.parse(text, styles.all()).page_numbers) == (text, [])
    expect (text, read(text).map(entry => entry.replace(" ", "")))
      == (text, read(set_out([other, work, other], :numbered)).map(entry => entry.replace(" ", "")))

    // A page number just below it is still skipped.
    paged = set_out([other, "{before}\n{number}\n214\n{after}", other], layout)
    expect (paged, export_of(paged)) == (paged, export_of(text))
  }
}

test "in or beside a link, such a number is still a page's" {
  link = each(
    "https://a.org/x|, accessed 4 May 2019.",
    "doi:10.1016/S0140(20|)30183.",
    "(|https://a.org).",
  )
  text = "1. Roe, A. (2020). Cats. Verso. {link}\n2. {apa}"
  expect export_of(text.replace("|", "\n214\n")) == export_of(text.replace("|", "\n"))
}
