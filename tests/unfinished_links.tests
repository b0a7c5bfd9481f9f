// A link that can't have ended goes on in the next line, unless an entry or a heading starts there.

import random { Rng }
import references
import references/ris
import references/styles
import ./layouts { Layout, set_out }
import ./readings { export_of, read, style_of }
import ./samples { samples }
import ./works { Kind, Manual, cite, random_work, write, write_authors }

test "a DOI goes on after its first slash" {
  text = """
    [1] K. He, “Deep residual learning,” in Proc. CVPR, 2016, pp. 770–778, doi: 10.1109/
    CVPR.2016.90.
    [2] A. Adadi, “Peeking inside,” IEEE Access, vol. 6, pp. 52138–52160, 2018, doi: 10.1109/
    ACCESS.2018.2870052.
    """

  expect style_of(text) == "IEEE"
  expect read(text) == [
    "whole: He; title=Deep residual learning; venue=Proc. CVPR; year=2016; pages=770–778; doi=10.1109/CVPR.2016.90",
    "whole: Adadi; title=Peeking inside; venue=IEEE Access; volume=6; pages=52138–52160; year=2018; doi=10.1109/ACCESS.2018.2870052",
  ]
}

test "and before it, with no marks" {
  text = """
    Y. LeCun, “Deep learning,” Nature, vol. 521, no. 7553, pp. 436–444, 2015, doi: 10.
    1038/nature14539.
    A. Adadi, “Peeking inside,” IEEE Access, vol. 6, pp. 52138–52160, 2018, doi: 10.1109/
    ACCESS.2018.2870052.
    """

  expect style_of(text) == "IEEE"
  expect read(text) == [
    "whole: LeCun; title=Deep learning; venue=Nature; volume=521; issue=7553; pages=436–444; year=2015; doi=10.1038/nature14539",
    "whole: Adadi; title=Peeking inside; venue=IEEE Access; volume=6; pages=52138–52160; year=2018; doi=10.1109/ACCESS.2018.2870052",
  ]
}

test "a DOI's address goes on after its scheme" {
  text = """
    [1] Leslie Lamport. 1978. Time, clocks, and the ordering of events. Commun. ACM 21, 7 (July 1978), 558–565. https:
    //doi.org/10.1145/359545.359563
    [2] Sten Andler. 1979. Predicate path expressions. In Proceedings of POPL. ACM Press, New York, NY, 226–236. https:/
    /doi.org/10.1145/567752.567774
    """

  expect style_of(text) == "ACM"
  expect read(text) == [
    "whole: Lamport; year=1978; title=Time, clocks, and the ordering of events; venue=Commun. ACM; volume=21; issue=7; leftover=July 1978; pages=558–565; doi=10.1145/359545.359563",
    "whole: Andler; year=1979; title=Predicate path expressions; venue=Proceedings of POPL; publisher=ACM Press, New York, NY; pages=226–236; doi=10.1145/567752.567774",
  ]
}

test "the start of a URL isn't a venue" {
  text = """
    Carey, B. (2019). Can we get better at forgetting? The New York Times. https:
        //www.nytimes.com/2019/03/22/health/memory.html
    R Core Team. (2021). R: A language and environment. R Foundation. https://www.
        R-project.org/
    World Health Organization. (2018). The top 10 causes of death. https:
        //www.who.int/news-room/fact-sheets
    """

  // Editors strip the space that ends an ER line.
  expect style_of(text) == "APA"
  expect export_of(text).replace("ER  - \n", "ER\n") == """
    TY  - ELEC
    AU  - Carey, B.
    PY  - 2019
    TI  - Can we get better at forgetting?
    T2  - The New York Times
    UR  - https://www.nytimes.com/2019/03/22/health/memory.html
    ER
    TY  - ELEC
    AU  - R Core Team
    PY  - 2021
    TI  - R: A language and environment
    T2  - R Foundation
    UR  - https://www.R-project.org/
    ER
    TY  - ELEC
    AU  - World Health Organization
    PY  - 2018
    TI  - The top 10 causes of death
    UR  - https://www.who.int/news-room/fact-sheets
    ER

    """
}

test "a link may go on with a bracket or a capital" {
  text = """
    Roe, A. (1998). Cats. Journal of Pets, 49(8), 693–705. https://doi.org/10.1002/
    (SICI)1097-4571(199806)49:8<693::AID-ASI4>3.0.CO;2-0
    Zou, H. (2005). Nets. Verso. https://example.org/all-about-
    Nets
    """

  expect style_of(text) == "APA"
  expect read(text) == [
    "whole: Roe; year=1998; title=Cats; venue=Journal of Pets; volume=49; issue=8; pages=693–705; doi=10.1002/(SICI)1097-4571(199806)49:8<693::AID-ASI4>3.0.CO;2-0",
    "whole: Zou; year=2005; title=Nets; venue=Verso; url=https://example.org/all-about-Nets",
  ]
}

test "one that could have ended doesn't, and none goes on in a label" {
  text = """
    1. Roe A. Cats. Lancet. 2020;395(1):497-506. https://doi.org/10.1016/abc
    PubMed
    2. Roe A. Dogs. Lancet. 2021;397(2):1-9. doi: 10.1016/
    3. Li K. Owls. Lancet. 2022;399(3):10-19.
    """

  expect style_of(text) == "Vancouver"
  expect read(text) == [
    "partial: Roe; title=Cats; venue=Lancet; year=2020; volume=395; issue=1; pages=497-506; leftover=https://doi.org/10.1016/abc PubMed",
    "whole: Roe; title=Dogs; venue=Lancet; year=2021; volume=397; issue=2; pages=1-9; doi=10.1016/",
    "whole: Li; title=Owls; venue=Lancet; year=2022; volume=399; issue=3; pages=10-19",
  ]
}

test "nor in an author or a heading" {
  text = """
    Roe, A. (2020). Cats. Nature, 12(3), 1–9. https://doi.org/10.1038/
    Zou, H. (2005). Nets. Verso. https://example.org/nets-
    Week 2
    Zuse, K. (1969). Calculating space. Vieweg.
    """

  expect style_of(text) == "APA"
  expect read(text) == [
    "whole: Roe; year=2020; title=Cats; venue=Nature; volume=12; issue=3; pages=1–9; doi=10.1038/",
    "whole: Zou; year=2005; title=Nets; venue=Verso; url=https://example.org/nets-",
    "misfit: leftover=Week 2",
    "whole: Zuse; year=1969; title=Calculating space; venue=Vieweg",
  ]
}

// A | marks a place where the link is unfinished, as README.md defines that. A line break is a wrap
// at which it could have ended.
const links: List<Text> = [
  "https:|/|/|www.|nytimes.com/2019/03/22/health/memory.html",
  "http:|/|/|www.|R-|project.org/",
  "www.|Example.org/all-|about-|Nets",
  "HTTPS:|/|/|WWW.|EXAMPLE.ORG/COVID-|19",
  "https:|/|/|a.org/how-|to-|log-|in",
  "https:|/|/|a.org/vitamin-|D",
  "https:|/|/|a.org/report-|2019",
  "https:|/|/|a.org/data-|available",
  "https:|/|/|a.org/cat-|(animal)",
  "https:|/|/|a.org/2019/\nall-|about-|Nets",
  "https:|/|/|web.archive.org/web/2020/http:|/|/|Example.org",
  "https:|/|/|doi.org/1|0|.|11|45|/|359545.359563",
  "https:|/|/|doi.org/10.|1016/|S0140-|6736(20)30183-|1",
  "https:|/|/|doi.org/10.|1002/|(SICI)1097-|4571(199806)49:8<693::AID-|ASI4>3.0.CO;2-|X",
  "https://doi.\norg/10.|1038/|nature14539",
  "doi: 1|0|.|11|09|/|CVPR.2016.90",
  "doi:\n10.|1109/|ACCESS.2018.2870052",
  "doi:10.|1056/|NEJMra070553",
  "DOI 10.|2307/|462806",
  "10.|1007/|978-|3-|642-|35289-|8_3",
]

// The * is the link. The last two flag their entry.
const endings: List<Text> = [
  "*",
  "*.",
  "Retrieved from * on 4 May 2019.",
  "Available at: * (Accessed: 3 March 2022).",
  "*. Accessed 4 May 2019.",
  "* [cited 2021 Mar 3]",
  "* PMID: 12.",
  "www.b.org doi:10.1000/x *",
  "JSTOR, *.",
  "*. Read it all.",
]

// The note that repeats a flagged entry's text is left out, since it shows where lines wrap.
fn outcome(text: Str) -> (Size?, List<Size>, List<Text>) {
  list = references.parse(text, styles.all())
  var lines = List<Text>()
  for line in ris.write(text, list).lines() {
    is_repeat = lines.last() is some("KW  - check")
    lines.push(if is_repeat { "N1" } else { line })
  }

  (list.style, list.rivals, lines)
}

// `marked` has a | wherever a link is wrapped.
fn check_wraps(marked: [Text], layout: Layout) {
  wrapped = set_out(marked.map(entry => entry.replace("|", "\n")), layout)
  on_one_line = set_out(marked.map(entry => entry.replace("|", "")), layout)
  expect (wrapped, outcome(wrapped)) == (wrapped, outcome(on_one_line))
}

// Replaces each mark with one text, one time in `odds`, and otherwise with the other.
fn scatter(edit rng: Rng, text: Str, mark: Str, odds: Int, rare: Str, usual: Str) -> Text {
  var scattered = ""
  for index, piece in text.split_text(mark) {
    if index > 0 {
      scattered.add(if rng.below(odds) == 0 { rare } else { usual })
    }

    scattered.add(piece)
  }

  scattered
}

fn is_plain_word(word: Str) -> Bool {
  not word.is_empty() and word.bytes.all(byte => byte.is_letter() or byte.is_digit())
}

test "wraps where links can't have ended change nothing" (
  manual: Manual,
  layout: Layout,
  seed: u64,
) {
  var rng = random.new(seed), entries = List<Text>()
  for _ in 0..3 {
    work = random_work(edit rng, Kind.all[rng.below(Kind.all.size)])
    entry = cite(work, manual)
    link = scatter(edit rng, links[rng.below(links.size)], "|", 3, "|", "")
    ending = endings[rng.below(endings.size)].replace("*", link)

    // README.md has the limit: "2019. Read it all." is just like the entry "1984. London.".
    if ending.ends_with("all.") and is_plain_word(link.cut_last('|').1 else "") { continue }

    // Double spacing only shows if some line breaks off, so each entry has an early wrap.
    entries.push(scatter(edit rng, "{entry} {ending}", " ", 8, "\n", " ").replace_first(" ", "\n"))
  }

  check_wraps(entries, layout)
}

// Returns the link with each of its marks alone.
fn single_wraps(link: Str) -> List<Text> {
  pieces = link.split_text("|")
  List.filled_by(pieces.size - 1, at => "{pieces[..at + 1].join("")}|{pieces[at + 1..].join("")}")
}

test "nor does any one of them, above any kind of entry" {
  set_time_limit(120s)
  link = links[each(0..links.size)]
  layout = each(Layout.flush, :hanging, :numbered)
  below = each("Zou, H.", "World Health Organization.", "UNESCO.", "———.")
  for marked in single_wraps(link) {
    check_wraps(["Li, K. (2020). Why cats? Time. {marked}", "{below} (2005). Nets. Verso."], layout)
  }
}

const unfinished_links: List<Text> = [
  "https:",
  "https:/",
  "https://",
  "Retrieved from http:",
  "https://www.",
  "www.",
  "doi: 10.",
  "doi: 10.1109",
  "https://doi.org/10.1038/",
  "https://a.org/nets-",
  "https:\n//a.org/nets-",
  "https://a.org/\nall-about-",
]

// These fit some of the styles, or none.
const odd_entries: List<Text> = [
  "Week 2",
  "Unit 3: Nets",
  "UNESCO. (2021). Dogs. Verso.",
  "UNESCO.\n(n.d.). Dogs. Verso.",
  "UNESCO, “Dogs,” Time, 2021.",
  "Bank of England (2020) Cats.",
  "World Health\nOrganization. Cats. Geneva: WHO; 2020.",
  "Amazon.com. (2020). Annual report.",
  "ISO/IEC. 2011. Cats. ISO.",
  "COVID-19 Task Force. (2020). Masks.",
  "van der Berg, J. (2020). Cats. Verso.",
  "hooks, b. (2000). All about love.",
  "Zou,\nH. (2005). Nets. Verso.",
  "———. (2020). Owls. Verso.",
  "Jane Doe, personal letter.",
  "3M Company, Annual report, 2019.",
  "“Fish of the Sea.” Time, 3 May 1999, p. 4.",
  "2019 annual report of the trustees.",
  "[Anonymous], eleven letters (1850).",
  "eBay, terms of use, 2021.",
]

// Returns the text of each entry, with no white space.
fn texts_of(text: Str) -> List<Text> {
  references.parse(text, styles.all()).entries.map(entry => entry.span.joined(text))
}

test "an entry or a heading below an unfinished link is found, as it is below a whole one" (
  layout: Layout,
  seed: u64,
) {
  var rng = random.new(seed)
  plain = samples[rng.below(samples.size)].plain
  link = unfinished_links[rng.below(unfinished_links.size)]
  below = (odd_entries + plain)[rng.below(odd_entries.size + plain.size)]

  // A wrap shows the layout. And a note ends the whole link, which could take in "ISO/IEC".
  above = plain[0].replace_first(", ", ",\n")
  text = set_out(["{above} {link}", below, plain[1]], layout)
  expected = texts_of(set_out(["{above} www.a.org. Accessed 4 May 2019.", below, plain[1]], layout))
  expect (text, texts_of(text)[1..]) == (text, expected[1..])
}

test "the link above such an entry is kept as far as it goes" {
  (link, field) = each(
    ("https:", "leftover=https:"),
    ("https:/", "leftover=https:/"),
    ("doi: 10.", "leftover=doi: 10."),
    ("https://a.org/\nall-about-", "url=https://a.org/all-about-"),
  )

  expect read("Li, K. (2020). Cats. Verso. {link}\nWorld Bank. (2018). Poverty.") == [
    "whole: Li; year=2020; title=Cats; venue=Verso; {field}",
    "whole: World Bank; year=2018; title=Poverty",
  ]
}

test "an entry that has lost its mark is still found there" {
  lost = each("Doe J. Dogs. Lancet. 2020;1:2-3.", "World Bank. Poverty.\nLondon: Verso; 2020.")
  plain = "Li K. Cats. Lancet. 1986;1:307-10."
  entries =
    read("1. {plain} {unfinished_links[each(0..unfinished_links.size)]}\n{lost}\n3. {plain}")
  expect entries.size == 3 and entries[1] == read(lost)[0]
}

test "a number that's alone on its line is only a label in a list that has others" {
  book = "Li, K. (2020). Cats. Verso."
  expect export_of("{book} doi:10.1/x-\n1.\n{book}") == export_of("{book} doi:10.1/x-1.\n{book}")
  expect export_of("1.\n{book} doi:10.1/x-\n2.\n{book}") == export_of("{book} doi:10.1/x-\n{book}")
}

test "text that only looks like the start of a link reads as it does on one line" {
  entry = each(
    "Gourley, D. (2002). HTTP:\nThe definitive guide. Verso.",
    "Li, K. (2020). Moving to https:\na guide. Verso.",
    "Kim Li. 2020. Cats. In Proceedings of WWW.\nACM.",
    "Li, K. (2020). Cats. Nature, 10.\n1900/1953.",
  )

  entries: List<Text> = [entry, entry, entry]
  expect read(set_out(entries, :numbered))
    == read(set_out(entries.map(each => each.replace("\n", " ")), :numbered))
}

test "a long link doesn't make the line above it look like a heading" {
  link = "https://www.nytimes.com/can-we-get-better-at-|forgetting-some-things-are-not-worth-"
    + "|remembering-and-science-is-working-out-how-to-do-it.html"
  text = "Carey, B. (2019). Can we forget? The New\nYork Times. {link.replace("|", each("\n", ""))}"
  expect read(text) == [
    "whole: Carey; year=2019; title=Can we forget?; venue=The New York Times; url={link.replace("|", "")}",
  ]
}

test "a link that stays leftover is whole in its note" {
  text =
    "Li, K. (2020). Cats. Verso. www.a.org https:\n//www.\nB.org/x doi: 10.1/x doi: 10.\n1038/y"
  expect export_of(text).ends_with("N1  - https://www.B.org/x\nN1  - doi: 10.1038/y\nER  - \n")
}

test "a heading above the list doesn't hide its indents" {
  book = "    Li, K. (2020). Cats.\nVerso."
  text = "{each("References", "Week 1")}\n{book} www.a.org/x-\nNets, 2020.\n{book} www.a.org/y-"
    + "\n    Handouts\n{book}"
  expect read(text).last_items(4)[..3] == [
    "whole: Li; year=2020; title=Cats; venue=Verso; url=www.a.org/x-Nets; leftover=2020.",
    "whole: Li; year=2020; title=Cats; venue=Verso; url=www.a.org/y-",
    "misfit: leftover=Handouts",
  ]
}
