// An entry's first DOI and first other link are fields, however they're marked, closed or wrapped.

import references { Style }
import references/styles
import ./readings { export_of, read_in, read_with }

const book = "Li, K. (2020). Cats. Verso."

// What's read after the book. It's numbered, so that no wrap starts an entry.
fn ending(rest: Str) -> Text {
  entries = read_with([styles.apa()], "[1] {book} {rest}\n[2] {book}\n[3] {book}")
  expect (rest, entries.size) == (rest, 3)
  entries[0].replace("whole: Li; year=2020; title=Cats; venue=Verso; ", "")
}

const leads: List<Text> = [
  "",
  "doi:",
  "doi: ",
  "DOI: ",
  "DOI ",
  "DOI : ",
  "https://doi.org/",
  "http://dx.doi.org/",
  "doi.org/",
  "https://www.doi.org/",
  "DOI:https://doi.org/",
  "doi: https://doi.org/",
  "https://doi.org/https://doi.org/",
  "HTTPS://DOI.ORG/",
]

const dois: List<Text> = [
  "10.1037/0033-295X.84.2.191",
  "10.1016/S0140-6736(20)30183-5",
  "10.1007/978-3-642-35289-8_3",
  "10.1002/(SICI)1097-4571(199806)49:8<693::AID-ASI4>3.0.CO;2-0",
]

const urls: List<Text> = [
  "https://www.nhs.uk/conditions/vitamins-and-minerals/vitamin-d/",
  "https://dl.acm.org/doi/10.1145/3290605",
  "http://a.org/wiki/cat_(animal)",
  "www.a.org/find?q=é&page=2#top",
]

test "a DOI starts at its 10, and nothing that marks or closes it is leftover" {
  doi = dois[each(0..dois.size)]
  expect ending("{leads[each(0..leads.size)]}{doi}{each("", ".", ").", ";", "”.")}") == "doi={doi}"
}

expect ending("Available at dx.doi.org/10.1000/x") == "leftover=Available at; doi=10.1000/x"

test "a URL is any other link" {
  url = urls[each(0..urls.size)]
  expect ending("{url}{each("", ".", ").", ">,")}") == "url={url}"
}

test "a link stops at an unmatched bracket, and what's beyond it is leftover" {
  expect ending("(https://a.org/x).") == "leftover=(; url=https://a.org/x"
  expect ending("https://a.org/x[accessed 4 May]")
    == "url=https://a.org/x; leftover=[accessed 4 May]"
  expect ending("[https://a.org](https://b.org)")
    == "leftover=[; url=https://a.org; leftover=(https://b.org)"
}

test "only the first of each is a field" {
  expect ending("www.a.org doi:10.1/x www.b.org https://doi.org/10.1/y")
    == "url=www.a.org; doi=10.1/x; leftover=www.b.org https://doi.org/10.1/y"
  expect ending("doi:10.1/x https://doi.org/10.1/x")
    == "doi=10.1/x; leftover=https://doi.org/10.1/x"
}

test "what's only the start of a link is leftover" {
  rest = each("doi:", "doi: none", "doi:none", "doi:10.", "https://", "www.", "https://doi.org/")
  expect ending(rest) == "leftover={rest}"
}

expect ending("https://doi.org/abcd") == "url=https://doi.org/abcd"

test "no link comes from a misfit, or from a partial entry's end" {
  rest = each("doi:10.1/x Read it.", "Read it. https://a.org", "Roe, A. (2021). Dogs. doi:10.1/x")
  expect ending(rest) == "partial: Li; year=2020; title=Cats; venue=Verso; leftover={rest}"
  expect read_in("APA", "Handout doi:10.1/x") == "misfit: leftover=Handout doi:10.1/x"
}

// "Available at:" keeps a piece of the link from being read as more of the publisher.
test "a link that's wrapped anywhere has the same value" {
  links = dois.map(doi => "https://doi.org/{doi}") + dois + urls
  link = links[each(0..links.size)]
  after = each("", ".", " (Accessed: 3 March 2022).", ". PMID: 12.")
  expected = ending("Available at: {link}{after}")
  for at in 1..link.size {
    if not link.is_boundary(at) { continue }
    wrapped = "Available at: {link[..at]}\n    {link[at..]}{after}"

    // A capital there may start a sentence, which flags the entry. And a bracket may start a note.
    if ending(wrapped).starts_with("partial") and link[at..].bytes.any(byte => byte is 'A'..='Z') {
      continue
    }

    if link[at..] == "(animal)" { continue }

    // A short number alone on its line is a page's, below a link that could have ended.
    rest = "{link[at..]}{after}"
    if rest.size <= 4 and rest.parse_digits(10) is not none and not link[..at].ends_with("-") {
      expect ending(wrapped) == ending("Available at: {link[..at]}")
      continue
    }

    expect (wrapped, ending(wrapped)) == (wrapped, expected)
  }
}

test "and so does one that takes many lines" {
  expect ending("doi:\nhttps://\ndoi.org/\n10.1000/\nab-\ncd\n12.") == "doi=10.1000/ab-cd12"
}

test "a note, a phrase or another link on the next line isn't part of one" {
  link = each("https://a.org/x/", "https://a.org/x.", "doi:10.1000/x", "doi:10.1000/x.")
  rest = each(
    "(Accessed: 3 March 2022).",
    "(Reprint)",
    "[cited 2021 Mar 3]",
    "Accessed 4 May 2019.",
    "last accessed 4 May 2019",
    "PMID: 12.",
    "PMID:12",
    "arXiv:2001.01234",
    "on 4 May 2019",
    "4 May 2019",
    "https://b.org",
    "doi: 10.1000/y",
  )

  expect ending("{link}\n{rest}") == ending("{link} {rest}")
}

expect ending("https://a.org/\u{200b}\n\u{feff}cats/x") == "url=https://a.org/cats/x"

test "a link that another field has part of stays leftover" {
  style = Style.new("mine", :given_family, ["<authors>: <title> (<other>-<year>-<other>)"])
  expect read_with([style], "Kim Li: Cats (htt\nps://a.org/x-2020-y)")
    == ["whole: Li; title=Cats; leftover=htt ps://a.org/x; year=2020; leftover=y"]

  // A mended link has no part to spare, just as one on one line hasn't.
  text = "Kim Li: Cats (https:{each("\n", "")}//a.org/x-2020-y)"
  expect read_with([style], text) == ["misfit: leftover={text.replace("\n", " ")}"]
}

expect ending("https://a.org,\n2019") == "url=https://a.org; leftover=2019"

test "a work with a URL is a web page, unless it has numbers" {
  (entry, start) = each(
    ("Li, Kim. “Cats.” Time, 2020, www.a.org.", "TY  - ELEC"),
    ("Li, Kim. “Cats.” Time, vol. 3, 2020, www.a.org.", "TY  - JOUR"),
  )

  output = export_of(entry)
  expect output.starts_with(start) and output.contains("\nT2  - Time\n")
  expect output.ends_with("\nUR  - www.a.org\nER  - \n")
}
