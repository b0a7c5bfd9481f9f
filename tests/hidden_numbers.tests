// A volume, an issue or pages that the style has no place for mustn't hide in a title or a venue.

import ./readings { read, read_in, style_of }

test "numbers in a form that the style has are read" {
  (style, entry, fields) = each(
    (
      "APA",
      "Li, K. (2020). Cats. Nature, 12(3), p. 45.",
      "venue=Nature; volume=12; issue=3; pages=45",
    ),
    (
      "Harvard",
      "Li, K. (2020) ‘Cats’, Nature, 12(3), article 5.",
      "venue=Nature; volume=12; issue=3; pages=5",
    ),
    (
      "Harvard",
      "Li, K. (2020) ‘Cats’, The Guardian, 3 May, p. 4.",
      "venue=The Guardian; leftover=3 May; pages=4",
    ),
    ("Chicago", "Li, Kim. 2020. “Cats.” Nature, no. 3: 1–9.", "venue=Nature; issue=3; pages=1–9"),
    (
      "IEEE",
      "K. Li, “Cats,” Nature, vol. IT-13, no. 1, 2020.",
      "venue=Nature; volume=IT-13; issue=1; year=2020",
    ),
    (
      "IEEE",
      "K. Li, “Cats,” in Dogs, vol. 3, J. Doe, Ed., 2020.",
      "venue=Dogs; volume=3; editor=Doe/J.; year=2020",
    ),
    (
      "ACM",
      "Kim Li. 2020. Cats. In Dogs, Vol. 3. ACM, 1–9.",
      "venue=Dogs; volume=3; publisher=ACM; pages=1–9",
    ),
  )

  reading = read_in(style, entry)
  expect reading.starts_with("whole") and reading.cut_text("title=Cats; ").1 == fields
}

test "those in any other form flag their entry" {
  (style, entry) = each(
    ("APA", "Li, K. (2020). Cats, Nature, 12(3), 45–67."),
    ("APA", "Li, K. (2020). Cats. Nature, 12(Special Issue), 1–9."),
    ("Harvard", "Li, K. (2020) ‘Cats’, Nature, 12, 45–67."),
    ("Chicago", "Li, Kim. 2020. “Cats.” Nature, p. 9."),
    ("Chicago", "Kim Li. 2020. Why? Nature 9, 1 (May 2020), 45–67."),
    ("IEEE", "K. Li, “Cats,” Nature, vol. 39, no. 12, pp. 12 481–12 495, 2020."),
    ("Vancouver", "Li K. Cats. Lancet. 2020;(1):2. 21st century hearts. BMJ. 2002;325:184."),
  )

  expect (entry, read_in(style, entry).starts_with("whole")) == (entry, false)
}

test "a title may still hold numbers" {
  title = each(
    "Cats, dogs, 1914, 1939–45",
    "Cats at ages 3, 5, 7–9",
    "“It hurts.” Pain at ages 5–9",
    "“Why me?” Pain at ages 5–9",
    "Erratum: Cats (Nature, 12(3), 45)",
    "The art of cats, Vol. 1: Basics",
    "Symphony, No. 5",
    "Synthesis of 2,4(1H)-diones",
    "Cats in 2019; 30 cases",
  )

  expect read_in("APA", "Li, K. (2020). {title}. Nature, 1.")
    == "whole: Li; year=2020; title={title}; venue=Nature; volume=1"
}

// An article in each style, with a % where its numbers go.
const articles: List<(Text, Text)> = [
  ("APA", "Li, K. (2020). Cats. Nature%."),
  ("Harvard", "Li, K. (2020) ‘Cats’, Nature%."),
  ("MLA", "Li, Kim. “Cats.” Nature%, 2020."),
  ("Chicago", "Li, Kim. 2020. “Cats.” Nature%."),
  ("IEEE", "K. Li, “Cats,” Nature%, 2020."),
  ("Vancouver", "Li K. Cats. Nature%. 2020."),
  ("ACM", "Kim Li. 2020. Cats. Nature%."),
]

test "however its numbers are written, an article is read rightly or flagged" {
  set_time_limit(120s)
  (style, article) = articles[each(0..articles.size)]
  volume = each("", ", 12", ", vol. 12", ", Vol 12")
  issue = each("", "(3)", " (3)", ", no. 3", ", issue 3")
  pages = each("", ", 45–67", ": 45–67", ", pp. 45–67", ", p. 45", ", pp 45–67")

  // Alone, "Nature (3)" could be a name.
  if volume == "" and issue.ends_with(")") { return }
  entry = article.replace("%", volume + issue + pages)
  reading = read_in(style, entry)
  if not reading.starts_with("whole") { return }

  var expected: List<Text> = ["title=Cats", "venue=Nature"]
  if volume != "" { expected.push("volume=12") }
  if issue != "" { expected.push("issue=3") }
  if pages != "" { expected.push("pages={pages.cut_last(' ').1 else ""}") }
  expect "{entry} {reading.replace("; year=2020", "")}"
    == "{entry} whole: Li; {expected.join("; ")}"
}

test "a paper's pages don't hide before its place and publisher" {
  rest = ", pages 4171–4186, Minneapolis, Minnesota. Association for Computational Linguistics."
  text = """
    Leslie Lamport. 1978. Time, clocks, and the ordering of events. Commun. ACM 21, 7 (July 1978), 558–565.
    Jacob Devlin and Kenton Lee. 2019. Deep transformers. In Proceedings of NAACL-HLT{rest}
    """

  expect style_of(text) == "ACM"
  expect read(text)[1..] == [
    "partial: Devlin; Lee; year=2019; title=Deep transformers; venue=Proceedings of NAACL-HLT; leftover={rest}",
  ]
}

// A paper or a chapter in each style, with a % for its venue and all that follows that.
const papers: List<(Text, Text)> = [
  ("APA", "Li, K. (2020). Cats. In %."),
  ("APA", "Li, K. (2020). Cats. In J. Doe (Ed.), %."),
  ("Harvard", "Li, K. (2020) ‘Cats’, in %."),
  ("MLA", "Li, Kim. “Cats.” %, 2020."),
  ("Chicago", "Li, Kim. 2020. “Cats.” In %."),
  ("IEEE", "K. Li, “Cats,” in %, 2020."),
  ("Vancouver", "Li K. Cats. In: %; 2020."),
  ("ACM", "Kim Li. 2020. Cats. In %."),
  ("ACM", "Kim Li. 2020. Why cats? In %."),
]

const page_forms: List<Text> = [
  ", pages 45–67",
  ", Pages 45-67",
  ", page 45",
  ", pp. 45–67",
  " pp. 45–67",
  ". pp. 45–67",
  " (pp. 45–67)",
  " (Vol. 3, pp. 45–67)",
  ", 45–67",
  ": 45–67",
  "; 45–67",
  ". 45–67",
  ", 4571–4586",
]

const imprints: List<Text> = [
  "",
  ", Berlin",
  ". ACM",
  " (Berlin)",
  " Springer",
  ". New York: ACM",
  ". ACM, New York, NY",
  ", Minneapolis, Minnesota. Association for Computational Linguistics",
]

test "whatever place or publisher follows them, pages are read or flag their entry" {
  set_time_limit(120s)
  (style, paper) = papers[each(0..papers.size)]
  venue = each("Proceedings of NAACL-HLT", "Proc. NAACL", "Adv. Neural Inf. Process. Syst.")
  for pages in page_forms {
    for imprint in imprints {
      entry = paper.replace("%", venue + pages + imprint).replace("..", ".")
      reading = read_in(style, entry)
      is_hidden = reading.starts_with("whole") and not reading.contains("pages=45")
      expect (if is_hidden { "{entry} {reading}" } else { "" }) == ""
    }
  }
}

test "a paper's pages aren't taken for years" {
  (style, paper) = papers[each(0..papers.size)]
  entry = paper.replace("%", "Proceedings of ACL, 1715–1725, Berlin")
  expect (entry, read_in(style, entry).starts_with("whole")) == (entry, false)
}

test "other numbers in a venue aren't pages" {
  venue = each(
    "Proc. CHI, 2–7 June",
    "Proc. CHI, Jun. 2–7, Berlin",
    "Europe, 1914–1918, Norton",
    "Stanford Univ., Tech. Rep. 99-12, Stanford",
    "Works, Vols. 1–3, Norton",
    "Cats, 5–9 years old",
    "Front Page 2",
    "The First 1,000–2,000 Days",
  )

  expect read_in("IEEE", "K. Li, “Cats,” {venue}, 2020.")
    == "whole: Li; title=Cats; venue={venue}; year=2020"
}

test "nor are those in a closing note" {
  note = each("(Reprinted from Nature, 3, pp. 45–67)", "Available in Nature, pages 45–67.")
  expect read_in("APA", "Li, K. (2020). Cats. Verso. {note}")
    == "whole: Li; year=2020; title=Cats; venue=Verso; leftover={note}"
}
