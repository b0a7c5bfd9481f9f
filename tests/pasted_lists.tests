// Short lists that each need several of the rules at once, read with all the built-in styles.

import references
import references/styles
import ./readings { export_of, labels_in, read, style_of }

// The export's lines that have one of these tags, with a | between each two.
fn tagged(text: Str, tags: [Str]) -> Text {
  export_of(text).lines().filter(line => tags.has(line[..2])).join("|").replace("  - ", " ")
}

fn flags_in(text: Str) -> List<Bool> {
  references.parse(text, styles.all()).entries.map(entry => entry.is_flagged())
}

fn omissions_in(text: Str) -> List<Bool> {
  references.parse(text, styles.all()).entries.map(entry => entry.omits_authors)
}

test "the example in README.md" {
  text = """
    References
    1. Shannon, C. E. (1948). A mathematical theory of
    communication. Bell System Technical Journal, 27(3), 379–423.
    2. Handout from the first lecture
    """

  expect flags_in(text) == [false, true]
  expect export_of(text).lines() == [
    "TY  - JOUR",
    "AU  - Shannon, C. E.",
    "PY  - 1948",
    "TI  - A mathematical theory of communication",
    "T2  - Bell System Technical Journal",
    "VL  - 27",
    "IS  - 3",
    "SP  - 379–423",
    "ER  - ",
    "TY  - GEN",
    "KW  - check",
    "N1  - Handout from the first lecture",
    "ER  - ",
  ]
}

test "a syllabus with a page number in a DOI, a divider and stray labels" {
  text = """
    Week 1: Pets
    [1] A. Roe, “Cats,” Nature, vol. 5, pp. 1–9, 2015, doi: 10.1038/
    - 7 -
    nature14539.
    __________
    [4] OpenAI, “Dogs,” arXiv, 2023. Accessed: May 3, 2024.
    Week 2
    † B. Poe, Owls, Second Edition. London: Verso, 2020.
    """

  expect style_of(text) == "IEEE"
  expect references.parse(text, styles.all()).page_numbers.map(line => line.raw(text)) == ["- 7 -"]
  expect labels_in(text) == ["", "[1]", "", "[4]", "", "†"]
  expect flags_in(text) == [true, false, true, false, true, false]
  expect read(text) == [
    "misfit: leftover=Week 1: Pets",
    "whole: Roe; title=Cats; venue=Nature; volume=5; pages=1–9; year=2015; doi=10.1038/nature14539",
    "misfit: leftover=__________",
    "whole: OpenAI; title=Dogs; venue=arXiv; year=2023; leftover=Accessed: May 3, 2024.",
    "misfit: leftover=Week 2",
    "whole: Poe; title=Owls; edition=Second; venue=London: Verso; year=2020",
  ]

  expect tagged(text, ["TY", "KW"])
    == "TY JOUR|KW Week 1: Pets|TY GEN|KW Week 1: Pets|KW check|TY JOUR|KW Week 1: Pets|TY BOOK|KW Week 2"
}

test "a dash below a divider is left unfilled" {
  text = """
    Morrison, Toni. Beloved. Knopf, 1987.
    __________
    ---. Jazz. Knopf, 1992.
    """

  expect style_of(text) == "MLA" and flags_in(text) == [false, true, true]
  expect read(text) == [
    "whole: Morrison; title=Beloved; venue=Knopf; year=1987",
    "misfit: leftover=__________",
    "whole: unfilled dash; title=Jazz; venue=Knopf; year=1992",
  ]
}

test "an editor who also translated is the author of the work that inherits him" {
  text = """
    Strachey, J. (Ed. & Trans.). (1961). The standard edition. Hogarth Press.
    ———. (1962). Letters. Hogarth Press.
    """

  expect style_of(text) == "APA" and flags_in(text) == [false, false]
  expect read(text)[1] == "whole: Strachey@0; year=1962; title=Letters; venue=Hogarth Press"
  expect tagged(text, ["TY", "AU", "ED", "N1"])
    == "TY BOOK|ED Strachey, J.|N1 (Ed. & Trans.)|TY BOOK|AU Strachey, J."
}

test "Harvard's dates of access, after a comma and in brackets" {
  text = """
    Roe, A. (2020) Cats. London: Verso, viewed 3 May 2021, https://a.org/x.
    Li, K. (2019) ‘Owls’, Nature, 12(3), pp. 1–9 [Accessed 4 May 2021].
    """

  expect style_of(text) == "Harvard"
  expect read(text) == [
    "whole: Roe; year=2020; title=Cats; venue=London: Verso; leftover=viewed 3 May 2021,; url=https://a.org/x",
    "whole: Li; year=2019; title=Owls; venue=Nature; volume=12; issue=3; pages=1–9; leftover=[Accessed 4 May 2021].",
  ]
}

test "names that are joined in German and in French" {
  text = """
    Müller, J. und Li, K. (2001) Katzen. Berlin: Suhrkamp.
    Dupont, M. et Roe, A. (2002) Chats. Paris: Seuil.
    """

  expect style_of(text) == "Harvard" and omissions_in(text) == [false, false]
  expect tagged(text, ["TY"]) == "TY BOOK|TY BOOK"
  expect read(text) == [
    "whole: Müller; Li; year=2001; title=Katzen; venue=Berlin: Suhrkamp",
    "whole: Dupont; Roe; year=2002; title=Chats; venue=Paris: Seuil",
  ]
}

test "dashes repeat an ellipsis among the authors, beside years in each form" {
  text = """
    Roe, A., Poe, B., . . . Zou, H. (2020b). Cats. Nature, 12(3–4), e1234.
    ———. (1900/1953). Dogs. Verso. ftp://a.org/dogs.pdf
    ———. (in press). Owls. Nature.
    """

  expect style_of(text) == "APA" and omissions_in(text) == [true, true, true]
  expect read(text) == [
    "whole: Roe; Poe; Zou; year=2020b; title=Cats; venue=Nature; volume=12; issue=3–4; pages=e1234",
    "whole: Roe@0; Poe@0; Zou@0; year=1900/1953; title=Dogs; venue=Verso; url=ftp://a.org/dogs.pdf",
    "whole: Roe@0; Poe@0; Zou@0; leftover=in press; title=Owls; venue=Nature",
  ]
}

test "a byte order mark, CRLF, tabs and a no-break space change no export" {
  text = """
    References
    1. Roe A. Cats. Lancet.
       2020;395(1):497-506.
    2. Li K. Owls. Lancet. 2022;399(3):10-19.
    """

  expect style_of(text) == "Vancouver" and labels_in(text) == ["1.", "2."]
  expect references.parse(text, styles.all()).heading?.raw(text) == "References"
  expect flags_in(text) == [false, false] and tagged(text, ["TY"]) == "TY JOUR|TY JOUR"

  pasted = "\u{feff}References\r\n"
    + "1.\tRoe A. Cats. Lancet.\r\n"
    + "\t2020;395(1):497-506.\r\n"
    + "2.\tLi\u{a0}K. Owls. Lancet. 2022;399(3):10-19.\r\n"
  expect export_of(pasted) == export_of(text)
}
