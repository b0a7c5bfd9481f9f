// An edition that matching leaves over is a field, without its "ed.".

import references { Style }
import ./readings { read, read_in, read_with }

test "each style's edition is found, where it isn't in a title or a venue" {
  (style, form) = each(
    ("APA", "Li, K. (2020). Cats. In Dogs (EDITION ed., pp. 1–9)."),
    ("Harvard", "Li, K. (2020) Cats. EDITION edn. London: Verso."),
    ("Harvard", "Li, K. (2020) ‘Cats’, in Dogs. EDITION edn, pp. 1–9."),
    ("MLA", "Li, Kim. Cats. EDITION ed. Verso, 2020."),
    ("MLA", "Li, Kim. Cats. EDITION ed., Verso, 2020."),
    ("Chicago", "Li, Kim. 2020. Cats. EDITION ed. London: Verso."),
    ("IEEE", "K. Li, Cats, EDITION ed. London: Verso, 2020."),
    ("IEEE", "K. Li, “Cats,” in Dogs, EDITION ed., 2020, pp. 1–9."),
    ("Vancouver", "Li K. Cats. EDITION ed. London: Verso; 2020."),
    ("ACM", "Kim Li. 2020. Cats. In Dogs. EDITION ed., 1–9."),
  )

  edition = each("2nd", "3rd rev.", "50th anniversary")
  reading = read_in(style, form.replace("EDITION", edition))
  expect (reading, "{reading};".contains("; edition={edition};"), reading.contains("leftover"))
    == (reading, true, false)
}

test "its other forms" {
  (written, edition) = each(
    ("Rev. ed.", "Rev."),
    ("Rev. and enl. ed.", "Rev. and enl."),
    ("Second Edition.", "Second"),
    ("2nd. ed.", "2nd"),
    ("Norton Critical ed.", "Norton Critical"),
    ("3rd ed., revised.", "3rd ed., revised"),
  )

  expect read_in("MLA", "Li, Kim. Cats. {written} Verso, 2020.")
    == "whole: Li; title=Cats; edition={edition}; venue=Verso; year=2020"
}

test "the style's \"ed.\" shows that a few words are an edition" {
  expect read_in("MLA", "Li, Kim. Cats. 2 ed., Verso, 2020.")
    == "whole: Li; title=Cats; edition=2; venue=Verso; year=2020"
}

test "an edition stays in a title or a venue, and a second is leftover" {
  expect read_in("APA", "Li, K. (2020). Cats (2nd ed.). Verso.")
    == "whole: Li; year=2020; title=Cats (2nd ed.); venue=Verso"
  expect read_in("MLA", "Li, Kim. Cats. 1903. 2nd ed. Rev. ed. Verso, 2020.")
    == "whole: Li; title=Cats; leftover=1903; edition=2nd; leftover=Rev. ed.; venue=Verso; year=2020"
}

test "in a style of my own, other text is leftover unless the pattern says what it holds" {
  (slot, found) = each(
    ("<edition>", "edition=2nd"),
    ("<other:details>", "edition=2nd"),
    ("<other:edition> ed.", "edition=2nd"),
    ("<other> ed.", "leftover=2nd"),
  )

  style = Style.new("mine", :given_family, ["<authors>: <title> ({slot})."])
  expect read_with([style], "Kim Li: Cats (2nd ed.).") == ["whole: Li; title=Cats; {found}"]
}

test "an IEEE book's edition isn't cut between its title and its venue" {
  text = """
    [1] A. Roe, “Cats,” Nature, vol. 5, pp. 1–9, 2015.
    [2] B. Poe, Dogs, 3rd rev. ed. London: Verso, 2020.
    """

  expect read(text)[1] == "whole: Poe; title=Dogs; edition=3rd rev.; venue=London: Verso; year=2020"
}

test "an IEEE book has the edition that a chapter would" {
  edition = each(
    "2nd ed.",
    "Rev. ed.",
    "3rd rev. ed.",
    "Rev. and enl. ed.",
    "2nd enl. ed.",
    "3rd ed., rev.",
    "1st Amer. ed.",
    "50th anniversary ed.",
    "2nd edn.",
    "Second Edition.",
  )

  chapter = read_in("IEEE", "B. Poe, “Cats,” in Dogs, {edition} London: Verso, 2020.")
  field = chapter.split_text("; ").first_where(piece => piece.starts_with("edition="))
    else panic("a chapter has its edition")
  for title in ["Dogs", "Dogs, Cats and Mice", "Life in the U.S."] {
    for publisher in ["London: Verso", "Wiley", "Cambridge, MA: MIT Press"] {
      expect read_in("IEEE", "B. Poe, {title}, {edition} {publisher}, 2020.")
        == "whole: Poe; title={title}; {field}; venue={publisher}; year=2020"
    }
  }
}
