// A date of access is leftover, and the entry reads as it does without it.

import ./readings { read, style_of }

test "a date of access isn't the work's year" {
  text = """
    [1] A. Roe, “Cats,” Nature, vol. 5, pp. 1–9, 2015.
    [2] B. Poe, “Dogs,” Pet Site. Accessed: May 3, 2020. [Online]. Available: https://a.org/x
    [3] K. Li, “Owls,” Nature, 2015, Accessed: May 3, 2020. [Online]. Available: https://a.org/y
    """

  expect style_of(text) == "IEEE"
  expect read(text) == [
    "whole: Roe; title=Cats; venue=Nature; volume=5; pages=1–9; year=2015",
    "misfit: leftover=B. Poe, “Dogs,” Pet Site. Accessed: May 3, 2020. [Online]. Available: https://a.org/x",
    "whole: Li; title=Owls; venue=Nature; year=2015; leftover=Accessed: May 3, 2020. [Online]. Available:; url=https://a.org/y",
  ]
}

test "so a work with no other year is a misfit" {
  (style, whole, undated) = each(
    (
      "MLA",
      "Morrison, Toni. Beloved. Knopf, 1987.",
      "Roe, Ann. “Cats.” Pet Site. Accessed May 3, 2020.",
    ),
    (
      "Vancouver",
      "Li K. Owls. Lancet. 2022;399(3):10-19.",
      "Poe B. Dogs. Pet Site. Accessed 3 May 2020.",
    ),
  )

  text = "{whole}\n{undated}"
  expect style_of(text) == style
  expect read(text) == read(whole) + ["misfit: leftover={undated}"]
}

test "nor is it a volume" {
  text = """
    Zou, H. (2005). Nets. Verso.
    Roe, A. (2018). Cats. Pet Site. Last accessed May 3, 2020. https://a.org/x
    """

  expect style_of(text) == "APA"
  expect read(text) == [
    "whole: Zou; year=2005; title=Nets; venue=Verso",
    "whole: Roe; year=2018; title=Cats; venue=Pet Site; leftover=Last accessed May 3, 2020.; url=https://a.org/x",
  ]
}
