// In IEEE and Harvard, a lower-case "in" just after a quoted title isn't part of the venue.

import ./readings { read, style_of }

test "a journal's name doesn't start with the \"in\" before it" {
  text = """
    [1] E. J. Candes, J. Romberg and T. Tao, "Robust uncertainty principles," in IEEE Transactions on Information Theory, vol. 52, no. 2, pp. 489-509, Feb. 2006, doi: 10.1109/TIT.2005.862083.
    [2] A. Adadi and M. Berrada, "Peeking Inside the Black-Box," in IEEE Access, vol. 6, pp. 52138-52160, 2018.
    [3] A. Roe, "Cats," In Vivo, vol. 34, no. 3, pp. 1-9, 2020.
    """

  expect style_of(text) == "IEEE"
  expect read(text) == [
    "whole: Candes; Romberg; Tao; title=Robust uncertainty principles; venue=IEEE Transactions on Information Theory; volume=52; issue=2; pages=489-509; leftover=Feb.; year=2006; leftover=doi: 10.1109/TIT.2005.862083.",
    "whole: Adadi; Berrada; title=Peeking Inside the Black-Box; venue=IEEE Access; volume=6; pages=52138-52160; year=2018",
    "whole: Roe; title=Cats; venue=In Vivo; volume=34; issue=3; pages=1-9; year=2020",
  ]
}

test "nor does it in Harvard" {
  text = "Li, K. (2013) ‘Cats’, in Journal of Cats, 110(3), pp. 5–9."
  expect style_of(text) == "Harvard"
  expect read(text)
    == ["whole: Li; year=2013; title=Cats; venue=Journal of Cats; volume=110; issue=3; pages=5–9"]
}
