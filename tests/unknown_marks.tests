// Symbols, a lone "o" or a bracketed word before a whole entry are its label.

import ./readings { labels_in, read, style_of }

test "a work that starts with an unknown mark is found" {
  mark = each("**", "†", "➢ ", "o ")
  other = each("", "• ", mark)
  text = """
    {other}Zou, H. (2005). Nets. Verso.
    {mark}Poe, B. (2021). Dogs. Nature, 12(3), 1–9.
    {other}Zuse, K. (1969). Calculating space. Vieweg.
    """

  expect style_of(text) == "APA"
  expect labels_in(text) == [other.trim(), mark.trim(), other.trim()]
  expect read(text) == [
    "whole: Zou; year=2005; title=Nets; venue=Verso",
    "whole: Poe; year=2021; title=Dogs; venue=Nature; volume=12; issue=3; pages=1–9",
    "whole: Zuse; year=1969; title=Calculating space; venue=Vieweg",
  ]
}

test "so is one whose key has no digit" {
  text = """
    [RFC791] J. Postel, “Internet protocol,” RFC 791, 1981.
    [TLS] E. Rescorla, “The TLS protocol,” RFC 8446, 2018.
    [RFC793] J. Postel, “Transmission control protocol,” RFC 793, 1981.
    """

  expect style_of(text) == "IEEE"
  expect labels_in(text) == ["[RFC791]", "[TLS]", "[RFC793]"]
  expect read(text) == [
    "whole: Postel; title=Internet protocol; venue=RFC 791; year=1981",
    "whole: Rescorla; title=The TLS protocol; venue=RFC 8446; year=2018",
    "whole: Postel; title=Transmission control protocol; venue=RFC 793; year=1981",
  ]
}
