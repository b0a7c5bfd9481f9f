// In IEEE and Harvard, a lower-case "in" just after a quoted title isn't part of the venue.

import random
import ./readings { read, read_in, style_of }
import ./works { Manual, cite, random_work, write, write_authors }

test "a journal's name doesn't start with the \"in\" before it" {
  text = """
    [1] E. J. Candes, J. Romberg and T. Tao, "Robust uncertainty principles," in IEEE Transactions on Information Theory, vol. 52, no. 2, pp. 489-509, Feb. 2006, doi: 10.1109/TIT.2005.862083.
    [2] A. Adadi and M. Berrada, "Peeking Inside the Black-Box," in IEEE Access, vol. 6, pp. 52138-52160, 2018.
    [3] A. Roe, "Cats," In Vivo, vol. 34, no. 3, pp. 1-9, 2020.
    """

  expect style_of(text) == "IEEE"
  expect read(text) == [
    "whole: Candes; Romberg; Tao; title=Robust uncertainty principles; venue=IEEE Transactions on Information Theory; volume=52; issue=2; pages=489-509; leftover=Feb.; year=2006; doi=10.1109/TIT.2005.862083",
    "whole: Adadi; Berrada; title=Peeking Inside the Black-Box; venue=IEEE Access; volume=6; pages=52138-52160; year=2018",
    "whole: Roe; title=Cats; venue=In Vivo; volume=34; issue=3; pages=1-9; year=2020",
  ]
}

test "nor does it in Harvard" {
  text = "Li, K. (2013) ‘Cats’, in Journal of Cats, 110(3), pp. 5–9."
  expect style_of(text) == "Harvard"
  expect read(text)
    == ["whole: Li; year=2013; title=Cats; venue=Journal of Cats; volume=110; issue=3; pages=5–9"]
}

test "any article reads the same with an \"in\" as without" {
  set_time_limit(120s)
  (name, manual, close) = each(("IEEE", Manual.ieee, "” "), ("Harvard", Manual.harvard, "’, "))
  var rng = random.new(1)
  for _ in 0..300 {
    work = random_work(edit rng, :article)
    plain = cite(work, manual)
    entry = plain.replace(close, close + "in ")
    expect entry != plain
    expect "{entry} {read_in(name, entry)}" == "{entry} {read_in(name, plain)}"
  }
}

// Each way in which the two styles go on from a quoted title, with a % for the "in" and the venue.
const forms: List<(Text, Text)> = [
  ("IEEE", "K. Li, “Cats,” %, 2020."),
  ("IEEE", "K. Li, “Why?” %, vol. 3, no. 1, 2020."),
  ("IEEE", "K. Li, “Cats,” %, no. 1, pp. 1–9, May 2020."),
  ("IEEE", "K. Li, “Cats,” %, vol. 3, 2020, pp. 1–9."),
  ("IEEE", "K. Li, “Cats.” %, 2020."),
  ("Harvard", "Li, K. (2020) ‘Cats’, %."),
  ("Harvard", "Li, K. (2020) ‘Cats’, %, 3, pp. 1–9."),
  ("Harvard", "Li, K. (2020) ‘Why?’, %, 3(1), article 5."),
  ("Harvard", "Li, K. (2020) ‘Cats’, %, 8 March, p. 4."),
  ("Harvard", "Li, K. (2020) ‘Cats.’ %."),
]

test "whatever the venue starts with, and whatever follows it" {
  (name, form) = forms[each(0..forms.size)]
  venue = each(
    "Nature",
    "In Vivo",
    "eLife",
    "3 Biotech",
    "2019 5th International Conference on Cats",
    "“Big” Data",
    "Available Light",
  )

  reading = read_in(name, form.replace("%", "{each("in", "in:")} {venue}")) + ";"
  expect reading.starts_with("whole") and reading.contains("; venue={venue};")
}

test "any other \"in\" stays in the venue" {
  (name, entry, venue) = each(
    ("IEEE", "K. Li, “Cats,” In Vivo, no. 1, 2020.", "In Vivo"),
    ("IEEE", "K. Li, “Cats,” in-Training, vol. 3, no. 1, 2020.", "in-Training"),
    ("Harvard", "Li, K. (2020) ‘Cats’, In Vivo, 34, pp. 1–9.", "In Vivo"),
    ("Harvard", "Li, K. (2020) Cats. in Focus Press.", "in Focus Press"),
    ("MLA", "Li, Kim. “Cats.” in silico Plants, vol. 3, 2020.", "in silico Plants"),
  )

  expect "{read_in(name, entry)};".contains("; venue={venue};")
}
