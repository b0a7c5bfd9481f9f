// Lists in which nothing but the text shows where entries start.

import ./readings { read, split, style_of }
import ./samples { samples }

const shannon = "C. E. Shannon, “Communication in the presence of noise,” Proc. IRE, vol. 37, no. 1, pp. 10–21, 1949."
const lecun = "Y. LeCun, “Deep learning,” Nature, vol. 521, pp. 436–444, 2015."

test "a book's publisher on a line of its own isn't a work" {
  title = each("Convex Optimization", "Convex Optimization. Part One")
  text = """
    {shannon}
    S. Boyd and L. Vandenberghe, {title}.
    Cambridge, U.K.: Cambridge Univ. Press, 2004.
    {lecun}
    """

  expect style_of(text) == "IEEE"
  expect read(text) == [
    "whole: Shannon; title=Communication in the presence of noise; venue=Proc. IRE; volume=37; issue=1; pages=10–21; year=1949",
    "whole: Boyd; Vandenberghe; title={title}; venue=Cambridge, U.K.: Cambridge Univ. Press; year=2004",
    "whole: LeCun; title=Deep learning; venue=Nature; volume=521; pages=436–444; year=2015",
  ]
}

test "a book that has lost its publisher doesn't take one from the next entry" {
  next = each(
    lecun,
    "Y. LeCun, Deep Learning. Cambridge, MA: MIT Press, 2015.",
    "UNESCO, World Report. Paris: UNESCO, 2004.",
    "Google, “Style guide,” Mountain View, 2020.",
    "Google, Style Guide. Mountain View: Google, 2020.",
  )

  entries: List<Text> = [shannon, "S. Boyd, Convex Optimization.", next]
  expect split(entries.join("\n")) == entries
}

// A book or a paper in each style, in the order of `samples`.
fn write_book(style: Size, title: Str, publisher: Str) -> Text {
  match style {
    0 => "Boyd, S., & Li, K. (2004). {title}. {publisher}."
    1 => "Boyd, S. and Li, K. (2004) {title}. {publisher}."
    2 => "Boyd, Stephen, and Kim Li. {title}. {publisher}, 2004."
    3 => "Boyd, Stephen, and Kim Li. 2004. {title}. {publisher}."
    4 => "S. Boyd and K. Li, {title}. {publisher}, 2004."
    5 => "Boyd SP, Li KA. {title}. {publisher}; 2004."
    else =>
      "Stephen Boyd and Kim Li. 2004. {title}. In Proceedings of CHI. 2004. {publisher}, 1–10."
  }
}

test "a book that fits on one line reads the same, whichever sentence a line ends with" {
  set_time_limit(120s)
  style = each(0..samples.size)
  title =
    each("Convex Optimization", "Anthills of the Savannah. A Novel", "DNA. The Secret of Life")
  publisher = each(
    "Knopf",
    "Cambridge, U.K.: Cambridge Univ. Press",
    "Providence, RI: Amer. Math. Soc.",
    "Reading, MA: Addison-Wesley Pub. Co.",
    "New York, NY, USA: Oxford Univ. Press",
    "Washington: Natl. Acad. Press",
  )

  book = write_book(style, title, publisher).replace("..", ".")
  [above, below] = samples[style].plain else panic("there are two plain entries")
  expected = read("{above}\n{book}\n{below}")
  if not expected[1].starts_with("whole") { return }
  for at, byte in book.bytes {
    if byte != ' ' or book[at - 1] != '.' { continue }
    wrapped = "{book[..at]}\n{book[at + 1..]}"
    expect (wrapped, read("{above}\n{wrapped}\n{below}")) == (wrapped, expected)
  }
}

test "an entry after a link is flagged, and a dash doesn't reach over it" {
  text = """
    Adams, J. (2001). Cats and dogs. Animal Studies, 3(2), 10–20. https://doi.org/10.1000/x
    3M Company, Annual report, 2019.
    ———. (2020). Owls at night. Bird Journal, 4(1), 5–9.
    """

  expect style_of(text) == "APA"
  expect read(text) == [
    "whole: Adams; year=2001; title=Cats and dogs; venue=Animal Studies; volume=3; issue=2; pages=10–20; leftover=https://doi.org/10.1000/x",
    "misfit: leftover=3M Company, Annual report, 2019.",
    "whole: unfilled dash; year=2020; title=Owls at night; venue=Bird Journal; volume=4; issue=1; pages=5–9",
  ]
}

test "so is one that starts with its title" {
  text = """
    Achebe, Chinua. "An Image of Africa." Massachusetts Review, vol. 18, no. 4, 1977, pp. 782-94. https://doi.org/10.1000/x
    "Fish of the Sea." Time, 3 May 1999, p. 4.
    Morrison, Toni. Beloved. Knopf, 1987.
    """

  expect style_of(text) == "MLA"
  expect read(text) == [
    "whole: Achebe; title=An Image of Africa; venue=Massachusetts Review; volume=18; issue=4; year=1977; pages=782-94; leftover=https://doi.org/10.1000/x",
    `misfit: leftover="Fish of the Sea." Time, 3 May 1999, p. 4.`,
    "whole: Morrison; title=Beloved; venue=Knopf; year=1987",
  ]
}
