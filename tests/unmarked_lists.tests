// Lists in which nothing but the text shows where entries start.

import ./readings { read, split, style_of }

const shannon = "C. E. Shannon, “Communication in the presence of noise,” Proc. IRE, vol. 37, no. 1, pp. 10–21, 1949."
const lecun = "Y. LeCun, “Deep learning,” Nature, vol. 521, pp. 436–444, 2015."

test "a book's publisher on a line of its own isn't a work" {
  title = each("Convex Optimization", "Convex Optimization. Part One")
  text = """
    {shannon}
    S. Boyd and L. Vandenberghe, {title}.
    Cambridge, U.K.: Cambridge Univ. Press, 2004.
    {lecun}
    """

  expect style_of(text) == "IEEE"
  expect read(text) == [
    "whole: Shannon; title=Communication in the presence of noise; venue=Proc. IRE; volume=37; issue=1; pages=10–21; year=1949",
    "whole: Boyd; Vandenberghe; title={title}; venue=Cambridge, U.K.: Cambridge Univ. Press; year=2004",
    "whole: LeCun; title=Deep learning; venue=Nature; volume=521; pages=436–444; year=2015",
  ]
}

test "a book that has lost its publisher doesn't take one from the next entry" {
  next = each(
    lecun,
    "Y. LeCun, Deep Learning. Cambridge, MA: MIT Press, 2015.",
    "UNESCO, World Report. Paris: UNESCO, 2004.",
    "Google, “Style guide,” Mountain View, 2020.",
    "Google, Style Guide. Mountain View: Google, 2020.",
  )

  entries: List<Text> = [shannon, "S. Boyd, Convex Optimization.", next]
  expect split(entries.join("\n")) == entries
}
