// Where initials come first, "Li, Kim." isn't taken for an author and the start of a title.

import ./readings { read, style_of }

const mla_books = """
  Achebe, Chinua. Things Fall Apart. Anchor Books, 1994.
  Morrison, Toni. Beloved. Knopf, 1987.
  Woolf, Virginia. Mrs. Dalloway. Harcourt, 1925.
  """

test "one odd entry doesn't turn a list of MLA books into IEEE" {
  odd = each(
    "Said, Edward. Orientalism. Vintage, 1979, pp. 1-28.",
    "Gibbon, Edward. The Decline and Fall. 3 vols. New York: Modern Library, 1932.",
  )

  text = "{mla_books}\n{odd}"
  expect style_of(text) == "MLA"
  [achebe, morrison, woolf, last] = read(text) else panic("there are four entries")
  expect achebe == "whole: Achebe; title=Things Fall Apart; venue=Anchor Books; year=1994"
  expect morrison == "whole: Morrison; title=Beloved; venue=Knopf; year=1987"
  expect woolf == "whole: Woolf; title=Mrs. Dalloway; venue=Harcourt; year=1925"
  expect not last.starts_with("whole")
}

test "in IEEE, one word is an author only in capitals, or before a title in quotes" {
  text = """
    [1] S. Boyd and L. Vandenberghe, Convex Optimization. Cambridge, U.K.: Cambridge Univ. Press, 2004.
    [2] Plato, Republic. Oxford, U.K.: Oxford Univ. Press, 1993.
    [3] Li, Kim. Cats. Verso, 2020.
    [4] WHO, World Health Statistics. Geneva, Switzerland: WHO Press, 2019.
    [5] World Health Organization, Global Tuberculosis Report. Geneva, Switzerland: WHO Press, 2020.
    [6] Google, “Protocol buffers,” Developer Guide, 2021.
    """

  expect style_of(text) == "IEEE"
  expect read(text) == [
    "whole: Boyd; Vandenberghe; title=Convex Optimization; venue=Cambridge, U.K.: Cambridge Univ. Press; year=2004",
    "misfit: leftover=Plato, Republic. Oxford, U.K.: Oxford Univ. Press, 1993.",
    "misfit: leftover=Li, Kim. Cats. Verso, 2020.",
    "whole: WHO; title=World Health Statistics; venue=Geneva, Switzerland: WHO Press; year=2019",
    "whole: World Health Organization; title=Global Tuberculosis Report; venue=Geneva, Switzerland: WHO Press; year=2020",
    "whole: Google; title=Protocol buffers; venue=Developer Guide; year=2021",
  ]
}
