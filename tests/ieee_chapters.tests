// An IEEE chapter's venue is its book alone.

import ./readings { read, style_of }

test "a chapter's editors, edition and publisher are leftover" {
  text = """
    [1] L. Stein, “Random patterns,” in Computers and You, J. S. Brake, Ed., New York, NY, USA: Wiley, 1994, pp. 55–70.
    [2] G. O. Young, “Synthetic structure of industrial plastics,” in Plastics, 2nd ed., vol. 3, J. Peters, Ed. New York, NY, USA: McGraw-Hill, 1964, pp. 15–64.
    [3] Y. LeCun, “Efficient backprop,” in Neural Networks, G. Montavon and K.-R. Müller, Eds., Berlin, Germany: Springer, 2012, pp. 9–48.
    [4] K. Li, “Teaching cats,” IEEE Trans. Ed., vol. 3, no. 1, pp. 1–9, 2020.
    """

  expect style_of(text) == "IEEE"
  expect read(text) == [
    "whole: Stein; title=Random patterns; venue=Computers and You; leftover=J. S. Brake; leftover=New York, NY, USA: Wiley; year=1994; pages=55–70",
    "whole: Young; title=Synthetic structure of industrial plastics; venue=Plastics; leftover=2nd ed.; volume=3; leftover=J. Peters; leftover=New York, NY, USA: McGraw-Hill; year=1964; pages=15–64",
    "whole: LeCun; title=Efficient backprop; venue=Neural Networks; leftover=G. Montavon and K.-R. Müller; leftover=Berlin, Germany: Springer; year=2012; pages=9–48",
    "whole: Li; title=Teaching cats; venue=IEEE Trans. Ed.; volume=3; issue=1; pages=1–9; year=2020",
  ]
}
