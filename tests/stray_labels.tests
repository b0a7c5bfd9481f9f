// A label starts an entry even if it doesn't go on from the one above.

import ./readings { labels_in, read, style_of }

test "a work after a gap in the numbers is found, and so is one in a list that counts down" {
  numbers = each([1, 2, 4, 5, 9], [5, 4, 3, 2, 1])
  text = """
    [{numbers[0]}] A. Roe, “Cats,” Nature, vol. 5, pp. 1–9, 2015.
    [{numbers[1]}] B. Poe, “Dogs,” Science, vol. 6, pp. 2–8, 2016.
    [{numbers[2]}] OpenAI, “GPT-4 technical report,” arXiv, 2023.
    [{numbers[3]}] ——, “GPT-4o system card,” arXiv, 2024.
    [{numbers[4]}] “Protocol buffers,” Google, 2021.
    """

  expect style_of(text) == "IEEE"
  expect labels_in(text) == numbers.map(number => "[{number}]")
  expect read(text) == [
    "whole: Roe; title=Cats; venue=Nature; volume=5; pages=1–9; year=2015",
    "whole: Poe; title=Dogs; venue=Science; volume=6; pages=2–8; year=2016",
    "whole: OpenAI; title=GPT-4 technical report; venue=arXiv; year=2023",
    "whole: OpenAI@2; title=GPT-4o system card; venue=arXiv; year=2024",
    "misfit: leftover=“Protocol buffers,” Google, 2021.",
  ]
}

test "a book doesn't take the year and pages of the work after a gap" {
  text = """
    1. Roe A. Cats. Lancet. 2020;395(1):497-
    506. Epub 2020 Mar 3.
    2. Poe B. Dogs. London: Verso; 2020.
    4. World Health Organization. Owls. Lancet. 2019;399(3):10-19.
    """

  expect style_of(text) == "Vancouver"
  expect read(text) == [
    "whole: Roe; title=Cats; venue=Lancet; year=2020; volume=395; issue=1; pages=497-506; leftover=Epub 2020 Mar 3.",
    "whole: Poe; title=Dogs; venue=London: Verso; year=2020",
    "whole: World Health Organization; title=Owls; venue=Lancet; year=2019; volume=399; issue=3; pages=10-19",
  ]
}
