// A line of dashes above a whole entry is a divider, and doesn't stand for the author above.

import ./readings { read, style_of }

const achebe = "Achebe, Chinua. Things Fall Apart. Anchor Books, 1994."

test "a divider doesn't give the books below it to the author above" {
  divider = each("________________", "---", "- vii -", "-- 7 --")
  lines: List<Text> = [
    achebe,
    divider,
    "Morrison, Toni. Beloved. Knopf, 1987.",
    "---. Jazz. Knopf, 1992.",
  ]
  text = lines.join(each("\n", "\n\n"))
  expect style_of(text) == "MLA"
  expect read(text) == [
    "whole: Achebe; title=Things Fall Apart; venue=Anchor Books; year=1994",
    "misfit: leftover={divider}",
    "whole: Morrison; title=Beloved; venue=Knopf; year=1987",
    "whole: Morrison@2; title=Jazz; venue=Knopf; year=1992",
  ]
}

test "a dash with a period does, even on a line of its own" {
  expect read("{achebe}\n---.\nArrow of God. Anchor Books, 1964.") == [
    "whole: Achebe; title=Things Fall Apart; venue=Anchor Books; year=1994",
    "whole: Achebe@0; title=Arrow of God; venue=Anchor Books; year=1964",
  ]
}
