// Entries that end in a date, an article's number or a count of pages.

import ./readings { read, style_of }

const anderson = "Anderson, Benedict. 1983. Imagined Communities. London: Verso."
const lamport = "Leslie Lamport. 1978. Time, clocks, and the ordering of events. Commun. ACM 21, 7 (July 1978), 558–565."

test "a newspaper article in Chicago" {
  text = "{anderson}\nManjoo, Farhad. 2017. “Snap Makes a Bet.” New York Times, March 8, 2017."
  expect style_of(text) == "Chicago"
  expect read(text) == [
    "whole: Anderson; year=1983; title=Imagined Communities; venue=London: Verso",
    "whole: Manjoo; year=2017; title=Snap Makes a Bet; venue=New York Times; leftover=March 8, 2017",
  ]
}

test "a numbered article in ACM" {
  cohen = "Sarah Cohen and Werner Nutt. 2007. Deciding equivalences. J. ACM 54, 2, Article 5 (April 2007), 50{each(" ", "\n")}pages."
  text = each("[1] {lamport}\n[2] {cohen}", "{lamport}\n{cohen}")
  expect style_of(text) == "ACM"
  expect read(text) == [
    "whole: Lamport; year=1978; title=Time, clocks, and the ordering of events; venue=Commun. ACM; volume=21; issue=7; leftover=July 1978; pages=558–565",
    "whole: Cohen; Nutt; year=2007; title=Deciding equivalences; venue=J. ACM; volume=54; issue=2; pages=5; leftover=April 2007; leftover=50",
  ]
}
