// A dash that has other names beside it stands for one author.

import references
import references/styles
import ./readings { read, style_of }

test "a dash beside a name doesn't repeat the other authors above" {
  (first, omits) = each(("Tilly, Charles.", false), ("Tilly, Charles, et al.", true))
  text = """
    {first} 1978. From Mobilization to Revolution. Reading, MA: Addison-Wesley.
    ———, and Sidney Tarrow. 2007. Contentious Politics. Boulder: Paradigm.
    ———, and Lesley Wood. 2009. Social Movements. Boulder: Paradigm.
    ———. 2012. Movements Today. Boulder: Paradigm.
    """

  expect style_of(text) == "Chicago"
  expect read(text) == [
    "whole: Tilly; year=1978; title=From Mobilization to Revolution; venue=Reading, MA: Addison-Wesley",
    "whole: Tilly@0; Tarrow; year=2007; title=Contentious Politics; venue=Boulder: Paradigm",
    "whole: Tilly@0; Wood; year=2009; title=Social Movements; venue=Boulder: Paradigm",
    "whole: Tilly@0; Wood@2; year=2012; title=Movements Today; venue=Boulder: Paradigm",
  ]

  expect references.parse(text, styles.all()).entries.map(entry => entry.omits_authors)
    == [omits, false, false, false]
}
