// An entry fits with or without its last period, whichever its pattern has.

import references { Style }
import ./readings { read_with }

fn house(pattern: Str) -> Style { Style.new("house", :family_comma_initials, [pattern]) }

test "a pattern with no closing period fits an entry that has one" {
  style = house("<authors>. (<year>). <title>. <venue>, <volume>")
  text = "Smith, J. (2020). Cats. Nature, 3\nDoe, K. (2021). Dogs. Science, 4."
  expect read_with([style], text) == [
    "whole: Smith; year=2020; title=Cats; venue=Nature; volume=3",
    "whole: Doe; year=2021; title=Dogs; venue=Science; volume=4",
  ]
}
