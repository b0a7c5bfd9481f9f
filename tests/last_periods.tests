// An entry fits with or without its last period, whichever its pattern has.

import references { Style }
import ./readings { read_with }

fn house(pattern: Str) -> Style { Style.new("house", :family_comma_initials, [pattern]) }

test "a pattern with no closing period fits an entry that has one" {
  style = house("<authors>. (<year>). <title>. <venue>, <volume>")
  text = "Smith, J. (2020). Cats. Nature, 3\nDoe, K. (2021). Dogs. Science, 4."
  expect read_with([style], text) == [
    "whole: Smith; year=2020; title=Cats; venue=Nature; volume=3",
    "whole: Doe; year=2021; title=Dogs; venue=Science; volume=4",
  ]
}

// How a pattern ends, and how an entry does to match.
const endings: List<(Text, Text)> = [
  ("<title>", "Cats"),
  (`"<title>"`, "“Cats”"),
  ("<title>. <venue>", "Cats. Nature"),
  ("<title>.[ <venue>]", "Cats. Nature"),
  ("<title>. <venue>, <volume>", "Cats. Nature, 4"),
  ("<title>. <venue>, <volume>(<issue>)", "Cats. Nature, 4(2)"),
  ("<title>. <venue>[, <volume>][, <pages>]", "Cats. Nature, 4, 1–9"),
  ("<title>. <venue>[, <pages>.|, vol. <volume>]", "Cats. Nature, vol. 4"),
  ("<title>. <venue> (<year>)", "Cats. Nature (2020)"),
  ("<title>. <venue>, <other> ed", "Cats. Verso, 2nd ed"),
]

test "a last period changes no field, however the pattern ends" {
  (pattern, ending) = endings[each(0..endings.size)]
  note = each("", " https://a.org", " Accessed 4 May 2019.")

  // Without a period before it, "Accessed" is just one more word of a title.
  period = if note.contains("Accessed") { "." } else { each("", ".") }
  closed = house("<authors>. {pattern}.")
  open = house("<authors>. {pattern}")
  entry = "Li, K. {ending}.{note}"
  expected = read_with([closed], "{entry}\n{entry}")
  expect expected.size == 2 and expected.all(reading => reading.starts_with("whole"))
  expect read_with([each(open, closed)], "Li, K. {ending}{period}{note}\n{entry}") == expected
}

test "a period that isn't the last doesn't end such a pattern" {
  entry = "Li, K. Cats, {each("4.5", "4. Read it.")}"
  expect read_with([house("<authors>. <title>, <volume>")], entry) == ["misfit: leftover={entry}"]
}

test "the last period is leftover if the pattern has none at all" {
  expect read_with([house("<authors> (<year>) <title>, <pages>")], "Li, K. (2020) Cats, 1–9.")
    == ["whole: Li; year=2020; title=Cats; pages=1–9; leftover=."]
}
