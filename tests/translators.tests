// In Chicago, a sentence after the title that credits a translator or an editor gives their names.

import random
import ./readings { read, read_in, style_of }
import ./works { Credit, closed, credits, publishers, titles, write_publisher }

test "a book's translator is neither in its title nor its publisher" {
  text = """
    Foucault, Michel. 1995. Discipline and Punish. Translated by Alan Sheridan. 2nd ed. New York: Vintage.
    Lahiri, Jhumpa. 2016. In Other Words. Translated by Ann Goldstein. New York: Knopf.
    Smith, Adam. 1976. The Wealth of Nations. 5th ed. Edited by Edwin Cannan. Chicago: University of Chicago Press.
    Weber, Max. 1930. The Protestant Ethic. Translated by Talcott Parsons.
    """

  expect style_of(text) == "Chicago"
  expect read(text) == [
    "whole: Foucault; year=1995; title=Discipline and Punish; translator=Sheridan/Alan; edition=2nd; venue=New York: Vintage",
    "whole: Lahiri; year=2016; title=In Other Words; translator=Goldstein/Ann; venue=New York: Knopf",
    "whole: Smith; year=1976; title=The Wealth of Nations; edition=5th; editor=Cannan/Edwin; venue=Chicago: University of Chicago Press",
    "whole: Weber; year=1930; title=The Protestant Ethic; translator=Parsons/Talcott",
  ]
}

const orders: List<List<Text>> = [
  ["Translated"],
  ["Edited"],
  ["edition", "Translated"],
  ["Edited", "edition"],
  ["Edited", "Translated"],
  ["Translated", "edition", "Edited"],
  ["edition", "Edited", "Translated"],
]

fn described(credit: Credit, job: Str) -> Text {
  credit.names.map(name => "; {job}={name}").join("")
    + if credit.leftover == "" { "" } else { "; leftover={credit.leftover}" }
}

// Returns a random book, and how it should be read.
fn credited_book(seed: u64) -> (Text, Text) {
  var rng = random.new(seed)
  title = titles[rng.below(titles.size)]
  var entry = "Li, Kim. 2020. {closed(title)}", expected = "whole: Li; year=2020; title={title}"
  for kind in orders[rng.below(orders.size)] {
    credit = credits[rng.below(credits.size)]
    entry.add(if kind == "edition" { " 2nd ed." } else { " {kind} by {closed(credit.written)}" })
    expected.add(
      if kind == "edition" {
        "; edition=2nd"
      } else {
        described(credit, if kind == "Edited" { "editor" } else { "translator" })
      }
    )
  }

  // With no publisher, a title's second sentence is taken for one, as README.md says.
  if rng.below(3) > 0 or title == "Part one. The early years" {
    publisher = write_publisher(publishers[rng.below(publishers.size)], :chicago)
    entry.add(" {closed(publisher)}")
    expected.add("; venue={publisher}")
  }

  (entry, expected)
}

test "any book reads back with any credits, in any order with its edition" {
  set_time_limit(120s)
  for seed in 0..2000 {
    (entry, expected) = credited_book(u64(seed))
    expect "{entry} {read_in("Chicago", entry)}" == "{entry} {expected}"
  }
}

test "so does an article or a chapter" {
  (rest, fields) = each(
    ("Nature 12 (3): 1–9.", "venue=Nature; volume=12; issue=3; pages=1–9"),
    ("In Dogs, 1–9. London: Verso.", "venue=Dogs; pages=1–9; publisher=London: Verso"),
  )

  credit = credits[each(0..credits.size)]
  expect read_in("Chicago", "Li, Kim. 2020. “Cats.” Translated by {credit.written}. {rest}")
    == "whole: Li; year=2020; title=Cats{described(credit, "translator")}; {fields}"
}

test "a credit after the publisher doesn't pull that into the title" {
  title = each("Cats", "Why do cats purr?")
  rest = "Translated by Ann Goldstein{each(".", " as Dogs. New York: Knopf.")}"
  expect read_in("Chicago", "Li, Kim. 2020. {closed(title)} Paris: Gallimard. {rest}")
    == "partial: Li; year=2020; title={title}; venue=Paris: Gallimard; leftover={rest}"
}
