// Where a style quotes its titles, one that opens with a quoted sentence ends there.

import ./readings { read, style_of }

test "a quoted title doesn't take in its book's name" {
  text = """
    Achebe, Chinua. Things Fall Apart. Anchor Books, 1994.
    Poe, Edgar. "The Raven." Poems. Norton, 2007.
    Roe, Ann. "The Raven" and Its Readers. Norton, 2010.
    """

  expect style_of(text) == "MLA"
  expect read(text) == [
    "whole: Achebe; title=Things Fall Apart; venue=Anchor Books; year=1994",
    "whole: Poe; title=The Raven; venue=Poems. Norton; year=2007",
    `whole: Roe; title="The Raven" and Its Readers; venue=Norton; year=2010`,
  ]
}
