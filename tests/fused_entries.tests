// An entry that lacks a field mustn't take it from the next work, whatever style that's in.

import ./readings { read }

const adams = "Adams, J. (2001). Cats. Penguin."
const brown = "Brown, John (2002). Dogs. Nature, 3(2), 10–20."

test "a book doesn't take the volume and pages of a misfit below it" {
  expect read("{adams}\n{brown}")
    == ["whole: Adams; year=2001; title=Cats; venue=Penguin", "misfit: leftover={brown}"]
}

test "nor of one that it's joined to, which flags it" {
  text = each("{adams} {brown}", "1. {adams}\n{brown}\n3. {adams}\n4. {adams}")
  expect read(text)[0] == "partial: Adams; year=2001; title=Cats; venue=Penguin; leftover={brown}"
}

test "two misfits don't make one whole entry" {
  (plain, misfits) = each(
    (
      "Li K. Owls. Lancet. 2020;1:2.",
      "Doe K. Dogs. In preparation.\nRoe, K. Bats. Cell. 2019;3:4.",
    ),
    ("Li, Kim. Owls. Knopf, 1987.", "Roe, Ann. “Bats.” Website.\n“Dogs.” Wikipedia, 2020."),
  )

  entries = read("{plain}\n{misfits}\n{plain}")
  expect entries[1..entries.size - 1].all(entry => entry.starts_with("misfit"))
}

test "a misfit with no last period doesn't take the book below it" {
  expect read("J. Doe, private communication\nK. Li, Cats. London: Verso, 2020.") == [
    "misfit: leftover=J. Doe, private communication",
    "whole: Li; title=Cats; venue=London: Verso; year=2020",
  ]
}
