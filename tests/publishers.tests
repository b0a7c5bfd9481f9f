// A chapter's or a paper's publisher is a field, and what stands beside it stays leftover.

import references { Style }
import ./readings { read_in, read_with }

// What's read of the text, where it follows a chapter's book.
fn after_book(style: Str, text: Str) -> Text {
  form = match style {
    "APA" => "Li, K. (2020). Cats. In Dogs (pp. 1–9). TEXT."
    "Harvard" => "Li, K. (2020) ‘Cats’, in Dogs. TEXT, pp. 1–9."
    "MLA" => "Li, Kim. “Cats.” Dogs, edited by TEXT, 2020, pp. 1–9."
    "IEEE" => "K. Li, “Cats,” in Dogs, J. Doe, Ed., TEXT, 2020, pp. 1–9."
    "Vancouver" => "Li K. Cats. In: Doe J, editor. Dogs. TEXT; 2020. p. 1–9."
    else => "Kim Li. 2020. Cats. In Dogs, J. Doe (Ed.). TEXT, 1–9."
  }

  shared = [
    "whole: Li", "year=2020", "title=Cats", "venue=Dogs", "pages=1–9", "editor=Doe/J.",
    "editor=Doe/J",
  ]
  read_in(style, form.replace("TEXT", text).replace("..", "."))
    .split_text("; ")
    .filter(piece => not shared.has(piece))
    .join("; ")
}

test "a publisher keeps its abbreviations" {
  name = each(
    "W. W. Norton",
    "Amer. Math. Soc., Providence, RI",
    "Hackett Pub. Co.",
    "U of Mich. P",
    "Wm. B. Eerdmans",
    "Washington, D.C.: Govt. Print. Off., Inc.",
    "Cambridge (MA): MIT Press",
    "Cambridge, Mass.: MIT Press",
    "Ft. Worth, TX: Harcourt",
    "Oxford, OUP",
    "IEEE Computer Society, USA",
    "de Gruyter",
    "3M",
    "100 Flowers Press",
    "Library of Congress",
  )

  expect after_book("ACM", name) == "publisher={name}"
}

test "a series or a meeting in a sentence before it stays leftover" {
  before = each(
    "Lecture Notes in Computer Science, Vol. 1494",
    "Studies in Cats, Vol. I.",
    "Studies in Cats",
    "Studies in Cats: Second Series",
    "5th Annual Meeting, Kinsale, Ireland",
    "Washington, D.C.",
  )

  name = each("Springer-Verlag, London", "Berlin, Germany: Springer", "St. Louis: Mosby")

  // Only a place and its colon show that a sentence starts after such letters.
  if not name.contains(":") and before.ends_with("D.C.") { return }
  expect after_book("ACM", "{before}. {name}") == "leftover={before}; publisher={name}"
}

test "and so do other things beside it" {
  (style, text, found) = each(
    (
      "Vancouver",
      "Proceedings of the 5th Conference; 2002 Apr 3-5; Kinsale, Ireland. Berlin: Springer",
      "leftover=Proceedings of the 5th Conference; 2002 Apr 3-5; Kinsale, Ireland; publisher=Berlin: Springer",
    ),
    (
      "Vancouver",
      "2nd ed. Vol. 2. London: Verso",
      "edition=2nd; leftover=Vol. 2; publisher=London: Verso",
    ),
    ("Harvard", "London: Verso, 2nd edn", "publisher=London: Verso; edition=2nd"),
    (
      "Harvard",
      "London: Verso (Studies in Cats, 12)",
      "publisher=London: Verso; leftover=(Studies in Cats, 12)",
    ),
    (
      "Harvard",
      "Translated by Al Roe. London: Verso",
      "translator=Roe/Al; publisher=London: Verso",
    ),
    ("IEEE", "A. Roe, Trans. London: Verso", "translator=Roe/A.; publisher=London: Verso"),
    ("IEEE", "ser. LNCS, Springer", "leftover=ser. LNCS; publisher=Springer"),
    ("IEEE", "Wiley, ch. 3", "publisher=Wiley; leftover=ch. 3"),
    (
      "ACM",
      "London: Verso. Reprinted with notes",
      "publisher=London: Verso; leftover=Reprinted with notes",
    ),
  )

  expect after_book(style, text) == found
}

test "none of those is a publisher by itself" {
  text = each(
    "Lecture Notes in Computer Science",
    "Studies in Cats 12",
    "Paris, France",
    "Kinsale, 3 May",
    "5th Annual Meeting, Kinsale",
    "(Reprint)",
  )

  expect after_book("ACM", text) == "leftover={text}"
}

test "MLA's editors end at the name after \"and\", or else at the first" {
  (names, found) = each(
    ("Al Roe", "editor=Roe/Al"),
    ("Al Roe, Jr.", "editor=Roe/Al/Jr."),
    ("Al Roe and Jo van Dam", "editor=Roe/Al; editor=van Dam/Jo"),
    ("Al Roe, Bo Poe, and Jo van Dam", "editor=Roe/Al; editor=Poe/Bo; editor=van Dam/Jo"),
    ("Al Roe et al.", "editor=Roe/Al; leftover=et al."),
    ("Al Roe, translated by Bo Poe", "editor=Roe/Al; translator=Poe/Bo"),
    ("Al Roe, 2nd ed., vol. 3", "editor=Roe/Al; edition=2nd; leftover=vol. 3"),
    ("Al Roe, shorter 8th ed.", "editor=Roe/Al; edition=shorter 8th"),
    ("Al Roe, general ed.", "editor=Roe/Al; leftover=general ed."),
    ("Al Roe, introduction by Bo Poe", "editor=Roe/Al; leftover=introduction by Bo Poe"),
    ("Al Roe with Bo Poe", "editor=Roe/Al; leftover=with Bo Poe"),
    ("the author", "leftover=the author"),
  )

  name = each(
    "Verso",
    "Random House",
    "Alfred A. Knopf",
    "Farrar, Straus and Giroux",
    "John Wiley and Sons",
    "Little, Brown",
    "U of Chicago P",
    "New York: Harper & Row",
    "Palgrave Macmillan, Basingstoke",
  )

  expect after_book("MLA", "{names}, {name}") == "{found}; publisher={name}"
}

expect after_book("MLA", "Al Roe and Bo Poe") == "editor=Roe/Al; editor=Poe/Bo"

test "a partial entry's publisher comes only from what the style explains" {
  start = "Li, K. (2020). Cats. In Dogs (pp. 1–9)."
  fields = "partial: Li; year=2020; title=Cats; venue=Dogs; pages=1–9"
  other = "Roe, A. (2021). Owls. In J. Doe (Ed.), Bats (2nd ed., pp. 3–4). Penguin."
  rest = each(other, "Verso. {other}", "Studies in Cats. London: Verso.")
  expect read_in("APA", "{start} {rest}") == "{fields}; leftover={rest}"
  expect after_book("Harvard", "London: Verso, pp. 1–9. {other}")
    .starts_with("partial: Li; publisher=London: Verso; leftover=Roe, A. (2021)")
}

test "a link that's wrapped in its scheme isn't a publisher" {
  expect after_book("APA", "Verso, https:\n//doi.org/10.1000/x") == "publisher=Verso; doi=10.1000/x"
}

test "in a style of my own, <publisher> gives it, and <other> doesn't" {
  (slot, role) = each(("<publisher>", "publisher"), ("<other>", "leftover"))
  style = Style.new("mine", :given_family, ["<authors>: <title>. {slot}, <year>."])
  expect read_with([style], "Kim Li: Cats. London: Verso, 2020.")
    == ["whole: Li; title=Cats; {role}=London: Verso; year=2020"]
}
