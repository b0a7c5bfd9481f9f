// An entry that lacks a field mustn't take it from the next work, whatever style that's in.

import random
import references { Entry, Span }
import ./readings { built_in, read, read_in, without_label }
import ./works { Kind, Manual, Work, cite, random_whole_entry, random_work, write, write_authors }

const adams = "Adams, J. (2001). Cats. Penguin."
const brown = "Brown, John (2002). Dogs. Nature, 3(2), 10–20."

test "a book doesn't take the volume and pages of a misfit below it" {
  expect read("{adams}\n{brown}")
    == ["whole: Adams; year=2001; title=Cats; venue=Penguin", "misfit: leftover={brown}"]
}

test "nor of one that it's joined to, which flags it" {
  text = each("{adams} {brown}", "1. {adams}\n{brown}\n3. {adams}\n4. {adams}")
  expect read(text)[0] == "partial: Adams; year=2001; title=Cats; venue=Penguin; leftover={brown}"
}

test "two misfits don't make one whole entry" {
  (plain, misfits) = each(
    (
      "Li K. Owls. Lancet. 2020;1:2.",
      "Doe K. Dogs. In preparation.\nRoe, K. Bats. Cell. 2019;3:4.",
    ),
    ("Li, Kim. Owls. Knopf, 1987.", "Roe, Ann. “Bats.” Website.\n“Dogs.” Wikipedia, 2020."),
  )

  entries = read("{plain}\n{misfits}\n{plain}")
  expect entries[1..entries.size - 1].all(entry => entry.starts_with("misfit"))
}

test "a misfit with no last period doesn't take the book below it" {
  expect read("J. Doe, private communication\nK. Li, Cats. London: Verso, 2020.") == [
    "misfit: leftover=J. Doe, private communication",
    "whole: Li; title=Cats; venue=London: Verso; year=2020",
  ]
}

// How the second work follows the first.
type Joint = new_line | same_line | lost_label

// The work as far as the end of its title, as one that's unpublished might be cited.
fn up_to_title(work: Work, entry: Str) -> Text {
  end = (entry.find_bytes(work.title) else panic("it has its title")) + work.title.size
  stop = if work.title.ends_with("?") { "" } else { "." }
  if entry.contains("‘") { return entry[..end] + "’." }
  entry[..end] + stop + if entry.contains("“") { "”" } else { "" }
}

test "an entry that runs on into another work is always flagged" (
  manual: Manual,
  kind: Kind,
  seed: u64,
) {
  set_time_limit(120s)
  var rng = random.new(seed)
  work = random_work(edit rng, kind)
  whole = cite(work, manual)
  for other_manual in Manual.all {
    other = random_work(edit rng, Kind.all[rng.below(Kind.all.size)])
    second = cite(other, other_manual)
    first = if rng.below(3) == 0 { up_to_title(work, whole) } else { whole }
    joint = Joint.all[rng.below(Joint.all.size)]
    text = match joint {
      :new_line => "{first}\n{second}"
      :same_line => "{first} {second}"
      :lost_label => "[1] {first}\n{second}\n[3] {whole}\n[4] {whole}"
    }

    entry = references.parse(text, [built_in(manual)]).entries[0]
    read_as_one = without_label(text, entry)

    // On a line of its own, below a complete entry, the second work is kept apart too.
    if not entry.is_flagged() or (first == whole and joint is :new_line) {
      expect read_as_one == first
    }
  }
}

test "a second work is found after any number of authors" {
  second = "J. A. Doe, ".repeat(2000) + "and K. Li, “Dogs,” Nature, 2020, pp. 1–9."
  expect read("{adams} {second}")[0].starts_with("partial")
}

test "a label before the second work on a line changes nothing" {
  poe = "[2] B. Poe, “Dogs,” Science, vol. 6, pp. 2–8, 2016."
  expect read("[1] A. Roe, “Cats,” Nature, vol. 5, pp. 1–9, 2015. {poe}")
    == ["partial: Roe; title=Cats; venue=Nature; volume=5; pages=1–9; year=2015; leftover={poe}"]
  expect read("[1] A. Roe, “Cats,” in Proc. CHI, 2015. {poe}")
    == ["partial: Roe; title=Cats; venue=Proc. CHI; year=2015; leftover={poe}"]
}

test "nor does a bullet" {
  poe = "• Poe, B. (2021). Dogs. Nature, 12(3), 1–9."
  expect read("• Zou, H. (2005). Nets. Verso. {poe}")
    == ["partial: Zou; year=2005; title=Nets; venue=Verso; leftover={poe}"]
}

const labels: List<Text> = [
  "[2] ",
  "[2]",
  "2. ",
  "2) ",
  "(2) ",
  "2 ",
  "1.2 ",
  "• ",
  "•",
  "- ",
  "-",
  "**",
  "†",
  "➢ ",
  "o ",
  "Ø ",
  "b) ",
  "b. ",
  "iv. ",
  "A2. ",
  "[TLS] ",
  "[RFC 791] ",
  "[Poe et al., 2021] ",
  "» ",
  "[Online] ",
]

fn fields_of(text: Str, entry: Entry) -> List<Str> {
  [entry.year(), entry.title(), entry.venue(), entry.volume(), entry.pages()].map(
    field => field?.raw(text) else ""
  )
}

test "a whole entry never vanishes unflagged into the one before it, whatever its label" (
  manual: Manual,
  seed: u64,
) {
  set_time_limit(120s)
  var rng = random.new(seed)
  offered = [built_in(manual)]
  first = random_whole_entry(edit rng, manual) + ["", "", " https://a.org/x"][rng.below(3)]
  second = random_whole_entry(edit rng, manual)
  alone = references.parse(first, offered).entries[0]
  for label in labels {
    text = first + [" ", "\n"][rng.below(2)] + label + second
    entry = references.parse(text, offered).entries[0]
    expect (text, entry.is_flagged() or entry.span == alone.span) == (text, true)
    expect "{text} {fields_of(text, entry)}" == "{text} {fields_of(first, alone)}"
  }
}

test "nor does a misfit with a label, if it wouldn't without one" {
  second = each("“Protocol buffers,” Google, 2021.", "B. Poe, private communication.", "Handout.")
  label = each("[2]", "•", "(2)")
  first = "A. Roe, “Cats,” Nature, 2015.{each("", " https://a.org/x")}"
  expect read_in("IEEE", "{first} {label} {second}").replace("{label} ", "")
    == read_in("IEEE", "{first} {second}")
}

test "a label or a symbol in a title or a note flags nothing" {
  entry = each(
    "Li K. Studies on cats. 2. Behaviour. Nat. Hum. Behav. 2020;4:1-9.",
    "Li, K. (2020). A reply to J. R. Poe (2019). Verso.",
    "Li, K. (2020). After U.S. v. Nixon (1974). Verso.",
    "Li, K. (2020). Cats • Dogs. Nature, 12(3), 1–9.",
    "Li, K. (2020). Comment on [2] Poe, B. (2019). Nature, 12(3), 1–9.",
    "Li, K. (2020). Cats. Verso. [Online] Available at: https://a.org",
    "Li, K. (2020). Cats. Verso. https://a.org 4 May 2019",
  )

  expect read(entry)[0].starts_with("whole")
}
