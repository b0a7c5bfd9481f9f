// A line of dashes above a whole entry is a divider, and doesn't stand for the author above.

import random
import references
import references/styles
import ./layouts { BasicLayout, entry_gap, set_out_entry, wrap }
import ./readings { read, style_of }
import ./works { Manual, random_whole_entry }

const achebe = "Achebe, Chinua. Things Fall Apart. Anchor Books, 1994."

test "a divider doesn't give the books below it to the author above" {
  divider = each("________________", "---", "- vii -", "-- 7 --")
  lines: List<Text> = [
    achebe,
    divider,
    "Morrison, Toni. Beloved. Knopf, 1987.",
    "---. Jazz. Knopf, 1992.",
  ]
  text = lines.join(each("\n", "\n\n"))
  expect style_of(text) == "MLA"
  expect read(text) == [
    "whole: Achebe; title=Things Fall Apart; venue=Anchor Books; year=1994",
    "misfit: leftover={divider}",
    "whole: Morrison; title=Beloved; venue=Knopf; year=1987",
    "whole: Morrison@2; title=Jazz; venue=Knopf; year=1992",
  ]
}

test "a dash with a period does, even on a line of its own" {
  expect read("{achebe}\n---.\nArrow of God. Anchor Books, 1964.") == [
    "whole: Achebe; title=Things Fall Apart; venue=Anchor Books; year=1994",
    "whole: Achebe@0; title=Arrow of God; venue=Anchor Books; year=1964",
  ]
}

const dividers: List<Text> = [
  "________________", "---", "--", "———", "—", "─────", "- - - -", "_ _ _", "- vii -", "-- 7 --",
  "—XII—", "---\n---",
]

test "dividers are flagged, and change no entry beside them" (
  manual: Manual,
  layout: BasicLayout,
  seed: u64,
) {
  set_time_limit(120s)
  var rng = random.new(seed), plain = List<Text>(), divided = List<Text>(), added = List<Text>()
  width = [40, 70][rng.below(2)]
  dagger = if layout is :flush { each("", "†") } else { "" }
  for index in 0..4 {
    if rng.below(2) == 0 {
      divider = dividers[rng.below(dividers.size)]
      divided.push(divider)
      added.extend(divider.lines().map(line => "misfit: leftover={line}"))
    }

    link = ["", " https://a.org/x", " https://a.org/x-"][rng.below(3)]
    entry = random_whole_entry(edit rng, manual) + link
    lines = if layout is :flush { dagger + entry } else { wrap(entry, width) }
    plain.push(set_out_entry(lines, index, layout))
    divided.push(plain[index])
  }

  gap = entry_gap(layout)
  text = divided.join(gap)
  entries = read(text)
  expect (text, entries.filter(entry => not added.has(entry))) == (text, read(plain.join(gap)))
  expect entries.filter(entry => added.has(entry)) == added
}

test "nor does one credit a work that breaks off, or doesn't fit, to anyone else" {
  work = each(
    "|Morrison, Toni. Beloved, 1987.",
    "Morrison, Toni.|Beloved. A Novel. Knopf, 1987.",
    "Morrison, Toni, and|Bo Poe. Beloved. Knopf, 1987.",
    "Morrison, Toni,|Bo Poe, and Al Roe. Beloved. Knopf, 1987.",
  )

  text = "{achebe}\n{work.replace("|", "\n{each("_____", "- vii -")}\n").trim()}"
  entries = references.parse(text, [styles.mla()]).entries
  expect (text, entries[1..].flat_map(entry => entry.authors)) == (text, [])
}

test "nor one by an organization that only fits in part" {
  expect read("{achebe}\n_____\nUNESCO. Cats. Verso, 1990. Print.")[2]
    == "partial: UNESCO; title=Cats; venue=Verso; year=1990; leftover=Print."
}

test "a dash with no period is still the author of a title that's wrapped below it" {
  title = each("\nArrow of God", "\n    Arrow of God. A Novel")
  text = "{achebe.replace(" Anchor", "\n    Anchor")}\n———{title}. Anchor Books, 1964."
  expect read(text)[1].starts_with("whole: Achebe@0; title=Arrow of God")
}

test "and one that's wrapped in a title stays there" {
  text = "1. {achebe}\n2. Roe, Ann. Cats|—|A Life. Part One. Verso, 2020.\n3. {achebe}"
  expect read(text.replace("|", "\n")).map(entry => copy entry.cut(';').0)
    == ["whole: Achebe", "whole: Roe", "whole: Achebe"]
}

test "blank lines mark the entries even if each is beside a divider" {
  chapter = "Li, K. (2020). Cats. In Pets (pp. 1–9).\nW. W. Norton. https://a.org/x"
  expect read("{chapter}\n\n-----\n\n{chapter}") == [
    read("1. {chapter}\n2. {chapter}")[0],
    "misfit: leftover=-----",
    read("{chapter}\n\n{chapter}")[1],
  ]
}

test "an entry's last number is kept above one" {
  text = "1. {achebe}\n2. Morrison, Toni. Beloved. Knopf,|1987\n_____\n3. {achebe}"
  expect read(text.replace("|", "\n")) == read(text.replace("|", " "))
}
