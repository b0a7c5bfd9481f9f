// A label starts an entry even if it doesn't go on from the one above.

import random
import ./layouts { wrap }
import ./readings { labels_in, read, style_of }
import ./works { Manual, random_whole_entry }

test "a work after a gap in the numbers is found, and so is one in a list that counts down" {
  numbers = each([1, 2, 4, 5, 9], [5, 4, 3, 2, 1])
  text = """
    [{numbers[0]}] A. Roe, “Cats,” Nature, vol. 5, pp. 1–9, 2015.
    [{numbers[1]}] B. Poe, “Dogs,” Science, vol. 6, pp. 2–8, 2016.
    [{numbers[2]}] OpenAI, “GPT-4 technical report,” arXiv, 2023.
    [{numbers[3]}] ——, “GPT-4o system card,” arXiv, 2024.
    [{numbers[4]}] “Protocol buffers,” Google, 2021.
    """

  expect style_of(text) == "IEEE"
  expect labels_in(text) == numbers.map(number => "[{number}]")
  expect read(text) == [
    "whole: Roe; title=Cats; venue=Nature; volume=5; pages=1–9; year=2015",
    "whole: Poe; title=Dogs; venue=Science; volume=6; pages=2–8; year=2016",
    "whole: OpenAI; title=GPT-4 technical report; venue=arXiv; year=2023",
    "whole: OpenAI@2; title=GPT-4o system card; venue=arXiv; year=2024",
    "misfit: leftover=“Protocol buffers,” Google, 2021.",
  ]
}

test "a book doesn't take the year and pages of the work after a gap" {
  text = """
    1. Roe A. Cats. Lancet. 2020;395(1):497-
    506. Epub 2020 Mar 3.
    2. Poe B. Dogs. London: Verso; 2020.
    4. World Health Organization. Owls. Lancet. 2019;399(3):10-19.
    """

  expect style_of(text) == "Vancouver"
  expect read(text) == [
    "whole: Roe; title=Cats; venue=Lancet; year=2020; volume=395; issue=1; pages=497-506; leftover=Epub 2020 Mar 3.",
    "whole: Poe; title=Dogs; venue=London: Verso; year=2020",
    "whole: World Health Organization; title=Owls; venue=Lancet; year=2019; volume=399; issue=3; pages=10-19",
  ]
}

type Numbering = gaps | counting_down | unordered

// Each holds a year, and fits none of the styles.
const misfits: List<Text> = ["“Fish of the Sea.” Time, 1999.", "2019 annual report.", "eBay, 2021."]

const closings: List<Text> = ["", "", " https://a.org/x", " doi:10.1000/x. Accessed 4 May 2019."]

fn with_labels(labels: [Text], entries: [Text], width: Int) -> Text {
  List.filled_by(entries.size, at => wrap("{labels[at]} {entries[at]}", width)).join("\n")
}

test "a list reads the same however it's numbered" (
  manual: Manual,
  numbering: Numbering,
  seed: u64,
) {
  set_time_limit(120s)
  var rng = random.new(seed)
  var entries = List.filled_by(4, _ => {
    random_whole_entry(edit rng, manual) + closings[rng.below(closings.size)]
  })

  entries.push(misfits[rng.below(misfits.size)])
  (open, close) = [("[", "]"), ("", "."), ("(", ")"), ("", ")")][rng.below(4)]
  labels = List.filled_by(entries.size, at => {
    number = match numbering {
      :gaps => 1 + 3 * at + rng.below(3)
      :counting_down => entries.size - at
      :unordered => rng.below(999)
    }

    "{open}{number}{close}"
  })

  text = with_labels(labels, entries, [40, 70, 1000][rng.below(3)])
  in_order = with_labels(List.filled_by(entries.size, at => "[{at + 1}]"), entries, 1000)
  expect (text, labels_in(text), read(text)) == (text, labels, read(in_order))
}

test "a wrapped ending that starts with a number stays with its entry" {
  (label, entry) = each(
    (".", "Roe A. Cats. London: Verso; 2020. p.|12. Reprinted 2021."),
    (".", "Roe A. Cats. London: Verso; 2020.|1999. Reprinted 2021."),
    (".", "Roe A. Cats. London: Verso; 2020.|12. Accessed 4 May 2019."),
    (".", "Roe A. Cats.|7. Society and Culture. A study. London: Verso; 2020."),
    (".", "Roe A. Cats. London: Verso; 2020.|7) Reprinted 2021."),
    ("", "Roe A. Cats. London: Verso; 2020.|7 May 2021."),
  )

  other = "Li K. Owls. Lancet. 2022;399(3):10-19."
  text = "1{label} {other}\n2{label} {entry}\n3{label} {other}"
  expect read(text.replace("|", "\n")) == read(text.replace("|", " "))
}
