// With no marks, a line that breaks off among the authors belongs with the next.

import random
import ./readings { built_in, read, read_with, style_of }
import ./samples { samples }
import ./works { Kind, Manual, Work, random_people, random_work, write, write_authors }

test "a wrap among the authors doesn't make up a work" {
  authors = each("Halpern SD, Ubel\nPA, Caplan AL", "Halpern SD, Ubel PA, Caplan\nAL")
  text = "Bland JM, Altman DG. Measuring agreement. Lancet. 1986;1:307-10.\n"
    + "{authors}. Solid-organ transplantation. N Engl J Med. 2002;347(4):284-7.\n"
    + "Higgins JPT. Measuring inconsistency. BMJ. 2003;327(7414):557-60."

  expect style_of(text) == "Vancouver"
  expect read(text) == [
    "whole: Bland; Altman; title=Measuring agreement; venue=Lancet; year=1986; volume=1; pages=307-10",
    "whole: Halpern; Ubel; Caplan; title=Solid-organ transplantation; venue=N Engl J Med; year=2002; volume=347; issue=4; pages=284-7",
    "whole: Higgins; title=Measuring inconsistency; venue=BMJ; year=2003; volume=327; issue=7414; pages=557-60",
  ]
}

// Entries that might take a line of names for their venue, or for more of it.
fn open_ended(manual: Manual) -> List<Text> {
  match manual {
    :apa => ["Roe, A. (2020). A report.", "Roe, A. (2020). Cats. Erlbaum"]
    :harvard => ["Roe, A. (2020) A report.", "Roe, A. (2020) Cats. London: Verso"]
    :chicago => ["Roe, Ann. 2020. A Report.", "Roe, Ann. 2020. Cats. London: Verso"]
    :acm => ["Ann Roe. 2020. A report.", "Ann Roe. 2020. Cats. Verso, Oxford, U.K."]
    :mla | :ieee | :vancouver => []
  }
}

test "no wraps after the first author change what's read" (manual: Manual, kind: Kind, seed: u64) {
  set_time_limit(120s)
  var rng = random.new(seed)
  count = 2 + rng.below(5)
  people = random_people(edit rng, count)
  work = Work { ..random_work(edit rng, kind), people }
  all_names = write_authors(people, manual)
  first = write_authors(people[..1], manual)
  has_dash = rng.below(5) == 0
  authors = if has_dash { all_names.replace_first(first, "———") } else { all_names }
  names_start = if has_dash { "———".size } else { first.size }
  entry = write(work, authors, manual)

  plain = samples[Int(manual)].plain
  aboves = plain + open_ended(manual)
  above = aboves[rng.below(aboves.size)]
  style = built_in(manual)
  expected = read_with([style], "1. {above}\n2. {entry}\n3. {plain[1]}")
  spaces =
    List.filled_by(authors.size, at => at).filter(at => at >= names_start and authors[at] == ' ')
  for at in spaces {
    var wrapped = "{entry[..at]}\n{entry[at + 1..]}"
    for _ in 0..2 {
      expect (wrapped, read_with([style], "{above}\n{wrapped}\n{plain[1]}")) == (wrapped, expected)
      other = spaces[rng.below(spaces.size)]
      wrapped = "{wrapped[..other]}\n{wrapped[other + 1..]}"
    }
  }
}

test "a heading or a place that only starts like names stays apart" {
  entry = "Kim Li. 2020. Cats. Commun. ACM 13, 6 (June 1970), 377–387."
  above = each(
    "Machine Learning",
    "Ann Roe. 2020. Dogs. ACM Press,\nNew York, NY",
    "Ann Roe. 2020. Dogs.\nMorgan Kaufmann",
  )

  expect read("{above}\n{entry}") == read(above) + read(entry)
}
