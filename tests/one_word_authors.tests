// Where initials come first, "Li, Kim." isn't taken for an author and the start of a title.

import random
import references { Style }
import references/styles
import ./readings { read, read_in, read_with, style_of }
import ./works { Kind, Manual, Person, Work, cite, random_work, write, write_authors }

const mla_books = """
  Achebe, Chinua. Things Fall Apart. Anchor Books, 1994.
  Morrison, Toni. Beloved. Knopf, 1987.
  Woolf, Virginia. Mrs. Dalloway. Harcourt, 1925.
  """

test "one odd entry doesn't turn a list of MLA books into IEEE" {
  odd = each(
    "Said, Edward. Orientalism. Vintage, 1979, pp. 1-28.",
    "Gibbon, Edward. The Decline and Fall. 3 vols. New York: Modern Library, 1932.",
  )

  text = "{mla_books}\n{odd}"
  expect style_of(text) == "MLA"
  [achebe, morrison, woolf, last] = read(text) else panic("there are four entries")
  expect achebe == "whole: Achebe; title=Things Fall Apart; venue=Anchor Books; year=1994"
  expect morrison == "whole: Morrison; title=Beloved; venue=Knopf; year=1987"
  expect woolf == "whole: Woolf; title=Mrs. Dalloway; venue=Harcourt; year=1925"
  expect not last.starts_with("whole")
}

test "in IEEE, one word is an author only in capitals, or before a title in quotes" {
  text = """
    [1] S. Boyd and L. Vandenberghe, Convex Optimization. Cambridge, U.K.: Cambridge Univ. Press, 2004.
    [2] Plato, Republic. Oxford, U.K.: Oxford Univ. Press, 1993.
    [3] Li, Kim. Cats. Verso, 2020.
    [4] WHO, World Health Statistics. Geneva, Switzerland: WHO Press, 2019.
    [5] World Health Organization, Global Tuberculosis Report. Geneva, Switzerland: WHO Press, 2020.
    [6] Google, “Protocol buffers,” Developer Guide, 2021.
    """

  expect style_of(text) == "IEEE"
  expect read(text) == [
    "whole: Boyd; Vandenberghe; title=Convex Optimization; venue=Cambridge, U.K.: Cambridge Univ. Press; year=2004",
    "misfit: leftover=Plato, Republic. Oxford, U.K.: Oxford Univ. Press, 1993.",
    "misfit: leftover=Li, Kim. Cats. Verso, 2020.",
    "whole: WHO; title=World Health Statistics; venue=Geneva, Switzerland: WHO Press; year=2019",
    "whole: World Health Organization; title=Global Tuberculosis Report; venue=Geneva, Switzerland: WHO Press; year=2020",
    "whole: Google; title=Protocol buffers; venue=Developer Guide; year=2021",
  ]
}

const one_word_names: List<Text> = ["Achebe", "O'Brien", "O’Brien", "Lévi-Strauss", "McCoy", "王"]

// Lines that a book could run on from, or that could tip the choice of style.
const odd_lines: List<Text> = [
  "Said, Edward. Orientalism. Vintage, 1979, pp. 1-28.",
  "Plato, Republic. Oxford, U.K.: Oxford Univ. Press, 1993.",
  "J. Doe, private communication",
  "S. Boyd, Convex Optimization.",
  "Books",
  "Primary Sources",
  "Week 2",
]

// Returns an MLA book by someone called Chinua, among other entries that are mostly in one style.
fn list_with_book(seed: u64) -> Text {
  var rng = random.new(seed)
  manual = if rng.below(2) == 0 { Manual.ieee } else { Manual.all[rng.below(Manual.all.size)] }
  var lines = List.filled_by(rng.below(6), _ => {
    if rng.below(3) == 0 { return odd_lines[rng.below(odd_lines.size)] }
    work = random_work(edit rng, Kind.all[rng.below(Kind.all.size)])
    cite(work, manual)
  })

  family = one_word_names[rng.below(one_word_names.size)]
  people: List<Person> = [Person { family, given: "Chinua", initials: "C." }]
  book = write(Work { ..random_work(edit rng, :book), people }, write_authors(people, :mla), :mla)
  lines.insert(rng.below(lines.size + 1), book)
  match rng.below(3) {
    0 => lines.join("\n")
    1 => lines.join("\n\n")
    else => List.filled_by(lines.size, at => "[{at + 1}] {lines[at]}").join("\n")
  }
}

test "an author's given name is never in a title, whatever else is in the list" {
  set_time_limit(120s)
  for seed in 0..1500 {
    text = list_with_book(u64(seed))
    titles = references.parse(text, styles.all()).entries.filter_map(entry => entry.title())
    expect (if titles.any(title => title.raw(text).contains("Chinua")) { text } else { "" }) == ""
  }
}

test "the rule holds for any one word, in any style that puts initials first" {
  house = Style.new("house", :initials_family, [`<authors>, <title>. <venue>, <year>.`])
  offered = [if each(true, false) { styles.ieee() } else { house }]
  name = each("Plato", "O'Brien", "Lévi-Strauss", "Lévi-\nStrauss", "OpenAI", "Government", "王")
  rest = each(
    "Cats. Verso, 2020.",
    "Cats. Verso, 2020. With a preface.",
    "“Cats” and Dogs. Verso, 2020.",
    "“Cats” and “Dogs”. Verso, 2020.",
    "Chinua. “Cats,” Verso, 2020.",
    "J. Doe, Cats. Verso, 2020.",
  )

  text = "[1] {name}, {rest}\n[2] K. Li, Dogs. Verso, 2020."
  [first, second] = read_with(offered, text) else panic("there are two entries")
  expect first.starts_with("misfit") and second.starts_with("whole")
}

test "capitals, a longer name or a title in quotes still fit" {
  opening = each(
    "UNESCO, Cats.",
    "W3C, Cats.",
    "ISO-IEC, Cats.",
    "ÉNA, Cats.",
    "World Bank, Cats.",
    "K.Li, Cats.",
    "———, Cats.",
    "Lévi-Strauss, “Cats,”",
    "Google, “Why cats?”",
    "Google, “On ‘Cats’ and “Dogs” too,”",
    "Google, ‘Cats.’",
    "OpenAI, J. Doe, “Cats,”",
  )

  expect read_in("IEEE", "{opening} Verso, 2020.").starts_with("whole")
}

test "with no marks, such a book isn't joined to a line above that breaks off" {
  above = each("Books", "Primary Sources", "Research Methods", "J. Doe, private communication")
  book = "Achebe, Chinua. {each("Why?", "Things Fall Apart.")} Anchor Books, 1994."
  titles = read_with([styles.ieee()], "{above}\n{book}").filter(entry => entry.contains("title="))
  expect titles == []
}

test "but a wrap inside a longer family name changes nothing" {
  entry = each("G. García Márquez, Solitude. Verso, 2020.", "K. de la Cruz, Cats. Verso, 2020.")
  wrapped = entry.replace(" Márquez", "\nMárquez").replace(" Cruz", "\nCruz")
  expect read_with([styles.ieee()], wrapped) == [read_in("IEEE", entry)]
}
