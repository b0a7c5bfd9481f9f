import ./references { Style }
import ./styles

fn export_of(text: Str) -> Text { write(text, references.parse(text, styles.all())) }

// The values of the lines with this tag, in all of the records.
fn values(text: Str, tag: Str) -> List<Text> {
  export_of(text)
    .lines()
    .filter_map(line => line.strip_prefix("{tag}  - "))
    .map(value => copy value)
}

// The tests leave out the space that ends an ER line, since editors strip it.
fn closed(records: Str) -> Text { (records + "\n").replace("\nER  -\n", "\nER  - \n") }

test "a syllabus with an unfilled dash, a partial entry and a misfit" {
  text = """
    Week 1: Science
    • ———. (1962). The structure of scientific revolutions. Penguin.
    • Kuhn, T. S. (1977). The essential tension. Penguin. Li, K. (2020). Cats. Verso. https://doi.org/10.1000/cats
    Week 2: Learning
    • Lave, J. (1988). Cognition in practice. Cambridge University Press.
    • Handout
    ER  - \nTY  - BOOK
    """

  expect export_of(text) == closed("""
    TY  - BOOK
    PY  - 1962
    TI  - The structure of scientific revolutions
    PB  - Penguin
    KW  - Week 1: Science
    KW  - check
    N1  - ———. (1962). The structure of scientific revolutions. Penguin.
    ER  -
    TY  - BOOK
    AU  - Kuhn, T. S.
    PY  - 1977
    TI  - The essential tension
    PB  - Penguin
    KW  - Week 1: Science
    KW  - check
    N1  - Kuhn, T. S. (1977). The essential tension. Penguin. Li, K. (2020). Cats. Verso. https://doi.org/10.1000/cats
    ER  -
    TY  - BOOK
    AU  - Lave, J.
    PY  - 1988
    TI  - Cognition in practice
    PB  - Cambridge University Press
    KW  - Week 2: Learning
    ER  -
    TY  - GEN
    KW  - Week 2: Learning
    KW  - check
    N1  - Handout ER - TY - BOOK
    ER  -
    """)
}

expect export_of(each("", " \n", "References\n", "Week 1\nWeek 2: Cats")) == ""

test "only a syllabus's heading is a keyword, and only below it" {
  book = "• Li, K. (2020). Cats. Verso."
  text = "{book}\nWeek 1\nUnit 2\n{book}\n• Week 3\n{book}"
  expect values(text, "TY") == ["BOOK", "BOOK", "GEN", "BOOK"]
  expect values(text, "KW") == ["Unit 2", "Unit 2", "check", "Unit 2"]
}

test "an et al. is the first note, unless the entry is flagged" {
  entry = "Li, K., et al. (2020, May 3). Cats. Verso."
  expect values("{entry}\n———. (n.d.). Dogs.", "N1") == ["et al.", "May 3", "et al.", "n.d."]
  expect values("{entry} Read it.", "N1") == ["{entry} Read it."]
}

test "authors are editors if their own entry says so" {
  (entry, mark) = each(
    ("Li, K., & Doe, J. (Eds.). (2020). Cats. Verso.", "(Eds.)"),
    ("Li, K. and Doe, J. (eds) (2020) Cats. London: Verso.", "(eds)"),
    ("Li, Kim, and Jo Doe, editors. Cats. Verso, 2020.", "editors"),
    ("K. Li and J. Doe, Eds., Cats. London: Verso, 2020.", "Eds."),
    ("Li K, Doe J, editors. Cats. London: Verso; 2020.", "editors"),
    ("Kim Li and Jo Doe (Eds.). 2020. Cats. Verso.", "(Eds.)"),
  )

  expect values(entry, "ED").size == 2 and values(entry, "AU") == []
  expect values(entry, "N1") == [mark]
}

test "and a dash may stand for an editor who was an author above" {
  text = "Li, Kim. 2019. Cats. London: Verso.\n———, ed. 2020. Dogs. London: Verso."
  expect values(text, "AU") == ["Li, Kim"] and values(text, "ED") == ["Li, Kim"]
}

test "a publisher is split at the first colon that a space follows" {
  (venue, place, name) = each(
    ("London:\nVerso: New Left", "London", "Verso: New Left"),
    ("Paris : Seuil", "Paris", "Seuil"),
    ("Re:Press", "", "Re:Press"),
  )

  text = "Li, K. (2020). Cats. {venue}."
  expect values(text, "CY").join("") == place and values(text, "PB") == [name]
  expect values(text, "T2") == []
}

test "the kind is the first that applies" {
  (entry, kind) = each(
    ("Li, K. (2020). Cats. In PROCEEDINGS OF CHI (pp. 1–9).", "CPAPER"),
    ("K. Li, “Cats,” Proc. IRE, vol. 3, pp. 1–9, 2020.", "CPAPER"),
    ("K. Li, “Cats,” in IEEE Conf., 2020.", "CPAPER"),
    ("K. Li, “Cats,” Proc. IRE, vol. 3, no. 1, pp. 1–9, 2020.", "JOUR"),
    ("Li K. Cats. Proc Biol Sci. 2020;3:1-9.", "JOUR"),
    ("Li, K. (2020). Conference cats. Teleconference, 3, 1–9.", "JOUR"),
    ("Li, K. (2020). Cats. In J. Doe (Ed.), Dogs (pp. 1–9).", "CHAP"),
    ("K. Li, “Cats,” in Dogs, 2020.", "CHAP"),
    ("K. Li, “Cats,” in Dogs, vol. 3, 2020.", "JOUR"),
    ("Li, K. (2020). Cats in hats. Dogs in Art, 1–9.", "JOUR"),
    ("Li, Kim. “Cats.” Time, 2020.", "JOUR"),
    ("Li, K. (2020) ‘Cats’, Time.", "JOUR"),
    ("Li, K. (2020). “Cats” and “dogs”. Verso.", "BOOK"),
    ("Li, Kim. Cats. Vol. 1. London: Verso, 2020.", "BOOK"),
  )

  expect (entry, values(entry, "TY")) == (entry, [kind])
}

test "a style of my own has its own quotes, and its own mark for editors" {
  style = Style.new("mine", :given_family, ["<authors> (ed.), «<title>», <venue>."])
  text = "Kim Li (ed.), «Cats», Time."
  expect write(text, references.parse(text, [style]))
    == "TY  - JOUR\nED  - Li, Kim\nTI  - Cats\nT2  - Time\nER  - \n"
}

test "nothing that's pasted starts a line" {
  gap = each(
    "\n",
    "\r",
    "\r\n",
    "\u{b}",
    "\u{c}",
    "\u{1c}",
    "\u{1a}",
    "\u{85}",
    "\u{2028}",
    "\u{2029}",
  )
  expect export_of("1. Handout{gap}ER  - {gap}TY  - BOOK\n2. Notes").replace(" ", "")
    == "TY-GEN\nKW-check\nN1-HandoutER-TY-BOOK\nER-\nTY-GEN\nKW-check\nN1-Notes\nER-\n"
}
