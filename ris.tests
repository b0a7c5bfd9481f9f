import ./references { Style }
import ./styles
import ./tests/readings { export_of }

// The values of the lines with this tag, in all of the records.
fn values(text: Str, tag: Str) -> List<Text> {
  export_of(text)
    .lines()
    .filter_map(line => line.strip_prefix("{tag}  - "))
    .map(value => copy value)
}

// The tests leave out the space that ends an ER line, since editors strip it.
fn with_end_spaces(records: Str) -> Text { (records + "\n").replace("\nER  -\n", "\nER  - \n") }

test "APA, with a wrapped DOI" {
  text = """
    References

    Bandura, A. (1977). Self-efficacy: Toward a unifying theory of behavioral
        change. Psychological Review, 84(2), 191–215. https://doi.org/10.1037/0033-
        295X.84.2.191
    Dillard, J. P. (2020). Currents in the study of persuasion. In M. B. Oliver &
        J. Bryant (Eds.), Media effects (4th ed., pp. 115–129). Routledge.
    """

  expect references.parse(text, styles.all()).entries.all(entry => entry.leftover() == [])
  expect export_of(text) == with_end_spaces("""
    TY  - JOUR
    AU  - Bandura, A.
    PY  - 1977
    TI  - Self-efficacy: Toward a unifying theory of behavioral change
    T2  - Psychological Review
    VL  - 84
    IS  - 2
    SP  - 191–215
    DO  - 10.1037/0033-295X.84.2.191
    ER  -
    TY  - CHAP
    AU  - Dillard, J. P.
    ED  - Oliver, M. B.
    ED  - Bryant, J.
    PY  - 2020
    TI  - Currents in the study of persuasion
    T2  - Media effects
    ET  - 4th
    SP  - 115–129
    PB  - Routledge
    ER  -
    """)
}

test "Chicago, where a dash repeats the name and not the mark of an editor" {
  text = """
    D’Agata, John, ed. 2016. The Making of the American Essay. Minneapolis: Graywolf Press.
    ———. 2010. About a Mountain. New York: Norton.
    Foucault, Michel. 1995. Discipline and Punish. Translated by Alan Sheridan. 2nd ed. New York: Vintage.
    """

  expect references.parse(text, styles.all()).entries[0].authors[0].family.raw(text) == "D’Agata"
  expect export_of(text) == with_end_spaces("""
    TY  - BOOK
    ED  - D’Agata, John
    PY  - 2016
    TI  - The Making of the American Essay
    CY  - Minneapolis
    PB  - Graywolf Press
    N1  - ed.
    ER  -
    TY  - BOOK
    AU  - D’Agata, John
    PY  - 2010
    TI  - About a Mountain
    CY  - New York
    PB  - Norton
    ER  -
    TY  - BOOK
    AU  - Foucault, Michel
    A4  - Sheridan, Alan
    PY  - 1995
    TI  - Discipline and Punish
    ET  - 2nd
    CY  - New York
    PB  - Vintage
    ER  -
    """)
}

test "Vancouver" {
  text = """
    1. Huang C, Ware JE Jr, et al. Clinical features. Lancet. 2020 Feb 15;395(10223):497-506. doi: 10.1016/S0140-6736(20)30183-5. PMID: 31986264.
    2. Meltzer PS. Chromosome alterations. In: Vogelstein B, Kinzler KW, editors. The genetic basis of human cancer. St. Louis: Mosby; 2002. p. 93-113.
    """

  expect export_of(text) == with_end_spaces("""
    TY  - JOUR
    AU  - Huang, C
    AU  - Ware, JE, Jr
    PY  - 2020
    TI  - Clinical features
    T2  - Lancet
    VL  - 395
    IS  - 10223
    SP  - 497-506
    DO  - 10.1016/S0140-6736(20)30183-5
    N1  - et al.
    N1  - Feb 15
    N1  - PMID: 31986264.
    ER  -
    TY  - CHAP
    AU  - Meltzer, PS
    ED  - Vogelstein, B
    ED  - Kinzler, KW
    PY  - 2002
    TI  - Chromosome alterations
    T2  - The genetic basis of human cancer
    SP  - 93-113
    CY  - St. Louis
    PB  - Mosby
    ER  -
    """)
}

// Each record on one line, as "TY BOOK|AU Li, K.".
fn summaries(records: Str) -> List<Text> {
  records.trim_suffix("\nER  - \n")
    .split_text("\nER  - \n")
    .map(record => record.replace("  - ", " ").replace("\n", "|"))
}

test "Harvard" {
  text = """
    Jones, P. (2018) ‘Sensing the city’, in Proceedings of the 2018 CHI Conference. New York: ACM, pp. 1–12.
    Li, K. (2013) ‘Cats’, Proceedings of the National Academy of Sciences, 110(3), pp. 5–9.
    NHS (2021) Vitamin D. Available at: https://www.nhs.uk/conditions/
    vitamins-and-minerals/vitamin-d/ (Accessed: 3 March 2022).
    """

  expect summaries(export_of(text)) == [
    "TY CPAPER|AU Jones, P.|PY 2018|TI Sensing the city|T2 Proceedings of the 2018 CHI Conference|SP 1–12|CY New York|PB ACM",
    "TY JOUR|AU Li, K.|PY 2013|TI Cats|T2 Proceedings of the National Academy of Sciences|VL 110|IS 3|SP 5–9",
    "TY ELEC|AU NHS|PY 2021|TI Vitamin D|UR https://www.nhs.uk/conditions/vitamins-and-minerals/vitamin-d/|N1 Available at:|N1 (Accessed: 3 March 2022).",
  ]
}

test "MLA" {
  text = """
    Harris, Muriel. "Talk to Me." A Tutor's Guide, edited by Ben Rafoth and Jo van Dam, Farrar, Straus and Giroux, 2000, pp. 24-34.
    Marx, Karl. Capital. Translated by Ben Fowkes. Vol. 1. London: Penguin, 1976.
    Weber, Max. Essays in Sociology. 1922. Edited and translated by Hans Gerth. Rev. ed. Oxford UP, 1946.
    """

  expect summaries(export_of(text)) == [
    "TY CHAP|AU Harris, Muriel|ED Rafoth, Ben|ED van Dam, Jo|PY 2000|TI Talk to Me|T2 A Tutor's Guide|SP 24-34|PB Farrar, Straus and Giroux",
    "TY BOOK|AU Marx, Karl|A4 Fowkes, Ben|PY 1976|TI Capital|VL 1|CY London|PB Penguin",
    "TY BOOK|AU Weber, Max|ED Gerth, Hans|PY 1946|TI Essays in Sociology|ET Rev.|PB Oxford UP|N1 1922",
  ]
}

test "IEEE" {
  text = """
    [1] Y. LeCun, “Efficient backprop,” in Neural Networks, 2nd ed., G. Montavon and K.-R. Müller, Eds. Berlin, Germany: Springer, 2012, pp. 9–48, doi: 10.1007/978-3-642-35289-8_3.
    [2] Y. Lecun, “Gradient-based learning,” in Proceedings of the IEEE, vol. 86, no. 11, pp. 2278-2324, 1998.
    [3] K. He, “Deep residual learning,” 2016 IEEE Conference on Computer Vision, 2016, pp. 770-778.
    [4] A. Adadi, “Peeking inside,” in IEEE Access, vol. 6, pp. 52138-52160, 2018.
    [5] G. O. Young, “Synthetic structure,” in Plastics, vol. 3, J. Peters, Ed. New York, NY, USA: McGraw-Hill, 1964, pp. 15–64.
    """

  expect summaries(export_of(text)) == [
    "TY CHAP|AU LeCun, Y.|ED Montavon, G.|ED Müller, K.-R.|PY 2012|TI Efficient backprop|T2 Neural Networks|ET 2nd|SP 9–48|CY Berlin, Germany|PB Springer|DO 10.1007/978-3-642-35289-8_3",
    "TY JOUR|AU Lecun, Y.|PY 1998|TI Gradient-based learning|T2 Proceedings of the IEEE|VL 86|IS 11|SP 2278-2324",
    "TY CPAPER|AU He, K.|PY 2016|TI Deep residual learning|T2 2016 IEEE Conference on Computer Vision|SP 770-778",
    "TY JOUR|AU Adadi, A.|PY 2018|TI Peeking inside|T2 IEEE Access|VL 6|SP 52138-52160",
    "TY CHAP|AU Young, G. O.|ED Peters, J.|PY 1964|TI Synthetic structure|T2 Plastics|VL 3|SP 15–64|CY New York, NY, USA|PB McGraw-Hill",
  ]
}

test "ACM, with a series" {
  text = """
    David Harel. 1998. Statecharts in use. In Lectures on Embedded Systems, Grzegorz Rozenberg and Frits W. Vaandrager (Eds.). Lecture Notes in Computer Science, Vol. 1494. Springer-Verlag, London, 368–394.
    """

  expect summaries(export_of(text)) == [
    "TY CHAP|AU Harel, David|ED Rozenberg, Grzegorz|ED Vaandrager, Frits W.|PY 1998|TI Statecharts in use|T2 Lectures on Embedded Systems|SP 368–394|PB Springer-Verlag, London|N1 Lecture Notes in Computer Science, Vol. 1494",
  ]
}

test "a style of my own, with translators, editors and an edition" {
  style = Style.new("mine", :given_family, [
    "<authors> (<year>): <title>; trans. <translators>; ed. <editors>; <edition>; <venue>.",
  ])

  text = "Italo Calvino (1974): Invisible Cities; trans. William Weaver; ed. Jo Doe and Al Roe; 2nd ed.; Harcourt."
  expect summaries(write(text, references.parse(text, [style]))) == [
    "TY BOOK|AU Calvino, Italo|ED Doe, Jo|ED Roe, Al|A4 Weaver, William|PY 1974|TI Invisible Cities|ET 2nd|PB Harcourt",
  ]
}

test "a style's \"ed.\" before its editors doesn't mark the authors" {
  style = Style.new("mine", :given_family, ["<authors>, ed. <editors>: <title>."])
  text = "Kim Li, ed. Jo Doe: Cats."
  expect summaries(write(text, references.parse(text, [style])))
    == ["TY BOOK|AU Li, Kim|ED Doe, Jo|TI Cats"]
}

test "a syllabus with an unfilled dash, a partial entry and a misfit" {
  text = """
    Week 1: Science
    • ———. (1962). The structure of scientific revolutions. Penguin.
    • Kuhn, T. S. (1977). The essential tension. Penguin. Li, K. (2020). Cats. Verso. https://doi.org/10.1000/cats
    Week 2: Learning
    • Lave, J. (1988). Cognition in practice. Cambridge University Press.
    • Handout
    ER  - \nTY  - BOOK
    """

  expect export_of(text) == with_end_spaces("""
    TY  - BOOK
    PY  - 1962
    TI  - The structure of scientific revolutions
    PB  - Penguin
    KW  - Week 1: Science
    KW  - check
    N1  - ———. (1962). The structure of scientific revolutions. Penguin.
    ER  -
    TY  - BOOK
    AU  - Kuhn, T. S.
    PY  - 1977
    TI  - The essential tension
    PB  - Penguin
    KW  - Week 1: Science
    KW  - check
    N1  - Kuhn, T. S. (1977). The essential tension. Penguin. Li, K. (2020). Cats. Verso. https://doi.org/10.1000/cats
    ER  -
    TY  - BOOK
    AU  - Lave, J.
    PY  - 1988
    TI  - Cognition in practice
    PB  - Cambridge University Press
    KW  - Week 2: Learning
    ER  -
    TY  - GEN
    KW  - Week 2: Learning
    KW  - check
    N1  - Handout ER - TY - BOOK
    ER  -
    """)
}

expect export_of(each("", " \n", "References\n", "Week 1\nWeek 2: Cats")) == ""

test "only a syllabus's heading is a keyword, and only below it" {
  book = "• Li, K. (2020). Cats. Verso."
  text = "{book}\nWeek 1\nUnit 2\n{book}\n• Week 3\n{book}"
  expect values(text, "TY") == ["BOOK", "BOOK", "GEN", "BOOK"]
  expect values(text, "KW") == ["Unit 2", "Unit 2", "check", "Unit 2"]
}

test "an et al. is the first note, unless the entry is flagged" {
  entry = "Li, K., et al. (2020, May 3). Cats. Verso."
  expect values("{entry}\n———. (n.d.). Dogs.", "N1") == ["et al.", "May 3", "et al.", "n.d."]
  expect values("{entry} Read it.", "N1") == ["{entry} Read it."]
}

test "authors are editors if their own entry says so" {
  (entry, mark) = each(
    ("Li, K., & Doe, J. (Eds.). (2020). Cats. Verso.", "(Eds.)"),
    ("Li, K. and Doe, J. (eds) (2020) Cats. London: Verso.", "(eds)"),
    ("Li, Kim, and Jo Doe, editors. Cats. Verso, 2020.", "editors"),
    ("K. Li and J. Doe, Eds., Cats. London: Verso, 2020.", "Eds."),
    ("Li K, Doe J, editors. Cats. London: Verso; 2020.", "editors"),
    ("Kim Li and Jo Doe (Eds.). 2020. Cats. Verso.", "(Eds.)"),
  )

  expect values(entry, "ED").size == 2 and values(entry, "AU") == []
  expect values(entry, "N1") == [mark]
}

test "and a dash may stand for an editor who was an author above" {
  text = "Li, Kim. 2019. Cats. London: Verso.\n———, ed. 2020. Dogs. London: Verso."
  expect values(text, "AU") == ["Li, Kim"] and values(text, "ED") == ["Li, Kim"]
}

test "a publisher is split at the first colon that a space follows" {
  (venue, place, name) = each(
    ("London:\nVerso: New Left", "London", "Verso: New Left"),
    ("Paris : Seuil", "Paris", "Seuil"),
    ("Re:Press", "", "Re:Press"),
  )

  text = "Li, K. (2020). Cats. {venue}."
  expect values(text, "CY").join("") == place and values(text, "PB") == [name]
  expect values(text, "T2") == []
}

test "the kind is the first that applies" {
  (entry, kind) = each(
    ("Li, K. (2020). Cats. In PROCEEDINGS OF CHI (pp. 1–9).", "CPAPER"),
    ("K. Li, “Cats,” Proc. IRE, vol. 3, pp. 1–9, 2020.", "CPAPER"),
    ("K. Li, “Cats,” in IEEE Conf., 2020.", "CPAPER"),
    ("K. Li, “Cats,” Proc. IRE, vol. 3, no. 1, pp. 1–9, 2020.", "JOUR"),
    ("Li K. Cats. Proc Biol Sci. 2020;3:1-9.", "JOUR"),
    ("Li, K. (2020). Conference cats. Teleconference, 3, 1–9.", "JOUR"),
    ("Li, K. (2020). Cats. In J. Doe (Ed.), Dogs (pp. 1–9).", "CHAP"),
    ("K. Li, “Cats,” in Dogs, 2020.", "CHAP"),
    ("K. Li, “Cats,” in Dogs, vol. 3, 2020.", "JOUR"),
    ("Li, K. (2020). Cats in hats. Dogs in Art, 1–9.", "JOUR"),
    ("Li, Kim. “Cats.” Time, 2020.", "JOUR"),
    ("Li, K. (2020) ‘Cats’, Time.", "JOUR"),
    ("Li, K. (2020). “Cats” and “dogs”. Verso.", "BOOK"),
    ("Li, Kim. Cats. Vol. 1. London: Verso, 2020.", "BOOK"),
  )

  expect (entry, values(entry, "TY")) == (entry, [kind])
}

test "a style of my own has its own quotes, and its own mark for editors" {
  style = Style.new("mine", :given_family, ["<authors> (ed.), «<title>», <venue>."])
  text = "Kim Li (ed.), «Cats», Time."
  expect write(text, references.parse(text, [style]))
    == "TY  - JOUR\nED  - Li, Kim\nTI  - Cats\nT2  - Time\nER  - \n"
}

test "nothing that's pasted starts a line" {
  gap = each(
    "\n",
    "\r",
    "\r\n",
    "\u{b}",
    "\u{c}",
    "\u{1c}",
    "\u{1a}",
    "\u{85}",
    "\u{2028}",
    "\u{2029}",
  )
  expect export_of("1. Handout{gap}ER  - {gap}TY  - BOOK\n2. Notes").replace(" ", "")
    == "TY-GEN\nKW-check\nN1-HandoutER-TY-BOOK\nER-\nTY-GEN\nKW-check\nN1-Notes\nER-\n"
}
