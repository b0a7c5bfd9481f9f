// Lists in which nothing but the text shows where entries start.

import random
import ./readings { read, split, style_of }
import ./samples { samples }
import ./works { Manual, Work, publishers, random_work, write }

const shannon = "C. E. Shannon, “Communication in the presence of noise,” Proc. IRE, vol. 37, no. 1, pp. 10–21, 1949."
const lecun = "Y. LeCun, “Deep learning,” Nature, vol. 521, pp. 436–444, 2015."

test "a book's publisher on a line of its own isn't a work" {
  title = each("Convex Optimization", "Convex Optimization. Part One")
  text = """
    {shannon}
    S. Boyd and L. Vandenberghe, {title}.
    Cambridge, U.K.: Cambridge Univ. Press, 2004.
    {lecun}
    """

  expect style_of(text) == "IEEE"
  expect read(text) == [
    "whole: Shannon; title=Communication in the presence of noise; venue=Proc. IRE; volume=37; issue=1; pages=10–21; year=1949",
    "whole: Boyd; Vandenberghe; title={title}; venue=Cambridge, U.K.: Cambridge Univ. Press; year=2004",
    "whole: LeCun; title=Deep learning; venue=Nature; volume=521; pages=436–444; year=2015",
  ]
}

test "a book that has lost its publisher doesn't take one from the next entry" {
  next = each(
    lecun,
    "Y. LeCun, Deep Learning. Cambridge, MA: MIT Press, 2015.",
    "UNESCO, World Report. Paris: UNESCO, 2004.",
    "Google, “Style guide,” Mountain View, 2020.",
    "Google, Style Guide. Mountain View: Google, 2020.",
  )

  entries: List<Text> = [shannon, "S. Boyd, Convex Optimization.", next]
  expect split(entries.join("\n")) == entries
}

// A book or a paper in each style, in the order of `samples`.
fn write_book(style: Size, title: Str, publisher: Str) -> Text {
  match style {
    0 => "Boyd, S., & Li, K. (2004). {title}. {publisher}."
    1 => "Boyd, S. and Li, K. (2004) {title}. {publisher}."
    2 => "Boyd, Stephen, and Kim Li. {title}. {publisher}, 2004."
    3 => "Boyd, Stephen, and Kim Li. 2004. {title}. {publisher}."
    4 => "S. Boyd and K. Li, {title}. {publisher}, 2004."
    5 => "Boyd SP, Li KA. {title}. {publisher}; 2004."
    else =>
      "Stephen Boyd and Kim Li. 2004. {title}. In Proceedings of CHI. 2004. {publisher}, 1–10."
  }
}

test "a book that fits on one line reads the same, whichever sentence a line ends with" {
  set_time_limit(120s)
  style = each(0..samples.size)
  title =
    each("Convex Optimization", "Anthills of the Savannah. A Novel", "DNA. The Secret of Life")
  publisher = each(
    "Knopf",
    "Cambridge, U.K.: Cambridge Univ. Press",
    "Providence, RI: Amer. Math. Soc.",
    "Reading, MA: Addison-Wesley Pub. Co.",
    "New York, NY, USA: Oxford Univ. Press",
    "Washington: Natl. Acad. Press",
  )

  book = write_book(style, title, publisher).replace("..", ".")
  [above, below] = samples[style].plain else panic("there are two plain entries")
  expected = read("{above}\n{book}\n{below}")
  if not expected[1].starts_with("whole") { return }
  for at, byte in book.bytes {
    if byte != ' ' or book[at - 1] != '.' { continue }
    wrapped = "{book[..at]}\n{book[at + 1..]}"
    expect (wrapped, read("{above}\n{wrapped}\n{below}")) == (wrapped, expected)
  }
}

test "an entry after a link is flagged, and a dash doesn't reach over it" {
  text = """
    Adams, J. (2001). Cats and dogs. Animal Studies, 3(2), 10–20. https://doi.org/10.1000/x
    3M Company, Annual report, 2019.
    ———. (2020). Owls at night. Bird Journal, 4(1), 5–9.
    """

  expect style_of(text) == "APA"
  expect read(text) == [
    "whole: Adams; year=2001; title=Cats and dogs; venue=Animal Studies; volume=3; issue=2; pages=10–20; doi=10.1000/x",
    "misfit: leftover=3M Company, Annual report, 2019.",
    "whole: unfilled dash; year=2020; title=Owls at night; venue=Bird Journal; volume=4; issue=1; pages=5–9",
  ]
}

test "so is one that starts with its title" {
  text = """
    Achebe, Chinua. "An Image of Africa." Massachusetts Review, vol. 18, no. 4, 1977, pp. 782-94. https://doi.org/10.1000/x
    "Fish of the Sea." Time, 3 May 1999, p. 4.
    Morrison, Toni. Beloved. Knopf, 1987.
    """

  expect style_of(text) == "MLA"
  expect read(text) == [
    "whole: Achebe; title=An Image of Africa; venue=Massachusetts Review; volume=18; issue=4; year=1977; pages=782-94; doi=10.1000/x",
    `misfit: leftover="Fish of the Sea." Time, 3 May 1999, p. 4.`,
    "whole: Morrison; title=Beloved; venue=Knopf; year=1987",
  ]
}

// Each has a name, a dash or a year, and fits none of the styles.
const stray_entries: List<Text> = [
  "3M Company, Annual report, 2019.",
  "“Fish of the Sea.” Time, 3 May 1999, p. 4.",
  "Fish of the sea. (2019). https://a.org/fish",
  "2019 annual report of the trustees.",
  "[Anonymous], eleven letters (1850).",
  "eBay, terms of use, 2021.",
  "Roe, A. B., personal letter to the author.",
  "Jane Doe, personal letter.",
  "———, personal letter.",
]

// None of these flags the entry that it ends.
const notes: List<Text> = [
  "https://doi.org/10.1000/x",
  "www.a.org/2019/cats.",
  "https://a.org. Accessed 4 May 2019.",
  "Retrieved Jan. 4, 2019, from https://a.org",
  "Retrieved from https://a.org on 4 May 2019.",
  "Available at: https://a.org (Accessed: 4 May 2020)",
  "[Online]. Available: https://a.org",
  "https://a.org (Original work published 1900)",
  "doi: 10.1056/NEJMra070553. Epub 2019 Jan 4. PMID: 1763",
]

// Returns the text as it is, and with a line break at each of its spaces in turn.
fn wraps_of(text: Str) -> List<Text> {
  var wraps: List<Text> = [text]
  for at, byte in text.bytes {
    if byte == ' ' { wraps.push("{text[..at]}\n{text[at + 1..]}") }
  }

  wraps
}

test "an entry with a name or a year never disappears into the complete one above it" {
  set_time_limit(120s)
  plain = samples[each(0..samples.size)].plain
  stray = stray_entries[each(0..stray_entries.size)]
  for entry in plain {
    for above in [entry] + notes.map(note => "{entry} {note}") {
      expect split("{above}\n{stray}\n{entry}") == [above, stray, entry]
    }

    for wrapped in wraps_of(stray) {
      // A very short line passes for a heading, so the entry may come back in two pieces.
      text = "{entry} {notes[0]}\n{wrapped}\n{entry}"
      entries = read(text)
      pieces =
        entries[1..entries.size - 1].filter_map(each => each.strip_prefix("misfit: leftover="))
      expect (text, pieces.join(" ")) == (text, stray)
    }
  }
}

test "a wrapped link or note stays with its entry, and doesn't flag it" {
  set_time_limit(120s)
  [entry, below] = samples[each(0..samples.size)].plain else panic("there are two plain entries")
  note = notes[each(0..notes.size)]
  expected = read("{entry} {note}\n{below}")
  expect expected.size == 2 and expected[0].starts_with("whole")
  for wrapped in wraps_of(" {note}") + wraps_of(note).map(wrap => "\n{wrap}") {
    // With no marks, a number alone on its line is a page's.
    kept = if wrapped.ends_with("\n1763") {
      expected.map(reading => reading.replace(" 1763", ""))
    } else {
      expected
    }

    expect (wrapped, read("{entry}{wrapped}\n{below}")) == (wrapped, kept)
  }
}

test "nor does a year in the second half of a link" {
  rest =
    each("2019", "2019/cats.html", "S0140-6736(2019)30001-1", "cats-2019.pdf. Accessed 4 May 2019.")
  entries = read("{shannon} https://a.org/\n{rest}\n{lecun}")
  expect entries.size == 2 and entries[0].starts_with("whole")
}

test "a publisher that's wrapped stays with its entry" {
  text = """
    Anderson, Benedict. 1983. Imagined Communities. London: Verso.
    Bourdieu, Pierre. 1977. Outline of a Theory of Practice. Translated by Richard Nice.
    Cambridge: Cambridge University Press.
    ———. 1990. The Logic of Practice. Stanford: Stanford University Press.
    """

  expect style_of(text) == "Chicago"
  expect read(text) == [
    "whole: Anderson; year=1983; title=Imagined Communities; venue=London: Verso",
    "whole: Bourdieu; year=1977; title=Outline of a Theory of Practice; translator=Nice/Richard; venue=Cambridge: Cambridge University Press",
    "whole: Bourdieu@1; year=1990; title=The Logic of Practice; venue=Stanford: Stanford University Press",
  ]
}

test "so does a database" {
  text = """
    Achebe, Chinua. Things Fall Apart. Anchor Books, 1994.
    Borroff, Marie. "Sound Symbolism." PMLA, vol. 107, no. 1, 1992, pp. 131-44.
    JSTOR, www.jstor.org/stable/462806.
    ---. Language and the Poet. U of Chicago P, 1979.
    """

  expect style_of(text) == "MLA"
  expect read(text) == [
    "whole: Achebe; title=Things Fall Apart; venue=Anchor Books; year=1994",
    "partial: Borroff; title=Sound Symbolism; venue=PMLA; volume=107; issue=1; year=1992; pages=131-44; leftover=JSTOR, www.jstor.org/stable/462806.",
    "whole: Borroff@1; title=Language and the Poet; venue=U of Chicago P; year=1979",
  ]
}

// None of these has a name at its start, or a year outside a link or a note.
const endings: List<Text> = [
  "Print.",
  "Cambridge: Cambridge University Press.",
  "Cambridge, MA: MIT Press.",
  "Penguin Books. Kindle edition.",
  "Translated by Richard Nice. Read it all.",
  "JSTOR, www.jstor.org/stable/2019. Accessed 4 May 2019.",
  "Project MUSE, doi:10.1353/x. Last accessed May 4, 2019.",
  "“Special issue on cats.”",
]

test "an ending with neither a name nor a year reads as it does on one line" {
  set_time_limit(120s)
  [entry, below] = samples[each(0..samples.size)].plain else panic("there are two plain entries")
  ending = endings[each(0..endings.size)]
  for above in [entry, "{entry} https://a.org"] {
    expected = read("{above} {ending}\n{below}")
    for wrapped in wraps_of(" {ending}") + wraps_of(ending).map(wrap => "\n{wrap}") {
      expect (wrapped, read("{above}{wrapped}\n{below}")) == (wrapped, expected)
    }
  }
}

test "an ending and then a stray entry are told apart at a link" {
  above = "{shannon} JSTOR, www.jstor.org/stable/1. Accessed 4 May 2019."
  stray = each("3M Company, Annual report, 2019.", "Roe, A. B., personal letter.")
  text =
    "{above.replace(" JSTOR", "\nJSTOR").replace(" Acc", each(" Acc", "\nAcc"))}\n{stray}\n{lecun}"
  expect split(text) == [above, stray, lecun]
}

test "a line that closes a bracket doesn't start an entry" {
  report = "World Bank. Poverty [Internet]. Geneva: WHO; 2020 [cited 2021\nMar 3]. Available from: https://a.org"
  plain = "Li K. Cats. Lancet. 1986;1:307-10."
  expect read("{plain}\n{report}\n{plain}") == read("{plain}\n{report.replace("\n", " ")}\n{plain}")
}

test "a heading after a blank line isn't an ending" {
  expect split("{shannon}\n{lecun}\n\nWeek 2\n{lecun}") == [shannon, lecun, "Week 2", lecun]
}

test "a publisher below a complete entry isn't a work either" {
  entries = read("{shannon}\nCambridge, U.K.: Cambridge Univ. Press, 2004.\n{lecun}")
  expect entries.map(entry => copy entry.cut(':').0) == ["partial", "whole"]
}

test "nor is the rest of a title that breaks off at a number" {
  entry = "Li K. Living with type 1\nDiabetes. A review. Lancet. 2020;1:2-3."
  expect read(entry) == read(entry.replace("\n", " "))
}

test "a title that ends in a year doesn't pass for a whole entry" {
  entry = "Hoyert DL. Deaths. Final data for 2019. Lancet. 2021;70(8):1-87."
  for wrapped in wraps_of(entry)[2..] { expect (wrapped, read(wrapped)) == (wrapped, read(entry)) }
}

test "a note that's wrapped shows that blank lines are only double spacing" {
  expect read("{shannon} Accessed 4\n\nMay 2019.\n\n{lecun}").size == 2
}

test "one section's heading doesn't make a list spaced" {
  entries: List<Text> = ["{shannon} https://a.org", stray_entries[1], "Week 2", lecun]
  expect split(entries.join("\n").replace("Week", "\nWeek")) == entries
}

test "an entry isn't taken for more of one that only fits in part" {
  entries: List<Text> = [
    "Li, K. (2001). Cats. Penguin. Print.",
    stray_entries[0],
    samples[0].plain[0],
  ]
  expect split(entries.join("\n")) == entries
}

test "a university's press isn't a person" {
  book = "Li, K. (2020). Is it me? A reply.\nOxford Univ. Press."
  expect read(book) == read(book.replace("\n", " ")) and read(book).size == 1
}

test "a misfit's last initial doesn't start a title that swallows the next entry" {
  entries: List<Text> = [
    "Roe, A. B., personal letter to the author",
    "Smith, Jean-Paul. Lack of vitamin D. MIT Press, 1999.",
    samples[2].plain[0],
  ]

  expect split(entries.join("\n")) == entries
}

test "a chapter below a misfit isn't cut among its editors" {
  misfit = "Roe, A. B., personal letter to the author"
  chapter =
    "Li JP. Cats. In: van der\nBerg JP, Smith JP,\neditors. Dogs. London:\nVerso; 2006. p. 1-2."
  expect split("{misfit}\n{chapter}") == [misfit, chapter.replace("\n", " ")]
}

test "a conference whose name starts with its year isn't a work" {
  paper = "Smith J. Part one. The early years. In: 2019\nIEEE Conference on Computer Vision. London:\nVerso; 1996. p. 1-2."
  expect read(paper) == [
    "whole: Smith; title=Part one. The early years; venue=2019 IEEE Conference on Computer Vision; publisher=London: Verso; year=1996; pages=1-2",
  ]
}

test "a book by one name isn't the end of the one above, whatever its place" {
  text = """
    Achebe, Chinua. Things Fall Apart. Anchor Books, 1994.
    Homer. The Iliad. Cambridge, MA: Harvard University Press, 1924.
    Morrison, Toni. Beloved. Knopf, 1987.
    """

  expect style_of(text) == "MLA"
  expect read(text) == [
    "whole: Achebe; title=Things Fall Apart; venue=Anchor Books; year=1994",
    "whole: Homer; title=The Iliad; venue=Cambridge, MA: Harvard University Press; year=1924",
    "whole: Morrison; title=Beloved; venue=Knopf; year=1987",
  ]
}

test "an author with a slash or a period isn't more of the link above" {
  entry = each(
    "ISO/IEC. (2020). Programming languages. ISO.",
    "Amazon.com. (2020). Annual report. Amazon.",
  )
  lines: List<Text> = [
    "Roe, A. (2020). Cats. Verso. https://a.org/x",
    entry,
    "Zou, H. (2005). Nets. Verso.",
  ]
  expect read(lines.join(each("\n", "\n\n"))) == [
    "whole: Roe; year=2020; title=Cats; venue=Verso; url=https://a.org/x",
    "misfit: leftover={entry}",
    "whole: Zou; year=2005; title=Nets; venue=Verso",
  ]
}

test "nor does any book disappear, whatever its author and publisher are" {
  set_time_limit(120s)
  manual = each(Manual.all)
  author = each("Homer", "UNESCO", "Open Society", "ISO/IEC", "Amazon.com", "W3C/IETF", "AT&T")
  var rng = random.new(u64(Int(manual)))
  [above, below] = samples[Int(manual)].plain else panic("there are two plain entries")
  for publisher in publishers {
    work = Work { ..random_work(edit rng, :book), title: "The Iliad", publisher }
    book = write(work, author, manual)
    for ended in [above, "{above} https://a.org/x", "{above} doi:10.1000/x."] {
      for gap in ["\n", "\n\n"] {
        text = [ended, book, below].join(gap)
        expect (text, split(text)) == (text, [ended, book, below])
      }
    }
  }
}

test "but a link's rest may look like an author" {
  rest =
    each("Cats/Dogs", "Cats/Dogs. Accessed 4 May 2019.", "Cats.html (2019)", "cats/dogs. (2019).")
  expect split("{shannon} https://a.org/\n{rest}\n{lecun}").size == 2
}
