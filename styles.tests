import ./references { Entry }

// Lists an entry's fields, with a | between each two.
fn fields(text: Str, entry: Entry) -> Text {
  names = entry.authors.map(author => {
    author.family.unwrapped(text) + (author.given.map(given => "/" + given.unwrapped(text)) else "")
  })

  others = [
    entry.year(),
    entry.title(),
    entry.venue(),
    entry.volume(),
    entry.issue(),
    entry.pages(),
  ]
  names.join("; ") + "|" + others.map(field => field?.unwrapped(text) else "").join("|")
}

// Each entry of the sample is followed by a line that starts with "= " and has its fields. The
// entries are parsed as one list, with every style on offer.
fn check(style_name: Str, sample: Str) {
  text = sample.lines().filter(line => not line.starts_with("= ")).join("\n")
  expected = sample.lines().filter_map(line => line.strip_prefix("= "))
  list = references.parse(text, all())
  expect list.style.map(index => copy all()[index].name) == style_name
  expect list.entries.size == expected.size
  for index, entry in list.entries {
    expect fields(text, entry) == expected[index]
    expect not entry.is_flagged()
  }
}

test "APA" {
  check(
    "APA",
    """
      Aron, L., & Lubart, T. (2019). Culinary arts. In R. F.
      Subotnik, P. Olszewski-Kubilius, & F. C. Worrell (Eds.), The psychology of high
      performance (pp. 345–359). APA. https://doi.org/10.1037/0000120-016
      = Aron/L.; Lubart/T.|2019|Culinary arts|The psychology of high performance|||345–359
      Carey, B. (2019, March 22). Can we get better at forgetting? The New York Times.
      = Carey/B.|2019|Can we get better at forgetting?|The New York Times|||
      Miller, G. A. (1956). The magical number seven, plus or minus two.
      Psychological Review, 63(2), 81–97.
      = Miller/G. A.|1956|The magical number seven, plus or minus two|Psychological Review|63|2|81–97
      National Cancer Institute. (2019). Taking time (NIH Publication No.
      18-2059). U.S. Dept of Health.
      = National Cancer Institute|2019|Taking time (NIH Publication No. 18-2059)|U.S. Dept of Health|||
      Strunk, W., Jr., & White, E. B. (1979). The elements of style (3rd ed.). New York, NY: Macmillan.
      = Strunk/W.; White/E. B.|1979|The elements of style (3rd ed.)|New York, NY: Macmillan|||
      """,
  )
}

test "Harvard" {
  check(
    "Harvard",
    """
      Shirazi, T. (2010) ‘Placements: students’ views’, Teacher Education, 33(3), pp. 323–326.
      = Shirazi/T.|2010|Placements: students’ views|Teacher Education|33|3|323–326
      Franklin, A.W. and Jones, B. (2012) ‘Management’, in Smith, S.M. (ed.) Child care.
      Lancaster: MTP, pp. 83–95.
      = Franklin/A.W.; Jones/B.|2012|Management|Child care|||83–95
      Department of Health (2011) Mental health. Available at: https://a.org (Accessed: 4 May 2020).
      = Department of Health|2011|Mental health||||
      """,
  )
}

test "MLA" {
  check(
    "MLA",
    """
      Works Cited
      Burke, Kenneth. A Grammar of Motives. U of California P, 1969.
      = Burke/Kenneth|1969|A Grammar of Motives|U of California P|||
      ---. “Four Master Tropes.” The Kenyon Review, vol. 3, no. 4, 1941, pp. 421-38.
      = Burke/Kenneth|1941|Four Master Tropes|The Kenyon Review|3|4|421-38
      Carr, Nicholas. “Is Google Making Us Stupid?” The Atlantic, July-Aug. 2008, www.a.org/x.
      Accessed 4 May 2009.
      = Carr/Nicholas|2008|Is Google Making Us Stupid?|The Atlantic|||
      Homer. The Odyssey. Translated by Robert Fagles, Penguin, 1996.
      = Homer|1996|The Odyssey|Penguin|||
      Le Guin, Ursula K. Dancing at the Edge of the World. Grove, 1989.
      = Le Guin/Ursula K.|1989|Dancing at the Edge of the World|Grove|||
      """,
  )
}

test "Chicago" {
  check(
    "Chicago",
    """
      Du Bois, W. E. B. 1903. The Souls of Black Folk. Chicago: A. C. McClurg.
      = Du Bois/W. E. B.|1903|The Souls of Black Folk|Chicago: A. C. McClurg|||
      Keng, Shao-Hsun, and Peter F. Orazem. 2017. “Taiwan, 1978–2014.” Human Capital 11,
      no. 1 (Spring): 1–34.
      = Keng/Shao-Hsun; Orazem/Peter F.|2017|Taiwan, 1978–2014|Human Capital|11|1|1–34
      Thoreau, Henry David. 2016. “Walking.” In The American Essay, edited by John D’Agata,
      167–95. Minneapolis: Graywolf Press.
      = Thoreau/Henry David|2016|Walking|The American Essay|||167–95
      """,
  )
}

test "IEEE" {
  check(
    "IEEE",
    """
      [1] A. Vaswani et al., “Attention is all you need,” in Proc. NIPS, 2017, pp.
      5998–6008.
      = Vaswani/A.|2017|Attention is all you need|Proc. NIPS|||5998–6008
      [2] L. van der Maaten and G. Hinton, “t-SNE,” J. Mach. Learn. Res., vol. 9, Nov. 2008.
      [Online]. Available: http://jmlr.org/x
      = van der Maaten/L.; Hinton/G.|2008|t-SNE|J. Mach. Learn. Res.|9||
      """,
  )
}

test "Vancouver" {
  check(
    "Vancouver",
    """
      1. Halpern SD, Ubel PA. Solid-organ transplantation. N Engl J Med. 2002 Jul 25;347(4):284-7.
      = Halpern/SD; Ubel/PA|2002|Solid-organ transplantation|N Engl J Med|347|4|284-7
      2. Holick MF. Vitamin D. N Engl J Med 2007;357:266-81. doi: 10.1056/NEJMra070553. PMID: 1763.
      = Holick/MF|2007|Vitamin D|N Engl J Med|357||266-81
      3. Murray PR. Medical microbiology. 4th ed. St. Louis: Mosby; 2002.
      = Murray/PR|2002|Medical microbiology|St. Louis: Mosby|||
      4. Meltzer PS. Tumors. In: Kinzler KW, editor. Cancer. New York: McGraw-Hill; 2002. p. 93-113.
      = Meltzer/PS|2002|Tumors|Cancer|||93-113
      """,
  )
}

test "ACM" {
  check(
    "ACM",
    """
      Sten Andler. 1979. Predicate path expressions. In Proceedings of the 6th Symposium
      (POPL ’79). ACM Press, New York, NY, 226–236.
      = Andler/Sten|1979|Predicate path expressions|Proceedings of the 6th Symposium (POPL ’79)|||226–236
      Edgar F. Codd. 1970. A relational model. Commun. ACM 13, 6 (June 1970), 377–387.
      = Codd/Edgar F.|1970|A relational model|Commun. ACM|13|6|377–387
      """,
  )
}

test "an edition isn't a title or a venue" {
  check(
    "IEEE",
    """
      T. M. Cover and J. A. Thomas, Elements of Information Theory, 2nd ed. Hoboken: Wiley, 2006.
      = Cover/T. M.; Thomas/J. A.|2006|Elements of Information Theory|Hoboken: Wiley|||
      """,
  )

  check(
    "MLA",
    """
      Eliot, T. S. The Waste Land. 2nd ed., Norton, 2000.
      = Eliot/T. S.|2000|The Waste Land|Norton|||
      """,
  )

  check(
    "Harvard",
    """
      Bell, J. (2014) Doing your research project. 6th edn. Maidenhead: Open University Press.
      = Bell/J.|2014|Doing your research project|Maidenhead: Open University Press|||
      """,
  )
}

test "numbers in less usual places" {
  check(
    "ACM",
    """
      Patricia S. Abril. 2007. Buy, sell, or troll? Commun. ACM 50, 1 (2007), 36–44.
      = Abril/Patricia S.|2007|Buy, sell, or troll?|Commun. ACM|50|1|36–44
      """,
  )

  check(
    "Vancouver",
    """
      Geraud G. Safety in 1,274 men. Headache. 2002;42 Suppl 2:S93-9.
      = Geraud/G|2002|Safety in 1,274 men|Headache|42|Suppl 2|S93-9
      """,
  )
}

test "a shortened venue on a line of its own isn't an entry" {
  check(
    "Vancouver",
    """
      Li K. Part one. The early years.
      IEEE Trans. Inf. Theory. 1936;6(1):840–857.
      = Li/K|1936|Part one. The early years|IEEE Trans. Inf. Theory|6|1|840–857
      Li K. Cats.
      Nat. Hum. Behav. 2020;4:1-9.
      = Li/K|2020|Cats|Nat. Hum. Behav.|4||1-9
      Li K. Cats.
      Nat. Clim. Chang. 2020;4:1-9.
      = Li/K|2020|Cats|Nat. Clim. Chang|4||1-9
      """,
  )
}

test "a long list of editors" {
  chapter = "K. Li, “Cats,” in Dogs, EDITORS Eds. London: Verso, 2020."
  fields_line = "\n= Li/K.|2020|Cats|Dogs|||"
  check("IEEE", chapter.replace("EDITORS", "J. A. Doe, ".repeat(30)) + fields_line)

  // Reading these from each comma once took 160 MB.
  entries = references.parse(chapter.replace("EDITORS", "J. Doe, ".repeat(2000)), [ieee()]).entries
  expect entries.size == 1
}

test "a report or a short article isn't a book" {
  check(
    "IEEE",
    """
      K. Li, “Cats,” Stanford Univ., Stanford, CA, Tech. Rep. 12, 2020.
      = Li/K.|2020|Cats|Stanford Univ., Stanford, CA, Tech. Rep. 12|||
      K. Li, “Cats,” IEEE Signal Process. Mag., 2020.
      = Li/K.|2020|Cats|IEEE Signal Process. Mag.|||
      """,
  )
}

test "a journal's name may start with \"In\", and its issue may have a name" {
  check("IEEE", "K. Li, “Cats,” In Vivo, vol. 3, no. 1, 2020.\n= Li/K.|2020|Cats|In Vivo|3|1|")
  check("ACM", "Kim Li. 2020. Cats. PACMPL 3, POPL (2020), 1–9.\n= Li/Kim|2020|Cats|PACMPL|3||1–9")
}

test "a paper's pages are found, and its \"in\" isn't part of its venue" {
  (style_name, entry, expected) = each(
    ("IEEE", "K. Li, “Cats,” in Proc. CHI, pp. 1–9, 2020.", "Li/K.|2020|Cats|Proc. CHI|||1–9"),
    ("ACM", "Kim Li. 2020. Cats. In Dogs. 770–778.", "Li/Kim|2020|Cats|Dogs|||770–778"),
    ("ACM", "Kim Li. 2020. Cats. In Proc. CHI. ACM, 1–9.", "Li/Kim|2020|Cats|Proc. CHI|||1–9"),
  )

  check(style_name, "{entry}\n= {expected}")
}

test "half of a shortened journal name isn't part of the title" {
  check(
    "ACM",
    """
      Kim Li. 2020. Cats. IEEE Trans. Pattern Anal. Mach. Intell. 3, 1 (2020), 1–9.
      = Li/Kim|2020|Cats|IEEE Trans. Pattern Anal. Mach. Intell.|3|1|1–9
      """,
  )
}

test "an inverted name isn't an organization and a title" {
  text = "Yu, John A. War and Peace. Mosby, 1929."
  expect references.parse(text, [ieee()]).entries.map(entry => entry.fit) == [:misfit]
}

test "editors beyond the first 30 don't spill into the venue" {
  editors = "A. B. Roe, ".repeat(each(2, 59))
  check(
    "IEEE",
    """
      [1] K. Li, “Cats,” in Big Book, {editors}and B. Last, Eds. New York: Wiley, 2020, pp. 1–9.
      = Li/K.|2020|Cats|Big Book|||1–9
      """,
  )
}
