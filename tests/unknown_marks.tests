// Symbols, a lone "o" or a bracketed word before a whole entry are its label.

import random
import ./layouts { Layout, entry_gap, set_out_entry, wrap }
import ./readings { labels_in, read, style_of }
import ./works { Manual, random_whole_entry }

test "a work that starts with an unknown mark is found" {
  mark = each("**", "†", "➢ ", "o ")
  other = each("", "• ", mark)
  text = """
    {other}Zou, H. (2005). Nets. Verso.
    {mark}Poe, B. (2021). Dogs. Nature, 12(3), 1–9.
    {other}Zuse, K. (1969). Calculating space. Vieweg.
    """

  expect style_of(text) == "APA"
  expect labels_in(text) == [other.trim(), mark.trim(), other.trim()]
  expect read(text) == [
    "whole: Zou; year=2005; title=Nets; venue=Verso",
    "whole: Poe; year=2021; title=Dogs; venue=Nature; volume=12; issue=3; pages=1–9",
    "whole: Zuse; year=1969; title=Calculating space; venue=Vieweg",
  ]
}

test "so is one whose key has no digit" {
  text = """
    [RFC791] J. Postel, “Internet protocol,” RFC 791, 1981.
    [TLS] E. Rescorla, “The TLS protocol,” RFC 8446, 2018.
    [RFC793] J. Postel, “Transmission control protocol,” RFC 793, 1981.
    """

  expect style_of(text) == "IEEE"
  expect labels_in(text) == ["[RFC791]", "[TLS]", "[RFC793]"]
  expect read(text) == [
    "whole: Postel; title=Internet protocol; venue=RFC 791; year=1981",
    "whole: Rescorla; title=The TLS protocol; venue=RFC 8446; year=2018",
    "whole: Postel; title=Transmission control protocol; venue=RFC 793; year=1981",
  ]
}

const marks: List<Text> = [
  "**", "***", "†", "‡ ", "➢ ", "o ", "o\t", "§ ", "# ", "+ ", "> ", "-> ", "→", "✔️ ", "📕 ",
  "* † ", "[TLS] ", "[W3C-XML] ", "[I-D.ietf.quic] ", "(a) ", "[7] ",
]

// What the list has besides those marks.
type Backdrop = Layout where it is :flush | :hanging | :spaced | :bulleted

// An entry with no mark of its own has the list's, if there is one. A syllabus has a heading above
// each entry, and no wraps.
fn with_marks(
  own_marks: [Text],
  entries: [Text],
  layout: Layout,
  is_syllabus: Bool,
  width: Int,
) -> Text {
  List
    .filled_by(entries.size, at => {
      if is_syllabus { return "Week {at}\n{own_marks[at]}{entries[at]}" }
      replaces_bullet = layout is :bulleted and own_marks[at] != ""
      lines = own_marks[at] + wrap(entries[at], width)
      if replaces_bullet { lines } else { set_out_entry(lines, at, layout) }
    })
    .join(entry_gap(layout))
}

test "marks change nothing but the labels" (manual: Manual, layout: Backdrop, seed: u64) {
  set_time_limit(120s)
  var rng = random.new(seed)
  entries = List.filled_by(4, _ => {
    random_whole_entry(edit rng, manual) + ["", "", " https://a.org/x"][rng.below(3)]
  })

  own_marks: List<Text> =
    entries.map(_ => if rng.below(3) == 0 { "" } else { marks[rng.below(marks.size)] })

  is_syllabus = layout is :flush and each(false, true)

  // Wraps may change a list in which some entries have nothing to set them off.
  is_marked = layout is not :flush or not own_marks.has("")
  width = if is_marked { [40, 70, 1000][rng.below(3)] } else { 1000 }
  text = with_marks(own_marks, entries, layout, is_syllabus, width)
  plain = with_marks(entries.map(_ => ""), entries, layout, is_syllabus, 1000)
  expect (text, read(text)) == (text, read(plain))
  expect labels_in(text).filter(label => label is not "" | "•")
    == own_marks.filter(mark => mark != "").map(mark => copy mark.trim())
}

test "one isn't the rest of an unfinished link" {
  mark = each("†", "**")
  text = """
    {mark}K. Li, “Owls,” Cell, 2022. https://a.org/x-
    {mark}Bank of England, “Cats,”
    J. Biol. Chem., 1952.
    """

  expect read(text) == read(text.replace(mark, "• ")) and read(text).size == 2
}

test "a mark may be alone on its line, as a bullet may" {
  (first, mark) = each(("", "➢"), ("• ", "o"), ("➢\n", "➢"), ("[RFC791] ", "[TLS]"))
  (zou, poe) = ("Zou, H. (2005). Nets. Verso.", "Poe, B. (2021). Dogs. Nature, 12(3), 1–9.")
  text = "{first}{zou}\n{mark}\n{poe}\n{first}{zou}"
  expect labels_in(text)[1] == mark and read(text) == read("{zou}\n{poe}\n{zou}")
}

test "a misfit has the mark that the whole entries have" {
  entries: List<Text> = ["Zou, H. (2005). Nets. Verso.", "Annual report, 2019."]
  text = "➢ {entries[0]}\n➢ {entries[1]}\n➢ {entries[0]}"
  expect labels_in(text) == ["➢", "➢", "➢"] and read(text) == read(text.replace("➢", "•"))
}

test "what a wrap leaves is no mark" {
  (entry, other) = each(
    ("Roe, A.|& Poe, B. (2021). Dogs. Verso.", "Zou, H. (2005). Nets. Verso."),
    ("Roe, A.,|… Poe, B. (2021). Dogs. Verso.", "Zou, H. (2005). Nets. Verso."),
    ("Roe, A.,|†Poe, B. (2021). Dogs. Verso.", "Zou, H. (2005). Nets. Verso."),
    ("Roe, A. (2020). Cats. Verso.|[Reprint]", "Zou, H. (2005). Nets. Verso."),
    ("Roe, Ann.|“Cats. A Study.” Time, 2020.", "Morrison, Toni. Beloved. Knopf, 1987."),
    ("Roe, Ann.|#MeToo. A History. Verso, 2020.", "Morrison, Toni. Beloved. Knopf, 1987."),
    ("Roe, Ann. Gatos|o Perros. Una Historia. Verso, 2020.", "Li, Kim. Owls. Knopf, 1987."),
    (
      "Roe A. Cats.|[Thesis] Yale University. Law. Boston: YU; 2020.",
      "Li K. Owls. Cell. 2022;3:1.",
    ),
    (
      "A. Roe, “Cats,” Cell, 2020.|[Online]. Available: https://a.org",
      "K. Li, “Owls,” Cell, 2022.",
    ),
  )

  text = each(
    "1. {other}\n2. {entry}\n3. {other}",
    "{other}\n\n{entry}\n\n{other}",
    "{other}\n{entry}\n{other}",
  )

  expect (text, read(text.replace("|", "\n"))) == (text, read(text.replace("|", " ")))
}

test "nor is a medium in brackets, whatever follows it" {
  entry = "Roe A. Cats. Cell. 2020."
  text = "1. {entry}\n{each("[Online]", "[Internet]")} {entry}\n2. {entry}"
  expect labels_in(text).all(label => not label.starts_with("["))
}

test "nor is a dash for repeated authors" {
  text =
    "Morrison, Toni. Beloved. Knopf, 1987.\n{each("———", "—", "___")} Jazz. A Novel. Knopf, 1992."
  expect read(text)[1] == "whole: Morrison@0; title=Jazz. A Novel; venue=Knopf; year=1992"
}

test "the list's own symbol may start a wrapped phrase" {
  zou = "Zou, H. (2005). Nets. Verso."
  text = "* {zou}\n* Poe, B. (2021). Dogs studied|*in vivo*. Verso.\n* {zou}"
  expect read(text.replace("|", "\n")) == read(text.replace("|", " "))
}
