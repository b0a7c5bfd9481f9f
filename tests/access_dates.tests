// A date of access is leftover, and the entry reads as it does without it.

import random
import references { Role, Style }
import ./readings { built_in, parse_one, read, read_in, read_with, style_of }
import ./works { Kind, Manual, Work, cite, random_work, write, write_authors }

test "a date of access isn't the work's year" {
  text = """
    [1] A. Roe, “Cats,” Nature, vol. 5, pp. 1–9, 2015.
    [2] B. Poe, “Dogs,” Pet Site. Accessed: May 3, 2020. [Online]. Available: https://a.org/x
    [3] K. Li, “Owls,” Nature, 2015, Accessed: May 3, 2020. [Online]. Available: https://a.org/y
    """

  expect style_of(text) == "IEEE"
  expect read(text) == [
    "whole: Roe; title=Cats; venue=Nature; volume=5; pages=1–9; year=2015",
    "misfit: leftover=B. Poe, “Dogs,” Pet Site. Accessed: May 3, 2020. [Online]. Available: https://a.org/x",
    "whole: Li; title=Owls; venue=Nature; year=2015; leftover=Accessed: May 3, 2020. [Online]. Available:; url=https://a.org/y",
  ]
}

test "so a work with no other year is a misfit" {
  (style, whole, undated) = each(
    (
      "MLA",
      "Morrison, Toni. Beloved. Knopf, 1987.",
      "Roe, Ann. “Cats.” Pet Site. Accessed May 3, 2020.",
    ),
    (
      "Vancouver",
      "Li K. Owls. Lancet. 2022;399(3):10-19.",
      "Poe B. Dogs. Pet Site. Accessed 3 May 2020.",
    ),
  )

  text = "{whole}\n{undated}"
  expect style_of(text) == style
  expect read(text) == read(whole) + ["misfit: leftover={undated}"]
}

test "nor is it a volume" {
  text = """
    Zou, H. (2005). Nets. Verso.
    Roe, A. (2018). Cats. Pet Site. Last accessed May 3, 2020. https://a.org/x
    """

  expect style_of(text) == "APA"
  expect read(text) == [
    "whole: Zou; year=2005; title=Nets; venue=Verso",
    "whole: Roe; year=2018; title=Cats; venue=Pet Site; leftover=Last accessed May 3, 2020.; url=https://a.org/x",
  ]
}

const openings: List<Text> = [
  "Accessed", "accessed", "Accessed:", "Accessed on", "Accessed on:", "Last accessed",
  "last accessed:", "Last Accessed", "Retrieved", "retrieved on", "Date accessed:", "Viewed",
]

// No work has this year.
const dates: List<Text> = [
  "May 3, 2099",
  "3 May 2099",
  "Jan. 4, 2099",
  "4 Jan. 2099",
  "2099 May 3",
  "May 2099",
  "2099",
  "May 3rd, 2099",
  "3rd of May 2099",
  "2099-05-03",
  "03/05/2099",
  "3.5.2099",
  "03-May-2099",
  "Monday, May 3, 2099",
  "the 3rd of May, 2099",
]

fn random_note(seed: u64) -> Text {
  var rng = random.new(seed)
  "{openings[rng.below(openings.size)]} {dates[rng.below(dates.size)]}"
}

// Returns how the entry fits, and all its fields.
fn fields_of(text: Str, manual: Manual) -> Text {
  entry = parse_one(built_in(manual), text)
  fields = entry.parts
    .filter(part => is_field(part.role))
    .map(part => "{part.role.name}={part.span.raw(text)}")
  "{entry.fit.name}: {fields.join("; ")}"
}

fn is_field(role: Role) -> Bool {
  role is not :leftover | :punctuation | :marker | :name_separator
}

// One work in three has lost its year.
fn random_entry(manual: Manual, kind: Kind, seed: u64) -> Text {
  var rng = random.new(seed)
  work = Work { ..random_work(edit rng, kind), year: 1999 }
  entry = cite(work, manual)
  if rng.below(3) > 0 { return entry }
  entry.replace(", 1999", "").replace("; 1999", "").replace(" (1999)", "")
}

test "an entry reads as it does without a date of access at its end" (
  manual: Manual,
  kind: Kind,
  seed: u64,
) {
  entry = random_entry(manual, kind, seed)
  note = random_note(seed)
  open = if entry.ends_with("Soc.") or entry.ends_with("U.K.") {
    entry[..]
  } else {
    entry.trim_suffix(".")
  }

  for rest in ["", " https://a.org/x", " [Online]. Available: https://a.org/x"] {
    for text in ["{entry} {note}.", "{open}, {note}.", "{entry} ({note})."] {
      expect "{text} {fields_of(text + rest, manual)}" == "{text} {fields_of(entry + rest, manual)}"
    }
  }
}

test "and without one between its fields" {
  (manual, entry) = each(
    (Manual.apa, "Roe, A. (2018). Cats.| Nature, 12(3), 1–9."),
    (Manual.apa, "Roe, A. (2018). Cats. Nature,| 12(3), 1–9."),
    (Manual.harvard, "Roe, A. (2018) ‘Cats’, Nature, 12(3),| pp. 1–9."),
    (Manual.mla, "Roe, Ann. “Cats.” Pet Site,| 2018."),
    (Manual.mla, "Roe, Ann. Cats.| Verso, 2018."),
    (Manual.chicago, "Roe, Ann. 2018. “Cats.”| Pet Site."),
    (Manual.ieee, "A. Roe, “Cats,”| Nature, vol. 5, 2018."),
    (Manual.ieee, "A. Roe, “Cats,” Nature,| vol. 5, 2018."),
    (Manual.vancouver, "Roe A. Cats. Lancet.| 2018;12(3):1-9."),
    (Manual.acm, "Ann Roe. 2018. Cats. In Proc. CHI.| ACM, London, 1–9."),
  )

  close = if entry.contains(",|") or entry.contains(",”|") { "," } else { "." }
  for opening in openings {
    for date in dates {
      text = entry.replace("|", " {opening} {date}{close}")
      expect "{text} {fields_of(text, manual)}"
        == "{text} {fields_of(entry.replace("|", ""), manual)}"
    }
  }
}

test "a date of access is never in a field, wherever it stands" (
  manual: Manual,
  kind: Kind,
  seed: u64,
) {
  set_time_limit(120s)
  entry = random_entry(manual, kind, seed)
  note = random_note(seed)
  for at in 1..entry.size {
    if entry[at] != ' ' or entry[at - 1] is not '.' | ',' { continue }
    is_quoted = (entry[..at].contains("“") and entry[at..].contains("”"))
      or (entry[..at].contains("‘") and entry[at..].contains("’,"))
    if is_quoted { continue }

    text = "{entry[..at]} {note}{entry[at - 1..]}"
    for style in Manual.all {
      fields = fields_of(text, style).lower_ascii()
      has_note = ["2099", "accessed", "retrieved", "viewed"].any(word => fields.contains(word))
      expect (if has_note { "{text} {fields}" } else { "" }) == ""
    }
  }
}

test "even in a style that has a place for one" {
  text = "Roe, A. Cats. Accessed May 3, 2020."
  dated = Style.new("dated", :family_comma_initials, ["<authors>. <title>. Accessed <date>."])
  misdated =
    Style.new("misdated", :family_comma_initials, ["<authors>. <title>. Accessed <month>, <year>."])
  expect read_with([dated], text) == ["whole: Roe; title=Cats; leftover=May 3, 2020"]
  expect read_with([misdated], text) == ["misfit: leftover={text}"]
}

test "what says where it was retrieved from is part of the note" {
  note = each("Retrieved May 3, 2020, from Pet Site.", "Retrieved May 3, 2020 from Pet Site.")
  expect read_in("APA", "Roe, A. (2018). Cats. {note}")
    == "whole: Roe; year=2018; title=Cats; leftover={note}"
}

test "such words stay in a title, in quotes, in a sentence or with no date" {
  (style, form, title) = each(
    ("MLA", "Roe, Ann. “|.” Time, 2018.", "Cats, accessed May 3, 2020"),
    ("Harvard", "Roe, A. (2018) ‘|’, Time.", "Cats. Retrieved 3 May 2020"),
    ("APA", "Roe, A. (2018). |. Verso.", "Rocks retrieved July 21, 1969"),
    ("APA", "Roe, A. (2018). |. Verso.", "Rocks, retrieved 1969–1972"),
    ("APA", "Roe, A. (2018). |. Verso.", "Cats, viewed 2000 times"),
    ("APA", "Roe, A. (2018). |. Verso.", "Lost, Retrieved, May Be Lost Again"),
  )

  expect read_in(style, form.replace("|", title)).contains("title={title};")
}
