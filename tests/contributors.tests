// Editors and translators are split like authors, and text that isn't names stays leftover.

import references { Style }
import references/styles
import ./readings { read, read_in, read_with }

// What an entry has besides the fields that all of these share.
fn rest_of(style: Str, entry: Str) -> Text {
  shared = ["whole: Li", "year=2020", "title=Cats", "venue=Dogs", "venue=Verso", "pages=1–9"]
  read_in(style, entry).split_text("; ").filter(piece => not shared.has(piece)).join("; ")
}

test "names are split in whichever order they're written" {
  (style, entry) = each(
    ("APA", "Li, K. (2020). Cats. In J. van Dam & A. Roe Jr. (Eds.), Dogs (pp. 1–9)."),
    ("APA", "Li, K. (2020). Cats. In van Dam, J., & Roe, A., Jr. (Eds.), Dogs (pp. 1–9)."),
    ("Harvard", "Li, K. (2020) ‘Cats’, in van Dam, J. and Roe Jr., A. (eds) Dogs, pp. 1–9."),
    ("Harvard", "Li, K. (2020) ‘Cats’, in J. van Dam and A. Roe, Jr. (eds) Dogs, pp. 1–9."),
    ("Chicago", "Li, Kim. 2020. “Cats.” In Dogs, edited by J. van Dam and A. Roe Jr., 1–9."),
    ("IEEE", "K. Li, “Cats,” in Dogs, J. van Dam and A. Roe, Jr., Eds., 2020, pp. 1–9."),
    ("ACM", "Kim Li. 2020. Cats. In Dogs, J. van Dam and A. Roe Jr. (Eds.). 1–9."),
  )

  expect rest_of(style, entry) == "editor=van Dam/J.; editor=Roe/A./Jr."
}

test "an organization isn't split" {
  name = each("World Bank", "OECD", "Ministry of Health, Labour and Welfare")
  expect rest_of("APA", "Li, K. (2020). Cats. In {name} (Ed.), Dogs (pp. 1–9).") == "editor={name}"
}

test "whoever did both jobs is an editor" {
  opening = each("Edited and translated by", "Ed. and trans.")
  expect rest_of("MLA", "Li, Kim. Cats. {opening} Al Roe. Verso, 2020.") == "editor=Roe/Al"
}

test "one credit may follow another, or an edition may" {
  (rest, found) = each(
    (", translated by Al Roe", "translator=Roe/Al"),
    (" and translated by Al Roe", "translator=Roe/Al"),
    (", 2nd ed.", "edition=2nd"),
    (", Second Edition, trans. Al Roe", "edition=Second; translator=Roe/Al"),
  )

  expect rest_of("Chicago", "Li, Kim. 2020. “Cats.” In Dogs, edited by Jo Doe{rest}, 1–9.")
    == "editor=Doe/Jo; {found}"
}

test "an edition isn't a suffix, even where its \"ed.\" is the style's" {
  style = Style.new("mine", :given_family, ["<title> (<other:edition> ed.)"])
  expect read_with([style], "Cats (Translated by A. Roe, 2nd ed.)")
    == ["whole: title=Cats; translator=Roe/A.; edition=2nd"]
}

test "names may come before their job, in a style with initials" {
  expect rest_of("APA", "Li, K. (2020). Cats. In Dogs (A. Roe, Trans.; 2nd ed., Vol. 3, pp. 1–9).")
    == "translator=Roe/A.; edition=2nd; leftover=Vol. 3"
  expect rest_of("Vancouver", "Li K. Cats. In: Dogs. Roe A, translator; 2020.")
    == "translator=Roe/A"
}

test "a name doesn't take its given names from the next credit" {
  expect rest_of("MLA", "Li, Kim. Cats. Ed. OECD. Edited by Jo Doe, Verso, 2020.")
    == "editor=OECD; editor=Doe/Jo"
}

test "text that isn't names stays leftover" {
  (credit, found) = each(
    ("the author", "leftover=Trans. the author"),
    ("Dr. Wm. Smith", "leftover=Trans. Dr. Wm. Smith"),
    ("Al Roe and the author", "translator=Roe/Al; leftover=and the author"),
    ("Al Roe with notes by Jo Doe", "translator=Roe/Al; leftover=with notes by Jo Doe"),
    ("Al Roe and others", "translator=Roe/Al; leftover=and others"),
  )

  expect rest_of("MLA", "Li, Kim. Cats. Trans. {credit}. Verso, 2020.") == found
}

test "the \"ed.\" of a second edition opens no credit" {
  expect rest_of("MLA", "Li, Kim. Cats. 2nd ed. Rev. ed. Norton Critical ed. Verso, 2020.")
    == "edition=2nd; leftover=Rev. ed. Norton Critical ed."
}

test "an et al. or a dash among editors says nothing about the authors" {
  text = "[1] K. Li, “Cats,” Nature, 2020.\n[2] A. Roe, “Cats,” in Dogs, J. Doe et al., Eds., 2020."
    + "\n[3] A. Roe, “Cats,” in Dogs, ———, Ed., 2020."
  [_, omitting, dashed] = references.parse(text, [styles.ieee()]).entries else panic("it has three")
  expect not omitting.omits_authors and omitting.editors().size == 1
  expect omitting.leftover().map(span => span.raw(text)) == ["et al."]
  expect dashed.authors.size == 1 and dashed.editors() == [] and not dashed.is_flagged()
}

test "a dash repeats no editor or translator" {
  text = "Li, Kim. 2020. Cats. Translated by Al Roe. Edited by Jo Doe.\n———. 2021. Dogs."
  expect read_with([styles.chicago()], text)[1] == "whole: Li@0; year=2021; title=Dogs"
}

test "in a style of my own, they're written as its authors are" {
  style = Style.new("mine", :family_comma_given, [
    "<authors>: <title> (tr. <translators>) (ed. <editors>) (<other>).",
  ])

  expect read_with(
    [style],
    "Li, Kim: Cats (tr. Roe, Al; Poe, Bo) (ed. Doe, Jo) (Edited by Al Roe).",
  )
    == [
      "whole: Li; title=Cats; translator=Roe/Al; translator=Poe/Bo; editor=Doe/Jo; leftover=Edited by Al Roe",
    ]
}

test "two lists of names may have nothing between them" {
  style = Style.new("mine", :family_comma_initials, ["<title> (<editors>. <editors>)"])
  expect read_with([style], "Cats (Doe, J. Roe, A.)")
    == ["whole: title=Cats; editor=Doe/J.; editor=Roe/A."]
}

test "an APA chapter's editor who also translated it isn't its venue" {
  text = "Freud, S. (1961). The ego and the id. In J. Strachey (Ed. & Trans.), The standard edition (Vol. 19, pp. 3–66). Hogarth Press."
  expect read(text) == [
    "whole: Freud; year=1961; title=The ego and the id; editor=Strachey/J.; venue=The standard edition; leftover=Vol. 19; pages=3–66; publisher=Hogarth Press",
  ]
}

test "editors who also translated read as plain editors do" {
  (style, form, word) = each(
    ("APA", "Li, K. (2020). Cats. In J. Doe (|), Pets (pp. 1–9). Verso.", "Ed."),
    ("APA", "Li, K. (2020). Cats. In J. Doe & A. Roe (|), Pets. Verso.", "Eds."),
    ("APA", "Doe, J. (|). (2020). Pets. Verso.", "Ed."),
    ("APA", "Doe, J., & Roe, A. (|). (2020). Pets. Verso.", "Eds."),
    ("Harvard", "Li, K. (2020) ‘Cats’, in Doe, J. (|) Pets. London: Verso, pp. 1–9.", "ed."),
    ("ACM", "Kim Li. 2020. Cats. In Pets, Jo Doe (|). Verso, 1–9.", "Ed."),
  )

  both = each("{word} & Trans.", "{word} and trans.", "Trans. & {word}")
  expected = read_in(style, form.replace("|", word))
  expect expected.starts_with("whole")
  expect read_in(style, form.replace("|", both)).replace(both, word) == expected
}
