// Where a style quotes its titles, one that opens with a quoted sentence ends there.

import references { Style }
import ./readings { parse_one, read, read_in, style_named, style_of }
import ./works { collections, publishers, titles }

test "a quoted title doesn't take in its book's name" {
  text = """
    Achebe, Chinua. Things Fall Apart. Anchor Books, 1994.
    Poe, Edgar. "The Raven." Poems. Norton, 2007.
    Roe, Ann. "The Raven" and Its Readers. Norton, 2010.
    """

  expect style_of(text) == "MLA"
  expect read(text) == [
    "whole: Achebe; title=Things Fall Apart; venue=Anchor Books; year=1994",
    "whole: Poe; title=The Raven; venue=Poems. Norton; year=2007",
    `whole: Roe; title="The Raven" and Its Readers; venue=Norton; year=2010`,
  ]
}

// An entry in each style that quotes titles, with a % for its title and all that follows it.
const forms: List<(Text, Text)> = [
  ("MLA", "Poe, Edgar. %, 2007."),
  ("MLA", "Tolkien, J. R. R. %, 2007."),
  ("Chicago", "Poe, Edgar. 2007. %."),
  ("IEEE", "E. Poe, %, 2007."),
  ("Harvard", "Poe, E. (2007) %."),
  ("house", "Poe, E. (2007). %."),
]

fn house() -> Style {
  Style.new("house", :family_comma_initials, [
    `<authors>. (<year>). "<title>." <venue>, <pages>.`,
    `<authors>. (<year>). <title>. <venue>.`,
  ])
}

test "no title goes on past the quoted sentence that it opens with" {
  set_time_limit(120s)
  (name, form) = forms[each(0..forms.size)]
  style = if name == "house" { house() } else { style_named(name) }
  quotation = each("“%.”", `"%."`, "‘%.’", "“%”.")
  for index, title in titles.filter(title => not title.ends_with("?")) {
    quoted = quotation.replace("%", title)
    for book in collections {
      rest = "{book}. {publishers[index % publishers.size].name}".replace("?.", "?")
      text = form.replace("%", "{quoted} {rest}").replace("..", ".")
      entry = parse_one(style, text)
      found = entry.title()?.raw(text) else ""
      expect (text, found.contains(title) and quoted.contains(found)) == (text, true)
    }
  }
}

test "nor past one that has other quotes inside it" {
  quoted = each("“On ‘Lenore.’”", `"On "Lenore" and Others."`, "‘The students’ view.’")
  reading = read_in("MLA", "Poe, Edgar. {quoted} Poems. Norton, 2007.")
  expect reading.ends_with("; venue=Poems. Norton; year=2007")
}

test "any other title may open with a quotation" {
  title = each(
    "“Why Me?” A Study",
    "“The Raven” and “Lenore.” Two Poems",
    "“Made in the U.S.A.” and Other Stories",
  )

  expect read_in("MLA", "Li, Kim. {title}. Norton, 2007.")
    == "whole: Li; title={title}; venue=Norton; year=2007"
}

test "so may one inside the style's own quotes, or in a style that has none" {
  expect read_in("MLA", "Li, Kim. “‘Help me.’ A study.” Nature, 2007.")
    == "whole: Li; title=‘Help me.’ A study; venue=Nature; year=2007"
  expect read_in("APA", "Li, K. (2007). “Help me.” A study. Norton.")
    == "whole: Li; year=2007; title=“Help me.” A study; venue=Norton"
}
