fn author_date() -> Style {
  Style.new("author-date", :family_comma_initials, [
    "<authors>. (<year>). <title>. <venue>[, <pages>].",
  ])
}

fn year_last() -> Style {
  Style.new("year last", :family_initials, ["<authors>. <title>. <venue>. <year>."])
}

const mixed = """
  References

  1. Li, K. (2020). Cats of the
  world. Nature, 4-5. https://a.org
  2. Doe J. Dogs. Lancet. 2019.
  3. ———. (2021). Owls. Science.
  4. Roe, A. (2022). Bats. Cell, 7. Read this first.
  """

test "the style that explains the most entries is chosen, wherever it comes" {
  expect parse(mixed, [author_date(), year_last()]).style == 0
  expect parse(mixed, [year_last(), author_date()]).style == 1
}

test "an entry that doesn't fit the chosen style is flagged, even if another would fit" {
  entries = parse(mixed, [year_last(), author_date()]).entries
  expect entries.map(entry => entry.fit) == [:whole, :misfit, :whole, :partial]
  expect entries.map(entry => entry.is_flagged()) == [false, true, true, true]
  expect entries[1].parts.map(part => part.role) == [:label, :leftover]
  expect entries[2].authors == []
}

test "leftover text is returned" {
  list = parse(mixed, [author_date()])
  expect list.entries[0].url()?.raw(mixed) == "https://a.org"
  expect list.leftover().map(span => span.raw(mixed))
    == ["References", "Doe J. Dogs. Lancet. 2019.", "Read this first."]
}

test "with no style that fits, the list is still split" {
  styles: List<Style> = each([], [Style.new("other", :given_family, ["<year>: <title>"])])
  list = parse(mixed, styles)
  expect list.style is none and list.rivals == []
  expect list.entries.map(entry => entry.label()?.raw(mixed) else "") == ["1.", "2.", "3.", "4."]
  expect list.entries.all(entry => entry.fit is :misfit)
}

test "a text with no entries" {
  list = parse(each("", " \n\n", "References\n"), [author_date()])
  expect list.entries == [] and list.style is none
}

test "the rest of the list settles an entry that could be read two ways" {
  title_first =
    Style.new("title first", :family_initials, ["<authors>. <title>. <venue>[, <pages>]."])
  venue_first =
    Style.new("venue first", :family_initials, ["<authors>. <venue>. <title>[ (<year>)]."])
  styles = [title_first, venue_first]
  doubtful = "Li K. Nature. Science.\n"

  alone = parse(doubtful, styles)
  expect alone.style == 0 and alone.rivals == [1]

  with_pages = parse(doubtful + "Doe J. Dogs. Cell, 4-5.", styles)
  expect with_pages.entries[0].title()?.raw(doubtful) == "Nature" and with_pages.rivals == []

  with_year = parse(doubtful + "Doe J. Cell. Dogs (2020).", styles)
  expect with_year.entries[0].title()?.raw(doubtful) == "Science" and with_year.rivals == []
}

test "a style that reads the list the same way isn't a rival" {
  expect parse(mixed, [author_date(), author_date()]).rivals == []
}

test "a label that's alone on its line belongs to the entry below it" {
  text = "1.\nLi K. Cats. Cell. 2020.\n2.\nDoe J. Dogs. Cell. 2021."
  list = parse(text, [year_last()])
  expect list.entries.map(entry => entry.label()?.raw(text) else "") == ["1.", "2."]
  expect list.entries.all(entry => entry.fit is :whole)
}

// This once panicked, because "12" and the period below it were taken for one label.
expect parse("12\n. Li, K. ", [author_date()]).entries.all(entry => entry.label() is none)

test "a section's heading is flagged, and isn't added to the entry above it" {
  text = "• Li K. Cats. Cell. 2020. Read it all.\n\nWeek 2\n• Doe J. Dogs. Cell. 2021."
  entries = parse(text, [year_last()]).entries
  expect entries.map(entry => entry.fit) == [:partial, :misfit, :whole]
  expect entries[1].span.raw(text) == "Week 2"
}

test "a tie in whole entries goes to the style that explains more in part" {
  undated = Style.new("undated", :family_initials, ["<authors>. <title>. <venue>. <year>;<pages>."])
  text = "1. Li K. Cats. Cell. 2020. Read it all.\n2. Doe J, letter"
  expect parse(text, [undated, year_last()]).style == 1
}

test "the rivals are those of the style that wins in the end" {
  in_order = Style.new("in order", :family_initials, ["<authors>. <title>. <venue>."])
  swapped = Style.new("swapped", :family_initials, ["<authors>. <venue>. <title>."])
  dated = Style.new("dated", :family_initials, ["<authors>. <venue>. <title>. <year>."])
  text = "Li K. Nature. Science. 2020."
  list = parse(text, [in_order, swapped, year_last(), dated, year_last(), dated])
  expect list.style == 2 and list.rivals == [3, 5]
}
