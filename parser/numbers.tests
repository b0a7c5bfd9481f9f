import ./tokens { tokenize }

// Returns each start of the text that the recognizer accepts.
fn readings(text: Str, ends: fn([Token], Size) -> List<Size>) -> List<Text> {
  tokens = tokenize(text)
  ends(tokens, 0).map(end => copy text[..tokens[end - 1].span.end])
}

test "years" {
  year = each("2020", "1859b", "1900/1953", "n.d.", "In press")
  expect readings("{year}). 12", year_ends) == [year]
  expect readings(each("202", "20201", "3020", "2020ab", "May", ""), year_ends) == []
}

test "a range is only a year in parentheses" {
  expect year_ends(tokenize("(1990–1995)"), 1) == [4]
  expect readings("1123-1130", year_ends) == ["1123"]
  expect readings("1715–1728", year_ends) == ["1715"]
}

test "months" {
  expect readings("Jan. 5, 2020", month_ends) == ["Jan", "Jan.", "Jan. 5"]
  expect readings("3 March 2020", month_ends) == ["3 March"]
  expect readings("Jul/Aug 2020", month_ends) == ["Jul", "Jul/Aug"]
  expect readings(each("3", "Nature"), month_ends) == []
}

test "dates" {
  expect readings("Jan. 5, 2020", date_ends) == ["Jan. 5", "Jan. 5, 2020"]
  expect readings("Spring 2020", date_ends) == ["Spring 2020"]
  expect readings(each("Spring", "2020", "5"), date_ends) == []
}

test "volumes and issues" {
  expect readings("12(3)", volume_ends) == ["12"] and readings("XIV,", volume_ends) == ["XIV"]
  expect readings(each("2nd", "MD", "-"), volume_ends) == []
  expect readings("3–4)", issue_ends) == ["3–4"]
  expect readings("3 Suppl. 1)", issue_ends) == ["3", "3 Suppl. 1"]
}

test "pages" {
  pages = each("45", "45--67", "45 -\n67", "xi–xv", "e1234", "S1-S9", "12:1–12:20", "1234-1245.e5")
  expect readings("{pages}. 12", pages_ends) == [pages]
}

test "a list of pages takes in neither a volume nor a year" {
  expect readings("45-47, 50, 2020", pages_ends) == ["45-47", "45-47, 50"]
  expect readings("45-47, 2020", pages_ends) == ["45-47"]
  expect readings("12, 45-67", pages_ends) == ["12"]
}
