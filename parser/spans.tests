fn unwrapped(text: Str) -> Text { Span { start: 0, end: text.size }.unwrapped(text) }

expect Span { start: 2, end: 8 }.raw("Zoë\n Li.") == "ë\n Li"

test "wrapped lines are joined by one space" {
  expect unwrapped("A long\r\n    title,\u{a0} wrapped\n\ntwice") == "A long title, wrapped twice"
}

test "a word or a range that's broken at a hyphen is joined without a space" {
  expect unwrapped("self-\n  aware") == "self-aware"
  expect unwrapped("45–\n67") == "45–67"
  expect unwrapped("infor\u{ad}\nmation") == "information"
  expect unwrapped("pre- and post-war -\na study") == "pre- and post-war - a study"
}

expect unwrapped("pre-\nand post-war") == "pre- and post-war"

test "a wrap at any space, or after any hyphen inside a word, is undone" {
  text = each(
    "pre- and post-war",
    "first-, second- or third-order",
    "Vor- und Nachteile",
    "black-and-white, 45–67",
    "either-or - a study",
  )

  for at, byte in text.bytes {
    if byte == ' ' { expect unwrapped("{text[..at]}\n{text[at + 1..]}") == text }

    // Only a wrap inside "either-or" is just like one in "either- or".
    if byte == '-' and text[at + 1].is_letter() and not text[at..].starts_with("-or ") {
      expect unwrapped("{text[..at + 1]}\n{text[at + 1..]}") == text
    }
  }
}

test "a page number that a span runs across is left out" {
  expect unwrapped("A long\n\u{200b} Page 3 \r\n- 4 -\n\ntitle") == "A long title"
  expect unwrapped("self-\n- 7 -\naware") == "self-aware"
}

test "but a span may start or end with words that look like one" {
  expect unwrapped("Page 3\nof the\nPage 4") == "Page 3 of the Page 4"
  expect unwrapped(" Page 3\nof it") == "Page 3 of it"
}
