fn unwrap(text: Str) -> Text { Span { start: 0, end: text.size }.unwrapped(text) }

expect Span { start: 2, end: 8 }.raw("Zoë\n Li.") == "ë\n Li"

test "wrapped lines are joined by one space" {
  expect unwrap("A long\r\n    title,\u{a0} wrapped\n\ntwice") == "A long title, wrapped twice"
}

test "a word or a range that's broken at a hyphen is joined without a space" {
  expect unwrap("self-\n  aware") == "self-aware"
  expect unwrap("45–\n67") == "45–67"
  expect unwrap("infor\u{ad}\nmation") == "information"
  expect unwrap("pre- and post-war -\na study") == "pre- and post-war - a study"
}

expect unwrap("pre-\nand post-war") == "pre- and post-war"
