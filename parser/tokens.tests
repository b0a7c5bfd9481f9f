fn texts(text: Str) -> Text { tokenize(text).map(token => token.text).join("|") }

expect texts("O’Brien, J.-P. (2020a).") == "O’Brien|,|J|.|-|P|.|(|2020a|)|."
expect texts("———. 'Cats' 45--67") == "———|.|'|Cats|'|45|--|67"
expect texts("Mu\u{308}ller हिन्दी") == "Mu\u{308}ller|हिन्दी"
expect texts("\u{feff} \u{a0}\n") == ""

test "a link is one token" {
  expect texts("See https://a.org/b.c, 10.1000/1-2 or 10.5/2")
    == "See|https://a.org/b.c,|10.1000/1-2|or|10|.|5|/|2"
}

test "curly quotes are the same marks as straight ones" {
  expect tokenize("“‘’”").map(token => token.kind) == tokenize(`"''"`).map(token => token.kind)
}

test "a token knows the white space before it" {
  tokens = tokenize("a, b\r\n  c \n \n\td")
  expect tokens.map(token => token.gap) == [:touching, :touching, :space, :new_line, :blank_line]
  expect tokens[3].indent == 2 and tokens[4].indent == 8
}

test "the tokens hold everything but the white space" (text: Text) {
  var expected = ""
  for c in text.chars {
    if not c.is_space() and c is not '\u{200b}' | '\u{feff}' { expected.push_char(c) }
  }

  expect tokenize(text).map(token => token.span.raw(text)).join("") == expected
}
