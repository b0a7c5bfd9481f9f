import ./tokens { tokenize }

fn has_year(text: Str) -> Bool {
  tokens = tokenize(text)
  holds_year(tokens, find_notes(tokens))
}

test "a year in a link or a note doesn't count" {
  note = each(
    "https://a.org/2019",
    "https://a.org/\n2019",
    "Accessed 4 May 2019.",
    "Accessed 4 May\n2019.",
    "Accessed 4\nMay 2019.",
    "Accessed Jan. 4\n2019.",
    "Accessed Jan.\n4, 2019.",
    "Last accessed 4 May 2019",
    "Retrieved from https://a.org\non 4 May 2019",
    "(Original work published 1900)",
  )

  expect not has_year("Cats. {note}")
}

test "one outside them does" {
  text = each(
    "2019",
    "Cats (2019).",
    "Cats. (2019).",
    "Freely available data, 2019.",
    "Accessed 4 May 2019. Reprinted 2020.",
    "Accessed 4 May 2019\n3M, 2020.",
    "https://a.org\n2019 report",
    "https://a.org\n[Letters of 1850], unbound",
  )

  expect has_year(text)
}

test "notes aren't sentences" {
  expect last_sentence_start(tokenize("Cats. Nature. Accessed May 3. https://a.org PMID: 1")) == 2
  expect last_sentence_start(tokenize("Cats. https://a.org Read this")) == 3
}
