import ./tokens { tokenize }

fn second_line(text: Str) -> Chance { find_lines(tokenize(text))[1].chance }

test "names after a finished line are likely to start an entry" {
  end = each("Nature.", "45-67", "https://a.org", "(2020)")
  start = each("Li, K. (2020)", "Li K, Doe J.", "K. Li and", "Li, Kim. Cats", "———. 2020")
  expect second_line("{end}\n{start}") == :likely
}

test "other capitalized words may start one" {
  expect second_line("Cats.\n{each("Oxford University Press.", "“Cats")}") == :possible
}

test "numbers, notes and lower-case words are unlikely to" {
  expect second_line("Cats.\n{each("45-67.", "Retrieved from", "https://a.org", "arXiv")}")
    == :unlikely
}

test "a line that breaks off is continued" {
  expect second_line(each("Nature,\nLondon", "self-\nAware", "cats of\nthe world")) == :impossible
  expect second_line(each("Li, K.,\nDoe, J.", "Oxford\nUniversity Press", "vol.\n12")) == :unlikely
}

test "a publisher's place isn't a name" {
  place =
    each("Cambridge, MA", "Cambridge, U.K.", "Reading, Mass.", "New York, NY, USA", "Bonn, Germany")
  expect second_line("Cats.\n{place}: Big Press") == :possible
  expect second_line("Cats.\n{each("Li, K.", "Li, J.A.", "Li, Kim", "Li K, Doe JA")}: Dogs")
    == :likely
}

expect second_line("Cats.\nA Novel. Knopf") == :possible

test "a short line wasn't wrapped" {
  expect second_line("Reports\nWorld Health Organization. (2020). Cats.") == :likely
}

expect second_line("Kim Li and John\nA. Doe. 1925.") == :unlikely
