import ./lines { Chance, find_lines }
import ./tokens { tokenize }

fn labels(text: Str) -> List<Text> {
  tokens = tokenize(text)
  var lines = find_lines(tokens)
  find_labels(tokens, edit lines)
  lines
    .filter(line => line.body > line.start)
    .map(line => copy text[tokens[line.start].span.start..tokens[line.body - 1].span.end])
}

test "each form of label" {
  (a, b) = each(
    ("[1]", "[2]"),
    ("1.", "2."),
    ("7)", "8)"),
    ("(1)", "(2)"),
    ("1", "2"),
    ("•", "•"),
    ("-", "-"),
    ("[Knu84]", "[GHJ+95]"),
  )
  expect labels("{a} Li, K. Cats.\n{b} UNESCO. Dogs.") == [a, b]
}

expect labels("1. Li K. Cats.\n5. Doe J. Dogs.") == ["1.", "5."]
expect labels("1.\nLi K. Cats.\n2.\nDoe J. Dogs.") == ["1.", "2."]

test "a wrapped number or note isn't a label" {
  rest = each("2020. Cats, Dogs.", "[Online]. Available", "12. Oxford.", "9.\nDoe J. Dogs.", "2.")
  expect labels("1. Li K.\n{rest}") == ["1."]
  expect labels(each("Li K. Cats, vol.\n1. Oxford.", "Li K. Cats\n- A study.", "2020. Li, K."))
    == []
}

expect labels("Li, K. Cats.\n– (2020). Dogs.\n---. Owls.") == []
expect labels("• Kim Li. Cats\n• Jo Doe. Dogs") == ["•", "•"]
expect labels("1. Li K. Cats.\n2. 21st century cats.") == ["1.", "2."]
expect labels("Li K. Cats, pp.\n\n953–974. Oxford.") == []

fn second_chance(text: Str) -> Chance {
  tokens = tokenize(text)
  var lines = find_lines(tokens)
  find_labels(tokens, edit lines)
  lines[1].chance
}

test "a label that's out of step with the others is left in doubt" {
  text = each(
    "1. Li K. Accessed\n1 May 2019.\n2. Doe J. Dogs.",
    "1. Li K. Cats\n– A study.\n2. Doe J. Dogs\n– A study.",
    "1. Li K. Cats, Part\n2. Diet.\n2. UNESCO. Dogs.",
    "1. Li K. Cats, Part\n2. Diet.\n2. Doe J. Dogs.",
    "4. Li K. Cats.\n1. Diet.\n5. Doe J. Dogs.",
  )

  expect second_chance(text) == :possible
}

test "a count may start again, or stay at 1" {
  expect second_chance("4. Li K. Cats.\n1. UNESCO. Dogs.\n{each("1", "2")}. WHO. Owls.") == :certain
}

expect labels("1. WHO. Cats.\n2) WHO. Dogs.\n3. WHO. Owls.\n4. WHO. Bats.")
  == ["1.", "2)", "3.", "4."]

// The number after this one doesn't fit in an Int.
expect labels("9223372036854775807. Cats.\n1. Dogs.\n2. Owls.").size == 3

expect second_chance("1. Li K. Box\n2.\n2. Doe J. Dogs.") == :impossible
