import ./lines { find_lines }
import ./tokens { tokenize }

fn labels(text: Str) -> List<Text> {
  tokens = tokenize(text)
  var lines = find_lines(tokens)
  find_labels(tokens, edit lines)
  lines
    .filter(line => line.body > line.start)
    .map(line => copy text[tokens[line.start].span.start..tokens[line.body - 1].span.end])
}

test "each form of label" {
  (a, b) = each(
    ("[1]", "[2]"),
    ("1.", "2."),
    ("7)", "8)"),
    ("(1)", "(2)"),
    ("1", "2"),
    ("•", "•"),
    ("-", "-"),
    ("[Knu84]", "[GHJ+95]"),
  )
  expect labels("{a} Li, K. Cats.\n{b} UNESCO. Dogs.") == [a, b]
}

expect labels("1. Li K. Cats.\n5. Doe J. Dogs.") == ["1.", "5."]
expect labels("1.\nLi K. Cats.\n2.\nDoe J. Dogs.") == ["1.", "2."]

test "a wrapped number or note isn't a label" {
  rest = each("2020. Cats, Dogs.", "[Online]. Available", "12. Oxford.", "9.\nDoe J. Dogs.", "2.")
  expect labels("1. Li K.\n{rest}") == ["1."]
  expect labels(each("Li K. Cats, vol.\n1. Oxford.", "Li K. Cats\n- A study.", "2020. Li, K."))
    == []
}

expect labels("Li, K. Cats.\n– (2020). Dogs.\n---. Owls.") == []
expect labels("• Kim Li. Cats\n• Jo Doe. Dogs") == ["•", "•"]
expect labels("1. Li K. Cats.\n2. 21st century cats.") == ["1.", "2."]
expect labels("Li K. Cats, pp.\n\n953–974. Oxford.") == []
