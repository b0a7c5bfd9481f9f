test "fields, words, marks and spaces each become a step" {
  expect compile("<title>, in <venue>").steps
    == [:slot(:title), :symbol(:mark(',')), :space, :word("in"), :space, :slot(:venue)]
}

test "square brackets hold alternatives, of which at most one is taken" {
  expect compile("<title>[<year>|<pages>]").steps
    == [:slot(:title), :may_skip_to(4), :slot(:year), :skip_to(6), :may_skip_to(6), :slot(:pages)]
}

test "a backslash makes a character literal" {
  expect compile(`<title>\[\\`).steps == [:slot(:title), :symbol(:mark('[')), :symbol(:mark('\\'))]
}

fn problem_with(pattern: Str) -> Problem? {
  _ = compile(pattern) catch error { return error.problem }
  none
}

test "a mistake in a pattern is refused" {
  expect problem_with("<author>.") == :unknown_field("author")
  expect problem_with("<title") == :unclosed('<')
  expect problem_with("<title>[, <year>") == :unclosed('[')
  expect problem_with("<title>]") == :unexpected(']')
  expect problem_with("<title>|<year>") == :unexpected('|')
  expect problem_with("<title>>") == :unexpected('>')
  expect problem_with(`<title>\`) == :unexpected('\\')
  expect problem_with(each("", "[<title>].", "<other>.")) == :no_required_field
}

test "a field may be repeated only where it can't be matched twice" {
  expect problem_with("<title>[ p. <pages>| pp. <pages>] <other> <other>") is none
  expect problem_with("<title> <title>") == :repeated_field("title")
  expect problem_with("<title>[ <year>| <pages>] <year>") == :repeated_field("year")
}

test "an error names the pattern" {
  error = PatternError { pattern: "<author>.", problem: :unknown_field("author") }
  expect "{error}" == "the pattern `<author>.` has <author>, which isn't a field"
}
