test "fields, words, marks and spaces each become a step" {
  expect compile("<title>, in <venue>").steps
    == [:slot(:title), :symbol(:mark(',')), :space, :word("in"), :space, :slot(:venue)]
}

test "square brackets hold alternatives, of which at most one is taken" {
  expect compile("<title>[<year>|<pages>]").steps
    == [:slot(:title), :may_skip_to(4), :slot(:year), :skip_to(6), :may_skip_to(6), :slot(:pages)]
}

test "a backslash makes a character literal" {
  expect compile(`<title>\[\\`).steps == [:slot(:title), :symbol(:mark('[')), :symbol(:mark('\\'))]
}

fn problem_with(pattern: Str) -> Problem? {
  _ = compile(pattern) catch error { return error.problem }
  none
}

test "a mistake in a pattern is refused" {
  expect problem_with("<author>.") == :unknown_field("author")
  expect problem_with("<title> <other:year>") == :unknown_field("other:year")
  expect problem_with("<title") == :unclosed('<')
  expect problem_with("<title>[, <year>") == :unclosed('[')
  expect problem_with("<title>]") == :unexpected(']')
  expect problem_with("<title>|<year>") == :unexpected('|')
  expect problem_with("<title>>") == :unexpected('>')
  expect problem_with(`<title>\`) == :unexpected('\\')
  expect problem_with(each("", "[<title>].", "<other>.")) == :no_required_field
}

test "a field may be repeated only where it can't be matched twice" {
  expect problem_with("<title>[ p. <pages>| pp. <pages>] <other> <other>") is none
  expect problem_with("<title> <title>") == :repeated_field("title")
  expect problem_with("<title>[ <year>| <pages>] <year>") == :repeated_field("year")
}

test "an error names the pattern" {
  error = PatternError { pattern: "<author>.", problem: :unknown_field("author") }
  expect "{error}" == "the pattern `<author>.` has <author>, which isn't a field"
}

const pieces: List<Text> = ["<year>", "<title>", "<other>", "[", "|", "]"]

// Follows every way through the steps, and returns the most times that one of them meets the slot.
fn most_matches(steps: [Step], at: Size, slot: Slot) -> Int {
  max_depth 200

  step = steps.get(at) else return 0
  if step is :may_skip_to(target) | :skip_to(target) { expect at < target <= steps.size }
  match step {
    :skip_to(target) => most_matches(steps, target, slot)
    :may_skip_to(target) =>
      max(most_matches(steps, target, slot), most_matches(steps, at + 1, slot))
    else => most_matches(steps, at + 1, slot) + if step == :slot(slot) { 1 } else { 0 }
  }
}

// If one did, `title()` and the like would hide the second match.
test "no pattern that's accepted can match a field twice" {
  set_time_limit(120s)
  first = each(0..pieces.size)
  var accepted = 0
  for number in 0..pieces.size.pow(6) {
    var pattern = "<venue>" + pieces[first]
    for digit in 0..6 {
      pattern.add(pieces[number / pieces.size.pow(digit) % pieces.size])
    }

    steps = (compile(pattern) catch _ { continue }).steps
    accepted += 1
    expect [Slot.year, :title].all(slot => most_matches(steps, 0, slot) <= 1)
  }

  expect (accepted == 0) == (pieces[first] is "|" | "]")
}
