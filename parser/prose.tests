import ./tokens { tokenize }

// In these tests, a | marks the place that's asked about.
fn around(text: Str) -> (Text, Size) { (text.replace("|", ""), tokenize(text.cut('|').0).size) }

fn doubt_of_ending(marked: Str, prose: Prose = :title) -> Int? {
  (text, end) = around(marked)
  ending_doubt(tokenize(text), end, prose)
}

test "a field never ends in the middle of a phrase" {
  marked =
    each("Dr|. Who", "Cats vs|. Dogs", "U.S|. policy", "U.S.| policy", "E|. coli", "Cats,| dogs")
  expect doubt_of_ending(marked) is none
}

test "a closing period goes to an abbreviation, and otherwise to the style" {
  expect (try doubt_of_ending("the U.S.| Nature")) < (try doubt_of_ending("the U.S|. Nature"))
  expect (try doubt_of_ending("vitamin D|. Nature")) < (try doubt_of_ending("vitamin D.| Nature"))
  expect (try doubt_of_ending("Cats|. Nature")) < (try doubt_of_ending("Cats.| Nature"))
}

test "a venue doesn't end in a volume or pages, but a title may" {
  marked = each("Nature 12: 45–67|.", "Nature 12(3)|.", "Nature, 12|.")
  expect doubt_of_ending(marked, :venue) is none and doubt_of_ending(marked, :title) == 0
  expect doubt_of_ending("Proc. CHI 2019|.", :venue) == 0
}

test "numbers and notes don't start a venue" {
  text =
    each("45-67", "pp. 4", "3rd ed", "https://a.org", "Retrieved from", "Accessed May 3", "(2020)")
  expect not can_start(tokenize(text), 0, :venue)
}

expect can_start(
  tokenize(each("2019 IEEE Conf", "3rd Workshop", "eLife", "Available Light")),
  0,
  :venue,
)

test "the periods of a shortened journal name aren't held against it" {
  tokens = tokenize("J. Sediment. Petrol. Meth. Its story")
  expect [1, 3, 5, 7].map(at => passing_doubt(tokens, at, :venue)) == [0, 0, 0, 4]
  expect [1, 3, 5, 7].map(at => passing_doubt(tokens, at, :title)) == [0, 3, 3, 3]
}
