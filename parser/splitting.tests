import ./layout { lay_out }
import ./tokens { tokenize }

// In these tests, a | marks each line that should start an entry, apart from the first.
fn check(marked: Str) {
  style = Style.new("test", :family_comma_initials, [
    "<authors>. (<year>). <title>.[ <venue>[, <volume>][, <pages>].]",
  ])

  var text = marked.replace("|", "")
  tokens = tokenize(text)
  for _, line in reverse split(tokens, lay_out(tokens), style) {
    if line.start > 0 { text.insert(tokens[line.start].span.start, "|") }
  }

  expect text == marked
}

test "a line that could be a name continues an entry that needs it" {
  check(
    "Li, K. (2020). Cats.\nJ. Biol. Chem., 12, 4-5.\n|Doe, J. (2021). Dogs.\nCambridge, MA: MIT."
  )
}

test "a line break among the authors doesn't start an entry" {
  check("Li, K.,\nDoe, J., & Roe, A.\nB. (2020). Cats.\n|UNESCO.\n(2021). Dogs.")
}

test "hundreds of authors stay in one entry" {
  check("Li, K. (2019). Owls.\n|" + "Li, K., Doe, J.,\n".repeat(300) + "& Roe, A. (2020). Cats.")
}

test "an entry that lacks its last period ends where the next one fits" {
  check("Li, K. (2020). Cats. Oxford\nUniversity Press\n|World Health Organization. (2021). Dogs.")
}

test "an entry that doesn't fit is kept apart from its neighbors" {
  misfit = each(
    "Doe J. Dogs of\nthe world. Lancet.\n2020;1:2-3.",
    "Doe, J. (2019).",
    "Doe, Jane. The dog book.\nBig Press,\n2001.",
  )

  check("Li, K. (2020). Cats. Nature, 1.\n|{misfit}\n|Roe, A. (2021). Owls.")
}

test "a line with neither a name nor a year ends the entry above, unless it's set off" {
  check("Li, K. (2020). Cats. Nature, 1.\nWeek 2\n|Roe, A. (2021). Owls.")
  check("Li, K. (2020). Cats. Nature, 1.\n\n|Week 2\n|Roe, A. (2021). Owls.\n|Li, K. (2022). Bats.")
}

test "two entries that don't fit are kept apart from each other" {
  check("Doe J. Dogs.\nLancet. 2020.\n|Roe A. Owls. Lancet. 2021.")
}

test "a wrapped link stays with its entry" {
  check("Li, K. (2020). Cats.\nhttps://doi.org/10.1016/\nS0140-6736\n|Roe, A. (2021). Owls.")
}

test "an entry without a title doesn't take one from the next entry" {
  check("Doe, J. (2019).\n|UNESCO. (2021). Owls.")
}
