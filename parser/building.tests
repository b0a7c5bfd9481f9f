import ./parts { cut_into_parts }
import ./reading { read_entry }
import ./roles { Role }
import ./style { Style }
import ./tokens { tokenize }

// Builds an entry from each line.
fn build(text: Str) -> List<Entry> {
  style = Style.new("test", :first_inverted, ["<authors>. <year>. <title>.[ <venue>, <pages>.]"])
  tokens = tokenize(text)
  var entries = List<Entry>(), start = 0
  for end in 1..=tokens.size {
    if end < tokens.size and tokens[end].gap is not :new_line { continue }
    line = tokens[start..end]
    (roles, fit) = if read_entry(line, style) is some(reading) {
      (reading.roles, Fit.whole)
    } else {
      (List.filled(line.size, Role.leftover), Fit.misfit)
    }

    span = Span { start: line[0].span.start, end: tokens[end - 1].span.end }
    entries.push(build_entry(span, cut_into_parts(line, roles, []), fit, entries))
    start = end
  }

  entries
}

// Each entry's authors, with @ before the index of the entry that one is inherited from.
fn authors_of(text: Str) -> List<Text> {
  build(text).map(entry => {
    names = entry.authors.map(author => {
      author.family.unwrapped(text) + (author.inherited_from.map(index => "@{index}") else "")
    })

    names.join(" ") + if entry.has_unfilled_dash { "?" } else { "" }
  })
}

test "each field is a span of the text" {
  text = "King, Martin L., Jr., and Zoë Li. 1963. Cats. Nature, 4-5. doi:1"
  [entry] = build(text) else panic("there's one line")
  expect entry.authors == [
    Author {
      family: Span { start: 0, end: 4 },
      given: Span { start: 6, end: 15 },
      suffix: Span { start: 17, end: 20 },
    },
    Author { family: Span { start: 31, end: 33 }, given: Span { start: 26, end: 30 } },
  ]

  fields = [entry.year(), entry.title(), entry.venue(), entry.pages()]
  expect fields.map(field => field?.raw(text) else "") == ["1963", "Cats", "Nature", "4-5"]
  expect entry.volume() is none and entry.issue() is none and entry.label() is none
  expect entry.leftover().map(span => span.raw(text)) == ["doi:1"]
  expect entry.span == Span { start: 0, end: text.size } and not entry.is_flagged()
}

test "a lone dash stands for all the authors above, and names the entry that spells them out" {
  dash = each("———", "---", "___", "—", "⸻")
  expect authors_of("Li, Kim, and Jo Doe. 2001. A.\n{dash}. 2002. B.\n{dash}, and Al Roe. 2003. C.")
    == ["Li Doe", "Li@0 Doe@0", "Li@0 Roe"]
}

test "each of several dashes stands for one author" {
  expect authors_of("Li, Kim, Jo Doe, and Al Roe. 2001. A.\n—, —, and Bo Poe. 2002. B.")[1]
    == "Li@0 Doe@0 Poe"

  expect authors_of("Li, Kim. 2001. A.\n—, and —. 2002. B.\n—. 2003. C.") == ["Li", "Li@0?", "?"]
}

test "a dash with no authors just above it is flagged, and left empty" {
  expect authors_of("———. 2002. B.") == ["?"] and build("———. 2002. B.")[0].is_flagged()
  expect authors_of("Li, Kim. 2001. A.\nDoe J, lost\n———. 2002. B.\n———. 2003. C.")
    == ["Li", "", "?", "?"]
}

test "a lone dash inherits an et al." {
  expect build("Li, Kim, et al. 2001. A.\n———. 2002. B.\nLi, Kim. 2003. C.")
      .map(entry => entry.omits_authors)
    == [true, true, false]
}
