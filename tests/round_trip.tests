// Writes random works in each style, lays them out and wraps them, and expects to read them back.

import random
import references { Entry, Span }
import references/styles
import ./works {
  Manual, Work, expected_fields, expected_leftover, random_work, write, write_authors,
}

type Layout = flush | hanging | indented | spaced | numbered | bracketed | bulleted | double_spaced
type Width = Int where 24 <= it <= 120

fn set_out(entries: [Text], layout: Layout, width: Int) -> Text {
  var lines = List<Text>()
  for index, entry in entries {
    var line: Text = match layout {
      :indented => "    "
      :numbered => "{index + 1}. "
      :bracketed => "[{index + 1}] "
      :bulleted => "• "
      else => ""
    }

    for position, word in entry.words().list() {
      if position > 0 and line.char_count() + word.char_count() >= width {
        lines.push(line)
        line = if layout is :hanging { "    " } else { "" }
      } else if position > 0 {
        line.add(" ")
      }

      line.add(word)
    }

    lines.push(line)
    if layout is :spaced { lines.push("") }
  }

  lines.join(if layout is :double_spaced { "\r\n\r\n" } else { "\n" })
}

fn fields(text: Str, entry: Entry) -> List<Text> {
  others = [
    entry.year(),
    entry.title(),
    entry.venue(),
    entry.volume(),
    entry.issue(),
    entry.pages(),
  ]
  entry.authors.map(
    author => "{author.family.unwrapped(text)}/{author.given?.unwrapped(text) else ""}"
  ) + others.map(field => field?.unwrapped(text) else "")
}

fn without_label(text: Str, entry: Entry) -> Text {
  Span { ..entry.span, start: entry.label()?.end else entry.span.start }.unwrapped(text)
}

// One list in four has an entry that can't be read, and one entry in five has a dash if it can.
fn check(manual: Manual, layout: Layout, width: Int, seed: u64) {
  var rng = random.new(seed), written = List<Text>(), works = List<Work?>()
  var leftovers = List<List<Text>>()
  misfit_at = rng.below(24)
  for index in 0..6 {
    if index == misfit_at {
      written.push("Roe, A. B., personal letter to the author")
      works.push(none)
      leftovers.push([written[index]])
      continue
    }

    var work = random_work(edit rng), authors = write_authors(work.people, manual)
    if works.last() is some(some(above)) and rng.below(5) == 0 {
      work.people = above.people
      authors = "———"
    }

    link = if rng.below(4) == 0 { " https://doi.org/10.1000/{index}" } else { "" }
    written.push(write(work, authors, manual) + link)
    works.push(work)
    leftovers.push(expected_leftover(work, manual) + link.words().map(word => copy word))
  }

  text = set_out(written, layout, width)
  list = references.parse(text, styles.all())
  expect list.entries.map(entry => without_label(text, entry)) == written
  expect list.style == Int(manual)
  for index, entry in list.entries {
    expect entry.is_flagged() == (works[index] is none)
    expect fields(text, entry)
      == (works[index].map(work => expected_fields(work, manual)) else List<Text>.filled(6, ""))
    expect entry.leftover().map(span => span.unwrapped(text)) == leftovers[index]
  }
}

test "a list reads back as it was written" (
  manual: Manual,
  layout: Layout,
  width: Width,
  seed: u64,
) {
  check(manual, layout, width, seed)
}

test "so does one in each style and layout" {
  manual = each(Manual.all)
  layout = each(Layout.all)
  width = each(24, 45, 70, 1000)
  check(manual, layout, width, u64(width * 100 + Int(manual) * 10 + Int(layout)))
}

test "an entry that has lost its year is flagged, and isn't given one" (manual: Manual, seed: u64) {
  var rng = random.new(seed), written = List<Text>()
  for index in 0..3 {
    work = Work { ..random_work(edit rng), year: 2999 }
    entry = write(work, write_authors(work.people, manual), manual)
    written.push(if index == 1 { entry.replace(" 2999", "").replace(" (2999)", "") } else { entry })
  }

  entries = references.parse(set_out(written, :numbered, 60), styles.all()).entries
  expect entries.map(entry => entry.is_flagged()) == [false, true, false]
  expect entries[1].year() is none
}

test "a list of a thousand entries" {
  set_time_limit(120s)
  var rng = random.new(1)
  works = List.filled_by(1000, _ => random_work(edit rng))
  text = set_out(works.map(work => write(work, write_authors(work.people, :apa), :apa)), :flush, 70)
  entries = references.parse(text, [styles.vancouver(), styles.apa()]).entries
  expect entries.map(entry => fields(text, entry)) == works.map(work => expected_fields(work, :apa))
}
