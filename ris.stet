// Writes a parsed list as RIS, the text that reference managers import. README.md has the tags.

pub module

import unicode
import ./parser/credit_words { editor_note_end }
import ./parser/spans { unwrap, without_spaces }
import ./parser/tokens { tokenize }
import ./parser/work_kinds { kind_of }
import ./parser/wrapped_links { with_whole_links }
import ./references { Author, Entry, ReferenceList, Span }

// ER isn't one of these, so none of a record's lines can end it.
type Tag = ty | au | ed | a4 | py | ti | t2 | et | vl | issue | sp | cy | pb | do | ur | kw | n1

type Line { tag: Tag, value: Text }

// The lines before the closing ER.
type Record { lines: List<Line> = [] }
  // No pasted text can add a line to a record.
  claim every line in @lines { is_one_line(line.value) }

// Returns a record for each entry but a syllabus's headings. `text` has to be the text that was
// parsed.
pub fn write(text: Str, list: ReferenceList) -> Text {
  require list.entries.all(entry => entry.parts.all(part => part.span.fits_in(text)))
  require list.page_numbers.all(line => line.fits_in(text))

  // The only line feeds are those that end the records' own lines.
  claim line_count(result) == records_of(blank_out(text, list.page_numbers), list.entries)
    .sum(record => record.lines.size + 1)

  var output = ""
  records = records_of(blank_out(text, list.page_numbers), list.entries)
  for record in records {
    spec before = line_count(output)
    for at, line in record.lines {
      invariant line_count(output) == before + at

      output.add(written(line.tag, line.value))
    }

    output.add("ER  - \n")
  }

  output
}

// Returns the text with spaces for its page numbers, so that every span stays where it is.
// `Span.unwrapped` only sees its own piece, so it could take one of an entry's numbers for a
// page's.
fn blank_out(text: Str, page_numbers: [Span]) -> Text {
  var bare = ""
  for line in page_numbers {
    bare.add(text[bare.size..line.start])
    bare.add(" ".repeat(line.end - line.start))
  }

  bare + text[bare.size..]
}

fn value_of(text: Str, field: Span?) -> Text { unwrap(field?.raw(text) else "") }

fn written(tag: Tag, value: Str) -> Text {
  claim if is_one_line(value) { line_count(result) == 1 }

  name = if tag is :issue { "IS" } else { tag.name.upper_ascii() }
  "{name}  - {value}\n"
}

fn records_of(text: Str, entries: [Entry]) -> List<Record> {
  // Each entry but a heading gives one record, in order. It's made from that entry and the nearest
  // heading above it, and from nothing else.
  claim result.size == work_count(entries)
  claim every index, entry in entries {
    if not entry.is_heading {
      result.get(work_count(entries[..index])) is some(record)
        and record == record_of(text, entry, last_heading(entries[..index]))
    }
  }

  var records = List<Record>(), heading: Span? = none
  for at, entry in entries {
    invariant records.size == work_count(entries[..at])
    invariant heading == last_heading(entries[..at])

    if entry.is_heading {
      heading = entry.span
    } else {
      records.push(record_of(text, entry, heading))
    }
  }

  records
}

fn record_of(text: Str, entry: Entry, heading: Span?) -> Record {
  kind = kind_of(text, entry)
  var record = Record {}
  record.add(:ty, kind.name.upper_ascii())
  record.add_names(if authors_are_editors(text, entry) { :ed } else { :au }, text, entry.authors)
  record.add_names(:ed, text, entry.editors())
  record.add_names(:a4, text, entry.translators())
  record.add_span(:py, text, entry.year())
  record.add_span(:ti, text, entry.title())
  if kind is not :book { record.add_span(:t2, text, entry.venue()) }
  record.add_span(:et, text, entry.edition())
  record.add_span(:vl, text, entry.volume())
  record.add_span(:issue, text, entry.issue())
  record.add_span(:sp, text, entry.pages())
  publisher = if kind is :book { entry.venue() } else { entry.publisher() }
  record.add_publisher(value_of(text, publisher))
  record.add(:do, without_spaces(value_of(text, entry.doi())))
  record.add(:ur, without_spaces(value_of(text, entry.url())))
  record.add_span(:kw, text, heading)
  if entry.is_flagged() {
    record.add(:kw, "check")
    record.add_span(:n1, text, Span {
      ..entry.span,
      start: entry.label()?.end else entry.span.start,
    })
  } else {
    if entry.omits_authors { record.add(:n1, "et al.") }
    for piece in entry.leftover() {
      if has_letter_or_digit(piece.raw(text)) { record.add(:n1, with_whole_links(piece.raw(text))) }
    }
  }

  record
}

// An empty value has no line.
fn Record.add(edit self, tag: Tag, value: Str) {
  // Some programs end a line, or the file, at a control character.
  spaced = value.bytes.map(byte => max(byte, ' ')).into_text() else panic("only ASCII has changed")
  if not spaced.is_blank() { @lines.push(Line { tag, value: spaced.trim() }) }
}

fn Record.add_span(edit self, tag: Tag, text: Str, field: Span?) {
  @add(tag, value_of(text, field))
}

fn Record.add_names(edit self, tag: Tag, text: Str, names: [Author]) {
  for name in names {
    pieces: List<Span?> = [name.family, name.given, name.suffix]
    @add(tag, pieces.filter_map(piece => piece.map(span => unwrap(span.raw(text)))).join(", "))
  }
}

fn Record.add_publisher(edit self, publisher: Str) {
  (before, after) = publisher.cut_text(": ")
  if after is not none { @add(:cy, before) }
  @add(:pb, after else before)
}

// Whether a note such as "(Eds.)" follows the entry's own names or dash.
fn authors_are_editors(text: Str, entry: Entry) -> Bool {
  parts = entry.parts
  last = parts.find_last_where(part => part.role is :family | :given | :suffix | :dash | :omission)
    else return false
  var end = last + 1
  while end < parts.size and parts[end].role is :punctuation | :leftover { end += 1 }

  // The style's own "ed." may open the editors instead, as in "<authors>, ed. <editors>".
  opens_editors = parts.get(end)?.role is some(:editor_family | :editor_given)
    and parts[last + 1..end].all(part => part.role is :punctuation)

  not opens_editors
    and editor_note_end(tokenize(text[parts[last].span.end..parts[end - 1].span.end]), 0)
      is not none
}

fn has_letter_or_digit(text: Str) -> Bool {
  text.char_list().any(c => unicode.is_letter(c) or unicode.is_digit(c))
}

// The claims are written in terms of these definitions.

// Whether the value has no line feed, carriage return or other ASCII control below a space.
spec fn is_one_line(value: Str) -> Bool {
  every byte in value.bytes { byte >= ' ' }
}

spec fn line_count(text: Str) -> Int { text.bytes.count(byte => byte == '\n') }

spec fn work_count(entries: [Entry]) -> Int { entries.count(entry => not entry.is_heading) }

spec fn last_heading(entries: [Entry]) -> Span? {
  last = entries.last() else return none
  if last.is_heading { last.span } else { last_heading(entries[..entries.size - 1]) }
}
