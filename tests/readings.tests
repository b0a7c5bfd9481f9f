// Helpers that parse a text, and put what was read into words so that two readings can be compared.

import references { Entry, Part, Span, Style }
import references/ris
import references/styles
import ./works { Manual }

pub fn built_in(manual: Manual) -> Style { styles.all()[Int(manual)] }

pub fn style_named(name: Str) -> Style {
  styles.all().first_where(style => style.name == name) else panic("it's a built-in style")
}

// Parses a text that has to be a single entry, with only this style on offer.
pub fn parse_one(style: Style, text: Str) -> Entry {
  [entry] = references.parse(text, [style]).entries else panic("it's one entry")
  entry
}

pub fn export_of(text: Str) -> Text { ris.write(text, references.parse(text, styles.all())) }

pub fn style_of(text: Str) -> Text {
  all = styles.all()
  references.parse(text, all).style.map(index => copy all[index].name) else "none"
}

// Returns a line for each entry, such as "whole: Li; year=2020; title=Cats". Labels are left out.
pub fn read(text: Str) -> List<Text> { read_with(styles.all(), text) }

pub fn read_with(offered: [Style], text: Str) -> List<Text> {
  references.parse(text, offered).entries.map(entry => describe(text, entry))
}

// Reads a single entry, with only the named style on offer.
pub fn read_in(style_name: Str, text: Str) -> Text {
  describe(text, parse_one(style_named(style_name), text))
}

// Returns the text of each entry, on one line and without its label.
pub fn split(text: Str) -> List<Text> {
  references.parse(text, styles.all()).entries.map(entry => without_label(text, entry))
}

pub fn without_label(text: Str, entry: Entry) -> Text {
  Span { ..entry.span, start: entry.label()?.end else entry.span.start }.unwrapped(text)
}

// An inherited author has an @, and the index of the entry that spells the name out.
fn describe(text: Str, entry: Entry) -> Text {
  var pieces = entry.authors.map(author => {
    author.family.unwrapped(text) + (author.inherited_from.map(index => "@{index}") else "")
  })

  if entry.has_unfilled_dash { pieces.push("unfilled dash") }
  for part in entry.parts {
    if name_at(text, entry, part) is some(name) { pieces.push(name) }
    if part.role is :year | :title | :venue | :volume | :issue | :pages | :edition | :publisher
        | :leftover {
      pieces.push("{part.role.name}={part.span.unwrapped(text)}")
    } else if part.role is :doi | :url {
      pieces.push("{part.role.name}={part.span.joined(text)}")
    }
  }

  "{entry.fit.name}: {pieces.join("; ")}"
}

// Such as "editor=Gates/Henry Louis/Jr.", if the part is an editor's or a translator's family name.
pub fn name_at(text: Str, entry: Entry, part: Part) -> Text? {
  job = try part.role.name.strip_suffix("_family")
  names = if job == "editor" { entry.editors() } else { entry.translators() }
  name = names.first_where(name => name.family == part.span) else panic("each is listed")
  pieces: List<Span?> = [name.family, name.given, name.suffix]
  "{job}={pieces.filter_map(piece => piece?.unwrapped(text)).join("/")}"
}

// Returns each entry's label, or "" if it has none.
pub fn labels_in(text: Str) -> List<Text> {
  references.parse(text, styles.all()).entries.map(entry => copy (entry.label()?.raw(text) else ""))
}
