// The ways in which a pasted list sets its entries apart, and helpers that set a list out in them.

pub type Layout =
  | flush
  | hanging
  | indented
  | spaced
  | numbered
  | bracketed
  | bulleted
  | double_spaced

// One with each kind of mark, and one with none.
pub const basic_layouts: List<Layout> = [:flush, :hanging, :indented, :spaced, :numbered, :bulleted]

pub type BasicLayout = Layout where basic_layouts.has(it)

// Each line break in an entry is a wrap.
pub fn set_out(entries: [Text], layout: Layout) -> Text {
  List
    .filled_by(entries.size, index => set_out_entry(entries[index], index, layout))
    .join(entry_gap(layout))
}

// `index` counts from 0.
pub fn set_out_entry(entry: Str, index: Int, layout: Layout) -> Text {
  line_break = if layout is :double_spaced { " \r\n\r\n" } else { "\n" }
  first_line_start(layout, index) + entry.replace("\n", line_break + wrap_indent(layout))
}

pub fn first_line_start(layout: Layout, index: Int) -> Text {
  match layout {
    :flush | :hanging | :spaced | :double_spaced => ""
    :indented => "    "
    :numbered => "{index + 1}. "
    :bracketed => "[{index + 1}] "
    :bulleted => "• "
  }
}

pub fn wrap_indent(layout: Layout) -> Str {
  if layout is :hanging { "    " } else { "" }
}

pub fn entry_gap(layout: Layout) -> Str {
  if layout is :spaced | :double_spaced { "\n\n" } else { "\n" }
}

// Breaks the text at spaces, into lines of about this width.
pub fn wrap(text: Str, width: Int) -> Text {
  var lines: List<Text> = [""]
  for word in text.words() {
    edit line = lines[lines.size - 1]
    if line.is_empty() {
      line.add(word)
    } else if line.char_count() + word.char_count() < width {
      line.add(" {word}")
    } else {
      lines.push(word)
    }
  }

  lines.join("\n")
}
