// Prints the fields of the reference list in a file, or of a sample if no file is named. With
// --ris, it prints the list as RIS instead.

import io
import references { Author, Entry, ReferenceList, Span }
import system { Stdout }
import references/ris
import references/styles

const sample = """
  References

  Liskov, B., & Zilles, S. (1974). Programming with abstract data
  types. ACM SIGPLAN Notices, 9(4), 50–59.
  https://doi.org/10.1145/942572.807045
  Shannon, C. E. (1948). A mathematical theory of communication.
  Bell Syst. Tech. J., 27(3), 379–423.
  ———. (1950). Programming a computer for playing chess.
  Philosophical Magazine, 41(314), 256–275.
  Turing AM. Computing machinery and intelligence. Mind.
  1950;59(236):433-60.
  """

fn main() -> u8 {
  args = Env.args()
  text: Text = match args.filter(arg => arg != "--ris") {
    [] => sample
    [path] => io.read_text("{path}")
    else => {
      Log.line("usage: demo [--ris] [FILE]")
      return 2
    }
  }

  candidates = styles.all()
  list = references.parse(text, candidates)
  if args.any(arg => arg == "--ris") {
    Stdout.write(ris.write(text, list))
    return 0
  }

  Console.print("Style: {list.style.map(index => copy candidates[index].name) else "none fits"}")
  for index in list.rivals { Console.print("Fits as well: {candidates[index].name}") }
  for index, entry in list.entries { print_entry(text, index, entry) }
  0
}

fn print_entry(text: Str, index: Int, entry: Entry) {
  Console.print("\nEntry {index + 1}{verdict(entry)}")
  for author in entry.authors { Console.print("  author    {full_name(text, author)}") }
  for editor in entry.editors() { Console.print("  editor    {full_name(text, editor)}") }
  for translator in entry.translators() {
    Console.print("  trans.    {full_name(text, translator)}")
  }

  for part in entry.parts {
    if part.role is :year | :title | :venue | :volume | :issue | :pages | :edition | :publisher
        | :leftover {
      Console.print("  {part.role.name.pad_end(9)} {part.span.unwrapped(text)}")
    } else if part.role is :doi | :url {
      Console.print("  {part.role.name.pad_end(9)} {part.span.joined(text)}")
    }
  }
}

fn verdict(entry: Entry) -> Str {
  match entry.fit {
    :whole => if entry.has_unfilled_dash { " (its dash has no authors above)" } else { "" }
    :partial => " (only its start fits the style)"
    :misfit => " (doesn't fit the style)"
  }
}

fn full_name(text: Str, author: Author) -> Text {
  var name = author.family.unwrapped(text)
  if author.given is some(given) { name.add(", {given.unwrapped(text)}") }
  if author.suffix is some(suffix) { name.add(", {suffix.unwrapped(text)}") }
  if author.inherited_from is some(index) { name.add(" (from entry {index + 1})") }
  name
}
