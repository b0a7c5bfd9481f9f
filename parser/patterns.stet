// Compiles a pattern, such as `<authors> (<year>). <title>.[ <venue>.]`, into steps to match.

import ./tokens { Kind, tokenize }

// What can stand between < and >. Matching makes those from `editors` on leftover, and extras.stet
// then looks in some of them for fields.
pub type Slot =
  | authors
  | year
  | title
  | venue
  | volume
  | issue
  | pages
  | editors
  | translators
  | month
  | date
  | details
  | edition
  | publisher
  | other

// What a slot's text may hold. A pattern says so of free text, as in <other:edition>.
pub type Contents = editors | translators | edition | details | publisher | editors_and_publisher

// Matching goes on to the next step, unless a step names another, which is always a later one.
pub type Step =
  | slot(Slot)
  | word(Text)
  | lower_in  // A lower-case "in" just after a quoted title, which a pattern writes as <in>.
  | symbol(Kind)
  | space
  | may_skip_to(Size)
  | skip_to(Size)

// `hints` has what each <other:…> holds, by its step.
pub type Pattern { pub readonly steps: List<Step>, hints: Map<Size, Contents> }
  // A symbol never stands for any word at all.
  claim every step in @steps { step is not :symbol(:word | :link | :divider) }

// Whether the pattern opens a quote just before its title, even if that quote is optional.
pub fn Pattern.quotes_title(self) -> Bool {
  for at, step in @steps {
    if step is :slot(:title) and @steps.get(at - 1) is some(:symbol(:mark('"' | '\''))) {
      return true
    }
  }

  false
}

// Whether the pattern has "Translated by <other>." or "Edited by <other>.".
pub fn Pattern.has_credit(self) -> Bool {
  rest: List<Step> = [:space, :word("by"), :space, :slot(:other), :symbol(:mark('.'))]
  for at, step in @steps {
    if step is :word("Translated" | "Edited") and @steps[at + 1..].first_items(rest.size) == rest {
      return true
    }
  }

  false
}

pub fn Pattern.has_details(self) -> Bool { @steps.has(:slot(:details)) }

pub fn Pattern.contents_at(self, number: Size) -> Contents? {
  match @steps[number] {
    :slot(:editors) => :editors
    :slot(:translators) => :translators
    :slot(:edition) => :edition
    :slot(:details) => :details
    :slot(:publisher) => :publisher
    :slot(:other) => @hints.get(number)
    else => none
  }
}

pub type Problem =
  | unknown_field(Text)
  | repeated_field(Text)
  | unclosed(Char)
  | unexpected(Char)
  | no_required_field

pub data PatternError { pattern: Text, problem: Problem }

PatternError is Shown {
  fn text(self) -> Text {
    reason = match @problem {
      :unknown_field(name) => "has <{name}>, which isn't a field"
      :repeated_field(name) => "could match <{name}> twice"
      :unclosed(c) => "has a {c} that's never closed"
      :unexpected(c) => "has a stray {c}. To match one, put a backslash before it"
      :no_required_field => "has no field outside square brackets, so it could match anything"
    }

    "the pattern `{@pattern}` {reason}"
  }
}

pub fn compile(pattern: Str) -> Pattern fails PatternError {
  var compiler = Compiler {}
  compiler.read(pattern.trim()) catch problem { fail PatternError { pattern, problem } }
  Pattern { steps: take compiler.steps, hints: take compiler.hints }
}

// A [ that hasn't been closed yet. Its jumps are filled in once their targets are known.
type Group {
  choice: Size,            // The step that skips the current alternative.
  exits: List<Size> = [],  // The steps that end the earlier alternatives.
  slots_before: Set<Slot>,
  slots_inside: Set<Slot> = Set(),
}

type Compiler {
  steps: List<Step> = [],
  hints: Map<Size, Contents> = Map(),
  groups: List<Group> = [],
  slots: Set<Slot> = Set(),  // Those that could have been matched on the way here.
  literal: Text = "",        // Text that hasn't been made into steps yet.
  has_required_field: Bool = false,
}
  claim every step in @steps { step is not :symbol(:word | :link | :divider) }

fn Compiler.read(edit self, pattern: Str) fails Problem {
  var rest = pattern
  while rest.next_char() is some(c) {
    match c {
      '\\' => @literal.push_char(rest.next_char() else fail Problem.unexpected(c))
      '<' => {
        (name, after) = rest.cut('>')
        rest = after else fail Problem.unclosed(c)
        @end_literal()
        if name == "in" { @steps.push(:lower_in) } else { @add_slot(name) }
      }
      '>' => fail Problem.unexpected(c)
      '[' => @open_group()
      '|' => @start_alternative()
      ']' => @close_group()
      else => @literal.push_char(c)
    }
  }

  @end_literal()
  if not @groups.is_empty() { fail Problem.unclosed('[') }
  if not @has_required_field { fail Problem.no_required_field }
}

fn Compiler.add_slot(edit self, name: Str) fails Problem {
  if name.strip_prefix("other:") is some(hint) {
    @hints[@steps.size] = Contents.from_name(hint) else fail Problem.unknown_field(name)
    @steps.push(:slot(:other))
    return
  }

  slot = Slot.from_name(name) else fail Problem.unknown_field(name)
  if slot is not :editors | :translators | :month | :date | :details | :edition | :publisher
      | :other {
    if @slots.has(slot) { fail Problem.repeated_field(name) }
    @slots.add(slot)
    if @groups.is_empty() { @has_required_field = true }
  }

  @steps.push(:slot(slot))
}

fn Compiler.open_group(edit self) {
  @groups.push(Group { choice: @add_placeholder(), slots_before: @slots })
}

fn Compiler.start_alternative(edit self) fails Problem {
  var group = @groups.pop() else fail Problem.unexpected('|')
  group.exits.push(@add_placeholder())
  @steps[group.choice] = :may_skip_to(@steps.size)
  group.choice = @add_placeholder()
  group.slots_inside.add_all(@slots)
  @slots = group.slots_before
  @groups.push(group)
}

fn Compiler.close_group(edit self) fails Problem {
  group = @groups.pop() else fail Problem.unexpected(']')
  @end_literal()
  @steps[group.choice] = :may_skip_to(@steps.size)
  for exit in group.exits { @steps[exit] = :skip_to(@steps.size) }
  @slots.add_all(group.slots_inside)
}

fn Compiler.add_placeholder(edit self) -> Size {
  @end_literal()
  at = @steps.size
  @steps.push(:space)
  at
}

// Literal text is cut up just as an entry is, so that the two can be compared token by token.
fn Compiler.end_literal(edit self) {
  literal = replace(edit @literal, "")
  var end = 0
  for token in tokenize(literal) {
    if token.gap is not :touching { @steps.push(:space) }
    @steps.push(
      if token.kind is :mark(_) | :dash { :symbol(token.kind) } else { :word(token.text) }
    )
    end = token.span.end
  }

  if end < literal.size { @steps.push(:space) }
}
