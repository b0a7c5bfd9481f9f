// Finds the best way to read one entry in a style.
//
// A pattern's steps are taken in order. For each step we keep the best route to each position in
// the entry, so the work doesn't multiply with the number of doubtful boundaries. A route scores
// for each field that it fills, and loses for each unlikely boundary.

import unicode
import ./access_dates { after_closing_mark, find_access_dates, passed_date_end }
import ./authors { read_authors, starts_with_person }
import ./details { details_ends }
import ./doubts {
  field_score, literal_word_score, missing_period_doubt, nameless_editor_doubt,
  unexplained_end_doubt, year_like_doubt,
}
import ./editions { edition_ends }
import ./free_text { advance_through_prose }
import ./note_words { starts_note }
import ./notes { last_sentence_start }
import ./numbers
import ./patterns { Contents, Pattern, Slot, Step }
import ./people { Ending }
import ./prose { Prose }
import ./publishers { publisher_ends }
import ./roles { Role }
import ./routes { Route, keep_best }
import ./set_aside { belongs_among_names, is_shown, may_have_role, spells }
import ./style { NameOrder, Style }
import ./tokens { Token }
import ./words { has_digit, is_dash, is_mark, touches, word_at }

// There's a role for each token. `is_whole` is false if the style only explains the entry's start.
pub data Reading { roles: List<Role>, is_whole: Bool, score: Int, stretches: List<Stretch> }

// Leftover tokens that one slot matched, and that may hold fields. They're free text if the slot is
// an <other>.
pub data Stretch { start: Size, end: Size, contents: Contents, is_free: Bool }

// Trying editors from each comma in a long run of names would take quadratic time and memory. Only
// the first few are in any doubt, since the end of a venue may pass for names.
const max_editor_starts = 8

// Returns the position after the last token that isn't leftover.
pub fn Reading.explained_end(self) -> Size {
  @roles.find_last_where(role => role is not :leftover).map(last => last + 1) else 0
}

// This takes the text for one work, whatever its free text holds.
pub fn best_reading(tokens: [Token], style: Style) -> Reading? {
  claim if style.patterns.is_empty() { result is none }
  claim if result is some(reading) { reading.hides_nothing(tokens, style) }

  in_date = find_access_dates(tokens)
  var best: Reading? = none
  for pattern in style.patterns {
    reading = read_by_pattern(tokens, in_date, pattern, style) else continue
    if not (best is some(other) and other.score >= reading.score) { best = reading }
  }

  best
}

// `in_date` says which tokens are in a date of access.
fn read_by_pattern(tokens: [Token], in_date: [Bool], pattern: Pattern, style: Style) -> Reading? {
  claim if result is some(reading) { are_allowed(reading.roles, tokens, pattern.steps) }

  steps = pattern.steps
  has_details = style.has_details and pattern.has_details()
  var routes = List.filled(steps.size + 1, List<Route>())
  routes[0].push(Route { start: 0, at: 0, score: 0, step: 0, previous: 0 })
  for number, step in steps {
    invariant every list in routes {
      every route in list { is_sound(route, tokens, steps) }
    }

    if routes[number].is_empty() { continue }
    keep_best(edit routes[number])
    moved = advance(tokens, in_date, step, number, routes[number], style, has_details)
    if step is :may_skip_to(target) | :skip_to(target) { routes[target].extend(moved) }
    if step is not :skip_to(_) { routes[number + 1].extend(moved) }
  }

  (finish, is_whole) = try best_finish(tokens, routes[steps.size])
  var roles = List.filled(tokens.size, Role.leftover), route = finish, number = steps.size
  if is_mark(tokens, finish.at, ",") { roles[finish.at] = :punctuation }  // As in ", doi:…".

  // Only a style's own marks may be set aside.
  if is_extra_period(tokens, finish.at) and steps.has(:symbol(:mark('.'))) {
    roles[finish.at] = :punctuation
  }

  var stretches = List<Stretch>()
  while number > 0 {
    number = route.step
    if pattern.contents_at(number) is some(contents) {
      is_free = steps[number] is :slot(:other)
      stretches.push(Stretch { start: route.start, end: route.at, contents, is_free })
    }

    mark(edit roles, tokens, steps[number], route.start, route.at, style.names)
    route = routes[number][route.previous]
  }

  stretches.reverse()
  Reading { roles, is_whole, score: finish.score, stretches }
}

// Returns the best of the routes that got through the pattern, and whether it explains the entry.
fn best_finish(tokens: [Token], routes: [Route]) -> (Route, Bool)? {
  claim if result is some((finish, _)) {
    any route in routes { finish == Route { ..route, score: finish.score } }
  }

  if routes.is_empty() { return none }
  last_sentence = last_sentence_start(tokens)
  var best: (Route, Bool)? = none
  for route in routes {
    at = if is_extra_period(tokens, route.at) { route.at + 1 } else { route.at }
    starts_note = starts_note(tokens, at)
    if touches(tokens, at) and not starts_note { continue }

    has_only_notes = (starts_note or is_mark(tokens, at, "([")) and at > last_sentence
    is_whole = at == tokens.size or has_only_notes
    if at > route.at and not is_whole { continue }
    score = route.score - if is_whole { 0 } else { unexplained_end_doubt }
    if not (best is some((other, _)) and other.score >= score) {
      best = (Route { ..route, score }, is_whole)
    }
  }

  best
}

// Whether a period follows a pattern that ended at `at` without one. It may be the entry's last.
fn is_extra_period(tokens: [Token], at: Size) -> Bool {
  is_mark(tokens, at, ".") and not is_mark(tokens, at - 1, ".")
}

// Returns every route that one more step leads to.
fn advance(
  tokens: [Token],
  in_date: [Bool],
  step: Step,
  number: Size,
  routes: [Route],
  style: Style,
  has_details: Bool,
) -> List<Route> {
  claim every route in result {
    route.step == number and matches(step, tokens, route.start, route.at)
  }

  if step is :slot(slot) and prose_of(slot) is some(kind) {
    return advance_through_prose(tokens, in_date, kind, number, routes, style, has_details)
  }

  var moved = List<Route>(), run_end: Size = 0, starts_in_run = 0
  for previous, route in routes {
    starts_in_run = if route.at < run_end { starts_in_run + 1 } else { 1 }
    if step is :slot(:editors | :translators) and starts_in_run > max_editor_starts { continue }

    limit = field_limit(in_date, step, route.at)
    for ending in endings(tokens, step, route.at, style.names) {
      if limit is some(date) and ending.end > date { continue }
      run_end = max(run_end, ending.end)
      score = route.score + score_of(step) - ending.doubt
      moved.push(Route { start: route.at, at: ending.end, score, step: number, previous })
    }

    start = start_past_date(tokens, in_date, step, route.at) else continue
    for ending in endings(tokens, step, start, style.names) {
      score = route.score - ending.doubt
      moved.push(Route { start, at: ending.end, score, step: number, previous })
    }
  }

  moved
}

// Returns where a date of access stops a step that could make a field of it.
fn field_limit(in_date: [Bool], step: Step, at: Size) -> Size? {
  if at >= in_date.size or step is not :slot(_) or step is :slot(:month | :date) { return none }
  at + try in_date[at..].find(true)
}

// A style's comma or space may come after a date of access, which no step then matches.
fn start_past_date(tokens: [Token], in_date: [Bool], step: Step, at: Size) -> Size? {
  if in_date.is_empty() or step is not :space | :symbol(:mark(',')) { return none }
  end = try passed_date_end(tokens, in_date, at)
  if step is :space { after_closing_mark(tokens, end) } else { end }
}

// Where a step other than free text could end, if it starts at `at`.
fn endings(tokens: [Token], step: Step, at: Size, names: NameOrder) -> List<Ending> {
  claim every ending in result { matches(step, tokens, at, ending.end) }

  match step {
    :slot(slot) => slot_endings(tokens, slot, at, names)
    :word(word) => {
      is_same = tokens.get(at) is some(token) and unicode.equals_no_case(token.text, word)
      if is_same { [Ending { end: at + 1 }] } else { [] }
    }
    :lower_in => if prose.is_lower_in(tokens, at) { [Ending { end: at + 1 }] } else { [] }
    :symbol(kind) => {
      if tokens.get(at)?.kind == kind { return [Ending { end: at + 1 }] }
      :mark(c) = kind else return []
      if omission_doubt(tokens, at, c) is some(doubt) { [Ending { end: at, doubt }] } else { [] }
    }
    :space => if can_be_space(tokens, at) { [Ending { end: at }] } else { [] }
    :may_skip_to(_) | :skip_to(_) => [Ending { end: at }]
  }
}

fn slot_endings(tokens: [Token], slot: Slot, at: Size, names: NameOrder) -> List<Ending> {
  ends = match slot {
    :authors => return read_authors(tokens, at, names).endings
    :editors | :translators => return editor_endings(tokens, at, names)
    :year => numbers.year_ends(tokens, at)
    :month => numbers.month_ends(tokens, at)
    :date => numbers.date_ends(tokens, at)
    :volume => numbers.volume_ends(tokens, at)
    :issue => numbers.issue_ends(tokens, at)
    :pages => numbers.pages_ends(tokens, at)
    :details => return details_ends(tokens, at).map(end => Ending { end })
    :edition => edition_ends(tokens, at)
    :publisher => publisher_ends(tokens, at)
    :title | :venue | :other => panic("free text is matched in one sweep")
  }

  if slot is :volume | :pages and prose.is_lone_year(tokens, at) { return [] }
  doubt = if slot is not :year and numbers.is_year(tokens, at) { year_like_doubt } else { 0 }
  ends.map(end => Ending { end, doubt })
}

// Where initials come first, words with none are likelier to end a book's name than to start its
// editors, as in "Ethics, Law and Society, J. Doe, Ed.".
fn editor_endings(tokens: [Token], at: Size, names: NameOrder) -> List<Ending> {
  found = read_authors(tokens, at, names).endings
  if names is not :initials_family or starts_with_person(tokens, at, names) { return found }
  found.map(ending => Ending { ..ending, doubt: max(ending.doubt, nameless_editor_doubt) })
}

// Writers leave out a style's mark after "Smith, J.", "Why?" or a quoted sentence, and often the
// period before "(2020)" or at the end of an entry.
fn omission_doubt(tokens: [Token], at: Size, c: Char) -> Int? {
  if c is '.' | ',' and is_mark(tokens, at - 1, "?!") { return 0 }
  if c != '.' { return none }
  if is_mark(tokens, at - 1, `"'`) and is_mark(tokens, at - 2, ".?!") { return 0 }
  if is_mark(tokens, at - 1, ".") or is_dash(tokens, at - 1) { return 0 }
  is_before_year = is_mark(tokens, at, "(") and numbers.is_year(tokens, at + 1)
  is_at_end = at == tokens.size or starts_note(tokens, at)
  if is_before_year or is_at_end { missing_period_doubt } else { none }
}

// A style's space keeps "Node.js" and "1,000" in one piece, but "pp.12" has just one meaning.
fn can_be_space(tokens: [Token], at: Size) -> Bool {
  if not touches(tokens, at) or word_at(tokens, at) is none { return true }
  is_inside_number = has_digit(tokens, at - 2) and is_mark(tokens, at - 1, ".,")
  has_digit(tokens, at) and not is_inside_number
}

// Gives roles to the tokens that a step matched.
fn mark(edit roles: [Role], tokens: [Token], step: Step, start: Size, end: Size, names: NameOrder) {
  proved require matches(step, tokens, start, end) and step is not :symbol(:word | :link | :divider)
  claim every at, role in roles {
    role == (old roles)[at] or is_allowed(role, tokens, at, [step])
  }

  role: Role = match step {
    :slot(:authors) => {
      for offset, each in read_authors(tokens, start, names).roles[..end - start] {
        roles[start + offset] = each
      }

      return
    }
    :slot(:year) => if numbers.is_year(tokens, start) { :year } else { :leftover }
    :slot(:title) => :title
    :slot(:venue) => :venue
    :slot(:volume) => :volume
    :slot(:issue) => :issue
    :slot(:pages) => :pages
    :slot(:editors | :translators | :month | :date | :details | :edition | :publisher | :other) =>
      :leftover
    :word(_) | :lower_in | :symbol(_) | :space | :may_skip_to(_) | :skip_to(_) => :punctuation
  }

  for at in start..end { roles[at] = role }
}

table prose_of(slot: Slot) -> Prose? {
  :title => :title
  :venue => :venue
  :other => :other
  else   => none
}

fn score_of(step: Step) -> Int {
  match step {
    :slot(:month) | :word(_) => literal_word_score
    :slot(:details) => 0  // They'd tip the balance towards a title that's really an initial.
    :slot(_) => field_score
    else => 0
  }
}

// The claims are written in terms of these definitions.

pub spec fn Reading.hides_nothing(self, tokens: [Token], style: Style) -> Bool {
  @roles.size == tokens.size
    and every at, token in tokens { may_have_role(token, @roles[at], style) }
}

spec fn are_allowed(roles: [Role], tokens: [Token], steps: [Step]) -> Bool {
  roles.size == tokens.size and every at, role in roles { is_allowed(role, tokens, at, steps) }
}

spec fn is_allowed(role: Role, tokens: [Token], at: Int, steps: [Step]) -> Bool {
  is_shown(role)
    or (tokens.get(at) is some(token)
      and (belongs_among_names(token, role)
        or (role is :punctuation and any step in steps { spells(step, token) })))
}

// Whether the route's last step took in no text but a field or its own literal.
spec fn is_sound(route: Route, tokens: [Token], steps: [Step]) -> Bool {
  route.start == route.at
    or (steps.get(route.step) is some(step) and matches(step, tokens, route.start, route.at))
}

spec fn matches(step: Step, tokens: [Token], start: Int, end: Int) -> Bool {
  step is :slot(_) | :symbol(:word | :link | :divider)
    or every at in start..end { tokens.get(at) is some(token) and spells(step, token) }
}
