// Matches a pattern's <title>, <venue> or <other>. Such text could end almost anywhere, so one
// sweep over the entry carries the best of the routes that have started it. prose.stet judges each
// boundary by itself, and this module adds what depends on the style or on the text so far.

import ./credit_sentences { cuts_credit, starts_credit, starts_credited_imprint }
import ./details { can_start_publisher, can_start_title, starts_detail }
import ./doubts {
  cut_credit_doubt, edition_score, field_score, imprint_in_title_doubt, open_bracket_doubt,
  open_quote_doubt, quoted_title_doubt,
}
import ./editions { starts_edition }
import ./prose { Prose }
import ./routes { Route }
import ./style { Style }
import ./tokens { Token }
import ./words { is_link, is_mark }

// Free text that has started, and may go on. `previous` is the index of the route that led to it.
type OpenText {
  kind: Prose,
  start: Size,
  score: Int,
  previous: Size,
  limit: Size?,                   // Where it has to stop, if it started with a quoted sentence.
  depth: Int = 0,                 // How many brackets it's inside.
  is_in_quotes: Bool = false,     // Whether it started with a quote that's still open.
  has_left_quotes: Bool = false,  // Whether it has gone on past what could be a quoted title.
}

// Returns every route that the step at `number` leads to. `in_date` says which tokens are in a date
// of access, and `has_details` whether the pattern has a place for a book's details.
pub fn advance_through_prose(
  tokens: [Token],
  in_date: [Bool],
  kind: Prose,
  number: Size,
  routes: [Route],
  style: Style,
  has_details: Bool,
) -> List<Route> {
  claim every route in result { route.step == number }

  var moved = List<Route>(), open: OpenText? = none, waiting: Size = 0
  for at in routes[0].at..tokens.size {
    if open is some(text) and text.stops_before(tokens, in_date, at) { open = none }

    if routes.get(waiting) is some(route) and route.at == at {
      score = route.score + score_of_prose(tokens, at, kind)
      is_best = not (open is some(other) and other.score >= score)
      if is_best and can_open(tokens, in_date, at, kind, style, has_details) {
        limit = quoted_title_limit(tokens, at, kind, style)
        open = OpenText { kind, start: at, score, previous: waiting, limit }
      }

      waiting += 1
    }

    edit text = open else continue
    text.track_brackets_and_quotes(tokens, at)
    if text.doubt_of_ending(tokens, at + 1, style) is some(doubt) {
      score = text.score - doubt
      moved.push(Route {
        start: text.start,
        at: at + 1,
        score,
        step: number,
        previous: text.previous,
      })
    }

    text.go_past(tokens, at, style)
    if text.meets_credit_or_detail(tokens, at + 1, style, has_details) { open = none }
  }

  moved
}

// Whether free text could start here, given what else the style has a place for.
fn can_open(
  tokens: [Token],
  in_date: [Bool],
  at: Size,
  kind: Prose,
  style: Style,
  has_details: Bool,
) -> Bool {
  // Other text is leftover, so it may be the date in a pattern's "Accessed <other>".
  if kind is not :other and in_date.get(at) == true { return false }

  if has_details {
    is_free = if kind is :title {
      can_start_title(tokens, at)
    } else {
      can_start_publisher(tokens, at)
    }

    if not is_free { return false }
  }

  if kind is :venue {
    if style.has_credits and starts_credit(tokens, at) { return false }
    if style.has_lower_in and prose.is_lower_in(tokens, at) { return false }
    if style.has_lower_in and prose.can_start_after_in(tokens, at) { return true }
  }

  prose.can_start(tokens, at, kind)
}

// Other text could be anything, so it only scores if it starts as an edition does.
fn score_of_prose(tokens: [Token], at: Size, kind: Prose) -> Int {
  if kind is not :other { return field_score }
  if starts_edition(tokens, at) { edition_score } else { 0 }
}

fn quoted_title_limit(tokens: [Token], at: Size, kind: Prose, style: Style) -> Size? {
  if kind is :title and style.quotes_titles { prose.quoted_sentence_end(tokens, at) } else { none }
}

// Whether the token is past the text's limit, or starts a date of access, a link or a journal's
// numbers.
fn OpenText.stops_before(self, tokens: [Token], in_date: [Bool], at: Size) -> Bool {
  // What follows a quoted title is likely to be a venue, so its numbers are judged as one's.
  numbers_kind: Prose = if @has_left_quotes and @kind is :title { :venue } else { @kind }

  // Only other text can have started inside a date, and it may go on there.
  meets_date = in_date.get(at) == true and (@kind is not :other or in_date.get(at - 1) != true)
  @limit == at
    or meets_date
    or is_link(tokens, at)
    or (@depth == 0 and prose.starts_numbers(tokens, at, numbers_kind))
}

fn OpenText.track_brackets_and_quotes(edit self, tokens: [Token], at: Size) {
  if is_mark(tokens, at, "([") { @depth += 1 }
  if is_mark(tokens, at, ")]") and @depth > 0 { @depth -= 1 }
  if is_mark(tokens, at, `"'`) and tokens[at].kind == tokens[@start].kind {
    @is_in_quotes = at == @start
  }
}

// How unlikely it is that the text stops just before `end`, or none if it can't.
fn OpenText.doubt_of_ending(self, tokens: [Token], end: Size, style: Style) -> Int? {
  var doubt = try prose.ending_doubt(tokens, end, @kind)
  if @has_left_quotes { doubt += try prose.hidden_numbers_doubt(tokens, end) }
  if @depth > 0 { doubt += open_bracket_doubt }
  if @is_in_quotes { doubt += open_quote_doubt }
  if style.has_credits and cuts_credit(tokens, @start, end) { doubt += cut_credit_doubt }
  doubt
}

// Takes off the doubts of going on past the token.
fn OpenText.go_past(edit self, tokens: [Token], at: Size, style: Style) {
  if not @has_left_quotes and prose.closes_quoted_title(tokens, @start, at) {
    @has_left_quotes = true

    // A longer title may start with a quoted sentence, but hardly with one set off by a comma.
    if [@start - 1, at - 1, at + 1].any(place => is_mark(tokens, place, ",")) {
      @score -= quoted_title_doubt
    }
  }

  if @depth > 0 { return }
  @score -= prose.passing_doubt(tokens, at, @kind)
  if style.has_credits and @kind is :title and starts_credited_imprint(tokens, at + 1) {
    @score -= imprint_in_title_doubt
  }
}

// Outside brackets, any text stops at a book's details. A title or a venue stops at a credit too,
// unless it's in the style's quotes.
fn OpenText.meets_credit_or_detail(
  self,
  tokens: [Token],
  at: Size,
  style: Style,
  has_details: Bool,
) -> Bool {
  if @depth > 0 { return false }
  stops_at_credits = style.has_credits
    and @kind is not :other
    and not (@kind is :title and is_mark(tokens, @start - 1, `"'`))

  (stops_at_credits and starts_credit(tokens, at)) or (has_details and starts_detail(tokens, at))
}
