// Mends each link that's wrapped where it can't have ended, before anything else reads the list.
// Its pieces become tokens that touch, so no later step sees a line break there.

import ./edges { could_start_entry }
import ./layout { lay_out }
import ./line_forms { divider_end, heading_end, heading_size }
import ./lines { Line, starts_with_names }
import ./lines_below_links { has_other_labels, starts_entry_below_link }
import ./link_breaks { Break, find_all_breaks, find_breaks }
import ./links { joined, max_scheme_tokens }
import ./skipping { skipping }
import ./spans { Span, unwrap }
import ./tokens {
  Mends, Token, are_in_order, are_pieces_of, is_in_a_token, is_visible, starts_link, tokenize,
}
import ./words { is_link, word_end }

pub fn tokenize_list(text: Str, page_numbers: [Span]) -> List<Token> {
  claim are_pieces_of(result, text) and are_in_order(result)
  claim every token in result { token.is_true_to(text) }
  claim every token in result {
    every line in page_numbers { token.span.start != line.start }
  }

  claim every at in 0..text.size {
    if is_visible(text, at) {
      is_in_a_token(result, at) or any line in page_numbers { line.holds(at) }
    }
  }

  skips = skipping(text, page_numbers)
  links = link_mends_of(text, skips)
  tokenize(text, Mends { ..skips, link_starts: links.link_starts, link_rests: links.link_rests })
}

// Returns the text on one line, with no space where a link was unfinished. It has to be part of one
// entry.
pub fn with_whole_links(text: Str) -> Text {
  tokens = tokenize(text)
  var whole = "", start: Size = 0
  for Break { below, .. } in find_all_breaks(tokens) {
    whole.add(text[start..tokens[below - 1].span.end])
    start = tokens[below].span.start
  }

  whole.add(text[start..])
  unwrap(whole)
}

fn link_mends_of(text: Str, skips: Mends) -> Mends {
  tokens = tokenize(text, skips)
  find_mends(tokens[heading_size(tokens)..])
}

fn find_mends(tokens: [Token]) -> Mends {
  // No link takes in a line that has the form of a syllabus's heading.
  claim every start in result.link_rests {
    any at, token in tokens {
      token.span.start == start and heading_end(tokens, at) is none
    }
  }

  all_breaks = find_all_breaks(tokens)
  var mends = Mends {}
  if all_breaks.is_empty() { return mends }

  lines = lay_out_unmended(copy tokens, all_breaks)
  is_labeled = has_other_labels(lines, Set.of(all_breaks.map(each => each.below)))
  for each in find_breaks(
    tokens,
    at => not starts_entry_below_link(tokens, lines, at, is_labeled),
  ) {
    if each.is_wrap { mends.link_rests.add(tokens[each.below].span.start) }
    start = if each.is_wrap {
      hidden_start(tokens, each)
    } else if hides_end(tokens, each) {
      some(each.start)
    } else {
      none
    }

    if start is some(at) { mends.link_starts.add(tokens[at].span.start) }
  }

  mends
}

// Judges the layout as if each link had ended at its break, and each of a syllabus's headings and
// each divider were in line with the entry below it.
pub fn lay_out_unmended(take tokens: List<Token>, breaks: [Break]) -> List<Line> {
  for each in breaks.filter(each => hides_end(tokens, each)) { tokens[each.below - 1].kind = :link }
  for at in reverse 0..tokens.size {
    if (heading_end(tokens, at) else divider_end(tokens, at)) is some(end) and end < tokens.size {
      tokens[at].indent = tokens[end].indent
    }
  }

  fold_dividers(edit tokens)
  lay_out(tokens)
}

// Makes each divider the end of the line above it. Left as a dash, it would make the line below
// look like a wrap.
fn fold_dividers(edit tokens: [Token]) {
  for at in 1..tokens.size {
    end = divider_end(tokens, at) else continue
    if end < tokens.size and tokens[at].gap is :blank_line { tokens[end].gap = :blank_line }
    tokens[at].gap = :space
    tokens[end - 1].kind = :divider
  }
}

// Returns where the link starts, if it takes the line below to show that it's one.
fn hidden_start(tokens: [Token], wrap: Break) -> Size? {
  word = tokens[..word_end(tokens, wrap.below)]
  for at in max(wrap.start, wrap.below - max_scheme_tokens)..wrap.below {
    if starts_link(joined(word[at..].first_items(max_scheme_tokens))) { return at }
  }

  none
}

// Whether the link's last word would pass for prose, as "https:" would, and so take in an entry
// below. "Lloyd-" below a link may really be prose.
fn hides_end(tokens: [Token], each: Break) -> Bool {
  not is_link(tokens, each.below - 1)
    and not could_start_entry(tokens, each.start)
    and not starts_with_names(tokens, each.start)
}
