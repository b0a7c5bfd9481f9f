// Reads one entry in a style. Free text can be stretched over almost anything, so the best match is
// cut short where it runs on into a second work, or over its own pages.

import ./doubts { unexplained_end_doubt }
import ./hidden_pages { hidden_pages_start }
import ./matching { Reading, best_reading }
import ./roles { Role }
import ./second_work { second_label_start, second_work_start }
import ./style { Style }
import ./tokens { Token }

// Returns none if the entry doesn't fit any of the style's patterns.
pub fn read_entry(tokens: [Token], style: Style) -> Reading? {
  claim if style.patterns.is_empty() { result is none }
  claim if result is some(reading) { reading.hides_nothing(tokens, style) }

  reading = try best_reading(tokens, style)
  label =
    second_label_start(tokens, reading, style) else return without_run_on(tokens, reading, style)
  first = try without_run_on(tokens[..label], try best_reading(tokens[..label], style), style)
  with_unexplained_end(first, tokens, label, style)
}

fn without_run_on(tokens: [Token], take reading: Reading, style: Style) -> Reading? {
  proved require reading.hides_nothing(tokens, style)
  claim if result is some(shorter) { shorter.hides_nothing(tokens, style) }

  // What a partial reading leaves unexplained is flagged already.
  end = if reading.is_whole { tokens.size } else { reading.explained_end() }
  pages = hidden_pages_start(tokens, reading.roles, end)
  cut = second_work_start(tokens, reading.roles, pages else end, style)
    else pages
    else return reading
  with_unexplained_end(try best_reading(tokens[..cut], style), tokens, cut, style)
}

// `start` is a reading of the tokens before `cut`.
fn with_unexplained_end(take start: Reading, tokens: [Token], cut: Size, style: Style) -> Reading {
  proved require cut <= tokens.size and start.hides_nothing(tokens[..cut], style)
  claim result.hides_nothing(tokens, style)

  Reading { roles, score, stretches, .. } = take start
  Reading {
    roles: roles + List.filled(tokens.size - cut, Role.leftover),
    is_whole: false,
    score: score - unexplained_end_doubt,
    stretches,
  }
}
