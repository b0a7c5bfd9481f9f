// Finds the line breaks at which a link is unfinished, and so can't have ended.

import ./links { could_start_link, goes_on, is_unfinished, joined }
import ./note_words { is_note_word }
import ./tokens { Token }
import ./words { is_mark, starts_line, word_at, word_end }

// A line break after an unfinished link. `start` is the link's first token since the last break
// that it could have ended at, and `below` is the first token of the next line.
pub data Break { start: Size, below: Size, is_wrap: Bool }

// Takes every link to go on below each of its breaks. That's for a piece of one entry, and for a
// list in which it isn't yet known which lines start entries.
pub fn find_all_breaks(tokens: [Token]) -> List<Break> { find_breaks(tokens, _ => true) }

// A link ends at a break unless `is_wrap` says that the line at that token is more of it.
pub fn find_breaks(tokens: [Token], is_wrap: pure fn(Size) -> Bool) -> List<Break> {
  claim every each in result {
    each.below < tokens.size and each.is_wrap == is_wrap(each.below)
  }

  var breaks = List<Break>(), at: Size = 0
  while at < tokens.size {
    invariant every each in breaks {
      each.below < tokens.size and each.is_wrap == is_wrap(each.below)
    }

    if not could_start_link(tokens, at) and not is_lone_scheme(tokens, at) {
      at += 1
      continue
    }

    var start = at, link = ""
    loop {
      invariant every each in breaks {
        each.below < tokens.size and each.is_wrap == is_wrap(each.below)
      }

      end = word_end(tokens, at)
      link.add(joined(tokens[at..end]))
      at = end
      if starts_line(tokens, at) and is_unfinished(link, tokens, at) {
        goes_on_below = is_wrap(at)
        breaks.push(Break { start, below: at, is_wrap: goes_on_below })
        if not goes_on_below { break }
      } else if at < tokens.size and goes_on(link, tokens, at) {
        start = at
      } else {
        break
      }
    }
  }

  breaks
}

// Whether a line ends in the start of a link, and not in the middle of a title such as "HTTP: The
// Definitive Guide" or "Moving to https: A guide".
fn is_lone_scheme(tokens: [Token], at: Size) -> Bool {
  if word_at(tokens, at) is not some("http" | "https") or not is_mark(tokens, at + 1, ":") {
    return false
  }

  if is_mark(tokens, at + 2, "/") { return starts_line(tokens, at + 3) }
  starts_line(tokens, at + 2)
    and (word_at(tokens, at - 1) is none | some("at" | "from") or is_note_word(tokens, at - 1))
}
