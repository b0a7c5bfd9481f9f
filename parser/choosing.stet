// Reads a list in each style, and keeps the best reading.

import ./entries { Entry }
import ./lines { Line }
import ./lists {
  Attempt, are_all_misfits, authors_are_listed, authors_are_traced, headings_stand_alone, lie_on,
  misfits_have_no_fields, never_overlap, read_list, start_at_tokens, take_in,
}
import ./set_aside { is_accounted_for }
import ./style { Style, unknown_style }
import ./tokens { Token, are_in_order }

// `chosen` and `rivals` are indexes of styles.
pub data Choice { chosen: Size?, rivals: List<Size>, best: Attempt }

pub fn choose_style(tokens: [Token], lines: [Line], styles: [Style]) -> Choice {
  proved require are_in_order(tokens)
  claim if result.chosen is some(at) { at < styles.size } else { result.rivals == [] }
  claim result.best == read_list(
    tokens,
    lines,
    if result.chosen is some(at) { styles[at] } else { unknown_style() },
  )
  claim lie_on(result.best.entries, tokens) and never_overlap(result.best.entries)
  claim take_in(result.best.entries, tokens) and headings_stand_alone(result.best.entries, tokens)
  claim authors_are_traced(result.best.entries) and authors_are_listed(result.best.entries)
  claim misfits_have_no_fields(result.best.entries) and start_at_tokens(result.best.entries, tokens)
  claim if result.chosen is some(at) {
    every token in tokens { is_accounted_for(token, result.best.entries, styles[at]) }
  }

  claim (result.chosen is none) == are_all_misfits(result.best.entries)
  claim are_rising_indexes(result.rivals, styles.size)
  claim every index, other in styles { result.accounts_for(index, read_list(tokens, lines, other)) }

  // Until a style does better, every entry is a misfit.
  var best = read_list(tokens, lines, unknown_style())
  var chosen: Size? = none, rivals = List<Size>()
  for index, candidate in styles {
    invariant if chosen is some(at) { at < index } else { rivals == [] }
    invariant best
      == read_list(tokens, lines, if chosen is some(at) { styles[at] } else { unknown_style() })
    invariant (chosen is none) == are_all_misfits(best.entries)
    invariant are_rising_indexes(rivals, index)
    invariant every i in 0..index {
      Choice { chosen, rivals, best }.accounts_for(i, read_list(tokens, lines, styles[i]))
    }

    attempt = read_list(tokens, lines, candidate)
    prove (attempt.rank() > best.rank()) == outranks(attempt, best)
    prove (attempt.rank() < best.rank()) == outranks(best, attempt)
    if attempt.rank() > best.rank() {
      best = attempt
      chosen = index
      rivals.clear()
    } else if chosen is not none and attempt.rank() == best.rank() and attempt != best {
      rivals.push(index)
    }
  }

  Choice { chosen, rivals, best }
}

// The claims are written in terms of these definitions.

// Whether the choice is right about the style at this index, given that style's reading.
spec fn Choice.accounts_for(self, index: Int, attempt: Attempt) -> Bool {
  chosen = @chosen else return are_all_misfits(attempt.entries)
  not outranks(attempt, @best)
    and (if index < chosen { outranks(@best, attempt) })
    and (any rival in @rivals { rival == index }) == (index > chosen and is_rival(attempt, @best))
}

pub spec fn are_rising_indexes(indexes: [Size], end: Int) -> Bool {
  every j, index in indexes {
    index < end and every i in 0..j { indexes[i] < index }
  }
}

pub spec fn whole_count(list: [Entry]) -> Int { list.count(entry => entry.fit is :whole) }

spec fn partial_count(list: [Entry]) -> Int { list.count(entry => entry.fit is :partial) }

pub spec fn outranks(a: Attempt, b: Attempt) -> Bool {
  more_whole = whole_count(a.entries) - whole_count(b.entries)
  more_partial = partial_count(a.entries) - partial_count(b.entries)
  if more_whole != 0 { return more_whole > 0 }
  if more_partial != 0 { return more_partial > 0 }
  a.score > b.score
}

pub spec fn is_rival(a: Attempt, b: Attempt) -> Bool {
  not outranks(a, b) and not outranks(b, a) and a.entries != b.entries
}
