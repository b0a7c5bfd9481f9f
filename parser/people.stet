// Reads one person's name, in each of the ways that styles write it.

import unicode
import ./doubts {
  cut_initials_doubt, word_after_first_initial_doubt, word_after_later_initial_doubt,
}
import ./roles { Role }
import ./set_aside { belongs_among_names, is_shown }
import ./style { NameOrder }
import ./tokens { Token }
import ./words {
  after_period, has_digit, is_among, is_capitalized, is_capitals, is_dash, is_mark, letter_count,
  particles, starts_lower, touches, vocabulary, word_at,
}

// A place where a name could stop, and how unlikely that is.
pub data Ending { end: Size, doubt: Int = 0 }

// `roles` is for the longest reading, whose ending is the last. The others use the start of it.
pub data Name { start: Size, roles: List<Role> = [], endings: List<Ending> = [] }

pub fn Name.end(self) -> Size { @start + @roles.size }

pub fn Name.extend_to(edit self, end: Size, role: Role) { @roles.grow_to(end - @start, role) }

pub fn Name.may_end(edit self, doubt: Int = 0) { @endings.push(Ending { end: @end(), doubt }) }

const suffixes = vocabulary("jr sr ii iii iv 2nd 3rd 4th")

// Initials that take more than one letter to write.
const long_initials = vocabulary("ch chr kh md ph sh th wm ya yu zh")

// A longer run of capitalized words is a title or an organization.
const max_name_words = 4

// Each line is tried as a name, so without this a text of nothing but initials or particles would
// take quadratic time. It's enough for a dozen initials.
const max_name_tokens = 32

// `is_first` says whether this is an entry's first author.
pub fn read_person(all_tokens: [Token], at: Size, order: NameOrder, is_first: Bool) -> Name? {
  claim if result is some(name) { name.start == at and name.hides_nothing(all_tokens) }

  tokens = all_tokens.first_items(at + max_name_tokens)
  var name = try match order {
    :family_comma_initials => family_comma_initials(tokens, at)
    :family_initials => family_initials(tokens, at)
    :initials_family => initials_family(tokens, at)
    :family_comma_given => family_comma_given(tokens, at)
    :given_family => given_family(tokens, at)
    :first_inverted => if is_first {
      family_comma_given(tokens, at)
    } else {
      given_family(tokens, at)
    }
  }

  if not name.roles.has(:suffix) and name.add_suffix(tokens) { name.may_end() }
  name
}

fn family_comma_initials(tokens: [Token], at: Size) -> Name? {
  var name = inverted_family(tokens, at) else return lower_case_name(tokens, at)
  while initial_end(tokens, name.end(), max_letters: 3) is some(end) {
    name.add_initial(tokens, end)
  }

  name.finish_inverted(tokens)
}

// Such as "hooks, b.".
fn lower_case_name(tokens: [Token], at: Size) -> Name? {
  if not starts_lower(tokens, at) or not is_mark(tokens, at + 1, ",") { return none }
  var name = Name { start: at, roles: [:family, :punctuation] }
  while letter_count(tokens, name.end()) == 1 and is_mark(tokens, name.end() + 1, ".") {
    name.extend_to(name.end() + 2, :given)
    name.may_end()
  }

  name.finish_inverted(tokens)
}

// An initial's period may also be the one that ends the authors, so the word after it is in doubt.
// It's likely to be a name in "J. Robert", and to be the title in "John A. Beloved".
fn family_comma_given(tokens: [Token], at: Size) -> Name? {
  var name = try inverted_family(tokens, at)
  var word_count = 0
  while word_count < max_name_words and not is_among(tokens, name.end(), suffixes) {
    next = name.end()
    if initial_end(tokens, next) is some(end) {
      name.add_initial(tokens, end)
      continue
    }

    name.extend_to(name_word_end(tokens, next) else break, :given)
    word_count += 1
    if is_mark(tokens, next - 1, ".") {
      is_second = name.endings.size == 1
      name.may_end(
        doubt: if is_second {
          word_after_first_initial_doubt
        } else {
          word_after_later_initial_doubt
        }
      )
      break
    }

    name.may_end()
  }

  name.finish_inverted(tokens)
}

// Another initial after this one is probably the name's too, unless it's as in "E. coli".
fn Name.add_initial(edit self, tokens: [Token], end: Size) {
  @extend_to(end, :given)
  goes_on = is_capitals(tokens, end, 1) and is_mark(tokens, end + 1, ".")
  @may_end(
    doubt: if goes_on and not starts_lower(tokens, end + 2) { cut_initials_doubt } else { 0 }
  )
}

// Reads up to and including the comma, as in "van der Berg," or "King Jr.,".
fn inverted_family(tokens: [Token], at: Size) -> Name? {
  var name = Name { start: at }
  name.extend_to(try family_end(tokens, at), :family)
  if not is_mark(tokens, name.end(), ",") { _ = name.add_suffix(tokens) }
  if not is_mark(tokens, name.end(), ",") { return none }
  name.roles.push(:punctuation)
  name
}

// Particles may follow the given names, as in "Humboldt, W. von".
fn Name.finish_inverted(take self, tokens: [Token]) -> Name? {
  doubt = try @endings.last()?.doubt
  while is_particle(tokens, @end()) {
    @roles.push(:given)
    @may_end(doubt)
  }

  self
}

// The period in "Smith JA." is the style's, but those in "Smith J.A." are the name's.
fn family_initials(tokens: [Token], at: Size) -> Name? {
  var name = Name { start: at }
  name.extend_to(try family_end(tokens, at, stops_at_capitals: true), :family)
  while not is_among(tokens, name.end(), suffixes) or name.endings.is_empty() {
    next = name.end()
    end = initial_end(tokens, next, max_letters: 4) else break
    is_dotted = touches(tokens, next) or touches(tokens, end) or end > next + 2
    is_last = is_mark(tokens, end - 1, ".") and not is_dotted
    name.extend_to(if is_last { end - 1 } else { end }, :given)
    name.may_end()
  }

  if name.endings.is_empty() { none } else { name }
}

fn initials_family(tokens: [Token], at: Size) -> Name? {
  var name = Name { start: at }
  while initial_end(tokens, name.end()) is some(end) { name.extend_to(end, :given) }
  if name.roles.is_empty() { return none }
  name.extend_to(try family_end(tokens, name.end()), :family)
  name.may_end()
  name
}

// The family name is the last word, or starts at a particle.
fn given_family(tokens: [Token], at: Size) -> Name? {
  var name = Name { start: at }, word_count = 0
  while word_count < max_name_words {
    if initial_end(tokens, name.end()) is some(end) {
      name.extend_to(end, :given)
      continue
    }

    if not name.roles.is_empty() and is_among(tokens, name.end(), particles) { break }
    word_end = name_word_end(tokens, name.end()) else break
    if initial_end(tokens, word_end) is none and family_end(tokens, word_end) is none { break }
    name.extend_to(word_end, :given)
    word_count += 1
  }

  if name.roles.is_empty() { return none }
  name.extend_to(try family_end(tokens, name.end()), :family)
  name.may_end()
  name
}

fn Name.add_suffix(edit self, tokens: [Token]) -> Bool {
  at = if is_mark(tokens, @end(), ",") { @end() + 1 } else { @end() }
  if not is_among(tokens, at, suffixes) { return false }
  is_abbreviated = tokens[at].text is "Jr" | "Sr"
  @extend_to(at, :punctuation)
  @extend_to(if is_abbreviated { after_period(tokens, at + 1) } else { at + 1 }, :suffix)
  true
}

// A family name may have several words, as in "García Márquez" and "de la Cruz".
fn family_end(tokens: [Token], at: Size, stops_at_capitals: Bool = false) -> Size? {
  var end: Size? = none, next = at, word_count = 0
  while word_count < max_name_words and not is_among(tokens, next, suffixes) {
    // The LA in "DE LA CRUZ JA" isn't a pair of initials, since more of the name follows it.
    is_initials = is_capitals(tokens, next, 4)
      and (letter_count(tokens, next + 1) < 2
        or not is_capitalized(tokens, next + 1)
        or is_among(tokens, next + 1, suffixes))

    if stops_at_capitals and end is not none and is_initials { break }
    if name_word_end(tokens, next) is some(word_end) {
      next = word_end
      end = word_end
      word_count += 1
    } else if is_particle(tokens, next) {
      next += 1
    } else {
      break
    }
  }

  end
}

fn is_particle(tokens: [Token], at: Size) -> Bool {
  starts_lower(tokens, at) and is_among(tokens, at, particles)
}

// Such as "Smith", "d'Alembert", "Ki-moon", "al-Farabi" or "St. John".
fn name_word_end(tokens: [Token], at: Size) -> Size? {
  word = try word_at(tokens, at)
  is_saint = word == "St" and is_mark(tokens, at + 1, ".") and is_capitalized(tokens, at + 2)
  var end = if is_saint { at + 3 } else { at + 1 }
  while is_hyphen(tokens, end) and letter_count(tokens, end + 1) > 0 { end += 2 }
  is_name = is_capitalized(tokens, at)
    or word.char_list().any(unicode.is_upper)
    or (is_particle(tokens, at) and end > at + 1)

  is_lone_letter = end == at + 1 and is_capitals(tokens, at, 1)
  if is_name and not is_lone_letter and not has_digit(tokens, at) { end } else { none }
}

// Such as "J.", "J", "J.-P." or "Yu.". With a larger `max_letters`, "JA" is accepted too.
fn initial_end(tokens: [Token], at: Size, max_letters: Int = 1) -> Size? {
  is_long = is_capitalized(tokens, at)
    and is_among(tokens, at, long_initials)
    and is_mark(tokens, at + 1, ".")
    and initial_follows(tokens, at + 2)

  if not is_long and not is_capitals(tokens, at, max_letters) { return none }
  var end = after_period(tokens, at + 1)
  while is_hyphen(tokens, end) and letter_count(tokens, end + 1) == 1 {
    end = after_period(tokens, end + 2)
  }

  end
}

// "Yu." is an initial in "Yu. A. Orlov" and "Orlov, Yu., &", but a name in "Wei Yu. The title".
fn initial_follows(tokens: [Token], at: Size) -> Bool {
  is_mark(tokens, at, ",(") or (is_capitals(tokens, at, 1) and is_mark(tokens, at + 1, "."))
}

fn is_hyphen(tokens: [Token], at: Size) -> Bool { is_dash(tokens, at) and touches(tokens, at) }

// Whether all that's set aside in the name is commas, dashes and the words that join or omit names.
pub spec fn Name.hides_nothing(self, tokens: [Token]) -> Bool {
  every offset, role in @roles {
    is_shown(role)
      or (tokens.get(@start + offset) is some(token) and belongs_among_names(token, role))
  }
}
