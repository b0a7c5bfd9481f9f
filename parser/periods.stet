// Tells a period that ends a sentence from an abbreviation's or an initial's.

import ./numbers { number_labels }
import ./tokens { Token }
import ./words { has_digit, is_among, is_capitalized, is_mark, letter_count, touches, vocabulary }

// Something always follows these, so their periods never end a field.
pub const leading_abbreviations = vocabulary("dr mr mrs ms mt prof st vs vol vols pp")

// These often end a field, and then keep their periods.
const closing_abbreviations = vocabulary("al co corp ed eds etc inc jr ltd sr")

// So do these, if they have a capital, but the field is nearly always a venue.
const venue_abbreviations = vocabulary("""
  acad adv am amer anal ann annu appl artif assoc astron behav biochem biol biomed biotechnol bull
  cardiovasc chem clin cogn commun comput conf dept distrib dyn ecol econ educ electr eng environ
  epidemiol evol exp geophys immunol inf inst int intell knowl lett mach manag mech microbiol min
  mol mon nat natl netw neurol neurosci nutr oncol oper pharm pharmacol phys physiol pract proc
  psychol recognit rep res resour rev sci soc softw struct symp syst technol theor trans univ
  """)

pub fn ends_sentence(tokens: [Token], at: Int) -> Bool {
  is_mark(tokens, at, ".") and not touches(tokens, at + 1) and not is_abbreviation(tokens, at - 1)
}

// Whether the token is a period that could be a field's last, as that of "Co." but not "Proc.".
pub fn could_close_field(tokens: [Token], at: Int) -> Bool {
  ends_sentence(tokens, at) or is_among(tokens, at - 1, closing_abbreviations)
}

// Whether the word is one such as the "J" of "J. Smith" or the "vol" of "vol. 2".
pub fn expects_more(tokens: [Token], at: Int) -> Bool {
  is_initial(tokens, at)
    or is_among(tokens, at, leading_abbreviations)
    or is_among(tokens, at, number_labels)
}

pub fn is_abbreviation(tokens: [Token], at: Int) -> Bool {
  is_initial(tokens, at)
    or is_venue_abbreviation(tokens, at)
    or is_among(tokens, at, closing_abbreviations)
    or is_among(tokens, at, leading_abbreviations)
}

// Such as either word of "Amer. Math.".
pub fn is_in_shortened_name(tokens: [Token], at: Int) -> Bool {
  is_venue_abbreviation(tokens, at)
    or (is_mark(tokens, at - 1, ".") and is_venue_abbreviation(tokens, at - 2))
}

pub fn is_venue_abbreviation(tokens: [Token], at: Int) -> Bool {
  is_capitalized(tokens, at) and is_among(tokens, at, venue_abbreviations)
}

pub fn is_initial(tokens: [Token], at: Int) -> Bool {
  letter_count(tokens, at) == 1 and not has_digit(tokens, at)
}

// Such as the S in "U.S.".
pub fn is_dotted(tokens: [Token], at: Int) -> Bool {
  touches(tokens, at) and is_mark(tokens, at - 1, ".")
}
