// What a reading scores for each thing that it explains, and the doubt that it loses for each
// unlikely boundary. They're weighed against one another, so all of them are here, on one scale.

pub const field_score = 4
pub const edition_score = 3       // For other text that starts as "2nd ed." does.
pub const literal_word_score = 1  // For a month, or a word that the pattern spells out.

// It's a better guess that names after the first are authors than that they start the title.
pub const further_author_score = 2

// What an entry scores for fitting at all, so that doubts about its fields don't outweigh that.
pub const fit_score = 8

// Doubts about names.

// Any capitalized words could be an author, so without a word such as "Institute" it's a poor
// guess.
pub const bare_name_doubt = 4

pub const nameless_editor_doubt = 1           // The editors start with no person's name.
pub const cut_initials_doubt = 1              // The name stops at the "J." of "J. R.".
pub const word_after_first_initial_doubt = 1  // It takes in the "Robert" of "J. Robert".
pub const word_after_later_initial_doubt = 6  // It takes in the "Beloved" of "John A. Beloved".

// Doubts about where free text stops.

pub const misplaced_period_doubt = 1  // It keeps the style's period, or leaves an abbreviation's.
pub const shortened_end_doubt = 2     // Its last word may be an initial, or in a journal's name.
pub const closing_numbers_doubt = 3   // It has numbers at its end, after a quoted title.
pub const open_bracket_doubt = 6
pub const open_quote_doubt = 6
pub const cut_credit_doubt = 6  // It stops at the "J." of "Edited by J. Strachey".

// Doubts about what free text goes on past.

pub const sentence_in_title_doubt = 3
pub const sentence_elsewhere_doubt = 4  // In a venue or in other text.
pub const venue_in_title_doubt = 4      // The "in" before a venue.
pub const second_bracket_doubt = 4
pub const imprint_in_title_doubt = 5
pub const quoted_title_doubt = 6  // The end of a quotation that a comma sets off.

// Doubts about the rest of an entry.

pub const missing_period_doubt = 1
pub const year_like_doubt = 1  // A volume, an issue or a page could be a year.
pub const unexplained_end_doubt = 2

// For each whole entry that it takes in. One that lacks a field mustn't take it from the next.
pub const crossing_doubt = 6
