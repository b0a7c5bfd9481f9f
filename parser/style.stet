// A caller's description of a citation style.

import ./patterns { Pattern, PatternError, compile }

pub type NameOrder =
  | family_comma_initials  // Smith, J. A.
  | family_initials        // Smith JA
  | initials_family        // J. A. Smith
  | family_comma_given     // Smith, John A.
  | given_family           // John A. Smith
  | first_inverted         // Smith, John A., and Jane Doe

pub type Style {
  pub readonly name: Text,
  pub readonly names: NameOrder,
  internal patterns: List<Pattern>,
  // Each of these is true if it is of any pattern.
  internal quotes_titles: Bool = false,
  internal has_credits: Bool = false,
  internal has_details: Bool = false,
  internal has_lower_in: Bool = false,
}

// Describes a style by how it writes names, and by a pattern for each kind of entry that it has.
// README.md explains patterns. Where two of them fit an entry equally well, the earlier one is
// used.
pub fn Style.new(name: Str, names: NameOrder, patterns: [Str]) -> Style fails PatternError {
  var compiled = List<Pattern>()
  for pattern in patterns { compiled.push(compile(pattern)) }
  quotes_titles = compiled.any(pattern => pattern.quotes_title())
  has_credits = compiled.any(pattern => pattern.has_credit())
  has_details = compiled.any(pattern => pattern.has_details())
  has_lower_in = compiled.any(pattern => pattern.steps.has(:lower_in))
  Style { name, names, patterns: compiled, quotes_titles, has_credits, has_details, has_lower_in }
}

// A style that nothing fits.
pub fn unknown_style() -> Style {
  Style { name: "unknown", names: :given_family, patterns: [] }
}
