// What a piece of an entry is. Every piece gets exactly one role, so fields can't overlap.

pub type Role =
  | label           // The entry's number or bullet, such as "[3]".
  | family          // A family name, or the whole name of an organization.
  | given           // Given names or initials.
  | suffix          // Such as "Jr.".
  | name_separator  // What stands between two names, such as ", and".
  | dash            // A dash that stands for repeated authors.
  | omission        // An "et al." or an ellipsis among the authors.
  | year
  | title
  | venue
  | volume
  | issue
  | pages
  | editor_family
  | editor_given
  | editor_suffix
  | translator_family
  | translator_given
  | translator_suffix
  | edition    // Without its "ed.".
  | publisher  // A chapter's or a paper's, with its place. A book's is its venue.
  | doi        // From its "10.".
  | url
  | marker  // What only marks or closes a field that was found in the leftover, such as "doi:".
  | punctuation  // The style's own marks and words, such as ", pp.".
  | leftover

// The roles of the pieces of a name.
pub data NameRoles { family: Role, given: Role, suffix: Role }

pub const editor_roles = NameRoles {
  family: :editor_family,
  given: :editor_given,
  suffix: :editor_suffix,
}

pub const translator_roles = NameRoles {
  family: :translator_family,
  given: :translator_given,
  suffix: :translator_suffix,
}
