// What a piece of an entry is. Every piece gets exactly one role, so fields can't overlap.

pub type Role =
  | label           // The entry's number or bullet, such as "[3]".
  | family          // A family name, or the whole name of an organization.
  | given           // Given names or initials.
  | suffix          // Such as "Jr.".
  | name_separator  // What stands between two authors, such as ", and".
  | dash            // A dash that stands for repeated authors.
  | omission        // An "et al." or an ellipsis among the authors.
  | year
  | title
  | venue
  | volume
  | issue
  | pages
  | edition  // Without its "ed.".
  | doi      // From its "10.".
  | url
  | marker  // What only marks or closes a field that was found in the leftover, such as "doi:".
  | punctuation  // The style's own marks and words, such as ", pp.".
  | leftover
