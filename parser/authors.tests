import ./roles { Role }
import ./tokens { tokenize }

// Returns the runs of tokens that have a role, in the longest reading.
fn runs(text: Str, order: NameOrder, role: Role = :family) -> List<Text> {
  tokens = tokenize(text)
  roles = read_authors(tokens, 0, order).roles
  var found = List<Text>(), start = 0
  for at, each in roles {
    if at == 0 or roles[at - 1] != each { start = tokens[at].span.start }
    if each == role and roles.get(at + 1) != role { found.push(text[start..tokens[at].span.end]) }
  }

  found
}

test "commas between names are told from commas inside them" {
  expect runs("Smith, J. A., Li, K., & Doe, Z. (2020)", :family_comma_initials)
    == ["Smith", "Li", "Doe"]

  expect runs("Smith JA, Li K. Cats, Dogs", :family_initials) == ["Smith", "Li"]
  expect runs("J. Smith and K. Li, Cats and Dogs", :initials_family) == ["Smith", "Li"]
  expect runs("Smith, John, Kim Li, and Zoe Doe. A", :first_inverted) == ["Smith", "Li", "Doe"]
  expect runs("Smith, John; Li, Kim. A", :family_comma_given) == ["Smith", "Li"]
}

test "authors who are left out" {
  expect runs("Smith JA, et al. Cats", :family_initials, :omission) == ["et al."]
  expect runs("Jo Smith and others. Cats", :given_family, :omission) == ["and others."]
  text = "Smith, J., . . . Li, K."
  expect runs(text, :family_comma_initials, :omission) == [". . ."]
  expect runs(text, :family_comma_initials) == ["Smith", "Li"]
}

expect runs("Li, K. (Ed.). (2020)", :family_comma_initials, :leftover) == ["(Ed.)"]
expect runs("———, and Kim Li. Cats", :first_inverted, :dash) == ["———"]
expect runs("———, and Kim Li. Cats", :first_inverted) == ["Li"]

test "an organization isn't split in any style" {
  name = each(
    "World Health Organization",
    "U.S. Food and Drug Administration (FDA)",
    "Ministry of Health, Labour and Welfare",
    "Royal Bank of Scotland",
    "R Core Team",
    "UNESCO",
  )

  expect runs("{name}. 2020", each(NameOrder.all)) == [name]
}

expect runs("Li K; Heart Study Group. Cats", :family_initials) == ["Li", "Heart Study Group"]

test "people in another style aren't taken for an organization" {
  expect runs(
    each("Smith JA (2020)", "J. Smith (2020)", "Jo Li and Al Doe"),
    :family_comma_initials,
  ) == []
}

expect runs("Smith, John A. Society of Cats", :first_inverted) == ["Smith"]
