import ./tokens { tokenize }

// Returns the longest reading, as family|given|suffix.
fn read(text: Str, order: NameOrder) -> Text? {
  tokens = tokenize(text)
  name = try read_person(tokens, 0, order, is_first: true)
  roles: List<Role> = [:family, :given, :suffix]
  parts = roles.filter_map(role => {
    first = try name.roles.find(role)
    last = try name.roles.find_last_where(other => other == role)
    copy text[tokens[first].span.start..tokens[last].span.end]
  })

  parts.join("|")
}

test "family name, comma, initials" {
  order = NameOrder.family_comma_initials
  expect read("Smith, J. A., Doe", order) == "Smith|J. A."
  expect read("van der Berg, J.-P. (2020)", order) == "van der Berg|J.-P."
  expect read("García Márquez, G. (", order) == "García Márquez|G."
  expect read("Humboldt, W. von (", order) == "Humboldt|W. von"
  expect read("King, M. L., Jr., &", order) == "King|M. L.|Jr."
  expect read("King Jr., M. L.", order) == "King|M. L.|Jr."
  expect read("St. John-Smith, JA 2020", order) == "St. John-Smith|JA"
  expect read("Orlov, Yu. A.", order) == "Orlov|Yu. A."
  expect read("hooks, b. (1994)", order) == "hooks|b."
  expect read(each("Smith, John", "Smith JA", "J. Smith", "Smith,", ""), order) is none
}

test "family name and bare initials" {
  order = NameOrder.family_initials
  expect read("Smith JA. A study", order) == "Smith|JA"
  expect read("Smith J. A study", order) == "Smith|J"
  expect read("Smith J.A. Cats", order) == "Smith|J.A."
  expect read("DE LA CRUZ JA, Doe", order) == "DE LA CRUZ|JA"
  expect read("al-Farabi J-P 3rd,", order) == "al-Farabi|J-P|3rd"
  expect read(each("Smith, J.", "John Smith", "J. Smith"), order) is none
}

test "initials first" {
  order = NameOrder.initials_family
  expect read("J. A. d'Alembert, “A", order) == "d'Alembert|J. A."
  expect read("L. van der Berg Jr. and", order) == "van der Berg|L.|Jr."
  expect read(each("John Smith", "Smith, J.", "J. A."), order) is none
}

test "given names first" {
  order = NameOrder.given_family
  expect read("Mary Jane Watson. The Title", order) == "Watson|Mary Jane"
  expect read("Ludwig van Beethoven and", order) == "van Beethoven|Ludwig"
  expect read("Guido Van Rossum,", order) == "Van Rossum|Guido"
  expect read("J. Robert Oppenheimer", order) == "Oppenheimer|J. Robert"
  expect read("Martin L. King Jr.", order) == "King|Martin L.|Jr."
  expect read("Wei Yu. The Title", order) == "Yu|Wei"
  expect read(each("Plato.", "Smith, John"), order) is none
}

test "an inverted name may end after any of its given names" {
  name = try read_person(tokenize("Smith, John A. Beloved."), 0, :first_inverted, is_first: true)
  expect name.endings == [Ending { end: 3 }, Ending { end: 5 }, Ending { end: 6, doubt: 6 }]
  expect read("Ban, Ki-moon. The Title", :family_comma_given) == "Ban|Ki-moon"
}
