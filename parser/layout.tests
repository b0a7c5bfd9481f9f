import ./tokens { tokenize }

fn chances(text: Str) -> List<Chance> { lay_out(tokenize(text)).map(line => line.chance) }

test "a layout that the list shares settles the lines that their text leaves open" {
  text = each(
    "1. Li K. Cats.\nOxford.\n2. UNESCO. Dogs.\nParis.",
    "Li K. Cats.\n  Oxford.\nUNESCO. Dogs.\n\tParis.",
    "  Li K. Cats.\nOxford.\n  UNESCO. Dogs.\nParis.",
    "Li K. Cats.\nOxford.\n\nUNESCO. Dogs.\nParis.",
  )

  expect chances(text) == [:certain, :unlikely, :certain, :unlikely]
}

test "a stray space or double spacing isn't a layout" {
  text = "Li K. Cats of\nthe world.\nDoe J. Dogs of\nthe world.\nRoe A. Owls of\nthe world."
  expect chances(text.replace_first("\nthe", "\n the")) == chances(text)
  expect chances(text.replace_first("\nDoe", "\n Doe")) == chances(text)
  expect chances(text.replace("\n", "\n\n")) == chances(text)
}

test "a layout is found even if its only wrapped line looks like a name" {
  lines = lay_out(tokenize("Li K. Cats.\n  PLoS ONE, 1.\nUNESCO. Dogs.\n3M Company. Owls."))
  expect lines.map(line => line.mark) == [:unknown, :missing, :present, :present]
  expect lines.map(line => line.chance) == [:certain, :likely, :certain, :certain]
}

expect chances("") == []

test "labels are the layout even below a title, and with venues that look like names" {
  expect chances("Our books\n1. Li K. Cats.\nPLoS ONE, 1.\n2. Doe J. Dogs.\nPLoS ONE, 2.")
    == [:certain, :certain, :unlikely, :certain, :unlikely]
}
