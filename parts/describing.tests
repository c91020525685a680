test "bytes are quoted as they'd be written in a test" {
  expect quote("") == `""`
  expect quote("\{\"a\\\": 1}\r\n\t") == `"\{\"a\\\": 1}\r\n\t"`
  expect quote([97, 27, 255]) == "[97, 27, 255]"
}

test "a recipe's empty parts are left out" {
  expect recipe_text(Recipe<u8> { opener: "a" }, quote) == `Recipe { opener: "a" }`
  whole = Recipe<u8> { prefix: "f", opener: "(", middle: "x", closer: ")", ending: ";" }
  expect recipe_text(whole, quote)
    == `Recipe { prefix: "f", opener: "(", middle: "x", closer: ")", ending: ";" }`
}

test "a numbered recipe's text is what would be written in a test" {
  first = Recipe<u8> { opener: "#,", ending: "!", opener_number_at: 0, digits: "01" }
  expect recipe_text(first, quote)
    == `Recipe { opener: "#,", ending: "!", opener_number_at: 0, digits: "01" }`
  both = Recipe<u8> {
    opener: "(",
    closer: ")",
    opener_number_at: 1,
    closer_number_at: 0,
    digits: "ab",
  }

  expect recipe_text(both, quote)
    == `Recipe { opener: "(", closer: ")", opener_number_at: 1, closer_number_at: 0, digits: "ab" }`
}

test "the text of a recipe with a width is what would be written in a test" {
  expect recipe_text(
    Recipe<u8> { opener: "&", opener_number_at: 1, digits: "01", width: 12 },
    quote,
  ) == `Recipe { opener: "&", opener_number_at: 1, digits: "01", width: 12 }`
}

test "a finding shows its lower bounds, and its largest size within budget" {
  finished = Measurement { repeats: 1, length: 2, work: 250, depth: 1, is_lower_bound: false }
  capped = Measurement { repeats: 2, length: 4, work: 1000, depth: 3, is_lower_bound: true }
  finding = Finding<u8> {
    recipe: Recipe { opener: "ab" },
    metric: :work,
    growth: :at_least(2.0),
    measurements: [finished, capped],
    largest_within_budget: finished,
    alike: [Recipe { opener: "cd" }],
  }

  expect finding_text(finding, quote).lines() == [
    `Recipe { opener: "ab" }`,
    `or Recipe { opener: "cd" }`,
    "  work grows at least like length^2.0",
    "      repeats       length         work        depth",
    "            1            2          250            1  largest within budget",
    "            2            4     >= 1,000         >= 3",
  ]
}
