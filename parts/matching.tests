import ./reports { finding_with }

test "a finding only explains a recipe that has its tokens, and is hardly any steeper" {
  known = finding_with(:work, 2.0, 100)
  expect explains(known, Recipe<u8> { prefix: "!", opener: "ba" }, 2.5)
  expect not explains(known, Recipe<u8> { prefix: "!", opener: "ba" }, 2.6)
  expect not explains(known, Recipe<u8> { opener: "ba" }, 2.0)
  expect not explains(known, Recipe<u8> { prefix: "a", opener: "!" }, 2.0)
}

test "a number is one more repeated token, wherever it stands and whatever its digits" {
  plain = Recipe<u8> { opener: "a01" }
  numbered = Recipe<u8> { opener: "a", opener_number_at: 1, digits: "01" }
  (recipe, other, expected) = each(
    (Recipe<u8> { opener: "a" }, numbered, true),
    (numbered, Recipe { ..numbered, opener: "ba", opener_number_at: 0 }, true),
    (Recipe { ..numbered, closer: "a", closer_number_at: 0 }, numbered, true),
    (numbered, Recipe { ..numbered, opener: "b" }, false),
    (numbered, plain, false),
    (plain, numbered, false),
  )

  known = Finding { ..finding_with(:work, 2.0, 100), recipe }
  expect explains(known, other, 2.0) == expected
  expect is_accounted_for(other, [known]) == expected
}

test "a number's digits don't stand in for the rest of a finding's tokens" {
  known = Finding { ..finding_with(:work, 2.0, 100), recipe: Recipe { opener: "a", ending: "0" } }
  numbered = Recipe<u8> { opener: "a", opener_number_at: 1, digits: "01" }
  expect not explains(known, numbered, 2.0)
  expect explains(known, Recipe { ..numbered, ending: "0" }, 2.0)
}
