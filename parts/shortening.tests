fn shorter_recipes<Token: Owned + Copy + Key>(recipe: Recipe<Token>) -> List<Recipe<Token>> {
  omissions(recipe).filter_map(omission => without(recipe, omission))
}

test "brackets can be left out in pairs" {
  shorter = shorter_recipes(Recipe<u8> {
    prefix: "<",
    opener: "([",
    middle: "x",
    closer: "])",
    ending: ">",
  })

  expect shorter.has(Recipe { opener: "([", middle: "x", closer: "])" })
  expect shorter.has(Recipe { prefix: "<", opener: "[", middle: "x", closer: "]", ending: ">" })
}

test "one repeated token can't be shortened" {
  expect shorter_recipes(Recipe<u8> { opener: "a" }).is_empty()
}

// The search relies on this to stop shortening.
test "each is shorter, and still grows" (recipe: Recipe<Bool>) {
  expect shorter_recipes(recipe)
    .all(each => each.length(1) < recipe.length(1) and each.opener.size > 0)
}
