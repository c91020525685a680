fn shorter_recipes<Token: Owned + Copy + Key>(recipe: Recipe<Token>) -> List<Recipe<Token>> {
  omissions(recipe).filter_map(omission => without(recipe, omission))
}

test "brackets can be left out in pairs" {
  shorter = shorter_recipes(Recipe<u8> {
    prefix: "<",
    opener: "([",
    middle: "x",
    closer: "])",
    ending: ">",
  })

  expect shorter.has(Recipe { opener: "([", middle: "x", closer: "])" })
  expect shorter.has(Recipe { prefix: "<", opener: "[", middle: "x", closer: "]", ending: ">" })
}

test "one repeated token can't be shortened" {
  expect shorter_recipes(Recipe<u8> { opener: "a" }).is_empty()
}

fn tags() -> Recipe<u8> {
  Recipe {
    opener: "<a>",
    middle: "x",
    closer: "</a>",
    opener_number_at: 2,
    closer_number_at: 3,
    digits: "01",
  }
}

test "both numbers are left out first, and then the closer's" {
  expect shorter_recipes(tags())[..2] == [
    Recipe<u8> { opener: "<a>", middle: "x", closer: "</a>" },
    Recipe { ..tags(), closer_number_at: none },
  ]
}

test "a number keeps its place among the tokens that are left" {
  inputs = shorter_recipes(tags()).map(recipe => recipe.expand(2).utf8_lossy())
  expect inputs.has(
    each(
      "<0><1>x</1></0>",
      "0>1>x</a1></a0>",
      "<a0<a1x</a1></a0>",
      "<a0><a1>x</1</0",
      "<a0><a1>x",
      "x</a0></a1>",
    )
  )
}

test "a number goes with the last of its part's tokens" {
  pair = Recipe<u8> { opener: "(", closer: ")", opener_number_at: 1, digits: "01" }
  expect shorter_recipes(pair) == [
    Recipe<u8> { opener: "(", closer: ")" },
    Recipe<u8> { opener: ")" },
    Recipe { ..pair, closer: "" },
  ]
}

test "a shorter recipe keeps the width for as long as it has a number" {
  wide = shorter_recipes(Recipe { ..tags(), width: 3 })
  expect wide == shorter_recipes(tags()).map(recipe => {
    if recipe.is_numbered() { Recipe { ..recipe, width: 3 } } else { recipe }
  })

  expect wide.any(recipe => recipe.expand(2) == "x</a000></a001>") and wide[0].width is none
}

// The search relies on this to stop shortening.
test "each recipe that an omission leaves is shorter, and still grows" (recipe: Recipe<Bool>) {
  expect shorter_recipes(recipe)
    .all(each => each.length(1) < recipe.length(1) and each.opener.size > 0)
}
