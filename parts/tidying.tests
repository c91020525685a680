test "every way to cut a run out of a sample gives one recipe" {
  recipe = each(
    Recipe<u8> { prefix: "x", opener: "ab", ending: "ab!" },
    Recipe<u8> { prefix: "xa", opener: "ba", ending: "b!" },
    Recipe<u8> { prefix: "xab", opener: "abab", ending: "!" },
    Recipe<u8> { prefix: "x", opener: "ab", middle: "a", closer: "ba", ending: "b!" },
    Recipe<u8> { opener: "", middle: "x", closer: "ab", ending: "!" },
  )

  expect tidy(recipe) == Recipe<u8> { prefix: "x", opener: "ab", ending: "!" }
}

test "so does every way to cut out a nest" {
  recipe = each(
    Recipe<u8> { prefix: "f(", opener: "(", middle: "x", closer: ")", ending: ");" },
    Recipe<u8> { prefix: "f", opener: "(", middle: "(x)", closer: ")", ending: ";" },
    Recipe<u8> { prefix: "f", opener: "((", middle: "x", closer: "))", ending: ";" },
  )

  expect tidy(recipe)
    == Recipe<u8> { prefix: "f", opener: "(", middle: "x", closer: ")", ending: ";" }
}

test "a nest that's out of balance stays so" {
  recipe = Recipe<u8> { opener: "((", middle: "(x", closer: ")" }
  expect tidy(recipe) == recipe
}

// With two tokens, parts often overlap.
test "a tidy recipe is no longer, and makes the same inputs" (recipe: Recipe<Bool>) {
  tidied = tidy(recipe) else {
    expect recipe.opener.is_empty() and recipe.closer.is_empty()
    return
  }

  expect tidied.length(1) <= recipe.length(1)
  for repeats in 1..=3 {
    input = recipe.expand(repeats)
    expect tidied.expand((input.size - tidied.frame_length()) / tidied.fragment_length()) == input
  }
}
