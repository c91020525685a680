import ./costs { Limit }

test "every way to cut a run out of a sample has one finest recipe" {
  recipe = each(
    Recipe<u8> { prefix: "x", opener: "ab", ending: "ab!" },
    Recipe<u8> { prefix: "xa", opener: "ba", ending: "b!" },
    Recipe<u8> { prefix: "xab", opener: "abab", ending: "!" },
    Recipe<u8> { prefix: "x", opener: "ab", middle: "a", closer: "ba", ending: "b!" },
    Recipe<u8> { opener: "", middle: "x", closer: "ab", ending: "!" },
  )

  expect tidy(recipe).map(finest) == Recipe<u8> { prefix: "x", opener: "ab", ending: "!" }
}

test "every way to cut a nest out of a sample has one finest recipe" {
  recipe = each(
    Recipe<u8> { prefix: "f(", opener: "(", middle: "x", closer: ")", ending: ");" },
    Recipe<u8> { prefix: "f", opener: "(", middle: "(x)", closer: ")", ending: ";" },
    Recipe<u8> { prefix: "f", opener: "((", middle: "x", closer: "))", ending: ";" },
  )

  expect tidy(recipe).map(finest)
    == Recipe<u8> { prefix: "f", opener: "(", middle: "x", closer: ")", ending: ";" }
}

test "a nest that's out of balance stays so" {
  recipe = Recipe<u8> { opener: "((", middle: "(x", closer: ")" }
  expect tidy(recipe) == recipe and finest(recipe) == recipe
}

// With two tokens, parts often overlap.
test "a tidy recipe is no longer, and makes the same inputs" (drawn: Recipe<Bool>) {
  // The inputs have to fit in memory.
  recipe = Recipe { ..drawn, width: drawn.width.map(width => Limit(min(width, 1000))) }
  tidied = tidy(recipe) else {
    expect recipe.opener.is_empty() and recipe.closer.is_empty()
    return
  }

  expect tidied.fragment_length() == recipe.fragment_length()
  for form in [tidied, finest(tidied)] {
    expect form.length(1) <= recipe.length(1)
    for repeats in 1..=min(recipe.most_repeats() else 3, 3) {
      input = recipe.expand(repeats)
      without_digits = recipe.frame_length() + repeats * recipe.fragment_length()
      expect form.expand((without_digits - form.frame_length()) / form.fragment_length()) == input
    }
  }
}
