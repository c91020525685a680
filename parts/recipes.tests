test "a repeated fragment stands between the prefix and the ending" {
  recipe = Recipe<u8> { prefix: "x=", opener: "ab", ending: "!" }
  expect recipe.expand(0) == "x=!"
  expect recipe.expand(3) == "x=ababab!"
}

test "a pair is nested around the middle" {
  recipe = Recipe<Text> { opener: ["if", "("], middle: ["x"], closer: [")"], ending: [";"] }
  expect recipe.expand(2).join(" ") == "if ( if ( x ) ) ;"
  expect recipe.length(2) == 8
}
