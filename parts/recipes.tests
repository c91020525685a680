import sim
import tasks

test "a repeated fragment stands between the prefix and the ending" {
  recipe = Recipe<u8> { prefix: "x=", opener: "ab", ending: "!" }
  expect recipe.expand(0) == "x=!"
  expect recipe.expand(3) == "x=ababab!"
}

test "a pair is nested around the middle" {
  recipe = Recipe<Text> { opener: ["if", "("], middle: ["x"], closer: [")"], ending: [";"] }
  expect recipe.expand(2).join(" ") == "if ( if ( x ) ) ;"
  expect recipe.length(2) == 8
}

test "openers count up from zero" {
  recipe = Recipe<u8> {
    prefix: "\{",
    opener: "k:1,",
    ending: "}",
    opener_number_at: 1,
    digits: "0123456789",
  }

  expect recipe.expand(0) == "\{}"
  expect recipe.expand(3) == "\{k0:1,k1:1,k2:1,}"
  expect recipe.length(12) == 64 and recipe.expand(12).size == 64
  expect recipe.expand(12).ends_with("k9:1,k10:1,k11:1,}")
}

test "closers count down, so that each matches its opener" {
  recipe = Recipe<u8> {
    opener: "<>",
    middle: "x",
    closer: "</>",
    opener_number_at: 1,
    closer_number_at: 2,
    digits: "ab",
  }

  expect recipe.expand(3) == "<a><b><ba>x</ba></b></a>"
  expect Recipe { ..recipe, closer_number_at: none }.expand(3) == "<a><b><ba>x</></></>"
}

test "a number can come before or after a part's tokens, and # is a token like any other" {
  (at, expected) = each((0, "0#;1#;"), (1, "#0;#1;"), (2, "#;0#;1"))
  expect Recipe<u8> { opener: "#;", opener_number_at: at, digits: "01" }.expand(2) == expected
}

type Base = Int where 2 <= it <= 36

test "numbers are written as usual in any base, and count in the length" (base: Base, spare: u8) {
  recipe = Recipe<u8> {
    opener: "(",
    middle: "_",
    closer: ")",
    opener_number_at: 1,
    closer_number_at: 0,
    digits: copy "0123456789abcdefghijklmnopqrstuvwxyz".bytes[..base],
  }

  for repeats in [Int(spare), base, base + 1, base * base, base * base + 1] {
    names = List.filled_by(repeats, number => number.to_radix(base, 1))
    expected = names.map(name => "({name}") + ["_"] + names.reversed().map(name => "{name})")
    expect recipe.expand(repeats) == expected.join("")
    expect recipe.length(repeats) == expected.join("").size
  }
}

test "a recipe can't be written with numbers that could repeat, or that have no place" {
  (opener, at, digits) = each<(List<u8>, Size?, List<u8>)>(
    ("a", 1, ""),
    ("a", 1, "0"),
    ("a", 1, "010"),
    ("a", 2, "01"),
    ("a", none, "01"),
    ("", 0, "01"),
  )

  sim.allow_panics(1)
  expect tasks.isolated(() => Recipe { opener, opener_number_at: at, digits }) fails _
}
