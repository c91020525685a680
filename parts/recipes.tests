import sim
import tasks

test "a repeated fragment stands between the prefix and the ending" {
  recipe = Recipe<u8> { prefix: "x=", opener: "ab", ending: "!" }
  expect recipe.expand(0) == "x=!"
  expect recipe.expand(3) == "x=ababab!"
}

test "a pair is nested around the middle" {
  recipe = Recipe<Text> { opener: ["if", "("], middle: ["x"], closer: [")"], ending: [";"] }
  expect recipe.expand(2).join(" ") == "if ( if ( x ) ) ;"
  expect recipe.length(2) == 8
}

test "openers count up from zero" {
  recipe = Recipe<u8> {
    prefix: "\{",
    opener: "k:1,",
    ending: "}",
    opener_number_at: 1,
    digits: "0123456789",
  }

  expect recipe.expand(0) == "\{}"
  expect recipe.expand(3) == "\{k0:1,k1:1,k2:1,}"
  expect recipe.length(12) == 64 and recipe.expand(12).size == 64
  expect recipe.expand(12).ends_with("k9:1,k10:1,k11:1,}")
}

test "closers count down, so that each matches its opener" {
  recipe = Recipe<u8> {
    opener: "<>",
    middle: "x",
    closer: "</>",
    opener_number_at: 1,
    closer_number_at: 2,
    digits: "ab",
  }

  expect recipe.expand(3) == "<a><b><ba>x</ba></b></a>"
  expect Recipe { ..recipe, closer_number_at: none }.expand(3) == "<a><b><ba>x</></></>"
}

test "a number can come before or after a part's tokens, and # is a token like any other" {
  (at, expected) = each((0, "0#;1#;"), (1, "#0;#1;"), (2, "#;0#;1"))
  expect Recipe<u8> { opener: "#;", opener_number_at: at, digits: "01" }.expand(2) == expected
}

type Base = Int where 2 <= it <= 36

test "numbers are written as usual in any base, and count in the length" (base: Base, spare: u8) {
  recipe = Recipe<u8> {
    opener: "(",
    middle: "_",
    closer: ")",
    opener_number_at: 1,
    closer_number_at: 0,
    digits: copy "0123456789abcdefghijklmnopqrstuvwxyz".bytes[..base],
  }

  for repeats in [Int(spare), base, base + 1, base * base, base * base + 1] {
    names = List.filled_by(repeats, number => number.to_radix(base, 1))
    expected = names.map(name => "({name}") + ["_"] + names.reversed().map(name => "{name})")
    expect recipe.expand(repeats) == expected.join("")
    expect recipe.length(repeats) == expected.join("").size
  }
}

test "a recipe can't be written with numbers that could repeat, or that have no place" {
  (opener, at, digits) = each<(List<u8>, Size?, List<u8>)>(
    ("a", 1, ""),
    ("a", 1, "0"),
    ("a", 1, "010"),
    ("a", 2, "01"),
    ("a", none, "01"),
    ("", 0, "01"),
  )

  sim.allow_panics(1)
  expect tasks.isolated(() => Recipe { opener, opener_number_at: at, digits }) fails _
}

test "with a width, numbers are filled on the left with the zero digit" {
  recipe = Recipe<u8> {
    prefix: "\{",
    opener: "k:1,",
    ending: "}",
    opener_number_at: 1,
    digits: "0123456789",
    width: 3,
  }

  expect recipe.expand(2) == "\{k000:1,k001:1,}"
  expect recipe.length(12) == 86 and recipe.expand(12).size == 86
  expect recipe.expand(12).ends_with("k009:1,k010:1,k011:1,}")
}

fn filled_tags(digits: [u8], width: Limit) -> Recipe<u8> {
  Recipe {
    opener: "<>",
    middle: "x",
    closer: "</>",
    opener_number_at: 1,
    closer_number_at: 2,
    digits: copy digits,
    width,
  }
}

test "closers are filled as openers are" {
  expect filled_tags("ab", 3).expand(3) == "<aaa><aab><aba>x</aba></aab></aaa>"
}

type Width = Int where 1 <= it <= 70

test "filled numbers are written as usual in any base, and count in the length" (
  base: Base,
  width: Width,
  spare: u8,
) {
  recipe = filled_tags("0123456789abcdefghijklmnopqrstuvwxyz".bytes[..base], width)
  for wanted in [Int(spare), base, base + 1, base * base, base * base + 1] {
    names = List
      .filled_by(wanted, number => number.to_radix(base, 1).pad_start(width, '0'))
      .filter(name => name.size == width)
    expected = names.map(name => "<{name}>") + ["x"] + names.reversed().map(name => "</{name}>")
    expect recipe.expand(names.size) == expected.join("")
    expect recipe.length(names.size) == expected.join("").size
    if names.size < wanted { expect recipe.most_repeats() == names.size }
  }
}

test "a recipe has no input with more repeats than its width has numbers" {
  recipe = filled_tags("ab", 2)
  expect recipe.most_repeats() == 4
  expect recipe.expand(4) == "<aa><ab><ba><bb>x</bb></ba></ab></aa>"
  sim.allow_panics(1)
  expect tasks.isolated(() => recipe.expand(each(5, 1000))) fails _
}

test "a width may have more numbers than an Int can count" {
  recipe = filled_tags("ab", 100_000)
  expect recipe.most_repeats() is none and recipe.expand(2).size == 400_011
}

test "a recipe can't have a width without a number, or a width of 0" {
  (at, digits, width) = each<(Size?, List<u8>, Int)>((none, "", 3), (1, "01", 0))
  sim.allow_panics(1)
  expect tasks.isolated(() => {
    Recipe { opener: "a", opener_number_at: at, digits, width: Limit(width) }
  }) fails _
}
