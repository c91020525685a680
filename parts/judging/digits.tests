// Digits that are dear aren't blamed, and numbers that run out limit what's judged.

import /parts/costs { Cap, Cost, Limit }
import /parts/recipes { Recipe }
import ./cases { AnyFrameLength, Base, Width, filled, finding_for, numbered, numbered_finding }

fn is_blamed_for_dear_digits(recipe: Recipe<u8>, max_length: Limit, extra: Int) -> Bool {
  numbered_finding(recipe, max_length, (length, repeats) => {
    length + extra * (length - recipe.frame_length() - repeats * recipe.fragment_length())
  }) is not none
}

test "digits that are dear aren't blamed for making up more of a longer input" {
  (frame, fragment, base, max_length) =
    each((1000, 6, 16, 4096), (1000, 8, 2, 4096), (25, 8, 4, 256))
  expect not is_blamed_for_dear_digits(numbered(frame, fragment, Base(base), false), max_length, 99)
}

test "dear digits aren't blamed in any base, however little room there is" (
  base: Base,
  frame: AnyFrameLength,
  is_nested: Bool,
  extra: u8,
  spare_length: u16,
) {
  for fragment in 1..=8 {
    max_length = 4 * (frame + fragment + 8) + spare_length % 4096
    expect not is_blamed_for_dear_digits(
      numbered(frame, fragment, base, is_nested),
      max_length,
      extra,
    )
  }
}

test "dear digits aren't blamed with a width, even if its filling or all zeros are cheap" (
  base: Base,
  frame: AnyFrameLength,
  width: Width,
  is_nested: Bool,
  extra: u8,
) {
  for fragment in 1..=8 {
    recipe = filled(frame, fragment, base, is_nested, width)
    max_length = max(4 * recipe.length(1), 4096)
    expect not is_blamed_for_dear_digits(recipe, max_length, extra)
    expect numbered_finding(recipe, max_length, (length, repeats) => {
      length + extra * List.filled_by(repeats, number => number.to_radix(base, 1).size).sum()
    }) is none

    expect numbered_finding(recipe, max_length, (length, repeats) => {
      length + extra * recipe.expand(repeats).count(byte => 0 < byte < base)
    }) is none
  }
}

test "steep growth that soon hits the cap isn't taken for digits that replace the filling" {
  recipe = each(filled(15, 5, 2, false, 10), filled(0, 1, 6, false, 8), filled(20, 4, 6, false, 4))
  expect numbered_finding(recipe, 4096, (length, _) => 100 * length * length) is not none
}

test "work is blamed when the numbers run out, if five runs made the input four times as long" {
  // Each repeat has two tokens.
  (frame, base, is_blamed) =
    each((0, 16, true), (0, 15, false), (10, 19, true), (10, 18, false), (0, 2, false))
  found = numbered_finding(filled(frame, 1, Base(base), false, 1), 4096, (length, n) => {
    length + n * n
  })

  expect found?.largest_within_budget?.repeats == if is_blamed { base } else { none }
}

test "depth isn't blamed when the numbers run out, but it is if it hits the cap first" {
  recipe = filled(0, 1, 10, false, 2)
  (limit, is_blamed) = each((101, false), (100, true))
  found = finding_for(recipe, :depth, 4096, Cap { depth: Limit(limit) }, length => {
    Cost { work: length, depth: recipe.repeats_within(length) }
  })

  expect (found is not none) == is_blamed
}
