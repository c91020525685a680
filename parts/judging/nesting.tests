// Depth with no limit is blamed, and depth that has stopped rising isn't.

import /parts/costs { Cap, Cost }
import /parts/judging { Judge }
import ./cases {
  Base, FragmentLength, FrameLength, NestingLimit, finding_for, measured, numbered, shaped,
}

type LevelsARepeat = Int where 1 <= it <= 30

test "depth with no limit is blamed, wherever it meets the cap" (
  levels: LevelsARepeat,
  limit: NestingLimit,
  frame: FrameLength,
) {
  cap = Cap { depth: limit }
  series = measured(shaped(frame, 1), 4096, cap, length => {
    Cost { work: length, depth: levels * (length - frame) }
  })

  expect Judge { cap }.finding_for(series, :depth) is not none or series.finished.size == 1
}

test "depth with no limit is blamed, even if the last runs are less than a level apart" {
  (max_length, cap) =
    each((4096, Cap {}), (4097, Cap {}), (4099, Cap {}), (4096, Cap { work: 1060 }))
  for tokens_a_level in [1, 3, 10, 100] {
    found = finding_for(shaped(0, 1), :depth, max_length, cap, length => {
      Cost { work: length, depth: length / tokens_a_level }
    })

    expect found is not none
  }
}

test "depth isn't blamed once two runs have met its limit, and twice their length is enough" (
  limit: NestingLimit,
  frame: FrameLength,
  fragment: FragmentLength,
  extra_repeats: u8,
) {
  recipe = shaped(frame, fragment)
  enough = max(2 * recipe.length(limit), 128)
  for max_length in [4096, max(recipe.length(limit + extra_repeats), 128), enough] {
    // The smaller cap stops the runs for their work, soon after they meet the limit.
    for cap in [Cap {}, Cap { work: recipe.length(limit + extra_repeats) }] {
      found = finding_for(recipe, :depth, max_length, cap, length => {
        Cost { work: length, depth: min((length - frame) / fragment, limit) }
      }) else continue

      expect found.measurements.count(run => not run.is_lower_bound and run.depth == limit) < 2
      expect max_length < enough or found.measurements.any(run => run.is_lower_bound)
    }
  }
}

test "a limit shows across several runs that are each less than a level apart" {
  found = finding_for(shaped(0, 1), :depth, 4096, Cap { work: 1000 }, length => {
    Cost { work: length, depth: min(length / 50, 15) }
  })

  expect found is none
}

test "a run that hit the cap can show that depth rose, but not that it stopped" {
  recipe = shaped(0, 1)
  jump = finding_for(recipe, :depth, 4096, Cap {}, length => {
    Cost { work: length, depth: if length > 3000 { 1000 } else { min(length, 20) } }
  })

  expect jump is not none

  // This one uses up its work in a first pass, before it has gone any deeper.
  cut_short = finding_for(recipe, :depth, 4096, Cap { work: 500 }, length => {
    Cost { work: length, depth: if length >= 500 { 0 } else { length } }
  })

  expect cut_short is not none
}

test "a numbered recipe's depth is blamed if it has no limit, and not once two runs have met one" (
  limit: NestingLimit,
  frame: FrameLength,
  fragment: FragmentLength,
  base: Base,
  is_nested: Bool,
) {
  recipe = numbered(frame, fragment, base, is_nested)
  expect finding_for(recipe, :depth, 4096, Cap {}, length => {
    Cost { work: length, depth: recipe.repeats_within(length) }
  }) is not none

  enough = max(2 * recipe.length(limit), 128)
  for max_length in [4096, enough] {
    found = finding_for(recipe, :depth, max_length, Cap {}, length => {
      Cost { work: length, depth: min(recipe.repeats_within(length), limit) }
    }) else continue

    expect found.measurements.count(run => run.depth == limit) < 2 and max_length < enough
  }
}
