// Work is judged rightly however soon it meets the cap.

import /parts/costs { Cap, Cost }
import /parts/judging { Judge }
import ./cases { AnyFrameLength, Base, FragmentLength, finding_for, measured, numbered, shaped }

test "growth is blamed even if the cap leaves it only a few runs" {
  recipe = shaped(0, 1)
  expect finding_for(recipe, :work, 4096, Cap {}, n => Cost { work: 5000 * n * n }) is not none
  expect finding_for(recipe, :work, 4096, Cap { work: 1000 }, n => Cost { work: 1 << n })
    is not none
}

type Factor = Int where 2 <= it <= 100  // Each step multiplies an exponential by this.
type RepeatsAStep = Int where 1 <= it <= 4
type Multiplier = Int where 1 <= it <= 100

// One finished run and a lower bound fit any growth, as LIMITS.md says.
test "exponential work is blamed, however steep it is and wherever it meets the cap" (
  factor: Factor,
  multiplier: Multiplier,
  repeats_a_step: RepeatsAStep,
  frame: AnyFrameLength,
) {
  for fragment in 1..=8 {
    series = measured(shaped(frame, fragment), 4096, Cap {}, length => {
      steps = (length - frame) / fragment / repeats_a_step
      Cost { work: length + multiplier * min(factor.checked_pow(steps) else 1_000_000, 1_000_000) }
    })

    expect Judge { cap: Cap {} }.finding_for(series, :work) is not none or series.finished.size == 1
  }
}

test "work that's exponential in the numbered repeats is blamed, wherever it meets the cap" (
  factor: Factor,
  multiplier: Multiplier,
  repeats_a_step: RepeatsAStep,
  frame: AnyFrameLength,
  base: Base,
  is_nested: Bool,
) {
  for fragment in 1..=8 {
    recipe = numbered(frame, fragment, base, is_nested)
    series = measured(recipe, 4096, Cap {}, length => {
      steps = recipe.repeats_within(length) / repeats_a_step
      Cost { work: length + multiplier * min(factor.checked_pow(steps) else 1_000_000, 1_000_000) }
    })

    expect Judge { cap: Cap {} }.finding_for(series, :work) is not none or series.finished.size == 1
  }
}

type Repeats = Int where 1 <= it <= 20

test "linear work isn't blamed once a run has finished, wherever it meets the cap" (
  rate: u16,
  fixed_cost: u16,
  frame: AnyFrameLength,
  fitting: Repeats,
  spare_work: u16,
) {
  for fragment in 1..=8 {
    for prefix in [Int(frame), frame % 8] {
      work_a_repeat = fragment + rate
      work = fixed_cost + prefix + fitting * work_a_repeat + spare_work % work_a_repeat + 1
      expect finding_for(shaped(prefix, fragment), :work, 4096, Cap { work }, length => {
        Cost { work: fixed_cost + length + rate * ((length - prefix) / fragment) }
      }) is none
    }
  }
}

test "a jump to the cap is blamed from one finished run that was far below it" (
  frame: AnyFrameLength,
  fragment: FragmentLength,
  first_work: u16,
) {
  recipe = shaped(frame, fragment)
  found = finding_for(recipe, :work, 4096, Cap {}, length => {
    Cost { work: if length <= max(recipe.length(1), 8) { first_work } else { 1_000_000 } }
  })

  expect found?.measurements.count(run => not run.is_lower_bound) == 1
}
