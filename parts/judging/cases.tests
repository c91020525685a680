// What the tests in this folder share. Each measures one recipe in full, and judges its runs.

import /parts/costs { Cap, Cost, Limit }
import /parts/growth { Metric }
import /parts/judging { Judge }
import /parts/measuring { Budget, Series }
import /parts/recipes { Recipe }
import /parts/reports { Finding }

pub type Room = Int where 1 <= it <= 5000
pub type FragmentLength = Int where 1 <= it <= 8
pub type FrameLength = Int where 0 <= it <= 20
pub type LongFrameLength = Int where 21 <= it <= 1023
pub type AnyFrameLength = Int where 0 <= it <= 1023
pub type NestingLimit = Int where 1 <= it <= 999
pub type InputLimit = Int where 256 <= it <= 5000
pub type Base = Int where 2 <= it <= 36
pub type Width = Int where 1 <= it <= 12

pub fn shaped(frame: Int, fragment: Int) -> Recipe<u8> {
  Recipe { prefix: List.filled(frame, 'p'), opener: List.filled(fragment, 'o') }
}

// Its digits are the bytes below `base`. A second number needs a second token.
pub fn numbered(frame: Int, fragment: Int, base: Base, is_nested: Bool) -> Recipe<u8> {
  Recipe {
    ..shaped(frame, fragment),
    closer: if is_nested { "c" } else { "" },
    opener_number_at: 0,
    closer_number_at: if is_nested { 0 } else { none },
    digits: List.filled_by(base, digit => u8(digit)),
  }
}

pub fn filled(frame: Int, fragment: Int, base: Base, is_nested: Bool, width: Int) -> Recipe<u8> {
  Recipe { ..numbered(frame, fragment, base, is_nested), width: Limit(width) }
}

// Measures a recipe in full, on a routine whose cost depends only on the input's length.
pub fn measured(
  recipe: Recipe<u8>,
  max_length: Limit,
  cap: Cap,
  cost_at: fn(Int) -> Cost,
) -> Series<u8> {
  var series = Series.new(recipe, max_length), budget = Budget.new(cap, 100)
  while series.advance(edit budget, (input, _) => {
    cost = cost_at(input.size)
    Cost { work: min(cost.work, cap.work), depth: min(cost.depth, cap.depth) }
  }) {}

  expect series.is_complete()
  series
}

pub fn finding_for(
  recipe: Recipe<u8>,
  metric: Metric,
  max_length: Limit,
  cap: Cap,
  cost_at: fn(Int) -> Cost,
) -> Finding<u8>? {
  Judge { cap }.finding_for(measured(recipe, max_length, cap, cost_at), metric)
}

// Judges the work of a routine whose cost depends on the input's length and its repeats.
pub fn numbered_finding(
  recipe: Recipe<u8>,
  max_length: Limit,
  work_at: fn(Int, Int) -> Int,
) -> Finding<u8>? {
  finding_for(recipe, :work, max_length, Cap {}, length => {
    Cost { work: work_at(length, recipe.repeats_within(length)) }
  })
}

pub type Fault =
  | squared
  | faintly_squared   // This stays under 3 steps a token.
  | steeply_squared   // This hits the cap within a few runs.
  | squared_late      // Short inputs take a fast path.
  | squared_in_lumps  // A buffer grows by 100 tokens at a time.
  | root
  | root_in_lumps
  | jump

pub fn Fault.work(self, length: Int) -> Int {
  match self {
    :squared => length * length
    :faintly_squared => length + length * length / 3000
    :steeply_squared => 100 * length * length
    :squared_late => if length <= 1100 { length } else { length * length / 100 }
    :squared_in_lumps => length + 50 * (length / 100) * (length / 100 + 1)
    :root => length.pow(3).isqrt()
    :root_in_lumps => length * length.isqrt()
    :jump => if length <= 3000 { 50 * length } else { 1_000_000 }
  }
}
