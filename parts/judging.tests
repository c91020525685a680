import /routines
import ./costs { Cost, Limit }
import ./growth { finished }
import ./measuring { Budget }

type Room = Int where 1 <= it <= 5000
type FragmentLength = Int where 1 <= it <= 8
type FrameLength = Int where 0 <= it <= 20
type LongFrameLength = Int where 21 <= it <= 1023
type AnyFrameLength = Int where 0 <= it <= 1023
type NestingLimit = Int where 1 <= it <= 999
type InputLimit = Int where 256 <= it <= 5000

fn shaped(frame: Int, fragment: Int) -> Recipe<u8> {
  Recipe { prefix: List.filled(frame, 'p'), opener: List.filled(fragment, 'o') }
}

// Measures a recipe in full, on a routine whose cost depends only on the input's length.
fn measured(
  recipe: Recipe<u8>,
  max_length: Limit,
  cap: Cap,
  cost_at: fn(Int) -> Cost,
) -> Series<u8> {
  var series = Series.new(recipe, max_length), budget = Budget.new(cap, 100)
  while series.advance(edit budget, (input, _) => {
    cost = cost_at(input.size)
    Cost { work: min(cost.work, cap.work), depth: min(cost.depth, cap.depth) }
  }) {}

  expect series.is_complete()
  series
}

fn finding_for(
  recipe: Recipe<u8>,
  metric: Metric,
  max_length: Limit,
  cap: Cap,
  cost_at: fn(Int) -> Cost,
) -> Finding<u8>? {
  Judge { cap }.finding_for(measured(recipe, max_length, cap, cost_at), metric)
}

test "work that's in proportion isn't blamed, wherever its lumps fall" (
  room: Room,
  frame: FrameLength,
  max_length: InputLimit,
  fixed_cost: u16,
  is_frame_free: Bool,
  has_end_mark: Bool,
) {
  for fragment in 1..=8 {
    // The smaller caps stop the runs early, and often in the middle of a lump.
    for allowance in [1000, 3 * room + 1000, 1_000_000] {
      cap = Cap { work: fixed_cost + allowance }
      found = finding_for(shaped(frame, fragment), :work, max_length, cap, length => {
        read = if is_frame_free { length - frame } else { length }
        stored = if has_end_mark { read + 1 } else { read }
        Cost { work: fixed_cost + read + routines.copying(stored, room) }
      })

      expect found is none
    }
  }
}

test "lumps aren't blamed behind the longest frames" (room: Room, frame: LongFrameLength) {
  for fragment in 1..=8 {
    for free in [0, Int(frame)] {
      found = finding_for(shaped(frame, fragment), :work, 4096, Cap {}, length => {
        Cost { work: length - free + routines.copying(length - free, room) }
      })

      expect found is none
    }
  }
}

test "lumps aren't blamed when one doubling holds two of them" {
  expect finding_for(shaped(301, 7), :work, 4096, Cap {}, length => {
    Cost { work: length - 301 + routines.copying(length - 301, 466) }
  }) is none
}

type Fault =
  | squared
  | faintly_squared   // This stays under 3 steps a token.
  | steeply_squared   // This hits the cap within a few runs.
  | squared_late      // Short inputs take a fast path.
  | squared_in_lumps  // A buffer grows by 100 tokens at a time.
  | root
  | root_in_lumps
  | jump

fn Fault.work(self, length: Int) -> Int {
  match self {
    :squared => length * length
    :faintly_squared => length + length * length / 3000
    :steeply_squared => 100 * length * length
    :squared_late => if length <= 1100 { length } else { length * length / 100 }
    :squared_in_lumps => length + 50 * (length / 100) * (length / 100 + 1)
    :root => length.pow(3).isqrt()
    :root_in_lumps => length * length.isqrt()
    :jump => if length <= 3000 { 50 * length } else { 1_000_000 }
  }
}

test "work that really grows is blamed" (frame: FrameLength, fragment: FragmentLength) {
  for fault in Fault.all {
    found = finding_for(shaped(frame, fragment), :work, 4096, Cap {}, length => {
      Cost { work: fault.work(length) }
    })

    expect found is not none
  }
}

// The work of refusing an input, either at once or after reading it.
fn refusal(length: Int, reads_it_first: Bool) -> Int {
  if reads_it_first { length } else { 1 }
}

type Accepted = Int where 400 <= it <= 4096

test "quadratic work that shorter runs show is blamed, whichever longer ones are refused" (
  always_accepted: Accepted,
  refused_lengths: u64,  // This has a bit for each remainder.
  reads_it_first: Bool,
  frame: FrameLength,
  fragment: FragmentLength,
  max_length: InputLimit,
) {
  for refused in [refused_lengths, ~u64(0)] {
    found = finding_for(shaped(frame, fragment), :work, max_length, Cap {}, length => {
      is_refused = length > always_accepted and (refused >> (length % 61)) & 1 == 1
      Cost { work: if is_refused { refusal(length, reads_it_first) } else { length * length / 4 } }
    })

    expect found is not none
  }
}

test "lumps aren't blamed behind a limit on size, however few runs it accepts" (
  room: Room,
  reads_it_first: Bool,
  frame: FrameLength,
  fragment: FragmentLength,
) {
  for limit in [30, 60, 120, 250, 500, 1000, 2000, 4000] {
    found = finding_for(shaped(frame, fragment), :work, 4096, Cap {}, length => {
      if length > limit { return Cost { work: refusal(length, reads_it_first) } }
      Cost { work: length + routines.copying(length, room % limit + 1) }
    })

    expect found is none
  }
}

// The second pass takes up to 3 steps a token, in eighths.
type Eighths = Int where 1 <= it <= 24

test "a linear second pass isn't blamed, whichever runs it's made in" (
  eighths: Eighths,
  frame: AnyFrameLength,
  fragment: FragmentLength,
) {
  recipe = shaped(frame, fragment)
  lengths = measured(recipe, 4096, Cap {}, _ => Cost { work: 1 }).finished.map(run => run.length)

  // This is what screening learns from the recipes that are valid at every size.
  ordinary = Ordinary { work_per_token: 1.0 + F64(eighths) / 8.0 }
  for valid_runs in 0..64 {
    series = measured(recipe, 4096, Cap {}, length => {
      index = lengths.find(length) else panic("the cost doesn't change the sizes")
      is_valid = (valid_runs >> (index % 6)) & 1 == 1
      Cost { work: length + if is_valid { eighths * length / 8 } else { 0 } }
    })

    expect Judge { cap: Cap {}, ordinary }.finding_for(series, :work) is none
  }
}

type Percent = Int where 0 <= it <= 300

test "work that grows is blamed behind a fixed cost of up to three times as much" (
  percent: Percent,
  frame: FrameLength,
  fragment: FragmentLength,
) {
  for fault in Fault.all {
    fixed_cost = percent * min(fault.work(4000), 1_000_000) / 100
    cap = Cap { work: fixed_cost + 1_000_000 }
    found = finding_for(shaped(frame, fragment), :work, 4096, cap, length => {
      Cost { work: fixed_cost + fault.work(length) }
    })

    expect found is not none
  }
}

test "growth that reaches the cap is blamed behind any fixed cost" (
  fixed_cost: u32,
  frame: FrameLength,
  fragment: FragmentLength,
) {
  recipe = shaped(frame, fragment)
  cap = Cap { work: Int(fixed_cost) + 100_000, depth: Int(fixed_cost) + 100 }
  for fault in [Fault.squared, :root, :squared_late] {
    expect finding_for(recipe, :work, 4096, cap, length => {
      Cost { work: fixed_cost + fault.work(length) }
    }) is not none
  }

  expect finding_for(recipe, :depth, 4096, cap, length => {
    Cost { work: length, depth: fixed_cost + (length - frame) / fragment }
  }) is not none
}

test "growth is blamed even if the cap leaves it only a few runs" {
  recipe = shaped(0, 1)
  expect finding_for(recipe, :work, 4096, Cap {}, n => Cost { work: 5000 * n * n }) is not none
  expect finding_for(recipe, :work, 4096, Cap { work: 1000 }, n => Cost { work: 1 << n })
    is not none
}

type Factor = Int where 2 <= it <= 100  // Each step multiplies an exponential by this.
type RepeatsAStep = Int where 1 <= it <= 4
type Multiplier = Int where 1 <= it <= 100

// One finished run and a lower bound fit any growth, as README.md says.
test "exponential work is blamed, however steep it is and wherever it meets the cap" (
  factor: Factor,
  multiplier: Multiplier,
  repeats_a_step: RepeatsAStep,
  frame: AnyFrameLength,
) {
  for fragment in 1..=8 {
    series = measured(shaped(frame, fragment), 4096, Cap {}, length => {
      steps = (length - frame) / fragment / repeats_a_step
      Cost { work: length + multiplier * min(factor.checked_pow(steps) else 1_000_000, 1_000_000) }
    })

    expect Judge { cap: Cap {} }.finding_for(series, :work) is not none or series.finished.size == 1
  }
}

type Repeats = Int where 1 <= it <= 20

test "linear work isn't blamed once a run has finished, wherever it meets the cap" (
  rate: u16,
  fixed_cost: u16,
  frame: AnyFrameLength,
  fitting: Repeats,
  spare_work: u16,
) {
  for fragment in 1..=8 {
    for prefix in [Int(frame), frame % 8] {
      work_a_repeat = fragment + rate
      work = fixed_cost + prefix + fitting * work_a_repeat + spare_work % work_a_repeat + 1
      expect finding_for(shaped(prefix, fragment), :work, 4096, Cap { work }, length => {
        Cost { work: fixed_cost + length + rate * ((length - prefix) / fragment) }
      }) is none
    }
  }
}

test "a jump to the cap is blamed from one finished run that was far below it" (
  frame: AnyFrameLength,
  fragment: FragmentLength,
  first_work: u16,
) {
  recipe = shaped(frame, fragment)
  found = finding_for(recipe, :work, 4096, Cap {}, length => {
    Cost { work: if length <= max(recipe.length(1), 8) { first_work } else { 1_000_000 } }
  })

  expect found?.measurements.count(run => not run.is_lower_bound) == 1
}

type LevelsARepeat = Int where 1 <= it <= 30

test "depth with no limit is blamed, wherever it meets the cap" (
  levels: LevelsARepeat,
  limit: NestingLimit,
  frame: FrameLength,
) {
  cap = Cap { depth: limit }
  series = measured(shaped(frame, 1), 4096, cap, length => {
    Cost { work: length, depth: levels * (length - frame) }
  })

  expect Judge { cap }.finding_for(series, :depth) is not none or series.finished.size == 1
}

test "growth is blamed even if the longest input leaves it little room" {
  (frame, max_length) = each((0, 32), (0, 36), (0, 64), (600, 4096), (1022, 4096), (1023, 4096))
  for fault in [Fault.squared, :root] {
    found = finding_for(shaped(frame, 1), :work, max_length, Cap { work: 100_000_000 }, length => {
      Cost { work: fault.work(length) }
    })

    expect found is not none
  }
}

test "depth isn't blamed once two runs have met its limit, and twice their length is enough" (
  limit: NestingLimit,
  frame: FrameLength,
  fragment: FragmentLength,
  extra_repeats: u8,
) {
  recipe = shaped(frame, fragment)
  enough = max(2 * recipe.length(limit), 128)
  for max_length in [4096, max(recipe.length(limit + extra_repeats), 128), enough] {
    // The smaller cap stops the runs for their work, soon after they meet the limit.
    for cap in [Cap {}, Cap { work: recipe.length(limit + extra_repeats) }] {
      found = finding_for(recipe, :depth, max_length, cap, length => {
        Cost { work: length, depth: min((length - frame) / fragment, limit) }
      }) else continue

      expect found.measurements.count(run => not run.is_lower_bound and run.depth == limit) < 2
      expect max_length < enough or found.measurements.any(run => run.is_lower_bound)
    }
  }
}

test "depth with no limit is blamed, even if the last runs are less than a level apart" {
  (max_length, cap) =
    each((4096, Cap {}), (4097, Cap {}), (4099, Cap {}), (4096, Cap { work: 1060 }))
  for tokens_a_level in [1, 3, 10, 100] {
    found = finding_for(shaped(0, 1), :depth, max_length, cap, length => {
      Cost { work: length, depth: length / tokens_a_level }
    })

    expect found is not none
  }
}

type Parts = Int where 2 <= it <= 16
type CallsALevel = Int where 1 <= it <= 8

test "a balanced tree isn't blamed, whatever its frame holds and however many calls a level takes" (
  parts: Parts,
  calls: CallsALevel,
  start: u8,
  frame: AnyFrameLength,
  items_in_frame: u16,
  spare_length: u16,
) {
  for fragment in 1..=8 {
    max_length = 4 * frame + 512 + spare_length % 4096
    for items_a_repeat in [1, fragment] {
      // The smaller cap stops the runs for their work.
      for cap in [Cap {}, Cap { work: max_length / 2 }] {
        found = finding_for(shaped(frame, fragment), :depth, max_length, cap, length => {
          items = items_in_frame % (frame + 1) + items_a_repeat * (length - frame) / fragment
          Cost { work: length, depth: start + calls * routines.splits(items, parts) }
        })

        expect found is none
      }
    }
  }
}

test "two trees, one in the other, aren't blamed if there's room for them to be tall" (
  frame: AnyFrameLength,
  fragment: FragmentLength,
  items_in_frame: (u16, u16),
) {
  expect finding_for(shaped(frame, fragment), :depth, 4096, Cap {}, length => {
    repeats = (length - frame) / fragment
    outer = routines.splits(items_in_frame.0 % (frame + 1) + repeats, 2)
    Cost {
      work: length,
      depth: outer + routines.splits(items_in_frame.1 % (frame + 1) + repeats, 2),
    }
  }) is none
}

type RepeatsALevel = Int where 1 <= it <= 20

test "depth that gains a level every few repeats isn't taken for a tree's" (
  repeats_a_level: RepeatsALevel,
  calls: CallsALevel,
  frame: AnyFrameLength,
  fragment: FragmentLength,
) {
  expect finding_for(shaped(frame, fragment), :depth, 4096, Cap {}, length => {
    Cost { work: length, depth: (length - frame) / fragment / repeats_a_level }
  }) is not none

  // With a level for each repeat, the least room is enough.
  expect finding_for(shaped(frame, fragment), :depth, 4 * (frame + 8), Cap {}, length => {
    Cost { work: length, depth: calls * (length - frame) / fragment }
  }) is not none
}

test "a limit shows across several runs that are each less than a level apart" {
  found = finding_for(shaped(0, 1), :depth, 4096, Cap { work: 1000 }, length => {
    Cost { work: length, depth: min(length / 50, 15) }
  })

  expect found is none
}

test "a run that hit the cap can show that depth rose, but not that it stopped" {
  recipe = shaped(0, 1)
  jump = finding_for(recipe, :depth, 4096, Cap {}, length => {
    Cost { work: length, depth: if length > 3000 { 1000 } else { min(length, 20) } }
  })

  expect jump is not none

  // This one uses up its work in a first pass, before it has gone any deeper.
  cut_short = finding_for(recipe, :depth, 4096, Cap { work: 500 }, length => {
    Cost { work: length, depth: if length >= 500 { 0 } else { length } }
  })

  expect cut_short is not none
}

type Base = Int where 2 <= it <= 36

// Its digits are the bytes below `base`. A second number needs a second token.
fn numbered(frame: Int, fragment: Int, base: Base, is_nested: Bool) -> Recipe<u8> {
  Recipe {
    ..shaped(frame, fragment),
    closer: if is_nested { "c" } else { "" },
    opener_number_at: 0,
    closer_number_at: if is_nested { 0 } else { none },
    digits: List.filled_by(base, digit => u8(digit)),
  }
}

// Judges the work of a routine whose cost depends on the input's length and its repeats.
fn numbered_finding(
  recipe: Recipe<u8>,
  max_length: Limit,
  work_at: fn(Int, Int) -> Int,
) -> Finding<u8>? {
  finding_for(recipe, :work, max_length, Cap {}, length => {
    Cost { work: work_at(length, recipe.repeats_within(length)) }
  })
}

fn is_blamed_for_dear_digits(recipe: Recipe<u8>, max_length: Limit, extra: Int) -> Bool {
  numbered_finding(recipe, max_length, (length, repeats) => {
    length + extra * (length - recipe.frame_length() - repeats * recipe.fragment_length())
  }) is not none
}

test "digits that are dear aren't blamed for making up more of a longer input" {
  (frame, fragment, base, max_length) =
    each((1000, 6, 16, 4096), (1000, 8, 2, 4096), (25, 8, 4, 256))
  expect not is_blamed_for_dear_digits(numbered(frame, fragment, Base(base), false), max_length, 99)
}

test "dear digits aren't blamed in any base, however little room there is" (
  base: Base,
  frame: AnyFrameLength,
  is_nested: Bool,
  extra: u8,
  spare_length: u16,
) {
  for fragment in 1..=8 {
    max_length = 4 * (frame + fragment + 8) + spare_length % 4096
    expect not is_blamed_for_dear_digits(
      numbered(frame, fragment, base, is_nested),
      max_length,
      extra,
    )
  }
}

test "work that really grows is blamed in a numbered recipe" (
  base: Base,
  frame: FrameLength,
  fragment: FragmentLength,
  is_nested: Bool,
) {
  recipe = numbered(frame, fragment, base, is_nested)
  for fault in Fault.all {
    expect numbered_finding(recipe, 4096, (length, _) => fault.work(length)) is not none
  }

  expect numbered_finding(recipe, 4096, (length, n) => length + n * n / 2) is not none
  expect numbered_finding(recipe, 4096, (length, n) => length + (1 << min(n, 20))) is not none
}

test "a buffer isn't blamed because numbered runs fall just short of doubling" {
  (frame, base, room) = each((1, 22, 97), (7, 2, 118))
  recipe = numbered(frame, 1, Base(base), false)
  expect numbered_finding(recipe, 4096, (length, _) => length + routines.copying(length, room))
    is none
}

test "lumps aren't blamed in a numbered recipe, wherever they fall" (
  room: Room,
  frame: FrameLength,
  long_frame: LongFrameLength,
  max_length: InputLimit,
  base: Base,
  is_nested: Bool,
) {
  for fragment in 1..=8 {
    for (prefix, longest) in [(Int(frame), Int(max_length)), (Int(long_frame), 4096)] {
      for free in [0, prefix] {
        found = numbered_finding(
          numbered(prefix, fragment, base, is_nested),
          longest,
          (length, _) => { length - free + routines.copying(length - free, room) },
        )

        expect found is none
      }
    }
  }
}

test "work that's exponential in the numbered repeats is blamed, wherever it meets the cap" (
  factor: Factor,
  multiplier: Multiplier,
  repeats_a_step: RepeatsAStep,
  frame: AnyFrameLength,
  base: Base,
  is_nested: Bool,
) {
  for fragment in 1..=8 {
    recipe = numbered(frame, fragment, base, is_nested)
    series = measured(recipe, 4096, Cap {}, length => {
      steps = recipe.repeats_within(length) / repeats_a_step
      Cost { work: length + multiplier * min(factor.checked_pow(steps) else 1_000_000, 1_000_000) }
    })

    expect Judge { cap: Cap {} }.finding_for(series, :work) is not none or series.finished.size == 1
  }
}

test "a numbered recipe's depth is blamed if it has no limit, and not once two runs have met one" (
  limit: NestingLimit,
  frame: FrameLength,
  fragment: FragmentLength,
  base: Base,
  is_nested: Bool,
) {
  recipe = numbered(frame, fragment, base, is_nested)
  expect finding_for(recipe, :depth, 4096, Cap {}, length => {
    Cost { work: length, depth: recipe.repeats_within(length) }
  }) is not none

  enough = max(2 * recipe.length(limit), 128)
  for max_length in [4096, enough] {
    found = finding_for(recipe, :depth, max_length, Cap {}, length => {
      Cost { work: length, depth: min(recipe.repeats_within(length), limit) }
    }) else continue

    expect found.measurements.count(run => run.depth == limit) < 2 and max_length < enough
  }
}

type Width = Int where 1 <= it <= 12

fn filled(frame: Int, fragment: Int, base: Base, is_nested: Bool, width: Int) -> Recipe<u8> {
  Recipe { ..numbered(frame, fragment, base, is_nested), width: Limit(width) }
}

test "lumps aren't blamed with a width, however few numbers it has" (
  room: Room,
  frame: FrameLength,
  long_frame: LongFrameLength,
  fragment: FragmentLength,
  base: Base,
  is_nested: Bool,
) {
  for width in 1..=6 {
    for prefix in [Int(frame), long_frame / 10, min(long_frame, 1000)] {
      for free in [0, prefix] {
        recipe = filled(prefix, fragment, base, is_nested, width)
        expect numbered_finding(recipe, 4096, (length, _) => {
          length - free + routines.copying(length - free, room)
        }) is none
      }
    }
  }
}

test "dear digits aren't blamed with a width, even if its filling or all zeros are cheap" (
  base: Base,
  frame: AnyFrameLength,
  width: Width,
  is_nested: Bool,
  extra: u8,
) {
  for fragment in 1..=8 {
    recipe = filled(frame, fragment, base, is_nested, width)
    max_length = max(4 * recipe.length(1), 4096)
    expect not is_blamed_for_dear_digits(recipe, max_length, extra)
    expect numbered_finding(recipe, max_length, (length, repeats) => {
      length + extra * List.filled_by(repeats, number => number.to_radix(base, 1).size).sum()
    }) is none

    expect numbered_finding(recipe, max_length, (length, repeats) => {
      length + extra * recipe.expand(repeats).count(byte => 0 < byte < base)
    }) is none
  }
}

test "work and depth that really grow are blamed with a width that has numbers enough" (
  base: Base,
  frame: FrameLength,
  fragment: FragmentLength,
  width: Width,
  is_nested: Bool,
) {
  recipe = filled(frame, fragment, base, is_nested, max(width, 1000.to_radix(base, 1).size))
  for fault in Fault.all {
    expect numbered_finding(recipe, 4096, (length, _) => fault.work(length)) is not none
  }

  expect numbered_finding(recipe, 4096, (length, n) => length + n * n) is not none
  expect finding_for(recipe, :depth, 4096, Cap {}, length => {
    Cost { work: length, depth: recipe.repeats_within(length) }
  }) is not none
}

test "steep growth that soon hits the cap isn't taken for digits that replace the filling" {
  recipe = each(filled(15, 5, 2, false, 10), filled(0, 1, 6, false, 8), filled(20, 4, 6, false, 4))
  expect numbered_finding(recipe, 4096, (length, _) => 100 * length * length) is not none
}

test "work is blamed when the numbers run out, if five runs made the input four times as long" {
  // Each repeat has two tokens.
  (frame, base, is_blamed) =
    each((0, 16, true), (0, 15, false), (10, 19, true), (10, 18, false), (0, 2, false))
  found = numbered_finding(filled(frame, 1, Base(base), false, 1), 4096, (length, n) => {
    length + n * n
  })

  expect found?.largest_within_budget?.repeats == if is_blamed { base } else { none }
}

test "depth isn't blamed when the numbers run out, but it is if it hits the cap first" {
  recipe = filled(0, 1, 10, false, 2)
  (limit, is_blamed) = each((101, false), (100, true))
  found = finding_for(recipe, :depth, 4096, Cap { depth: Limit(limit) }, length => {
    Cost { work: length, depth: recipe.repeats_within(length) }
  })

  expect (found is not none) == is_blamed
}

test "the same lengths and costs are judged the same, however many repeats they took" (
  steps: List<(u8, u16, u8, u16)>,
  is_last_capped: Bool,
) {
  var runs = [finished(1, 0)].list(), recounted = [finished(1, 0)].list()
  for index, (gap, work, depth, repeats) in steps {
    last = runs[runs.size - 1]
    run = Measurement {
      ..finished(last.length + gap + 1, last.work + work),
      depth,
      is_lower_bound: is_last_capped and index == steps.size - 1,
    }

    runs.push(run)
    recounted.push(Measurement { ..run, repeats })
  }

  for metric in Metric.all {
    expect growth.estimate(runs, metric) == growth.estimate(recounted, metric)
    expect growth.promise(runs, metric) == growth.promise(recounted, metric)
    expect growth.cost_per_token(runs, metric) == growth.cost_per_token(recounted, metric)
  }

  expect depth_has_stopped_rising(runs) == depth_has_stopped_rising(recounted)
  if runs.size >= 2 { expect may_be_lumps(runs, 1) == may_be_lumps(recounted, 1) }
}
