// Generated routines, healthy and faulty, in searches that have far more recipes than follow-ups.
// There the order of the follow-ups can lose a fault that one recipe's runs would show.

import costly { Cap, Cost, Limit, Options, Recipe, Report }
import /helpers { blamed, repeats }
import /routines { Fault, count_of }

const sample = "let x = f(y, b) + 12;"

// This sample has ten times as many recipes as these options can follow up.
const crowded = Options { max_trials: 6000, max_misses: 40 }

type Place = Int where 0 <= it < sample.size
type Room = Int where 1 <= it <= 5000
type NestingLimit = Int where 0 <= it <= 200
type Lookahead = Int where 0 <= it <= 40

// A routine whose cost is in proportion, in all the ways that can look steep in small runs.
data Healthy {
  room: Room,  // Its buffer doubles from this size.
  has_end_mark: Bool,
  nesting_limit: NestingLimit,
  opener: Place,         // The token that takes it a level deeper.
  lookahead: Lookahead,  // Each space is compared with up to this many others.
}

fn Healthy.cost(self, input: [u8]) -> Cost {
  stored = if @has_end_mark { input.size + 1 } else { input.size }
  spaces = count_of(input, ' ')
  Cost {
    work: input.size + routines.copying(stored, @room) + spaces * min(spaces, @lookahead),
    depth: min(count_of(input, sample[@opener]), @nesting_limit),
  }
}

fn search_for(
  cost_of: fn([u8]) -> Cost,
  digits: [u8] = [],
  options: Options = crowded,
  width: Limit? = none,
) -> Report<u8> {
  costly.search<u8>([copy sample.bytes], (input, cap) => {
    cost = cost_of(input)
    Cost { work: min(cost.work, cap.work), depth: min(cost.depth, cap.depth) }
  }, options, digits, width)
}

test "a routine whose cost is in proportion gets no findings" (healthy: Healthy) {
  set_time_limit(120s)
  report = search_for(input => healthy.cost(input))
  expect report.findings.is_empty()
  expect report.recipes_left_small > 0 and not report.ran_out_of_trials
}

type Group = Int where 2 <= it <= 8
type Rate = Int where 1 <= it <= 50
type FanOut = Int where 2 <= it <= 100

// A routine that's in proportion too, but only does most of its work on inputs that it accepts.
data Choosy {
  group: Group,  // It accepts a length that's a multiple of this, or else a count of spaces.
  counts_spaces: Bool,
  reads_all_first: Bool,
  set_up: u16,
  rate: Rate,
  fan_out: FanOut,  // It puts the tokens in a tree, with this many under each node.
}

fn Choosy.cost(self, input: [u8]) -> Cost {
  count = if @counts_spaces { count_of(input, ' ') } else { input.size }
  checking = if @reads_all_first { input.size } else { 1 }
  if count % @group != 0 { return Cost { work: checking } }
  Cost {
    work: checking + @set_up + @rate * input.size,
    depth: routines.levels(input.size, @fan_out),
  }
}

test "a routine that only accepts some sizes gets no findings" (choosy: Choosy) {
  set_time_limit(120s)
  expect search_for(input => choosy.cost(input)).findings.is_empty()
}

type LateStart = Int where 1 <= it <= 4000

test "growth that starts late is still found, however few of the runs show it" (
  start: LateStart,
  is_deep: Bool,
) {
  set_time_limit(120s)
  report = search_for(input => {
    count = count_of(input, 'b')
    late = if count > start { count } else { 0 }
    if is_deep { return Cost { work: input.size, depth: 5 + late / 10 } }
    Cost { work: 3 * input.size + late * late / 50 }
  })

  expect not report.findings.is_empty()
}

test "a fault is found behind any healthy cost, and nothing else is blamed" (
  healthy: Healthy,
  fault: Fault,
  place: Place,
) {
  set_time_limit(120s)
  token = sample[place]
  report = search_for(input => {
    fault.add_to(healthy.cost(input), count_of(input, token), crowded.cap)
  })

  expect report.findings.first()?.metric == fault.metric
  expect blamed(report).all(recipe => repeats(recipe, token))
}

type SizeLimit = Int where 200 <= it <= 5000
type Doublings = Int where 0 <= it <= 4

// The inputs that a routine accepts, and what it spends on the others.
data Refusal { limit: SizeLimit, block: Int, reads_all_first: Bool }

fn Refusal.or_else(self, input: [u8], cost: Cost) -> Cost {
  if input.size <= @limit and input.size % @block == 0 { return cost }
  Cost { work: if @reads_all_first { input.size } else { 1 } }
}

// Only accepted runs can show a fault. Lengths double, so they come to a multiple of each of these
// blocks, and the limit leaves room for three more runs from there.
test "work that grows is found whatever sizes are refused, and nothing else is blamed" (
  limit: SizeLimit,
  doublings: Doublings,
  reads_all_first: Bool,
  place: Place,
) {
  set_time_limit(120s)
  block = 1 << doublings
  refusal = Refusal { limit: max(limit, 200 * block), block, reads_all_first }
  (fault, token) = (each(Fault.squared, :cubed), sample[place])
  report = search_for(input => {
    count = count_of(input, token)
    refusal.or_else(input, fault.add_to(Cost { work: input.size }, count, crowded.cap))
  })

  expect report.findings.first()?.metric == :work
  expect blamed(report).all(recipe => repeats(recipe, token))
}

test "a recipe doesn't lose its turn because its fifth run was refused" {
  refusal = Refusal { limit: 200, block: 3, reads_all_first: false }
  report = search_for(input => {
    refusal.or_else(input, Cost { work: input.size + count_of(input, '2').pow(2) })
  })

  expect report.findings.any(found => found.metric == :work and repeats(found.recipe, '2'))
}

// LIMITS.md says that work which levels off needs room to do so, within the limit.
test "a routine whose cost is in proportion gets no findings behind a limit on size" (
  healthy: Healthy,
  limit: SizeLimit,
  reads_all_first: Bool,
) {
  set_time_limit(120s)
  room = (limit / 16 - sample.size - 1) / crowded.max_fragment
  fitting = Healthy { ..healthy, lookahead: healthy.lookahead.clamp(0, max(room, 0)) }
  refusal = Refusal { limit, block: 1, reads_all_first }
  expect search_for(input => refusal.or_else(input, fitting.cost(input))).findings.is_empty()
}

type Base = Int where 2 <= it <= 26

// The sample has no capitals.
fn capitals(base: Base) -> List<u8> { List.filled_by(base, digit => 'A' + u8(digit)) }

// The search without digits takes most of `crowded`'s trials. The length is what LIMITS.md asks for
// to show a nesting limit of 200, which takes eight binary digits to write.
const crowded_with_digits = Options {
  ..crowded,
  max_trials: 12_000,
  max_length: 2 * (200 * (8 + 2 * 8) + sample.size + 1),
}

test "a routine whose cost is in proportion gets no findings with digits" (
  healthy: Healthy,
  choosy: Choosy,
  base: Base,
) {
  set_time_limit(120s)
  expect search_for(input => healthy.cost(input), capitals(base), crowded_with_digits).findings
    .is_empty()
  expect search_for(input => choosy.cost(input), capitals(base), crowded_with_digits).findings
    .is_empty()
}

// Counts the different runs of capitals that come straight after the token.
fn names_after(input: [u8], token: u8) -> Int {
  var names = Set<List<u8>>()
  for piece in input.split(token) {
    names.add(copy piece[..piece.find_where(byte => byte is not 'A'..='Z') else piece.size])
  }

  names.size
}

test "a fault that needs different names is found behind any healthy cost" (
  healthy: Healthy,
  place: Place,
  base: Base,
) {
  set_time_limit(120s)
  (fault, token) = (each(Fault.squared, :cubed, :deep), sample[place])
  report = search_for(input => {
    fault.add_to(healthy.cost(input), names_after(input, token), crowded.cap)
  }, capitals(base), crowded_with_digits)

  expect report.findings.first()?.metric == fault.metric
  for recipe in blamed(report) { expect recipe.is_numbered() and repeats(recipe, token) }
}

type Width = Int where 1 <= it <= 8

// LIMITS.md says that work which levels off needs numbers enough, so the lookahead is cut to fit.
test "a routine whose cost is in proportion gets no findings with a width" (
  healthy: Healthy,
  choosy: Choosy,
  base: Base,
  width: Width,
) {
  set_time_limit(120s)
  fitting = Healthy { ..healthy, lookahead: min(healthy.lookahead, base.pow(width) / 8) }
  expect search_for(
    input => fitting.cost(input),
    capitals(base),
    crowded_with_digits,
    width,
  ).findings.is_empty()
  expect search_for(
    input => choosy.cost(input),
    capitals(base),
    crowded_with_digits,
    width,
  ).findings.is_empty()
}

test "a fault that needs different names is found with a width that has numbers enough" (
  healthy: Healthy,
  place: Place,
  base: Base,
) {
  set_time_limit(120s)
  (fault, token) = (each(Fault.squared, :cubed, :deep), sample[place])
  width = Limit(4000.to_radix(base, 1).size)
  report = search_for(
    input => {
      fault.add_to(healthy.cost(input), names_after(input, token), crowded.cap)
    },
    capitals(base),
    crowded_with_digits,
    width,
  )

  expect report.findings.first()?.metric == fault.metric
  for recipe in blamed(report) { expect recipe.width == width and repeats(recipe, token) }
}

type HighLimit = Int where 1 <= it <= 999

test "no finding about depth has runs that show its limit" (limit: HighLimit, opener: Place) {
  set_time_limit(120s)
  report = search_for(input => {
    Cost { work: input.size, depth: min(count_of(input, sample[opener]), limit) }
  })

  for finding in report.findings {
    expect finding.metric == :depth
    expect finding.measurements.count(run => run.depth == limit) < 2
  }

  // LIMITS.md gives this length.
  if crowded.max_length >= 2 * (limit * crowded.max_fragment + sample.size + 1) {
    expect report.findings.is_empty()
  }
}
