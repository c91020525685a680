// Measures one recipe at several sizes. This is the only module that calls the user's function, and
// the only one that can record a run.

import ./costs { Cap, Cost, Limit }
import ./recipes { Recipe }

// Shorter inputs say little about growth, so a series starts at about this many tokens.
pub const starting_length = 8

// A series closes in on the cap until what's untested is at most a sixteenth of the repeats.
const closeness = 16

// It takes three runs to see a curve bend, so screening gives each candidate that many.
pub const screening_runs = 3

// It takes five finished runs to tell growth from lumps of work.
pub const enough_runs = 5
const fewest_steps = enough_runs - 1

// One run of the input `recipe.expand(repeats)`, which has `length` tokens.
pub data Measurement {
  repeats: Size,
  length: Size,
  work: Size,
  depth: Size,
  is_lower_bound: Bool,  // The run hit the cap, so a whole run would cost at least this much.
}

// The cap and the trials that all of a search's series share.
pub type Budget { pub readonly cap: Cap, pub readonly trials_left: Size }

pub fn Budget.new(cap: Cap, trials: Size) -> Budget { Budget { cap, trials_left: trials } }

// Each new run falls between the largest that finished and the smallest that hit the cap. So the
// finished runs are in rising order, and the capped ones in falling order.
pub type Series<Token: Owned + Copy + Key> {
  pub readonly recipe: Recipe<Token>,
  pub readonly max_length: Limit,
  pub readonly finished: List<Measurement>,
  pub readonly capped: List<Measurement>,
  next: Size?,  // The repeats for the next run, if there's a size left that's worth one.
}
  claim @recipe.opener.size > 0
  claim every run in @finished {
    not run.is_lower_bound and run.length == @recipe.input(run.repeats).size
  }
  claim every run in @capped {
    run.is_lower_bound and run.length == @recipe.input(run.repeats).size
  }
  claim every run in @finished { run.repeats <= @finished[@finished.size - 1].repeats }
  claim every run in @capped { run.repeats >= @capped[@capped.size - 1].repeats }
  claim every run in @capped {
    run.length <= @max_length and @recipe.has_numbers_for(run.repeats)
  }
  claim if @next is some(repeats) { @may_run(repeats) }

spec fn Series.may_run(self, repeats: Int) -> Bool {
  @recipe.input(repeats).size <= @max_length
    and @recipe.has_numbers_for(repeats)
    and (every run in @finished { run.repeats < repeats })
    and every run in @capped { repeats < run.repeats }
}

pub fn Series.new(take recipe: Recipe<Token>, max_length: Limit) -> Series<Token> {
  require recipe.opener.size > 0

  var series = Series { recipe, max_length, finished: [], capped: [], next: none }
  series.next = series.next_repeats()
  series
}

pub fn Series.run_count(self) -> Int { @finished.size + @capped.size }

// Every run, from the smallest to the largest.
pub fn Series.measurements(self) -> List<Measurement> { @finished + @capped.reversed() }

pub fn Series.largest_within_budget(self) -> Measurement? {
  claim (result is none) == @finished.is_empty()
  claim if result is some(largest) {
    @finished.has(largest)
      and not largest.is_lower_bound
      and every run in @finished { run.repeats <= largest.repeats }
  }

  @finished.last()
}

// Whether there's no size left that's worth a run.
pub fn Series.is_complete(self) -> Bool { @next is none }

// Whether it stopped short of both the cap and `max_length`, because its width has no more numbers.
pub fn Series.ran_out_of_numbers(self) -> Bool {
  largest = @finished.last() else return false
  @recipe.most_repeats() == largest.repeats and @recipe.length(largest.repeats + 1) <= @max_length
}

// Doubles the input's length until a run hits the cap, and then closes in on the cap from both
// sides. If there's too little room to double for `fewest_steps`, it takes equal steps instead.
fn Series.next_repeats(self) -> Size? {
  claim if result is some(next) { @may_run(next) }

  reached = @finished.last()?.repeats else 0
  if @capped.last() is some(smallest) {
    gap = smallest.repeats - reached
    proof recipes.input_grows(@recipe, reached + gap / 2, smallest.repeats)
    return if gap > max(1, reached / closeness) { reached + gap / 2 } else { none }
  }

  wanted = if @finished.last() is some(last) {
    2 * last.length
  } else {
    max(starting_length, @recipe.length(1))
  }

  repeats = if @finished.first() is some(first) and not @has_room_to_double(first) {
    @after_equal_step(first, reached)
  } else {
    @recipe.repeats_within(min(wanted, @max_length))
  }

  if repeats > reached { repeats } else { none }
}

// The steps are equal in length, so a numbered recipe's later ones have fewer repeats. They're
// rounded up, or three steps in a row could each catch one of a doubling buffer's lumps.
fn Series.after_equal_step(self, first: Measurement, reached: Size) -> Int {
  claim if result > 0 {
    @recipe.input(result).size <= @max_length and @recipe.has_numbers_for(result)
  }

  most = @recipe.repeats_within(@max_length)
  prove every fewer in 1..=most { @recipe.input(fewer).size <= @max_length } by {
    recipes.input_grows(@recipe, fewer, most)
  }

  if not @recipe.is_numbered() {
    return min(reached + (most - first.repeats).ceil_div(fewest_steps), most)
  }

  step = (@recipe.length(most) - first.length).ceil_div(fewest_steps)
  too_few = @recipe.repeats_within(first.length + @finished.size * step - 1)
  min(max(too_few, reached) + 1, most)
}

// Every step but the last is a whole doubling, and the last adds at least one repeat.
fn Series.has_room_to_double(self, first: Measurement) -> Bool {
  doubled = first.length * (1 << (fewest_steps - 1))
  repeats = @recipe.repeats_within(doubled)
  doubled + @recipe.repeat_length(repeats) <= @max_length and @recipe.has_numbers_for(repeats + 1)
}

// Measures the next size. Returns false if the series is complete, or there are no trials left.
pub fn Series.advance<Token: Owned + Copy + Key, E>(
  edit self,
  edit budget: Budget,
  measure: fn([Token], Cap) -> Cost fails E,
) -> Bool fails E {
  // A run that hit the cap is never repeated or enlarged.
  claim before run<Token>(recipe, repeats, _, _) {
    recipe == old @recipe and every earlier in old @capped { repeats < earlier.repeats }
  }

  claim before run<Token>(recipe, repeats, cap, _) {
    recipe.input(repeats).size <= old @max_length
      and recipe.has_numbers_for(repeats)
      and cap == old budget.cap
  }

  claim run.calls.size == old budget.trials_left - budget.trials_left
  claim if succeeds {
    run.calls.size == if result { 1 } else { 0 }
  }

  claim if succeeds {
    result == (old budget.trials_left > 0 and not (old self).is_complete())
  }

  // What's recorded is the one run that was made, and no earlier record changes.
  claim @recipe == old @recipe and @max_length == old @max_length and budget.cap == old budget.cap
  claim if succeeds and result {
    every run<Token>(_, _, _, _) returned measurement {
      if measurement.is_lower_bound {
        @finished == old @finished and @capped == old @capped + [measurement]
      } else {
        @capped == old @capped and @finished == old @finished + [measurement]
      }
    }
  } else {
    self == old self
  }

  repeats = @next else return false
  if budget.trials_left == 0 { return false }
  budget.trials_left -= 1
  measurement = run(@recipe, repeats, budget.cap, measure)
  @next = none
  if measurement.is_lower_bound { @capped.push(measurement) } else { @finished.push(measurement) }
  @next = @next_repeats()
  true
}

// Every call of the user's function goes through here, so that claims can speak of those calls.
// proved.stet proves that, and what this does with them. It's only public for that file's sake.
pub fn run<Token: Owned + Copy + Key, E>(
  recipe: Recipe<Token>,
  repeats: Size,
  cap: Cap,
  measure: fn([Token], Cap) -> Cost fails E,
) -> Measurement fails E {
  claim if succeeds {
    result.repeats == repeats and result.length == recipe.input(repeats).size
  }

  input = recipe.expand(repeats)
  cost = measure(input, cap)
  Measurement {
    repeats,
    length: input.size,
    work: cost.work,
    depth: cost.depth,
    is_lower_bound: cost.hits(cap),
  }
}
