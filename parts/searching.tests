// Generated searches, compared with a log of the calls that they made. A call doesn't say which
// recipe it's for, so these tests look inside the search for the recipes.

import /helpers { blamed }
import /routines { count_of }
import ./cuts { all_cuts, all_numbered_cuts, all_renamed_cuts }
import ./judging { Ordinary }

type Word = open | close | name | comma
type Sample = List<Word> where it.size <= 4
type Bits = List<Bool> where it.size <= 5
type Misses = Int where 1 <= it <= 150
type Width = Int where 1 <= it <= 6
type Trials = Int where 1 <= it <= 3000
type FragmentLength = Int where 1 <= it <= 4

// A routine that can be slow, deep or both. It may give up on long inputs, and on scattered shorter
// ones, so that a larger run can finish where a smaller one didn't. Names and commas are also the
// digits, so the work that takes both often needs numbers.
data Behavior { rate: u8, square: u8, patience: u8, scatter: u8, is_slow_on_lists: Bool }

fn Behavior.cost(self, input: [Word]) -> Cost {
  opens = count_of(input, :open)
  closes = count_of(input, :close)
  names = count_of(input, :name)
  listing = if @is_slow_on_lists { names * count_of(input, :comma) } else { 0 }
  Cost {
    work: @rate * input.size + @square * opens * closes + listing,
    depth: max(opens - closes, 0),
    was_stopped: (@patience > 0 and names > @patience)
      or (@scatter > 1 and input.size % @scatter == 0),
  }
}

data Setup {
  sample: Sample,
  behavior: Behavior,
  cap: (u16, u8),
  spare_length: u8,
  max_fragment: FragmentLength,
  max_trials: Trials,
  max_misses: Misses,
  width: Width?,  // This is for the searches that have digits.
}

fn Setup.samples(self) -> List<List<Word>> { [@sample, [:open, :close]] }

fn Setup.options(self) -> Options {
  Options {
    cap: Cap { work: Int(@cap.0) + 1, depth: Int(@cap.1) + 1 },
    max_length: Int(@spare_length) + 32 + 8 * (@width else 0),
    max_fragment: @max_fragment,
    max_trials: @max_trials,
    max_misses: @max_misses,
  }
}

fn Setup.hits_cap(self, input: [Word]) -> Bool {
  cost = @behavior.cost(input)
  cost.was_stopped or cost.work > @cap.0 or cost.depth > @cap.1
}

fn with_and_without_digits() -> List<Word> { each<List<Word>>([], [:name, :comma]) }

data Outcome {
  report: Report<Word>,
  all_series: List<Series<Word>>,
  ordinary: Ordinary,
  calls: List<List<Word>>,
  before_renaming: List<Series<Word>>,  // The series as they were before numbers replaced names.
}

// Returns the real search's report and calls, with the series that the same steps leave behind.
fn Setup.outcome(self, digits: [Word]) -> Outcome {
  width: Limit? = if digits.is_empty() { none } else { @width }
  var calls = List<List<Word>>()
  report = search<Word>(@samples(), (input, _) => {
    calls.push(copy input)
    @behavior.cost(input)
  }, @options(), digits, width)

  var opened = Search<Word>.new(@options(), width)
  var candidates = Candidates.new(@samples(), @max_fragment, :plain)
  opened.explore(edit candidates, (input, _) => @behavior.cost(input))
  if not digits.is_empty() {
    var numbered = Candidates.new(@samples(), @max_fragment, :numbered(copy digits, width))
    opened.explore(edit numbered, (input, _) => @behavior.cost(input))
  }

  before_renaming = copy opened.all_series
  if width is some(name) {
    var renamed = Candidates.new(@samples(), @max_fragment, :renamed(copy digits, name))
    opened.explore(edit renamed, (input, _) => @behavior.cost(input))
  }

  Outcome {
    report,
    all_series: opened.all_series,
    ordinary: opened.judge.ordinary,
    calls,
    before_renaming,
  }
}

fn inputs_of(series: Series<Word>) -> List<List<Word>> {
  series.measurements().map(run => series.recipe.expand(run.repeats))
}

fn tally(inputs: [List<Word>]) -> Map<List<Word>, Int> {
  var counts = Map<List<Word>, Int>()
  for input in inputs { counts.increment(input) }
  counts
}

test "a recipe that hit the cap is never run at that size or a larger one" (setup: Setup) {
  set_time_limit(120s)
  Outcome { all_series, calls, .. } = setup.outcome(with_and_without_digits())

  // Each call is one run of one recipe, and no recipe gets a fresh start.
  expect tally(calls) == tally(all_series.flat_map(series => inputs_of(series)))
  expect Set.of(all_series.map(series => series.recipe)).size == all_series.size

  // Two recipes can share a small input, and then either of its calls may be this recipe's.
  var first_call = Map<List<Word>, Int>(), last_call = Map<List<Word>, Int>()
  for time, input in calls {
    _ = first_call.get_or_insert(input, time)
    last_call[input] = time
  }

  for series in all_series {
    inputs = inputs_of(series)
    for index, input in inputs {
      for larger in inputs[index + 1..] {
        expect larger.size > input.size
        if setup.hits_cap(input) { expect first_call[larger] < last_call[input] }
      }
    }
  }
}

// Whether the runs reach the longest input, or the cap as closely as NOTES.md says.
fn Setup.was_run_to_the_end(self, series: Series<Word>) -> Bool {
  runs = series.measurements()
  reached = runs.filter(run => not run.is_lower_bound).map(run => run.repeats).max() else 0
  if runs.filter(run => run.is_lower_bound).map(run => run.repeats).min() is some(capped) {
    return capped - reached == 1 or 16 * (capped - reached) <= reached
  }

  series.recipe.length(reached + 1) > @options().max_length
}

test "a report counts the recipes that only had small runs, and the trials" (setup: Setup) {
  set_time_limit(120s)
  Outcome { report, all_series, calls, .. } = setup.outcome(with_and_without_digits())
  expect report.recipes_left_small
    == all_series.count(series => series.run_count() > 0 and not setup.was_run_to_the_end(series))
  expect report.trials == calls.size
  expect report.ran_out_of_trials == (calls.size == setup.max_trials)
}

fn tidied(cut: Recipe<Word>) -> Recipe<Word> { tidy(cut) else panic("it has a fragment") }

fn Setup.hits_cap_early(self, recipe: Recipe<Word>) -> Bool {
  var series = Series.new(recipe, @options().max_length), budget = Budget.new(@options().cap, 3)
  while series.advance(edit budget, (input, _) => @behavior.cost(input)) {}
  not series.capped.is_empty()
}

test "a report counts the cuts that weren't tried" (setup: Setup) {
  set_time_limit(120s)
  Outcome { report, all_series, .. } = setup.outcome([])
  run_counts = Map.of(all_series, series => (series.recipe, series.run_count()))
  cuts = all_cuts(setup.samples(), setup.max_fragment)

  // In whatever order they're tried, none is left out in silence.
  never_run = cuts.count(cut => (run_counts.get(finest(tidied(cut))) else 0) == 0)
  expect never_run <= report.candidates_left

  // Screening takes them in order, with up to three runs for each new recipe. A cut has two, unless
  // its finest form hits the cap in those runs.
  var candidates = Candidates.new(setup.samples(), setup.max_fragment, :plain)
  var screened = Set<Recipe<Word>>(), tried = 0, spent = 0
  while tried < setup.max_trials
      and 2 * spent < setup.max_trials
      and candidates.next() is some(cut) {
    fine = finest(tidied(cut))
    for recipe in if setup.hits_cap_early(fine) {
      [fine].list()
    } else {
      [fine, tidied(cut)].list()
    } {
      if not screened.has(recipe) { spent += min(run_counts.get(recipe) else 0, 3) }
      screened.add(recipe)
    }

    tried += 1
  }

  expect report.candidates_left == cuts.size - tried
}

// Returns how many of the cuts that replace names were left. They come last, with half of the
// trials that are left by then, and a recipe that had runs before only has those topped up.
fn Setup.renamed_cuts_left(self, outcome: Outcome, digits: [Word]) -> Int {
  width = @width else return 0
  earlier = Map.of(outcome.before_renaming, series => (series.recipe, series.run_count()))
  run_counts = Map.of(outcome.all_series, series => (series.recipe, series.run_count()))
  trials_left = @max_trials - earlier.values().sum()
  var candidates = Candidates.new(@samples(), @max_fragment, :renamed(copy digits, width))
  var screened = Set<Recipe<Word>>(), tried = 0, spent = 0
  while tried < @max_trials and 2 * spent < trials_left and candidates.next() is some(cut) {
    if not screened.has(cut) {
      spent += min(run_counts[cut], 3) - min(earlier.get(cut) else 0, 3)
    }

    screened.add(cut)
    tried += 1
  }

  cuts = all_renamed_cuts(@samples(), @max_fragment, digits, width)
  expect cuts.count(cut => not run_counts.has(cut)) <= cuts.size - tried
  cuts.size - tried
}

test "a report counts the numbered cuts that weren't tried" (setup: Setup) {
  set_time_limit(120s)
  digits: List<Word> = [:name, :comma, :close]
  plain = setup.outcome([]).report
  outcome = setup.outcome(digits)
  Outcome { report, all_series, .. } = outcome
  run_counts = Map.of(all_series, series => (series.recipe, series.run_count()))
  cuts = all_numbered_cuts(setup.samples(), setup.max_fragment, digits)
    .map(cut => Recipe { ..cut, width: setup.width })
  left = report.candidates_left - plain.candidates_left - setup.renamed_cuts_left(outcome, digits)
  expect cuts.count(cut => not run_counts.has(cut)) <= left

  // Screening takes them in order, with half of the trials that the plain search left.
  var candidates =
    Candidates.new(setup.samples(), setup.max_fragment, :numbered(digits, setup.width))
  var screened = Set<Recipe<Word>>(), tried = 0, spent = 0
  while tried < setup.max_trials
      and 2 * spent < setup.max_trials - plain.trials
      and candidates.next() is some(cut) {
    if not screened.has(cut) { spent += min(run_counts[cut], 3) }
    screened.add(cut)
    tried += 1
  }

  expect left == cuts.size - tried
}

// The sample has no digit, and no opener is without a token of its own, so the numbers can be
// read from the calls alone.
test "every number in every call has the width, and no two openers have the same one" (
  setup: Setup,
  width: Width,
) {
  set_time_limit(120s)
  _ = search<Word>(
    [[:open, :close, :open]],
    (input, _) => {
      // The last opener's number may touch the first closer's.
      runs = input.split_where(word => word is :open | :close).filter(run => not run.is_empty())
      expect runs.all(run => run.size == width or run.size == 2 * width)

      numbers = runs.flat_map(run => run.chunks(width).map(number => copy number))
      different = numbers[..Set.of(numbers).size]
      expect numbers == different or numbers == different + different.reversed()
      setup.behavior.cost(input)
    },
    Setup { ..setup, width }.options(),
    [:name, :comma],
    width,
  )
}

test "giving digits loses no call and no finding" (setup: Setup) {
  set_time_limit(120s)
  (plain, numbered) = (setup.outcome([]), setup.outcome([:name, :comma]))
  expect numbered.calls.starts_with(plain.calls)
  for finding in plain.report.findings {
    expect numbered.report.findings.any(kept => {
      kept.alike.starts_with(finding.alike) and Finding { ..kept, alike: finding.alike } == finding
    })
  }
}

// A number is a token of its own, which is none here.
fn repeated_words(recipe: Recipe<Word>) -> Set<Word?> {
  var words = Set<Word?>()
  for word in recipe.opener + recipe.closer { words.add(word) }
  if recipe.opener_number_at is not none { words.add(none) }
  words
}

// What isn't counted as left out has been looked at, so an empty report can be trusted that far.
test "harm in a recipe that was run to the end is reported, by it or by one with its tokens" (
  setup: Setup,
) {
  set_time_limit(120s)
  Outcome { report, all_series, ordinary, .. } = setup.outcome(with_and_without_digits())
  judge = Judge { cap: setup.options().cap, ordinary }
  reported = blamed(report)
  for series in all_series {
    if Metric.all.all(metric => judge.finding_for(series, metric) is none) { continue }
    words = repeated_words(series.recipe)
    expect reported.any(recipe => words.has_all(repeated_words(recipe)))
  }
}

test "a recipe that hit the cap is listed, unless a finding accounts for it" (setup: Setup) {
  set_time_limit(120s)
  Outcome { report, all_series, .. } = setup.outcome(with_and_without_digits())
  reported = blamed(report)
  for series in all_series {
    has_hit_cap = inputs_of(series).any(input => setup.hits_cap(input))
    words = repeated_words(series.recipe)
    is_accounted_for = reported.any(recipe => words.has_all(repeated_words(recipe)))
    expect report.capped.count(entry => entry.recipe == series.recipe)
      == if has_hit_cap and not is_accounted_for { 1 } else { 0 }
  }
}

test "capped recipes go by the shortest input that hit the cap, and then by first runs" (
  setup: Setup,
) {
  set_time_limit(120s)
  Outcome { report, all_series, calls, .. } = setup.outcome(with_and_without_digits())

  // The calls bear out that the series are kept in the order of their first runs.
  var places = Map<Recipe<Word>, (Int, Int)>(), time = 0
  for series in all_series {
    first_repeats = max(
      List
        .filled_by(min(series.recipe.most_repeats() else 8, 8), n => series.recipe.expand(n + 1))
        .count(input => input.size <= 8),
      1,
    )
    time += calls[time..].find(series.recipe.expand(first_repeats)) else panic("it ran too early")
    hits = inputs_of(series).filter(input => setup.hits_cap(input))
    if hits.map(input => input.size).min() is some(length) {
      places[series.recipe] = (length, time)
    }

    time += 1
  }

  expect report.capped.map(entry => places[entry.recipe]).is_sorted()
}

// This doesn't go through `tidy`, which decides what's run in a cut's place.
test "a cut that isn't counted as left out is run on inputs of its own" (sample: Bits) {
  set_time_limit(120s)
  samples = [sample + [true]]
  var calls = Set<List<Bool>>()
  report = search<Bool>(
    samples,
    (input, _) => {
      calls.add(copy input)
      Cost { work: input.size }
    },
    Options { max_length: 64, max_misses: 1 },
    digits: [],
    width: none,
  )

  expect report.candidates_left == 0
  for cut in all_cuts(samples, 8) {
    expect List.filled_by(64, n => cut.expand(n + 1)).count(input => calls.has(input)) >= 2
  }
}
