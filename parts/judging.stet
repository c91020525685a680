// Decides whether a series shows harm, and turns it into what the user is told.

import ./costs { Cap }
import ./growth { Growth, Metric, Ordinary }
import ./measuring { Measurement, Series, enough_runs }
import ./numerals
import ./recipes { Recipe }
import ./reports { Finding }

// Runs show their own growth if the input gets this many times as long before it hits the cap.
const room_to_show = 8

// A recipe that runs out of numbers is only judged if its input got this many times as long, which
// is the least room that `max_length` may leave.
const least_stretch = 4

// Returns none if the cost is in proportion. It's also none for a series that was cut short, since
// growth at small sizes often levels off.
pub fn judge<Token: Owned + Copy + Key>(
  series: Series<Token>,
  metric: Metric,
  cap: Cap,
  ordinary: Ordinary,
) -> Finding<Token>? {
  claim if result is some(finding) {
    finding.recipe == series.recipe
      and finding.measurements == series.finished + series.capped.reversed()
      and finding.largest_within_budget == series.finished.last()
      and finding.marks_its_largest()
      and finding.alike.is_empty()
      and series.is_complete()
  }

  if not series.is_complete() { return none }
  harm = try harmful_growth(series, metric, cap, ordinary)

  // A recipe with harmful work is reported for that alone. As a finding about depth too, it would
  // pass for the cause of every other deep recipe that has its tokens.
  if metric == :depth and harmful_growth(series, :work, cap, ordinary) is not none { return none }
  Finding {
    recipe: series.recipe,
    metric,
    growth: harm,
    measurements: series.measurements(),
    largest_within_budget: series.largest_within_budget(),
  }
}

fn harmful_growth<Token: Owned + Copy + Key>(
  series: Series<Token>,
  metric: Metric,
  cap: Cap,
  ordinary: Ordinary,
) -> Growth? {
  if not says_something_of(series, metric, cap) { return none }
  if harm_in_all_runs(series, metric, cap, ordinary) is some(harm) { return harm }
  harm_in(series.recipe, try before_refusal(series, metric, ordinary), metric)
}

fn harm_in_all_runs<Token: Owned + Copy + Key>(
  series: Series<Token>,
  metric: Metric,
  cap: Cap,
  ordinary: Ordinary,
) -> Growth? {
  runs = series.measurements()

  // A cost that hit the cap may have been far from ordinary.
  may_have_hit_cap = series.capped.any(run => metric == :work or run.work < cap.work)
  if not may_have_hit_cap
      and ordinary.accounts_for(runs, metric, longest_repeat(series.recipe, runs)) {
    return none
  }

  // One finished run and a lower bound have no bend to show, and a cheap frame makes any slope
  // steep. So their work is only judged as below.
  is_one_step = metric == :work and series.finished.size == 1
  if not is_one_step and harm_in(series.recipe, runs, metric) is some(harm) { return harm }

  // Runs that are all close to the cap can look like a straight line, or like lumps. But the way up
  // to them started from no repeats, and counting that as free can only understate the growth.
  smallest_capped = try series.capped.last()
  if smallest_capped.length >= room_to_show * runs[0].length { return none }
  length = Size(series.recipe.frame_length())
  start = Measurement { repeats: 0, length, work: 0, depth: 0, is_lower_bound: false }
  harm_in(series.recipe, [start].list() + runs, metric)
}

// Growth is judged at the largest runs, so refusing those would hide what the others show. This
// returns the accepted runs, if the longest was refused and they're enough to judge by. It never
// does for depth, where a limit on size looks like a nesting limit that's checked first.
fn before_refusal<Token: Owned + Copy + Key>(
  series: Series<Token>,
  metric: Metric,
  ordinary: Ordinary,
) -> List<Measurement>? {
  if metric == :depth { return none }
  runs = growth.accepted(series.finished)
  if runs.last() == series.finished.last() { return none }
  if ordinary.is_outgrown_by(runs, longest_repeat(series.recipe, runs)) { runs } else { none }
}

fn harm_in<Token: Owned + Copy + Key>(
  recipe: Recipe<Token>,
  runs: [Measurement],
  metric: Metric,
) -> Growth? {
  estimate = growth.estimate(runs, metric)
  is_harmful = estimate.steepness() >= metric.harmful_degree and match metric {
    :work => not growth.may_be_lumps(runs, longest_repeat(recipe, runs))
      and not growth.needs_first_run(runs)
      and not may_be_dear_digits(recipe, runs)
      and not may_be_cheap_zeros(recipe, runs)
    :depth => not growth.has_stopped_deepening(runs)
      and not growth.may_be_a_tree(runs, recipe.frame_length(), longest_repeat(recipe, runs))
  }

  if is_harmful { estimate } else { none }
}

// The most tokens that a repeat adds, up to the largest run that finished.
fn longest_repeat<Token: Owned + Copy + Key>(recipe: Recipe<Token>, runs: [Measurement]) -> Int {
  recipe.repeat_length(runs.last_where(run => not run.is_lower_bound)?.repeats else 0)
}

// Later numbers are longer, so digits make up more and more of the input. If they cost more than
// other tokens, linear work looks as if it grew. But its work for each added digit never rises.
fn may_be_dear_digits<Token: Owned + Copy + Key>(
  recipe: Recipe<Token>,
  runs: [Measurement],
) -> Bool {
  if not recipe.is_numbered() { return false }

  // With a width, those digits take the place of filling, which a routine may skip. It takes five
  // runs to tell that from growth: the first 1, 3 and 5 binary numbers have 1, 4 and 9 digits.
  counted = if count_finished(runs) >= enough_runs {
    Recipe { ..recipe, width: none }
  } else {
    recipe
  }

  growth.never_gets_dearer(runs.map(run => Measurement {
    ..run,
    length: Size(counted.digit_count(run.repeats)),
  }))
}

// Filled numbers start as zeros, which other digits then replace. If those cost more, linear work
// looks as if it grew. But its work for each of those digits doesn't rise over a doubling.
fn may_be_cheap_zeros<Token: Owned + Copy + Key>(
  recipe: Recipe<Token>,
  runs: [Measurement],
) -> Bool {
  if recipe.width is none or runs[0].repeats == 0 or count_finished(runs) < enough_runs {
    return false
  }

  growth.ends_no_dearer(runs.map(run => Measurement {
    ..run,
    length: Size(numerals.nonzero_digits(run.repeats, recipe.digits.size)),
  }))
}

fn count_finished(runs: [Measurement]) -> Int { runs.count(run => not run.is_lower_bound) }

// The degree that a series seems to be heading for.
pub fn promise<Token: Owned + Copy + Key>(
  series: Series<Token>,
  metric: Metric,
  cap: Cap,
  ordinary: Ordinary,
) -> F64 {
  if not says_something_of(series, metric, cap) { return 0.0 }
  overall = growth.promise(series.measurements(), metric)
  runs = before_refusal(series, metric, ordinary) else return overall
  max(overall, growth.promise(runs, metric))
}

// Until some run has finished, all that's known is which limit stopped the runs. A recipe that ran
// out of numbers can go no deeper, and no longer input could show whether the routine has a limit.
fn says_something_of<Token: Owned + Copy + Key>(
  series: Series<Token>,
  metric: Metric,
  cap: Cap,
) -> Bool {
  if series.ran_out_of_numbers() { return metric == :work and has_grown_enough(series.finished) }
  if not series.finished.is_empty() { return true }
  smallest = series.capped.last() else return false
  metric == if smallest.depth >= cap.depth { :depth } else { :work }
}

fn has_grown_enough(runs: [Measurement]) -> Bool {
  runs.size >= enough_runs and runs[runs.size - 1].length >= least_stretch * runs[0].length
}
