// Decides what's blamed. `Judge.harm_in` and `harmful_growth` are the whole judgment. Each rule
// that they use has a section below, under the name that README.md gives it.

import ./costs { Cap }
import ./growth { Growth, Metric, marginal_cost, up_to_the_cap }
import ./measuring { Measurement, Series, enough_runs, screening_runs }
import ./numerals
import ./recipes { Recipe }
import ./reports { Finding }

// What a search judges all of its series by.
pub data Judge { cap: Cap, ordinary: Ordinary = Ordinary {} }

// Returns none if the cost is in proportion. It's also none for a series that was cut short, since
// growth at small sizes often levels off.
pub fn Judge.finding_for<Token: Owned + Copy + Key>(
  self,
  series: Series<Token>,
  metric: Metric,
) -> Finding<Token>? {
  claim if result is some(finding) {
    finding.recipe == series.recipe
      and finding.measurements == series.finished + series.capped.reversed()
      and finding.largest_within_budget == series.finished.last()
      and finding.marks_its_largest()
      and finding.alike.is_empty()
      and series.is_complete()
  }

  if not series.is_complete() { return none }
  harm = try @harm_in(series, metric)

  // A recipe with harmful work is reported for that alone. As a finding about depth too, it would
  // pass for the cause of every other deep recipe that has its tokens.
  if metric == :depth and @harm_in(series, :work) is not none { return none }
  Finding {
    recipe: series.recipe,
    metric,
    growth: harm,
    measurements: series.measurements(),
    largest_within_budget: series.largest_within_budget(),
  }
}

// Chooses the runs to judge. There are up to three choices, and the first that shows harm is used.
fn Judge.harm_in<Token: Owned + Copy + Key>(
  self,
  series: Series<Token>,
  metric: Metric,
) -> Growth? {
  if not @can_judge(series, metric) { return none }
  recipe = series.recipe
  if not @is_one_step_up(series, metric) {
    if not has_no_bend_to_show(series, metric)
        and harmful_growth(recipe, series.measurements(), metric) is some(harm) {
      return harm
    }

    if runs_up_to_early_cap(series) is some(runs)
        and harmful_growth(recipe, runs, metric) is some(harm) {
      return harm
    }
  }

  harmful_growth(recipe, try @runs_before_refusal(series, metric), metric)
}

// Returns the growth of these runs, if it's steep enough and no rule clears it.
fn harmful_growth<Token: Owned + Copy + Key>(
  recipe: Recipe<Token>,
  runs: [Measurement],
  metric: Metric,
) -> Growth? {
  estimate = growth.estimate(runs, metric)
  is_harmful = estimate.steepness() >= metric.harmful_degree and match metric {
    :work => not may_be_lumps(runs, longest_repeat(recipe, runs))
      and not first_run_passes_for_fixed_cost(runs)
      and not may_be_dear_digits(recipe, runs)
      and not may_be_cheap_zeros(recipe, runs)
    :depth => not depth_has_stopped_rising(runs)
      and not may_be_balanced_tree(runs, recipe.frame_length(), longest_repeat(recipe, runs))
  }

  if is_harmful { estimate } else { none }
}

// The degree that a series seems to be heading for, which decides how soon it's followed up.
pub fn Judge.promise<Token: Owned + Copy + Key>(
  self,
  series: Series<Token>,
  metric: Metric,
) -> F64 {
  if not @can_judge(series, metric) { return 0.0 }
  overall = growth.promise(series.measurements(), metric)
  runs = @runs_before_refusal(series, metric) else return overall
  max(overall, growth.promise(runs, metric))
}

// Until some run has finished, all that's known is which limit stopped the runs.
fn Judge.can_judge<Token: Owned + Copy + Key>(self, series: Series<Token>, metric: Metric) -> Bool {
  if series.ran_out_of_numbers() { return had_numbers_enough(series.finished, metric) }
  if not series.finished.is_empty() { return true }
  smallest = series.capped.last() else return false
  metric == if smallest.depth >= @cap.depth { :depth } else { :work }
}

// The most tokens that a repeat adds, up to the largest run that finished.
fn longest_repeat<Token: Owned + Copy + Key>(recipe: Recipe<Token>, runs: [Measurement]) -> Int {
  recipe.repeat_length(runs.last_where(run => not run.is_lower_bound)?.repeats else 0)
}

// ---- Work that comes in lumps ----

// A buffer that doubles takes up to three times the work of one that never fills, and one that
// grows by half takes up to four times.
const most_from_lumps = 4.0

// The early runs are those that the largest is this many times as long as.
const early_stretch = 32

// Whether occasional lumps could account for the work, however steep they make its estimate. They
// can unless the work for each added token rose steadily, or rose further than lumps would take it.
// `longest_repeat` is the most tokens that a repeat adds, and so how roughly the lengths double.
fn may_be_lumps(runs: [Measurement], longest_repeat: Int) -> Bool {
  usable = up_to_the_cap(runs)
  not rises_steadily(usable.filter(run => not run.is_lower_bound), longest_repeat)
    and not rises_far(usable)
}

// A doubling buffer can make a token dearer twice in a row, but not the three times that four steps
// can show. If the cap left fewer steps, a rise at each of those is enough.
fn rises_steadily(finished: [Measurement], longest_repeat: Int) -> Bool {
  if may_follow_two_lumps(finished) { return false }
  latest = finished.last_items(enough_runs)
  for index in 2..latest.size {
    (first, middle, last) = growth.last_three(latest[..index + 1])
    tokens = rounded_step(first.length, middle.length, last.length, longest_repeat)
    after = F64(last.work - middle.work) / F64(tokens)
    if after <= marginal_cost(first, middle, :work) { return false }
  }

  true
}

// Behind a frame that's free, a doubling can hold two lumps, and the next lump is only a third more
// than those. So it passes for a rise in a last step that's under a third longer. That step has to
// be about a quarter longer to reach it, and with more than five runs, it has to be longer still.
fn may_follow_two_lumps(finished: [Measurement]) -> Bool {
  if finished.size != enough_runs { return false }
  (first, middle, last) = growth.last_three(finished)
  5 * (last.length - middle.length) > 6 * (middle.length - first.length)
    and 3 * (last.work - middle.work) <= 4 * (middle.work - first.work)
}

// The tokens that the last of three lengths adds. Numbered repeats vary in length, so a doubling
// can add just under twice what the one before did. That counts as twice, or a lump that's twice
// the size would pass for a rise. A plain recipe is only ever short by whole repeats.
fn rounded_step(first: Int, middle: Int, last: Int, longest_repeat: Int) -> Int {
  (step, twice) = (last - middle, 2 * (middle - first))
  is_doubling = last + longest_repeat > 2 * middle
  if is_doubling and step < twice < step + min(longest_repeat, step / 2) { twice } else { step }
}

// This counts from the first run, so that neither a fixed cost nor a free prefix sways it.
fn rises_far(runs: [Measurement]) -> Bool {
  require runs.size >= 2

  longest = runs[runs.size - 1].length
  early = max(runs.count(run => early_stretch * run.length <= longest) - 1, 1)
  limit = most_from_lumps * marginal_cost(runs[0], runs[early], :work)
  runs[early + 1..].any(run => marginal_cost(runs[0], run, :work) > limit)
}

// ---- Digits that are dear ----

// A run's work, and how many digits its input has of the kind that may be dear.
data DigitWork { digits: Int, work: Size }

fn work_per_digit(smaller: DigitWork, larger: DigitWork) -> F64 {
  F64(larger.work - smaller.work) / F64(larger.digits - smaller.digits)
}

// Later numbers are longer, so digits make up more and more of the input. If they cost more than
// other tokens, linear work looks as if it grew. But its work for each added digit never rises.
fn may_be_dear_digits<Token: Owned + Copy + Key>(
  recipe: Recipe<Token>,
  runs: [Measurement],
) -> Bool {
  if not recipe.is_numbered() { return false }

  // With a width, those digits take the place of filling, which a routine may skip. It takes five
  // runs to tell that from growth: the first 1, 3 and 5 binary numbers have 1, 4 and 9 digits.
  counted = if count_finished(runs) >= enough_runs {
    Recipe { ..recipe, width: none }
  } else {
    recipe
  }

  points = up_to_the_cap(runs)
    .map(run => DigitWork { digits: counted.digit_count(run.repeats), work: run.work })

  for index in 2..points.size {
    before = work_per_digit(points[index - 2], points[index - 1])
    if work_per_digit(points[index - 1], points[index]) > before { return false }
  }

  points.size >= 3
}

// Filled numbers start as zeros, which other digits then replace. If those cost more, linear work
// looks as if it grew. But its work for each of those digits doesn't rise over a doubling.
fn may_be_cheap_zeros<Token: Owned + Copy + Key>(
  recipe: Recipe<Token>,
  runs: [Measurement],
) -> Bool {
  finished = count_finished(runs)
  if recipe.width is none or runs[0].repeats == 0 or finished < enough_runs { return false }
  points = up_to_the_cap(runs).map(run => DigitWork {
    digits: numerals.nonzero_digits(run.repeats, recipe.digits.size),
    work: run.work,
  })

  // This is where the last doubling that finished began. The work is counted from the first run,
  // so it can't be that one.
  most = points[finished - 1].digits
  halfway = max(points[..finished - 1].count(point => 2 * point.digits <= most) - 1, 1)
  limit = work_per_digit(points[0], points[halfway])
  points[halfway + 1..].all(point => work_per_digit(points[0], point) <= limit)
}

fn count_finished(runs: [Measurement]) -> Int { runs.count(run => not run.is_lower_bound) }

// ---- One step up to an ordinary cost ----

// A single step isn't blamed if it ends within this many times what's ordinary. Depth gets more
// room, since a wide tree has one level for small inputs and up to four for the largest.
const ordinary_work_margin = 2.0
const ordinary_depth_margin = 4

// The most that a routine has been seen to cost in small runs that were in proportion.
pub data Ordinary { work: Size = 0, work_per_token: F64 = 0.0, depth: Size = 1 }

// Takes in one recipe's runs from screening, if it had them all and they finished.
pub fn Ordinary.learn(edit self, runs: [Measurement]) {
  if runs.size != screening_runs { return }
  (_, middle, last) = growth.last_three(runs)
  if last.is_lower_bound { return }
  if growth.promise(runs, :depth) < Metric.depth.harmful_degree { @depth = max(@depth, last.depth) }
  if growth.promise(runs, :work) < Metric.work.harmful_degree {
    @work = max(@work, last.work)
    @work_per_token = max(@work_per_token, marginal_cost(middle, last, :work))
  }
}

// Whether the cost only stepped up once, and to little more than is ordinary. That's how it looks
// when a routine accepts the largest input and rejects those before it, or a tree gains a level.
fn Judge.is_one_step_up<Token: Owned + Copy + Key>(
  self,
  series: Series<Token>,
  metric: Metric,
) -> Bool {
  // A cost that hit the cap may have been far from ordinary.
  if series.capped.any(run => metric == :work or run.work < @cap.work) { return false }

  runs = series.measurements()
  usable = up_to_the_cap(runs)
  if usable.size < 3 { return false }
  last = usable[usable.size - 1]
  match metric {
    :work => {
      first_half = usable[..growth.halfway_down(usable, usable.size - 1, 1) + 1]
      not rises_steadily(usable, longest_repeat(series.recipe, runs))
        and not has_begun_to_grow(first_half)
        and @ordinary.covers_work_of(last)
    }
    :depth => growth.marginal_degree(usable, :depth) is none and @ordinary.covers_depth_of(last)
  }
}

// Three runs leave only a slope to go by once the first is left out.
fn has_begun_to_grow(runs: [Measurement]) -> Bool {
  harmful = Metric.work.harmful_degree
  growth.degree(runs, :work) >= harmful
    and if runs.size == 3 {
      growth.slope(runs, :work) >= harmful
    } else {
      not first_run_passes_for_fixed_cost(runs)
    }
}

fn Ordinary.covers_work_of(self, run: Measurement) -> Bool {
  F64(run.work - @work) <= ordinary_work_margin * @work_per_token * F64(run.length)
}

fn Ordinary.covers_depth_of(self, run: Measurement) -> Bool {
  run.depth <= ordinary_depth_margin * @depth
}

// ---- Inputs that are refused ----

// Growth is judged at the largest runs, so refusing those would hide what the others show. This
// returns the accepted runs, if the longest was refused and they're enough to judge by. It never
// does for depth, where a limit on size looks like a nesting limit that's checked first.
fn Judge.runs_before_refusal<Token: Owned + Copy + Key>(
  self,
  series: Series<Token>,
  metric: Metric,
) -> List<Measurement>? {
  if metric == :depth { return none }
  runs = growth.accepted(series.finished)
  if runs.last() == series.finished.last() { return none }
  if @are_enough_accepted(runs, longest_repeat(series.recipe, runs)) { runs } else { none }
}

// Whether the accepted runs show more than lumps, or than one run that was accepted. There may be
// few of them. If so, they have to rise far, and be out of the ordinary before the last.
fn Judge.are_enough_accepted(self, runs: [Measurement], longest_repeat: Int) -> Bool {
  if runs.size >= enough_runs and rises_steadily(runs, longest_repeat) { return true }
  runs.size >= 3
    and growth.cost_per_token(runs, :work)
      > most_from_lumps * growth.cost_per_token(runs[..1], :work)
    and not @ordinary.covers_work_of(runs[runs.size - 2])
}

// ---- A fixed cost ----
// `growth.estimate` leaves a fixed cost out, and it's the first two runs that say what that is.

// Whether the work stops looking harmful without the first run. If that alone was accepted, its
// work passes for a fixed cost, and the next step for a cheap one. Near the cap, no run can be
// spared.
fn first_run_passes_for_fixed_cost(runs: [Measurement]) -> Bool {
  if runs.any(run => run.is_lower_bound) { return false }
  growth.marginal_degree(runs[1..], :work) is some(later)
    and growth.in_tenths(later) < Metric.work.harmful_degree
}

// ---- A cap that comes early ----

// Runs show their own growth if the input gets this many times as long before it hits the cap.
const room_to_show = 8

// Runs that are all close to the cap can look like a straight line, or like lumps. But the way up
// to them started from no repeats, and counting that as free can only understate the growth. This
// returns the runs with that start, if the cap came early.
fn runs_up_to_early_cap<Token: Owned + Copy + Key>(series: Series<Token>) -> List<Measurement>? {
  smallest_capped = try series.capped.last()
  runs = series.measurements()
  if smallest_capped.length >= room_to_show * runs[0].length { return none }
  length = Size(series.recipe.frame_length())
  start = Measurement { repeats: 0, length, work: 0, depth: 0, is_lower_bound: false }
  [start].list() + runs
}

// One finished run and a lower bound have no bend to show, and a cheap frame makes any slope steep.
// So their work is only judged as a rise from no repeats.
fn has_no_bend_to_show<Token: Owned + Copy + Key>(series: Series<Token>, metric: Metric) -> Bool {
  metric == :work and series.finished.size == 1
}

// ---- Work that rises and then levels off ----
// This needs no test of its own here. `Judge.finding_for` only takes a series that was run to the
// end, and `growth.estimate` only goes by its largest runs.

// ---- A balanced tree ----

// A tree's level may take several calls, but a greater step than this isn't taken for one.
const most_calls_a_level = 8

// Whether the last doubling gained no more depth than a balanced tree can, which is a level each
// time that the repeated tokens double. So few whole levels are too coarse to estimate a degree
// from.
fn may_be_balanced_tree(runs: [Measurement], frame_length: Int, longest_repeat: Int) -> Bool {
  var usable = up_to_the_cap(runs)

  // A run that hit the cap may have been cut short, so it only counts if it went deeper.
  if usable is [.., before, cut_short]
      and cut_short.is_lower_bound
      and cut_short.depth <= before.depth {
    usable = usable[..usable.size - 1]
  }

  if usable.size < 2 { return false }
  (earlier, last) = growth.last_doubling(usable)
  gain = last.depth - earlier.depth

  // A few repeats can double with a level for each, which is no sign of a tree.
  if gain * longest_repeat >= last.length - earlier.length { return false }
  stretch = F64(last.length - frame_length) / F64(earlier.length - frame_length)
  F64(gain) <= F64(depth_of_a_level(usable)) * stretch.log2().ceil()
}

// A level is the smallest step that the depth took. A red-black tree, or one tree in another, takes
// two steps for each doubling, and that's allowed for once they add little to its depth.
fn depth_of_a_level(runs: [Measurement]) -> Int {
  var level: Int = most_calls_a_level
  for index in 1..runs.size {
    step = runs[index].depth - runs[index - 1].depth
    if step > 0 { level = min(level, step) }
  }

  if growth.in_tenths(growth.slope(runs, :depth)) < Metric.depth.harmful_degree {
    max(level, 2)
  } else {
    level
  }
}

// ---- Depth that has stopped rising ----

// Whether a longer run finished after the greatest depth was first reached. A run that hit the cap
// may have been cut short, so it can show that the depth rose, but not that it stopped.
fn depth_has_stopped_rising(runs: [Measurement]) -> Bool {
  finished = runs.filter(run => not run.is_lower_bound)
  last = finished.last() else return false
  deepest = runs.min_by(run => (-run.depth, run.length)) else panic("there's a run that finished")
  if deepest.length >= last.length { return false }

  // The two say nothing if they're less than a level apart, even at the fastest pace so far.
  one_level = 1.0 / F64(last.length - deepest.length)
  for index in 1..finished.size {
    if marginal_cost(finished[index - 1], finished[index], :depth) >= one_level { return true }
  }

  false
}

// ---- Numbers that run out ----

// A recipe that runs out of numbers is only judged if its input got this many times as long, which
// is the least room that `max_length` may leave.
const least_stretch = 4

// Whether the runs of a recipe that ran out of numbers can be judged. Its depth never can, since it
// can go no deeper, and no longer input could show whether the routine has a limit.
fn had_numbers_enough(runs: [Measurement], metric: Metric) -> Bool {
  metric == :work
    and runs.size >= enough_runs
    and runs[runs.size - 1].length >= least_stretch * runs[0].length
}
