// Judges how fast a cost grows. A degree of d means that it grows like the input's length to the
// power d, so 1 is linear and 2 is quadratic. Nothing here looks at a run's repeats, and so a
// fragment gains nothing by being longer.

import ./measuring { Measurement, enough_runs, screening_runs }

// A cost is disproportionate from this degree on. Work of n log n stays below it. Depth is a danger
// to the stack even when it's linear, but not when it's logarithmic or bounded.
pub table Metric | harmful_degree: F64 {
  work           | 1.3
  depth          | 0.5
}

// An exponential's degree only says where it was measured, so degrees aren't told apart past this.
const steepest_degree = 4.0

// A buffer that doubles takes up to three times the work of one that never fills, and one that
// grows by half takes up to four times.
const most_from_lumps = 4.0

// A single step isn't blamed if it ends within this many times what's ordinary. Depth gets more
// room, since a wide tree has one level for small inputs and up to four for the largest.
const ordinary_work_margin = 2.0
const ordinary_depth_margin = 4

// A tree's level may take several calls, but a greater step than this isn't taken for one.
const most_calls_a_level = 8

// A cost that has only grown by less than a quarter may just be noisy.
const beyond_noise = 1.25

// The early runs are those that the largest is this many times as long as.
const early_stretch = 32

pub type Growth =
  | about(F64)
  | at_least(F64)  // The degree relies on a run that hit the cap.
  | unknown        // No run finished, not even with a single repeat.

// The degree to use in comparisons.
pub fn Growth.steepness(self) -> F64 {
  match self {
    :about(degree) | :at_least(degree) => min(degree, steepest_degree)
    :unknown => steepest_degree
  }
}

internal fn Metric.of(self, run: Measurement) -> Size {
  match self {
    :work => run.work
    :depth => run.depth
  }
}

// Estimates the growth at the largest sizes, to one decimal place. The runs are in rising order.
pub fn estimate(runs: [Measurement], metric: Metric) -> Growth {
  usable = up_to_the_cap(runs)
  if usable.size < 2 { return :unknown }
  overall = degree(usable, metric)
  if not usable[usable.size - 1].is_lower_bound { return :about(in_tenths(overall)) }

  // The capped run only matters if it shows more than the others do, as after a sudden jump.
  finished = usable[..usable.size - 1]
  if finished.size >= 3 {
    measured = degree(finished, metric)
    if measured + 0.1 >= overall { return :about(in_tenths(measured)) }
  }

  :at_least(in_tenths(overall))
}

// Whether occasional lumps could account for the work, however steep they make its estimate. They
// can unless the work for each added token rose steadily, or rose further than lumps would take it.
// `longest_repeat` is the most tokens that a repeat adds, and so how roughly the lengths double.
pub fn may_be_lumps(runs: [Measurement], longest_repeat: Int = 1) -> Bool {
  usable = up_to_the_cap(runs)
  not rises_steadily(usable.filter(run => not run.is_lower_bound), longest_repeat)
    and not rises_far(usable)
}

// A doubling buffer can make a token dearer twice in a row, but not the three times that four steps
// can show. If the cap left fewer steps, a rise at each of those is enough.
fn rises_steadily(finished: [Measurement], longest_repeat: Int) -> Bool {
  if may_follow_two_lumps(finished) { return false }
  latest = finished.last_items(enough_runs)
  for index in 2..latest.size {
    (first, middle, last) = last_three(latest[..index + 1])
    tokens = rounded_step(first.length, middle.length, last.length, longest_repeat)
    after = F64(last.work - middle.work) / F64(tokens)
    if after <= marginal_cost(first, middle, :work) { return false }
  }

  true
}

// Behind a frame that's free, a doubling can hold two lumps, and the next lump is only a third more
// than those. So it passes for a rise in a last step that's under a third longer. That step has to
// be about a quarter longer to reach it, and with more than five runs, it has to be longer still.
fn may_follow_two_lumps(finished: [Measurement]) -> Bool {
  if finished.size != enough_runs { return false }
  (first, middle, last) = last_three(finished)
  5 * (last.length - middle.length) > 6 * (middle.length - first.length)
    and 3 * (last.work - middle.work) <= 4 * (middle.work - first.work)
}

// The tokens that the last of three lengths adds. Numbered repeats vary in length, so a doubling
// can add just under twice what the one before did. That counts as twice, or a lump that's twice
// the size would pass for a rise. A plain recipe is only ever short by whole repeats.
fn rounded_step(first: Int, middle: Int, last: Int, longest_repeat: Int) -> Int {
  (step, twice) = (last - middle, 2 * (middle - first))
  is_doubling = last + longest_repeat > 2 * middle
  if is_doubling and step < twice < step + min(longest_repeat, step / 2) { twice } else { step }
}

// This counts from the first run, so that neither a fixed cost nor a free prefix sways it.
fn rises_far(runs: [Measurement]) -> Bool {
  require runs.size >= 2

  longest = runs[runs.size - 1].length
  early = max(runs.count(run => early_stretch * run.length <= longest) - 1, 1)
  limit = most_from_lumps * marginal_cost(runs[0], runs[early], :work)
  runs[early + 1..].any(run => marginal_cost(runs[0], run, :work) > limit)
}

// Whether the work stops looking harmful without the first run. If that alone was accepted, its
// work passes for a fixed cost, and the next step for a cheap one. Near the cap, no run can be
// spared.
pub fn needs_first_run(runs: [Measurement]) -> Bool {
  if runs.any(run => run.is_lower_bound) { return false }
  marginal_degree(runs[1..], :work) is some(later) and in_tenths(later) < Metric.work.harmful_degree
}

// Whether the runs show that the work for each added token didn't rise at any step.
pub fn never_gets_dearer(runs: [Measurement]) -> Bool {
  usable = up_to_the_cap(runs)
  for index in 2..usable.size {
    before = marginal_cost(usable[index - 2], usable[index - 1], :work)
    if marginal_cost(usable[index - 1], usable[index], :work) > before { return false }
  }

  usable.size >= 3
}

// Whether the work for each token, counted from the first run, didn't rise in the last doubling
// that finished, or after it.
pub fn ends_no_dearer(runs: [Measurement]) -> Bool {
  usable = up_to_the_cap(runs)
  halfway = halfway_down(usable, usable.count(run => not run.is_lower_bound) - 1, 1)
  limit = marginal_cost(usable[0], usable[halfway], :work)
  usable[halfway + 1..].all(run => marginal_cost(usable[0], run, :work) <= limit)
}

// Leaves out the runs that finished with less work than a shorter one. The routine is taken to have
// refused those.
pub fn accepted(runs: [Measurement]) -> List<Measurement> {
  var kept = List<Measurement>()
  for run in runs {
    if run.is_lower_bound or run.work >= (kept.last()?.work else 0) { kept.push(run) }
  }

  kept
}

// The most that a routine has been seen to cost in small runs that were in proportion.
pub data Ordinary { work: Size = 0, work_per_token: F64 = 0.0, depth: Size = 1 }

// Takes in one recipe's runs from screening, if it had them all and they finished.
pub fn Ordinary.learn(edit self, runs: [Measurement]) {
  if runs.size != screening_runs { return }
  (_, middle, last) = last_three(runs)
  if last.is_lower_bound { return }
  if promise(runs, :depth) < Metric.depth.harmful_degree { @depth = max(@depth, last.depth) }
  if promise(runs, :work) < Metric.work.harmful_degree {
    @work = max(@work, last.work)
    @work_per_token = max(@work_per_token, marginal_cost(middle, last, :work))
  }
}

// Whether the cost only stepped up once, and to little more than is ordinary. That's how it looks
// when a routine accepts the largest input and rejects those before it, or a tree gains a level.
pub fn Ordinary.accounts_for(
  self,
  runs: [Measurement],
  metric: Metric,
  longest_repeat: Int,
) -> Bool {
  usable = up_to_the_cap(runs)
  if usable.size < 3 { return false }
  last = usable[usable.size - 1]
  match metric {
    :work => {
      first_half = usable[..halfway_down(usable, usable.size - 1, 1) + 1]
      not rises_steadily(usable, longest_repeat)
        and not has_begun_to_grow(first_half)
        and @covers_work_of(last)
    }
    :depth =>
      marginal_degree(usable, :depth) is none and last.depth <= ordinary_depth_margin * @depth
  }
}

// Three runs leave only a slope to go by once the first is left out.
fn has_begun_to_grow(runs: [Measurement]) -> Bool {
  harmful = Metric.work.harmful_degree
  degree(runs, :work) >= harmful
    and if runs.size == 3 { slope(runs, :work) >= harmful } else { not needs_first_run(runs) }
}

fn Ordinary.covers_work_of(self, run: Measurement) -> Bool {
  F64(run.work - @work) <= ordinary_work_margin * @work_per_token * F64(run.length)
}

// Whether the runs before a refusal show more than lumps, or than one run that was accepted. There
// may be few of them. If so, they have to rise far, and be out of the ordinary before the last.
pub fn Ordinary.is_outgrown_by(self, runs: [Measurement], longest_repeat: Int) -> Bool {
  if runs.size >= enough_runs and rises_steadily(runs, longest_repeat) { return true }
  runs.size >= 3
    and cost_per_token(runs, :work) > most_from_lumps * cost_per_token(runs[..1], :work)
    and not @covers_work_of(runs[runs.size - 2])
}

// Whether a longer run finished after the greatest depth was first reached. A run that hit the cap
// may have been cut short, so it can show that the depth rose, but not that it stopped.
pub fn has_stopped_deepening(runs: [Measurement]) -> Bool {
  finished = runs.filter(run => not run.is_lower_bound)
  last = finished.last() else return false
  deepest = runs.min_by(run => (-run.depth, run.length)) else panic("there's a run that finished")
  if deepest.length >= last.length { return false }

  // The two say nothing if they're less than a level apart, even at the fastest pace so far.
  one_level = 1.0 / F64(last.length - deepest.length)
  for index in 1..finished.size {
    if marginal_cost(finished[index - 1], finished[index], :depth) >= one_level { return true }
  }

  false
}

// Whether the last doubling gained no more depth than a balanced tree can, which is a level each
// time that the repeated tokens double. So few whole levels are too coarse to estimate a degree
// from.
pub fn may_be_a_tree(runs: [Measurement], frame_length: Int, longest_repeat: Int) -> Bool {
  var usable = up_to_the_cap(runs)

  // A run that hit the cap may have been cut short, so it only counts if it went deeper.
  if usable is [.., before, cut_short]
      and cut_short.is_lower_bound
      and cut_short.depth <= before.depth {
    usable = usable[..usable.size - 1]
  }

  if usable.size < 2 { return false }
  (earlier, last) = last_doubling(usable)
  gain = last.depth - earlier.depth

  // A few repeats can double with a level for each, which is no sign of a tree.
  if gain * longest_repeat >= last.length - earlier.length { return false }
  stretch = F64(last.length - frame_length) / F64(earlier.length - frame_length)
  F64(gain) <= F64(depth_of_a_level(usable)) * stretch.log2().ceil()
}

// A level is the smallest step that the depth took. A red-black tree, or one tree in another, takes
// two steps for each doubling, and that's allowed for once they add little to its depth.
fn depth_of_a_level(runs: [Measurement]) -> Int {
  var level: Int = most_calls_a_level
  for index in 1..runs.size {
    step = runs[index].depth - runs[index - 1].depth
    if step > 0 { level = min(level, step) }
  }

  if in_tenths(slope(runs, :depth)) < Metric.depth.harmful_degree { max(level, 2) } else { level }
}

// Says how much a few small runs deserve larger ones. This is bolder than `estimate`, since it
// looks past a fixed cost that still hides the growth.
pub fn promise(runs: [Measurement], metric: Metric) -> F64 {
  usable = up_to_the_cap(runs)
  if usable.size < 2 or usable.any(run => run.is_lower_bound) {
    return estimate(usable, metric).steepness()
  }

  min(marginal_degree(usable, metric) else degree(usable, metric), steepest_degree)
}

// The cost of a token in the largest run that counts. It compares recipes that are equally steep.
pub fn cost_per_token(runs: [Measurement], metric: Metric) -> F64 {
  usable = up_to_the_cap(runs)
  counted = if metric == :work { accepted(usable) } else { copy usable }
  run = counted.last() else panic("a series is only judged after its first run")
  F64(metric.of(run)) / F64(run.length)
}

// Leaves out the runs after the first that hit the cap, whose lower bounds say nothing more.
fn up_to_the_cap(runs: [Measurement]) -> [Measurement] {
  first_capped = runs.find_where(run => run.is_lower_bound) else return runs
  runs[..first_capped + 1]
}

// The slope on a log-log plot overrates linear work behind a long, cheap prefix, and the marginal
// degree overrates noise in a cost that hardly grows. So growth has to show in both.
fn degree(runs: [Measurement], metric: Metric) -> F64 {
  marginal = marginal_degree(runs, metric) else return slope(runs, metric)
  min(marginal, slope(runs, metric, less: fixed_cost(runs, metric)))
}

// The slope over about the last doubling of the length, with `less` taken off each cost.
fn slope(runs: [Measurement], metric: Metric, less: F64 = 0.0) -> F64 {
  (earlier, last) = last_doubling(runs)

  // A cost of 0 has no logarithm, so it counts as 1.
  cost_ratio = max(F64(metric.of(last)) - less, 1.0) / max(F64(metric.of(earlier)) - less, 1.0)
  max(cost_ratio.ln() / (F64(last.length) / F64(earlier.length)).ln(), 0.0)
}

// The runs at each end of about the last doubling. The first run is only used if there's no other.
fn last_doubling(runs: [Measurement]) -> (Measurement, Measurement) {
  (runs[halfway_down(runs, runs.size - 1, min(1, runs.size - 2))], runs[runs.size - 1])
}

fn last_three(runs: [Measurement]) -> (Measurement, Measurement, Measurement) {
  (runs[runs.size - 3], runs[runs.size - 2], runs[runs.size - 1])
}

// What an input of no length would cost, going by the first two runs. That would flatten the slope,
// and it's left to do so where the rest of the cost may only be noise.
fn fixed_cost(runs: [Measurement], metric: Metric) -> F64 {
  (first, last) = (runs[0], runs[runs.size - 1])
  first_cost = F64(metric.of(first))
  if not last.is_lower_bound and F64(metric.of(last)) < beyond_noise * first_cost { return 0.0 }
  (first_cost - marginal_cost(first, runs[1], metric) * F64(first.length)).clamp(0.0, first_cost)
}

// Works out the degree from how the cost of one more token changes over three runs, so it's exactly
// 1 for any cost of the form a + b * length. It's none unless the cost rose between the first two.
fn marginal_degree(runs: [Measurement], metric: Metric) -> F64? {
  if runs.size < 3 { return none }
  middle_index = halfway_down(runs, runs.size - 1, 1)
  first = runs[halfway_down(runs, middle_index, 0)]
  middle = runs[middle_index]
  last = runs[runs.size - 1]

  early = marginal_cost(first, middle, metric)
  late = marginal_cost(middle, last, metric)
  if early <= 0.0 { return none }
  if late <= 0.0 { return 0.0 }
  stretch = F64(middle.length + last.length) / F64(first.length + middle.length)
  max(1.0 + (late / early).ln() / stretch.ln(), 0.0)
}

fn marginal_cost(smaller: Measurement, larger: Measurement, metric: Metric) -> F64 {
  F64(metric.of(larger) - metric.of(smaller)) / F64(larger.length - smaller.length)
}

// Runs that are close together magnify noise. So this finds the last one that's at most half as
// long as the run at `from`, but goes no further down than `lowest`.
fn halfway_down(runs: [Measurement], from: Int, lowest: Int) -> Int {
  var index = from - 1
  while index > lowest and 2 * runs[index].length > runs[from].length { index -= 1 }
  index
}

fn in_tenths(degree: F64) -> F64 { (degree * 10.0).round() / 10.0 }
