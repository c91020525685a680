// Estimates how fast a cost grows, and leaves it to judging.stet to say what's blamed. A degree of
// d means that it grows like the input's length to the power d, so 1 is linear and 2 is quadratic.
// Nothing here looks at a run's repeats, and so a fragment gains nothing by being longer.

import ./measuring { Measurement }

// A cost is disproportionate from this degree on. Work of n log n stays below it, given room to
// grow. Depth is a danger to the stack even when it's linear, but not when it's logarithmic or
// bounded.
pub table Metric | harmful_degree: F64 {
  work           | 1.3
  depth          | 0.5
}

// An exponential's degree only says where it was measured, so degrees aren't told apart past this.
const steepest_degree = 4.0

// A cost that has only grown by less than a quarter may just be noisy.
const beyond_noise = 1.25

pub type Growth =
  | about(F64)
  | at_least(F64)  // The degree relies on a run that hit the cap.
  | unknown        // No run finished, not even with a single repeat.

// The degree to use in comparisons.
pub fn Growth.steepness(self) -> F64 {
  match self {
    :about(degree) | :at_least(degree) => min(degree, steepest_degree)
    :unknown => steepest_degree
  }
}

internal fn Metric.of(self, run: Measurement) -> Size {
  match self {
    :work => run.work
    :depth => run.depth
  }
}

// Estimates the growth at the largest sizes, to one decimal place. The runs are in rising order.
pub fn estimate(runs: [Measurement], metric: Metric) -> Growth {
  usable = up_to_the_cap(runs)
  if usable.size < 2 { return :unknown }
  overall = degree(usable, metric)
  if not usable[usable.size - 1].is_lower_bound { return :about(in_tenths(overall)) }

  // The capped run only matters if it shows more than the others do, as after a sudden jump.
  finished = usable[..usable.size - 1]
  if finished.size >= 3 {
    measured = degree(finished, metric)
    if measured + 0.1 >= overall { return :about(in_tenths(measured)) }
  }

  :at_least(in_tenths(overall))
}

// Leaves out the runs that finished with less work than a shorter one. The routine is taken to have
// refused those.
pub fn accepted(runs: [Measurement]) -> List<Measurement> {
  var kept = List<Measurement>()
  for run in runs {
    if run.is_lower_bound or run.work >= (kept.last()?.work else 0) { kept.push(run) }
  }

  kept
}

// Says how much a few small runs deserve larger ones. This is bolder than `estimate`, since it
// looks past a fixed cost that still hides the growth.
pub fn promise(runs: [Measurement], metric: Metric) -> F64 {
  usable = up_to_the_cap(runs)
  if usable.size < 2 or usable.any(run => run.is_lower_bound) {
    return estimate(usable, metric).steepness()
  }

  min(marginal_degree(usable, metric) else degree(usable, metric), steepest_degree)
}

// The cost of a token in the largest run that counts. It compares recipes that are equally steep.
pub fn cost_per_token(runs: [Measurement], metric: Metric) -> F64 {
  usable = up_to_the_cap(runs)
  counted = if metric == :work { accepted(usable) } else { copy usable }
  run = counted.last() else panic("a series is only judged after its first run")
  F64(metric.of(run)) / F64(run.length)
}

// Leaves out the runs after the first that hit the cap, whose lower bounds say nothing more.
pub fn up_to_the_cap(runs: [Measurement]) -> [Measurement] {
  first_capped = runs.find_where(run => run.is_lower_bound) else return runs
  runs[..first_capped + 1]
}

// The slope on a log-log plot overrates linear work behind a long, cheap prefix, and the marginal
// degree overrates noise in a cost that hardly grows. So growth has to show in both.
pub fn degree(runs: [Measurement], metric: Metric) -> F64 {
  marginal = marginal_degree(runs, metric) else return slope(runs, metric)
  min(marginal, slope(runs, metric, less: fixed_cost(runs, metric)))
}

// The slope over about the last doubling of the length, with `less` taken off each cost.
pub fn slope(runs: [Measurement], metric: Metric, less: F64 = 0.0) -> F64 {
  (earlier, last) = last_doubling(runs)

  // A cost of 0 has no logarithm, so it counts as 1.
  cost_ratio = max(F64(metric.of(last)) - less, 1.0) / max(F64(metric.of(earlier)) - less, 1.0)
  max(cost_ratio.ln() / (F64(last.length) / F64(earlier.length)).ln(), 0.0)
}

// The runs at each end of about the last doubling. The first run is only used if there's no other.
pub fn last_doubling(runs: [Measurement]) -> (Measurement, Measurement) {
  (runs[halfway_down(runs, runs.size - 1, min(1, runs.size - 2))], runs[runs.size - 1])
}

pub fn last_three(runs: [Measurement]) -> (Measurement, Measurement, Measurement) {
  (runs[runs.size - 3], runs[runs.size - 2], runs[runs.size - 1])
}

// What an input of no length would cost, going by the first two runs. That would flatten the slope,
// and it's left to do so where the rest of the cost may only be noise.
fn fixed_cost(runs: [Measurement], metric: Metric) -> F64 {
  (first, last) = (runs[0], runs[runs.size - 1])
  first_cost = F64(metric.of(first))
  if not last.is_lower_bound and F64(metric.of(last)) < beyond_noise * first_cost { return 0.0 }
  (first_cost - marginal_cost(first, runs[1], metric) * F64(first.length)).clamp(0.0, first_cost)
}

// Works out the degree from how the cost of one more token changes over three runs, so it's exactly
// 1 for any cost of the form a + b * length. It's none unless the cost rose between the first two.
pub fn marginal_degree(runs: [Measurement], metric: Metric) -> F64? {
  if runs.size < 3 { return none }
  middle_index = halfway_down(runs, runs.size - 1, 1)
  first = runs[halfway_down(runs, middle_index, 0)]
  middle = runs[middle_index]
  last = runs[runs.size - 1]

  early = marginal_cost(first, middle, metric)
  late = marginal_cost(middle, last, metric)
  if early <= 0.0 { return none }
  if late <= 0.0 { return 0.0 }
  stretch = F64(middle.length + last.length) / F64(first.length + middle.length)
  max(1.0 + (late / early).ln() / stretch.ln(), 0.0)
}

pub fn marginal_cost(smaller: Measurement, larger: Measurement, metric: Metric) -> F64 {
  F64(metric.of(larger) - metric.of(smaller)) / F64(larger.length - smaller.length)
}

// Runs that are close together magnify noise. So this finds the last one that's at most half as
// long as the run at `from`, but goes no further down than `lowest`.
pub fn halfway_down(runs: [Measurement], from: Int, lowest: Int) -> Int {
  var index = from - 1
  while index > lowest and 2 * runs[index].length > runs[from].length { index -= 1 }
  index
}

pub fn in_tenths(degree: F64) -> F64 { (degree * 10.0).round() / 10.0 }
