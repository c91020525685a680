// The search gives every candidate a few small runs. It then follows up the steepest ones and the
// shortest fragments at full size, and shortens those that prove harmful. Given digits, it then
// does it all again with numbered candidates, and given a width, once more with numbers in place of
// the samples' names.

import ./arguments { Options, SampleError }
import ./candidates { Candidates }
import ./costs { Cap, Cost, Limit }
import ./growth { Metric }
import ./judging { Judge }
import ./kinds
import ./matching
import ./measuring { Budget, Measurement, Series, enough_runs, screening_runs }
import ./queues { Priority, Queue }
import ./ranking
import ./recipes { Recipe }
import ./reports { Finding, Report }
import ./shortening
import ./tidying { finest, tidy }

// A recipe keeps one series for the whole search, so that a run that hit the cap isn't forgotten.
type Search<Token: Owned + Copy + Key> {
  options: Options,
  width: ProofOnly<Limit?>,
  budget: Budget,
  all_series: List<Series<Token>> = [],  // In the order of their first runs.
  ids: Map<Recipe<Token>, Size> = Map(),
  judge: Judge,  // It learns what's ordinary from screening.
  findings: List<Finding<Token>> = [],
}
  claim @budget.cap == @options.cap
  claim every each in @all_series { each.max_length == @options.max_length }
  claim every each in @all_series { each.recipe.keeps_to(@width) }
  claim every id, each in @all_series { @ids.get(each.recipe) == id }
  claim every recipe, id in @ids { id < @all_series.size and @all_series[id].recipe == recipe }
  claim every finding in @findings { @backs(finding) }
  claim every method { @options == old @options and @width == old @width }
  claim every method {
    every id, each in old @all_series {
      if each.is_complete() { @all_series.get(id) == each }
    }
  }

// Whether a finding lists the runs of each of its recipes, which will get no more.
spec fn Search.backs(self, finding: Finding<Token>) -> Bool {
  finding.marks_its_largest()
    and @has_final_runs(finding.recipe, finding.measurements)
    and every recipe in finding.alike { @has_final_runs(recipe, finding.measurements) }
}

spec fn Search.has_final_runs(self, recipe: Recipe<Token>, runs: [Measurement]) -> Bool {
  @ids.get(recipe) is some(id)
    and @all_series.get(id) is some(each)
    and each.is_complete()
    and runs == each.finished + each.capped.reversed()
}

spec fn Search.has_run(self, recipe: Recipe<Token>, run: Measurement) -> Bool {
  @ids.get(recipe) is some(id)
    and @all_series.get(id) is some(each)
    and (each.finished.has(run) or each.capped.has(run))
}

// Since `earlier`, each run has taken a trial and been recorded under its recipe. No other record
// has been added, changed or lost.
spec fn Search.follows(self, earlier: Search<Token>) -> Bool {
  measuring.run.calls.size == earlier.budget.trials_left - @budget.trials_left
    and every recipe: Recipe<Token> {
      every run: Measurement {
        @has_run(recipe, run)
          == (earlier.has_run(recipe, run) or measuring.run<Token>(recipe) returned run)
      }
    }
}

// Whether a run with n repeats keeps to the options and the width, and is smaller than each of its
// recipe's runs that hit the cap, whether that's on record here or was made since.
spec fn Search.may_run(self, recipe: Recipe<Token>, n: Int, cap: Cap) -> Bool {
  recipe.input(n).size <= @options.max_length
    and cap == @options.cap
    and recipe.keeps_to(@width)
    and recipe.has_numbers_for(n)
    and every run: Measurement {
      if run.is_lower_bound
          and (@has_run(recipe, run) or measuring.run<Token>(recipe) returned run) {
        n < run.repeats
      }
    }
}

pub fn search<Token: Owned + Copy + Key, E>(
  samples: [List<Token>],
  measure: fn([Token], Cap) -> Cost fails E,
  options: Options,
  digits: [Token] = [],
  width: Limit? = none,
) -> Report<Token> fails SampleError | E {
  arguments.check(samples, options, digits, width)
  var search = Search<Token>.new(options, width)
  candidates_left = search.explore_all(samples, digits, width, measure)
  search.report(candidates_left)
}

fn Search.new(options: Options, width: Limit?) -> Search<Token> {
  Search {
    options,
    width: proof_only(width),
    budget: Budget.new(options.cap, options.max_trials),
    judge: Judge { cap: options.cap },
  }
}

// Gives each kind of candidate its turn, and returns how many were left untried.
fn Search.explore_all<Token: Owned + Copy + Key, E>(
  edit self,
  samples: [List<Token>],
  digits: [Token],
  width: Limit?,
  measure: fn([Token], Cap) -> Cost fails E,
) -> Int fails E {
  proved require width == @width
  claim @follows(old self)
  claim before measuring.run<Token>(recipe, n, cap, _) { (old self).may_run(recipe, n, cap) }

  var untried = 0
  for kind in kinds.in_turn(digits, width) {
    invariant @follows(old self)

    var candidates = Candidates.new(samples, @options.max_fragment, kind)
    @explore(edit candidates, measure)
    untried += candidates.remaining
  }

  untried
}

// Searches these candidates with the trials that are left, and with misses of their own. The series
// from an earlier call have had their turns, so only shortening can give them more runs.
fn Search.explore<Token: Owned + Copy + Key, E>(
  edit self,
  edit candidates: Candidates<Token>,
  measure: fn([Token], Cap) -> Cost fails E,
) fails E {
  proved require candidates.kind.keeps_to(@width)
  claim @follows(old self)
  claim before measuring.run<Token>(recipe, n, cap, _) { (old self).may_run(recipe, n, cap) }

  first_id = @all_series.size
  was_judged = @all_series.map(each => each.is_complete())
  @screen(edit candidates, measure)
  for each in @all_series[first_id..] { @judge.ordinary.learn(each.measurements()) }
  @follow_up_steepest(first_id, measure)
  @follow_up_fragments(first_id, measure)
  @judge_the_rest(was_judged, measure)
}

fn Search.report(self, candidates_left: Int) -> Report<Token> {
  claim every finding in result.findings {
    finding.marks_its_largest() and every recipe: Recipe<Token> {
      if finding.names(recipe) {
        every run: Measurement { finding.measurements.has(run) == @has_run(recipe, run) }
      }
    }
  }

  claim every recipe: Recipe<Token> {
    every run: Measurement {
      if run.is_lower_bound and @has_run(recipe, run) {
        (any entry in result.capped { entry.recipe == recipe })
          or (any finding in result.findings { finding.accounts_for(recipe) })
      }
    }
  }

  claim every entry in result.capped {
    entry.marks_its_largest()
      and (any run in entry.measurements { run.is_lower_bound })
      and (every finding in result.findings { not finding.accounts_for(entry.recipe) })
      and every run: Measurement { entry.measurements.has(run) == @has_run(entry.recipe, run) }
  }

  var ranked = copy @findings
  ranking.rank(edit ranked)
  prove every finding in ranked { @backs(finding) }
  Report {
    findings: ranked,
    capped: ranking.unblamed(@all_series, ranked),
    trials: @options.max_trials - @budget.trials_left,
    candidates_left,
    recipes_left_small: @all_series.count(
      each => not each.is_complete() or each.ran_out_of_numbers()
    ),
    ran_out_of_trials: @budget.trials_left == 0,
  }
}

// Returns the id of the recipe's series, which it starts if there's none yet. Every series has a
// run, so this needs a trial to be left.
fn Search.series_id(edit self, take recipe: Recipe<Token>) -> Size {
  proved require recipe.keeps_to(@width)

  if @ids.get(recipe) is some(id) { return id }
  id = @all_series.size
  @ids[recipe] = id
  @all_series.push(Series.new(recipe, @options.max_length))
  id
}

fn Search.advance<Token: Owned + Copy + Key, E>(
  edit self,
  id: Size,
  measure: fn([Token], Cap) -> Cost fails E,
) -> Bool fails E {
  claim @follows(old self)
  claim before measuring.run<Token>(recipe, n, cap, _) { (old self).may_run(recipe, n, cap) }

  @all_series[id].advance(edit @budget, measure)
}

// Spends up to half of the trials that are left on small runs.
fn Search.screen<Token: Owned + Copy + Key, E>(
  edit self,
  edit candidates: Candidates<Token>,
  measure: fn([Token], Cap) -> Cost fails E,
) fails E {
  proved require candidates.kind.keeps_to(@width)
  claim @follows(old self)
  claim before measuring.run<Token>(recipe, n, cap, _) { (old self).may_run(recipe, n, cap) }

  for_follow_ups = @budget.trials_left / 2

  // A candidate that repeats an earlier one costs no trial, but a long run of one token has
  // millions.
  for _ in 0..@options.max_trials {
    if @budget.trials_left <= for_follow_ups { return }
    candidate = candidates.next() else return
    recipe = tidy(candidate) else panic("every candidate has a fragment")
    id = @give_small_runs(finest(recipe), measure)

    // The runs of "a" repeated may all have an odd number, and so they can't stand in for "aa". If
    // they've hit the cap, though, "aa" would only enlarge the same input.
    if @all_series[id].capped.is_empty() and @budget.trials_left > 0 {
      _ = @give_small_runs(recipe, measure)
    }
  }
}

// Returns the id of the recipe's series.
fn Search.give_small_runs<Token: Owned + Copy + Key, E>(
  edit self,
  take recipe: Recipe<Token>,
  measure: fn([Token], Cap) -> Cost fails E,
) -> Size fails E {
  proved require recipe.keeps_to(@width)
  claim @follows(old self)
  claim before measuring.run<Token>(each, n, cap, _) { (old self).may_run(each, n, cap) }

  id = @series_id(recipe)
  for _ in @all_series[id].run_count()..screening_runs { _ = @advance(id, measure) }
  id
}

// The series that are waiting to be followed up for one metric, and the misses that it has had.
data Line { metric: Metric, queue: Queue, misses: Int = 0 }

// The metrics take turns, so that one can't use up the other's trials.
fn Search.follow_up_steepest<Token: Owned + Copy + Key, E>(
  edit self,
  first_id: Size,
  measure: fn([Token], Cap) -> Cost fails E,
) fails E {
  claim @follows(old self)
  claim before measuring.run<Token>(recipe, n, cap, _) { (old self).may_run(recipe, n, cap) }

  var lines = Metric.all.map(metric => Line {
    metric,
    queue: Queue.new(@all_series.map(series => @priority(series, metric)), first_id),
  })

  for _ in first_id..@all_series.size {
    invariant @follows(old self)

    for edit line in lines {
      if line.misses >= @options.max_misses { continue }
      if line.metric == :work { @set_lumps_back(edit line.queue, measure) }
      id = line.queue.pop() else panic("each queue starts with every new series")
      if @follow_up(id, line.metric, measure) == :miss { line.misses += 1 }
    }
  }
}

// Small runs can't foretell a sudden jump, and hundreds of harmless recipes can look steeper than a
// real fault. So the shortest fragments are also followed up, however flat they look.
fn Search.follow_up_fragments<Token: Owned + Copy + Key, E>(
  edit self,
  first_id: Size,
  measure: fn([Token], Cap) -> Cost fails E,
) fails E {
  claim @follows(old self)
  claim before measuring.run<Token>(recipe, n, cap, _) { (old self).may_run(recipe, n, cap) }

  var misses = 0
  for id in @one_for_each_fragment(first_id) {
    invariant @follows(old self)

    if misses >= @options.max_misses / 2 { return }
    if @all_series[id].is_complete() { continue }
    if @follow_up(id, :work, measure) == :miss { misses += 1 }
  }
}

data Choice { id: Size, cost_per_token: F64 }

// Slices come before pairs, and then the shortest first. Of a fragment's recipes this picks the one
// with the most work for each token, since the routine may reject the others before reading them.
fn Search.one_for_each_fragment(self, first_id: Size) -> List<Size> {
  var chosen = Map<Recipe<Token>, Choice>()
  for id in first_id..@all_series.size {
    series = @all_series[id]
    choice = Choice { id, cost_per_token: growth.cost_per_token(series.measurements(), :work) }
    edit best = chosen.get_or_insert(series.recipe.without_frame(), choice)
    if choice.cost_per_token > best.cost_per_token { best = choice }
  }

  chosen.values().map(best => best.id).sorted_by(id => {
    recipe = @all_series[id].recipe
    (not recipe.closer.is_empty(), recipe.fragment_length())
  })
}

// A recipe can be measured in full without having its turn, as when it's followed up for the other
// metric. It isn't counted as left out, so the harm that its runs show has to be reported.
// Judging one again could report it a second time, unshortened, if the trials have since run out.
fn Search.judge_the_rest<Token: Owned + Copy + Key, E>(
  edit self,
  was_judged: [Bool],
  measure: fn([Token], Cap) -> Cost fails E,
) fails E {
  claim @follows(old self)
  claim before measuring.run<Token>(recipe, n, cap, _) { (old self).may_run(recipe, n, cap) }

  var id = 0
  while id < @all_series.size {  // Shortening adds to them.
    invariant @follows(old self)

    if was_judged.get(id) != true and @all_series[id].is_complete() {
      for metric in Metric.all { _ = @follow_up(id, metric, measure) }
    }

    id += 1
  }
}

fn Search.priority(self, series: Series<Token>, metric: Metric) -> Priority {
  Priority {
    promise: @judge.promise(series, metric),
    cost_per_token: growth.cost_per_token(series.measurements(), metric),
  }
}

// One lump in the small runs can make hundreds of candidates look harmful, and they'd use up the
// misses. So the next in line first gets a few more, and loses its place if it stops looking so.
fn Search.set_lumps_back<Token: Owned + Copy + Key, E>(
  edit self,
  edit queue: Queue,
  measure: fn([Token], Cap) -> Cost fails E,
) fails E {
  claim @follows(old self)
  claim before measuring.run<Token>(recipe, n, cap, _) { (old self).may_run(recipe, n, cap) }

  while queue.peek() is some(id) and @may_be_misleading(id) and @advance(id, measure) {
    priority = @priority(@all_series[id], :work)
    if priority.promise >= Metric.work.harmful_degree { continue }
    queue.set_back(priority)
  }
}

// Whether a series' work looks harmful, on too few runs to tell, and isn't a fault that's known.
fn Search.may_be_misleading(self, id: Size) -> Bool {
  @all_series[id].run_count() < enough_runs
    and @judge.promise(@all_series[id], :work) >= Metric.work.harmful_degree
    and not @is_explained(id, :work)
}

type FollowUp =
  | explained  // A finding explains the series, so it may not have been measured in full.
  | recorded   // It was measured in full, and its harm is among the findings.
  | miss       // It showed no harm, or the trials ran out before it could.

// Measures a series until a finding explains it, or else in full, and records any harm that it
// shows.
fn Search.follow_up<Token: Owned + Copy + Key, E>(
  edit self,
  id: Size,
  metric: Metric,
  measure: fn([Token], Cap) -> Cost fails E,
) -> FollowUp fails E {
  claim @follows(old self)
  claim before measuring.run<Token>(recipe, n, cap, _) { (old self).may_run(recipe, n, cap) }

  // One fault tends to show in hundreds of candidates, and their runs are the most expensive ones.
  loop {
    if @is_explained(id, metric) { return :explained }
    if not @advance(id, measure) { break }
  }

  found = @judge.finding_for(@all_series[id], metric) else return :miss
  ranking.record(edit @findings, @shorten(found, measure))
  :recorded
}

// A finding about work also explains a recipe's depth, if that recipe's work looks harmful.
fn Search.is_explained(self, id: Size, metric: Metric) -> Bool {
  series = @all_series[id]
  @findings.any(finding => {
    degree = @judge.promise(series, finding.metric)
    is_relevant =
      finding.metric == metric or (finding.metric == :work and degree >= Metric.work.harmful_degree)

    is_relevant and matching.explains(finding, series.recipe, degree)
  })
}

// Leaves out all that it can while the recipe stays harmful, and at least half as costly for its
// length. A shorter recipe has runs of its own, and never inherits the longer one's.
fn Search.shorten<Token: Owned + Copy + Key, E>(
  edit self,
  take found: Finding<Token>,
  measure: fn([Token], Cap) -> Cost fails E,
) -> Finding<Token> fails E {
  proved require found.recipe.keeps_to(@width)
  claim @follows(old self)
  claim before measuring.run<Token>(recipe, n, cap, _) { (old self).may_run(recipe, n, cap) }
  claim if succeeds and (old self).backs(old found) { @backs(result) }

  least_cost = found.cost_per_token() / 2.0
  var shortest = take found
  while @first_shorter(shortest, least_cost, measure) is some(shorter) {
    invariant shortest.recipe.keeps_to(@width)
    invariant if (old self).backs(old found) { @backs(shortest) }

    shortest = shorter
  }

  shortest
}

fn Search.first_shorter<Token: Owned + Copy + Key, E>(
  edit self,
  finding: Finding<Token>,
  least_cost: F64,
  measure: fn([Token], Cap) -> Cost fails E,
) -> Finding<Token>? fails E {
  proved require finding.recipe.keeps_to(@width)
  claim @follows(old self)
  claim before measuring.run<Token>(recipe, n, cap, _) { (old self).may_run(recipe, n, cap) }
  claim if succeeds and result is some(shorter) { @backs(shorter) }

  for omission in shortening.omissions(finding.recipe) {
    invariant @follows(old self)

    if @budget.trials_left == 0 { break }
    recipe = shortening.without(finding.recipe, omission) else continue
    id = @series_id(recipe)
    while @advance(id, measure) {}

    shorter = @judge.finding_for(@all_series[id], finding.metric) else continue
    if shorter.cost_per_token() >= least_cost { return shorter }
  }

  none
}
