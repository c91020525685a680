// Chooses the series to measure at full size, and records the harm that they show.

part of searching

// The series that are waiting to be followed up for one metric, and the misses that it has had.
data Line { metric: Metric, queue: Queue, misses: Int = 0 }

// The metrics take turns, so that one can't use up the other's trials.
fn Search.follow_up_steepest<Token: Owned + Copy + Key, E>(
  edit self,
  first_id: Size,
  measure: fn([Token], Cap) -> Cost fails E,
) fails E {
  claim @follows(old self)
  claim before measuring.run<Token>(recipe, n, cap, _) { (old self).may_run(recipe, n, cap) }

  var lines = Metric.all.map(metric => Line {
    metric,
    queue: Queue.new(@all_series.map(series => @priority(series, metric)), first_id),
  })

  for _ in first_id..@all_series.size {
    invariant @follows(old self)

    for edit line in lines {
      if line.misses >= @options.max_misses { continue }
      if line.metric == :work { @set_lumps_back(edit line.queue, measure) }
      id = line.queue.pop() else panic("each queue starts with every new series")
      if @follow_up(id, line.metric, measure) == :miss { line.misses += 1 }
    }
  }
}

fn Search.priority(self, series: Series<Token>, metric: Metric) -> Priority {
  Priority {
    promise: @judge.promise(series, metric),
    cost_per_token: growth.cost_per_token(series.measurements(), metric),
  }
}

// One lump in the small runs can make hundreds of candidates look harmful, and they'd use up the
// misses. So the next in line first gets a few more, and loses its place if it stops looking so.
fn Search.set_lumps_back<Token: Owned + Copy + Key, E>(
  edit self,
  edit queue: Queue,
  measure: fn([Token], Cap) -> Cost fails E,
) fails E {
  claim @follows(old self)
  claim before measuring.run<Token>(recipe, n, cap, _) { (old self).may_run(recipe, n, cap) }

  while queue.peek() is some(id) and @may_be_misleading(id) and @advance(id, measure) {
    invariant @follows(old self)

    priority = @priority(@all_series[id], :work)
    if priority.promise >= Metric.work.harmful_degree { continue }
    queue.set_back(priority)
  }
}

// Whether a series' work looks harmful, on too few runs to tell, and isn't a fault that's known.
fn Search.may_be_misleading(self, id: Size) -> Bool {
  @all_series[id].run_count() < enough_runs
    and @judge.promise(@all_series[id], :work) >= Metric.work.harmful_degree
    and not @is_explained(id, :work)
}

// Small runs can't foretell a sudden jump, and hundreds of harmless recipes can look steeper than a
// real fault. So the shortest fragments are also followed up, however flat they look.
fn Search.follow_up_fragments<Token: Owned + Copy + Key, E>(
  edit self,
  first_id: Size,
  measure: fn([Token], Cap) -> Cost fails E,
) fails E {
  claim @follows(old self)
  claim before measuring.run<Token>(recipe, n, cap, _) { (old self).may_run(recipe, n, cap) }

  var misses = 0
  for id in @one_for_each_fragment(first_id) {
    invariant @follows(old self)

    if misses >= @options.max_misses / 2 { return }
    if @all_series[id].is_complete() { continue }
    if @follow_up(id, :work, measure) == :miss { misses += 1 }
  }
}

data Choice { id: Size, cost_per_token: F64 }

// Slices come before pairs, and then the shortest first. Of a fragment's recipes this picks the one
// with the most work for each token, since the routine may reject the others before reading them.
fn Search.one_for_each_fragment(self, first_id: Size) -> List<Size> {
  var chosen = Map<Recipe<Token>, Choice>()
  for id in first_id..@all_series.size {
    series = @all_series[id]
    choice = Choice { id, cost_per_token: growth.cost_per_token(series.measurements(), :work) }
    edit best = chosen.get_or_insert(series.recipe.without_frame(), choice)
    if choice.cost_per_token > best.cost_per_token { best = choice }
  }

  chosen.values().map(best => best.id).sorted_by(id => {
    recipe = @all_series[id].recipe
    (not recipe.closer.is_empty(), recipe.fragment_length())
  })
}

// A recipe can be measured in full without having its turn, as when it's followed up for the other
// metric. It isn't counted as left out, so the harm that its runs show has to be reported.
// Judging one again could report it a second time, unshortened, if the trials have since run out.
fn Search.judge_the_rest<Token: Owned + Copy + Key, E>(
  edit self,
  was_judged: [Bool],
  measure: fn([Token], Cap) -> Cost fails E,
) fails E {
  claim @follows(old self)
  claim before measuring.run<Token>(recipe, n, cap, _) { (old self).may_run(recipe, n, cap) }

  var id = 0
  while id < @all_series.size {  // Shortening adds to them.
    invariant @follows(old self)

    if was_judged.get(id) != true and @all_series[id].is_complete() {
      for metric in Metric.all { _ = @follow_up(id, metric, measure) }
    }

    id += 1
  }
}

type FollowUp =
  | explained  // A finding explains the series, so it may not have been measured in full.
  | recorded   // It was measured in full, and its harm is among the findings.
  | miss       // It showed no harm, or the trials ran out before it could.

// Measures a series until a finding explains it, or else in full, and records any harm that it
// shows.
fn Search.follow_up<Token: Owned + Copy + Key, E>(
  edit self,
  id: Size,
  metric: Metric,
  measure: fn([Token], Cap) -> Cost fails E,
) -> FollowUp fails E {
  claim @follows(old self)
  claim before measuring.run<Token>(recipe, n, cap, _) { (old self).may_run(recipe, n, cap) }

  // One fault tends to show in hundreds of candidates, and their runs are the most expensive ones.
  loop {
    if @is_explained(id, metric) { return :explained }
    if not @advance(id, measure) { break }
  }

  found = @judge.finding_for(@all_series[id], metric) else return :miss
  ranking.record(edit @findings, @shorten(found, measure))
  :recorded
}

// A finding about work also explains a recipe's depth, if that recipe's work looks harmful.
fn Search.is_explained(self, id: Size, metric: Metric) -> Bool {
  series = @all_series[id]
  @findings.any(finding => {
    degree = @judge.promise(series, finding.metric)
    is_relevant =
      finding.metric == metric or (finding.metric == :work and degree >= Metric.work.harmful_degree)

    is_relevant and matching.explains(finding, series.recipe, degree)
  })
}
