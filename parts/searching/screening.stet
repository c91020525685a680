// Gives each candidate a few small runs.

part of searching

// Spends up to half of the trials that are left on small runs.
fn Search.screen<Token: Owned + Copy + Key, E>(
  edit self,
  edit candidates: Candidates<Token>,
  measure: fn([Token], Cap) -> Cost fails E,
) fails E {
  proved require candidates.kind.keeps_to(@width)
  claim @follows(old self)
  claim before measuring.run<Token>(recipe, n, cap, _) { (old self).may_run(recipe, n, cap) }

  for_follow_ups = @budget.trials_left / 2

  // A candidate that repeats an earlier one costs no trial, but a long run of one token has
  // millions.
  for _ in 0..@options.max_trials {
    if @budget.trials_left <= for_follow_ups { return }
    candidate = candidates.next() else return
    recipe = tidy(candidate) else panic("every candidate has a fragment")
    id = @give_small_runs(finest(recipe), measure)

    // The runs of "a" repeated may all have an odd number, and so they can't stand in for "aa". If
    // they've hit the cap, though, "aa" would only enlarge the same input.
    if @all_series[id].capped.is_empty() and @budget.trials_left > 0 {
      _ = @give_small_runs(recipe, measure)
    }
  }
}

// Returns the id of the recipe's series.
fn Search.give_small_runs<Token: Owned + Copy + Key, E>(
  edit self,
  take recipe: Recipe<Token>,
  measure: fn([Token], Cap) -> Cost fails E,
) -> Size fails E {
  proved require recipe.keeps_to(@width)
  claim @follows(old self)
  claim before measuring.run<Token>(each, n, cap, _) { (old self).may_run(each, n, cap) }

  id = @series_id(recipe)
  for _ in @all_series[id].run_count()..screening_runs { _ = @advance(id, measure) }
  id
}
