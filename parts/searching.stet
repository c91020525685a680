// The search gives every candidate a few small runs. It then follows up the steepest ones and the
// shortest fragments at full size, and shortens those that prove harmful. Given digits, it then
// does it all again with numbered candidates, and given a width, once more with numbers in place of
// the samples' names.

part searching/screening, searching/follow_ups, searching/shorter_recipes, searching/specs

import ./arguments { Options, SampleError }
import ./candidates { Candidates }
import ./costs { Cap, Cost, Limit }
import ./growth { Metric }
import ./judging { Judge }
import ./kinds
import ./matching
import ./measuring { Budget, Measurement, Series, enough_runs, screening_runs }
import ./queues { Priority, Queue }
import ./ranking
import ./recipes { Recipe }
import ./reports { Finding, Report }
import ./shortening
import ./tidying { finest, tidy }

// A recipe keeps one series for the whole search, so that a run that hit the cap isn't forgotten.
type Search<Token: Owned + Copy + Key> {
  options: Options,
  width: ProofOnly<Limit?>,
  budget: Budget,
  all_series: List<Series<Token>> = [],  // In the order of their first runs.
  ids: Map<Recipe<Token>, Size> = Map(),
  judge: Judge,  // It learns what's ordinary from screening.
  findings: List<Finding<Token>> = [],
}
  claim @budget.cap == @options.cap
  claim every each in @all_series { each.max_length == @options.max_length }
  claim every each in @all_series { each.recipe.keeps_to(@width) }
  claim every id, each in @all_series { @ids.get(each.recipe) == id }
  claim every recipe, id in @ids { id < @all_series.size and @all_series[id].recipe == recipe }
  claim every finding in @findings { @backs(finding) }
  claim every method { @options == old @options and @width == old @width }
  claim every method {
    every id, each in old @all_series {
      if each.is_complete() { @all_series.get(id) == each }
    }
  }

pub fn search<Token: Owned + Copy + Key, E>(
  samples: [List<Token>],
  measure: fn([Token], Cap) -> Cost fails E,
  options: Options,
  digits: [Token],
  width: Limit?,
) -> Report<Token> fails SampleError | E {
  arguments.check(samples, options, digits, width)
  var search = Search<Token>.new(options, width)
  candidates_left = search.explore_all(samples, digits, width, measure)
  search.report(candidates_left)
}

fn Search.new(options: Options, width: Limit?) -> Search<Token> {
  Search {
    options,
    width: proof_only(width),
    budget: Budget.new(options.cap, options.max_trials),
    judge: Judge { cap: options.cap },
  }
}

// Gives each kind of candidate its turn, and returns how many were left untried.
fn Search.explore_all<Token: Owned + Copy + Key, E>(
  edit self,
  samples: [List<Token>],
  digits: [Token],
  width: Limit?,
  measure: fn([Token], Cap) -> Cost fails E,
) -> Int fails E {
  proved require width == @width
  claim @follows(old self)
  claim before measuring.run<Token>(recipe, n, cap, _) { (old self).may_run(recipe, n, cap) }

  var untried = 0
  for kind in kinds.in_turn(digits, width) {
    invariant @follows(old self)

    var candidates = Candidates.new(samples, @options.max_fragment, kind)
    @explore(edit candidates, measure)
    untried += candidates.remaining
  }

  untried
}

// Searches these candidates with the trials that are left, and with misses of their own. The series
// from an earlier call have had their turns, so only shortening can give them more runs.
fn Search.explore<Token: Owned + Copy + Key, E>(
  edit self,
  edit candidates: Candidates<Token>,
  measure: fn([Token], Cap) -> Cost fails E,
) fails E {
  proved require candidates.kind.keeps_to(@width)
  claim @follows(old self)
  claim before measuring.run<Token>(recipe, n, cap, _) { (old self).may_run(recipe, n, cap) }

  first_id = @all_series.size
  was_judged = @all_series.map(each => each.is_complete())
  @screen(edit candidates, measure)
  for each in @all_series[first_id..] { @judge.ordinary.learn(each.measurements()) }
  @follow_up_steepest(first_id, measure)
  @follow_up_fragments(first_id, measure)
  @judge_the_rest(was_judged, measure)
}

fn Search.report(self, candidates_left: Int) -> Report<Token> {
  claim every finding in result.findings {
    finding.marks_its_largest() and every recipe: Recipe<Token> {
      if finding.names(recipe) {
        every run: Measurement { finding.measurements.has(run) == @has_run(recipe, run) }
      }
    }
  }

  claim every recipe: Recipe<Token> {
    every run: Measurement {
      if run.is_lower_bound and @has_run(recipe, run) {
        (any entry in result.capped { entry.recipe == recipe })
          or (any finding in result.findings { finding.accounts_for(recipe) })
      }
    }
  }

  claim every entry in result.capped {
    entry.marks_its_largest()
      and (any run in entry.measurements { run.is_lower_bound })
      and (every finding in result.findings { not finding.accounts_for(entry.recipe) })
      and every run: Measurement { entry.measurements.has(run) == @has_run(entry.recipe, run) }
  }

  var ranked = copy @findings
  ranking.rank(edit ranked)
  prove every finding in ranked { @backs(finding) }
  Report {
    findings: ranked,
    capped: ranking.unblamed(@all_series, ranked),
    trials: @options.max_trials - @budget.trials_left,
    candidates_left,
    recipes_left_small: @all_series.count(
      each => not each.is_complete() or each.ran_out_of_numbers()
    ),
    ran_out_of_trials: @budget.trials_left == 0,
  }
}

// Returns the id of the recipe's series, which it starts if there's none yet. Every series has a
// run, so this needs a trial to be left.
fn Search.series_id(edit self, take recipe: Recipe<Token>) -> Size {
  proved require recipe.keeps_to(@width)

  if @ids.get(recipe) is some(id) { return id }
  id = @all_series.size
  @ids[recipe] = id
  @all_series.push(Series.new(recipe, @options.max_length))
  id
}

fn Search.advance<Token: Owned + Copy + Key, E>(
  edit self,
  id: Size,
  measure: fn([Token], Cap) -> Cost fails E,
) -> Bool fails E {
  claim @follows(old self)
  claim before measuring.run<Token>(recipe, n, cap, _) { (old self).may_run(recipe, n, cap) }

  @all_series[id].advance(edit @budget, measure)
}
