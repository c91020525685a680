// Measures the recipes that shortening.stet offers for a finding, and keeps the shortest that will
// do.

part of searching

// Leaves out all that it can while the recipe stays harmful, and at least half as costly for its
// length. A shorter recipe has runs of its own, and never inherits the longer one's.
fn Search.shorten<Token: Owned + Copy + Key, E>(
  edit self,
  take found: Finding<Token>,
  measure: fn([Token], Cap) -> Cost fails E,
) -> Finding<Token> fails E {
  proved require found.recipe.keeps_to(@width)
  claim @follows(old self)
  claim before measuring.run<Token>(recipe, n, cap, _) { (old self).may_run(recipe, n, cap) }
  claim if succeeds and (old self).backs(old found) { @backs(result) }

  least_cost = found.cost_per_token() / 2.0
  var shortest = take found
  while @first_shorter(shortest, least_cost, measure) is some(shorter) {
    invariant shortest.recipe.keeps_to(@width)
    invariant if (old self).backs(old found) { @backs(shortest) }

    shortest = shorter
  }

  shortest
}

fn Search.first_shorter<Token: Owned + Copy + Key, E>(
  edit self,
  finding: Finding<Token>,
  least_cost: F64,
  measure: fn([Token], Cap) -> Cost fails E,
) -> Finding<Token>? fails E {
  proved require finding.recipe.keeps_to(@width)
  claim @follows(old self)
  claim before measuring.run<Token>(recipe, n, cap, _) { (old self).may_run(recipe, n, cap) }
  claim if succeeds and result is some(shorter) { @backs(shorter) }

  for omission in shortening.omissions(finding.recipe) {
    invariant @follows(old self)

    if @budget.trials_left == 0 { break }
    recipe = shortening.without(finding.recipe, omission) else continue
    id = @series_id(recipe)
    while @advance(id, measure) {}

    shorter = @judge.finding_for(@all_series[id], finding.metric) else continue
    if shorter.cost_per_token() >= least_cost { return shorter }
  }

  none
}
