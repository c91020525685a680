// What a search tells its user, and the terms that claims about it are stated in.

import ./growth { Growth, Metric }
import ./measuring { Measurement }
import ./recipes { Recipe }

pub data Report<Token: Owned + Copy + Key> {
  findings: List<Finding<Token>>,  // The worst comes first.
  // The recipes that hit the cap, and that no finding accounts for. The one with the shortest input
  // that hit it comes first. A report is only clean if both lists are empty.
  capped: List<CappedRecipe<Token>>,
  trials: Int,
  candidates_left: Int,  // The cuts of the samples that there was no room to try.
  // The recipes that had runs, but weren't run to the end or ran out of numbers. Some may have hit
  // the cap.
  recipes_left_small: Int,
  ran_out_of_trials: Bool,  // If so, follow-ups may have been cut short, and findings lost.
}

// A recipe whose cost is out of proportion to its input's length.
pub data Finding<Token: Owned + Copy + Key> {
  recipe: Recipe<Token>,
  metric: Metric,  // The cost that grows.
  growth: Growth,
  measurements: List<Measurement>,  // Every run of this recipe, from the smallest to the largest.
  largest_within_budget: Measurement?,  // This is none if even one repeat hit the cap.
  alike: List<Recipe<Token>> = [],  // Other recipes whose measurements were exactly the same.
}

internal fn Finding.cost_per_token(self) -> F64 { growth.cost_per_token(@measurements, @metric) }

// A recipe that hit the cap and wasn't blamed. It may be a fault that its runs can't show, or
// linear work under a low cap.
pub data CappedRecipe<Token: Owned + Copy + Key> {
  recipe: Recipe<Token>,
  measurements: List<Measurement>,  // Every run of this recipe, from the smallest to the largest.
  largest_within_budget: Measurement?,  // This is none if no run finished.
}

pub spec fn Finding.names(self, recipe: Recipe<Token>) -> Bool {
  recipe == @recipe or @alike.has(recipe)
}

// Whether a recipe repeats every token that this finding's does, or that one of those alike does.
pub spec fn Finding.accounts_for(self, other: Recipe<Token>) -> Bool {
  other.repeats_all_of(@recipe) or any known in @alike { other.repeats_all_of(known) }
}

pub spec fn Finding.marks_its_largest(self) -> Bool {
  is_largest_finished(@largest_within_budget, @measurements)
}

pub spec fn CappedRecipe.marks_its_largest(self) -> Bool {
  is_largest_finished(@largest_within_budget, @measurements)
}

// Whether `marked` is the largest of the runs that finished, or is none because none did.
spec fn is_largest_finished(marked: Measurement?, runs: [Measurement]) -> Bool {
  if marked is some(largest) {
    runs.has(largest)
      and not largest.is_lower_bound
      and every run in runs { run.is_lower_bound or run.repeats <= largest.repeats }
  } else {
    every run in runs { run.is_lower_bound }
  }
}
