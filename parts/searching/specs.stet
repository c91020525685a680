// The terms that the search's claims are stated in.

part of searching

// Whether a finding lists the runs of each of its recipes, which will get no more.
spec fn Search.backs(self, finding: Finding<Token>) -> Bool {
  finding.marks_its_largest()
    and @has_final_runs(finding.recipe, finding.measurements)
    and every recipe in finding.alike { @has_final_runs(recipe, finding.measurements) }
}

spec fn Search.has_final_runs(self, recipe: Recipe<Token>, runs: [Measurement]) -> Bool {
  @ids.get(recipe) is some(id)
    and @all_series.get(id) is some(each)
    and each.is_complete()
    and runs == each.finished + each.capped.reversed()
}

spec fn Search.has_run(self, recipe: Recipe<Token>, run: Measurement) -> Bool {
  @ids.get(recipe) is some(id)
    and @all_series.get(id) is some(each)
    and (each.finished.has(run) or each.capped.has(run))
}

// Since `earlier`, each run has taken a trial and been recorded under its recipe. No other record
// has been added, changed or lost.
spec fn Search.follows(self, earlier: Search<Token>) -> Bool {
  measuring.run.calls.size == earlier.budget.trials_left - @budget.trials_left
    and every recipe: Recipe<Token> {
      every run: Measurement {
        @has_run(recipe, run)
          == (earlier.has_run(recipe, run) or measuring.run<Token>(recipe) returned run)
      }
    }
}

// Whether a run with n repeats keeps to the options and the width, and is smaller than each of its
// recipe's runs that hit the cap, whether that's on record here or was made since.
spec fn Search.may_run(self, recipe: Recipe<Token>, n: Int, cap: Cap) -> Bool {
  recipe.input(n).size <= @options.max_length
    and cap == @options.cap
    and recipe.keeps_to(@width)
    and recipe.has_numbers_for(n)
    and every run: Measurement {
      if run.is_lower_bound
          and (@has_run(recipe, run) or measuring.run<Token>(recipe) returned run) {
        n < run.repeats
      }
    }
}
