// Searches for fragments that, when repeated or nested, make a parser or a matcher do
// disproportionate work, and returns short recipes for regression tests.

pub module

import ./parts/arguments
import ./parts/costs
import ./parts/describing
import ./parts/growth
import ./parts/measuring
import ./parts/recipes
import ./parts/reports
import ./parts/searching

// What the routine under test is given, and what it reports.
pub type Cap = costs.Cap
pub type Limit = costs.Limit
pub type Cost = costs.Cost
pub type Meter = costs.Meter
pub type CapReached = costs.CapReached

// What a search is given.
pub type Options = arguments.Options
pub type MaxLength = arguments.MaxLength
pub type SampleError = arguments.SampleError

// What a search returns.
pub type Report<Token: Owned + Copy + Key> = reports.Report<Token>
pub type Finding<Token: Owned + Copy + Key> = reports.Finding<Token>
pub type CappedRecipe<Token: Owned + Copy + Key> = reports.CappedRecipe<Token>
pub type Recipe<Token: Owned + Copy + Key> = recipes.Recipe<Token>
pub type Measurement = measuring.Measurement
pub type Metric = growth.Metric
pub type Growth = growth.Growth

// Repeats and nests slices of the samples, changes their endings, and reports the recipes whose
// cost is out of proportion to their length, and any others that hit the cap. Endings only use
// tokens from the samples, so include one that the routine rejects.
//
// `measure` runs the routine on one input, and has to stop it at the cap, as a Meter does. If it
// fails, the search stops and passes the failure on.
//
// Given `digits`, the search goes on to number its repeats with the trials that are left, which
// finds faults that need many different names. The first digit is zero. Given a `width` too, it
// writes every number with exactly that many digits, and a recipe ends when those numbers run out.
// It then also tries the numbers in place of the samples' own names.
pub fn search<Token: Owned + Copy + Key, E>(
  samples: [List<Token>],
  measure: fn([Token], Cap) -> Cost fails E,
  options: Options = Options {},
  digits: [Token] = [],
  width: Limit? = none,
) -> Report<Token> fails SampleError | E {
  // A run is one call of `measure`, on the input that a recipe has with so many repeats.
  claim if succeeds {
    result.trials == measuring.run.calls.size <= options.max_trials
  }

  claim if succeeds {
    result.ran_out_of_trials == (result.trials == options.max_trials)
  }

  claim if fails { measuring.run.calls.size <= options.max_trials }
  claim before measuring.run<Token>(recipe, repeats, cap, _) {
    recipe.input(repeats).size <= options.max_length and cap == options.cap
  }

  // Digits that can't write different numbers are refused before any run.
  spec can_count = digits.size != 1 and digits.all_distinct(digit => digit)
  claim if succeeds { can_count }
  claim before measuring.run<Token>(_, _, _, _) { can_count }

  // Every number has the width that was given, if any, and no run needs more numbers than it has.
  claim before measuring.run<Token>(recipe, repeats, _, _) {
    recipe.keeps_to(width) and recipe.has_numbers_for(repeats)
  }

  // A width is refused before any run if there are no digits, or too little room for it.
  spec can_fill = if width is some(size) {
    not digits.is_empty()
      and every sample in samples { 4 * (sample.size + 1 + 2 * size) <= options.max_length }
  } else {
    true
  }

  claim if succeeds { can_fill }
  claim before measuring.run<Token>(_, _, _, _) { can_fill }

  // Once a run has hit the cap, its recipe is never run at that size or a larger one.
  claim before measuring.run<Token>(recipe, repeats, _, _) {
    every measuring.run<Token>(other, _, _, _) returned earlier {
      if other == recipe and earlier.is_lower_bound { repeats < earlier.repeats }
    }
  }

  // A finding lists every run of its recipe and no other, and so it does for each that's alike.
  claim if succeeds {
    every finding in result.findings {
      every recipe: Recipe<Token> {
        if finding.names(recipe) {
          every run: Measurement {
            finding.measurements.has(run) == (measuring.run<Token>(recipe) returned run)
          }
        }
      }
    }
  }

  claim if succeeds {
    every finding in result.findings { finding.marks_its_largest() }
  }

  // If any run hit the cap, the report shows it.
  claim if succeeds {
    every recipe: Recipe<Token> {
      every run: Measurement {
        if run.is_lower_bound and measuring.run<Token>(recipe) returned run {
          (any entry in result.capped { entry.recipe == recipe })
            or (any finding in result.findings { finding.accounts_for(recipe) })
        }
      }
    }
  }

  // A recipe is only listed if it hit the cap, and no finding accounts for it.
  claim if succeeds {
    every entry in result.capped {
      (any run in entry.measurements { run.is_lower_bound })
        and every finding in result.findings { not finding.accounts_for(entry.recipe) }
    }
  }

  // Its entry keeps the promises of a finding.
  claim if succeeds {
    every entry in result.capped {
      entry.marks_its_largest() and every run: Measurement {
        entry.measurements.has(run) == (measuring.run<Token>(entry.recipe) returned run)
      }
    }
  }

  searching.search(samples, measure, options, digits, width)
}

// Writes a finding's recipe, its growth and a table of its runs. `show` writes one part of the
// recipe, and for bytes it can be `quote`.
pub fn describe<Token: Owned + Copy + Key>(
  finding: Finding<Token>,
  show: fn([Token]) -> Text,
) -> Text {
  describing.finding_text(finding, show)
}

// Writes an entry of a report's `capped` as `describe` writes a finding, but with no growth.
pub fn describe_capped<Token: Owned + Copy + Key>(
  entry: CappedRecipe<Token>,
  show: fn([Token]) -> Text,
) -> Text {
  describing.capped_text(entry, show)
}

// Writes bytes as a Stet literal: a string if they're plain ASCII, and otherwise a list of numbers.
pub fn quote(bytes: [u8]) -> Text { describing.quote(bytes) }
