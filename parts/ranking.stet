// Makes a report's two lists, and puts each in order.

import ./matching
import ./measuring { Measurement, Series }
import ./reports { CappedRecipe, Finding }

// Adds a finding, or lists its recipe under an earlier one that measured the same.
pub fn record<Token: Owned + Copy + Key>(
  edit findings: List<Finding<Token>>,
  take new: Finding<Token>,
) {
  edit twin = findings.first_where(known => {
    known.metric == new.metric and known.measurements == new.measurements
  }) else return findings.push(new)

  if twin.recipe != new.recipe { twin.alike.push_unique(new.recipe) }
}

// Puts work before depth, then the steepest first to the nearest half degree, and then the one that
// costs the most for its length.
pub fn rank<Token: Owned + Copy + Key>(edit findings: List<Finding<Token>>) {
  findings.sort_by(
    finding => (
      Int(finding.metric),
      -(2.0 * finding.growth.steepness()).round(),
      -finding.cost_per_token(),
    )
  )
}

// Lists the series that hit the cap and that no finding accounts for, by the shortest input that
// hit it. Ties stay in the order of `all_series`.
pub fn unblamed<Token: Owned + Copy + Key>(
  all_series: [Series<Token>],
  findings: [Finding<Token>],
) -> List<CappedRecipe<Token>> {
  claim every each in all_series {
    each.capped.is_empty()
      or (any entry in result { entry.recipe == each.recipe })
      or (any finding in findings { finding.accounts_for(each.recipe) })
  }

  claim every entry in result {
    entry.marks_its_largest()
      and (every finding in findings { not finding.accounts_for(entry.recipe) })
      and any each in all_series {
        entry.recipe == each.recipe
          and entry.measurements == each.finished + each.capped.reversed()
          and not each.capped.is_empty()
      }
  }

  var entries = all_series.filter_map(series => {
    if series.capped.is_empty() or matching.is_accounted_for(series.recipe, findings) {
      return none
    }

    CappedRecipe {
      recipe: series.recipe,
      measurements: series.measurements(),
      largest_within_budget: series.largest_within_budget(),
    }
  })

  entries.sort_by(entry => shortest_capped_length(entry.measurements))
  entries
}

fn shortest_capped_length(runs: [Measurement]) -> Size {
  runs.first_where(run => run.is_lower_bound)?.length
    else panic("a recipe is only listed if it hit the cap")
}
