// What the tests of whole searches share: things to give a search, and ways to read its report.

import ./costly { Cap, Finding, Options, Recipe, Report }

pub const quick = Options {
  cap: Cap { work: 20_000, depth: 200 },
  max_length: 512,
  max_trials: 4000,
}

pub const decimal = "0123456789"

pub fn is_clean(report: Report<u8>) -> Bool {
  report.findings.is_empty() and report.capped.is_empty()
}

// Each finding's own recipe, with the worst first.
pub fn recipes_in<Token: Owned + Copy + Key>(report: Report<Token>) -> List<Recipe<Token>> {
  report.findings.map(found => found.recipe)
}

// A finding's recipe, and those that are alike.
pub fn recipes_of<Token: Owned + Copy + Key>(finding: Finding<Token>) -> List<Recipe<Token>> {
  finding.alike + [finding.recipe]
}

// Every recipe that any finding names.
pub fn blamed<Token: Owned + Copy + Key>(report: Report<Token>) -> List<Recipe<Token>> {
  report.findings.flat_map(finding => recipes_of(finding))
}

pub fn repeats(recipe: Recipe<u8>, token: u8) -> Bool { (recipe.opener + recipe.closer).has(token) }
