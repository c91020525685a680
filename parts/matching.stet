// Says whether a recipe is likely to be a fault that's already been found, going by its tokens.

import ./recipes { Recipe }
import ./reports { Finding }

// Whether a recipe that's heading for this degree isn't worth following up: it has all of the
// finding's tokens, repeats those that the finding repeats, and is hardly any steeper.
pub fn explains<Token: Owned + Copy + Key>(
  finding: Finding<Token>,
  other: Recipe<Token>,
  degree: F64,
) -> Bool {
  degree <= finding.growth.steepness() + 0.5
    and (has_tokens_of(other, finding.recipe)
      or finding.alike.any(known => has_tokens_of(other, known)))
}

// Whether a recipe that hit the cap can be left out of the report's `capped`.
pub fn is_accounted_for<Token: Owned + Copy + Key>(
  recipe: Recipe<Token>,
  findings: [Finding<Token>],
) -> Bool {
  claim result == any finding in findings { finding.accounts_for(recipe) }

  findings.any(finding => {
    repeats_tokens_of(recipe, finding.recipe)
      or finding.alike.any(known => repeats_tokens_of(recipe, known))
  })
}

fn has_tokens_of<Token: Owned + Copy + Key>(other: Recipe<Token>, known: Recipe<Token>) -> Bool {
  repeats_tokens_of(other, known) and own_tokens(other).has_all(own_tokens(known))
}

// This leaves out a number's digits, which mustn't pass for tokens that look the same.
fn own_tokens<Token: Owned + Copy + Key>(recipe: Recipe<Token>) -> Set<Token> {
  Set.of(recipe.prefix + recipe.opener + recipe.middle + recipe.closer + recipe.ending)
}

fn repeats_tokens_of<Token: Owned + Copy + Key>(
  other: Recipe<Token>,
  known: Recipe<Token>,
) -> Bool {
  if known.is_numbered() and not other.is_numbered() { return false }
  (known.opener + known.closer).all(token => other.opener.has(token) or other.closer.has(token))
}
