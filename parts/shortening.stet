// A recipe that's cut from a sample drags the rest of that sample along. These are the ways to
// leave some of it out.

import ./recipes { Recipe }
import ./tidying { tidy }

// Returns tidy recipes that are shorter than this one, with the shortest first.
pub fn shorter_recipes<Token: Owned + Copy + Key>(recipe: Recipe<Token>) -> List<Recipe<Token>> {
  var shorter = List<Recipe<Token>>()
  for prefix in trimmed(recipe.prefix) { shorter.push(Recipe { ..recipe, prefix }) }
  for opener in trimmed(recipe.opener) { shorter.push(Recipe { ..recipe, opener }) }
  for middle in trimmed(recipe.middle) { shorter.push(Recipe { ..recipe, middle }) }
  for closer in trimmed(recipe.closer) { shorter.push(Recipe { ..recipe, closer }) }
  for ending in trimmed(recipe.ending) { shorter.push(Recipe { ..recipe, ending }) }

  // A bracket can often only go if its partner does too.
  if not recipe.prefix.is_empty() and not recipe.ending.is_empty() {
    shorter.push(Recipe { ..recipe, prefix: [], ending: [] })
  }

  for opener in trimmed(recipe.opener) {
    for closer in trimmed(recipe.closer) { shorter.push(Recipe { ..recipe, opener, closer }) }
  }

  Set.of(shorter.filter_map(each => tidy(each))).keys().sorted_by(each => each.length(1))
}

// The part without all of itself, without each half, without each quarter, and so on down to each
// token.
fn trimmed<Token: Owned + Copy + Key>(part: [Token]) -> List<List<Token>> {
  var results = List<List<Token>>(), width = part.size
  while width > 0 {
    decreases width

    for start in 0..part.size by width {
      results.push(part[..start] + part[min(start + width, part.size)..])
    }

    width = if width == 1 { 0 } else { width.ceil_div(2) }
  }

  results
}
