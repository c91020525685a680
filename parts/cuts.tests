// A plain model of the candidates, for the tests to compare with.

import ./recipes { Recipe }

// Every slice and pair of slices with every ending, by plain loops. Two cuts may give one recipe.
pub fn all_cuts<Token: Owned + Copy + Key>(
  samples: [List<Token>],
  max_fragment: Size,
) -> List<Recipe<Token>> {
  tokens = Set.of(samples.flatten()).keys()
  var recipes = List<Recipe<Token>>()
  for sample in samples {
    for a in 0..sample.size {
      for b in a + 1..=sample.size {
        for c in b..=sample.size {
          for d in c..=sample.size {
            if (c == d and c > b) or (b - a) + (d - c) > max_fragment { continue }
            for ending in all_endings(sample[d..], tokens) {
              recipes.push(Recipe {
                prefix: copy sample[..a],
                opener: copy sample[a..b],
                middle: copy sample[b..c],
                closer: copy sample[c..d],
                ending,
              })
            }
          }
        }
      }
    }
  }

  recipes
}

// Every cut with a number in each place of its opener, and in each place of its closer or in none.
pub fn all_numbered_cuts<Token: Owned + Copy + Key>(
  samples: [List<Token>],
  max_fragment: Size,
  digits: [Token],
) -> List<Recipe<Token>> {
  var recipes = List<Recipe<Token>>()
  if digits.is_empty() { return recipes }
  for cut in all_cuts(samples, max_fragment) {
    for in_opener in 0..=cut.opener.size {
      numbered = Recipe { ..cut, opener_number_at: Size(in_opener), digits: copy digits }
      recipes.push(numbered)
      if cut.closer.is_empty() { continue }
      for in_closer in 0..=cut.closer.size {
        recipes.push(Recipe { ..numbered, closer_number_at: Size(in_closer) })
      }
    }
  }

  recipes
}

fn all_endings<Token: Owned + Copy + Key>(rest: [Token], tokens: [Token]) -> List<List<Token>> {
  var endings: List<List<Token>> = [copy rest, [], copy rest[..max(rest.size - 1, 0)]]
  for token in tokens {
    endings.push([token])
    endings.push(rest + [token])
  }

  endings
}
