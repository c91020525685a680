// A plain model of the candidates, for the tests to compare with.

import ./costs { Limit }
import ./recipes { Recipe }

// Every slice and pair of slices with every ending, by plain loops. Two cuts may give one recipe.
pub fn all_cuts<Token: Owned + Copy + Key>(
  samples: [List<Token>],
  max_fragment: Size,
) -> List<Recipe<Token>> {
  tokens = Set.of(samples.flatten()).keys()
  var recipes = List<Recipe<Token>>()
  for sample in samples {
    for a in 0..sample.size {
      for b in a + 1..=sample.size {
        for c in b..=sample.size {
          for d in c..=sample.size {
            if (c == d and c > b) or (b - a) + (d - c) > max_fragment { continue }
            for ending in all_endings(sample[d..], tokens) {
              recipes.push(Recipe {
                prefix: copy sample[..a],
                opener: copy sample[a..b],
                middle: copy sample[b..c],
                closer: copy sample[c..d],
                ending,
              })
            }
          }
        }
      }
    }
  }

  recipes
}

// Every cut with a number in each place of its opener, and in each place of its closer or in none.
pub fn all_numbered_cuts<Token: Owned + Copy + Key>(
  samples: [List<Token>],
  max_fragment: Size,
  digits: [Token],
) -> List<Recipe<Token>> {
  var recipes = List<Recipe<Token>>()
  if digits.is_empty() { return recipes }
  for cut in all_cuts(samples, max_fragment) {
    for in_opener in 0..=cut.opener.size {
      numbered = Recipe { ..cut, opener_number_at: Size(in_opener), digits: copy digits }
      recipes.push(numbered)
      if cut.closer.is_empty() { continue }
      for in_closer in 0..=cut.closer.size {
        recipes.push(Recipe { ..numbered, closer_number_at: Size(in_closer) })
      }
    }
  }

  recipes
}

fn all_endings<Token: Owned + Copy + Key>(rest: [Token], tokens: [Token]) -> List<List<Token>> {
  var endings: List<List<Token>> = [copy rest, [], copy rest[..max(rest.size - 1, 0)]]
  for token in tokens {
    endings.push([token])
    endings.push(rest + [token])
  }

  endings
}

// Every cut that keeps its ending, with a number in place of `width` tokens of its opener, and
// perhaps of its closer.
pub fn all_renamed_cuts<Token: Owned + Copy + Key>(
  samples: [List<Token>],
  max_fragment: Size,
  digits: [Token],
  width: Limit,
) -> List<Recipe<Token>> {
  var recipes = List<Recipe<Token>>()
  for sample in samples {
    for cut in Set.of(all_cuts([sample], sample.size)) {
      if cut.expand(1) != sample { continue }
      for (opener, opener_at) in without_a_name(cut.opener, width) {
        renamed = Recipe { ..cut, opener, opener_number_at: opener_at, digits: copy digits, width }
        recipes.push(renamed)
        for (closer, closer_at) in without_a_name(cut.closer, width) {
          recipes.push(Recipe { ..renamed, closer, closer_number_at: closer_at })
        }
      }
    }
  }

  recipes.filter(recipe => recipe.fragment_length() <= max_fragment)
}

// Each way to take this many tokens in a row out of a part and leave some, with where they were.
fn without_a_name<Token: Owned + Copy + Key>(
  part: [Token],
  name: Size,
) -> List<(List<Token>, Size)> {
  if part.size <= name { return [] }
  List.filled_by(part.size - name + 1, at => (part[..at] + part[at + name..], Size(at)))
}
