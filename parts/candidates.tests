fn first_candidates(samples: [List<u8>], max_fragment: Size, count: Size) -> Set<Recipe<u8>> {
  var candidates = Candidates.new(samples, max_fragment), recipes = Set<Recipe<u8>>()
  for _ in 0..count { recipes.add(candidates.next() else break) }
  recipes
}

// Every slice and pair of slices with every ending, by plain loops.
fn all_cuts(samples: [List<u8>], max_fragment: Size) -> Set<Recipe<u8>> {
  var recipes = Set<Recipe<u8>>()
  for sample in samples {
    for a in 0..sample.size {
      for b in a + 1..=sample.size {
        for c in b..=sample.size {
          for d in c..=sample.size {
            if (c == d and c > b) or (b - a) + (d - c) > max_fragment { continue }
            for ending in all_endings(sample[d..], samples.flatten()) {
              recipes.add(Recipe {
                prefix: copy sample[..a],
                opener: copy sample[a..b],
                middle: copy sample[b..c],
                closer: copy sample[c..d],
                ending,
              })
            }
          }
        }
      }
    }
  }

  recipes
}

fn all_endings(rest: [u8], tokens: [u8]) -> List<List<u8>> {
  var endings: List<List<u8>> = [copy rest, []]
  if not rest.is_empty() { endings.push(copy rest[..rest.size - 1]) }
  for token in tokens {
    endings.push([token])
    endings.push(rest + [token])
  }

  endings
}

test "every slice, pair and ending is listed, and nothing else" {
  samples: List<List<u8>> = [each("", "a", "aa", "(x,y)", "abcdefg"), each("", "!?")]
  max_fragment = each(1, 2, 3, 8)
  expect first_candidates(samples, max_fragment, 100_000) == all_cuts(samples, max_fragment)
}

test "a long sample doesn't starve a later one" {
  long = List.filled_by(250, i => u8(i))
  expect first_candidates([long, "(x)"], 8, 200)
    .has(Recipe { opener: "(", middle: "x", closer: ")" })
}

test "early candidates come from all over a sample" {
  recipes = first_candidates([List.filled_by(250, i => u8(i))], 8, 100)
  tenth = each(0..10)
  expect recipes.any(recipe => recipe.prefix.size / 25 == tenth)
}

test "with more samples than turns, late samples and long fragments still get some" {
  samples = List.filled_by(250, i => List.filled(6, u8(i)))
  recipes = first_candidates(samples, 8, 200)
  expect recipes.any(recipe => recipe.opener[0] >= 225)
  expect recipes.any(recipe => recipe.opener.size >= 4)
}
