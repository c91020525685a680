import ./costs { Limit }
import ./cuts { all_cuts, all_numbered_cuts, all_renamed_cuts }

fn first_candidates(
  samples: [List<u8>],
  max_fragment: Size,
  count: Size,
  kind: Kind<u8> = :plain,
) -> Set<Recipe<u8>> {
  var candidates = Candidates.new(samples, max_fragment, kind), recipes = Set<Recipe<u8>>()
  for _ in 0..count { recipes.add(candidates.next() else break) }
  recipes
}

test "every slice, pair and ending is listed, and nothing else" {
  samples: List<List<u8>> = [each("", "a", "aa", "(x,y)", "abcdefg"), each("", "!?")]
  max_fragment = each(1, 2, 3, 8)
  cuts = all_cuts(samples, max_fragment)
  expect first_candidates(samples, max_fragment, 100_000) == Set.of(cuts)
  expect Candidates.new(samples, max_fragment, :plain).remaining == cuts.size
}

test "with digits, each cut is listed with a number in every place, and nothing else is" {
  samples: List<List<u8>> = [each("", "a", "aa", "(x,y)"), each("", "!?")]
  max_fragment = each(1, 2, 3, 8)
  cuts = all_numbered_cuts(samples, max_fragment, "01")
  expect first_candidates(samples, max_fragment, 100_000, :numbered("01", none)) == Set.of(cuts)
  expect Candidates.new(samples, max_fragment, :numbered("01", none)).remaining == cuts.size
}

test "each numbered candidate has the width, and its filling doesn't count in the fragment" {
  cuts = all_numbered_cuts<u8>(["(x,y)"], 3, "01").map(cut => Recipe { ..cut, width: 5 })
  expect first_candidates(["(x,y)"], 3, 100_000, :numbered("01", 5)) == Set.of(cuts)
}

test "a number can replace each run of as many tokens, which don't count in the fragment" {
  samples: List<List<u8>> = [each("(x,y)", "<ab></ab>"), each("", "!?")]
  (max_fragment, width) = (each(1, 3, 8), Limit(each(1, 2, 5)))
  cuts = all_renamed_cuts(samples, max_fragment, "01", width)
  var candidates = Candidates.new(samples, max_fragment, :renamed("01", width))
  expect candidates.remaining == cuts.size
  var listed = Set<Recipe<u8>>()
  while candidates.next() is some(recipe) { listed.add(recipe) }
  expect listed == Set.of(cuts)
}

test "a long sample doesn't starve a later one" {
  long = List.filled_by(250, i => u8(i))
  expect first_candidates([long, "(x)"], 8, 200)
    .has(Recipe { opener: "(", middle: "x", closer: ")" })
}

test "early candidates come from all over a sample" {
  recipes = first_candidates([List.filled_by(250, i => u8(i))], 8, 100)
  tenth = each(0..10)
  expect recipes.any(recipe => recipe.prefix.size / 25 == tenth)
}

test "with more samples than turns, late samples and long fragments still get some" {
  samples = List.filled_by(250, i => List.filled(6, u8(i)))
  recipes = first_candidates(samples, 8, 200)
  expect recipes.any(recipe => recipe.opener[0] >= 225)
  expect recipes.any(recipe => recipe.opener.size >= 4)
}
