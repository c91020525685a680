// Many recipes describe the same inputs, as "b" and then "ab" repeated does with "ba" repeated and
// then "b". Tidying gives them one form, so that the search measures them once.

import ./recipes { Recipe }

// Returns a recipe that's no longer than this one, and makes the same inputs, with perhaps a few
// smaller ones first. It's none if the recipe has nothing to repeat.
pub fn tidy<Token: Owned + Copy + Key>(take recipe: Recipe<Token>) -> Recipe<Token>? {
  claim (result is none) == (old recipe.fragment_length() == 0)
  claim if result is some(tidied) { tidied.opener.size > 0 }
  claim if result is some(tidied) {
    tidied.opener_number_at == old recipe.opener_number_at and tidied.width == old recipe.width
  }

  // No two numbered repeats are the same, so they can't be merged with what's around them.
  if recipe.is_numbered() {
    if not recipe.closer.is_empty() { return recipe }
    return Recipe { ..recipe, middle: [], ending: recipe.middle + recipe.ending }
  }

  Recipe { prefix, opener, middle, closer, ending, .. } = take recipe
  if opener.is_empty() and closer.is_empty() { return none }
  if opener.is_empty() { return repeating(prefix + middle, closer, ending) }
  if closer.is_empty() { return repeating(prefix, opener, middle + ending) }

  // The two sides may only be one long run, as in "ab" n times, "a", and "ba" n times.
  unit = root(opener)
  if unit + middle == middle + root(closer) {
    return repeating(prefix, opener + unit.repeat(copies_of_root(closer)), middle + ending)
  }

  nesting(Recipe { prefix, opener, middle, closer, ending })
}

// Returns the recipe that grows in the smallest steps and can make all of this tidy one's inputs,
// as "ab" repeated does for "abab" repeated. It makes the inputs between those too.
pub fn finest<Token: Owned + Copy + Key>(recipe: Recipe<Token>) -> Recipe<Token> {
  claim result.opener_number_at == recipe.opener_number_at and result.width == recipe.width

  if recipe.is_numbered() { return recipe }
  common = copies_of_root(recipe.opener).gcd(copies_of_root(recipe.closer))
  tidy(Recipe {
    ..recipe,
    opener: copy recipe.opener[..recipe.opener.size / common],
    closer: copy recipe.closer[..recipe.closer.size / common],
  }) else panic("a tidy recipe has an opener")
}

fn repeating<Token: Owned + Copy + Key>(
  prefix: [Token],
  fragment: [Token],
  ending: [Token],
) -> Recipe<Token> {
  var recipe = Recipe { prefix: copy prefix, opener: copy fragment, middle: copy ending }
  start_early(edit recipe)
  var rest = recipe.middle[..]
  while rest.starts_with(recipe.opener) {
    decreases rest.size

    rest = rest[recipe.opener.size..]
  }

  Recipe { prefix: recipe.prefix, opener: recipe.opener, ending: copy rest }
}

fn nesting<Token: Owned + Copy + Key>(take given: Recipe<Token>) -> Recipe<Token> {
  var recipe = take given
  start_early(edit recipe)
  finish_late(edit recipe)

  var inner = recipe.middle[..]
  while inner.strip_prefix(recipe.opener)?.strip_suffix(recipe.closer) is some(shorter) {
    decreases inner.size

    inner = shorter
  }

  Recipe { ..recipe, middle: copy inner }
}

// Starts the run of openers as early as it can. "b", then "ab" repeated, becomes "ba" repeated,
// then "b".
fn start_early<Token: Owned + Copy + Key>(edit recipe: Recipe<Token>) {
  var start = recipe.prefix.size
  while start > 0 and recipe.prefix[start - 1] == recipe.opener[recipe.opener.size - 1] {
    recipe.opener.rotate_right(1)
    start -= 1
  }

  moved = recipe.prefix.split_off(start)
  recipe.middle = moved + recipe.middle
}

// Does the same for the end of the run of closers.
fn finish_late<Token: Owned + Copy + Key>(edit recipe: Recipe<Token>) {
  var end = 0
  while end < recipe.ending.size and recipe.ending[end] == recipe.closer[0] {
    recipe.closer.rotate_left(1)
    end += 1
  }

  recipe.middle.extend(recipe.ending[..end])
  recipe.ending.remove_range(0, end)
}

// The shortest start of a fragment that makes all of it when repeated.
fn root<Token: Owned + Copy + Key>(fragment: [Token]) -> List<Token> {
  size = fragment.size
  for period in 1..size {
    if size % period == 0 and fragment[period..] == fragment[..size - period] {
      return copy fragment[..period]
    }
  }

  copy fragment
}

fn copies_of_root<Token: Owned + Copy + Key>(fragment: [Token]) -> Int {
  if fragment.is_empty() { 0 } else { fragment.size / root(fragment).size }
}
