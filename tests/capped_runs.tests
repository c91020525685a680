// What a report says of runs that hit the cap, whether or not they show growth to blame.

import costly { Cap, CappedRecipe, Cost, Options, Recipe, Report }
import /helpers { blamed, is_clean, quick, recipes_in, repeats }
import /routines { count_of }

fn jumps_from_dear(input: [u8], cap: Cap) -> Cost {
  Cost { work: if count_of(input, 'b') >= 3000 { cap.work } else { 100 * input.size } }
}

fn gives_up(input: [u8], _cap: Cap) -> Cost {
  Cost { work: input.size, was_stopped: count_of(input, 'b') >= 100 }
}

fn doubles_from_dear(input: [u8], cap: Cap) -> Cost {
  Cost { work: min(3600 * 2.pow(min(input.size, 30)), cap.work) }
}

// The list's one entry, in a report that has no findings.
fn only_entry(report: Report<u8>) -> CappedRecipe<u8> {
  expect report.findings.is_empty() and report.capped.size == 1
  report.capped[0]
}

// The length and the work of each run that hit the cap.
fn lower_bounds(entry: CappedRecipe<u8>) -> List<(Int, Int)> {
  entry.measurements.filter(run => run.is_lower_bound).map(run => (Int(run.length), Int(run.work)))
}

fn largest_finished(entry: CappedRecipe<u8>) -> (Int, Int)? {
  entry.largest_within_budget.map(run => (Int(run.length), Int(run.work)))
}

test "a jump to the cap from work that was already dear is listed, at no cost in trials" {
  report = costly.search(["b"], jumps_from_dear)
  entry = only_entry(report)
  expect report.trials == 14 and entry.recipe == Recipe<u8> { opener: "b" }
  expect largest_finished(entry) == (2944, 294_400)
  expect lower_bounds(entry) == [(3072, 1_000_000), (4096, 1_000_000)]
}

test "a routine that's stopped after little work is listed" {
  entry = only_entry(costly.search(["b"], gives_up))
  expect entry.recipe == Recipe<u8> { opener: "b" } and largest_finished(entry) == (96, 96)
  expect lower_bounds(entry) == [(100, 100), (104, 104), (112, 112), (128, 128)]
}

test "an exponential with only one finished run is listed" {
  entry = only_entry(costly.search(["a"], doubles_from_dear))
  expect entry.recipe == Recipe<u8> { opener: "a" } and largest_finished(entry) == (8, 921_600)
  expect lower_bounds(entry).map(bound => bound.0) == [9, 10, 12, 16]
}

test "a capped recipe's text has all of its runs, and no growth" {
  entry = only_entry(costly.search(["a"], doubles_from_dear))
  expect costly.describe_capped(entry, costly.quote).lines() == [
    `Recipe { opener: "a" }`,
    "  hit the cap and wasn't blamed",
    "      repeats       length         work        depth",
    "            8            8      921,600            0  largest within budget",
    "            9            9 >= 1,000,000         >= 0",
    "           10           10 >= 1,000,000         >= 0",
    "           12           12 >= 1,000,000         >= 0",
    "           16           16 >= 1,000,000         >= 0",
  ]
}

fn dear_but_linear(input: [u8], cap: Cap) -> Cost { Cost { work: min(500 * input.size, cap.work) } }

test "linear work under a low cap is listed, and a higher cap clears it" {
  expect largest_finished(only_entry(costly.search(["a"], dear_but_linear))) == (1984, 992_000)
  roomy = costly.search(["a"], dear_but_linear, Options { cap: Cap { work: 10_000_000 } })
  expect is_clean(roomy)
}

fn dear_in_b(input: [u8], cap: Cap) -> Cost {
  Cost { work: min(input.size + 2000 * count_of(input, 'b'), cap.work) }
}

fn repeated(recipe: Recipe<u8>) -> Set<u8> { Set.of(recipe.opener + recipe.closer) }

test "linear work isn't blamed from one finished run" {
  report = costly.search(["ba)"], dear_in_b, Options { cap: Cap { work: 3000 } })
  expect report.findings.all(finding => finding.largest_within_budget is none)

  // Its first repeat takes 2,003 steps. A recipe with another b in its frame has no run that ends.
  recipe = Recipe<u8> { opener: "b", ending: "a)" }
  expect not report.findings.is_empty()
  expect report.capped.any(entry => entry.recipe == recipe)
    or blamed(report).any(known => repeated(recipe).has_all(repeated(known)))

  roomy = costly.search(["ba)"], dear_in_b, Options { cap: Cap { work: 10_000_000 } })
  expect is_clean(roomy)
}

fn squared_in_b(input: [u8], cap: Cap) -> Cost {
  Cost { work: min(input.size + count_of(input, 'b').pow(2), cap.work) }
}

test "recipes that a finding accounts for aren't listed" {
  report = costly.search(["a b"], squared_in_b)
  expect recipes_in(report) == [Recipe<u8> { opener: "b" }]
  expect report.capped.is_empty()
}

test "a finding doesn't hide capped recipes that repeat other tokens" {
  report = costly.search<u8>(["a b"], (input, cap) => {
    Cost { ..squared_in_b(input, cap), was_stopped: count_of(input, 'a') >= 100 }
  })

  expect report.findings == costly.search(["a b"], squared_in_b).findings
  for entry in report.capped {
    expect repeats(entry.recipe, 'a') and not repeats(entry.recipe, 'b')
  }

  first = report.capped[0]
  shortest = first.measurements.filter(run => run.is_lower_bound)[0]
  expect first.recipe.expand(shortest.repeats) == "a".repeat(100).bytes
}

test "a recipe that hit the depth cap in its only run is listed, with no size within budget" {
  entry = only_entry(
    costly.search<u8>(["a"], (_, cap) => Cost { work: 1, depth: cap.depth }, Options {
      max_trials: 1,
    })
  )

  expect entry.largest_within_budget is none and lower_bounds(entry) == [(8, 1)]
}

test "a recipe is listed though the trials ran out before it was followed up" {
  report = costly.search<u8>(
    ["a"],
    (input, cap) => Cost { work: if input.size >= 16 { cap.work } else { input.size } },
    Options { max_trials: 3 },
  )

  expect report.ran_out_of_trials
  expect only_entry(report).measurements.map(run => (run.length, run.is_lower_bound))
    == [(8, false), (12, false), (16, true)]
}

test "a sudden jump to the cap is reported as a lower bound" {
  report = costly.search<u8>(["a"], (input, cap) => {
    Cost { work: if input.size > 255 { cap.work } else { input.size } }
  }, quick)

  expect report.findings[0].growth == :at_least(7.3)
  expect report.findings[0].largest_within_budget?.length == 248
}

test "a routine that never finishes has no size within budget" {
  report = costly.search<u8>(["a=1;", "?"], (input, cap) => {
    Cost { work: if input.has('?') { cap.work } else { input.size } }
  }, quick)

  worst = report.findings[0]
  expect worst.recipe == Recipe<u8> { opener: "?" }
  expect worst.growth == :unknown and worst.largest_within_budget is none
  expect report.findings.all(finding => finding.metric == :work)
}

test "a finding that hit the cap with a single repeat shows nothing but lower bounds" {
  report = costly.search<u8>(["a"], (_, cap) => Cost { work: cap.work })
  expect report.trials == 4 and report.findings.size == 1
  expect report.findings[0].largest_within_budget is none
  expect costly.describe(report.findings[0], costly.quote).lines() == [
    `Recipe { opener: "a" }`,
    "  work hits the cap with a single repeat",
    "      repeats       length         work        depth",
    "            1            1 >= 1,000,000         >= 0",
    "            2            2 >= 1,000,000         >= 0",
    "            4            4 >= 1,000,000         >= 0",
    "            8            8 >= 1,000,000         >= 0",
  ]
}

test "linear work isn't blamed for hitting the cap, even behind a long prefix that's free" {
  rate = each(1, 90, 1500)
  report = costly.search<u8>(["# a comment that's skipped\nx"], (input, cap) => {
    Cost { work: min(rate * count_of(input, 'x'), cap.work) }
  }, quick)

  expect report.findings.is_empty()
}

test "nothing longer is run once an input has hit the cap" {
  var calls = List<(Int, Bool)>()
  _ = costly.search<u8>(["aaaa"], (input, cap) => {
    work = min(input.size.pow(3), cap.work)
    calls.push((input.size, work == cap.work))
    Cost { work }
  }, quick)

  expect calls.any(call => call.1)
  for index, (length, was_capped) in calls {
    if was_capped { expect calls[index + 1..].all(later => later.0 < length) }
  }
}
