// Searches with digits, for faults that need many different names.

import costly { Cap, Cost, Options, Recipe, Report, SampleError }
import /helpers { decimal, is_clean, recipes_in, repeats }
import /routines { count_of, different_tags }
import ./json_parser

fn logged_query_search(digits: [u8]) -> (Report<u8>, List<List<u8>>) {
  var calls = List<List<u8>>()
  report = costly.search<u8>(["a=1&b=2"], (input, cap) => {
    calls.push(copy input)
    routines.query(input, cap)
  }, digits: digits)

  (report, calls)
}

test "a fault that needs different names is found, after the same calls as without digits" {
  set_time_limit(120s)
  (plain, plain_calls) = logged_query_search("")
  expect is_clean(plain) and plain.trials == 8676

  (report, calls) = logged_query_search(decimal)
  expect calls.starts_with(plain_calls) and report.trials == calls.size
  worst = report.findings[0]
  expect worst.metric == :work and worst.recipe.is_numbered() and repeats(worst.recipe, '&')
  expect worst.growth is :about(degree) and 1.7 <= degree <= 2.1
}

test "digits that can't write different numbers are refused before any call" {
  (digits, error) = each(("0", SampleError.one_digit), ("010", SampleError.repeated_digit(2)))
  var calls = 0
  _ = costly.search<u8>(["a=1&b=2"], (input, cap) => {
    calls += 1
    routines.query(input, cap)
  }, digits: digits) catch refusal {
    expect refusal == error and calls == 0
    return
  }

  expect false
}

test "numbered candidates that there's no trial for are counted as left" {
  one_trial = Options { max_trials: 1 }
  expect costly.search(["a=1&b=2"], routines.query, one_trial).candidates_left == 2309

  var calls = 0
  report = costly.search<u8>(["a=1&b=2"], (input, cap) => {
    calls += 1
    routines.query(input, cap)
  }, one_trial, decimal)

  expect calls == 1 and report.ran_out_of_trials and report.candidates_left > 2309
}

fn matches_tags(input: [u8], cap: Cap) -> Cost {
  Cost { work: min(input.size + (different_tags(input)?.size else 0).pow(2), cap.work) }
}

test "a fault that needs each closer to match its opener is found" {
  set_time_limit(120s)
  expect is_clean(costly.search(["<a></a>"], matches_tags))
  report = costly.search(["<a></a>"], matches_tags, digits: decimal)
  expect report.findings.any(found => {
    found.metric == :work
      and found.recipe.opener_number_at is not none
      and found.recipe.closer_number_at is not none
  })
}

// Whether the input with 12 repeats has the last of its numbers in a key.
fn numbers_a_key(recipe: Recipe<u8>) -> Bool {
  pieces = recipe.expand(12).split('"').list()
  for index in 1..pieces.size - 1 by 2 {
    if pieces[index].contains("11") and pieces[index + 1].starts_with(":") { return true }
  }

  false
}

test "a JSON parser's comparisons of keys are found, and its nesting limit isn't blamed" {
  set_time_limit(120s)
  sample: List<u8> = `{"a":[1,2,{"b":"c"}],"d":7}`
  expect is_clean(costly.search([sample], json_parser.measure))
  report = costly.search([sample], json_parser.measure, digits: decimal)
  expect report.findings.any(found => found.recipe.is_numbered() and numbers_a_key(found.recipe))
  expect report.findings.all(found => found.metric == :work)
}

test "digits count in the length, so work that's in proportion to them isn't blamed" {
  set_time_limit(120s)
  report = costly.search<u8>(["a=1&b=2"], (input, cap) => {
    expect input.size <= 4096
    Cost { work: min(input.size + 99 * input.count(byte => byte.is_digit()), cap.work) }
  }, digits: decimal)

  expect is_clean(report)
}

test "a fault that doesn't need numbers is reported once, without them" {
  set_time_limit(120s)
  report = costly.search<u8>(["a b"], (input, cap) => {
    Cost { work: min(input.size + count_of(input, 'b').pow(2), cap.work) }
  }, digits: decimal)

  expect recipes_in(report) == [Recipe<u8> { opener: "b" }]
  expect report.findings[0].alike.is_empty() and report.capped.is_empty()
}

fn stops_at_100_pieces(input: [u8], _cap: Cap) -> Cost {
  pieces = Set.of(input.split(',').map(piece => copy piece))
  Cost { work: input.size, was_stopped: pieces.size >= 100 }
}

test "numbered recipes that hit the cap and weren't blamed are listed" {
  set_time_limit(120s)
  expect is_clean(costly.search(["a,"], stops_at_100_pieces))
  report = costly.search(["a,"], stops_at_100_pieces, digits: decimal)
  expect report.findings.is_empty() and not report.capped.is_empty()
  expect report.capped.all(entry => entry.recipe.is_numbered() and repeats(entry.recipe, ','))
}

test "a fault that only a numbered recipe showed is still reported without its number" {
  // No cut leaves out the p, and behind a p the fault needs a digit.
  report = costly.search<u8>(["pb"], (input, cap) => {
    is_slow = not input.has('p') or input.has('0')
    count = if is_slow and not input.starts_with("pp") { count_of(input, 'b') } else { 0 }

    Cost { work: min(input.size + count * count, cap.work) }
  }, Options { max_fragment: 1 }, decimal)

  expect recipes_in(report) == [Recipe<u8> { opener: "b" }]
}
