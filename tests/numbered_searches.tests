// Searches with digits, for faults that need many different names.

import costly { Cap, Cost, Options, Recipe, Report, SampleError }
import /routines

const decimal = "0123456789"

fn is_clean(report: Report<u8>) -> Bool { report.findings.is_empty() and report.capped.is_empty() }

fn repeats(recipe: Recipe<u8>, token: u8) -> Bool { (recipe.opener + recipe.closer).has(token) }

fn logged_query_search(digits: [u8]) -> (Report<u8>, List<List<u8>>) {
  var calls = List<List<u8>>()
  report = costly.search<u8>(["a=1&b=2"], (input, cap) => {
    calls.push(copy input)
    routines.query(input, cap)
  }, digits: digits)

  (report, calls)
}

test "a fault that needs different names is found, after the same calls as without digits" {
  set_time_limit(120s)
  (plain, plain_calls) = logged_query_search("")
  expect is_clean(plain) and plain.trials == 8676

  (report, calls) = logged_query_search(decimal)
  expect calls.starts_with(plain_calls) and report.trials == calls.size
  worst = report.findings[0]
  expect worst.metric == :work and worst.recipe.is_numbered() and repeats(worst.recipe, '&')
  expect worst.growth is :about(degree) and 1.7 <= degree <= 2.1
}

test "digits that can't write different numbers are refused before any call" {
  (digits, error) = each(("0", SampleError.one_digit), ("010", SampleError.repeated_digit(2)))
  var calls = 0
  _ = costly.search<u8>(["a=1&b=2"], (input, cap) => {
    calls += 1
    routines.query(input, cap)
  }, digits: digits) catch refusal {
    expect refusal == error and calls == 0
    return
  }

  expect false
}

test "numbered candidates that there's no trial for are counted as left" {
  one_trial = Options { max_trials: 1 }
  expect costly.search(["a=1&b=2"], routines.query, one_trial).candidates_left == 2309

  var calls = 0
  report = costly.search<u8>(["a=1&b=2"], (input, cap) => {
    calls += 1
    routines.query(input, cap)
  }, one_trial, decimal)

  expect calls == 1 and report.ran_out_of_trials and report.candidates_left > 2309
}
