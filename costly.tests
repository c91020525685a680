import ./routines

const quick = Options { cap: Cap { work: 20_000, depth: 200 }, max_length: 512, max_trials: 4000 }

test "a linear routine has no findings" {
  report = search(["a + (b)", "!"], routines.linear, quick)
  expect report.findings.is_empty() and not report.ran_out_of_trials
}

test "a repeated slice is found" {
  worst = search(["to be"], routines.trailing_spaces, quick).findings[0]
  expect worst.recipe.opener == " "

  // The four letters add length but no work, which makes the curve a little steeper.
  expect worst.metric == :work and worst.growth == :about(2.1)
}

test "a changed ending is found" {
  expect search(["aa"], routines.nested_plus, quick).findings.is_empty()
  worst = search(["aa", "!"], routines.nested_plus, quick).findings[0]
  expect worst.recipe == Recipe<u8> { opener: "a", ending: "!" }
  expect worst.largest_within_budget?.repeats == 14
}

test "a nested pair is found" {
  worst = search(["f(x);"], routines.balanced_only, quick).findings[0]
  expect worst.recipe.opener == "(" and worst.recipe.closer == ")"
}

test "depth that grows is found, though the work is linear" {
  findings = search(["[1]"], routines.recursive, quick).findings
  expect findings.all(finding => finding.metric == :depth)
  expect findings[0].recipe.opener == "[" and findings[0].growth == :about(1.0)
}

test "samples that can't be grown are refused" {
  expect search(List<List<u8>>(), routines.linear) fails SampleError.no_tokens
  expect search(["", ""], routines.linear) fails SampleError.no_tokens
  expect search(["a", "12345678"], routines.linear, Options {
    max_length: 35,
  }) fails SampleError.too_long(1, 36)

  expect search(["a", "12345678"], routines.linear, Options { max_length: 36 }).trials > 0
}

data Broken {}

fn breaks_when_long(input: [u8], _cap: Cap) -> Cost {
  if input.size > 100 { fail Broken {} }
  Cost { work: input.size }
}

test "the routine's own failure is passed on" {
  expect search(["a"], breaks_when_long) fails Broken {}
}

test "a search that leaves something out says so" {
  whole = search(["a b"], routines.linear, quick)
  expect whole.candidates_left == 0 and not whole.ran_out_of_trials
  partial = search(["a b"], routines.linear, Options { ..quick, max_trials: 20 })
  expect partial.candidates_left > 0 and partial.ran_out_of_trials and partial.trials == 20
}
