import ./routines

const quick = Options { cap: Cap { work: 20_000, depth: 200 }, max_length: 512, max_trials: 4000 }

test "a linear routine has no findings" {
  report = search(["a + (b)", "!"], routines.linear, quick)
  expect report.findings.is_empty() and not report.ran_out_of_trials
}

fn recipes_in(report: Report<u8>) -> List<Recipe<u8>> { report.findings.map(found => found.recipe) }

test "a repeated slice is found, and reported once without the rest of its sample" {
  report = search(["to be"], routines.trailing_spaces, quick)
  expect recipes_in(report) == [Recipe<u8> { opener: " ", ending: "e" }]
  expect report.findings[0].metric == :work and report.findings[0].growth == :about(2.0)
}

test "a changed ending is found" {
  expect search(["aa"], routines.nested_plus, quick).findings.is_empty()
  report = search(["aa", "!"], routines.nested_plus, quick)
  expect recipes_in(report) == [Recipe<u8> { opener: "a", ending: "!" }]
  expect report.findings[0].largest_within_budget?.repeats == 14
}

test "a nested pair is found" {
  report = search(["f(x);"], routines.balanced_only, quick)
  expect recipes_in(report) == [Recipe<u8> { opener: "(", middle: "x", closer: ")" }]
}

test "depth that grows is found, though the work is linear" {
  report = search(["[1]"], routines.recursive, quick)
  expect recipes_in(report) == [Recipe<u8> { opener: "[" }]
  expect report.findings[0].metric == :depth and report.findings[0].growth == :about(1.0)
}

test "one fault doesn't hide a milder one, and the steeper comes first" {
  report = search<u8>(["aa b", "!"], (input, cap) => {
    work = routines.nested_plus(input, cap).work + routines.trailing_spaces(input, cap).work
    Cost { work: min(work, cap.work) }
  }, quick)

  expect recipes_in(report).map(recipe => recipe.opener) == ["a", " "]
}

test "recipes that measure the same share a finding" {
  report = search<u8>(
    ["(1)", "[1]"],
    (input, cap) => routines.recursive(input.replace("(", "["), cap),
    quick,
  )
  expect report.findings.size == 1
  found = report.findings[0]
  expect (found.alike + [found.recipe]).map(recipe => recipe.opener).sorted() == ["(", "["]
}

test "samples that can't be grown are refused" {
  expect search(List<List<u8>>(), routines.linear) fails SampleError.no_tokens
  expect search(["", ""], routines.linear) fails SampleError.no_tokens
  expect search(["a", "12345678"], routines.linear, Options {
    max_length: 35,
  }) fails SampleError.too_long(1, 36)

  expect search(["a", "12345678"], routines.linear, Options { max_length: 36 }).trials > 0
}

data Broken {}

fn breaks_when_long(input: [u8], _cap: Cap) -> Cost {
  if input.size > 100 { fail Broken {} }
  Cost { work: input.size }
}

test "the routine's own failure is passed on" {
  expect search(["a"], breaks_when_long) fails Broken {}
}

test "a search that leaves something out says so" {
  whole = search(["a b"], routines.linear, quick)
  expect whole.candidates_left == 0 and not whole.ran_out_of_trials
  partial = search(["a b"], routines.linear, Options { ..quick, max_trials: 20 })
  expect partial.candidates_left > 0 and partial.ran_out_of_trials and partial.trials == 20
}
