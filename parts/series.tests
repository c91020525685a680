fn squared(input: [u8], cap: Cap) -> Cost { Cost { work: min(input.size * input.size, cap.work) } }

fn completed(recipe: Recipe<u8>, cap: Cap, max_length: Limit) -> Series<u8> {
  var series = Series.new(recipe, max_length), budget = Budget.new(cap, 100)
  while series.advance(edit budget, squared) {}
  expect series.is_complete()
  series
}

test "the whole input's length doubles, up to the longest that's allowed" {
  series = completed(Recipe { prefix: "0123456789", opener: "ab" }, Cap {}, 101)
  expect series.measurements().map(run => run.length) == [12, 24, 48, 96, 100]
  expect series.largest_within_budget()?.repeats == 45
}

test "a series with little room to double takes four equal steps" {
  series = completed(Recipe { prefix: "0123456789", opener: "ab" }, Cap {}, 96)
  expect series.measurements().map(run => run.length) == [12, 34, 56, 78, 96]
}

test "after a run hits the cap, only smaller sizes are tried" {
  series = completed(Recipe { opener: "a" }, Cap { work: 19 * 19 }, 4096)
  expect series.finished.map(run => run.repeats) == [8, 16, 18]
  expect series.capped.map(run => run.repeats) == [32, 24, 20, 19]
  expect series.largest_within_budget()?.work == 18 * 18
}

test "no size is within budget if one repeat hits the cap" {
  series = completed(Recipe { opener: "a" }, Cap { work: 1 }, 4096)
  expect series.measurements().map(run => run.repeats) == [1, 2, 4, 8]
  expect series.largest_within_budget() is none
}

test "a series stops when its trials run out" {
  var series = Series.new(Recipe<u8> { opener: "a" }, 4096), budget = Budget.new(Cap {}, 2)
  while series.advance(edit budget, squared) {}
  expect series.finished.size == 2 and not series.is_complete()
}
