fn squared(input: [u8], cap: Cap) -> Cost { Cost { work: min(input.size * input.size, cap.work) } }

fn completed(recipe: Recipe<u8>, cap: Cap, max_length: Limit) -> Series<u8> {
  var series = Series.new(recipe, max_length), budget = Budget.new(cap, 100)
  while series.advance(edit budget, squared) {}
  expect series.is_complete()
  series
}

test "the whole input's length doubles, up to the longest that's allowed" {
  series = completed(Recipe { prefix: "0123456789", opener: "ab" }, Cap {}, 101)
  expect series.measurements().map(run => run.length) == [12, 24, 48, 96, 100]
  expect series.largest_within_budget()?.repeats == 45
}

test "a series with little room to double takes four equal steps" {
  series = completed(Recipe { prefix: "0123456789", opener: "ab" }, Cap {}, 96)
  expect series.measurements().map(run => run.length) == [12, 34, 56, 78, 96]
}

test "after a run hits the cap, only smaller sizes are tried" {
  series = completed(Recipe { opener: "a" }, Cap { work: 19 * 19 }, 4096)
  expect series.finished.map(run => run.repeats) == [8, 16, 18]
  expect series.capped.map(run => run.repeats) == [32, 24, 20, 19]
  expect series.largest_within_budget()?.work == 18 * 18
}

test "no size is within budget if one repeat hits the cap" {
  series = completed(Recipe { opener: "a" }, Cap { work: 1 }, 4096)
  expect series.measurements().map(run => run.repeats) == [1, 2, 4, 8]
  expect series.largest_within_budget() is none
}

test "a series stops when its trials run out" {
  var series = Series.new(Recipe<u8> { opener: "a" }, 4096), budget = Budget.new(Cap {}, 2)
  while series.advance(edit budget, squared) {}
  expect series.finished.size == 2 and not series.is_complete()
}

test "a number's digits count in the lengths that double, and against the longest that's allowed" {
  recipe = Recipe<u8> { opener: ",", opener_number_at: 1, digits: "0123456789" }
  series = completed(recipe, Cap {}, 500)
  expect series.measurements().map(run => (run.repeats, run.length))
    == [(4, 8), (8, 16), (14, 32), (24, 62), (44, 122), (84, 242), (148, 482), (152, 498)]
}

test "a numbered series with little room takes steps that are equal in length" {
  recipe = Recipe<u8> {
    prefix: "p".repeat(98).bytes,
    opener: ",",
    opener_number_at: 1,
    digits: "01",
  }

  expect completed(recipe, Cap {}, 500).measurements().map(run => run.length)
    == [100, 200, 302, 400, 500]
}

type Base = Int where 2 <= it <= 12
type Frame = Int where 0 <= it <= 200

test "a numbered series gets five runs, and ends at the longest input that fits" (
  base: Base,
  frame: Frame,
  is_closer_numbered: Bool,
  spare_length: u8,
) {
  recipe = Recipe<u8> {
    prefix: List.filled(frame, 'p'),
    opener: "(",
    closer: ")",
    opener_number_at: 1,
    closer_number_at: if is_closer_numbered { 0 } else { none },
    digits: List.filled_by(base, digit => u8(digit)),
  }

  // These lengths leave too little room to double, just enough, and plenty.
  for times in [4, 7, 8, 50] {
    max_length = times * max(recipe.length(1), 10) + spare_length
    runs = completed(recipe, Cap { work: 1_000_000_000 }, max_length).measurements()
    most = runs[runs.size - 1].repeats
    expect recipe.expand(most).size <= max_length < recipe.expand(most + 1).size

    // As with a plain recipe, a handful of repeats may not divide into four equal steps.
    if most - runs[0].repeats >= 10 { expect runs.size >= 5 }
  }
}

fn with_width(digits: [u8], width: Limit) -> Recipe<u8> {
  Recipe { opener: ",", opener_number_at: 1, digits: copy digits, width }
}

test "a series ends with the last number that its width has" {
  series = completed(with_width("0123456789", 2), Cap {}, 4096)
  expect series.measurements().map(run => run.repeats) == [2, 4, 8, 16, 32, 64, 100]
  expect series.ran_out_of_numbers()
}

test "a series with too few numbers to double takes equal steps" {
  series = completed(with_width("0123456789abcdefghij", 1), Cap {}, 4096)
  expect series.measurements().map(run => run.repeats) == [4, 8, 12, 16, 20]
  expect completed(with_width("01", 1), Cap {}, 4096).measurements().map(run => run.repeats) == [2]
}

test "a series hasn't run out of numbers if the cap or the longest input stopped it" {
  (cap, max_length, has_run_out) = each(
    (Cap {}, 303, true),
    (Cap {}, 302, false),
    (Cap {}, 299, false),
    (Cap { work: 300 * 300 }, 4096, false),
  )

  expect completed(with_width("0123456789", 2), cap, Limit(max_length)).ran_out_of_numbers()
    == has_run_out
}
