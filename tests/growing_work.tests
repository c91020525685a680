// Work that grows is found, whatever its shape and whatever other cost it's behind.

import costly { Cap, Cost, Options, Recipe }
import /helpers { is_clean, quick, recipes_in }
import /routines { count_of }

test "work that grows like length^1.5 is found" {
  report = costly.search<u8>(["a b"], (input, cap) => {
    Cost { work: min(input.size.pow(3).isqrt(), cap.work) }
  })

  expect report.findings[0].metric == :work and report.findings[0].growth == :about(1.5)
}

test "exponential work is found though it reaches the cap in a few runs" {
  (factor, tokens) = each((14, 1), (5, 2), (8, 2), (9, 2), (11, 2))
  report = costly.search<u8>(["a"], (input, cap) => {
    Cost { work: min(input.size + factor.pow(min(input.size / tokens, 12)), cap.work) }
  })

  expect recipes_in(report) == [Recipe<u8> { opener: "a" }]
}

test "a longer fragment gains no advantage" {
  // At the same number of repeats, "bcde" costs four times as much as "a". At the same length, it
  // costs a quarter as much.
  report = costly.search<u8>(
    ["bcde", "a"],
    (input, cap) => {
      short = routines.longest_run(input, "a")
      long = routines.longest_run(input, "bcde")
      Cost { work: min(input.size + short * short + 4 * long * long, cap.work) }
    },
    Options { ..quick, max_trials: 10_000 },
  )

  expect report.findings[0].recipe == Recipe<u8> { opener: "a" }
  expect report.findings[1].recipe.fragment_length() == 4
  expect report.findings.all(finding => finding.growth.steepness() <= 2.0)
}

test "a token that's dear doesn't excuse growth in a cheap one" {
  // Even at their worst, the b's cost little more for each token than the a's always do.
  shape = each("faint", "late", "jump")
  report = costly.search<u8>(["a b"], (input, cap) => {
    b = count_of(input, 'b')
    growing = match shape {
      "faint" => b * b / 1000
      "late" => if b <= 1100 { 0 } else { b * b / 100 }
      else => if b >= 4000 { cap.work } else { 0 }
    }

    Cost { work: min(input.size + 200 * count_of(input, 'a') + growing, cap.work) }
  })

  expect recipes_in(report) == [Recipe<u8> { opener: "b" }]
}

test "a cost of setting up doesn't hide growth" {
  (set_up, divisor) = each((300_000, 1), (100_000, 100))
  report = costly.search<u8>(["a b"], (input, cap) => {
    count = count_of(input, 'b')
    Cost { work: min(set_up + input.size + count * count / divisor, cap.work) }
  })

  expect recipes_in(report) == [Recipe<u8> { opener: "b" }]
  expect report.findings[0].growth == :about(2.0)
}

fn dear_to_set_up(input: [u8], cap: Cap) -> Cost {
  Cost { work: min(700_000 + input.size + count_of(input, 'b').pow(2) / 100, cap.work) }
}

// LIMITS.md gives this limit.
test "growth behind a fixed cost is only found once it has added a quarter" {
  expect is_clean(costly.search(["a b"], dear_to_set_up))

  report = costly.search(["a b"], dear_to_set_up, Options { max_length: 8192 })
  expect recipes_in(report) == [Recipe<u8> { opener: "b" }]
  found = report.findings[0]
  expect found.metric == :work and found.growth == :about(2.0)
  expect found.largest_within_budget?.repeats == 5376
  expect found.largest_within_budget?.work == 994_389
}
