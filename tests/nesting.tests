// Searches of routines that go a level deeper at each opener, with and without a limit.

import costly { Cap, Cost, Measurement, Options, Recipe }
import /helpers { is_clean, quick, recipes_in }
import /routines { count_of }

test "depth that grows is found, though the work is linear" {
  report = costly.search(["[1]"], routines.recursive, quick)
  expect recipes_in(report) == [Recipe<u8> { opener: "[" }]
  expect report.findings[0].metric == :depth and report.findings[0].growth == :about(1.0)
}

test "nesting with no limit is found" {
  report =
    costly.search<u8>(["begin x end"], (input, cap) => routines.blocks(input, cap, input.size))
  found = report.findings.first_where(finding => finding.recipe == Recipe<u8> { opener: "begin " })
  expect found?.metric == :depth and found?.growth == :about(1.0)
  expect found?.largest_within_budget
    == Measurement { repeats: 682, length: 4092, work: 4092, depth: 682, is_lower_bound: false }
}

test "the depth that a routine starts at doesn't hide depth with no limit" {
  report = costly.search<u8>(
    ["(x)"],
    (input, cap) => {
      Cost { work: input.size, depth: min(30 + count_of(input, '('), cap.depth) }
    },
    Options { cap: Cap { depth: 50 } },
  )

  expect recipes_in(report) == [Recipe<u8> { opener: "(" }]
}

test "depth isn't blamed by runs that show its limit" {
  report = costly.search<u8>(["begin x end"], (input, cap) => routines.blocks(input, cap, 512))
  for finding in report.findings {
    expect finding.measurements.last_items(2).any(run => run.depth != 512)
  }
}

test "a nesting limit gets no findings once the inputs may be long enough" {
  report = costly.search<u8>(
    ["begin x end"],
    (input, cap) => routines.blocks(input, cap, 512),
    Options { max_length: 16_384 },
  )

  expect report.findings.is_empty()
}

fn sections(input: [u8], cap: Cap) -> Cost {
  Cost { work: input.size, depth: min(input.utf8_lossy().count("<section>"), cap.depth) }
}

// README.md gives this limit.
test "nesting is only found if its opener is within max_fragment" {
  expect is_clean(costly.search(["<section>x</section>"], sections))

  report = costly.search(["<section>x</section>"], sections, Options { max_fragment: 9 })
  expect recipes_in(report) == [Recipe<u8> { opener: "<section>" }]
  found = report.findings[0]
  expect found.metric == :depth and found.growth == :about(1.0)
  expect found.largest_within_budget
    == Measurement { repeats: 455, length: 4095, work: 4095, depth: 455, is_lower_bound: false }
}
