// Searches of routines that refuse some inputs, and do little work on those.

import costly { Cost, Options, Recipe, Report }
import /helpers { is_clean, recipes_in, repeats }
import /routines { count_of }

// The routine refuses input over the limit, and otherwise does extra work for its spaces.
fn search_limited(limit: Int, extra: fn(Int) -> Int) -> Report<u8> {
  costly.search<u8>(["a b"], (input, cap) => {
    if input.size > limit { return Cost { work: 1 } }
    Cost { work: min(input.size + extra(count_of(input, ' ')), cap.work) }
  })
}

test "a limit on size doesn't hide quadratic work" {
  (limit, divisor) = each((2000, 2), (4000, 10))
  report = search_limited(limit, k => k * k / divisor)
  expect not report.findings.is_empty()
  worst = report.findings[0]
  expect worst.metric == :work and repeats(worst.recipe, ' ')
  expect worst.growth is :about(degree) and 1.7 <= degree <= 2.3
}

test "a finding lists its refused runs, and the largest of them is within budget" {
  report = search_limited(2000, k => k * k / 2)
  expect recipes_in(report) == [Recipe<u8> { opener: " " }]
  found = report.findings[0]
  expect found.measurements.last_items(3).map(run => (run.length, run.work))
    == [(1024, 525_312), (2048, 1), (4096, 1)]
  expect found.largest_within_budget == found.measurements.last()
}

test "faults behind a limit on size are ranked by the runs that were accepted" {
  (dearer, cheaper) = each(('a', 'b'), ('b', 'a'))
  report = costly.search<u8>(["a", "b"], (input, _) => {
    if input.size > 500 { return Cost { work: 1 } }
    squares = 3 * count_of(input, u8(dearer)).pow(2) + count_of(input, u8(cheaper)).pow(2)
    Cost { work: input.size + squares }
  })

  expect report.findings.map(found => found.recipe.opener) == [[u8(dearer)], [u8(cheaper)]]
}

test "linear work isn't blamed behind a limit on size" {
  expect is_clean(search_limited(2000, k => 3 * k))
}

// LIMITS.md gives these as cases in which the rules are wrong.
test "depth behind a limit on size is only found if the longest input is within it" {
  (max_length, is_found) = each((4096, false), (4000, true))
  report = costly.search<u8>(
    ["begin x end "],
    (input, cap) => {
      if input.size > 4000 { Cost { work: 1 } } else { routines.blocks(input, cap, input.size) }
    },
    Options { max_length },
  )

  expect report.findings.any(found => found.metric == :depth) == is_found
}

test "a method that's only for short inputs is blamed if they cost more than the longest" {
  (threshold, is_blamed) = each((32, false), (256, true))
  report = costly.search<u8>(["a b"], (input, _) => {
    Cost { work: if input.size <= threshold { input.size * input.size } else { input.size } }
  })

  expect report.findings.is_empty() != is_blamed
}

test "a sort that has one method for short lists and another for long ones isn't blamed" {
  report = costly.search<u8>(["b,a,c"], (input, cap) => {
    items = count_of(input, ',') + 1
    sorting = if items <= 32 { items * items / 2 } else { items * items.to_radix(2, 1).size }
    Cost { work: min(input.size + sorting, cap.work) }
  })

  expect is_clean(report)
}

// The routine does extra work for its b's, but only on whole blocks.
fn search_blocks(max_length: Int, extra: fn(Int) -> Int) -> Report<u8> {
  costly.search<u8>(
    ["aaaaaaaabbbbbbbb"],
    (input, cap) => {
      decoding = if input.size % 16 == 0 { extra(count_of(input, 'b')) } else { 0 }
      Cost { work: min(input.size + decoding, cap.work) }
    },
    Options { max_length },
  )
}

test "reading whole blocks doesn't hide quadratic work" {
  report = search_blocks(each(1000, 2000, 3000, 4096, 5000), k => k * k / 50)
  expect report.findings.any(found => found.metric == :work and repeats(found.recipe, 'b'))
}

test "linear work on whole blocks isn't blamed" {
  expect is_clean(search_blocks(each(1000, 3000, 5000), k => 3 * k))
}

test "a decoder that rejects some lengths at once isn't blamed for reading the others" {
  (sample, group) = each(("c0ffee", 2), ("aGk=", 4))
  report = costly.search<u8>([copy sample.bytes], (input, _) => {
    Cost { work: if input.size % group == 0 { 3 * input.size } else { 1 } }
  })

  expect report.findings.is_empty()
}

// The routine only accepts whole groups of four, and keeps them in a buffer that doubles.
fn search_buffered_decoder(first_room: Int) -> Report<u8> {
  costly.search<u8>(["aGk="], (input, cap) => {
    if input.size % 4 != 0 { return Cost { work: 1 } }
    Cost { work: min(input.size + routines.copying(input.size, first_room), cap.work) }
  })
}

// README.md gives this as a case in which the rules are wrong.
test "a decoder is blamed if lumps make its one accepted run over twice as dear as is ordinary" {
  report = search_buffered_decoder(16)
  expect recipes_in(report) == [Recipe<u8> { opener: "aGk", ending: "=" }]
  found = report.findings[0]
  expect found.metric == :work
  runs = found.measurements
  expect runs[..runs.size - 1].all(run => run.work == 1)
  expect runs.last()?.length == 4096 and runs.last()?.work == 8176

  expect is_clean(search_buffered_decoder(1024))
}
