// Searches of routines that keep their input in a buffer that doubles, with and without a fault.

import costly { Cost, Options, Recipe }
import /helpers { blamed, recipes_in, repeats }
import /routines { count_of }

test "a buffer that doubles isn't blamed" {
  expect [1000, 1001, 2001, 4001].map(n => n + routines.copying(n, 1000))
    == [1000, 2001, 5001, 11_001]
  expect 4095 + routines.copying(4095, 100) == 10_395
  expect [4095, 4096].map(n => n + routines.copying(n + 1, 16)) == [8175, 12_272]

  (room, end_marks) = each((1000, 0), (100, 0), (16, 1))
  report = costly.search<u8>(["a b"], (input, cap) => {
    Cost { work: min(input.size + routines.copying(input.size + end_marks, room), cap.work) }
  })

  expect report.findings.is_empty()
}

test "a buffer that doubles isn't blamed when a long sample leaves little room to grow" {
  report = costly.search<u8>(
    [List.filled(600, 'a') + ['b']],
    (input, cap) => Cost { work: min(input.size + routines.copying(input.size, 2000), cap.work) },
    Options { max_trials: 2000 },
  )

  expect report.findings.is_empty()
}

test "quadratic work is found beside a buffer that doubles, and nothing else is" {
  report = costly.search<u8>(["a b"], (input, cap) => {
    count = count_of(input, 'b')
    work = input.size + routines.copying(input.size, 1000) + count * count / 100
    Cost { work: min(work, cap.work) }
  })

  worst = report.findings[0]
  expect worst.metric == :work and worst.recipe == Recipe<u8> { opener: "b" }
  expect 1.7 <= worst.growth.steepness() <= 2.3
  expect worst.largest_within_budget?.length == 4096
  expect worst.largest_within_budget?.work == 178_868
  for recipe in blamed(report) { expect repeats(recipe, 'b') }
}

test "lumps in the small runs don't use up the follow-ups, and so hide real growth" {
  set_time_limit(120s)
  room = each(10, 16, 20)
  is_squared = each(true, false)
  report = costly.search<u8>(["let x = f(y, b) + 12;"], (input, cap) => {
    count = count_of(input, 'b')
    growing = if is_squared { count * count / 100 } else { count.pow(3).isqrt() }
    Cost { work: min(input.size + routines.copying(input.size + 1, room) + growing, cap.work) }
  })

  expect recipes_in(report) == [Recipe<u8> { opener: "b" }]
}

// No follow-up of a fragment has this ending, so only its place in the queue can find it.
test "lumps in the small runs don't hide growth that needs a changed ending" {
  set_time_limit(120s)
  sample: List<u8> = `if (a) { while (c < 10) { print(b, [d, e]); c = c + 1; } } else { return; }`
  report = costly.search<u8>([sample], (input, cap) => {
    count = if input.ends_with("=") { count_of(input, 'b') } else { 0 }
    work = input.size + routines.copying(input.size + 1, 100) + count * count / 100
    Cost { work: min(work, cap.work) }
  })

  expect recipes_in(report).map(recipe => recipe.expand(1)) == ["b="]
  expect report.findings[0].recipe.opener == "b"
}

test "a jump to the cap is found behind a buffer that doubles" {
  set_time_limit(120s)
  (room, end_marks) = each((16, 0), (16, 1), (1000, 0))
  report = costly.search<u8>(["let x = f(y, b) + 12;"], (input, cap) => {
    work = input.size + routines.copying(input.size + end_marks, room)
    Cost { work: if count_of(input, 'b') >= 1000 { cap.work } else { work } }
  })

  expect recipes_in(report) == [Recipe<u8> { opener: "b" }]
}
