// What a long sample costs a search, in time and in faults that it misses.

import costly { Cap, Cost, Options, Recipe }
import /helpers { recipes_in }
import /routines { Fault, count_of }

test "a sample of 1,000 words is searched in seconds" {
  set_time_limit(30s)
  sample = List.filled_by(1000, index => "word{index % 97}")
  report = costly.search<Text>(
    [sample],
    (input, cap) => {
      Cost { work: min(input.size + count_of(input, "word5").pow(2) / 2, cap.work) }
    },
    Options { max_trials: 6000 },
  )

  expect recipes_in(report) == [Recipe<Text> { opener: ["word5"] }]
}

// These runs come to a few million tokens. Any step that's quadratic in the sample, such as one
// that holds a recipe for each of its tokens, copies far more and runs out of time.
test "the search's own work keeps in proportion to its runs, however long the sample" {
  set_time_limit(30s)
  fault = each(Fault.squared, :jump, :deep)
  needed_start = each(0, 2000)
  max_trials = each(60, 300)
  long = List.filled_by(4000, index => "word{index}")
  report = costly.search<Text>(
    [long],
    (input, cap) => {
      count = if input.starts_with(long[..needed_start]) {
        max(input.size - long.size, 0)
      } else {
        0
      }

      fault.add_to(Cost { work: input.size }, count, cap)
    },
    Options { max_length: 20_000, max_trials },
  )

  expect not report.findings.is_empty()
}

// The routine only goes a level deeper for each bracket if they all match.
fn balanced_brackets(input: [u8], cap: Cap) -> Cost {
  var open = List<u8>(), deepest = 0
  for byte in input {
    if byte is '[' | '{' {
      open.push(if byte == '[' { ']' } else { '}' })
    }

    if byte is ']' | '}' and open.pop() != byte { return Cost { work: input.size } }
    deepest = max(deepest, open.size)
  }

  Cost { work: input.size, depth: if open.is_empty() { min(deepest, cap.depth) } else { 0 } }
}

// README.md gives this limit.
test "nesting that has to be balanced is found from a short sample, and missed from a long one" {
  set_time_limit(120s)
  (items, is_found) = each((1, true), (200, false))
  sample = concat([`{"a":[`, "1,".repeat(items), `1],"b":"`, "xx".repeat(items), `"}`])
  report = costly.search([sample], balanced_brackets)
  expect report.findings.any(found => found.metric == :depth) == is_found
  expect report.candidates_left > 0
}
