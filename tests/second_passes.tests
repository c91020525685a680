// Searches of routines that read all of their input, and go over it again if it's valid.

import costly { Cost, Options, Report }
import /helpers { is_clean, repeats }
import /routines { count_of }

fn statements(count: Int) -> Text { "(" + "set x 12; ".repeat(count) + ")" }

// The routine reads its input, and only goes on to `second_pass` if the brackets are balanced.
fn search_balanced(sample: [u8], max_length: Int, second_pass: fn([u8]) -> Int) -> Report<u8> {
  costly.search<u8>(
    [copy sample],
    (input, cap) => {
      is_balanced = count_of(input, '(') == count_of(input, ')')
      Cost { work: min(input.size + if is_balanced { second_pass(input) } else { 0 }, cap.work) }
    },
    Options { max_length },
  )
}

fn all_but_brackets(input: [u8]) -> Int { input.count(byte => byte is not '(' | ')') }

test "a linear second pass isn't blamed" {
  set_time_limit(120s)
  expect is_clean(search_balanced(statements(each(30, 40, 50)), 4096, all_but_brackets))
}

test "a linear second pass isn't blamed with a short sample and little room" {
  expect is_clean(search_balanced("(let x = f y + 12;)", 256, all_but_brackets))
}

test "a quadratic second pass is found" {
  set_time_limit(120s)
  report = search_balanced(statements(40), 4096, input => count_of(input, ';').pow(2))
  expect report.findings.any(found => found.metric == :work and repeats(found.recipe, ';'))
}

type Statements = Int where 1 <= it <= 100
type Group = Int where 1 <= it <= 4

test "a linear second pass isn't blamed with a sample of any length" (
  count: Statements,
  group: Group,
  set_up: u8,
) {
  set_time_limit(120s)
  report = costly.search<u8>(
    [copy statements(count).bytes],
    (input, _) => {
      is_valid = count_of(input, '(') == count_of(input, ')') and input.size % group == 0
      Cost { work: input.size + if is_valid { set_up + all_but_brackets(input) } else { 0 } }
    },
    Options { max_trials: 3000, max_misses: 40 },
  )

  expect is_clean(report)
}
