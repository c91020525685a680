// Searches of routines that look ahead over a window, whose work is only quadratic until it's full.

import costly { Cap, Cost, Options }
import /helpers { decimal }
import /routines { count_of }

// LIMITS.md gives this as a case in which the rules are wrong.
test "work that levels off late is blamed, until the limits let it show" {
  expect not costly.search<u8>(
    ["a b "],
    (input, cap) => routines.looks_ahead(input, cap, 256),
  ).findings.is_empty()
  roomy = Options { cap: Cap { work: 100_000_000 }, max_length: 16_384 }
  expect costly.search<u8>(
    ["a b "],
    (input, cap) => routines.looks_ahead(input, cap, 256),
    roomy,
  ).findings.is_empty()
}

type Window = Int where 1 <= it <= 300

test "work that levels off isn't blamed if inputs may be eight times as long" (
  window: Window,
  spare: u8,
) {
  set_time_limit(120s)
  sample: List<u8> = "a b "
  max_fragment = 4
  options = Options {
    cap: Cap { work: 100_000_000 },
    max_length: 8 * (window * max_fragment + sample.size + 1) + spare,
    max_fragment,
  }

  report =
    costly.search<u8>([sample], (input, cap) => routines.looks_ahead(input, cap, window), options)
  expect report.findings.is_empty()
}

type ShortWindow = Int where 1 <= it <= 100

// LIMITS.md gives this length.
test "work that levels off isn't blamed, given room for the digits too" (
  window: ShortWindow,
  spare: u8,
) {
  set_time_limit(120s)
  sample: List<u8> = "a b "
  max_fragment = 2
  longest_repeat = max_fragment + 2 * "{window}".size
  options = Options {
    cap: Cap { work: 100_000_000 },
    max_length: 8 * (window * longest_repeat + sample.size + 1) + spare,
    max_fragment,
    max_misses: 20,
  }

  report = costly.search<u8>([sample], (input, _) => {
    spaces = count_of(input, ' ')
    Cost { work: input.size + List.filled_by(spaces, later => min(later, window)).sum() }
  }, options, decimal)

  expect report.findings.is_empty()
}
