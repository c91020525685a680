// What a search tries, what it refuses and what it reports. tests/ has a file for each kind of
// routine.

import ./helpers { quick, recipes_in, recipes_of }
import ./routines { count_of }

test "a linear routine has no findings" {
  report = search(["a + (b)", "!"], routines.linear, quick)
  expect report.findings.is_empty() and not report.ran_out_of_trials
}

test "a repeated slice is found, and reported once without the rest of its sample" {
  report = search(["to be"], routines.trailing_spaces, quick)
  expect recipes_in(report) == [Recipe<u8> { opener: " ", ending: "e" }]
  expect report.findings[0].metric == :work and report.findings[0].growth == :about(2.0)
}

test "a changed ending is found" {
  expect search(["aa"], routines.nested_plus, quick).findings.is_empty()
  report = search(["aa", "!"], routines.nested_plus, quick)
  expect recipes_in(report) == [Recipe<u8> { opener: "a", ending: "!" }]
  expect report.findings[0].largest_within_budget?.repeats == 14
}

test "a slice that's one token twice is repeated in pairs" {
  // Each escape shifts the rest of the string, and a lone backslash is rejected.
  report = search<u8>([`x="\\";`], (input, cap) => {
    body = input.strip_prefix(`x="`)?.strip_suffix(`";`) else ""
    escapes = if body.size % 2 == 0 and body.all(byte => byte == '\\') { body.size / 2 } else { 0 }
    Cost { work: min(input.size + escapes * escapes, cap.work) }
  })

  expect recipes_in(report) == [Recipe<u8> { prefix: `x="`, opener: `\\`, ending: `";` }]
}

test "a nested pair is found" {
  report = search(["f(x);"], routines.balanced_only, quick)
  expect recipes_in(report) == [Recipe<u8> { opener: "(", middle: "x", closer: ")" }]
}

test "samples that can't be grown are refused" {
  expect search(List<List<u8>>(), routines.linear) fails SampleError.no_tokens
  expect search(["", ""], routines.linear) fails SampleError.no_tokens
  expect search(["a", "12345678"], routines.linear, Options {
    max_length: 35,
  }) fails SampleError.too_long(1, 36)

  expect search(["a", "12345678"], routines.linear, Options { max_length: 36 }).trials > 0
}

test "a refusal comes before any call, and says what's wrong with the samples before the digits" {
  (sample, digits, max_length, expected) = each(
    ("", "0", 4096, "the samples have no tokens to repeat"),
    ("12345678", "0", 35, "sample 0 needs a max_length of 36 to have room to grow"),
    ("a", "0", 4096, "it takes at least two digits to write different numbers"),
    ("a", "010", 4096, "digit 2 is the same as an earlier one"),
  )

  var calls = 0, refusal = ""
  _ = search<u8>([copy sample.bytes], (input, cap) => {
    calls += 1
    routines.linear(input, cap)
  }, Options { max_length }, digits) catch error {
    refusal = "{error}"
  }

  expect refusal == expected and calls == 0
}

data Broken {}

fn breaks_when_long(input: [u8], _cap: Cap) -> Cost {
  if input.size > 100 { fail Broken {} }
  Cost { work: input.size }
}

test "the routine's own failure is passed on" {
  expect search(["a"], breaks_when_long) fails Broken {}
}

test "a search that leaves something out says so" {
  whole = search(["a b"], routines.linear, quick)
  expect whole.candidates_left == 0 and whole.recipes_left_small == 0
  expect not whole.ran_out_of_trials
  impatient = search(["a b"], routines.linear, Options { ..quick, max_misses: 1 })
  expect impatient.candidates_left == 0 and impatient.recipes_left_small > 0
  partial = search(["a b"], routines.linear, Options { ..quick, max_trials: 20 })
  expect partial.candidates_left > 0 and partial.ran_out_of_trials and partial.trials == 20
}

test "a shorter recipe that there was no trial left for doesn't count as having had small runs" {
  // The first recipe hits the cap in each of its three runs, and so it's complete.
  report = search<u8>(["()"], (_, cap) => Cost { work: cap.work }, Options { max_trials: 3 })
  expect report.findings.size == 1 and report.ran_out_of_trials and report.recipes_left_small == 0
}

type Word = open | close | name
type Width = Int where 1 <= it <= 5
type Sample = List<Word> where it.size <= 6

// A routine whose work is a polynomial in the counts of its words, with some noise, and which may
// give up on long inputs.
data Behavior { rate: u8, square: u8, noise: u8, patience: u8 }

fn Behavior.cost(self, input: [Word]) -> Cost {
  opens = count_of(input, :open)
  closes = count_of(input, :close)
  Cost {
    work: @rate * input.size + @square * opens * closes + input.size * 7919 % (Int(@noise) + 1),
    depth: max(opens - closes, 0),
    was_stopped: @patience > 0 and input.size > @patience,
  }
}

const word_digits: List<Word> = [:name, :close, :open]

fn part_written_out(part: [Word], number_at: Size?, number: Int, width: Limit?) -> List<Word> {
  at = number_at else return copy part
  numeral = number.to_radix(3, 1)
    .pad_start(width else 1, '0').bytes
    .map(figure => word_digits[figure - '0'])
  part[..at] + numeral + part[at..]
}

fn written_out(recipe: Recipe<Word>, repeats: Int) -> List<Word> {
  openers = List.filled_by(
    repeats,
    n => part_written_out(recipe.opener, recipe.opener_number_at, n, recipe.width),
  )
  closers = List.filled_by(
    repeats,
    n => part_written_out(recipe.closer, recipe.closer_number_at, n, recipe.width),
  )
  recipe.prefix + openers.flatten() + recipe.middle + closers.reversed().flatten() + recipe.ending
}

test "a report matches the calls that were made" (
  sample: Sample,
  behavior: Behavior,
  limits: (u16, u8, u8, u8),
  drawn_width: Width,
) {
  (digits, width) =
    each<(List<Word>, Limit?)>(([], none), (word_digits, none), (word_digits, drawn_width))
  options = Options {
    cap: Cap { work: Int(limits.0) + 1, depth: Int(limits.1) + 1 },
    max_length: Int(limits.2) + 32 + 8 * (width else 0),
    max_trials: Int(limits.3) * 4 + 1,
  }

  var calls = List<List<Word>>()
  report = search<Word>([sample, [:open, :close]], (input, cap) => {
    expect cap == options.cap and input.size <= options.max_length
    calls.push(copy input)
    behavior.cost(input)
  }, options, digits, width)

  expect report.trials == calls.size and calls.size <= options.max_trials
  var shown =
    report.capped.map(entry => (entry.recipe, entry.measurements, entry.largest_within_budget))
  for finding in report.findings {
    for recipe in recipes_of(finding) {
      shown.push((recipe, finding.measurements, finding.largest_within_budget))
    }
  }

  for (recipe, runs, largest) in shown {
    expect recipe.width == if recipe.is_numbered() { width } else { none }
    for run in runs {
      input = written_out(recipe, run.repeats)
      expect calls.has(input) and recipe.expand(run.repeats) == input and run.length == input.size
      cost = behavior.cost(input)
      expect run.work == cost.work and run.depth == cost.depth
      expect run.is_lower_bound
        == (cost.was_stopped or cost.work >= options.cap.work or cost.depth >= options.cap.depth)
    }

    expect runs.is_sorted_by(run => run.repeats)
    expect largest == runs.filter(run => not run.is_lower_bound).max_by(run => run.length)
  }
}
