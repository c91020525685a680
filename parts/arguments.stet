// What a search is given, and the mistakes in it that are refused before any run.

import ./costs { Cap, Limit }
import ./measuring { screening_runs }
import ./numerals

// Given room, each of screening's runs is twice as long as the one before.
const screening_stretch = 1 << (screening_runs - 1)

pub type MaxLength = Size where it >= screening_stretch * measuring.starting_length

pub data Options {
  cap: Cap = Cap {},
  max_length: MaxLength = 4096,  // The most tokens in any input.
  // The most tokens in a repeated slice, or in a pair of them together. A number's digits don't
  // count, and nor does a name that it replaces.
  max_fragment: Limit = 8,
  max_trials: Limit = 50_000,  // The most calls of the user's function.
  // For each metric, the steepest are followed up until this many have turned out to be harmless.
  // Half as many again may then go to the shortest fragments. Numbered recipes get all of those
  // again, and so do those whose numbers replace names.
  max_misses: Limit = 200,
}

pub type SampleError =
  | no_tokens
  | too_long(index: Int, needed_length: Int)
  | one_digit
  | repeated_digit(index: Int)
  | width_without_digits

SampleError is Shown {
  fn text(self) -> Text {
    match self {
      :no_tokens => "the samples have no tokens to repeat"
      :too_long(index, needed) =>
        "sample {index} needs a max_length of {needed} to have room to grow"
      :one_digit => "it takes at least two digits to write different numbers"
      :repeated_digit(index) => "digit {index} is the same as an earlier one"
      :width_without_digits => "a width was given, but no digits to write numbers with"
    }
  }
}

pub fn check<Token: Owned + Copy + Key>(
  samples: [List<Token>],
  options: Options,
  digits: [Token],
  width: Limit?,
) fails SampleError {
  if width is not none and digits.is_empty() { fail SampleError.width_without_digits }
  check_samples(samples, options.max_length, width else 0)
  check_digits(digits)
}

// Either mistake would otherwise give an empty report, which looks like good news.
fn check_samples<Token: Owned + Copy + Key>(samples: [List<Token>], max_length: Size, width: Size) {
  claim if succeeds {
    every sample in samples {
      screening_stretch * (sample.size + 1 + 2 * width) <= max_length
    }
  }

  if samples.all(sample => sample.is_empty()) { fail SampleError.no_tokens }
  for index, sample in samples {
    // A changed ending may add a token, and a repeat may have two numbers.
    needed_length = screening_stretch * (sample.size + 1 + 2 * width)
    if needed_length > max_length { fail SampleError.too_long(index, needed_length) }
  }
}

// Either mistake would give two openers the same number.
fn check_digits<Token: Owned + Copy + Key>(digits: [Token]) {
  claim if succeeds { digits.size != 1 and digits.all_distinct(digit => digit) }

  if digits.size == 1 { fail SampleError.one_digit }
  if numerals.first_repeated(digits) is some(index) { fail SampleError.repeated_digit(index) }
}
