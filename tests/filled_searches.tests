// Searches with a width, for formats whose names have a fixed length.

import costly { Cap, Cost, Limit, Options, Recipe, Report, SampleError }
import /helpers { decimal, is_clean }
import /routines { count_of, different_tags }

const capitals = "ABCDEFGHIJKLMNOPQRSTUVWXYZ"

fn is_rate(entry: [u8], name_length: Int) -> Bool {
  (name, rest) = entry.cut('=')
  name.size == name_length
    and name.all(byte => byte is 'A'..='Z')
    and rest is some(['0'..='9', ';'])
}

// Reads entries such as USD=1; until something isn't one, and compares each name with the different
// ones before it.
fn rates(input: [u8], cap: Cap, name_length: Int = 3) -> Cost {
  var work = input.size, names = Set<List<u8>>()
  for entry in input.chunks(name_length + 3) {
    if not is_rate(entry, name_length) { break }
    work += names.size
    names.add(copy entry[..name_length])
  }

  Cost { work: min(work, cap.work) }
}

test "a fault that needs names of one length is found with that width" {
  set_time_limit(120s)
  unfilled =
    costly.search<u8>(["USD=1;EUR=2;"], (input, cap) => rates(input, cap), digits: capitals)
  expect is_clean(unfilled) and unfilled.trials == 42_185

  report = costly.search<u8>(
    ["USD=1;EUR=2;"],
    (input, cap) => rates(input, cap),
    digits: capitals,
    width: 3,
  )
  worst = report.findings[0]
  expect worst.metric == :work and worst.recipe.is_numbered() and worst.recipe.width == 3
  expect worst.growth is :about(degree) and 1.7 <= degree <= 2.1

  // README.md shows this.
  expect costly.describe(worst, costly.quote).lines()[..2] == [
    `Recipe { opener: "=1;", opener_number_at: 0, digits: "ABCDEFGHIJKLMNOPQRSTUVWXYZ", width: 3 }`,
    "  work grows like length^2.0",
  ]

  pasted = Recipe<u8> {
    opener: "=1;",
    opener_number_at: 0,
    digits: "ABCDEFGHIJKLMNOPQRSTUVWXYZ",
    width: 3,
  }

  expect pasted == worst.recipe and pasted.expand(2) == "AAA=1;AAB=1;"

  // A number that's only added to a slice finds it too, since this routine stops at the last name.
  added = Recipe { ..pasted, prefix: "USD", opener_number_at: 3 }
  expect report.findings.any(found => found.recipe == added)
  expect added.expand(2) == "USD=1;AAA=1;AAB"
}

test "it's found even if the numbers run out before the longest input" {
  set_time_limit(120s)
  report = costly.search<u8>(
    ["US=1;EU=2;"],
    (input, cap) => rates(input, cap, 2),
    digits: capitals,
    width: 2,
  )
  worst = report.findings[0]
  expect worst.metric == :work and worst.largest_within_budget?.repeats == 26 * 26
}

// The routine only goes on to its entries if the input is nothing but whole ones. `entry_work` is
// given the number of different names before each.
fn search_whole_table(sample: [u8], entry_work: fn(Int) -> Int) -> Report<u8> {
  costly.search<u8>([copy sample], (input, cap) => {
    var work = input.size, names = Set<List<u8>>()
    if not input.chunks(6).all(entry => is_rate(entry, 3)) { return Cost { work } }
    for entry in input.chunks(6) {
      work += entry_work(names.size)
      names.add(copy entry[..3])
    }

    Cost { work: min(work, cap.work) }
  }, digits: capitals, width: 3)
}

test "it's found from a valid sample, even if the table has to be valid to its end" {
  set_time_limit(120s)
  report = search_whole_table(each("USD=1;EUR=2;", "USD=1;"), earlier => earlier)
  expect report.findings.any(found => {
    found.metric == :work
      and found.recipe.is_numbered()
      and found.recipe.width == 3
      and found.growth is :about(degree)
      and 1.7 <= degree <= 2.1
  })
}

test "linear work on such a table isn't blamed" {
  set_time_limit(120s)
  expect is_clean(search_whole_table("USD=1;EUR=2;", _ => 20))
}

fn matches_long_tags(input: [u8], cap: Cap) -> Cost {
  names = different_tags(input) else []
  count = if names.all(name => name.size == 5) { names.size } else { 0 }
  Cost { work: min(input.size + count * count, cap.work) }
}

test "a fault that needs a name of one length in each closer too is found" {
  set_time_limit(120s)
  expect is_clean(costly.search(["<a></a>"], matches_long_tags, digits: decimal))
  report = costly.search(["<a></a>"], matches_long_tags, digits: decimal, width: 4)
  expect report.findings.any(found => {
    found.metric == :work
      and found.recipe.opener_number_at is not none
      and found.recipe.closer_number_at is not none
  })
}

// Searches a routine whose figures are dear, and adds each input's length to `lengths`.
fn search_dear_figures(
  edit lengths: List<Int>,
  options: Options,
  digits: [u8],
  width: Limit,
) -> Report<u8> {
  costly.search<u8>(["a=1&b=2"], (input, cap) => {
    lengths.push(input.size)
    Cost { work: min(input.size + 99 * input.count(byte => byte.is_digit()), cap.work) }
  }, options, digits, width)
}

test "filling counts in the length, so work that's in proportion to it isn't blamed" {
  set_time_limit(120s)
  var lengths = List<Int>()
  expect is_clean(search_dear_figures(edit lengths, Options {}, decimal, 4))
  expect lengths.max() == 4096
}

test "nor is a routine whose zeros are cheap, though the first numbers have little else" {
  set_time_limit(120s)
  (digits, width) = each((decimal, 6), ("01", 3), ("01", 6))
  report = costly.search<u8>(["a=1&b=2"], (input, cap) => {
    Cost { work: min(input.size + 99 * input.count(byte => byte is '1'..='9'), cap.work) }
  }, digits: digits, width: Limit(width))

  expect is_clean(report)
}

test "a fault that doesn't need numbers is reported once, with no width" {
  set_time_limit(120s)
  report = costly.search<u8>(["a b"], (input, cap) => {
    Cost { work: min(input.size + count_of(input, 'b').pow(2), cap.work) }
  }, digits: decimal, width: 4)

  expect report.findings.size == 1 and report.findings[0].alike.is_empty()
  expect costly.describe(report.findings[0], costly.quote).lines()[0] == `Recipe { opener: "b" }`
}

test "a width with no digits is refused before any call" {
  var lengths = List<Int>()
  expect search_dear_figures(edit lengths, Options {}, "", 4) fails SampleError.width_without_digits
  expect lengths.is_empty()
  expect "{SampleError.width_without_digits}"
    == "a width was given, but no digits to write numbers with"
}

test "the longest input has to leave room for two numbers of the width" {
  set_time_limit(120s)
  var lengths = List<Int>()
  expect search_dear_figures(
    edit lengths,
    Options { max_length: 63 },
    decimal,
    4,
  ) fails SampleError.too_long(0, 64)
  expect search_dear_figures(edit lengths, Options {}, decimal, 1 << 56) fails SampleError.too_long(
    0,
    _,
  )
  expect lengths.is_empty()

  _ = search_dear_figures(edit lengths, Options { max_length: 64 }, decimal, 4)
  expect lengths.max() == 64
}

test "recipes that run out of numbers are counted as left small, and a few runs aren't blamed" {
  // Nine binary digits have numbers enough for the longest input, and eight don't.
  expect costly.search(["a"], routines.linear, digits: "01", width: 9).recipes_left_small == 0

  // The number goes before or after the a, and the ending is another a or nothing.
  report = costly.search(["a"], routines.linear, digits: "01", width: each(1, 2, 8))
  expect is_clean(report) and report.recipes_left_small == 4
}
