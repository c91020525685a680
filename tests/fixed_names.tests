// Searches with a width, for formats whose names have a fixed length.

import costly { Cap, Cost, Limit, Options, Recipe, Report, SampleError }
import /helpers { decimal, is_clean }
import /routines { count_of, different_tags }

const capitals = "ABCDEFGHIJKLMNOPQRSTUVWXYZ"

fn is_rate(entry: [u8], name_length: Int) -> Bool {
  (name, rest) = entry.cut('=')
  name.size == name_length
    and name.all(byte => byte is 'A'..='Z')
    and rest is some(['0'..='9', ';'])
}

// Reads entries such as USD=1; until something isn't one, and compares each name with the different
// ones before it.
fn rates(input: [u8], cap: Cap, name_length: Int = 3) -> Cost {
  var work = input.size, names = Set<List<u8>>()
  for entry in input.chunks(name_length + 3) {
    if not is_rate(entry, name_length) { break }
    work += names.size
    names.add(copy entry[..name_length])
  }

  Cost { work: min(work, cap.work) }
}

test "a fault that needs names of one length is found with that width" {
  set_time_limit(120s)
  unfilled =
    costly.search<u8>(["USD=1;EUR=2;"], (input, cap) => rates(input, cap), digits: capitals)
  expect is_clean(unfilled) and unfilled.trials == 42_185

  report = costly.search<u8>(
    ["USD=1;EUR=2;"],
    (input, cap) => rates(input, cap),
    digits: capitals,
    width: 3,
  )
  worst = report.findings[0]
  expect worst.metric == :work and worst.recipe.is_numbered() and worst.recipe.width == 3
  expect worst.growth is :about(degree) and 1.7 <= degree <= 2.1

  // README.md shows this.
  expect costly.describe(worst, costly.quote).lines()[..2] == [
    `Recipe { opener: "=1;", opener_number_at: 0, digits: "ABCDEFGHIJKLMNOPQRSTUVWXYZ", width: 3 }`,
    "  work grows like length^2.0",
  ]

  pasted = Recipe<u8> {
    opener: "=1;",
    opener_number_at: 0,
    digits: "ABCDEFGHIJKLMNOPQRSTUVWXYZ",
    width: 3,
  }

  expect pasted == worst.recipe and pasted.expand(2) == "AAA=1;AAB=1;"

  // A number that's only added to a slice finds it too, since this routine stops at the last name.
  added = Recipe { ..pasted, prefix: "USD", opener_number_at: 3 }
  expect report.findings.any(found => found.recipe == added)
  expect added.expand(2) == "USD=1;AAA=1;AAB"
}

test "a fault in names of one length is found, even if the numbers run out first" {
  set_time_limit(120s)
  report = costly.search<u8>(
    ["US=1;EU=2;"],
    (input, cap) => rates(input, cap, 2),
    digits: capitals,
    width: 2,
  )
  worst = report.findings[0]
  expect worst.metric == :work and worst.largest_within_budget?.repeats == 26 * 26
}

// The routine only goes on to its entries if the input is nothing but whole ones. `entry_work` is
// given the number of different names before each.
fn search_whole_table(sample: [u8], entry_work: fn(Int) -> Int) -> Report<u8> {
  costly.search<u8>([copy sample], (input, cap) => {
    var work = input.size, names = Set<List<u8>>()
    if not input.chunks(6).all(entry => is_rate(entry, 3)) { return Cost { work } }
    for entry in input.chunks(6) {
      work += entry_work(names.size)
      names.add(copy entry[..3])
    }

    Cost { work: min(work, cap.work) }
  }, digits: capitals, width: 3)
}

test "a fault in a table that has to be valid to its end is found from a valid sample" {
  set_time_limit(120s)
  report = search_whole_table(each("USD=1;EUR=2;", "USD=1;"), earlier => earlier)
  expect report.findings.any(found => {
    found.metric == :work
      and found.recipe.is_numbered()
      and found.recipe.width == 3
      and found.growth is :about(degree)
      and 1.7 <= degree <= 2.1
  })
}

test "linear work on a table that has to be valid to its end isn't blamed" {
  set_time_limit(120s)
  expect is_clean(search_whole_table("USD=1;EUR=2;", _ => 20))
}

test "linear work isn't blamed because the sample's names are among the first numbers" {
  set_time_limit(120s)
  report = costly.search<u8>(["A=1;B=2;"], (input, cap) => {
    var names = Set<u8>()
    for entry in input.chunks(4) {
      if entry is not [name, '=', '0'..='9', ';'] { break }
      names.add(name)
    }

    Cost { work: min(input.size + 20 * names.size, cap.work) }
  }, digits: capitals, width: 1)

  expect is_clean(report)
}

fn matches_long_tags(input: [u8], cap: Cap) -> Cost {
  names = different_tags(input) else []
  count = if names.all(name => name.size == 5) { names.size } else { 0 }
  Cost { work: min(input.size + count * count, cap.work) }
}

test "a fault that needs a name of one length in each closer too is found" {
  set_time_limit(120s)
  expect is_clean(costly.search(["<a></a>"], matches_long_tags, digits: decimal))
  report = costly.search(["<a></a>"], matches_long_tags, digits: decimal, width: 4)
  expect report.findings.any(found => {
    found.metric == :work
      and found.recipe.opener_number_at is not none
      and found.recipe.closer_number_at is not none
  })
}

// Searches a routine whose figures are dear, and adds each input's length to `lengths`.
fn search_dear_figures(
  edit lengths: List<Int>,
  options: Options,
  digits: [u8],
  width: Limit,
) -> Report<u8> {
  costly.search<u8>(["a=1&b=2"], (input, cap) => {
    lengths.push(input.size)
    Cost { work: min(input.size + 99 * input.count(byte => byte.is_digit()), cap.work) }
  }, options, digits, width)
}

test "filling counts in the length, so work that's in proportion to it isn't blamed" {
  set_time_limit(120s)
  var lengths = List<Int>()
  expect is_clean(search_dear_figures(edit lengths, Options {}, decimal, 4))
  expect lengths.max() == 4096
}

test "a routine whose zeros are cheap isn't blamed, though the first numbers have little else" {
  set_time_limit(120s)
  (digits, width) = each((decimal, 6), ("01", 3), ("01", 6))
  report = costly.search<u8>(["a=1&b=2"], (input, cap) => {
    Cost { work: min(input.size + 99 * input.count(byte => byte is '1'..='9'), cap.work) }
  }, digits: digits, width: Limit(width))

  expect is_clean(report)
}

test "a fault that doesn't need numbers is reported once, with no width" {
  set_time_limit(120s)
  report = costly.search<u8>(["a b"], (input, cap) => {
    Cost { work: min(input.size + count_of(input, 'b').pow(2), cap.work) }
  }, digits: decimal, width: 4)

  expect report.findings.size == 1 and report.findings[0].alike.is_empty()
  expect costly.describe(report.findings[0], costly.quote).lines()[0] == `Recipe { opener: "b" }`
}

// README.md gives this as a case in which the rules are wrong.
test "work of n log n is blamed if a width has few numbers, and not if it has more" {
  set_time_limit(120s)
  (width, is_blamed) = each((1, true), (2, false))
  report = costly.search<u8>(
    ["a,b"],
    (input, cap) => {
      names = Set.of(input.split(',').map(name => copy name)).size
      Cost { work: min(input.size + names * names.to_radix(2, 1).size, cap.work) }
    },
    digits: capitals + decimal,
    width: Limit(width),
  )

  expect report.findings.is_empty() != is_blamed
}

test "a width with no digits is refused before any call" {
  var lengths = List<Int>()
  expect search_dear_figures(edit lengths, Options {}, "", 4) fails SampleError.width_without_digits
  expect lengths.is_empty()
  expect "{SampleError.width_without_digits}"
    == "a width was given, but no digits to write numbers with"
}

test "the longest input has to leave room for two numbers of the width" {
  set_time_limit(120s)
  var lengths = List<Int>()
  expect search_dear_figures(
    edit lengths,
    Options { max_length: 63 },
    decimal,
    4,
  ) fails SampleError.too_long(0, 64)
  expect search_dear_figures(edit lengths, Options {}, decimal, 1 << 56) fails SampleError.too_long(
    0,
    _,
  )
  expect lengths.is_empty()

  _ = search_dear_figures(edit lengths, Options { max_length: 64 }, decimal, 4)
  expect lengths.max() == 64
}

test "recipes that run out of numbers are counted as left small, and a few runs aren't blamed" {
  // Nine binary digits have numbers enough for the longest input, and eight don't.
  expect costly.search(["a"], routines.linear, digits: "01", width: 9).recipes_left_small == 0

  // The number goes before or after the a, and the ending is another a or nothing.
  report = costly.search(["a"], routines.linear, digits: "01", width: each(1, 2, 8))
  expect is_clean(report) and report.recipes_left_small == 4
}

type Few = Int where 0 <= it <= 2
type Count = Int where 1 <= it <= 3
type NameLength = Int where 2 <= it <= 4

// What closes each entry, after the last. A closer that's named repeats its entry's name.
type Closer = absent | bare | named

// A generated format that has to be valid from end to end. Each size is a number of marks: before
// the entries, on each side of a name, and at the end.
data Format {
  header: Few,
  has_mark_before: Bool,
  after: Few,
  closer: Closer,
  trailer: Few,
  name_length: NameLength,
}

fn Format.before(self) -> Str {
  if @has_mark_before or @after == 0 { "<" } else { "" }
}

fn Format.written(self, names: [List<u8>]) -> List<u8> {
  var input = copy "#!".bytes[..@header]
  for name in names { input.extend(concat([@before(), name, "=;"[..@after]])) }
  for name in reverse names {
    if @closer != :absent { input.push('/') }
    if @closer == :named { input.extend(name) }
  }

  input + ".$".bytes[..@trailer]
}

// Returns none unless the whole input is valid.
fn Format.names_in(self, input: [u8]) -> List<List<u8>>? {
  frame = @written([]).size
  count = (input.size - frame) / (@written([List.filled(@name_length, 'A')]).size - frame)
  if count < 0 { return none }
  names = List.filled_by(count, index => {
    start = @header + index * (@before().size + @name_length + @after) + @before().size
    copy input[start..start + @name_length]
  })

  if names.all(name => name.all(byte => byte.is_letter())) and @written(names) == input {
    names
  } else {
    none
  }
}

test "work that's quadratic in the names is found from one valid sample, whatever the format" (
  format: Format,
  entries: Count,
) {
  set_time_limit(120s)

  // The sample's names needn't be written in the digits. One entry shows how a nest pairs up.
  count = if format.closer == :absent { entries } else { 1 }
  sample = format.written(List.filled_by(count, n => List.filled(format.name_length, 'x' + u8(n))))
  report = costly.search<u8>(
    [sample],
    (input, _) => Cost { work: input.size + Set.of(format.names_in(input) else []).size.pow(2) },
    Options { max_length: 1024, max_fragment: 4, max_misses: 10 },
    "ABCDEFGHIJKLMNOP",
    Limit(format.name_length),
  )

  expect not report.findings.is_empty()
  for finding in report.findings {
    expect finding.metric == :work and finding.recipe.width == format.name_length
  }
}
