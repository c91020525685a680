// Writes numbers with the user's own tokens as digits. The base is the number of digits, and the
// first digit is zero.

// Returns the position of the first digit that's the same as an earlier one.
pub fn first_repeated<Token: Owned + Copy + Key>(digits: [Token]) -> Int? {
  claim if result is none { digits.all_distinct(digit => digit) }
  claim if result is some(at) { 0 <= at < digits.size and digits[..at].has(digits[at]) }

  var seen = Set<Token>()
  for index, digit in digits {
    invariant every each: Token { seen.has(each) == digits[..index].has(each) }
    invariant digits[..index].all_distinct(each => each)

    if seen.has(digit) { return index }
    seen.add(digit)
  }

  none
}

// Adds a number, with its most significant digit first and no padding.
pub fn add_numeral<Token: Owned + Copy + Key>(
  edit input: List<Token>,
  digits: [Token],
  number: Size,
) {
  require digits.size >= 2
  decreases number
  claim input == old input + numeral(digits, number)

  if number >= digits.size { add_numeral(edit input, digits, number / digits.size) }
  input.push(digits[number % digits.size])
}

// Adds a number with exactly `width` digits, filled on the left with zeros.
pub fn add_filled<Token: Owned + Copy + Key>(
  edit input: List<Token>,
  digits: [Token],
  number: Size,
  width: Size,
) {
  require digits.size >= 2 and (width > 0 or number == 0)
  decreases width
  claim input == old input + filled(digits, number, width)

  if number == 0 {
    proof zero_is_all_filling(digits, width)
    return input.grow_by(width, digits[0])
  }

  // allow(deep-input): each level takes a digit off the number, so there are at most 57.
  add_filled(edit input, digits, number / digits.size, width - 1)
  input.push(digits[number % digits.size])
}

// The digits that it takes to write all of the first `count` numbers, starting from 0, with no
// filling.
pub fn total_digits(count: Size, base: Size) -> Int {
  require base >= 2
  claim result == count + extra_digits(count, base, base)

  // Every number has one digit, and one more for each higher power of the base that it reaches.
  var total = Int(count), power = Int(base)
  while power < count {
    // What's counted and what the remaining powers add always come to the whole.
    invariant power >= 1
      and total + extra_digits(count, power, base) == count + extra_digits(count, base, base)

    total += count - power
    power *= base
  }

  total
}

// How many of those digits aren't zeros.
pub fn nonzero_digits(count: Size, base: Size) -> Int {
  require base >= 2

  // In each place, the digits go round in cycles that start with `power` zeros.
  var total = 0, power = 1
  while power < count {
    cycle = power * base
    total += count - count / cycle * power - min(count % cycle, power)
    power = cycle
  }

  total
}

// How a number is written, for claims to use.
pub spec fn numeral<Token: Exact>(digits: [Token], number: Int) -> [Token] {
  claim if digits.size >= 2 and number >= 0 { result.size >= 1 }

  if digits.size < 2 or number < 0 { return [] }
  if number < digits.size { return [digits[number]] }
  numeral(digits, number / digits.size) + [digits[number % digits.size]]
}

// The same, with exactly `width` digits.
pub spec fn filled<Token: Exact>(digits: [Token], number: Int, width: Int) -> [Token] {
  decreases width
  claim if digits.size >= 2 and number >= 0 and width >= 0 { result.size == width }
  claim every token in result { digits.has(token) }

  if digits.size < 2 or number < 0 or width <= 0 { return [] }
  filled(digits, number / digits.size, width - 1) + [digits[number % digits.size]]
}

// Different numbers are written differently.
pub proof fn numerals_differ<Token: Exact>(digits: [Token], a: Int, b: Int) {
  require digits.size >= 2 and digits.all_distinct(digit => digit) and 0 <= a < b
  decreases b
  claim numeral(digits, a) != numeral(digits, b)

  base = digits.size
  if a >= base and a / base < b / base { numerals_differ(digits, a / base, b / base) }
}

// So are those that a width has room for, when they're filled.
pub proof fn filled_differ<Token: Exact>(digits: [Token], a: Int, b: Int, width: Int) {
  require digits.size >= 2 and digits.all_distinct(digit => digit)
  require 0 <= a < b < digits.size.power(width)
  decreases width
  claim filled(digits, a, width) != filled(digits, b, width)

  base = digits.size
  if a / base < b / base { filled_differ(digits, a / base, b / base, width - 1) }
}

proof fn zero_is_all_filling<Token: Exact>(digits: [Token], width: Int) {
  require digits.size >= 2 and width >= 0
  decreases width
  claim every token in filled(digits, 0, width) { token == digits[0] }

  if width > 0 { zero_is_all_filling(digits, width - 1) }
}

// How many powers of the base a number reaches, from this one on.
spec fn powers_reached(number: Int, power: Int, base: Int) -> Int {
  decreases number - power
  claim result >= 0

  if base < 2 or power < 1 or power > number {
    0
  } else {
    1 + powers_reached(number, power * base, base)
  }
}

// The same for all of the first `count` numbers together.
pub spec fn extra_digits(count: Int, power: Int, base: Int) -> Int {
  decreases count - power
  claim result >= 0

  if base < 2 or power < 1 or power >= count {
    0
  } else {
    count - power + extra_digits(count, power * base, base)
  }
}

// Counting one more number adds the digits that it's written with.
pub proof fn total_takes_numeral<Token: Exact>(digits: [Token], number: Int) {
  require digits.size >= 2 and number >= 0
  claim extra_digits(number + 1, digits.size, digits.size) + 1
    == extra_digits(number, digits.size, digits.size) + numeral(digits, number).size

  extra_takes_powers(number, digits.size, digits.size)
  a_digit_for_each_power(digits, number)
}

proof fn extra_takes_powers(number: Int, power: Int, base: Int) {
  require base >= 2 and power >= 1
  decreases number - power
  claim extra_digits(number + 1, power, base)
    == extra_digits(number, power, base) + powers_reached(number, power, base)

  if power <= number { extra_takes_powers(number, power * base, base) }
}

proof fn a_digit_for_each_power<Token: Exact>(digits: [Token], number: Int) {
  require digits.size >= 2 and number >= 0
  decreases number
  claim numeral(digits, number).size == 1 + powers_reached(number, digits.size, digits.size)

  if number >= digits.size {
    a_digit_for_each_power(digits, number / digits.size)
    dividing_drops_a_power(number, digits.size, digits.size)
  }
}

proof fn dividing_drops_a_power(number: Int, power: Int, base: Int) {
  require base >= 2 and power >= 1 and number >= 0
  decreases number - power
  claim powers_reached(number / base, power, base) == powers_reached(number, power * base, base)

  if power * base <= number { dividing_drops_a_power(number, power * base, base) }
}
