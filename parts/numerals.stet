// Writes numbers with the user's own tokens as digits. The base is the number of digits, and the
// first digit is zero.

// Returns the position of the first digit that's the same as an earlier one.
pub fn first_repeated<Token: Owned + Copy + Key>(digits: [Token]) -> Int? {
  var seen = Set<Token>()
  for index, digit in digits {
    if seen.has(digit) { return index }
    seen.add(digit)
  }

  none
}

// Adds a number, with its most significant digit first and no padding.
pub fn add_numeral<Token: Owned + Copy + Key>(
  edit input: List<Token>,
  digits: [Token],
  number: Size,
) {
  require digits.size >= 2
  decreases number

  if number >= digits.size { add_numeral(edit input, digits, number / digits.size) }
  input.push(digits[number % digits.size])
}

// The digits that it takes to write all of the first `count` numbers, starting from 0.
pub fn total_digits(count: Size, base: Size) -> Int {
  require base >= 2

  // Every number has one digit, and one more for each higher power of the base that it reaches.
  var total = Int(count), power = Int(base)
  while power < count {
    total += count - power
    power *= base
  }

  total
}

// How a number is written, for claims to use.
pub spec fn numeral<Token: Exact>(digits: [Token], number: Int) -> [Token] {
  if digits.size < 2 or number < 0 { return [] }
  if number < digits.size { return [digits[number]] }
  numeral(digits, number / digits.size) + [digits[number % digits.size]]
}
