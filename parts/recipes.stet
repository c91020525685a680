// A recipe is a short description of a family of inputs, which grow with its number of repeats.
// Only a width limits that number.

import ./costs { Limit }
import ./numerals

// With n repeats, the input is the prefix, n openers, the middle, n closers and the ending. A
// recipe that only repeats one fragment has it as the opener, and has no middle or closer.
//
// A numbered recipe writes a number in each opener, counting up from 0. It may write one in each
// closer too, counting down to 0. A number's place is how many of the part's tokens come before it.
//
// With a width, every number has exactly that many digits. Only so many numbers can be written that
// way, and the recipe has no input with more repeats than that.
pub data Recipe<Token: Owned + Copy + Key> {
  prefix: List<Token> = [],
  opener: List<Token>,
  middle: List<Token> = [],
  closer: List<Token> = [],
  ending: List<Token> = [],
  opener_number_at: Size? = none,
  closer_number_at: Size? = none,
  digits: List<Token> = [],  // The first is zero. A plain recipe has none.
  width: Limit? = none,      // Numbers are filled on the left with zeros, up to this many digits.
}
  where is_place_in(opener, opener_number_at)
    and is_place_in(closer, closer_number_at)
    and if opener_number_at is none {
      closer_number_at is none and digits.is_empty() and width is none
    } else {
      digits.size >= 2 and numerals.first_repeated(digits) is none
    }

// A part that has a number has to have a token of its own too.
fn is_place_in<Token: Owned + Copy + Key>(part: [Token], number_at: Size?) -> Bool {
  at = number_at else return true
  not part.is_empty() and at <= part.size
}

pub fn Recipe.is_numbered(self) -> Bool { @opener_number_at is not none }

// How many numbers the width has. It's none if there's no width, or more than any input could use.
pub fn Recipe.most_repeats(self) -> Int? { @digits.size.checked_pow(try @width) }

// Whether there's an input with this many repeats.
pub fn Recipe.has_numbers_for(self, repeats: Int) -> Bool {
  most = @most_repeats() else return true
  repeats <= most
}

// The number of tokens that each repeat adds, apart from the digits of its numbers.
pub fn Recipe.fragment_length(self) -> Int { @opener.size + @closer.size }

// The number of tokens that appear once, whatever the number of repeats.
pub fn Recipe.frame_length(self) -> Int { @prefix.size + @middle.size + @ending.size }

// Just what's repeated, with its numbers.
internal fn Recipe.without_frame(self) -> Recipe<Token> {
  Recipe {
    opener: @opener,
    closer: @closer,
    opener_number_at: @opener_number_at,
    closer_number_at: @closer_number_at,
    digits: @digits,
    width: @width,
  }
}

// The number of tokens that the numbers take, in the input with this many repeats.
internal fn Recipe.digit_count(self, repeats: Size) -> Int {
  if not @is_numbered() { return 0 }
  in_openers = if @width is some(width) {
    repeats * width
  } else {
    numerals.total_digits(repeats, @digits.size)
  }

  if @closer_number_at is none { in_openers } else { 2 * in_openers }
}

// The number of tokens in the input with this many repeats.
pub fn Recipe.length(self, repeats: Size) -> Int {
  claim result == @input(repeats).size

  proof sizes_of_repeats(self, repeats)
  @frame_length() + repeats * @fragment_length() + @digit_count(repeats)
}

// The number of tokens that the repeat with this number adds, including its digits.
internal fn Recipe.repeat_length(self, number: Size) -> Int {
  @length(number + 1) - @length(number)
}

// The most repeats that fit in this length, and that there are numbers for. It's 0 or less if not
// even one fits.
internal fn Recipe.repeats_within(self, length: Int) -> Int {
  claim if result > 0 { @input(result).size <= length and @has_numbers_for(result) }

  var most = (length - @frame_length()) / @fragment_length()
  proof sizes_of_repeats(self, max(most, 0))
  if not @is_numbered() { return most }

  // That left no room for digits, so the answer lies between it and none.
  if @most_repeats() is some(numbers) { most = min(most, numbers) }
  var fitting = 0
  while fitting < most {
    decreases most - fitting

    halfway = most - (most - fitting) / 2
    if @length(halfway) <= length { fitting = halfway } else { most = halfway - 1 }
  }

  fitting
}

// Returns the input with this many repeats, which can't be more than `most_repeats`.
pub fn Recipe.expand(self, repeats: Size) -> List<Token> {
  require @has_numbers_for(repeats)
  claim result == @input(repeats)
  claim result.size == @length(repeats)

  var input = List<Token>()
  input.reserve(@length(repeats))
  input.extend(@prefix)
  for number in 0..repeats {
    invariant input == @prefix + @openers(number)

    @add_part(edit input, @opener, @opener_number_at, number)
  }

  input.extend(@middle)
  for number in reverse 0..repeats {
    invariant input + @closers(number) == @prefix + @openers(repeats) + @middle + @closers(repeats)

    @add_part(edit input, @closer, @closer_number_at, number)
  }

  input.extend(@ending)
  input
}

fn Recipe.add_part(self, edit input: List<Token>, part: [Token], number_at: Size?, number: Size) {
  claim input == old input + written(part, number_at, @numeral(number))

  at = number_at else return input.extend(part)
  input.extend(part[..at])
  if @width is some(width) {
    numerals.add_filled(edit input, @digits, number, width)
  } else {
    numerals.add_numeral(edit input, @digits, number)
  }

  input.extend(part[at..])
}

// What a recipe means, for claims to use.
pub spec fn Recipe.input(self, repeats: Int) -> [Token] {
  opaque

  @prefix + @openers(repeats) + @middle + @closers(repeats) + @ending
}

// The openers count up from 0.
spec fn Recipe.openers(self, count: Int) -> [Token] {
  if count <= 0 { return [] }
  @openers(count - 1) + written(@opener, @opener_number_at, @numeral(count - 1))
}

// The closers count down to 0, so each has the number of the opener that it pairs with.
spec fn Recipe.closers(self, count: Int) -> [Token] {
  if count <= 0 { return [] }
  written(@closer, @closer_number_at, @numeral(count - 1)) + @closers(count - 1)
}

spec fn Recipe.numeral(self, number: Int) -> [Token] {
  width = @width else return numerals.numeral(@digits, number)
  numerals.filled(@digits, number, width)
}

spec fn written<Token: Exact>(part: [Token], number_at: Size?, number: [Token]) -> [Token] {
  if number_at is some(at) and at <= part.size { part[..at] + number + part[at..] } else { part }
}

// The number counts as one more repeated token, unlike any other.
pub spec fn Recipe.repeats_all_of(self, other: Recipe<Token>) -> Bool {
  (other.opener_number_at is none or @opener_number_at is not none)
    and every token in other.opener + other.closer { @opener.has(token) or @closer.has(token) }
}

// Whether any numbers that it has are written with this width, or are unfilled if that's none.
pub spec fn Recipe.keeps_to(self, width: Limit?) -> Bool {
  @opener_number_at is none or @width == width
}

proof fn sizes_of_repeats<Token: Owned + Copy + Key>(recipe: Recipe<Token>, count: Int) {
  require count >= 0
  decreases count

  spec digits = if recipe.width is some(width) {
    count * width
  } else {
    count + numerals.extra_digits(count, recipe.digits.size, recipe.digits.size)
  }

  claim recipe.openers(count).size
    == count * recipe.opener.size + if recipe.opener_number_at is none { 0 } else { digits }
  claim recipe.closers(count).size
    == count * recipe.closer.size + if recipe.closer_number_at is none { 0 } else { digits }

  if count > 0 {
    sizes_of_repeats(recipe, count - 1)
    if recipe.is_numbered() { numerals.total_takes_numeral(recipe.digits, count - 1) }
  }
}

// No two openers of a numbered recipe are the same, at any size that it has.
pub proof fn openers_differ<Token: Owned + Copy + Key>(recipe: Recipe<Token>, a: Int, b: Int) {
  require recipe.is_numbered() and 0 <= a < b and recipe.has_numbers_for(b + 1)
  claim written(recipe.opener, recipe.opener_number_at, recipe.numeral(a))
    != written(recipe.opener, recipe.opener_number_at, recipe.numeral(b))

  if recipe.width is some(width) {
    numerals.filled_differ(recipe.digits, a, b, width)
  } else {
    numerals.numerals_differ(recipe.digits, a, b)
  }
}

// With a width, each number is written with exactly that many tokens, which are all digits.
pub proof fn numbers_have_the_width<Token: Owned + Copy + Key>(
  recipe: Recipe<Token>,
  number: Size,
) {
  claim if recipe.width is some(width) {
    recipe.numeral(number).size == width
      and every token in recipe.numeral(number) { recipe.digits.has(token) }
  }
}

// More repeats never make a shorter input.
pub proof fn input_grows<Token: Owned + Copy + Key>(recipe: Recipe<Token>, fewer: Int, more: Int) {
  decreases more - fewer
  claim if fewer <= more { recipe.input(fewer).size <= recipe.input(more).size }

  if fewer < more { input_grows(recipe, fewer, more - 1) }
}
