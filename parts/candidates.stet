// Lists the recipes that can be cut from the samples. There are often far more than can be tried,
// so the order matters: any start of the list is spread over all the samples and all their parts,
// and favors short fragments.

import random
import ./costs { Limit }
import ./numerals
import ./recipes { Recipe }

// What happens to the part of the sample that follows the fragments. A matcher often does its worst
// when a long match fails at the very end.
table Ending | takes_token: Bool | rarity: Int {
  kept       | false             | 1
  dropped    | false             | 1
  shortened  | false             | 2  // It loses its last token.
  replaced   | true              | 2  // One token stands in its place.
  extended   | true              | 2  // One token is added to it.
}

// The candidates that differ only in where their fragments are cut, in their ending's token, and in
// where their numbers stand. They're indexed from 0 to `size`, and visited in steps of `stride`.
type Family {
  sample: Size,
  opener_length: Size,
  closer_length: Size,  // This is 0 for a fragment that's only repeated.
  ending: Ending,
  is_numbered: Bool,
  size: Int,
  stride: Int,
  next_index: Int,
  visited: Int = 0,
  rounds_to_wait: Int = 0,
}

// The families take turns in rounds, and one of rarity r has a turn in every rth round.
pub type Candidates<Token: Owned + Copy + Key> {
  samples: List<List<Token>>,
  alphabet: List<Token>,
  digits: List<Token>,
  width: Limit?,
  families: List<Family>,
  pub readonly remaining: Int,
  turn: Size,
}

// A pair's two slices count together against `max_fragment`. With digits, this lists the numbered
// candidates in place of the plain ones.
pub fn Candidates.new(
  samples: [List<Token>],
  max_fragment: Size,
  digits: [Token] = [],
  width: Limit? = none,
) -> Candidates<Token> {
  require digits.size != 1 and numerals.first_repeated(digits) is none

  is_numbered = not digits.is_empty()
  alphabet = Set.of(samples.flatten()).keys()
  var families = List<Family>()
  var rng = random.new(0)  // The seed is fixed, so that a search can be repeated.
  for index, sample in samples {
    for length in 1..=min(max_fragment, sample.size) {
      for closer_length in 0..length {
        places = count_places(sample.size - length, closer_length > 0)
        opener_length = length - closer_length
        numberings = if is_numbered { count_numberings(opener_length, closer_length) } else { 1 }
        for ending in Ending.all {
          size = numberings * places * if ending.takes_token { alphabet.size } else { 1 }
          families.push(Family {
            sample: index,
            opener_length,
            closer_length,
            ending,
            is_numbered,
            size,
            stride: scattering_stride(size),
            next_index: rng.below(size),
          })
        }
      }
    }
  }

  // With many samples the trials run out in the first round, so even that has to be a fair mix.
  rng.shuffle(edit families)
  for edit family in families { family.rounds_to_wait = rng.below(family.rarity()) }

  remaining = families.sum(family => family.size)
  Candidates {
    samples: copy samples,
    alphabet,
    digits: copy digits,
    width,
    families,
    remaining,
    turn: 0,
  }
}

// Whether any numbers in these candidates have this width.
pub spec fn Candidates.keep_to(self, width: Limit?) -> Bool {
  @digits.is_empty() or @width == width
}

// Returns the next recipe as it was cut, which may make the same inputs as an earlier one.
pub fn Candidates.next(edit self) -> Recipe<Token>? {
  claim @digits == old @digits and @width == old @width
  claim if result is some(recipe) and recipe.is_numbered() {
    recipe.digits == @digits and recipe.width == @width
  }

  if @remaining == 0 { return none }
  loop {
    if @turn == @families.size {
      @families.retain(family => family.visited < family.size)
      @turn = 0
    }

    edit family = @families[@turn]
    @turn += 1
    if family.rounds_to_wait > 0 {
      family.rounds_to_wait -= 1
      continue
    }

    family.rounds_to_wait = family.rarity() - 1
    index = family.next_index
    family.next_index = (index + family.stride) % family.size
    family.visited += 1
    @remaining -= 1
    sample = @samples[family.sample]
    if not family.is_numbered { return cut(sample, @alphabet, family, index) }
    numberings = count_numberings(family.opener_length, family.closer_length)
    plain = cut(sample, @alphabet, family, index / numberings)
    return numbered(plain, @digits, @width, index % numberings)
  }
}

// Finding the two slices that pair up is a matter of luck, so nests mostly keep their endings.
fn Family.rarity(self) -> Int {
  keeping_endings = if @ending is :kept { 1 } else { 4 * @ending.rarity }

  // So is finding where a name is. A name takes a long fragment, which has many places for a number
  // to be tried in, so that isn't held back any further for its length.
  if @is_numbered {
    return keeping_endings * if @closer_length == 0 { 1 } else { 4 }
  }

  if @closer_length == 0 { return @opener_length * @ending.rarity }
  @opener_length * @closer_length * keeping_endings
}

// Counts the ways to put a number in the opener, and one or none in any closer.
fn count_numberings(opener_length: Size, closer_length: Size) -> Int {
  (opener_length + 1) * if closer_length == 0 { 1 } else { closer_length + 2 }
}

// Numbers a cut in one of those ways.
fn numbered<Token: Owned + Copy + Key>(
  take plain: Recipe<Token>,
  digits: [Token],
  width: Limit?,
  way: Int,
) -> Recipe<Token> {
  opener_places = plain.opener.size + 1
  Recipe {
    ..plain,
    opener_number_at: Size(way % opener_places),
    closer_number_at: Size.of(way / opener_places - 1),
    digits: copy digits,
    width,
  }
}

// Counts the ways to place one slice or two, with `spare` tokens of the sample outside them.
fn count_places(spare: Int, is_nested: Bool) -> Int {
  if is_nested { (spare + 1) * (spare + 2) / 2 } else { spare + 1 }
}

// Steps of about the golden ratio spread out evenly, and steps that share no factor with the size
// reach every number once.
fn scattering_stride(size: Int) -> Int {
  var stride = Int(i128(size) * 618_033_989 / 1_000_000_000)
  while stride.gcd(size) != 1 { stride += 1 }
  stride
}

fn cut<Token: Owned + Copy + Key>(
  sample: [Token],
  alphabet: [Token],
  family: Family,
  index: Int,
) -> Recipe<Token> {
  tokens = if family.ending.takes_token { alphabet.size } else { 1 }
  token = alphabet[index % tokens]
  place = index / tokens

  // A nest's places are numbered in rows. Row r has r tokens in its prefix and middle together.
  row = if family.closer_length > 0 { ((8 * place + 1).isqrt() - 1) / 2 } else { place }
  opener_start = if family.closer_length > 0 { place - row * (row + 1) / 2 } else { place }
  opener_end = opener_start + family.opener_length
  closer_start = row + family.opener_length
  closer_end = closer_start + family.closer_length

  rest = sample[closer_end..]
  Recipe {
    prefix: copy sample[..opener_start],
    opener: copy sample[opener_start..opener_end],
    middle: copy sample[opener_end..closer_start],
    closer: copy sample[closer_start..closer_end],
    ending: match family.ending {
      :kept => copy rest
      :dropped => []
      :shortened => copy rest[..max(rest.size - 1, 0)]
      :replaced => [token]
      :extended => rest + [token]
    },
  }
}
