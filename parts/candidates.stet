// Lists the recipes that can be cut from the samples. There are often far more than can be tried,
// so the order matters: any start of the list is spread over all the samples and all their parts,
// and favors short fragments.

import random
import ./recipes { Recipe }

// What happens to the part of the sample that follows the fragments. A matcher often does its worst
// when a long match fails at the very end.
table Ending | takes_token: Bool | rarity: Int {
  kept       | false             | 1
  dropped    | false             | 1
  shortened  | false             | 2  // It loses its last token.
  replaced   | true              | 2  // One token stands in its place.
  extended   | true              | 2  // One token is added to it.
}

// The candidates that differ only in where their fragments are cut, and in their ending's token.
// They're numbered from 0 to `size`, and visited in steps of `stride`.
type Family {
  sample: Size,
  opener_length: Size,
  closer_length: Size,  // This is 0 for a fragment that's only repeated.
  ending: Ending,
  size: Int,
  stride: Int,
  next_number: Int,
  visited: Int = 0,
  rounds_to_wait: Int = 0,
}

// The families take turns in rounds, and one of rarity r has a turn in every rth round.
pub type Candidates<Token: Owned + Copy + Key> {
  samples: List<List<Token>>,
  alphabet: List<Token>,
  families: List<Family>,
  pub readonly remaining: Int,
  turn: Size,
}

// A pair's two slices count together against `max_fragment`.
pub fn Candidates.new(samples: [List<Token>], max_fragment: Size) -> Candidates<Token> {
  alphabet = Set.of(samples.flatten()).keys()
  var families = List<Family>()
  var rng = random.new(0)  // The seed is fixed, so that a search can be repeated.
  for index, sample in samples {
    for length in 1..=min(max_fragment, sample.size) {
      for closer_length in 0..length {
        places = count_places(sample.size - length, closer_length > 0)
        for ending in Ending.all {
          size = places * if ending.takes_token { alphabet.size } else { 1 }
          families.push(Family {
            sample: index,
            opener_length: length - closer_length,
            closer_length,
            ending,
            size,
            stride: scattering_stride(size),
            next_number: rng.below(size),
          })
        }
      }
    }
  }

  // With many samples the trials run out in the first round, so even that has to be a fair mix.
  rng.shuffle(edit families)
  for edit family in families { family.rounds_to_wait = rng.below(family.rarity()) }

  remaining = families.sum(family => family.size)
  Candidates { samples: copy samples, alphabet, families, remaining, turn: 0 }
}

// Returns the next recipe as it was cut, which may make the same inputs as an earlier one.
pub fn Candidates.next(edit self) -> Recipe<Token>? {
  if @remaining == 0 { return none }
  loop {
    if @turn == @families.size {
      @families.retain(family => family.visited < family.size)
      @turn = 0
    }

    edit family = @families[@turn]
    @turn += 1
    if family.rounds_to_wait > 0 {
      family.rounds_to_wait -= 1
      continue
    }

    family.rounds_to_wait = family.rarity() - 1
    number = family.next_number
    family.next_number = (number + family.stride) % family.size
    family.visited += 1
    @remaining -= 1
    return cut(@samples[family.sample], @alphabet, family, number)
  }
}

// Finding the two slices that pair up is a matter of luck, so nests mostly keep their endings.
fn Family.rarity(self) -> Int {
  if @closer_length == 0 { return @opener_length * @ending.rarity }
  @opener_length * @closer_length * if @ending is :kept { 1 } else { 4 * @ending.rarity }
}

// Counts the ways to place one slice or two, with `spare` tokens of the sample outside them.
fn count_places(spare: Int, is_nested: Bool) -> Int {
  if is_nested { (spare + 1) * (spare + 2) / 2 } else { spare + 1 }
}

// Steps of about the golden ratio spread out evenly, and steps that share no factor with the size
// reach every number once.
fn scattering_stride(size: Int) -> Int {
  var stride = Int(i128(size) * 618_033_989 / 1_000_000_000)
  while stride.gcd(size) != 1 { stride += 1 }
  stride
}

fn cut<Token: Owned + Copy + Key>(
  sample: [Token],
  alphabet: [Token],
  family: Family,
  number: Int,
) -> Recipe<Token> {
  tokens = if family.ending.takes_token { alphabet.size } else { 1 }
  token = alphabet[number % tokens]
  place = number / tokens

  // A nest's places are numbered in rows. Row r has r tokens in its prefix and middle together.
  row = if family.closer_length > 0 { ((8 * place + 1).isqrt() - 1) / 2 } else { place }
  opener_start = if family.closer_length > 0 { place - row * (row + 1) / 2 } else { place }
  opener_end = opener_start + family.opener_length
  closer_start = row + family.opener_length
  closer_end = closer_start + family.closer_length

  rest = sample[closer_end..]
  Recipe {
    prefix: copy sample[..opener_start],
    opener: copy sample[opener_start..opener_end],
    middle: copy sample[opener_end..closer_start],
    closer: copy sample[closer_start..closer_end],
    ending: match family.ending {
      :kept => copy rest
      :dropped => []
      :shortened => copy rest[..max(rest.size - 1, 0)]
      :replaced => [token]
      :extended => rest + [token]
    },
  }
}
