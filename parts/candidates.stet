// Lists the recipes that can be cut from the samples. There are often far more than can be tried,
// so the order matters: any start of the list is spread over all the samples and all their parts,
// and favors short fragments.

import random
import ./kinds { Kind, Shape }
import ./recipes { Recipe }

// What happens to the part of the sample that follows the fragments. A matcher often does its worst
// when a long match fails at the very end.
table Ending | takes_token: Bool | rarity: Int {
  kept       | false             | 1
  dropped    | false             | 1
  shortened  | false             | 2  // It loses its last token.
  replaced   | true              | 2  // One token stands in its place.
  extended   | true              | 2  // One token is added to it.
}

fn Ending.count_ways(self, alphabet_size: Size) -> Int {
  if @takes_token { alphabet_size } else { 1 }
}

// The candidates that differ only in where their fragments are cut, in their ending's token, and in
// where their numbers stand. They're indexed from 0 to `size`, and visited in steps of `stride`.
type Family {
  sample: Size,
  shape: Shape,
  ending: Ending,
  size: Int,
  stride: Int,
  next_index: Int,
  visited: Int = 0,
  rounds_to_wait: Int = 0,
}

// The families take turns in rounds, and one of rarity r has a turn in every rth round.
pub type Candidates<Token: Owned + Copy + Key> {
  samples: List<List<Token>>,
  alphabet: List<Token>,
  pub readonly kind: Kind<Token>,
  families: List<Family>,
  pub readonly remaining: Int,
  turn: Size,
}

// A pair's two slices count together against `max_fragment`.
pub fn Candidates.new(
  samples: [List<Token>],
  max_fragment: Size,
  take kind: Kind<Token>,
) -> Candidates<Token> {
  alphabet = Set.of(samples.flatten()).keys()
  var families = List<Family>()
  var rng = random.new(0)  // The seed is fixed, so that a search can be repeated.
  for index, sample in samples {
    for shape in kind.shapes(sample.size, max_fragment) {
      cuts = count_cuts(shape, sample.size) * kind.count_ways(shape)
      for ending in endings_for(kind) {
        size = cuts * ending.count_ways(alphabet.size)
        families.push(Family {
          sample: index,
          shape,
          ending,
          size,
          stride: scattering_stride(size),
          next_index: rng.below(size),
        })
      }
    }
  }

  // With many samples the trials run out in the first round, so even that has to be a fair mix.
  rng.shuffle(edit families)
  for edit family in families { family.rounds_to_wait = rng.below(family.rarity(kind)) }

  remaining = families.sum(family => family.size)
  Candidates { samples: copy samples, alphabet, kind, families, remaining, turn: 0 }
}

// Names are replaced to keep a sample valid, which changing its ending would undo.
fn endings_for<Token: Owned + Copy + Key>(kind: Kind<Token>) -> List<Ending> {
  if kind is :renamed(_, _) { [:kept] } else { Ending.all.list() }
}

// Returns the next recipe as it was cut, which may make the same inputs as an earlier one.
pub fn Candidates.next(edit self) -> Recipe<Token>? {
  claim @kind == old @kind
  claim if result is some(recipe) { @kind.includes(recipe) }

  if @remaining == 0 { return none }
  loop {
    if @turn == @families.size {
      @families.retain(family => family.visited < family.size)
      @turn = 0
    }

    edit family = @families[@turn]
    @turn += 1
    if family.rounds_to_wait > 0 {
      family.rounds_to_wait -= 1
      continue
    }

    family.rounds_to_wait = family.rarity(@kind) - 1
    index = family.next_index
    family.next_index = (index + family.stride) % family.size
    family.visited += 1
    @remaining -= 1
    sample = @samples[family.sample]
    ways = @kind.count_ways(family.shape)
    plain = cut(sample, @alphabet, family, index / ways)
    return @kind.number(plain, family.shape, index % ways)
  }
}

// Finding the two slices that pair up is a matter of luck, so nests mostly keep their endings.
fn Family.rarity<Token: Owned + Copy + Key>(self, kind: Kind<Token>) -> Int {
  keeping_endings = if @ending is :kept { 1 } else { 4 * @ending.rarity }

  // So is finding where a name is. A name takes a long fragment, which has many places for a number
  // to be tried in, so that isn't held back any further for its length.
  if kind is not :plain {
    return keeping_endings * if @shape.is_nested() { 4 } else { 1 }
  }

  if not @shape.is_nested() { return @shape.opener.length() * @ending.rarity }
  @shape.opener.length() * @shape.closer.length() * keeping_endings
}

// Counts the ways to place a shape's one slice or two in a sample.
fn count_cuts(shape: Shape, sample_length: Size) -> Int {
  spare = sample_length - shape.length()
  if shape.is_nested() { (spare + 1) * (spare + 2) / 2 } else { spare + 1 }
}

// Steps of about the golden ratio spread out evenly, and steps that share no factor with the size
// reach every number once.
fn scattering_stride(size: Int) -> Int {
  var stride = Int(i128(size) * 618_033_989 / 1_000_000_000)
  while stride.gcd(size) != 1 { stride += 1 }
  stride
}

fn cut<Token: Owned + Copy + Key>(
  sample: [Token],
  alphabet: [Token],
  family: Family,
  index: Int,
) -> Recipe<Token> {
  shape = family.shape
  tokens = family.ending.count_ways(alphabet.size)
  token = alphabet[index % tokens]
  place = index / tokens

  // A nest's places are numbered in rows. Row r has r tokens in its prefix and middle together.
  row = if shape.is_nested() { ((8 * place + 1).isqrt() - 1) / 2 } else { place }
  opener_start = if shape.is_nested() { place - row * (row + 1) / 2 } else { place }
  opener_end = opener_start + shape.opener.length()
  closer_start = row + shape.opener.length()
  closer_end = closer_start + shape.closer.length()

  rest = sample[closer_end..]
  Recipe {
    prefix: copy sample[..opener_start],
    opener: copy sample[opener_start..opener_end],
    middle: copy sample[opener_end..closer_start],
    closer: copy sample[closer_start..closer_end],
    ending: match family.ending {
      :kept => copy rest
      :dropped => []
      :shortened => copy rest[..max(rest.size - 1, 0)]
      :replaced => [token]
      :extended => rest + [token]
    },
  }
}
