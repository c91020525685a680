// Lists the recipes that can be cut from the samples. There are often far more than can be tried,
// so the order matters: any start of the list is spread over all the samples and all their parts,
// and favors short fragments.

import random
import ./costs { Limit }
import ./numerals
import ./recipes { Recipe }

// What happens to the part of the sample that follows the fragments. A matcher often does its worst
// when a long match fails at the very end.
table Ending | takes_token: Bool | rarity: Int {
  kept       | false             | 1
  dropped    | false             | 1
  shortened  | false             | 2  // It loses its last token.
  replaced   | true              | 2  // One token stands in its place.
  extended   | true              | 2  // One token is added to it.
}

type Numbering =
  | unnumbered
  | added  // The numbers go between the slices' tokens.
  // The numbers take the place of this many tokens, which may be names. A routine that wants names
  // of one length would reject the sample's own next to a number. With 0, the closer has no number.
  | replacing(in_opener: Size, in_closer: Size)

// The candidates that differ only in where their fragments are cut, in their ending's token, and in
// where their numbers stand. They're indexed from 0 to `size`, and visited in steps of `stride`.
type Family {
  sample: Size,
  opener_length: Size,  // These lengths include any tokens that a number replaces.
  closer_length: Size,  // This is 0 for a fragment that's only repeated.
  ending: Ending,
  numbering: Numbering,
  size: Int,
  stride: Int,
  next_index: Int,
  visited: Int = 0,
  rounds_to_wait: Int = 0,
}

// The families take turns in rounds, and one of rarity r has a turn in every rth round.
pub type Candidates<Token: Owned + Copy + Key> {
  samples: List<List<Token>>,
  alphabet: List<Token>,
  digits: List<Token>,
  width: Limit?,
  families: List<Family>,
  pub readonly remaining: Int,
  turn: Size,
}

// A pair's two slices count together against `max_fragment`. With digits, this lists the numbered
// candidates in place of the plain ones. With `replaces_names`, it lists those whose numbers stand
// in for as many of the sample's tokens as the width has digits.
pub fn Candidates.new(
  samples: [List<Token>],
  max_fragment: Size,
  digits: [Token] = [],
  width: Limit? = none,
  replaces_names: Bool = false,
) -> Candidates<Token> {
  require digits.size != 1 and numerals.first_repeated(digits) is none

  name_length = if replaces_names { width } else { none }
  alphabet = Set.of(samples.flatten()).keys()
  var families = List<Family>()
  var rng = random.new(0)  // The seed is fixed, so that a search can be repeated.
  for index, sample in samples {
    for length in 1..=min(max_fragment, sample.size) {
      for in_closer in 0..length {
        for numbering in numberings(not digits.is_empty(), name_length, in_closer > 0) {
          opener_length = length - in_closer + numbering.replaced().0
          closer_length = in_closer + numbering.replaced().1
          spare = sample.size - opener_length - closer_length
          if spare < 0 { continue }
          cuts = count_places(spare, closer_length > 0)
            * numbering.count_ways(opener_length, closer_length)

          for ending in Ending.all {
            // Names are replaced to keep a sample valid, which changing its ending would undo.
            if numbering is :replacing(_, _) and ending is not :kept { continue }
            size = cuts * if ending.takes_token { alphabet.size } else { 1 }
            families.push(Family {
              sample: index,
              opener_length,
              closer_length,
              ending,
              numbering,
              size,
              stride: scattering_stride(size),
              next_index: rng.below(size),
            })
          }
        }
      }
    }
  }

  // With many samples the trials run out in the first round, so even that has to be a fair mix.
  rng.shuffle(edit families)
  for edit family in families { family.rounds_to_wait = rng.below(family.rarity()) }

  remaining = families.sum(family => family.size)
  Candidates {
    samples: copy samples,
    alphabet,
    digits: copy digits,
    width,
    families,
    remaining,
    turn: 0,
  }
}

// Whether any numbers in these candidates have this width.
pub spec fn Candidates.keep_to(self, width: Limit?) -> Bool {
  @digits.is_empty() or @width == width
}

// Returns the next recipe as it was cut, which may make the same inputs as an earlier one.
pub fn Candidates.next(edit self) -> Recipe<Token>? {
  claim @digits == old @digits and @width == old @width
  claim if result is some(recipe) and recipe.is_numbered() {
    recipe.digits == @digits and recipe.width == @width
  }

  if @remaining == 0 { return none }
  loop {
    if @turn == @families.size {
      @families.retain(family => family.visited < family.size)
      @turn = 0
    }

    edit family = @families[@turn]
    @turn += 1
    if family.rounds_to_wait > 0 {
      family.rounds_to_wait -= 1
      continue
    }

    family.rounds_to_wait = family.rarity() - 1
    index = family.next_index
    family.next_index = (index + family.stride) % family.size
    family.visited += 1
    @remaining -= 1
    sample = @samples[family.sample]
    ways = family.numbering.count_ways(family.opener_length, family.closer_length)
    plain = cut(sample, @alphabet, family, index / ways)
    return family.numbering.apply(plain, @digits, @width, index % ways)
  }
}

// Finding the two slices that pair up is a matter of luck, so nests mostly keep their endings.
fn Family.rarity(self) -> Int {
  keeping_endings = if @ending is :kept { 1 } else { 4 * @ending.rarity }

  // So is finding where a name is. A name takes a long fragment, which has many places for a number
  // to be tried in, so that isn't held back any further for its length.
  if @numbering is not :unnumbered {
    return keeping_endings * if @closer_length == 0 { 1 } else { 4 }
  }

  if @closer_length == 0 { return @opener_length * @ending.rarity }
  @opener_length * @closer_length * keeping_endings
}

fn numberings(has_digits: Bool, name_length: Limit?, is_nested: Bool) -> List<Numbering> {
  if not has_digits { return [:unnumbered] }
  name = name_length else return [:added]
  if is_nested { [:replacing(name, 0), :replacing(name, name)] } else { [:replacing(name, 0)] }
}

// The tokens that the numbers replace, in the opener and in the closer.
fn Numbering.replaced(self) -> (Size, Size) {
  if self is :replacing(in_opener, in_closer) { (in_opener, in_closer) } else { (0, 0) }
}

// Counts the places for the numbers. A closer that they're added to may also have none.
fn Numbering.count_ways(self, opener_length: Size, closer_length: Size) -> Int {
  match self {
    :unnumbered => 1
    :added => (opener_length + 1) * if closer_length == 0 { 1 } else { closer_length + 2 }
    :replacing(in_opener, in_closer) => (opener_length - in_opener + 1)
      * if in_closer == 0 { 1 } else { closer_length - in_closer + 1 }
  }
}

// Numbers a cut in one of those ways.
fn Numbering.apply<Token: Owned + Copy + Key>(
  self,
  take plain: Recipe<Token>,
  digits: [Token],
  width: Limit?,
  way: Int,
) -> Recipe<Token> {
  if self is :unnumbered { return plain }
  (in_opener, in_closer) = @replaced()
  opener_places = plain.opener.size - in_opener + 1
  (opener_at, closer_at) = (way % opener_places, way / opener_places)
  Recipe {
    ..plain,
    opener: plain.opener[..opener_at] + plain.opener[opener_at + in_opener..],
    closer: if in_closer == 0 {
      plain.closer
    } else {
      plain.closer[..closer_at] + plain.closer[closer_at + in_closer..]
    },
    opener_number_at: Size(opener_at),
    closer_number_at: Size.of(if in_closer == 0 { closer_at - 1 } else { closer_at }),
    digits: copy digits,
    width,
  }
}

// Counts the ways to place one slice or two, with `spare` tokens of the sample outside them.
fn count_places(spare: Int, is_nested: Bool) -> Int {
  if is_nested { (spare + 1) * (spare + 2) / 2 } else { spare + 1 }
}

// Steps of about the golden ratio spread out evenly, and steps that share no factor with the size
// reach every number once.
fn scattering_stride(size: Int) -> Int {
  var stride = Int(i128(size) * 618_033_989 / 1_000_000_000)
  while stride.gcd(size) != 1 { stride += 1 }
  stride
}

fn cut<Token: Owned + Copy + Key>(
  sample: [Token],
  alphabet: [Token],
  family: Family,
  index: Int,
) -> Recipe<Token> {
  tokens = if family.ending.takes_token { alphabet.size } else { 1 }
  token = alphabet[index % tokens]
  place = index / tokens

  // A nest's places are numbered in rows. Row r has r tokens in its prefix and middle together.
  row = if family.closer_length > 0 { ((8 * place + 1).isqrt() - 1) / 2 } else { place }
  opener_start = if family.closer_length > 0 { place - row * (row + 1) / 2 } else { place }
  opener_end = opener_start + family.opener_length
  closer_start = row + family.opener_length
  closer_end = closer_start + family.closer_length

  rest = sample[closer_end..]
  Recipe {
    prefix: copy sample[..opener_start],
    opener: copy sample[opener_start..opener_end],
    middle: copy sample[opener_end..closer_start],
    closer: copy sample[closer_start..closer_end],
    ending: match family.ending {
      :kept => copy rest
      :dropped => []
      :shortened => copy rest[..max(rest.size - 1, 0)]
      :replaced => [token]
      :extended => rest + [token]
    },
  }
}
