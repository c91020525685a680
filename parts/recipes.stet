// A recipe is a short description of a family of inputs that grow without limit.

// With n repeats, the input is the prefix, n openers, the middle, n closers and the ending. A
// recipe that only repeats one fragment has it as the opener, and has no middle or closer.
pub data Recipe<Token: Owned + Copy + Key> {
  prefix: List<Token> = [],
  opener: List<Token>,
  middle: List<Token> = [],
  closer: List<Token> = [],
  ending: List<Token> = [],
}

// The number of tokens that each repeat adds.
pub fn Recipe.fragment_length(self) -> Int { @opener.size + @closer.size }

// The number of tokens that appear once, whatever the number of repeats.
pub fn Recipe.frame_length(self) -> Int { @prefix.size + @middle.size + @ending.size }

// The number of tokens in the input with this many repeats.
pub fn Recipe.length(self, repeats: Size) -> Int { @frame_length() + repeats * @fragment_length() }

// Returns the input with this many repeats.
pub fn Recipe.expand(self, repeats: Size) -> List<Token> {
  claim result == @input(repeats)
  claim result.size == @length(repeats)

  var input = List<Token>()
  input.reserve(@length(repeats))
  input.extend(@prefix)
  add_copies(edit input, @opener, repeats)
  input.extend(@middle)
  add_copies(edit input, @closer, repeats)
  input.extend(@ending)
  input
}

fn add_copies<Token: Owned + Copy + Key>(edit input: List<Token>, fragment: [Token], count: Size) {
  claim input == old input + copies(fragment, count)

  for done in 0..count {
    invariant input == old input + copies(fragment, done)

    input.extend(fragment)
  }
}

// What a recipe means, for claims to use.
pub spec fn Recipe.input(self, repeats: Int) -> [Token] {
  @prefix + copies(@opener, repeats) + @middle + copies(@closer, repeats) + @ending
}

pub spec fn Recipe.repeats_all_of(self, other: Recipe<Token>) -> Bool {
  every token in other.opener + other.closer { @opener.has(token) or @closer.has(token) }
}

spec fn copies<Token: Exact>(fragment: [Token], count: Int) -> [Token] {
  claim result.size == max(count, 0) * fragment.size

  if count <= 0 { [] } else { copies(fragment, count - 1) + fragment }
}
