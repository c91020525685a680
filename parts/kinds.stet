// The kinds of candidate, and what each does to the slices that are cut for it.

import ./costs { Limit }
import ./numerals
import ./recipes { Recipe }

pub type Kind<Token: Owned + Copy + Key> =
  | plain
  // A number goes between the opener's tokens, and perhaps between the closer's.
  | numbered(digits: List<Token>, width: Limit?)
  // A number takes the place of `width` tokens, which may be a name. A routine that wants names of
  // one length would reject the sample's own next to a number.
  | renamed(digits: List<Token>, width: Limit)

// The lengths of a candidate's two slices. A fragment that's only repeated has an empty closer.
pub data Shape { opener: Part, closer: Part }

// A slice has tokens of its own, which stay, and perhaps a name that a number replaces.
pub data Part { own: Size, name: Size = 0 }

pub fn Part.length(self) -> Int { @own + @name }

pub fn Shape.length(self) -> Int { @opener.length() + @closer.length() }

pub fn Shape.is_nested(self) -> Bool { @closer.own > 0 }

// The kinds that a search tries, in the order of their turns.
pub fn in_turn<Token: Owned + Copy + Key>(digits: [Token], width: Limit?) -> List<Kind<Token>> {
  require digits.size != 1 and numerals.first_repeated(digits) is none
  claim every kind in result { kind.keeps_to(width) }

  if digits.is_empty() { return [:plain] }
  name = width else return [:plain, :numbered(copy digits, none)]
  [:plain, :numbered(copy digits, name), :renamed(copy digits, name)]
}

// Every shape that fits in a sample, and has at most `max_fragment` tokens of its own.
pub fn Kind.shapes(self, sample_length: Size, max_fragment: Size) -> List<Shape> {
  name = if self is :renamed(_, width) { Size(width) } else { 0 }
  var shapes = List<Shape>()
  for own in 1..=min(max_fragment, sample_length) {
    for in_closer in 0..own {
      opener = Part { own: own - in_closer, name }
      shapes.push(Shape { opener, closer: Part { own: in_closer } })
      if name > 0 and in_closer > 0 {
        shapes.push(Shape { opener, closer: Part { own: in_closer, name } })
      }
    }
  }

  shapes.retain(shape => shape.length() <= sample_length)
  shapes
}

// Counts the ways to number one cut of this shape.
pub fn Kind.count_ways(self, shape: Shape) -> Int {
  if self is :plain { 1 } else { shape.opener.count_places() * @count_closer_ways(shape) }
}

// A number can stand before, between or after the slice's own tokens.
fn Part.count_places(self) -> Int { @own + 1 }

// A closer that has a name always gets a number. One that a number is only added to may have none,
// and that's the first of its ways.
fn Kind.count_closer_ways(self, shape: Shape) -> Int {
  if shape.closer.name > 0 { return shape.closer.count_places() }
  if self is :numbered(_, _) and shape.is_nested() { 1 + shape.closer.count_places() } else { 1 }
}

// Where the closer's number stands in one of those ways, if it has one.
fn closer_place(closer: Part, way: Size) -> Size? {
  if closer.name > 0 { way } else if way == 0 { none } else { way - 1 }
}

// Numbers a cut in one of the ways that `count_ways` counts.
pub fn Kind.number(self, take cut: Recipe<Token>, shape: Shape, way: Size) -> Recipe<Token> {
  proved require not cut.is_numbered()
  claim @includes(result)

  match self {
    :plain => cut
    :numbered(digits, width) => with_numbers(cut, shape, way, digits, width)
    :renamed(digits, width) => with_numbers(cut, shape, way, digits, width)
  }
}

fn with_numbers<Token: Owned + Copy + Key>(
  take cut: Recipe<Token>,
  shape: Shape,
  way: Size,
  digits: [Token],
  width: Limit?,
) -> Recipe<Token> {
  opener_at = way % shape.opener.count_places()
  closer_at = closer_place(shape.closer, way / shape.opener.count_places())
  Recipe {
    ..cut,
    opener: without_name(cut.opener, shape.opener, opener_at),
    closer: if closer_at is some(at) {
      without_name(cut.closer, shape.closer, at)
    } else {
      cut.closer
    },
    opener_number_at: Size(opener_at),
    closer_number_at: closer_at,
    digits: copy digits,
    width,
  }
}

fn without_name<Token: Owned + Copy + Key>(slice: [Token], part: Part, at: Size) -> List<Token> {
  slice[..at] + slice[at + part.name..]
}

// Whether a recipe has the numbers that this kind gives, with its digits and its width.
pub spec fn Kind.includes(self, recipe: Recipe<Token>) -> Bool {
  match self {
    :plain => not recipe.is_numbered()
    :numbered(digits, width) => recipe.digits == digits and recipe.width == width
    :renamed(digits, width) => recipe.digits == digits and recipe.width == width
  }
}

// Whether any numbers in candidates of this kind have this width.
pub spec fn Kind.keeps_to(self, given: Limit?) -> Bool {
  match self {
    :plain => true
    :numbered(_, width) => width == given
    :renamed(_, width) => given == width
  }
}
