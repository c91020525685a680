// A recipe that's cut from a sample drags the rest of that sample along. These are the ways to
// leave some of it out.

import ./recipes { Recipe }
import ./tidying { tidy }

// What to leave out of each part of a recipe. A recipe has about two of these for each token, and
// one of the first few usually works, so a shorter recipe is only made when it has its turn.
pub type Omission {
  prefix: Span = Span {},
  opener: Span = Span {},
  middle: Span = Span {},
  closer: Span = Span {},
  ending: Span = Span {},
  opener_number: Bool = false,
  closer_number: Bool = false,
}

type Span { start: Size = 0, size: Size = 0 }

// The numbers go first, so that a fault that doesn't need them isn't whittled down to one that
// does. Then those that leave out the most come first.
pub fn omissions<Token: Owned + Copy + Key>(recipe: Recipe<Token>) -> List<Omission> {
  var all = List<Omission>()
  for prefix in spans(recipe.prefix.size) { all.push(Omission { prefix }) }
  for opener in spans(recipe.opener.size) { all.push(Omission { opener }) }
  for middle in spans(recipe.middle.size) { all.push(Omission { middle }) }
  for closer in spans(recipe.closer.size) { all.push(Omission { closer }) }
  for ending in spans(recipe.ending.size) { all.push(Omission { ending }) }

  // A bracket can often only go if its partner does too.
  if not recipe.prefix.is_empty() and not recipe.ending.is_empty() {
    all.push(Omission {
      prefix: Span { size: recipe.prefix.size },
      ending: Span { size: recipe.ending.size },
    })
  }

  for opener in spans(recipe.opener.size) {
    for closer in spans(recipe.closer.size) { all.push(Omission { opener, closer }) }
  }

  var numbers = List<Omission>()
  if recipe.is_numbered() {
    numbers.push(Omission { opener_number: true, closer_number: true })
  }

  if recipe.closer_number_at is not none { numbers.push(Omission { closer_number: true }) }
  numbers + all.sorted_by(omission => -omission.size())
}

fn Omission.size(self) -> Int {
  @prefix.size + @opener.size + @middle.size + @closer.size + @ending.size
}

// Returns the tidy recipe that's left, or none if it has nothing to repeat.
pub fn without<Token: Owned + Copy + Key>(
  recipe: Recipe<Token>,
  omission: Omission,
) -> Recipe<Token>? {
  claim if result is some(shorter) { shorter.opener.size > 0 }
  claim if result is some(shorter) and shorter.is_numbered() {
    recipe.is_numbered() and shorter.width == recipe.width
  }

  prefix = outside(recipe.prefix, omission.prefix)
  opener = outside(recipe.opener, omission.opener)
  middle = outside(recipe.middle, omission.middle)
  closer = outside(recipe.closer, omission.closer)
  ending = outside(recipe.ending, omission.ending)

  // A number can't stand without a token of its own.
  opener_number_at = if omission.opener_number or opener.is_empty() {
    none
  } else {
    recipe.opener_number_at.map(at => place_outside(at, omission.opener))
  }

  closer_number_at = if omission.closer_number or closer.is_empty() {
    none
  } else {
    recipe.closer_number_at.map(at => place_outside(at, omission.closer))
  }

  (digits, width) = (recipe.digits, recipe.width)
  tidy(
    if opener_number_at is not none {
      Recipe {
        prefix,
        opener,
        middle,
        closer,
        ending,
        opener_number_at,
        closer_number_at,
        digits,
        width,
      }
    } else if closer_number_at is not none {
      // The opener has gone, so the closer takes its place.
      Recipe {
        prefix: prefix + middle,
        opener: closer,
        ending,
        opener_number_at: closer_number_at,
        digits,
        width,
      }
    } else {
      Recipe { prefix, opener, middle, closer, ending }
    }
  )
}

// Where a number stands once the span has been left out of its part.
fn place_outside(at: Size, span: Span) -> Size {
  if at <= span.start { at } else { max(at - span.size, span.start) }
}

fn outside<Token: Owned + Copy + Key>(part: [Token], span: Span) -> List<Token> {
  part[..span.start] + part[span.start + span.size..]
}

// All of a part, each half, each quarter, and so on down to each token.
fn spans(part_size: Size) -> List<Span> {
  var results = List<Span>(), span_size = part_size
  while span_size > 0 {
    decreases span_size

    for start in 0..part_size by span_size {
      results.push(Span { start, size: min(span_size, part_size - start) })
    }

    span_size = if span_size == 1 { 0 } else { span_size.ceil_div(2) }
  }

  results
}
