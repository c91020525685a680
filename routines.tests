// Routines with known costs, for the tests to search.

import ./costly { Cap, Cost, Meter, Metric }

pub fn count_of<Token: Equal>(input: [Token], token: Token) -> Int {
  input.count(each => each == token)
}

// The number of times that a token or a phrase appears in a row, at its longest.
pub fn longest_run(input: [u8], phrase: [u8]) -> Int {
  var runs = List.filled(input.size + 1, 0)
  for end in phrase.size..=input.size {
    if input[..end].ends_with(phrase) { runs[end] = runs[end - phrase.size] + 1 }
  }

  runs.max() else 0
}

pub fn linear(input: [u8], _cap: Cap) -> Cost { Cost { work: 40 + 3 * input.size, depth: 1 } }

// As a search for `\s+$` does, this rescans a run of spaces that doesn't end the input.
pub fn trailing_spaces(input: [u8], cap: Cap) -> Cost {
  spaces = longest_run(input.trim_end(), " ")
  Cost { work: min(input.size + spaces * spaces / 2, cap.work) }
}

// Matches `(a+)+$` by backtracking.
pub fn nested_plus(input: [u8], cap: Cap) -> Cost {
  var meter = Meter.new(cap)
  _ = matches_groups(input, edit meter) catch _ {}
  meter.cost
}

fn matches_groups(input: [u8], edit meter: Meter) -> Bool {
  for end in reverse 1..=input.skip(0, "a") {
    meter.step()
    if end == input.size or matches_groups(input[end..], edit meter) { return true }
  }

  false
}

// This is only slow on brackets that are balanced around an x, so no repeat alone will show it.
pub fn balanced_only(input: [u8], cap: Cap) -> Cost {
  at = input.find('x') else return Cost { work: input.size }
  var pairs = 0
  while input.get(at - pairs - 1) == '(' and input.get(at + pairs + 1) == ')' { pairs += 1 }
  Cost { work: min(input.size + pairs * pairs, cap.work) }
}

// Takes linear time, and goes a level deeper at each open bracket.
pub fn recursive(input: [u8], cap: Cap) -> Cost {
  var meter = Meter.new(cap), open = 0
  for byte in input {
    meter.step() catch _ { break }
    if byte == '[' {
      meter.enter() catch _ { break }
      open += 1
    } else if byte == ']' and open > 0 {
      meter.leave()
      open -= 1
    }
  }

  meter.cost
}

// The steps that it takes to store this many tokens in a buffer that doubles when one doesn't fit.
pub fn copying(tokens: Int, first_room: Int) -> Int {
  var room = first_room, steps = 0
  while room < tokens {
    steps += room
    room *= 2
  }

  steps
}

// Takes linear time, and goes a level deeper at each "begin ", up to the limit.
pub fn blocks(input: [u8], cap: Cap, limit: Int) -> Cost {
  depth = min(input.utf8_lossy().count("begin "), limit)
  Cost { work: min(input.size, cap.work), depth: min(depth, cap.depth) }
}

// From each space, this looks ahead over the run of spaces that follows, up to the window's size.
pub fn looks_ahead(input: [u8], cap: Cap, window: Int) -> Cost {
  var work = input.size, spaces_ahead = 0
  for byte in reverse input {
    spaces_ahead = if byte == ' ' { spaces_ahead + 1 } else { 0 }
    work += min(spaces_ahead, window)
  }

  Cost { work: min(work, cap.work) }
}

// The height of a balanced tree that holds this many items, with `fan_out` under each node.
pub fn levels(items: Int, fan_out: Int) -> Int {
  var room = fan_out, height = 1
  while room < items {
    room *= fan_out
    height += 1
  }

  height
}

// The depth of calls that split this many items into `parts`, and those again, down to single ones.
pub fn splits(items: Int, parts: Int) -> Int {
  if items <= 1 { 1 } else { 1 + levels(items, parts) }
}

// Reads a query such as a=1&b=2, and compares each name with the different ones before it.
pub fn query(input: [u8], cap: Cap) -> Cost {
  var work = input.size, names = Set<List<u8>>()
  for piece in input.split('&') {
    work += names.size
    names.add(copy piece.cut('=').0)
  }

  Cost { work: min(work, cap.work) }
}

// The tags' names, if they're all different and are closed in reverse order.
pub fn different_tags(input: [u8]) -> List<List<u8>>? {
  turn = try input.find_bytes("</")
  opened = try tag_names(input[..turn], "<")
  closed = try tag_names(input[turn..], "</")
  if closed == opened.reversed() and Set.of(opened).size == opened.size { opened } else { none }
}

// The names in a run of tags such as <a><b>, or none if there's anything else.
fn tag_names(tags: [u8], start: [u8]) -> List<List<u8>>? {
  var names = List<List<u8>>(), rest = tags
  while not rest.is_empty() {
    (name, after) = (try rest.strip_prefix(start)).cut('>')
    if name.is_empty() or name.has('<') or name.has('/') { return none }
    names.push(copy name)
    rest = try after
  }

  names
}

pub table Fault | metric: Metric {
  squared       | :work
  cubed         | :work
  root          | :work
  jump          | :work
  deep          | :depth
  depth_jump    | :depth
}

// Adds the fault's cost, for an input that has its token `count` times.
pub fn Fault.add_to(self, cost: Cost, count: Int, cap: Cap) -> Cost {
  match self {
    :squared => Cost { ..cost, work: cost.work + count * count }
    :cubed => Cost { ..cost, work: cost.work + count.pow(3) }
    :root => Cost { ..cost, work: cost.work + 3 * count.pow(3).isqrt() }
    :jump => if count >= 1000 { Cost { ..cost, work: cap.work } } else { cost }
    :deep => Cost { ..cost, depth: cost.depth + count }
    :depth_jump => if count >= 1000 { Cost { ..cost, depth: cap.depth } } else { cost }
  }
}
