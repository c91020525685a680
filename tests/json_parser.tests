// A JSON parser that compares each key with those before it, for the tests to search.

import costly { Cap, Cost, Meter }

const max_levels = 64

data Malformed {}

type Parser { input: [u8], at: Size = 0, meter: Meter }

// It takes a step for each token that it reads, and stops reading at the first error.
pub fn measure(input: [u8], cap: Cap) -> Cost {
  var parser = Parser { input, meter: Meter.new(cap) }
  parser.value(0) catch _ {}
  parser.meter.cost
}

fn Parser.next(edit self) -> u8 {
  byte = @input.get(@at) else fail Malformed {}
  @meter.step()
  @at += 1
  byte
}

fn Parser.skip(edit self, byte: u8) -> Bool { @input.get(@at) == byte and @next() == byte }

fn Parser.need(edit self, byte: u8) {
  if @next() != byte { fail Malformed {} }
}

fn Parser.value(edit self, level: Int) {
  decreases max_levels - level

  match @next() {
    '"' => _ = @rest_of_string()
    '0'..='9' => while @input.get(@at) is some('0'..='9') { _ = @next() }
    '[' if level < max_levels => {
      @meter.enter()
      if not @skip(']') {
        @value(level + 1)
        while @skip(',') { @value(level + 1) }
        @need(']')
      }

      @meter.leave()
    }
    '{' if level < max_levels => {
      @meter.enter()
      var keys = Map<List<u8>, Size>()
      while not @skip('}') {
        if not keys.is_empty() { @need(',') }
        @key(edit keys)
        @value(level + 1)
      }

      @meter.leave()
    }
    else => fail Malformed {}
  }
}

// Takes the steps that a search of a list would. The Map has each key's place in that list.
fn Parser.key(edit self, edit keys: Map<List<u8>, Size>) {
  @need('"')
  key = @rest_of_string()
  if keys.get(key) is some(place) {
    @meter.step(place + 1)
  } else {
    @meter.step(keys.size)
    keys.put(key, keys.size)
  }

  @need(':')
}

fn Parser.rest_of_string(edit self) -> List<u8> {
  start = @at
  while @next() != '"' {}
  copy @input[start..@at - 1]
}

test "the parser compares each key with those before it, and stops at an error" {
  expect measure(`{"a":[1,{}],"b":"c","a":22}`, Cap {}) == Cost { work: 27 + 2, depth: 3 }
  expect measure(`{"a":1,x"b":2}`, Cap {}).work == 8
  expect measure("[".repeat(100), Cap {}) == Cost { work: 65, depth: 64 }
}
