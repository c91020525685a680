// Searches a small parser for costly inputs. It reads calls, groups and pairs, such as `f(x)`,
// `(x)` and `(x,y)`, and it has two faults that ordinary input never shows.

import costly { Cap, Cost, Meter }

// Returns where the expression that starts here ends, or none if there isn't one.
fn expression(input: [u8], start: Int, edit meter: Meter) -> Int? {
  meter.enter()
  meter.step()

  // allow(may-not-terminate): each level is entered on the meter, which fails at the depth cap.
  end = pair(input, start, edit meter)
    else group(input, start, edit meter)  // This parses the first item all over again.
    else call_or_name(input, start, edit meter)

  meter.leave()
  end
}

fn pair(input: [u8], start: Int, edit meter: Meter) -> Int? {
  first_end = try expression(input, try after(input, start, '('), edit meter)
  second_end = try expression(input, try after(input, first_end, ','), edit meter)
  after(input, second_end, ')')
}

fn group(input: [u8], start: Int, edit meter: Meter) -> Int? {
  end = try expression(input, try after(input, start, '('), edit meter)
  after(input, end, ')')
}

fn call_or_name(input: [u8], start: Int, edit meter: Meter) -> Int? {
  var end = start
  while input.get(end) is some(byte) and byte.is_letter() { end += 1 }
  meter.step(end - start)
  if end == start { return none }
  group(input, end, edit meter) else end  // Nothing limits how deep calls go.
}

fn after(input: [u8], at: Int, wanted: u8) -> Int? {
  if input.get(at) == wanted { at + 1 } else { none }
}

fn measure(input: [u8], cap: Cap) -> Cost {
  var meter = Meter.new(cap)
  _ = expression(input, 0, edit meter) catch costly.CapReached {} {}
  meter.cost
}

fn main() {
  report = costly.search(["f(x)", "(x,f(x))"], measure)
  for finding in report.findings { Console.print(costly.describe(finding, costly.quote) + "\n") }
  for entry in report.capped {
    Console.print(costly.describe_capped(entry, costly.quote) + "\n")
  }

  Console.print("{report.trials} trials, {report.candidates_left} candidates left untried")
}
