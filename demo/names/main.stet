// README.md's example of a fault that needs many different names.

import costly { Cap, Cost, Meter }

// Reads a query such as a=1&b=2, and looks each name up in a list of those before it.
fn read_query(input: [u8], edit meter: Meter) {
  var names = List<[u8]>()
  for pair in input.split('&') {
    meter.step(pair.size + 1 + names.size)
    names.push_unique(pair.cut('=').0)
  }
}

fn measure(input: [u8], cap: Cap) -> Cost {
  var meter = Meter.new(cap)
  read_query(input, edit meter) catch costly.CapReached {} {}
  meter.cost
}

fn main() {
  report = costly.search(["a=1&b=2"], measure, digits: "0123456789")
  for finding in report.findings { Console.print(costly.describe(finding, costly.quote)) }
  for entry in report.capped { Console.print(costly.describe_capped(entry, costly.quote)) }
}
