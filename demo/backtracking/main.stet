// README.md's first example.

import costly { Cap, Cost, Meter }

// Your routine, counting its work on a meter. This one matches (a+)+$ by backtracking.
fn matches(input: [u8], edit meter: Meter) -> Bool {
  for end in reverse 1..=input.skip(0, "a") {
    meter.step()  // This fails at the cap, which stops the run.

    // allow(may-not-terminate): each call has less of the input, and takes a step on the meter.
    if end == input.size or matches(input[end..], edit meter) { return true }
  }

  false
}

fn measure(input: [u8], cap: Cap) -> Cost {
  var meter = Meter.new(cap)
  _ = matches(input, edit meter) catch costly.CapReached {} {}
  meter.cost
}

fn main() {
  // Endings only use tokens from the samples, so include one that the routine rejects.
  report = costly.search(["aaa", "!"], measure)
  for finding in report.findings { Console.print(costly.describe(finding, costly.quote)) }
  for entry in report.capped { Console.print(costly.describe_capped(entry, costly.quote)) }
}
