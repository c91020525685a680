// What a report says of runs that hit the cap, where they show no growth to blame.

import costly { Cap, Cost, Report }

fn count_of(input: [u8], token: u8) -> Int { input.count(byte => byte == token) }

fn jumps_from_dear(input: [u8], cap: Cap) -> Cost {
  Cost { work: if count_of(input, 'b') >= 3000 { cap.work } else { 100 * input.size } }
}

fn gives_up(input: [u8], _cap: Cap) -> Cost {
  Cost { work: input.size, was_stopped: count_of(input, 'b') >= 100 }
}

fn doubles_from_dear(input: [u8], cap: Cap) -> Cost {
  Cost { work: min(3600 * 2.pow(min(input.size, 30)), cap.work) }
}

// Whether nothing but its number of trials tells a report from a healthy routine's.
fn looks_clean(report: Report<u8>) -> Bool {
  healthy = costly.search<u8>(["a"], (input, _) => Cost { work: input.size })
  report == Report<u8> { ..healthy, trials: report.trials }
}

test "a report doesn't look clean after a run hit the cap" {
  report = match each("jumps", "gives up", "doubles") {
    "jumps" => costly.search(["b"], jumps_from_dear)
    "gives up" => costly.search(["b"], gives_up)
    else => costly.search(["a"], doubles_from_dear)
  }

  expect not looks_clean(report)
}
