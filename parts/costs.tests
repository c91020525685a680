test "a meter adds up work, and remembers the greatest depth" {
  var meter = Meter.new(Cap {})
  meter.enter()
  meter.enter()
  meter.step(5)
  meter.leave()
  meter.leave()
  meter.enter()
  meter.step()
  expect meter.cost == Cost { work: 6, depth: 2 }
}

test "a meter stops at the work cap, however large the step, and stays stopped" {
  var meter = Meter.new(Cap { work: 10 })
  meter.step(9)
  expect meter.step(each(1, 1 << 56)) fails CapReached {}
  expect meter.enter() fails CapReached {}
  expect meter.cost == Cost { work: 10 }
}

test "a meter stops at the depth cap, and stays stopped" {
  var meter = Meter.new(Cap { depth: 2 })
  meter.enter()
  expect meter.enter() fails CapReached {}
  meter.leave()
  expect meter.step() fails CapReached {}
  expect meter.cost == Cost { work: 0, depth: 2 }
}

test "a run hits the cap when it reaches either limit, or says that it was stopped" {
  cap = Cap { work: 10, depth: 5 }
  expect not Cost { work: 9, depth: 4 }.hits(cap)
  expect Cost { work: 10 }.hits(cap)
  expect Cost { work: 0, depth: 5 }.hits(cap)
  expect Cost { work: 9, was_stopped: true }.hits(cap)
}

test "a routine that swallows a failed enter can still leave each level" {
  var meter = Meter.new(Cap { depth: 3 })
  for _ in 0..7 {
    meter.enter() catch CapReached {} {}
  }

  for _ in 0..7 { meter.leave() }
  expect meter.cost == Cost { work: 0, depth: 3 }
}
