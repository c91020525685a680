const lengths: List<Int> = [256, 512, 1024, 2048, 4096]

pub fn finished(length: Int, work: Int) -> Measurement {
  Measurement { repeats: 1, length, work, depth: 0, is_lower_bound: false }
}

fn capped(length: Int, work: Int) -> Measurement {
  Measurement { ..finished(length, work), is_lower_bound: true }
}

fn growth_of(work: fn(Int) -> Int) -> Growth {
  estimate(lengths.map(n => finished(n, work(n))), :work)
}

test "a polynomial's degree is found" {
  expect growth_of(_ => 0) == :about(0.0)
  expect growth_of(_ => 70) == :about(0.0)
  expect growth_of(n => 9 * n) == :about(1.0)
  expect growth_of(n => n * n / 2 + n) == :about(2.0)
  expect growth_of(n => n * n * n) == :about(3.0)
}

test "n log n isn't harmful work, and log n isn't a harmful depth" {
  expect growth_of(n => n * n.to_radix(2, 1).size).steepness() < Metric.work.harmful_degree
  expect growth_of(n => n.to_radix(2, 1).size).steepness() < Metric.depth.harmful_degree
}

test "linear work is never steeper than linear, whatever its rate and its offset" (
  rate: u16,
  offset: u16,
  shortest: u16,
  gaps: (u8, u8, [u8]),
  is_last_capped: Bool,
) {
  var runs = [finished(Int(shortest) + 1, offset)].list()
  for gap in [gaps.0, gaps.1].list() + gaps.2 {
    last = runs[runs.size - 1]
    runs.push(finished(last.length + gap + 1, last.work + (Int(gap) + 1) * rate))
  }

  runs[runs.size - 1].is_lower_bound = is_last_capped
  expect estimate(runs, :work).steepness() <= 1.0
}

test "noise in a flat cost isn't growth" {
  expect estimate([finished(8, 100), finished(16, 101), finished(32, 105)], :work) == :about(0.1)
}

test "a fixed cost doesn't hide a small run's promise" {
  runs = [8, 16, 32].map(n => finished(n, 100_000 + n * n))
  expect estimate(runs, :work) == :about(0.0)
  expect promise(runs, :work) == 2.0
}

test "a capped run gives a lower bound, and never flattens the curve" {
  linear = [100, 200, 400].map(n => finished(n, n))
  expect estimate(linear + [capped(401, 1600), capped(800, 1600)], :work) == :at_least(3.0)

  squared = [100, 200, 400].map(n => finished(n, n * n))
  expect estimate(squared + [capped(800, 160_001)], :work) == :about(2.0)
  expect estimate([finished(1, 2), capped(2, 8)], :work) == :at_least(2.0)
  expect estimate([capped(1, 50), capped(2, 50)], :work) == :unknown
}
