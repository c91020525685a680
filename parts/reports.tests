// A finding for the tests of other modules to start from.
pub fn finding_with(metric: Metric, degree: F64, cost: Size) -> Finding<u8> {
  run = Measurement { repeats: 10, length: 10, work: cost, depth: cost, is_lower_bound: false }
  Finding {
    recipe: Recipe { opener: "a", ending: "!" },
    metric,
    growth: :about(degree),
    measurements: [run],
    largest_within_budget: run,
  }
}
