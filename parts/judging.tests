// The folder judging/ has the tests of each rule.

import ./growth { finished }

test "the same lengths and costs are judged the same, however many repeats they took" (
  steps: List<(u8, u16, u8, u16)>,
  is_last_capped: Bool,
) {
  var runs = [finished(1, 0)].list(), recounted = [finished(1, 0)].list()
  for index, (gap, work, depth, repeats) in steps {
    last = runs[runs.size - 1]
    run = Measurement {
      ..finished(last.length + gap + 1, last.work + work),
      depth,
      is_lower_bound: is_last_capped and index == steps.size - 1,
    }

    runs.push(run)
    recounted.push(Measurement { ..run, repeats })
  }

  for metric in Metric.all {
    expect growth.estimate(runs, metric) == growth.estimate(recounted, metric)
    expect growth.promise(runs, metric) == growth.promise(recounted, metric)
    expect growth.cost_per_token(runs, metric) == growth.cost_per_token(recounted, metric)
  }

  expect depth_has_stopped_rising(runs) == depth_has_stopped_rising(recounted)
  if runs.size >= 2 { expect may_be_lumps(runs, 1) == may_be_lumps(recounted, 1) }
}
