fn queue_of(priorities: [(F64, F64)], first_id: Size) -> Queue {
  Queue.new(
    priorities.map(((promise, cost_per_token)) => Priority { promise, cost_per_token }),
    first_id,
  )
}

fn turns(take waiting: Queue) -> List<Size> {
  var queue = take waiting, ids = List<Size>()
  while queue.pop() is some(id) { ids.push(id) }
  ids
}

test "the most promising series comes first, then the costliest, and then the earliest" {
  queue = queue_of([(4.0, 9.0), (1.0, 5.0), (2.0, 1.0), (1.0, 7.0), (1.0, 5.0)], 1)
  expect queue.peek() == 2 and turns(queue) == [2, 3, 1, 4]
}

test "a series that's set back waits behind those that are equal" {
  var queue = queue_of([(3.0, 1.0), (2.0, 1.0), (1.0, 1.0), (0.0, 1.0)], 0)
  queue.set_back(Priority { promise: 1.0, cost_per_token: 1.0 })
  expect turns(queue) == [1, 2, 0, 3]
}
