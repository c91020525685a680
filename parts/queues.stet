// The order in which series are followed up for one metric.

// A series goes by the degree that it seems to be heading for, and then by its cost.
pub data Priority { promise: F64, cost_per_token: F64 }

fn Priority.is_below(self, other: Priority) -> Bool {
  (@promise, @cost_per_token) < (other.promise, other.cost_per_token)
}

pub type Queue {
  ids: List<Size>,             // The series that are waiting, with the next one last.
  priorities: List<Priority>,  // What each series had when it was given its place, by its id.
}

// Lines up the series from `first_id` on. Of those that are equal, the lowest id has its turn
// first.
pub fn Queue.new(take priorities: List<Priority>, first_id: Size) -> Queue {
  ids = priorities.sorted_indexes((a, b) => b.is_below(a)).filter(id => id >= first_id)
  Queue { ids: ids.reversed().map(id => Size(id)), priorities }
}

pub fn Queue.peek(self) -> Size? { @ids.last() }

pub fn Queue.pop(edit self) -> Size? { @ids.pop() }

// Gives the next in line the place for a new priority, behind any that are equal.
pub fn Queue.set_back(edit self, priority: Priority) {
  id = @ids.pop() else panic("only a series that's waiting can be set back")
  @priorities[id] = priority
  @ids.insert(@ids.partition_point(other => @priorities[other].is_below(priority)), id)
}
