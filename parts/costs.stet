// What a run costs, the cap that it's run under, and a meter that counts one against the other.

pub type Limit = Size where it >= 1

// The most that one run may cost. A run hits the cap when either count reaches its limit.
pub data Cap { work: Limit = 1_000_000, depth: Limit = 1000 }

// What the routine under test reports about one run.
pub data Cost {
  work: Size,
  depth: Size = 0,  // The deepest that the run went.
  // A routine that stops just short of the cap sets this, so that it isn't thought to have
  // finished.
  was_stopped: Bool = false,
}

pub fn Cost.hits(self, cap: Cap) -> Bool {
  @was_stopped or @work >= cap.work or @depth >= cap.depth
}

pub data CapReached {}

CapReached is Shown {
  fn text(self) -> Text { "the run reached its cap" }
}

// Counts a run's work and depth, and stops the run by failing once either reaches the cap. After
// that every `step` and `enter` fails, so a routine that swallows one failure still stops.
pub type Meter { cap: Cap, pub readonly cost: Cost, current_depth: Size }

pub fn Meter.new(cap: Cap) -> Meter { Meter { cap, cost: Cost { work: 0 }, current_depth: 0 } }

// Counts some work, up to what's left under the cap.
pub fn Meter.step(edit self, work: Size = 1) fails CapReached {
  claim fails == @cost.hits(@cap)
  claim if succeeds { @cost.work == old @cost.work + work }
  claim @current_depth == old @current_depth

  @stop_at_cap()
  @cost.work += min(work, @cap.work - @cost.work)
  @stop_at_cap()
}

// Goes one level deeper, as at the start of a recursive call. The level may be left even if this
// fails.
pub fn Meter.enter(edit self) fails CapReached {
  claim fails == @cost.hits(@cap)
  claim @current_depth == old @current_depth + 1
  claim if succeeds { @cost.depth == max(old @cost.depth, @current_depth) }

  @current_depth += 1
  @stop_at_cap()
  @cost.depth = max(@cost.depth, @current_depth)
  @stop_at_cap()
}

// Comes back up from the latest `enter`.
pub fn Meter.leave(edit self) {
  claim @current_depth == old @current_depth - 1

  @current_depth =
    Size.of(@current_depth - 1) else panic("a meter was left more often than entered")
}

fn Meter.stop_at_cap(self) {
  if @cost.hits(@cap) { fail CapReached {} }
}
