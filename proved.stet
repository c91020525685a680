// Generic code is proved for the types and functions that it's given, so this file gives it some.
// It has no "pub module" line, so the package's users can't import it.

import ./parts/costs { Cap, Cost }
import ./parts/series { Budget, Series }

// Stands for any routine at all: it may report any cost for any input, or fail.
pub port Routine {
  measure(input: [u8], cap: Cap) -> Cost fails Crashed
}

pub data Crashed {}

pub fn advance(edit series: Series<u8>, edit budget: Budget) -> Bool {
  series.advance(edit budget, (input, cap) => Routine.measure(input, cap))
}
