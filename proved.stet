// Generic code is proved for the types and functions that it's given, so this file gives it some.
// It has no "pub module" line, so the package's users can't import it.

import ./costly { Cap, Cost, Options, Report }

// Stands for any routine at all: it may report any cost for any input, or fail.
pub port Routine {
  measure(input: [u8], cap: Cap) -> Cost fails Crashed
}

pub data Crashed {}

pub fn search(samples: [List<u8>], options: Options) -> Report<u8> {
  costly.search(samples, (input, cap) => Routine.measure(input, cap), options)
}
