// Generic code is proved for the types and functions that it's given, so this file gives it some.
// It has no "pub module" line, so the package's users can't import it.

import ./costly { Cap, Cost, Limit, Measurement, Options, Recipe, Report, SampleError }
import ./parts/measuring

// Stands for any routine at all: it may report any cost for any input, or fail.
pub port Routine {
  measure(input: [u8], cap: Cap) -> Cost fails Crashed
}

pub data Crashed {}

fn measure(input: [u8], cap: Cap) -> Cost { Routine.measure(input, cap) }

// The routine is only ever called by a run, and once by each. So the search's claims about its runs
// are about every call of the routine.
claim before Routine.measure(_, _) inside measuring.run { not Routine.measure called }

// These are exports because that rule can only be stated of a whole program.
export fn search(samples: [List<u8>], options: Options, digits: [u8], width: Limit?) -> Report<u8>
    fails Crashed | SampleError {
  costly.search(samples, measure, options, digits, width)
}

// A run gives the routine exactly its recipe's input, and returns what the routine reported.
export fn run(recipe: Recipe<u8>, repeats: Size, cap: Cap) -> Measurement fails Crashed {
  claim before Routine.measure(input, given) { input == recipe.input(repeats) and given == cap }
  claim Routine.measure.calls.size == 1
  claim if succeeds {
    any Routine.measure(input, _) returned cost {
      result.repeats == repeats
        and result.length == input.size
        and result.work == cost.work
        and result.depth == cost.depth
        and result.is_lower_bound
          == (cost.was_stopped or cost.work >= cap.work or cost.depth >= cap.depth)
    }
  }

  measuring.run(recipe, repeats, cap, measure)
}
