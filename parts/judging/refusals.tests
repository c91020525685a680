// A routine that refuses some inputs is judged by the work that it does on the others.

import /routines
import /parts/costs { Cap, Cost }
import /parts/judging { Judge, Ordinary }
import ./cases {
  AnyFrameLength, FragmentLength, FrameLength, InputLimit, Room, finding_for, measured, shaped,
}

// The work of refusing an input, either at once or after reading it.
fn refusal(length: Int, reads_it_first: Bool) -> Int {
  if reads_it_first { length } else { 1 }
}

type Accepted = Int where 400 <= it <= 4096

test "quadratic work that shorter runs show is blamed, whichever longer ones are refused" (
  always_accepted: Accepted,
  refused_lengths: u64,  // This has a bit for each remainder.
  reads_it_first: Bool,
  frame: FrameLength,
  fragment: FragmentLength,
  max_length: InputLimit,
) {
  for refused in [refused_lengths, ~u64(0)] {
    found = finding_for(shaped(frame, fragment), :work, max_length, Cap {}, length => {
      is_refused = length > always_accepted and (refused >> (length % 61)) & 1 == 1
      Cost { work: if is_refused { refusal(length, reads_it_first) } else { length * length / 4 } }
    })

    expect found is not none
  }
}

test "lumps aren't blamed behind a limit on size, however few runs it accepts" (
  room: Room,
  reads_it_first: Bool,
  frame: FrameLength,
  fragment: FragmentLength,
) {
  for limit in [30, 60, 120, 250, 500, 1000, 2000, 4000] {
    found = finding_for(shaped(frame, fragment), :work, 4096, Cap {}, length => {
      if length > limit { return Cost { work: refusal(length, reads_it_first) } }
      Cost { work: length + routines.copying(length, room % limit + 1) }
    })

    expect found is none
  }
}

// The second pass takes up to 3 steps a token, in eighths.
type Eighths = Int where 1 <= it <= 24

test "a linear second pass isn't blamed, whichever runs it's made in" (
  eighths: Eighths,
  frame: AnyFrameLength,
  fragment: FragmentLength,
) {
  recipe = shaped(frame, fragment)
  lengths = measured(recipe, 4096, Cap {}, _ => Cost { work: 1 }).finished.map(run => run.length)

  // This is what screening learns from the recipes that are valid at every size.
  ordinary = Ordinary { work_per_token: 1.0 + F64(eighths) / 8.0 }
  for valid_runs in 0..64 {
    series = measured(recipe, 4096, Cap {}, length => {
      index = lengths.find(length) else panic("the cost doesn't change the sizes")
      is_valid = (valid_runs >> (index % 6)) & 1 == 1
      Cost { work: length + if is_valid { eighths * length / 8 } else { 0 } }
    })

    expect Judge { cap: Cap {}, ordinary }.finding_for(series, :work) is none
  }
}
