// Work that comes in lumps, as a doubling buffer's does, isn't blamed.

import /routines
import /parts/costs { Cap, Cost }
import ./cases {
  Base, FragmentLength, FrameLength, InputLimit, LongFrameLength, Room, filled, finding_for,
  numbered, numbered_finding, shaped,
}

test "work that's in proportion isn't blamed, wherever its lumps fall" (
  room: Room,
  frame: FrameLength,
  max_length: InputLimit,
  fixed_cost: u16,
  is_frame_free: Bool,
  has_end_mark: Bool,
) {
  for fragment in 1..=8 {
    // The smaller caps stop the runs early, and often in the middle of a lump.
    for allowance in [1000, 3 * room + 1000, 1_000_000] {
      cap = Cap { work: fixed_cost + allowance }
      found = finding_for(shaped(frame, fragment), :work, max_length, cap, length => {
        read = if is_frame_free { length - frame } else { length }
        stored = if has_end_mark { read + 1 } else { read }
        Cost { work: fixed_cost + read + routines.copying(stored, room) }
      })

      expect found is none
    }
  }
}

test "lumps aren't blamed behind the longest frames" (room: Room, frame: LongFrameLength) {
  for fragment in 1..=8 {
    for free in [0, Int(frame)] {
      found = finding_for(shaped(frame, fragment), :work, 4096, Cap {}, length => {
        Cost { work: length - free + routines.copying(length - free, room) }
      })

      expect found is none
    }
  }
}

test "lumps aren't blamed when one doubling holds two of them" {
  expect finding_for(shaped(301, 7), :work, 4096, Cap {}, length => {
    Cost { work: length - 301 + routines.copying(length - 301, 466) }
  }) is none
}

test "lumps aren't blamed in a numbered recipe, wherever they fall" (
  room: Room,
  frame: FrameLength,
  long_frame: LongFrameLength,
  max_length: InputLimit,
  base: Base,
  is_nested: Bool,
) {
  for fragment in 1..=8 {
    for (prefix, longest) in [(Int(frame), Int(max_length)), (Int(long_frame), 4096)] {
      for free in [0, prefix] {
        found = numbered_finding(
          numbered(prefix, fragment, base, is_nested),
          longest,
          (length, _) => { length - free + routines.copying(length - free, room) },
        )

        expect found is none
      }
    }
  }
}

test "a buffer isn't blamed because numbered runs fall just short of doubling" {
  (frame, base, room) = each((1, 22, 97), (7, 2, 118))
  recipe = numbered(frame, 1, Base(base), false)
  expect numbered_finding(recipe, 4096, (length, _) => length + routines.copying(length, room))
    is none
}

test "lumps aren't blamed with a width, however few numbers it has" (
  room: Room,
  frame: FrameLength,
  long_frame: LongFrameLength,
  fragment: FragmentLength,
  base: Base,
  is_nested: Bool,
) {
  for width in 1..=6 {
    for prefix in [Int(frame), long_frame / 10, min(long_frame, 1000)] {
      for free in [0, prefix] {
        recipe = filled(prefix, fragment, base, is_nested, width)
        expect numbered_finding(recipe, 4096, (length, _) => {
          length - free + routines.copying(length - free, room)
        }) is none
      }
    }
  }
}
