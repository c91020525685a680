// A balanced tree's depth isn't blamed, and depth that only rises slowly is.

import /routines
import /parts/costs { Cap, Cost }
import ./cases { AnyFrameLength, FragmentLength, finding_for, shaped }

type Parts = Int where 2 <= it <= 16
type CallsALevel = Int where 1 <= it <= 8

test "a balanced tree isn't blamed, whatever its frame holds and however many calls a level takes" (
  parts: Parts,
  calls: CallsALevel,
  start: u8,
  frame: AnyFrameLength,
  items_in_frame: u16,
  spare_length: u16,
) {
  for fragment in 1..=8 {
    max_length = 4 * frame + 512 + spare_length % 4096
    for items_a_repeat in [1, fragment] {
      // The smaller cap stops the runs for their work.
      for cap in [Cap {}, Cap { work: max_length / 2 }] {
        found = finding_for(shaped(frame, fragment), :depth, max_length, cap, length => {
          items = items_in_frame % (frame + 1) + items_a_repeat * (length - frame) / fragment
          Cost { work: length, depth: start + calls * routines.splits(items, parts) }
        })

        expect found is none
      }
    }
  }
}

test "two trees, one in the other, aren't blamed if there's room for them to be tall" (
  frame: AnyFrameLength,
  fragment: FragmentLength,
  items_in_frame: (u16, u16),
) {
  expect finding_for(shaped(frame, fragment), :depth, 4096, Cap {}, length => {
    repeats = (length - frame) / fragment
    outer = routines.splits(items_in_frame.0 % (frame + 1) + repeats, 2)
    Cost {
      work: length,
      depth: outer + routines.splits(items_in_frame.1 % (frame + 1) + repeats, 2),
    }
  }) is none
}

type RepeatsALevel = Int where 1 <= it <= 20

test "depth that gains a level every few repeats isn't taken for a tree's" (
  repeats_a_level: RepeatsALevel,
  calls: CallsALevel,
  frame: AnyFrameLength,
  fragment: FragmentLength,
) {
  expect finding_for(shaped(frame, fragment), :depth, 4096, Cap {}, length => {
    Cost { work: length, depth: (length - frame) / fragment / repeats_a_level }
  }) is not none

  // With a level for each repeat, the least room is enough.
  expect finding_for(shaped(frame, fragment), :depth, 4 * (frame + 8), Cap {}, length => {
    Cost { work: length, depth: calls * (length - frame) / fragment }
  }) is not none
}
