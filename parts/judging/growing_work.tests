// Work that grows is blamed, even behind a fixed cost or with little room to show.

import /parts/costs { Cap, Cost }
import ./cases {
  Base, Fault, FragmentLength, FrameLength, Width, filled, finding_for, numbered, numbered_finding,
  shaped,
}

test "work that really grows is blamed" (frame: FrameLength, fragment: FragmentLength) {
  for fault in Fault.all {
    found = finding_for(shaped(frame, fragment), :work, 4096, Cap {}, length => {
      Cost { work: fault.work(length) }
    })

    expect found is not none
  }
}

test "work that really grows is blamed in a numbered recipe" (
  base: Base,
  frame: FrameLength,
  fragment: FragmentLength,
  is_nested: Bool,
) {
  recipe = numbered(frame, fragment, base, is_nested)
  for fault in Fault.all {
    expect numbered_finding(recipe, 4096, (length, _) => fault.work(length)) is not none
  }

  expect numbered_finding(recipe, 4096, (length, n) => length + n * n / 2) is not none
  expect numbered_finding(recipe, 4096, (length, n) => length + (1 << min(n, 20))) is not none
}

test "work and depth that really grow are blamed with a width that has numbers enough" (
  base: Base,
  frame: FrameLength,
  fragment: FragmentLength,
  width: Width,
  is_nested: Bool,
) {
  recipe = filled(frame, fragment, base, is_nested, max(width, 1000.to_radix(base, 1).size))
  for fault in Fault.all {
    expect numbered_finding(recipe, 4096, (length, _) => fault.work(length)) is not none
  }

  expect numbered_finding(recipe, 4096, (length, n) => length + n * n) is not none
  expect finding_for(recipe, :depth, 4096, Cap {}, length => {
    Cost { work: length, depth: recipe.repeats_within(length) }
  }) is not none
}

type Percent = Int where 0 <= it <= 300

test "work that grows is blamed behind a fixed cost of up to three times as much" (
  percent: Percent,
  frame: FrameLength,
  fragment: FragmentLength,
) {
  for fault in Fault.all {
    fixed_cost = percent * min(fault.work(4000), 1_000_000) / 100
    cap = Cap { work: fixed_cost + 1_000_000 }
    found = finding_for(shaped(frame, fragment), :work, 4096, cap, length => {
      Cost { work: fixed_cost + fault.work(length) }
    })

    expect found is not none
  }
}

test "growth that reaches the cap is blamed behind any fixed cost" (
  fixed_cost: u32,
  frame: FrameLength,
  fragment: FragmentLength,
) {
  recipe = shaped(frame, fragment)
  cap = Cap { work: Int(fixed_cost) + 100_000, depth: Int(fixed_cost) + 100 }
  for fault in [Fault.squared, :root, :squared_late] {
    expect finding_for(recipe, :work, 4096, cap, length => {
      Cost { work: fixed_cost + fault.work(length) }
    }) is not none
  }

  expect finding_for(recipe, :depth, 4096, cap, length => {
    Cost { work: length, depth: fixed_cost + (length - frame) / fragment }
  }) is not none
}

test "growth is blamed even if the longest input leaves it little room" {
  (frame, max_length) = each((0, 32), (0, 36), (0, 64), (600, 4096), (1022, 4096), (1023, 4096))
  for fault in [Fault.squared, :root] {
    found = finding_for(shaped(frame, 1), :work, max_length, Cap { work: 100_000_000 }, length => {
      Cost { work: fault.work(length) }
    })

    expect found is not none
  }
}
