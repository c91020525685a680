// Searches of routines that put a list's items in a tree.

import costly { Cost, Options, Report }
import /helpers { is_clean, repeats }
import /routines { count_of }

// `depth` is given the number of items.
fn search_list(
  sample_items: Int,
  depth: fn(Int) -> Int,
  options: Options = Options {},
) -> Report<u8> {
  costly.search<u8>([copy "12,".repeat(sample_items).bytes], (input, cap) => {
    items = count_of(input, ',') + 1
    Cost { work: input.size + 2 * items - 1, depth: min(depth(items), cap.depth) }
  }, options)
}

test "a balanced tree's depth isn't blamed, though the sample already has many items" {
  set_time_limit(120s)
  (sample_items, parts) = each((100, 2), (40, 2), (20, 3))
  expect is_clean(search_list(sample_items, items => routines.splits(items, parts)))
}

type SampleItems = Int where 1 <= it <= 300
type Parts = Int where 2 <= it <= 8

test "a balanced tree's depth isn't blamed with a sample of any length" (
  sample_items: SampleItems,
  parts: Parts,
) {
  set_time_limit(120s)
  options = Options { max_trials: 3000, max_misses: 40 }
  expect is_clean(search_list(sample_items, items => routines.splits(items, parts), options))
}

test "a level for each item is found, though the sample already has many items" {
  set_time_limit(120s)
  report = costly.search<u8>([copy "12,".repeat(100).bytes], (input, cap) => {
    Cost { work: input.size, depth: min(count_of(input, ','), cap.depth) }
  })

  expect report.findings.any(found => found.metric == :depth and repeats(found.recipe, ','))
}

test "a wide tree isn't blamed for gaining a level in the last run" {
  fan_out = each(32, 50)
  report = costly.search<u8>(["a, b"], (input, _) => {
    items = count_of(input, ',') + 1
    Cost { work: input.size, depth: routines.levels(items, fan_out) }
  })

  expect report.findings.is_empty()
}
