// Which recipes a search goes on to run at full size, and what it then reports of them.

import costly { Cost, Options, Recipe }
import /helpers { quick, recipes_in }
import /routines { count_of }

test "the steepest candidate is the first to be run at full length, and flat ones soon aren't" {
  var full_length = List<Text>()
  _ = costly.search<u8>(
    ["abc"],
    (input, cap) => {
      run = routines.longest_run(input, "b")
      if input.size > 500 { full_length.push(input[..6].utf8_lossy()) }
      Cost { work: min(input.size + run * run / 50, cap.work) }
    },
    Options { ..quick, max_misses: 1 },
  )

  // The second is the first one shortened, and then each metric has the one miss that it was
  // allowed.
  expect full_length == ["abbbbb", "bbbbbb", "abcabc", "abcccc"]
}

test "max_misses limits the harmless follow-ups, for work, for depth and for fragments" {
  max_misses = each(2, 7, 20)
  var full_length = 0
  _ = costly.search<u8>(
    ["let x = f(y, b) + 12;"],
    (input, _) => {
      if input.size > 500 { full_length += 1 }
      Cost { work: count_of(input, 'x'), depth: min(count_of(input, 'y'), 40) }
    },
    Options { ..quick, max_length: 504, max_fragment: 3, max_misses },
  )

  expect full_length == 2 * max_misses + max_misses / 2
}

test "numbered recipes get as many misses as plain ones" {
  max_misses = each(2, 7, 20)
  var plain = 0, numbered = 0
  _ = costly.search<u8>(
    ["let x = f(y, b) + 12;"],
    (input, _) => {
      if input.size > 490 {
        if input.has('B') { numbered += 1 } else { plain += 1 }
      }

      Cost { work: count_of(input, 'x'), depth: min(count_of(input, 'y'), 40) }
    },
    Options { max_length: 504, max_fragment: 3, max_misses },
    "AB",
  )

  expect plain > 0 and numbered == plain
}

test "more misses find growth that needs one ending, behind work that levels off" {
  set_time_limit(120s)
  report = costly.search<u8>(
    ["let x = f(y, b) + 12;"],
    (input, cap) => {
      looking_ahead = List.filled_by(input.size, later => 1 + min(later, 32)).sum()
      count = if input.ends_with("=") { count_of(input, 'b') } else { 0 }
      Cost { work: min(looking_ahead + count * count / 100, cap.work) }
    },
    Options { max_misses: 2000 },
  )

  expect report.findings.any(found => {
    found.metric == :work and found.recipe.opener == "b" and found.recipe.expand(1).ends_with("=")
  })
}

test "a jump is found though harmless recipes use up the misses of both metrics" {
  set_time_limit(120s)
  phrase = each("b", "f(y")
  report = costly.search<u8>(["let x = f(y, b) + 12;"], (input, cap) => {
    has_jumped = input.utf8_lossy().count(phrase) >= 1000
    work = if has_jumped { cap.work } else { input.size + routines.copying(input.size + 1, 16) }
    Cost { work, depth: min(input.count(byte => byte is '(' | 'e' | ' '), 64) }
  })

  expect recipes_in(report) == [Recipe<u8> { opener: copy phrase.bytes }]
}

test "a fragment is followed up where the routine reads it, and not where it's rejected" {
  // Only the last b is inside the quotes. The a's use up the misses of both metrics.
  report = costly.search<u8>(
    ["b b b 'ab"],
    (input, cap) => {
      quoted = input.cut('\'').1 else ""
      level = min(count_of(input, 'a'), 40)
      has_jumped = routines.longest_run(quoted, "b") >= 300
      Cost { work: if has_jumped { cap.work } else { quoted.size + level * level }, depth: level }
    },
    Options { ..quick, max_misses: 8 },
  )

  expect recipes_in(report) == [Recipe<u8> { prefix: "'", opener: "b" }]
}

test "harm is reported even if its runs were made for the other metric" {
  // The a's look the steepest for work and use up its one miss. The b's look the deepest.
  report = costly.search<u8>(
    ["a", "b"],
    (input, cap) => {
      (a, b) = (count_of(input, 'a'), count_of(input, 'b'))
      work = if b >= 100 { cap.work } else { input.size + min(a, 128).pow(2) }
      Cost { work, depth: min(b, 40) }
    },
    Options { ..quick, max_misses: 1 },
  )

  expect recipes_in(report) == [Recipe<u8> { opener: "b" }] and report.findings[0].metric == :work
}

test "harm is reported even if its runs were made to shorten another recipe" {
  // The a's use up the one miss for work, and the b's jump to the cap behind a p. No cut leaves the
  // p out, and without it they go deep.
  report = costly.search<u8>(
    ["a", "pb"],
    (input, cap) => {
      (a, b) = (count_of(input, 'a'), count_of(input, 'b'))
      if not input.has('p') and b > 0 { return Cost { work: input.size, depth: min(b, cap.depth) } }
      work = if b >= 100 { cap.work } else { input.size + min(a, 128).pow(2) }
      Cost { work, depth: min(b, 40) }
    },
    Options { ..quick, max_misses: 1 },
  )

  expect report.findings.map(found => found.metric) == [:work, :depth]
  expect recipes_in(report) == [Recipe<u8> { prefix: "p", opener: "b" }, Recipe<u8> { opener: "b" }]
}
