import ./helpers { quick, recipes_in, recipes_of }
import ./routines { count_of }

test "a linear routine has no findings" {
  report = search(["a + (b)", "!"], routines.linear, quick)
  expect report.findings.is_empty() and not report.ran_out_of_trials
}

test "a repeated slice is found, and reported once without the rest of its sample" {
  report = search(["to be"], routines.trailing_spaces, quick)
  expect recipes_in(report) == [Recipe<u8> { opener: " ", ending: "e" }]
  expect report.findings[0].metric == :work and report.findings[0].growth == :about(2.0)
}

test "a changed ending is found" {
  expect search(["aa"], routines.nested_plus, quick).findings.is_empty()
  report = search(["aa", "!"], routines.nested_plus, quick)
  expect recipes_in(report) == [Recipe<u8> { opener: "a", ending: "!" }]
  expect report.findings[0].largest_within_budget?.repeats == 14
}

test "a slice that's one token twice is repeated in pairs" {
  // Each escape shifts the rest of the string, and a lone backslash is rejected.
  report = search<u8>([`x="\\";`], (input, cap) => {
    body = input.strip_prefix(`x="`)?.strip_suffix(`";`) else ""
    escapes = if body.size % 2 == 0 and body.all(byte => byte == '\\') { body.size / 2 } else { 0 }
    Cost { work: min(input.size + escapes * escapes, cap.work) }
  })

  expect recipes_in(report) == [Recipe<u8> { prefix: `x="`, opener: `\\`, ending: `";` }]
}

test "a nested pair is found" {
  report = search(["f(x);"], routines.balanced_only, quick)
  expect recipes_in(report) == [Recipe<u8> { opener: "(", middle: "x", closer: ")" }]
}

test "one fault doesn't hide a milder one, and the steeper comes first" {
  report = search<u8>(["aa b", "!"], (input, cap) => {
    work = routines.nested_plus(input, cap).work + routines.trailing_spaces(input, cap).work
    Cost { work: min(work, cap.work) }
  }, quick)

  expect recipes_in(report).map(recipe => recipe.opener) == ["a", " "]
}

test "one fault doesn't hide another that repeats the same token before another ending" {
  report = search<u8>(["a", "!?"], (input, cap) => {
    rate = if input.ends_with("!") { 2 } else if input.ends_with("?") { 1 } else { 0 }
    Cost { work: min(input.size + rate * routines.longest_run(input, "a").pow(2), cap.work) }
  }, quick)

  expect recipes_in(report)
    == [Recipe<u8> { opener: "a", ending: "!" }, Recipe<u8> { opener: "a", ending: "?" }]
}

test "a recipe is only shortened while it stays half as costly" {
  (rate, expected) =
    each((19, Recipe<u8> { opener: "a" }), (21, Recipe<u8> { opener: "a", ending: "!" }))
  report = search<u8>(
    ["a!"],
    (input, _) => {
      squared = routines.longest_run(input, "a").pow(2)
      Cost { work: input.size + squared * if input.has('!') { rate } else { 10 } }
    },
    Options { max_length: 128 },
  )

  expect report.findings[0].recipe == expected
}

test "a sample of 1,000 words is searched in seconds" {
  set_time_limit(30s)
  sample = List.filled_by(1000, index => "word{index % 97}")
  report = search<Text>(
    [sample],
    (input, cap) => {
      Cost { work: min(input.size + count_of(input, "word5").pow(2) / 2, cap.work) }
    },
    Options { max_trials: 6000 },
  )

  expect recipes_in(report) == [Recipe<Text> { opener: ["word5"] }]
}

test "a recipe that's both slow and deep is reported once, and doesn't hide one that's only deep" {
  report = search<u8>(["f[1]"], (input, cap) => {
    run = routines.longest_run(input, "[")
    cost = routines.recursive(input, cap)
    Cost { ..cost, work: min(cost.work + run * run, cap.work) }
  }, quick)

  // Either letter keeps the brackets from forming a run.
  expect report.findings.map(finding => finding.metric) == [:work, :depth, :depth]
  expect recipes_in(report).map(recipe => recipe.opener.sorted()).sorted() == ["1[", "[", "[f"]
}

test "recipes that measure the same share a finding" {
  report = search<u8>(
    ["(1)", "[1]"],
    (input, cap) => routines.recursive(input.replace("(", "["), cap),
    quick,
  )
  expect report.findings.size == 1
  found = report.findings[0]
  expect recipes_of(found).map(recipe => recipe.opener).sorted() == ["(", "["]
}

test "samples that can't be grown are refused" {
  expect search(List<List<u8>>(), routines.linear) fails SampleError.no_tokens
  expect search(["", ""], routines.linear) fails SampleError.no_tokens
  expect search(["a", "12345678"], routines.linear, Options {
    max_length: 35,
  }) fails SampleError.too_long(1, 36)

  expect search(["a", "12345678"], routines.linear, Options { max_length: 36 }).trials > 0
}

data Broken {}

fn breaks_when_long(input: [u8], _cap: Cap) -> Cost {
  if input.size > 100 { fail Broken {} }
  Cost { work: input.size }
}

test "the routine's own failure is passed on" {
  expect search(["a"], breaks_when_long) fails Broken {}
}

test "a search that leaves something out says so" {
  whole = search(["a b"], routines.linear, quick)
  expect whole.candidates_left == 0 and whole.recipes_left_small == 0
  expect not whole.ran_out_of_trials
  impatient = search(["a b"], routines.linear, Options { ..quick, max_misses: 1 })
  expect impatient.candidates_left == 0 and impatient.recipes_left_small > 0
  partial = search(["a b"], routines.linear, Options { ..quick, max_trials: 20 })
  expect partial.candidates_left > 0 and partial.ran_out_of_trials and partial.trials == 20
}

test "a shorter recipe that there was no trial left for doesn't count as having had small runs" {
  // The first recipe hits the cap in each of its three runs, and so it's complete.
  report = search<u8>(["()"], (_, cap) => Cost { work: cap.work }, Options { max_trials: 3 })
  expect report.findings.size == 1 and report.ran_out_of_trials and report.recipes_left_small == 0
}

test "linear work isn't blamed for hitting the cap, even behind a long prefix that's free" {
  rate = each(1, 90, 1500)
  report = search<u8>(["# a comment that's skipped\nx"], (input, cap) => {
    Cost { work: min(rate * count_of(input, 'x'), cap.work) }
  }, quick)

  expect report.findings.is_empty()
}

test "a decoder that rejects some lengths at once isn't blamed for reading the others" {
  (sample, group) = each(("c0ffee", 2), ("aGk=", 4))
  report = search<u8>([copy sample.bytes], (input, _) => {
    Cost { work: if input.size % group == 0 { 3 * input.size } else { 1 } }
  })

  expect report.findings.is_empty()
}

test "a wide tree isn't blamed for gaining a level in the last run" {
  width = each(32, 50)
  report = search<u8>(["a, b"], (input, _) => {
    items = count_of(input, ',') + 1
    Cost { work: input.size, depth: routines.levels(items, width) }
  })

  expect report.findings.is_empty()
}

test "a routine that never finishes has no size within budget" {
  report = search<u8>(["a=1;", "?"], (input, cap) => {
    Cost { work: if input.has('?') { cap.work } else { input.size } }
  }, quick)

  worst = report.findings[0]
  expect worst.recipe == Recipe<u8> { opener: "?" }
  expect worst.growth == :unknown and worst.largest_within_budget is none
  expect report.findings.all(finding => finding.metric == :work)
}

test "a sudden jump to the cap is reported as a lower bound" {
  report = search<u8>(["a"], (input, cap) => {
    Cost { work: if input.size > 255 { cap.work } else { input.size } }
  }, quick)

  expect report.findings[0].growth == :at_least(7.3)
  expect report.findings[0].largest_within_budget?.length == 248
}

test "nothing longer is run once an input has hit the cap" {
  var calls = List<(Int, Bool)>()
  _ = search<u8>(["aaaa"], (input, cap) => {
    work = min(input.size.pow(3), cap.work)
    calls.push((input.size, work == cap.work))
    Cost { work }
  }, quick)

  expect calls.any(call => call.1)
  for index, (length, was_capped) in calls {
    if was_capped { expect calls[index + 1..].all(later => later.0 < length) }
  }
}

type Word = open | close | name
type Width = Int where 1 <= it <= 5
type Sample = List<Word> where it.size <= 6

// A routine whose work is a polynomial in the counts of its words, with some noise, and which may
// give up on long inputs.
data Behavior { rate: u8, square: u8, noise: u8, patience: u8 }

fn Behavior.cost(self, input: [Word]) -> Cost {
  opens = count_of(input, :open)
  closes = count_of(input, :close)
  Cost {
    work: @rate * input.size + @square * opens * closes + input.size * 7919 % (Int(@noise) + 1),
    depth: max(opens - closes, 0),
    was_stopped: @patience > 0 and input.size > @patience,
  }
}

const word_digits: List<Word> = [:name, :close, :open]

fn part_written_out(part: [Word], number_at: Size?, number: Int, width: Limit?) -> List<Word> {
  at = number_at else return copy part
  numeral = number.to_radix(3, 1)
    .pad_start(width else 1, '0').bytes
    .map(figure => word_digits[figure - '0'])
  part[..at] + numeral + part[at..]
}

fn written_out(recipe: Recipe<Word>, repeats: Int) -> List<Word> {
  openers = List.filled_by(
    repeats,
    n => part_written_out(recipe.opener, recipe.opener_number_at, n, recipe.width),
  )
  closers = List.filled_by(
    repeats,
    n => part_written_out(recipe.closer, recipe.closer_number_at, n, recipe.width),
  )
  recipe.prefix + openers.flatten() + recipe.middle + closers.reversed().flatten() + recipe.ending
}

test "a report matches the calls that were made" (
  sample: Sample,
  behavior: Behavior,
  limits: (u16, u8, u8, u8),
  drawn_width: Width,
) {
  (digits, width) =
    each<(List<Word>, Limit?)>(([], none), (word_digits, none), (word_digits, drawn_width))
  options = Options {
    cap: Cap { work: Int(limits.0) + 1, depth: Int(limits.1) + 1 },
    max_length: Int(limits.2) + 32 + 8 * (width else 0),
    max_trials: Int(limits.3) * 4 + 1,
  }

  var calls = List<List<Word>>()
  report = search<Word>([sample, [:open, :close]], (input, cap) => {
    expect cap == options.cap and input.size <= options.max_length
    calls.push(copy input)
    behavior.cost(input)
  }, options, digits, width)

  expect report.trials == calls.size and calls.size <= options.max_trials
  var shown =
    report.capped.map(entry => (entry.recipe, entry.measurements, entry.largest_within_budget))
  for finding in report.findings {
    for recipe in recipes_of(finding) {
      shown.push((recipe, finding.measurements, finding.largest_within_budget))
    }
  }

  for (recipe, runs, largest) in shown {
    expect recipe.width == if recipe.is_numbered() { width } else { none }
    for run in runs {
      input = written_out(recipe, run.repeats)
      expect calls.has(input) and recipe.expand(run.repeats) == input and run.length == input.size
      cost = behavior.cost(input)
      expect run.work == cost.work and run.depth == cost.depth
      expect run.is_lower_bound
        == (cost.was_stopped or cost.work >= options.cap.work or cost.depth >= options.cap.depth)
    }

    expect runs.is_sorted_by(run => run.repeats)
    expect largest == runs.filter(run => not run.is_lower_bound).max_by(run => run.length)
  }
}
