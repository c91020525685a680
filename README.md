# costly
A parser or a matcher that handles ordinary text instantly may take minutes on a long run of one fragment. This package looks for such fragments in your own routine, so that you can mend it before someone sends you one.

You give it a few sample inputs, and a function that runs your routine and counts its work. The search repeats slices of the samples, nests pairs of slices and changes the endings, and then spends more trials on the steepest growth. It returns short *recipes* for the costly inputs, with their measurements, and you can paste a recipe into a regression test.

## Run a search
Add the package to a project with `stet add PATH/TO/THIS/FOLDER local/costly`. This is a whole program, which searches a small matcher:

```stet
import local/costly { Cap, Cost, Meter }

// Your routine, counting its work on a meter. This one matches (a+)+$ by backtracking.
fn matches(input: [u8], edit meter: Meter) -> Bool {
  for end in reverse 1..=input.skip(0, "a") {
    meter.step()  // This fails at the cap, which stops the run.
    // allow(may-not-terminate): each call has less of the input, and takes a step on the meter.
    if end == input.size or matches(input[end..], edit meter) { return true }
  }

  false
}

fn measure(input: [u8], cap: Cap) -> Cost {
  var meter = Meter.new(cap)
  _ = matches(input, edit meter) catch costly.CapReached {} {}
  meter.cost
}

fn main() {
  // Endings only use tokens from the samples, so include one that the routine rejects.
  report = costly.search(["aaa", "!"], measure)
  for finding in report.findings { Console.print(costly.describe(finding, costly.quote)) }
  for entry in report.capped { Console.print(costly.describe_capped(entry, costly.quote)) }
}
```
It prints:
```text
Recipe { opener: "a", ending: "!" }
  work grows at least like length^9.9
      repeats       length         work        depth
            7            8          127            0
           15           16       32,767            0
           19           20      524,287            0  largest within budget
           20           21 >= 1,000,000         >= 0
           21           22 >= 1,000,000         >= 0
           23           24 >= 1,000,000         >= 0
           31           32 >= 1,000,000         >= 0
```

- **The samples** are lists of tokens, which may be bytes, words or your lexer's own type. An input's length is its number of tokens. A few short samples that use all of your syntax work best.
- **Your function** runs the routine on one input and returns its `Cost`, which has the work that it did and the depth that it reached. It has to stop at the cap itself, and report the same cost for the same input. If you pass a closure, name the token's type, as in `search<u8>(…)`.
- **A Meter** does the counting and the stopping for you. demo/main.stet searches a recursive parser, and counts its depth with `meter.enter()` and `meter.leave()`. If you do without a Meter and stop short of the cap, set the cost's `was_stopped`. Growth is only judged by the numbers, so if you refuse a large step, count it in the work.

## Read the report
**A report is only clean when both `findings` and `capped` are empty.**

### Findings
A finding is a recipe whose work grows at least like length^1.3, or whose depth grows at least like length^0.5, unless one of the rules under [Limits](#limits) clears it. Depth counts even when it only keeps step with the input, since that's what overflows a stack. The worst finding comes first.

With n repeats, a recipe's input is its `prefix`, n `opener`s, its `middle`, n `closer`s and its `ending`. So the finding above is about inputs such as `aaaaaaa!`.
- Its `growth` is an estimate from the largest runs, and an exponential shows as a high power. A recipe that hits the cap with a single repeat is a finding too, with unknown growth and no size within budget.
- Its `measurements` are the rows of the table, one for each run. A run that hit the cap was cut short, so its numbers are lower bounds and are shown with `>=`.
- Its `largest_within_budget` is the largest run that finished under the cap.
- Its `alike` lists any other recipes whose measurements were exactly the same.

Paste the recipe into a test, which fails until the routine is mended:
```stet
test "a long run of a's is rejected quickly" {
  input = costly.Recipe<u8> { opener: "a", ending: "!" }.expand(1000)
  cap = Cap { work: 10 * input.size }
  expect not measure(input, cap).hits(cap)
}
```
One fault can hide another that uses the same tokens, so search again after each fix.

### Recipes that hit the cap
`capped` lists the recipes that hit the cap and weren't blamed, whether by work, by depth or by being stopped, and whether or not they were followed up to the end. An entry has the `recipe`, its `measurements` and its `largest_within_budget`, if any run finished, but no growth.

An entry may be a fault that its runs can't show, such as a jump from work that was already dear. It may also be linear work under a low cap, which a higher cap clears. One cause can fill the list with thousands of recipes, so start with the first. That's the one with the shortest input that hit the cap, and ties go in the order in which they were first run.

A recipe is only left off the list if a finding *accounts for* it, which means that it repeats every token that the finding's recipe repeats, or every token that one of its `alike` recipes repeats.

### What was left out
The search is the same every time, but it isn't exhaustive. `candidates_left` counts the slices, pairs and endings that it didn't try, and `recipes_left_small` counts the recipes that it didn't run to the end. `ran_out_of_trials` says whether it used up `max_trials`. To search further, raise `max_misses` and `max_trials`.

## Options
`Options` are the search's optional third argument, as in `costly.search(samples, measure, costly.Options { max_length: 16_384 })`.

| Option | Default | What it limits |
|-|-|-|
| `cap` | work 1,000,000, depth 1,000 | One run, which hits the cap when it reaches either number |
| `max_length` | 4,096 | The tokens in an input, including its digits. It has to be at least 4 × (the longest sample + 1 + twice any width), or the search fails |
| `max_fragment` | 8 | The tokens in a slice, or in a pair of slices together, not counting digits or their filling |
| `max_trials` | 50,000 | The calls of your function |
| `max_misses` | 200 | The follow-ups that may turn out harmless, for work and again for depth. Half as many again go to the shortest fragments, however flat they look. Numbered recipes get all of those again, and so do those whose numbers replace names |

## Faults that need many different names
Plain repeats are all the same, so an input never has more than a few different names. **Give the search `digits` if your routine keeps keys, attributes, variables or other names,** and looks them up or compares them. It then goes on to write a different number in each repeat.

The digits are the fourth argument. They're two or more different tokens of your own type, and needn't be in the samples. The base is the number of digits, and the first is zero. If a name can't have a figure in it, letters will do, as in `digits: "abcdefghij"`.

```stet
import local/costly { Cap, Cost, Meter }

// Reads a query such as a=1&b=2, and looks each name up in a list of those before it.
fn read_query(input: [u8], edit meter: Meter) {
  var names = List<[u8]>()
  for pair in input.split('&') {
    meter.step(pair.size + 1 + names.size)
    names.push_unique(pair.cut('=').0)
  }
}

fn measure(input: [u8], cap: Cap) -> Cost {
  var meter = Meter.new(cap)
  read_query(input, edit meter) catch costly.CapReached {} {}
  meter.cost
}

fn main() {
  report = costly.search(["a=1&b=2"], measure, digits: "0123456789")
  for finding in report.findings { Console.print(costly.describe(finding, costly.quote)) }
  for entry in report.capped { Console.print(costly.describe_capped(entry, costly.quote)) }
}
```
Without digits, that report is clean. With them it prints:
```text
Recipe { opener: "&", opener_number_at: 1, digits: "0123456789" }
  work grows like length^1.9
      repeats       length         work        depth
            4            8           19            0
            8           16           53            0
           14           32          138            0
           24           62          363            0
           44          122        1,113            0
           84          242        3,813            0
          148          482       11,509            0
          268          962       37,009            0
          508        1,922      131,209            0
          988        3,842      492,409            0
        1,041        4,095      546,457            0  largest within budget
```
Its inputs are `&0`, `&0&1`, `&0&1&2` and so on, and the recipe can be pasted into a test as before.

`opener_number_at` is how many of the opener's tokens come before the number. A closer can have one too, at `closer_number_at`. The openers count up from 0 and the closers count down to 0, so with the digits `"ab"`, tags nest as `<a><b><ba>x</ba></b></a>`.

Giving digits loses no finding. The search also tries each finding without its numbers, so a fault that doesn't need them is reported without them. A number counts as one more repeated token, unlike any other, so a numbered recipe never accounts for a plain one.

### Names of a fixed length
**Give the search a `width` as well as digits if your routine only accepts names of one length,** such as currency codes or the tags of a binary file. The width is the fifth argument, and is 1 or more. Every number is then written with exactly that many digits, filled on the left with the zero digit, so decimal digits and a width of 3 give 000, 001, 002 and so on. The filling counts in an input's length, and not against `max_fragment`.

```stet
report = costly.search(["USD=1;EUR=2;"], measure, digits: "ABCDEFGHIJKLMNOPQRSTUVWXYZ", width: 3)
```
If the routine compares each code with those before it, and stops at one of another length, then that report is clean without the width. With it, the first finding is:
```text
Recipe { opener: "=1;", opener_number_at: 0, digits: "ABCDEFGHIJKLMNOPQRSTUVWXYZ", width: 3 }
  work grows like length^2.0
```
With two repeats its input is `AAA=1;AAB=1;`. A number can be all of a name, or join tokens from the sample, so with the sample `<a></a>` a width of 4 makes names of five tokens. A search has one width, so search again for names of another length.

A number is never made wider or used again, so a recipe ends at its width's last number. Its `most_repeats()` says where, and `expand` panics if you ask for more, so a regression test should use a size from the finding's table. Give all the digits that your format allows.

## Limits
A clean report doesn't show that a routine has no fault, and a finding can be wrong. [LIMITS.md](LIMITS.md) gives each limit exactly, and says what to do about it. These matter most:
- A fault whose fragment is over `max_fragment` is missed in any search, and the report doesn't show that. Raise it if your keywords or tags are over 8 tokens long.
- A long sample can hide nesting that has to be balanced, so keep the samples short. Long samples and many digits also take much memory.
- If your routine has a limit on size, keep `max_length` within it.
- If it has a limit on nesting, let inputs be twice as long as it takes to reach that, or its depth may be blamed.

Healthy routines often look steep for a while, so these rules decide what's blamed. Each of them can be wrong, and [LIMITS.md](LIMITS.md#what-isnt-blamed) says how.
- **Work that comes in lumps,** as a doubling buffer's does, isn't blamed.
- **Digits that are dear** aren't blamed for making up more of a longer input.
- **One step up to an ordinary cost** isn't blamed, as when a decoder accepts only the last run. One accepted run can't settle every case, so a linear routine that accepts only some sizes can still be blamed, if lumps make that run over twice as dear as is ordinary.
- **Inputs that are refused** don't hide the work that the accepted ones show.
- **A fixed cost** is left out of the growth, once the rest has added a quarter to it.
- **A cap that comes early** has the runs judged as a rise from no repeats.
- **Work that rises and then levels off** isn't blamed, once the runs are well past that point.
- **A balanced tree** isn't blamed for its depth.
- **Depth that has stopped rising** isn't blamed.
- **Numbers that run out** leave only the work to be judged, on the runs that there were. Work of n log n can be blamed if a width has few numbers.

## What's proved
It's proved that the measurements in a report are the runs that were really made, and that a search never goes past `max_length` or `max_trials`. **It isn't proved that a search finds a fault, or that what it blames is one.** Nor is it proved that a search ends, or that it doesn't panic.

These are proved of a whole search, for tokens that are bytes, with or without digits and a width, whatever costs your function reports.
- Your function is only ever called by a *run*, and once by each. A run gives it the input that a recipe expands to, as described above, and keeps the work and the depth that it reports. The run is marked as a lower bound exactly when it hit the cap.
- A finding lists every run that was made of its recipe, and no other. The same goes for each recipe that it lists as `alike`.
- A finding's largest size within budget is the largest of those runs that finished. It has none only if none did.
- If any run hit the cap, its recipe is listed in `capped`, or a finding accounts for it. A recipe is only listed if it hit the cap and no finding accounts for it.
- An entry in `capped` lists its recipe's runs and gives its largest size within budget just as a finding does.
- Once a run has hit the cap, its recipe is never run at that size or a larger one.
- Every run has your cap, and an input that's within `max_length`. A search makes at most `max_trials` runs, even if it fails.
- A search fails before any run if it's given a single digit, the same digit twice, a width with no digits, or a width that `max_length` has too little room for.
- Every numbered recipe that's run has the width that you gave, or none if you gave none, and is never run past its last number. That it uses the digits that you gave is only tested.
- A report's `trials` is the number of runs, and `ran_out_of_trials` is true exactly when that's `max_trials`.

These are proved of a recipe, at any size up to its `most_repeats()`. That this limit lets it use all of a width's numbers is only tested.
- It expands as described above, and its `length` is that input's.
- If it's numbered, no two openers are the same, and each numbered closer has its opener's number.
- With a width, every number has exactly that many digits.

These are proved of a Meter:
- A `step` or an `enter` fails exactly when the meter's `cost` shows that the cap has been hit. That the cost never shows this too soon is only tested.
- A `step` that succeeds adds its work, and an `enter` that succeeds counts its depth. That nothing else changes those counts is only tested.
- An `enter` goes a level deeper even if it fails.

A run and the search are proved separately, so it's only tested that the search passes your function to its runs unchanged.

## What's only tested
Everything about finding and blaming faults is only tested.

Generated searches, with tokens that aren't bytes and with and without digits and a width, are compared with a log of their calls. That checks the rules above again, and also these:
- The runs of a finding, and of an entry in `capped`, are listed in rising order.
- `capped` is in the order given above, and has no recipe twice.
- `candidates_left` and `recipes_left_small` are exact.
- Giving digits keeps every call and every finding of the search without them.
- With a routine that never hits the cap and no digits, each slice, pair and ending is run on inputs of its own.
- If a recipe was run to the end and shows harm, it's reported, or else one is that only repeats tokens that it repeats.

These are tested on examples and on generated cases:
- Work that's quadratic, cubic or like length^1.5, a jump to the cap, and depth with no limit are found, even behind a doubling buffer, a nesting limit and work that levels off. Those three aren't blamed, within the bounds that LIMITS.md gives. The generated faults depend on one token, and those that need a phrase, a pair or an ending only have examples.
- Growth is found behind a fixed cost, and exponential work however soon it meets the cap. A routine that only accepts some sizes isn't blamed, and nor is a wide tree, or a linear second pass over whichever runs are valid. These too hold within those bounds.
- Linear work with no lumps isn't blamed wherever it meets the cap, so long as a run finished.
- Quadratic work is found though longer inputs are refused, for their size or for not being whole blocks. Lumps, limits and work that levels off aren't blamed behind a limit on size, within those bounds.
- A balanced tree's depth isn't blamed, however long the sample, and depth that gains a level every few repeats is.
- With digits, work that's quadratic or worse in the number of different names is found, and so is depth with no limit. Lumps, limits, work that levels off and dear digits aren't blamed, within those bounds.
- The same faults are found with a width that has numbers enough. However few it has, lumps, limits and dear digits aren't blamed, even if the filling or all zeros are cheap, within those bounds.
- With a width, quadratic work in the names is found from one valid sample, in flat and nested formats that have to be valid to the end.
- Growth is judged by length and not by repeats, so that a longer fragment gains nothing.
- The search gives one form to recipes that make the same inputs, and that doesn't change those inputs.

These are only tested on examples:
- Every slice, pair and ending is a candidate, with a number in each place and in place of each name.
- Good digits and widths are accepted, and bad ones get the right error.
- Growth is estimated rightly, findings are ranked, and recipes are shortened.
- A long sample is searched in seconds.
- `describe` and `describe_capped` write what's shown above.

These are checked at run time, and panic: a Meter that's left more often than it was entered, a recipe whose digits, width or places aren't valid, a recipe that's expanded past its last number, and any index or arithmetic that the compiler couldn't prove safe.
