# costly
A routine that handles ordinary text instantly may take minutes on a long run of one fragment. This package looks for such fragments. It repeats slices of your samples, nests pairs of slices and changes the endings, and then spends more trials on the steepest growth. It returns short recipes for regression tests, each with its measurements.

Add it to a project with `stet add PATH/TO/THIS/FOLDER local/costly`.

```stet
import local/costly { Cap, Cost, Meter }

// Your routine, counting its work on a meter. This one matches (a+)+$ by backtracking.
fn matches(input: [u8], edit meter: Meter) -> Bool {
  for end in reverse 1..=input.skip(0, "a") {
    meter.step()  // This fails at the cap, which stops the run.
    // allow(may-not-terminate): each call has less of the input, and takes a step on the meter.
    if end == input.size or matches(input[end..], edit meter) { return true }
  }

  false
}

fn measure(input: [u8], cap: Cap) -> Cost {
  var meter = Meter.new(cap)
  _ = matches(input, edit meter) catch costly.CapReached {} {}
  meter.cost
}

fn main() {
  // Endings only use tokens from the samples, so include one that the routine rejects.
  report = costly.search(["aaa", "!"], measure)
  for finding in report.findings { Console.print(costly.describe(finding, costly.quote)) }
  for entry in report.capped { Console.print(costly.describe_capped(entry, costly.quote)) }
}
```
**A report is only clean when both `findings` and `capped` are empty.** This one has a finding, which accounts for every run that hit the cap, so it prints:
```text
Recipe { opener: "a", ending: "!" }
  work grows at least like length^9.9
      repeats       length         work        depth
            7            8          127            0
           15           16       32,767            0
           19           20      524,287            0  largest within budget
           20           21 >= 1,000,000         >= 0
           21           22 >= 1,000,000         >= 0
           23           24 >= 1,000,000         >= 0
           31           32 >= 1,000,000         >= 0
```
Paste the recipe into a test, which fails until the routine is mended:
```stet
test "a long run of a's is rejected quickly" {
  input = costly.Recipe<u8> { opener: "a", ending: "!" }.expand(1000)
  cap = Cap { work: 10 * input.size }
  expect not measure(input, cap).hits(cap)
}
```
demo/main.stet searches a recursive parser, and counts its depth with `meter.enter()` and `meter.leave()`.

## Faults that need many different names
Plain repeats are all the same, so an input never has more than a few different names. **Give the search `digits` if your routine keeps keys, attributes, variables or other names,** and looks them up or compares them. It then goes on to write a different number in each repeat.

Digits are tokens of your own type, and needn't be in the samples. The base is the number of digits, and the first is zero. If a name can't have a figure in it, letters will do, as in `digits: "abcdefghij"`. A single digit is refused with `SampleError.one_digit`, and a list that has one twice with `repeated_digit`.

```stet
import local/costly { Cap, Cost, Meter }

// Reads a query such as a=1&b=2, and looks each name up in a list of those before it.
fn read_query(input: [u8], edit meter: Meter) {
  var names = List<[u8]>()
  for pair in input.split('&') {
    meter.step(pair.size + 1 + names.size)
    names.push_unique(pair.cut('=').0)
  }
}

fn measure(input: [u8], cap: Cap) -> Cost {
  var meter = Meter.new(cap)
  read_query(input, edit meter) catch costly.CapReached {} {}
  meter.cost
}

fn main() {
  report = costly.search(["a=1&b=2"], measure, digits: "0123456789")
  for finding in report.findings { Console.print(costly.describe(finding, costly.quote)) }
  for entry in report.capped { Console.print(costly.describe_capped(entry, costly.quote)) }
}
```
Without digits, that report is clean. With them it prints:
```text
Recipe { opener: "&", opener_number_at: 1, digits: "0123456789" }
  work grows like length^1.9
      repeats       length         work        depth
            4            8           19            0
            8           16           53            0
           14           32          138            0
           24           62          363            0
           44          122        1,113            0
           84          242        3,813            0
          148          482       11,509            0
          268          962       37,009            0
          508        1,922      131,209            0
          988        3,842      492,409            0
        1,041        4,095      546,457            0  largest within budget
```
Its inputs are `&0`, `&0&1`, `&0&1&2` and so on. Paste the recipe into a test, which fails until the routine is mended:
```stet
test "many different names are read quickly" {
  input = costly.Recipe<u8> { opener: "&", opener_number_at: 1, digits: "0123456789" }.expand(1000)
  cap = Cap { work: 10 * input.size }
  expect not measure(input, cap).hits(cap)
}
```
`opener_number_at` is how many of the opener's tokens come before the number. A closer can have one too, at `closer_number_at`. The openers count up from 0 and the closers count down to 0, so with the digits `"ab"`, tags nest as `<a><b><ba>x</ba></b></a>`. A recipe that you write by hand panics if its digits would be refused, if it has digits, a width or a closer's number but no number in its opener, or if a number's place is past the end of its part or that part is empty.

The search without digits comes first, call for call, so every recipe that it blames is still blamed. Numbered recipes get the trials that it leaves, and as many misses again. There are about ten to twenty times as many of them, so keep the samples short, or raise `max_trials`. Shortening tries leaving the numbers out, so a fault that doesn't need them is reported without them.

**Numbering still can't find:**
- Names that have to be chosen, such as keys whose hashes collide, or that have to come in another order.
- A repeat that needs two numbers, such as `x2=x1;`, or names that are used again anywhere but in the matching closer.
- A fault whose repeat isn't a slice or a pair from a sample, within `max_fragment`. Give a sample with two entries, so that one slice has a whole entry and its separator, as `,"d":7` does.
- Mild growth in the number of names. Digits count in the length, so work that's quadratic in the names shows as about length^1.5 to length^1.9, and milder growth can fall short of being blamed.

## Names of a fixed length
**Give the search a `width` as well as digits if your routine only accepts names of one length,** such as currency codes or the tags of a binary file. Every number is then written with exactly that many digits, filled on the left with the zero digit, so decimal digits and a width of 3 give 000, 001, 002 and so on. The filling counts in an input's length, and not against `max_fragment`.

```stet
report = costly.search(["USD=1;EUR=2;"], measure, digits: "ABCDEFGHIJKLMNOPQRSTUVWXYZ", width: 3)
```
If the routine compares each code with those before it, and stops at one of another length, then that report is clean without the width. With it, the first finding is:
```text
Recipe { opener: "=1;", opener_number_at: 0, digits: "ABCDEFGHIJKLMNOPQRSTUVWXYZ", width: 3 }
  work grows like length^2.0
```
With two repeats its input is `AAA=1;AAB=1;`. A number can be all of a name, or join tokens from the sample, so with the sample `<a></a>` a width of 4 makes names of five tokens. A search has one width, so search again for names of another length.

Numbers are first added to the sample's slices. Then they're tried in place of its names, which keeps valid a table that has to be so to its end. Any `width` tokens in a row may be a name, in the opener and perhaps in the closer, and they don't count against `max_fragment`. These recipes keep the sample's ending. They get the trials that are left by then, and as many misses again, so give a short sample, or raise `max_trials`.

A width is 1 or more. With no digits it's refused with `SampleError.width_without_digits`. `max_length` has to be at least 4 × (the longest sample + 1 + twice the width), or the search fails with `too_long`.

**A width only has so many numbers,** which is the number of digits to the power of the width. A number is never made wider or used again, so the recipe ends there. Its `most_repeats()` says where, and `expand` panics if you ask for more, so a regression test should use a size from the finding's table. Give all the digits that your format allows. If a recipe runs out of numbers short of both the cap and `max_length`:
- It's counted in `recipes_left_small`, and only more digits or a greater width take it further.
- Its work is judged on the runs that it had, if there were five and the last was at least four times as long as the first. Growth is missed if there are fewer numbers than that takes, or if it starts after the last.
- Its depth isn't blamed, since the routine may have a limit beyond the last number.

## What you supply
- **Samples** are lists of tokens: bytes, words, or your lexer's own type. An input's length is its number of tokens. A few short samples that use all of your syntax work best. The search keeps thousands of recipes, each about as long as its sample, so one of 1,000 words takes about 600 MB, or 850 MB if most of them are listed in `capped`. With digits it takes about half as much again, or about 1 GB with a width too.
- **A function** runs your routine on one input and returns its `Cost`. It has to stop at the cap itself, and report the same cost for the same input. The Meter is optional. If you stop short of the cap without one, set `was_stopped`. Growth is only judged by the numbers, so if you refuse a large step, count it in the work. If you pass a closure, name the token's type, as in `search<u8>(…)`.
- **`Options`** are the optional third argument, **`digits`** are the fourth, and **`width`** is the fifth.

| Option | Default | What it limits |
|-|-|-|
| `cap` | work 1,000,000, depth 1,000 | One run, which hits the cap when it reaches either number |
| `max_length` | 4,096 | The tokens in an input, including its digits. It has to be at least 4 × (the longest sample + 1 + twice any width), or the search fails |
| `max_fragment` | 8 | The tokens in a slice, or in a pair of slices together, not counting digits or their filling |
| `max_trials` | 50,000 | The calls of your function |
| `max_misses` | 200 | The follow-ups that may turn out harmless, for work and again for depth. Half as many again go to the shortest fragments, however flat they look. Numbered recipes get all of those again, and so do those whose numbers replace names |

## What you get
With n repeats, a recipe's input is its `prefix`, n `opener`s, its `middle`, n `closer`s and its `ending`. A numbered recipe also has a number in each opener, and perhaps in each closer.

A finding is a recipe whose work grows at least like length^1.3, or whose depth grows at least like length^0.5, unless a rule in the next section clears it. It has its `measurements`, and the `largest_within_budget`, which is the largest run that finished under the cap. Its `growth` is an estimate from the largest runs, and an exponential shows as a high power.

The report's `capped` lists the recipes that hit the cap and weren't blamed, whether by work, by depth or by being stopped, and whether or not they were followed up to the end. A recipe is only left off if a finding *accounts for* it, which means that it repeats every token that the finding's recipe repeats, or every token that one of its `alike` recipes repeats. A number counts as one more repeated token, unlike any other, so a numbered recipe never accounts for a plain one. An entry has the `recipe`, its `measurements` and its `largest_within_budget`, if any run finished, but no growth. The one with the shortest input that hit the cap comes first, and ties go in the order in which they were first run.

An entry may be a fault that its runs can't show, such as a jump from work that was already dear. Linear work under a low cap is listed too. That isn't a finding, and a higher cap clears it. One cause can fill the list with thousands of recipes, so start with the first.

The search is the same every time, but it isn't exhaustive. The report's `candidates_left`, `recipes_left_small` and `ran_out_of_trials` say what was left out. One fault can also hide another that uses the same tokens, so search again after each fix.

Lumps, nesting limits and work that levels off all look steep in small runs, and their follow-ups count against `max_misses`. The shortest fragments are followed up anyway, in one recipe each. A fault that needs a longer fragment, a pair, or a certain place or ending can still be left among the `recipes_left_small`, so raise `max_misses` to find it, and `max_trials` too if the trials then run out.

## What isn't blamed
Runs of limited length can't settle every case, so these rules can be wrong. They only decide what's a finding. A recipe that they clear is still listed in `capped` if it hit the cap, unless a finding accounts for it.

**Work that comes in lumps.** Work is only blamed if the cost of an added token rises steadily or far. It rises steadily if it goes up three times in a row over the last five runs that finished, or every time if there are fewer. It rises far if, counted from the first run, it gets to over four times what it was at about a thirty-second of the largest length. A rise doesn't count if it's so slight that the sizes of the steps could make it out of such lumps. A buffer that doubles does neither.
- It can blame a healthy routine whose lumps are heavier, so that they add over three times its other work, as when a copy takes several steps for each token.
- It can blame any lump if fewer than five runs finished, or if the cap was hit before the input had grown eightfold. A higher cap or `max_length` clears these.
- It can miss growth that's uneven or starts late, and hasn't yet made a token four times as dear. So it misses a jump to the cap from work that was already about a quarter of the cap or more. A higher cap shows such a jump, and a higher `max_length` shows the rest.

**Digits that are dear.** Later numbers are longer, so digits make up more and more of an input. A numbered recipe's work isn't blamed if the work for each added digit never rises. With a width, the first numbers are mostly zeros, which may be cheap. So once five runs have finished, filling isn't counted as a digit here, and nor is work blamed if the work for each digit other than zero doesn't rise in the last doubling.
- It can blame dear digits if there are few repeats, and some digits cost more than others or the work also comes in lumps. A higher `max_length` clears it, unless the numbers have run out.
- With a width and few repeats, it can miss growth that's no faster than that of those digits.

**One step up to an ordinary cost.** A decoder may reject every run but the last for its length, and a wide tree may gain a level there. So a cost that only steps up in the last doubling isn't blamed if it stays ordinary. That's up to twice the work for each token, or four times the depth, that any recipe showed in small runs that were in proportion.
- It can blame such a routine if a run hit the cap, which a higher cap clears. It can also blame one that accepts so few sizes that no recipe had two small runs accepted in a row, or whose accepted runs also come in lumps, which can make them over twice as dear.
- It can miss growth that only starts in the last doubling, and is still that cheap. A higher `max_length` shows it.

**Inputs that are refused.** A run that finishes with less work than a shorter one is taken to have been refused. If a recipe's longest finished run was, its work is also judged on the accepted runs alone. Those have to rise steadily over five runs. Or else there have to be three, with the last over four times as dear for each token as the first, and the one before it already dearer than is ordinary. The finding still lists the refused runs, so its largest size within budget may be one of them. **Keep `max_length` within your routine's limit on size,** if it has one.
- It misses depth behind a limit on size, since that can't be told from a nesting limit that's checked first.
- It can miss work if the accepted runs are too few for that, or if refusing the longest input costs as much as any of them did. Lengths double, so the last to be accepted may be only half of the limit.
- It can blame work that's steep up to the last accepted run and would level off later, so the room that's asked for below has to fit in half of the limit. It also takes a switch to a cheaper method for a refusal, if a short input costs more than the longest.

**A fixed cost.** What a routine spends on any input, such as setting up a table, is left out of its growth once a run has hit the cap or cost a quarter more than the first. The same goes for the depth that it starts at. A second pass over a first run that alone was valid looks just like such a cost, so work also has to grow without the first run, if there are four and none hit the cap.
- It can miss growth that hasn't yet added that quarter. A higher `max_length` shows it.

**A cap that comes early.** If a recipe hits the cap before its input has grown eightfold, its runs are also judged as a rise from no repeats at no cost. If only one run finished, that's the only way that its work is judged, so it has to rise faster than the repeats do.
- It can miss any growth if only one run finished, and that was already close to the cap, at about half of it or more. A higher cap shows it.

**Work that rises and then levels off.** A routine that looks ahead over a limited window is quadratic until the window is full, and linear from there on. Growth is estimated from the largest runs, so it's cleared once those are well past that point.
- It can be blamed until they are, even if its last runs show a steady cost for each token. With the sample `"a b "`, a routine that looks ahead over at most 256 spaces from each space is blamed at the defaults. A work cap of 100,000,000 and a `max_length` of 16,384 clear it.
- To be sure, let inputs be eight times as long as it takes to level off. A fragment may spend all of its tokens on one place in the window, so set `max_length` to at least 8 × (window × `max_fragment` + the longest sample + 1). With digits, add to `max_fragment` twice as many as it takes to write the window's size, or twice the width if there is one. A width also has to have eight times as many numbers as the window's size. The work cap has to let those runs finish.

**A balanced tree.** Depth isn't blamed if, in about the last doubling of the input, it gained no more than a level for each doubling of the repeated tokens, rounded up. A level is the smallest step that the recipe's depth took, and is at most 8. It's at least 2 if the whole depth grew slower than length^0.5, as a red-black tree's does. Depth that rises with every repeat is never taken for a tree's.
- It can miss depth that rises so slowly that it only gained two or three levels in that doubling, or up to six from a depth that was already much greater. A higher `max_length` shows it.
- It can blame logarithmic depth that gains more than that, or that has only a few dozen repeats to show in. A higher `max_length` clears the second.

**Depth that has stopped rising.** Depth isn't blamed if, after the run that first reached the greatest depth, a longer run finished. The two runs have to be far enough apart to gain a level, at the fastest pace that the recipe showed. One repeat is enough if each adds a level.
- It reports a limit that fewer than two finished runs have reached, since that looks like no limit.
- It can miss a depth that pauses over the last two runs, and would rise again beyond them.

**For a nesting limit to show,** let inputs be twice as long as it takes to reach it. A fragment may spend all of its tokens on one level, so set `max_length` to at least 2 × (limit × `max_fragment` + the longest sample + 1). For a limit of 512 and samples of up to 100 tokens, that's 8,394. With digits, add to `max_fragment` twice as many as it takes to write the limit, which makes that 14,538 in decimal. With a width, add twice that width instead. If a level takes several repeats, allow four times the length that reaches the limit. The depth cap has to be above the limit, and the work cap has to let those runs finish.

## What's proved
These are proved of a whole search, for tokens that are bytes, with or without digits and a width, whatever costs your function reports.
- Your function is only ever called by a *run*, and once by each. A run gives it the input that a recipe expands to, as described above, and keeps the work and the depth that it reports. The run is marked as a lower bound exactly when it hit the cap.
- A finding lists every run that was made of its recipe, and no other. The same goes for each recipe that it lists as `alike`.
- A finding's largest size within budget is the largest of those runs that finished. It has none only if none did.
- If any run hit the cap, its recipe is listed in `capped`, or a finding accounts for it. A recipe is only listed if it hit the cap and no finding accounts for it.
- An entry in `capped` lists its recipe's runs and gives its largest size within budget just as a finding does.
- Once a run has hit the cap, its recipe is never run at that size or a larger one.
- Every run has your cap, and an input that's within `max_length`. A search makes at most `max_trials` runs, even if it fails.
- A search fails before any run if it's given a single digit, the same digit twice, a width with no digits, or a width that `max_length` has too little room for.
- Every numbered recipe that's run has the width that you gave, or none if you gave none, and is never run past its last number. That it uses the digits that you gave is only tested.
- A report's `trials` is the number of runs, and `ran_out_of_trials` is true exactly when that's `max_trials`.

These are proved of a recipe, at any size up to its `most_repeats()`. That this limit lets it use all of a width's numbers is only tested.
- It expands as described above, and its `length` is that input's.
- If it's numbered, no two openers are the same, and each numbered closer has its opener's number.
- With a width, every number has exactly that many digits.

These are proved of a Meter:
- A `step` or an `enter` fails exactly when the meter's `cost` shows that the cap has been hit. That the cost never shows this too soon is only tested.
- A `step` that succeeds adds its work, and an `enter` that succeeds counts its depth. That nothing else changes those counts is only tested.
- An `enter` goes a level deeper even if it fails.

The proofs stop there. **They don't say that a search finds a fault, or that what it blames is one.** Nor do they say that it ends, or that it doesn't panic. A run and the search are proved separately, so it's only tested that the search passes your function to its runs unchanged.

## What's only tested
Generated searches, with tokens that aren't bytes and with and without digits and a width, are compared with a log of their calls. That checks the rules above again, and also these:
- The runs of a finding, and of an entry in `capped`, are listed in rising order.
- `capped` is in the order given above, and has no recipe twice.
- `candidates_left` and `recipes_left_small` are exact.
- Giving digits keeps every call and every finding of the search without them.
- With a routine that never hits the cap and no digits, each slice, pair and ending is run on inputs of its own.
- If a recipe was run to the end and shows harm, it's reported, or else one is that only repeats tokens that it repeats.

These are tested on examples and on generated cases:
- Work that's quadratic, cubic or like length^1.5, a jump to the cap, and depth with no limit are found, even behind a doubling buffer, a nesting limit and work that levels off. Those three aren't blamed, within the bounds given above. The generated faults depend on one token, and those that need a phrase, a pair or an ending only have examples.
- Growth is found behind a fixed cost, and exponential work however soon it meets the cap. A routine that only accepts some sizes isn't blamed, and nor is a wide tree, or a linear second pass over whichever runs are valid. These too hold within the bounds given above.
- Linear work with no lumps isn't blamed wherever it meets the cap, so long as a run finished.
- Quadratic work is found though longer inputs are refused, for their size or for not being whole blocks. Lumps, limits and work that levels off aren't blamed behind a limit on size, within the bounds given above.
- A balanced tree's depth isn't blamed, however long the sample, and depth that gains a level every few repeats is.
- With digits, work that's quadratic or worse in the number of different names is found, and so is depth with no limit. Lumps, limits, work that levels off and dear digits aren't blamed, within the bounds given above.
- The same faults are found with a width that has numbers enough. However few it has, lumps, limits and dear digits aren't blamed, even if the filling or all zeros are cheap, within the bounds given above.
- With a width, quadratic work in the names is found from one valid sample, in flat and nested formats that have to be valid to the end.
- Growth is judged by length and not by repeats, so that a longer fragment gains nothing.
- Tidying a recipe keeps its inputs.

That every slice, pair and ending is a candidate, with a number in each place and in place of each name, that good digits and widths are accepted, which error bad ones get, the estimates of growth, the ranking, shortening, the time that a long sample takes and what `describe` and `describe_capped` write are tested on examples.

These are checked at run time, and panic: a Meter that's left more often than it was entered, a recipe whose digits, width or places aren't valid, a recipe that's expanded past its last number, and any index or arithmetic that the compiler couldn't prove safe.
