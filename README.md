# costly
A routine that handles ordinary text instantly may take minutes on a long run of one fragment. This package looks for such fragments. It repeats slices of your samples, nests pairs of slices and changes the endings, and then spends more trials on the steepest growth. It returns short recipes for regression tests, each with its measurements.

Add it to a project with `stet add PATH/TO/THIS/FOLDER local/costly`.

```stet
import local/costly { Cap, Cost, Meter }

// Your routine, counting its work on a meter. This one matches (a+)+$ by backtracking.
fn matches(input: [u8], edit meter: Meter) -> Bool {
  for end in reverse 1..=input.skip(0, "a") {
    meter.step()  // This fails at the cap, which stops the run.
    if end == input.size or matches(input[end..], edit meter) { return true }
  }

  false
}

fn measure(input: [u8], cap: Cap) -> Cost {
  var meter = Meter.new(cap)
  _ = matches(input, edit meter) catch costly.CapReached {} {}
  meter.cost
}

fn main() {
  // Endings only use tokens from the samples, so include one that the routine rejects.
  report = costly.search(["aaa", "!"], measure)
  for finding in report.findings { Console.print(costly.describe(finding, costly.quote)) }
}
```
It prints:
```text
Recipe { opener: "a", ending: "!" }
  work grows at least like length^9.9
      repeats       length         work        depth
            7            8          127            0
           15           16       32,767            0
           19           20      524,287            0  largest within budget
           20           21 >= 1,000,000         >= 0
           21           22 >= 1,000,000         >= 0
           23           24 >= 1,000,000         >= 0
           31           32 >= 1,000,000         >= 0
```
Paste the recipe into a test, which fails until the routine is mended:
```stet
test "a long run of a's is rejected quickly" {
  input = costly.Recipe<u8> { opener: "a", ending: "!" }.expand(1000)
  cap = Cap { work: 10 * input.size }
  expect not measure(input, cap).hits(cap)
}
```
demo/main.stet searches a recursive parser, and counts its depth with `meter.enter()` and `meter.leave()`.

## What you supply
- **Samples** are lists of tokens: bytes, words, or your lexer's own type. An input's length is its number of tokens. A few short samples that use all of your syntax work best.
- **A function** runs your routine on one input and returns its `Cost`. It has to stop at the cap itself, and report the same cost for the same input. The Meter is optional. If you stop short of the cap without one, set `was_stopped`. If you pass a closure, name the token's type, as in `search<u8>(…)`.
- **`Options`** are the optional third argument.

| Option | Default | What it limits |
|-|-|-|
| `cap` | work 1,000,000, depth 1,000 | One run, which hits the cap when it reaches either number |
| `max_length` | 4,096 | The tokens in an input. It has to be at least 4 × (the longest sample + 1), or the search fails |
| `max_fragment` | 8 | The tokens in a slice, or in a pair of slices together |
| `max_trials` | 50,000 | The calls of your function |
| `max_misses` | 200 | The follow-ups that may turn out harmless, for work and again for depth. Half as many again go to the shortest fragments, however flat they look |

## What you get
With n repeats, a recipe's input is its `prefix`, n `opener`s, its `middle`, n `closer`s and its `ending`.

A finding is a recipe whose work grows at least like length^1.3, or whose depth grows at least like length^0.5, unless a rule in the next section clears it. It has its `measurements`, and the `largest_within_budget`, which is the largest run that finished under the cap. Its `growth` is an estimate from the largest runs, and an exponential shows as a high power.

The search is the same every time, but it isn't exhaustive. The report's `candidates_left`, `recipes_left_small` and `ran_out_of_trials` say what was left out. One fault can also hide another that uses the same tokens, so search again after each fix. Recipes that meet a nesting limit count against `max_misses`, so raise that to find a slower depth behind them.

## What isn't blamed
Runs of limited length can't settle every case, so these rules can be wrong.

**Work that comes in lumps.** Work is only blamed if the cost of an added token rises steadily or far. It rises steadily if it goes up three times in a row over the last five runs that finished, or every time if there are fewer. It rises far if, counted from the first run, it gets to over four times what it was at about a thirty-second of the largest length. A buffer that doubles does neither.
- It can blame a healthy routine whose lumps are heavier, so that they add over three times its other work, as when a copy takes several steps for each token.
- It can blame any lump if fewer than five runs finished, or if the cap was hit before the input had grown eightfold. A higher cap or `max_length` clears these.
- It can miss growth that's uneven or starts late, and hasn't yet made a token four times as dear. So it misses a jump to the cap from work that was already about a quarter of the cap or more. A higher cap shows such a jump, and a higher `max_length` shows the rest.

**Work that rises and then levels off.** A routine that looks ahead over a limited window is quadratic until the window is full, and linear from there on. Growth is estimated from the largest runs, so it's cleared once those are well past that point.
- It can be blamed until they are, even if its last runs show a steady cost for each token. With the sample `"a b "`, a routine that looks ahead over at most 256 spaces from each space is blamed at the defaults. A work cap of 100,000,000 and a `max_length` of 16,384 clear it.
- To be sure, let inputs be eight times as long as it takes to level off. A fragment may spend all of its tokens on one place in the window, so set `max_length` to at least 8 × (window × `max_fragment` + the longest sample + 1). The work cap has to let those runs finish.

**Depth that has stopped rising.** Depth isn't blamed if, after the run that first reached the greatest depth, a longer run finished. The two runs have to be far enough apart to gain a level, at the fastest pace that the recipe showed. One repeat is enough if each adds a level.
- It reports a limit that fewer than two finished runs have reached, since that looks like no limit.
- It can miss a depth that pauses over the last two runs, and would rise again beyond them.

**For a nesting limit to show,** let inputs be twice as long as it takes to reach it. A fragment may spend all of its tokens on one level, so set `max_length` to at least 2 × (limit × `max_fragment` + the longest sample + 1). For a limit of 512 and samples of up to 100 tokens, that's 8,394. If a level takes several repeats, allow four times the length that reaches the limit. The depth cap has to be above the limit, and the work cap has to let those runs finish.

## What's proved
These are proved for tokens that are bytes, whatever costs your function reports.
- A recipe expands to its five parts, as described above.
- Each measurement is recorded with the repeats that give exactly the input that was run, and with the work and the depth that your function reported. It's marked as a lower bound exactly when the run hit the cap.
- Once a run hits the cap, that recipe's series of runs only goes on to shorter inputs.
- A series' largest size within budget is the largest of its runs that finished.
- Your function is never given an input over `max_length`, or any cap but yours. A search that returns has counted its trials exactly, and made at most `max_trials`.
- A Meter's `step` and `enter` fail exactly when the cap has been hit.

## What's only tested
- That a recipe keeps one series for the whole search, and that the series reaches the report unchanged. Generated searches are compared with a log of their calls.
- That every slice, pair and ending is a candidate, and that tidying a recipe keeps its inputs.
- The estimates of growth, the rules on what isn't blamed, the ranking, that a longer fragment gains nothing, shortening, and that known faults are found.
