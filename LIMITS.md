# The limits of a search
[README.md](README.md) says how to run a search, and sums this page up. Here are the exact rules, the ways in which each can be wrong, and what to do about it.

## What a search can miss
The search is the same every time, but it isn't exhaustive. The report's `candidates_left`, `recipes_left_small` and `ran_out_of_trials` say what was left out.
- **A fault whose fragment is over `max_fragment` is missed in any search, and the report doesn't show that.** With the sample `<section>x</section>`, depth that grows with each `<section>` gets a clean report at the default of 8, and is found with 9.
- **A long sample can hide nesting that has to be balanced,** since few of its many pairs of slices get tried. With a JSON object of one list and one string, such a fault was found from samples of up to about 400 bytes, and missed from some of 500 or more. `candidates_left` is large either way, so give a short sample that has each kind of bracket.
- **One fault can hide another that uses the same tokens,** so search again after each fix.
- **Harmless recipes can use up the follow-ups.** Lumps, nesting limits and work that levels off all look steep in small runs, and their follow-ups count against `max_misses`. The shortest fragments are followed up anyway, in one recipe each. A fault that needs a longer fragment, a pair, or a certain place or ending can still be left among the `recipes_left_small`, so raise `max_misses` to find it, and `max_trials` too if the trials then run out.

### With digits
The search without digits comes first, call for call, so every recipe that it blames is still blamed. Numbered recipes get the trials that it leaves, and as many misses again. There are about ten to twenty times as many of them, so keep the samples short, or raise `max_trials`. Numbering still can't find:
- Names that have to be chosen, such as keys whose hashes collide, or that have to come in another order.
- A repeat that needs two numbers, such as `x2=x1;`, or names that are used again anywhere but in the matching closer.
- A fault whose repeat isn't a slice or a pair from a sample, within `max_fragment`. Give a sample with two entries, so that one slice has a whole entry and its separator, as `,"d":7` does.
- Mild growth in the number of names. Digits count in the length, so work that's quadratic in the names shows as about length^1.5 to length^1.9, and milder growth can fall short of being blamed.

### With a width
Numbers are first added to the sample's slices. Then they're tried in place of its names, which keeps valid a table that has to be so to its end. Any `width` tokens in a row may be a name, in the opener and perhaps in the closer, and they don't count against `max_fragment`. These recipes keep the sample's ending. They get the trials that are left by then, and as many misses again, so give a short sample, or raise `max_trials`.

A width can also be too small for the search to judge by, as [Numbers that run out](#numbers-that-run-out) says.

## What isn't blamed
Runs of limited length can't settle every case, so these rules can be wrong. They only decide what's a finding. A recipe that they clear is still listed in `capped` if it hit the cap, unless a finding accounts for it.

### Work that comes in lumps
Work is only blamed if the cost of an added token rises steadily or far. It rises steadily if it goes up three times in a row over the last five runs that finished, or every time if there are fewer. It rises far if, counted from the first run, it gets to over four times what it was at about a thirty-second of the largest length. A rise doesn't count if it's so slight that the sizes of the steps could make it out of such lumps. A buffer that doubles does neither.
- It can blame a healthy routine whose lumps are heavier, so that they add over three times its other work, as when a copy takes several steps for each token.
- It can blame any lump if fewer than five runs finished, or if the cap was hit before the input had grown eightfold. A higher cap or `max_length` clears these.
- It can miss growth that's uneven or starts late, and hasn't yet made a token four times as dear. So it misses a jump to the cap from work that was already about a quarter of the cap or more. A higher cap shows such a jump, and a higher `max_length` shows the rest.

### Digits that are dear
Later numbers are longer, so digits make up more and more of an input. A numbered recipe's work isn't blamed if the work for each added digit never rises. With a width, the first numbers are mostly zeros, which may be cheap. So once five runs have finished, filling isn't counted as a digit here, and nor is work blamed if the work for each digit other than zero, counted from the first run, doesn't rise in the last doubling of those digits.
- It can blame dear digits if there are few repeats, and some digits cost more than others or the work also comes in lumps. A higher `max_length` clears it, unless the numbers have run out.
- With a width and few repeats, it can miss growth that's no faster than that of those digits.

### One step up to an ordinary cost
A decoder may reject every run but the last for its length, and a wide tree may gain a level there. So a cost that only steps up in the last doubling isn't blamed if it stays ordinary. That's up to twice the work for each token, or four times the depth, that any recipe showed in small runs that were in proportion.
- It can blame such a routine if a run hit the cap, which a higher cap clears. It can also blame one that accepts so few sizes that no recipe had two small runs accepted in a row, or whose accepted runs also come in lumps, which can make them over twice as dear.
- It can miss growth that only starts in the last doubling, and is still that cheap. A higher `max_length` shows it.

### Inputs that are refused
A run that finishes with less work than a shorter one is taken to have been refused. If a recipe's longest finished run was, its work is also judged on the accepted runs alone. Those have to rise steadily over five runs. Or else there have to be three, with the last over four times as dear for each token as the first, and the one before it already dearer than is ordinary. The finding still lists the refused runs, so its largest size within budget may be one of them. **Keep `max_length` within your routine's limit on size,** if it has one.
- It misses depth behind a limit on size, since that can't be told from a nesting limit that's checked first.
- It can miss work if the accepted runs are too few for that, or if refusing the longest input costs as much as any of them did. Lengths double, so the last to be accepted may be only half of the limit.
- It can blame work that's steep up to the last accepted run and would level off later, so the room that's asked for below has to fit in half of the limit. It also takes a switch to a cheaper method for a refusal, if a short input costs more than the longest.

### A fixed cost
What a routine spends on any input, such as setting up a table, is left out of its growth once a run has hit the cap or cost a quarter more than the first. The same goes for the depth that it starts at. A second pass over a first run that alone was valid looks just like such a cost, so work also has to grow without the first run, if there are four and none hit the cap.
- It can miss growth that hasn't yet added that quarter. A higher `max_length` shows it.

### A cap that comes early
If a recipe hits the cap before its input has grown eightfold, its runs are also judged as a rise from no repeats at no cost. If only one run finished, that's the only way that its work is judged, so it has to rise faster than the repeats do.
- It can miss any growth if only one run finished, and that was already close to the cap, at about half of it or more. A higher cap shows it.

### Work that rises and then levels off
A routine that looks ahead over a limited window is quadratic until the window is full, and linear from there on. Growth is estimated from the largest runs, so it's cleared once those are well past that point.
- It can be blamed until they are, even if its last runs show a steady cost for each token. With the sample `"a b "`, a routine that looks ahead over at most 256 spaces from each space is blamed at the defaults. A work cap of 100,000,000 and a `max_length` of 16,384 clear it.
- To be sure, let inputs be eight times as long as it takes to level off. A fragment may spend all of its tokens on one place in the window, so set `max_length` to at least 8 × (window × `max_fragment` + the longest sample + 1). With digits, add to `max_fragment` twice as many as it takes to write the window's size, or twice the width if there is one. A width also has to have eight times as many numbers as the window's size. The work cap has to let those runs finish.

### A balanced tree
Depth isn't blamed if, in about the last doubling of the input, it gained no more than a level for each doubling of the repeated tokens, rounded up. A level is the smallest step that the recipe's depth took, and is at most 8. It's at least 2 if the whole depth grew slower than length^0.5, as a red-black tree's does. Depth that rises with every repeat is never taken for a tree's.
- It can miss depth that rises so slowly that it only gained two or three levels in that doubling, or up to six from a depth that was already much greater. A higher `max_length` shows it.
- It can blame logarithmic depth that gains more than that, or that has only a few dozen repeats to show in. A higher `max_length` clears the second.

### Depth that has stopped rising
Depth isn't blamed if, after the run that first reached the greatest depth, a longer run finished. The two runs have to be far enough apart to gain a level, at the fastest pace that the recipe showed. One repeat is enough if each adds a level.
- It reports a limit that fewer than two finished runs have reached, since that looks like no limit.
- It can miss a depth that pauses over the last two runs, and would rise again beyond them.

**For a nesting limit to show,** let inputs be twice as long as it takes to reach it. A fragment may spend all of its tokens on one level, so set `max_length` to at least 2 × (limit × `max_fragment` + the longest sample + 1). For a limit of 512 and samples of up to 100 tokens, that's 8,394. With digits, add to `max_fragment` twice as many as it takes to write the limit, which makes that 14,538 in decimal. With a width, add twice that width instead. If a level takes several repeats, allow four times the length that reaches the limit. The depth cap has to be above the limit, and the work cap has to let those runs finish.

### Numbers that run out
A width only has so many numbers, which is the number of digits to the power of the width. If a recipe runs out of them short of both the cap and `max_length`:
- It's counted in `recipes_left_small`, and only more digits or a greater width take it further.
- Its work is judged on the runs that it had, if there were five and the last was at least four times as long as the first. Growth is missed if there are fewer numbers than that takes, or if it starts after the last.
- Its depth isn't blamed, since the routine may have a limit beyond the last number.
- Work of n log n can be blamed if there are few numbers, since it's steep over so short a range. That has been seen with 10 to 62 numbers, and not with more.

## Memory
The search keeps thousands of recipes, each about as long as its sample, so a sample of 1,000 words takes about 600 MB, or 850 MB if most of the recipes are listed in `capped`. With digits it takes about half as much again, or about 1 GB with a width too.

Many digits take much memory too, since each numbered recipe keeps its own list of them. With a sample of ten words, a search takes about 25 MB with 10 words as digits, up to 500 MB with 1,000, and up to 1 GB with 2,000.

## What's refused
A search fails with a `SampleError` before any call of your function in these cases.

| Error | Cause |
|-|-|
| `no_tokens` | The samples have no tokens at all. An empty report would look like good news. |
| `too_long` | `max_length` is under 4 × (the longest sample + 1 + twice any width). |
| `one_digit` | There's only one digit. |
| `repeated_digit` | The same digit is given twice. |
| `width_without_digits` | There's a width, but no digits. |

A recipe that you write by hand panics if its digits would be refused, if it has digits, a width or a closer's number but no number in its opener, or if a number's place is past the end of its part or that part is empty. It also panics if it's expanded past its `most_repeats()`.
