# Notes

## Rules that must always hold
These hold for plain and numbered recipes, in a finding or in `capped`. A number's digits count in its input's length, and so does their filling.

1. A recipe gives me exactly the input that was measured, at each size that's listed, and the numbers are the ones that my function reported.
2. A run that hit the cap is shown as a lower bound, and its recipe is never run at that size or a larger one again. Another recipe with the same fragment has its own runs, which start small.
3. The size that I'm told is within budget was really run, finished under the cap, and is the largest that did.
4. The search never calls my function more often, with a longer input or with a higher cap than I allowed, even to check a finding.
5. Growth is judged against the whole input's length, so a longer fragment gains nothing. Linear work and logarithmic depth aren't blamed, even with a long sample, a routine that refuses some sizes, or work that comes in occasional lumps, as a doubling buffer's does. This holds within the limits that README.md and LIMITS.md give.
6. I'm not told that depth grows by a finding whose own runs show that it has stopped.
7. Real growth is found: work that's quadratic or worse, work that grows like length^1.5, a sudden jump to the cap, and depth with no limit. Quadratic work that the search's own runs show isn't cleared just because my routine refuses a longer input. This holds within the limits that README.md and LIMITS.md give.
8. If the search had to leave something out, it tells me. A fragment that's over `max_fragment` isn't a candidate, so it isn't counted.
9. If any run hit the cap, the report shows it: its recipe is listed in `capped`, or a finding accounts for it.
10. In one input no two openers have the same number, at any size, and each numbered closer has its opener's.
11. Given a width, every number in every input has exactly that many digits. So a recipe ends at its width's last number, and expanding it further panics.
12. Giving digits loses nothing: the search without them comes first, call for call, and every recipe that it blames is still blamed.

## Other rules

### Candidates
- A changed ending is the rest of the sample dropped, less its last token, replaced by one token, or with one token added.
- With digits, every slice, pair and ending is a candidate with a number in each place that it can have one, and each place makes a fragment of its own. A number that replaces a name needs a token of the slice's own beside it.

### Runs
- Screening gives each candidate three small runs. For each kind of candidate, it uses at most about half of the trials that are left.
- A fragment such as "aa" is screened both as "a" and as itself, since a routine may only accept it in pairs. If "a" hits the cap in those runs, "aa" isn't run.
- A recipe's runs double in length. If that would give it fewer than five within `max_length` and its width's numbers, they rise in four equal steps instead.
- After a run hits the cap, smaller sizes are tried until the untested gap is one repeat or a sixteenth of the repeats. So a finding can list several lower bounds.

### Follow-ups
- A candidate whose work looks harmful in screening, but stops looking so by its fifth run, waits for a later turn and doesn't count against `max_misses`. A refusal doesn't cost it its turn, if the accepted runs are enough to judge by.
- A candidate isn't followed up if it has all of a finding's tokens, repeats those that the finding repeats, and is at most half a degree steeper. A number is one more repeated token here, unlike any other and wherever it stands.
- After the steepest candidates, each fragment gets one follow-up, until half of `max_misses` have shown no harmful work. Slices come before pairs, and the shortest first. The recipe that's used is the fragment's costliest for each token.
- Spare trials don't go to more follow-ups. Only a higher `max_misses` gets those.

### Judging
- A recipe is only a finding if it was followed up to the cap, to `max_length` or to the last number that its width has.
- Any recipe that was measured in full is judged for both work and depth, whatever it was measured for. If both are harmful it's reported once, for its work.
- A recipe with exactly five finished runs doesn't count as rising steadily if its last step is a fifth to a third longer than the one before, and adds at most a third more work. That keeps a doubling buffer behind a long, free prefix from being blamed.

### Shortening
- A shorter recipe replaces a longer one if it's still harmful, and at least half as costly for each token. It's measured afresh. The largest omissions are tried first, and shortening stops when the trials run out.
- Shortening a numbered recipe first tries leaving out both numbers, and then the closer's. An opener or a closer that loses all of its own tokens loses its number too. A closer that's left alone becomes the opener, and counts up. The width stays as long as there's a number.

### The report
- Findings about work come before those about depth. Then the steepest come first, to the nearest half degree and up to degree 4, and then the costliest for each token.
- A recipe's work for each token, which ranks and shortens it, comes from its largest run that wasn't refused.
- `recipes_left_small` counts the recipes that had a run but weren't run to the end, including those that are listed in `capped` or that a finding accounts for. One that ran out of numbers counts whether or not it was blamed.
