# Notes

## Open questions
- A linear routine that accepts only some sizes and also has a doubling buffer can be blamed, if its last run is accepted and a lump makes it over twice as dear as is ordinary. That strains rule 16. Allowing more than twice would widen a limit on what's found, which the ticket forbids, so README.md names the case instead. Is that all right?

## Rules that must always hold
1. A recipe gives me exactly the input that was measured, at each size that's listed, and the numbers are the ones that my function reported.
2. A run that hit the cap is shown as a lower bound, and its recipe is never run at that size or a larger one again.
3. Growth is judged against the whole input's length, so a longer fragment gains nothing, and work that's in proportion to the input isn't blamed, even when some of it comes in occasional lumps, as a doubling buffer's does. This holds within the limits that README.md gives.
4. The size that I'm told is within budget was really run, finished under the cap, and is the largest that did.
5. The search never calls my function more often, or with a longer input, than I allowed.
6. If the search had to leave something out, it tells me.
7. I'm not told that depth grows by a finding whose own runs show that it has stopped.
8. Real growth is found: work that's quadratic or worse, work that grows like length^1.5, a sudden jump to the cap, and depth with no limit. This holds within the limits that README.md gives.
9. If any run hit the cap, the report shows it: its recipe is listed in `capped`, or a finding accounts for it. A listed recipe keeps rules 1, 2 and 4, as a finding's does.
10. In one input no two openers have the same number, at any size, and each numbered closer has its opener's.
11. Giving digits loses nothing: the search without them comes first, call for call, and every recipe that it blames is still blamed.
12. A numbered recipe keeps every one of these rules, as a plain one does. Its digits count in its input's length, and so does their filling.
13. Given a width, every number in every input has exactly that many digits. So a recipe ends at its width's last number, and expanding it further panics.
14. Without a width, no number is filled, and no recipe has a width or shows one in its text.
15. Quadratic work that the search's own runs show isn't cleared just because my routine refuses a longer input. This holds within the limits that README.md gives.
16. Linear work and logarithmic depth aren't blamed, even with a long sample or a routine that refuses some sizes. This holds within the limits that README.md gives.

## Other rules
- Depth that keeps rising is harmful even when it only keeps step with the input, since that's what overflows a stack.
- A changed ending is the rest of the sample dropped, less its last token, replaced by one token, or with one token added.
- Screening gives each candidate three small runs, and uses at most about half of the trials.
- A fragment such as "aa" is screened both as "a" and as itself, since a routine may only accept it in pairs. If "a" hits the cap in those runs, "aa" isn't run.
- A recipe's runs double in length. If that would give it fewer than five within `max_length` and its width's numbers, they rise in four equal steps instead.
- A recipe with exactly five finished runs doesn't count as rising steadily if its last step is a fifth to a third longer than the one before, and adds at most a third more work. That keeps a doubling buffer behind a long, free prefix from being blamed.
- A candidate whose work looks harmful in screening, but stops looking so by its fifth run, waits for a later turn and doesn't count against `max_misses`.
- After the steepest candidates, each fragment gets one follow-up, until half of `max_misses` have shown no harmful work. Slices come before pairs, and the shortest first. The recipe that's used is the fragment's costliest for each token.
- Spare trials don't go to more follow-ups. Only a higher `max_misses` gets those.
- The search never goes past `max_length` or the cap, even to check a finding.
- Any recipe that was measured in full is judged for both work and depth, whatever it was measured for.
- After a run hits the cap, smaller sizes are tried until the untested gap is one repeat or a sixteenth of the repeats. So a finding can list several lower bounds.
- Rule 2 is about one recipe. Another recipe with the same fragment has its own runs, which start small.
- A recipe that hits the cap while its work is linear and its depth is bounded isn't a finding. It's listed in `capped`.
- A recipe that hits the cap with a single repeat is a finding, with unknown growth and no size within budget.
- A recipe's work for each token, which ranks and shortens it, comes from its largest run that wasn't refused. Nor does a refusal cost it its turn, if the accepted runs are enough to judge by.
- A recipe whose work and depth are both harmful is reported once, for its work.
- A recipe is only a finding if it was followed up to the cap, to `max_length` or to the last number that its width has. One that's listed in `capped` needn't have been, and then it also counts in `recipes_left_small`.
- A recipe that runs out of numbers, short of the cap and of `max_length`, is only blamed for work, and only if it had five runs and the last was at least four times as long as the first. Its depth isn't blamed, since it can go no deeper and the routine may have a limit beyond it.
- A shorter recipe replaces a longer one if it's still harmful, and at least half as costly for each token. It's measured afresh. The largest omissions are tried first, and shortening stops when the trials run out.
- Findings about work come before those about depth. Then the steepest come first, to the nearest half degree and up to degree 4, and then the costliest for each token.
- Recipes with identical measurements share a finding, which lists the others as `alike`.
- A candidate isn't followed up if it has all of a finding's tokens, repeats those that the finding repeats, and is at most half a degree steeper.
- `recipes_left_small` counts the recipes that had a run but weren't run to the end, including those that a finding accounts for. It also counts those that ran out of numbers short of the cap and of `max_length`, whether or not they were blamed.
- Samples with no tokens at all are refused, since an empty report would look like good news.
- A single digit, or a list that has a digit twice, is refused before any call.
- A width with no digits is refused before any call. So is a `max_length` under 4 × (the longest sample + 1 + twice the width).
- Numbered recipes get the trials that the plain search leaves, and `max_misses` again. Screening uses at most about half of those trials.
- Every slice, pair and ending is a candidate with a number in each place that it can have one. The number and its filling don't count against `max_fragment`, and each place makes a fragment of its own.
- With a width, the recipes whose numbers replace names come last, so they lose none of the earlier calls or findings. They get the trials that are left, and `max_misses` again. The number needs a token of the slice's own beside it.
- Shortening a numbered recipe first tries leaving out both numbers, and then the closer's. An opener or a closer that loses all of its own tokens loses its number too. A closer that's left alone becomes the opener, and counts up. The width stays as long as there's a number.
- In deciding whether a finding accounts for a recipe, or is the same fault again, the number is one more repeated token, unlike any other and wherever it stands. So a numbered recipe never accounts for a plain one.
- Work isn't blamed in a numbered recipe if the work for each added digit never rises, since digits that cost more than other tokens would account for that. Once five runs have finished, filling isn't counted as a digit here, since a routine may skip it.
- Nor is work blamed in a recipe with a width and five finished runs if, counted from the first run, the work for each digit other than zero doesn't rise in the last doubling of those digits. Zeros that cost less than other digits would account for that.
