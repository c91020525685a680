# Notes

## Open questions
- **Which budget does "the largest tested size within budget" mean?** It's taken to be the cap: the largest run that finished under both the work cap and the depth cap.
- **What is an input's length?** It's taken to be its number of tokens. Someone who cares about bytes should use bytes as tokens.
- **When is depth disproportionate?** It's taken to be when it keeps growing with the input, even in step with it, since that's what overflows a stack. Work has to grow faster than the input.

## Rules that must always hold
1. A recipe gives me exactly the input that was measured, at each size that's listed, and the numbers are the ones that my function reported.
2. A run that hit the cap is shown as a lower bound, and its recipe is never run at that size or a larger one again.
3. Growth is judged against the whole input's length, so a longer fragment gains nothing, and work that's in proportion to the input isn't blamed.
4. The size that I'm told is within budget was really run, finished under the cap, and is the largest that did.
5. The search never calls my function more often, or with a longer input, than I allowed.
6. If the search had to leave something out, it tells me.
