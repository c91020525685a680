# Reviews

## 2027-01-09, of 66df2e5
I called the package from programs that aren't committed. They made 2,000 random searches with widths, on healthy and faulty routines, with 2 to 256 digits, widths of 1 to 6 and several limits on length. I also tried parsers that check their whole input first, samples of 100 to 1,000 bytes, samples whose names are among the first numbers, widths of 60 and 500, 2,000 words as digits, and some of the gaps that README.md names. No search panicked or was slow, and every quadratic fault in the random searches was found if there were over 16 numbers.

Below, tokens are bytes, the options are the defaults and the depth is 0, unless it says otherwise. Each routine stops at the cap.

### Bugs
**1. A quadratic table of rates gets a clean report, even with a width, if it has to be valid to the end.**
- *Input:* the ticket's case 2, with the sample `USD=1;EUR=2;`, the capitals as digits and a width of 3. But the routine parses first and compares names afterward. It takes one step a token. If the input is nothing but whole entries, each entry takes one more for each different name before it.
- *Right answer:* a finding about work, near length^2. The routine takes the ticket's 236,313 steps on 4,092 bytes of `AAA=1;AAB=1;…`, whose repeat is a slice of the sample and a number. Rule 8 says that quadratic work is found, README.md says to give a width for just this format, and none of its limits covers the case.
- *What it did:* no findings and nothing in `capped`, after 41,367 trials. With `max_trials` of 5,000,000 and `max_misses` of 1,000,000 it's still clean, and says that nothing was left out: `candidates_left` and `recipes_left_small` are both 0. It's also clean with a width of 1 or 2, or with the sample `USD=1;`. The fault is found if I add the sample `=1;`, which isn't a valid table.

**2. A linear routine is blamed if it does a second pass over valid input, and the sample is a few hundred bytes.** This needs no digits.
- *Input:* the sample is `(`, then `set x 12; ` 40 times, then `)`. The routine takes one step a token. If there are as many `(` as `)`, it takes one more for each token that's neither.
- *Right answer:* a clean report, by rule 3. No input takes over two steps a token, no run hits the cap, and most recipes are accepted at every size.
- *What it did:* it reported that "work grows like length^1.3" for the opener `(s` and an ending of 255 bytes. The finding's own runs show no growth:

  | length | 257 | 513 | 1,025 | 2,049 | 4,095 |
  |-|-|-|-|-|-|
  | work | 512 | 513 | 1,025 | 2,049 | 4,095 |

  It's blamed with 26, 30, 35, 45 and 50 statements too, and not with 20 or 60. With a `max_length` of 256, the short sample `(let x = f y + 12;)` gets 48 recipes blamed.

**3. With a width, a linear routine is blamed if the sample's names are among the first numbers.**
- *Input:* the sample is `A=1;B=2;`, the digits are the capitals and the width is 1. The routine reads entries until something isn't one. An entry is any one token as a name, `=`, a figure and `;`. It takes one step a token, and 20 for each different name.
- *Right answer:* a clean report, by rules 3 and 12, as the sample `X=1;Y=2;` gets. No input takes over six steps a token.
- *What it did:* it reported that "work grows like length^1.3" for the prefix `A=1;B` and the numbered opener `=2;`. The lengths were 9, 17, 33, 65 and 109, and the work was 49, 57, 153, 345 and 609, so each of the last three steps adds exactly 6 a token. If a new name takes only 3 steps, but the names are kept in a table that doubles from 8 and pays 3 to move each, that's blamed too.

### For the owner to decide
README.md allows each of these, but they could hurt a user.
- **Giving more digits can lose a fault.** README.md says to give all that the format allows, and that growth can be missed "with few repeats". Take records of any four bytes and then `\t\t\t\n`, the sample `head\t\t\t\nglyf\t\t\t\n` and a width of 4. The work is the length, plus 20 × (different tags)^1.5 if every whole record is valid. With the capitals as digits that's found. With all 256 bytes the report is clean, though 511 repeats fit and take 235,118 steps. A `max_length` of 8,192 finds it again.
- **Raising `max_length` can lose a fault.** Take the sample `US=1;EU=2;`, the capitals, a width of 2 and a routine that goes a level deeper for each different name, with no limit. At the defaults its depth is blamed, but only in recipes with a needless closer. At 16,384 the report is clean, though the depth reaches 676. The only sign is `recipes_left_small`, which is about 10,400 both times. This bears on the open question in NOTES.md.
- **Work of n log n is blamed if a width has few numbers.** In the random searches it was reported with 10 to 62 numbers, and never with more.
- **A large fixed cost hides quadratic work.** With the sample `a b` and work of 700,000 + length + k × k / 100, where k counts the `b` tokens, the report is clean and says that nothing was left out.
- **A nesting limit of 512 is blamed at the defaults,** with the sample `begin x end ` and a level for each `begin `.
- **Many digits take a lot of memory,** which README.md doesn't say. With a sample of ten words, the search took 23 MB with 10 words as digits, 497 MB with 1,000 and 967 MB with 2,000.

## 2027-01-09, of 4723d2c
The review above was mostly of digits and widths, so this one is mostly of plain searches, and of depth. I added the package to a project that isn't committed, and tried:
- 1,000 random regular expressions, each in a backtracking matcher and in a linear one that remembers its states. The backtracking one got findings for 477, and a brute-force check of single slices showed no fault that was missed.
- Merge sorts, balanced trees, routines that refuse some sizes, and samples of up to 10,000 bytes.
- Tokens that are Chars, words or variants, a routine that prints, 20,000 samples, tiny caps and numbers of trials, and each option at 2^56.
- Pasting what `quote` writes for each of the 256 bytes, which gave the same bytes back.

No search panicked, and the slowest of the large ones took 22 s, with 2,000 different words and 500,000 trials. I didn't try the bugs above again, since no code has changed. The same defaults apply below, and there are no digits.

### Bugs
**1. A quadratic routine gets a clean report if it refuses input over a certain size.**
- *Input:* the sample is `a b`. The routine refuses input of over 2,000 bytes, in one step. Otherwise its work is the length plus k × k / 2, where k counts the spaces.
- *Right answer:* a finding about work, near length^2, by rule 8. The routine accepts 2,000 spaces, which take 2,002,000 steps, or twice the cap. README.md clears work that levels off to linear, but says nothing of a size limit, or of keeping `max_length` under one.
- *What it did:* no findings and nothing in `capped`, after 561 trials, with `candidates_left` and `recipes_left_small` both 0. One of its own runs took 524,288 steps. A `max_length` of 65,536 with a work cap of 100,000,000 is clean too, and a `max_length` of 2,000 finds the fault.
- The limit can be close to `max_length`. With a limit of 4,000 bytes and k × k / 10 the report is clean, though an accepted input takes 1,604,000 steps.
- Depth is lost in the same way. With the sample `begin x end ` and a level for each `begin `, depth is blamed, but not once the routine refuses input of over 4,000 bytes.

**2. A quadratic routine that reads whole blocks gets a clean report at some values of `max_length`.**
- *Input:* the sample is `aaaaaaaabbbbbbbb`, and `max_length` is 5,000. The routine takes one step a token. If the length is a multiple of 16, it takes k × k / 50 more, where k counts the `b` tokens.
- *Right answer:* a finding about work, near length^2, by rule 8. Repeating `b` alone is quadratic at 16, 32, 64 and so on up to 4,096 bytes. README.md says that a routine that only accepts some sizes isn't blamed for that, but not that its real faults can be missed.
- *What it did:* no findings and nothing in `capped`, though one of its own runs took 427,808 steps on 4,608 bytes. With `max_trials` of 5,000,000 and `max_misses` of 1,000,000 it's still clean, and says that nothing was left out. It's also clean at 1,000 and 3,000, while the fault is found at 2,000, 4,000, 4,096 and 4,992. At 4,096 the first finding calls it length^6.5.

**3. The logarithmic depth of a balanced tree is blamed, with samples of 60 bytes or more.**
- *Input:* the sample is `12,` 100 times. The routine takes one step a token, and counts the items as the commas plus one. It then splits them in half recursively, down to single items, with an `enter` and a `step` for each call. It never goes deeper than 14.
- *Right answer:* a clean report. README.md only blames depth that grows at least like length^0.5, and this gains one level each time the items double. The project's own test says that "log n isn't a harmful depth".
- *What it did:* two findings. The first says that "depth grows like length^0.6", of these runs:

  | length | 212 | 424 | 848 | 1,696 | 3,392 | 4,096 |
  |-|-|-|-|-|-|-|
  | depth | 8 | 8 | 9 | 10 | 11 | 12 |

  It's blamed at each of the eight sizes that I tried from 40 to 300 items, and not with 10, 20 or 30. With 200 items the search also runs out of trials. If the depth is the height of a tree with three items to a node, then 20 items are enough to get it blamed, for going from 3 to 7 while the length goes from 36 to 4,096. Trees with 8 to 50 items to a node weren't blamed.

### For the owner to decide
README.md allows each of these, but they could hurt a user.
- **A fault whose fragment is over `max_fragment` is missed, and the report can say that nothing was left out.** Take the sample `<section>x</section>`, and a level for each `<section>`, with no limit. The report is clean. With enough trials and misses, `candidates_left` and `recipes_left_small` are both 0, though rule 6 says that I'm told what's left out. A `max_fragment` of 9 then finds it. Many tags and keywords are over 8 bytes, and README.md only lists this gap under what numbering can't find.
- **A long sample can hide nesting that has to be balanced.** The routine goes a level deeper for each bracket, but only if they all match. In a JSON object with one list and one string, that was found with samples of 26 to 416 bytes, and missed with 816. `candidates_left` is in the hundreds of thousands or more either way.
- **Healthy work is now and then blamed as length^1.3.** A merge sort of comma-separated items is, with a sample of 996 `x` and then `,a,b`. So was one of the 1,000 linear matchers, at under 8 steps a token. It searched for `(....c)*$`, with the samples `bcabaccac` and `!`.
