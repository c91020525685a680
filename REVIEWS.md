# Reviews

## 2027-01-09, of 66df2e5
I called the package from programs that aren't committed. They made 2,000 random searches with widths, on healthy and faulty routines, with 2 to 256 digits, widths of 1 to 6 and several limits on length. I also tried parsers that check their whole input first, samples of 100 to 1,000 bytes, samples whose names are among the first numbers, widths of 60 and 500, 2,000 words as digits, and some of the gaps that README.md names. No search panicked or was slow, and every quadratic fault in the random searches was found if there were over 16 numbers.

Below, tokens are bytes, the options are the defaults and the depth is 0, unless it says otherwise. Each routine stops at the cap.

### Bugs
**1. A quadratic table of rates gets a clean report, even with a width, if it has to be valid to the end.**
- *Input:* the ticket's case 2, with the sample `USD=1;EUR=2;`, the capitals as digits and a width of 3. But the routine parses first and compares names afterward. It takes one step a token. If the input is nothing but whole entries, each entry takes one more for each different name before it.
- *Right answer:* a finding about work, near length^2. The routine takes the ticket's 236,313 steps on 4,092 bytes of `AAA=1;AAB=1;…`, whose repeat is a slice of the sample and a number. Rule 8 says that quadratic work is found, README.md says to give a width for just this format, and none of its limits covers the case.
- *What it did:* no findings and nothing in `capped`, after 41,367 trials. With `max_trials` of 5,000,000 and `max_misses` of 1,000,000 it's still clean, and says that nothing was left out: `candidates_left` and `recipes_left_small` are both 0. It's also clean with a width of 1 or 2, or with the sample `USD=1;`. The fault is found if I add the sample `=1;`, which isn't a valid table.

**2. A linear routine is blamed if it does a second pass over valid input, and the sample is a few hundred bytes.** This needs no digits.
- *Input:* the sample is `(`, then `set x 12; ` 40 times, then `)`. The routine takes one step a token. If there are as many `(` as `)`, it takes one more for each token that's neither.
- *Right answer:* a clean report, by rule 3. No input takes over two steps a token, no run hits the cap, and most recipes are accepted at every size.
- *What it did:* it reported that "work grows like length^1.3" for the opener `(s` and an ending of 255 bytes. The finding's own runs show no growth:

  | length | 257 | 513 | 1,025 | 2,049 | 4,095 |
  |-|-|-|-|-|-|
  | work | 512 | 513 | 1,025 | 2,049 | 4,095 |

  It's blamed with 26, 30, 35, 45 and 50 statements too, and not with 20 or 60. With a `max_length` of 256, the short sample `(let x = f y + 12;)` gets 48 recipes blamed.

**3. With a width, a linear routine is blamed if the sample's names are among the first numbers.**
- *Input:* the sample is `A=1;B=2;`, the digits are the capitals and the width is 1. The routine reads entries until something isn't one. An entry is any one token as a name, `=`, a figure and `;`. It takes one step a token, and 20 for each different name.
- *Right answer:* a clean report, by rules 3 and 12, as the sample `X=1;Y=2;` gets. No input takes over six steps a token.
- *What it did:* it reported that "work grows like length^1.3" for the prefix `A=1;B` and the numbered opener `=2;`. The lengths were 9, 17, 33, 65 and 109, and the work was 49, 57, 153, 345 and 609, so each of the last three steps adds exactly 6 a token. If a new name takes only 3 steps, but the names are kept in a table that doubles from 8 and pays 3 to move each, that's blamed too.

### For the owner to decide
README.md allows each of these, but they could hurt a user.
- **Giving more digits can lose a fault.** README.md says to give all that the format allows, and that growth can be missed "with few repeats". Take records of any four bytes and then `\t\t\t\n`, the sample `head\t\t\t\nglyf\t\t\t\n` and a width of 4. The work is the length, plus 20 × (different tags)^1.5 if every whole record is valid. With the capitals as digits that's found. With all 256 bytes the report is clean, though 511 repeats fit and take 235,118 steps. A `max_length` of 8,192 finds it again.
- **Raising `max_length` can lose a fault.** Take the sample `US=1;EU=2;`, the capitals, a width of 2 and a routine that goes a level deeper for each different name, with no limit. At the defaults its depth is blamed, but only in recipes with a needless closer. At 16,384 the report is clean, though the depth reaches 676. The only sign is `recipes_left_small`, which is about 10,400 both times. This bears on the open question in NOTES.md.
- **Work of n log n is blamed if a width has few numbers.** In the random searches it was reported with 10 to 62 numbers, and never with more.
- **A large fixed cost hides quadratic work.** With the sample `a b` and work of 700,000 + length + k × k / 100, where k counts the `b` tokens, the report is clean and says that nothing was left out.
- **A nesting limit of 512 is blamed at the defaults,** with the sample `begin x end ` and a level for each `begin `.
- **Many digits take a lot of memory,** which README.md doesn't say. With a sample of ten words, the search took 23 MB with 10 words as digits, 497 MB with 1,000 and 967 MB with 2,000.
