# Reviews

## 2027-01-07, at 9dfe6b9
One bug, in a ranking's speed. No wrong answer and no panic.

### Bug: moving one number in a list makes its ranking take minutes
**Input.** The 2,000 chances 2000/2001, 1999/2001, ..., 1/2001, and the chance that ten million
things are shuffled into order. They're ranked likeliest first, with the default limits:

```stet
var chances: List<Factored> = [factorial(10_000_000).reciprocal()]
for k in 1..=2_000 { chances.push(from_ratio(2_001 - k, 2_001)) }
ranking = rank(chances, :largest_first)
```

**The right answer** is 1, 2, ..., 2000, 0, in a few seconds at most. The ticket asks that of a
couple of thousand everyday probabilities "whatever order they come in", and lets a list hold any
number "however large or small". The rare chance isn't an everyday one, but it's close to none of
the others, and the same list with it at the end is ranked in 0.08 s.

**What it did.** It gave the right positions after 93 s, and 71 s in a second run. Others are alike:

| One number | The rest of the list | Direction | With it first | With it last |
|-|-|-|-|-|
| 1/10,000,000! | the 2,000 chances, falling | largest first | 93 s | 0.08 s |
| 10,000,000! | the 2,000 chances, rising | smallest first | 159 s | 0.07 s |
| 1,000,000!, as in case 5 | the 2,000 chances, rising | smallest first | 16 s | 0.02 s |
| 1/100,000,000! | just the first 100 chances, falling | largest first | 38 s | 0.6 s |

The second and third lists took a second or less when shuffled, or ranked in the other direction.

### For the owner to decide
- **Are the chances of a million tosses "everyday"?** README.md gives 4 s for 2,001 from the middle,
  and that holds. But those of 0, 500, 1,000, ..., 1,000,000 heads take 5 s in that order, and 10 to
  13 s shuffled.
- **Should `max_work` limit a whole ranking?** It's for each comparison, as NOTES.md says, so a
  caller can't use it to cap the wait. 200 roots that were built to agree to over 200 digits took
  23 s at the default, which is about a second's work.
- **Should one close pair cost the whole ranking?** A list of 1/2, 1, 2 and a root that agrees with
  1 to about 340 digits is undecided, with no sign of which two numbers were the trouble. Ten times
  the default limit ranks it. I met such a pair only by building one on purpose.

### What I tried
All through a caller that isn't committed, with answers from Python's integers, fractions and
260-digit decimals.
- 100,000 random readings, digit counts and rankings. They had exponents and degrees up to 2^63 - 1,
  exact ties, all three roundings, work limits from 0, `max_digits` at its edge, and lists with many
  equal and nearly equal numbers.
- About 49,000 cases, with three seeds, of factoring products of known primes, counts with n up to
  2^63 - 1, remainders, trailing zeros, and arithmetic at the edge of overflow. Some were numbers
  built to lie just above or below 1 or a tie. Those that were too close said undecided.
- Most of the figures under Limits in README.md, apart from the worst-case binomial and the million
  fractions. Both of its examples, and a number as a Map's key, from another project by `stet add`.
- Rankings of 2,001 chances from coins, polls and birthdays, and of roots of the coin's, in order
  and shuffled. Apart from the lists above, each took under 2 s.
