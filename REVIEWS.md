# Reviews
Both bugs below have been fixed, and the owner has settled the questions about rankings. README.md
has the rule for a ranking's time.

## 2027-01-07, at 9dfe6b9
One bug, in a ranking's speed. No wrong answer and no panic.

### Bug: moving one number in a list makes its ranking take minutes
**Input.** The 2,000 chances 2000/2001, 1999/2001, ..., 1/2001, and the chance that ten million
things are shuffled into order. They're ranked likeliest first, with the default limits:

```stet
var chances: List<Factored> = [factorial(10_000_000).reciprocal()]
for k in 1..=2_000 { chances.push(from_ratio(2_001 - k, 2_001)) }
ranking = rank(chances, :largest_first)
```

**The right answer** is 1, 2, ..., 2000, 0, in a few seconds at most. The ticket asks that of a
couple of thousand everyday probabilities "whatever order they come in", and lets a list hold any
number "however large or small". The rare chance isn't an everyday one, but it's close to none of
the others, and the same list with it at the end is ranked in 0.08 s.

**What it did.** It gave the right positions after 93 s, and 71 s in a second run. Others are alike:

| One number | The rest of the list | Direction | With it first | With it last |
|-|-|-|-|-|
| 1/10,000,000! | the 2,000 chances, falling | largest first | 93 s | 0.08 s |
| 10,000,000! | the 2,000 chances, rising | smallest first | 159 s | 0.07 s |
| 1,000,000!, as in case 5 | the 2,000 chances, rising | smallest first | 16 s | 0.02 s |
| 1/100,000,000! | just the first 100 chances, falling | largest first | 38 s | 0.6 s |

The second and third lists took a second or less when shuffled, or ranked in the other direction.

### For the owner to decide
- **Are the chances of a million tosses "everyday"?** README.md gives 4 s for 2,001 from the middle,
  and that holds. But those of 0, 500, 1,000, ..., 1,000,000 heads take 5 s in that order, and 10 to
  13 s shuffled.
- **Should `max_work` limit a whole ranking?** It's for each comparison, as NOTES.md says, so a
  caller can't use it to cap the wait. 200 roots that were built to agree to over 200 digits took
  23 s at the default, which is about a second's work.
- **Should one close pair cost the whole ranking?** A list of 1/2, 1, 2 and a root that agrees with
  1 to about 340 digits is undecided, with no sign of which two numbers were the trouble. Ten times
  the default limit ranks it. I met such a pair only by building one on purpose.

### What I tried
All through a caller that isn't committed, with answers from Python's integers, fractions and
260-digit decimals.
- 100,000 random readings, digit counts and rankings. They had exponents and degrees up to 2^63 - 1,
  exact ties, all three roundings, work limits from 0, `max_digits` at its edge, and lists with many
  equal and nearly equal numbers.
- About 49,000 cases, with three seeds, of factoring products of known primes, counts with n up to
  2^63 - 1, remainders, trailing zeros, and arithmetic at the edge of overflow. Some were numbers
  built to lie just above or below 1 or a tie. Those that were too close said undecided.
- Most of the figures under Limits in README.md, apart from the worst-case binomial and the million
  fractions. Both of its examples, and a number as a Map's key, from another project by `stet add`.
- Rankings of 2,001 chances from coins, polls and birthdays, and of roots of the coin's, in order
  and shuffled. Apart from the lists above, each took under 2 s.

## 2027-01-07, second review, at d3a8637
One more bug in a ranking's speed. No wrong answer and no panic. The code hasn't changed since the
review above, so its bug and its questions are still open.

### Bug: a list of modest roots takes 12 s to 3 minutes to rank, in order or shuffled
**Input.** The chance per card that k shuffled cards come out in order, which is the k-th root of
1/k!, for k from 1 to 2,000. They run from 1 down to 0.001356, and none has more than 303 terms.
They're ranked likeliest first, with the default limits:

```stet
var chances = List<Factored>()
for k in 1..=2_000 { chances.push(factorial(k).root(k).reciprocal()) }
ranking = rank(chances, :largest_first)
```

**The right answer** is 0, 1, ..., 1999, since the geometric mean of 1 to k rises with k. It should
take a few seconds at most. The ticket asks that of a couple of thousand everyday probabilities, and
lets a list hold "whole, fractions or roots". An owner might not call these everyday, but none is
huge and no two are close. `to_scientific(20)` reads all 2,000 in under half a second, and those
digits are enough to order them.

**What it did.** It gave the right positions after 12 s, and 15 s in a second run. With k up to
10,000 it took over two minutes. Unlike the bug above, this needs no huge number and no special
order. Each time below leaves out building the list.

| The list | Ranked in order | Ranked shuffled | Reading 20 digits of each |
|-|-|-|-|
| The k-th root of 1/k!, for k up to 2,000 | 12 to 15 s | 18 to 22 s | 0.3 to 0.5 s |
| The same, for k up to 10,000 | 137 s | 176 s | 2.9 s |
| The k-th root of the chance that k six-digit codes all differ, for k up to 2,000 | 15 s | 19 s | 0.9 s |
| For comparison, 1/k! with no root, for k up to 2,000 | 0.4 to 0.6 s | 0.7 to 1 s | 0.1 s |

### For the owner to decide
- **Which plain chances are "everyday"?** The review above asks that of a million tosses, at 10 to
  13 s. These lists of 2,000 have no roots and are slower still. I don't count them as a bug, since
  their numbers have up to 200,000 terms, and just reading them all takes 7 to 23 s.

  | The chance | In order | Shuffled |
  |-|-|-|
  | That 50, 100, ..., 100,000 random 32-bit hashes all differ | 11 s | 20 s |
  | The same, for 150, 300, ..., 300,000 hashes | 28 s | 53 s |
  | That a vote of 1,000, 2,000, ..., 2,000,000 coin tosses is tied | 12 s | 31 s |

### What I tried
All through callers that aren't committed, in a project that added this one by `stet add`.
- The steps that would panic if they failed. I read 95,000 roots to as many as 300 digits, against
  Python's decimals. Their degrees were small or next to a power of two, and many were built to lie
  next to a power of two. I factored all 5 million products of two primes from 257 to 30,000, every
  power below 2^63 of a prime below 2^21, and 9,000 squares and products of primes near 3 billion.
  No power or large product took over 8 ms.
- Numbers built to agree with 1 to as many as 1,000 digits, some with 148,000 terms. Each comparison
  and reading was right or undecided, and took about a second at most.
- JavaScript and WebAssembly builds of a caller. Both matched the native build on 1,500 cases of
  binomials, roots, remainders, divisor counts, readings and comparisons.
- Eight tasks reading one number, printing lists and rankings, and `==` on answers. The compiler
  refused each way that I tried to build or edit a number's terms from outside.
- The two limits that the review above left out. The worst-case binomial took 24 s to build, 19 s
  to read and 15 s to compare as a root, with a peak of about 6.3 GB. A million fractions took 31 s.
- Long answers and raised limits, for their times. Printing the 20 million digits of 3,300,000!
  takes about 8 s more than expanding it. With `max_bits` raised, 2^(2^32) expands in 73 s.
- Rankings of about 2,000 chances from polls, Poisson counts and waiting times, and of equal
  numbers. Each took under 3 s, apart from a Poisson mean of a million, which took 27 s shuffled.
