# Notes

## Open questions about the spec
- **Can a fraction be a perfect power, and is 1 one?** The spec leaves it to the exponents, so both
  can: a number is a perfect power if some k of 2 or more divides all of its exponents. That holds
  for 4/9 and for 1. For the schoolbook meaning, ask `is_whole` too.
- **How large may a prime or an exponent be?** The spec gives no size. A prime, and each half of an
  exponent in lowest terms, is at most 2^63 - 1. An answer that needs more is refused.
- **What is "5 choose 7"?** It's 0, which isn't a positive number, so it's refused.
- **What does the work limit count?** The spec gives no unit. It counts multiplications of 64-bit
  words, roughly, and not time, so a comparison gives the same answer on every machine.
- **Should the work limit cover a comparison's first pass?** It doesn't, so numbers that are far
  apart are always ordered, but `max_work: 0` can take 17 s on the largest. If it did, the limit
  would bound the whole call, and such numbers would be undecided until it was raised.

## Rules that must always hold
1. Equal numbers have identical exponent lists, however I built them.
2. Multiplying, dividing and taking powers or roots is exact. If an answer can't be held, I'm told,
   and never get a wrong one.
3. A number is called whole, or a perfect power, exactly when its exponents say so.
4. A comparison never guesses. It's right, or it says undecided.
5. A factorial, a multinomial, a divisor count, a common multiple, a count of trailing zeros or a
   remainder is what I'd get by multiplying everything out.
6. A number is expanded only when I ask, and then I get its exact value or a refusal.
7. A number that I make from an integer or a ratio has the value that I gave.
8. A comparison keeps to the work limit that I set, apart from its first rough pass.

## Other rules
- `permutations(n, k)` is refused if k is more than n, as `binomial` is.
- A multinomial of no groups is 1. Its groups' sizes have to add up to less than 2^63.
- Any number to the power 0 is 1, and a root is always the positive one.
- `gcd` and `lcm` take fractions and roots too, and give each prime the lower or the higher of its
  two exponents.
- Divisor counts, trailing zeros and remainders are refused for a number that isn't whole. A
  fraction gets no modular inverse.
- `exponent_of` is 0 for a number that isn't prime.
- `max_bits` applies to a fraction's numerator and denominator separately.
- An undecided comparison means that the numbers differ, since equal ones are always called equal.
