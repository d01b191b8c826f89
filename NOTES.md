# Notes

## Open questions about the spec
None.

## Rules that must always hold
1. Equal numbers have identical exponent lists, however I built them.
2. Multiplying, dividing and taking powers or roots is exact. If an answer can't be held, I'm told,
   and never get a wrong one.
3. A number is called whole, or a perfect power, exactly when its exponents say so.
4. A comparison never guesses. It's right, or it says undecided.
5. A factorial, a multinomial, a divisor count, a common multiple, a count of trailing zeros or a
   remainder is what I'd get by multiplying everything out.
6. A number is expanded only when I ask, and then I get its exact value or a refusal.
7. A number that I make from an integer or a ratio has the value that I gave.
8. A comparison keeps to the work limit that I set, apart from its first rough pass.
9. A decimal that I'm shown is the exact value, rounded once in the way that I asked, and a digit
   count is exact. Otherwise I'm told undecided, or refused. No digit is ever a guess.
10. A reading keeps to the work limit that I set, apart from its first rough pass, and doesn't
    multiply out a huge number to give me a few digits.
11. A ranking has every position of my list exactly once.
12. Equal numbers keep the order that I gave them in, however I built them.
13. A ranking's time follows the size of my list and of its numbers, and no order that I give them
    in makes it slow.
14. A ranking never guesses. It's the true order, with equal numbers in the order that I gave, or it
    says undecided.

## Other rules
- A number is a perfect power if some k of 2 or more divides all of its exponents. That holds for
  4/9 and for 1. For the schoolbook meaning, ask `is_whole` too.
- A prime, and each half of an exponent in lowest terms, is at most 2^63 - 1. An answer that needs
  more is refused.
- `binomial(n, k)` and `permutations(n, k)` are refused if k is more than n, since 0 isn't positive.
- A multinomial of no groups is 1. Its groups' sizes have to add up to less than 2^63.
- Any number to the power 0 is 1, and a root is always the positive one.
- `gcd` and `lcm` take fractions and roots too, and give each prime the lower or the higher of its
  two exponents.
- Divisor counts, digit counts, trailing zeros and remainders are refused for a number that isn't
  whole. A fraction gets no modular inverse.
- `exponent_of` is 0 for a number that isn't prime.
- `max_bits` applies to a fraction's numerator and denominator separately.
- The work limit counts multiplications of 64-bit words, roughly, and not time, so a comparison or a
  reading gives the same answer on every machine.
- A first pass is outside the work limit, so numbers that are far apart are always ordered. A
  reading's first pass has one precision, however many digits are asked for.
- An undecided comparison means that the numbers differ, since equal ones are always called equal.
- A scientific reading's first digit is never 0, and it keeps its trailing zeros. A carry moves its
  power of ten. It prints with no plus sign, and with no point if it has one digit.
- A fixed reading may be zero. It prints with no point for 0 places, and with no leading zero except
  a lone one before the point.
- Some large enough work limit settles any reading, but only as far as 2^56, the largest limit that
  can be passed. A reading that needs more stays undecided. Raising the limit never changes a
  settled answer.
- A long reading is charged cautiously, so it may be undecided though its real work would fit.
- A work limit of 0 settles a number that's exactly a tie, or exactly its answer, if the answer
  prints 18 digits or fewer. It also settles the digit count of a power of ten.
- The default work limit settles 20 digits of 100,000,000!, 10 digits of a root of it, and 1,000
  digits of a root of a small number, each in a few seconds at most.
- `max_digits` counts every digit that prints, apart from the power of ten. An answer that's over it
  by two digits or more is refused whatever the work limit. One that's over by one may be undecided.
- A ranking lists positions, counted from 0, from the smallest number or from the largest. Rule 12
  holds in both directions, so one isn't always the reverse of the other.
- A ranking's own pass over each number is outside the work limit. It may order two numbers that
  `compare` would call undecided at the same limit.
- Rules 4, 6 and 8 hold for a ranking's comparisons. It stops at the first that's undecided, and
  doesn't say which that was. Which close pairs it meets depends on the list's order and the
  direction, and no others can leave it undecided.
