# Notes

## Open questions about the spec
None.

## Rules that must always hold
1. Equal numbers have identical exponent lists, however I built them.
2. A number that I make from an integer or a ratio has the value that I gave, and multiplying,
   dividing and taking powers or roots is exact. If an answer can't be held, I'm told, and never get
   a wrong one.
3. A number is called whole, or a perfect power, exactly when its exponents say so.
4. A factorial, a multinomial, a divisor count, a common multiple, a count of trailing zeros or a
   remainder is what I'd get by multiplying everything out.
5. A number is expanded only when I ask, and then I get its exact value or a refusal. No huge number
   is multiplied out to compare it, to rank it or to give me a few of its digits.
6. A comparison never guesses. It's right, or it says undecided.
7. A decimal that I'm shown is the exact value, rounded once in the way that I asked, and a digit
   count is exact. Otherwise I'm told undecided, or refused. No digit is ever a guess.
8. A ranking never guesses. It has every position of my list exactly once, in the true order, or it
   says undecided. Equal numbers keep the order that I gave them in, however I built them.
9. A reading, a comparison and each comparison in a ranking keeps to the work limit that I set,
   apart from its first rough pass.
10. A ranking's time follows the size of my list and of its numbers, and no order that I give them
    in makes it slow.

## Other rules
- A multinomial of no groups is 1.
- Any number to the power 0 is 1, and a root is always the positive one.
- `gcd` and `lcm` take fractions and roots too, and give each prime the lower or the higher of its
  two exponents.
- `exponent_of` is 0 for a number that isn't prime.
- `max_bits` applies to a fraction's numerator and denominator separately.
- The work limit doesn't count time, so a call gives the same answer on every machine.
- A scientific reading's first digit is never 0, and it keeps its trailing zeros. A carry moves its
  power of ten. It prints with no plus sign, and with no point if it has one digit.
- A fixed reading may be zero. It prints with no point for 0 places, and with no leading zero except
  a lone one before the point.
- A long reading is charged cautiously, so it may be undecided though its real work would fit.
- A work limit of 0 settles the digit count of a power of ten.
- The default work limit settles 10 digits of a root of 100,000,000!, in a few seconds at most.
- A decimal that's just one digit over `max_digits` may be undecided, and not refused.
- A ranking may order two numbers that `compare` would call undecided at the same limit.
- A ranking stops at its first undecided comparison, and doesn't say which that was. Which close
  pairs it meets depends on the list's order and the direction, and no others can leave it
  undecided.
