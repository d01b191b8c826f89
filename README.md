# primepowers
This is a Stet package for exact counts and probabilities. Their formulas often divide one enormous
factorial by another to get a modest answer. The package holds each positive number as the exponents
of its primes, so factorials, binomials, ratios and roots multiply and cancel exactly, and nothing
is multiplied out until you ask for it.

## Work out a chance
Make a program and add the package to it:

```sh
stet new odds tool empty
cd odds
stet add PATH/TO/THIS/FOLDER local/primepowers
```

Put this in src/main.stet. It builds two counts, divides one by the other, and asks for the answer.

```stet
import local/primepowers { binomial }

fn main() {
  // A poker hand with all four aces has one of the other 48 cards.
  hands = binomial(52, 5)
  chance = binomial(48, 1).div(hands)
  Console.print("There are {hands.to_int()} hands.")
  Console.print("Four aces have the chance {chance.to_fraction()}, or {chance.to_fixed(7)}.")
}
```

Then `stet run` prints:

```text
There are 2598960 hands.
Four aces have the chance 1/54145, or 0.0000185.
```

A call that has no answer, such as `from_int(0)` or the remainder of a fraction, fails with a
`Problem` that says why. `stet run` doesn't optimize, so use `stet build` for large numbers.

## Read a huge number as a decimal
A *reading* gives a number's leading digits without multiplying it out. It never guesses a digit. It
is `:settled(answer)`, or `:undecided` if it would take more work than the limit allows, and it
prints as its answer or as "undecided".

```stet
import local/primepowers { binomial, factorial, from_int }

fn main() {
  // The chance of exactly 500,000 heads in a million tosses.
  even_split = binomial(1_000_000, 500_000).div(from_int(2).pow(1_000_000))
  Console.print("{even_split.to_fixed(6)}")
  Console.print("{even_split.to_scientific(4, :down)}")
  match factorial(1_000_000).digit_count() {
    :settled(count) => Console.print("1,000,000! has {count} digits.")
    :undecided => Console.print("That needs a higher max_work.")
  }
}
```
```text
0.000798
7.978e-4
1,000,000! has 5565709 digits.
```

The second argument of `to_scientific` and `to_fixed` is the rounding. It's `:down`, `:up` or the
default, `:nearest`, which takes an exact tie to the even digit. A `Scientific` answer has its
`digits` as a `big.Nat` and its `power` of ten as a `big.Integer`. A `Fixed` answer has its `digits`
and its `places`, and a digit count is a `big.Nat`.

## Compare and rank chances
`a.compare(b)` is `:less`, `:equal` or `:greater`. It's `:undecided` if the numbers differ, but by
too little to order within the work limit.

To see which outcomes are likeliest, rank their chances. A *ranking* gives their positions in your
list, counted from 0, so each can stay beside its own label.

```stet
import local/primepowers { binomial, from_int, rank }

fn main() {
  // How four tosses of a coin can fall.
  labels = ["no heads", "one head", "two heads", "three heads", "four heads"]
  chances = [0, 1, 2, 3, 4].map(heads => binomial(4, heads).div(from_int(16)))
  match rank(chances, :largest_first) {
    :settled(positions) => {
      for at in positions { Console.print("{labels[at]}: {chances[at].to_fraction()}") }
    }
    :undecided => Console.print("That needs a higher max_work.")
  }
}
```
```text
two heads: 3/8
one head: 1/4
three heads: 1/4
no heads: 1/16
four heads: 1/16
```

Equal numbers keep the order that they have in your list, in both directions, so one direction isn't
always the reverse of the other. If a ranking meets two numbers that are too close to order within
the work limit, the whole ranking is `:undecided`.

## All the calls
A number is a `Factored`. It can be compared with `==` and used as a key. It prints as its primes,
so the square root of 24 is `2^(3/2) * 3^(1/2)`.

| To | Call |
|-|-|
| Make a number | `one()`, `from_int(n)`, `from_ratio(numerator, denominator)` |
| Count | `factorial(n)`, `permutations(n, k)`, `binomial(n, k)`, `multinomial(sizes)` |
| Calculate | `a.mul(b)`, `a.div(b)`, `a.reciprocal()`, `a.pow(n)`, `a.pow(n, d)` for the power n/d, `a.root(degree)` |
| Find a common divisor or multiple | `a.gcd(b)`, `a.lcm(b)` |
| Classify | `a.is_whole()`, `a.is_rational()`, `a.is_perfect_power()`, `a.is_power(degree)` |
| Ask about a whole number | `a.divisor_count()`, `a.trailing_zeros()`, `a.trailing_zeros(base)`, `a.remainder(modulus)` |
| Compare | `a.compare(b)` |
| Rank a list | `rank(numbers)` from the smallest, or `rank(numbers, :largest_first)` |
| Read as a decimal | `a.to_scientific(digits)`, `a.to_fixed(places)`, `a.digit_count()` for a whole number |
| Read the exponents | `a.terms`, each with a `prime` and an `exponent`, or `a.exponent_of(prime)` |
| Expand | `a.to_int()`, `a.to_nat()` for a `big.Nat`, `a.to_fraction()` for two of them |

The calls for a whole number refuse any other, so a fraction gets no modular inverse. A number is a
perfect power if some k of 2 or more divides all of its exponents. That holds for 4/9 and for 1, so
ask `is_whole` too for the schoolbook meaning.

demo/main.stet has more examples. In this folder, `stet run demo/main.stet` runs them.

## Limits
Every number is positive, so `binomial(n, k)` and `permutations(n, k)` are refused if k is more than
n. A prime, an exponent's numerator and denominator, and the total of a multinomial's groups are
each below 2^63 in size. An answer that needs more is refused.

The other limits are options that you can raise, as in `factorial(n, max_factors: 1_000_000_000)`.

| Option | Default | What it limits | Past it, the call is |
|-|-|-|-|
| `max_factors` | 10^8 | The integers in a count, once the largest factorial has canceled. So `binomial(n, 3)` has 3, whatever n is. | Refused |
| `max_bits` | 2^26 | The length of an expanded integer. | Refused |
| `max_digits` | 10^6 | The digits that a decimal prints, counting zeros but not the power of ten. A digit count has no limit. | Refused |
| `max_work` | 10^9 | The multiplications of 64-bit words, roughly, that a comparison or a reading may spend after its first pass. | Undecided |

You'll rarely need to raise `max_work`. Each comparison, reading and ranking starts with a rough
pass that has no limit. That orders all but very close numbers, and nearly always settles 20 digits.
The default then allows up to about a second more, which reads 50,000 digits of 1/3, 20,000 of the
square root of 2, or 1,000 of any root of a small number.

Ranking a list takes about as long as reading 20 digits of each of its numbers once, and at most
about twice that plus a second. That holds in both directions, whatever order the numbers come in,
and however many are equal. Only different numbers that agree to about ten digits or more may add to
that time.

[Times and worst cases](#times-and-worst-cases) says what happens at the edges of these limits.

## What's proved
Each rule below is proved for every input, unless it says otherwise.

One fact is assumed: that no composite number below 2^64 passes the Miller-Rabin test for primes
with Sinclair's seven witnesses. He found that by a search, and the code is proved to run exactly
that test. What's marked † relies on his result, and has `sinclair_is_right()` as a condition.

- **One form.** A number's primes are listed in rising order, and its exponents are in lowest terms
  and never 0. Each prime really is one†, so equal numbers have identical lists†, whether they're
  integers, fractions or roots.
- **The numbers that you pass in.** The terms of `from_int` and `from_ratio` multiply back to what
  was given. They're refused only for an argument below 1.
- **Counts.** The terms of a factorial, permutation, binomial or multinomial multiply out to its
  value. The first two are whole, and so are the other two†. A count is refused exactly when an
  argument is negative, k is more than n, the groups add up to 2^63 or more, or it has more factors
  than `max_factors`.
- **Exact arithmetic.** A product, quotient, power, root, reciprocal, `gcd` or `lcm` gives every
  prime exactly the exponent that it should have. `mul`, `div`, `pow` and `root` fail only if some
  exponent doesn't fit in lowest terms, or a denominator or a degree isn't positive. A product or
  quotient of fractions multiplies out to the right fraction. The `gcd` and `lcm` of whole numbers
  are their greatest common divisor† and least common multiple†.
- **Kinds of number.** A number is called whole, rational, a given power or a perfect power exactly
  when its exponents say so. A fraction is called whole exactly when it's an integer†.
- **No guesses.** If a comparison says less or greater, that's true of the numbers, and it says
  equal exactly when the lists are identical.
- **Rankings.** A settled ranking has every position of your list exactly once, in the true order
  of the numbers. Equal numbers keep the order that you gave them in. A ranking is undecided only if
  `compare` says that of two of your numbers, at the same `max_work`. It makes at most n * log2(n)
  comparisons for n numbers, with the logarithm rounded up, and each may spend all of `max_work`.
- **Part of a ranking's time.** It estimates each number once, and only calls `compare` for numbers
  that agree to ten digits. That each estimate is narrow enough for this is checked on every call.
- **No guessed digits.** A settled reading's `digits` and `power` are the exact value, rounded once
  in the way that you asked. Down is never above the number, and up is never below it. Two work
  limits never settle a reading differently, and a digit count is exact. Printing them as a decimal
  is only tested.
- **A reading is refused** only for too few digits or places, an answer that's longer than
  `max_digits`, or a digit count of a number that isn't whole. No decimal is over that limit.
- **Part of the work limit.** After its first pass, a comparison or a reading multiplies big numbers
  at most `max_work` / 50 times. Each product is rounded to no more 64-bit words than the square
  root of `max_work`, or three if that's more. That the whole cost stays within `max_work` is only
  an estimate, and a reading's exact arithmetic, such as checking its length, isn't counted.
- **Expansions and remainders** are exactly those of the number, and a fraction is in lowest
  terms†. An expansion is refused only if the number is the wrong kind or too long.
- **Divisor counts† and trailing zeros†** are those of the expanded number.
- **No arithmetic overflows, and no index is out of range,** apart from two counters that would have
  to reach 2^63.

Nothing is proved about how long a call takes, or how much memory it needs.

The rules are about calls that return. A few steps are checked on every call, and would panic rather
than give a wrong answer: splitting a number that isn't prime, finding the roots for a reading or a
ranking, finding a reading's power of ten, and fitting a ranking's estimates into a narrow range.
The proofs also rely on the claims of Stet's `big` package.

core/numbers.stet, core/magnitudes.stet and core/decimals.stet have the arithmetic that the claims
are written in, and proved.stet has the laws that join several calls.

## What's only tested
Tests check each of these on some inputs, and no proof covers them.

- Sinclair's witnesses are enough. They're tested against trial division, on known pseudoprimes, and
  on seven composite numbers that each pass all but one witness.
- Factoring finishes, and doesn't panic.
- A comparison does decide, given enough work, and so a list of different numbers does get ranked.
  The proofs would let it say undecided of any two numbers that differ.
- A reading does settle, and doesn't panic. The proofs would let any of them say undecided. So it's
  only tested that short ties and exact answers take no work, that the default limit is enough for
  everyday readings, that a higher limit keeps a reading settled, and that an answer which is two or
  more digits too long is refused and never undecided.
- A reading's divisions and its check of an answer's length don't multiply out a huge number.
- A ranking expands no number, doesn't panic, and keeps to the rule for its time under Limits.
- A ranking is settled at any `max_work` that's enough for a merge sort by `compare` alone.
- A refusal gives the right `Problem`, and numbers and answers print as they should.
- A call's time grows about as the number of terms does, whatever their exponents.

## Times and worst cases
These times and sizes were measured by hand.

**Counts and expansions.** 100,000,000! takes 0.3 s to build and 140 MB to hold. The worst count
that the default `max_factors` allows is 10^8 chosen from 2^63 - 1, which takes 23 s and 4.5 GB. At
the default `max_bits`, 3,300,000! expands in 1.3 s.

**Comparisons.** The first pass takes 0.5 s for 100,000,000!, and 17 s for a root of that worst-case
binomial. With roots, each different exponent adds about 25 microseconds. If two numbers differ in
more than about 5 million terms, the default `max_work` allows no second pass. So the geometric mean
of 1 to 10^8 is told from a decimal that has 12 of its digits, but needs a higher limit for 13.

**Readings.** The first pass works to 192 bits, however many digits you ask for. That always settles
a tie or an exact answer of up to 18 digits. It takes about 0.5 s for 100,000,000! or a root of it,
and 13 s for that worst-case binomial, when the peak is 6.3 GB. Each different denominator among the
exponents adds up to about 0.1 ms. The default `max_work` allows no second pass over 100,000,000!,
so 45 of its digits are settled, but 60 need a higher limit. So do all 35,660 digits of 10,000!,
which `to_nat` gives at once. With `max_work` raised, a million digits of the square root of 2 take
2 s.

Raising `max_work` far enough settles any reading, but only as far as 2^56, the largest limit that
can be passed. A reading that needs more stays undecided. For a small number, that's one of some
hundreds of millions of digits, which also needs `max_digits` raised.

**Rankings.** The first pass places each number to about 18 digits. A ranking only calls `compare`
for numbers that are too close for that to order. `max_work` is for each of those comparisons, and
not for all of them together, so a list of many very close numbers may be slow.

| A shuffled list of | Reading 20 digits of each | Ranking |
|-|-|-|
| The 2,001 chances of 2,000 tosses | 0.05 s | 0.04 s |
| 1/10,000,000! and 2,000 small fractions | 0.2 s | 0.1 s |
| The k-th roots of 1/k!, for k up to 2,000 | 0.3 s | 0.3 s |
| The same, for k up to 10,000 | 3 s | 3 s |
| A million small fractions | 4 s | 4 s |
| 2,001 chances from the middle of a million tosses | 8 s | 8 s |
| The chances that 50, 100, ..., 100,000 random 32-bit hashes all differ | 8 s | 8 s |
| 150,000 equal numbers of 1,007 primes each | 9 s | 12 s |

## Working on the package
Run the proofs and the tests from this folder. Each command takes two or three minutes, and a change
has to pass both.

```sh
stet prove --thorough
stet test --thorough --scripts
```

While you edit, `stet test --fix` formats the code and runs the tests without the scripts, in a few
seconds. NOTES.md has the rules that a change has to keep.

| Where | What's checked there | What runs it |
|-|-|-|
| tests/ | The public calls, by examples, generated inputs and slow models | `stet test` |
| core/NAME.tests, demo/main.tests | The one module beside it | `stet test` |
| test/ | The largest inputs and the rules about time, by programs that share test/support/ | `stet test --scripts` |
| slow/ | The same, for lists that take too long to run with the rest | `stet build slow/long_rankings.stet -o tmp/long_rankings`, and then `tmp/long_rankings` |

The public calls are in primepowers.stet and its parts beside it. They're built on the modules in
core/, and the lemmas for both are in core/proofs/.

| Modules in core/ | What they're for |
|-|-|
| exponent, terms, primes, sieve, factorials, modular, expand | Building numbers, exact arithmetic and expanding |
| bound, sides, prices | Comparisons, readings and rankings all bound a product, and charge for the work |
| estimate, root | Readings and rankings both enclose a number between two fractions |
| order | Comparisons, including those that a ranking makes |
| reader, span | Readings alone |
| bracket | Rankings alone |
| numbers, magnitudes, decimals | The definitions that claims are written in, which never run |
