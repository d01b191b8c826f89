// What the exponents say about a number: what kind it is, and what divides it.

part of primepowers

// Whether this is an integer or a fraction, and not an irrational root.
pub fn Factored.is_rational(self) -> Bool {
  claim result == every term in @terms { term.exponent.numerator % term.exponent.denominator == 0 }

  @terms.all(term => term.exponent.is_integer())
}

// Whether this is an integer.
pub fn Factored.is_whole(self) -> Bool {
  claim result == every term in @terms {
    term.exponent.numerator >= 0 and term.exponent.numerator % term.exponent.denominator == 0
  }

  @terms.all(term => term.exponent.is_integer() and term.exponent.numerator > 0)
}

// Whether this is an integer or a fraction raised to the power `degree`, as 4/9 is for 2.
pub fn Factored.is_power(self, degree: Int) -> Bool fails Problem {
  claim fails == (degree < 1)
  claim if succeeds { result == divides_every_exponent(degree, @terms) }

  check_at_least("degree", degree, 1)
  @terms.all(term => term.exponent.is_integer() and term.exponent.numerator % degree == 0)
}

// Whether this is a square, a cube or a higher power of an integer or a fraction. 1 is.
pub fn Factored.is_perfect_power(self) -> Bool {
  claim result == any degree: Int { degree >= 2 and divides_every_exponent(degree, @terms) }

  var shared = 0
  for at, term in @terms {
    invariant shared >= 0 and (shared == 0) == (at == 0)
    invariant every degree: Int {
      if degree >= 1 {
        (shared % degree == 0) == divides_every_exponent(degree, @terms[..at])
      }
    }

    if not term.exponent.is_integer() { return false }
    shared = shared.gcd(term.exponent.numerator)
  }

  prove divides_every_exponent(if shared == 0 { 2 } else { shared }, @terms)
  shared != 1
}

// Returns the greatest common divisor, in which each prime has the lower of its two exponents. That
// suits fractions too, so it's 1/12 for 1/4 and 1/6.
pub fn Factored.gcd(self, other: Factored) -> Factored {
  claim every prime: Int {
    spec a = exponent_in(@terms, prime)
    spec b = exponent_in(other.terms, prime)
    exponent_in(result.terms, prime) == if is_lower(a, b) { a } else { b }
  }

  Factored { terms: lists.combine(@terms, other.terms, :lower) else panic("it's one of the two") }
}

// Returns the least common multiple, in which each prime has the higher of its two exponents. That
// suits fractions too, so it's 1/2 for 1/4 and 1/6.
pub fn Factored.lcm(self, other: Factored) -> Factored {
  claim every prime: Int {
    spec a = exponent_in(@terms, prime)
    spec b = exponent_in(other.terms, prime)
    exponent_in(result.terms, prime) == if is_lower(a, b) { b } else { a }
  }

  Factored { terms: lists.combine(@terms, other.terms, :higher) else panic("it's one of the two") }
}

// Returns how many positive integers divide a whole number.
pub fn Factored.divisor_count(self) -> Nat fails Problem {
  spec n = product(@terms, 1)

  claim succeeds == @is_whole()
  claim if succeeds { result.value() == lists.choices(@terms) }
  claim if succeeds and sinclair_is_right() { result.value() == divisors_up_to(n, n) }

  if not @is_whole() { fail :not_whole }

  // Each prime offers one more choice than its exponent. Most primes of a factorial share a few
  // exponents, so they're counted together.
  var primes_with = Map<Positive, Size>()
  for at, term in @terms {
    invariant lists.grouped_choices(primes_with.entry_list()) == lists.choices(@terms[..at])

    spec before = primes_with.entry_list()
    primes_with.get_or_insert(term.exponent.numerator, 0) += 1
    spec found = map_index(before, term.exponent.numerator)
    prove lists.grouped_choices(primes_with.entry_list())
        == lists.grouped_choices(before) * (term.exponent.numerator + 1) by {
      if found >= 0 {
        lists.one_more_prime(before, primes_with.entry_list(), found)
      }
    }
  }

  prove if sinclair_is_right() { lists.choices(@terms) == divisors_up_to(n, n) } by {
    lists.bases_are_prime(@terms)
    lists.choices_are_divisors(@terms)
  }

  multiply_choices(primes_with.entry_list())
}

// Each group is an exponent and the number of primes that have it. This multiplies the two halves,
// since a running total would take quadratic time when most exponents differ.
// allow(deep-input): each level halves the list.
fn multiply_choices(groups: [MapEntry<Positive, Size>]) -> Nat {
  decreases groups.size
  claim result.value() == lists.grouped_choices(groups)

  if groups.is_empty() { return Nat.from_u64(1) }
  if groups.size == 1 {
    proof powers.same_as_big(groups[0].key + 1, groups[0].value)
    return Nat.from_u64(u64(groups[0].key) + 1).pow(groups[0].value)
  }

  middle = groups.size / 2
  proof lists.choices_of_parts(groups, middle)
  multiply_choices(groups[..middle]).mul(multiply_choices(groups[middle..]))
}

// Returns how many zeros a whole number ends with, when it's written in this base.
pub fn Factored.trailing_zeros(self, base: Int = 10) -> Int fails Problem {
  claim succeeds == (base >= 2 and @is_whole())
  claim if succeeds and sinclair_is_right() { ends_in_zeros(product(@terms, 1), base, result) }

  check_at_least("base", base, 2)
  if not @is_whole() { fail :not_whole }
  needed = from_int(base).terms
  room = needed.map(term => @exponent_of(term.prime).numerator / term.exponent.numerator)
  zeros = room.min() else panic("a base of 2 or more has a prime")
  prove zeros >= 0

  // Every prime of the base has room for this many zeros, and one of them has room for no more.
  prove lists.has_room(@terms, needed, zeros) and not lists.has_room(@terms, needed, zeros + 1)
  prove if sinclair_is_right() { ends_in_zeros(product(@terms, 1), base, zeros) } by {
    lists.power_divides(@terms, needed, zeros + 1)
  }

  zeros
}

// Returns what's left when a whole number is divided by `modulus`, which needn't be prime.
pub fn Factored.remainder(self, modulus: Int) -> Int fails Problem {
  claim succeeds == (modulus >= 1 and @is_whole())
  claim if succeeds { result == product(@terms, 1) % modulus }

  check_at_least("modulus", modulus, 1)
  if not @is_whole() { fail :not_whole }
  m = u64(modulus)
  var left = 1 % m
  for at, term in @terms {
    invariant left == product(@terms[..at], 1) % m

    left = mul_mod(left, pow_mod(u64(term.prime), u64(term.exponent.numerator), m), m)
  }

  Int(left)
}

// The claims are written in terms of these definitions.

pub spec fn divides_every_exponent(degree: Int, terms: [Term]) -> Bool {
  degree >= 1 and every term in terms {
    term.exponent.denominator == 1 and term.exponent.numerator % degree == 0
  }
}

// Whether n, written in this base, ends with exactly this many zeros.
pub spec fn ends_in_zeros(n: Int, base: Int, zeros: Int) -> Bool {
  base >= 2 and zeros >= 0 and n % base.power(zeros) == 0 and n % base.power(zeros + 1) != 0
}

pub spec fn is_lower(a: Exponent, b: Exponent) -> Bool {
  a.numerator * b.denominator < b.numerator * a.denominator
}
