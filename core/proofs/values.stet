// If a list's bases are prime, its exponents can be read off its value.

part of terms

pub spec fn has_prime_bases(terms: [Term]) -> Bool {
  every term in terms { is_prime(term.prime) }
}

pub proof fn bases_are_prime(terms: [Term]) {
  require is_canonical(terms), sinclair_is_right()
  claim has_prime_bases(terms)
}

pub spec fn scaled(exponent: Exponent, scale: Int) -> Int {
  exponent.numerator * scale / exponent.denominator
}

pub proof fn exponent_is_times_dividing(terms: [Term], scale: Int, prime: Int) {
  require is_canonical(terms), has_prime_bases(terms), is_prime(prime)
  claim times_dividing(product(terms, scale), prime)
    == max(scaled(exponent_in(terms, prime), scale), 0)

  if terms.last() is some(last) {
    spec rest = terms[..terms.size - 1]
    spec count = scaled(last.exponent, scale)
    exponent_is_times_dividing(rest, scale, prime)
    numbers.times_dividing_product(product(rest, scale), last.prime.power(count), prime)
    numbers.times_dividing_power(last.prime, count, prime)
    numbers.times_dividing_prime(last.prime, prime)
  }
}

pub proof fn ratio_gives_count(terms: [Term], top: Int, bottom: Int, prime: Int) {
  require is_canonical(terms), has_prime_bases(terms), is_prime(prime)
  require top >= 1, bottom >= 1, stands_for_ratio(terms, top, bottom)
  claim count_in(terms, prime) == times_dividing(top, prime) - times_dividing(bottom, prime)

  exponent_is_times_dividing(terms, 1, prime)
  exponent_is_times_dividing(terms, -1, prime)
  numbers.times_dividing_product(product(terms, 1), bottom, prime)
  numbers.times_dividing_product(top, product(terms, -1), prime)
}

// A fraction's exponents are all positive exactly when it's an integer.
pub proof fn whole_when_it_divides(terms: [Term], top: Int, bottom: Int) {
  require is_canonical(terms), has_prime_bases(terms)
  require top >= 1, bottom >= 1, stands_for_ratio(terms, top, bottom)
  claim are_whole(terms) == (top % bottom == 0)

  if top % bottom == 0 {
    prove every term in terms { term.exponent.numerator >= 0 } by {
      ratio_gives_count(terms, top, bottom, term.prime)
      numbers.divisor_has_fewer(bottom, top, term.prime)
    }
  }
}

// The last condition says that a^scale and b^scale are the same fraction.
pub proof fn same_value_has_same_exponent(a: [Term], b: [Term], scale: Int, prime: Int) {
  require is_canonical(a), is_canonical(b), has_prime_bases(a), has_prime_bases(b), scale >= 1
  require every term in a { scale % term.exponent.denominator == 0 }
  require every term in b { scale % term.exponent.denominator == 0 }
  require product(a, scale) * product(b, -scale) == product(b, scale) * product(a, -scale)
  claim exponent_in(a, prime) == exponent_in(b, prime)

  if is_prime(prime) {
    exponent_is_times_dividing(a, -scale, prime)
    exponent_is_times_dividing(b, -scale, prime)
    numbers.times_dividing_product(product(a, scale), product(b, -scale), prime)
    numbers.times_dividing_product(product(b, scale), product(a, -scale), prime)
    scaling_is_exact(exponent_in(a, prime), scale)
    scaling_is_exact(exponent_in(b, prime), scale)
    scaling_keeps_apart(exponent_in(a, prime), exponent_in(b, prime), scale)
  }
}

proof fn scaling_is_exact(exponent: Exponent, scale: Int) {
  require scale >= 1, scale % exponent.denominator == 0
  claim scaled(exponent, scale) * exponent.denominator == exponent.numerator * scale
  claim scaled(exponent, -scale) == -scaled(exponent, scale)

  numbers.multiple_is_divisible(
    exponent.denominator,
    exponent.numerator * (scale / exponent.denominator),
  )
}

proof fn scaling_keeps_apart(a: Exponent, b: Exponent, scale: Int) {
  require scale >= 1, scale % a.denominator == 0, scale % b.denominator == 0
  require scaled(a, scale) == scaled(b, scale)
  claim a == b

  scaling_is_exact(a, scale)
  scaling_is_exact(b, scale)
  exponents.has_one_form(a, b)
}

// A list stands for n if it gives each prime the exponent that it has in n.
pub proof fn counts_give_value(terms: [Term], n: Int) {
  require is_canonical(terms), are_whole(terms), has_prime_bases(terms), n >= 1
  require every prime in 2..=max(n, product(terms, 1)) {
    if is_prime(prime) { count_in(terms, prime) == times_dividing(n, prime) }
  }

  claim stands_for(terms, n)

  spec value = product(terms, 1)
  prove every prime in 2..=max(n, value) {
    if is_prime(prime) { times_dividing(value, prime) == times_dividing(n, prime) }
  } by {
    exponent_is_times_dividing(terms, 1, prime)
  }

  numbers.fewer_primes_divide(value, n)
  numbers.fewer_primes_divide(n, value)
}

// A power of the base divides the number exactly when each of the base's primes has room for it.
pub proof fn power_divides(terms: [Term], base: [Term], count: Int) {
  require is_canonical(terms), are_whole(terms), has_prime_bases(terms)
  require is_canonical(base), are_whole(base), has_prime_bases(base), count >= 0

  spec n = product(terms, 1)
  spec power = product(base, 1).power(count)

  claim (n % power == 0) == has_room(terms, base, count)

  if n % power == 0 {
    prove every term in base {
      count * term.exponent.numerator <= count_in(terms, term.prime)
    } by {
      exponent_is_times_dividing(terms, 1, term.prime)
      exponent_is_times_dividing(base, 1, term.prime)
      numbers.times_dividing_power(product(base, 1), count, term.prime)
      numbers.divisor_has_fewer(power, n, term.prime)
    }
  }

  if has_room(terms, base, count) {
    prove every prime in 2..=power {
      if is_prime(prime) { times_dividing(power, prime) <= times_dividing(n, prime) }
    } by {
      exponent_is_times_dividing(terms, 1, prime)
      exponent_is_times_dividing(base, 1, prime)
      numbers.times_dividing_power(product(base, 1), count, prime)
    }

    numbers.fewer_primes_divide(power, n)
  }
}

pub spec fn has_room(terms: [Term], base: [Term], count: Int) -> Bool {
  every term in base {
    count * term.exponent.numerator <= count_in(terms, term.prime)
  }
}

// A whole number divides m exactly when m has each of its primes often enough.
pub proof fn divides_by_counts(terms: [Term], m: Int) {
  require is_canonical(terms), are_whole(terms), has_prime_bases(terms), m >= 1

  spec n = product(terms, 1)

  claim (m % n == 0) == fits_in(terms, m)

  if m % n == 0 {
    prove every term in terms { term.exponent.numerator <= times_dividing(m, term.prime) } by {
      exponent_is_times_dividing(terms, 1, term.prime)
      numbers.divisor_has_fewer(n, m, term.prime)
    }
  }

  if fits_in(terms, m) {
    prove every prime in 2..=n {
      if is_prime(prime) { times_dividing(n, prime) <= times_dividing(m, prime) }
    }

    numbers.fewer_primes_divide(n, m)
  }
}

pub spec fn fits_in(terms: [Term], m: Int) -> Bool {
  every term in terms { term.exponent.numerator <= times_dividing(m, term.prime) }
}

// Taking the higher exponent of each prime gives the least common multiple.
pub proof fn higher_counts_make_lcm(common: [Term], a: [Term], b: [Term], m: Int) {
  require is_canonical(common), is_canonical(a), is_canonical(b), sinclair_is_right(), m >= 1
  require are_whole(a), are_whole(b)
  require every prime: Int {
    exponent_in(common, prime).denominator == 1
      and count_in(common, prime) == max(count_in(a, prime), count_in(b, prime))
  }

  claim are_whole(common)
  claim (m % product(common, 1) == 0) == (m % product(a, 1) == 0 and m % product(b, 1) == 0)

  prove every term in common {
    term.exponent.denominator == 1 and term.exponent.numerator >= 0
  } by {
    prove exponent_in(common, term.prime) == term.exponent
  }

  divides_by_counts(common, m)
  divides_by_counts(a, m)
  divides_by_counts(b, m)
  prove every term in a { term.exponent.numerator <= count_in(common, term.prime) }
  prove every term in b { term.exponent.numerator <= count_in(common, term.prime) }
  prove every term in common {
    term.exponent.numerator == max(count_in(a, term.prime), count_in(b, term.prime))
  }
}

// Taking the lower exponent of each prime gives the greatest common divisor.
pub proof fn lower_counts_make_gcd(common: [Term], a: [Term], b: [Term], d: Int) {
  require is_canonical(common), is_canonical(a), is_canonical(b), sinclair_is_right(), d >= 1
  require are_whole(a), are_whole(b)
  require every prime: Int {
    exponent_in(common, prime).denominator == 1
      and count_in(common, prime) == min(count_in(a, prime), count_in(b, prime))
  }

  claim are_whole(common)
  claim (product(common, 1) % d == 0) == (product(a, 1) % d == 0 and product(b, 1) % d == 0)

  prove every term in common {
    term.exponent.denominator == 1 and term.exponent.numerator >= 0
  } by {
    prove exponent_in(common, term.prime) == term.exponent
  }

  is_divided_by_counts(common, d)
  is_divided_by_counts(a, d)
  is_divided_by_counts(b, d)
}

// d divides a whole number exactly when that has each of d's primes often enough.
proof fn is_divided_by_counts(terms: [Term], d: Int) {
  require is_canonical(terms), are_whole(terms), has_prime_bases(terms), d >= 1

  spec n = product(terms, 1)

  claim (n % d == 0) == has_enough_for(terms, d)

  if n % d == 0 {
    prove every prime in 2..=d {
      if is_prime(prime) { times_dividing(d, prime) <= count_in(terms, prime) }
    } by {
      exponent_is_times_dividing(terms, 1, prime)
      numbers.divisor_has_fewer(d, n, prime)
    }
  }

  if has_enough_for(terms, d) {
    prove every prime in 2..=d {
      if is_prime(prime) { times_dividing(d, prime) <= times_dividing(n, prime) }
    } by {
      exponent_is_times_dividing(terms, 1, prime)
    }

    numbers.fewer_primes_divide(d, n)
  }
}

spec fn has_enough_for(terms: [Term], d: Int) -> Bool {
  every prime in 2..=d {
    if is_prime(prime) { times_dividing(d, prime) <= count_in(terms, prime) }
  }
}

// No prime is in both a numerator and a denominator, so they share no divisor.
pub proof fn top_and_bottom_share_no_divisor(terms: [Term], d: Int) {
  require is_canonical(terms), has_prime_bases(terms), d >= 2
  claim product(terms, 1) % d != 0 or product(terms, -1) % d != 0

  if product(terms, 1) % d == 0 and product(terms, -1) % d == 0 {
    spec prime = numbers.least_prime(d)
    numbers.has_a_prime_factor(d)                           // That's a prime, and it divides d.
    numbers.divisor_has_fewer(d, product(terms, 1), prime)  // So it's in both.
    numbers.divisor_has_fewer(d, product(terms, -1), prime)
    exponent_is_times_dividing(terms, 1, prime)
    exponent_is_times_dividing(terms, -1, prime)
  }
}
