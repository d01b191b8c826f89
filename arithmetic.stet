// Products, quotients, powers and roots. Each takes one pass over the terms.

part of primepowers

// Returns the product.
pub fn Factored.mul(self, other: Factored) -> Factored fails Problem {
  claim if succeeds {
    every prime: Int {
      is_sum(
        exponent_in(result.terms, prime),
        exponent_in(@terms, prime),
        exponent_in(other.terms, prime),
      )
    }
  } else {
    any prime: Int {
      not sum_fits(exponent_in(@terms, prime), exponent_in(other.terms, prime))
    }
  }

  claim if succeeds and @is_rational() and other.is_rational() {
    is_product(result.terms, @terms, other.terms)
  }

  terms = lists.combine(@terms, other.terms, :sum) else fail :exponent_overflow
  prove if @is_rational() and other.is_rational() { is_product(terms, @terms, other.terms) } by {
    lists.sums_make_product(terms, @terms, other.terms)
  }

  Factored { terms }
}

// Returns the quotient, which needn't be whole.
pub fn Factored.div(self, other: Factored) -> Factored fails Problem {
  claim if succeeds {
    every prime: Int {
      is_sum(
        exponent_in(result.terms, prime),
        exponent_in(@terms, prime),
        exponent_in(other.terms, prime).negated(),
      )
    }
  } else {
    any prime: Int {
      not sum_fits(exponent_in(@terms, prime), exponent_in(other.terms, prime).negated())
    }
  }

  claim if succeeds and @is_rational() and other.is_rational() {
    are_integers(result.terms) and is_product(@terms, result.terms, other.terms)
  }

  // One whole number can always be divided by another.
  claim if are_whole(@terms) and are_whole(other.terms) { succeeds }

  terms = lists.combine(@terms, other.terms, :difference) else fail :exponent_overflow
  prove if @is_rational() and other.is_rational() { is_product(@terms, terms, other.terms) } by {
    lists.sums_make_product(@terms, terms, other.terms)
  }

  Factored { terms }
}

// Returns this number to the power numerator/denominator. The numerator may be 0 or negative.
pub fn Factored.pow(self, numerator: Int, denominator: Int = 1) -> Factored fails Problem {
  claim if succeeds {
    denominator >= 1 and every prime: Int {
      spec before = exponent_in(@terms, prime)
      exponent_in(result.terms, prime)
        .equals(before.numerator * numerator, before.denominator * denominator)
    }
  } else {
    denominator < 1 or any prime: Int {
      spec before = exponent_in(@terms, prime)
      not fits(before.numerator * numerator, before.denominator * denominator)
    }
  }

  check_at_least("denominator", denominator, 1)
  Factored { terms: lists.raise(@terms, numerator, denominator) else fail :exponent_overflow }
}

// Returns the positive root of this degree, such as the square root for 2. It needn't be rational.
pub fn Factored.root(self, degree: Int) -> Factored fails Problem {
  claim succeeds == (@pow(1, degree) succeeds)
  claim if succeeds { result == @pow(1, degree) }

  check_at_least("degree", degree, 1)
  @pow(1, degree)
}

// Returns 1 divided by this number.
pub fn Factored.reciprocal(self) -> Factored {
  claim result.terms.size == @terms.size
  claim every at, term in @terms {
    result.terms[at].prime == term.prime and result.terms[at].exponent == term.exponent.negated()
  }

  Factored { terms: @terms.map(term => Term { ..term, exponent: term.exponent.negated() }) }
}

// The claims are written in terms of these definitions.

pub spec fn is_sum(sum: Exponent, a: Exponent, b: Exponent) -> Bool {
  sum.equals(
    a.numerator * b.denominator + b.numerator * a.denominator,
    a.denominator * b.denominator,
  )
}

pub spec fn sum_fits(a: Exponent, b: Exponent) -> Bool {
  fits(a.numerator * b.denominator + b.numerator * a.denominator, a.denominator * b.denominator)
}
