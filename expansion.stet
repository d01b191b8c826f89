// Multiplies a number out. Nothing else in the package does.

part of primepowers

// The default limit on the length of an expanded integer, which is about 20 million digits.
pub const default_max_bits = 1 << 26

// A fraction in lowest terms.
pub data Fraction { numerator: Nat, denominator: Nat }

// Prints as "3/8", or as "3" if the denominator is 1.
pub Fraction is Shown {
  fn text(self) -> Text {
    if @denominator.to_u64() == 1 { "{@numerator}" } else { "{@numerator}/{@denominator}" }
  }
}

// Returns a whole number as an Int. It's refused if it's 2^63 or more.
pub fn Factored.to_int(self) -> Int fails Problem {
  claim succeeds == (@is_whole() and product(@terms, 1) < 1 << 63)
  claim if succeeds { result == product(@terms, 1) }

  if not @is_whole() { fail :not_whole }
  n = expand.within(@terms, 1, 63) else fail :too_large_for_int
  Int(n.to_u64() else panic("63 bits fit"))
}

// Returns a whole number as a big integer. It's refused if it has more than max_bits bits.
pub fn Factored.to_nat(self, max_bits: Size = default_max_bits) -> Nat fails Problem {
  claim succeeds == (@is_whole() and product(@terms, 1) < Int(2).power(max_bits))
  claim if succeeds { result.value() == product(@terms, 1) }

  if not @is_whole() { fail :not_whole }
  expand.within(@terms, 1, max_bits) else fail :too_many_bits(max_bits)
}

// Returns a rational number as a fraction. It's refused if its numerator or its denominator has
// more than max_bits bits.
pub fn Factored.to_fraction(self, max_bits: Size = default_max_bits) -> Fraction fails Problem {
  spec limit = Int(2).power(max_bits)

  claim succeeds == (@is_rational() and product(@terms, 1) < limit and product(@terms, -1) < limit)
  claim if succeeds { result.numerator.value() == product(@terms, 1) }
  claim if succeeds { result.denominator.value() == product(@terms, -1) }

  if not @is_rational() { fail :not_rational }
  Fraction {
    numerator: expand.within(@terms, 1, max_bits) else fail :too_many_bits(max_bits),
    denominator: expand.within(@terms, -1, max_bits) else fail :too_many_bits(max_bits),
  }
}
