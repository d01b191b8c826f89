// Multiplies terms out into big integers.

import big { Nat }
import ./proofs/powers
import ./terms as lists { Term, are_integers, product }

// 1 picks the positive exponents, which make the numerator, and -1 picks the negative ones.
pub type Sign = Int where it == 1 or it == -1

// Returns the numerator or the denominator, or none if it has more than max_bits bits.
pub fn within(terms: [Term], sign: Sign, max_bits: Size) -> Nat? {
  proved require are_integers(terms)
  claim (result is not none) == (product(terms, sign) < Int(2).power(max_bits))
  claim if result is some(n) { n.value() == product(terms, sign) }

  if is_surely_too_long(terms, sign, max_bits) { return none }
  n = multiply_out(terms, sign)
  proof powers.same_as_big(2, n.bit_length())
  proof power_grows_with_exponent(2, n.bit_length(), max_bits)
  proof power_grows_with_exponent(2, max_bits, max(n.bit_length() - 1, 0))
  if n.bit_length() > max_bits { none } else { n }
}

// Rounds each prime down to a power of two. What passes has less than twice max_bits bits, so a
// refusal never costs much more than an answer.
fn is_surely_too_long(terms: [Term], sign: Sign, max_bits: Size) -> Bool {
  proved require are_integers(terms)
  claim if result { product(terms, sign) >= Int(2).power(max_bits) }
  claim result or every term in terms { term.exponent.numerator * sign <= max_bits }

  var bits: i128 = 0
  for at, term in terms {
    // The bits so far never overstate the product so far.
    invariant 0 <= bits <= max_bits and Int(2).power(bits) <= product(terms[..at], sign)

    count = max(term.exponent.numerator * sign, 0)
    width = term.prime.bit_width() - 1
    proof shift_is_power(width)
    proof powers.adds_bits(product(terms[..at], sign), bits, term.prime, width, count)
    bits += i128(count) * width
    if bits > max_bits {
      proof lists.product_of_parts(terms, at + 1, sign)
      proof power_grows_with_exponent(2, max_bits, bits)
      return true
    }
  }

  false
}

// Multiplies the two halves, since big factors of like sizes are much quicker than a running total.
// allow(deep-input): each level halves the list.
fn multiply_out(terms: [Term], sign: Sign) -> Nat {
  proved require are_integers(terms),
    every term in terms { term.exponent.numerator * sign <= 1 << 56 }
  decreases terms.size
  claim result.value() == product(terms, sign)

  if terms.is_empty() { return Nat.from_u64(1) }
  if terms.size == 1 {
    count = max(terms[0].exponent.numerator * sign, 0)
    proof powers.same_as_big(terms[0].prime, count)
    return Nat.from_u64(u64(terms[0].prime)).pow(count)
  }

  middle = terms.size / 2
  proof lists.product_of_parts(terms, middle, sign)
  multiply_out(terms[..middle], sign).mul(multiply_out(terms[middle..], sign))
}
