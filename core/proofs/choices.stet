// Why multiplying each prime's choices of exponent counts a number's divisors.

part of terms

// The product of one more than each exponent.
pub spec fn choices(terms: [Term]) -> Int {
  last = terms.last() else return 1
  choices(terms[..terms.size - 1]) * (last.exponent.numerator + 1)
}

pub proof fn choices_are_divisors(terms: [Term]) {
  require is_canonical(terms), are_whole(terms), has_prime_bases(terms)
  claim choices(terms) == numbers.divisors_up_to(product(terms, 1), product(terms, 1))

  if terms.last() is some(last) {
    spec rest = terms[..terms.size - 1]
    choices_are_divisors(rest)
    exponent_is_times_dividing(rest, 1, last.prime)
    numbers.new_prime_multiplies_divisors(product(rest, 1), last.prime, last.exponent.numerator)
  }
}

// The same product, from each exponent and the number of primes that have it.
pub spec fn grouped_choices(groups: [MapEntry<Positive, Size>]) -> Int {
  last = groups.last() else return 1
  grouped_choices(groups[..groups.size - 1]) * (last.key + 1).power(last.value)
}

pub proof fn one_more_prime(
  before: [MapEntry<Positive, Size>],
  after: [MapEntry<Positive, Size>],
  at: Int,
) {
  require 0 <= at < before.size, after.size == before.size
  require after[at].key == before[at].key, after[at].value == before[at].value + 1
  require every other in 0..before.size { other == at or after[other] == before[other] }
  claim grouped_choices(after) == grouped_choices(before) * (before[at].key + 1)

  spec last = before.size - 1
  if at < last { one_more_prime(before[..last], after[..last], at) }
}

pub proof fn choices_of_parts(groups: [MapEntry<Positive, Size>], at: Int) {
  require 0 <= at <= groups.size
  claim grouped_choices(groups) == grouped_choices(groups[..at]) * grouped_choices(groups[at..])

  if at < groups.size { choices_of_parts(groups[..groups.size - 1], at) }
}
