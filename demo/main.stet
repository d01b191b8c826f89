// A tour of the package: a few questions whose working is far larger than their answers.

import primepowers { binomial, factorial, from_int, multinomial, rank }

fn main() {
  // There are about 10^28 bridge deals. In how many does each player get one ace?
  deals = multinomial([13, 13, 13, 13])
  one_ace_each = factorial(4).mul(multinomial([12, 12, 12, 12]))
  Console.print("Each player gets an ace with chance {one_ace_each.div(deals).to_fraction()}")

  // A million factorial has over five million digits, and is never multiplied out here.
  huge = factorial(1_000_000)
  Console.print("1000000!/999998! is {huge.div(factorial(999_998)).to_int()}")
  Console.print("1000000! ends in {huge.trailing_zeros()} zeros")
  Console.print("1000000! leaves {huge.remainder(1_000_000_007)} when divided by 1000000007")

  // Any number can be read as a decimal.
  even_split = binomial(1_000_000, 500_000).div(from_int(2).pow(1_000_000))
  Console.print("Half of a million tosses are heads with chance {even_split.to_fixed(6)}")
  Console.print("1000000! is about {huge.to_scientific(5)}, and has {huge.digit_count()} digits")

  // A ranking gives positions, so each chance stays beside its label.
  splits = [[4, 3, 3, 3], [4, 4, 3, 2], [5, 3, 3, 2], [5, 4, 3, 1]]
  suit_orders = [4, 12, 12, 24]
  var chances = List<primepowers.Factored>()
  for at, split in splits {
    var hands = from_int(suit_orders[at])
    for cards in split { hands = hands.mul(binomial(13, cards)) }
    chances.push(hands.div(binomial(52, 13)))
  }

  if rank(chances, :largest_first) is :settled(positions) {
    for at in positions {
      Console.print("A hand's suits split {splits[at]} with chance {chances[at].to_fixed(4)}")
    }
  }

  // Roots are exact too.
  root = factorial(10).root(2)
  Console.print("The square root of 10! is {root}")
  Console.print("Times the square root of 7, it's {root.mul(from_int(7).root(2)).to_int()}")

  verdict = match binomial(2_000_000, 1_000_000).compare(from_int(2).pow(1_999_990)) {
    :less => "less than"
    :equal => "equal to"
    :greater => "greater than"
    :undecided => "too close to"
  }

  Console.print("2000000 choose 1000000 is {verdict} 2^1999990")
}
