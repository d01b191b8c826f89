// Numbers for generated tests. Their parts are small, so that they often share primes.

import primepowers { Factored, from_int, one }

pub type Small = Int where 1 <= it <= 60
pub type Top = Int where -6 <= it <= 6
pub type Bottom = Int where 1 <= it <= 4

// base^(top/bottom)
pub data Piece { base: Small, top: Top, bottom: Bottom }

pub type Pieces = List<Piece> where it.size <= 6

pub fn product_of(pieces: [Piece]) -> Factored {
  var product = one()
  for piece in pieces {
    product = product.mul(from_int(piece.base).pow(piece.top, piece.bottom))
  }

  product
}

// This is below 1 by about 2 * 10^-54. Another offset gives it other primes.
pub fn barely_below_one(offset: Int = 0) -> Factored {
  n = 1_000_000_000_000_000_000 + offset
  from_int(n).mul(from_int(n + 2).pow(3)).div(from_int(n + 1).pow(3).mul(from_int(n + 3)))
}
