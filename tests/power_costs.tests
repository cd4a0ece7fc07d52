// A power should cost no more than multiplying it out. A route that does fails here by running past
// a test's limit.

import symmetric { Fraction, Polynomial, monomial }

fn multiplied_out(base: Polynomial, exponent: Int) -> Polynomial {
  var product = base
  for _ in 1..exponent { product = product.mul(base) }
  product
}

test "m[3,2,1]^8 is its eight factors" {
  power = monomial([3, 2, 1]).pow(8)
  expect power == multiplied_out(monomial([3, 2, 1]), 8)
  expect power.coefficient([24, 16, 8]) == Fraction(1)
  expect power.coefficient([24, 16, 7, 1]) == Fraction(8)
  expect power.coefficient(List.filled(8, 3) + List.filled(8, 2) + List.filled(8, 1))
    == Fraction(65_548_320_768_000)
}
