// In a few variables, converting between monomials and power sums should cost about what the
// quicker of two routes does, straight or by way of the elementary form. The slower one fails here
// by running past a test's limit.

import symmetric { Fraction, monomial }

test "m[14,12,10,8,6,4,2] in 8 variables goes straight to power sums" {
  leading = monomial([14, 12, 10, 8, 6, 4, 2]).with_variables(8)
  converted = leading.to(:power_sum)
  expect converted == leading.to(:elementary).to(:power_sum)
  expect converted.terms().size == 55_830
  expect converted.evaluate(List.filled(8, Fraction(1))) == Fraction(40_320)
}

test "m[180] in 3 variables comes straight back from power sums" {
  high = monomial([180]).with_variables(3)
  expect high.to(:power_sum).to(:monomial) == high
}
