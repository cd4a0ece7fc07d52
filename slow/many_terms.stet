// Runs powers and conversions whose answers have very many terms. On ones, a monomial's value is
// the number of terms that it has when it's written out.

import symmetric { Fraction, Polynomial, monomial }

fn check(title: Str, polynomial: Polynomial, ones: Size, value: Int) {
  if polynomial.evaluate(List.filled(ones, Fraction(1))) != Fraction(value) {
    panic("wrong answer: {title}")
  }
}

fn main() {
  check("an open power", monomial([4, 3, 2, 1]).pow(5), 5, 120.pow(5))

  leading = monomial([16, 14, 12, 10, 8, 6, 4, 2]).with_variables(9)
  check("power sums in 9 variables", leading.to(:power_sum), 9, 362_880)

  high = monomial([100, 75, 50, 25]).with_variables(4)
  check("power sums in 4 variables", high.to(:power_sum), 4, 24)

  round_trip = monomial([200]).with_variables(3).to(:power_sum).to(:monomial)
  check("monomials in 3 variables", round_trip, 3, 3)
}
