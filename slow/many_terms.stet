// Runs powers and conversions whose answers have very many terms. On ones, a monomial's value is
// the number of terms that it has when it's written out.

import symmetric { Fraction, Polynomial, monomial }
import ../tests/checking { check }

fn check_on_ones(title: Str, polynomial: Polynomial, ones: Size, value: Int) {
  check(title, polynomial.evaluate(List.filled(ones, Fraction(1))) == Fraction(value))
}

fn main() {
  check_on_ones("an open power", monomial([4, 3, 2, 1]).pow(5), 5, 120.pow(5))

  leading = monomial([16, 14, 12, 10, 8, 6, 4, 2]).with_variables(9)
  check_on_ones("power sums in 9 variables", leading.to(:power_sum), 9, 362_880)

  high = monomial([100, 75, 50, 25]).with_variables(4)
  check_on_ones("power sums in 4 variables", high.to(:power_sum), 4, 24)

  round_trip = monomial([200]).with_variables(3).to(:power_sum).to(:monomial)
  check_on_ones("monomials in 3 variables", round_trip, 3, 3)
}
