// Formulas and equations that several tests use. This isn't a .tests file, so that the programs in
// test/ and slow/ can import it too.

import symmetric { Fraction, Polynomial, fractions, parse_written }

// No call can take this many steps, or build a number with this many digits.
pub const huge = 1_000_000_000_000

// Its product over the pairs of roots is a discriminant.
pub fn squared_gap() -> Polynomial { parse_written("(x - y)^2", ["x", "y"]) }

// Its mean over the pairs in a sample is the variance.
pub fn half_squared_gap() -> Polynomial { parse_written("(x - y)^2/2", ["x", "y"]) }

// Returns an equation whose other coefficients have one digit.
pub fn starting_with_7(degree: Size) -> List<Fraction> {
  fractions(List.filled_by(degree + 1, i => if i == 0 { 7 } else { (5 * i * i + i) % 19 - 9 }))
}

// Returns an equation that starts with 1, and whose roots are `factor` times the given one's. Tests
// check the package's own scaling with it, so it mustn't use that.
pub fn with_roots_times(equation: [Fraction], factor: Fraction) -> List<Fraction> {
  List.filled_by(equation.size, i => equation[i].div(equation[0]).mul(factor.pow(i)))
}
