// Scales roots and formulas so that the work on them is done in whole numbers. Fractions take gcds
// at every step, and on long numbers those cost tens of times what the step does.

import ./equation { Equation }
import ./fraction { Fraction }
import ./terms { Terms }

// Measured on power sums and discriminants, whole numbers are quicker than fractions until they're
// about this many times as long.
const most_growth = 16

// Returns a factor for the roots that would make the coefficients whole, or 1 if that wouldn't save
// time.
pub fn factor_for_roots(equation: Equation) -> Fraction {
  coefficients = equation.coefficients[1..]

  // With a single term, there are no long sums to take gcds in.
  if coefficients.count(coefficient => not coefficient.is_zero()) < 2 { return Fraction(1) }

  var factor = Fraction(1)
  for at, coefficient in coefficients {
    // No prime divides the denominator more often than it has bits, so higher powers wouldn't help.
    scaled = coefficient.mul(factor.pow(min(at + 1, coefficient.bottom.bit_length())))
    factor = factor.mul(fraction.from_whole(scaled.bottom))
  }

  // A power sum's length follows that of the coefficient that's longest for its place. The roots of
  // 7x^300 - x - 1 only gain a 7 in their denominators at every 300th power, and scaling them would
  // add one at each.
  for at, coefficient in coefficients {
    length = coefficient.top.mul(coefficient.bottom).bit_length() - 1  // It's 0 for 1 and -1.
    if (at + 1) * factor.top.bit_length() <= most_growth * length { return factor }
  }

  Fraction(1)
}

// Returns terms with whole coefficients, and a `share`. On variables that are `factor` times as
// large, their value times the share is the value of the given terms.
pub fn whole_terms(terms: Terms, factor: Fraction) -> (Terms, Fraction) {
  degree = terms.degree() else 0
  var graded = Terms.zero()
  for pattern, coefficient in terms.coefficients {
    graded.add_term(pattern, coefficient.mul(factor.pow(degree - pattern.degree())))
  }

  (whole, unit) = graded.without_denominators()
  (whole, unit.mul(factor.pow(degree).inverse()))
}
