// Scales roots and formulas so that the work on them is done in whole numbers, and scales the
// answers back. Fractions take gcds at every step, and on long numbers those cost tens of times
// what the step does.

import ./equation { Equation }
import ./fraction { Fraction }
import ./root_power_sums { RootPowerSums }
import ./terms { Terms }

// Measured on power sums and discriminants, whole numbers are quicker than fractions until they're
// about this many times as long.
const most_growth = 16

// Some monomials, and the equation whose roots are their variables, both scaled. On any of the
// scaled roots, the scaled monomials' value times `unit` is what it would have been.
pub type Scaled { pub readonly monomials: Terms, pub readonly equation: Equation, unit: Fraction }

pub fn Scaled.of(monomials: Terms, equation: Equation) -> Scaled {
  (factor, degree) = (factor_for_roots(equation), monomials.degree() else 0)

  // The larger roots multiply a term of the highest degree by factor^degree, and the others have to
  // keep up with it.
  var graded = Terms.zero()
  for pattern, coefficient in monomials.coefficients {
    graded.add_term(pattern, coefficient.mul(factor.pow(degree - pattern.degree())))
  }

  (whole, unit) = graded.without_denominators()
  Scaled {
    monomials: whole,
    equation: equation.with_roots_times(factor),
    unit: unit.mul(factor.pow(degree).inverse()),
  }
}

// Takes a value of the scaled monomials, and returns that of the ones that were given.
pub fn Scaled.restore(self, value: Fraction) -> Fraction { value.mul(@unit) }

// Does the same for each root of an equation of values.
pub fn Scaled.restore_each(self, values: Equation) -> Equation { values.with_roots_times(@unit) }

// Returns p(k) of the roots for each index k. Each is scaled back by itself, and not as part of a
// formula, since p1 may be 1 and be raised to any power.
pub fn power_sums(equation: Equation, indexes: Set<Int>) -> Map<Int, Fraction> {
  factor = factor_for_roots(equation)
  var scaled = RootPowerSums.of(equation.with_roots_times(factor)), sums = Map<Int, Fraction>()
  for k in indexes { sums[k] = scaled.get(k).mul(factor.inverse().pow(k)) }

  sums
}

// Returns a factor for the roots that would make the coefficients whole, or 1 if that wouldn't save
// time.
fn factor_for_roots(equation: Equation) -> Fraction {
  coefficients = equation.coefficients[1..]

  // With a single term, there are no long sums to take gcds in.
  if coefficients.count(coefficient => not coefficient.is_zero()) < 2 { return Fraction(1) }

  var factor = Fraction(1)
  for at, coefficient in coefficients {
    // No prime divides the denominator more often than it has bits, so higher powers wouldn't help.
    scaled = coefficient.mul(factor.pow(min(at + 1, coefficient.bottom.bit_length())))
    factor = factor.mul(fraction.from_whole(scaled.bottom))
  }

  // A power sum's length follows that of the coefficient that's longest for its place. The roots of
  // 7x^300 - x - 1 only gain a 7 in their denominators at every 300th power, and scaling them would
  // add one at each.
  for at, coefficient in coefficients {
    length = coefficient.top.mul(coefficient.bottom).bit_length() - 1  // It's 0 for 1 and -1.
    if (at + 1) * factor.top.bit_length() <= most_growth * length { return factor }
  }

  Fraction(1)
}
