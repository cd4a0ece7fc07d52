// The power sums of an equation's roots, worked out from its coefficients.

import ./equation { Equation }
import ./fraction { Fraction }

pub type RootPowerSums {
  equation: Equation,

  // The power sums that have been worked out so far, starting with p0, the number of roots.
  known: List<Fraction>,
}

pub fn RootPowerSums.of(take equation: Equation) -> RootPowerSums {
  RootPowerSums { known: [Fraction(equation.root_count())], equation }
}

pub fn RootPowerSums.get(edit self, k: Size) -> Fraction {
  // With n roots, a step costs n products, and a jump about 2n^2 for each bit of k. Steps also keep
  // every power sum on the way, which for a high one could fill the memory.
  if k - @known.size > 32 * @equation.root_count() { return @jump_to(k) }

  @step_to(k)
  @known[k]
}

fn RootPowerSums.step_to(edit self, highest: Int) {
  for _ in @known.size..=highest { @known.push(next_power_sum(@equation.coefficients, @known)) }
}

// These are Newton's identities.
fn next_power_sum(coefficients: [Fraction], earlier: [Fraction]) -> Fraction {
  k = earlier.size
  var sum = if k < coefficients.size { coefficients[k].mul(Fraction(k)) } else { Fraction(0) }
  for i in 1..min(k, coefficients.size) { sum = sum.add(coefficients[i].mul(earlier[k - i])) }
  sum.neg()
}

// At every root, x^k equals its remainder on division by the equation. That only has powers below
// the number of roots, so summing it over them only takes the first power sums.
fn RootPowerSums.jump_to(edit self, k: Size) -> Fraction {
  @step_to(@equation.root_count() - 1)
  var sum = Fraction(0)
  for power, coefficient in @equation.remainder_of_power(k) {
    sum = sum.add(coefficient.mul(@known[power]))
  }

  sum
}
