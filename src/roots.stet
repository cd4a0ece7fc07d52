// The generators' values at an equation's roots, worked out from its coefficients.

import ./fraction { Fraction }
import ./scaling

// The roots of x^n = lower[0]*x^(n-1) + … + lower[n-1], complex and repeated ones included.
pub type Roots {
  lower: List<Fraction>,

  // The power sums that have been worked out so far, starting with p0, which is n.
  power_sums: List<Fraction>,
}

// Takes an equation's coefficients, highest power first. Returns none unless there's a first one,
// and it isn't zero.
pub fn Roots.of(coefficients: [Fraction]) -> Roots? {
  scale = (try (try coefficients.first()).reciprocal()).neg()
  with_lower(coefficients[1..].map(coefficient => coefficient.mul(scale)))
}

fn with_lower(take lower: List<Fraction>) -> Roots {
  Roots { power_sums: [Fraction(lower.size)], lower }
}

pub fn Roots.count(self) -> Size { @lower.size }

// Returns roots that are quicker to work with, and the factor that they were multiplied by. They
// only have the right power sums up to `highest`, since later coefficients are left out.
pub fn Roots.scaled(self, highest: Size) -> (Roots, Fraction) {
  needed = @lower.first_items(highest)
  factor = scaling.factor_for_roots(needed)
  (with_lower(scaling.with_roots_times(needed, factor)), factor)
}

pub fn Roots.without_zeros(self) -> Roots {
  last = @lower.find_last_where(coefficient => not coefficient.is_zero()) else -1
  with_lower(copy @lower[..last + 1])
}

// This is Vieta's formula.
pub fn Roots.elementary(self, k: Int) -> Fraction {
  require 1 <= k <= @count()

  if k % 2 == 1 { @lower[k - 1] } else { @lower[k - 1].neg() }
}

pub fn Roots.power_sum(edit self, k: Size) -> Fraction {
  // A step costs n products, and a jump about 2n^2 for each bit of k. Steps also keep every power
  // sum on the way, which for a high one could fill the memory.
  if k - @power_sums.size > 32 * @count() { return @jump_to(k) }

  @step_to(k)
  @power_sums[k]
}

// These are Newton's identities.
fn Roots.step_to(edit self, highest: Int) {
  for k in @power_sums.size..=highest {
    var sum = if k <= @count() { @lower[k - 1].mul(Fraction(k)) } else { Fraction(0) }
    for i in 0..min(k - 1, @count()) { sum = sum.add(@lower[i].mul(@power_sums[k - 1 - i])) }
    @power_sums.push(sum)
  }
}

// At every root, x^k equals its remainder on division by the equation. That only has powers below
// n, so summing it over the roots only takes the first power sums.
fn Roots.jump_to(edit self, k: Size) -> Fraction {
  @step_to(@count() - 1)
  var sum = Fraction(0)
  for power, coefficient in @remainder_of_power(k) {
    sum = sum.add(coefficient.mul(@power_sums[power]))
  }

  sum
}

// Returns the coefficients of x^k modulo the equation, lowest power first.
pub fn Roots.remainder_of_power(self, k: Int) -> List<Fraction> {
  require k >= 0

  var remainder = @reduced([Fraction(1)])
  for digit in k.to_radix(2).bytes {
    shift = Int(digit == '1')
    var square = List.filled(2 * remainder.size, Fraction(0))
    for i, a in remainder {
      for j, b in remainder { square[i + j + shift] = square[i + j + shift].add(a.mul(b)) }
    }

    remainder = @reduced(square)
  }

  remainder
}

// Uses the equation to replace every power from n up.
fn Roots.reduced(self, take coefficients: List<Fraction>) -> List<Fraction> {
  var left = coefficients
  for power in reverse @count()..left.size {
    top = left.remove(power)
    for i, coefficient in @lower {
      left[power - 1 - i] = left[power - 1 - i].add(top.mul(coefficient))
    }
  }

  left
}
