// An equation in one unknown, which stands for its roots. They may be complex or repeated, and are
// never found.

import ./fraction { Fraction }
import ./newton
import ./rational

// The coefficients start with the highest power's, which is always 1.
pub type Equation { pub readonly coefficients: List<Fraction> }
  claim @coefficients.size > 0 and @coefficients[0].value() == rational.one()

// Takes any coefficients, highest power first. Returns none unless there's a first one, and it
// isn't zero.
pub fn Equation.of(coefficients: [Fraction]) -> Equation? {
  scale = try (try coefficients.first()).reciprocal()
  Equation { coefficients: coefficients.map(coefficient => coefficient.mul(scale)) }
}

pub fn Equation.of_no_roots() -> Equation { Equation { coefficients: [Fraction(1)] } }

pub fn Equation.of_one_root(root: Fraction) -> Equation {
  Equation { coefficients: [Fraction(1), root.neg()] }
}

// Takes p1 to p(n) of n roots.
pub fn Equation.of_power_sums(power_sums: [Fraction]) -> Equation {
  claim result.root_count() == power_sums.size

  // The coefficients are the roots' elementary values, with every other sign changed.
  var coefficients = newton.elementary_of(power_sums)
  for k in 1..coefficients.size by 2 { coefficients[k] = coefficients[k].neg() }
  Equation { coefficients }
}

pub fn Equation.root_count(self) -> Size { @coefficients.size - 1 }

// Returns e(k) of the roots, by Vieta's formula.
pub fn Equation.elementary(self, k: Int) -> Fraction {
  require 0 <= k <= @root_count()

  if k % 2 == 0 { @coefficients[k] } else { @coefficients[k].neg() }
}

pub fn Equation.product_of_roots(self) -> Fraction { @elementary(@root_count()) }

// Returns an equation with at most `highest` roots. They're different ones, but their power sums
// are the same up to p(highest), since those don't depend on the later coefficients.
pub fn Equation.shortened(self, highest: Size) -> Equation {
  Equation { coefficients: copy @coefficients[..min(highest, @root_count()) + 1] }
}

pub fn Equation.with_roots_times(self, factor: Fraction) -> Equation {
  claim result.root_count() == @root_count()

  var power = Fraction(1), scaled = copy @coefficients
  for k in 1..scaled.size {
    power = power.mul(factor)
    scaled[k] = scaled[k].mul(power)
  }

  Equation { coefficients: scaled }
}

// This puts x - constant in place of x, by Horner's rule.
pub fn Equation.with_roots_plus(take self, constant: Fraction) -> Equation {
  claim result.root_count() == (old self).root_count()

  if constant.is_zero() { return self }

  negated = constant.neg()
  var shifted = take @coefficients
  for last in reverse 0..shifted.size {
    for k in 0..last { shifted[k + 1] = shifted[k + 1].add(shifted[k].mul(negated)) }
  }

  Equation { coefficients: shifted }
}

// Reversing an equation inverts its roots.
pub fn Equation.with_roots_inverted(self) -> Equation {
  claim result.root_count() == @root_count()

  Equation.of(@coefficients.reversed()) else panic("no root is 0")
}

// Adds `count` more roots, which are all 0.
pub fn Equation.with_zero_roots(self, count: Size) -> Equation {
  claim result.root_count() == @root_count() + count

  Equation { coefficients: @coefficients + List.filled(count, Fraction(0)) }
}

pub fn Equation.without_zero_roots(self) -> Equation {
  var kept = @root_count()
  while kept > 0 and @coefficients[kept].is_zero() { kept -= 1 }
  @shortened(kept)
}

// Returns the coefficients of x^k modulo the equation, lowest power first.
pub fn Equation.remainder_of_power(self, k: Int) -> List<Fraction> {
  require k >= 0

  var remainder = @reduced([Fraction(1)])
  for digit in k.to_radix(2).bytes {
    shift = Int(digit == '1')
    var square = List.filled(2 * remainder.size, Fraction(0))
    for i, a in remainder {
      for j, b in remainder { square[i + j + shift] = square[i + j + shift].add(a.mul(b)) }
    }

    remainder = @reduced(square)
  }

  remainder
}

// Uses the equation to replace every power from its degree up.
fn Equation.reduced(self, take coefficients: List<Fraction>) -> List<Fraction> {
  var left = coefficients
  for power in reverse @root_count()..left.size {
    top = left.remove(power).neg()
    for i in 1..@coefficients.size {
      left[power - i] = left[power - i].add(top.mul(@coefficients[i]))
    }
  }

  left
}
