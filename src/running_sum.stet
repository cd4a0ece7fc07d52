// A sum of products of fractions, which isn't put in lowest terms until the end. Doing that at each
// step takes a numerator's gcd with a denominator, which is slow if both are long. This only takes
// the gcd of two denominators, which is quick if they have most of their factors in common.

import ./fraction { Fraction }
import ./rational { Rational, ratio }
import ./whole { Whole }

pub type RunningSum { top: Whole, bottom: Whole }
  claim @bottom.value() > 0

pub spec fn RunningSum.value(self) -> Rational {
  opaque
  ratio(@top.value(), @bottom.value())
}

pub fn RunningSum.zero() -> RunningSum {
  claim result.value() == rational.zero()

  RunningSum { top: Whole(0), bottom: Whole(1) }
}

pub fn RunningSum.negate(edit self) {
  claim @value() == (old self).value().negated() by {
    rational.ratios_multiply((old @top).value(), @bottom.value(), -1, 1)
  }

  @top = @top.neg()
}

pub fn RunningSum.add_product(edit self, x: Fraction, y: Fraction) {
  claim @value() == (old self).value().plus(x.value().times(y.value()))

  (top, bottom) = (x.top.mul(y.top), x.bottom.mul(y.bottom))
  prove x.value().times(y.value()) == ratio(top.value(), bottom.value()) by {
    rational.ratios_multiply(x.top.value(), x.bottom.value(), y.top.value(), y.bottom.value())
  }

  shared = @bottom.gcd(bottom)
  (own, others) = (@bottom.div_exact(shared), bottom.div_exact(shared))
  proof add_over_common_denominator(
    @top.value(),
    own.value(),
    top.value(),
    others.value(),
    shared.value(),
  )
  self = RunningSum { top: @top.mul(others).add(top.mul(own)), bottom: @bottom.mul(others) }
}

proof fn add_over_common_denominator(a: Int, b: Int, c: Int, d: Int, shared: Int) {
  require b > 0, d > 0, shared > 0
  claim ratio(a, b * shared).plus(ratio(c, d * shared)) == ratio(a * d + c * b, b * shared * d)

  rational.ratios_are_equal(a, b * shared, a * d, b * shared * d)
  rational.ratios_are_equal(c, d * shared, c * b, b * shared * d)
  rational.numerators_add(a * d, c * b, b * shared * d)
}

pub fn RunningSum.total(self) -> Fraction {
  claim result.value() == @value()

  fraction.of_wholes(@top, @bottom)
}
