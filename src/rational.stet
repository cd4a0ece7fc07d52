// The rational numbers that claims are about. Nothing here is built, and it shares no code with
// Fraction.

part proofs/rational

import ./proofs/divisors { are_coprime }

// It's in lowest terms, so `==` compares values.
pub spec data Rational { top: Int, bottom: Int } where bottom > 0 and are_coprime(top, bottom)

pub spec fn ratio(top: Int, bottom: Int) -> Rational {
  opaque

  require bottom > 0

  (reduced_top, reduced_bottom) = divisors.lowest_terms(top, bottom)
  Rational { top: reduced_top, bottom: reduced_bottom }
}

pub spec fn zero() -> Rational { ratio(0, 1) }
pub spec fn one() -> Rational { ratio(1, 1) }

pub spec fn Rational.plus(self, other: Rational) -> Rational {
  opaque
  ratio(@top * other.bottom + other.top * @bottom, @bottom * other.bottom)
}

pub spec fn Rational.times(self, other: Rational) -> Rational {
  opaque
  ratio(@top * other.top, @bottom * other.bottom)
}

pub spec fn Rational.negated(self) -> Rational { @times(ratio(-1, 1)) }

pub spec fn Rational.power(self, exponent: Int) -> Rational {
  opaque

  decreases exponent

  if exponent <= 0 { one() } else { @times(@power(exponent - 1)) }
}

pub spec fn total(numbers: [Rational]) -> Rational {
  opaque
  last = numbers.last() else return zero()
  total(numbers[..numbers.size - 1]).plus(last)
}
