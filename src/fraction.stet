// Exact fractions of any size.

part proofs/fraction

import big
import ./proofs/divisors { are_coprime }
import ./rational { Rational, ratio }
import ./whole { Whole, big_gcd_is_right }

// It's kept in lowest terms, so `==` compares values.
pub type Fraction { internal readonly top: Whole, internal readonly bottom: Whole }
  claim @bottom.value() > 0
  claim if big_gcd_is_right() { are_coprime(@top.value(), @bottom.value()) }

Fraction is Equal

Fraction is Shown {
  fn text(self) -> Text {
    if @bottom.is_one() { "{@top}" } else { "{@top}/{@bottom}" }
  }
}

pub data DivisionByZero {}

DivisionByZero is Shown {
  fn text(self) -> Text { "can't divide by zero" }
}

// Says that the fraction equals top / bottom.
spec fn Fraction.is_ratio(self, top: Int, bottom: Int) -> Bool {
  @top.value() * bottom == top * @bottom.value()
}

// The number that the fraction stands for, which other modules' claims are about.
pub spec fn Fraction.value(self) -> Rational {
  opaque
  ratio(@top.value(), @bottom.value())
}

// Returns a whole number as a fraction.
pub fn Fraction.new(n: Int) -> Fraction {
  claim result.is_ratio(n, 1)
  claim result.value() == ratio(n, 1)

  from_whole(Whole(n))
}

pub fn from_whole(take n: Whole) -> Fraction {
  claim result.value() == ratio((old n).value(), 1)

  Fraction { top: n, bottom: Whole(1) }
}

// Returns top / bottom in lowest terms.
pub fn of_wholes(top: Whole, bottom: Whole) -> Fraction {
  require bottom.sign() > 0
  claim result.value() == ratio(top.value(), bottom.value()) by {
    result.has_value(top.value(), bottom.value())
  }

  from_whole(top).mul(Fraction { top: Whole(1), bottom })
}

pub fn Fraction.ratio(numerator: Int, denominator: Int) -> Fraction fails DivisionByZero {
  claim fails == (denominator == 0)
  claim if succeeds { result.is_ratio(numerator, denominator) }

  Fraction(numerator).div(Fraction(denominator))
}

pub fn Fraction.from_big(take n: big.Integer) -> Fraction { from_whole(Whole.from_big(n)) }

// Reads text such as "7", "-3/4" or "2.50". A decimal is read exactly.
pub fn Fraction.parse(text: Str) -> Fraction? {
  if text.strip_prefix("-") is some(rest) { return (try parse_unsigned(rest)).neg() }
  parse_unsigned(text.trim_prefix("+"))
}

fn parse_unsigned(text: Str) -> Fraction? {
  (top, bottom) = if text.cut('/') is (above, some(below)) {
    (try Whole.parse_digits(above), try Whole.parse_digits(below))
  } else {
    (units, after_point) = text.cut('.')
    places = after_point else ""
    (try Whole.parse_digits(units + places), Whole(10).pow(places.size))
  }

  from_whole(top).div(from_whole(bottom)) catch DivisionByZero {} { return none }
}

// The numerator in lowest terms, which carries the sign.
pub fn Fraction.numerator(self) -> big.Integer { @top.to_big() }

// The denominator in lowest terms, which is positive.
pub fn Fraction.denominator(self) -> big.Integer { @bottom.to_big() }

// Returns the nearest float, or none if that would be infinite.
pub fn Fraction.to_float(self) -> F64? { @numerator().divide_to_float(@denominator()) }

// Returns -1, 0 or 1.
pub fn Fraction.sign(self) -> Int { @top.sign() }

pub fn Fraction.is_zero(self) -> Bool {
  claim result == (@value() == rational.zero())

  @sign() == 0
}

pub fn Fraction.neg(self) -> Fraction {
  claim result.is_ratio(-@top.value(), @bottom.value())
  claim result.value() == @value().negated() by {
    rational.ratios_multiply(@top.value(), @bottom.value(), -1, 1)
  }

  proof if big_gcd_is_right() { divisors.signs_do_not_matter(@top.value(), @bottom.value()) }
  Fraction { top: @top.neg(), bottom: @bottom }
}

pub fn Fraction.add(self, other: Fraction) -> Fraction {
  claim result.is_ratio(
    @top.value() * other.bottom.value() + other.top.value() * @bottom.value(),
    @bottom.value() * other.bottom.value(),
  )
  claim result.value() == @value().plus(other.value()) by { result.follows_from(self, other) }

  if @bottom.is_one() and other.bottom.is_one() { return from_whole(@top.add(other.top)) }

  // Only a factor that the denominators share can cancel, which keeps both gcds small.
  shared = @bottom.gcd(other.bottom)
  own = @bottom.div_exact(shared)
  others = other.bottom.div_exact(shared)
  top = @top.mul(others).add(other.top.mul(own))
  common = top.gcd(shared)
  sum = Fraction { top: top.div_exact(common), bottom: own.mul(other.bottom.div_exact(common)) }
  proof if big_gcd_is_right() {
    divisors.sum_is_in_lowest_terms(
      @top.value(),
      own.value(),
      other.top.value(),
      others.value(),
      shared.value(),
      sum.top.value(),
      common.value(),
    )
  }

  sum
}

pub fn Fraction.sub(self, other: Fraction) -> Fraction {
  claim result.is_ratio(
    @top.value() * other.bottom.value() - other.top.value() * @bottom.value(),
    @bottom.value() * other.bottom.value(),
  )
  claim result.value() == @value().plus(other.value().negated())

  @add(other.neg())
}

pub fn Fraction.mul(self, other: Fraction) -> Fraction {
  claim result.is_ratio(@top.value() * other.top.value(), @bottom.value() * other.bottom.value())
  claim result.value() == @value().times(other.value()) by { result.follows_from(self, other) }

  if @bottom.is_one() and other.bottom.is_one() { return from_whole(@top.mul(other.top)) }

  // Each side is in lowest terms, so factors can only cancel crosswise.
  first = @top.gcd(other.bottom)
  second = other.top.gcd(@bottom)
  (a, b) = (@top.div_exact(first), @bottom.div_exact(second))
  (c, d) = (other.top.div_exact(second), other.bottom.div_exact(first))
  proof if big_gcd_is_right() {
    divisors.product_is_in_lowest_terms(
      a.value(),
      b.value(),
      c.value(),
      d.value(),
      first.value(),
      second.value(),
    )
  }

  Fraction { top: a.mul(c), bottom: b.mul(d) }
}

pub fn Fraction.div(self, divisor: Fraction) -> Fraction fails DivisionByZero {
  claim fails == (divisor.top.value() == 0)
  claim if succeeds {
    result.is_ratio(@top.value() * divisor.bottom.value(), @bottom.value() * divisor.top.value())
  }

  @mul(divisor.reciprocal() else fail DivisionByZero {})
}

// Returns 1 divided by this fraction, or none for zero.
pub fn Fraction.reciprocal(self) -> Fraction? {
  claim (result is none) == (@value() == rational.zero()) by { @has_value(0, 1) }
  claim if result is some(inverse) { @value().times(inverse.value()) == rational.one() } by {
    if result is some(inverse) {
      (a, b) = (@top.value(), @bottom.value())
      (c, d) = (inverse.top.value(), inverse.bottom.value())
      rational.ratios_multiply(a, b, c, d)
      rational.ratios_are_equal(a * c, b * d, 1, 1)
    }
  }

  proof if big_gcd_is_right() { divisors.signs_do_not_matter(@top.value(), @bottom.value()) }
  match @sign() {
    0 => none
    1 => Fraction { top: @bottom, bottom: @top }
    else => Fraction { top: @bottom.neg(), bottom: @top.neg() }
  }
}

// Returns 1 divided by a fraction that's known not to be zero, and panics if it is.
internal fn Fraction.inverse(self) -> Fraction {
  claim @value().times(result.value()) == rational.one()

  @reciprocal() else panic("the divisor can't be zero")
}

// Anything to the power 0 is 1.
pub fn Fraction.pow(self, exponent: Size) -> Fraction {
  claim result.is_ratio(@top.value().power(exponent), @bottom.value().power(exponent))
  claim result.value() == @value().power(exponent) by {
    result.has_value(@top.value().power(exponent), @bottom.value().power(exponent))
    rational.power_of_ratio(@top.value(), @bottom.value(), exponent)
  }

  proof if big_gcd_is_right() {
    divisors.power_is_coprime(@top.value(), @bottom.value(), exponent)
  }

  Fraction { top: @top.pow(exponent), bottom: @bottom.pow(exponent) }
}
