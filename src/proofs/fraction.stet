// The steps from a fraction's numerator and denominator to its value.

part of fraction

proof fn Fraction.has_value(self, top: Int, bottom: Int) {
  require bottom > 0
  claim (@value() == ratio(top, bottom)) == @is_ratio(top, bottom)

  rational.ratios_are_equal(@top.value(), @bottom.value(), top, bottom)
}

// Says what the schoolbook rules for a sum and a product mean for the values.
proof fn Fraction.follows_from(self, x: Fraction, y: Fraction) {
  spec (a, b, c, d) = (x.top.value(), x.bottom.value(), y.top.value(), y.bottom.value())
  claim if @is_ratio(a * d + c * b, b * d) { @value() == x.value().plus(y.value()) }
  claim if @is_ratio(a * c, b * d) { @value() == x.value().times(y.value()) }

  x.has_value(a, b)
  rational.ratios_add(a, b, c, d)
  rational.ratios_multiply(a, b, c, d)
}

pub proof fn Fraction.equals_by_value(self, other: Fraction) {
  require big_gcd_is_right()
  claim (self == other) == (@value() == other.value())

  @top.equals_by_value(other.top)
  @bottom.equals_by_value(other.bottom)
  if @is_ratio(other.top.value(), other.bottom.value()) {
    divisors.lowest_terms_are_unique(
      @top.value(),
      @bottom.value(),
      other.top.value(),
      other.bottom.value(),
    )
  }
}
