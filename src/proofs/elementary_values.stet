// The steps of the proof that the coefficients give the elementary values.

part of elementary_values

// What a coefficient becomes when the polynomial is multiplied by x.bottom + x.top*t.
spec fn next(tops: [Whole], k: Int, x: Fraction) -> Int {
  require 0 < k < tops.size

  tops[k].value() * x.bottom.value() + tops[k - 1].value() * x.top.value()
}

spec fn is_multiplied(before: [Whole], after: [Whole], x: Fraction, low: Int, high: Int) -> Bool {
  after.size == before.size > 0
    and after[0].value() == before[0].value() * x.bottom.value()
    and every k in 1..after.size {
      if k >= low {
        after[k].value() == if k <= high { next(before, k, x) } else { before[k].value() }
      }
    }
}

proof fn after_multiplying(
  before: [Whole],
  after: [Whole],
  x: Fraction,
  low: Int,
  seen: Int,
  at: Valuation,
) {
  require at.form == :elementary, 0 <= seen < at.point.numerators.size
  require x.value() == at.point.coordinate(seen)
  require are_right(before, low - 1, seen, at), is_multiplied(before, after, x, low, seen + 1)
  claim are_right(after, low, seen + 1, at)

  (d, top, bottom) = (before[0].value(), x.top.value(), x.bottom.value())
  prove every k in 0..after.size {
    if k >= low {
      ratio(after[k].value(), d * bottom) == generator_of_first(seen + 1, k, at)
    }
  } by {
    generator_laws.first_generators(seen, k, at)
    generator_laws.first_generators(seen + 1, k, at)
    if k == 0 {
      rational.ratios_are_equal(d * bottom, d * bottom, 1, 1)
    } else if k > seen + 1 {
      rational.ratios_are_equal(before[k].value(), d, 0, 1)
      rational.ratios_are_equal(0, d * bottom, 0, 1)
    } else {
      (same, lower) = (before[k].value(), before[k - 1].value())
      generator_laws.next_elementary(seen, k - 1, at)
      rational.ratios_multiply(lower, d, top, bottom)
      rational.ratios_are_equal(same, d, same * bottom, d * bottom)
      rational.numerators_add(same * bottom, lower * top, d * bottom)
    }
  }
}

proof fn after_canceling(before: [Whole], after: [Whole], common: Int) {
  require after.size == before.size > 0, before[0].value() > 0, common >= 0
  require every k in 0..after.size { after[k].value() * common == before[k].value() }
  claim after[0].value() > 0
  claim every k in 0..after.size {
    ratio(after[k].value(), after[0].value()) == ratio(before[k].value(), before[0].value())
  } by {
    rational.ratios_are_equal(
      after[k].value(),
      after[0].value(),
      before[k].value(),
      before[0].value(),
    )
  }
}
