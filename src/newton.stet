// Newton's identities, which lead from a sample's totals to its elementary values. The totals are
// p1, p2 and so on.

part proofs/newton

import ./fraction { Fraction }
import ./meaning { Point, Slot, Valuation, written_out }
import ./proofs/generator_laws
import ./rational { Rational }
import ./running_sum { RunningSum }

// Returns e0 to e(n), given n totals.
pub fn elementary_of(totals: [Fraction]) -> List<Fraction> {
  claim result.size == totals.size + 1 and result[0].value() == rational.one()
  claim every point: Point {
    if point.has_totals(totals) { are_elementary(result, point) }
  }

  var values: List<Fraction> = [Fraction(1)]
  prove every point: Point { are_elementary(values, point) } by {
    generator_laws.first_generators(point.numerators.size, 0, Valuation {
      form: :elementary,
      point,
    })
  }

  for k in 1..totals.size + 1 {
    one_over_k = Fraction(k).inverse()
    values.push(alternating_sum(totals[..k], values).mul(one_over_k))
    prove every point: Point {
      if point.has_totals(totals) { are_elementary(values, point) }
    } by {
      longest_hook(point, k, one_over_k.value())
    }
  }

  values
}

// The first `count` totals of that many numbers can be anything, if the numbers may be complex, but
// they decide the rest. Returns the first k whose p(k) isn't what they decide, or none.
pub fn first_impossible(totals: [Fraction], count: Size) -> Int? {
  claim if result is some(k) { count < k <= totals.size }
  claim every point: Point {
    if point.has_totals(totals) and point.has_at_most(count) { result is none }
  } by {
    if result is some(k) and point.has_at_most(count) { zero_hook(point, k, count + 1) }
  }

  if totals.size <= count { return none }

  // Every later elementary value has to be 0.
  elementary = elementary_of(totals[..count])
  for k in count + 1..totals.size + 1 {
    if not alternating_sum(totals[..k], elementary).is_zero() { return k }
  }

  none
}

// Takes p1 to p(k) and e0 to e(j), and returns e(j)*p(k-j) - e(j-1)*p(k-j+1) + … ± e0*p(k). If j is
// k - 1, that's k*e(k).
fn alternating_sum(totals: [Fraction], elementary: [Fraction]) -> Fraction {
  require elementary.size <= totals.size
  claim every point: Point {
    if point.has_totals(totals) and are_elementary(elementary, point) {
      result.value() == hook_at(point, totals.size, elementary.size)
    }
  }

  var sum = RunningSum.zero()
  prove every point: Point { sum.value() == hook_at(point, totals.size, 0) } by {
    zero_hook(point, totals.size, 0)
  }

  for j, value in elementary {
    sum.negate()
    sum.add_product(value, totals[totals.size - 1 - j])
    prove every point: Point {
      if point.has_totals(totals) and are_elementary(elementary, point) {
        sum.value() == hook_at(point, totals.size, j + 1)
      }
    } by {
      next_hook(point, totals.size, j)
    }
  }

  sum.total()
}
