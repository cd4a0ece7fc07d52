// Newton's identities, which lead from a sample's totals to its elementary values. The totals are
// p1, p2 and so on.

import ./fraction { Fraction }

// Returns e0 to e(n), given n totals.
pub fn elementary_of(totals: [Fraction]) -> List<Fraction> {
  var values: List<Fraction> = [Fraction(1)]
  for k in 1..totals.size + 1 {
    share = Fraction(k).reciprocal() else panic("it's positive")
    values.push(alternating_sum(totals[..k], values).mul(share))
  }

  values
}

// The first `count` totals of that many numbers can be anything, if the numbers may be complex, but
// they decide the rest. Returns the first k whose p(k) isn't what they decide, or none.
pub fn first_impossible(totals: [Fraction], count: Size) -> Int? {
  if totals.size <= count { return none }

  // Every later elementary value has to be 0.
  elementary = elementary_of(totals[..count])
  for k in count + 1..totals.size + 1 {
    if not alternating_sum(totals[..k], elementary).is_zero() { return k }
  }

  none
}

// Takes p1 to p(k) and e0 to e(j), and returns e(j)*p(k-j) - e(j-1)*p(k-j+1) + … ± e0*p(k). If j is
// k - 1, that's k*e(k).
fn alternating_sum(totals: [Fraction], elementary: [Fraction]) -> Fraction {
  require elementary.size <= totals.size

  var sum = Fraction(0)
  for j, value in elementary { sum = value.mul(totals[totals.size - 1 - j]).sub(sum) }

  sum
}
