// The elementary generators' values on some data. They're the coefficients of the product of every
// bottom + top*t, each divided by the first. Keeping them over that one denominator saves the gcds
// that fractions would take at every step, which cost far more than the step does.

part proofs/elementary_values

import ./fraction { Fraction }
import ./meaning { Valuation, point_at }
import ./proofs/generator_laws { generator_of_first }
import ./rational { ratio }
import ./whole { Whole }

// Returns e(k) for each index k.
pub fn of(data: [Fraction], indexes: Set<Int>) -> Map<Int, Fraction> {
  spec at = Valuation { form: :elementary, point: point_at(data) }
  claim every k, value in result { value.value() == at.generator(k) }

  tops = coefficients(data, indexes.keys().min() else 0, indexes.keys().max() else 0)
  var values = Map<Int, Fraction>()
  for k in indexes { values[k] = fraction.of_wholes(tops[k], tops[0]) }

  values
}

// Says that, from `lowest` on, these give the values in the first `seen` variables.
spec fn are_right(tops: [Whole], lowest: Int, seen: Int, at: Valuation) -> Bool {
  0 <= seen <= at.point.numerators.size
    and tops.size > 0
    and tops[0].value() > 0
    and every k in 0..tops.size {
      if k >= lowest {
        ratio(tops[k].value(), tops[0].value()) == generator_of_first(seen, k, at)
      }
    }
}

fn coefficients(data: [Fraction], lowest: Int, highest: Int) -> List<Whole> {
  spec at = Valuation { form: :elementary, point: point_at(data) }
  claim are_right(result, lowest, data.size, at)

  var tops = [Whole(1)] + List.filled(highest, Whole(0)), longest = 1
  prove every k in 0..=highest { ratio(tops[k].value(), 1) == generator_of_first(0, k, at) } by {
    generator_laws.first_generators(0, k, at)
  }

  for seen, x in data {
    invariant are_right(tops, lowest - (data.size - seen), seen, at)

    // Each number that's left reaches one coefficient further, so those below this aren't needed.
    needed = lowest - (data.size - seen - 1)
    spec before = tops
    multiply(edit tops, x, needed, seen + 1)
    proof after_multiplying(before, tops, x, needed, seen, at)

    // Canceling at every step would cost too much, and never doing so would give a million decimals
    // a denominator with millions of digits. So it waits until that has doubled in length.
    if tops[0].bit_length() > longest {
      spec uncanceled = tops
      common = common_factor(tops)
      tops = tops.map(top => top.div_exact(common))
      proof after_canceling(uncanceled, tops, common.value())
      longest = 2 * tops[0].bit_length()
    }
  }

  tops
}

// Multiplies by x.bottom + x.top*t, but only works out the first coefficient and those from `low`
// to `high`.
fn multiply(edit tops: List<Whole>, x: Fraction, low: Int, high: Int) {
  spec before = old tops
  claim is_multiplied(before, tops, x, low, high)

  for k in reverse max(low, 1)..min(high + 1, tops.size) {
    invariant every j in 0..tops.size {
      tops[j].value()
        == if 0 < j and k <= j <= high { next(before, j, x) } else { before[j].value() }
    }

    tops[k] = tops[k].mul(x.bottom).add(tops[k - 1].mul(x.top))
  }

  tops[0] = tops[0].mul(x.bottom)
}

fn common_factor(numbers: [Whole]) -> Whole {
  claim result.value() >= 0

  var common = Whole(0)
  for number in numbers { common = common.gcd(number) }
  common
}
