// Fixing the number of variables should cost nothing for a term that it drops, or for one that
// already fits.

import symmetric { Form, Fraction, elementary, fractions, monomial, parse }
import ../examples { huge }
import ../model { Data, Part, Sample }

test "a term that needs too many variables is dropped before it's converted" {
  in_twenty = parse("p1", 20)
  expect in_twenty.add(parse("e20^4*e21")) == in_twenty
}

test "a term that needs too many roots is dropped before it's evaluated" {
  expect parse("e1^1000000000000*e3").evaluate_at_roots(fractions([1, -3, 2])) == Fraction(0)
}

test "no call pays for a term that needs too many variables" (
  sample: Sample,
  numbers: Data,
  k: Part,
  form: Form,
) {
  data = numbers.map(number => number.fraction())
  too_long = if each(true, false) {
    elementary(k).pow(huge).mul(elementary(data.size + 1))
  } else {
    monomial([huge] + List.filled(data.size, Int(k)))
  }

  plain = sample.polynomial().to(too_long.form)
  padded = plain.add(too_long)
  fixed = plain.with_variables(data.size).to(form)
  expect padded.with_variables(data.size).to(form) == fixed
  expect fixed.sub(padded).is_zero() and padded.sub(fixed).is_zero()
  expect fixed.mul(too_long).is_zero() and too_long.mul(fixed).is_zero()
  expect fixed.is_equivalent(padded) and padded.is_equivalent(fixed)
  expect padded.evaluate(data) == plain.evaluate(data)
  expect padded.evaluate_at_roots(model.equation_with(data)) == plain.evaluate(data)
}

test "power sums that fit aren't rewritten when the number of variables is fixed" {
  expect parse("p1^{huge}").with_variables(5) == parse("p1^{huge}", 5)
}

test "no call pays for fixing the number of variables if every term fits" (
  sample: Sample,
  k: Part,
) {
  high = if sample.form == :monomial {
    monomial([huge, k])
  } else {
    model.single(sample.form, [k]).pow(huge)
  }

  // A sample has at most three parts, and none is above 3.
  count = each(3, 4, Size.largest())
  open = high.add(sample.polynomial())
  fixed = open.with_variables(count)
  expect "{fixed}" == "{open}"
  expect fixed.sub(open).is_zero() and open.is_equivalent(fixed)
  expect open.mul(parse("1", count)) == fixed
}
