// Calls whose answers are short, but which a careless route would take hours to reach. Such a route
// fails here by running past a test's limit.

import symmetric { Form, Fraction, elementary, fractions, monomial, parse }
import ./model { Data, Part, Sample }

// No call can take this many steps, or build a number with this many digits.
const huge = 1_000_000_000_000

test "a term that needs too many variables is dropped before it's converted" {
  in_twenty = parse("p1", 20)
  expect in_twenty.add(parse("e20^4*e21")) == in_twenty
}

test "a term that needs too many roots is dropped before it's evaluated" {
  expect parse("e1^1000000000000*e3").evaluate_at_roots(fractions([1, -3, 2])) == Fraction(0)
}

test "no call pays for a term that needs too many variables" (
  sample: Sample,
  numbers: Data,
  k: Part,
  form: Form,
) {
  data = numbers.map(number => number.fraction())
  too_long = if each(true, false) {
    elementary(k).pow(huge).mul(elementary(data.size + 1))
  } else {
    monomial([huge] + List.filled(data.size, Int(k)))
  }

  plain = sample.polynomial().to(too_long.form)
  padded = plain.add(too_long)
  fixed = plain.with_variables(data.size).to(form)
  expect padded.with_variables(data.size).to(form) == fixed
  expect fixed.sub(padded).is_zero() and padded.sub(fixed).is_zero()
  expect fixed.mul(too_long).is_zero() and too_long.mul(fixed).is_zero()
  expect fixed.is_equivalent(padded) and padded.is_equivalent(fixed)
  expect padded.evaluate(data) == plain.evaluate(data)
  expect padded.evaluate_at_roots(model.equation_with(data)) == plain.evaluate(data)
}

test "power sums that fit aren't rewritten when the number of variables is fixed" {
  expect parse("p1^{huge}").with_variables(5) == parse("p1^{huge}", 5)
}

test "no call pays for fixing the number of variables if every term fits" (
  sample: Sample,
  k: Part,
) {
  high = if sample.form == :monomial {
    monomial([huge, k])
  } else {
    model.single(sample.form, [k]).pow(huge)
  }

  // A sample has at most three parts, and none is above 3.
  count = each(3, 4, Size.largest())
  open = high.add(sample.polynomial())
  fixed = open.with_variables(count)
  expect "{fixed}" == "{open}"
  expect fixed.sub(open).is_zero() and open.is_equivalent(fixed)
  expect open.mul(parse("1", count)) == fixed
}

test "a sum over groups costs nothing for their number" (form: Form) {
  most = Size.largest()
  expect parse("e2", 2).to(form).sum_over_groups(most) == parse("e2", most).to(form)
  expect parse("e1", most - 1).to(form).sum_over_groups(most)
    == parse("{most - 1}*e1", most).to(form)
  expect parse("0", most / 2).to(form).sum_over_groups(most) == parse("0", most).to(form)
}

test "a sum over groups doesn't count them if each term is in just one" {
  expect parse("e{huge}", huge).sum_over_groups(2 * huge) == parse("e{huge}", 2 * huge)
}

test "a formula isn't converted for one group or for none" {
  high = parse(each("p1^{huge}", "e2^{huge}"), 5)
  expect high.sum_over_groups(5) == high and high.mean_over_groups(5) == high
  expect high.sum_over_groups(4).is_zero()

  // The roots are 1 and four zeros.
  equation = fractions([1, -1, 0, 0, 0, 0])
  expect high.product_over_groups(equation) == high.evaluate_at_roots(equation)
  expect high.product_over_groups(equation[..5]) == Fraction(1)
}

test "a mean over groups doesn't count them" (form: Form) {
  most = Size.largest()
  expect parse("e1", most / 2).to(form).mean_over_groups(most) == parse("e1/2", most).to(form)
  expect parse("7 + m[3] + m[2,1]", most / 2).to(form).mean_over_groups(most)
    == parse("7 + m[3]/2 + m[2,1]/2*{most / 2 - 1}/{most - 1}", most).to(form)
}

test "a mean over groups that leave few out costs nothing for a term's length" {
  expect parse("e{huge}", 4 * huge - 1).mean_over_groups(4 * huge) == parse("3/4*e{huge}", 4 * huge)
}

test "too few totals are refused before anything is worked out" {
  high = parse(each("p1^{huge}", "e2^{huge / 2}", "m[{huge}]"), each(none, some(2)))
  expect high.evaluate_from_totals(fractions([3, 5])) fails :too_few_totals(huge, 2)
}

// The members are all 1, so every group's product is 1. In power sums, e200 has trillions of terms.
test "evaluating from totals costs nothing for the members, and converts nothing" {
  members = each(200, huge, Size.largest())
  mean = parse("e200", 200).to(each(:elementary, :monomial)).mean_over_groups(members)
  expect mean.evaluate_from_totals(List.filled(200, Fraction(members))) == Fraction(1)
}
