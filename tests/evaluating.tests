import symmetric {
  Form, Fraction, Polynomial, constant, elementary, fractions, monomial, power_sum,
}
import ./model { Data, Sample }

expect monomial([2, 1]).evaluate(fractions([1, 2, 3])) == Fraction(48)
expect elementary(2).evaluate(fractions([1, 2, 3])) == Fraction(11)
expect power_sum(2).evaluate(fractions([1, 2, 3])) == Fraction(14)

fn expect_written_out_value(polynomial: Polynomial, data: [Fraction]) {
  expected = model.value(model.write_out(polynomial, data.size), data)
  expect model.value_at(polynomial, data) == expected
  totals = model.totals(data, polynomial.degree() else 0)
  for form in Form.all {
    for version in [polynomial.to(form), polynomial.with_variables(data.size).to(form)] {
      expect version.evaluate(data) == expected
      expect version.evaluate_from_totals(totals) == expected
      expect version.evaluate_at_roots(model.equation_with(data)) == expected
    }
  }
}

test "every small pattern has its written-out value in every form" {
  // The data has a tie, a zero and both signs.
  data = [Fraction(3), Fraction.ratio(-1, 2), Fraction(3), Fraction(0), Fraction.ratio(5, 7)]
  (form, count) = (each(Form.all), each(0..=5))
  for pattern in model.patterns_up_to(6) {
    expect_written_out_value(model.single(form, pattern), data[..count])
  }
}

test "any polynomial has its written-out value in every form" (sample: Sample, data: Data) {
  expect_written_out_value(sample.polynomial(), data.map(number => number.fraction()))
}

test "a fixed number of variables needs that much data" {
  in_two = power_sum(1).with_variables(2)
  expect in_two.evaluate(fractions([1, 2, 3])) fails :variable_counts_differ(2, 3)
  expect in_two.evaluate([]) fails :variable_counts_differ(2, 0)
}

test "the largest degree can be evaluated where its value is small" {
  signs = fractions([1, -1, 0, -1])
  expect power_sum(symmetric.max_degree).evaluate(signs) == Fraction(3)
  expect monomial([symmetric.max_degree - 1]).evaluate(signs) == Fraction(-1)
  expect elementary(symmetric.max_degree).evaluate(signs) == Fraction(0)
}

test "roots may be irrational or complex" {
  golden = fractions([1, -1, -1])
  expect "{power_sum(100).evaluate_at_roots(golden)}" == "792070839848372253127"  // A Lucas number.

  // The powers of the fifth roots of 1 cancel, except for every fifth.
  unity = fractions([1, 0, 0, 0, 0, -1])
  expect power_sum(5.pow(20)).evaluate_at_roots(unity) == Fraction(5)
  expect power_sum(symmetric.max_degree).evaluate_at_roots(unity) == Fraction(0)
}

test "low and high power sums of roots agree with those of the data" {
  data = [Fraction(2), Fraction.ratio(-1, 3), Fraction(0), Fraction(2)][..each(0..=4)].list()
  for k in 1..=140 {
    expect power_sum(k).evaluate_at_roots(model.equation_with(data)) == power_sum(k).evaluate(data)
  }

  mixed = monomial([200, 150, 3])
  expect mixed.evaluate_at_roots(model.equation_with(data)) == mixed.evaluate(data)
}

test "an equation needs a leading coefficient, and the right degree" {
  expect power_sum(1).evaluate_at_roots([]) fails :no_leading_coefficient
  expect power_sum(1).evaluate_at_roots(fractions([0, 1, 2])) fails :no_leading_coefficient
  expect power_sum(1)
    .with_variables(3)
    .evaluate_at_roots(fractions([1, 2, 3])) fails :variable_counts_differ(3, 2)
  expect power_sum(1)
    .with_variables(1)
    .evaluate_at_roots(fractions([1, 2, 3])) fails :variable_counts_differ(1, 2)
}
