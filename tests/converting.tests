import symmetric { Form, Fraction, constant, elementary, monomial, parse, power_sum }
import ./model { Count, Sample, write_out }

expect "{monomial([3]).to(:elementary)}" == "e1^3 - 3*e1*e2 + 3*e3"
expect "{monomial([3]).with_variables(2).to(:elementary)}" == "e1^3 - 3*e1*e2"
expect "{elementary(2).mul(elementary(1)).to(:monomial)}" == "m[2,1] + 3*m[1,1,1]"
expect elementary(3).with_variables(2).is_zero()
expect "{elementary(0)}" == "1"

expect "{elementary(3).to(:power_sum)}" == "1/6*p1^3 - 1/2*p1*p2 + 1/3*p3"
expect "{power_sum(4).to(:elementary)}" == "e1^4 - 4*e1^2*e2 + 2*e2^2 + 4*e1*e3 - 4*e4"
expect "{monomial([2, 2]).to(:power_sum)}" == "1/2*p2^2 - 1/2*p4"
expect "{power_sum(2).mul(power_sum(1)).to(:monomial)}" == "m[3] + m[2,1]"
expect power_sum(0) fails :zeroth_power_sum

test "a power sum above the number of variables is rewritten, and not dropped" {
  expect "{power_sum(3).with_variables(2)}" == "-1/2*p1^3 + 3/2*p1*p2"
  expect "{power_sum(3).with_variables(2).to(:monomial)}" == "m[3]"
  expect "{power_sum(3).with_variables(1)}" == "p1^3"
  expect power_sum(3).with_variables(0).is_zero()
}

test "every small pattern means the same in every form" {
  (from, count) = (each(Form.all), each(0..=6))
  for pattern in model.patterns_up_to(6) {
    original = model.single(from, pattern)
    written = write_out(original, count)
    for to in Form.all {
      expect write_out(original.to(to), count) == written
      expect write_out(original.with_variables(count).to(to), count) == written
    }
  }
}

test "every pattern up to degree 8 comes back from every form" {
  from = each(Form.all)
  count = each(none, some(0), some(1), some(2), some(3), some(5))
  for pattern in model.patterns_up_to(8) {
    var original = model.single(from, pattern)
    if count is some(fixed) { original = original.with_variables(fixed) }
    for to in Form.all {
      converted = original.to(to)
      expect converted.form == to and converted.variable_count == count
      expect converted.to(from) == original
    }
  }
}

test "any route between forms ends at the same terms" (
  sample: Sample,
  via: Form,
  to: Form,
  count: Count,
) {
  original = sample.polynomial()
  expect original.to(via).to(to) == original.to(to)
  expect original.to(via).to(to).to(original.form) == original
  expect original.to(via).with_variables(count).to(to) == original.with_variables(count).to(to)
}

test "a result is in the form of the left side, unless that's a constant" {
  expect "{elementary(2).add(monomial([2]))}" == "e1^2 - e2"
  expect "{monomial([2]).add(elementary(2))}" == "m[2] + m[1,1]"
  expect "{constant(Fraction(2)).mul(elementary(2))}" == "2*e2"
  expect elementary(0).add(constant(Fraction(2))).form == :elementary
}

test "equivalence sees through forms" {
  expect elementary(2) != monomial([1, 1]) and elementary(2).is_equivalent(monomial([1, 1]))
  expect not elementary(2).is_equivalent(monomial([2]))
}

test "polynomials that differ by any one term aren't equivalent" {
  expect not parse("e1").is_equivalent(parse("e1 + 1"))

  (left, right) = (each(Form.all), each(Form.all))
  base = parse("m[2,1] - m[1]/2 + 3")
  for pattern in model.patterns_up_to(3) {
    other = base.add(monomial(pattern)).to(right)
    expect not base.to(left).is_equivalent(other)

    // In two variables, a term that needs three makes no difference.
    expect base.to(left).with_variables(2).is_equivalent(other) == (pattern.size > 2)
  }
}

test "equivalence refuses two different numbers of variables" {
  expect parse("e1", 2).is_equivalent(parse("e1", 3)) fails :variable_counts_differ(2, 3)
}

test "a long pattern with a short answer converts at once" {
  expect "{monomial([2] + List.filled(998, 1)).to(:elementary)}" == "e1*e999 - 1000*e1000"
}
