import symmetric { Form, Fraction, Term, constant, monomial, parse }

test "a pattern's order and zeros don't matter" {
  expect monomial([1, 0, 2]) == monomial([2, 1])
  expect monomial([0, 0]) == constant(Fraction(1))
  expect monomial([2, 1]).coefficient([1, 2]) == Fraction(1)
  expect monomial([2, 1]).coefficient([3]) == Fraction(0)
}

test "terms are listed and printed with the highest first" {
  sum = constant(Fraction(7))
    .sub(monomial([3]))
    .add(monomial([1, 2]).scale(Fraction.ratio(3, 2)))
    .sub(monomial([1]).scale(Fraction(2)))
  expect "{sum}" == "-m[3] + 3/2*m[2,1] - 2*m[1] + 7"
  expect sum.terms()[1] == Term { pattern: [2, 1], coefficient: Fraction.ratio(3, 2) }
  expect symmetric.from_terms(:monomial, sum.terms()) == sum
  expect sum.degree() == 3
  expect "{sum.sub(sum)}" == "0" and sum.sub(sum).is_zero() and sum.sub(sum).degree() is none
}

test "bad exponents are refused" {
  expect monomial([2, -1]) fails :negative_exponent(-1)
  expect monomial([symmetric.max_degree]).degree() == 1 << 56
  expect monomial([symmetric.max_degree, 1]) fails :degree_too_large
  expect monomial([1, Int.max_value()]) fails :degree_too_large
}

test "fixing the number of variables drops the terms that need more" {
  sum = monomial([1, 1, 1]).add(monomial([5, 4])).add(monomial([9])).add(constant(Fraction(2)))
  expect "{sum.with_variables(3)}" == "m[9] + m[5,4] + m[1,1,1] + 2"
  expect "{sum.with_variables(2)}" == "m[9] + m[5,4] + 2"
  expect "{sum.with_variables(0)}" == "2"
  expect sum.with_variables(3).with_variables(1) == sum.with_variables(1)
  expect sum.with_variables(2).with_variables(3) fails :variable_counts_differ(2, 3)
}

test "a sum takes the fixed number of variables, and refuses two different ones" {
  in_two = monomial([1]).with_variables(2)
  expect in_two.add(monomial([1, 1, 1])) == in_two
  expect monomial([1, 1, 1]).add(in_two) == in_two
  expect in_two.add(monomial([1]).with_variables(3)) fails :variable_counts_differ(2, 3)
}

test "lowering a fixed number of variables rewrites the terms" {
  expect parse("e3", 3).with_variables(2).is_zero()
  expect "{parse("p3", 3).with_variables(2)}" == "-1/2*p1^3 + 3/2*p1*p2"

  open = parse("m[3,2] - 2*m[2,1,1] + m[1,1,1,1] + 5").to(each(Form.all))
  for high in 0..=5 {
    for low in 0..=high {
      expect open.with_variables(high).with_variables(low) == open.with_variables(low)
    }
  }
}

test "scaling keeps the form and the number of variables" {
  form = each(Form.all)
  sum = parse("m[1]", 2).to(form)
  expect sum.scale(Fraction(2)) == parse("2*m[1]", 2).to(form)
  expect sum.scale(Fraction(0)) == parse("0", 2).to(form)
  expect sum.neg() == parse("-m[1]", 2).to(form)
  expect monomial([1]).sub(sum).variable_count == 2
}

test "looking up a coefficient checks the pattern as building a term does" {
  expect parse("3*m[2]").coefficient([2, 0]) == Fraction(3)
  expect parse("3*e2").coefficient([2, 0]) == Fraction(3)
  expect parse("3*p2").coefficient([2]) == Fraction(3)
  expect parse("3*p2").coefficient([2, 0]) fails :zeroth_power_sum
  for form in Form.all {
    expect parse("1").to(form).coefficient([-1]) fails :negative_exponent(-1)
    expect parse("1").to(form).coefficient([symmetric.max_degree, 1]) fails :degree_too_large
  }
}
