import symmetric { Fraction, Term, constant, monomial }

test "a pattern's order and zeros don't matter" {
  expect monomial([1, 0, 2]) == monomial([2, 1])
  expect monomial([0, 0]) == constant(Fraction(1))
  expect monomial([2, 1]).coefficient([1, 2]) == Fraction(1)
  expect monomial([2, 1]).coefficient([3]) == Fraction(0)
}

test "terms are listed and printed with the highest first" {
  sum = constant(Fraction(7))
    .sub(monomial([3]))
    .add(monomial([1, 2]).scale(Fraction.ratio(3, 2)))
    .sub(monomial([1]).scale(Fraction(2)))
  expect "{sum}" == "-m[3] + 3/2*m[2,1] - 2*m[1] + 7"
  expect sum.terms()[1] == Term { pattern: [2, 1], coefficient: Fraction.ratio(3, 2) }
  expect symmetric.from_terms(:monomial, sum.terms()) == sum
  expect sum.degree() == 3
  expect "{sum.sub(sum)}" == "0" and sum.sub(sum).is_zero() and sum.sub(sum).degree() is none
}

test "bad exponents are refused" {
  expect monomial([2, -1]) fails :negative_exponent(-1)
  expect monomial([symmetric.max_degree]).degree() == 1 << 56
  expect monomial([symmetric.max_degree, 1]) fails :degree_too_large
  expect monomial([1, Int.max_value()]) fails :degree_too_large
}

test "fixing the number of variables drops the terms that need more" {
  sum = monomial([1, 1, 1]).add(monomial([5, 4])).add(monomial([9])).add(constant(Fraction(2)))
  expect "{sum.with_variables(3)}" == "m[9] + m[5,4] + m[1,1,1] + 2"
  expect "{sum.with_variables(2)}" == "m[9] + m[5,4] + 2"
  expect "{sum.with_variables(0)}" == "2"
  expect sum.with_variables(3).with_variables(1) == sum.with_variables(1)
  expect sum.with_variables(2).with_variables(3) fails :variable_counts_differ(2, 3)
}

test "a sum takes the fixed number of variables, and refuses two different ones" {
  in_two = monomial([1]).with_variables(2)
  expect in_two.add(monomial([1, 1, 1])) == in_two
  expect monomial([1, 1, 1]).add(in_two) == in_two
  expect in_two.add(monomial([1]).with_variables(3)) fails :variable_counts_differ(2, 3)
}
