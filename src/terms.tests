test "like terms are collected, and those that cancel vanish" {
  var terms = Terms.of(Pattern.of([2, 1]))
  terms.add_term(Pattern.of([1]), Fraction(5))
  terms.add_term(Pattern.of([1, 2]), Fraction(2))
  expect terms.coefficient(Pattern.of([2, 1])) == Fraction(3) and terms.degree() == 3

  terms.add_scaled(Terms.of(Pattern.of([2, 1])), Fraction(-3))
  expect terms == Terms.single(Pattern.of([1]), Fraction(5)) and terms.degree() == 1
  expect terms.scaled(Fraction(0)) == Terms.zero() and Terms.zero().degree() is none
}

test "denominators are cleared by their least common multiple" {
  var terms = Terms.single(Pattern.of([2]), Fraction.ratio(-3, 4))
  terms.add_term(Pattern.empty(), Fraction.ratio(5, 6))
  expect terms.without_denominators() == (terms.scaled(Fraction(12)), Fraction.ratio(1, 12))
  expect Terms.zero().without_denominators() == (Terms.zero(), Fraction(1))
}
