// An equation should cost about as much as the one with whole coefficients and a leading 1 that you
// get by scaling its roots.

import random
import symmetric { Fraction, fractions, parse, power_sum }
import ../examples { squared_gap, starting_with_7, with_roots_times }
import ../model

test "the discriminant of degree 40 that starts with 7" {
  equation = starting_with_7(40)
  expect equation[..6] == fractions([7, -3, -6, 1, -1, 7])

  discriminant = "{squared_gap().product_over_groups(equation).mul(Fraction(7).pow(78))}"
  expect discriminant.starts_with("-8524899758082625767")
  expect discriminant.size == 1 + 143 and not discriminant.has('/')
}

test "p3200 at the roots of an equation of degree 100 that starts with 7" {
  (equation, seven) = (starting_with_7(100), Fraction(7))
  expect power_sum(3200).evaluate_at_roots(equation)
    == power_sum(3200).evaluate_at_roots(with_roots_times(equation, seven)).div(seven.pow(3200))
}

test "an equation may start with a fraction" {
  equation = fractions([-1, 0, 1, 1]).map(c => c.div(Fraction(2)))
  expect squared_gap().equation_over_groups(equation) == fractions([1, -6, 9, 23])
}

type Equations = large_first | negative_first | gap_after_first | decimal_roots

// Returns an equation, and a factor that would make its coefficients whole.
fn Equations.draw(self, degree: Size) -> (List<Fraction>, Fraction) {
  var rng = random.new(u64(degree))
  numbers = List.filled_by(degree, _ => Fraction(rng.below(19) - 9))
  match self {
    :large_first => ([Fraction(1009)] + numbers, Fraction(1009))
    :negative_first => ([Fraction(-60)] + numbers, Fraction(60))
    :gap_after_first => (fractions([1009, 0]) + numbers[1..], Fraction(1009))
    :decimal_roots => (model.equation_with(numbers.map(n => n.div(Fraction(100)))), Fraction(100))
  }
}

test "no kind of equation makes a high degree slow at its roots" {
  (text, roots) = each(("p1500", 50), ("p25000", 12), ("m[700,500,300]", 50))
  (equation, factor) = each(Equations.all).draw(roots)
  formula = parse(text)
  expect formula.evaluate_at_roots(equation).mul(factor.pow(Size(formula.degree() else 0)))
    == formula.evaluate_at_roots(with_roots_times(equation, factor))
}

test "no kind of equation makes its groups slow" {
  (text, size, roots) = each(("m[200]", 1, 16), ("m[5,4]", 2, 12))
  (equation, factor) = each(Equations.all).draw(roots)
  formula = parse(text, size)
  of_values = factor.pow(Size(formula.degree() else 0))
  expect with_roots_times(formula.equation_over_groups(equation), of_values)
    == formula.equation_over_groups(with_roots_times(equation, factor))
}

test "fractions in a formula don't make its groups slow" {
  (equation, divisor) = (with_roots_times(starting_with_7(30), Fraction(7)), Fraction(1009).pow(5))
  divided = squared_gap().scale(Fraction(1).div(divisor))
  expect with_roots_times(divided.equation_over_groups(equation), divisor)
    == squared_gap().equation_over_groups(equation)
}

// Making these equations whole would take far longer than their answers do.
test "an equation isn't scaled where that would only make its numbers longer" {
  seventh = Fraction.ratio(1, 7)
  sparse = fractions([7] + List.filled(99, 0) + [-1])
  expect power_sum(20_000_000).evaluate_at_roots(sparse) == seventh.pow(200_000).mul(Fraction(100))

  // The roots are 1, and the hundredth roots of 1/7.
  shifted = fractions([7, -7] + List.filled(98, 0) + [-1, 1])
  expect power_sum(100_000).evaluate_at_roots(shifted)
    == seventh.pow(1000).mul(Fraction(100)).add(Fraction(1))

  long = List.filled_by(100_000, i => Fraction.ratio(1, i + 1))
  expect parse(each("p2", "m[2]")).evaluate_at_roots(long) == Fraction.ratio(-5, 12)
}

test "the highest exponents cost nothing where the answer is short" {
  most = symmetric.max_degree
  expect power_sum(most).evaluate_at_roots(fractions([7, 0, 7])) == Fraction(2)

  (sum, half) = (parse(each("e1^{most}", "p1^{most}")), Fraction.ratio(1, 2))
  expect sum.evaluate([half, half]) == Fraction(1)
  expect sum.evaluate_at_roots(model.equation_with([half, half])) == Fraction(1)
}
