// An equation should cost about as much as the one with whole coefficients and a leading 1 that you
// get by scaling its roots. A route that doesn't fails here by running past a test's limit.

import symmetric { Fraction, Polynomial, fractions, parse_written, power_sum }

fn squared_gap() -> Polynomial { parse_written("(x - y)^2", ["x", "y"]) }

fn starting_with_7(degree: Size) -> List<Fraction> {
  fractions(List.filled_by(degree + 1, i => if i == 0 { 7 } else { (5 * i * i + i) % 19 - 9 }))
}

// Returns an equation that starts with 1, and whose roots are `factor` times the given one's.
fn with_roots_times(equation: [Fraction], factor: Fraction) -> List<Fraction> {
  List.filled_by(equation.size, i => equation[i].div(equation[0]).mul(factor.pow(i)))
}

test "the discriminant of degree 40 that starts with 7" {
  equation = starting_with_7(40)
  expect equation[..6] == fractions([7, -3, -6, 1, -1, 7])

  discriminant = "{squared_gap().product_over_groups(equation).mul(Fraction(7).pow(78))}"
  expect discriminant.starts_with("-8524899758082625767")
  expect discriminant.size == 1 + 143 and not discriminant.has('/')
}

test "p3200 at the roots of an equation of degree 100 that starts with 7" {
  (equation, seven) = (starting_with_7(100), Fraction(7))
  expect power_sum(3200).evaluate_at_roots(equation)
    == power_sum(3200).evaluate_at_roots(with_roots_times(equation, seven)).div(seven.pow(3200))
}

test "an equation may start with a fraction" {
  equation = fractions([-1, 0, 1, 1]).map(c => c.div(Fraction(2)))
  expect squared_gap().equation_over_groups(equation) == fractions([1, -6, 9, 23])
}
