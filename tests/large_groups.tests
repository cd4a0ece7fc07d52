// Groups that leave out a few roots should cost about what groups of those few do. A route that
// doesn't fails here by running past a test's limit.

import symmetric { Fraction, Polynomial, fractions, parse }
import ./model

test "the sums of 11 of the roots of x^13 - x - 1" {
  given = fractions([1] + List.filled(11, 0) + [-1, -1])
  equation = parse("e1", 11).equation_over_groups(given)
  expect equation == parse("-e1", 2).equation_over_groups(given)
  expect equation.size == 79 and equation[78] == Fraction(-1)
  expect equation[..14] == fractions([1] + List.filled(11, 0) + [2035, -4083])
}

fn listed_equation(formula: Polynomial, size: Int, roots: [Fraction]) -> List<Fraction> {
  listed = model.equation_with(model.values_on_groups(formula, size, roots))
  listed.map(coefficient => coefficient.div(listed[0]))
}

test "e2 of 12 of the roots 0, 0, 1, 2, … 12" {
  roots = fractions(List.filled_by(14, i => max(i - 1, 0)))
  equation = parse("e2", 12).equation_over_groups(model.equation_with(roots))
  expect equation == listed_equation(parse("e2", 12), 12, roots)
  expect equation[..3] == fractions([1, -179_322, 15_896_671_362])
}
