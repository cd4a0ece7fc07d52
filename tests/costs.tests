// Calls whose answers are short, but which a careless route would take hours to reach. Such a route
// fails here by running past the limit on a test's steps.

import symmetric { Fraction, fractions, parse }

test "a term that needs too many variables is dropped before it's converted" {
  in_twenty = parse("p1", 20)
  expect in_twenty.add(parse("e20^4*e21")) == in_twenty
}

test "a term that needs too many roots is dropped before it's evaluated" {
  expect parse("e1^1000000000000*e3").evaluate_at_roots(fractions([1, -3, 2])) == Fraction(0)
}
