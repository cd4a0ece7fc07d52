// A sum or a mean should never pay for the number of groups.

import symmetric { Form, Fraction, fractions, parse }
import ../examples { huge }

test "a sum over groups costs nothing for their number" (form: Form) {
  most = Size.largest()
  expect parse("e2", 2).to(form).sum_over_groups(most) == parse("e2", most).to(form)
  expect parse("e1", most - 1).to(form).sum_over_groups(most)
    == parse("{most - 1}*e1", most).to(form)
  expect parse("0", most / 2).to(form).sum_over_groups(most) == parse("0", most).to(form)
}

test "a sum over groups doesn't count them if each term is in just one" {
  expect parse("e{huge}", huge).sum_over_groups(2 * huge) == parse("e{huge}", 2 * huge)
}

test "a formula isn't converted for one group or for none" {
  high = parse(each("p1^{huge}", "e2^{huge}"), 5)
  expect high.sum_over_groups(5) == high and high.mean_over_groups(5) == high
  expect high.sum_over_groups(4).is_zero()

  // The roots are 1 and four zeros.
  equation = fractions([1, -1, 0, 0, 0, 0])
  expect high.product_over_groups(equation) == high.evaluate_at_roots(equation)
  expect high.product_over_groups(equation[..5]) == Fraction(1)
}

test "a mean over groups doesn't count them" (form: Form) {
  most = Size.largest()
  expect parse("e1", most / 2).to(form).mean_over_groups(most) == parse("e1/2", most).to(form)
  expect parse("7 + m[3] + m[2,1]", most / 2).to(form).mean_over_groups(most)
    == parse("7 + m[3]/2 + m[2,1]/2*{most / 2 - 1}/{most - 1}", most).to(form)
}

test "a mean over groups that leave few out costs nothing for a term's length" {
  expect parse("e{huge}", 4 * huge - 1).mean_over_groups(4 * huge) == parse("3/4*e{huge}", 4 * huge)
}
