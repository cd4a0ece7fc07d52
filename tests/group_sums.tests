import symmetric { Form, Fraction, Polynomial, fractions, parse, parse_written }
import ./examples { half_squared_gap }
import ./model { Count, Sample, write_out }

test "a sum over pairs is an ordinary polynomial" {
  sum = half_squared_gap().sum_over_groups(4)
  expect "{sum}" == "3/2*m[2] - m[1,1]" and sum.variable_count == 4
  expect sum.evaluate(fractions([1, 2, 2, 7])) == Fraction(44)
  expect sum.evaluate(fractions([1, 2, 2])) fails :variable_counts_differ(4, 3)
  expect half_squared_gap().sum_over_groups(2) == half_squared_gap()
}

test "the mean over pairs is the variance" {
  mean = half_squared_gap().mean_over_groups(4)
  expect "{mean}" == "1/4*m[2] - 1/6*m[1,1]" and mean.variable_count == 4
  expect mean.evaluate(fractions([1, 2, 2, 7])) == Fraction.ratio(22, 3)
  expect mean.evaluate(fractions([1, 2, 2])) fails :variable_counts_differ(4, 3)
  expect half_squared_gap().mean_over_groups(2) == half_squared_gap()

  of_a_million = half_squared_gap().to(:power_sum).mean_over_groups(1_000_000)
  expect "{of_a_million}" == "-1/999999000000*p1^2 + 1/999999*p2"
}

test "the mean over triples estimates the third cumulant" {
  formula = parse_written("(2*x - y - z)*(2*y - x - z)*(2*z - x - y)/6", ["x", "y", "z"])
  mean = formula.to(each(Form.all)).mean_over_groups(4)
  expect mean.evaluate(fractions([1, 2, 2, 7])) == Fraction(36)
}

test "a constant is counted once for each group" {
  expect parse("5", 2).sum_over_groups(4) == parse("30", 4)
  expect parse("5", 2).mean_over_groups(4) == parse("5", 4)
  expect parse("5", 0).sum_over_groups(4) == parse("5", 4)
  expect parse("5", 0).sum_over_groups(0) == parse("5", 0)
}

test "with no groups the sum is zero, and the mean is refused" {
  formula = parse_written("x*y", ["x", "y"])
  expect formula.sum_over_groups(1) == parse("0", 1)
  expect formula.mean_over_groups(1) fails :no_groups(2, 1)
}

test "power sums above the number of members are rewritten" {
  expect "{parse("p1^3", 1).sum_over_groups(2)}" == "-1/2*p1^3 + 3/2*p1*p2"
  expect "{parse("p1^3", 1).mean_over_groups(2)}" == "-1/4*p1^3 + 3/4*p1*p2"
  expect "{parse("p1^3", 1).sum_over_groups(3)}" == "p3"
}

test "the size of a group has to be fixed" {
  open = parse(each("p2", "5", "0"))
  expect open.sum_over_groups(4) fails :open_group_size
  expect open.mean_over_groups(4) fails :open_group_size
}

fn expect_as_listed(open: Polynomial, size: Size, members: Size) {
  formula = open.with_variables(size)
  listed = model.sum_over_groups(formula, size, members)
  sum = formula.sum_over_groups(members)
  expect sum.form == formula.form and sum.variable_count == members and model.is_tidy(sum)
  expect write_out(sum, members) == listed

  count = model.groups(size, members).size
  if count == 0 {
    expect formula.mean_over_groups(members) fails :no_groups(_, _)
  } else {
    expect formula.mean_over_groups(members) == sum.scale(Fraction.ratio(1, count))
  }
}

test "every small pattern gives what listing the groups does" {
  (form, size, members) = (each(Form.all), each(0..=5), each(0..=6))
  for pattern in model.patterns_up_to(5) {
    expect_as_listed(model.single(form, pattern), size, members)
  }
}

test "any formula gives what listing the groups does" (
  sample: Sample,
  size: Count,
  members: Count,
) {
  set_time_limit(120s)
  expect_as_listed(sample.polynomial(), size, members)
}
