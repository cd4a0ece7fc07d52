import random
import symmetric { Form, Fraction, Polynomial, fractions, parse, parse_written }
import ./draw { Range }
import ./examples { squared_gap }
import ./model { Count, Data, Sample }

// Returns x^degree - 1.
fn roots_of_one(degree: Int) -> List<Fraction> {
  fractions([1] + List.filled(degree - 1, 0) + [-1])
}

fn expect_values(formula: Polynomial, given: [Int], equation: Str, product: Str) {
  for form in Form.all {
    expect "{formula.to(form).equation_over_groups(fractions(given))}" == equation
    expect "{formula.to(form).product_over_groups(fractions(given))}" == product
  }
}

test "the roots may be complex" {
  expect_values(parse_written("x^2", ["x"]), [1, 0, -1, -1], "[1, -2, 1, -1]", "1")
  expect_values(squared_gap(), [1, 0, -1, -1], "[1, -6, 9, 23]", "-23")
  expect_values(squared_gap(), [2, 3, 5], "[1, 31/4]", "-31/4")
}

test "repeated roots are separate members, and equal values and zeros are kept" {
  expect_values(parse_written("x + y", ["x", "y"]), [2, -8, 10, -4], "[1, -8, 21, -18]", "18")
  expect_values(squared_gap(), [2, -8, 10, -4], "[1, -2, 1, 0]", "0")
  expect_values(parse("0", 2), [2, -8, 10, -4], "[1, 0, 0, 0]", "0")
}

test "there may be no groups, or just the empty one" {
  expect_values(parse_written("x*y", ["x", "y"]), [2, -6], "[1]", "1")
  expect_values(parse("5", 1), [3], "[1]", "1")
  expect_values(parse("5", 0), [3], "[1, -5]", "5")
  expect_values(parse("5", 0), [1, 0, -1, -1], "[1, -5]", "5")
}

test "a constant is the value on every group" {
  expect_values(
    parse("2", 2),
    [1, 0, 0, 0, -1, -1],
    "[1, -20, 180, -960, 3360, -8064, 13440, -15360, 11520, -5120, 1024]",
    "1024",
  )
}

// The roots are i, -i, 1/2 and 3.
test "a formula may have a constant term, on an equation that doesn't start with 1" {
  expect_values(
    parse("p2 + 1", 3),
    [2, -7, 5, -7, 3],
    "[1, -103/4, 3419/16, -32597/64, -4107/8]",
    "-4107/8",
  )
}

// The roots are i, -i, 1/2, 3 and 0.
test "a group's product is 0 if it has a root of 0" {
  expect_values(
    parse("e3", 3),
    [2, -7, 5, -7, 3, 0],
    "[1, -7/2, 15/4, -63/8, 27/8, 0, 0, 0, 0, 0, 0]",
    "0",
  )
}

// The roots are 0, 0, 1, 1, -1, -1 and 2.
test "a formula may have several powers of a group's product" {
  formula = parse("e4^2 - e4 + 1", 4).to(each(Form.all))
  given = fractions([1, -2, -2, 4, 1, -2, 0, 0])
  equation = formula.equation_over_groups(given)
  expect equation.size == 36 and equation[..4] == fractions([1, -51, 1227, -18_617])
  expect formula.product_over_groups(given) == Fraction(441)
}

// The roots are -1, 0, 1 and 2.
test "a formula that's 0 on 0, 1, 2 needn't depend only on a group's product" {
  formula = parse("3*p2 - 5*p1", 3)
  expect formula.to(each(Form.all)).evaluate(fractions([0, 1, 2])) == Fraction(0)
  expect_values(formula, [1, -2, -1, 2, 0], "[1, -24, 188, -480, 0]", "0")
}

test "the equation of the values can be passed on" {
  squares = parse("p1^2", 1).equation_over_groups(fractions([1, 0, -1, -1]))
  expect parse("p50").evaluate_at_roots(squares) == Fraction(1_630_580_875_002)
  expect parse("p1^2", 1).equation_over_groups(squares) == fractions([1, -2, -3, -1])
}

test "an equation of degree 20 has 190 squared gaps" {
  given = fractions([1] + List.filled(18, 0) + [-1, -1])
  equation = squared_gap().equation_over_groups(given)
  expect equation.size == 191
  expect "{equation[190]}" == "-106836019655660313589123979"
  expect squared_gap().product_over_groups(given) == equation[190]
}

test "the size of a group has to be fixed" {
  open = parse(each("p2", "5", "0"))
  expect open.equation_over_groups(fractions([1, 0, -1])) fails :open_group_size
  expect open.product_over_groups(fractions([1, 0, -1])) fails :open_group_size
}

test "an equation needs a leading coefficient" {
  given = fractions([0, 1, 2][..each(0..=3)])
  sum = parse_written("x + y", ["x", "y"])
  expect sum.equation_over_groups(given) fails :no_leading_coefficient
  expect sum.product_over_groups(given) fails :no_leading_coefficient
}

test "more than 2^56 groups are refused" {
  expect parse("e1", 50).equation_over_groups(roots_of_one(100)) fails :degree_too_large
  expect parse("e1", 50).product_over_groups(roots_of_one(100)) fails :degree_too_large

  // There are 0.82 * 2^56 groups of 29 among 59, and 1.64 * 2^56 of 30 among 60.
  expect parse("-1", 29).product_over_groups(roots_of_one(59)) == Fraction(1)
  expect parse("-1", 30).product_over_groups(roots_of_one(60)) fails :degree_too_large
}

test "an open size is refused before a leading zero, and that before too many groups" {
  expect parse("p2").equation_over_groups(fractions([0, 1, 2])) fails :open_group_size
  expect parse("p2").product_over_groups(fractions([0, 1, 2])) fails :open_group_size

  given = [Fraction(0)] + roots_of_one(100)
  expect parse("e1", 50).equation_over_groups(given) fails :no_leading_coefficient
  expect parse("e1", 50).product_over_groups(given) fails :no_leading_coefficient
}

fn expect_as_listed(open: Polynomial, size: Size, roots: [Fraction]) {
  formula = open.with_variables(size)
  values = model.values_on_groups(formula, size, roots)
  given = model.equation_with(roots)
  expect formula.equation_over_groups(given) == model.monic_equation_with(values)

  var product = Fraction(1)
  for value in values { product = product.mul(value) }
  expect formula.product_over_groups(given) == product
}

test "every small pattern gives what listing the groups does" {
  // The roots have a tie, a zero and both signs.
  roots = [Fraction(3), Fraction.ratio(-1, 2), Fraction(3), Fraction(0), Fraction.ratio(5, 7)]
  (form, size, members) = (each(Form.all), each(0..=5), each(0..=5))
  for pattern in model.patterns_up_to(3) {
    expect_as_listed(model.single(form, pattern), size, roots[..members])
  }
}

test "any formula gives what listing the groups does" (sample: Sample, size: Count, data: Data) {
  set_time_limit(120s)
  expect_as_listed(sample.polynomial(), size, data.map(number => number.fraction()))
}

// These are drawn from a seed, so that most are long enough for their powers to be reduced.
test "long formulas give what listing the groups does" (seed: u64, form: Form) {
  set_time_limit(120s)
  var rng = random.new(seed)
  formula = draw.polynomial(edit rng, form, term_count: 6, degree: 4)
  (size, members) = (rng.below(4) + 1, rng.below(2) + 5)
  expect_as_listed(formula, size, draw.fractions(edit rng, members, Range { top: 4, bottom: 2 }))
}

test "a formula may have the highest degree, though its powers' degrees are higher" {
  top: Int = symmetric.max_degree
  (pattern, size) = each(([top, 0], 1), ([top - 1, 1], 2), ([top / 2, top / 2], 3))
  expect_as_listed(symmetric.monomial(pattern), size, fractions([1, -1, 0, -1, 1]))

  // Raising the seventh roots of 1 to a power of 2 only shuffles them.
  expect parse("m[{top}]", 1).equation_over_groups(roots_of_one(7)) == roots_of_one(7)
}
