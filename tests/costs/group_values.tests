// Groups that leave out a few roots should cost about what groups of those few do.

import random
import symmetric { Form, Fraction, Polynomial, fractions, parse }
import ../draw { Range }
import ../model

test "the sums of 11 of the roots of x^13 - x - 1" {
  given = fractions([1] + List.filled(11, 0) + [-1, -1])
  equation = parse("e1", 11).equation_over_groups(given)
  expect equation == parse("-e1", 2).equation_over_groups(given)
  expect equation.size == 79 and equation[78] == Fraction(-1)
  expect equation[..14] == fractions([1] + List.filled(11, 0) + [2035, -4083])
}

fn listed_equation(formula: Polynomial, size: Int, roots: [Fraction]) -> List<Fraction> {
  model.monic_equation_with(model.values_on_groups(formula, size, roots))
}

test "e2 of 12 of the roots 0, 0, 1, 2, … 12" {
  roots = fractions(List.filled_by(14, i => max(i - 1, 0)))
  equation = parse("e2", 12).equation_over_groups(model.equation_with(roots))
  expect equation == listed_equation(parse("e2", 12), 12, roots)
  expect equation[..3] == fractions([1, -179_322, 15_896_671_362])
}

test "no formula is slow on groups that leave out one or two roots" (seed: u64, form: Form) {
  var rng = random.new(seed)
  open = draw.polynomial(edit rng, form, term_count: 3, degree: 6)
  size = rng.below(2) + 9
  formula = open.with_variables(size)

  // The roots have ties, both signs and sometimes zeros.
  roots = draw.fractions(edit rng, 11, Range { top: 6, bottom: 2 })
  expect formula.equation_over_groups(model.equation_with(roots))
    == listed_equation(formula, size, roots)
}

test "a term may need nearly every member of a large group" {
  (text, form) =
    (each("e8", "e9", "-2/3*e9^2", "e9^2 - e9/2 + 3", "e9 + e1", "e1*e9"), each(Form.all))
  formula = parse(text, 9)

  // Up to three of the roots are 0.
  (members, zeros) = (each(10, 11), each(0, 1, 3))
  roots = List.filled_by(members, at => Fraction.ratio(if at < zeros { 0 } else { 2 * at - 9 }, 2))
  expect formula.to(form).equation_over_groups(model.equation_with(roots))
    == listed_equation(formula, 9, roots)
}

test "the product of all but two of many roots isn't slow" {
  roots = fractions([2, 3, 2] + List.filled(44, -1) + [each(-1, 0)])
  var values = List<Fraction>()
  for second in 0..48 {
    for first in 0..second {
      var product = Fraction(1)
      for at, root in roots {
        if at != first and at != second { product = product.mul(root) }
      }

      values.push(product)
    }
  }

  expect parse("e46", 46).equation_over_groups(model.equation_with(roots))
    == model.monic_equation_with(values)
}

// The product of all 30 roots is c, and each is in 406 of the 435 groups.
test "the product of all but two roots isn't slow if the product of them all is long" {
  c = Fraction(10).pow(100)
  given = fractions([1] + List.filled(28, 0) + [1]) + [c]
  expect parse("e28", 28).product_over_groups(given) == c.pow(406)
}

// In the five roots that it leaves out, this formula's powers would have thousands of terms.
test "the product of a group's members stays quick when it leaves out many" {
  roots = fractions([1, -1, 2, -2, 1, 3, -1, 1, 2, -1, 1, -3])
  expect parse("e7", 7).to(each(Form.all)).equation_over_groups(model.equation_with(roots))
    == listed_equation(parse("e7", 7), 7, roots)
}

test "a high power stays quick on large groups" {
  // Raising the fifth roots of 1 to a power of 2 only shuffles them, and to the 100,000th gives 1.
  unity = fractions([1, 0, 0, 0, 0, -1])
  high = symmetric.max_degree / 4
  for size in [3, 4] {
    expect parse("m[{high}]", size).equation_over_groups(unity)
      == parse("e1", size).equation_over_groups(unity)
    expect parse("m[1]", size).equation_over_groups(unity)
      == parse("e1*e{size}^100000", size).equation_over_groups(unity)
    expect symmetric.monomial(List.filled(size, high))
        .with_variables(size)
        .equation_over_groups(unity)
      == parse("e{size}", size).equation_over_groups(unity)
  }
}

// It has thousands of terms in the other two forms.
test "a formula that's short in monomials stays quick in every form" {
  (formula, roots) = (parse("m[44]", 5), fractions([1, -1, 2, 0, 3, -2, 1, 4]))
  expect formula.to(each(Form.all)).equation_over_groups(model.equation_with(roots))
    == listed_equation(formula, 5, roots)
}

test "a formula that's long in monomials isn't converted" {
  formula = parse(each("p1^90 - p2*p11^3", "e1^40*e2^25 + 1"), 11)
  roots = fractions([1, -1, 2, 0, 1, -2, 1, 0, -1, 2, 1, -1])
  expect formula.equation_over_groups(model.equation_with(roots))
    == listed_equation(formula, 11, roots)
}
