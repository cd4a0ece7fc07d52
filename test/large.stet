// Runs the package on large inputs whose answers are known from elsewhere.

import symmetric {
  Form, Fraction, Problem, elementary, fractions, monomial, parse, parse_written, power_sum,
}
import ../tests/checking { check }
import ../tests/examples { half_squared_gap, squared_gap }

// For 1, 2, … n, e2 is (n - 1) n (n + 1) (3n + 2) / 24.
fn a_million_variables() {
  n = 1_000_000
  data = List.filled_by(n, i => Fraction(i + 1))
  expected = Fraction((n - 1) * n * (n + 1)).mul(Fraction.ratio(3 * n + 2, 24))
  for form in Form.all {
    check("e2 of a million", elementary(2).with_variables(n).to(form).evaluate(data) == expected)
  }

  // The roots of x^n + x^(n-1) + … + 1 are the (n + 1)-th roots of 1, apart from 1 itself.
  equation = List.filled(n + 1, Fraction(1))
  check("a million roots", monomial([5, 3, 2]).evaluate_at_roots(equation) == Fraction(-6))
}

fn a_million_decimals() {
  cents = List.filled_by(1_000_000, i => Fraction(100 * (1 + i % 97) + 1 + i % 99))
  prices = cents.map(x => x.div(Fraction(100)))
  expected = parse("e4/100^4").evaluate(cents)
  check("a million decimals", parse("e4").evaluate(prices) == expected)
}

fn the_most_variables() {
  square = monomial([3, 2, 1]).pow(2)
  fixed = monomial([3, 2, 1]).with_variables(Size.largest()).pow(2)
  for form in Form.all {
    check("2^56 variables", fixed.to(form).terms() == square.to(form).terms())
  }
}

// There's a term for each of the 5,604 partitions of 30.
fn a_high_degree() {
  long = elementary(30).to(:power_sum)
  check("e30's terms", long.terms().size == 5604)
  check("e30 and back", long.to(:elementary) == elementary(30))
  check("e30 printed and read", parse("{long}") == long)
  check("p1^30 and back", parse("p1^30").to(:monomial).to(:power_sum) == parse("p1^30"))

  roots = fractions([1, 0, -1, -1])
  check(
    "p200 in three variables",
    parse("p200", 3).evaluate_at_roots(roots) == power_sum(200).evaluate_at_roots(roots),
  )
}

// A sextic's discriminant has 246 terms, and that of x^6 + x + 1 is 5^5 - 6^6.
fn a_discriminant() {
  names: List<Text> = ["a", "b", "c", "d", "e", "f"]
  var factors = List<Text>()
  for at, name in names {
    for other in names[..at] { factors.push("({name} - {other})") }
  }

  discriminant = parse_written("({factors.join("*")})^2", names)
  check("the discriminant's terms", discriminant.to(:elementary).terms().size == 246)
  for form in Form.all {
    value = discriminant.to(form).evaluate_at_roots(fractions([1, 0, 0, 0, 0, 1, 1]))
    check("the discriminant's value", value == Fraction(-43_531))
  }
}

// The variance of 1, 2, … n is n (n + 1) / 12.
fn every_pair_of_a_million() {
  n = 1_000_000
  data = List.filled_by(n, i => Fraction(i + 1))
  variance = half_squared_gap().mean_over_groups(n)
  check("a million's variance", variance.evaluate(data) == Fraction.ratio(n * (n + 1), 12))

  equation = List.filled(n + 1, Fraction(1))
  is_refused = {
    _ = parse("e1", n / 2).product_over_groups(equation)
    false
  } catch Problem.degree_too_large {
    true
  }

  check("half of a million roots", is_refused)
}

// The discriminant is from the determinant of Sylvester's matrix. It's 7^38 times the product.
fn every_pair_of_twenty_roots() {
  equation = fractions([7, -3, 9, 4, -8, 1, 0, 6, -5, 2, 9, -7, 3, 8, -1, -9, 5, 4, -6, 2, -8])
  for form in Form.all {
    product = squared_gap().to(form).product_over_groups(equation)
    check(
      "a discriminant of degree 20",
      "{product.mul(Fraction(7).pow(38))}"
        == "-31156805410100537432609824046452803097420330184243638349063362672",
    )
  }
}

// The roots are 1, 2, … 12, so the groups can be listed.
fn every_triple_of_twelve_roots() {
  var sums = List<Int>()
  for x in 1..=12 {
    for y in 1..x {
      for z in 1..y { sums.push(x + y + z) }
    }
  }

  found = parse("e1", 3).equation_over_groups(equation_with(List.filled_by(12, i => i + 1)))
  check("220 sums of three roots", found == equation_with(sums))
}

// The totals of 1, 2, … n are n (n + 1) / 2 and that times (2n + 1) / 3.
fn the_totals_of_the_most_members() {
  n = Size.largest()
  sum = Fraction(n / 2).mul(Fraction(n + 1))
  totals = [sum, sum.mul(Fraction.ratio(2 * n + 1, 3))]
  for form in Form.all {
    variance = half_squared_gap().to(form).mean_over_groups(n)
    check("2^56 members' variance", variance.evaluate_from_totals(totals) == sum.div(Fraction(6)))
  }
}

fn long_lists_of_totals() {
  of_ones = elementary(1000).evaluate_from_totals(List.filled(1000, Fraction(2000)))
  check("a thousand totals", of_ones == elementary(1000).evaluate(List.filled(2000, Fraction(1))))

  // These are the totals of the fifth roots of 1.
  n = 1_000_000
  var totals = List.filled_by(n, i => Fraction(if i % 5 == 4 { 5 } else { 0 }))
  highest = monomial([n]).with_variables(5)
  check("a million totals", highest.evaluate_from_totals(totals) == Fraction(5))

  totals[n - 1] = Fraction(6)
  is_refused = {
    _ = highest.evaluate_from_totals(totals)
    false
  } catch Problem.impossible_total(k, count) {
    k == n and count == 5
  }

  check("a wrong millionth total", is_refused)
}

fn equation_with(roots: [Int]) -> List<Fraction> {
  var coefficients = fractions([1] + List.filled(roots.size, 0))
  for root in roots {
    for at in reverse 0..roots.size {
      coefficients[at + 1] = coefficients[at + 1].sub(coefficients[at].mul(Fraction(root)))
    }
  }

  coefficients
}

fn main() {
  a_million_variables()
  a_million_decimals()
  the_most_variables()
  a_high_degree()
  a_discriminant()
  every_pair_of_a_million()
  every_pair_of_twenty_roots()
  every_triple_of_twelve_roots()
  the_totals_of_the_most_members()
  long_lists_of_totals()
}
