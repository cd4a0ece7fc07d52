// Runs the package on large inputs whose answers are known from elsewhere.

import symmetric { Form, Fraction, elementary, fractions, monomial, parse, power_sum }

fn check(title: Str, is_right: Bool) {
  if not is_right { panic("wrong answer: {title}") }
}

// For 1, 2, … n, e2 is (n - 1) n (n + 1) (3n + 2) / 24.
fn a_million_variables() {
  n = 1_000_000
  data = List.filled_by(n, i => Fraction(i + 1))
  expected = Fraction((n - 1) * n * (n + 1)).mul(Fraction.ratio(3 * n + 2, 24))
  for form in Form.all {
    check("e2 of a million", elementary(2).with_variables(n).to(form).evaluate(data) == expected)
  }

  // The roots of x^n + x^(n-1) + … + 1 are the (n + 1)-th roots of 1, apart from 1 itself.
  equation = List.filled(n + 1, Fraction(1))
  check("a million roots", monomial([5, 3, 2]).evaluate_at_roots(equation) == Fraction(-6))
}

fn the_most_variables() {
  square = monomial([3, 2, 1]).pow(2)
  fixed = monomial([3, 2, 1]).with_variables(Size.largest()).pow(2)
  for form in Form.all {
    check("2^56 variables", fixed.to(form).terms() == square.to(form).terms())
  }
}

// There's a term for each of the 5,604 partitions of 30.
fn a_high_degree() {
  long = elementary(30).to(:power_sum)
  check("e30's terms", long.terms().size == 5604)
  check("e30 and back", long.to(:elementary) == elementary(30))
  check("e30 printed and read", parse("{long}") == long)
  check("p1^30 and back", parse("p1^30").to(:monomial).to(:power_sum) == parse("p1^30"))

  roots = fractions([1, 0, -1, -1])
  check(
    "p200 in three variables",
    parse("p200", 3).evaluate_at_roots(roots) == power_sum(200).evaluate_at_roots(roots),
  )
}

// A sextic's discriminant has 246 terms, and that of x^6 + x + 1 is 5^5 - 6^6.
fn a_discriminant() {
  names: List<Text> = ["a", "b", "c", "d", "e", "f"]
  var factors = List<Text>()
  for at, name in names {
    for other in names[..at] { factors.push("({name} - {other})") }
  }

  discriminant = symmetric.parse_written("({factors.join("*")})^2", names)
  check("the discriminant's terms", discriminant.to(:elementary).terms().size == 246)
  for form in Form.all {
    value = discriminant.to(form).evaluate_at_roots(fractions([1, 0, 0, 0, 0, 1, 1]))
    check("the discriminant's value", value == Fraction(-43_531))
  }
}

fn main() {
  a_million_variables()
  the_most_variables()
  a_high_degree()
  a_discriminant()
}
