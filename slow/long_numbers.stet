// Runs the calls whose numbers grow long, on large inputs that aren't whole.

import symmetric { Fraction, fractions, parse, parse_written, power_sum }

fn check(title: Str, is_right: Bool) {
  if not is_right { panic("wrong answer: {title}") }
}

fn many_ratios() {
  data = List.filled_by(100_000, i => Fraction.ratio(1, i + 1))
  variance = parse_written("(x - y)^2/2", ["x", "y"]).mean_over_groups(data.size)
  check("100,000 ratios", variance.to(:elementary).evaluate(data) == variance.evaluate(data))
}

// Returns an equation that starts with 7, and the one whose roots are 7 times as large.
fn starting_with_7(degree: Size) -> (List<Fraction>, List<Fraction>) {
  later = fractions(List.filled_by(degree, at => (5 * (at + 1) * (at + 1) + at + 1) % 19 - 9))
  scaled = List.filled_by(degree, at => later[at].mul(Fraction(7).pow(at)))
  ([Fraction(7)] + later, [Fraction(1)] + scaled)
}

fn a_discriminant() {
  (given, scaled) = starting_with_7(50)
  gap = parse_written("(x - y)^2", ["x", "y"])
  expected = gap.product_over_groups(scaled).div(Fraction(7).pow(50 * 49))
  check("a discriminant of degree 50", gap.product_over_groups(given) == expected)
}

fn a_high_power_sum() {
  (given, scaled) = starting_with_7(300)
  expected = power_sum(9600).evaluate_at_roots(scaled).div(Fraction(7).pow(9600))
  check("p9600 of 300 roots", power_sum(9600).evaluate_at_roots(given) == expected)
}

// The roots add up to 3/7.
fn all_but_two_roots() {
  (given, _) = starting_with_7(50)
  expected = parse("3/7 - e1", 2).equation_over_groups(given)
  check("48 of 50 roots", parse("e1", 48).equation_over_groups(given) == expected)
}

fn main() {
  many_ratios()
  a_discriminant()
  a_high_power_sum()
  all_but_two_roots()
}
