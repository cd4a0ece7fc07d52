// Runs the calls whose numbers grow long, on large inputs that aren't whole.

import symmetric { Fraction, parse, power_sum }
import ../tests/checking { check }
import ../tests/examples { half_squared_gap, squared_gap, starting_with_7, with_roots_times }

fn many_ratios() {
  data = List.filled_by(100_000, i => Fraction.ratio(1, i + 1))
  variance = half_squared_gap().mean_over_groups(data.size)
  check("100,000 ratios", variance.to(:elementary).evaluate(data) == variance.evaluate(data))
}

fn a_discriminant() {
  given = starting_with_7(50)
  scaled = with_roots_times(given, Fraction(7))
  gap = squared_gap()
  expected = gap.product_over_groups(scaled).div(Fraction(7).pow(50 * 49))
  check("a discriminant of degree 50", gap.product_over_groups(given) == expected)
}

fn a_high_power_sum() {
  given = starting_with_7(300)
  scaled = with_roots_times(given, Fraction(7))
  expected = power_sum(9600).evaluate_at_roots(scaled).div(Fraction(7).pow(9600))
  check("p9600 of 300 roots", power_sum(9600).evaluate_at_roots(given) == expected)
}

// The roots add up to 3/7.
fn all_but_two_roots() {
  given = starting_with_7(50)
  expected = parse("3/7 - e1", 2).equation_over_groups(given)
  check("48 of 50 roots", parse("e1", 48).equation_over_groups(given) == expected)
}

fn main() {
  many_ratios()
  a_discriminant()
  a_high_power_sum()
  all_but_two_roots()
}
