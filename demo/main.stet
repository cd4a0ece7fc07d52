// A tour of the package.

import symmetric { Form, Fraction, fractions, monomial, parse, parse_written }

fn show_forms() {
  product = monomial([2]).mul(monomial([1, 1]))
  Console.print("One polynomial in three forms:")
  for form in Form.all { Console.print("  {product.to(form)}") }
  Console.print("In two variables it's just {product.with_variables(2)}")
}

fn show_roots() {
  discriminant = parse_written("((a - b)*(a - c)*(b - c))^2", ["a", "b", "c"]).to(:elementary)
  Console.print("A cubic's discriminant is {discriminant}")

  cubic = fractions([1, 0, -1, -1])
  Console.print(
    "For x^3 - x - 1 it's {discriminant.evaluate_at_roots(cubic)}, so two roots are complex"
  )
  Console.print("The roots' 100th powers add up to {parse("p100").evaluate_at_roots(cubic)}")
}

fn show_pairs_of_roots() {
  gap = parse_written("(x - y)^2", ["x", "y"])
  squares = gap.equation_over_groups(fractions([1, 0, -1, -1]))
  Console.print("The squared gaps between those roots solve the equation {squares}")

  twentieth = fractions([1] + List.filled(18, 0) + [-1, -1])
  Console.print("The discriminant of x^20 - x - 1 is {gap.product_over_groups(twentieth)}")
}

fn show_sample() {
  count = 100_000
  sample = List.filled_by(count, i => Fraction.ratio(i % 7, 10))

  // There are five billion pairs, and they're never listed.
  variance = parse_written("(x - y)^2/2", ["x", "y"]).mean_over_groups(count)
  Console.print("The variance of {count} numbers is {variance.evaluate(sample)}")

  // Their sum and the sum of their squares are enough.
  totals = [Fraction.ratio(299_995, 10), Fraction.ratio(1_299_965, 100)]
  Console.print("From their totals {totals}, it's {variance.evaluate_from_totals(totals)} too")
}

fn show_refusal() {
  _ = parse_written("x^2*y + y^2*z + z^2*x", ["x", "y", "z"]) catch e {
    Console.print("Refused: {e}")
  }
}

fn main() {
  show_forms()
  show_roots()
  show_pairs_of_roots()
  show_sample()
  show_refusal()
}
