// Random equations, whose roots are mostly irrational or complex. They're the eigenvalues of the
// equation's companion matrix, so the trace of its k-th power is their k-th power sum.

import random
import symmetric { Form, Fraction, Polynomial, elementary, power_sum }
import ./model

// Returns p0 to p(highest).
fn traces(equation: [Fraction], highest: Int) -> List<Fraction> {
  n = equation.size - 1
  var sums = List.filled(highest + 1, Fraction(0))
  for column in 0..n {
    var vector = List.filled_by(n, row => Fraction(Int(row == column)))
    for edit sum in sums {
      sum = sum.add(vector[column])
      last = vector[n - 1].div(equation[0])
      vector.insert(0, Fraction(0))
      vector = List.filled_by(n, row => vector[row].sub(last.mul(equation[n - row])))
    }
  }

  sums
}

fn value_from(power_sums: [Fraction], polynomial: Polynomial) -> Fraction {
  var sum = Fraction(0)
  for term in polynomial.to(:power_sum).terms() {
    var product = term.coefficient
    for k in term.pattern { product = product.mul(power_sums[k]) }
    sum = sum.add(product)
  }

  sum
}

fn draw_equation(edit rng: random.Rng) -> List<Fraction> {
  leading = Fraction.ratio([-2, -1, 1, 3][rng.below(4)], rng.below(2) + 1)
  [leading] + List.filled_by(rng.below(8), _ => Fraction(rng.below(7) - 3))
}

test "every form has the right value at any equation's roots" (seed: u64, form: Form) {
  set_time_limit(120s)
  var rng = random.new(seed)
  equation = draw_equation(edit rng)
  patterns = model.patterns_up_to(10)
  open = model.single(form, patterns[rng.below(patterns.size)])
  sums = traces(equation, 10)
  expected = value_from(sums, open)
  for version in [open, open.with_variables(equation.size - 1)] {
    expect version.evaluate_at_roots(equation) == expected
    expect version.evaluate_from_totals(sums[1..]) == expected
  }
}

// A power sum is reached by steps or by a jump, depending on which were asked for before it.
test "high and low power sums are right in any order" (seed: u64, is_monomial: Bool) {
  set_time_limit(120s)
  var rng = random.new(seed)
  equation = draw_equation(edit rng)
  var sum = symmetric.constant(Fraction(0))
  for _ in 0..3 {
    pattern = [rng.below([8, 300][rng.below(2)]) + 1, rng.below([8, 100][rng.below(2)]) + 1]
    sum = sum.add(model.single(if is_monomial { :monomial } else { :power_sum }, pattern))
  }

  expect sum.evaluate_at_roots(equation) == value_from(traces(equation, 400), sum)
}

test "every coefficient of a long equation counts" {
  count = each(13, 20)
  data = List.filled_by(count, i => Fraction(i % 5 + 1))
  equation = model.equation_with(data)
  for k in 1..=count + 1 {
    expect elementary(k).evaluate_at_roots(equation) == elementary(k).evaluate(data)
    expect power_sum(k).evaluate_at_roots(equation) == power_sum(k).evaluate(data)
  }

  // This one is high enough to be jumped to.
  expect power_sum(1001).evaluate_at_roots(equation) == power_sum(1001).evaluate(data)
}
