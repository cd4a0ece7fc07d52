// Random polynomials that are too large to write out, so their values are compared instead. They're
// drawn from a seed, since a test's own parameters are nearly always small.

import random { Rng }
import symmetric { Form, Fraction, Polynomial, Term }
import ./model { value_at }

fn draw_fraction(edit rng: Rng) -> Fraction { Fraction.ratio(rng.below(19) - 9, rng.below(4) + 1) }

// Returns a sum of ten terms, and every pattern up to this degree is as likely as any other.
fn draw_polynomial(edit rng: Rng, form: Form, degree: Int) -> Polynomial {
  patterns = model.patterns_up_to(degree)
  terms = List.filled_by(10, _ => Term {
    pattern: patterns[rng.below(patterns.size)],
    coefficient: draw_fraction(edit rng),
  })

  symmetric.from_terms(form, terms)
}

fn draw_data(edit rng: Rng) -> List<Fraction> {
  List.filled_by(rng.below(13), _ => draw_fraction(edit rng))
}

test "a large polynomial has the same value in every form, and comes back from each" (
  seed: u64,
  from: Form,
  to: Form,
) {
  set_time_limit(120s)
  var rng = random.new(seed)
  open = draw_polynomial(edit rng, from, 12)
  data = draw_data(edit rng)
  expected = value_at(open, data)
  for original in [open, open.with_variables(data.size)] {
    converted = original.to(to)
    expect model.is_tidy(converted)
    expect value_at(converted, data) == expected
    expect converted.evaluate(data) == expected
    expect converted.evaluate_from_totals(model.totals(data, 12)) == expected
    expect converted.evaluate_at_roots(model.equation_with(data)) == expected
    expect converted.to(from) == original
  }
}

test "sums and products of large polynomials have the right values" (seed: u64, a: Form, b: Form) {
  set_time_limit(120s)
  var rng = random.new(seed)
  open = draw_polynomial(edit rng, a, 9)
  right = draw_polynomial(edit rng, b, 6)
  data = draw_data(edit rng)
  (x, y) = (value_at(open, data), value_at(right, data))
  for left in [open, open.with_variables(data.size)] {
    product = left.mul(right)
    expect model.is_tidy(product)
    expect value_at(product, data) == x.mul(y)
    expect value_at(left.add(right), data) == x.add(y)
    expect value_at(left.sub(right), data) == x.sub(y)
  }
}
