// Random polynomials that are too large to write out, so their values are compared instead.

import random
import symmetric { Form }
import ./draw { Range }
import ./model { value_at }

const range = Range { top: 9, bottom: 4 }

test "a large polynomial has the same value in every form, and comes back from each" (
  seed: u64,
  from: Form,
  to: Form,
) {
  set_time_limit(120s)
  var rng = random.new(seed)
  open = draw.polynomial(edit rng, from, term_count: 10, degree: 12, range: range)
  members = rng.below(13)
  data = draw.fractions(edit rng, members, range)
  expected = value_at(open, data)
  for original in [open, open.with_variables(data.size)] {
    converted = original.to(to)
    expect model.is_tidy(converted)
    expect value_at(converted, data) == expected
    expect converted.evaluate(data) == expected
    expect converted.evaluate_from_totals(model.totals(data, 12)) == expected
    expect converted.evaluate_at_roots(model.equation_with(data)) == expected
    expect converted.to(from) == original
  }
}

test "sums and products of large polynomials have the right values" (seed: u64, a: Form, b: Form) {
  set_time_limit(120s)
  var rng = random.new(seed)
  open = draw.polynomial(edit rng, a, term_count: 10, degree: 9, range: range)
  right = draw.polynomial(edit rng, b, term_count: 10, degree: 6, range: range)
  members = rng.below(13)
  data = draw.fractions(edit rng, members, range)
  (x, y) = (value_at(open, data), value_at(right, data))
  for left in [open, open.with_variables(data.size)] {
    product = left.mul(right)
    expect model.is_tidy(product)
    expect value_at(product, data) == x.mul(y)
    expect value_at(left.add(right), data) == x.add(y)
    expect value_at(left.sub(right), data) == x.sub(y)
  }
}
