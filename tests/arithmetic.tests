import symmetric { Fraction, constant, monomial }
import ./model { Count, Sample, write_out }

expect "{monomial([2, 1]).mul(monomial([1]))}" == "m[3,1] + 2*m[2,2] + 2*m[2,1,1]"
expect "{monomial([1]).pow(3)}" == "m[3] + 3*m[2,1] + 6*m[1,1,1]"
expect "{monomial([1]).with_variables(2).pow(3)}" == "m[3] + 3*m[2,1]"

test "every product of small monomials is what writing them out gives" {
  count = each(0..=5)
  for a in model.patterns_up_to(6) {
    for b in model.patterns_up_to(4) {
      (left, right) = (monomial(a), monomial(b))
      product = left.with_variables(count).mul(right)
      expect write_out(product, count)
        == model.times(write_out(left, count), write_out(right, count))
      expect product == left.mul(right).with_variables(count)
    }
  }
}

test "sums and products are what writing them out gives" (a: Sample, b: Sample, count: Count) {
  left = a.polynomial()
  right = b.polynomial()
  (x, y) = (write_out(left, count), write_out(right, count))
  expect write_out(left.add(right), count) == model.plus(x, y)
  expect write_out(left.mul(right), count) == model.times(x, y)
  expect write_out(left.with_variables(count).mul(right), count) == model.times(x, y)
}

test "a power is a repeated product" {
  base = each(monomial([2, 1]), monomial([1]).sub(monomial([2])), constant(Fraction(0)))
    .with_variables(each(2, 3))
  var product = constant(Fraction(1)).with_variables(base.variable_count else 0)
  for exponent in 0..=7 {
    expect base.pow(exponent) == product
    product = product.mul(base)
  }
}

test "a degree that's too large is refused, and the largest isn't" {
  x = monomial([1]).with_variables(1)
  highest = x.pow(symmetric.max_degree)
  expect highest == monomial([symmetric.max_degree]).with_variables(1)
  expect highest.mul(x) fails :degree_too_large
  expect highest.pow(symmetric.max_degree) fails :degree_too_large
  expect x.pow(-1) fails :negative_exponent(-1)
}
