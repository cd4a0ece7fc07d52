// A power should cost no more than multiplying it out.

import symmetric { Form, Fraction, Polynomial, monomial, parse }

fn multiplied_out(base: Polynomial, exponent: Int) -> Polynomial {
  var product = base
  for _ in 1..exponent { product = product.mul(base) }
  product
}

test "m[3,2,1]^8 is its eight factors" {
  set_time_limit(60s)
  power = monomial([3, 2, 1]).pow(8)
  expect power == multiplied_out(monomial([3, 2, 1]), 8)
  expect power.coefficient([24, 16, 8]) == Fraction(1)
  expect power.coefficient([24, 16, 7, 1]) == Fraction(8)
  expect power.coefficient(List.filled(8, 3) + List.filled(8, 2) + List.filled(8, 1))
    == Fraction(65_548_320_768_000)
}

test "no power of a monomial costs much more than its factors, whatever its shape" {
  (text, variable_count, exponent) = each(
    ("m[5,4,3,2,1]", some(6), 5),
    ("m[5,4,3,2,1]", some(7), 4),
    ("-2/3*m[4,3,2,1]", some(6), 7),
    ("m[2,1]", none, 16),
  )
  base = parse(text, variable_count)
  expect base.pow(exponent) == multiplied_out(base, exponent)
}

test "a power that's a single term costs nothing for its exponent" {
  (count, form) = (each(1, 2, 4), each(Form.all))
  exponent = symmetric.max_degree / count
  (base, power): (List<Int>, List<Int>) = (List.filled(count, 1), List.filled(count, exponent))
  expect monomial(base).with_variables(count).pow(exponent) == monomial(power).with_variables(count)
  expect parse("-1", count).to(form).pow(exponent) == parse("1", count).to(form)
  expect parse("0", count).to(form).pow(exponent).is_zero()
}
