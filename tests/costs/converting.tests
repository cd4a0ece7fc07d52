// In a few variables, converting between monomials and power sums should cost about what the
// quicker of two routes does, straight or by way of the elementary form.

import symmetric { Fraction, monomial, parse }

test "m[14,12,10,8,6,4,2] in 8 variables goes straight to power sums" {
  leading = monomial([14, 12, 10, 8, 6, 4, 2]).with_variables(8)
  converted = leading.to(:power_sum)
  expect converted == leading.to(:elementary).to(:power_sum)
  expect converted.terms().size == 55_830
  expect converted.evaluate(List.filled(8, Fraction(1))) == Fraction(40_320)
}

test "m[180] in 3 variables comes straight back from power sums" {
  high = monomial([180]).with_variables(3)
  expect high.to(:power_sum).to(:monomial) == high
}

test "no polynomial in a few variables is slow to go to power sums and back" {
  (text, count) = each(
    ("m[50,35,20,10]", 4),
    ("m[600,300]", 2),
    ("m[40,30,20]*m[1]", 4),
    ("m[1]^100 + m[7,2]/3 + 5", 3),
    ("m[1,1,1,1]^24", 4),
    ("m[1,1,1,1,1,1]^11", 6),
    ("m[2,2,1]^30", 3),
  )
  original = parse(text, count)
  converted = original.to(:power_sum)
  expect converted == original.to(:elementary).to(:power_sum)
  expect converted.to(:monomial) == original
}

test "power sums aren't slow to convert if they're short in the elementary form" {
  expect parse("(p1^2 - p2)^250", 3).to(:monomial) == parse("(2*m[1,1])^250", 3)
}

// Each of these has a vast number of terms in the elementary form.
test "a few power sums don't go by way of the elementary form" {
  (text, count) = each(("p5^12", 12), ("p50*p60", 100), ("p13^2*p12^3", 12), ("p3^2*p1000^3", 1000))
  few = parse(text).add(parse(each("0", "p{min(count, 25) + 1}")))
  monomials = few.to(:monomial).with_variables(count)
  expect few.with_variables(count).to(:monomial) == monomials
  expect monomials.to(:power_sum) == few.with_variables(count)
}

test "a degree near 2^56 isn't slow if the answer is short" {
  count = symmetric.max_degree / 4
  cube = parse("p{count}^3", count)
  expect cube.to(:monomial).to(:power_sum) == cube
  expect parse("m[1]", 3).add(parse("p{count}")) == parse("m[1] + m[{count}]", 3)
}
