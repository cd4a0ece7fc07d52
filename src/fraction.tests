type Nonzero = Int where it != 0

fn expect_ratio(found: Fraction, top: big.Integer, bottom: big.Integer) {
  expect found.numerator().mul(bottom) == top.mul(found.denominator())
  expect found.denominator().sign() == 1
  expect found.numerator().magnitude.gcd(found.denominator().magnitude) == big.Nat.from_u64(1)
}

fn expect_schoolbook_answers(x: Fraction, y: Fraction) {
  (a, b, c, d) = (x.numerator(), x.denominator(), y.numerator(), y.denominator())
  expect_ratio(x.add(y), a.mul(d).add(c.mul(b)), b.mul(d))
  expect_ratio(x.sub(y), a.mul(d).sub(c.mul(b)), b.mul(d))
  expect_ratio(x.mul(y), a.mul(c), b.mul(d))
  expect_ratio(x.pow(3), a.pow(3), b.pow(3))
  if not y.is_zero() { expect_ratio(x.div(y), a.mul(d), b.mul(c)) }
}

test "answers are exact and in lowest terms" (a: Int, b: Nonzero, c: Int, d: Nonzero) {
  x = Fraction.ratio(a, b)
  y = Fraction.ratio(c, d)
  expect_ratio(x, big.Integer.from_int(a), big.Integer.from_int(b))
  expect_schoolbook_answers(x, y)
  expect_schoolbook_answers(x.pow(4).mul(y), y.pow(3).add(x))
  expect Fraction.parse("{x.pow(5)}") == x.pow(5)
}

test "every pair of small fractions" {
  all = [1, 2, 3, 4, 6, 12].flat_map(
    bottom => List.filled_by(13, i => Fraction.ratio(i - 6, bottom))
  )
  for x in all {
    for y in all { expect_schoolbook_answers(x, y) }
  }
}

test "text is read exactly" {
  expect Fraction.parse("+7") == Fraction(7)
  expect Fraction.parse("-6/8") == Fraction.ratio(-3, 4)
  expect Fraction.parse("-0.10") == Fraction.ratio(-1, 10)
  expect Fraction.parse(".5") == Fraction.ratio(1, 2)
  for bad in ["", ".", "-", "1/0", "1/", "1/-2", "--1", "-+1", "++1", "1.2.3", "1.5/2", " 1", "x"] {
    expect Fraction.parse(bad) is none
  }
}

expect Fraction.ratio(1, 0) fails DivisionByZero {}
expect "{Fraction.ratio(4, -6)} {Fraction.ratio(0, -6)}" == "-2/3 0"
expect Fraction(0).pow(0) == Fraction(1)
expect Fraction.ratio(1, 4).to_float() == 0.25 and Fraction(10).pow(400).to_float() is none
expect "{DivisionByZero {}}" == "can't divide by zero"
expect Fraction.from_big(big.Integer.from_int(-10).pow(31)) == Fraction(-10).pow(31)

test "a decimal keeps all its places" {
  places = each(1, 18, 19, 40, 400)
  expect Fraction.parse("0." + "0".repeat(places - 1) + "1") == Fraction.ratio(1, 10).pow(places)
}

test "a float is found even if the numerator and the denominator are too large for one" {
  tiny = Fraction.ratio(1, 10).pow(400)
  expect Fraction.ratio(-1, 3).add(tiny).to_float() == -1.0 / 3.0
  expect tiny.to_float() == 0.0
}
