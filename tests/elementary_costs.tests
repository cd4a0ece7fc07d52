// The elementary form should cost about as much on fractions as on whole numbers. A route that
// doesn't fails here by running past a test's limit.

import symmetric { Fraction, elementary, parse_written }

fn cents() -> List<Fraction> {
  List.filled_by(3000, i => Fraction(100 * (1 + i % 97) + 1 + i % 99))
}

fn prices() -> List<Fraction> { cents().map(x => x.div(Fraction(100))) }

test "e3000 of 3,000 prices is their product" {
  var product = Fraction(1)
  for price in prices() { product = product.mul(price) }
  expect "{prices()[..3]}" == "[101/100, 101/50, 303/100]"
  expect elementary(3000).evaluate(prices()) == product
}

test "e1500 of 3,000 prices is that of their cents, scaled" {
  expect elementary(1500).evaluate(prices())
    == elementary(1500).evaluate(cents()).div(Fraction(100).pow(1500))
}

test "the variance of 1, 1/2, … 1/30000 is the same in elementary form" {
  data = List.filled_by(30_000, i => Fraction.ratio(1, i + 1))
  variance = parse_written("(x - y)^2/2", ["x", "y"]).mean_over_groups(30_000)
  expect variance.to(:elementary).evaluate(data) == variance.evaluate(data)
}
