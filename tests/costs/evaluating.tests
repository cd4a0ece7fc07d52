// The elementary form should cost about as much on fractions as on whole numbers, and evaluating
// from totals should cost nothing for the size of the sample.

import big
import random
import symmetric { Fraction, elementary, fractions, parse }
import ../examples { half_squared_gap, huge }
import ../model

fn cents() -> List<Fraction> {
  List.filled_by(3000, i => Fraction(100 * (1 + i % 97) + 1 + i % 99))
}

fn prices() -> List<Fraction> { cents().map(x => x.div(Fraction(100))) }

test "e3000 of 3,000 prices is their product" {
  var product = Fraction(1)
  for price in prices() { product = product.mul(price) }
  expect "{prices()[..3]}" == "[101/100, 101/50, 303/100]"
  expect elementary(3000).evaluate(prices()) == product
}

test "e1500 of 3,000 prices is that of their cents, scaled" {
  expect elementary(1500).evaluate(prices())
    == elementary(1500).evaluate(cents()).div(Fraction(100).pow(1500))
}

test "the variance of 1, 1/2, … 1/30000 is the same in elementary form" {
  set_time_limit(120s)
  data = List.filled_by(30_000, i => Fraction.ratio(1, i + 1))
  variance = half_squared_gap().mean_over_groups(30_000)
  expect variance.to(:elementary).evaluate(data) == variance.evaluate(data)
}

// The answers below are checked by their remainders, which machine integers can work out.
const prime = 2_147_483_647

fn whole_remainder(n: big.Integer) -> Int {
  n.div_rem_floor(big.Integer.from_int(prime))?.remainder.to_int() else panic("it's small")
}

// By Fermat's little theorem, dividing by n is multiplying by n^(prime - 2).
fn remainder(x: Fraction) -> Int {
  var product = whole_remainder(x.numerator()), square = whole_remainder(x.denominator())
  for bit in 0..31 {
    if ((prime - 2) >> bit) % 2 == 1 { product = product * square % prime }
    square = square * square % prime
  }

  product
}

fn elementary_remainder(k: Size, data: [Fraction]) -> Int {
  var values: List<Int> = [1] + List.filled(k, 0)
  for x in data.map(x => remainder(x)) {
    for j in reverse 0..k { values[j + 1] = (values[j + 1] + values[j] * x) % prime }
  }

  values[k]
}

type Numbers = decimals | long_decimals | sevenths | ratios | mostly_whole

fn Numbers.draw(self, count: Size) -> List<Fraction> {
  var rng = random.new(u64(count))
  List.filled_by(count, at => {
    bottom = match self {
      :decimals => Fraction(100)
      :long_decimals => Fraction(10).pow(20)
      :sevenths => Fraction(7).pow(rng.below(4))
      :ratios => Fraction(9000 + rng.below(2001))
      :mostly_whole => if at % 500 == 0 { Fraction(3).pow(500 + at) } else { Fraction(1) }
    }

    Fraction(rng.below(20_001) - 10_000).div(bottom)
  })
}

test "no kind of fraction makes the elementary form slow, at a high degree or a low one" {
  (k, count) = each((700, 1400), (40, 2000), (3, 5000))
  data = each(Numbers.all).draw(count)
  expect remainder(elementary(k).evaluate(data)) == elementary_remainder(k, data)
}

test "no kind of fraction makes the elementary form slow on their totals" {
  (numbers, k) = each((Numbers.decimals, 700), (:sevenths, 700), (:long_decimals, 250))

  // Repeating a few numbers gives totals that are quick to work out.
  few = numbers.draw(5)
  totals = model.totals(few, k).map(total => total.mul(Fraction(k)))
  data = few.flat_map(x => List.filled(k, x))
  expect remainder(elementary(k).evaluate_from_totals(totals)) == elementary_remainder(k, data)
}

test "too few totals are refused before anything is worked out" {
  high = parse(each("p1^{huge}", "e2^{huge / 2}", "m[{huge}]"), each(none, some(2)))
  expect high.evaluate_from_totals(fractions([3, 5])) fails :too_few_totals(huge, 2)
}

// The members are all 1, so every group's product is 1. In power sums, e200 has trillions of terms.
test "evaluating from totals costs nothing for the members, and converts nothing" {
  members = each(200, huge, Size.largest())
  mean = parse("e200", 200).to(each(:elementary, :monomial)).mean_over_groups(members)
  expect mean.evaluate_from_totals(List.filled(200, Fraction(members))) == Fraction(1)
}
