import symmetric {
  Form, Fraction, Polynomial, elementary, fractions, monomial, parse, parse_written, power_sum,
}
import ./examples { half_squared_gap, squared_gap }
import ./model { Count, Data, Number, Sample }

fn refusal(polynomial: Polynomial, totals: [Fraction]) -> Text {
  _ = polynomial.evaluate_from_totals(totals) catch e { return "{e}" }
  "accepted"
}

test "a polynomial needs as many totals as its degree, and ignores the rest" {
  f = monomial([2, 1]).to(each(Form.all))
  expect f.evaluate_from_totals(fractions([6, 14, 36])) == Fraction(48)
  expect f.evaluate_from_totals(fractions([6, 14, 36, 98, 276])) == Fraction(48)
  expect f.evaluate_from_totals(fractions([6, 14])) fails :too_few_totals(3, 2)
  expect refusal(f, fractions([6, 14])) == "too few totals: the polynomial needs 3, but was given 2"
  expect refusal(power_sum(2000), List.filled(1999, Fraction(1)))
    == "too few totals: the polynomial needs 2000, but was given 1999"
}

test "a total is needed even if the formula doesn't mention it" {
  expect parse("p1^3").evaluate_from_totals(fractions([2])) fails :too_few_totals(3, 1)
  expect parse("p3", 2).evaluate_from_totals(fractions([3, 5])) fails :too_few_totals(3, 2)
}

test "a constant needs no totals, and neither does zero" {
  (form, count) = (each(Form.all), each(none, some(0), some(3)))
  expect parse("5", count).to(form).evaluate_from_totals([]) == Fraction(5)
  expect parse("0", count).to(form).evaluate_from_totals([]) == Fraction(0)
}

test "a mean over groups is evaluated as it is" {
  form = each(Form.all)
  variance = half_squared_gap().to(form).mean_over_groups(4)
  expect variance.evaluate_from_totals(fractions([12, 58])) == Fraction.ratio(22, 3)

  formula = parse_written("(2*x - y - z)*(2*y - x - z)*(2*z - x - y)/6", ["x", "y", "z"])
  cumulant = formula.to(form).mean_over_groups(4)
  expect cumulant.evaluate_from_totals(fractions([12, 58, 360])) == Fraction(36)
}

test "a trillion members cost nothing" {
  variance = half_squared_gap().to(each(Form.all)).mean_over_groups(1_000_000_000_000)
  expect variance.evaluate_from_totals(fractions([500_000_000_000, 500_000_000_000]))
    == Fraction.ratio(250_000_000_000, 999_999_999_999)
}

test "the totals may be those of complex roots" {
  gap = squared_gap().to(each(Form.all))
  expect gap.evaluate_from_totals([Fraction.ratio(-3, 2), Fraction.ratio(-11, 4)])
    == Fraction.ratio(-31, 4)
}

test "the sum of the cubes gives back the third total, however it's written" {
  cubes = parse(each("p3", "m[3]", "e1^3 - 3*e1*e2 + 3*e3"))
  expect cubes.evaluate_from_totals([Fraction.ratio(1, 2), Fraction(0), Fraction(7)]) == Fraction(7)
}

// In power sums, e50 has 204,226 terms.
test "an elementary polynomial isn't converted" {
  value = elementary(50).evaluate_from_totals(List.filled(50, Fraction(100)))
  expect "{value}" == "100891344545564193334812497256"
}

// A sample's degree is at most 9.
test "any totals are used as they're given" (sample: Sample, numbers: [Number; 9], form: Form) {
  totals = numbers.map(number => number.fraction())
  for at, total in totals {
    expect power_sum(at + 1).to(form).evaluate_from_totals(totals) == total
  }

  var expected = Fraction(0)
  for term in sample.polynomial().to(:power_sum).terms() {
    var product = term.coefficient
    for k in term.pattern { product = product.mul(totals[k - 1]) }
    expected = expected.add(product)
  }

  expect sample.polynomial().to(form).evaluate_from_totals(totals) == expected
}

// Two numbers whose first totals are 1/2 and 0 have -1/16 as their third.
test "totals that the fixed number of variables can't have are refused in every form" {
  cubes = parse("p3", 2).to(each(Form.all))
  start = [Fraction.ratio(1, 2), Fraction(0)]
  third = Fraction.ratio(-1, 16)
  expect cubes.evaluate_from_totals(start + [third]) == third
  expect cubes.evaluate_from_totals(start + [Fraction(7)]) fails :impossible_total(3, 2)
  expect refusal(cubes, start + [Fraction(7)])
    == "with 2 variables, total 3 can't be what was given, since the earlier ones decide it"

  // A total after the degree is still ignored, and a short list is refused as that.
  expect cubes.evaluate_from_totals(start + [third, Fraction(7)]) == third
  expect parse("p4", 2).evaluate_from_totals(start + [Fraction(7)]) fails :too_few_totals(4, 3)
}

test "on such totals, a polynomial that's opened again has a value that depends on its form" {
  form = each(Form.all)
  open = symmetric.from_terms(form, parse("p3", 2).to(form).terms())
  expect open.evaluate_from_totals([Fraction.ratio(1, 2), Fraction(0), Fraction(7)])
    == if form == :monomial { Fraction(7) } else { Fraction.ratio(-1, 16) }
}

test "a wrong total is found wherever the earlier ones decide it" (numbers: Data, form: Form) {
  data = numbers.map(number => number.fraction())
  f = power_sum(7).with_variables(data.size).to(form)
  for k in data.size + 1..=9 {
    var totals = model.totals(data, 9)
    totals[k - 1] = totals[k - 1].add(Fraction.ratio(1, 3))
    if k <= 7 and not data.is_empty() {
      expect f.evaluate_from_totals(totals) fails :impossible_total(k, data.size)
    } else {
      expect f.evaluate_from_totals(totals) == f.evaluate(data)
    }
  }
}

fn outcome(polynomial: Polynomial, totals: [Fraction]) -> Text {
  "{polynomial.evaluate_from_totals(totals)}" catch e { "{e}" }
}

test "on any totals, every form gives what the open polynomial does, or they're all refused" (
  sample: Sample,
  count: Count,
  numbers: [Number; 9],
) {
  totals = numbers.map(number => number.fraction())
  fixed = sample.polynomial().with_variables(count)
  open = symmetric.from_terms(fixed.form, fixed.terms())
  for form in Form.all {
    expect outcome(fixed.to(form), totals) == outcome(fixed, totals)
  }

  if (fixed.degree() else 0) <= count or refusal(fixed, totals) == "accepted" {
    expect fixed.evaluate_from_totals(totals) == open.evaluate_from_totals(totals)
  }
}
