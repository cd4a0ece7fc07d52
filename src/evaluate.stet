// Works out a polynomial's value from the values of its generators.

import ./convert
import ./form { Form }
import ./fraction { Fraction }
import ./roots { Roots }
import ./terms { Terms }

pub fn at_data(terms: Terms, form: Form, data: [Fraction]) -> Fraction {
  if form != :elementary {
    return by_power_sums(terms, form, data.size, k => power_sum_of(data, k))
  }

  kept = convert.restrict(terms, form, data.size)
  highest = kept.coefficients.map((pattern, _) => pattern.largest()).max() else 0
  elementary = elementary_of(data, highest)
  of_generators(kept, k => elementary[k])
}

pub fn at_roots(terms: Terms, form: Form, edit roots: Roots) -> Fraction {
  if form == :elementary { return of_generators(terms, k => roots.elementary(k)) }

  count = roots.count()
  by_power_sums(terms, form, count, k => roots.power_sum(k))
}

fn power_sum_of(data: [Fraction], k: Int) -> Fraction {
  var sum = Fraction(0)
  for x in data { sum = sum.add(x.pow(k)) }
  sum
}

// Returns e0 to e(highest), which are the first coefficients of the product of every 1 + x*t.
fn elementary_of(data: [Fraction], highest: Int) -> List<Fraction> {
  var values = [Fraction(1)] + List.filled(highest, Fraction(0))
  for seen, x in data {
    for k in reverse 0..min(seen + 1, highest) {
      values[k + 1] = values[k + 1].add(values[k].mul(x))
    }
  }

  values
}

// Evaluates the monomial form or the power sum form. It asks for each power sum at most once.
fn by_power_sums(
  terms: Terms,
  form: Form,
  count: Size,
  power_sum: fn(Int) -> Fraction,
) -> Fraction {
  var known = Map<Int, Fraction>()
  if form == :power_sum {
    return of_generators(terms, k => known.get_or_insert_by(k, () => power_sum(k)))
  }

  convert.value_of_monomials(
    convert.restrict(terms, form, count),
    k => known.get_or_insert_by(k, () => power_sum(k)),
  )
}

fn of_generators(terms: Terms, generator: fn(Int) -> Fraction) -> Fraction {
  var sum = Fraction(0)
  for pattern, coefficient in terms.coefficients {
    var product = coefficient
    for run in pattern.runs { product = product.mul(generator(run.part).pow(run.count)) }
    sum = sum.add(product)
  }

  sum
}
