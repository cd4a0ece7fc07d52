// Works out a polynomial's value from the values of its generators.

import ./convert
import ./form { Form }
import ./fraction { Fraction }
import ./power_sums { PowerSums }
import ./roots { Roots }
import ./terms { Terms }

pub fn at_data(terms: Terms, form: Form, data: [Fraction]) -> Fraction {
  if form != :elementary {
    return by_power_sums(terms, form, data.size, PowerSums.of_data(data))
  }

  kept = terms.fitting(form, data.size)
  indexes = kept.parts()
  elementary = elementary_of(data, indexes.keys().max() else 0)
  var values = Map<Int, Fraction>()
  for k in indexes { values[k] = elementary[k] }
  of_generators(kept, values)
}

pub fn at_roots(terms: Terms, form: Form, take roots: Roots) -> Fraction {
  if form != :elementary {
    return by_power_sums(terms, form, roots.count(), PowerSums.of_roots(roots))
  }

  var values = Map<Int, Fraction>()
  for k in terms.parts() { values[k] = roots.elementary(k) }
  of_generators(terms, values)
}

// Returns e0 to e(highest), which are the first coefficients of the product of every 1 + x*t.
fn elementary_of(data: [Fraction], highest: Int) -> List<Fraction> {
  var values = [Fraction(1)] + List.filled(highest, Fraction(0))
  for seen, x in data {
    for k in reverse 0..min(seen + 1, highest) {
      values[k + 1] = values[k + 1].add(values[k].mul(x))
    }
  }

  values
}

// Evaluates the monomial form or the power sum form.
fn by_power_sums(terms: Terms, form: Form, count: Size, take power_sums: PowerSums) -> Fraction {
  if form == :monomial {
    return convert.value_of_monomials(terms.fitting(form, count), power_sums)
  }

  var values = Map<Int, Fraction>(), sums = power_sums
  for k in terms.parts() { values[k] = sums.get(k) }
  of_generators(terms, values)
}

// `values` has the value of each generator that the terms use.
fn of_generators(terms: Terms, values: Map<Int, Fraction>) -> Fraction {
  var sum = Fraction(0)
  for pattern, coefficient in terms.coefficients {
    var product = coefficient
    for run in pattern.runs { product = product.mul(values[run.part].pow(run.count)) }
    sum = sum.add(product)
  }

  sum
}
