// Works out a polynomial's value from the values of its generators.

import ./elementary_values
import ./equation { Equation }
import ./form { Form }
import ./fraction { Fraction }
import ./meaning { Point, Valuation, point_at }
import ./monomial_values { MonomialValues }
import ./newton
import ./pattern { Pattern }
import ./power_sums { PowerSums }
import ./proofs/generator_laws
import ./rational
import ./scaling { Scaled }
import ./terms { Terms }

pub fn at_data(terms: Terms, form: Form, data: [Fraction]) -> Fraction {
  spec at = Valuation { form, point: point_at(data) }
  claim result.value() == terms.value(at)

  if form != :elementary {
    return by_power_sums(terms, form, data.size, PowerSums.of_data(data))
  }

  kept = terms.fitting(form, data.size)
  of_generators(kept, elementary_values.of(data, kept.parts()))
}

// There has to be a total for every power up to the degree.
pub fn at_totals(terms: Terms, form: Form, totals: [Fraction]) -> Fraction {
  claim every point: Point {
    if point.has_totals(totals) { result.value() == terms.value(Valuation { form, point }) }
  }

  // Totals don't say how many members there are, so no term can be dropped.
  if form != :elementary {
    return by_power_sums(terms, form, none, PowerSums.of_totals(totals))
  }

  indexes = terms.parts()
  elementary = newton.elementary_of(totals[..indexes.keys().max() else 0])
  var values = Map<Int, Fraction>()
  for k in indexes {
    invariant every point: Point {
      if point.has_totals(totals) { are_generators(values, Valuation { form, point }) }
    }

    values[k] = elementary[k]
  }

  of_generators(terms, values)
}

// An equation may be far longer than the terms need, so it's shortened before it's scaled.
pub fn at_roots(terms: Terms, form: Form, equation: Equation) -> Fraction {
  kept = if form == :power_sum { terms } else { terms.fitting(form, equation.root_count()) }
  match form {
    :monomial => {
      scaled = Scaled.of(kept, equation.shortened(kept.degree() else 0))
      var values = MonomialValues(PowerSums.of_roots(scaled.equation))
      scaled.restore(values.of(scaled.monomials))
    }
    :elementary =>
      of_generators(kept, Map.of(kept.parts().keys(), k => (k, equation.elementary(k))))
    :power_sum => {
      indexes = kept.parts()
      needed = equation.shortened(indexes.keys().max() else 0)
      of_generators(kept, scaling.power_sums(needed, indexes))
    }
  }
}

// Evaluates the monomial form or the power sum form.
fn by_power_sums(terms: Terms, form: Form, count: Size?, take power_sums: PowerSums) -> Fraction {
  require form != :elementary
  claim every at: Valuation {
    if (old power_sums).are_for(at) and at.point.has_at_most(count) {
      result.value() == terms.value(at.in_form(form))
    }
  }

  if form == :monomial {
    var monomial_values = MonomialValues(power_sums)
    return monomial_values.of(if count is some(n) { terms.fitting(form, n) } else { terms })
  }

  var sums = power_sums, values = Map<Int, Fraction>()
  for k in terms.parts() {
    invariant every at: Valuation {
      if (old power_sums).are_for(at) { sums.are_for(at) and are_generators(values, at) }
    }

    values[k] = sums.get(k)
  }

  of_generators(terms, values)
}

spec fn are_generators(values: Map<Int, Fraction>, at: Valuation) -> Bool {
  at.form != :monomial and every k, value in values { value.value() == at.generator(k) }
}

// `values` has the value of each generator that the terms use.
fn of_generators(terms: Terms, values: Map<Int, Fraction>) -> Fraction {
  claim every at: Valuation {
    if are_generators(values, at) { result.value() == terms.value(at) }
  }

  var sum = Fraction(0)
  spec var done = 0
  for pattern, coefficient in terms.coefficients {
    sum = sum.add(of_term(pattern, coefficient, values))
    spec done += 1
    prove every at: Valuation {
      if are_generators(values, at) { sum.value() == terms.value_so_far(done, at) }
    } by {
      terms.next_term(done - 1, at)
    }
  }

  sum
}

fn of_term(pattern: Pattern, coefficient: Fraction, values: Map<Int, Fraction>) -> Fraction {
  claim every at: Valuation {
    if are_generators(values, at) { result.value() == coefficient.value().times(at.of(pattern)) }
  }

  var product = coefficient
  prove every at: Valuation {
    product.value() == coefficient.value().times(at.product(pattern.runs[..0]))
  } by {
    rational.identities(coefficient.value())
  }

  for done, run in pattern.runs {
    product = product.mul(values[run.part].pow(run.count))
    prove every at: Valuation {
      if are_generators(values, at) {
        product.value() == coefficient.value().times(at.product(pattern.runs[..done + 1]))
      }
    } by {
      rational.regroup_product(
        coefficient.value(),
        at.product(pattern.runs[..done]),
        generator_laws.factor(run, at),
      )
    }
  }

  product
}
