// A formula's values on the groups of an equation's roots. Neither is ever found, but the sum of
// the values' j-th powers is the sum of the formula's j-th power over the groups, and the
// equation's coefficients are enough to evaluate that.

import ./convert
import ./evaluate
import ./form { Form }
import ./fraction { Fraction }
import ./groups { Groups }
import ./meaning
import ./newton
import ./pattern { Pattern }
import ./power_sums { PowerSums }
import ./problem { Problem }
import ./product
import ./rational
import ./remainders { Remainders }
import ./roots { Roots }
import ./scaling
import ./terms { Terms }

// Takes terms in `size` variables, and returns the equation whose roots are their values.
pub fn equation(terms: Terms, form: Form, size: Size, roots: Roots) -> List<Fraction>
    fails Problem {
  spec group_count = meaning.choose(roots.count(), size)
  claim if group_count > problem.max_degree { fails :degree_too_large } else { succeeds }
  claim if succeeds {
    result.size == group_count + 1 and result[0].value() == rational.one()
  }

  groups = Groups { size, members: roots.count() }
  count = groups.count() else fail :degree_too_large
  if count == 0 { return [Fraction(1)] }

  // The only group is every root, so nothing has to be converted.
  if size == roots.count() {
    return [Fraction(1), evaluate.at_roots(terms, form, roots).neg()]
  }

  (scaled, factor) = roots.scaled(roots.count())
  (formula, share) = scaling.whole_terms(convert.rewrite(terms, form, :monomial, size), factor)
  elementary = newton.elementary_of(power_sums_of_values(formula, groups, count, scaled))

  // The coefficients are the values' elementary polynomials, with every other sign changed.
  [Fraction(1)] + scaling.with_roots_times(elementary[1..], share.neg())
}

// Takes terms in `size` variables, and returns the product of their values.
pub fn product_of(terms: Terms, form: Form, size: Size, roots: Roots) -> Fraction fails Problem {
  spec group_count = meaning.choose(roots.count(), size)
  claim if group_count > problem.max_degree { fails :degree_too_large } else { succeeds }

  count = Groups { size, members: roots.count() }.count() else fail :degree_too_large
  if terms.is_constant() { return terms.coefficient(Pattern.empty()).pow(count) }

  last = equation(terms, form, size, roots)[count]
  if count % 2 == 0 { last } else { last.neg() }
}

// Returns p1 to p(count) of the values of some monomials.
fn power_sums_of_values(
  formula: Terms,
  groups: Groups,
  count: Size,
  roots: Roots,
) -> List<Fraction> {
  claim result.size == count

  // This is how many monomials have every exponent below the number of roots.
  most_reduced = Groups { ..groups, members: groups.members + groups.size - 1 }.count()

  var remainders = Remainders.of(roots), of_roots = PowerSums.of_roots(roots)
  var power = Terms.of(Pattern.empty()), sums = List<Fraction>()
  for _ in 0..count {
    power = product.of(power, formula, :monomial, groups.size)

    // Reducing a short power would usually make it longer, so that waits until it's sure to help,
    // or until the degree is too high to evaluate.
    is_long = most_reduced is some(most) and power.coefficients.size > most
    if is_long or (power.degree() else 0) > problem.max_degree {
      power = remainders.reduce(power, groups.size)
    }

    sums.push(convert.value_of_monomials(groups.carry(power, :monomial, :sum), edit of_roots))
  }

  sums
}
