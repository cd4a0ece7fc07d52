// A formula's values on the groups of an equation's roots. Neither is ever found, but the sum of
// the values' j-th powers is the sum of the formula's j-th power over the groups, and the
// equation's coefficients are enough to evaluate that.

import ./convert
import ./equation { Equation }
import ./evaluate
import ./form { Form }
import ./fraction { Fraction }
import ./groups { Groups }
import ./left_out
import ./meaning
import ./monomial_values { MonomialValues }
import ./pattern { Pattern }
import ./power_sums { PowerSums }
import ./problem { Problem }
import ./remainders { Remainders }
import ./scaling { Scaled }
import ./terms { Terms }

// Takes terms in `size` variables, and returns the equation whose roots are their values.
pub fn equation_of(terms: Terms, form: Form, size: Size, equation: Equation) -> Equation
    fails Problem {
  spec group_count = meaning.choose(equation.root_count(), size)
  claim if group_count > problem.max_degree { fails :degree_too_large } else { succeeds }
  claim if succeeds { result.root_count() == group_count }

  count = Groups { size, members: equation.root_count() }.count() else fail :degree_too_large
  if count == 0 { return Equation.of_no_roots() }

  // The only group is every root, so nothing has to be converted.
  if size == equation.root_count() {
    return Equation.of_one_root(evaluate.at_roots(terms, form, equation))
  }

  // A formula's powers have far fewer terms in fewer variables, unless it only depends on the
  // group's product. Then they're short in the group's own, which wins if it leaves out over two.
  others = equation.root_count() - size
  if others < size {
    powers = left_out.powers_of_product(terms, form, size)
    if powers is some([(exponent, coefficient)]) and exponent > 0 {
      return of_product(exponent, coefficient, size, count, equation)
    }

    if powers is none or others <= 2 {
      return of_monomials(left_out.formula(terms, form, equation, others), others, count, equation)
    }
  }

  of_monomials(convert.rewrite(terms, form, :monomial, size), size, count, equation)
}

// Returns the equation of some monomials' values on all `count` groups.
fn of_monomials(monomials: Terms, size: Size, count: Size, equation: Equation) -> Equation {
  claim result.root_count() == count

  scaled = Scaled.of(monomials, equation)

  // A constant would give each power all the terms of the lower ones, so it's put back afterward.
  var formula = copy scaled.monomials
  constant = formula.coefficient(Pattern.empty())
  formula.add_term(Pattern.empty(), constant.neg())
  sums = power_sums_of_values(formula, size, count, scaled.equation)
  scaled.restore_each(Equation.of_power_sums(sums).with_roots_plus(constant))
}

// Returns the equation for a coefficient times a power of a group's product. That product is the
// product of all the roots over that of those left out.
fn of_product(
  exponent: Int,
  coefficient: Fraction,
  size: Size,
  count: Size,
  equation: Equation,
) -> Equation {
  claim result.root_count() == count

  // The value is 0 on any group that has a root of 0.
  nonzero = equation.without_zero_roots()
  groups =
    Groups { size, members: nonzero.root_count() }.count() else panic("they're among the groups")
  if groups == 0 { return Equation.of_no_roots().with_zero_roots(count) }

  others = nonzero.root_count() - size
  divisors = of_monomials(Terms.of(Pattern.repeated(exponent, others)), others, groups, nonzero)
  dividend = coefficient.mul(nonzero.product_of_roots().pow(exponent))
  divisors.with_roots_inverted().with_roots_times(dividend).with_zero_roots(count - groups)
}

// Takes terms in `size` variables, and returns the product of their values.
pub fn product_of(terms: Terms, form: Form, size: Size, equation: Equation) -> Fraction
    fails Problem {
  spec group_count = meaning.choose(equation.root_count(), size)
  claim if group_count > problem.max_degree { fails :degree_too_large } else { succeeds }

  count = Groups { size, members: equation.root_count() }.count() else fail :degree_too_large
  if terms.is_constant() { return terms.coefficient(Pattern.empty()).pow(count) }

  equation_of(terms, form, size, equation).product_of_roots()
}

// Returns p1 to p(count) of the values of some monomials.
fn power_sums_of_values(
  formula: Terms,
  size: Size,
  count: Size,
  equation: Equation,
) -> List<Fraction> {
  claim result.size == count

  groups = Groups { size, members: equation.root_count() }
  var remainders = Remainders.of(equation, size)
  var values = MonomialValues(PowerSums.of_roots(equation))
  var power = Terms.of(Pattern.empty()), sums = List<Fraction>()
  for _ in 0..count {
    power = remainders.multiply(power, formula)
    sums.push(values.of(groups.carry(power, :monomial, :sum)))
  }

  sums
}
