// A formula's values on the groups of an equation's roots. Neither is ever found, but the sum of
// the values' j-th powers is the sum of the formula's j-th power over the groups, and the
// equation's coefficients are enough to evaluate that.

import ./convert
import ./equation { Equation }
import ./evaluate
import ./form { Form }
import ./fraction { Fraction }
import ./group_routes { ProductPower }
import ./groups { Groups }
import ./left_out { LeftOut }
import ./meaning
import ./monomial_values { MonomialValues }
import ./pattern { Pattern }
import ./power_sums { PowerSums }
import ./problem { Problem }
import ./remainders { Remainders }
import ./scaling { Scaled }
import ./terms { Terms }

// Takes terms in `size` variables, and returns the equation whose roots are their values.
pub fn equation_of(terms: Terms, form: Form, size: Size, equation: Equation) -> Equation
    fails Problem {
  spec exact_count = meaning.choose(equation.root_count(), size)
  claim if exact_count > problem.max_degree { fails :degree_too_large } else { succeeds }
  claim if succeeds { result.root_count() == exact_count }

  groups = Groups { size, members: equation.root_count() }
  group_count = groups.count() else fail :degree_too_large
  if group_count == 0 { return Equation.of_no_roots() }

  // There are as many sets of roots to leave out as there are groups.
  left_out_size = groups.left_out_size()
  match group_routes.choose(terms, form, groups) {
    :only_group => Equation.of_one_root(evaluate.at_roots(terms, form, equation))
    :own_members =>
      by_powers(convert.rewrite(terms, form, :monomial, size), size, group_count, equation)
    :left_out_by_monomials => {
      var left_out = LeftOut(equation, left_out_size)
      formula = left_out.rewrite_monomials(convert.rewrite(terms, form, :monomial, size))
      by_powers(formula, left_out_size, group_count, equation)
    }
    :left_out_by_generators(generators) => {
      var left_out = LeftOut(equation, left_out_size)
      formula = left_out.rewrite_generators(terms, generators)
      by_powers(formula, left_out_size, group_count, equation)
    }
    :left_out_product(power) => by_left_out_product(power, size, group_count, equation)
  }
}

// Takes terms in `size` variables, and returns the product of their values.
pub fn product_of(terms: Terms, form: Form, size: Size, equation: Equation) -> Fraction
    fails Problem {
  spec exact_count = meaning.choose(equation.root_count(), size)
  claim if exact_count > problem.max_degree { fails :degree_too_large } else { succeeds }

  group_count = Groups { size, members: equation.root_count() }.count() else fail :degree_too_large
  if terms.is_constant() { return terms.coefficient(Pattern.empty()).pow(group_count) }

  equation_of(terms, form, size, equation).product_of_roots()
}

// Returns the equation of some monomials' values, by adding up each of their powers.
fn by_powers(monomials: Terms, size: Size, group_count: Size, equation: Equation) -> Equation {
  claim result.root_count() == group_count

  scaled = Scaled.of(monomials, equation)

  // A constant would give each power all the terms of the lower ones, so it's put back afterward.
  var formula = copy scaled.monomials
  constant = formula.coefficient(Pattern.empty())
  formula.add_term(Pattern.empty(), constant.neg())
  sums = power_sums_of_values(formula, size, group_count, scaled.equation)
  scaled.restore_each(Equation.of_power_sums(sums).with_roots_plus(constant))
}

// Returns p1 to p(highest) of the values of some monomials.
fn power_sums_of_values(
  formula: Terms,
  size: Size,
  highest: Size,
  equation: Equation,
) -> List<Fraction> {
  claim result.size == highest

  groups = Groups { size, members: equation.root_count() }
  var remainders = Remainders.of(equation, size)
  var values = MonomialValues(PowerSums.of_roots(equation))
  var power = Terms.of(Pattern.empty()), sums = List<Fraction>()
  for _ in 0..highest {
    power = remainders.multiply(power, formula)
    sums.push(values.of(groups.carry(power, :monomial, :sum)))
  }

  sums
}

// A group's product is the product of all the roots over that of those left out.
fn by_left_out_product(
  power: ProductPower,
  size: Size,
  group_count: Size,
  equation: Equation,
) -> Equation {
  claim result.root_count() == group_count

  // The value is 0 on any group that has a root of 0.
  nonzero = equation.without_zero_roots()
  nonzero_groups = Groups { size, members: nonzero.root_count() }
  nonzero_count = nonzero_groups.count() else panic("they're among the groups")
  if nonzero_count == 0 { return Equation.of_no_roots().with_zero_roots(group_count) }

  left_out_size = nonzero_groups.left_out_size()
  divisor = Terms.of(Pattern.repeated(power.exponent, left_out_size))
  dividend = power.coefficient.mul(nonzero.product_of_roots().pow(power.exponent))
  by_powers(divisor, left_out_size, nonzero_count, nonzero)
    .with_roots_inverted()
    .with_roots_times(dividend)
    .with_zero_roots(group_count - nonzero_count)
}
