// A formula's values on the groups of an equation's roots. Neither is ever found, but the sum of
// the values' j-th powers is the sum of the formula's j-th power over the groups, and the
// equation's coefficients are enough to evaluate that.

import ./convert
import ./evaluate
import ./form { Form }
import ./fraction { Fraction }
import ./groups { Groups }
import ./left_out
import ./meaning
import ./monomial_values { MonomialValues }
import ./newton
import ./pattern { Pattern }
import ./power_sums { PowerSums }
import ./problem { Problem }
import ./rational
import ./remainders { Remainders }
import ./roots { Roots }
import ./scaling
import ./terms { Terms }

// Takes terms in `size` variables, and returns the equation whose roots are their values.
pub fn equation(terms: Terms, form: Form, size: Size, roots: Roots) -> List<Fraction>
    fails Problem {
  spec group_count = meaning.choose(roots.count(), size)
  claim if group_count > problem.max_degree { fails :degree_too_large } else { succeeds }
  claim if succeeds {
    result.size == group_count + 1 and result[0].value() == rational.one()
  }

  count = Groups { size, members: roots.count() }.count() else fail :degree_too_large
  if count == 0 { return [Fraction(1)] }

  // The only group is every root, so nothing has to be converted.
  if size == roots.count() {
    return [Fraction(1), evaluate.at_roots(terms, form, roots).neg()]
  }

  // A formula's powers have far fewer terms in fewer variables, unless it only depends on the
  // group's product. Then they're short in the group's own, which wins if it leaves out over two.
  others = roots.count() - size
  if others < size {
    powers = left_out.powers_of_product(terms, form, size)
    if powers is some([(exponent, coefficient)]) and exponent > 0 {
      return of_product(exponent, coefficient, size, count, roots)
    }

    if powers is none or others <= 2 {
      return of_monomials(left_out.formula(terms, form, roots, others), others, count, roots)
    }
  }

  of_monomials(convert.rewrite(terms, form, :monomial, size), size, count, roots)
}

// Returns the equation of some monomials' values on all `count` groups.
fn of_monomials(monomials: Terms, size: Size, count: Size, roots: Roots) -> List<Fraction> {
  claim result.size == count + 1 and result[0].value() == rational.one()

  (scaled, factor) = roots.scaled(roots.count())
  var (formula, share) = scaling.whole_terms(monomials, factor)

  // A constant would give each power all the terms of the lower ones, so it's put back afterward.
  constant = formula.coefficient(Pattern.empty())
  formula.add_term(Pattern.empty(), constant.neg())
  var elementary = newton.elementary_of(power_sums_of_values(formula, size, count, scaled))
  if not constant.is_zero() { add_to_each_value(edit elementary, constant) }

  // The coefficients are the values' elementary polynomials, with every other sign changed.
  [Fraction(1)] + scaling.with_roots_times(elementary[1..], share.neg())
}

// e0, e1 and so on are the coefficients of the product of every x + value, and this puts
// x + constant in place of x, by Horner's rule.
fn add_to_each_value(edit elementary: List<Fraction>, constant: Fraction) {
  claim elementary.size == (old elementary).size

  for last in reverse 0..elementary.size {
    for k in 0..last {
      elementary[k + 1] = elementary[k + 1].add(elementary[k].mul(constant))
    }
  }
}

// Returns the equation for a coefficient times a power of a group's product. That product is the
// product of all the roots over that of those left out, and reversing an equation inverts its
// roots.
fn of_product(
  exponent: Int,
  coefficient: Fraction,
  size: Size,
  count: Size,
  roots: Roots,
) -> List<Fraction> {
  claim result.size == count + 1 and result[0].value() == rational.one()

  // The value is 0 on any group that has a root of 0.
  nonzero = roots.without_zeros()
  groups = Groups { size, members: nonzero.count() }.count() else panic("they're among the groups")
  zeros = List.filled(Size(count - groups), Fraction(0))
  if groups == 0 { return [Fraction(1)] + zeros }

  others = nonzero.count() - size
  divisors = of_monomials(Terms.of(Pattern.repeated(exponent, others)), others, groups, nonzero)
  share = divisors[groups].inverse()
  inverted = List.filled_by(groups, at => divisors[groups - 1 - at].mul(share))
  dividend = coefficient.mul(nonzero.elementary(nonzero.count()).pow(exponent))
  [Fraction(1)] + scaling.with_roots_times(inverted, dividend) + zeros
}

// Takes terms in `size` variables, and returns the product of their values.
pub fn product_of(terms: Terms, form: Form, size: Size, roots: Roots) -> Fraction fails Problem {
  spec group_count = meaning.choose(roots.count(), size)
  claim if group_count > problem.max_degree { fails :degree_too_large } else { succeeds }

  count = Groups { size, members: roots.count() }.count() else fail :degree_too_large
  if terms.is_constant() { return terms.coefficient(Pattern.empty()).pow(count) }

  last = equation(terms, form, size, roots)[count]
  if count % 2 == 0 { last } else { last.neg() }
}

// Returns p1 to p(count) of the values of some monomials.
fn power_sums_of_values(formula: Terms, size: Size, count: Size, roots: Roots) -> List<Fraction> {
  claim result.size == count

  groups = Groups { size, members: roots.count() }
  var remainders = Remainders.of(roots, size), values = MonomialValues(PowerSums.of_roots(roots))
  var power = Terms.of(Pattern.empty()), sums = List<Fraction>()
  for _ in 0..count {
    power = remainders.multiply(power, formula)
    sums.push(values.of(groups.carry(power, :monomial, :sum)))
  }

  sums
}
