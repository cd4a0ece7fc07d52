// Rewrites terms from one form to another, by choosing a route. Each step of one either substitutes
// for generators, or factors them out of monomials.

import ./estimates
import ./factoring
import ./form { Form }
import ./generators { Generators }
import ./proofs/rewriting { has_kept_fitting_terms, is_rewritten }
import ./substitution { exchange, restrict, to_monomials }
import ./terms { Terms }

// The terms given may need more than `variable_count` variables, but those returned don't.
pub fn rewrite(terms: Terms, from: Form, to: Form, variable_count: Size?) -> Terms {
  claim result.fits(to, variable_count)
  claim is_rewritten(terms, from, result, to, variable_count)
  claim if from == to { has_kept_fitting_terms(terms, result, to, variable_count) }

  kept = if from == :elementary { restrict(terms, from, variable_count) } else { terms }
  match (Generators.of(from), Generators.of(to)) {
    (some(source), some(target)) if source != target =>
      exchange(kept, source, target, variable_count)
    (some(:elementary), none) => to_monomials(kept, :elementary, variable_count)
    (some(:power_sum), none) => power_sums_to_monomials(kept, variable_count)
    (none, some(:elementary)) => factoring.to_elementary(kept, variable_count)
    (none, some(:power_sum)) => monomials_to_power_sums(kept, variable_count)
    else => restrict(kept, to, variable_count)
  }
}

fn monomials_to_power_sums(monomials: Terms, variable_count: Size?) -> Terms {
  claim result.fits(:power_sum, variable_count)
  claim is_rewritten(monomials, :monomial, result, :power_sum, variable_count)

  // This much is always quick, and shows what rewriting the high power sums would cost.
  unrestricted = factoring.to_unrestricted_power_sums(monomials, variable_count)
  count = variable_count else return unrestricted
  degrees = estimates.costly_degrees(unrestricted, count)
  if degrees.is_empty() { return restrict(unrestricted, :power_sum, count) }

  (costly, others) = monomials.split_by_degree(degrees)
  var sum = exchange(factoring.to_elementary(costly, count), :elementary, :power_sum, count)
  sum.add(restrict(factoring.to_unrestricted_power_sums(others, count), :power_sum, count))
  sum
}

fn power_sums_to_monomials(power_sums: Terms, variable_count: Size?) -> Terms {
  claim result.fits(:monomial, variable_count)
  claim is_rewritten(power_sums, :power_sum, result, :monomial, variable_count)

  count = variable_count else return to_monomials(power_sums, :power_sum, none)
  (dense, others) = power_sums.split_by_degree(estimates.dense_degrees(power_sums, count))
  elementary = exchange(dense, :power_sum, :elementary, count)
  var sum = if estimates.prefers_elementary(elementary, dense, count) {
    to_monomials(elementary, :elementary, count)
  } else {
    // Power sums tend to have fractions as coefficients, whose gcds would take most of the time.
    (whole, unit) = dense.without_denominators()
    to_monomials(whole, :power_sum, count).scaled(unit)
  }

  sum.add(to_monomials(others, :power_sum, count))
  sum
}
