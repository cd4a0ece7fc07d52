// Rewrites terms from one form to another.

part proofs/convert

import ./factoring
import ./form { Form }
import ./generators { Generators, symbol }
import ./meaning { Point, Valuation }
import ./pattern { Pattern }
import ./pending { Pending }
import ./product
import ./proofs/rewriting { Goal, has_kept_fitting_terms, is_rewritten }
import ./rational { Rational }
import ./routes
import ./terms { Terms }

// The terms given may need more than `variable_count` variables, but those returned don't.
pub fn rewrite(terms: Terms, from: Form, to: Form, variable_count: Size?) -> Terms {
  claim result.fits(to, variable_count)
  claim is_rewritten(terms, from, result, to, variable_count)
  claim if from == to { has_kept_fitting_terms(terms, result, to, variable_count) }

  kept = if from == :elementary { restrict(terms, from, variable_count) } else { terms }
  match (Generators.of(from), Generators.of(to)) {
    (some(source), some(target)) if source != target =>
      exchange(kept, source, target, variable_count)
    (some(:elementary), none) => to_monomials(kept, :elementary, variable_count)
    (some(:power_sum), none) => power_sums_to_monomials(kept, variable_count)
    (none, some(:elementary)) => factoring.to_elementary(kept, variable_count)
    (none, some(:power_sum)) => monomials_to_power_sums(kept, variable_count)
    else => restrict(kept, to, variable_count)
  }
}

fn monomials_to_power_sums(monomials: Terms, variable_count: Size?) -> Terms {
  claim result.fits(:power_sum, variable_count)
  claim is_rewritten(monomials, :monomial, result, :power_sum, variable_count)

  // This much is always quick, and shows what rewriting the high power sums would cost.
  unrestricted = factoring.to_unrestricted_power_sums(monomials, variable_count)
  count = variable_count else return unrestricted
  degrees = routes.costly_degrees(unrestricted, count)
  if degrees.is_empty() { return restrict(unrestricted, :power_sum, count) }

  (costly, others) = monomials.split_by_degree(degrees)
  var sum = exchange(factoring.to_elementary(costly, count), :elementary, :power_sum, count)
  sum.add(restrict(factoring.to_unrestricted_power_sums(others, count), :power_sum, count))
  sum
}

fn power_sums_to_monomials(power_sums: Terms, variable_count: Size?) -> Terms {
  claim result.fits(:monomial, variable_count)
  claim is_rewritten(power_sums, :power_sum, result, :monomial, variable_count)

  count = variable_count else return to_monomials(power_sums, :power_sum, none)
  (dense, others) = power_sums.split_by_degree(routes.dense_degrees(power_sums, count))
  elementary = exchange(dense, :power_sum, :elementary, count)
  var sum = if routes.prefers_elementary(elementary, dense, count) {
    to_monomials(elementary, :elementary, count)
  } else {
    // Power sums tend to have fractions as coefficients, whose gcds would take most of the time.
    (whole, unit) = dense.without_denominators()
    to_monomials(whole, :power_sum, count).scaled(unit)
  }

  sum.add(to_monomials(others, :power_sum, count))
  sum
}

// Returns what the terms come to in that many variables.
fn restrict(terms: Terms, form: Form, variable_count: Size?) -> Terms {
  claim result.fits(form, variable_count)
  claim is_rewritten(terms, form, result, form, variable_count)
  claim has_kept_fitting_terms(terms, result, form, variable_count)

  count = variable_count else return terms
  if form != :power_sum { return terms.fitting(form, count) }
  if terms.coefficients.all((pattern, _) => pattern.variables_needed(form) <= count) {
    return terms
  }

  var replacements = Map<Int, Terms>()
  for index in terms.parts() { replacements[index] = power_sum_in(count, index) }

  substitute(terms, proof_only(:power_sum), replacements, :power_sum, count)
}

// Writes a power sum with only the first `count` of them.
fn power_sum_in(count: Size, index: Int) -> Terms {
  claim replaces(result, index, :power_sum, :power_sum, count)

  if index <= count { return symbol(index) }

  // A power sum above the last variable isn't zero, but the elementary generators there are.
  exchange(exchange(symbol(index), :power_sum, :elementary, count), :elementary, :power_sum, count)
}

fn to_monomials(terms: Terms, source: Generators, variable_count: Size?) -> Terms {
  proved require source == :power_sum or terms.fits(:elementary, variable_count)
  claim result.fits(:monomial, variable_count)
  claim is_rewritten(terms, source.form(), result, :monomial, variable_count)

  var replacements = Map<Int, Terms>()
  for index in terms.parts() { replacements[index] = Terms.of(source.monomial(index)) }

  substitute(terms, proof_only(source.form()), replacements, :monomial, variable_count)
}

// Changes from one kind of generator to the other, without expanding any product into monomials.
fn exchange(terms: Terms, source: Generators, target: Generators, variable_count: Size?) -> Terms {
  require source != target
  proved require source == :power_sum or terms.fits(:elementary, variable_count)
  claim result.fits(target.form(), variable_count)
  claim is_rewritten(terms, source.form(), result, target.form(), variable_count)

  var replacements = Map<Int, Terms>()
  for index in terms.parts() {
    invariant are_replacements(replacements, source.form(), target.form(), variable_count)

    monomial = Terms.of(source.monomial(index))
    replacement = match target {
      :elementary => factoring.to_elementary(monomial, variable_count)

      // These fit, since the elementary generator does, and none of them is above it.
      :power_sum => factoring.to_unrestricted_power_sums(monomial, variable_count)
    }

    prove replaces(replacement, index, source.form(), target.form(), variable_count)
    replacements[index] = replacement
  }

  substitute(terms, proof_only(source.form()), replacements, target.form(), variable_count)
}

// Replaces each generator in `terms` by Horner's rule, so that terms with a common factor share the
// work of multiplying by it. The replacements are in the form `to`, and so is the answer.
fn substitute(
  terms: Terms,
  from: ProofOnly<Form>,
  replacements: Map<Int, Terms>,
  to: Form,
  variable_count: Size?,
) -> Terms {
  proved require from != :monomial and are_replacements(replacements, from, to, variable_count)

  // An elementary term that doesn't fit is zero, but finding that out here could take any time.
  proved require from == :power_sum or terms.fits(from, variable_count)
  claim result.fits(to, variable_count)
  claim is_rewritten(terms, from, result, to, variable_count)

  // What's still to be added to the answer is each pattern's generators times its terms. Removing a
  // part makes a pattern come out later, so each one is only visited once.
  var answer = Terms.zero(), pending = Pending.of(terms, :largest_parts)
  spec goal = Goal { terms, from, to, variable_count, factors: :symbols }
  proof goal.start(answer, pending)
  loop {
    invariant answer.fits(to, variable_count) and pending.fits(to, variable_count)

    // What's done and what's pending always add up to the value of `terms`.
    invariant goal.is_split(answer, pending)

    spec before = pending
    (pattern, sum) = pending.pop() else {
      proof goal.finish(answer, before)
      return answer
    }

    spec taken = sum
    if pattern.is_empty() {
      spec earlier = answer
      answer.add(sum)
      proof goal.move_constant(earlier, before, answer, pending, pattern, taken)
      continue
    }

    // The order only affects the time. In monomials, a large generator is the costliest to multiply
    // by, so it goes while the sums are still short. In the other forms, a small one is replaced by
    // few terms, and in few variables the other order is slower by a factor that grows with the
    // degree.
    (index, rest) = if to == :monomial { pattern.split_largest() } else { pattern.split_smallest() }
    prove if replacements.get(index) is some(replacement) {
      replaces(replacement, index, from, to, variable_count)
    }

    pending.add(rest, product.of(replacements[index], sum, to, variable_count))
    prove every at: Valuation {
      if goal.covers(at) {
        pending.value(at.in_form(from), to) == before.value(at.in_form(from), to)
      }
    } by {
      source = at.in_form(from)
      rational.regroup_product(source.of(rest), source.generator(index), sum.value(at))
    }
  }
}
