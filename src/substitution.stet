// Rewrites terms by replacing each of their generators with terms that equal it.

part proofs/substitution

import ./factoring
import ./form { Form }
import ./generators { Generators, symbol }
import ./meaning { Valuation }
import ./pending { Pending }
import ./product
import ./proofs/rewriting { Goal, has_kept_fitting_terms, is_rewritten }
import ./rational
import ./terms { Terms }

// Returns what the terms come to in that many variables.
pub fn restrict(terms: Terms, form: Form, variable_count: Size?) -> Terms {
  claim result.fits(form, variable_count)
  claim is_rewritten(terms, form, result, form, variable_count)
  claim has_kept_fitting_terms(terms, result, form, variable_count)

  count = variable_count else return terms
  if form != :power_sum { return terms.fitting(form, count) }
  if terms.coefficients.all((pattern, _) => pattern.variables_needed(form) <= count) {
    return terms
  }

  var replacements = Map<Int, Terms>()
  for index in terms.parts() { replacements[index] = power_sum_in(count, index) }

  substitute(terms, proof_only(:power_sum), replacements, :power_sum, count)
}

// Writes a power sum with only the first `count` of them.
fn power_sum_in(count: Size, index: Int) -> Terms {
  claim replaces(result, index, :power_sum, :power_sum, count)

  if index <= count { return symbol(index) }

  // A power sum above the last variable isn't zero, but the elementary generators there are.
  exchange(exchange(symbol(index), :power_sum, :elementary, count), :elementary, :power_sum, count)
}

pub fn to_monomials(terms: Terms, source: Generators, variable_count: Size?) -> Terms {
  proved require source == :power_sum or terms.fits(:elementary, variable_count)
  claim result.fits(:monomial, variable_count)
  claim is_rewritten(terms, source.form(), result, :monomial, variable_count)

  var replacements = Map<Int, Terms>()
  for index in terms.parts() { replacements[index] = Terms.of(source.monomial(index)) }

  substitute(terms, proof_only(source.form()), replacements, :monomial, variable_count)
}

// Changes from one kind of generator to the other, without expanding any product into monomials.
pub fn exchange(
  terms: Terms,
  source: Generators,
  target: Generators,
  variable_count: Size?,
) -> Terms {
  require source != target
  proved require source == :power_sum or terms.fits(:elementary, variable_count)
  claim result.fits(target.form(), variable_count)
  claim is_rewritten(terms, source.form(), result, target.form(), variable_count)

  var replacements = Map<Int, Terms>()
  for index in terms.parts() {
    invariant are_replacements(replacements, source.form(), target.form(), variable_count)

    monomial = Terms.of(source.monomial(index))
    replacement = match target {
      :elementary => factoring.to_elementary(monomial, variable_count)

      // These fit, since the elementary generator does, and none of them is above it.
      :power_sum => factoring.to_unrestricted_power_sums(monomial, variable_count)
    }

    prove replaces(replacement, index, source.form(), target.form(), variable_count)
    replacements[index] = replacement
  }

  substitute(terms, proof_only(source.form()), replacements, target.form(), variable_count)
}

// Replaces each generator in `terms` by Horner's rule, so that terms with a common factor share the
// work of multiplying by it. The replacements are in the form `to`, and so is the answer.
fn substitute(
  terms: Terms,
  from: ProofOnly<Form>,
  replacements: Map<Int, Terms>,
  to: Form,
  variable_count: Size?,
) -> Terms {
  proved require from != :monomial and are_replacements(replacements, from, to, variable_count)

  // An elementary term that doesn't fit is zero, but finding that out here could take any time.
  proved require from == :power_sum or terms.fits(from, variable_count)
  claim result.fits(to, variable_count)
  claim is_rewritten(terms, from, result, to, variable_count)

  // What's still to be added to the answer is each pattern's generators times its terms. Removing a
  // part makes a pattern come out later, so each one is only visited once.
  var answer = Terms.zero(), pending = Pending.of(terms, :largest_parts)
  spec goal = Goal { terms, from, to, variable_count, factors: :symbols }
  proof goal.start(answer, pending)
  loop {
    invariant answer.fits(to, variable_count) and pending.fits(to, variable_count)

    // What's done and what's pending always add up to the value of `terms`.
    invariant goal.is_split(answer, pending)

    spec before = pending
    (pattern, sum) = pending.pop() else {
      proof goal.finish(answer, before)
      return answer
    }

    spec taken = sum
    if pattern.is_empty() {
      spec earlier = answer
      answer.add(sum)
      proof goal.move_constant(earlier, before, answer, pending, pattern, taken)
      continue
    }

    // The order only affects the time. In monomials, a large generator is the costliest to multiply
    // by, so it goes while the sums are still short. In the other forms, a small one is replaced by
    // few terms, and in few variables the other order is slower by a factor that grows with the
    // degree.
    (index, rest) = if to == :monomial { pattern.split_largest() } else { pattern.split_smallest() }
    prove if replacements.get(index) is some(replacement) {
      replaces(replacement, index, from, to, variable_count)
    }

    pending.add(rest, product.of(replacements[index], sum, to, variable_count))
    prove every at: Valuation {
      if goal.covers(at) {
        pending.value(at.in_form(from), to) == before.value(at.in_form(from), to)
      }
    } by {
      source = at.in_form(from)
      rational.regroup_product(source.of(rest), source.generator(index), sum.value(at))
    }
  }
}
