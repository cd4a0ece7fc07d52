// Rewrites terms from one form to another.

part proofs/convert

import ./form { Form }
import ./fraction { Fraction }
import ./generators { Generators, symbol }
import ./meaning { Point, Valuation }
import ./pattern { Pattern }
import ./pending { Pending }
import ./power_sums { PowerSums }
import ./product
import ./proofs/generator_laws
import ./rational { Rational }
import ./routes
import ./terms { Terms }

// Says that `after` is what `before` comes to in that form and number of variables.
pub spec fn is_rewritten(
  before: Terms,
  from: Form,
  after: Terms,
  to: Form,
  variable_count: Size?,
) -> Bool {
  every at: Valuation {
    if at.suits(to, variable_count) { after.value(at) == before.value(at.in_form(from)) }
  }
}

// Says that `after` has just the terms of `before` that fit, unless a power sum has to be
// rewritten.
pub spec fn has_kept_fitting_terms(
  before: Terms,
  after: Terms,
  form: Form,
  variable_count: Size?,
) -> Bool {
  (form == :power_sum and not before.fits(form, variable_count)) or every pattern: Pattern {
    after.coefficients.get(pattern)
      == if pattern.fits(form, variable_count) { before.coefficients.get(pattern) } else { none }
  }
}

// The terms given may need more than `variable_count` variables, but those returned don't.
pub fn rewrite(terms: Terms, from: Form, to: Form, variable_count: Size?) -> Terms {
  claim result.fits(to, variable_count)
  claim is_rewritten(terms, from, result, to, variable_count)
  claim if from == to { has_kept_fitting_terms(terms, result, to, variable_count) }

  kept = if from == :elementary { restrict(terms, from, variable_count) } else { terms }
  match (Generators.of(from), Generators.of(to)) {
    (some(source), some(target)) if source != target =>
      exchange(kept, source, target, variable_count)
    (some(:elementary), none) => to_monomials(kept, :elementary, variable_count)
    (some(:power_sum), none) => power_sums_to_monomials(kept, variable_count)
    (none, some(:elementary)) => from_monomials(kept, :elementary, variable_count)
    (none, some(:power_sum)) => monomials_to_power_sums(kept, variable_count)
    else => restrict(kept, to, variable_count)
  }
}

fn monomials_to_power_sums(monomials: Terms, variable_count: Size?) -> Terms {
  claim result.fits(:power_sum, variable_count)
  claim is_rewritten(monomials, :monomial, result, :power_sum, variable_count)

  // This much is always quick, and shows what rewriting the high power sums would cost.
  open = from_monomials(monomials, :power_sum, variable_count)
  count = variable_count else return open
  degrees = routes.costly_degrees(open, count)
  if degrees.is_empty() { return restrict(open, :power_sum, count) }

  (costly, others) = monomials.split_by_degree(degrees)
  var sum = exchange(from_monomials(costly, :elementary, count), :elementary, :power_sum, count)
  sum.add(restrict(from_monomials(others, :power_sum, count), :power_sum, count))
  sum
}

fn power_sums_to_monomials(power_sums: Terms, variable_count: Size?) -> Terms {
  claim result.fits(:monomial, variable_count)
  claim is_rewritten(power_sums, :power_sum, result, :monomial, variable_count)

  count = variable_count else return to_monomials(power_sums, :power_sum, none)
  (dense, others) = power_sums.split_by_degree(routes.dense_degrees(power_sums, count))
  elementary = exchange(dense, :power_sum, :elementary, count)
  var sum = if routes.prefers_elementary(elementary, dense, count) {
    to_monomials(elementary, :elementary, count)
  } else {
    // Power sums tend to have fractions as coefficients, whose gcds would take most of the time.
    (whole, unit) = dense.without_denominators()
    to_monomials(whole, :power_sum, count).scaled(unit)
  }

  sum.add(to_monomials(others, :power_sum, count))
  sum
}

// Returns what the terms come to in that many variables.
fn restrict(terms: Terms, form: Form, variable_count: Size?) -> Terms {
  claim result.fits(form, variable_count)
  claim is_rewritten(terms, form, result, form, variable_count)
  claim has_kept_fitting_terms(terms, result, form, variable_count)

  count = variable_count else return terms
  if form != :power_sum { return terms.fitting(form, count) }
  if terms.coefficients.all((pattern, _) => pattern.variables_needed(form) <= count) {
    return terms
  }

  var replacements = Map<Int, Terms>()
  for index in terms.parts() { replacements[index] = power_sum_in(count, index) }

  substitute(terms, proof_only(:power_sum), replacements, :power_sum, count)
}

// Writes a power sum with only the first `count` of them.
fn power_sum_in(count: Size, index: Int) -> Terms {
  claim replaces(result, index, :power_sum, :power_sum, count)

  if index <= count { return symbol(index) }

  // A power sum above the last variable isn't zero, but the elementary generators there are.
  exchange(exchange(symbol(index), :power_sum, :elementary, count), :elementary, :power_sum, count)
}

fn to_monomials(terms: Terms, source: Generators, variable_count: Size?) -> Terms {
  proved require source == :power_sum or terms.fits(:elementary, variable_count)
  claim result.fits(:monomial, variable_count)
  claim is_rewritten(terms, source.form(), result, :monomial, variable_count)

  var replacements = Map<Int, Terms>()
  for index in terms.parts() { replacements[index] = Terms.of(source.monomial(index)) }

  substitute(terms, proof_only(source.form()), replacements, :monomial, variable_count)
}

fn from_monomials(monomials: Terms, target: Generators, variable_count: Size?) -> Terms {
  claim if every pattern, _ in monomials.coefficients {
    if pattern.fits(:monomial, variable_count) { target.reaches(pattern, variable_count) }
  } {
    result.fits(target.form(), variable_count)
  }

  claim is_rewritten(monomials, :monomial, result, target.form(), variable_count)

  var factors = Factors.symbols
  if variable_count is some(count) {
    return factor_out(monomials.fitting(:monomial, count), target, count, edit factors)
  }

  factor_out(monomials, target, none, edit factors)
}

// Converts to power sums with a number in place of each, so that no formula has to be built. The
// power sums that it works out are kept for the next call.
pub fn value_of_monomials(monomials: Terms, edit power_sums: PowerSums) -> Fraction {
  claim every at: Valuation {
    if (old power_sums).are_for(at) { result.value() == monomials.value(at.in_form(:monomial)) }
  }

  var factors = Factors.numbers(replace(edit power_sums, PowerSums.of_data([])))
  constant = factor_out(monomials, :power_sum, none, edit factors)
  :numbers(extended) = take factors else panic("the factors are still numbers")
  power_sums = extended
  coefficient = constant.coefficient(Pattern.empty())
  prove every at: Valuation { constant.value(at) == coefficient.value() } by {
    constant.value_of_constant(Pattern.empty(), at)
  }

  coefficient
}

// Changes from one kind of generator to the other, without expanding any product into monomials.
fn exchange(terms: Terms, source: Generators, target: Generators, variable_count: Size?) -> Terms {
  require source != target
  proved require source == :power_sum or terms.fits(:elementary, variable_count)
  claim result.fits(target.form(), variable_count)
  claim is_rewritten(terms, source.form(), result, target.form(), variable_count)

  var replacements = Map<Int, Terms>()
  for index in terms.parts() {
    invariant are_replacements(replacements, source.form(), target.form(), variable_count)

    replacement = from_monomials(Terms.of(source.monomial(index)), target, variable_count)
    prove replaces(replacement, index, source.form(), target.form(), variable_count)
    replacements[index] = replacement
  }

  substitute(terms, proof_only(source.form()), replacements, target.form(), variable_count)
}

// Replaces each generator in `terms` by Horner's rule, so that terms with a common factor share the
// work of multiplying by it. The replacements are in the form `to`, and so is the answer.
fn substitute(
  terms: Terms,
  from: ProofOnly<Form>,
  replacements: Map<Int, Terms>,
  to: Form,
  variable_count: Size?,
) -> Terms {
  proved require from != :monomial and are_replacements(replacements, from, to, variable_count)

  // An elementary term that doesn't fit is zero, but finding that out here could take any time.
  proved require from == :power_sum or terms.fits(from, variable_count)
  claim result.fits(to, variable_count)
  claim is_rewritten(terms, from, result, to, variable_count)

  // What's still to be added to the answer is each pattern's generators times its terms. Removing a
  // part makes a pattern come out later, so each one is only visited once.
  var answer = Terms.zero(), pending = Pending.of(terms, :largest_parts)
  spec goal = Goal { terms, from, to, variable_count, factors: :symbols }
  proof goal.start(answer, pending)
  loop {
    invariant answer.fits(to, variable_count) and pending.fits(to, variable_count)

    // What's done and what's pending always add up to the value of `terms`.
    invariant goal.is_split(answer, pending)

    spec before = pending
    (pattern, sum) = pending.pop() else {
      proof goal.finish(answer, before)
      return answer
    }

    spec taken = sum
    if pattern.is_empty() {
      spec earlier = answer
      answer.add(sum)
      proof goal.move_constant(earlier, before, answer, pending, pattern, taken)
      continue
    }

    // The order only affects the time. In monomials, a large generator is the costliest to multiply
    // by, so it goes while the sums are still short. In the other forms, a small one is replaced by
    // few terms, and in few variables the other order is slower by a factor that grows with the
    // degree.
    (index, rest) = if to == :monomial { pattern.split_largest() } else { pattern.split_smallest() }
    prove if replacements.get(index) is some(replacement) {
      replaces(replacement, index, from, to, variable_count)
    }

    pending.add(rest, product.of(replacements[index], sum, to, variable_count))
    prove every at: Valuation {
      if goal.covers(at) {
        pending.value(at.in_form(from), to) == before.value(at.in_form(from), to)
      }
    } by {
      source = at.in_form(from)
      rational.regroup_product(source.of(rest), source.generator(index), sum.value(at))
    }
  }
}

// What `factor_out` writes for each generator, which is either its symbol or its value.
type Factors = symbols | numbers(PowerSums)

// Returns `sum` times the generator with this index.
fn Factors.multiply(edit self, sum: Terms, index: Int, form: Form, variable_count: Size?) -> Terms {
  require form != :monomial
  claim if sum.fits(form, variable_count) and index <= (variable_count else index) {
    result.fits(form, variable_count)
  }

  claim if old self is :numbers(_) {
    self is :numbers(_) and (result.fits(form, 0) or not sum.fits(form, 0))
  }

  claim every at: Valuation {
    if (old self).are_right_at(at) { @are_right_at(at) }
  }

  claim every at: Valuation {
    if at.suits(form, variable_count) and (old self).are_right_at(at) {
      result.value(at) == at.generator(index).times(sum.value(at))
    }
  }

  match edit self {
    :symbols => product.of(symbol(index), sum, form, variable_count)
    :numbers(power_sums) => sum.scaled(power_sums.get(index))
  }
}

// Writes monomials in terms of generators. Each monomial is a generator times a monomial of lower
// degree, less the other terms of that product, and those are all rewritten in their turn.
fn factor_out(
  monomials: Terms,
  generators: Generators,
  variable_count: Size?,
  edit factors: Factors,
) -> Terms {
  spec form = generators.form()
  spec goal = Goal {
    terms: monomials,
    from: :monomial,
    to: form,
    variable_count,
    factors: old factors,
  }

  spec is_in_reach = every pattern, _ in monomials.coefficients {
    generators.reaches(pattern, variable_count)
  }

  claim if is_in_reach { result.fits(form, variable_count) }
  claim goal.is_met_by(result)

  // Only a constant fits in no variables.
  claim if old factors is :numbers(_) { result.fits(form, 0) }

  // What's still to be added to the answer is each pattern's monomial times its terms.
  var answer = Terms.zero(), pending = Pending.of(monomials, generators.order())
  proof goal.start(answer, pending)
  loop {
    invariant if is_in_reach {
      answer.fits(form, variable_count) and generators.reaches_all(pending, variable_count)
    }

    invariant if old factors is :numbers(_) {
      factors is :numbers(_) and answer.fits(form, 0) and pending.fits(form, 0)
    }

    invariant every at: Valuation {
      if goal.covers(at) { factors.are_right_at(at) }
    }

    invariant goal.is_split(answer, pending)

    spec before = pending
    (pattern, sum) = pending.pop() else {
      proof goal.finish(answer, before)
      return answer
    }

    spec taken = sum
    if pattern.is_empty() or sum.is_zero() {
      spec earlier = answer
      answer.add(sum)
      proof goal.move_constant(earlier, before, answer, pending, pattern, taken)
      continue
    }

    (index, rest) = generators.split(pattern)
    (share, others) = solve_for(pattern, generators.monomial(index), rest, variable_count)
    spec popped = pending
    pending.add_scaled(rest, factors.multiply(sum, index, generators.form(), variable_count), share)
    pending.add_each(others, sum, share.neg())
    prove every at: Valuation {
      if goal.covers(at) {
        pending.value(at.in_form(:monomial), form) == before.value(at.in_form(:monomial), form)
      }
    } by {
      source = at.in_form(:monomial)
      if goal.covers(at) {
        put_back(
          popped.value(source, form),
          source.of(pattern),
          at.generator(index),
          source.of(rest),
          others.value(source),
          share.value(),
          sum.value(at),
        )
      }
    }
  }
}

// Takes a monomial that's a term of left * right, and returns the `share` and the `others` for
// which pattern = (left * right - others) * share.
fn solve_for(
  pattern: Pattern,
  left: Pattern,
  right: Pattern,
  variable_count: Size?,
) -> (Fraction, Terms) {
  claim every other, _ in result.1.coefficients {
    other.fits(:monomial, variable_count)
      and other.exact_degree() == left.exact_degree() + right.exact_degree()
  }

  claim every at: Valuation {
    if at.suits(:monomial, variable_count) {
      at.of(pattern) == at.of(left)
        .times(at.of(right))
        .plus(result.1.value(at).negated())
        .times(result.0.value())
    }
  }

  var others = Terms.zero()
  product.add_monomial_product(edit others, left, right, Fraction(1), variable_count)
  count = others.coefficient(pattern)
  share = count.inverse()
  others.add_term(pattern, count.neg())
  prove every at: Valuation {
    if at.suits(:monomial, variable_count) {
      at.of(pattern)
        == at.of(left).times(at.of(right)).plus(others.value(at).negated()).times(share.value())
    }
  } by {
    rational.identities(at.of(left).times(at.of(right)))
    if at.suits(:monomial, variable_count) {
      isolate(
        at.of(pattern),
        at.of(left).times(at.of(right)),
        others.value(at),
        count.value(),
        share.value(),
      )
    }
  }

  (share, others)
}
