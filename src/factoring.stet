// Rewrites monomials with generators, by factoring those out one at a time.

part proofs/factoring

import ./form { Form }
import ./fraction { Fraction }
import ./generators { Generators, symbol }
import ./meaning { Valuation }
import ./pattern { Pattern }
import ./pending { Pending }
import ./power_sums { PowerSums }
import ./product
import ./proofs/rewriting { Goal, is_rewritten }
import ./rational { Rational }
import ./terms { Terms }

pub fn to_elementary(monomials: Terms, variable_count: Size?) -> Terms {
  claim result.fits(:elementary, variable_count)
  claim is_rewritten(monomials, :monomial, result, :elementary, variable_count)

  to_symbols(monomials, :elementary, variable_count)
}

// The answer has the right value, but may not fit yet. Where the degree is above the number of
// variables, so are some of its power sums, and the caller has to rewrite those.
pub fn to_unrestricted_power_sums(monomials: Terms, variable_count: Size?) -> Terms {
  claim if every pattern, _ in monomials.coefficients {
    if pattern.fits(:monomial, variable_count) {
      Generators.power_sum.reaches(pattern, variable_count)
    }
  } {
    result.fits(:power_sum, variable_count)
  }

  claim is_rewritten(monomials, :monomial, result, :power_sum, variable_count)

  to_symbols(monomials, :power_sum, variable_count)
}

fn to_symbols(monomials: Terms, target: Generators, variable_count: Size?) -> Terms {
  claim if every pattern, _ in monomials.coefficients {
    if pattern.fits(:monomial, variable_count) { target.reaches(pattern, variable_count) }
  } {
    result.fits(target.form(), variable_count)
  }

  claim is_rewritten(monomials, :monomial, result, target.form(), variable_count)

  var factors = Factors.symbols
  if variable_count is some(count) {
    return factor_out(monomials.fitting(:monomial, count), target, count, edit factors)
  }

  factor_out(monomials, target, none, edit factors)
}

// What `factor_out` writes for each generator, which is either its symbol or its value.
pub type Factors = symbols | numbers(PowerSums)

// Returns `sum` times the generator with this index.
fn Factors.multiply(edit self, sum: Terms, index: Int, form: Form, variable_count: Size?) -> Terms {
  require form != :monomial
  claim if sum.fits(form, variable_count) and index <= (variable_count else index) {
    result.fits(form, variable_count)
  }

  claim if old self is :numbers(_) {
    self is :numbers(_) and (result.fits(form, 0) or not sum.fits(form, 0))
  }

  claim every at: Valuation {
    if (old self).are_right_at(at) { @are_right_at(at) }
  }

  claim every at: Valuation {
    if at.suits(form, variable_count) and (old self).are_right_at(at) {
      result.value(at) == at.generator(index).times(sum.value(at))
    }
  }

  match edit self {
    :symbols => product.of(symbol(index), sum, form, variable_count)
    :numbers(power_sums) => sum.scaled(power_sums.get(index))
  }
}

// Writes monomials in terms of generators. Each monomial is a generator times a monomial of lower
// degree, less the other terms of that product, and those are all rewritten in their turn.
pub fn factor_out(
  monomials: Terms,
  generators: Generators,
  variable_count: Size?,
  edit factors: Factors,
) -> Terms {
  spec form = generators.form()
  spec goal = Goal {
    terms: monomials,
    from: :monomial,
    to: form,
    variable_count,
    factors: old factors,
  }

  spec is_in_reach = every pattern, _ in monomials.coefficients {
    generators.reaches(pattern, variable_count)
  }

  claim if is_in_reach { result.fits(form, variable_count) }
  claim goal.is_met_by(result)

  // Only a constant fits in no variables.
  claim if old factors is :numbers(_) { factors is :numbers(_) and result.fits(form, 0) }

  // What's still to be added to the answer is each pattern's monomial times its terms.
  var answer = Terms.zero(), pending = Pending.of(monomials, generators.order())
  proof goal.start(answer, pending)
  loop {
    invariant if is_in_reach {
      answer.fits(form, variable_count) and generators.reaches_all(pending, variable_count)
    }

    invariant if old factors is :numbers(_) {
      factors is :numbers(_) and answer.fits(form, 0) and pending.fits(form, 0)
    }

    invariant every at: Valuation {
      if goal.covers(at) { factors.are_right_at(at) }
    }

    invariant goal.is_split(answer, pending)

    spec before = pending
    (pattern, sum) = pending.pop() else {
      proof goal.finish(answer, before)
      return answer
    }

    spec taken = sum
    if pattern.is_empty() or sum.is_zero() {
      spec earlier = answer
      answer.add(sum)
      proof goal.move_constant(earlier, before, answer, pending, pattern, taken)
      continue
    }

    (index, rest) = generators.split(pattern)
    (share, others) = solve_for(pattern, generators.monomial(index), rest, variable_count)
    spec popped = pending
    pending.add_scaled(rest, factors.multiply(sum, index, generators.form(), variable_count), share)
    pending.add_each(others, sum, share.neg())
    prove every at: Valuation {
      if goal.covers(at) {
        pending.value(at.in_form(:monomial), form) == before.value(at.in_form(:monomial), form)
      }
    } by {
      source = at.in_form(:monomial)
      if goal.covers(at) {
        put_back(
          popped.value(source, form),
          source.of(pattern),
          at.generator(index),
          source.of(rest),
          others.value(source),
          share.value(),
          sum.value(at),
        )
      }
    }
  }
}

// Takes a monomial that's a term of left * right, and returns the `share` and the `others` for
// which pattern = (left * right - others) * share.
fn solve_for(
  pattern: Pattern,
  left: Pattern,
  right: Pattern,
  variable_count: Size?,
) -> (Fraction, Terms) {
  claim every other, _ in result.1.coefficients {
    other.fits(:monomial, variable_count)
      and other.exact_degree() == left.exact_degree() + right.exact_degree()
  }

  claim every at: Valuation {
    if at.suits(:monomial, variable_count) {
      at.of(pattern) == at.of(left)
        .times(at.of(right))
        .plus(result.1.value(at).negated())
        .times(result.0.value())
    }
  }

  var others = Terms.zero()
  product.add_monomial_product(edit others, left, right, Fraction(1), variable_count)
  count = others.coefficient(pattern)
  share = count.inverse()
  others.add_term(pattern, count.neg())
  prove every at: Valuation {
    if at.suits(:monomial, variable_count) {
      at.of(pattern)
        == at.of(left).times(at.of(right)).plus(others.value(at).negated()).times(share.value())
    }
  } by {
    rational.identities(at.of(left).times(at.of(right)))
    if at.suits(:monomial, variable_count) {
      isolate(
        at.of(pattern),
        at.of(left).times(at.of(right)),
        others.value(at),
        count.value(),
        share.value(),
      )
    }
  }

  (share, others)
}
