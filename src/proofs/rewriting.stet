// What it means to rewrite terms, and the steps that the proofs of substituting and of factoring
// out have in common.

import ../factoring { Factors }
import ../form { Form }
import ../meaning { Valuation }
import ../pattern { Pattern }
import ../pending { Pending }
import ../rational
import ../terms { Terms }
import ./generator_laws

// Says that `after` is what `before` comes to in that form and number of variables.
pub spec fn is_rewritten(
  before: Terms,
  from: Form,
  after: Terms,
  to: Form,
  variable_count: Size?,
) -> Bool {
  every at: Valuation {
    if at.suits(to, variable_count) { after.value(at) == before.value(at.in_form(from)) }
  }
}

// Says that `after` has just the terms of `before` that fit, unless a power sum has to be
// rewritten.
pub spec fn has_kept_fitting_terms(
  before: Terms,
  after: Terms,
  form: Form,
  variable_count: Size?,
) -> Bool {
  (form == :power_sum and not before.fits(form, variable_count)) or every pattern: Pattern {
    after.coefficients.get(pattern)
      == if pattern.fits(form, variable_count) { before.coefficients.get(pattern) } else { none }
  }
}

// What a conversion was asked for.
pub spec data Goal { terms: Terms, from: Form, to: Form, variable_count: Size?, factors: Factors }

pub spec fn Goal.covers(self, at: Valuation) -> Bool {
  at.suits(@to, @variable_count) and @factors.are_right_at(at)
}

pub spec fn Goal.is_met_by(self, answer: Terms) -> Bool {
  every at: Valuation {
    if @covers(at) { answer.value(at) == @terms.value(at.in_form(@from)) }
  }
}

// Says that what's done and what's pending add up to the goal.
pub spec fn Goal.is_split(self, answer: Terms, pending: Pending) -> Bool {
  every at: Valuation {
    if @covers(at) {
      answer.value(at).plus(pending.value(at.in_form(@from), @to))
        == @terms.value(at.in_form(@from))
    }
  }
}

pub proof fn Goal.start(self, answer: Terms, pending: Pending) {
  require every at: Valuation { answer.value(at) == rational.zero() }
  require every at: Valuation { pending.value(at, @to) == @terms.value(at) }
  claim @is_split(answer, pending)

  prove every at: Valuation {
    answer.value(at).plus(pending.value(at.in_form(@from), @to)) == @terms.value(at.in_form(@from))
  } by {
    rational.identities(@terms.value(at.in_form(@from)))
  }
}

pub proof fn Goal.finish(self, answer: Terms, pending: Pending) {
  require @is_split(answer, pending),
    every at: Valuation { pending.value(at, @to) == rational.zero() }
  claim @is_met_by(answer)

  prove every at: Valuation {
    if @covers(at) { answer.value(at) == @terms.value(at.in_form(@from)) }
  } by {
    rational.identities(answer.value(at))
  }
}

// Terms that multiply the empty pattern can go straight to the answer, and so can zero.
pub proof fn Goal.move_constant(
  self,
  answer: Terms,
  pending: Pending,
  new_answer: Terms,
  new_pending: Pending,
  pattern: Pattern,
  sum: Terms,
) {
  require @is_split(answer, pending), pattern.runs.size == 0 or sum.coefficients.is_empty()
  require every at: Valuation { new_answer.value(at) == answer.value(at).plus(sum.value(at)) }
  require every at: Valuation {
    pending.value(at, @to)
      == new_pending.value(at, @to).plus(at.of(pattern).times(sum.value(at.in_form(@to))))
  }

  claim @is_split(new_answer, new_pending)

  prove every at: Valuation {
    if @covers(at) {
      new_answer.value(at).plus(new_pending.value(at.in_form(@from), @to))
        == answer.value(at).plus(pending.value(at.in_form(@from), @to))
    }
  } by {
    source = at.in_form(@from)
    if pattern.runs.size == 0 {
      generator_laws.empty_pattern(pattern, source)
    } else {
      sum.zero_has_no_value(at)
    }

    rational.identities(sum.value(at))
    rational.identities(source.of(pattern))
    rational.regroup_sum(answer.value(at), new_pending.value(source, @to), sum.value(at))
  }
}
