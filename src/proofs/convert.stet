// The terms and the steps of the proof that a conversion keeps a polynomial's value.

part of convert

// Says that these terms equal the generator with this index. A monomial product drops what doesn't
// fit by itself.
spec fn replaces(
  replacement: Terms,
  index: Int,
  from: Form,
  to: Form,
  variable_count: Size?,
) -> Bool {
  (to == :monomial or replacement.fits(to, variable_count)) and every at: Valuation {
    if at.suits(to, variable_count) { replacement.value(at) == at.in_form(from).generator(index) }
  }
}

spec fn are_replacements(
  replacements: Map<Int, Terms>,
  from: Form,
  to: Form,
  variable_count: Size?,
) -> Bool {
  every index, replacement in replacements {
    replaces(replacement, index, from, to, variable_count)
  }
}

spec fn Factors.are_right_at(self, at: Valuation) -> Bool {
  match self {
    :symbols => true
    :numbers(power_sums) => power_sums.are_for(at)
  }
}

// What a conversion was asked for.
spec data Goal { terms: Terms, from: Form, to: Form, variable_count: Size?, factors: Factors }

spec fn Goal.covers(self, at: Valuation) -> Bool {
  at.suits(@to, @variable_count) and @factors.are_right_at(at)
}

spec fn Goal.is_met_by(self, answer: Terms) -> Bool {
  every at: Valuation {
    if @covers(at) { answer.value(at) == @terms.value(at.in_form(@from)) }
  }
}

// Says that what's done and what's pending add up to the goal.
spec fn Goal.is_split(self, answer: Terms, pending: Pending) -> Bool {
  every at: Valuation {
    if @covers(at) {
      answer.value(at).plus(pending.value(at.in_form(@from), @to))
        == @terms.value(at.in_form(@from))
    }
  }
}

proof fn Goal.start(self, answer: Terms, pending: Pending) {
  require every at: Valuation { answer.value(at) == rational.zero() }
  require every at: Valuation { pending.value(at, @to) == @terms.value(at) }
  claim @is_split(answer, pending)

  prove every at: Valuation {
    answer.value(at).plus(pending.value(at.in_form(@from), @to)) == @terms.value(at.in_form(@from))
  } by {
    rational.identities(@terms.value(at.in_form(@from)))
  }
}

proof fn Goal.finish(self, answer: Terms, pending: Pending) {
  require @is_split(answer, pending),
    every at: Valuation { pending.value(at, @to) == rational.zero() }
  claim @is_met_by(answer)

  prove every at: Valuation {
    if @covers(at) { answer.value(at) == @terms.value(at.in_form(@from)) }
  } by {
    rational.identities(answer.value(at))
  }
}

// Terms that multiply the empty pattern can go straight to the answer, and so can zero.
proof fn Goal.move_constant(
  self,
  answer: Terms,
  pending: Pending,
  new_answer: Terms,
  new_pending: Pending,
  pattern: Pattern,
  sum: Terms,
) {
  require @is_split(answer, pending), pattern.runs.size == 0 or sum.coefficients.is_empty()
  require every at: Valuation { new_answer.value(at) == answer.value(at).plus(sum.value(at)) }
  require every at: Valuation {
    pending.value(at, @to)
      == new_pending.value(at, @to).plus(at.of(pattern).times(sum.value(at.in_form(@to))))
  }

  claim @is_split(new_answer, new_pending)

  prove every at: Valuation {
    if @covers(at) {
      new_answer.value(at).plus(new_pending.value(at.in_form(@from), @to))
        == answer.value(at).plus(pending.value(at.in_form(@from), @to))
    }
  } by {
    source = at.in_form(@from)
    if pattern.runs.size == 0 {
      generator_laws.empty_pattern(pattern, source)
    } else {
      sum.zero_has_no_value(at)
    }

    rational.identities(sum.value(at))
    rational.identities(source.of(pattern))
    rational.regroup_sum(answer.value(at), new_pending.value(source, @to), sum.value(at))
  }
}

// Solves product = count * monomial + others for the monomial.
proof fn isolate(
  monomial: Rational,
  both: Rational,
  others: Rational,
  count: Rational,
  share: Rational,
) {
  require others == both.plus(count.negated().times(monomial)), count.times(share) == rational.one()
  claim monomial == both.plus(others.negated()).times(share)

  (own, minus) = (count.times(monomial), rational.ratio(-1, 1))
  rational.regroup_product(count, minus, monomial)
  rational.distribute(both, own.negated(), minus)
  rational.negated_twice(own)
  rational.regroup_sum(both, both.negated(), own)
  rational.identities(both)
  rational.identities(own)
  rational.regroup_product(count, monomial, share)
  rational.identities(monomial)
}

// What `factor_out` puts back for a monomial is worth what it took out.
proof fn put_back(
  start: Rational,
  monomial: Rational,
  generator: Rational,
  rest: Rational,
  others: Rational,
  share: Rational,
  sum: Rational,
) {
  require monomial == generator.times(rest).plus(others.negated()).times(share)
  claim start
      .plus(rest.times(generator.times(sum).times(share)))
      .plus(others.times(sum.times(share.negated())))
    == start.plus(monomial.times(sum))

  (both, scaled, minus) = (generator.times(rest), share.times(sum), rational.ratio(-1, 1))
  rational.commute(share, sum)
  prove rest.times(generator.times(sum).times(share)) == both.times(scaled) by {
    rational.regroup_product(rest, generator, scaled)
  }

  prove others.times(sum.times(share.negated())) == others.negated().times(scaled) by {
    rational.regroup_product(sum, share, minus)
    rational.regroup_product(others, scaled, minus)
  }

  rational.regroup_product(both.plus(others.negated()), share, sum)
  rational.distribute(both, others.negated(), scaled)
  rational.regroup_sum(start, both.times(scaled), others.negated().times(scaled))
}
