// The steps of the proof that factoring out keeps a polynomial's value.

part of factoring

pub spec fn Factors.are_right_at(self, at: Valuation) -> Bool {
  match self {
    :symbols => true
    :numbers(power_sums) => power_sums.are_for(at)
  }
}

// Solves product = count * monomial + others for the monomial.
proof fn isolate(
  monomial: Rational,
  both: Rational,
  others: Rational,
  count: Rational,
  share: Rational,
) {
  require others == both.plus(count.negated().times(monomial)), count.times(share) == rational.one()
  claim monomial == both.plus(others.negated()).times(share)

  (own, minus) = (count.times(monomial), rational.ratio(-1, 1))
  rational.regroup_product(count, minus, monomial)
  rational.distribute(both, own.negated(), minus)
  rational.negated_twice(own)
  rational.regroup_sum(both, both.negated(), own)
  rational.identities(both)
  rational.identities(own)
  rational.regroup_product(count, monomial, share)
  rational.identities(monomial)
}

// What `factor_out` puts back for a monomial is worth what it took out.
proof fn put_back(
  start: Rational,
  monomial: Rational,
  generator: Rational,
  rest: Rational,
  others: Rational,
  share: Rational,
  sum: Rational,
) {
  require monomial == generator.times(rest).plus(others.negated()).times(share)
  claim start
      .plus(rest.times(generator.times(sum).times(share)))
      .plus(others.times(sum.times(share.negated())))
    == start.plus(monomial.times(sum))

  (both, scaled, minus) = (generator.times(rest), share.times(sum), rational.ratio(-1, 1))
  rational.commute(share, sum)
  prove rest.times(generator.times(sum).times(share)) == both.times(scaled) by {
    rational.regroup_product(rest, generator, scaled)
  }

  prove others.times(sum.times(share.negated())) == others.negated().times(scaled) by {
    rational.regroup_product(sum, share, minus)
    rational.regroup_product(others, scaled, minus)
  }

  rational.regroup_product(both.plus(others.negated()), share, sum)
  rational.distribute(both, others.negated(), scaled)
  rational.regroup_sum(start, both.times(scaled), others.negated().times(scaled))
}
