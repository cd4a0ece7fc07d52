// The terms and the steps of the proof that a sum or a mean is what listing the groups would give.

part of groups

spec fn Groups.is_weight(self, weight: Rational, chosen: Int, tally: Tally) -> Bool {
  weight.times(@divisor(tally)) == ratio(choose(@members - chosen, @size - chosen), 1)
}

// The total of the first `count` terms, for a loop that's been through those.
spec fn Groups.total_so_far(self, terms: Terms, count: Int, at: Valuation) -> Rational {
  opaque

  require 0 <= count <= terms.coefficients.size
  claim if count == 0 { result == rational.zero() }
  claim if count == terms.coefficients.size { result == @total(terms, at) }

  values = at.groups(@size).map(group => terms.value_so_far(count, group))
  if count == 0 { rational.total_of_zeros(values) }
  prove if count == terms.coefficients.size {
    values == at.groups(@size).map(group => terms.value(group))
  }

  total(values)
}

proof fn Groups.next_term(
  self,
  terms: Terms,
  done: Int,
  so_far: Rational,
  weight: Rational,
  tally: Tally,
  at: Valuation,
) {
  require 0 <= done < terms.coefficients.size, @are_at(at, :monomial)

  spec term = terms.coefficients.entry_list()[done]

  require @is_weight(weight, term.key.exact_length(), tally)
  require so_far.times(@divisor(tally)) == @total_so_far(terms, done, at)

  claim so_far.plus(term.value.value().times(weight).times(at.of(term.key))).times(@divisor(tally))
    == @total_so_far(terms, done + 1, at)

  (groups, coefficient, worth) = (at.groups(@size), term.value.value(), at.of(term.key))
  prove every group in groups {
    terms.value_so_far(done + 1, group)
      == terms.value_so_far(done, group).plus(coefficient.times(group.of(term.key)))
  } by {
    terms.next_term(done, group)
  }

  rational.total_after_adding(
    groups.map(group => terms.value_so_far(done + 1, group)),
    groups.map(group => terms.value_so_far(done, group)),
    coefficient,
    groups.map(group => group.of(term.key)),
  )
  group_laws.pattern_over_groups(term.key, at, @size)
  rational.distribute(so_far, coefficient.times(weight).times(worth), @divisor(tally))
  rational.regroup_product(coefficient, weight, worth)
  rational.regroup_product(coefficient, weight.times(worth), @divisor(tally))
  rational.regroup_product(weight, worth, @divisor(tally))
}

proof fn Groups.only_group(self, terms: Terms, tally: Tally, at: Valuation) {
  require @size == @members == at.point.numerators.size
  claim terms.value(at).times(@divisor(tally)) == @total(terms, at)

  group_laws.whole_group(at.point.numerators)
  values = at.groups(@size).map(group => terms.value(group))
  prove at.groups(@size)[0] == at
  rational.total_after_insert(values[..0], values, 0)
  rational.identities(terms.value(at))
}

proof fn Groups.same_total(self, terms: Terms, monomials: Terms, at: Valuation) {
  require is_rewritten(terms, at.form, monomials, :monomial, @size)
  claim @total(monomials, at.in_form(:monomial)) == @total(terms, at)

  prove at.in_form(:monomial).groups(@size).map(group => monomials.value(group))
    == at.groups(@size).map(group => terms.value(group))
}

// The chance that two sets miss each other doesn't depend on which is drawn first.
proof fn either_set_first(first: Int, second: Int, members: Int, one_way: Rational) {
  require first >= 0, second >= 0, first + second <= members

  spec (fewer, more) = (min(first, second), max(first, second))

  require ratio(choose(members, fewer), 1).times(one_way) == rational.one()

  spec missing = ratio(choose(members - more, fewer), 1)
  spec all = ratio(choose(members, second), 1)
  spec wanted = ratio(choose(members - first, second), 1)
  claim missing.times(one_way).times(all) == wanted

  group_laws.choose_in_either_order(members, first, second)
  rational.ratios_multiply(choose(members - first, second), 1, choose(members, fewer), 1)
  rational.regroup_product(missing, one_way, all)
  rational.regroup_product(wanted, ratio(choose(members, fewer), 1), one_way)
  rational.identities(wanted)
}
