// Carries a formula in k variables to every group of k among n members, without listing the groups.
//
// A term in some of the members turns up once in each group that has them all. So adding up a
// monomial over the groups gives the same monomial in n variables, times the number of such groups.

part proofs/groups

import ./convert
import ./form { Form }
import ./fraction { Fraction }
import ./meaning { Valuation, choose }
import ./pattern { Pattern }
import ./proofs/counting_laws
import ./proofs/group_laws
import ./proofs/rewriting { is_rewritten }
import ./rational { Rational, ratio, total }
import ./terms { Terms }
import ./whole

// Every set of `size` different positions among `members`.
pub data Groups { size: Size, members: Size }

pub spec fn Groups.exact_count(self) -> Int { choose(@members, @size) }

pub fn Groups.is_empty(self) -> Bool { @members < @size }

// Returns how many members each group leaves out.
pub fn Groups.left_out_size(self) -> Size {
  require not @is_empty()

  @members - @size
}

// Returns the number of groups, or none if that's above 2^56. Each pass at least doubles the count,
// so there are never many.
pub fn Groups.count(self) -> Size? {
  claim (result is none) == (@exact_count() > Size.largest())
  claim if result is some(count) { count == @exact_count() }

  if @is_empty() { return 0 }

  fewer = min(@size, @members - @size)
  var count: Size = 1
  proof {
    group_laws.choose_others(@members, @size)
    group_laws.is_choose(1, @members - fewer, 0)
    unfold counting_laws.factorial(0)
  }

  for done in 0..fewer {
    invariant count == choose(@members - fewer + done, done)

    proof {
      group_laws.choose_one_more(@members - fewer + done, done)
      group_laws.choose_grows(@members - fewer + done + 1, done + 1, fewer - done - 1)
    }

    next = i128(count) * (@members - fewer + done + 1) / (done + 1)
    prove next == choose(@members - fewer + done + 1, done + 1)
    prove next <= @exact_count()
    count = try Size.of(next)
  }

  count
}

pub type Tally = sum | mean

// What a tally has to be multiplied by to give the sum.
spec fn Groups.divisor(self, tally: Tally) -> Rational {
  if tally == :mean { ratio(@exact_count(), 1) } else { rational.one() }
}

// Lists every group, evaluates the terms on each, and adds up their values.
pub spec fn Groups.total(self, terms: Terms, at: Valuation) -> Rational {
  total(at.groups(@size).map(group => terms.value(group)))
}

pub spec fn Groups.are_at(self, at: Valuation, form: Form) -> Bool {
  at.form == form and at.point.numerators.size == @members
}

// Takes terms in as many variables as a group has, and returns their sum or their mean over the
// groups.
pub fn Groups.carry(self, terms: Terms, form: Form, tally: Tally) -> Terms {
  require not @is_empty()
  claim if terms.fits(form, @size) { result.fits(form, @members) }
  claim every at: Valuation {
    if @are_at(at, form) { result.value(at).times(@divisor(tally)) == @total(terms, at) }
  }

  // The only group is everyone, so nothing has to be converted.
  if @size == @members {
    prove every at: Valuation {
      if @are_at(at, form) { terms.value(at).times(@divisor(tally)) == @total(terms, at) }
    } by {
      @only_group(terms, tally, at)
    }

    return terms
  }

  monomials = convert.rewrite(terms, form, :monomial, @size)
  prove every at: Valuation {
    if at.form == form {
      @total(monomials, at.in_form(:monomial)) == @total(terms, at)
    }
  } by {
    @same_total(terms, monomials, at)
  }

  convert.rewrite(@carry_monomials(monomials, tally), :monomial, form, @members)
}

fn Groups.carry_monomials(self, monomials: Terms, tally: Tally) -> Terms {
  claim every at: Valuation {
    if @are_at(at, :monomial) {
      result.value(at).times(@divisor(tally)) == @total(monomials, at)
    }
  }

  var carried = Terms.zero(), weights = Map<Int, Fraction>()
  spec var done = 0
  prove every at: Valuation {
    carried.value(at).times(@divisor(tally)) == @total_so_far(monomials, 0, at)
  } by {
    rational.identities(@divisor(tally))
  }

  for pattern, coefficient in monomials.coefficients {
    invariant done == monomials.coefficients.size - _rest.size()
    invariant every length, weight in weights { @is_weight(weight.value(), length, tally) }
    invariant every at: Valuation {
      if @are_at(at, :monomial) {
        carried.value(at).times(@divisor(tally)) == @total_so_far(monomials, done, at)
      }
    }

    length = pattern.length()
    weight = weights.get_or_insert_by(length, () => @weight(length, tally))
    spec earlier = carried
    carried.add_term(pattern, coefficient.mul(weight))
    spec done += 1
    prove every at: Valuation {
      if @are_at(at, :monomial) {
        carried.value(at).times(@divisor(tally)) == @total_so_far(monomials, done, at)
      }
    } by {
      @next_term(monomials, done - 1, earlier.value(at), weight.value(), tally, at)
    }
  }

  carried
}

// Returns how many groups have `chosen` particular members, or for a mean, what share of them do.
fn Groups.weight(self, chosen: Int, tally: Tally) -> Fraction {
  require 0 <= chosen <= @size <= @members
  claim @is_weight(result.value(), chosen, tally) by {
    rational.identities(result.value())
    group_laws.choose_others(@members, @size)
  }

  match tally {
    :sum => binomial(@members - chosen, @size - chosen)
    :mean => chance_of_missing(chosen, @members - @size, @members)
  }
}

// Returns the chance that two random sets of these sizes have no member in common. A group has the
// chosen members if those that it leaves out miss them. Dividing the count by the number of groups
// would give the same, but both can be far too long to work out when their ratio is just 1/2.
fn chance_of_missing(first: Int, second: Int, members: Int) -> Fraction {
  require first >= 0, second >= 0, first + second <= members
  claim result.value().times(ratio(choose(members, second), 1))
    == ratio(choose(members - first, second), 1)

  (fewer, more) = (min(first, second), max(first, second))
  one_way = binomial(members, fewer).inverse()
  proof either_set_first(first, second, members, one_way.value())
  binomial(members - more, fewer).mul(one_way)
}

fn binomial(n: Int, k: Int) -> Fraction {
  claim result.value() == ratio(choose(n, k), 1)

  ways = whole.binomial(n, k)
  proof group_laws.is_choose(ways.value(), n, k)
  fraction.from_whole(ways)
}
