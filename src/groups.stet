// Carries a formula in k variables to every group of k among n members, without listing the groups.
//
// A term in some of the members turns up once in each group that has them all. So adding up a
// monomial over the groups gives the same monomial in n variables, times the number of such groups.

import ./convert
import ./form { Form }
import ./fraction { Fraction }
import ./terms { Terms }
import ./whole

// Every set of `size` different positions among `members`.
pub data Groups { size: Size, members: Size }

pub fn Groups.is_empty(self) -> Bool { @members < @size }

// Returns the number of groups, or none if that's above 2^56. Each pass at least doubles the count,
// so there are never many.
pub fn Groups.count(self) -> Size? {
  if @is_empty() { return 0 }

  fewer = min(@size, @members - @size)
  var count: Size = 1
  for done in 0..fewer {
    count = try Size.of(i128(count) * (@members - fewer + done + 1) / (done + 1))
  }

  count
}

pub type Tally = sum | mean

// Takes terms in as many variables as a group has, and returns their sum or their mean over the
// groups.
pub fn Groups.carry(self, terms: Terms, form: Form, tally: Tally) -> Terms {
  require not @is_empty()

  // The only group is everyone, so nothing has to be converted.
  if @size == @members { return terms }

  monomials = convert.rewrite(terms, form, :monomial, @size)
  convert.rewrite(@carry_monomials(monomials, tally), :monomial, form, @members)
}

fn Groups.carry_monomials(self, monomials: Terms, tally: Tally) -> Terms {
  var carried = Terms.zero(), weights = Map<Int, Fraction>()
  for pattern, coefficient in monomials.coefficients {
    length = pattern.length()
    weight = weights.get_or_insert_by(length, () => @weight(length, tally))
    carried.add_term(pattern, coefficient.mul(weight))
  }

  carried
}

// Returns how many groups have `chosen` particular members, or for a mean, what share of them do.
fn Groups.weight(self, chosen: Int, tally: Tally) -> Fraction {
  require 0 <= chosen <= @size <= @members

  match tally {
    :sum => binomial(@members - chosen, @size - chosen)
    :mean => chance_of_missing(chosen, @members - @size, @members)
  }
}

// Returns the chance that two random sets of these sizes have no member in common. A group has the
// chosen members if those that it leaves out miss them. Dividing the count by the number of groups
// would give the same, but both can be far too long to work out when their ratio is just 1/2.
fn chance_of_missing(first: Int, second: Int, members: Int) -> Fraction {
  require first >= 0, second >= 0, first + second <= members

  (fewer, more) = (min(first, second), max(first, second))
  one_way = binomial(members, fewer).reciprocal() else panic("there's a way to choose")
  binomial(members - more, fewer).mul(one_way)
}

fn binomial(n: Int, k: Int) -> Fraction { fraction.from_whole(whole.binomial(n, k)) }
