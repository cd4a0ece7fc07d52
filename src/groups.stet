// Carries a formula in k variables to every group of k among n members, without listing the groups.
//
// A term in some of the members turns up once in each group that has them all. So adding up a
// monomial over the groups gives the same monomial in n variables, times the number of such groups.

import ./convert
import ./form { Form }
import ./fraction { Fraction }
import ./terms { Terms }
import ./whole

// Every set of `size` different positions among `members`.
pub data Groups { size: Size, members: Size }

pub fn Groups.is_empty(self) -> Bool { @members < @size }

// Takes terms in as many variables as a group has, and returns their sum over the groups.
pub fn Groups.sum(self, terms: Terms, form: Form) -> Terms {
  if @is_empty() { return Terms.zero() }

  // The only group is everyone, so nothing has to be converted.
  if @size == @members { return terms }

  monomials = convert.rewrite(terms, form, :monomial, @size)
  convert.rewrite(@sum_of_monomials(monomials), :monomial, form, @members)
}

fn Groups.sum_of_monomials(self, monomials: Terms) -> Terms {
  var sum = Terms.zero(), weights = Map<Int, Fraction>()
  for pattern, coefficient in monomials.coefficients {
    length = pattern.length()
    weight = weights.get_or_insert_by(length, () => @count_with(length))
    sum.add_term(pattern, coefficient.mul(weight))
  }

  sum
}

// Returns how many groups have `chosen` particular members.
fn Groups.count_with(self, chosen: Int) -> Fraction {
  require 0 <= chosen <= @size <= @members

  fraction.from_whole(whole.binomial(@members - chosen, @size - chosen))
}
