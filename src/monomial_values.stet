// The values of monomials, from those of the power sums. It's a conversion to power sums with a
// number in place of each, so no formula has to be built.

import ./factoring { Factors }
import ./fraction { Fraction }
import ./meaning { Valuation }
import ./pattern { Pattern }
import ./power_sums { PowerSums }
import ./terms { Terms }

// The power sums that one call works out are kept for the next.
pub type MonomialValues { factors: Factors }
  claim @factors is :numbers(_)

pub spec fn MonomialValues.are_for(self, at: Valuation) -> Bool {
  @factors is :numbers(power_sums) and power_sums.are_for(at)
}

pub fn MonomialValues.new(take power_sums: PowerSums) -> MonomialValues {
  claim every at: Valuation {
    if (old power_sums).are_for(at) { result.are_for(at) }
  }

  MonomialValues { factors: :numbers(power_sums) }
}

pub fn MonomialValues.of(edit self, monomials: Terms) -> Fraction {
  claim every at: Valuation {
    if (old self).are_for(at) { result.value() == monomials.value(at.in_form(:monomial)) }
  }

  constant = factoring.factor_out(monomials, :power_sum, none, edit @factors)
  coefficient = constant.coefficient(Pattern.empty())
  prove every at: Valuation { constant.value(at) == coefficient.value() } by {
    constant.value_of_constant(Pattern.empty(), at)
  }

  coefficient
}
