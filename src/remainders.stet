// Lowers the exponents in monomials, without changing their value on any group of an equation's
// roots. At every root, x^k equals its remainder on division by the equation, and that only has
// powers below the number of roots.

import ./fraction { Fraction }
import ./pattern { Pattern, Run }
import ./roots { Roots }
import ./terms { Terms }

// Each remainder is only worked out once, and starts with its lowest power.
pub type Remainders { roots: Roots, known: Map<Int, List<Fraction>> }

pub fn Remainders.of(take roots: Roots) -> Remainders {
  require roots.count() > 0

  Remainders { roots, known: Map() }
}

// Takes monomials in `size` variables, and returns some whose exponents are all below the number of
// roots. Each pass lowers one exponent of each term, so that like terms can merge in between.
pub fn Remainders.reduce(edit self, take monomials: Terms, size: Size) -> Terms {
  var terms = monomials
  while terms.coefficients.any((pattern, _) => pattern.largest() >= @roots.count()) {
    var next = Terms.zero()
    for pattern, coefficient in terms.coefficients {
      if pattern.largest() < @roots.count() {
        next.add_term(pattern, coefficient)
      } else {
        @add_lowered(edit next, pattern, coefficient, size)
      }
    }

    terms = next
  }

  terms
}

// Giving an exponent to each variable in turn, and `rest` to the others, makes each term of the
// monomial once for every variable that ends up with that exponent. So this divides by that number
// for the largest exponent, and multiplies by it for each power that takes its place.
fn Remainders.add_lowered(
  edit self,
  edit sum: Terms,
  pattern: Pattern,
  coefficient: Fraction,
  size: Size,
) {
  (high, rest) = pattern.split_largest()
  share = coefficient.mul(Fraction(pattern.runs[0].count).reciprocal() else panic("it's positive"))
  for low, factor in @known.get_or_insert_by(high, () => @roots.remainder_of_power(high)) {
    var lowered = copy rest
    ways = if low == 0 { size - rest.length() } else { lowered.insert(Run { part: low, count: 1 }) }
    sum.add_term(lowered, share.mul(factor.mul(Fraction(ways))))
  }
}
