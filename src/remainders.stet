// Lowers the exponents in monomials, without changing their value on any group of an equation's
// roots. At every root, x^k equals its remainder on division by the equation, and that only has
// powers below the number of roots.

import ./equation { Equation }
import ./fraction { Fraction }
import ./groups { Groups }
import ./pattern { Pattern, Run }
import ./problem
import ./product
import ./terms { Terms }

pub type Remainders {
  equation: Equation,

  // The number of variables in the monomials.
  size: Size,

  // How many monomials have every exponent below the number of roots, if that can be counted.
  most_reduced: Size?,

  // Each remainder is only worked out once, and starts with its lowest power.
  known: Map<Int, List<Fraction>>,
}

pub fn Remainders.of(take equation: Equation, size: Size) -> Remainders {
  require equation.root_count() > 0

  most_reduced = Groups { size, members: equation.root_count() + size - 1 }.count()
  Remainders { equation, size, most_reduced, known: Map() }
}

// Returns monomials that equal the product on every group.
pub fn Remainders.multiply(edit self, left: Terms, right: Terms) -> Terms {
  both = product.of(left, right, :monomial, @size)

  // Reducing a short product would usually make it longer, so that waits until it's sure to help,
  // or until the degree is too high to evaluate.
  is_long = @most_reduced is some(most) and both.coefficients.size > most
  if is_long or (both.degree() else 0) > problem.max_degree { @reduce(both) } else { both }
}

// Returns monomials whose exponents are all below the number of roots. Each pass lowers one
// exponent of each term, so that like terms can merge in between.
fn Remainders.reduce(edit self, take monomials: Terms) -> Terms {
  var terms = monomials
  while terms.coefficients.any((pattern, _) => pattern.largest() >= @equation.root_count()) {
    var next = Terms.zero()
    for pattern, coefficient in terms.coefficients {
      if pattern.largest() < @equation.root_count() {
        next.add_term(pattern, coefficient)
      } else {
        @add_lowered(edit next, pattern, coefficient)
      }
    }

    terms = next
  }

  terms
}

// Giving an exponent to each variable in turn, and `rest` to the others, makes each term of the
// monomial once for every variable that ends up with that exponent. So this divides by that number
// for the largest exponent, and multiplies by it for each power that takes its place.
fn Remainders.add_lowered(edit self, edit sum: Terms, pattern: Pattern, coefficient: Fraction) {
  (high, rest) = pattern.split_largest()
  divided = coefficient.mul(Fraction(pattern.runs[0].count).inverse())
  for low, factor in @known.get_or_insert_by(high, () => @equation.remainder_of_power(high)) {
    var lowered = copy rest
    ways = if low == 0 {
      @size - rest.length()
    } else {
      lowered.insert(Run { part: low, count: 1 })
    }

    sum.add_term(lowered, divided.mul(factor.mul(Fraction(ways))))
  }
}
