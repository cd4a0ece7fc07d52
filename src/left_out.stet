// Rewrites a formula about a group of an equation's roots as one about the roots that the group
// leaves out. For example, a group's sum is the sum of all the roots, which is just a number, less
// the sum of those left out.

import ./convert
import ./equation { Equation }
import ./estimates
import ./evaluate
import ./form { Form }
import ./fraction { Fraction }
import ./generators { Generators }
import ./pattern { Pattern }
import ./pending { Pending }
import ./remainders { Remainders }
import ./terms { Terms }

// `count` is how many of the roots each group leaves out.
type LeftOut { equation: Equation, count: Size, remainders: Remainders }

// Returns monomials in `count` variables. On any `count` of the roots, they have the value that the
// terms have on the others.
pub fn formula(terms: Terms, form: Form, equation: Equation, count: Size) -> Terms {
  var left_out = LeftOut { equation, count, remainders: Remainders.of(equation, count) }
  size = equation.root_count() - count
  generators = Generators.of(form) else return left_out.of_monomials(terms)
  if estimates.has_few_monomials(terms, form, size) {
    return left_out.of_monomials(convert.rewrite(terms, form, :monomial, size))
  }

  var replacements = Map<Int, Terms>()
  for k in terms.parts() {
    replacements[k] = left_out.of_monomials(Terms.of(generators.monomial(k)))
  }

  var sum = Terms.zero()
  for pattern, coefficient in terms.coefficients {
    var term = Terms.single(Pattern.empty(), coefficient)
    for run in pattern.runs {
      term = left_out.times_power(term, replacements[run.part], run.count)
    }

    sum.add(term)
  }

  sum
}

// Squaring pays here, since reducing keeps every factor short.
fn LeftOut.times_power(edit self, take start: Terms, base: Terms, exponent: Int) -> Terms {
  var product = start, square = base, times = exponent
  loop {
    if times % 2 == 1 { product = @remainders.multiply(product, square) }
    times /= 2
    if times == 0 { return product }
    square = @remainders.multiply(square, square)
  }
}

// A monomial in all the roots gives some of its exponents to those left out, and the rest to the
// group. So on the group, it's worth what it is on all of them, less each way to give some away.
fn LeftOut.of_monomials(edit self, monomials: Terms) -> Terms {
  // What's still to be added to the answer is each pattern on the group, times its terms on those
  // left out.
  var answer = Terms.zero(), pending = Pending.of(monomials, :longest)
  while pending.pop() is some((pattern, sum)) {
    answer.add_scaled(sum, @on_all_roots(pattern))
    for (given, kept) in splits(pattern, @count) {
      if given.is_empty() { continue }
      pending.add(kept, @remainders.multiply(Terms.single(given, Fraction(-1)), sum))
    }
  }

  answer
}

fn LeftOut.on_all_roots(self, monomial: Pattern) -> Fraction {
  // The equation has this one as a coefficient, however long it is.
  if monomial.largest() == 1 { return @equation.elementary(monomial.length()) }
  evaluate.at_roots(Terms.of(monomial), :monomial, @equation)
}

// Returns each different way to split the parts in two, with at most `most` of them in the first.
fn splits(pattern: Pattern, most: Size) -> List<(Pattern, Pattern)> {
  var ways: List<(Pattern, Pattern)> = [(Pattern.empty(), Pattern.empty())]
  for run in pattern.runs {
    ways = ways.flat_map(((first, second)) => {
      List.filled_by(
        min(run.count, most - first.length()) + 1,
        count => (
          first.joined(Pattern.repeated(run.part, count)),
          second.joined(Pattern.repeated(run.part, run.count - count)),
        ),
      )
    })
  }

  ways
}

// If the formula only depends on the product of its variables, returns the exponent and the
// coefficient of each power of that.
pub fn powers_of_product(terms: Terms, form: Form, size: Size) -> List<(Int, Fraction)>? {
  if form != :power_sum { return as_powers(terms, form, size) }

  // Converting can take any time, so it isn't tried if the formula varies while the product is 0.
  with_zero = List.filled_by(size, at => Fraction(at))
  if evaluate.at_data(terms, form, with_zero) != terms.coefficient(Pattern.empty()) { return none }
  as_powers(convert.rewrite(terms, form, :elementary, size), :elementary, size)
}

fn as_powers(terms: Terms, form: Form, size: Size) -> List<(Int, Fraction)>? {
  var powers = List<(Int, Fraction)>()
  for pattern, coefficient in terms.coefficients {
    exponent = pattern.degree() / size
    power = if form == :monomial {
      Pattern.repeated(exponent, size)
    } else {
      Pattern.repeated(size, exponent)
    }

    if pattern != power { return none }
    powers.push((exponent, coefficient))
  }

  powers
}
