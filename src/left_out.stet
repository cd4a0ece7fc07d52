// Rewrites a formula about a group of an equation's roots as one about the roots that the group
// leaves out. For example, a group's sum is the sum of all the roots, which is just a number, less
// the sum of those left out.

import ./equation { Equation }
import ./evaluate
import ./fraction { Fraction }
import ./generators { Generators }
import ./pattern { Pattern }
import ./pending { Pending }
import ./remainders { Remainders }
import ./terms { Terms }

// Each method that rewrites returns monomials in `size` variables. On any `size` of the roots, they
// have the value that the formula has on the others.
pub type LeftOut { equation: Equation, size: Size, remainders: Remainders }

// `size` is how many of the roots each group leaves out.
pub fn LeftOut.new(equation: Equation, size: Size) -> LeftOut {
  LeftOut { equation, size, remainders: Remainders.of(equation, size) }
}

pub fn LeftOut.rewrite_generators(edit self, terms: Terms, generators: Generators) -> Terms {
  var replacements = Map<Int, Terms>()
  for k in terms.parts() {
    replacements[k] = @rewrite_monomials(Terms.of(generators.monomial(k)))
  }

  var sum = Terms.zero()
  for pattern, coefficient in terms.coefficients {
    var term = Terms.single(Pattern.empty(), coefficient)
    for run in pattern.runs { term = @times_power(term, replacements[run.part], run.count) }

    sum.add(term)
  }

  sum
}

// Squaring pays here, since reducing keeps every factor short.
fn LeftOut.times_power(edit self, take start: Terms, base: Terms, exponent: Int) -> Terms {
  var product = start, square = base, times = exponent
  loop {
    if times % 2 == 1 { product = @remainders.multiply(product, square) }
    times /= 2
    if times == 0 { return product }
    square = @remainders.multiply(square, square)
  }
}

// A monomial in all the roots gives some of its exponents to those left out, and the rest to the
// group. So on the group, it's worth what it is on all of them, less each way to give some away.
pub fn LeftOut.rewrite_monomials(edit self, monomials: Terms) -> Terms {
  // What's still to be added to the answer is each pattern on the group, times its terms on those
  // left out.
  var answer = Terms.zero(), pending = Pending.of(monomials, :longest)
  while pending.pop() is some((pattern, sum)) {
    answer.add_scaled(sum, @on_all_roots(pattern))
    for (given, kept) in splits(pattern, @size) {
      if given.is_empty() { continue }
      pending.add(kept, @remainders.multiply(Terms.single(given, Fraction(-1)), sum))
    }
  }

  answer
}

fn LeftOut.on_all_roots(self, monomial: Pattern) -> Fraction {
  // The equation has this one as a coefficient, however long it is.
  if monomial.largest() == 1 { return @equation.elementary(monomial.length()) }
  evaluate.at_roots(Terms.of(monomial), :monomial, @equation)
}

// Returns each different way to split the parts in two, with at most `most` of them in the first.
fn splits(pattern: Pattern, most: Size) -> List<(Pattern, Pattern)> {
  var ways: List<(Pattern, Pattern)> = [(Pattern.empty(), Pattern.empty())]
  for run in pattern.runs {
    ways = ways.flat_map(((first, second)) => {
      List.filled_by(
        min(run.count, most - first.length()) + 1,
        in_first => (
          first.joined(Pattern.repeated(run.part, in_first)),
          second.joined(Pattern.repeated(run.part, run.count - in_first)),
        ),
      )
    })
  }

  ways
}
