// Multiplies monomial symmetric polynomials without writing out their variables.
//
// In a product of two terms, a variable gets an exponent from the left term, from the right one, or
// from both. So the product's pattern only depends on how many parts of each size on the left are
// paired with parts of each size on the right, and it's enough to go through those pairings.

import ./form { Form }
import ./fraction { Fraction }
import ./pattern { Pattern, Run }
import ./terms { Terms }
import ./whole { Whole }

// Adds `factor` times m[left] * m[right] to `sum`, without the terms that need too many variables.
pub fn add_monomial_product(
  edit sum: Terms,
  left: Pattern,
  right: Pattern,
  factor: Fraction,
  variable_count: Size?,
) {
  claim every pattern, _ in sum.coefficients {
    (old sum).coefficients.has(pattern)
      or (pattern.fits(:monomial, variable_count)
        and pattern.exact_degree() == left.exact_degree() + right.exact_degree())
  }

  // Each pair saves one variable.
  pairs_needed = if variable_count is some(count) {
    left.length() + right.length() - count
  } else {
    0
  }

  var pairing = Pairing { left: unpaired(left), right: unpaired(right), paired: [] }
  pairing.extend(0, pairs_needed, factor, edit sum)
}

// What's left of a run, which may be nothing.
data Unpaired { part: Int, count: Int }

// Each run in `paired` has the sum of a left part and a right part.
type Pairing { left: List<Unpaired>, right: List<Unpaired>, paired: List<Run> }

// The number of variables that the pairing's term needs.
spec fn Pairing.length(self) -> Int {
  @paired.sum(run => run.count) + @left.sum(run => run.count) + @right.sum(run => run.count)
}

spec fn Pairing.degree(self) -> Int {
  @paired.sum(run => run.part * run.count)
    + @left.sum(run => run.part * run.count)
    + @right.sum(run => run.part * run.count)
}

fn unpaired(pattern: Pattern) -> List<Unpaired> {
  pattern.runs.map(run => Unpaired { part: run.part, count: run.count })
}

// Adds this pairing's term, and those of all the pairings that extend it. Picture a table with a
// row for each left run and a column for each right run. Its cells are filled in reading order,
// from `first_cell` on, so that no pairing is reached twice.
fn Pairing.extend(
  edit self,
  first_cell: Int,
  pairs_needed: Int,
  factor: Fraction,
  edit sum: Terms,
) {
  claim terminates
  claim identical(self, old self)
  claim every pattern, _ in sum.coefficients {
    (old sum).coefficients.has(pattern)
      or (pattern.exact_length() <= @length() - pairs_needed
        and pattern.exact_degree() == @degree())
  }

  decreases @left.size * @right.size - first_cell

  if pairs_needed <= 0 {
    (pattern, ways) = @term()
    sum.add_term(pattern, factor.mul(fraction.from_whole(ways)))
  }

  for cell in first_cell..@left.size * @right.size {
    row = cell / @right.size
    column = cell % @right.size
    if pairs_needed > 0 and pairs_needed > @most_pairs_from(row, column) { return }

    for count in 1..=min(@left[row].count, @right[column].count) {
      @left[row].count -= count
      @right[column].count -= count
      @paired.push(Run { part: @left[row].part + @right[column].part, count })

      // allow(deep-input): Each level fills a cell, and a product that can fill d cells has far more
      // pairings than that, so time runs out long before the stack does.
      @extend(cell + 1, pairs_needed - count, factor, edit sum)
      @paired.pop()
      @left[row].count += count
      @right[column].count += count
    }
  }
}

// Returns how many more pairs could be made in this cell and those after it.
fn Pairing.most_pairs_from(self, row: Int, column: Int) -> Int {
  in_this_row = min(@left[row].count, total(@right[column..]))
  min(in_this_row + total(@left[row + 1..]), total(@right))
}

fn total(runs: [Unpaired]) -> Int { runs.sum(run => run.count) }

// Returns the pairing's pattern, and how many products of terms give any one term of that pattern.
// Equal exponents that came about in different ways can be dealt to their variables in any order.
fn Pairing.term(self) -> (Pattern, Whole) {
  claim result.0.exact_length() == @length() and result.0.exact_degree() == @degree()

  var pattern = Pattern.empty(), ways = Whole(1)
  for run in @paired { deal(edit pattern, edit ways, run.part, run.count) }
  for run in @left { deal(edit pattern, edit ways, run.part, run.count) }
  for run in @right { deal(edit pattern, edit ways, run.part, run.count) }
  (pattern, ways)
}

fn deal(edit pattern: Pattern, edit ways: Whole, part: Int, count: Int) {
  claim pattern.exact_length() == (old pattern).exact_length() + count
  claim pattern.exact_degree() == (old pattern).exact_degree() + part * count

  if count == 0 { return }

  equal_parts = pattern.insert(Run { part, count })
  if equal_parts > count { ways = ways.mul(whole.binomial(equal_parts, count)) }
}

pub fn of_monomials(left: Terms, right: Terms, variable_count: Size?) -> Terms {
  claim result.fits(:monomial, variable_count)

  var sum = Terms.zero()
  for a, a_coefficient in left.coefficients {
    for b, b_coefficient in right.coefficients {
      add_monomial_product(edit sum, a, b, a_coefficient.mul(b_coefficient), variable_count)
    }
  }

  sum
}

// Multiplies in a form whose patterns stand for products, where it's enough to join them.
pub fn of_generators(left: Terms, right: Terms) -> Terms {
  claim every count: Size? {
    if left.fits(:power_sum, count) and right.fits(:power_sum, count) {
      result.fits(:power_sum, count)
    }
  }

  var sum = Terms.zero()
  for a, a_coefficient in left.coefficients {
    for b, b_coefficient in right.coefficients {
      sum.add_term(a.joined(b), a_coefficient.mul(b_coefficient))
    }
  }

  sum
}

pub fn of(left: Terms, right: Terms, form: Form, variable_count: Size?) -> Terms {
  claim if left.fits(form, variable_count) and right.fits(form, variable_count) {
    result.fits(form, variable_count)
  }

  if form == :monomial {
    of_monomials(left, right, variable_count)
  } else {
    of_generators(left, right)
  }
}

pub fn power(terms: Terms, exponent: Size, form: Form, variable_count: Size?) -> Terms {
  claim if terms.fits(form, variable_count) { result.fits(form, variable_count) }

  var product = Terms.single(Pattern.empty()), base = terms, times = exponent

  // Squaring only pays for a single term. With more, it costs less to keep one factor short.
  while times > 1 and base.coefficients.size <= 1 {
    if times % 2 == 1 { product = of(product, base, form, variable_count) }
    base = of(base, base, form, variable_count)
    times /= 2
  }

  for _ in 0..times { product = of(product, base, form, variable_count) }
  product
}
