// Multiplies monomial symmetric polynomials without writing out their variables.
//
// In a product of two terms, a variable gets an exponent from the left term, from the right one, or
// from both. So the product's pattern only depends on how many parts of each size on the left are
// paired with parts of each size on the right, and it's enough to go through those pairings.

part proofs/product

import ./form { Form }
import ./fraction { Fraction }
import ./meaning { Slot, Valuation, degree_of, slots_of, written_out }
import ./pattern { Pattern, Run }
import ./proofs/counting_laws
import ./proofs/pairing_laws { Pair, length_of, paired_off, with_pairs }
import ./rational { Rational }
import ./terms { Terms }
import ./whole { Whole }

// Adds `factor` times m[left] * m[right] to `sum`, without the terms that need too many variables.
pub fn add_monomial_product(
  edit sum: Terms,
  left: Pattern,
  right: Pattern,
  factor: Fraction,
  variable_count: Size?,
) {
  claim every pattern, _ in sum.coefficients {
    (old sum).coefficients.has(pattern)
      or (pattern.fits(:monomial, variable_count)
        and pattern.exact_degree() == left.exact_degree() + right.exact_degree())
  }

  claim every at: Valuation {
    if at.suits(:monomial, variable_count) {
      sum.value(at)
        == (old sum).value(at).plus(factor.value().times(at.of(left).times(at.of(right))))
    }
  }

  // Each pair saves one variable.
  pairs_needed = if variable_count is some(count) {
    left.length() + right.length() - count
  } else {
    0
  }

  var pairing = Pairing { left: unpaired(left), right: unpaired(right), paired: [] }
  spec job = Job { pairing, first_cell: 0, pairs_needed, factor: factor.value(), start: sum }
  pairing.extend(0, pairs_needed, factor, edit sum)
  proof job.whole_product(left, right, sum, variable_count)
}

// What's left of a run, which may be nothing.
data Unpaired { part: Int, count: Int } where part > 0 and count >= 0

// Each run in `paired` has the sum of a left part and a right part.
type Pairing { left: List<Unpaired>, right: List<Unpaired>, paired: List<Run> }

spec fn unpaired_slots(runs: [Unpaired]) -> [Slot] {
  runs.map(run => Slot { part: run.part, count: run.count })
}

spec fn Pairing.slots(self) -> [Slot] {
  unpaired_slots(@left) + unpaired_slots(@right) + slots_of(@paired)
}

fn unpaired(pattern: Pattern) -> List<Unpaired> {
  claim unpaired_slots(result) == slots_of(pattern.runs)

  pattern.runs.map(run => Unpaired { part: run.part, count: run.count })
}

// Adds this pairing's term, and those of all the pairings that extend it. Picture a table with a
// row for each left run and a column for each right run. Its cells are filled in reading order,
// from `first_cell` on, so that no pairing is reached twice.
fn Pairing.extend(
  edit self,
  first_cell: Int,
  pairs_needed: Int,
  factor: Fraction,
  edit sum: Terms,
) {
  spec job = Job {
    pairing: old self,
    first_cell,
    pairs_needed,
    factor: factor.value(),
    start: old sum,
  }

  proved require 0 <= first_cell <= @left.size * @right.size
  claim terminates
  claim identical(self, old self)
  claim job.has_only_added_fitting_terms(sum)
  claim job.is_done(sum)
  decreases @left.size * @right.size - first_cell

  if pairs_needed <= 0 {
    term = @term()
    spec dealt = term
    sum.add_term(term.pattern, factor.mul(fraction.from_whole(term.ways)))
    proof job.own_term_is_added(dealt, sum)
  } else {
    proof job.own_term_is_zero()
  }

  for cell in first_cell..@left.size * @right.size {
    invariant identical(self, old self) and job.has_only_added_fitting_terms(sum)
    invariant job.has_reached(sum, cell, 0)

    row = cell / @right.size
    column = cell % @right.size
    if pairs_needed > 0 and pairs_needed > @most_pairs_from(row, column) {
      proof job.rest_is_zero(sum, cell)
      return
    }

    proof job.start_cell(sum, cell)
    most = min(@left[row].count, @right[column].count)
    for count in 1..most + 1 {
      invariant identical(self, old self) and job.has_only_added_fitting_terms(sum)
      invariant job.has_reached(sum, cell, count)

      @left[row].count -= count
      @right[column].count -= count
      @paired.push(Run { part: @left[row].part + @right[column].part, count })
      spec inner = Job {
        pairing: self,
        first_cell: cell + 1,
        pairs_needed: pairs_needed - count,
        factor: factor.value(),
        start: sum,
      }

      // allow(deep-input): Each level fills a cell, so the stack only runs out on a term with
      // hundreds of thousands of different exponents.
      @extend(cell + 1, pairs_needed - count, factor, edit sum)
      proof job.next_count(inner, sum, cell, count)
      @paired.pop()
      @left[row].count += count
      @right[column].count += count
    }

    proof job.finish_cell(sum, cell, most + 1)
  }

  proof job.finish(sum)
}

// Returns how many more pairs could be made in this cell and those after it.
fn Pairing.most_pairs_from(self, row: Int, column: Int) -> Int {
  claim result == @pairs_left(row, column)

  in_this_row = min(@left[row].count, total(@right[column..]))
  min(in_this_row + total(@left[row + 1..]), total(@right))
}

fn total(runs: [Unpaired]) -> Int { runs.sum(run => run.count) }

// Returns the pairing's pattern, and how many products of terms give any one term of that pattern.
fn Pairing.term(self) -> Deal {
  claim result.slots == @slots()

  var deal = Deal { pattern: Pattern.empty(), ways: Whole(1), slots: proof_only([]) }
  for at, run in @left {
    invariant deal.slots == unpaired_slots(@left[..at])

    deal.add(run.part, run.count)
  }

  for at, run in @right {
    invariant deal.slots == unpaired_slots(@left) + unpaired_slots(@right[..at])

    deal.add(run.part, run.count)
  }

  for at, run in @paired {
    invariant deal.slots == unpaired_slots(@left) + unpaired_slots(@right) + slots_of(@paired[..at])

    deal.add(run.part, run.count)
  }

  deal
}

// Equal exponents that came about in different ways can be dealt to their variables in any order.
type Deal { pattern: Pattern, ways: Whole, slots: ProofOnly<List<Slot>> }
  claim counting_laws.is_dealt(@pattern, @ways.value(), @slots)
  claim @pattern.exact_length() == length_of(@slots)
    and @pattern.exact_degree() == degree_of(@slots)

fn Deal.add(edit self, part: Int, count: Int) {
  claim @slots == old @slots + [Slot { part, count }]

  spec before = self
  @slots = proof_only(@slots + [Slot { part, count }])
  if count == 0 {
    proof counting_laws.empty_slot_dealt(before.pattern, before.ways.value(), before.slots, part)
    return
  }

  equal_parts = @pattern.insert(Run { part, count })
  spec var choices = 1
  if equal_parts > count {
    binomial = whole.binomial(equal_parts, count)
    spec choices = binomial.value()
    @ways = @ways.mul(binomial)
  }

  proof {
    unfold counting_laws.factorial(0)
    at = range_list(0, @pattern.runs.size)
        .first_where(at => @pattern.grew_at(at, before.pattern, part, count))
      else 0
    counting_laws.slot_dealt(
      before.pattern,
      @pattern,
      at,
      before.ways.value(),
      before.slots,
      Slot { part, count },
      choices,
    )
  }
}

// Adds `factor` times a pattern times some terms to `sum`.
fn add_multiple(
  edit sum: Terms,
  pattern: Pattern,
  factor: Fraction,
  terms: Terms,
  form: Form,
  variable_count: Size?,
) {
  spec start = old sum
  spec is_fitting = start.fits(form, variable_count)
    and (form == :monomial
      or pattern.fits(form, variable_count) and terms.fits(form, variable_count))
  claim if is_fitting { sum.fits(form, variable_count) }
  claim every at: Valuation {
    if at.suits(form, variable_count) {
      sum.value(at)
        == start.value(at).plus(factor.value().times(at.of(pattern)).times(terms.value(at)))
    }
  }

  spec var done = 0
  prove every at: Valuation {
    sum.value(at)
      == start.value(at).plus(factor.value().times(at.of(pattern)).times(terms.value_so_far(0, at)))
  } by {
    rational.identities(factor.value().times(at.of(pattern)))
    rational.identities(start.value(at))
  }

  for other, coefficient in terms.coefficients {
    invariant done == terms.coefficients.size - _rest.size()
    invariant every at: Valuation {
      if at.suits(form, variable_count) {
        sum.value(at) == start.value(at)
          .plus(factor.value().times(at.of(pattern)).times(terms.value_so_far(done, at)))
      }
    }

    // In the other forms a pattern stands for a product, so it's enough to join the two.
    if form == :monomial {
      add_monomial_product(edit sum, pattern, other, factor.mul(coefficient), variable_count)
    } else {
      sum.add_term(pattern.joined(other), factor.mul(coefficient))
    }

    spec done += 1
    prove every at: Valuation {
      if at.suits(form, variable_count) {
        sum.value(at) == start.value(at)
          .plus(factor.value().times(at.of(pattern)).times(terms.value_so_far(done, at)))
      }
    } by {
      (left, right) =
        (factor.value().times(at.of(pattern)), coefficient.value().times(at.of(other)))
      so_far = terms.value_so_far(done - 1, at)
      terms.next_term(done - 1, at)
      rational.swap_middle(factor.value(), coefficient.value(), at.of(pattern), at.of(other))
      rational.distribute(so_far, right, left)
      rational.regroup_sum(start.value(at), left.times(so_far), left.times(right))
    }
  }
}

pub fn of(left: Terms, right: Terms, form: Form, variable_count: Size?) -> Terms {
  spec is_fitting = left.fits(form, variable_count) and right.fits(form, variable_count)
  claim if is_fitting or form == :monomial { result.fits(form, variable_count) }
  claim every at: Valuation {
    if at.suits(form, variable_count) { result.value(at) == left.value(at).times(right.value(at)) }
  }

  var sum = Terms.zero()
  spec var done = 0
  prove every at: Valuation {
    sum.value(at) == left.value_so_far(0, at).times(right.value(at))
  } by {
    rational.identities(right.value(at))
  }

  for pattern, coefficient in left.coefficients {
    add_multiple(edit sum, pattern, coefficient, right, form, variable_count)
    spec done += 1
    prove every at: Valuation {
      if at.suits(form, variable_count) {
        sum.value(at) == left.value_so_far(done, at).times(right.value(at))
      }
    } by {
      left.next_term(done - 1, at)
      rational.distribute(
        left.value_so_far(done - 1, at),
        coefficient.value().times(at.of(pattern)),
        right.value(at),
      )
    }
  }

  sum
}

pub fn power(terms: Terms, exponent: Size, form: Form, variable_count: Size?) -> Terms {
  claim if terms.fits(form, variable_count) { result.fits(form, variable_count) }
  claim every at: Valuation {
    if at.suits(form, variable_count) { result.value(at) == terms.value(at).power(exponent) }
  } by {
    rational.identities(result.value(at))
  }

  var product = Terms.of(Pattern.empty()), base = terms, times = exponent
  prove every at: Valuation {
    product.value(at).times(base.value(at).power(times)) == terms.value(at).power(exponent)
  } by {
    rational.identities(rational.one())
    rational.identities(terms.value(at).power(exponent))
  }

  // Squaring only pays if it leaves a single term. Otherwise it costs less to keep one factor
  // short.
  while times > 1 and has_short_powers(base, form, variable_count) {
    invariant every at: Valuation {
      if at.suits(form, variable_count) {
        product.value(at).times(base.value(at).power(times)) == terms.value(at).power(exponent)
      }
    }

    prove every at: Valuation {
      product.value(at).times(base.value(at).power(times))
        == (if times % 2 == 1 {
          product.value(at).times(base.value(at))
        } else {
          product.value(at)
        }).times(base.value(at).times(base.value(at)).power(times / 2))
    } by {
      rational.halve_exponent(product.value(at), base.value(at), times)
    }

    if times % 2 == 1 { product = of(product, base, form, variable_count) }
    base = of(base, base, form, variable_count)
    times /= 2
  }

  for done in 0..times {
    invariant every at: Valuation {
      if at.suits(form, variable_count) {
        product.value(at).times(base.value(at).power(times - done))
          == terms.value(at).power(exponent)
      }
    }

    prove every at: Valuation {
      product.value(at).times(base.value(at).power(times - done))
        == product.value(at).times(base.value(at)).times(base.value(at).power(times - done - 1))
    } by {
      rational.lower_exponent(product.value(at), base.value(at), times - done)
    }

    product = of(product, base, form, variable_count)
  }

  prove every at: Valuation { base.value(at).power(0) == rational.one() } by {
    rational.small_powers(base.value(at))
  }

  product
}

// Says that no power has more than one term. A monomial's powers have more, unless it gives every
// variable the same exponent.
fn has_short_powers(terms: Terms, form: Form, variable_count: Size?) -> Bool {
  terms.coefficients.size <= 1 and terms.coefficients.all((pattern, _) => {
    form != :monomial or pattern.runs.all(run => run.count == variable_count)
  })
}
