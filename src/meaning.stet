// What a pattern is worth when the variables are given numbers. Claims about values rest on these
// definitions, and nothing here is built.

part proofs/meaning

import ./form { Form }
import ./fraction { Fraction }
import ./pattern { Pattern, Run }
import ./rational { Rational, ratio }

// A number for each variable. They're over a common denominator, so that most of the reasoning is
// about whole numbers.
pub spec data Point { numerators: List<Int>, denominator: Int } where denominator > 0

pub spec fn Point.coordinate(self, variable: Int) -> Rational {
  require 0 <= variable < @numerators.size

  ratio(@numerators[variable], @denominator)
}

// Any list of rational numbers is a point.
pub spec fn point_of(numbers: [Rational]) -> Point {
  opaque

  claim result.numerators.size == numbers.size
  claim every i in 0..numbers.size { result.coordinate(i) == numbers[i] }

  last = numbers.last() else return Point { numerators: [], denominator: 1 }
  front = point_of(numbers[..numbers.size - 1])
  point = Point {
    numerators: front.numerators.map(n => n * last.bottom) + [last.top * front.denominator],
    denominator: front.denominator * last.bottom,
  }

  prove every i in 0..numbers.size { point.coordinate(i) == numbers[i] } by {
    if i < numbers.size - 1 {
      prove front.coordinate(i) == numbers[i]
      rational.ratios_are_equal(
        point.numerators[i],
        point.denominator,
        front.numerators[i],
        front.denominator,
      )
    } else {
      rational.is_own_ratio(last)
      rational.ratios_are_equal(point.numerators[i], point.denominator, last.top, last.bottom)
    }
  }

  point
}

pub spec fn point_at(data: [Fraction]) -> Point { point_of(data.map(x => x.value())) }

// A form to read patterns in, and a point to work them out at.
pub spec data Valuation { form: Form, point: Point }

pub spec fn Valuation.in_form(self, form: Form) -> Valuation { Valuation { form, point: @point } }

// Says that this is a way to read terms in that form, with no more variables than they allow.
pub spec fn Valuation.suits(self, form: Form, variable_count: Size?) -> Bool {
  @form == form and @point.has_at_most(variable_count)
}

// A polynomial in n variables is also read in fewer, as it is when its count is lowered.
pub spec fn Point.has_at_most(self, variable_count: Size?) -> Bool {
  count = variable_count else return true
  @numerators.size <= count
}

// An exponent, and how many variables have yet to get it.
pub spec data Slot { part: Int, count: Int }

pub spec fn slots_of(runs: [Run]) -> [Slot] {
  runs.map(run => Slot { part: run.part, count: run.count })
}

pub spec fn taken(slots: [Slot], at: Int, count: Int) -> [Slot] {
  require 0 <= at < slots.size

  slots.with_item_at(at, Slot { part: slots[at].part, count: slots[at].count - count })
}

// Writes out a monomial, as the sum over every way to deal its exponents to different variables.
// The last variable either gets none of them, or one from any slot.
pub spec fn written_out(slots: [Slot], xs: [Int]) -> Int {
  opaque

  decreases xs.size

  x = xs.last() else return if slots.all(slot => slot.count == 0) { 1 } else { 0 }
  others = xs[..xs.size - 1]
  written_out(slots, others) + range_list(0, slots.size)
    .sum(i => x.power(slots[i].part) * written_out(taken(slots, i, 1), others))
}

pub spec fn degree_of(slots: [Slot]) -> Int { slots.sum(slot => slot.part * slot.count) }

// Returns the value of terms of this degree, given their value at the numerators.
pub spec fn Point.scaled(self, whole: Int, degree: Int) -> Rational {
  opaque
  ratio(whole, @denominator.power(degree))
}

pub spec fn Point.monomial(self, slots: [Slot]) -> Rational {
  @scaled(written_out(slots, @numerators), degree_of(slots))
}

// The k-th elementary generator is m[1,1,…] with k ones, and the k-th power sum is m[k].
pub spec fn Valuation.generator(self, k: Int) -> Rational {
  opaque
  slot = if @form == :elementary { Slot { part: 1, count: k } } else { Slot { part: k, count: 1 } }
  @point.monomial([slot])
}

// Says that these are the sum of the point's numbers, the sum of their squares and so on.
pub spec fn Point.has_totals(self, totals: [Fraction]) -> Bool {
  every i, total in totals {
    total.value() == Valuation { form: :power_sum, point: self }.generator(i + 1)
  }
}

pub spec fn Valuation.product(self, runs: [Run]) -> Rational {
  opaque
  last = runs.last() else return rational.one()
  @product(runs[..runs.size - 1]).times(@generator(last.part).power(last.count))
}

pub spec fn Valuation.of(self, pattern: Pattern) -> Rational {
  opaque
  if @form == :monomial { @point.monomial(slots_of(pattern.runs)) } else { @product(pattern.runs) }
}

// The number of ways to choose k things from n, by Pascal's triangle.
pub spec fn choose(n: Int, k: Int) -> Int {
  opaque

  claim result >= 0 and (result > 0) == (0 <= k <= n)
  decreases n

  if n <= 0 {
    return if n == 0 and k == 0 { 1 } else { 0 }
  }

  choose(n - 1, k) + choose(n - 1, k - 1)
}

// Lists the numbers at every set of `size` different positions. The last one is either in a set or
// isn't.
pub spec fn groups_of(xs: [Int], size: Int) -> [List<Int>] {
  opaque

  claim result.size == choose(xs.size, size)
  claim every group in result { group.size == size }
  decreases xs.size

  unfold choose(xs.size, size)
  x = xs.last() else return if size == 0 { [[]] } else { [] }
  others = xs[..xs.size - 1]
  groups_of(others, size) + groups_of(others, size - 1).map(group => group + [x])
}

pub spec fn Valuation.groups(self, size: Int) -> [Valuation] {
  groups_of(@point.numerators, size)
    .map(numerators => Valuation { form: @form, point: Point { ..@point, numerators } })
}
