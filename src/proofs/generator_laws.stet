// How a pattern's value changes with its parts. Nothing here is built.

import ../meaning { Slot, Valuation, degree_of, slots_of, taken, written_out }
import ../pattern { Pattern, Run }
import ../rational { Rational, one }
import ./pairing_laws

// With no exponents left to deal, there's just one way.
pub proof fn nothing_left(slots: [Slot], xs: [Int]) {
  require every slot in slots { slot.count == 0 }
  claim written_out(slots, xs) == 1
  decreases xs.size

  if xs.last() is some(x) {
    others = xs[..xs.size - 1]
    nothing_left(slots, others)
    prove every i in 0..slots.size {
      x.power(slots[i].part) * written_out(taken(slots, i, 1), others) == 0
    } by {
      pairing_laws.overdrawn(taken(slots, i, 1), [], 0, others, i)
      pairing_laws.without_pairs(taken(slots, i, 1), [], others)
    }
  }
}

pub proof fn empty_pattern(pattern: Pattern, at: Valuation) {
  require pattern.runs.size == 0
  claim at.of(pattern) == one()

  nothing_left(slots_of(pattern.runs), at.point.numerators)
  at.point.scaled_constants(1, 0)
}

pub spec fn factor(run: Run, at: Valuation) -> Rational { at.generator(run.part).power(run.count) }

// Any one run can be multiplied in last.
pub proof fn product_without(runs: [Run], index: Int, at: Valuation) {
  require 0 <= index < runs.size
  claim at.product(runs) == at.product(runs.without(index)).times(factor(runs[index], at))
  decreases runs.size

  (front, last) = (runs[..runs.size - 1], runs[runs.size - 1])
  if index < runs.size - 1 {
    product_without(front, index, at)
    rational.regroup_product(
      at.product(front.without(index)),
      factor(runs[index], at),
      factor(last, at),
    )
  }
}

pub proof fn after_growing(
  after: Pattern,
  index: Int,
  before: Pattern,
  part: Int,
  count: Int,
  at: Valuation,
) {
  require after.grew_at(index, before, part, count), count > 0
  claim at.product(after.runs) == at.product(before.runs).times(at.generator(part).power(count))

  product_without(after.runs, index, at)
  if after.runs[index].count != count {
    product_without(before.runs, index, at)
    rational.exponents_add(at.generator(part), before.runs[index].count, count)
    rational.regroup_product(
      at.product(before.runs.without(index)),
      factor(before.runs[index], at),
      at.generator(part).power(count),
    )
  }
}

// A term that needs more variables than there are is zero.
pub proof fn too_few_variables(pattern: Pattern, count: Size, at: Valuation) {
  require at.form != :power_sum, at.point.numerators.size <= count, not pattern.fits(at.form, count)
  claim at.of(pattern) == rational.zero()

  if at.form == :monomial {
    pairing_laws.too_long(slots_of(pattern.runs), at.point.numerators)
    at.point.scaled_constants(0, degree_of(slots_of(pattern.runs)))
  } else {
    index = pattern.runs.find_where(run => run.part > count) else 0
    run = pattern.runs[index]
    product_without(pattern.runs, index, at)
    elementary_past_the_end(run.part, at)
    rational.identities(rational.zero().power(run.count - 1))
    rational.identities(at.product(pattern.runs.without(index)))
  }
}

pub proof fn elementary_past_the_end(k: Int, at: Valuation) {
  require at.form == :elementary, k > at.point.numerators.size
  claim at.generator(k) == rational.zero()

  unfold at.generator(k)
  pairing_laws.too_long([Slot { part: 1, count: k }], at.point.numerators)
}

// A generator can be written as a pattern in its own form, or as a monomial.
pub proof fn one_run(pattern: Pattern, at: Valuation) {
  require pattern.runs.size == 1

  spec run = pattern.runs[0]
  claim if at.form != :monomial and run.count == 1 { at.of(pattern) == at.generator(run.part) }
  claim if at.form == :elementary and run.part == 1 {
    at.in_form(:monomial).of(pattern) == at.generator(run.count)
  }

  claim if at.form == :power_sum and run.count == 1 {
    at.in_form(:monomial).of(pattern) == at.generator(run.part)
  }

  unfold at.of(pattern)
  rational.small_powers(at.generator(run.part))
}

// A generator's value in just the first `count` variables.
pub spec fn generator_of_first(count: Int, k: Int, at: Valuation) -> Rational {
  opaque

  require 0 <= count <= at.point.numerators.size
  claim if count == at.point.numerators.size { result == at.generator(k) }

  slot = if at.form == :elementary {
    Slot { part: 1, count: k }
  } else {
    Slot { part: k, count: 1 }
  }

  unfold at.generator(k)
  prove if count == at.point.numerators.size { at.point.numerators[..count] == at.point.numerators }
  at.point.scaled(written_out([slot], at.point.numerators[..count]), k)
}

proof fn one_slot(slot: Slot, xs: [Int], done: Int) {
  require 0 <= done < xs.size
  claim written_out([slot], xs[..done + 1])
    == written_out([slot], xs[..done])
      + xs[done].power(slot.part) * written_out(
        [Slot { part: slot.part, count: slot.count - 1 }],
        xs[..done],
      )
}

pub proof fn first_generators(count: Int, k: Int, at: Valuation) {
  require 0 <= count <= at.point.numerators.size
  claim if at.form == :elementary and k == 0 { generator_of_first(count, k, at) == one() }
  claim if count < if at.form == :elementary { k } else { 1 } {
    generator_of_first(count, k, at) == rational.zero()
  }

  xs = at.point.numerators[..count]
  at.point.scaled_constants(1, k)
  nothing_left([Slot { part: 1, count: 0 }], xs)
  if count < k { pairing_laws.too_long([Slot { part: 1, count: k }], xs) }
}

// Each variable adds its k-th power to the k-th power sum.
pub proof fn next_power(done: Int, k: Int, at: Valuation) {
  require at.form == :power_sum, 0 <= done < at.point.numerators.size
  claim generator_of_first(done + 1, k, at)
    == generator_of_first(done, k, at).plus(at.point.coordinate(done).power(k))

  (xs, slot) = (at.point.numerators, Slot { part: k, count: 1 })
  one_slot(slot, xs, done)
  nothing_left([Slot { part: k, count: 0 }], xs[..done])
  rational.power_of_ratio(xs[done], at.point.denominator, k)
  at.point.scaled_sum(written_out([slot], xs[..done]), xs[done].power(k), k)
}

// A product of k + 1 different variables either has the newest one or doesn't.
pub proof fn next_elementary(done: Int, k: Int, at: Valuation) {
  require at.form == :elementary, 0 <= done < at.point.numerators.size, k >= 0
  claim generator_of_first(done + 1, k + 1, at) == generator_of_first(done, k + 1, at)
    .plus(generator_of_first(done, k, at).times(at.point.coordinate(done)))

  xs = at.point.numerators
  (lower, same) = (
    written_out([Slot { part: 1, count: k }], xs[..done]),
    written_out([Slot { part: 1, count: k + 1 }], xs[..done]),
  )
  one_slot(Slot { part: 1, count: k + 1 }, xs, done)
  unfold at.point.scaled(xs[done], 1)
  at.point.scaled_product(lower, k, xs[done], 1)
  at.point.scaled_sum(same, lower * xs[done], k + 1)
}
