// How many groups there are, and how often a term turns up in them. Nothing here is built.

import ../meaning {
  Point, Slot, Valuation, choose, degree_of, groups_of, slots_of, taken, written_out,
}
import ../pattern { Pattern }
import ../rational { Rational, ratio, total }
import ./counting_laws { factorial }
import ./pairing_laws { length_of }

pub proof fn choose_by_factorials(n: Int, k: Int) {
  require 0 <= k <= n
  claim choose(n, k) * factorial(k) * factorial(n - k) == factorial(n)
  decreases n

  if n > 0 {
    if k > 0 { choose_by_factorials(n - 1, k - 1) }
    if k < n { choose_by_factorials(n - 1, k) }
  }
}

pub proof fn is_choose(ways: Int, n: Int, k: Int) {
  require 0 <= k <= n, ways * factorial(k) * factorial(n - k) == factorial(n)
  claim ways == choose(n, k)

  choose_by_factorials(n, k)
}

// Choosing some things is the same as choosing the others.
pub proof fn choose_others(n: Int, k: Int) {
  require 0 <= k <= n
  claim choose(n, k) == choose(n, n - k)
}

pub proof fn choose_one_more(n: Int, k: Int) {
  require 0 <= k <= n
  claim choose(n + 1, k + 1) * (k + 1) == choose(n, k) * (n + 1)
}

pub proof fn choose_grows(n: Int, k: Int, more: Int) {
  require 0 <= k <= n, more >= 0
  claim choose(n, k) <= choose(n + more, k + more)
  decreases more

  if more > 0 { choose_grows(n, k, more - 1) }
}

// Two sets with no member in common can be chosen in either order.
pub proof fn choose_in_either_order(n: Int, a: Int, b: Int) {
  require a >= 0, b >= 0, a + b <= n
  claim choose(n, a) * choose(n - a, b) == choose(n, b) * choose(n - b, a)

  // Both sides are n! / (a! * b! * (n - a - b)!).
  choose_by_factorials(n, a)
  choose_by_factorials(n - a, b)
  choose_by_factorials(n, b)
  choose_by_factorials(n - b, a)
}

pub proof fn whole_group(xs: [Int]) {
  claim groups_of(xs, xs.size).size == 1 and groups_of(xs, xs.size)[0] == xs
  decreases xs.size

  if xs.size > 0 { whole_group(xs[..xs.size - 1]) }
}

spec fn summed(slots: [Slot], groups: [List<Int>]) -> Int {
  groups.sum(group => written_out(slots, group))
}

spec fn over_groups(slots: [Slot], xs: [Int], size: Int) -> Int {
  summed(slots, groups_of(xs, size))
}

// A member that joins every group either gets no exponent, or one from any slot.
proof fn one_more_member(slots: [Slot], groups: [List<Int>], x: Int) {
  claim summed(slots, groups.map(group => group + [x]))
    == summed(slots, groups) + range_list(0, slots.size)
      .sum(i => x.power(slots[i].part) * summed(taken(slots, i, 1), groups))
  decreases groups.size

  indexes = range_list(0, slots.size)
  if groups.last() is some(last) {
    front = groups[..groups.size - 1]
    one_more_member(slots, front, x)
    unfold written_out(slots, last + [x])

    pairing_laws.sums_add(
      indexes.map(i => x.power(slots[i].part) * summed(taken(slots, i, 1), groups)),
      indexes.map(i => x.power(slots[i].part) * summed(taken(slots, i, 1), front)),
      indexes.map(i => x.power(slots[i].part) * written_out(taken(slots, i, 1), last)),
    )
  }
}

// A group either has the last member or doesn't.
proof fn last_member(slots: [Slot], xs: [Int], size: Int) {
  require xs.size > 0

  spec others = xs[..xs.size - 1]
  spec x = xs[xs.size - 1]
  claim over_groups(slots, xs, size)
    == over_groups(slots, others, size)
      + over_groups(slots, others, size - 1)
      + range_list(0, slots.size)
        .sum(i => x.power(slots[i].part) * over_groups(taken(slots, i, 1), others, size - 1))

  unfold groups_of(xs, size)
  one_more_member(slots, groups_of(others, size - 1), x)
}

// Each term of a monomial is in as many groups as there are ways to choose their other members.
proof fn monomial_over_groups(slots: [Slot], xs: [Int], size: Int) {
  spec length = length_of(slots)
  claim over_groups(slots, xs, size)
    == choose(xs.size - length, size - length) * written_out(slots, xs)

  decreases xs.size

  ways = choose(xs.size - length, size - length)
  unfold written_out(slots, xs)
  if xs.last() is some(x) {
    others = xs[..xs.size - 1]
    last_member(slots, xs, size)
    monomial_over_groups(slots, others, size)
    monomial_over_groups(slots, others, size - 1)
    if length >= xs.size { pairing_laws.too_long(slots, others) }
    prove every i in 0..slots.size {
      over_groups(taken(slots, i, 1), others, size - 1)
        == ways * written_out(taken(slots, i, 1), others)
    } by {
      monomial_over_groups(taken(slots, i, 1), others, size - 1)
    }

    sum_scaled(
      range_list(0, slots.size),
      ways,
      i => x.power(slots[i].part) * written_out(taken(slots, i, 1), others),
      i => x.power(slots[i].part) * over_groups(taken(slots, i, 1), others, size - 1),
    )
  }
}

proof fn total_of_scaled(point: Point, groups: [List<Int>], slots: [Slot]) {
  claim total(groups.map(numerators => Point { ..point, numerators }.monomial(slots)))
    == point.scaled(summed(slots, groups), degree_of(slots))
  decreases groups.size

  degree = degree_of(slots)
  if groups.last() is some(last) {
    front = groups[..groups.size - 1]
    total_of_scaled(point, front, slots)
    point.scaled_sum(summed(slots, front), written_out(slots, last), degree)
  } else {
    point.scaled_constants(0, degree)
  }
}

pub proof fn pattern_over_groups(pattern: Pattern, at: Valuation, size: Int) {
  require at.form == :monomial

  spec ways =
    choose(at.point.numerators.size - pattern.exact_length(), size - pattern.exact_length())
  claim total(at.groups(size).map(group => group.of(pattern)))
    == ratio(ways, 1).times(at.of(pattern))

  (slots, xs) = (slots_of(pattern.runs), at.point.numerators)
  prove length_of(slots) == pattern.exact_length()
  monomial_over_groups(slots, xs, size)
  total_of_scaled(at.point, groups_of(xs, size), slots)
  prove every group in at.groups(size) { group.of(pattern) == group.point.monomial(slots) } by {
    unfold group.of(pattern)
  }

  prove at.groups(size).map(group => group.of(pattern))
    == groups_of(xs, size).map(numerators => Point { ..at.point, numerators }.monomial(slots))
  unfold at.of(pattern)
  at.point.scaled_constants(ways, 0)
  at.point.scaled_product(ways, 0, written_out(slots, xs), degree_of(slots))
}
