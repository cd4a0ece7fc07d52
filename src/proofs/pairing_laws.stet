// Why going through pairings multiplies two monomials. Nothing here is built.
//
// Each law is about whole numbers for the variables, and is proved by taking off the last variable.

import ../meaning { Slot, degree_of, taken, written_out }

// Two slots, whose exponents one variable may get both of.
pub spec data Pair { first: Int, second: Int }

pub spec fn are_within(pairs: [Pair], size: Int) -> Bool {
  every pair in pairs { 0 <= pair.first < pair.second < size }
}

pub spec fn length_of(slots: [Slot]) -> Int { slots.sum(slot => slot.count) }

spec fn both_taken(slots: [Slot], pair: Pair, count: Int) -> [Slot] {
  require 0 <= pair.first < pair.second < slots.size

  taken(taken(slots, pair.first, count), pair.second, count)
}

spec fn joint_part(slots: [Slot], pair: Pair) -> Int {
  require 0 <= pair.first < pair.second < slots.size

  slots[pair.first].part + slots[pair.second].part
}

// Moves `count` from each of a pair's slots into a new one.
pub spec fn paired_off(slots: [Slot], pair: Pair, count: Int) -> [Slot] {
  require 0 <= pair.first < pair.second < slots.size

  both_taken(slots, pair, count) + [Slot { part: joint_part(slots, pair), count }]
}

// This is like `written_out`, but a variable may also get the two exponents of any pair. It only
// counts the ways that use the first pair at least `least` times.
pub spec fn with_pairs(slots: [Slot], pairs: [Pair], least: Int, xs: [Int]) -> Int {
  opaque

  require are_within(pairs, slots.size)
  decreases (xs.size, 0)

  x = xs.last() else return if least <= 0 and slots.all(slot => slot.count == 0) { 1 } else { 0 }
  others = xs[..xs.size - 1]
  with_pairs(slots, pairs, least, others)
    + range_list(0, slots.size).sum(i => by_slot(slots, pairs, least, others, x, i))
    + range_list(0, pairs.size).sum(i => by_pair(slots, pairs, least, others, x, i))
}

// The ways in which x gets an exponent from this slot alone.
spec fn by_slot(slots: [Slot], pairs: [Pair], least: Int, others: [Int], x: Int, at: Int) -> Int {
  require are_within(pairs, slots.size), 0 <= at < slots.size
  decreases (others.size, 1)

  x.power(slots[at].part) * with_pairs(taken(slots, at, 1), pairs, least, others)
}

// The ways in which x gets both exponents of this pair.
spec fn by_pair(slots: [Slot], pairs: [Pair], least: Int, others: [Int], x: Int, at: Int) -> Int {
  require are_within(pairs, slots.size), 0 <= at < pairs.size
  decreases (others.size, 1)

  still = if at == 0 and least > 0 { least - 1 } else { least }
  x.power(joint_part(slots, pairs[at]))
    * with_pairs(both_taken(slots, pairs[at], 1), pairs, still, others)
}

spec fn by_slots(slots: [Slot], pairs: [Pair], least: Int, others: [Int], x: Int) -> [Int] {
  require are_within(pairs, slots.size)

  range_list(0, slots.size).map(i => by_slot(slots, pairs, least, others, x, i))
}

spec fn by_pairs(slots: [Slot], pairs: [Pair], least: Int, others: [Int], x: Int) -> [Int] {
  require are_within(pairs, slots.size)

  range_list(0, pairs.size).map(i => by_pair(slots, pairs, least, others, x, i))
}

proof fn last_variable(slots: [Slot], pairs: [Pair], least: Int, xs: [Int]) {
  require are_within(pairs, slots.size), xs.size > 0

  spec others = xs[..xs.size - 1]
  spec x = xs[xs.size - 1]
  claim with_pairs(slots, pairs, least, xs)
    == with_pairs(slots, pairs, least, others)
      + by_slots(slots, pairs, least, others, x).sum()
      + by_pairs(slots, pairs, least, others, x).sum()
}

pub proof fn sums_add(both: [Int], a: [Int], b: [Int]) {
  require both.size == a.size == b.size, every i in 0..both.size { both[i] == a[i] + b[i] }
  claim both.sum() == a.sum() + b.sum()
}

proof fn sum_of_multiples(multiples: [Int], factor: Int, numbers: [Int]) {
  require multiples.size == numbers.size,
    every i in 0..numbers.size { multiples[i] == factor * numbers[i] }
  claim multiples.sum() == factor * numbers.sum()
}

pub proof fn without_pairs(slots: [Slot], pairs: [Pair], xs: [Int]) {
  require pairs.size == 0
  claim with_pairs(slots, pairs, 0, xs) == written_out(slots, xs)
  decreases xs.size

  if xs.last() is some(x) {
    others = xs[..xs.size - 1]
    without_pairs(slots, pairs, others)
    prove every i in 0..slots.size {
      by_slot(slots, pairs, 0, others, x, i)
        == x.power(slots[i].part) * written_out(taken(slots, i, 1), others)
    } by {
      without_pairs(taken(slots, i, 1), pairs, others)
    }
  }
}

// There's no way to use a slot more often than its count allows.
pub proof fn overdrawn(slots: [Slot], pairs: [Pair], least: Int, xs: [Int], at: Int) {
  require are_within(pairs, slots.size), 0 <= at < slots.size
  require slots[at].count < 0
    or pairs.size > 0
      and (at == pairs[0].first or at == pairs[0].second)
      and slots[at].count < least
  claim with_pairs(slots, pairs, least, xs) == 0
  decreases xs.size

  if xs.last() is some(x) {
    others = xs[..xs.size - 1]
    overdrawn(slots, pairs, least, others, at)
    prove every i in 0..slots.size { by_slot(slots, pairs, least, others, x, i) == 0 } by {
      overdrawn(taken(slots, i, 1), pairs, least, others, at)
    }

    prove every i in 0..pairs.size { by_pair(slots, pairs, least, others, x, i) == 0 } by {
      still = if i == 0 and least > 0 { least - 1 } else { least }
      overdrawn(both_taken(slots, pairs[i], 1), pairs, still, others, at)
    }
  }
}

// If every pair has a slot in a..b or in c..d, each exponent outside those takes its own variable.
pub proof fn too_few_variables(
  slots: [Slot],
  pairs: [Pair],
  xs: [Int],
  a: Int,
  b: Int,
  c: Int,
  d: Int,
) {
  require are_within(pairs, slots.size), 0 <= a <= b <= c <= d <= slots.size
  require every pair in pairs { a <= pair.first < b or c <= pair.second < d }
  require xs.size < length_of(slots) - length_of(slots[a..b]) - length_of(slots[c..d])
  claim with_pairs(slots, pairs, 0, xs) == 0
  decreases xs.size

  if xs.last() is some(x) {
    others = xs[..xs.size - 1]
    too_few_variables(slots, pairs, others, a, b, c, d)
    prove every i in 0..slots.size { by_slot(slots, pairs, 0, others, x, i) == 0 } by {
      length_after_taking(slots, i, a, b, c, d)
      too_few_variables(taken(slots, i, 1), pairs, others, a, b, c, d)
    }

    prove every i in 0..pairs.size { by_pair(slots, pairs, 0, others, x, i) == 0 } by {
      length_after_taking(slots, pairs[i].first, a, b, c, d)
      length_after_taking(taken(slots, pairs[i].first, 1), pairs[i].second, a, b, c, d)
      too_few_variables(both_taken(slots, pairs[i], 1), pairs, others, a, b, c, d)
    }
  }
}

pub proof fn too_long(slots: [Slot], xs: [Int]) {
  require xs.size < length_of(slots)
  claim written_out(slots, xs) == 0

  too_few_variables(slots, [], xs, 0, 0, 0, 0)
  without_pairs(slots, [], xs)
}

// Each pair saves one variable, and keeps the degree.
pub proof fn sizes_after_pairing(slots: [Slot], pair: Pair, count: Int) {
  require 0 <= pair.first < pair.second < slots.size
  claim length_of(paired_off(slots, pair, count)) == length_of(slots) - count
  claim degree_of(paired_off(slots, pair, count)) == degree_of(slots)
}

proof fn length_after_taking(slots: [Slot], at: Int, a: Int, b: Int, c: Int, d: Int) {
  require 0 <= at < slots.size, 0 <= a <= b <= c <= d <= slots.size

  spec after = taken(slots, at, 1)
  claim length_of(after) == length_of(slots) - 1
  claim length_of(after[a..b]) == length_of(slots[a..b]) - if a <= at < b { 1 } else { 0 }
  claim length_of(after[c..d]) == length_of(slots[c..d]) - if c <= at < d { 1 } else { 0 }
}

proof fn empty_slot(slots: [Slot], pairs: [Pair], xs: [Int], part: Int) {
  require are_within(pairs, slots.size)

  spec longer = slots + [Slot { part, count: 0 }]
  claim with_pairs(longer, pairs, 0, xs) == with_pairs(slots, pairs, 0, xs)

  decreases xs.size

  unfold with_pairs(longer, pairs, 0, xs)
  unfold with_pairs(slots, pairs, 0, xs)
  if xs.last() is some(x) {
    others = xs[..xs.size - 1]
    empty_slot(slots, pairs, others, part)
    overdrawn(taken(longer, slots.size, 1), pairs, 0, others, slots.size)
    prove every i in 0..slots.size {
      by_slot(longer, pairs, 0, others, x, i) == by_slot(slots, pairs, 0, others, x, i)
    } by {
      prove taken(longer, i, 1) == taken(slots, i, 1) + [Slot { part, count: 0 }]
      empty_slot(taken(slots, i, 1), pairs, others, part)
    }

    prove every i in 0..pairs.size {
      by_pair(longer, pairs, 0, others, x, i) == by_pair(slots, pairs, 0, others, x, i)
    } by {
      prove both_taken(longer, pairs[i], 1)
        == both_taken(slots, pairs[i], 1) + [Slot { part, count: 0 }]
      empty_slot(both_taken(slots, pairs[i], 1), pairs, others, part)
    }
  }
}

// The first pair is used either exactly `least` times, or more often.
pub proof fn exactly_or_more(slots: [Slot], pairs: [Pair], least: Int, xs: [Int]) {
  require are_within(pairs, slots.size), pairs.size > 0, least >= 0

  spec moved = paired_off(slots, pairs[0], least)
  claim with_pairs(slots, pairs, least, xs)
    == with_pairs(moved, pairs[1..], 0, xs) + with_pairs(slots, pairs, least + 1, xs)

  decreases xs.size

  later = pairs[1..]
  unfold with_pairs(slots, pairs, least, xs)
  unfold with_pairs(slots, pairs, least + 1, xs)
  unfold with_pairs(moved, later, 0, xs)
  if xs.last() is some(x) {
    others = xs[..xs.size - 1]
    exactly_or_more(slots, pairs, least, others)
    prove every i in 0..slots.size {
      by_slot(slots, pairs, least, others, x, i)
        == by_slot(moved, later, 0, others, x, i) + by_slot(slots, pairs, least + 1, others, x, i)
    } by {
      prove taken(moved, i, 1) == paired_off(taken(slots, i, 1), pairs[0], least)
      exactly_or_more(taken(slots, i, 1), pairs, least, others)
    }

    prove every i in 1..pairs.size {
      by_pair(slots, pairs, least, others, x, i)
        == by_pair(moved, later, 0, others, x, i - 1)
          + by_pair(slots, pairs, least + 1, others, x, i)
    } by {
      prove both_taken(moved, pairs[i], 1)
        == paired_off(both_taken(slots, pairs[i], 1), pairs[0], least)
      exactly_or_more(both_taken(slots, pairs[i], 1), pairs, least, others)
    }

    // Using the first pair is like taking from the new slot.
    prove by_pair(slots, pairs, least, others, x, 0)
        == by_slot(moved, later, 0, others, x, slots.size)
          + by_pair(slots, pairs, least + 1, others, x, 0) by {
      if least == 0 {
        overdrawn(taken(moved, slots.size, 1), later, 0, others, slots.size)
      } else {
        prove taken(moved, slots.size, 1)
          == paired_off(both_taken(slots, pairs[0], 1), pairs[0], least - 1)
        exactly_or_more(both_taken(slots, pairs[0], 1), pairs, least - 1, others)
      }
    }

    singles = by_slots(slots, pairs, least, others, x)
    moved_singles = by_slots(moved, later, 0, others, x)
    more_singles = by_slots(slots, pairs, least + 1, others, x)
    sums_add(singles, moved_singles[..slots.size], more_singles)
    prove singles.sum() == moved_singles.sum() - moved_singles[slots.size] + more_singles.sum()

    doubles = by_pairs(slots, pairs, least, others, x)
    moved_doubles = by_pairs(moved, later, 0, others, x)
    more_doubles = by_pairs(slots, pairs, least + 1, others, x)
    sums_add(doubles[1..], moved_doubles, more_doubles[1..])
    prove doubles[0] == moved_singles[slots.size] + more_doubles[0]
    prove doubles.sum() == moved_doubles.sum() + moved_singles[slots.size] + more_doubles.sum()

    last_variable(slots, pairs, least, xs)
    last_variable(slots, pairs, least + 1, xs)
    last_variable(moved, later, 0, xs)
  }
}

// The first pair is either used or not.
pub proof fn unused_or_used(slots: [Slot], pairs: [Pair], xs: [Int]) {
  require are_within(pairs, slots.size), pairs.size > 0
  claim with_pairs(slots, pairs, 0, xs)
    == with_pairs(slots, pairs[1..], 0, xs) + with_pairs(slots, pairs, 1, xs)

  exactly_or_more(slots, pairs, 0, xs)
  empty_slot(slots, pairs[1..], xs, joint_part(slots, pairs[0]))
}

// Pairs each of the first `rows` slots with each of the next `columns`, in reading order.
pub spec fn table(rows: Int, columns: Int) -> [Pair] {
  opaque

  require rows >= 0, columns >= 0
  claim result.size == rows * columns
  claim every cell, pair in result {
    pair.first == cell / columns and pair.second == rows + cell % columns
  }

  claim every pair in result { 0 <= pair.first < rows <= pair.second < rows + columns }

  range_list(0, rows * columns)
    .map(cell => Pair { first: cell / columns, second: rows + cell % columns })
}

proof fn sum_of_table(a: [Int], b: [Int], products: [Int], row: Int, column: Int) {
  require products.size == a.size * b.size,
    0 <= row <= a.size,
    0 <= column <= b.size,
    row < a.size or column == 0
  require every cell, product in products { product == a[cell / b.size] * b[cell % b.size] }
  claim products[..row * b.size + column].sum()
    == a[..row].sum() * b.sum() + (a.get(row) else 0) * b[..column].sum()
  decreases (row, column)

  if column > 0 {
    sum_of_table(a, b, products, row, column - 1)
  } else if row > 0 {
    sum_of_table(a, b, products, row - 1, b.size)
  }
}

// The ways in which x gets an exponent from each slot of a monomial.
spec fn shares(slots: [Slot], others: [Int], x: Int) -> [Int] {
  range_list(0, slots.size)
    .map(i => x.power(slots[i].part) * written_out(taken(slots, i, 1), others))
}

proof fn both_sides(left: [Slot], right: [Slot], pairs: [Pair], others: [Int], x: Int, at: Int) {
  require 0 <= at < pairs.size, are_within(pairs, left.size + right.size)

  spec row = pairs[at].first
  spec column = pairs[at].second - left.size

  require row < left.size, column >= 0, left[row].part >= 0, right[column].part >= 0
  require with_pairs(taken(left, row, 1) + taken(right, column, 1), pairs, 0, others)
    == written_out(taken(left, row, 1), others) * written_out(taken(right, column, 1), others)

  claim by_pair(left + right, pairs, 0, others, x, at)
    == shares(left, others, x)[row] * shares(right, others, x)[column]

  prove both_taken(left + right, pairs[at], 1) == taken(left, row, 1) + taken(right, column, 1)
  prove x.power(joint_part(left + right, pairs[at]))
      == x.power(left[row].part) * x.power(right[column].part) by {
    power_of_sum(x, left[row].part, right[column].part)
  }

  prove shares(left, others, x)[row]
    == x.power(left[row].part) * written_out(taken(left, row, 1), others)
  prove shares(right, others, x)[column]
    == x.power(right[column].part) * written_out(taken(right, column, 1), others)
}

// In a product, a variable gets an exponent from one side, from both or from neither.
pub proof fn product_is_all_pairings(left: [Slot], right: [Slot], xs: [Int]) {
  require every slot in left { slot.part >= 0 }, every slot in right { slot.part >= 0 }

  spec pairs = table(left.size, right.size)
  claim with_pairs(left + right, pairs, 0, xs) == written_out(left, xs) * written_out(right, xs)

  decreases xs.size

  slots = left + right
  if xs.last() is some(x) {
    others = xs[..xs.size - 1]
    (a, b) = (shares(left, others, x), shares(right, others, x))
    (without_a, without_b) = (written_out(left, others), written_out(right, others))
    product_is_all_pairings(left, right, others)
    prove every i in 0..left.size {
      by_slot(slots, pairs, 0, others, x, i) == without_b * a[i]
    } by {
      product_is_all_pairings(taken(left, i, 1), right, others)
    }

    prove every i in left.size..slots.size {
      by_slot(slots, pairs, 0, others, x, i) == without_a * b[i - left.size]
    } by {
      product_is_all_pairings(left, taken(right, i - left.size, 1), others)
    }

    products = by_pairs(slots, pairs, 0, others, x)
    prove every cell, product in products { product == a[cell / b.size] * b[cell % b.size] } by {
      (row, column) = (pairs[cell].first, pairs[cell].second - left.size)
      product_is_all_pairings(taken(left, row, 1), taken(right, column, 1), others)
      both_sides(left, right, pairs, others, x, cell)
    }

    sum_of_table(a, b, products, a.size, 0)
    singles = by_slots(slots, pairs, 0, others, x)
    sum_of_multiples(singles[..left.size], without_b, a)
    sum_of_multiples(singles[left.size..], without_a, b)
    last_variable(slots, pairs, 0, xs)
    prove written_out(left, xs) == without_a + a.sum()
      and written_out(right, xs) == without_b + b.sum()
  }
}
