// The laws of arithmetic on rational numbers, and of their totals.

part of rational

proof fn ratio_is(top: Int, bottom: Int) {
  require bottom > 0
  claim ratio(top, bottom).top * bottom == top * ratio(top, bottom).bottom
}

pub proof fn ratios_are_equal(a: Int, b: Int, c: Int, d: Int) {
  require b > 0, d > 0
  claim (ratio(a, b) == ratio(c, d)) == (a * d == c * b)

  (x, y) = (ratio(a, b), ratio(c, d))
  ratio_is(a, b)
  if a * d == c * b {
    divisors.lowest_terms_are_unique(x.top, x.bottom, y.top, y.bottom)
  } else if x == y {}
}

pub proof fn is_own_ratio(x: Rational) { claim x == ratio(x.top, x.bottom) }

pub proof fn ratios_add(a: Int, b: Int, c: Int, d: Int) {
  require b > 0, d > 0
  claim ratio(a, b).plus(ratio(c, d)) == ratio(a * d + c * b, b * d)

  (x, y) = (ratio(a, b), ratio(c, d))
  ratios_are_equal(x.top * y.bottom + y.top * x.bottom, x.bottom * y.bottom, a * d + c * b, b * d)
}

pub proof fn ratios_multiply(a: Int, b: Int, c: Int, d: Int) {
  require b > 0, d > 0
  claim ratio(a, b).times(ratio(c, d)) == ratio(a * c, b * d)

  (x, y) = (ratio(a, b), ratio(c, d))
  ratios_are_equal(x.top * y.top, x.bottom * y.bottom, a * c, b * d)
}

pub proof fn numerators_add(a: Int, c: Int, bottom: Int) {
  require bottom > 0
  claim ratio(a, bottom).plus(ratio(c, bottom)) == ratio(a + c, bottom)

  ratios_add(a, bottom, c, bottom)
  ratios_are_equal(a * bottom + c * bottom, bottom * bottom, a + c, bottom)
}

pub proof fn power_of_ratio(top: Int, bottom: Int, exponent: Int) {
  require bottom > 0
  claim ratio(top, bottom).power(exponent) == ratio(top.power(exponent), bottom.power(exponent))
  decreases exponent

  if exponent > 0 {
    power_of_ratio(top, bottom, exponent - 1)
    ratios_multiply(top, bottom, top.power(exponent - 1), bottom.power(exponent - 1))
  }
}

pub proof fn identities(x: Rational) {
  claim x.plus(zero()) == x and zero().plus(x) == x
  claim x.times(one()) == x and one().times(x) == x
  claim x.times(zero()) == zero() and zero().times(x) == zero()
  claim x.plus(x.negated()) == zero()

  is_own_ratio(x)
  ratios_add(x.top, x.bottom, 0, 1)
  ratios_multiply(x.top, x.bottom, 1, 1)
  ratios_multiply(x.top, x.bottom, 0, 1)
  ratios_multiply(x.top, x.bottom, -1, 1)
  numerators_add(x.top, -x.top, x.bottom)
  ratios_are_equal(0, x.bottom, 0, 1)
}

pub proof fn commute(x: Rational, y: Rational) {
  claim x.plus(y) == y.plus(x) and x.times(y) == y.times(x)
}

pub proof fn regroup_sum(x: Rational, y: Rational, z: Rational) {
  claim x.plus(y).plus(z) == x.plus(y.plus(z)) and x.plus(y).plus(z) == x.plus(z).plus(y)

  sums_associate(x, z, y)
}

proof fn sums_associate(x: Rational, y: Rational, z: Rational) {
  claim x.plus(y).plus(z) == x.plus(y.plus(z))

  is_own_ratio(x)
  ratios_add(x.top * y.bottom + y.top * x.bottom, x.bottom * y.bottom, z.top, z.bottom)
  ratios_add(x.top, x.bottom, y.top * z.bottom + z.top * y.bottom, y.bottom * z.bottom)
}

pub proof fn regroup_product(x: Rational, y: Rational, z: Rational) {
  claim x.times(y).times(z) == x.times(y.times(z)) and x.times(y).times(z) == x.times(z).times(y)

  products_associate(x, z, y)
}

proof fn products_associate(x: Rational, y: Rational, z: Rational) {
  claim x.times(y).times(z) == x.times(y.times(z))

  is_own_ratio(x)
  ratios_multiply(x.top * y.top, x.bottom * y.bottom, z.top, z.bottom)
  ratios_multiply(x.top, x.bottom, y.top * z.top, y.bottom * z.bottom)
}

pub proof fn distribute(x: Rational, y: Rational, z: Rational) {
  claim x.plus(y).times(z) == x.times(z).plus(y.times(z))
  claim z.times(x.plus(y)) == z.times(x).plus(z.times(y))

  (top, bottom) = (x.top * y.bottom + y.top * x.bottom, x.bottom * y.bottom)
  is_own_ratio(z)
  ratios_multiply(top, bottom, z.top, z.bottom)
  ratios_add(x.top * z.top, x.bottom * z.bottom, y.top * z.top, y.bottom * z.bottom)
  ratios_are_equal(
    top * z.top,
    bottom * z.bottom,
    top * z.top * z.bottom,
    bottom * z.bottom * z.bottom,
  )
}

// This is a step of any loop that adds `factor` times each term to `start`.
pub proof fn add_next(
  start: Rational,
  so_far: Rational,
  coefficient: Rational,
  worth: Rational,
  factor: Rational,
) {
  claim start.plus(so_far.times(factor)).plus(coefficient.times(factor).times(worth))
    == start.plus(so_far.plus(coefficient.times(worth)).times(factor))

  distribute(so_far, coefficient.times(worth), factor)
  regroup_product(coefficient, factor, worth)
  regroup_sum(start, so_far.times(factor), coefficient.times(worth).times(factor))
}

pub proof fn small_powers(x: Rational) {
  claim x.power(0) == one() and x.power(1) == x

  identities(x)
}

pub proof fn exponents_add(x: Rational, m: Int, n: Int) {
  require m >= 0, n >= 0
  claim x.power(m + n) == x.power(m).times(x.power(n))
  decreases m

  if m == 0 {
    identities(x.power(n))
  } else {
    exponents_add(x, m - 1, n)
    regroup_product(x, x.power(m - 1), x.power(n))
  }
}

proof fn power_of_square(x: Rational, n: Int) {
  require n >= 0
  claim x.times(x).power(n) == x.power(2 * n)
  decreases n

  if n > 0 {
    power_of_square(x, n - 1)
    regroup_product(x, x, x.power(2 * n - 2))
  }
}

// This is a step of raising to a power by squaring.
pub proof fn halve_exponent(product: Rational, x: Rational, n: Int) {
  require n >= 0
  claim product.times(x.power(n))
    == (if n % 2 == 1 { product.times(x) } else { product }).times(x.times(x).power(n / 2))

  power_of_square(x, n / 2)
  if n % 2 == 1 { lower_exponent(product, x, n) }
}

pub proof fn lower_exponent(product: Rational, x: Rational, n: Int) {
  require n > 0
  claim product.times(x.power(n)) == product.times(x).times(x.power(n - 1))

  regroup_product(product, x, x.power(n - 1))
}

pub proof fn rotate_product(x: Rational, y: Rational, z: Rational) {
  claim x.times(y.times(z)) == y.times(x.times(z))

  regroup_product(x, y, z)
}

pub proof fn swap_middle(a: Rational, b: Rational, c: Rational, d: Rational) {
  claim a.times(b).times(c.times(d)) == a.times(c).times(b.times(d))

  regroup_product(a, b, c)
}

pub proof fn negated_twice(x: Rational) {
  claim x.negated().negated() == x

  regroup_product(x, ratio(-1, 1), ratio(-1, 1))
  identities(x)
}

pub proof fn difference_is_zero(x: Rational, y: Rational) {
  claim (x.plus(y.negated()) == zero()) == (x == y)

  identities(y)
  if x.plus(y.negated()) == zero() { cancel_sum(x, y, y.negated()) }
}

pub proof fn cancel_sum(x: Rational, y: Rational, z: Rational) {
  require x.plus(z) == y.plus(z)
  claim x == y

  regroup_sum(x, z, z.negated())
  regroup_sum(y, z, z.negated())
  identities(x)
  identities(y)
  identities(z)
}

pub proof fn total_of_nothing(numbers: [Rational]) {
  require numbers.size == 0
  claim total(numbers) == zero()
}

// Any one number can be added last.
pub proof fn total_without(numbers: [Rational], at: Int) {
  require 0 <= at < numbers.size
  claim total(numbers) == total(numbers.without(at)).plus(numbers[at])
  decreases numbers.size

  (front, last) = (numbers[..numbers.size - 1], numbers[numbers.size - 1])
  if at < numbers.size - 1 {
    total_without(front, at)
    regroup_sum(total(front.without(at)), numbers[at], last)
  }
}

// Says how the total changes when one number grows.
pub proof fn total_after_change(before: [Rational], after: [Rational], at: Int, gain: Rational) {
  require 0 <= at < before.size, after == before.with_item_at(at, before[at].plus(gain))
  claim total(after) == total(before).plus(gain)

  total_without(after, at)
  regroup_sum(total(before.without(at)), before[at], gain)
}

pub proof fn total_after_insert(before: [Rational], after: [Rational], at: Int) {
  require 0 <= at < after.size, after.without(at) == before
  claim total(after) == total(before).plus(after[at])

  total_without(after, at)
}

pub proof fn total_after_swap_remove(before: [Rational], after: [Rational], at: Int) {
  require 0 <= at < before.size, after == before.swap_removed(at)
  claim total(before) == total(after).plus(before[at])

  total_without(before, at)
  if at < after.size { total_without(after, at) }
}

// Says that leaving out items that are worth nothing doesn't change a total.
pub proof fn total_of_filter<T: Exact>(items: [T], keep: fn(T) -> Bool, worth: fn(T) -> Rational) {
  require every item in items { keep(item) or worth(item) == zero() }
  claim total(items.filter(keep).map(worth)) == total(items.map(worth))
  decreases items.size

  if items.last() is some(last) {
    front = items[..items.size - 1]
    total_of_filter(front, keep, worth)
    total_after_insert(front.map(worth), items.map(worth), front.size)
    prove identical(items, front + [last])
    if keep(last) {
      prove identical(items.filter(keep), front.filter(keep) + [last])
      total_after_insert(
        front.filter(keep).map(worth),
        items.filter(keep).map(worth),
        front.filter(keep).size,
      )
    } else {
      prove identical(items.filter(keep), front.filter(keep))
      identities(total(front.map(worth)))
    }
  }
}

pub proof fn total_of_zeros(numbers: [Rational]) {
  require every number in numbers { number == zero() }
  claim total(numbers) == zero()
  decreases numbers.size

  if numbers.size > 0 { total_of_zeros(numbers[..numbers.size - 1]) }
  identities(zero())
}

// Says how the total changes when each number grows by a multiple of another.
pub proof fn total_after_adding(
  after: [Rational],
  before: [Rational],
  factor: Rational,
  gains: [Rational],
) {
  require after.size == before.size == gains.size
  require every i in 0..after.size { after[i] == before[i].plus(factor.times(gains[i])) }
  claim total(after) == total(before).plus(factor.times(total(gains)))
  decreases after.size

  if after.size == 0 {
    identities(factor)
    identities(zero())
  } else {
    last = after.size - 1
    total_after_adding(after[..last], before[..last], factor, gains[..last])
    (a, b) = (total(before[..last]), factor.times(total(gains[..last])))
    distribute(total(gains[..last]), gains[last], factor)
    regroup_sum(a.plus(b), before[last], factor.times(gains[last]))
    regroup_sum(a, b, before[last])
    regroup_sum(a.plus(before[last]), b, factor.times(gains[last]))
  }
}
