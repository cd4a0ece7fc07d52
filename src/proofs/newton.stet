// The proof of Newton's identities, by induction on the variables.

part of newton

// Says that these are e0, e1 and so on of the point's numbers.
pub spec fn are_elementary(values: [Fraction], point: Point) -> Bool {
  every k, value in values {
    value.value() == Valuation { form: :elementary, point }.generator(k)
  }
}

spec fn products(j: Int, xs: [Int]) -> Int { written_out([Slot { part: 1, count: j }], xs) }
spec fn powers(i: Int, xs: [Int]) -> Int { written_out([Slot { part: i, count: 1 }], xs) }

// A hook is the sum of every way to multiply one variable's i-th power by j other variables. The
// last variable is left out, or is one of the j, or is the one that's raised.
spec fn hook(i: Int, j: Int, xs: [Int]) -> Int {
  opaque

  decreases xs.size

  x = xs.last() else return 0
  others = xs[..xs.size - 1]
  hook(i, j, others) + x * hook(i, j - 1, others) + x.power(i) * products(j, others)
}

// The hook of degree k whose terms have `length` variables.
spec fn hook_at(point: Point, k: Int, length: Int) -> Rational {
  opaque
  point.scaled(hook(k - length + 1, length - 1, point.numerators), k)
}

proof fn last_variable(i: Int, j: Int, xs: [Int]) {
  require xs.size > 0

  spec (others, x) = (xs[..xs.size - 1], xs[xs.size - 1])
  claim products(j, xs) == products(j, others) + x * products(j - 1, others)
  claim powers(i, xs) == powers(i, others) + x.power(i)

  unfold written_out([Slot { part: 1, count: j }], xs)
  unfold written_out([Slot { part: i, count: 1 }], xs)
  generator_laws.nothing_left([Slot { part: i, count: 0 }], others)
}

// In p(i)*e(j), the variable that's raised either is among the j or isn't.
proof fn two_hooks(i: Int, j: Int, xs: [Int]) {
  require i >= 0
  claim products(j, xs) * powers(i, xs) == hook(i, j, xs) + hook(i + 1, j - 1, xs)
  decreases xs.size

  unfold hook(i + 1, j - 1, xs)
  if xs.last() is some(x) {
    others = xs[..xs.size - 1]
    last_variable(i, j, xs)
    two_hooks(i, j, others)
    two_hooks(i, j - 1, others)
  }
}

// With a power of 1, any of a term's variables can be the one that's raised.
proof fn flat_hook(j: Int, xs: [Int]) {
  claim hook(1, j, xs) == (j + 1) * products(j + 1, xs)
  decreases xs.size

  unfold hook(1, j, xs)
  if xs.size > 0 {
    others = xs[..xs.size - 1]
    last_variable(1, j + 1, xs)
    flat_hook(j, others)
    flat_hook(j - 1, others)
  } else {
    unfold written_out([Slot { part: 1, count: j + 1 }], xs)
  }
}

proof fn empty_hook(i: Int, j: Int, xs: [Int]) {
  claim if j < 0 or j >= xs.size { hook(i, j, xs) == 0 }
  claim if j < 0 or j > xs.size { products(j, xs) == 0 }
  decreases xs.size

  if xs.size > 0 {
    others = xs[..xs.size - 1]
    empty_hook(i, j, others)
    empty_hook(i, j - 1, others)
  }
}

proof fn zero_hook(point: Point, k: Int, length: Int) {
  require length == 0 or length > point.numerators.size
  claim hook_at(point, k, length) == rational.zero()

  unfold hook_at(point, k, length)
  empty_hook(k - length + 1, length - 1, point.numerators)
}

proof fn next_hook(point: Point, k: Int, j: Int) {
  require 0 <= j < k

  spec at = Valuation { form: :elementary, point }
  claim hook_at(point, k, j + 1)
    == at.generator(j)
      .times(at.in_form(:power_sum).generator(k - j))
      .plus(hook_at(point, k, j).negated())

  xs = point.numerators
  (longer, shorter) = (hook_at(point, k, j + 1), hook_at(point, k, j))
  prove at.generator(j).times(at.in_form(:power_sum).generator(k - j)) == longer.plus(shorter) by {
    unfold at.in_form(:power_sum).generator(k - j)
    two_hooks(k - j, j, xs)
    point.scaled_product(products(j, xs), j, powers(k - j, xs), k - j)
    point.scaled_sum(hook(k - j, j, xs), hook(k - j + 1, j - 1, xs), k)
  }

  rational.regroup_sum(longer, shorter, shorter.negated())
  rational.identities(shorter)
  rational.identities(longer)
}

proof fn longest_hook(point: Point, k: Int, one_over_k: Rational) {
  require k > 0, rational.ratio(k, 1).times(one_over_k) == rational.one()

  spec elementary = Valuation { form: :elementary, point }.generator(k)
  claim hook_at(point, k, k).times(one_over_k) == elementary

  prove hook_at(point, k, k) == elementary.times(rational.ratio(k, 1)) by {
    flat_hook(k - 1, point.numerators)
    point.scaled_constants(k, 0)
    point.scaled_product(products(k, point.numerators), k, k, 0)
  }

  rational.regroup_product(elementary, rational.ratio(k, 1), one_over_k)
  rational.identities(elementary)
}
