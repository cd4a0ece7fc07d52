// Greatest common divisors, for proofs. Nothing here is built.

// What Euclid's algorithm finds out about a and b.
spec data Euclid { gcd: Int, a_share: Int, b_share: Int, a_weight: Int, b_weight: Int }

spec fn euclid(a: Int, b: Int) -> Euclid {
  opaque

  decreases b.abs()
  claim result.gcd >= 0
  claim a == result.a_share * result.gcd and b == result.b_share * result.gcd
  claim result.a_weight * a + result.b_weight * b == result.gcd

  if b == 0 {
    sign = if a < 0 { -1 } else { 1 }
    return Euclid { gcd: sign * a, a_share: sign, b_share: 0, a_weight: sign, b_weight: 0 }
  }

  next = euclid(b, a % b)
  Euclid {
    gcd: next.gcd,
    a_share: a / b * next.a_share + next.b_share,
    b_share: next.a_share,
    a_weight: next.b_weight,
    b_weight: next.a_weight - a / b * next.b_weight,
  }
}

pub spec fn gcd(a: Int, b: Int) -> Int { euclid(a, b).gcd }

pub spec fn are_coprime(a: Int, b: Int) -> Bool {
  opaque
  gcd(a, b) == 1
}

// A divisor of both numbers is their greatest if it's a sum of their multiples.
proof fn gcd_is(divisor: Int, a_share: Int, b_share: Int, a_weight: Int, b_weight: Int) {
  require divisor >= 0, (a_weight * a_share + b_weight * b_share) * divisor == divisor
  claim gcd(a_share * divisor, b_share * divisor) == divisor

  found = euclid(a_share * divisor, b_share * divisor)
  divide_each_other(
    divisor,
    found.gcd,
    found.a_weight * a_share + found.b_weight * b_share,
    a_weight * found.a_share + b_weight * found.b_share,
  )
}

proof fn divide_each_other(a: Int, b: Int, a_times: Int, b_times: Int) {
  require a >= 0, b >= 0, a * a_times == b, b * b_times == a
  claim a == b
}

pub proof fn gcd_ignores_signs(a: Int, b: Int) {
  claim gcd(a.abs(), b.abs()) == gcd(a, b)

  found = euclid(a, b)
  (s, t) = (if a < 0 { -1 } else { 1 }, if b < 0 { -1 } else { 1 })
  gcd_is(found.gcd, s * found.a_share, t * found.b_share, s * found.a_weight, t * found.b_weight)
}

// This is how std describes the gcd of two Ints.
pub proof fn gcd_is_greatest(a: Int, b: Int, divisor: Int) {
  require divisor > 0, a % divisor == 0, b % divisor == 0
  claim gcd(a, b) > 0 or a == 0 and b == 0
  claim if gcd(a, b) > 0 { a % gcd(a, b) == 0 and b % gcd(a, b) == 0 }
  claim if gcd(a, b) > 0 { divisor <= gcd(a, b) }

  found = euclid(a, b)
  prove found.gcd == divisor * (found.a_weight * (a / divisor) + found.b_weight * (b / divisor))
}

proof fn coprime_by(a: Int, b: Int, a_weight: Int, b_weight: Int) {
  require a_weight * a + b_weight * b == 1
  claim are_coprime(a, b) and are_coprime(b, a)

  gcd_is(1, a, b, a_weight, b_weight)
  gcd_is(1, b, a, b_weight, a_weight)
}

pub spec fn lowest_terms(top: Int, bottom: Int) -> (Int, Int) {
  opaque

  require bottom > 0
  claim result.1 > 0 and result.0 * bottom == top * result.1 and are_coprime(result.0, result.1)

  found = euclid(top, bottom)
  shares_are_coprime(found.a_share, found.b_share, found.gcd)
  (found.a_share, found.b_share)
}

// Dividing two numbers by their gcd leaves nothing in common.
proof fn shares_are_coprime(a_share: Int, b_share: Int, divisor: Int) {
  require divisor > 0, gcd(a_share * divisor, b_share * divisor) == divisor
  claim are_coprime(a_share, b_share) and are_coprime(b_share, a_share)

  found = euclid(a_share * divisor, b_share * divisor)
  coprime_by(a_share, b_share, found.a_weight, found.b_weight)
}

pub proof fn cancel(a: Int, b: Int, factor: Int) {
  require factor != 0, a * factor == b * factor
  claim a == b
}

proof fn factors_are_coprime(a: Int, a_rest: Int, b: Int, b_rest: Int) {
  require are_coprime(a * a_rest, b * b_rest)
  claim are_coprime(a, b) and are_coprime(b, a)

  found = euclid(a * a_rest, b * b_rest)
  coprime_by(a, b, found.a_weight * a_rest, found.b_weight * b_rest)
}

proof fn product_is_coprime(a: Int, b: Int, c: Int) {
  require are_coprime(a, b), are_coprime(a, c)
  claim are_coprime(a, b * c) and are_coprime(b * c, a)

  (x, y) = (euclid(a, b), euclid(a, c))
  coprime_by(
    a,
    b * c,
    x.a_weight * (y.a_weight * a + y.b_weight * c) + x.b_weight * b * y.a_weight,
    x.b_weight * y.b_weight,
  )
}

proof fn sum_is_coprime(a: Int, b: Int, times: Int) {
  require are_coprime(a, b)
  claim are_coprime(a + times * b, b)

  found = euclid(a, b)
  coprime_by(a + times * b, b, found.a_weight, found.b_weight - times * found.a_weight)
}

pub proof fn power_is_coprime(a: Int, b: Int, exponent: Int) {
  require are_coprime(a, b)
  claim are_coprime(a, b.power(exponent)) and are_coprime(b.power(exponent), a)
  decreases exponent

  if exponent > 0 {
    power_is_coprime(a, b, exponent - 1)
    product_is_coprime(a, b, b.power(exponent - 1))
  }
}

pub proof fn signs_do_not_matter(a: Int, b: Int) {
  require are_coprime(a, b)
  claim are_coprime(-a, b) and are_coprime(b, a) and are_coprime(-b, -a)

  factors_are_coprime(a, 1, b, 1)
  factors_are_coprime(-a, -1, b, 1)
  factors_are_coprime(-a, -1, -b, -1)
}

// Says why a / (b * shared) + c / (d * shared) is in lowest terms once `common` has been canceled.
pub proof fn sum_is_in_lowest_terms(
  a: Int,
  b: Int,
  c: Int,
  d: Int,
  shared: Int,
  top: Int,
  common: Int,
) {
  require are_coprime(a, b * shared), are_coprime(c, d * shared)
  require shared > 0, gcd(b * shared, d * shared) == shared
  require top * common == a * d + c * b, gcd(top * common, shared) == common
  claim common > 0 and are_coprime(top, b * (d * shared / common))

  shares_are_coprime(b, d, shared)
  coprime_to_denominator(a, b, c, d, shared, top, common)
  coprime_to_denominator(c, d, a, b, shared, top, common)
  rest = euclid(top * common, shared).b_share
  shares_are_coprime(top, rest, common)
  product_is_coprime(top, d, rest)
  prove d * shared / common == d * rest
}

proof fn coprime_to_denominator(
  a: Int,
  b: Int,
  c: Int,
  d: Int,
  shared: Int,
  top: Int,
  common: Int,
) {
  require are_coprime(a, b * shared), are_coprime(b, d), top * common == a * d + c * b
  claim are_coprime(top, b)

  factors_are_coprime(a, 1, b, shared)
  product_is_coprime(b, a, d)
  sum_is_coprime(a * d, b, c)
  factors_are_coprime(top, common, b, 1)
}

// Says why a product is in lowest terms once `first` and `second` have been canceled crosswise.
pub proof fn product_is_in_lowest_terms(a: Int, b: Int, c: Int, d: Int, first: Int, second: Int) {
  require are_coprime(a * first, b * second), are_coprime(c * second, d * first)
  require first > 0, gcd(a * first, d * first) == first
  require second > 0, gcd(c * second, b * second) == second
  claim are_coprime(a * c, b * d)

  // Neither a nor c shares a factor with b or with d, and so their products don't either.
  proof {
    factors_are_coprime(a, first, b, second)
    factors_are_coprime(c, second, d, first)
    shares_are_coprime(a, d, first)
    shares_are_coprime(c, b, second)
    product_is_coprime(a, b, d)
    product_is_coprime(c, b, d)
    product_is_coprime(b * d, a, c)
  }
}

// A number has just one spelling in lowest terms.
pub proof fn lowest_terms_are_unique(a: Int, b: Int, c: Int, d: Int) {
  require b > 0, d > 0, are_coprime(a, b), are_coprime(c, d), a * d == c * b
  claim a == c and b == d

  (x, y) = (euclid(a, b), euclid(c, d))
  prove (x.a_weight * a + x.b_weight * b) * d == d and (y.a_weight * c + y.b_weight * d) * b == b
  divide_each_other(b, d, x.a_weight * c + x.b_weight * d, y.a_weight * a + y.b_weight * b)
}
