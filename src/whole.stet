// Whole numbers of any size. Most coefficients fit in a machine word, and those never allocate.

import big
import system
import ./proofs/counting_laws { factorial }
import ./proofs/divisors

// The lowest Int is left out, so that negating a small number gives a small one.
type Small = Int where it > Int.min_value()
type Large = big.Integer where it.to_int() is none or it.to_int() == Int.min_value()

// Each number has just one spelling, so `==` compares values.
pub type Whole = small(Small) | large(Frozen<Large>)

Whole is Shown {
  fn text(self) -> Text { @to_big().decimal() }
}

pub spec fn Whole.value(self) -> Int {
  match self {
    :small(n) => n
    :large(n) => n.value.value()
  }
}

pub proof fn Whole.equals_by_value(self, other: Whole) {
  claim (self == other) == (@value() == other.value())

  if self is :large(a) and other is :large(b) { a.value.equals_by_value(b.value) }
}

pub fn Whole.new(n: Int) -> Whole {
  claim result.value() == n

  if n > Int.min_value() { :small(n) } else { Whole.from_big(big.Integer.from_int(n)) }
}

pub fn Whole.from_big(take n: big.Integer) -> Whole {
  claim result.value() == (old n).value()

  if n.to_int() is some(small) and small > Int.min_value() { return :small(small) }
  :large(Frozen.of(n))
}

// Reads one or more decimal digits, with no sign.
pub fn Whole.parse_digits(digits: Str) -> Whole? {
  Whole.from_big((try big.Nat.parse_decimal(digits, system.no_limit)).to_integer())
}

pub fn Whole.to_big(self) -> big.Integer {
  claim result.value() == @value()

  match self {
    :small(n) => big.Integer.from_int(n)
    :large(n) => n.value
  }
}

pub fn Whole.sign(self) -> Int {
  claim result == @value().sign()

  match self {
    :small(n) => n.sign()
    :large(n) => n.sign()
  }
}

pub fn Whole.is_one(self) -> Bool {
  claim result == (@value() == 1)

  self is :small(1)
}

// Returns how many bits the number has, apart from its sign.
pub fn Whole.bit_length(self) -> Int {
  match self {
    :small(n) => 64 - u64(n.abs()).leading_zeros()
    :large(n) => n.magnitude.bit_length()
  }
}

pub fn Whole.neg(self) -> Whole {
  claim result.value() == -@value()

  match self {
    :small(n) => :small(-n)
    :large(n) => Whole.from_big(n.neg())
  }
}

pub fn Whole.add(self, other: Whole) -> Whole {
  claim result.value() == @value() + other.value()

  if self is :small(a) and other is :small(b) and a.checked_add(b) is some(sum) {
    return Whole(sum)
  }

  match (self, other) {
    (:large(a), :large(b)) => Whole.from_big(a.add(b.value))
    (:large(a), :small(b)) | (:small(b), :large(a)) => Whole.from_big(a.add_int(b))
    (:small(a), :small(b)) => Whole.from_big(big.Integer.from_int(a).add_int(b))
  }
}

pub fn Whole.mul(self, other: Whole) -> Whole {
  claim result.value() == @value() * other.value()

  if self is :small(a) and other is :small(b) and a.checked_mul(b) is some(product) {
    return Whole(product)
  }

  if other.is_one() { return self }
  match (self, other) {
    (:large(a), :large(b)) => Whole.from_big(a.mul(b.value))
    (:large(a), :small(b)) | (:small(b), :large(a)) => Whole.from_big(a.mul_int(b))
    (:small(a), :small(b)) => Whole.from_big(big.Integer.from_int(a).mul_int(b))
  }
}

pub fn Whole.pow(self, exponent: Size) -> Whole {
  claim result.value() == @value().power(exponent)

  proof powers_agree(@value(), exponent)
  if self is :small(n) and n.checked_pow(exponent) is some(power) { return Whole(power) }
  Whole.from_big(@to_big().pow(exponent))
}

proof fn powers_agree(base: Int, exponent: Int) {
  claim big.power(base, exponent) == base.power(exponent)
}

// Divides by a number that's known to be a factor, and panics if it isn't one.
pub fn Whole.div_exact(self, factor: Whole) -> Whole {
  claim result.value() * factor.value() == @value()

  if factor.is_one() { return self }
  if self is :small(a) and factor is :small(b) and b != 0 and a % b == 0 { return Whole(a / b) }

  division = @to_big().div_rem_truncated(factor.to_big()) else panic("a factor isn't zero")
  if not division.remainder.is_zero() { panic("a factor leaves no remainder") }
  Whole.from_big(division.quotient)
}

// The gcd in `big` is tested but has no claim, so what's proved about lowest terms has this as its
// condition. A proved Euclid's algorithm would do without it, but takes up to nine times as long.
pub spec fn big_gcd_is_right() -> Bool {
  opaque
  every a: big.Nat {
    every b: big.Nat {
      if a.gcd(b) returns found { found.value() == divisors.gcd(a.value(), b.value()) }
    }
  }
}

// Returns the greatest common divisor, which is never negative.
pub fn Whole.gcd(self, other: Whole) -> Whole {
  claim result.value() >= 0
  claim if big_gcd_is_right() { result.value() == divisors.gcd(@value(), other.value()) }

  proof divisors.gcd_ignores_signs(@value(), other.value())

  if @is_one() or other.is_one() { return Whole(1) }
  if self is :small(a) and other is :small(b) {
    proof if a != 0 or b != 0 { divisors.gcd_is_greatest(a, b, a.gcd(b)) }
    return Whole(a.gcd(b))
  }

  Whole.from_big(@to_big().magnitude.gcd(other.to_big().magnitude).to_integer())
}

// Returns the number of ways to choose k things from n.
pub fn binomial(n: Int, k: Int) -> Whole {
  require 0 <= k <= n
  claim result.value() * factorial(k) * factorial(n - k) == factorial(n)

  var ways = Whole(1)
  for chosen in 0..min(k, n - k) {
    invariant ways.value() * factorial(chosen) * factorial(n - chosen) == factorial(n)

    ways = ways.mul(Whole(n - chosen)).div_exact(Whole(chosen + 1))
  }

  ways
}
