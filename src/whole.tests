import random

// Numbers on both sides of the point where a machine word runs out.
fn edges() -> List<big.Integer> {
  var numbers = List<big.Integer>()
  for bits in [0, 1, 31, 32, 62, 63, 64, 130] {
    for step in -1..=1 {
      n = big.Integer.from_int(1).shl(bits).add_int(step)
      numbers.extend([n, n.neg()])
    }
  }

  numbers
}

test "arithmetic agrees with big integers, and gives each number one spelling" {
  for a in edges() {
    x = Whole.from_big(a)
    expect x.neg() == Whole.from_big(a.neg())
    expect x.pow(3) == Whole.from_big(a.pow(3))
    expect x.sign() == a.sign()
    for b in edges() {
      y = Whole.from_big(b)
      expect x.add(y) == Whole.from_big(a.add(b))
      expect x.mul(y) == Whole.from_big(a.mul(b))
      expect x.gcd(y) == Whole.from_big(a.magnitude.gcd(b.magnitude).to_integer())
      if not b.is_zero() { expect x.mul(y).div_exact(y) == x }
    }
  }
}

fn euclid(a: big.Nat, b: big.Nat) -> big.Nat {
  var larger = a, smaller = b
  while larger.div_rem(smaller) is some(division) {
    larger = smaller
    smaller = division.remainder
  }

  larger
}

// The proof of lowest terms takes this for granted.
test "the gcd of big integers is the one that Euclid's algorithm finds" (seed: u64) {
  var rng = random.new(seed)
  numbers = List.filled_by(3, _ => {
    big.Nat.from_bytes(List.filled_by(rng.below(80), _ => u8(rng.below(256))))
  })

  (a, b) = (numbers[0].mul(numbers[2]), numbers[1].mul(numbers[2]))
  expect a.gcd(b) == euclid(a, b)
}

test "the gcd of big integers is right where a machine word runs out" {
  for a in edges() {
    for b in edges() {
      expect a.magnitude.gcd(b.magnitude) == euclid(a.magnitude, b.magnitude)
    }
  }
}

expect "{Whole(Int.min_value()).neg()}" == "9223372036854775808"
expect binomial(0, 0) == Whole(1) and binomial(5, 2) == Whole(10) and binomial(5, 5) == Whole(1)
expect "{binomial(100, 50)}" == "100891344545564193334812497256"
expect Whole.parse_digits("1" + "0".repeat(6000)) == Whole(10).pow(6000)
expect Whole.parse_digits("") is none and Whole.parse_digits("-1") is none
