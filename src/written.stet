// Polynomials with their variables written out. They're only used for input.

part proofs/written

import ./fraction { Fraction }
import ./pattern { Pattern }
import ./problem { Problem }
import ./rational { Rational }
import ./terms { Terms }

pub type Written { pub readonly variable_count: Size, coefficients: Map<List<Int>, Fraction> }
  claim every exponents, _ in @coefficients { are_exponents(exponents, @variable_count) }
  claim every _, coefficient in @coefficients { not coefficient.is_zero() }

pub spec fn are_exponents(exponents: [Int], variable_count: Int) -> Bool {
  exponents.size == variable_count and every exponent in exponents { exponent >= 0 }
}

pub spec fn Written.coefficient_value(self, exponents: [Int]) -> Rational {
  if @coefficients.get(exponents) is some(coefficient) {
    coefficient.value()
  } else {
    rational.zero()
  }
}

// Says that writing out these monomials gives every term the coefficient that it has here.
pub spec fn Written.equals_monomials(self, monomials: Terms) -> Bool {
  every exponents: List<Int> {
    every pattern: Pattern {
      if are_exponents(exponents, @variable_count) and pattern.is_of(exponents) {
        monomials.coefficient_value(pattern) == @coefficient_value(exponents)
      }
    }
  }
}

// Swapping the variables at positions `first` and `second`, counted from 0, changes the input. The
// term with these exponents shows it, since its coefficient would become `swapped_coefficient`.
pub data NotSymmetric {
  first: Size,
  second: Size,
  exponents: List<Int>,
  coefficient: Fraction,
  swapped_coefficient: Fraction,
  names: List<Text>,  // What the message calls the variables.
} where first < second and second < exponents.size and names.size == exponents.size

NotSymmetric is Shown {
  fn text(self) -> Text {
    term = term_text(@exponents, @names)
    other = term_text(swapped(@exponents, @first, @second), @names)
    "swapping {@names[@first]} and {@names[@second]} changes the polynomial: "
      + "{term} has coefficient {@coefficient}, but {other} has {@swapped_coefficient}"
  }
}

fn term_text(exponents: [Int], names: [Text]) -> Text {
  var factors = List<Text>()
  for at, exponent in exponents {
    if exponent > 0 {
      factors.push(if exponent == 1 { names[at] } else { "{names[at]}^{exponent}" })
    }
  }

  factors.join("*")
}

pub fn Written.zero(variable_count: Size) -> Written {
  Written { variable_count, coefficients: Map() }
}

pub fn Written.add_term(edit self, exponents: [Int], coefficient: Fraction) {
  proved require are_exponents(exponents, @variable_count)
  claim @variable_count == old @variable_count
  claim every other: List<Int> {
    @coefficient_value(other)
      == if other == exponents {
        (old self).coefficient_value(other).plus(coefficient.value())
      } else {
        (old self).coefficient_value(other)
      }
  }

  edit sum = @coefficients.get_or_insert(exponents, Fraction(0))
  sum = sum.add(coefficient)
  if sum.is_zero() { @coefficients.swap_remove(exponents) }
}

pub fn Written.single(exponents: [Int], coefficient: Fraction) -> Written {
  proved require are_exponents(exponents, exponents.size)

  var written = Written.zero(exponents.size)
  written.add_term(exponents, coefficient)
  written
}

pub fn Written.constant(variable_count: Size, value: Fraction) -> Written {
  Written.single(List.filled(variable_count, 0), value)
}

// Returns the value, or none if it depends on a variable.
pub fn Written.to_constant(self) -> Fraction? {
  if @degree() == 0 { @coefficient(List.filled(@variable_count, 0)) } else { none }
}

fn Written.degree(self) -> Int {
  @coefficients.map((exponents, _) => exponents.sum()).max() else 0
}

pub fn Written.add(edit self, other: Written) {
  require other.variable_count == @variable_count
  claim @variable_count == old @variable_count

  for exponents, coefficient in other.coefficients { @add_term(exponents, coefficient) }
}

pub fn Written.mul(self, other: Written) -> Written fails Problem {
  require other.variable_count == @variable_count
  claim if succeeds { result.variable_count == @variable_count }

  if @degree() + other.degree() > problem.max_degree { fail :degree_too_large }

  var product = Written.zero(@variable_count), exponents = List<Int>()
  for a, a_coefficient in @coefficients {
    for b, b_coefficient in other.coefficients {
      exponents.clear()
      for at, exponent in a { exponents.push(exponent + b[at]) }
      product.add_term(exponents, a_coefficient.mul(b_coefficient))
    }
  }

  product
}

pub fn Written.pow(self, exponent: Int) -> Written fails Problem {
  claim if succeeds { result.variable_count == @variable_count }

  problem.check_power(@degree(), exponent)
  if exponent == 0 { return Written.constant(@variable_count, Fraction(1)) }

  if @coefficients.size <= 1 {
    var power = Written.zero(@variable_count)
    for exponents, coefficient in @coefficients {
      power.add_term(exponents.map(each => each * exponent), coefficient.pow(exponent))
    }

    return power
  }

  var power = self
  for _ in 1..exponent { power = power.mul(self) }
  power
}

fn Written.coefficient(self, exponents: [Int]) -> Fraction {
  @coefficients.get(exponents) else Fraction(0)
}

fn swapped(exponents: [Int], first: Int, second: Int) -> List<Int> {
  claim result == exchanged(exponents, first, second)

  var moved = copy exponents
  moved.swap(first, second)
  moved
}

spec fn exchanged(exponents: [Int], first: Int, second: Int) -> [Int] {
  require 0 <= first < exponents.size, 0 <= second < exponents.size

  exponents.with_item_at(first, exponents[second]).with_item_at(second, exponents[first])
}

// Says that the refusal is true: its term has the one coefficient, and the swapped term the other.
pub spec fn Written.is_changed_by(self, swap: NotSymmetric) -> Bool {
  swap.first < swap.second < swap.exponents.size
    and swap.coefficient != swap.swapped_coefficient
    and swap.coefficient.value() == @coefficient_value(swap.exponents)
    and swap.swapped_coefficient.value()
      == @coefficient_value(exchanged(swap.exponents, swap.first, swap.second))
}

// Says that this term has the same coefficient as the one that a swap turns it into.
spec fn Written.survives(self, exponents: [Int], first: Int, second: Int) -> Bool {
  require 0 <= first < exponents.size, 0 <= second < exponents.size

  @coefficients.get(exchanged(exponents, first, second)) == @coefficients.get(exponents)
}

spec fn Written.survives_neighbor_swaps(self) -> Bool {
  every exponents, _ in @coefficients {
    every i in 1..exponents.size { @survives(exponents, i - 1, i) }
  }
}

// Returns a swap that changes the polynomial, if there is one. It only tries neighbors, since every
// shuffle can be made of those.
fn Written.find_swap(self, name_of: fn(Int) -> Text) -> NotSymmetric? {
  claim if result is some(swap) {
    swap.first < swap.second < swap.exponents.size
      and swap.coefficient == @coefficient(swap.exponents)
      and swap.swapped_coefficient
        == @coefficient(exchanged(swap.exponents, swap.first, swap.second))
      and swap.coefficient != swap.swapped_coefficient
  }

  claim if result is none { @survives_neighbor_swaps() }

  for exponents, coefficient in @coefficients {
    for second in 1..exponents.size {
      first = second - 1
      if exponents[first] == exponents[second] { continue }

      swapped_coefficient = @coefficient(swapped(exponents, first, second))
      if swapped_coefficient != coefficient {
        names = List.filled_by(exponents.size, name_of)
        return NotSymmetric { first, second, exponents, coefficient, swapped_coefficient, names }
      }
    }
  }

  none
}

// Returns the same polynomial in monomial form.
pub fn Written.to_monomials(self, name_of: fn(Int) -> Text) -> Terms fails NotSymmetric {
  claim if succeeds {
    result.fits(:monomial, @variable_count) and @equals_monomials(result)
  }

  claim if succeeds {
    every exponents, _ in @coefficients {
      every second in 0..exponents.size {
        every first in 0..second { @survives(exponents, first, second) }
      }
    }
  }

  claim if fails NotSymmetric(swap) {
    swap.first < swap.second < swap.exponents.size
      and not @survives(swap.exponents, swap.first, swap.second)
  }

  claim if fails NotSymmetric(swap) { @is_changed_by(swap) }

  if @find_swap(name_of) is some(swap) { fail swap }

  prove every exponents, _ in @coefficients {
    every second in 0..exponents.size {
      every first in 0..second { @survives(exponents, first, second) }
    }
  } by {
    @survives_any_swap(exponents, first, second)
  }

  // Of the terms that share a pattern, exactly one has its exponents in order.
  var terms = Terms.zero()
  for exponents, coefficient in @coefficients {
    invariant every sorted: List<Int> {
      every pattern: Pattern {
        if @is_first_of(pattern, sorted) {
          terms.coefficient_value(pattern)
            == if _rest.has(sorted) { rational.zero() } else { @coefficient_value(sorted) }
        }
      }
    }

    if not exponents.is_sorted() { continue }

    own = Pattern.of(exponents)
    prove every sorted: List<Int> {
      every pattern: Pattern {
        if @is_first_of(pattern, sorted) { (pattern == own) == (sorted == exponents) }
      }
    } by {
      if @is_first_of(pattern, sorted) {
        if pattern == own { sorted_by_counts(sorted, exponents) }
        if sorted == exponents { pattern.equals_by_counts(own) }
      }
    }

    proof rational.identities(coefficient.value())
    terms.add_term(own, coefficient)
  }

  prove every exponents: List<Int> {
    every pattern: Pattern {
      if are_exponents(exponents, @variable_count) and pattern.is_of(exponents) {
        terms.coefficient_value(pattern) == @coefficient_value(exponents)
      }
    }
  } by {
    if are_exponents(exponents, @variable_count) and pattern.is_of(exponents) {
      @in_any_order(exponents, pattern, terms.coefficient_value(pattern))
    }
  }

  terms
}
