// A sum of patterns with coefficients. What a pattern stands for is up to the form that it's in.

import ./form { Form }
import ./fraction { Fraction }
import ./pattern { Pattern }

// A term that cancels is removed, so `==` compares values.
pub type Terms { pub readonly coefficients: Map<Pattern, Fraction> }
  claim every _, coefficient in @coefficients { not coefficient.is_zero() }

pub spec fn Terms.fits(self, form: Form, variable_count: Size?) -> Bool {
  every pattern, _ in @coefficients { pattern.fits(form, variable_count) }
}

// Says that each of these terms has a pattern that's in one of the others.
spec fn Terms.comes_from(self, first: Terms, second: Terms) -> Bool {
  every pattern, _ in @coefficients {
    first.coefficients.has(pattern) or second.coefficients.has(pattern)
  }
}

pub fn Terms.zero() -> Terms { Terms { coefficients: Map() } }

pub fn Terms.single(pattern: Pattern, take coefficient: Fraction = Fraction(1)) -> Terms {
  var terms = Terms.zero()
  terms.add_term(pattern, coefficient)
  terms
}

pub fn Terms.is_zero(self) -> Bool { @coefficients.is_empty() }

// Returns the highest degree of any term, or none if there are no terms.
pub fn Terms.degree(self) -> Int? { @coefficients.map((pattern, _) => pattern.degree()).max() }

pub fn Terms.is_constant(self) -> Bool { @coefficients.all((pattern, _) => pattern.is_empty()) }

// Returns every part that any term has.
pub fn Terms.parts(self) -> Set<Int> {
  var parts = Set<Int>()
  for pattern, _ in @coefficients {
    for run in pattern.runs { parts.add(run.part) }
  }

  parts
}

pub fn Terms.coefficient(self, pattern: Pattern) -> Fraction {
  @coefficients.get(pattern) else Fraction(0)
}

pub fn Terms.add_term(edit self, pattern: Pattern, take coefficient: Fraction) {
  claim every other, _ in @coefficients { other == pattern or (old @coefficients).has(other) }

  if coefficient.is_zero() { return }

  edit sum = @coefficients.get(pattern) else {
    @coefficients[pattern] = coefficient
    return
  }

  sum = sum.add(coefficient)
  if sum.is_zero() { @coefficients.swap_remove(pattern) }
}

pub fn Terms.add(edit self, take other: Terms) {
  claim @comes_from(old self, old other)

  if @is_zero() {
    self = other
    return
  }

  for pattern, coefficient in other.coefficients { @add_term(pattern, coefficient) }
}

// Adds `factor` times `other`.
pub fn Terms.add_scaled(edit self, other: Terms, factor: Fraction) {
  claim @comes_from(old self, other)

  for pattern, coefficient in other.coefficients { @add_term(pattern, coefficient.mul(factor)) }
}

pub fn Terms.scaled(self, factor: Fraction) -> Terms {
  var scaled = Terms.zero()
  scaled.add_scaled(self, factor)
  scaled
}

pub fn Terms.filter(self, keep: fn(Pattern) -> Bool) -> Terms {
  Terms { coefficients: @coefficients.filter((pattern, _) => keep(pattern)) }
}
