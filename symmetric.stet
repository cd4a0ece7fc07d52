// Symmetric polynomials with exact fractions as coefficients, stored by their exponent patterns.

pub module

import ./src/fraction
import ./src/notation
import ./src/pattern { Pattern }
import ./src/problem
import ./src/product
import ./src/terms { Terms }

pub type Fraction = fraction.Fraction
pub type DivisionByZero = fraction.DivisionByZero
pub type Problem = problem.Problem

// The highest degree that a polynomial can have, which is 2^56.
pub const max_degree: Size = problem.max_degree

pub data Term { pattern: List<Int>, coefficient: Fraction }

pub type Polynomial {
  // This is none if the polynomial stands for any number of variables.
  pub readonly variable_count: Size?,
  sum: Terms,
}

Polynomial is Equal

Polynomial is Shown {
  fn text(self) -> Text { notation.text_of(@sum) }
}

pub fn constant(take value: Fraction) -> Polynomial {
  Polynomial { variable_count: none, sum: Terms.single(Pattern.empty(), value) }
}

// Returns the sum of all the different terms that have these exponents, in any order. In two
// variables, `monomial([2, 1])` is x^2*y + x*y^2.
pub fn monomial(exponents: [Int]) -> Polynomial fails Problem {
  from_terms([Term { pattern: exponents, coefficient: Fraction(1) }])
}

// Adds up terms. A pattern's order doesn't matter, and its zeros are ignored.
pub fn from_terms(terms: [Term]) -> Polynomial fails Problem {
  var sum = Terms.zero()
  for term in terms {
    sum.add_term(checked_pattern(term.pattern), term.coefficient)
  }

  Polynomial { variable_count: none, sum }
}

fn checked_pattern(parts: [Int]) -> Pattern fails Problem {
  problem.check_exponents(parts)
  Pattern.of(parts)
}

// Returns the terms that aren't zero, in the order that they print. Each pattern starts with its
// largest part.
pub fn Polynomial.terms(self) -> List<Term> {
  notation.in_order(@sum)
    .map(((pattern, coefficient)) => Term { pattern: pattern.parts(), coefficient })
}

// Returns the coefficient of a pattern, which is 0 if there's no such term.
pub fn Polynomial.coefficient(self, parts: [Int]) -> Fraction fails Problem {
  @sum.coefficient(checked_pattern(parts))
}

pub fn Polynomial.is_zero(self) -> Bool { @sum.is_zero() }

// Returns the total degree in the variables, or none for the zero polynomial.
pub fn Polynomial.degree(self) -> Int? { @sum.degree() }

// Fixes the number of variables, and drops the terms that need more. If it was already fixed, it
// can be lowered, which sets the spare variables to 0. It can't be raised, since nothing says which
// terms were dropped.
pub fn Polynomial.with_variables(self, count: Size) -> Polynomial fails Problem {
  if @variable_count is some(current) and current < count {
    fail :variable_counts_differ(current, count)
  }

  Polynomial { variable_count: count, sum: @sum.filter(pattern => pattern.length() <= count) }
}

// Returns the two polynomials in the same number of variables.
fn aligned(left: Polynomial, right: Polynomial) -> (Polynomial, Polynomial) fails Problem {
  match (left.variable_count, right.variable_count) {
    (some(a), some(b)) if a != b => fail :variable_counts_differ(a, b)
    (some(count), none) => (left, right.with_variables(count))
    (none, some(count)) => (left.with_variables(count), right)
    else => (left, right)
  }
}

// If only one side has a fixed number of variables, the result has that number. It fails if the two
// have different fixed numbers.
pub fn Polynomial.add(self, other: Polynomial) -> Polynomial fails Problem {
  var (total, addend) = aligned(self, other)
  total.sum.add_scaled(addend.sum, Fraction(1))
  total
}

pub fn Polynomial.sub(self, other: Polynomial) -> Polynomial fails Problem { @add(other.neg()) }

pub fn Polynomial.neg(self) -> Polynomial { @scale(Fraction(-1)) }

// Multiplies by a number.
pub fn Polynomial.scale(self, factor: Fraction) -> Polynomial {
  Polynomial { ..self, sum: @sum.scaled(factor) }
}

// The result's number of variables is as for `add`.
pub fn Polynomial.mul(self, other: Polynomial) -> Polynomial fails Problem {
  (left, right) = aligned(self, other)
  if (left.degree() else 0) + (right.degree() else 0) > max_degree { fail :degree_too_large }

  Polynomial { ..left, sum: product.of_monomials(left.sum, right.sum, left.variable_count) }
}

// Anything to the power 0 is 1.
pub fn Polynomial.pow(self, exponent: Int) -> Polynomial fails Problem {
  problem.check_exponents([exponent])
  if i128(@degree() else 0) * exponent > max_degree { fail :degree_too_large }

  var power = Polynomial { ..self, sum: Terms.single(Pattern.empty()) }
  var base = self, times = exponent

  // Squaring only pays for a single term. With more, it costs less to keep one factor short.
  while times > 1 and base.sum.coefficients.size <= 1 {
    if times % 2 == 1 { power = power.mul(base) }
    base = base.mul(base)
    times /= 2
  }

  for _ in 0..times { power = power.mul(base) }
  power
}
