// Symmetric polynomials with exact fractions as coefficients, stored by their exponent patterns.

pub module

import scan
import ./src/convert
import ./src/equation { Equation }
import ./src/evaluate as evaluation
import ./src/form as forms
import ./src/formula
import ./src/fraction
import ./src/group_values
import ./src/groups { Groups }
import ./src/meaning { Point, Valuation, choose }
import ./src/newton
import ./src/notation
import ./src/pattern { Pattern }
import ./src/problem
import ./src/product
import ./src/rational
import ./src/reading
import ./src/terms { Terms }
import ./src/written { Written }

pub type Fraction = fraction.Fraction
pub type DivisionByZero = fraction.DivisionByZero
pub type Form = forms.Form
pub type NotSymmetric = written.NotSymmetric
pub type ParseError = scan.ParseError
pub type Problem = problem.Problem

// What a Fraction's `value()` is, in a claim.
pub type Rational = rational.Rational

// The highest degree that a polynomial can have, which is 2^56.
pub const max_degree: Size = problem.max_degree

pub data Term { pattern: List<Int>, coefficient: Fraction }

// A term with an exponent for every variable. In x, y and z, [2, 0, 1] is x^2*z.
pub data WrittenTerm { exponents: List<Int>, coefficient: Fraction }

// `==` compares the form and the number of variables as well as the terms. To compare across forms,
// use `is_equivalent`.
pub type Polynomial {
  pub readonly form: Form,
  // This is none if the polynomial stands for any number of variables.
  pub readonly variable_count: Size?,
  sum: Terms,
}
  // No term needs more variables than there are.
  claim @sum.fits(@form, @variable_count)

Polynomial is Equal

Polynomial is Shown {
  fn text(self) -> Text { notation.text_of(@sum, @form) }
}

// The value that writing out the variables would give, when they're the point's numbers.
spec fn Polynomial.value(self, point: Point) -> Rational {
  @sum.value(Valuation { form: @form, point })
}

spec fn Polynomial.coefficient_value(self, pattern: Pattern) -> Rational {
  @sum.coefficient_value(pattern)
}

// Says that the two have the same value at every point that this one has enough variables for.
spec fn Polynomial.agrees_with(self, other: Polynomial) -> Bool {
  every point: Point {
    if point.has_at_most(@variable_count) { @value(point) == other.value(point) }
  }
}

spec fn Polynomial.is_written_as(self, sum: Written) -> Bool {
  @form == :monomial and @variable_count == sum.variable_count and sum.equals_monomials(@sum)
}

spec fn Polynomial.is_like(self, other: Polynomial) -> Bool {
  @form == other.form and @variable_count == other.variable_count
}

// Says that the two have different fixed numbers of variables.
spec fn Polynomial.clashes_with(self, other: Polynomial) -> Bool {
  @variable_count is some(a) and other.variable_count is some(b) and a != b
}

// Says that this has the form and the number of variables that combining the two should give.
spec fn Polynomial.is_shaped_by(self, left: Polynomial, right: Polynomial) -> Bool {
  has_own_form = left.sum.has_variables() or not right.sum.has_variables()
  @form == (if has_own_form { left.form } else { right.form })
    and @variable_count == (left.variable_count else right.variable_count)
}

// Says that this is the one term with these parts, in any number of variables.
spec fn Polynomial.is_single(self, form: Form, parts: [Int]) -> Bool {
  @form == form and @variable_count is none and every pattern: Pattern {
    @coefficient_value(pattern)
      == if pattern.is_of(parts) { rational.one() } else { rational.zero() }
  }
}

// Lists every group of `size` among the point's numbers, and adds up the values on them.
spec fn Polynomial.total_over_groups(self, size: Size, point: Point) -> Rational {
  rational.total(Valuation { form: @form, point }.groups(size).map(group => @value(group.point)))
}

// Says that the size of a group is fixed, and the equation has roots that don't make too many.
spec fn Polynomial.can_group_roots(self, coefficients: [Fraction]) -> Bool {
  @variable_count is some(size)
    and coefficients.size > 0
    and coefficients[0].value() != rational.zero()
    and choose(coefficients.size - 1, size) <= max_degree
}

// Returns whole numbers as fractions, to use as data or as coefficients.
pub fn fractions(numbers: [Int]) -> List<Fraction> {
  claim result.size == numbers.size
  claim every at, n in numbers { result[at].value() == rational.ratio(n, 1) }

  numbers.map(n => Fraction(n))
}

pub fn constant(take value: Fraction) -> Polynomial {
  claim result.form == :monomial and result.variable_count is none
  claim every point: Point { result.value(point) == (old value).value() } by {
    rational.identities((old value).value())
  }

  Polynomial { form: :monomial, variable_count: none, sum: Terms.single(Pattern.empty(), value) }
}

// Returns the sum of all the different terms that have these exponents, in any order. In two
// variables, `monomial([2, 1])` is x^2*y + x*y^2.
pub fn monomial(exponents: [Int]) -> Polynomial fails Problem {
  claim succeeds == is_valid_pattern(:monomial, exponents)
  claim if succeeds { result.is_single(:monomial, exponents) }

  single(:monomial, exponents)
}

// Returns the sum of all products of k different variables. It's 1 if k is 0.
pub fn elementary(k: Int) -> Polynomial fails Problem {
  claim succeeds == (0 <= k <= max_degree)
  claim if succeeds { result.is_single(:elementary, [k]) }

  single(:elementary, [k])
}

// Returns the sum of the k-th powers of the variables. k has to be at least 1.
pub fn power_sum(k: Int) -> Polynomial fails Problem {
  claim succeeds == (1 <= k <= max_degree)
  claim if succeeds { result.is_single(:power_sum, [k]) }

  single(:power_sum, [k])
}

internal fn single(form: Form, pattern: [Int]) -> Polynomial fails Problem {
  claim succeeds == is_valid_pattern(form, pattern)
  claim if succeeds { result.is_single(form, pattern) } by { rational.identities(rational.one()) }

  from_terms(form, [Term { pattern, coefficient: Fraction(1) }])
}

// Adds up terms. A pattern's order doesn't matter. Its zeros are ignored, except in power sum form,
// where they're refused.
pub fn from_terms(form: Form, terms: [Term]) -> Polynomial fails Problem {
  claim succeeds == every term in terms { is_valid_pattern(form, term.pattern) }
  claim if succeeds {
    result.form == form and result.variable_count is none and every pattern: Pattern {
      result.coefficient_value(pattern) == total_of_pattern(pattern, terms)
    }
  }

  var sum = Terms.zero()
  for term in terms {
    sum.add_term(checked_pattern(form, term.pattern), term.coefficient)
  }

  Polynomial { form, variable_count: none, sum }
}

// Adds up the coefficients of the terms that have this pattern.
spec fn total_of_pattern(pattern: Pattern, terms: [Term]) -> Rational {
  last = terms.last() else return rational.zero()
  earlier = total_of_pattern(pattern, terms[..terms.size - 1])
  if pattern.is_of(last.pattern) { earlier.plus(last.coefficient.value()) } else { earlier }
}

spec fn is_valid_pattern(form: Form, parts: [Int]) -> Bool {
  lowest = if form == :power_sum { 1 } else { 0 }
  (every part in parts { part >= lowest }) and parts.sum() <= max_degree
}

fn checked_pattern(form: Form, parts: [Int]) -> Pattern fails Problem {
  claim succeeds == is_valid_pattern(form, parts)
  claim if succeeds { result.is_of(parts) }
  claim every pattern: Pattern {
    if succeeds and pattern.is_of(parts) { pattern == result }
  } by {
    if succeeds and pattern.is_of(parts) { pattern.equals_by_counts(result) }
  }

  problem.check_exponents(parts)

  // p0 would be the number of variables, so ignoring it would give a wrong answer.
  if form == :power_sum and parts.has(0) { fail :zeroth_power_sum }
  Pattern.of(parts)
}

// Reads a formula such as "(p1^2 - p2)/2" or "m[2,1] + 3*e3", with + - * / ^ and parentheses. Only
// numbers can be divided by. Forms may be mixed, and combine as they do in `add`.
pub fn parse(text: Str, variable_count: Size? = none) -> Polynomial fails ParseError | Problem {
  reading.symmetric_value(formula.parse(text), text, variable_count)
}

// Reads a formula in the variables that are listed, such as "(x - y)^2" in ["x", "y"], and then
// does as `from_written` does. The formula is multiplied out, so this suits a few variables. A
// name has only letters, digits and _, and doesn't start with a digit.
pub fn parse_written(text: Str, variables: [Text]) -> Polynomial
    fails ParseError | Problem | NotSymmetric {
  claim if multiplied_out(text, variables) returns sum {
    if fails NotSymmetric(swap) {
      sum.is_changed_by(swap)
    } else {
      succeeds and result.is_written_as(sum)
    }
  }

  claim if succeeds { result.variable_count == variables.size }

  sum = multiplied_out(text, variables)
  Polynomial {
    form: :monomial,
    variable_count: variables.size,
    sum: sum.to_monomials(at => variables[at]),
  }
}

fn multiplied_out(text: Str, variables: [Text]) -> Written fails ParseError | Problem {
  claim if succeeds { result.variable_count == variables.size }

  var positions = Map<Text, Int>()
  for at, name in variables {
    // A name such as "2020" would silently be read as a number.
    if not formula.is_name(name) { fail Problem.bad_variable_name(name) }
    if positions.put(name, at) is not none { fail Problem.repeated_variable(name) }
  }

  reading.written_value(formula.parse(text), text, positions)
}

// Takes a polynomial whose variables are written out, and returns it in monomial form, with that
// number of variables. Like terms are added up first. If it isn't symmetric, the failure has a swap
// that changes it.
pub fn from_written(variable_count: Size, terms: [WrittenTerm]) -> Polynomial
    fails Problem | NotSymmetric {
  claim (succeeds or fails NotSymmetric(_)) == are_well_formed(variable_count, terms)
  claim if collected(variable_count, terms) returns sum {
    if fails NotSymmetric(swap) {
      sum.is_changed_by(swap)
    } else {
      succeeds and result.is_written_as(sum)
    }
  }

  sum = collected(variable_count, terms)
  Polynomial { form: :monomial, variable_count, sum: sum.to_monomials(at => "x{at + 1}") }
}

spec fn are_well_formed(variable_count: Size, terms: [WrittenTerm]) -> Bool {
  every term in terms {
    written.are_exponents(term.exponents, variable_count) and term.exponents.sum() <= max_degree
  }
}

fn collected(variable_count: Size, terms: [WrittenTerm]) -> Written fails Problem {
  claim succeeds == are_well_formed(variable_count, terms)
  claim if succeeds {
    result.variable_count == variable_count and every exponents: List<Int> {
      result.coefficient_value(exponents) == total_of_exponents(exponents, terms)
    }
  }

  var sum = Written.zero(variable_count)
  for term in terms {
    if term.exponents.size != variable_count {
      fail Problem.variable_counts_differ(variable_count, term.exponents.size)
    }

    problem.check_exponents(term.exponents)
    sum.add_term(term.exponents, term.coefficient)
  }

  sum
}

// Adds up the coefficients of the terms that have these exponents.
spec fn total_of_exponents(exponents: [Int], terms: [WrittenTerm]) -> Rational {
  last = terms.last() else return rational.zero()
  earlier = total_of_exponents(exponents, terms[..terms.size - 1])
  if last.exponents == exponents { earlier.plus(last.coefficient.value()) } else { earlier }
}

// Returns the terms that aren't zero, in the order that they print. Each pattern starts with its
// largest part.
pub fn Polynomial.terms(self) -> List<Term> {
  notation.in_order(@sum, @form)
    .map(((pattern, coefficient)) => Term { pattern: pattern.parts(), coefficient })
}

// Returns the coefficient of a pattern, which is 0 if there's no such term.
pub fn Polynomial.coefficient(self, parts: [Int]) -> Fraction fails Problem {
  claim succeeds == is_valid_pattern(@form, parts)
  claim every pattern: Pattern {
    if succeeds and pattern.is_of(parts) { result.value() == @coefficient_value(pattern) }
  }

  @sum.coefficient(checked_pattern(@form, parts))
}

pub fn Polynomial.is_zero(self) -> Bool { @sum.is_zero() }

// Returns the total degree in the variables, or none for the zero polynomial.
pub fn Polynomial.degree(self) -> Int? { @sum.degree() }

// Fixes the number of variables. Monomial and elementary terms that need more are dropped, and
// power sums above the count are rewritten with lower ones. A count that's already fixed can be
// lowered, which sets the spare variables to 0. It can't be raised, since nothing says what was
// dropped.
pub fn Polynomial.with_variables(self, count: Size) -> Polynomial fails Problem {
  claim fails == (@variable_count is some(current) and current < count)
  claim if succeeds { result.form == @form and result.variable_count == count }
  claim if @variable_count == count { succeeds and identical(result, self) }
  claim if succeeds { result.agrees_with(self) }
  claim if succeeds and (@form != :power_sum or @sum.fits(@form, count)) {
    every pattern: Pattern {
      result.sum.coefficients.get(pattern)
        == if pattern.fits(@form, count) { @sum.coefficients.get(pattern) } else { none }
    }
  }

  if @variable_count is some(current) and current < count {
    fail :variable_counts_differ(current, count)
  }

  @rewritten(@form, count)
}

// Returns the same polynomial, written in another form.
pub fn Polynomial.to(self, form: Form) -> Polynomial {
  claim result.form == form and result.variable_count == @variable_count
  claim result.agrees_with(self)

  @rewritten(form, @variable_count)
}

fn Polynomial.rewritten(take self, form: Form, variable_count: Size?) -> Polynomial {
  claim result.form == form and result.variable_count == variable_count
  claim result.agrees_with(old self)

  if form == @form and variable_count == @variable_count { return self }
  Polynomial { form, variable_count, sum: convert.rewrite(@sum, @form, form, variable_count) }
}

// Returns the two polynomials in the same form and the same number of variables.
fn aligned(take left: Polynomial, take right: Polynomial) -> (Polynomial, Polynomial)
    fails Problem {
  claim fails == (old left).clashes_with(old right)
  claim if succeeds {
    result.0.is_shaped_by(old left, old right) and result.1.is_like(result.0)
  }

  claim if succeeds {
    result.0.agrees_with(old left) and result.1.agrees_with(old right)
  }

  claim if (old left).is_like(old right) { succeeds and identical(result, (old left, old right)) }

  if left.variable_count is some(a) and right.variable_count is some(b) and a != b {
    fail :variable_counts_differ(a, b)
  }

  variable_count = left.variable_count else right.variable_count
  form = if left.sum.is_constant() and not right.sum.is_constant() { right.form } else { left.form }
  (left.rewritten(form, variable_count), right.rewritten(form, variable_count))
}

// Says whether the difference between the two is zero, whatever their forms.
pub fn Polynomial.is_equivalent(self, other: Polynomial) -> Bool fails Problem {
  claim fails == @clashes_with(other)
  claim if succeeds and result {
    every point: Point {
      if point.has_at_most(@variable_count else other.variable_count) {
        @value(point) == other.value(point)
      }
    }
  } by {
    prove every point: Point {
      if point.has_at_most(@variable_count else other.variable_count) {
        @value(point) == other.value(point)
      }
    } by {
      rational.difference_is_zero(@value(point), other.value(point))
    }
  }

  claim if succeeds and @is_like(other) {
    result == every pattern: Pattern {
      @coefficient_value(pattern) == other.coefficient_value(pattern)
    }
  }

  difference = @sub(other)
  proof if @is_like(other) {
    prove every pattern: Pattern {
      difference.sum.coefficients.has(pattern)
        == (@coefficient_value(pattern) != other.coefficient_value(pattern))
    } by {
      rational.difference_is_zero(@coefficient_value(pattern), other.coefficient_value(pattern))
    }
  }

  difference.is_zero()
}

// Returns the sum. It's in this polynomial's form, or in the other's if only this one is a
// constant. If only one side has a fixed number of variables, the sum has that number. It fails if
// the two have different fixed numbers.
pub fn Polynomial.add(take self, other: Polynomial) -> Polynomial fails Problem {
  spec left = old self
  claim fails == left.clashes_with(other)
  claim if succeeds { result.is_shaped_by(left, other) }
  claim if succeeds and left.is_like(other) {
    every pattern: Pattern {
      result.coefficient_value(pattern)
        == left.coefficient_value(pattern).plus(other.coefficient_value(pattern))
    }
  }

  claim if succeeds {
    every point: Point {
      if point.has_at_most(result.variable_count) {
        result.value(point) == left.value(point).plus(other.value(point))
      }
    }
  }

  var (total, addend) = aligned(self, other)
  total.sum.add(addend.sum)
  total
}

pub fn Polynomial.sub(take self, other: Polynomial) -> Polynomial fails Problem {
  spec left = old self
  claim fails == left.clashes_with(other)
  claim if succeeds { result.is_shaped_by(left, other) }
  claim if succeeds and left.is_like(other) {
    every pattern: Pattern {
      result.coefficient_value(pattern)
        == left.coefficient_value(pattern).plus(other.coefficient_value(pattern).negated())
    }
  }

  claim if succeeds {
    every point: Point {
      if point.has_at_most(result.variable_count) {
        result.value(point) == left.value(point).plus(other.value(point).negated())
      }
    }
  }

  @add(other.neg())
}

pub fn Polynomial.neg(self) -> Polynomial {
  claim result.is_like(self)
  claim every pattern: Pattern {
    result.coefficient_value(pattern) == @coefficient_value(pattern).negated()
  }

  claim every pattern, _ in @sum.coefficients { result.sum.coefficients.has(pattern) } by {
    rational.difference_is_zero(rational.zero(), @coefficient_value(pattern))
  }

  claim every point: Point { result.value(point) == @value(point).negated() }

  @scale(Fraction(-1))
}

// Multiplies by a number.
pub fn Polynomial.scale(self, factor: Fraction) -> Polynomial {
  claim result.is_like(self)
  claim every pattern: Pattern {
    result.coefficient_value(pattern) == @coefficient_value(pattern).times(factor.value())
  }

  claim every point: Point { result.value(point) == @value(point).times(factor.value()) }

  Polynomial { ..self, sum: @sum.scaled(factor) }
}

// Returns the product. Its form and number of variables are as for `add`.
pub fn Polynomial.mul(take self, other: Polynomial) -> Polynomial fails Problem {
  spec first = old self
  claim if succeeds { result.is_shaped_by(first, other) }
  claim if first.clashes_with(other) { fails }
  claim if first.is_like(other) {
    fails == (first.sum.exact_degree() + other.sum.exact_degree() > max_degree)
  }

  claim if succeeds {
    every point: Point {
      if point.has_at_most(result.variable_count) {
        result.value(point) == first.value(point).times(other.value(point))
      }
    }
  }

  (left, right) = aligned(self, other)
  if (left.degree() else 0) + (right.degree() else 0) > max_degree { fail :degree_too_large }

  Polynomial { ..left, sum: product.of(left.sum, right.sum, left.form, left.variable_count) }
}

// Returns a power. Anything to the power 0 is 1.
pub fn Polynomial.pow(self, exponent: Int) -> Polynomial fails Problem {
  claim fails == not (0 <= exponent <= max_degree and @sum.exact_degree() * exponent <= max_degree)
  claim if succeeds { result.is_like(self) }
  claim if succeeds {
    every point: Point {
      if point.has_at_most(@variable_count) { result.value(point) == @value(point).power(exponent) }
    }
  }

  problem.check_power(@degree() else 0, exponent)
  Polynomial { ..self, sum: product.power(@sum, exponent, @form, @variable_count) }
}

// Returns the value when the variables are the given numbers. If the number of variables is fixed,
// it fails unless there are that many.
pub fn Polynomial.evaluate(self, data: [Fraction]) -> Fraction fails Problem {
  claim fails == (@variable_count is some(count) and count != data.size)
  claim if succeeds { result.value() == @value(meaning.point_at(data)) }

  @check_count(data.size)
  evaluation.at_data(@sum, @form, data)
}

// Returns the value on a sample, given its totals, which are its sum, the sum of its squares, the
// sum of its cubes and so on. A polynomial of degree d needs the first d, and ignores the rest. If
// the number of variables is fixed, it fails unless that many numbers, which may be complex, can
// have those d totals.
pub fn Polynomial.evaluate_from_totals(self, totals: [Fraction]) -> Fraction fails Problem {
  spec degree = @sum.exact_degree()
  claim if totals.size < degree {
    fails Problem.too_few_totals(wanted, given) and wanted == degree and given == totals.size
  } else {
    succeeds or (fails Problem.impossible_total(k, n) and @variable_count == n and n < k <= degree)
  }

  // A real sample's totals are never refused, and give what `evaluate` does.
  claim every point: Point {
    if totals.size >= degree
        and point.has_totals(totals[..degree])
        and point.has_at_most(@variable_count) {
      succeeds and result.value() == @value(point)
    }
  }

  needed = @degree() else 0
  if totals.size < needed { fail :too_few_totals(needed, totals.size) }

  // The forms would disagree on such totals. In one variable, m[2] and p1^2 are the same
  // polynomial.
  if @variable_count is some(count)
      and newton.first_impossible(totals[..needed], count) is some(k) {
    fail :impossible_total(k, count)
  }

  evaluation.at_totals(@sum, @form, totals[..needed])
}

// Returns the value when the variables are the roots of an equation, which are never found. They
// may be complex, and a repeated root counts each time. The coefficients start with the highest
// power, so [2, 0, -1] is 2x^2 - 1 = 0. If the number of variables is fixed, it fails unless that's
// the equation's degree.
pub fn Polynomial.evaluate_at_roots(self, coefficients: [Fraction]) -> Fraction fails Problem {
  claim succeeds
    == (coefficients.size > 0
      and coefficients[0].value() != rational.zero()
      and (@variable_count is none or @variable_count == coefficients.size - 1))

  equation = checked_equation(coefficients)
  @check_count(equation.root_count())
  evaluation.at_roots(@sum, @form, equation)
}

fn checked_equation(coefficients: [Fraction]) -> Equation fails Problem {
  // Skipping a leading zero would silently change the number of roots.
  Equation.of(coefficients) else fail :no_leading_coefficient
}

fn Polynomial.check_count(self, given: Size) fails Problem {
  if @variable_count is some(count) and count != given {
    fail :variable_counts_differ(count, given)
  }
}

// Adds up this formula over every group of its size among `members` variables. A group is a set of
// different positions, and its size is the formula's number of variables, which has to be fixed.
// The sum has the formula's form and `members` variables, and is zero if there are no groups.
pub fn Polynomial.sum_over_groups(self, members: Size) -> Polynomial fails Problem {
  claim if @variable_count is none { fails :open_group_size } else { succeeds }
  claim if succeeds { result.form == @form and result.variable_count == members }
  claim every point: Point {
    if succeeds and @variable_count is some(size) and point.numerators.size == members {
      result.value(point) == @total_over_groups(size, point)
    }
  } by {
    rational.identities(result.value(point))
  }

  groups = Groups { size: @group_size(), members }
  sum = if groups.is_empty() { Terms.zero() } else { groups.carry(@sum, @form, :sum) }
  Polynomial { form: @form, variable_count: members, sum }
}

// Returns the sum over the groups divided by their number. It fails if there are none.
pub fn Polynomial.mean_over_groups(self, members: Size) -> Polynomial fails Problem {
  claim if @variable_count is some(size) {
    if members < size {
      fails Problem.no_groups(k, n) and k == size and n == members
    } else {
      succeeds
    }
  } else {
    fails :open_group_size
  }

  claim if succeeds { result.form == @form and result.variable_count == members }
  claim every point: Point {
    if succeeds and @variable_count is some(size) and point.numerators.size == members {
      result.value(point).times(rational.ratio(choose(members, size), 1))
        == @total_over_groups(size, point)
    }
  }

  groups = Groups { size: @group_size(), members }
  if groups.is_empty() { fail :no_groups(groups.size, members) }
  Polynomial { form: @form, variable_count: members, sum: groups.carry(@sum, @form, :mean) }
}

// Returns an equation with one root for each group of the given equation's roots, which is this
// formula's value on that group. Both have their highest power first, and the answer starts with 1.
// No root is ever found. It fails if there are more than 2^56 groups.
pub fn Polynomial.equation_over_groups(self, coefficients: [Fraction]) -> List<Fraction>
    fails Problem {
  claim succeeds == @can_group_roots(coefficients)
  claim if succeeds and @variable_count is some(size) {
    result.size == choose(coefficients.size - 1, size) + 1 and result[0].value() == rational.one()
  }

  group_values.equation_of(@sum, @form, @group_size(), checked_equation(coefficients)).coefficients
}

// Returns the product of this formula's values on the groups of an equation's roots, which is 1 if
// there are none. It's refused whenever `equation_over_groups` is.
pub fn Polynomial.product_over_groups(self, coefficients: [Fraction]) -> Fraction fails Problem {
  claim succeeds == @can_group_roots(coefficients)

  group_values.product_of(@sum, @form, @group_size(), checked_equation(coefficients))
}

fn Polynomial.group_size(self) -> Size fails Problem { @variable_count else fail :open_group_size }
