// The plain version that the package is tested against. It writes out every variable, straight from
// the definitions, and shares only Fraction with the package.

import symmetric { Form, Fraction, Polynomial, Term }

// Each key has an exponent for every variable.
pub type Written = Map<List<Int>, Fraction>

pub fn add_term(edit sum: Written, exponents: [Int], coefficient: Fraction) {
  total = (sum.get(exponents) else Fraction(0)).add(coefficient)
  if total.is_zero() { sum.swap_remove(exponents) } else { sum[exponents] = total }
}

pub fn plus(left: Written, right: Written) -> Written {
  var sum = left
  for exponents, coefficient in right { add_term(edit sum, exponents, coefficient) }
  sum
}

pub fn times(left: Written, right: Written) -> Written {
  var sum = Written()
  for a, x in left {
    for b, y in right {
      add_term(edit sum, List.filled_by(a.size, i => a[i] + b[i]), x.mul(y))
    }
  }

  sum
}

// Returns each different order of the items once.
fn orders(items: [Int]) -> List<List<Int>> {
  if items.is_empty() { return [[]] }

  var all = List<List<Int>>()
  for at, first in items {
    if items[..at].has(first) { continue }
    for rest in orders(items[..at] + items[at + 1..]) { all.push([first] + rest) }
  }

  all
}

fn monomial(pattern: [Int], count: Int) -> Written {
  if pattern.size > count { return Written() }
  Map.of(orders(pattern + List.filled(count - pattern.size, 0)), order => (order, Fraction(1)))
}

fn meaning(form: Form, pattern: [Int], count: Int) -> Written {
  var product = monomial([], count)
  match form {
    :monomial => return monomial(pattern, count)
    :elementary => for k in pattern { product = times(product, monomial(List.filled(k, 1), count)) }
    :power_sum => for k in pattern { product = times(product, monomial([k], count)) }
  }

  product
}

pub fn write_out(polynomial: Polynomial, count: Int) -> Written {
  var sum = Written()
  for term in polynomial.terms() {
    for exponents, coefficient in meaning(polynomial.form, term.pattern, count) {
      add_term(edit sum, exponents, coefficient.mul(term.coefficient))
    }
  }

  sum
}

// Says that no term is zero, or needs more variables than the polynomial has. Writing the
// polynomial out would hide such a term, but `==` would see it.
pub fn is_tidy(polynomial: Polynomial) -> Bool {
  polynomial.terms().all(term => {
    needed = if polynomial.form == :monomial {
      term.pattern.size
    } else {
      term.pattern.max() else 0
    }

    not term.coefficient.is_zero() and needed <= (polynomial.variable_count else needed)
  })
}

pub fn value(written: Written, data: [Fraction]) -> Fraction {
  var sum = Fraction(0)
  for exponents, coefficient in written {
    var product = coefficient
    for at, exponent in exponents {
      for _ in 0..exponent { product = product.mul(data[at]) }
    }

    sum = sum.add(product)
  }

  sum
}

// Gives each variable in turn one of the parts that are left, or none of them.
fn monomial_at(pattern: [Int], data: [Fraction]) -> Fraction {
  var by_parts_left = Map<List<Int>, Fraction>()
  by_parts_left[pattern] = Fraction(1)
  for x in data {
    for left, product in copy by_parts_left {
      for at, part in left {
        if left[..at].has(part) { continue }
        add_term(edit by_parts_left, left[..at] + left[at + 1..], product.mul(x.pow(part)))
      }
    }
  }

  by_parts_left.get([]) else Fraction(0)
}

// Returns what `value` would, for polynomials that are too large to write out.
pub fn value_at(polynomial: Polynomial, data: [Fraction]) -> Fraction {
  var sum = Fraction(0)
  for term in polynomial.terms() {
    monomials: List<List<Int>> = match polynomial.form {
      :monomial => [term.pattern]
      :elementary => term.pattern.map(k => List.filled(k, 1))
      :power_sum => term.pattern.map(k => List.filled(1, k))
    }

    var product = term.coefficient
    for pattern in monomials { product = product.mul(monomial_at(pattern, data)) }
    sum = sum.add(product)
  }

  sum
}

// Returns the sum, the sum of the squares and so on, up to the sum of the `highest` powers.
pub fn totals(data: [Fraction], highest: Int) -> List<Fraction> {
  var sums = List.filled(highest, Fraction(0))
  for x in data {
    var power = Fraction(1)
    for edit sum in sums {
      power = power.mul(x)
      sum = sum.add(power)
    }
  }

  sums
}

pub fn swap(written: Written, first: Int, second: Int) -> Written {
  var swapped = Written()
  for exponents, coefficient in written {
    var moved = exponents
    (moved[first], moved[second]) = (exponents[second], exponents[first])
    swapped[moved] = coefficient
  }

  swapped
}

// Multiplies out -3/2 * (x - root) * (x - root) * …, and returns its coefficients, highest first.
pub fn equation_with(roots: [Fraction]) -> List<Fraction> {
  var coefficients: List<Fraction> = [Fraction.ratio(-3, 2)]
  for root in roots {
    times_x = coefficients + [Fraction(0)]
    times_one = [Fraction(0)] + coefficients
    coefficients = List.filled_by(times_x.size, i => times_x[i].sub(times_one[i].mul(root)))
  }

  coefficients
}

// Returns that equation, scaled to start with 1.
pub fn monic_equation_with(roots: [Fraction]) -> List<Fraction> {
  coefficients = equation_with(roots)
  coefficients.map(coefficient => coefficient.div(coefficients[0]))
}

// Lists every set of `size` different positions among `members`.
pub fn groups(size: Int, members: Int) -> List<List<Int>> {
  var all = List<List<Int>>()
  for bits in 0..2.pow(members) {
    positions = List.filled_by(members, at => at).filter(at => bits / 2.pow(at) % 2 == 1)
    if positions.size == size { all.push(positions) }
  }

  all
}

// Writes out a formula in each group's variables, and adds them all up.
pub fn sum_over_groups(formula: Polynomial, size: Int, members: Int) -> Written {
  written = write_out(formula, size)
  var sum = Written()
  for group in groups(size, members) {
    for exponents, coefficient in written {
      var spread = List.filled(members, 0)
      for at, position in group { spread[position] = exponents[at] }
      add_term(edit sum, spread, coefficient)
    }
  }

  sum
}

pub fn values_on_groups(formula: Polynomial, size: Int, data: [Fraction]) -> List<Fraction> {
  groups(size, data.size).map(group => value_at(formula, group.map(position => data[position])))
}

// Returns every pattern whose degree is at most `degree`.
pub fn patterns_up_to(degree: Int) -> List<List<Int>> {
  var all: List<List<Int>> = [[]], at = 0
  while at < all.size {
    start = all[at]
    for part in 1..=min(start.last() else degree, degree - start.sum()) { all.push(start + [part]) }
    at += 1
  }

  all
}

// Small inputs, for generated tests.
pub type Count = Int where 0 <= it <= 4
pub type Part = Int where 1 <= it <= 3
pub type Parts = List<Part> where it.size <= 3
pub type Denominator = Int where it > 0
pub data Number { numerator: Int, denominator: Denominator }
pub type Data = List<Number> where it.size <= 4
pub data Sample { form: Form, terms: List<(Parts, Number)> } where terms.size <= 3

pub fn Number.fraction(self) -> Fraction { Fraction.ratio(@numerator, @denominator) }

pub fn Sample.polynomial(self) -> Polynomial {
  terms = @terms.map(((parts, number)) => Term {
    pattern: parts.map(part => Int(part)),
    coefficient: number.fraction(),
  })

  symmetric.from_terms(@form, terms)
}

pub fn single(form: Form, pattern: [Int]) -> Polynomial {
  symmetric.from_terms(form, [Term { pattern, coefficient: Fraction(1) }])
}
