// A sum of patterns with coefficients. What a pattern stands for is up to the form that it's in.

part proofs/terms

import ./form { Form }
import ./fraction { Fraction }
import ./meaning { Valuation }
import ./pattern { Pattern }
import ./proofs/generator_laws
import ./rational { Rational, total, zero }

// A term that cancels is removed, so `==` compares values.
pub type Terms { pub readonly coefficients: Map<Pattern, Fraction> }
  claim every _, coefficient in @coefficients { not coefficient.is_zero() }

pub spec fn Terms.coefficient_value(self, pattern: Pattern) -> Rational {
  if @coefficients.get(pattern) is some(coefficient) { coefficient.value() } else { zero() }
}

// This is 0 if there are no terms.
pub spec fn Terms.exact_degree(self) -> Int {
  @coefficients.entry_list().map(term => term.key.exact_degree()).max() else 0
}

pub spec fn Terms.has_variables(self) -> Bool {
  any pattern, _ in @coefficients { pattern.runs.size > 0 }
}

spec fn Terms.term_values(self, at: Valuation) -> [Rational] {
  @coefficients.entry_list().map(term => term.value.value().times(at.of(term.key)))
}

pub spec fn Terms.value(self, at: Valuation) -> Rational {
  opaque
  total(@term_values(at))
}

pub spec fn Terms.fits(self, form: Form, variable_count: Size?) -> Bool {
  every pattern, _ in @coefficients { pattern.fits(form, variable_count) }
}

// Says that each of these terms has a pattern that's in one of the others.
spec fn Terms.comes_from(self, first: Terms, second: Terms) -> Bool {
  every pattern, _ in @coefficients {
    first.coefficients.has(pattern) or second.coefficients.has(pattern)
  }
}

pub fn Terms.zero() -> Terms {
  claim result.coefficients.is_empty()
  claim every at: Valuation { result.value(at) == zero() }

  Terms { coefficients: Map() }
}

// Returns one pattern, with a coefficient of 1.
pub fn Terms.of(pattern: Pattern) -> Terms {
  claim every other, _ in result.coefficients { other == pattern }
  claim every at: Valuation { result.value(at) == at.of(pattern) } by {
    rational.identities(at.of(pattern))
  }

  Terms.single(pattern, Fraction(1))
}

pub fn Terms.single(pattern: Pattern, take coefficient: Fraction) -> Terms {
  claim every other, _ in result.coefficients { other == pattern }
  claim every at: Valuation {
    result.value(at) == (old coefficient).value().times(at.of(pattern))
  } by {
    rational.identities((old coefficient).value().times(at.of(pattern)))
  }

  var terms = Terms.zero()
  terms.add_term(pattern, coefficient)
  terms
}

pub fn Terms.is_zero(self) -> Bool {
  claim every at: Valuation {
    if result { @value(at) == zero() }
  }

  @coefficients.is_empty()
}

// Returns the highest degree of any term, or none if there are no terms.
pub fn Terms.degree(self) -> Int? {
  claim (result else 0) == @exact_degree()

  @coefficients.map((pattern, _) => pattern.degree()).max()
}

pub fn Terms.is_constant(self) -> Bool { @coefficients.all((pattern, _) => pattern.is_empty()) }

// Returns every part that any term has.
pub fn Terms.parts(self) -> Set<Int> {
  var parts = Set<Int>()
  for pattern, _ in @coefficients {
    for run in pattern.runs { parts.add(run.part) }
  }

  parts
}

pub fn Terms.coefficient(self, pattern: Pattern) -> Fraction {
  claim result.value() == @coefficient_value(pattern)

  @coefficients.get(pattern) else Fraction(0)
}

pub fn Terms.add_term(edit self, pattern: Pattern, take coefficient: Fraction) {
  claim every other, _ in @coefficients { other == pattern or (old @coefficients).has(other) }
  claim every other: Pattern {
    other == pattern or @coefficients.get(other) == (old @coefficients).get(other)
  }

  claim @coefficient_value(pattern)
      == (old self).coefficient_value(pattern).plus((old coefficient).value()) by {
    rational.identities((old self).coefficient_value(pattern))
    rational.identities((old coefficient).value())
  }

  claim every at: Valuation {
    @value(at) == (old self).value(at).plus((old coefficient).value().times(at.of(pattern)))
  } by {
    if (old coefficient).is_zero() {
      rational.identities(at.of(pattern))
      rational.identities(@value(at))
    } else {
      @after_adding(old self, pattern, (old coefficient).value(), at)
    }
  }

  if coefficient.is_zero() { return }

  edit sum = @coefficients.get(pattern) else {
    @coefficients[pattern] = coefficient
    return
  }

  sum = sum.add(coefficient)
  if sum.is_zero() { @coefficients.swap_remove(pattern) }
}

pub fn Terms.add(edit self, take other: Terms) {
  spec start = old self
  spec addend = old other
  claim @comes_from(start, addend)
  claim every pattern: Pattern {
    @coefficient_value(pattern)
      == start.coefficient_value(pattern).plus(addend.coefficient_value(pattern))
  } by {
    rational.identities(start.coefficient_value(pattern))
    rational.identities(addend.coefficient_value(pattern))
  }

  claim every at: Valuation { @value(at) == start.value(at).plus(addend.value(at)) } by {
    rational.identities(addend.value(at))
  }

  if @is_zero() {
    self = other
    return
  }

  spec var done = 0
  prove every at: Valuation { @value(at) == @value(at).plus(other.value_so_far(0, at)) } by {
    rational.identities(@value(at))
  }

  for pattern, coefficient in other.coefficients {
    invariant done == other.coefficients.size - _rest.size()
    invariant every each: Pattern {
      if other.coefficients.has(each) and not _rest.has(each) {
        @coefficient_value(each)
          == start.coefficient_value(each).plus(other.coefficient_value(each))
      } else {
        @coefficient_value(each) == start.coefficient_value(each)
      }
    }

    invariant every at: Valuation {
      @value(at) == start.value(at).plus(other.value_so_far(done, at))
    }

    @add_term(pattern, coefficient)
    spec done += 1
    prove every at: Valuation {
      @value(at) == start.value(at).plus(other.value_so_far(done, at))
    } by {
      other.next_term(done - 1, at)
      rational.regroup_sum(
        start.value(at),
        other.value_so_far(done - 1, at),
        coefficient.value().times(at.of(pattern)),
      )
    }
  }
}

// Adds `factor` times `other`.
pub fn Terms.add_scaled(edit self, other: Terms, factor: Fraction) {
  claim @comes_from(old self, other)
  claim every pattern: Pattern {
    @coefficient_value(pattern) == (old self).coefficient_value(pattern)
      .plus(other.coefficient_value(pattern).times(factor.value()))
  } by {
    rational.identities((old self).coefficient_value(pattern))
  }

  claim every at: Valuation {
    @value(at) == (old self).value(at).plus(other.value(at).times(factor.value()))
  }

  spec var done = 0
  prove every at: Valuation {
    @value(at) == @value(at).plus(other.value_so_far(0, at).times(factor.value()))
  } by {
    rational.identities(factor.value())
    rational.identities(@value(at))
  }

  for pattern, coefficient in other.coefficients {
    invariant done == other.coefficients.size - _rest.size()
    invariant every each: Pattern {
      if other.coefficients.has(each) and not _rest.has(each) {
        @coefficient_value(each) == (old self).coefficient_value(each)
          .plus(other.coefficient_value(each).times(factor.value()))
      } else {
        @coefficient_value(each) == (old self).coefficient_value(each)
      }
    }

    invariant every at: Valuation {
      @value(at) == (old self).value(at).plus(other.value_so_far(done, at).times(factor.value()))
    }

    @add_term(pattern, coefficient.mul(factor))
    spec done += 1
    prove every at: Valuation {
      @value(at) == (old self).value(at).plus(other.value_so_far(done, at).times(factor.value()))
    } by {
      other.next_term(done - 1, at)
      rational.add_next(
        (old self).value(at),
        other.value_so_far(done - 1, at),
        coefficient.value(),
        at.of(pattern),
        factor.value(),
      )
    }
  }
}

pub fn Terms.scaled(self, factor: Fraction) -> Terms {
  claim every pattern, _ in result.coefficients { @coefficients.has(pattern) }
  claim every pattern: Pattern {
    result.coefficient_value(pattern) == @coefficient_value(pattern).times(factor.value())
  } by {
    rational.identities(@coefficient_value(pattern).times(factor.value()))
  }

  claim every at: Valuation { result.value(at) == @value(at).times(factor.value()) } by {
    rational.identities(@value(at).times(factor.value()))
  }

  var scaled = Terms.zero()
  scaled.add_scaled(self, factor)
  scaled
}

// Returns terms with whole coefficients, and the `unit` that they have to be multiplied by to give
// these. Work on them saves the gcds that fractions take at every step.
pub fn Terms.without_denominators(self) -> (Terms, Fraction) {
  claim every at: Valuation { result.0.value(at).times(result.1.value()) == @value(at) }

  var multiple = Fraction(1)
  for _, coefficient in @coefficients {
    multiple = multiple.mul(fraction.from_whole(coefficient.mul(multiple).bottom))
  }

  (whole, unit) = (@scaled(multiple), multiple.inverse())
  prove every at: Valuation { whole.value(at).times(unit.value()) == @value(at) } by {
    rational.regroup_product(@value(at), multiple.value(), unit.value())
    rational.identities(@value(at))
  }

  (whole, unit)
}

// Returns the terms that have one of these degrees, and the others.
pub fn Terms.split_by_degree(self, degrees: Set<Int>) -> (Terms, Terms) {
  claim every at: Valuation { result.0.value(at).plus(result.1.value(at)) == @value(at) } by {
    (chosen, all) = (result.0.value(at), @value(at))
    rational.regroup_sum(chosen, all, chosen.negated())
    rational.identities(chosen)
    rational.identities(all)
  }

  chosen = Terms {
    coefficients: @coefficients.filter((pattern, _) => degrees.has(pattern.degree())),
  }

  var others = copy self
  others.add_scaled(chosen, Fraction(-1))
  (chosen, others)
}

// Drops the monomials or the elementary terms that are zero in that many variables.
pub fn Terms.fitting(self, form: Form, count: Size) -> Terms {
  require form != :power_sum
  claim every pattern: Pattern {
    result.coefficients.get(pattern)
      == if pattern.fits(form, count) { @coefficients.get(pattern) } else { none }
  }

  claim result.fits(form, count)
  claim every at: Valuation {
    if at.suits(form, count) { result.value(at) == @value(at) }
  } by {
    if at.suits(form, count) {
      entries = @coefficients.entry_list()
      prove every term in entries {
        term.key.fits(form, count) or term.value.value().times(at.of(term.key)) == zero()
      } by {
        if not term.key.fits(form, count) { generator_laws.too_few_variables(term.key, count, at) }
        rational.identities(term.value.value())
      }

      prove identical(
        result.coefficients.entry_list(),
        entries.filter(term => term.key.fits(form, count)),
      )
      rational.total_of_filter(
        entries,
        term => term.key.fits(form, count),
        term => term.value.value().times(at.of(term.key)),
      )
      unfold result.value(at)
      unfold @value(at)
    }
  }

  Terms {
    coefficients: @coefficients.filter((pattern, _) => pattern.variables_needed(form) <= count),
  }
}
