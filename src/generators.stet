// The *generators* of the elementary form are e1, e2 and so on, and those of the power sum form are
// p1, p2 and so on. A pattern in either form is the product of one generator for each of its parts.
// In n variables only the first n generators are used, which gives each polynomial one spelling.

import ./form { Form }
import ./meaning { Valuation }
import ./pattern { Pattern }
import ./pending { Order, Pending }
import ./proofs/generator_laws
import ./terms { Terms }

pub type Generators = elementary | power_sum

pub fn Generators.of(form: Form) -> Generators? {
  match form {
    :monomial => none
    :elementary => :elementary
    :power_sum => :power_sum
  }
}

pub fn Generators.form(self) -> Form {
  match self {
    :elementary => :elementary
    :power_sum => :power_sum
  }
}

// Returns the one monomial that a generator equals.
pub fn Generators.monomial(self, index: Int) -> Pattern {
  require index > 0
  claim every at: Valuation {
    if at.form == :monomial { at.of(result) == at.in_form(@form()).generator(index) }
  }

  match self {
    :elementary => Pattern.repeated(1, index)
    :power_sum => Pattern.repeated(index, 1)
  }
}

// Returns a generator as a term of its own form.
pub fn symbol(index: Int) -> Terms {
  require index > 0
  claim every pattern, _ in result.coefficients { pattern.has_no_part_above(index) }
  claim every at: Valuation {
    if at.form != :monomial { result.value(at) == at.generator(index) }
  }

  pattern = Pattern.repeated(index, 1)
  prove every at: Valuation {
    if at.form != :monomial { at.of(pattern) == at.generator(index) }
  } by {
    generator_laws.one_run(pattern, at)
  }

  Terms.of(pattern)
}

// Says that this monomial is written without any generator above the number of variables.
pub spec fn Generators.reaches(self, pattern: Pattern, variable_count: Size?) -> Bool {
  count = variable_count else return true
  match self {
    :elementary => pattern.exact_length() <= count
    :power_sum => pattern.exact_degree() <= count
  }
}

pub spec fn Generators.reaches_all(self, pending: Pending, variable_count: Size?) -> Bool {
  pending.fits(@form(), variable_count) and every pattern: Pattern {
    if pending.has(pattern) { @reaches(pattern, variable_count) }
  }
}

// Returns a generator's index and a monomial, whose product has `pattern` among its terms.
pub fn Generators.split(self, pattern: Pattern) -> (Int, Pattern) {
  claim every count: Size {
    if @reaches(pattern, count) { result.0 <= count and @reaches(result.1, count) }
  }

  claim if self == :power_sum { result.0 + result.1.exact_degree() == pattern.exact_degree() }

  match self {
    :elementary => (pattern.length(), pattern.lowered())
    :power_sum => pattern.split_largest()
  }
}

// The other terms of a product from `split` are all longer than the monomial if the generator is
// elementary, and all shorter if it's a power sum. So in this order, each is only visited once.
pub fn Generators.order(self) -> Order {
  match self {
    :elementary => :shortest
    :power_sum => :longest
  }
}
