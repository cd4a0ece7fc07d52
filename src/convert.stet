// Rewrites terms from one form to another.
//
// The *generators* of the elementary form are e1, e2 and so on, and those of the power sum form are
// p1, p2 and so on. A pattern in either form is the product of one generator for each of its parts.
// In n variables only the first n generators are used, which gives each polynomial one spelling.

import ./form { Form }
import ./fraction { Fraction }
import ./pattern { Pattern }
import ./pending { Order, Pending }
import ./power_sums { PowerSums }
import ./product
import ./terms { Terms }

type Generators = elementary | power_sum

fn generators_of(form: Form) -> Generators? {
  match form {
    :monomial => none
    :elementary => :elementary
    :power_sum => :power_sum
  }
}

fn Generators.form(self) -> Form {
  match self {
    :elementary => :elementary
    :power_sum => :power_sum
  }
}

// Returns the one monomial that a generator equals.
fn Generators.monomial(self, index: Int) -> Pattern {
  match self {
    :elementary => Pattern.repeated(1, index)
    :power_sum => Pattern.repeated(index, 1)
  }
}

// The terms given may need more than `variable_count` variables, but those returned don't.
pub fn rewrite(terms: Terms, from: Form, to: Form, variable_count: Size?) -> Terms {
  claim result.fits(to, variable_count)

  match (generators_of(from), generators_of(to)) {
    (some(source), some(target)) if source == target => restrict(terms, to, variable_count)
    (some(source), some(target)) => exchange(terms, source, target, variable_count)
    (some(source), none) => to_monomials(terms, source, variable_count)
    (none, some(target)) =>
      restrict(from_monomials(terms, target, variable_count), to, variable_count)
    (none, none) => drop_long_monomials(terms, variable_count)
  }
}

// Returns what the terms come to in that many variables.
pub fn restrict(terms: Terms, form: Form, variable_count: Size?) -> Terms {
  claim result.fits(form, variable_count)

  count = variable_count else return terms
  match form {
    :monomial => drop_long_monomials(terms, count)
    :elementary => terms.filter(pattern => pattern.largest() <= count)
    :power_sum => {
      var replacements = Map<Int, Terms>()
      for index in terms.parts() { replacements[index] = power_sum_in(count, index) }
      substitute(terms, replacements, :power_sum, count)
    }
  }
}

// Writes a power sum with only the first `count` of them.
fn power_sum_in(count: Size, index: Int) -> Terms {
  claim result.fits(:power_sum, count)

  power_sum = Terms.single(Pattern.repeated(index, 1))
  if index <= count { return power_sum }

  // A power sum above the last variable isn't zero, but the elementary generators there are.
  exchange(exchange(power_sum, :power_sum, :elementary, count), :elementary, :power_sum, count)
}

fn drop_long_monomials(monomials: Terms, variable_count: Size?) -> Terms {
  claim every pattern, _ in result.coefficients {
    monomials.coefficients.has(pattern) and pattern.fits(:monomial, variable_count)
  }

  count = variable_count else return monomials
  monomials.filter(pattern => pattern.length() <= count)
}

fn to_monomials(terms: Terms, source: Generators, variable_count: Size?) -> Terms {
  var replacements = Map<Int, Terms>()
  for index in terms.parts() { replacements[index] = Terms.single(source.monomial(index)) }
  substitute(terms, replacements, :monomial, variable_count)
}

fn from_monomials(monomials: Terms, target: Generators, variable_count: Size?) -> Terms {
  claim if every pattern, _ in monomials.coefficients {
    if pattern.fits(:monomial, variable_count) { target.reaches(pattern, variable_count) }
  } {
    result.fits(target.form(), variable_count)
  }

  var factors = Factors.symbols
  factor_out(drop_long_monomials(monomials, variable_count), target, variable_count, edit factors)
}

// Converts to power sums with a number in place of each, so that no formula has to be built.
pub fn value_of_monomials(monomials: Terms, take power_sums: PowerSums) -> Fraction {
  var factors = Factors.numbers(power_sums)
  factor_out(monomials, :power_sum, none, edit factors).coefficient(Pattern.empty())
}

// Changes from one kind of generator to the other, without expanding any product into monomials.
fn exchange(terms: Terms, source: Generators, target: Generators, variable_count: Size?) -> Terms {
  require source != target
  claim result.fits(target.form(), variable_count)

  var replacements = Map<Int, Terms>()
  for index in terms.parts() {
    invariant every _, replacement in replacements {
      replacement.fits(target.form(), variable_count)
    }

    generator = Terms.single(source.monomial(index))
    replacements[index] = from_monomials(generator, target, variable_count)
  }

  substitute(terms, replacements, target.form(), variable_count)
}

// Replaces each generator in `terms` by Horner's rule, so that terms with a common factor share the
// work of multiplying by it. The replacements are in `form`, and so is the answer.
fn substitute(
  terms: Terms,
  replacements: Map<Int, Terms>,
  form: Form,
  variable_count: Size?,
) -> Terms {
  proved require form == :monomial
    or every _, replacement in replacements { replacement.fits(form, variable_count) }
  claim result.fits(form, variable_count)

  // What's still to be added to the answer is each pattern's generators times its terms. Removing a
  // part makes a pattern come out later, so each one is only visited once.
  var answer = Terms.zero(), pending = Pending.of(terms, :largest_parts)
  while pending.pop() is some((pattern, sum)) {
    invariant answer.fits(form, variable_count) and pending.fits(form, variable_count)

    if pattern.is_empty() {
      answer.add(sum)
      continue
    }

    // The order only affects the time. In monomials, a large generator is the costliest to multiply
    // by, so it goes while the sums are still short. In the other forms, a small one is replaced by
    // few terms, and in few variables the other order is slower by a factor that grows with the
    // degree.
    (index, rest) = if form == :monomial {
      pattern.split_largest()
    } else {
      pattern.split_smallest()
    }

    pending.add(rest, product.of(replacements[index], sum, form, variable_count))
  }

  answer
}

// What `factor_out` writes for each generator, which is either its symbol or its value.
type Factors = symbols | numbers(PowerSums)

// Returns `sum` times the generator with this index.
fn Factors.multiply(edit self, sum: Terms, index: Int, form: Form, variable_count: Size?) -> Terms {
  claim if sum.fits(form, variable_count)
      and form != :monomial
      and index <= (variable_count else index) {
    result.fits(form, variable_count)
  }

  match edit self {
    :symbols => product.of(Terms.single(Pattern.repeated(index, 1)), sum, form, variable_count)
    :numbers(power_sums) => sum.scaled(power_sums.get(index))
  }
}

// Writes monomials in terms of generators. Each monomial is a generator times a monomial of lower
// degree, less the other terms of that product, and those are all rewritten in their turn.
fn factor_out(
  monomials: Terms,
  generators: Generators,
  variable_count: Size?,
  edit factors: Factors,
) -> Terms {
  spec form = generators.form()
  spec is_in_reach = every pattern, _ in monomials.coefficients {
    generators.reaches(pattern, variable_count)
  }

  claim if is_in_reach { result.fits(form, variable_count) }

  // What's still to be added to the answer is each pattern's monomial times its terms.
  var answer = Terms.zero(), pending = Pending.of(monomials, generators.order())
  while pending.pop() is some((pattern, sum)) {
    invariant if is_in_reach {
      answer.fits(form, variable_count) and generators.reaches_all(pending, variable_count)
    }

    if pattern.is_empty() {
      answer.add(sum)
      continue
    }

    if sum.is_zero() { continue }

    (index, rest) = generators.split(pattern)
    var expanded = Terms.zero()
    product.add_monomial_product(
      edit expanded,
      generators.monomial(index),
      rest,
      Fraction(1),
      variable_count,
    )
    share = expanded.coefficient(pattern).reciprocal() else panic("the product has the monomial")

    pending.add_scaled(rest, factors.multiply(sum, index, generators.form(), variable_count), share)
    for other, count in expanded.coefficients {
      invariant if is_in_reach { generators.reaches_all(pending, variable_count) }

      if other != pattern { pending.add_scaled(other, sum, count.mul(share).neg()) }
    }
  }

  answer
}

// Says that this monomial is written without any generator above the number of variables.
spec fn Generators.reaches(self, pattern: Pattern, variable_count: Size?) -> Bool {
  count = variable_count else return true
  match self {
    :elementary => pattern.exact_length() <= count
    :power_sum => pattern.exact_degree() <= count
  }
}

spec fn Generators.reaches_all(self, pending: Pending, variable_count: Size?) -> Bool {
  pending.fits(@form(), variable_count) and every pattern: Pattern {
    if pending.has(pattern) { @reaches(pattern, variable_count) }
  }
}

// Returns a generator's index and a monomial, whose product has `pattern` among its terms.
fn Generators.split(self, pattern: Pattern) -> (Int, Pattern) {
  claim every count: Size {
    if @reaches(pattern, count) { result.0 <= count and @reaches(result.1, count) }
  }

  match self {
    :elementary => (pattern.length(), pattern.lowered())
    :power_sum => pattern.split_largest()
  }
}

// The other terms of a product from `split` are all longer than the monomial if the generator is
// elementary, and all shorter if it's a power sum. So in this order, each is only visited once.
fn Generators.order(self) -> Order {
  match self {
    :elementary => :shortest
    :power_sum => :longest
  }
}
